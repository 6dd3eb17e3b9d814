import random
import ./format1/tracks as plain
import ./scans { Peak }

// Follows a run beside format 1's tracks, which are plain code. After each scan the two must have
// the same tracks, and each peak must have gone to the same one.
fn expect_followed_plainly(run: [List<Whole>], settings: Settings) {
  var tracks = Tracks(settings), model = plain.Tracks(settings)
  for unsorted in run {
    masses = unsorted.sorted()
    peaks = masses.map(mass => Peak { mass, strength: 1 })
    links = model.link(masses)
    for i, link in links {
      if link is some(index) { model.all[index].extend(peaks[i], model.scan) }
    }

    model.end_scan(peaks, links)
    old_tags = copy tracks.tags
    matches = tracks.find(masses)
    expect tracks.can_shift(matches.shifts)
    outcome = tracks.advance(matches)
    expect tracks.peak_masses() == masses and tracks.masses == model.masses
    for i, track in model.all {
      (tag, absence) = (tracks.tags[i], model.scan - 1 - track.last_scan)
      expect (tag >= young) == (track.sightings == 1) and is_waiting(tag) == (absence > 0)
      expect absence == 0 or tracks.slots.absences[tag ^ unmatched].count == absence
    }

    var promotions = List<Promotion>()
    for peak, link in links {
      expect (link is none) == (outcome.slots[peak] == no_slot)
      tag = old_tags[link else continue] & ~unmatched
      if tag >= young {
        promotions.push(Promotion { peak: u32(peak), stray: tag ^ young })
      } else {
        expect outcome.slots[peak] == tag
      }
    }

    expect outcome.promotions == promotions
    slots = tracks.tags.filter(tag => tag < young).map(tag => tag & ~unmatched)
    expect (slots + tracks.slots.free + [no_slot]).sorted()
      == List.filled_by(outcome.slot_count, slot => u32(slot))
  }
}

type Small = Int where 0 <= it < 8

test "crowded tracks start and end as the plain ones do" (
  run: List<List<Small>>,
  tolerance: Small,
  max_absence: Small,
) {
  expect_followed_plainly(run.map(scan => scan.map(mass => Whole(mass))), Settings {
    tolerance,
    max_absence,
  })
}

test "so do tracks of any mass, with any settings" (run: List<List<Whole>>, settings: Settings) {
  expect_followed_plainly(run, settings)
}

test "so do many tracks, whether few of them cross or all do" {
  settings = Settings { tolerance: each(0, 3, 40, Int.max_value()), max_absence: each(0, 3) }
  var rng = random.new(1)
  run = List.filled_by(12, scan => {
    List<Whole>.filled_by(rng.below(80), _ => 400 * (scan / 4) + rng.below(400))
  })

  expect_followed_plainly(run, settings)
}

test "a shift that leaves the range of masses is refused" {
  var tracks = Tracks(Settings { tolerance: 1, max_absence: 1 })
  _ = tracks.advance(Matches { shifts: [], strays: [1, Int.max_value()] })
  expect tracks.can_shift(each([-1, 0], [absent, -1]))
  expect not tracks.can_shift(each([-2, 0], [0, 1]))
}
