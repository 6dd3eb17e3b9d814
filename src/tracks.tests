import random
import ./format1/tracks as plain

// Follows a run beside format 1's tracks, whose rules are proved. After each scan the two must have
// the same tracks, and each peak must have gone to the same one.
fn expect_followed_plainly(run: [List<Whole>], settings: Settings) {
  var tracks = Tracks(settings), model = plain.Tracks(settings)
  for unsorted in run {
    masses = unsorted.sorted()
    peaks = masses.map(mass => Peak { mass, strength: 1 })
    links = model.link(masses)
    for i, link in links {
      if link is some(index) { model.all[index].extend(peaks[i], model.scan) }
    }

    model.end_scan(peaks, links)
    old_slots = copy tracks.slots
    var placed = List<Whole>.filled(masses.size + 1, 0)
    outcome = tracks.advance(tracks.find(peaks), (peak, mass) => { placed[peak] = mass })
    expect placed[..masses.size] == masses and tracks.masses == model.masses
    expect tracks.patience == model.all.map(track => {
      if track.sightings == 1 {
        0
      } else {
        settings.max_absence - (model.scan - 1 - track.last_scan)
      }
    })

    expect outcome.continued.size + outcome.started.size == peaks.size
    expect outcome.started.all(link => links[link.peak] is none)
    for link in outcome.continued {
      expect links[link.peak].map(index => old_slots[index]) == link.slot
    }

    expect (tracks.slots + tracks.free_slots).sorted()
      == List.filled_by(outcome.slot_count, slot => u32(slot))
  }
}

type Small = Int where 0 <= it < 8

test "crowded tracks start and end as the plain ones do" (
  run: List<List<Small>>,
  tolerance: Small,
  max_absence: Small,
) {
  expect_followed_plainly(run.map(scan => scan.map(mass => Whole(mass))), Settings {
    tolerance,
    max_absence,
  })
}

test "so do tracks of any mass, with any settings" (run: List<List<Whole>>, settings: Settings) {
  expect_followed_plainly(run, settings)
}

test "so do many tracks, whether few of them cross or all do" {
  settings = Settings { tolerance: each(0, 3, 40, Int.max_value()), max_absence: each(0, 3) }
  var rng = random.new(1)
  run = List.filled_by(12, scan => {
    List<Whole>.filled_by(rng.below(80), _ => 400 * (scan / 4) + rng.below(400))
  })

  expect_followed_plainly(run, settings)
}

test "a shift that leaves the range of masses is refused" {
  var tracks = Tracks(Settings { tolerance: 1, max_absence: 1 })
  _ = tracks.advance(Matches { shifts: [], strays: [1, Int.max_value()] }, (_, _) => {})
  expect tracks.count_present([-1, 0]) == 2 and tracks.count_present([absent, -1]) == 1
  expect tracks.count_present(each([-2, 0], [0, 1])) is none
}
