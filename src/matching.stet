// Decides which track each peak continues.
import ./scans { Peak, Whole }

// How far a track's mass moves in a scan. No two masses are as far apart as `absent`.
pub type Shift = Int
pub const absent: Shift = Int.min_value()

// `shifts` has an item for each track, and `strays` the mass of each peak that continues none.
pub data Matches { shifts: List<Shift>, strays: List<Whole> }

// Makes the same choices as `link`, in one merging pass. Nearly every peak has at most one track in
// reach, and is settled with no branch that's hard to predict.
pub simd fn find(peaks: [Peak], tracks: [Whole], tolerance: Whole) -> Matches {
  tested claim if is_ascending(peaks.map(peak => peak.mass)) and is_ascending(tracks) {
    result == find_plainly(peaks, tracks, tolerance)
  }

  var shifts = List.filled(tracks.size, absent), strays = List<Whole>.filled(peaks.size, 0)
  var at = Cursor {}, behind = List<Size>()
  while at.peak < peaks.size {
    at = match_lone_peaks(peaks, tracks, tolerance, at, edit shifts, edit strays)
    at = match_crowd(peaks, tracks, tolerance, at, edit shifts, edit strays, edit behind)
  }

  strays.truncate(at.stray)
  Matches { shifts, strays }
}

// The next peak, track and stray. The tracks before this one are taken or out of reach.
data Cursor { peak: Size = 0, track: Size = 0, stray: Size = 0 }

// Stops at the last track, or at a peak that has a choice.
inline fn match_lone_peaks(
  peaks: [Peak],
  tracks: [Whole],
  tolerance: Whole,
  from: Cursor,
  edit shifts: [Shift],
  edit strays: [Whole],
) -> Cursor {
  require shifts.size == tracks.size, strays.size == peaks.size, from.stray <= from.peak

  var peak = from.peak, track = from.track, stray = from.stray
  while peak < peaks.size and track + 1 < tracks.size {
    mass = peaks[peak].mass
    shift = mass - tracks[track]
    (is_passed, is_stray) = (shift > tolerance, shift < -tolerance)
    if (shift <= tolerance) & (tracks[track + 1] - mass <= tolerance) { break }
    shifts[track] = if is_passed | is_stray { absent } else { shift }
    strays[stray] = mass
    stray += Int(is_stray)
    track += Int(not is_stray)
    peak += Int(not is_passed)
  }

  Cursor { peak, track, stray }
}

// Matches peaks as `link` does, until no track that it has passed is in reach of the next peak.
inline fn match_crowd(
  peaks: [Peak],
  tracks: [Whole],
  tolerance: Whole,
  from: Cursor,
  edit shifts: [Shift],
  edit strays: [Whole],
  edit behind: List<Size>,
) -> Cursor {
  var at = from
  behind.clear()
  while at.peak < peaks.size {
    mass = peaks[at.peak].mass
    if at.peak > from.peak and behind.last().map(top => mass - tracks[top] <= tolerance) != true {
      break
    }

    while at.track < tracks.size and tracks[at.track] <= mass {
      behind.push(at.track)
      at.track += 1
    }

    is_ahead = at.track < tracks.size and tracks[at.track] - mass <= tolerance
    reach = if is_ahead { tracks[at.track] - mass } else { tolerance }
    if behind.last() is some(top) and mass - tracks[top] <= reach {
      shifts[top] = mass - tracks[top]
      behind.pop()
    } else if is_ahead {
      shifts[at.track] = -reach
      at.track += 1
    } else {
      strays[at.stray] = mass
      at.stray += 1
    }

    at.peak += 1
  }

  at
}

fn find_plainly(peaks: [Peak], tracks: [Whole], tolerance: Whole) -> Matches {
  var shifts = List.filled(tracks.size, absent), strays = List<Whole>()
  for i, choice in link(peaks.map(peak => peak.mass), tracks, tolerance) {
    mass = peaks[i].mass
    if choice is some(track) { shifts[track] = mass - tracks[track] } else { strays.push(mass) }
  }

  Matches { shifts, strays }
}

// Returns, for each peak, the index of the track that it takes, or none for a stray. Both lists are
// masses in ascending order. Peaks choose in that order, and a tie goes to the lighter track.
//
// It's one merging pass. The tracks from `ahead` on are heavier than the peak, and all are free.
// The free ones among the rest are on the stack `behind`. So the nearest free track is either the
// one at `ahead` or the one on top of the stack.
pub fn link(peaks: [Whole], tracks: [Whole], tolerance: Whole) -> List<Size?> {
  // Each peak gets one answer, and no track is given to two peaks.
  claim result.size == peaks.size
  claim every i in 0..result.size {
    if result[i] is some(track) { track < tracks.size and is_free(result, i, track) }
  }

  claim if is_ascending(peaks) and is_ascending(tracks) {
    every i in 0..result.size { chose_well(peaks[i], tracks, tolerance, result, i) }
  }

  var links = List<Size?>(), behind = List<Size>(), ahead: Size = 0
  links.reserve(peaks.size)
  behind.reserve(tracks.size)
  spec is_ordered = is_ascending(peaks) and is_ascending(tracks)
  for at, peak in peaks {
    invariant links.size == at and is_split(links, behind, ahead) and ahead <= tracks.size

    while ahead < tracks.size and tracks[ahead] <= peak {
      invariant is_split(links, behind, ahead) and ahead <= tracks.size
      invariant if is_ordered {
        every track in behind { tracks[track] <= peak }
      }

      behind.push(ahead)
      ahead += 1
    }

    var choice: Size? = none, reach = tolerance
    if ahead < tracks.size and tracks[ahead] - peak <= reach {
      choice = ahead
      reach = tracks[ahead] - peak
    }

    if behind.last() is some(top) and peak - tracks[top] <= reach {
      choice = top
      behind.pop()
    } else if choice is not none {
      ahead += 1
    }

    links.push(choice)
  }

  links
}

spec fn is_ascending(masses: [Whole]) -> Bool {
  every j in 0..masses.size {
    every i in 0..j { masses[i] <= masses[j] }
  }
}

// Whether none of the first `count` peaks took the track.
spec fn is_free(links: [Size?], count: Int, track: Int) -> Bool {
  every i in 0..min(count, links.size) { not (links[i] is some(taken) and taken == track) }
}

spec fn distance(a: Int, b: Int) -> Int { max(a - b, b - a) }

// Whether peak i took the nearest free track within tolerance, or else there was none.
spec fn chose_well(peak: Int, tracks: [Whole], tolerance: Int, links: [Size?], i: Int) -> Bool {
  if not (0 <= i < links.size) { return false }
  chosen = links[i] else return every other in 0..tracks.size {
    if is_free(links, i, other) { distance(peak, tracks[other]) > tolerance }
  }

  chosen < tracks.size
    and distance(peak, tracks[chosen]) <= tolerance
    and every other in 0..tracks.size {
      if is_free(links, i, other) {
        distance(peak, tracks[chosen]) <= distance(peak, tracks[other])
      }
    }
}

// Whether the free tracks are just those on the stack, which is in order, and those from `ahead`
// on.
spec fn is_split(links: [Size?], behind: [Size], ahead: Int) -> Bool {
  (every j in 0..behind.size {
    every i in 0..j { behind[i] < behind[j] }
  })
    and (every i in 0..links.size {
      if links[i] is some(track) { track < ahead }
    })
    and (every track in behind { track < ahead and is_free(links, links.size, track) })
    and (every track in 0..ahead { behind.has(track) or not is_free(links, links.size, track) })
}
