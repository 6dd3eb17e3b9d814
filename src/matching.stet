// Decides which track each peak continues.
part proofs/matching

import ./columns
import ./scans { Whole }

// How far a track's mass moves in a scan. No two masses are as far apart as `absent`.
pub type Shift = Int
pub const absent: Shift = Int.min_value()

// `shifts` has an item for each track, and `strays` the mass of each peak that continues none.
pub data Matches { shifts: List<Shift>, strays: List<Whole> }

// Makes the same choices as `link`, in one merging pass. Nearly every peak has at most one track in
// reach, and is settled with no branch that's hard to predict.
pub simd fn find(peaks: [Whole], tracks: [Whole], tolerance: Whole) -> Matches {
  // Each peak shifts the track that `link` gives it or is a stray, and no other track moves.
  claim if is_ascending(peaks) and is_ascending(tracks) {
    result.describes(peaks, tracks, link(peaks, tracks, tolerance))
  }

  spec links = link(peaks, tracks, tolerance)
  spec task = Task { peaks, tracks, tolerance, links }

  // These are the tracks that one peak could reach along with the next.
  reach = 2 * u64(tolerance)
  close = columns.mark(max(tracks.size - 1, 0), i => u64.wrap(tracks[i + 1] - tracks[i]) <= reach)
  var shifts = List.filled(tracks.size, absent), strays = List<Whole>.filled(peaks.size, 0)
  var at = Cursor {}, behind = List<Size>()
  crowded = close.indexes()
  proof columns.lists_all_in_order(close, crowded)
  ends = crowded.map(i => Int(i)) + [tracks.size - 1]
  for k, end in ends {
    invariant if task.is_solved() { task.is_settled(at, shifts, strays) }
    invariant k == 0 or at.track > ends[k - 1] or at.peak >= peaks.size

    if at.track < end {
      at = match_lone(
        peaks,
        tracks,
        end,
        tolerance,
        at,
        edit shifts,
        edit strays,
        proof_only(links),
      )
    }

    while at.track <= end and at.peak < peaks.size {
      at = match_crowd(
        peaks,
        tracks,
        tolerance,
        at,
        edit shifts,
        edit strays,
        edit behind,
        proof_only(links),
      )
    }
  }

  proof the_rest_are_strays(task, at, shifts, strays)

  // Some of the tracks that `match_lone` passed or stopped at were left with a shift out of reach.
  drop_far(edit shifts, tolerance)
  Matches { shifts, strays: strays[..at.stray] + peaks[at.peak..] }
}

inline fn drop_far(edit shifts: [Shift], tolerance: Whole) {
  claim every i, shift in old shifts {
    shifts[i] == if -tolerance <= shift <= tolerance { shift } else { absent }
  }

  columns.each_index(shifts.size, i => {
    shifts[i] = if -tolerance <= shifts[i] <= tolerance { shifts[i] } else { absent }
  })
}

// The next peak, track and stray. The tracks before this one are taken or out of reach.
data Cursor { peak: Size = 0, track: Size = 0, stray: Size = 0 }

// Goes up to the last peak or the track at `end`. No peak can reach two of those tracks.
simd fn match_lone(
  peaks: [Whole],
  tracks: [Whole],
  end: Size,
  tolerance: Whole,
  from: Cursor,
  edit shifts: [Shift],
  edit strays: [Whole],
  links: ProofOnly<List<Size?>>,
) -> Cursor {
  require from.track <= end < tracks.size, shifts.size == tracks.size, strays.size == peaks.size
  require from.stray <= from.peak
  spec task = Task { peaks, tracks, tolerance, links }
  spec is_on_course = task.is_solved()
    and task.is_settled(from, old shifts, old strays)
    and (from.peak >= peaks.size or task.are_apart(from.track, end))
  claim if is_on_course { task.is_settled(result, shifts, strays) }

  var peak = from.peak, track = from.track, stray = from.stray
  var mass = peaks.get(peak) else return from
  var track_mass = tracks[track]
  while peak < peaks.size - 1 and track < end {
    invariant 0 <= stray <= peak  // So the store to `strays` needs no guard.
    invariant from.track <= track <= end and mass == peaks[peak] and track_mass == tracks[track]

    // Only this track can be in reach, so taking it or passing it is the rule's own choice.
    invariant if is_on_course {
      task.is_settled(Cursor { peak, track, stray }, shifts, strays)
    }

    // Both are loaded before it's known which is needed, so that no step waits for a load.
    (next_mass, next_track_mass) = (peaks[peak + 1], tracks[track + 1])
    shift = mass - track_mass
    shifts[track] = shift
    strays[stray] = mass
    is_stray = shift < -tolerance
    stray += Int(is_stray)
    track += Int(not is_stray)
    track_mass = if is_stray { track_mass } else { next_track_mass }
    peak += Int(shift <= tolerance)
    mass = if shift <= tolerance { next_mass } else { mass }
  }

  Cursor { peak, track, stray }
}

// Matches peaks as `link` does, until no track that it has passed is in reach of the next peak.
inline fn match_crowd(
  peaks: [Whole],
  tracks: [Whole],
  tolerance: Whole,
  from: Cursor,
  edit shifts: [Shift],
  edit strays: [Whole],
  edit behind: List<Size>,
  links: ProofOnly<List<Size?>>,
) -> Cursor {
  spec task = Task { peaks, tracks, tolerance, links }
  spec is_on_course = task.is_solved() and task.is_settled(from, old shifts, old strays)
  claim if is_on_course { task.is_settled(result, shifts, strays) }

  var at = from
  behind.clear()
  while at.peak < peaks.size {
    // As in `link`, the nearest free track is the next one ahead or the top of the stack.
    invariant if is_on_course {
      task.is_recorded(at, shifts, strays) and task.is_stacked(at.peak, at.track, behind)
    }

    mass = peaks[at.peak]
    if at.peak > from.peak and behind.last().map(top => mass - tracks[top] <= tolerance) != true {
      break
    }

    while at.track < tracks.size and tracks[at.track] <= mass {
      invariant if is_on_course {
        task.is_recorded(at, shifts, strays) and task.is_stacked(at.peak, at.track, behind)
      }

      behind.push(at.track)
      at.track += 1
    }

    is_ahead = at.track < tracks.size and tracks[at.track] - mass <= tolerance
    reach = if is_ahead { tracks[at.track] - mass } else { tolerance }
    if behind.last() is some(top) and mass - tracks[top] <= reach {
      shifts[top] = mass - tracks[top]
      behind.pop()
    } else if is_ahead {
      shifts[at.track] = -reach
      at.track += 1
    } else {
      strays[at.stray] = mass
      at.stray += 1
    }

    at.peak += 1
  }

  at
}

// Returns, for each peak, the index of the track that it takes, or none for a stray. Both lists are
// masses in ascending order. Peaks choose in that order, and a tie goes to the lighter track.
//
// It's one merging pass. The tracks from `ahead` on are heavier than the peak, and all are free.
// The free ones among the rest are on the stack `behind`. So the nearest free track is either the
// one at `ahead` or the one on top of the stack.
pub fn link(peaks: [Whole], tracks: [Whole], tolerance: Whole) -> List<Size?> {
  // Each peak gets one answer, and no track is given to two peaks.
  claim result.size == peaks.size
  claim every i in 0..result.size {
    if result[i] is some(track) { track < tracks.size and is_free(result, i, track) }
  }

  claim if is_ascending(peaks) and is_ascending(tracks) {
    every i in 0..result.size { chose_well(peaks[i], tracks, tolerance, result, i) }
  }

  var links = List<Size?>(), behind = List<Size>(), ahead: Size = 0
  links.reserve(peaks.size)
  behind.reserve(tracks.size)
  spec is_ordered = is_ascending(peaks) and is_ascending(tracks)
  for at, peak in peaks {
    invariant links.size == at and is_split(links, behind, ahead) and ahead <= tracks.size

    while ahead < tracks.size and tracks[ahead] <= peak {
      invariant is_split(links, behind, ahead) and ahead <= tracks.size
      invariant if is_ordered {
        every track in behind { tracks[track] <= peak }
      }

      behind.push(ahead)
      ahead += 1
    }

    var choice: Size? = none, reach = tolerance
    if ahead < tracks.size and tracks[ahead] - peak <= reach {
      choice = ahead
      reach = tracks[ahead] - peak
    }

    if behind.last() is some(top) and peak - tracks[top] <= reach {
      choice = top
      behind.pop()
    } else if choice is not none {
      ahead += 1
    }

    links.push(choice)
  }

  links
}

pub spec fn is_ascending(masses: [Whole]) -> Bool {
  every j in 0..masses.size {
    every i in 0..j { masses[i] <= masses[j] }
  }
}

// Whether none of the first `count` peaks took the track.
spec fn is_free(links: [Size?], count: Int, track: Int) -> Bool {
  every i in 0..min(count, links.size) { not (links[i] is some(taken) and taken == track) }
}

spec fn distance(a: Int, b: Int) -> Int { max(a - b, b - a) }

// Whether peak i took the nearest free track within tolerance, or else there was none.
spec fn chose_well(peak: Int, tracks: [Whole], tolerance: Int, links: [Size?], i: Int) -> Bool {
  if not (0 <= i < links.size) { return false }
  chosen = links[i] else return every other in 0..tracks.size {
    if is_free(links, i, other) { distance(peak, tracks[other]) > tolerance }
  }

  chosen < tracks.size
    and distance(peak, tracks[chosen]) <= tolerance
    and every other in 0..tracks.size {
      if is_free(links, i, other) {
        distance(peak, tracks[chosen]) <= distance(peak, tracks[other])
          and (distance(peak, tracks[chosen]) < distance(peak, tracks[other])
            or wins_tie(peak, tracks, chosen, other))
      }
    }
}

// The lighter of two tracks wins. Of two with one mass, it's the one nearer the peak's place in the
// list.
spec fn wins_tie(peak: Int, tracks: [Whole], track: Int, other: Int) -> Bool {
  require 0 <= track < tracks.size, 0 <= other < tracks.size

  if tracks[track] != tracks[other] {
    tracks[track] < tracks[other]
  } else if tracks[track] <= peak {
    track >= other
  } else {
    track <= other
  }
}

// The masses of those among the first `count` peaks that took no track.
spec fn strays_among(peaks: [Whole], links: [Size?], count: Int) -> [Whole] {
  claim result.size <= max(count, 0)

  if count <= 0 or count > peaks.size or count > links.size { return [] }
  before = strays_among(peaks, links, count - 1)
  if links[count - 1] is none { before + [peaks[count - 1]] } else { before }
}

// Whether these matches say just what the links do.
pub spec fn Matches.describes(self, peaks: [Whole], tracks: [Whole], links: [Size?]) -> Bool {
  @shifts.size == tracks.size
    and links.size == peaks.size
    and (every i in 0..links.size {
      if links[i] is some(track) {
        track < tracks.size and @shifts[track] == peaks[i] - tracks[track]
      }
    })
    and (every track in 0..tracks.size {
      if is_free(links, links.size, track) { @shifts[track] == absent }
    })
    and @strays == strays_among(peaks, links, peaks.size)
}

// Whether the free tracks are just those on the stack, which is in order, and those from `ahead`
// on.
spec fn is_split(links: [Size?], behind: [Size], ahead: Int) -> Bool {
  (every j in 0..behind.size {
    every i in 0..j { behind[i] < behind[j] }
  })
    and (every i in 0..links.size {
      if links[i] is some(track) { track < ahead }
    })
    and (every track in behind { track < ahead and is_free(links, links.size, track) })
    and (every track in 0..ahead { behind.has(track) or not is_free(links, links.size, track) })
}

// How many peaks of this mass the matches stand for.
pub spec fn Matches.peaks_at(self, tracks: [Whole], mass: Whole) -> Int {
  range_list(0, tracks.size).count(track => @moves_to(tracks, track, mass)) + @strays.count_of(mass)
}

pub spec fn Matches.moves_to(self, tracks: [Whole], track: Int, mass: Int) -> Bool {
  0 <= track < min(tracks.size, @shifts.size)
    and @shifts[track] != absent
    and tracks[track] + @shifts[track] == mass
}
