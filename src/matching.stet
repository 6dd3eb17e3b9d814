// Decides which track each peak continues.
import ./scans { Whole }

// Returns, for each peak, the index of the track that it takes, or none for a stray. Both lists are
// masses in ascending order. Peaks choose in that order, and a tie goes to the lighter track.
//
// It's one merging pass. The tracks from `ahead` on are heavier than the peak, and all are free.
// The free ones among the rest are on the stack `behind`. So the nearest free track is either the
// one at `ahead` or the one on top of the stack.
pub fn link(peaks: [Whole], tracks: [Whole], tolerance: Whole) -> List<Size?> {
  // Each peak gets one answer, and no track is given to two peaks.
  claim result.size == peaks.size
  claim every i in 0..result.size {
    if result[i] is some(track) { track < tracks.size and is_free(result, i, track) }
  }

  claim if is_ascending(peaks) and is_ascending(tracks) {
    every i in 0..result.size { chose_well(peaks[i], tracks, tolerance, result, i) }
  }

  var links = List<Size?>(), behind = List<Size>(), ahead: Size = 0
  links.reserve(peaks.size)
  behind.reserve(tracks.size)
  spec is_ordered = is_ascending(peaks) and is_ascending(tracks)
  for at, peak in peaks {
    invariant links.size == at and is_split(links, behind, ahead) and ahead <= tracks.size

    while ahead < tracks.size and tracks[ahead] <= peak {
      invariant is_split(links, behind, ahead) and ahead <= tracks.size
      invariant if is_ordered {
        every track in behind { tracks[track] <= peak }
      }

      behind.push(ahead)
      ahead += 1
    }

    var choice: Size? = none, reach = tolerance
    if ahead < tracks.size and tracks[ahead] - peak <= reach {
      choice = ahead
      reach = tracks[ahead] - peak
    }

    if behind.last() is some(top) and peak - tracks[top] <= reach {
      choice = top
      behind.pop()
    } else if choice is not none {
      ahead += 1
    }

    links.push(choice)
  }

  links
}

spec fn is_ascending(masses: [Whole]) -> Bool {
  every j in 0..masses.size {
    every i in 0..j { masses[i] <= masses[j] }
  }
}

// Whether none of the first `count` peaks took the track.
spec fn is_free(links: [Size?], count: Int, track: Int) -> Bool {
  every i in 0..min(count, links.size) { not (links[i] is some(taken) and taken == track) }
}

spec fn distance(a: Int, b: Int) -> Int { max(a - b, b - a) }

// Whether peak i took the nearest free track within tolerance, or else there was none.
spec fn chose_well(peak: Int, tracks: [Whole], tolerance: Int, links: [Size?], i: Int) -> Bool {
  if not (0 <= i < links.size) { return false }
  chosen = links[i] else return every other in 0..tracks.size {
    if is_free(links, i, other) { distance(peak, tracks[other]) > tolerance }
  }

  chosen < tracks.size
    and distance(peak, tracks[chosen]) <= tolerance
    and every other in 0..tracks.size {
      if is_free(links, i, other) {
        distance(peak, tracks[chosen]) <= distance(peak, tracks[other])
      }
    }
}

// Whether the free tracks are just those on the stack, which is in order, and those from `ahead`
// on.
spec fn is_split(links: [Size?], behind: [Size], ahead: Int) -> Bool {
  (every j in 0..behind.size {
    every i in 0..j { behind[i] < behind[j] }
  })
    and (every i in 0..links.size {
      if links[i] is some(track) { track < ahead }
    })
    and (every track in behind { track < ahead and is_free(links, links.size, track) })
    and (every track in 0..ahead { behind.has(track) or not is_free(links, links.size, track) })
}
