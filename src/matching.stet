// Decides which track each peak continues.
import ./scans { Whole }

// Returns, for each peak, the index of the track that it takes, or none for a stray. Both lists are
// masses in ascending order. Peaks choose in that order, and a tie goes to the lighter track.
//
// It's one merging pass. The tracks from `ahead` on are heavier than the peak, and all are free.
// The free ones among the rest are on the stack `behind`. So the nearest free track is either the
// one at `ahead` or the one on top of the stack.
pub fn link(peaks: [Whole], tracks: [Whole], tolerance: Whole) -> List<Size?> {
  var links = List<Size?>(), behind = List<Size>(), ahead: Size = 0
  links.reserve(peaks.size)
  behind.reserve(tracks.size)
  for peak in peaks {
    while ahead < tracks.size and tracks[ahead] <= peak {
      behind.push(ahead)
      ahead += 1
    }

    var choice: Size? = none, reach = tolerance
    if ahead < tracks.size and tracks[ahead] - peak <= reach {
      choice = ahead
      reach = tracks[ahead] - peak
    }

    if behind.last() is some(top) and peak - tracks[top] <= reach {
      choice = top
      behind.pop()
    } else if choice is not none {
      ahead += 1
    }

    links.push(choice)
  }

  links
}
