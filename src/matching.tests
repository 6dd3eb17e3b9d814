import random

fn find_plainly(peaks: [Whole], tracks: [Whole], tolerance: Whole) -> Matches {
  var shifts = List.filled(tracks.size, absent), strays = List<Whole>()
  for i, choice in link(peaks, tracks, tolerance) {
    mass = peaks[i]
    if choice is some(track) { shifts[track] = mass - tracks[track] } else { strays.push(mass) }
  }

  Matches { shifts, strays }
}

// Returns the mass of the track that each peak takes.
fn taken(peaks: [Whole], tracks: [Whole], tolerance: Whole) -> List<Whole?> {
  links = link(peaks, tracks, tolerance)
  indexes = links.filter_map(index => index)
  expect Set.of(indexes).size == indexes.size
  expect find(peaks, tracks, tolerance) == find_plainly(peaks, tracks, tolerance)
  links.map(choice => choice.map(index => tracks[index]))
}

// The spec's rule, with a search of all the free tracks for each peak.
fn plainly_taken(peaks: [Whole], tracks: [Whole], tolerance: Whole) -> List<Whole?> {
  var free = copy tracks, choices = List<Whole?>()
  for peak in peaks {
    if free.find_min_by(track => ((track - peak).abs(), track)) is some(nearest)
        and (free[nearest] - peak).abs() <= tolerance {
      choices.push(free.remove(nearest))
    } else {
      choices.push(none)
    }
  }

  choices
}

test "a peak takes the nearest track within tolerance" {
  expect taken([10], [7, 12], 3) == [12]
  expect taken([10], [9, 12], 3) == [9]
  expect taken([10, 20], [7, 23], 3) == [7, 23]
  expect taken([10], [6, 14], 3) == [none]
  expect taken([10], [], 3) == [none] and taken([], [10], 3) == []
}

test "a tie goes to the lighter track" { expect taken([10], [8, 12], 3) == [8] }

test "a track that's taken isn't free, even for a nearer peak" {
  expect taken([9, 10], [10], 3) == [10, none]
  expect taken([10, 10, 10], [10, 10], 0) == [10, 10, none]
}

test "a track that was passed over can be taken later" {
  expect taken([10, 11, 12], [8, 9, 10], 4) == [10, 9, 8]
}

// With so few masses, peaks often compete.
type Crowded = Int where 0 <= it < 12

test "crowded peaks are matched as the plain rule says" (
  peaks: List<Crowded>,
  tracks: List<Crowded>,
  tolerance: Crowded,
) {
  peak_masses: List<Whole> = peaks.sorted().map(mass => Whole(mass))
  track_masses: List<Whole> = tracks.sorted().map(mass => Whole(mass))
  expect taken(peak_masses, track_masses, tolerance)
    == plainly_taken(peak_masses, track_masses, tolerance)
}

test "so are masses of any size" (peaks: List<Whole>, tracks: List<Whole>, tolerance: Whole) {
  expect taken(peaks.sorted(), tracks.sorted(), tolerance)
    == plainly_taken(peaks.sorted(), tracks.sorted(), tolerance)
}

test "so are peaks that are crowded only here and there" (seed: u16, tolerance: Crowded) {
  var rng = random.new(seed)
  peaks = List<Whole>.filled_by(60, _ => rng.below(1000)).sorted()
  tracks = List<Whole>.filled_by(60, _ => rng.below(1000)).sorted()
  expect taken(peaks, tracks, tolerance) == plainly_taken(peaks, tracks, tolerance)
}
