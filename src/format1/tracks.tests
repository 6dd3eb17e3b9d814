// Returns the links that were made.
fn Tracks.see(edit self, masses: [Whole]) -> ignorable List<Size?> {
  proved require is_ascending(masses), @has_true_masses()

  peaks = masses.map(mass => Peak { mass, strength: 1 })
  links = @link(masses)
  for i, link in links {
    if link is some(index) { @all[index].extend(peaks[i], @scan) }
  }

  @end_scan(peaks, links)
  links
}

test "a track follows a peak that drifts" {
  var tracks = Tracks(Settings { tolerance: 2, max_absence: 0 })
  for mass in 100..120 by 2 { tracks.see([mass]) }
  expect tracks.masses == [118] and tracks.all[0].sightings == 10
}

test "a track outlasts the allowed absence, and not one scan more" {
  max_absence = each(0, 1, 5)
  absence = each(0..8)
  var tracks = Tracks(Settings { tolerance: 0, max_absence })
  for _ in 0..2 { tracks.see([100]) }
  for _ in 0..absence { tracks.see([]) }
  expect (tracks.see([100]) == [0]) == (absence <= max_absence)
}

test "a stray is forgotten unless the next scan continues it" {
  var tracks = Tracks(Settings { tolerance: 0, max_absence: 9 })
  tracks.see([100, 200])
  tracks.see([200])
  expect tracks.masses == [200]
}

test "tracks that cross stay in order" {
  var tracks = Tracks(Settings { tolerance: 4, max_absence: 9 })
  for _ in 0..2 { tracks.see([2, 8, 10, 13, 20]) }
  expect tracks.see([10, 10, 14]) == [2, 1, 3]
  expect tracks.masses == [2, 10, 10, 14, 20]
}

test "a companion keeps its leader as tracks come and go, until that's retired" {
  var tracks = Tracks(Settings { tolerance: 0, max_absence: 1 })
  for _ in 0..2 { tracks.see([100, 200]) }
  tracks.all[1].leader = Leader { index: 0, ratio: 0.0 }
  tracks.see([10, 20, 200])
  expect tracks.masses == [10, 20, 100, 200] and tracks.all[3].leader?.index == 2
  tracks.see([200])
  expect tracks.masses == [200] and tracks.all[0].leader is none
}

type Small = Int where 0 <= it < 8
data PlainTrack { mass: Int, absence: Int, sightings: Int }

// The model takes the links as given, since matching has a model of its own.
test "tracks start and end as a plain list says" (
  run: List<List<Small>>,
  tolerance: Small,
  max_absence: Small,
) {
  var tracks = Tracks(Settings { tolerance, max_absence }), model = List<PlainTrack>()
  for scan in run {
    masses: List<Whole> = scan.sorted().map(mass => Whole(mass))
    links = tracks.see(masses)
    var next = List<PlainTrack>()
    for index, track in model {
      if not links.has(index) and track.sightings > 1 and track.absence < max_absence {
        next.push(PlainTrack { ..track, absence: track.absence + 1 })
      }
    }

    for i, mass in masses {
      earlier = if links[i] is some(index) { model[index].sightings } else { 0 }
      next.push(PlainTrack { mass, absence: 0, sightings: earlier + 1 })
    }

    model = next.sorted_by(track => track.mass)
    expect tracks.masses == model.map(track => track.mass)
    expect model == tracks.all.map(track => PlainTrack {
      mass: track.peak.mass,
      absence: tracks.scan - 1 - track.last_scan,
      sightings: track.sightings,
    })
  }
}
