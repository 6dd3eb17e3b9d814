import random
import ./forecast { Trend }
import /src/scans { Peak }
import /src/settings { Settings }

// A track that has had these strengths, up to scan 0.
fn track_of(mass: Whole, strengths: [Int]) -> Track {
  var trend = Trend(strengths[0])
  for strength in strengths[1..] { trend.move_to(Trend(strength).level) }
  peak = Peak { mass, strength: strengths[strengths.size - 1] }
  Track { peak, last_scan: 0, sightings: strengths.size, trend }
}

fn tracks_of(all: [Track]) -> Tracks {
  require all.map(track => track.peak.mass).is_sorted()

  var tracks = Tracks(Settings { tolerance: 1, max_absence: 0 })
  tracks.end_scan(all.map(track => track.peak), all.map(_ => none))
  tracks.all = copy all
  tracks
}

fn flickering(seed: Int) -> List<Int> {
  var rng = random.new(seed)
  List.filled_by(8, _ => 100_000 + rng.below(100_000))
}

fn tenth_of(strengths: [Int]) -> List<Int> { strengths.map(strength => strength / 10) }

test "a distance is learned, and then gives a leader to the tracks with a steady ratio" {
  var companions = Companions()
  var tracks = tracks_of([
    track_of(100, flickering(1)),
    track_of(110, flickering(2)),
    track_of(122, tenth_of(flickering(1))),
    track_of(132, tenth_of(flickering(2))),
    track_of(200, flickering(3)),
    track_of(223, tenth_of(flickering(3))),  // This is off by the tolerance.
    track_of(300, flickering(4)),
    track_of(324, tenth_of(flickering(4))),  // This is off by more.
    track_of(400, flickering(5)),
    // This is in the right place, but unrelated.
    track_of(422, List.filled_by(8, i => 1000 + i)),
  ])

  tracks.all[0].peak.strength = 1_000_000  // This makes it the scout.
  for _ in 0..votes_for_trust { companions.review(edit tracks) }
  expect companions.distances == [Distance { size: 22, votes: votes_for_trust }]
  expect tracks.all.all(track => track.leader is none)

  companions.review(edit tracks)
  expect tracks.all.map(track => track.leader?.index)
    == [none, none, 0, 1, none, 4, none, none, none, none]
}

test "unrelated tracks teach it nothing" {
  var companions = Companions()
  var tracks = tracks_of(List.filled_by(20, i => track_of(10 * i, flickering(i))))
  companions.review(edit tracks)
  expect companions.distances.is_empty()
}

test "a common distance outlasts chance ones, and gives way to a later one" {
  var companions = Companions()
  for i in 0..1000 {
    companions.vote(if i % 4 == 0 { 22 } else { 1000 + 10 * i }, 1)
  }

  expect companions.distances[0].size == 22 and companions.distances.size <= max_remembered
  for _ in 0..200 { companions.vote(44, 1) }
  expect companions.distances[0].size == 44
}
