import random

// Tracks of these masses that have had these strengths, in the slots 0 and up.
data Scene { peaks: List<Peak>, links: List<Link>, forecaster: Forecaster }

fn scene_of(tracks: [(Whole, List<Whole>)]) -> Scene {
  var forecaster = Forecaster()
  forecaster.make_room(16)
  for scan in 0..scout_sightings {
    forecaster.forecast([0])
    for slot, (_, strengths) in tracks {
      if scan == 0 {
        forecaster.start(u32(slot), strengths[0])
      } else {
        forecaster.code(u32(slot), (_, _) => strengths[scan])
      }
    }

    forecaster.learn([0])
  }

  Scene {
    peaks: tracks.map(((mass, strengths)) => Peak {
      mass,
      strength: strengths[scout_sightings - 1],
    }),
    links: List.filled_by(tracks.size, i => Link { peak: u32(i), slot: u32(i) }),
    forecaster,
  }
}

fn Scene.review(edit self, edit companions: Companions, seekers: [u32]) {
  companions.review(@peaks, @links, seekers, edit @forecaster)
}

// A track has a leader if its guess depends on that leader's strength.
fn Scene.leader_of(self, slot: u32) -> Int? {
  guesses = List.filled_by(Int(slot) + 1, other => {
    var forecaster = copy @forecaster, found = 0
    forecaster.forecast([0])
    if other < slot { forecaster.code(u32(other), (_, _) => 100_000_000) }
    forecaster.code(slot, (guess, _) => {
      found = guess
      0
    })

    found
  })

  guesses.find_where(guess => guess != guesses[slot])
}

fn flickering(seed: Int) -> List<Whole> {
  var rng = random.new(seed)
  List.filled_by(scout_sightings, _ => 100_000 + rng.below(100_000))
}

fn tenth_of(strengths: [Whole]) -> List<Whole> { strengths.map(strength => strength / 10) }

test "a distance is learned, and then gives a leader to the tracks with a steady ratio" {
  var companions = Companions(1)
  var scene = scene_of([
    (100, flickering(1)),
    (110, flickering(2)),
    (122, tenth_of(flickering(1))),
    (132, tenth_of(flickering(2))),
    (200, flickering(3)),
    (223, tenth_of(flickering(3))),  // This is off by the tolerance.
    (300, flickering(4)),
    (324, tenth_of(flickering(4))),  // This is off by more.
    (400, flickering(5)),
    (422, List<Whole>.filled_by(8, i => 1000 + i)),  // This is in the right place, but unrelated.
  ])

  for _ in 0..votes_for_trust { scene.review(edit companions, [0]) }
  expect companions.distances == [Distance { size: 22, votes: votes_for_trust }]

  everyone = scene.links.map(link => link.slot)
  expect everyone.all(slot => scene.leader_of(slot) is none)
  scene.review(edit companions, everyone)
  expect everyone.map(slot => scene.leader_of(slot))
    == [none, none, 0, 1, none, 4, none, none, none, none]
}

test "the search finds what a plain one does" (masses: List<Whole>, distance: Whole, reach: u8) {
  peaks = (masses + List<Whole>.filled_by(200, i => i / 2)).sorted()
    .map(mass => Peak { mass, strength: 0 })
  links = List.filled_by(peaks.size, i => Link { peak: u32(i), slot: 0 })
  last = each(0, 31, 32, 199, peaks.size - 1)
  for size in [distance, distance % 100] {
    expect first_within(peaks, links[..=last], size, reach % 4)
      == peaks.find_where(peak => i128(peaks[last].mass - peak.mass) - size <= reach % 4)
  }
}

test "a common distance outlasts chance ones, and gives way to a later one" {
  var companions = Companions(1)
  for i in 0..1000 {
    companions.vote(if i % 4 == 0 { 22 } else { 1000 + 10 * i })
  }

  expect companions.distances[0].size == 22 and companions.distances.size <= max_remembered
  for _ in 0..200 { companions.vote(44) }
  expect companions.distances[0].size == 44
}
