import random

// Tracks of these masses that have had these strengths, in the slots from 1 up.
data Scene { masses: List<Whole>, outcome: Outcome, forecaster: Forecaster }

fn scene_of(tracks: [(Whole, List<Whole>)]) -> Scene {
  var forecaster = Forecaster()
  forecaster.make_room(16)
  for i, (_, strengths) in tracks { forecaster.start(u32(i + 1), strengths[0]) }
  for scan in 1..scout_sightings {
    forecaster.forecast([0])
    for i, (_, strengths) in tracks { forecaster.amounts[i + 1] = F32(strengths[scan]) }
    forecaster.learn([0])
  }

  slots = List.filled_by(tracks.size, i => u32(i + 1))
  Scene {
    masses: tracks.map(((mass, _)) => mass),
    outcome: Outcome { sources: [], slots, promotions: [], slot_count: 16 },
    forecaster,
  }
}

// Gives every track one chance to look for a leader.
fn Scene.review(edit self, edit companions: Companions) {
  for _ in 0..scans_between_looks { companions.review(@masses, @outcome, edit @forecaster) }
}

// Returns the index of each track's leader.
fn Scene.leaders(self) -> List<Int?> {
  @outcome.slots.map(slot => {
    if @forecaster.is_led(slot) { Int(@forecaster.head_of(slot)) - 1 } else { none }
  })
}

fn flickering(seed: Int) -> List<Whole> {
  var rng = random.new(seed)
  List.filled_by(scout_sightings, _ => 100_000 + rng.below(100_000))
}

fn tenth_of(strengths: [Whole]) -> List<Whole> { strengths.map(strength => strength / 10) }

test "a distance is learned, and then gives a leader to the tracks with a steady ratio" {
  var companions = Companions(1)
  var scene = scene_of([
    (100, flickering(1)),
    (110, flickering(2)),
    (122, tenth_of(flickering(1))),
    (132, tenth_of(flickering(2))),
    (200, flickering(3)),
    (223, tenth_of(flickering(3))),  // This is off by the tolerance.
    (300, flickering(4)),
    (324, tenth_of(flickering(4))),  // This is off by more.
    (400, flickering(5)),
    (422, List<Whole>.filled_by(8, i => 1000 + i)),  // This is in the right place, but unrelated.
  ])

  for _ in 0..votes_for_trust {
    expect scene.leaders().all(leader => leader is none)
    companions.send_scout(scene.masses, scene.outcome.slots, 0, scene.forecaster)
  }

  expect companions.distances == [Distance { size: 22, votes: votes_for_trust }]
  companions.reviews = eager_reviews
  scene.review(edit companions)
  expect scene.leaders() == [none, none, 0, 1, none, 4, none, none, none, none]
}

test "unrelated tracks teach it nothing" {
  var companions = Companions(1)
  var scene = scene_of(List.filled_by(4, i => (Whole(10 * i), flickering(i))))
  scene.review(edit companions)
  expect companions.distances.is_empty()
}

test "the search finds what a plain one does" (more: List<Whole>, below: u8) {
  masses = (more + List<Whole>.filled_by(200, i => i / 2)).sorted()
  last = each(0, 62, 63, 64, 199, masses.size - 1)
  lightest = masses[last] - below % 50
  expect first_from(masses[..=last], lightest) == masses.find_where(mass => mass >= lightest)
}

test "a common distance outlasts chance ones, and gives way to a later one" {
  var companions = Companions(1)
  for i in 0..1000 {
    companions.vote(if i % 4 == 0 { 22 } else { 1000 + 10 * i })
  }

  expect companions.distances[0].size == 22 and companions.distances.size <= max_remembered
  for _ in 0..200 { companions.vote(44) }
  expect companions.distances[0].size == 44
}
