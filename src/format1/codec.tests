import random

const usual = Settings { tolerance: 3, max_absence: 3 }

// Returns how many bytes the run took.
fn expect_round_trip(run: [List<Peak>], settings: Settings = usual) -> ignorable Int {
  var packing = Codec(settings), unpacking = Codec(settings), size = 0
  for scan in run {
    bytes = packing.encode(scan)
    expect unpacking.decode(bytes).peaks == scan

    // The two ends have the same tracks, and so have retired the same ones.
    expect unpacking.model.tracks.all == packing.model.tracks.all
    size += bytes.size
  }

  size
}

fn in_order(run: [List<Peak>]) -> List<List<Peak>> {
  run.map(scan => scan.sorted_by(peak => peak.mass))
}

test "any run comes back" (run: List<List<Peak>>, settings: Settings) {
  expect_round_trip(in_order(run), settings)
}

test "a crowded run comes back, though peaks share masses and tracks cross" {
  settings = Settings { tolerance: each(0, 1, 4, Int.max_value()), max_absence: each(0, 2, 1000) }
  var rng = random.new(1)
  run = List.filled_by(60, _ => List.filled_by(rng.below(20), _ => {
    Peak { mass: rng.below(25), strength: rng.below(1 << rng.below(63)) }
  }))

  expect_round_trip(in_order(run), settings)
}

test "the faintest and strongest peaks come back, at either end of the masses" {
  top = Int.max_value()
  expect_round_trip(List.filled_by(40, i => [
    Peak { mass: 0, strength: if i % 3 == 0 { top } else { 0 } },
    Peak { mass: 0, strength: 1 },
    Peak { mass: top - i % 2, strength: top - i },
    Peak { mass: top, strength: 0 },
  ]))
}

test "a track can leap across all the masses" {
  top = Int.max_value()
  run: List<List<Peak>> =
    List.filled_by(40, i => [Peak { mass: if i % 3 == 0 { 0 } else { top }, strength: i }])
  expect_round_trip(run, Settings { ..usual, tolerance: top })
}

test "masses that are tracked cost little" {
  var rng = random.new(1)
  masses = List.filled_by(50, i => 10_000 * i + rng.below(9000))
  run = List.filled_by(100, _ => masses.map(mass => Peak {
    mass: mass + rng.below(2),
    strength: 0,
  }))

  // Each peak holds one bit of news, where its gap would take thirteen.
  expect 8 * expect_round_trip(run) < 2 * 50 * 100
}

// Ten substances flicker at random, each with a companion at a third of its strength.
fn pairs(distance: fn(Int) -> Int) -> List<List<Peak>> {
  var rng = random.new(1)
  List.filled_by(300, scan => List.filled_by(10, i => i).flat_map(i => {
    // Each lasts for 30 scans, and then another takes its place.
    substance = 10 * ((scan + 3 * i) / 30) + i
    mass = 10_000 * i + 10 * substance
    strength = 3_000_000 + rng.below(3_000_000)
    [Peak { mass, strength }, Peak { mass: mass + distance(substance), strength: strength / 3 }]
  }))
}

test "companions cost much less when they're at a fixed distance" {
  fixed = expect_round_trip(pairs(_ => 1003))
  scattered = expect_round_trip(pairs(substance => 1003 + 17 * substance))
  expect 100 * fixed < 85 * scattered
}

test "no bytes make the decoder panic" (messages: List<List<u8>>, settings: Settings) {
  var codec = Codec(settings)
  for bytes in messages {
    _ = codec.decode(bytes) catch _ { return }
  }
}
