import random

const usual = Settings { tolerance: 3, max_absence: 3 }

// Returns how many bytes the run took.
fn expect_round_trip(run: [List<Peak>], settings: Settings = usual) -> ignorable Int {
  var packing = Codec(settings), unpacking = Codec(settings), size = 0
  for scan in run {
    bytes = packing.encode(scan)
    expect unpacking.decode(bytes) == scan

    // The two ends have the same tracks, and so have retired the same ones.
    expect unpacking.model.tracks.all == packing.model.tracks.all
    size += bytes.size
  }

  size
}

fn in_order(run: [List<Peak>]) -> List<List<Peak>> {
  run.map(scan => scan.sorted_by(peak => peak.mass))
}

test "any run comes back" (run: List<List<Peak>>, settings: Settings) {
  expect_round_trip(in_order(run), settings)
}

test "a crowded run comes back, though peaks share masses and tracks cross" {
  settings = Settings { tolerance: each(0, 1, 4, Int.max_value()), max_absence: each(0, 2, 1000) }
  var rng = random.new(1)
  run = List.filled_by(60, _ => List.filled_by(rng.below(20), _ => {
    Peak { mass: rng.below(25), strength: rng.below(1 << rng.below(63)) }
  }))

  expect_round_trip(in_order(run), settings)
}

test "the faintest and strongest peaks come back, at either end of the masses" {
  top = Int.max_value()
  expect_round_trip(List.filled_by(40, i => [
    Peak { mass: 0, strength: if i % 3 == 0 { top } else { 0 } },
    Peak { mass: 0, strength: 1 },
    Peak { mass: top - i % 2, strength: top - i },
    Peak { mass: top, strength: 0 },
  ]))
}

test "a track can leap across all the masses" {
  top = Int.max_value()
  run: List<List<Peak>> =
    List.filled_by(40, i => [Peak { mass: if i % 3 == 0 { 0 } else { top }, strength: i }])
  expect_round_trip(run, Settings { ..usual, tolerance: top })
}

test "masses that are tracked cost little" {
  var rng = random.new(1)
  masses = List.filled_by(50, i => 10_000 * i + rng.below(9000))
  run = List.filled_by(100, _ => masses.map(mass => Peak {
    mass: mass + rng.below(2),
    strength: 0,
  }))

  // Each peak holds one bit of news, where its gap would take thirteen.
  expect 8 * expect_round_trip(run) < 2 * 50 * 100
}

test "no bytes make the decoder panic" (messages: List<List<u8>>, settings: Settings) {
  var codec = Codec(settings)
  for bytes in messages {
    _ = codec.decode(bytes) catch _ { return }
  }
}
