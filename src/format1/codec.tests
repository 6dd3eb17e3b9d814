import /src/sample_runs { crowded, extremes, in_order, jittering, leaping, pairs }

const usual = Settings { tolerance: 3, max_absence: 3 }

// Returns how many bytes the run took.
fn expect_round_trip(run: [List<Peak>], settings: Settings = usual) -> ignorable Int {
  var packing = Codec(settings), unpacking = Codec(settings), size = 0
  for scan in run {
    bytes = packing.encode(scan)
    expect unpacking.decode(bytes).peaks == scan

    // The two ends have the same tracks, and so have retired the same ones.
    expect unpacking.model.tracks.all == packing.model.tracks.all
    size += bytes.size
  }

  size
}

test "any run comes back" (run: List<List<Peak>>, settings: Settings) {
  expect_round_trip(in_order(run), settings)
}

test "a crowded run comes back, though peaks share masses and tracks cross" {
  settings = Settings { tolerance: each(0, 1, 4, Int.max_value()), max_absence: each(0, 2, 1000) }
  expect_round_trip(crowded(), settings)
}

test "the faintest and strongest peaks come back, at either end of the masses" {
  expect_round_trip(extremes())
}

test "a track can leap across all the masses" {
  expect_round_trip(leaping(), Settings { ..usual, tolerance: Int.max_value() })
}

test "masses that are tracked cost little" {
  // Each peak holds one bit of news, where its gap would take thirteen.
  expect 8 * expect_round_trip(jittering()) < 2 * 50 * 100
}

test "companions cost much less when they're at a fixed distance" {
  fixed = expect_round_trip(pairs(_ => 1003))
  scattered = expect_round_trip(pairs(substance => 1003 + 17 * substance))
  expect 100 * fixed < 85 * scattered
}

test "no bytes make the decoder panic" (messages: List<List<u8>>, settings: Settings) {
  var codec = Codec(settings)
  for bytes in messages {
    _ = codec.decode(bytes) catch _ { return }
  }
}
