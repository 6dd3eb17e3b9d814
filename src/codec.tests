import random
import ./sample_runs { crowded, extremes, in_order, jittering, leaping, pairs }
import ./series { unnamed }

const usual = Settings { tolerance: 3, max_absence: 3 }

// Returns how many bytes the run took.
fn expect_round_trip(run: [List<Peak>], settings: Settings = usual) -> ignorable Int {
  var packing = ScanWriter(settings), unpacking = ScanReader(settings), size = 0
  for scan in run {
    bytes = packing.encode(unnamed, scan)
    expect unpacking.decode(unnamed, bytes).peaks == scan

    // The two ends have the same tracks, and so have retired the same ones.
    expect unpacking.masses.tracks == packing.tracks
    size += bytes.size
  }

  size
}

test "any run comes back" (run: List<List<Peak>>, settings: Settings) {
  expect_round_trip(in_order(run), settings)
}

test "a crowded run comes back, though peaks share masses and tracks cross" {
  settings = Settings { tolerance: each(0, 1, 4, Int.max_value()), max_absence: each(0, 2, 1000) }
  expect_round_trip(crowded(), settings)
}

test "the faintest and strongest peaks come back, at either end of the masses" {
  expect_round_trip(extremes())
}

test "leaders and companions come back however strong they are" {
  scale = each(10, 1 << 20, 1 << 40)
  expect_round_trip(pairs(_ => 1003)[..80].map(scan => {
    scan.map(peak => Peak { ..peak, strength: peak.strength * scale })
  }))
}

test "a track can leap across all the masses" {
  expect_round_trip(leaping(), Settings { ..usual, tolerance: Int.max_value() })
}

test "masses that are tracked cost little" {
  // Each peak holds one bit of news, where its gap would take thirteen.
  expect 8 * expect_round_trip(jittering()) < 2 * 50 * 100
}

test "companions cost much less when they're at a fixed distance" {
  fixed = expect_round_trip(pairs(_ => 1003))
  scattered = expect_round_trip(pairs(substance => 1003 + 17 * substance))
  expect 100 * fixed < 85 * scattered
}

test "no bytes make the decoder panic" (messages: List<List<u8>>, settings: Settings) {
  var codec = ScanReader(settings)
  for bytes in messages {
    _ = codec.decode(unnamed, bytes) catch _ { return }
  }
}

test "nor does any damage to a true scan" (at: u16, change: u8) {
  var packing = ScanWriter(usual), unpacking = ScanReader(usual)
  for i, scan in pairs(_ => 1003)[..6] {
    var bytes = packing.encode(unnamed, scan)
    if i == 3 { bytes[at % bytes.size] ^= change }
    _ = unpacking.decode(unnamed, bytes) catch _ { return }
  }
}

test "small scans come back after a large one, which is coded in strips" {
  sizes = [3000, 3000, 3, 3, 0, 3, 40, 3]
  expect_round_trip(List.filled_by(sizes.size, scan => List.filled_by(sizes[scan], i => {
    Peak { mass: 30_000 * i / sizes[scan], strength: 1000 + i + scan }
  })))
}

// On several cores, the masses of later scans are read before an earlier one's damage is reported.
test "once a scan's strengths are garbled, so are those of every later scan" {
  var packing = ScanWriter(usual), unpacking = ScanReader(usual)
  scan = List.filled_by(50, i => Peak { mass: 100 * i, strength: 1000 + i })
  (first, second) = (packing.encode(unnamed, scan), packing.encode(unnamed, scan))
  cut = unpacking.masses.start(unnamed, first[..first.size - 30])
  next = unpacking.masses.start(unnamed, second)
  expect unpacking.strengths.finish(cut) fails Garbled {}
  expect unpacking.strengths.finish(next) fails Garbled {}
}

test "a scan that moves a track out of the range of masses is refused" {
  var packing = ScanWriter(usual), unpacking = ScanReader(usual)
  _ = unpacking.decode(unnamed, packing.encode(unnamed, [Peak { mass: 1, strength: 5 }]))
  var body = List<u8>()
  tokens = packing.masses.positions.at(unnamed)
    .write(Matches { shifts: [each(-2, Int.max_value())], strays: [] })
  packing.masses.encoders.for_scan(unnamed).write(tokens, edit body)
  expect unpacking.masses.start(unnamed, body) fails Garbled {}
}

// Strengths are coded in several ways by their size, and a leader's is a clue to its companion's.
test "a run comes back whose strengths hover and leap at any size" (seed: u32, max_absence: u8) {
  var rng = random.new(seed)
  var heights = List.filled_by(
    12,
    _ => 1 << (if rng.below(2) == 0 { rng.between(22, 25) } else { rng.below(61) }),
  )
  var run = List<List<Peak>>()
  for _ in 0..40 {
    var scan = List<Peak>()
    for i, edit height in heights {
      if rng.below(20) == 0 { height = rng.below(1 << rng.below(61)) }
      strength = height + rng.below(2 + (height >> rng.below(30)))
      for (distance, share) in [(0, 1), (100, 3)] {
        if rng.below(8) == 0 { continue }
        scan.push(Peak { mass: 1000 * i + distance + rng.below(5), strength: strength / share })
      }
    }

    run.push(scan)
  }

  expect_round_trip(in_order(run), Settings { ..usual, max_absence: max_absence % 5 })
}

type Few = Int where 0 <= it < 4
type Small = Int where 0 <= it < 12

test "scans of several series come back, and each series has the tracks that it would alone" (
  run: List<(Few, List<Small>)>,
  tolerance: Few,
  max_absence: Few,
) {
  settings = Settings { tolerance, max_absence }
  var packing = ScanWriter(settings), unpacking = ScanReader(settings)
  var alone = List.filled(4, Tracks(settings))
  for (series, masses) in run {
    scan = masses.sorted().map(mass => Peak { mass, strength: 100 * series + mass })
    expect unpacking.decode(series, packing.encode(series, scan)).peaks == scan
    _ = link(edit alone[series], Columns.of(scan))
    for each, tracks in alone {
      expect packing.tracks.get(each) == tracks and unpacking.masses.tracks.get(each) == tracks
    }
  }
}

test "two unlike series that take turns are coded just as they are apart" {
  steady = List.filled(300, List.filled_by(20, i => Peak { mass: 1000 * i + 3, strength: 7 }))
  runs = [pairs(_ => 1003), steady]
  var together = ScanWriter(usual), apart = [ScanWriter(usual), ScanWriter(usual)]
  for i in 0..300 {
    for series, run in runs {
      expect together.encode(series, run[i]) == apart[series].encode(unnamed, run[i])
    }
  }
}

test "series come back that share a coder, and then earn their own" {
  var packing = ScanWriter(usual), unpacking = ScanReader(usual)
  for scan in pairs(_ => 1003)[..140] {
    for series in 0..18 {
      peaks = scan[series % 5..series % 5 + 3]
      expect unpacking.decode(series, packing.encode(series, peaks)).peaks == peaks
    }
  }
}
