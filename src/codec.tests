// Returns how many bytes the run took.
fn expect_round_trip(run: [List<Peak>]) -> ignorable Int {
  var packing = Codec(), unpacking = Codec(), decoded = List<Peak>(), size = 0
  for scan in run {
    bytes = packing.encode(scan)
    unpacking.decode(bytes, edit decoded)
    expect decoded == scan
    size += bytes.size
  }

  size
}

fn in_order(run: [List<Peak>]) -> List<List<Peak>> {
  run.map(scan => scan.sorted_by(peak => peak.mass))
}

test "any run comes back" (run: List<List<Peak>>) { expect_round_trip(in_order(run)) }

test "the faintest and strongest peaks come back, at either end of the masses" {
  top = Int.max_value()
  expect_round_trip(List.filled_by(40, i => [
    Peak { mass: 0, strength: if i % 3 == 0 { top } else { 0 } },
    Peak { mass: 0, strength: 1 },
    Peak { mass: top - i % 2, strength: top - i },
    Peak { mass: top, strength: 0 },
  ]))
}
