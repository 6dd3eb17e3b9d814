// Gives each series this many scans, in turn. Returns how many scans each coder had.
fn loads(series_count: Size, scans: Size) -> List<Int> {
  var coders = Coders(0)
  for _ in 0..scans {
    for series in 0..series_count { coders.for_scan(series) += 1 }
  }

  coders.all
}

test "the first series have a coder each, and thousands of short ones share one" {
  expect loads(2, 20) == [0, 20, 20]
  expect loads(5000, 20) == [4992 * 20] + List.filled(8, 20)
}

test "a later series earns its own coder, and that gets harder" {
  expect loads(9, 128) == [128] + List.filled(8, 128)
  expect loads(17, 257) == [8 * 128 + 256] + List.filled(8, 257) + List.filled(8, 129) + [1]
}
