fn named(name: Str, time: Whole? = none) -> Labels {
  Labels { time, series: Name(copy name.bytes) }
}

// Returns each scan's series, and how many bytes its labels took.
fn expect_round_trip(run: [Labels]) -> ignorable List<(Int, Int)> {
  var writing = Roster(), reading = Roster(), found = List<(Int, Int)>()
  for labels in run {
    var bytes = List<u8>(), at = 0
    series = writing.write(labels, edit bytes)
    expect reading.read(bytes + [0xff], edit at) == (labels, series) and at == bytes.size
    found.push((series, at))
  }

  found
}

test "any labels come back, and scans share a number just if they share a name" (
  scans: List<(Whole?, u8?)>,
) {
  run = scans.map(((time, name)) => if name is some(n) {
    named("{n}", time)
  } else {
    Labels { time }
  })

  found = expect_round_trip(run)
  for i, labels in run {
    for j in 0..i {
      expect (found[i].0 == found[j].0) == (labels.series == run[j].series)
    }
  }
}

test "a name is stored once, and a time by its change within its series" {
  run = [named("pos", 1000), Labels {}, named("Pos", 0), named("pos", 990), named("Pos")]
  expect expect_round_trip(run) == [(1, 7), (0, 1), (2, 6), (1, 2), (2, 1)]
}

test "times can leap across their whole range, in any number of series" {
  expect_round_trip(List.filled_by(900, i => named("{i % 300}", i / 300 % 2 * Int.max_value())))
}

test "bytes that no labels give are refused" {
  var roster = Roster(), written = List<u8>(), at = 0
  _ = roster.write(named("a", Int.max_value()), edit written)
  bytes: List<u8> = each(
    [],
    [6, 1, 'b'],  // This skips a number.
    [4, 1, 'a'],  // This name is taken.
    [4, 0],
    [4, 1, ' '],
    [4, 2, 'b'],
    [1],
    [1, 1],  // This time is negative.
    [3, 2],  // This one is too large.
  )

  expect roster.read(bytes, edit at) is none
}

test "no bytes make the reader panic" (bytes: List<u8>) {
  var roster = Roster(), at = 0
  while roster.read(bytes, edit at) is not none {}
}
