import random
import ./entropy { Encoder }

// Each scan keeps all its tracks, and adds one for each stray. Returns how many bytes they took.
fn expect_round_trip(run: [(List<Shift>, List<Whole>)]) -> ignorable Int {
  var writing = Positions(), reading = Positions(), encoder = Encoder(), decoder = Decoder()
  var size = 0
  for (some_shifts, strays) in run {
    shifts = List.filled_by(writing.wanders.size, i => some_shifts.get(i) else absent)
    matches = Matches { shifts, strays: strays.sorted() }
    var bytes = List<u8>()
    encoder.write(writing.write(matches), edit bytes)
    expect reading.read(edit decoder, Message(bytes)).0 == matches
    sources = List.filled_by(shifts.size + strays.size, i => u32(i))
    writing.follow(matches, sources)
    reading.follow(matches, sources)
    size += bytes.size
  }

  size
}

test "any matches come back" (run: List<(List<Shift>, List<Whole>)>) { expect_round_trip(run) }

test "a symbol gives back its shift, whatever is known of the track" (wander: Wander, shift: i16) {
  for near in [Int(shift), guess(wander) + shift % 9] {
    symbol = symbol_for(wander, near)
    expect symbol == far_symbol or (symbol != absent_symbol and shift_for(wander, symbol) == near)
  }

  expect context_of(wander) < first_gap_context
}

test "tracks that jitter widely, or drift fast, come back" {
  (jitter, drift) = (each(2, 20, 3000), each(0, 70, -600))
  var rng = random.new(1)
  expect_round_trip(
    List.filled_by(
      30,
      scan => (
        List.filled_by(20, _ => drift + rng.below(jitter)),
        List<Whole>.filled(if scan == 0 { 20 } else { 0 }, 0),
      ),
    )
  )
}

test "a stray's mass costs little more than its place among the others" {
  var rng = random.new(1)
  strays = List<Whole>.filled_by(10_000, _ => rng.below(10_000 * 4096))

  // Gaps that are 4,096 on average hold 13.44 bits.
  expect 8 * expect_round_trip([([], strays)]) < 10_000 * 1365 / 100
}

test "a stray that's too heavy is refused" { expect above(Int.max_value() - 1, 2) fails Garbled {} }
