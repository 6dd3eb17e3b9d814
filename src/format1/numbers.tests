import random

fn expect_sizes_come_back(numbers: [u64]) {
  var encoder = Encoder(), odds = SizeOdds()
  for number in numbers { odds.write(edit encoder, number) }
  bytes = encoder.finish()
  var decoder = Decoder(bytes)
  odds = SizeOdds()
  for number in numbers { expect odds.read(edit decoder) == number }
}

// Returns how many bytes the numbers took.
fn expect_guessed_come_back(numbers: [(Guess, Whole)]) -> ignorable Size {
  var encoder = Encoder(), odds = ErrorOdds()
  for (guess, number) in numbers { odds.write(edit encoder, guess, number) }
  bytes = encoder.finish()
  var decoder = Decoder(bytes)
  odds = ErrorOdds()
  for (guess, number) in numbers { expect odds.read(edit decoder, guess) == number }
  bytes.size
}

test "any numbers come back" (numbers: List<u64>) { expect_sizes_come_back(numbers) }

test "numbers of every width come back" {
  for width in 0..64 {
    power = u64(1) << width
    expect_sizes_come_back([power - 1, power, power + 1, power - 1 + power])
  }
}

test "a number comes back whatever was guessed" (numbers: List<(Guess, Whole)>) {
  expect_guessed_come_back(numbers)
}

test "the worst guesses lose nothing" {
  spread = each(F32(0), -1.0, 1.0, 3e9, 1e18, F32.infinity(), F32.nan())
  top = Int.max_value()
  expect_guessed_come_back([(Guess { value: 0, spread }, top), (Guess { value: top, spread }, 0)])
}

test "a good guess costs little more than its noise" {
  var rng = random.new(1)
  numbers: List<(Guess, Whole)> = List.filled_by(4000, _ => {
    noise = (1000.0 * rng.normal()).to_int() else panic("noise is finite")
    (Guess { value: 1_000_000, spread: 800.0 }, 1_000_000 + noise)
  })

  // Normal noise with a deviation of 1,000 holds 12.01 bits.
  expect expect_guessed_come_back(numbers) * 8 < 4000 * 1210 / 100
}

test "a number that's out of range is refused" {
  var encoder = Encoder(), odds = SizeOdds()
  odds.write(edit encoder, 2)
  bytes = encoder.finish()
  var decoder = Decoder(bytes)
  odds = SizeOdds()
  expect odds.read_above(edit decoder, Int.max_value() - 1) fails Garbled {}
  expect corrected(0, 1) is none and corrected(Int.max_value(), 2) is none
}

test "no bytes make a reader panic" (bytes: List<u8>, guess: Guess) {
  {
    var decoder = Decoder(bytes), sizes = SizeOdds(), errors = ErrorOdds()
    _ = (errors.read(edit decoder, guess), sizes.read(edit decoder))
  } catch Garbled {} {}
}
