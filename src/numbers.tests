import ./entropy { Encoder, Message }

fn message_of(tokens: [Token]) -> Message {
  var encoder = Encoder(), bytes = List<u8>()
  encoder.write(tokens, edit bytes)
  Message(bytes)
}

// Each number is written twice: by its size, and in its steps.
fn expect_round_trip(numbers: [(Steps, u64)]) {
  var tokens = List<Token>()
  for (steps, number) in numbers {
    write_size(edit tokens, steps.far, number)
    write_steps(edit tokens, steps, number)
  }

  message = message_of(tokens)
  var decoder = Decoder(), reader = Reader(message)
  for (steps, number) in numbers {
    expect read_size(edit reader, edit decoder, steps.far) == number
    expect read_steps(edit reader, edit decoder, steps) == number
  }

  expect reader.finish(edit decoder).is_empty()
}

test "any numbers come back" (numbers: List<(Steps, u64)>) { expect_round_trip(numbers) }

test "numbers of every width come back, in steps of any width" {
  steps = Steps { context: 9, bits: each(0, 1, 17, 18, 34, 35, 51, 52, 60, 63), far: 0 }
  expect_round_trip(List.filled_by(64, width => u64(1) << width).flat_map(power => {
    [power - 1, power, power + 1, power - 1 + power].map(number => (steps, number))
  }))
}

test "more steps than a number can hold are refused" {
  var tokens = List<Token>()
  write_with_bits(edit tokens, 9, far_symbol, 60, 0)
  write_size(edit tokens, 0, each(u64(1), u64.max_value()))
  message = message_of(tokens)
  var decoder = Decoder(), reader = Reader(message)
  expect read_steps(edit reader, edit decoder, Steps {
    context: 9,
    bits: 60,
    far: 0,
  }) fails Garbled {}
}

test "no bytes make a reader panic" (bytes: List<u8>, steps: Steps) {
  message = Message(bytes)
  var decoder = Decoder(), reader = Reader(message)
  {
    _ = (
      read_steps(edit reader, edit decoder, steps),
      read_size(edit reader, edit decoder, steps.far),
    )
  } catch _ {}
}

test "numbers come back in bulk" (some_numbers: List<Whole>) {
  numbers = some_numbers + List<Whole>.filled_by(400, i => (1 << (i / 20)) + i % 20 - 1)
  var tokens = List<Token>()
  write_sizes(edit tokens, 5, numbers)
  message = message_of(tokens)
  var decoder = Decoder(), reader = Reader(message)
  expect read_sizes(edit reader, edit decoder, 5, numbers.size) == numbers
}

// Their widths are found with floats, which the prover can't follow.
test "every number that isn't far comes back in bulk" {
  numbers = List<Whole>.filled_by((1 << 14) + 2, i => i)
  var tokens = List<Token>()
  write_sizes(edit tokens, 5, numbers)
  message = message_of(tokens)
  var decoder = Decoder(), reader = Reader(message)
  expect read_sizes(edit reader, edit decoder, 5, numbers.size) == numbers
}

test "a size in bulk that's too large for a strength is refused" {
  var tokens = [blank(5, 0) | far_symbol, bits_blank(5, far_symbol)] + List<Token>()
  write_size(edit tokens, 5 + 16, 1 << 63)
  message = message_of(tokens)
  var decoder = Decoder(), reader = Reader(message)
  expect read_sizes(edit reader, edit decoder, 5, 1) fails Garbled {}
}
