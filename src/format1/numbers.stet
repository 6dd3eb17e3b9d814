// Codes whole numbers with the range coder, either by themselves or as a correction to a guess.
import leb128
import ./range_coder { Decoder, Encoder, Garbled, SymbolOdds }
import /src/scans { Whole }

// Odds for numbers of any size. A number is coded like a tiny float: its width and leading three
// bits make a class from 0 to 251, which is sent as two symbols, and its other bits go raw.
pub type SizeOdds { high: SymbolOdds, low: [SymbolOdds; 16] }

pub fn SizeOdds.new() -> SizeOdds { SizeOdds { high: SymbolOdds(), low: [SymbolOdds(); 16] } }

pub inline fn SizeOdds.write(edit self, edit encoder: Encoder, number: u64) {
  raw_count = max(number.bit_width() - 3, 0)
  class = 4 * raw_count + Int(number >> raw_count)
  encoder.symbol(edit @high, class / 16)
  encoder.symbol(edit @low[class / 16], class % 16)
  write_low_bits(edit encoder, raw_count, number)
}

pub inline fn SizeOdds.read(edit self, edit decoder: Decoder) -> u64 fails Garbled {
  high = decoder.symbol(edit @high)
  class = 16 * high + decoder.symbol(edit @low[high])
  raw_count = max(class / 4 - 1, 0)
  if raw_count > 61 { fail Garbled {} }
  (u64(class - 4 * raw_count) << raw_count) | read_bits(edit decoder, raw_count)
}

// Reads a number that was written as its distance above `base`.
pub inline fn SizeOdds.read_above(edit self, edit decoder: Decoder, base: Whole) -> Whole {
  claim if succeeds { result >= base }

  distance = @read(edit decoder)
  if distance > Int.max_value() - base { fail Garbled {} }
  base + Int(distance)
}

// `spread` is how far from `value` the true number is expected to be. A bad guess only costs bits.
pub data Guess { value: Whole, spread: F32 }

// Odds for the error of a guess. The error is counted in steps of about the spread, so the count is
// nearly always one small symbol. What's left of a step goes raw.
pub type ErrorOdds { steps: [SymbolOdds; spread_classes], far_steps: SizeOdds }

const spread_classes = 20
const far = 15

pub fn ErrorOdds.new() -> ErrorOdds {
  ErrorOdds { steps: [SymbolOdds(); spread_classes], far_steps: SizeOdds() }
}

pub inline fn ErrorOdds.write(edit self, edit encoder: Encoder, guess: Guess, number: Whole) {
  (class, step_bits) = classify(guess.spread)
  error = error_code(guess.value, number)
  steps = error >> step_bits
  encoder.symbol(edit @steps[class], Int(min(steps, far)))
  if steps >= far { @far_steps.write(edit encoder, steps - far) }
  write_low_bits(edit encoder, step_bits, error)
}

pub inline fn ErrorOdds.read(edit self, edit decoder: Decoder, guess: Guess) -> Whole {
  (class, step_bits) = classify(guess.spread)
  var steps = u64(decoder.symbol(edit @steps[class]))
  if steps == far {
    more = @far_steps.read(edit decoder)
    if more > (u64.max_value() >> step_bits) - far { fail Garbled {} }
    steps += more
  }

  error = (steps << step_bits) | read_bits(edit decoder, step_bits)
  corrected(guess.value, error) else fail Garbled {}
}

// The errors 0, -1, 1, -2, 2… have the codes 0, 1, 2, 3, 4…
fn error_code(guess: Whole, number: Whole) -> u64 {
  claim corrected(guess, result) == number

  leb128.zigzag(number - guess)
}

fn corrected(guess: Whole, error_code: u64) -> Whole? {
  Whole.of(try guess.checked_add(leb128.from_zigzag(error_code)))
}

// Returns which odds suit a spread, and the width of a step in bits. There are four classes to an
// octave, from 1/8 up. Above 2, the steps grow with the spread, so four classes serve all octaves.
inline fn classify(spread: F32) -> (Int, Int) {
  lowest = Int(F32(0.125).bits() >> 21)
  grade = (Int(spread.bits() >> 21) - lowest).clamp(0, 255)
  if grade < 16 { (grade, 0) } else { (16 + grade % 4, grade / 4 - 3) }
}

inline fn write_low_bits(edit encoder: Encoder, count: Int, number: u64) {
  if count == 0 { return }
  low = number & ((u64(1) << count) - 1)
  if count > 32 { encoder.bits(count - 32, low >> 32) }
  encoder.bits(min(count, 32), low & 0xffff_ffff)
}

inline fn read_bits(edit decoder: Decoder, count: Int) -> u64 fails Garbled {
  if count == 0 { return 0 }
  high = if count > 32 { decoder.bits(count - 32) } else { 0 }
  (high << 32) | decoder.bits(min(count, 32))
}
