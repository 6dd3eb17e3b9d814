// Codes whole numbers with the entropy coder, either by their size or in steps of a known width.
import ./columns
import ./entropy {
  Decoder, Garbled, Reader, Token, blank, filled, max_raw_bits, raw_in, symbol_in, token,
}
import ./odds { Context, context_count }
import ./scans { Whole }

// A kind of number that's coded by its size takes this many contexts, from its first on.
const size_contexts = 7

pub type SizeKind = Int where 0 <= it < context_count - size_contexts

// Raw bits that don't fit in their token follow a symbol 0 in this context.
const overflow_context = context_count - 1

// A number is coded like a tiny float: its width and leading three bits make a class from 0 to 251,
// which is sent as two symbols, and its other bits go raw.
pub inline fn write_size(edit tokens: List<Token>, kind: SizeKind, number: u64) {
  (class, raw_count) = size_class(number)
  tokens.push(token(kind, class / 16))
  write_with_bits(edit tokens, low_context(kind, class / 16), class % 16, raw_count, number)
}

pub inline fn read_size(edit reader: Reader, edit decoder: Decoder, kind: SizeKind) -> u64
    fails Garbled {
  high = reader.symbol(edit decoder, kind)
  class = 16 * high + reader.symbol(edit decoder, low_context(kind, high))
  (leading, raw_count) = leading_bits(class) else fail Garbled {}
  leading | read_bits(edit reader, edit decoder, raw_count)
}

// Returns a number's class, and how many of its bits go raw.
inline fn size_class(number: u64) -> (Int, Int) {
  // The class and those bits give back any number.
  claim 0 <= result.0 < 252
    and leading_bits(result.0) is some((leading, raw_count))
    and raw_count == result.1
    and leading | (number & ((u64(1) << raw_count) - 1)) == number

  raw_count = max(number.bit_width() - 3, 0)
  (4 * raw_count + Int(number >> raw_count), raw_count)
}

// Returns the least number of a class, and how many raw bits it has.
inline fn leading_bits(class: Size) -> (u64, Int)? {
  raw_count = max(class / 4 - 1, 0)
  if raw_count > 61 { return none }
  (u64(class - 4 * raw_count) << raw_count, raw_count)
}

inline fn low_context(kind: SizeKind, high: odds.Symbol) -> Context {
  kind + min(1 + high, size_contexts - 1)
}

// A kind of number that's coded in bulk takes a context for the widths, one for each width that
// isn't far, and then those of a size.
pub type BulkKind = Int where 0 <= it < context_count - 16 - size_contexts

// Codes many numbers that are mostly small: each one's width, then the bits below each one's
// leading 1, of which the first four are a symbol, and then each that's far by its size.
pub simd fn write_sizes(edit tokens: List<Token>, kind: BulkKind, numbers: [Whole]) {
  start = tokens.size
  tokens.grow_by(2 * numbers.size, 0)
  edit room = tokens[start..]
  for i, number in numbers {
    small = i32(min(number, 1 << 14))
    width = max(F32(small).bits() >> 23, 126) - 126
    room[i] = blank(u32(kind), 0) | width
    unfilled = bits_blank(kind, width)
    below = u32(small) & (((u32(1) << Int(width & 15)) - 1) >> 1)
    room[numbers.size + i] = filled(unfilled, (below >> entropy.raw_count(unfilled)) & 15, below)
  }

  for i in far_among(tokens[start..start + numbers.size]) {
    write_size(edit tokens, kind + 16, u64(numbers[i]))
  }
}

pub simd fn read_sizes(
  edit reader: Reader,
  edit decoder: Decoder,
  kind: BulkKind,
  count: Size,
) -> List<Whole> fails Garbled {
  var widths = List.filled(count, blank(u32(kind), 0)), rest = List<Token>.filled(count, 0)
  reader.fill(edit decoder, edit widths, has_raw_bits: false)
  for i in 0..count { rest[i] = bits_blank(kind, symbol_in(widths[i])) }
  reader.fill(edit decoder, edit rest, has_raw_bits: true)
  var numbers = List<Whole>.filled(count, 0)
  for i in 0..count {
    below = (symbol_in(rest[i]) <<% entropy.raw_count(rest[i])) | raw_in(rest[i])
    numbers[i] = ((u32(1) << Int(symbol_in(widths[i]))) >> 1) | below
  }

  for i in far_among(widths) {
    numbers[i] = Whole.of(read_size(edit reader, edit decoder, kind + 16)) else fail Garbled {}
  }

  numbers
}

// A number that's far has no bits here, as 0 has none.
inline fn bits_blank(kind: BulkKind, width: u32) -> Token {
  near_width = if width < far_symbol { width } else { 0 }
  blank(u32(kind) + 1 + near_width, max(near_width, 5) - 5)
}

// How to code a number that's expected to be a few steps of 2^`bits`. The count of steps is one
// symbol, unless it's far, and then it's a size of the kind `far`. What's left of a step goes raw.
pub data Steps { context: Context, bits: Width, far: SizeKind }

pub type Width = Int where 0 <= it < 64

pub const far_symbol = 15

// Returns the index of each token whose symbol is far.
pub inline fn far_among(tokens: [Token]) -> List<u32> {
  columns.mark(tokens.size, i => symbol_in(tokens[i]) == far_symbol).indexes()
}

pub inline fn write_steps(edit tokens: List<Token>, steps: Steps, number: u64) {
  count = number >> steps.bits
  if count < far_symbol and steps.bits <= max_raw_bits {
    tokens.push(token(steps.context, Int(count), steps.bits, number))
  } else {
    write_unusual_steps(edit tokens, steps, number)
  }
}

fn write_unusual_steps(edit tokens: List<Token>, steps: Steps, number: u64) {
  count = number >> steps.bits
  write_with_bits(edit tokens, steps.context, Int(min(count, far_symbol)), steps.bits, number)
  if count >= far_symbol { write_size(edit tokens, steps.far, count - far_symbol) }
}

pub inline fn read_steps(edit reader: Reader, edit decoder: Decoder, steps: Steps) -> u64
    fails Garbled {
  var count = u64(reader.symbol(edit decoder, steps.context))
  raw = read_bits(edit reader, edit decoder, steps.bits)
  if count == far_symbol {
    more = read_size(edit reader, edit decoder, steps.far)
    if i128(more) + far_symbol > u64.max_value() >> steps.bits { fail Garbled {} }
    count += more
  }

  (count <<% steps.bits) | raw
}

// Writes a symbol, and the lowest `count` bits of a number.
inline fn write_with_bits(
  edit tokens: List<Token>,
  context: Context,
  symbol: odds.Symbol,
  count: Width,
  number: u64,
) {
  tokens.push(token(context, symbol, min(count, max_raw_bits), number))
  for done in max_raw_bits..count by max_raw_bits {
    tokens.push(token(overflow_context, 0, min(count - done, max_raw_bits), number >> done))
  }
}

inline fn read_bits(edit reader: Reader, edit decoder: Decoder, count: Width) -> u64 fails Garbled {
  if count <= max_raw_bits { return reader.bits(count) }
  var number = reader.bits(max_raw_bits)
  for done in max_raw_bits..count by max_raw_bits {
    if reader.symbol(edit decoder, overflow_context) != 0 { fail Garbled {} }
    number |= reader.bits(min(count - done, max_raw_bits)) <<% done
  }

  number
}
