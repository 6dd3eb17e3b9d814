// A range coder for flags, symbols from 0 to 15 and raw bits, with odds that adapt to the data.
//
// A message is one long fraction. Each thing that's coded narrows the interval that the fraction
// lies in, by as much as it was unlikely. The coder holds 64 bits of that interval, and moves on by
// 32 bits whenever its width drops below 2^32.

const odds_bits = 15
const certain = 1 << odds_bits
const min_width: u64 = 1 << 32

// The decoder reads 8 bytes ahead, and the encoder ends a message with at least one of those.
const max_padding = 7

pub type Symbol = Int where 0 <= it < 16
pub type BitCount = Int where 0 <= it <= 32

// The bytes aren't a message that an encoder wrote.
pub data Garbled {}

// The chance that a flag is set, out of 2^15.
pub type FlagOdds { set: Int = certain / 2, seen: Int = 0 }

pub fn FlagOdds.new() -> FlagOdds { FlagOdds {} }

inline fn FlagOdds.learn(edit self, flag: Bool) {
  target = if flag { certain } else { 1 }
  @set += (target - @set) >> learning_shift(edit @seen)
}

// Each symbol owns one of the 2^15 chances for good, so that it can always be coded. `below[k]` is
// how many of the others belong to the symbols below k.
pub type SymbolOdds { below: [i16; 16], seen: Int = 0 }

const spare_chances = certain - 16
const symbols: [i16; 16] = [0, 1, 2, 3, 4, 5, 6, 7, 8, 9, 10, 11, 12, 13, 14, 15]

pub fn SymbolOdds.new() -> SymbolOdds {
  var below = [i16(0); 16]
  for k in 0..16 { below[k] = i16(k * spare_chances / 16) }
  SymbolOdds { below }
}

// Returns the first of a symbol's chances, and how many it has.
inline fn SymbolOdds.share(self, symbol: Symbol) -> (u64, u64) {
  start = Int(@below[symbol])
  end = if symbol == 15 { spare_chances } else { Int(@below[symbol + 1]) }
  (u64(start + symbol), u64(end - start + 1))
}

// Here and in `learn`, nothing leaves 0..2^15. The wrapping operators only keep guards out of loops
// that have to become vector instructions.
inline fn SymbolOdds.owner(self, chance: i16) -> Symbol {
  var reached: u32 = 0
  for k in 0..16 {
    reached |= if @below[k] +% symbols[k] <= chance { u32(1) << k } else { 0 }
  }

  u64(reached >> 1).bit_width()
}

inline fn SymbolOdds.learn(edit self, symbol: Symbol) {
  shift = learning_shift(edit @seen)
  for k in 0..16 {
    target: i16 = if symbols[k] > i16(symbol) { spare_chances } else { 0 }
    @below[k] = @below[k] +% ((target -% @below[k]) >> shift)
  }
}

type Shift = Int where 2 <= it <= 8

// Odds move by a quarter of their error at first, and more slowly as the evidence grows.
inline fn learning_shift(edit seen: Int) -> Shift {
  if seen >= 252 { return 8 }
  seen += 1
  u64(seen + 3).bit_width() - 1
}

pub type Encoder { bytes: List<u8> = [], low: u64 = 0, width: u64 = u64.max_value() }

pub fn Encoder.new() -> Encoder { Encoder {} }

pub inline fn Encoder.flag(edit self, edit odds: FlagOdds, flag: Bool) {
  set_width = (@width >> odds_bits) * u64(odds.set)
  @narrow(if flag { 0 } else { set_width }, if flag { set_width } else { @width - set_width })
  odds.learn(flag)
}

pub inline fn Encoder.symbol(edit self, edit odds: SymbolOdds, symbol: Symbol) {
  step = @width >> odds_bits
  (start, count) = odds.share(symbol)
  @narrow(step * start, step * count)
  odds.learn(symbol)
}

pub inline fn Encoder.bits(edit self, count: BitCount, bits: u64) {
  require bits >> count == 0

  step = @width >> count
  @narrow(step * bits, step)
}

// Ends the message with as few bytes as will keep it in the interval when zeros follow them.
pub fn Encoder.finish(take self) -> List<u8> {
  dropped_bytes = (@width.bit_width() - 1) / 8
  @raise((u64(1) << (8 * dropped_bytes)) - 1)
  @bytes.extend(@low.be_bytes()[..8 - dropped_bytes])
  take @bytes
}

inline fn Encoder.narrow(edit self, offset: u64, width: u64) {
  @raise(offset)
  @width = width
  if width < min_width {
    @bytes.put_be32(u32(@low >> 32))
    @low = @low <<% 32
    @width = width << 32
  }
}

inline fn Encoder.raise(edit self, offset: u64) {
  @low = @low +% offset
  if @low < offset { carry(edit @bytes) }
}

// The fraction stays below 1, so there's always a byte that can take the carry.
fn carry(edit bytes: [u8]) {
  var at = bytes.size - 1
  while bytes[at] == 255 {
    bytes[at] = 0
    at -= 1
  }

  bytes[at] += 1
}

// `offset` is how far the message lies above the bottom of the interval.
pub type Decoder { bytes: [u8], at: Size, offset: u64, width: u64 }

pub fn Decoder.new(bytes: [u8]) -> Decoder fails Garbled {
  offset = (word_at(bytes, 0) << 32) | word_at(bytes, 4)
  if offset == u64.max_value() { fail Garbled {} }
  Decoder { bytes, at: 8, offset, width: u64.max_value() }
}

pub inline fn Decoder.flag(edit self, edit odds: FlagOdds) -> Bool fails Garbled {
  set_width = (@width >> odds_bits) * u64(odds.set)
  flag = @offset < set_width
  @narrow(if flag { 0 } else { set_width }, if flag { set_width } else { @width - set_width })
  odds.learn(flag)
  flag
}

pub inline fn Decoder.symbol(edit self, edit odds: SymbolOdds) -> Symbol fails Garbled {
  step = @width >> odds_bits
  chance = @offset / step
  if chance >= certain { fail Garbled {} }
  symbol = odds.owner(i16(chance))
  (start, count) = odds.share(symbol)
  @narrow(step * start, step * count)
  odds.learn(symbol)
  symbol
}

pub inline fn Decoder.bits(edit self, count: BitCount) -> u64 fails Garbled {
  step = @width >> count
  bits = @offset / step
  if bits >> count != 0 { fail Garbled {} }
  @narrow(step * bits, step)
  bits
}

inline fn Decoder.narrow(edit self, offset: u64, width: u64) fails Garbled {
  @offset -= offset
  @width = width
  if width < min_width {
    @offset = (@offset << 32) | word_at(@bytes, @at)
    @at += 4
    @width = width << 32
  }
}

// Zeros follow the message, but only a few, so that a short one can't be decoded without end.
inline fn word_at(bytes: [u8], at: Size) -> u64 fails Garbled {
  if bytes.be32(at) is some(word) { return word }
  if at + 4 > bytes.size + max_padding { fail Garbled {} }
  u64(bytes[min(at, bytes.size)..].load_le64_padded().swap_bytes() >> 32)
}
