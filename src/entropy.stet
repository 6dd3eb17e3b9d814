// Codes symbols from 0 to 15, each in a context and followed by some raw bits. It uses tabled
// asymmetric numeral systems (tANS), so a symbol takes a lookup and no division.
//
// A message is a row of blocks, each of `block_size` symbols apart from the last. The odds only
// change between blocks. A block is whole bytes, which are read from the lowest bit up:
//
//   up to 7 zeros, and a one
//   1 bit     whether two states take turns, which is quicker but takes more room
//   10 bits   for each state
//   for each symbol, the bits that choose the next state, and then its raw bits
import hint
import ./odds { Context, Odds, Shares, Symbol, context_count, state_bits, state_count }

const block_size = 4096
const min_for_two_states = 256

pub const max_raw_bits = 21
pub type RawCount = Int where 0 <= it <= max_raw_bits

// The bytes aren't a message that an encoder wrote.
pub data Garbled {}

// A symbol that's waiting to be encoded. From the lowest bit up, it has the symbol, its context,
// its raw bits and a one.
pub type Token = u32

pub inline fn token(context: Context, symbol: Symbol, count: RawCount = 0, raw: u64 = 0) -> Token {
  top = u32(1) << count
  ((top | (u32.wrap(raw) & (top - 1))) <<% 10) | u32(16 * context + symbol)
}

// How to encode one symbol from a state, which is `state_count` above the decoder's. The state
// sheds `(state + shedding) >> 16` bits, and what's left is added to `first` to find the next.
data Step { shedding: u32, first: u32 }

type EncodingTables {
  steps: [Step; context_count * 16],
  states: [u16; context_count * state_count],
}

pub type Encoder { odds: Box<Odds>, tables: Box<EncodingTables> }

pub fn Encoder.new() -> Encoder {
  var tables = Box.of(EncodingTables {
    steps: [Step { shedding: 0, first: 0 }; context_count * 16],
    states: [0; context_count * state_count],
  })

  for context in 0..context_count { tables.value.deal(context, odds.first_shares, first_owners) }
  Encoder { odds: Box.of(Odds()), tables }
}

const first_owners = odds.owners(odds.first_shares)

fn EncodingTables.deal(edit self, context: Context, shares: Shares, owners: [u8; state_count]) {
  var next = [0; 16], start = context * state_count
  for symbol, share in shares {
    most_bits = state_bits + 1 - u64(share).bit_width()
    @steps[16 * context + symbol] = Step {
      shedding: u32.wrap((most_bits << 16) - (share << most_bits)),
      first: u32.wrap(start - share),
    }

    next[symbol] = start
    start += share
  }

  for state, symbol in owners {
    @states[next[symbol]] = u16(state_count + state)
    next[symbol] += 1
  }
}

// Adds the tokens' message to `output`.
pub fn Encoder.write(edit self, tokens: [Token], edit output: List<u8>) {
  for block in tokens.chunks(block_size) {
    var room = List.filled(16 + 4 * block.size, u8(0))
    output.extend(room[write_block(block, @tables.value, edit @odds.value, edit room)..])
    @odds.value.review(block.size, (context, shares) => {
      @tables.value.deal(context, shares, odds.owners(shares))
    })
  }
}

// The decoder undoes the last step first, so a block is written backwards from the end of `room`.
// Returns where it starts.
simd fn write_block(
  tokens: [Token],
  tables: EncodingTables,
  edit counts: Odds,
  edit room: [u8],
) -> Size {
  var bits = BackwardBits { at: room.size }, state: u32 = state_count, other: u32 = state_count
  var left = tokens.size
  has_two_states = left >= min_for_two_states
  if has_two_states {
    while left >= 2 {
      other = bits.add_token(tokens[left - 1], other, tables, edit counts, edit room)
      state = bits.add_token(tokens[left - 2], state, tables, edit counts, edit room)
      left -= 2
    }

    if left == 1 { swap(edit state, edit other) }
  }

  for each in reverse tokens[..left] {
    state = bits.add_token(each, state, tables, edit counts, edit room)
  }

  if has_two_states { bits.add(other - state_count, state_bits, edit room) }
  bits.add(((state - state_count) << 2) | (u32(has_two_states) << 1) | 1, state_bits + 2, edit room)
  bits.at - Int(bits.count > 0)
}

// The bytes from `at` on are finished, and the lowest `count` bits of `waiting` go before them.
data BackwardBits { at: Int, waiting: u64 = 0, count: u64 = 0 }

inline fn BackwardBits.add(edit self, bits: u32, count: u32, edit room: [u8]) {
  @waiting = (@waiting <<% Int(count & 63)) | u64(bits)
  @count +%= u64(count)
  room.store_le64(@at - 8, @waiting <<% Int((0 -% @count) & 63))
  @at -= Int(@count >> 3)
  @count &= 7
}

// Returns the next state. The masks on shifts and indexes change nothing, since `deal` keeps every
// step within its own context's states.
inline fn BackwardBits.add_token(
  edit self,
  each: Token,
  state: u32,
  tables: EncodingTables,
  edit counts: Odds,
  edit room: [u8],
) -> u32 {
  entry = Int(each & 1023)
  counts.count(entry)
  step = tables.steps[entry]
  shed = Int(((state +% step.shedding) >> 16) & 31)
  bits = ((each >> 10) <<% shed) | (state & ((u32(1) << shed) - 1))
  count = (bits | 1).bit_width() - 1
  @add(bits ^ (u32(1) << count), u32(count), edit room)
  u32(tables.states[u16.wrap((state >> shed) +% step.first)])
}

// What a state decodes to. The next state is `base` plus that many of the message's bits.
data Cell { base: u16, bit_count: u8, entry: u8 }

type DecodingTables { cells: [Cell; context_count * state_count] }

pub type Decoder { odds: Box<Odds>, tables: Box<DecodingTables> }

pub fn Decoder.new() -> Decoder {
  blank = Cell { base: 0, bit_count: 0, entry: 0 }
  var tables = Box.of(DecodingTables { cells: [blank; context_count * state_count] })
  tables.value.deal(0, odds.first_shares)
  for context in 1..context_count {
    tables.value.cells.copy_items(0, context * state_count, state_count)
  }

  Decoder { odds: Box.of(Odds()), tables }
}

fn DecodingTables.deal(edit self, context: Context, shares: Shares) {
  var next = shares
  for state, symbol in odds.owners(shares) {
    bit_count = state_bits + 1 - u64(next[symbol]).bit_width()
    @cells[context * state_count + state] = Cell {
      base: u16((next[symbol] << bit_count) - state_count),
      bit_count: u8(bit_count),
      entry: symbol,
    }

    next[symbol] += 1
  }
}

fn Decoder.review(edit self, count: Size) {
  hint.no_inline()
  @odds.value.review(count, (context, shares) => @tables.value.deal(context, shares))
}

// Bytes that begin with a message, with room to read a whole word at the last of them.
pub type Message { padded: List<u8> }

pub fn Message.new(bytes: [u8]) -> Message { Message { padded: concat([bytes, [u8(0); 8]]) } }

// A place in a message. `at` counts bits, `window` has those that come next, and `left` is how many
// more symbols the block may have.
pub type Reader {
  bytes: [u8],
  at: u64 = 0,
  window: u64 = 0,
  left: Int = 0,
  state: u64 = 0,
  other: u64 = 0,
  has_two_states: Bool = false,
}

pub fn Reader.new(message: Message) -> Reader { Reader { bytes: message.padded } }

pub inline fn Reader.symbol(edit self, edit decoder: Decoder, context: Context) -> Symbol {
  if @left == 0 {
    hint.cold_path()
    self = next_block(self, edit decoder)
  }

  @left -= 1
  @refill()
  cell = decoder.tables.value.cells[context * state_count + Int(@state % state_count)]
  symbol = Int(cell.entry & 15)
  decoder.odds.value.count(16 * context + symbol)
  next = u64(cell.base) +% @bits(Int(cell.bit_count & 15))
  @state = if @has_two_states { @other } else { next }
  @other = next
  symbol
}

// Reads the raw bits of the latest symbol.
pub inline fn Reader.bits(edit self, count: RawCount) -> u64 {
  bits = @window & ((u64(1) << count) - 1)
  @window >>= count
  @at +%= u64(count)
  bits
}

// Every few symbols take at least a bit, so this also stops a short message from going on forever.
inline fn Reader.refill(edit self) fails Garbled {
  @window = (@bytes.le64(Int(@at >> 3)) else fail Garbled {}) >> Int(@at & 7)
}

fn next_block(take reader: Reader, edit decoder: Decoder) -> Reader fails Garbled {
  hint.no_inline()
  reader.end_block(edit decoder)
  reader.refill()
  if reader.window & 0xff == 0 { fail Garbled {} }
  _ = reader.bits(u8.wrap(reader.window).trailing_zeros() + 1)
  reader.has_two_states = reader.bits(1) == 1
  reader.state = reader.bits(state_bits)
  if reader.has_two_states { reader.other = reader.bits(state_bits) }
  reader.left = block_size
  reader
}

// A block ends with a byte, in the states that the encoder began with.
inline fn Reader.end_block(self, edit decoder: Decoder) fails Garbled {
  if @at % 8 != 0 or @state != 0 or @other != 0 { fail Garbled {} }
  if @at > 0 { decoder.review(block_size - @left) }
}

// Call this after the message's last symbol. Returns the bytes that follow it.
pub inline fn Reader.finish(self, edit decoder: Decoder) -> ignorable [u8] fails Garbled {
  @end_block(edit decoder)
  @bytes.slice(Int(@at / 8), @bytes.size - 8) else fail Garbled {}
}
