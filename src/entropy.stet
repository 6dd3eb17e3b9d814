// Codes symbols from 0 to 15, each in a context and followed by some raw bits. It uses tabled
// asymmetric numeral systems (tANS), so a symbol takes a lookup and no division.
//
// A message is a row of blocks, each of `block_size` symbols apart from the last. The odds only
// change between blocks. A block is whole bytes, which are read from the lowest bit up:
//
//   up to 7 zeros, and a one
//   1 bit     whether four states take turns, which is quicker but takes more room
//   9 bits    for each state
//   for each symbol, the bits that choose the next state, and then its raw bits
import ./odds { Context, Odds, Shares, Symbol, context_count, state_bits, state_count }

const block_size = 4096
const min_for_four_states = 256
const cell_count = context_count * state_count

// Two symbols and their raw bits fit in the 57 bits that one load is sure to give.
pub const max_raw_bits = 17
pub type RawCount = Int where 0 <= it <= max_raw_bits

// The bytes aren't a message that an encoder wrote.
pub data Garbled {}

// From the lowest bit up, a token has 4 bits of symbol, 6 of context, 5 that count its raw bits,
// and then those. A blank token has only the context and the count, which is what a decoder must
// know.
pub type Token = u32

pub inline fn token(context: Context, symbol: Symbol, count: RawCount = 0, raw: u64 = 0) -> Token {
  // A token keeps all that it's given.
  claim symbol_in(result) == symbol and (result >> 4) % context_count == context
  claim raw_count(result) == count and raw_in(result) == raw & ((u64(1) << count) - 1)

  filled(blank(u32(context), u32(count)), u32(symbol), u32.wrap(raw))
}

pub inline fn blank(context: u32, raw_count: u32) -> Token { (raw_count <<% 10) | (context <<% 4) }

// It takes as many of the lowest bits of `raw` as the blank has room for.
pub inline fn filled(blank: Token, symbol: u32, raw: u32) -> Token {
  claim if symbol_in(blank) == 0
      and raw_in(blank) == 0
      and raw_count(blank) <= max_raw_bits
      and symbol < 16 {
    symbol_in(result) == symbol
      and raw_count(result) == raw_count(blank)
      and raw_in(result) == raw & ((u32(1) << raw_count(blank)) - 1)
  }

  blank | symbol | ((raw & ((u32(1) << raw_count(blank)) - 1)) <<% 15)
}

pub inline fn symbol_in(each: Token) -> u32 { each & 15 }
pub inline fn raw_count(each: Token) -> Int { Int((each >> 10) & 31) }
pub inline fn raw_in(each: Token) -> u32 { each >> 15 }

// How to encode one symbol from a state, which is `state_count` above the decoder's. The state
// sheds `(state + shedding) >> 16` bits, and what's left is added to `first` to find the next.
data Step { shedding: u32, first: u32 }

type EncodingTables { steps: [Step; context_count * 16], states: [u16; cell_count] }

pub type Encoder { odds: Box<Odds>, tables: Box<EncodingTables> }

pub fn Encoder.new() -> Encoder {
  var tables = Box.of(EncodingTables {
    steps: [Step { shedding: 0, first: 0 }; context_count * 16],
    states: [0; cell_count],
  })

  for context in 0..context_count { tables.value.deal(context, odds.first_shares, first_owners) }
  Encoder { odds: Box.of(Odds()), tables }
}

const first_owners = odds.owners(odds.first_shares)

fn EncodingTables.deal(edit self, context: Context, shares: Shares, owners: [u8; state_count]) {
  var next = [0; 16], start = context * state_count
  for symbol, share in shares {
    most_bits = state_bits + 1 - u64(share).bit_width()
    @steps[16 * context + symbol] = Step {
      shedding: u32.wrap((most_bits << 16) - (share << most_bits)),
      first: u32.wrap(start - share),
    }

    next[symbol] = start
    start += share
  }

  for state, symbol in owners {
    @states[next[symbol]] = u16(state_count + state)
    next[symbol] += 1
  }
}

// Adds the tokens' message to `output`.
pub fn Encoder.write(edit self, tokens: [Token], edit output: List<u8>) {
  for block in tokens.chunks(block_size) {
    write_block(block, @tables.value, edit output)
    @odds.value.count_all(block)
    @odds.value.review(block.size, (context, shares) => {
      @tables.value.deal(context, shares, odds.owners(shares))
    })
  }
}

// How many tokens are taken through each pass together.
const group_size = 256

// The decoder undoes the last step first, so a block is written backwards. Only the walk through
// the states has to go a token at a time, and the bits are then put together two tokens at a time.
simd fn write_block(tokens: [Token], tables: EncodingTables, edit output: List<u8>) {
  var room = List.filled(16 + 7 * tokens.size.ceil_div(2), u8(0))
  var bits = BackwardBits { at: room.size }
  var walked = Walked { states: [0; group_size], sums: [0; group_size] }
  var codes = [u64(0); group_size / 2], sizes = [u64(0); group_size / 2]
  has_four_states = tokens.size >= min_for_four_states
  var states = [u32(state_count); 4]
  for number in reverse 0..tokens.size.ceil_div(group_size) {
    group = tokens[number * group_size..].first_items(group_size)
    walk(group, edit states, has_four_states, tables, edit walked)
    pair_count = group.size / 2
    if group.size % 2 == 1 {
      (code, size) = walked.code(group.size - 1, group[group.size - 1])
      bits.add(code, size, edit room)
    }

    for pair in 0..pair_count {
      (first, first_size) = walked.code(2 * pair, group[2 * pair])
      (second, second_size) = walked.code(2 * pair + 1, group[2 * pair + 1])
      codes[pair] = u64(first) | (u64(second) << Int(first_size & 31))
      sizes[pair] = first_size +% second_size
    }

    for pair in reverse 0..pair_count { bits.add(codes[pair], sizes[pair], edit room) }
  }

  if has_four_states {
    for state in reverse states[1..] { bits.add(state - state_count, state_bits, edit room) }
  }

  start = ((states[0] - state_count) << 2) | (u32(has_four_states) << 1) | 1
  bits.add(start, state_bits + 2, edit room)
  output.extend(room[bits.at - Int(bits.count > 0)..])
}

// For each token of a group, the state that it met, and that plus its step's `shedding`.
data Walked { states: [u32; group_size], sums: [u32; group_size] }

// A block's tokens take the four states in turn, from its first on.
simd fn walk(
  group: [Token],
  edit states: [u32; 4],
  has_four_states: Bool,
  tables: EncodingTables,
  edit walked: Walked,
) {
  require group.size <= group_size

  fours = if has_four_states { group.size / 4 } else { 0 }
  for i in reverse 4 * fours..group.size {
    turn = if has_four_states { i % 4 } else { 0 }
    states[turn] = walked.step(i, group[i], states[turn], tables)
  }

  var a = states[0], b = states[1], c = states[2], d = states[3]
  for four in reverse 0..fours {
    d = walked.step(4 * four + 3, group[4 * four + 3], d, tables)
    c = walked.step(4 * four + 2, group[4 * four + 2], c, tables)
    b = walked.step(4 * four + 1, group[4 * four + 1], b, tables)
    a = walked.step(4 * four, group[4 * four], a, tables)
  }

  states = [a, b, c, d]
}

// Returns the next state. The masks on shifts and indexes change nothing, since `deal` keeps every
// step within its own context's states.
inline fn Walked.step(
  edit self,
  index: Int,
  each: Token,
  state: u32,
  tables: EncodingTables,
) -> u32 {
  entry = Int(each & 1023)
  step = tables.steps[entry]
  sum = state +% step.shedding
  (@states[index], @sums[index]) = (state, sum)
  u32(tables.states[((state >> Int((sum >> 16) & 31)) +% step.first) % cell_count])
}

// Returns the bits that a token adds to the message, and how many there are.
inline fn Walked.code(self, index: Int, each: Token) -> (u32, u32) {
  shed = Int((@sums[index] >> 16) & 31)
  code = (raw_in(each) <<% shed) | (@states[index] & ((u32(1) << shed) - 1))
  (code, u32(shed + raw_count(each)))
}

// The bytes from `at` on are finished, and the lowest `count` bits of `waiting` go before them.
data BackwardBits { at: Int, waiting: u64 = 0, count: u64 = 0 }

inline fn BackwardBits.add(edit self, bits: u64, count: u64, edit room: [u8]) {
  @waiting = (@waiting <<% Int(count & 63)) | bits
  @count +%= count
  room.store_le64(@at - 8, @waiting <<% Int((0 -% @count) & 63))
  @at -= Int(@count >> 3)
  @count &= 7
}

// What a state decodes to. The next state is `base` plus that many of the message's bits.
data Cell { base: u16, bit_count: u8 where it <= state_bits, symbol: u8 }

type DecodingTables { cells: [Cell; cell_count] }

pub type Decoder { odds: Box<Odds>, tables: Box<DecodingTables> }

pub fn Decoder.new() -> Decoder {
  unset = Cell { base: 0, bit_count: 0, symbol: 0 }
  var tables = Box.of(DecodingTables { cells: [unset; cell_count] })
  tables.value.deal(0, odds.first_shares)
  for context in 1..context_count {
    tables.value.cells.copy_items(0, context * state_count, state_count)
  }

  Decoder { odds: Box.of(Odds()), tables }
}

fn DecodingTables.deal(edit self, context: Context, shares: Shares) {
  var next = shares
  for state, symbol in odds.owners(shares) {
    bit_count = state_bits + 1 - u64(next[symbol]).bit_width()
    @cells[context * state_count + state] = Cell {
      base: u16((next[symbol] << bit_count) - state_count),
      bit_count: u8(bit_count),
      symbol,
    }

    next[symbol] += 1
  }
}

fn Decoder.review(edit self, count: Size) {
  @odds.value.review(count, (context, shares) => @tables.value.deal(context, shares))
}

// Bytes that begin with a message, with room to read a whole word at the last of them.
pub type Message { padded: List<u8> }

pub fn Message.new(bytes: [u8]) -> Message { Message { padded: concat([bytes, [u8(0); 8]]) } }

// A place in a message. `left` is how many more symbols the block may have. `states` has each in
// 16 bits, with the next one lowest.
pub type Reader {
  bytes: [u8],
  cursor: Cursor = Cursor {},
  left: Int = 0,
  states: u64 = 0,
  has_four_states: Bool = false,
}

pub fn Reader.new(message: Message) -> Reader { Reader { bytes: message.padded } }

pub inline fn Reader.symbol(edit self, edit decoder: Decoder, context: Context) -> Symbol {
  if @left == 0 { self = next_block(self, edit decoder) }

  @left -= 1
  @cursor.refill(@bytes)
  var state = u32(u16.wrap(@states))
  each = @cursor.decode(blank(u32(context), 0), edit state, decoder.tables.value)
  @states = (@states >> 16) | (u64(state) <<% (48 * Int(@has_four_states)))
  if decoder.odds.value.is_counting { decoder.odds.value.count(each) }
  Int(symbol_in(each))
}

// Reads a symbol and its raw bits into each blank token. If `has_raw_bits` is false, none has any.
pub inline fn Reader.fill(
  edit self,
  edit decoder: Decoder,
  edit tokens: [Token],
  has_raw_bits: Bool,
) fails Garbled {
  var done = 0
  while done < tokens.size {
    count = if @has_four_states { min(@left, tokens.size - done) / 4 * 4 } else { 0 }
    if count == 0 {
      edit each = tokens[done]
      symbol = @symbol(edit decoder, Int(each >> 4) % context_count)
      each = filled(each, u32(symbol), u32.wrap(@bits(raw_count(each))))
      done += 1
      continue
    }

    edit fours = tokens[done..done + count]
    self = if has_raw_bits {
      fill_with_bits(self, decoder.tables.value, edit fours)
    } else {
      fill_bare(self, decoder.tables.value, edit fours)
    }

    decoder.odds.value.count_all(fours)
    @left -= count
    done += count
  }
}

// These two are `fill_fours`, compiled once each and not at every call of `fill`.
simd fn fill_with_bits(reader: Reader, tables: DecodingTables, edit tokens: [Token]) -> Reader
    fails Garbled {
  fill_fours(reader, tables, edit tokens, true)
}

simd fn fill_bare(reader: Reader, tables: DecodingTables, edit tokens: [Token]) -> Reader
    fails Garbled {
  fill_fours(reader, tables, edit tokens, false)
}

inline fn fill_fours(
  reader: Reader,
  tables: DecodingTables,
  edit tokens: [Token],
  has_raw_bits: Bool,
) -> Reader fails Garbled {
  var cursor = reader.cursor
  var a = reader.state(0), b = reader.state(1), c = reader.state(2), d = reader.state(3)
  for four in 0..tokens.size / 4 {
    cursor.refill(reader.bytes)
    cursor.fill(edit tokens[4 * four], edit a, tables, has_raw_bits)
    cursor.fill(edit tokens[4 * four + 1], edit b, tables, has_raw_bits)
    if has_raw_bits { cursor.refill(reader.bytes) }
    cursor.fill(edit tokens[4 * four + 2], edit c, tables, has_raw_bits)
    cursor.fill(edit tokens[4 * four + 3], edit d, tables, has_raw_bits)
  }

  states = u64(a) | (u64(b) << 16) | (u64(c) << 32) | (u64(d) <<% 48)
  Reader { ..reader, cursor, states }
}

inline fn Reader.state(self, turn: Int) -> u32 { u16.wrap(@states >> (16 * turn)) }

inline fn Cursor.fill(
  edit self,
  edit each: Token,
  edit state: u32,
  tables: DecodingTables,
  has_raw_bits: Bool,
) {
  blank = each
  with_symbol = @decode(blank, edit state, tables)
  each = with_symbol | if has_raw_bits { u32.wrap(@bits(raw_count(blank))) <<% 15 } else { 0 }
}

// Reads the raw bits of the latest symbol.
pub inline fn Reader.bits(edit self, count: Int) -> u64 {
  require 0 <= count < 64

  @cursor.bits(count)
}

// `at` counts bits, and `window` has those that come next.
data Cursor { at: u64 = 0, window: u64 = 0 }

// Every few symbols take at least a bit, so this also stops a short message from going on forever.
inline fn Cursor.refill(edit self, bytes: [u8]) fails Garbled {
  @window = (bytes.le64(Int(@at >> 3)) else fail Garbled {}) >> Int(@at & 7)
}

inline fn Cursor.bits(edit self, count: Int) -> u64 {
  bits = @window & ((u64(1) << count) - 1)
  @window >>= count
  @at +%= u64(count)
  bits
}

// Returns the blank with its symbol. The remainder only drops the count of raw bits.
inline fn Cursor.decode(edit self, blank: Token, edit state: u32, tables: DecodingTables) -> Token {
  cell = tables.cells[((blank <<% (state_bits - 4)) +% state) % cell_count]
  state = u32(cell.base) +% u32.wrap(@bits(cell.bit_count))
  blank | u32(cell.symbol)
}

fn next_block(take reader: Reader, edit decoder: Decoder) -> Reader fails Garbled {
  reader.end_block(edit decoder)
  reader.cursor.refill(reader.bytes)
  if reader.cursor.window & 0xff == 0 { fail Garbled {} }
  _ = reader.bits(u8.wrap(reader.cursor.window).trailing_zeros() + 1)
  reader.has_four_states = reader.bits(1) == 1
  for turn in 0..if reader.has_four_states { 4 } else { 1 } {
    reader.states |= reader.bits(state_bits) << (16 * turn)
  }

  reader.left = block_size
  reader
}

// A block ends with a byte, in the states that the encoder began with.
inline fn Reader.end_block(self, edit decoder: Decoder) fails Garbled {
  if @cursor.at % 8 != 0 or @states != 0 { fail Garbled {} }
  if @cursor.at > 0 { decoder.review(block_size - @left) }
}

// Call this after the message's last symbol. Returns the bytes that follow it.
pub inline fn Reader.finish(self, edit decoder: Decoder) -> ignorable [u8] fails Garbled {
  @end_block(edit decoder)
  @bytes.slice(Int(@cursor.at / 8), @bytes.size - 8) else fail Garbled {}
}
