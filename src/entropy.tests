import random

data Item { context: Context, symbol: Symbol, count: RawCount, raw: u32 }

fn encoded(edit encoder: Encoder, items: [Item]) -> List<u8> {
  var bytes = List<u8>()
  encoder.write(
    items.map(item => token(item.context, item.symbol, item.count, item.raw)),
    edit bytes,
  )
  bytes
}

// Returns how many bytes the last message took.
fn expect_round_trip(messages: [List<Item>]) -> ignorable Size {
  var encoder = Encoder(), decoder = Decoder(), bulk_decoder = Decoder(), size: Size = 0
  for items in messages {
    bytes = encoded(edit encoder, items)
    message = Message(bytes)
    var reader = Reader(message)
    for item in items {
      expect reader.symbol(edit decoder, item.context) == item.symbol
      expect reader.bits(item.count) == u64(item.raw) % (u64(1) << item.count)
    }

    expect reader.finish(edit decoder).is_empty()
    var bulk_reader = Reader(message)
    var tokens = items.map(item => blank(u32(item.context), u32(item.count)))
    bulk_reader.fill(edit bulk_decoder, edit tokens, items.any(item => item.count > 0))
    expect tokens == items.map(item => token(item.context, item.symbol, item.count, item.raw))
    expect bulk_reader.finish(edit bulk_decoder).is_empty()
    size = bytes.size
  }

  size
}

fn plain(symbol: Symbol) -> Item { Item { context: 0, symbol, count: 0, raw: 0 } }

test "decoding undoes encoding" (messages: List<List<Item>>) { expect_round_trip(messages) }

test "messages come back, on either side of each size that changes their layout" {
  size = each(min_for_four_states, block_size, 2 * block_size) + each(-1, 0, 1, 2)
  max_count = each(0, max_raw_bits)
  var rng = random.new(size)
  expect_round_trip(List.filled_by(2, _ => List.filled_by(size, _ => Item {
    context: 21 * rng.below(4),
    symbol: min(rng.below(16), rng.below(16)),
    count: rng.below(max_count + 1),
    raw: u32.wrap(rng.next()),
  })))
}

test "what has never been seen can still be coded, with the most raw bits" {
  (usual, rare) = each((plain(0), plain(14)), (plain(15), plain(0)))
  longest = Item { ..rare, count: max_raw_bits, raw: u32.max_value() }
  run = List.filled(4000, usual)
  expect expect_round_trip([run, List.filled(300, longest), run + [rare, usual, rare]]) < 200
}

test "symbols cost little more than their information" {
  var rng = random.new(1)
  messages = List.filled_by(4, _ => List.filled_by(8000, _ => {
    plain(if rng.chance(0.7) { 3 } else { 5 + rng.below(4) })
  }))

  // Each holds 1.48 bits.
  expect 8 * expect_round_trip(messages) < 8000 * 153 / 100
}

test "both ends agree on which blocks are counted, in a long run" {
  set_time_limit(120s)
  expect_round_trip(List.filled_by(40, i => List.filled(14_000, plain(i / 3))))
}

test "any counts give every symbol a state, and every state a symbol" (counts: [u16; 16]) {
  var learned = Odds(), dealt: List<Shares> = [odds.first_shares]
  for symbol, count in counts {
    for _ in 0..count % 3000 { learned.count(u32(symbol)) }
  }

  learned.review(1, (_, shares) => dealt.push(shares))
  for shares in dealt {
    owners = odds.owners(shares)
    for symbol, share in shares {
      expect share > 0 and owners.count(owner => owner == symbol) == share
    }
  }
}

fn decode_too_much(bytes: [u8]) {
  message = Message(bytes)
  var decoder = Decoder(), reader = Reader(message)
  for _ in 0..8 * bytes.size + 8 { _ = reader.symbol(edit decoder, 0) }
}

test "no message lasts forever, or makes the decoder panic" (bytes: List<u8>) {
  expect decode_too_much(bytes) fails Garbled {}
}
