import random

type Item = flag(Bool) | symbol(Symbol) | bits(BitCount, u32)

fn low_bits(count: BitCount, bits: u32) -> u64 { u64(bits) % (u64(1) << count) }

fn encoded(items: [Item]) -> List<u8> {
  var encoder = Encoder(), flag_odds = FlagOdds(), symbol_odds = SymbolOdds()
  for item in items {
    match item {
      :flag(flag) => encoder.flag(edit flag_odds, flag)
      :symbol(symbol) => encoder.symbol(edit symbol_odds, symbol)
      :bits(count, bits) => encoder.bits(count, low_bits(count, bits))
    }
  }

  encoder.finish()
}

fn expect_round_trip(items: [Item]) {
  bytes = encoded(items)
  var decoder = Decoder(bytes), flag_odds = FlagOdds(), symbol_odds = SymbolOdds()
  for item in items {
    match item {
      :flag(flag) => expect decoder.flag(edit flag_odds) == flag
      :symbol(symbol) => expect decoder.symbol(edit symbol_odds) == symbol
      :bits(count, bits) => expect decoder.bits(count) == low_bits(count, bits)
    }
  }
}

test "decoding undoes encoding" (items: List<Item>) { expect_round_trip(items) }

test "a long message comes back" {
  var rng = random.new(1)
  expect_round_trip(List.filled_by(20_000, _ => match rng.below(3) {
    0 => Item.flag(rng.chance(0.1))
    1 => Item.symbol(min(rng.below(16), rng.below(16)))
    else => Item.bits(rng.below(33), u32.wrap(rng.next()))
  }))
}

test "what has never been seen can still be coded" {
  (usual, rare) = each(
    (Item.flag(true), Item.flag(false)),
    (Item.flag(false), Item.flag(true)),
    (Item.symbol(0), Item.symbol(14)),
    (Item.symbol(15), Item.symbol(0)),
  )

  items = List.filled(4000, usual) + [rare, usual, rare]
  expect_round_trip(items)
  expect encoded(items).size < 20
}

test "a carry passes through bytes that are full" {
  var bytes: List<u8> = [7, 255, 1, 255, 255]
  carry(edit bytes)
  expect bytes == [7, 255, 2, 0, 0]
}

fn decode_too_much(bytes: [u8]) {
  var decoder = Decoder(bytes), flag_odds = FlagOdds(), symbol_odds = SymbolOdds()
  for _ in 0..bytes.size + 8 {
    _ = (decoder.flag(edit flag_odds), decoder.symbol(edit symbol_odds), decoder.bits(8))
  }
}

test "no message lasts forever, or makes the decoder panic" (bytes: List<u8>) {
  expect decode_too_much(bytes) fails Garbled {}
}
