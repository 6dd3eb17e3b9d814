// Why the vector code reads and writes just what the lines' rules in src/scans.stet say.
part of digits

pub spec fn has_digits(word: u64) -> Bool {
  every k in 0..8 { byte_of(word, k) <= 9 }
}

// The number whose digits are a word's bytes, with the first one lowest.
pub spec fn value_in(word: u64) -> Int {
  10_000_000 * byte_of(word, 0)
    + 1_000_000 * byte_of(word, 1)
    + 100_000 * byte_of(word, 2)
    + 10_000 * byte_of(word, 3)
    + 1000 * byte_of(word, 4)
    + 100 * byte_of(word, 5)
    + 10 * byte_of(word, 6)
    + byte_of(word, 7)
}

spec fn spells(word: u64, number: Int) -> Bool { has_digits(word) and value_in(word) == number }

// Whether a word's bytes are these digits, with zeros before them.
pub spec fn is_padded(word: u64, text: [u8]) -> Bool {
  text.size <= 8 and every k in 0..8 {
    if k < 8 - text.size {
      byte_of(word, k) == 0
    } else {
      byte_of(word, k) <= 9 and byte_of(word, k) + '0' == text[k - 8 + text.size]
    }
  }
}

pub proof fn padding_keeps_value(word: u64, text: [u8]) {
  require is_padded(word, text)
  claim has_digits(word) and value_in(word) == value_of_digits(text, 10)
}

proof fn digits_are_stored(word: u64, skipped: Int, room: [u8], at: Int) {
  require skipped == (word | (1 << 56)).trailing_zeros() & 56
  require 0 <= at, at + 8 <= room.size, room.load_le64(at) == (word | zeros) >> skipped
  claim if has_digits(word) { room[at..at + 8 - skipped / 8] == decimal(value_in(word)) }

  if not has_digits(word) { return }
  count = skipped / 8
  text = room[at..at + 8 - count]
  loaded_word_has_bytes(room, at)
  prove 0 <= count < 8 and skipped == 8 * count
  prove every k in 0..count { byte_of(word, k) == 0 }
  prove count == 7 or byte_of(word, count) != 0
  prove every k in 0..8 - count {
    byte_of((word | zeros) >> skipped, k) == byte_of(word, k + count) + '0'
  }

  padding_keeps_value(word, text)
  one_decimal(text)
}

proof fn halves_are_joined(first: u32, second: u32) {
  spec word = u64(first) | (u64(second) << 32)
  claim has_digits(word) == (has_digits(u64(first) << 32) and has_digits(u64(second) << 32))
  claim value_in(word) == 10_000 * value_in(u64(first) << 32) + value_in(u64(second) << 32)
}
