// Why `Marks.indexes` finds each marked item once, and in order.
part of columns

pub proof fn rank_rises(marks: Marks, low: Int, high: Int) {
  require low <= high
  claim marks.rank(low) <= marks.rank(high)
  claim if low < high and marks.has(low) { marks.rank(low) < marks.rank(high) }
}

// The indexes ascend, and each marked item is among them, at its rank.
pub proof fn lists_all_in_order(marks: Marks, found: [u32]) {
  require found.size == marks.count, marks.lists(found, marks.count)
  claim every k in 0..found.size {
    every j in 0..k { found[j] < found[k] }
  }

  claim every i: Int {
    if marks.has(i) { marks.rank(i) < found.size and found[marks.rank(i)] == i }
  }

  all_are_counted(marks)
  prove every k in 0..found.size {
    every j in 0..k { found[j] < found[k] }
  }

  prove every i: Int {
    if marks.has(i) { marks.rank(i) < found.size and found[marks.rank(i)] == i }
  } by {
    other = found[marks.rank(i)]
    rank_rises(marks, min(i, other), max(i, other))
  }
}

spec fn ones_below(byte: u8, place: Int) -> Int {
  Int(place > 0 and has_bit(byte, 0))
    + Int(place > 1 and has_bit(byte, 1))
    + Int(place > 2 and has_bit(byte, 2))
    + Int(place > 3 and has_bit(byte, 3))
    + Int(place > 4 and has_bit(byte, 4))
    + Int(place > 5 and has_bit(byte, 5))
    + Int(place > 6 and has_bit(byte, 6))
    + Int(place > 7 and has_bit(byte, 7))
}

proof fn byte_is_counted(marks: Marks, row: Int) {
  require 0 <= row < marks.bytes.size
  claim every k in 0..=8 {
    marks.rank(8 * row + k) == marks.rank(8 * row) + ones_below(marks.bytes[row], k)
  }

  claim marks.rank(8 * row + 8) == marks.rank(8 * row) + marks.bytes[row].count_ones()
}

proof fn all_are_counted(marks: Marks) {
  claim marks.rank(8 * marks.bytes.size) == marks.count

  prove every n in 0..=marks.bytes.size {
    marks.rank(8 * n) == marks.bytes[..n].sum(byte => byte.count_ones())
  } by {
    if n > 0 { byte_is_counted(marks, n - 1) }
  }
}

proof fn places_are_true(byte: u8, k: Int) {
  require 0 <= k < byte.count_ones()
  claim places[byte][k] < 8
    and has_bit(byte, places[byte][k])
    and ones_below(byte, places[byte][k]) == k
}

proof fn places_are_ranked(marks: Marks, row: Int) {
  require 0 <= row < marks.bytes.size

  spec byte = marks.bytes[row]
  claim marks.rank(8 * row + 8) == marks.rank(8 * row) + byte.count_ones()
  claim every k in 0..byte.count_ones() {
    places[byte][k] < 8
      and marks.has(8 * row + places[byte][k])
      and marks.rank(8 * row + places[byte][k]) == marks.rank(8 * row) + k
  }

  byte_is_counted(marks, row)
  prove every k in 0..byte.count_ones() {
    places[byte][k] < 8
      and has_bit(byte, places[byte][k])
      and ones_below(byte, places[byte][k]) == k
  } by {
    places_are_true(byte, k)
  }
}

// Whether `word` has a row's marks from the one of this rank on.
spec fn is_rest_of_word(marks: Marks, row: Int, word: u64, rank: Int) -> Bool {
  marks.rank(64 * row) <= rank <= marks.rank(64 * row + 64) and every k in 0..64 {
    has_bit(word, k) == (marks.has(64 * row + k) and marks.rank(64 * row + k) >= rank)
  }
}

proof fn word_is_counted(marks: Marks, row: Int) {
  require 0 <= row < marks.bytes.size / 8

  spec word = marks.bytes.load_le64(8 * row)
  claim marks.rank(64 * row + 64) == marks.rank(64 * row) + word.count_ones()
  claim is_rest_of_word(marks, row, word, marks.rank(64 * row))

  loaded_word_has_bytes(marks.bytes, 8 * row)
  ones_of_word(word)
  prove every k in 0..8 {
    marks.rank(64 * row + 8 * k + 8) == marks.rank(64 * row + 8 * k) + byte_of(word, k).count_ones()
  } by {
    byte_is_counted(marks, 8 * row + k)
  }

  prove every k in 0..64 { has_bit(word, k) == marks.has(64 * row + k) } by {
    prove (64 * row + k) / 8 == 8 * row + k / 8 and (64 * row + k) % 8 == k % 8
    prove has_bit(word, k) == has_bit(byte_of(word, k / 8), k % 8)
  }

  prove every k in 0..=64 { marks.rank(64 * row + k) >= marks.rank(64 * row) }
}

proof fn lowest_is_next(marks: Marks, row: Int, word: u64, rank: Int) {
  require row >= 0, is_rest_of_word(marks, row, word, rank)

  spec index = 64 * row + word.trailing_zeros()
  claim if rank < marks.rank(64 * row + 64) { marks.has(index) and marks.rank(index) == rank }
  claim is_rest_of_word(marks, row, word & (word -% 1), min(rank + 1, marks.rank(64 * row + 64)))

  lowest = word.trailing_zeros()
  prove every k in 0..lowest { not has_bit(word, k) }
  prove lowest == 64 or has_bit(word, lowest)
  prove every k in 0..64 {
    has_bit(word & (word -% 1), k) == (has_bit(word, k) and k != lowest)
  }

  prove every k in 0..=lowest { marks.rank(64 * row + k) <= rank }
  prove every k in lowest + 1..=64 { marks.rank(64 * row + k) > rank }
}

proof fn ones_of_word(word: u64) {
  claim word.count_ones()
    == byte_of(word, 0).count_ones()
      + byte_of(word, 1).count_ones()
      + byte_of(word, 2).count_ones()
      + byte_of(word, 3).count_ones()
      + byte_of(word, 4).count_ones()
      + byte_of(word, 5).count_ones()
      + byte_of(word, 6).count_ones()
      + byte_of(word, 7).count_ones() by bits
}

pub proof fn none_are_marked(marks: Marks) {
  claim (marks.count == 0) == every i: Int { not marks.has(i) }
}

pub proof fn rank_stops(marks: Marks, end: Int) {
  require every i: Int {
    if marks.has(i) { i < end }
  }

  claim marks.rank(end) == marks.count

  all_are_counted(marks)
}
