// Why `read_line` gives just the peaks that a line has. A line is taken to have spaces on either
// side, so that every number ends at a separator.
part of digits

spec fn byte_at(line: [u8], at: Int) -> u8 {
  if 0 <= at < line.size { line[at] } else { ' ' }
}

spec fn is_separator(line: [u8], at: Int) -> Bool { not byte_at(line, at).is_digit() }

spec fn separators_before(line: [u8], at: Int) -> Int {
  claim result >= 0

  if at <= 0 {
    0
  } else {
    separators_before(line, at - 1) + Int(is_separator(line, at - 1))
  }
}

// How many digits come just before `at`.
spec fn digits_before(line: [u8], at: Int) -> Int {
  claim 0 <= result <= max(at, 0) and (result == 0 or at <= line.size)
  claim is_separator(line, at - result - 1)
    and every i in at - result..at { not is_separator(line, i) }

  if is_separator(line, at - 1) { 0 } else { digits_before(line, at - 1) + 1 }
}

spec fn number_before(line: [u8], at: Int) -> Int {
  if digits_before(line, at) == 0 {
    0
  } else {
    value_of_digits(line[at - digits_before(line, at)..at], 10)
  }
}

// Whether a separator here ends a number of one to eight digits, and is the one whose turn it is.
spec fn is_usual_at(line: [u8], at: Int) -> Bool {
  not is_separator(line, at)
    or (1 <= digits_before(line, at) <= 8
      and byte_at(line, at) == if separators_before(line, at) % 2 == 0 { ':' } else { ' ' })
}

spec fn is_usual(line: [u8], end: Int) -> Bool {
  every at in 0..end { is_usual_at(line, at) }
}

spec fn Shape.is_after(self, line: [u8], end: Int) -> Bool {
  is_usual(line, end)
    and (end > line.size
      or (@in_strength == separators_before(line, end) % 2 and @digits == digits_before(line, end)))
}

spec fn number_in(word: u64) -> Int { number_of(last_digits(word)) }

// Whether `words` has the `count` numbers that end from `start` to `end`.
spec fn are_gathered(line: [u8], start: Int, end: Int, words: [u64], count: Int) -> Bool {
  first = separators_before(line, start)
  count == separators_before(line, end) - first and count <= words.size and every at in start..end {
    k = separators_before(line, at) - first
    if is_separator(line, at) {
      0 <= k < count and number_in(words[k]) == number_before(line, at)
    }
  }
}

// The numbers that have been read are those of the peaks, and then those of the words.
spec fn number_read(peaks: [Peak], words: [u64], k: Int) -> Int {
  if k < 0 or k >= 2 * peaks.size + words.size { return -1 }
  if k >= 2 * peaks.size { return number_in(words[k - 2 * peaks.size]) }
  if k % 2 == 0 { peaks[k / 2].mass } else { peaks[k / 2].strength }
}

spec fn are_read(line: [u8], end: Int, peaks: [Peak], words: [u64], count: Int) -> Bool {
  separators_before(line, end) == 2 * peaks.size + count and every at in 0..end {
    k = separators_before(line, at)
    if is_separator(line, at) {
      k < 2 * peaks.size + count and number_read(peaks, words, k) == number_before(line, at)
    }
  }
}

spec fn is_peak_in(words: [u64], i: Int, peak: Peak) -> Bool {
  0 <= i
    and 2 * i + 1 < words.size
    and peak.mass == number_in(words[2 * i])
    and peak.strength == number_in(words[2 * i + 1])
}

spec fn are_converted(old_peaks: [Peak], peaks: [Peak], words: [u64], count: Int) -> Bool {
  count >= 0
    and peaks.size == old_peaks.size + count
    and peaks[..old_peaks.size] == old_peaks
    and every i in 0..count { is_peak_in(words, i, peaks[old_peaks.size + i]) }
}

proof fn words_become_peaks(
  line: [u8],
  end: Int,
  old_peaks: [Peak],
  old_words: [u64],
  count: Int,
  peaks: [Peak],
  words: [u64],
  pairs: Int,
) {
  require 0 <= 2 * pairs <= count <= old_words.size, words.size == old_words.size
  require are_read(line, end, old_peaks, old_words, count),
    are_converted(old_peaks, peaks, old_words, pairs)
  require every k in 0..count - 2 * pairs { words[k] == old_words[2 * pairs + k] }
  claim are_read(line, end, peaks, words, count - 2 * pairs)
}

proof fn usual_line_is_read(line: [u8], peaks: [Peak], words: [u64]) {
  require is_usual(line, line.size + 1), are_read(line, line.size + 1, peaks, words, 0)
  claim peaks_on(line, 0) == peaks

  rest_is_read(line, peaks, words, 0, 0)
}

proof fn rest_is_read(line: [u8], peaks: [Peak], words: [u64], at: Int, done: Int) {
  require is_usual(line, line.size + 1), are_read(line, line.size + 1, peaks, words, 0)
  require 0 <= at <= line.size, is_separator(line, at - 1), separators_before(line, at) == 2 * done
  claim 0 <= done < peaks.size and peaks_on(line, at) == peaks[done..]
  decreases line.size - at

  colon = digits_end(line, at)
  number_ends(line, at)
  end = digits_end(line, colon + 1)
  number_ends(line, colon + 1)
  if end < line.size { rest_is_read(line, peaks, words, end + 1, done + 1) }
}

proof fn number_ends(line: [u8], at: Int) {
  require 0 <= at <= line.size, is_separator(line, at - 1)

  spec end = digits_end(line, at)
  claim is_separator(line, end) and digits_before(line, end) == end - at
  claim separators_before(line, end) == separators_before(line, at)
}

// The rest is about one block.

spec fn is_block_of(line: [u8], at: Int, block: [u8]) -> Bool {
  block.size == 8 + block_size + 8
    and every i in 0..8 + block_size { block[i] == byte_at(line, at - 8 + i) }
}

spec fn are_masks_of(
  line: [u8],
  at: Int,
  size: Int,
  separators: u64,
  colons: u64,
  spaces: u64,
  used: u64,
) -> Bool {
  every k in 0..64 {
    has_bit(used, k) == (k < size)
      and has_bit(separators, k) == (k < size and is_separator(line, at + k))
      and has_bit(colons, k) == (k < size and byte_at(line, at + k) == ':')
      and has_bit(spaces, k) == (k < size and byte_at(line, at + k) == ' ')
  }
}

spec fn is_in_strength(shape: Shape, colons: u64, spaces: u64, k: Int) -> Bool {
  if k <= 0 {
    shape.in_strength == 1
  } else {
    has_bit(spaces -% colons -% shape.in_strength, k - 1)
  }
}

// What `Shape.add` tests, a bit at a time.
spec fn is_usual_block(
  before: Shape,
  after: Shape,
  separators: u64,
  colons: u64,
  spaces: u64,
  used: u64,
) -> Bool {
  ones = ~separators & used
  after.in_strength == Int(is_in_strength(before, colons, spaces, 64))
    and after.digits == separators.leading_zeros()
    and before.digits + separators.trailing_zeros() <= 8
    and (every k in 0..64 {
      (was, now) =
        (is_in_strength(before, colons, spaces, k), is_in_strength(before, colons, spaces, k + 1))
      has_bit(colons, k) == (now and not was)
        and has_bit(spaces, k) == (was and not now)
        and has_bit(separators, k) == (was != now)
    })
    and (every k in 0..64 {
      if has_bit(separators, k) {
        if k == 0 { before.digits != 0 } else { not has_bit(separators, k - 1) }
      }
    })
    and every k in 0..56 { not has_nine(ones, k) }
}

spec fn has_nine(ones: u64, k: Int) -> Bool {
  has_bit(ones, k)
    and has_bit(ones, k + 1)
    and has_bit(ones, k + 2)
    and has_bit(ones, k + 3)
    and has_bit(ones, k + 4)
    and has_bit(ones, k + 5)
    and has_bit(ones, k + 6)
    and has_bit(ones, k + 7)
    and has_bit(ones, k + 8)
}

proof fn block_is_usual(
  line: [u8],
  at: Int,
  size: Int,
  before: Shape,
  after: Shape,
  separators: u64,
  colons: u64,
  spaces: u64,
  used: u64,
) {
  require 0 <= at <= line.size,
    size == min(line.size + 1 - at, block_size),
    before.is_after(line, at)
  require are_masks_of(line, at, size, separators, colons, spaces, used)
  require is_usual_block(before, after, separators, colons, spaces, used)
  claim after.is_after(line, at + size)

  prove every k in 0..=size {
    is_in_strength(before, colons, spaces, k) == (separators_before(line, at + k) % 2 == 1)
  }

  first = separators.trailing_zeros()
  prove has_bit(separators, first) and every k in 0..first { not has_bit(separators, k) }
  prove every k in 0..64 {
    has_bit(~separators & used, k) == (k < size and not is_separator(line, at + k))
  }

  prove every k in 0..size { is_usual_at(line, at + k) } by {
    if k > first {
      if k >= 9 { prove not has_nine(~separators & used, k - 9) }
      prove digits_before(line, at + k) <= 8
    }
  }

  if at + size <= line.size {
    last = 63 - separators.leading_zeros()
    prove has_bit(separators, last) and every k in last + 1..64 { not has_bit(separators, k) }
    prove every k in last + 1..=64 { digits_before(line, at + k) == k - last - 1 }
  }
}

spec fn ones_below(mask: u64, place: Int) -> Int {
  claim 0 <= result <= max(place, 0)

  if place <= 0 { 0 } else { ones_below(mask, place - 1) + Int(has_bit(mask, place - 1)) }
}

proof fn ones_rise(mask: u64, low: Int, high: Int) {
  require low < high
  claim ones_below(mask, low) + Int(has_bit(mask, low)) <= ones_below(mask, high)
}

proof fn ones_are_counted(mask: u64) { claim ones_below(mask, 64) == mask.count_ones() }

// Whether `left` is the mask without its lowest `count` ones.
spec fn is_left(mask: u64, left: u64, count: Int) -> Bool {
  every k in 0..64 {
    has_bit(left, k) == (has_bit(mask, k) and ones_below(mask, k) >= count)
  }
}

// Whether `words` has the word that ends at each of the first `count` separators.
spec fn are_stored(block: [u8], separators: u64, words: [u64], count: Int) -> Bool {
  block.size >= 8 + block_size and words.size >= block_size and every k in 0..64 {
    if has_bit(separators, k) and ones_below(separators, k) < count {
      words[ones_below(separators, k)] == block.load_le64(k)
    }
  }
}

proof fn lowest_is_taken(mask: u64, left: u64, count: Int) {
  require count >= 0, is_left(mask, left, count)
  claim every k in 0..64 {
    if has_bit(mask, k) and ones_below(mask, k) == count { k == left.trailing_zeros() }
  }

  claim is_left(mask, left & (left -% 1), count + 1)

  lowest = left.trailing_zeros()
  prove every k in 0..64 {
    has_bit(left & (left -% 1), k) == (has_bit(left, k) and k != lowest)
  }

  prove every k in 0..=lowest { ones_below(mask, k) <= count }
  prove every k in lowest + 1..64 { ones_below(mask, k) > count }
}

proof fn words_have_numbers(
  line: [u8],
  at: Int,
  size: Int,
  block: [u8],
  separators: u64,
  words: [u64],
) {
  require at >= 0, 1 <= size <= block_size, is_block_of(line, at, block), is_usual(line, at + size)
  require every k in 0..64 {
    has_bit(separators, k) == (k < size and is_separator(line, at + k))
  }

  require are_stored(block, separators, words, separators.count_ones())
  claim are_gathered(line, at, at + size, words, separators.count_ones())

  ones_are_counted(separators)
  prove every k in 0..=64 {
    ones_below(separators, k)
      == separators_before(line, at + min(k, size)) - separators_before(line, at)
  }

  prove every i in at..at + size {
    k = separators_before(line, i) - separators_before(line, at)
    if is_separator(line, i) {
      0 <= k < separators.count_ones() and number_in(words[k]) == number_before(line, i)
    }
  } by {
    if is_separator(line, i) {
      prove has_bit(separators, i - at)
      ones_rise(separators, i - at, 64)
      loaded_word_has_bytes(block, i - at)
      word_has_number(line, i, block.load_le64(i - at))
    }
  }
}

proof fn word_has_number(line: [u8], at: Int, word: u64) {
  require at >= 0, is_separator(line, at), is_usual(line, at + 1)
  require every k in 0..8 { byte_of(word, k) == byte_at(line, at - 8 + k) }
  claim number_in(word) == number_before(line, at)

  count = digits_before(line, at)

  prove every k in 8 - count..8 { byte_of(word, k).is_digit() }

  last_digits_are_kept(word)
  padding_keeps_value(last_digits(word).swap_bytes(), line[at - count..at])
}

proof fn last_digits_are_kept(word: u64) {
  require every k in 0..8 { byte_of(word, k) is '0'..='9' | ':' | ' ' }
  claim every k in 0..8 {
    byte_of(last_digits(word).swap_bytes(), k)
      == if every j in 0..8 { j < k or '0' <= byte_of(word, j) <= '9' } {
        byte_of(word, k) -% '0'
      } else {
        0
      }
  } by bits
}
