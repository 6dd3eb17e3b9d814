// Vector code for the usual line, which has single spaces and no number of over eight digits. Such
// a number fits in a 64-bit word, with its last digit in the top byte.
part proofs/digits, proofs/usual_line

import masks
import ./scans { Peak, digits_end, peaks_on, spaced }

const zeros: u64 = 0x3030_3030_3030_3030
const block_size = 64

// How many numbers are gathered before they're converted.
const words_at_once = 256

// Replaces `peaks` with those on the line, in whatever order they are. Returns false if it isn't a
// usual line, and then `peaks` may hold anything.
pub simd fn read_line(line: [u8], edit peaks: List<Peak>) -> Bool {
  claim if result { peaks_on(line, 0) == peaks }

  peaks.clear()
  peaks.reserve(line.size / 10)
  var words = [u64(0); words_at_once + block_size], count: Size = 0, shape = Shape {}
  var edge = [u8(0); 8 + block_size + 8]
  spec var done = 0
  for at in 0..=line.size by block_size {
    invariant count < words_at_once and done == min(at, line.size + 1)
    invariant shape.faults != 0
      or (shape.is_after(line, done) and are_read(line, done, peaks, words, count))

    if at >= 8 and at + block_size + 8 <= line.size {
      count += gather(
        line[at - 8..at + block_size + 8],
        block_size,
        edit shape,
        edit words[count..],
        proof_only(line),
        proof_only(at),
      )
    } else {
      // The line's ends are copied out, so that there's a space on either side.
      edge.fill(' ')
      (start, end) = (max(at - 8, 0), min(at + block_size, line.size))
      edge[start + 8 - at..end + 8 - at].copy_from(line[start..end])
      count += gather(
        edge,
        min(end - at + 1, block_size),
        edit shape,
        edit words[count..],
        proof_only(line),
        proof_only(at),
      )
    }

    spec done = min(at + block_size, line.size + 1)
    prove if shape.faults == 0 {
      shape.is_after(line, done) and are_read(line, done, peaks, words, count)
    }

    if count >= words_at_once {
      if shape.faults != 0 { return false }
      spec (old_peaks, all_words) = (peaks, words)
      convert(words, words_at_once / 2, edit peaks)
      words.copy_items(words_at_once, 0, block_size)
      proof words_become_peaks(
        line,
        done,
        old_peaks,
        all_words,
        count,
        peaks,
        words,
        words_at_once / 2,
      )
      count -= words_at_once
    }
  }

  convert(words, count / 2, edit peaks)
  prove if shape.faults == 0 and count % 2 == 0 { peaks_on(line, 0) == peaks } by {
    usual_line_is_read(line, peaks, words)
  }

  shape.faults == 0 and count % 2 == 0
}

// What the blocks so far looked like. `in_strength` is 1 if the last separator was a colon, and
// `digits` is how many have come since.
data Shape { faults: u64 = 0, in_strength: u64 = 0, digits: Int = 0 }

// Each mask has a bit for each byte of a block. The wrapping is that of bits that leave the block.
inline fn Shape.add(edit self, separators: u64, colons: u64, spaces: u64, used: u64) {
  claim if @faults == 0 { old @faults == 0 }
  claim if @faults == 0 and old @in_strength <= 1 and old @digits >= 0 {
    is_usual_block(old self, self, separators, colons, spaces, used)
  }

  // If colons and spaces take turns, their difference has a run of ones for each strength.
  strengths = spaces -% colons -% @in_strength
  before = (strengths <<% 1) | @in_strength
  @faults |= (colons ^ (strengths & ~before)) | (spaces ^ (before & ~strengths))
  @faults |= separators ^ (colons | spaces)
  @in_strength = strengths >> 63

  // No number is empty, or has nine digits.
  @faults |= separators & ((separators <<% 1) | u64(@digits == 0))
  ones = ~separators & used
  twos = ones & (ones >> 1)
  fours = twos & (twos >> 2)
  @faults |= (fours & (fours >> 4) & (ones >> 8)) | u64(@digits + separators.trailing_zeros() > 8)
  @digits = separators.leading_zeros()
}

// Stores the word that ends at each separator among a block's first `size` bytes, and returns how
// many there were. The block comes with eight bytes on either side.
inline fn gather(
  block: [u8],
  size: Int,
  edit shape: Shape,
  edit words: [u64],
  line: ProofOnly<List<u8>>,
  at: ProofOnly<Int>,
) -> Size {
  require block.size == 8 + block_size + 8, 1 <= size <= block_size, words.size >= block_size
  proved require at >= 0, size == min(line.size + 1 - at, block_size), is_block_of(line, at, block)
  claim result <= block_size
  claim if shape.faults == 0 { (old shape).faults == 0 }
  claim if shape.faults == 0 and (old shape).is_after(line, at) {
    shape.is_after(line, at + size) and are_gathered(line, at, at + size, words, result)
  }

  used = u64.max_value() >> (block_size - size)
  separators = used & masks.bitmask_x64(k => block[8 + k] -% '0' > 9)
  colons = used & masks.bitmask_x64(k => block[8 + k] == ':')
  spaces = used & masks.bitmask_x64(k => block[8 + k] == ' ')
  prove are_masks_of(line, at, size, separators, colons, spaces, used)
  shape.add(separators, colons, spaces, used)
  count = store_words(block, separators, edit words)
  prove if shape.faults == 0 and (old shape).is_after(line, at) {
    shape.is_after(line, at + size) and are_gathered(line, at, at + size, words, count)
  } by {
    block_is_usual(line, at, size, old shape, shape, separators, colons, spaces, used)
    words_have_numbers(line, at, size, block, separators, words)
  }

  count
}

inline fn store_words(block: [u8], separators: u64, edit words: [u64]) -> Size {
  require block.size == 8 + block_size + 8, words.size >= block_size
  claim result == separators.count_ones() and are_stored(block, separators, words, result)

  // It's quicker to store too many than to guess wrongly where the loop ends.
  count = separators.count_ones()
  var left = separators
  for k in 0..14 {
    proof lowest_is_taken(separators, left, k)
    words[k] = block.load_le64(left.trailing_zeros())
    left &= left -% 1
  }

  for k in 14..count {
    invariant is_left(separators, left, k) and are_stored(block, separators, words, k)

    proof lowest_is_taken(separators, left, k)
    words[k] = block.load_le64(left.trailing_zeros())
    left &= left -% 1
  }

  count
}

// Adds `count` peaks, each from two words.
inline fn convert(words: [u64; words_at_once + block_size], count: Size, edit peaks: List<Peak>) {
  require count <= words_at_once / 2
  claim are_converted(old peaks, peaks, words, count)

  start = peaks.size
  peaks.grow_by(count.round_up(8), Peak { mass: 0, strength: 0 })
  for at in 0..count by 8 {
    invariant every i in 0..at { is_peak_in(words, i, peaks[start + i]) }

    var digits = [u64(0); 16], numbers = [u32(0); 16]
    for k in 0..16 { digits[k] = last_digits(words[2 * at + k]) }
    for k in 0..16 { numbers[k] = number_of(digits[k]) }
    prove every k in 0..16 { numbers[k] == number_in(words[2 * at + k]) }

    edit row = peaks[start + at..start + at + 8]
    for k in 0..8 {
      row[k] = Peak { mass: Int(numbers[2 * k]), strength: Int(numbers[2 * k + 1]) }
    }
  }

  peaks.truncate(start + count)
}

// Returns the digits that a word ends with, as bytes from 0 to 9 with the last one lowest. Each
// byte has to be a digit, a space or a colon.
inline fn last_digits(word: u64) -> u64 {
  values = word.swap_bytes() ^ zeros
  separators = ((values +% 0x7676_7676_7676_7676) >> 7) & 0x0101_0101_0101_0101
  values & (separators -% 1) & ~separators
}

inline fn number_of(digits: u64) -> u32 {
  claim if has_digits(digits.swap_bytes()) { result == value_in(digits.swap_bytes()) }

  (high, low) = (u32(digits >> 32), u32.wrap(digits))
  proof halves_are_joined(high.swap_bytes(), low.swap_bytes())
  prove digits.swap_bytes() == u64(high.swap_bytes()) | (u64(low.swap_bytes()) << 32)
  value_of(high) *% 10_000 +% value_of(low)
}

// Joins four digits into two pairs, and those into a number below 10,000. Nothing here wraps.
inline fn value_of(digits: u32) -> u32 {
  spec word = u64(digits.swap_bytes()) << 32
  claim if has_digits(word) { result == value_in(word) }

  pairs = digits -% ((digits >> 8) & 0x00ff_00ff) *% (0x100 - 10)
  pairs -% (pairs >> 16) *% (0x1_0000 - 100)
}

pub const group_size = 128

// Adds the peaks to `text`, with a space after each. If a number is too long, it adds nothing and
// returns false.
pub simd fn write_group(peaks: [Peak], edit text: List<u8>) -> Bool {
  require peaks.size <= group_size
  claim text == if result { old text + spaced(peaks) } else { old text }

  var masses = [u32(0); group_size], strengths = [u32(0); group_size], largest = 0
  for i, peak in peaks {
    invariant every j in 0..i {
      max(peaks[j].mass, peaks[j].strength) <= largest
        and (largest >= 100_000_000
          or (masses[j] == peaks[j].mass and strengths[j] == peaks[j].strength))
    }

    largest = max(largest, max(peak.mass, peak.strength))
    masses[i] = u32.wrap(peak.mass)
    strengths[i] = u32.wrap(peak.strength)
  }

  if largest >= 100_000_000 { return false }
  var mass_words = [u64(0); group_size], strength_words = [u64(0); group_size]
  for at in 0..peaks.size by 16 {
    invariant every j in 0..at {
      mass_words[j] == word_of(masses[j]) and strength_words[j] == word_of(strengths[j])
    }

    for k in 0..16 { mass_words[at + k] = word_of(masses[at + k]) }
    for k in 0..16 { strength_words[at + k] = word_of(strengths[at + k]) }
  }

  var end: Size = text.size
  text.grow_by(18 * peaks.size, 0)
  for i in 0..peaks.size {
    invariant text[..end] == old text + spaced(peaks[..i])

    end += put_peak(
      mass_words[i],
      strength_words[i],
      edit text[end..end + 18],
      proof_only(peaks[i]),
    )
  }

  text.truncate(end)
  true
}

// Returns how many bytes the peak and its space took.
inline fn put_peak(mass: u64, strength: u64, edit room: [u8], peak: ProofOnly<Peak>) -> Size {
  require room.size == 18
  proved require spells(mass, peak.mass), spells(strength, peak.strength)
  claim result <= 18 and room[..result] == spaced([peak])

  colon = put_word(mass, edit room, 0)
  room[colon] = ':'
  space = put_word(strength, edit room, colon + 1)
  room[space] = ' '
  space + 1
}

// Returns a number's eight digits, as bytes from 0 to 9.
inline fn word_of(number: u32) -> u64 {
  claim if number < 100_000_000 { spells(result, number) }

  high = number / 10_000
  (first, second) = (four_digits(high), four_digits(number -% high *% 10_000))
  proof halves_are_joined(first, second)
  u64(first) | (u64(second) << 32)
}

// The products stand for divisions by 100 and by 10, and are exact below 10,000 and 100.
inline fn four_digits(number: u32) -> u32 {
  claim if number < 10_000 { spells(u64(result) << 32, number) } by bits

  hundreds = (number *% 5243) >> 19
  twos = hundreds | ((number -% hundreds *% 100) <<% 16)
  tens = ((twos *% 103) >> 10) & 0x000f_000f
  tens | ((twos -% tens *% 10) <<% 8)
}

// Writes the digits without their leading zeros, and returns where they end.
inline fn put_word(word: u64, edit room: [u8], at: Size) -> Size {
  require at + 8 <= room.size
  claim at < result <= at + 8 and room[..at] == (old room)[..at]
  claim if has_digits(word) { room[at..result] == decimal(value_in(word)) }

  skipped = (word | (1 << 56)).trailing_zeros() & 56
  room.store_le64(at, (word | zeros) >> skipped)
  proof digits_are_stored(word, skipped, room, at)
  at + 8 - skipped / 8
}
