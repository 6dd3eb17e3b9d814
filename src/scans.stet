// Peaks, and the text form of a scan: one line of `mass:strength` pairs, lightest first.
part proofs/scans

import ./digits

// A mass or a strength. The difference of any two fits in an Int.
pub type Whole = Int where it >= 0

pub data Peak { mass: Whole, strength: Whole }

// What a codec gives back. `stray_count` is how many of the peaks continued no track.
pub type Decoded { pub readonly peaks: List<Peak>, pub readonly stray_count: Size }
  claim is_in_mass_order(@peaks)

pub fn Decoded.new(take peaks: List<Peak>, stray_count: Size) -> Decoded {
  proved require is_in_mass_order(peaks)

  Decoded { peaks, stray_count }
}

pub type Mistake = not_a_peak | too_large | out_of_order

// Peaks are numbered from 1.
pub data BadPeak { number: Int, mistake: Mistake }

pub BadPeak is Shown {
  fn text(self) -> Text {
    match @mistake {
      :not_a_peak => "peak {@number} isn't two whole numbers, as in 195:4200"
      :too_large => "peak {@number} has a number above {Int.max_value()}"
      :out_of_order => "peak {@number} is lighter than the one before it"
    }
  }
}

pub spec fn is_in_mass_order(peaks: [Peak]) -> Bool {
  every i in 1..peaks.size { peaks[i - 1].mass <= peaks[i].mass }
}

// Each peak as `mass:strength`, with a space after it.
pub spec fn spaced(peaks: [Peak]) -> [u8] {
  peaks.flat_map(peak => decimal(peak.mass) + [':'] + decimal(peak.strength) + [' '])
}

// A scan's line in the standard form, with no line ending.
pub spec fn line_of(peaks: [Peak]) -> [u8] {
  text = spaced(peaks)
  text[..max(text.size - 1, 0)]
}

// The peaks that a line has from `at` on, in whatever order, or none if it has anything else.
pub spec fn peaks_on(line: [u8], at: Int) -> List<Peak>? {
  decreases line.size - at

  if at < 0 or at >= line.size { return [] }
  if is_blank(line[at]) { return peaks_on(line, at + 1) }
  colon = digits_end(line, at)
  if line.get(colon) != ':' { return none }
  end = digits_end(line, colon + 1)
  if end < line.size and not is_blank(line[end]) { return none }
  peak = Peak { mass: try whole_in(line[at..colon]), strength: try whole_in(line[colon + 1..end]) }
  [peak] + (try peaks_on(line, end))
}

pub spec fn digits_end(line: [u8], at: Int) -> Int {
  decreases line.size - at
  claim at <= result <= max(at, line.size)
  claim every i in at..result { 0 <= i and line[i].is_digit() }
  claim not (0 <= result < line.size and line[result].is_digit())

  if 0 <= at < line.size and line[at].is_digit() { digits_end(line, at + 1) } else { at }
}

pub spec fn whole_in(digits: [u8]) -> Whole? {
  value = value_of_digits(digits, 10)
  if digits.size > 0 and value <= Int.max_value() { Whole(value) } else { none }
}

// Replaces `peaks` with those on the line, which has no line ending.
pub fn parse(line: [u8], edit peaks: List<Peak>) fails BadPeak {
  // It accepts just the lines of peaks that are in order, and gives the peaks that the line has.
  claim succeeds == (peaks_on(line, 0) is some(found) and is_in_mass_order(found))
  claim if succeeds { peaks_on(line, 0) == peaks and is_in_mass_order(peaks) }

  // Beyond those claims, this only adds which mistake is reported.
  tested claim same as parse_plainly

  if not (digits.read_line(line, edit peaks) and is_ordered(peaks)) {
    parse_plainly(line, edit peaks)
  }
}

simd fn is_ordered(peaks: [Peak]) -> Bool {
  claim if result { is_in_mass_order(peaks) }

  var falls = 0
  for i in 1..peaks.size { falls |= Int(peaks[i - 1].mass > peaks[i].mass) }

  falls == 0
}

// This takes any line, and says what's wrong with a bad one.
fn parse_plainly(line: [u8], edit peaks: List<Peak>) fails BadPeak {
  claim succeeds == (peaks_on(line, 0) is some(found) and is_in_mass_order(found))
  claim if succeeds { peaks_on(line, 0) == peaks }

  peaks.clear()
  var at = skip_blanks(line, 0), previous_mass = 0
  while at < line.size {
    invariant is_in_mass_order(peaks) and previous_mass == (peaks.last()?.mass else 0)
    invariant at >= line.size or not is_blank(line[at])
    invariant if peaks_on(line, at) is some(rest) {
      peaks_on(line, 0) == peaks + rest
    } else {
      peaks_on(line, 0) is none
    }

    peak = read_peak(line, edit at) catch mistake {
      fail BadPeak { number: peaks.size + 1, mistake }
    }

    if peak.mass < previous_mass {
      fail BadPeak { number: peaks.size + 1, mistake: :out_of_order }
    }

    peaks.push(peak)
    previous_mass = peak.mass
    at = skip_blanks(line, at)
  }
}

// Adds the scan's line to `text`, with its line ending.
pub fn write(peaks: [Peak], edit text: List<u8>) {
  claim text == old text + line_of(peaks) + ['\n']

  spec var done = 0
  for group in peaks.chunks(digits.group_size) {
    invariant 0 <= done <= peaks.size and _rest.remaining().flat_map(part => part) == peaks[done..]
    invariant text == old text + spaced(peaks[..done])

    prove peaks[..done + group.size] == peaks[..done] + group
    spec done += group.size
    if not digits.write_group(group, edit text) { write_large(group, edit text) }
  }

  if not peaks.is_empty() { text.pop() }
  text.push('\n')
}

fn write_large(peaks: [Peak], edit text: List<u8>) {
  claim text == old text + spaced(peaks)

  for peak in peaks {
    text.extend_number(peak.mass, 10)
    text.push(':')
    text.extend_number(peak.strength, 10)
    text.push(' ')
  }
}

inline fn read_peak(line: [u8], edit at: Size) -> Peak fails Mistake {
  proved require at < line.size, not is_blank(line[at])
  claim if succeeds and peaks_on(line, at) is some(rest) {
    peaks_on(line, old at) == [result] + rest
  } else {
    peaks_on(line, old at) is none
  }

  mass = read_whole(line, edit at)
  if line.get(at) != ':' { fail :not_a_peak }
  at += 1
  strength = read_whole(line, edit at)
  if at < line.size and not is_blank(line[at]) { fail :not_a_peak }
  Peak { mass, strength }
}

// Nearly every number has under eight digits, and is read from one word with no loop.
inline fn read_whole(line: [u8], edit at: Size) -> Whole fails Mistake {
  proved require at <= line.size
  spec end = digits_end(line, old at)
  claim succeeds == (whole_in(line[old at..end]) is not none)
  claim if succeeds { at == end and whole_in(line[old at..end]) == result }

  word = line.le64(at) else return read_whole_plainly(line, edit at)

  // Digits become 0 to 9, and any other byte gets a bit in its high half from one of the two terms.
  values = word ^ 0x3030_3030_3030_3030
  others = (values | (values +% 0x0606_0606_0606_0606)) & 0xf0f0_f0f0_f0f0_f0f0
  count = others.trailing_zeros() / 8
  if count == 0 or count == 8 { return read_whole_plainly(line, edit at) }
  proof short_number_is_found(line, at, values, others)
  at += count
  joined(values <<% (64 - 8 * count))
}

// The digits are at the top of the word. Neighbors are joined into twos, fours and an eight.
inline fn joined(word: u64) -> Whole {
  claim if digits.has_digits(word) { result == digits.value_in(word) }

  twos = ((word *% (10 * 0x100 + 1)) >> 8) & 0x00ff_00ff_00ff_00ff
  fours = ((twos *% (100 * 0x1_0000 + 1)) >> 16) & 0x0000_ffff_0000_ffff
  Int((fours *% (10_000 * 0x1_0000_0000 + 1)) >> 32)
}

fn read_whole_plainly(line: [u8], edit at: Size) -> Whole fails Mistake {
  proved require at <= line.size
  spec end = digits_end(line, old at)
  claim succeeds == (whole_in(line[old at..end]) is not none)
  claim if succeeds { at == end and whole_in(line[old at..end]) == result }

  start = at
  while at < line.size and line[at].is_digit() { at += 1 }
  if at == start { fail :not_a_peak }
  line[start..at].parse_digits(10) else fail :too_large
}

fn skip_blanks(line: [u8], from: Size) -> Size {
  claim peaks_on(line, result) == peaks_on(line, from)
  claim result >= line.size or not is_blank(line[result])

  var at = from
  while at < line.size and is_blank(line[at]) { at += 1 }

  at
}

fn is_blank(byte: u8) -> Bool { byte is ' ' | '\t' }
