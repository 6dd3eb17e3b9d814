// Why reading a line undoes writing it.
part of scans

// The line that's written for a scan has just that scan's peaks.
pub proof fn line_reads_back(peaks: [Peak]) {
  claim peaks_on(line_of(peaks), 0) == peaks

  rest_reads_back(line_of(peaks), 0, peaks)
}

// The parser accepts what the writer wrote, and gives back every peak. Nothing calls this.
pub fn text_comes_back(peaks: [Peak]) -> Bool {
  proved require is_in_mass_order(peaks)
  claim succeeds and result

  var text = List<u8>(), parsed = List<Peak>()
  write(peaks, edit text)
  proof line_reads_back(peaks)
  parse(text[..text.size - 1], edit parsed)
  parsed == peaks
}

proof fn rest_reads_back(line: [u8], at: Int, peaks: [Peak]) {
  require 0 <= at <= line.size, line[at..] == line_of(peaks)
  claim peaks_on(line, at) == peaks
  decreases peaks.size

  if peaks.size == 0 { return }
  (peak, rest) = (peaks[0], peaks[1..])
  (mass, strength) = (decimal(peak.mass), decimal(peak.strength))
  prove peaks == [peak] + rest
  prove spaced(peaks) == mass + [':'] + strength + [' '] + spaced(rest)
  colon = at + mass.size
  end = colon + 1 + strength.size
  prove line[at..colon] == mass and line[colon] == ':' and line[colon + 1..end] == strength

  if rest.size > 0 { rest_reads_back(line, end + 1, rest) }
  prove peaks_on(line, end) == rest
}

proof fn short_number_is_found(line: [u8], at: Int, values: u64, others: u64) {
  spec count = others.trailing_zeros() / 8

  require 0 <= at, at + 8 <= line.size, values == line.load_le64(at) ^ 0x3030_3030_3030_3030
  require others == (values | (values +% 0x0606_0606_0606_0606)) & 0xf0f0_f0f0_f0f0_f0f0
  require 0 < count < 8

  spec word = values <<% (64 - 8 * count)
  claim digits_end(line, at) == at + count
  claim digits.has_digits(word)
    and digits.value_in(word) == value_of_digits(line[at..at + count], 10)

  loaded_word_has_bytes(line, at)
  prove every k in 0..8 { byte_of(values, k) == line[at + k] ^ 0x30 }
  prove every k in 0..8 {
    (k >= count or byte_of(values, k) <= 9) and (k != count or byte_of(values, k) > 9)
  }

  prove every k in 0..8 {
    line[at + k].is_digit() == (byte_of(values, k) <= 9)
      and (byte_of(values, k) > 9 or byte_of(values, k) + '0' == line[at + k])
  }

  prove every k in 0..8 {
    byte_of(word, k) == if k < 8 - count { 0 } else { byte_of(values, k - 8 + count) }
  }

  digits.padding_keeps_value(word, line[at..at + count])
}
