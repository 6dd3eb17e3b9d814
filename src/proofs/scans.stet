// Why reading a line undoes writing it.
part of scans

// The line that's written for a scan has just that scan's peaks.
pub proof fn line_reads_back(peaks: [Peak]) {
  claim peaks_on(line_of(peaks), 0) == peaks

  rest_reads_back(line_of(peaks), 0, peaks)
}

// The parser accepts what the writer wrote, and gives back every peak. Nothing calls this.
pub fn text_comes_back(peaks: [Peak]) -> Bool {
  proved require is_in_mass_order(peaks)
  claim succeeds and result

  var text = List<u8>(), parsed = List<Peak>()
  write(peaks, edit text)
  proof line_reads_back(peaks)
  prove text[..text.size - 1] == line_of(peaks)
  parse(text[..text.size - 1], edit parsed)
  parsed == peaks
}

proof fn rest_reads_back(line: [u8], at: Int, peaks: [Peak]) {
  require 0 <= at <= line.size, line[at..] == line_of(peaks)
  claim peaks_on(line, at) == peaks
  decreases peaks.size

  if peaks.size == 0 { return }
  (peak, rest) = (peaks[0], peaks[1..])
  (mass, strength) = (decimal(peak.mass), decimal(peak.strength))
  prove peaks == [peak] + rest
  prove spaced(peaks) == mass + [':'] + strength + [' '] + spaced(rest)
  prove (rest.size == 0) == (spaced(rest).size == 0)
  colon = at + mass.size
  end = colon + 1 + strength.size
  prove line[at..colon] == mass and line[colon] == ':' and line[colon + 1..end] == strength
  prove if rest.size == 0 {
    end == line.size
  } else {
    line[end] == ' ' and line[end + 1..] == line_of(rest)
  }

  whole_reads_back(line, at, peak.mass)
  whole_reads_back(line, colon + 1, peak.strength)
  if rest.size > 0 { rest_reads_back(line, end + 1, rest) }
  prove peaks_on(line, end) == rest
}

proof fn whole_reads_back(line: [u8], at: Int, number: Whole) {
  spec end = at + decimal(number).size

  require 0 <= at, end <= line.size, line[at..end] == decimal(number)
  require end == line.size or not line[end].is_digit()

  claim at < end
    and line[at].is_digit()
    and digits_end(line, at) == end
    and whole_in(line[at..end]) == number

  decimal_back(number)
  number_reads_back(number, 0)
  prove every i in at..end { line[i] == decimal(number)[i - at] and line[i].is_digit() }
}

proof fn short_number_is_found(line: [u8], at: Int, values: u64, others: u64) {
  spec count = others.trailing_zeros() / 8

  require 0 <= at, at + 8 <= line.size, values == line.load_le64(at) ^ 0x3030_3030_3030_3030
  require others == (values | (values +% 0x0606_0606_0606_0606)) & 0xf0f0_f0f0_f0f0_f0f0
  require 0 < count < 8

  spec word = values <<% (64 - 8 * count)
  claim digits_end(line, at) == at + count
  claim digits.has_digits(word)
    and digits.value_in(word) == value_of_digits(line[at..at + count], 10)

  loaded_word_has_bytes(line, at)
  prove every k in 0..8 { byte_of(values, k) == line[at + k] ^ 0x30 }
  prove every k in 0..8 {
    (k >= count or byte_of(values, k) <= 9) and (k != count or byte_of(values, k) > 9)
  }

  prove every k in 0..8 {
    line[at + k].is_digit() == (byte_of(values, k) <= 9)
      and (byte_of(values, k) > 9 or byte_of(values, k) + '0' == line[at + k])
  }

  prove every i in at..at + count { line[i].is_digit() } by { prove byte_of(values, i - at) <= 9 }
  prove not line[at + count].is_digit()
  prove every k in 0..8 {
    byte_of(word, k) == if k < 8 - count { 0 } else { byte_of(values, k - 8 + count) }
  } by {
    cases count
  }

  digits.padding_keeps_value(word, line[at..at + count])
}
