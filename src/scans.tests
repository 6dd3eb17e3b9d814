import random

fn parsed(line: [u8]) -> List<Peak> {
  var peaks: List<Peak> = [Peak { mass: 99, strength: 99 }]
  parse(line, edit peaks)
  peaks
}

fn written(peaks: [Peak]) -> List<u8> {
  var text = List<u8>()
  write(peaks, edit text)
  text
}

fn write_plainly(peaks: [Peak], edit text: List<u8>) {
  for i, peak in peaks {
    if i > 0 { text.push(' ') }
    text.extend_number(peak.mass, 10)
    text.push(':')
    text.extend_number(peak.strength, 10)
  }

  text.push('\n')
}

test "a line is read and written" {
  peaks = [Peak { mass: 0, strength: 0 }, Peak { mass: 195, strength: 4200 }]
  expect parsed("0:0 195:4200") == peaks
  expect written(peaks) == "0:0 195:4200\n".bytes
  expect parsed("").is_empty() and written([]) == "\n".bytes
}

test "blanks and leading zeros don't matter" {
  expect parsed(" \t1:2\t 003:00000000000000000000004 ") == parsed("1:2 3:4")
  expect parsed("  ").is_empty()
}

test "peaks of one mass keep their order" {
  expect parsed("5:9 5:1 5:9").map(peak => peak.strength) == [9, 1, 9]
}

test "numbers go up to the largest Int" {
  top = Int.max_value()
  expect parsed("{top}:{top}") == [Peak { mass: top, strength: top }]
  expect parsed(each("9223372036854775808:1", "1:18446744073709551617")) fails BadPeak {
    number: 1,
    mistake: :too_large,
  }
}

test "a mistake is reported with its peak's number" {
  word = each("7", "7:", ":7", "7:1:2", "7:1.5", "7.5:1", "-7:1", "7:+1", "7 :1", "7:1,8:1", "é")
  expect parsed("1:1 {word}") fails BadPeak { number: 2, mistake: :not_a_peak }
  expect parsed("1:1 3:1 2:1") fails BadPeak { number: 3, mistake: :out_of_order }
}

test "a number of any length ends at any byte that isn't a digit" {
  for length in 1..=10 {
    digits = "9081726354".bytes[..length]
    for code in 0..256 {
      if u8(code).is_digit() { continue }
      var at: Size = 0
      expect read_whole(concat([digits, [u8(code)], "12345678"]), edit at) == digits.to_int()
      expect at == length
    }
  }
}

test "what's written is read back" (peaks: List<Peak>) {
  scan = peaks.sorted_by(peak => peak.mass)
  text = written(scan)
  expect parsed(text[..text.size - 1]) == scan
}

fn outcome(line: [u8], read: fn([u8], edit List<Peak>) fails BadPeak) -> (List<Peak>, BadPeak?) {
  var peaks = List<Peak>()
  read(line, edit peaks) catch mistake { return ([], mistake) }
  (peaks, none)
}

fn expect_parsed_plainly(line: [u8]) { expect outcome(line, parse) == outcome(line, parse_plainly) }

// Returns a scan whose numbers have every length up to `max_digits`.
fn varied_scan(seed: Int, size: Size, max_digits: Int) -> List<Peak> {
  var rng = random.new(seed)
  List
    .filled_by(size, _ => Peak {
      mass: rng.below(10.pow(1 + rng.below(max_digits))),
      strength: rng.below(10.pow(1 + rng.below(max_digits))),
    })
    .sorted_by(peak => peak.mass)
}

test "long lines are written and read as the plain code does it" (seed: u16, size: u8) {
  max_digits = each(1, 8, 9)
  scan = varied_scan(seed, 2 * Int(size) + 1, max_digits)
  var text = List<u8>(), peaks = List<Peak>()
  write_plainly(scan, edit text)
  expect written(scan) == text
  text.pop()
  expect parsed(text) == scan
  expect max_digits > 8 or digits.read_line(text, edit peaks)
}

test "a byte that's changed, added or lost anywhere is treated as the plain code treats it" {
  set_time_limit(120s)
  text = written(varied_scan(each(1, 2), 22, 8))
  line = text[..text.size - 1]
  for at in 0..line.size {
    expect_parsed_plainly(line[..at])
    expect_parsed_plainly(concat([line[..at], line[at + 1..]]))
    for other in [" ", ":", "0", "\t", "/", "é", "000000000"] {
      expect_parsed_plainly(concat([line[..at], other, line[at..]]))
      expect_parsed_plainly(concat([line[..at], other, line[at + 1..]]))
    }
  }
}

test "every group of four digits is written, in either half of a word" {
  scan = List.filled_by(10_000, i => Peak { mass: i, strength: 10_000 * i + 9999 - i })
  var text = List<u8>()
  write_plainly(scan, edit text)
  expect written(scan) == text
}
