fn parsed(line: [u8]) -> List<Peak> {
  var peaks: List<Peak> = [Peak { mass: 99, strength: 99 }]
  parse(line, edit peaks)
  peaks
}

fn written(peaks: [Peak]) -> List<u8> {
  var text = List<u8>()
  write(peaks, edit text)
  text
}

test "a line is read and written" {
  peaks = [Peak { mass: 0, strength: 0 }, Peak { mass: 195, strength: 4200 }]
  expect parsed("0:0 195:4200") == peaks
  expect written(peaks) == "0:0 195:4200\n".bytes
  expect parsed("").is_empty() and written([]) == "\n".bytes
}

test "blanks and leading zeros don't matter" {
  expect parsed(" \t1:2\t 003:00000000000000000000004 ") == parsed("1:2 3:4")
  expect parsed("  ").is_empty()
}

test "peaks of one mass keep their order" {
  expect parsed("5:9 5:1 5:9").map(peak => peak.strength) == [9, 1, 9]
}

test "numbers go up to the largest Int" {
  top = Int.max_value()
  expect parsed("{top}:{top}") == [Peak { mass: top, strength: top }]
  expect parsed(each("9223372036854775808:1", "1:18446744073709551617")) fails BadPeak {
    number: 1,
    mistake: :too_large,
  }
}

test "a mistake is reported with its peak's number" {
  word = each("7", "7:", ":7", "7:1:2", "7:1.5", "7.5:1", "-7:1", "7:+1", "7 :1", "7:1,8:1", "é")
  expect parsed("1:1 {word}") fails BadPeak { number: 2, mistake: :not_a_peak }
  expect parsed("1:1 3:1 2:1") fails BadPeak { number: 3, mistake: :out_of_order }
}

test "a number of any length ends at any byte that isn't a digit" {
  for length in 1..=10 {
    digits = "9081726354".bytes[..length]
    for code in 0..256 {
      if u8(code).is_digit() { continue }
      var at: Size = 0
      expect read_whole(concat([digits, [u8(code)], "12345678"]), edit at) == digits.to_int()
      expect at == length
    }
  }
}

test "what's written is read back" (peaks: List<Peak>) {
  scan = peaks.sorted_by(peak => peak.mass)
  text = written(scan)
  expect parsed(text[..text.size - 1]) == scan
}
