// Returns the line in the standard form.
fn tidied(line: [u8]) -> Text {
  var peaks = List<Peak>(), text = List<u8>()
  labels = parse_line(line, edit peaks)
  write_line(labels, peaks, edit text)
  text.utf8_lossy()
}

test "labels come back time first, with plain numbers and single spaces" {
  line = each("time=1250 series=neg 195:90", " \tseries=neg \t time=01250\t195:90 ")
  expect tidied(line) == "time=1250 series=neg 195:90\n"
}

test "a line may have either label, both or neither, with peaks or without" {
  words = [
    each("", "time=0", "time=9223372036854775807"),
    each("", "series=P"),
    each("", "1:2 3:4"),
  ]
  line = words.filter(word => word != "").join(" ")
  expect tidied(line) == "{line}\n" and tidied("{line} ") == "{line}\n"
}

test "a name has 1 to 32 of the allowed bytes" {
  allowed = "abcdefghijklmnopqrstuvwxyzABCDEFGHIJKLMNOPQRSTUVWXYZ0123456789+-._"
  for code in 0..256 { expect is_name([u8(code)]) == allowed.bytes.has(u8(code)) }
  expect tidied("series={allowed[..32]}") == "series={allowed[..32]}\n"
  expect tidied("series={each("", allowed[..33], "a=b", "é", "a:1", "a\r")} 1:2") fails :bad_name
}

test "a time is a whole number like a mass" {
  time = each("", "-1", "-0", "+1", "1.5", "1e3", "1_0", "5:5", "9223372036854775808", "1series=a")
  expect tidied("time={time} 1:2") fails :bad_time
}

test "a label that's unknown, given twice or after a peak is refused" {
  expect tidied(each("mode=1", "Time=1 1:2", "time=1 times=2", "series=a a=")) fails :unknown
  expect tidied(
    each("time=1 time=1", "time=0 series=a time=2", "series=a series=b")
  ) fails :repeated
  expect tidied(each("1:2 time=1", "series=pos 195:2\ttime=6 196:1")) fails :after_peak
}

test "peaks are numbered from the first after the labels" {
  expect tidied(
    each("time=1 1:1 x", "1:1 195=4200", "series=a 1:1 time", "1:1 \r")
  ) fails :bad_peak(BadPeak { number: 2, mistake: :not_a_peak })
}

test "a line that's written is read back" (time: Whole?, name: u64?, peaks: List<Peak>) {
  labels = Labels { time, series: name.map(number => Name(copy number.hex(1).bytes)) }
  scan = peaks.sorted_by(peak => peak.mass)
  var text = List<u8>(), found = List<Peak>()
  write_line(labels, scan, edit text)
  expect parse_line(text[..text.size - 1], edit found) == labels and found == scan
}

test "no line makes the parser panic" (line: List<u8>) {
  _ = tidied(concat([each("", "time=", "series=", "time=1 "), line])) catch _ { return }
}
