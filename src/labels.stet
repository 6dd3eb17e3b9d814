// A scan's time and series, and the text form of a whole line: `time=N series=NAME` and then peaks.
import ./scans { BadPeak, Peak, Whole, is_in_mass_order }

pub type Name = List<u8> where is_name(it)

pub data Labels { time: Whole? = none, series: Name? = none }

pub const time_rule = "a whole number from 0 to 9223372036854775807"
const name_rule = "1 to 32 ASCII letters, digits, +, -, . or _"

pub fn is_name(bytes: [u8]) -> Bool {
  1 <= bytes.size <= 32
    and bytes.all(byte => byte is 'a'..='z' | 'A'..='Z' | '0'..='9' | '+' | '-' | '.' | '_')
}

pub type Fault = bad_peak(BadPeak) | bad_time | bad_name | unknown | repeated | after_peak

pub Fault is Shown {
  fn text(self) -> Text {
    match self {
      :bad_peak(peak) => "{peak}"
      :bad_time => "the time isn't {time_rule}"
      :bad_name => "the name of the series isn't {name_rule}"
      :unknown => "a label isn't time=N or series=NAME"
      :repeated => "a label is given twice"
      :after_peak => "a label comes after a peak"
    }
  }
}

const blanks = ascii_set(" \t")

// Returns the line's labels, and replaces `peaks` with its peaks. The line has no line ending.
pub fn parse_line(line: [u8], edit peaks: List<Peak>) -> Labels fails Fault {
  claim if succeeds { is_in_mass_order(peaks) }

  var labels = Labels {}, rest = line[line.skip(0, blanks)..]
  loop {
    word = rest[..rest.find_in(blanks) else rest.size]
    if word.strip_prefix("time=") is some(digits) {
      if labels.time is not none { fail :repeated }
      labels.time = digits.parse_digits(10) else fail :bad_time
    } else if word.strip_prefix("series=") is some(name) {
      if labels.series is not none { fail :repeated }
      labels.series = Name.of(copy name) else fail :bad_name
    } else {
      break
    }

    rest = rest[rest.skip(word.size, blanks)..]
  }

  scans.parse(rest, edit peaks) catch peak { fail fault_in(rest, peak) }
  labels
}

// A word that isn't a peak may have been meant as a label.
fn fault_in(peaks: [u8], peak: BadPeak) -> Fault {
  if peaks.words().get(peak.number - 1) is some(word) and word[0].is_letter() and word.has('=') {
    return if peak.number == 1 { :unknown } else { :after_peak }
  }

  :bad_peak(peak)
}

// Adds the scan's line to `text`, with its line ending.
pub fn write_line(labels: Labels, peaks: [Peak], edit text: List<u8>) {
  start = text.size
  if labels.time is some(time) {
    text.extend("time=")
    text.extend_number(time, 10)
    text.push(' ')
  }

  if labels.series is some(name) {
    text.extend("series=")
    text.extend(name)
    text.push(' ')
  }

  if peaks.is_empty() and text.size > start { text.pop() }
  scans.write(peaks, edit text)
}
