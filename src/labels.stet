// A scan's time and series, and the text form of a whole line: `time=N series=NAME` and then peaks.
part proofs/labels

import ./scans { BadPeak, Peak, Whole, is_in_mass_order, line_of, peaks_on, whole_in }

pub type Name = List<u8> where is_name(it)

pub data Labels { time: Whole? = none, series: Name? = none }

pub const time_rule = "a whole number from 0 to 9223372036854775807"
const name_rule = "1 to 32 ASCII letters, digits, +, -, . or _"

pub fn is_name(bytes: [u8]) -> Bool {
  1 <= bytes.size <= 32
    and bytes.all(byte => byte is 'a'..='z' | 'A'..='Z' | '0'..='9' | '+' | '-' | '.' | '_')
}

pub type Fault = bad_peak(BadPeak) | bad_time | bad_name | unknown | repeated | after_peak

pub Fault is Shown {
  fn text(self) -> Text {
    match self {
      :bad_peak(peak) => "{peak}"
      :bad_time => "the time isn't {time_rule}"
      :bad_name => "the name of the series isn't {name_rule}"
      :unknown => "a label isn't time=N or series=NAME"
      :repeated => "a label is given twice"
      :after_peak => "a label comes after a peak"
    }
  }
}

// A scan's line in the standard form, with no line ending.
pub spec fn labeled_line(labels: Labels, peaks: [Peak]) -> [u8] {
  text = time_word(labels) + series_word(labels) + scans.spaced(peaks)
  text[..max(text.size - 1, 0)]
}

spec fn time_word(labels: Labels) -> [u8] {
  if labels.time is some(time) { "time=".bytes + decimal(time) + [' '] } else { [] }
}

spec fn series_word(labels: Labels) -> [u8] {
  if labels.series is some(name) { "series=".bytes + name + [' '] } else { [] }
}

// Adds the labels that a line has from `at` on to those found before, and says where the rest of
// the line starts. It's none if one is malformed or given twice.
pub spec fn labels_on(line: [u8], at: Int, found: Labels) -> (Labels, Int)? {
  require 0 <= at <= line.size
  decreases line.size - at
  claim if result is some((_, start)) { 0 <= start <= line.size }

  if at < line.size and line[at] is ' ' | '\t' { return labels_on(line, at + 1, found) }
  end = word_end(line, at)
  word = line[at..end]
  if word.starts_with("time=") {
    if found.time is not none or not word[5..].all(byte => byte.is_digit()) { return none }
    labels_on(line, end, Labels { ..found, time: try whole_in(word[5..]) })
  } else if word.starts_with("series=") {
    if found.series is not none or not spells_name(word[7..]) { return none }
    labels_on(line, end, Labels { ..found, series: Name(copy word[7..]) })
  } else {
    (found, at)
  }
}

spec fn word_end(line: [u8], at: Int) -> Int {
  require 0 <= at <= line.size
  decreases line.size - at
  claim at <= result <= line.size
  claim every i in at..result { line[i] is not ' ' | '\t' }
  claim result == line.size or line[result] is ' ' | '\t'

  if at < line.size and line[at] is not ' ' | '\t' { word_end(line, at + 1) } else { at }
}

spec fn spells_name(bytes: [u8]) -> Bool {
  1 <= bytes.size <= 32 and every byte in bytes {
    byte.is_letter() or byte.is_digit() or byte is '+' | '-' | '.' | '_'
  }
}

const blanks = ascii_set(" \t")

// Returns the line's labels, and replaces `peaks` with its peaks. The line has no line ending.
pub fn parse_line(line: [u8], edit peaks: List<Peak>) -> Labels fails Fault {
  spec head = labels_on(line, 0, Labels {})

  // It accepts just the lines of labels and then peaks in order, and gives what the line has.
  claim succeeds
    == (head is some((_, start))
      and peaks_on(line[start..], 0) is some(found)
      and is_in_mass_order(found))
  claim if succeeds {
    head is some((labels, start))
      and result == labels
      and peaks_on(line[start..], 0) == peaks
      and is_in_mass_order(peaks)
  }

  var labels = Labels {}, at = line.skip(0, blanks)
  proof blanks_are_skipped(line, 0, at, labels)
  loop {
    invariant 0 <= at <= line.size and labels_on(line, at, labels) == head
    invariant at == line.size or line[at] is not ' ' | '\t'

    word = line[at..at + (line[at..].find_in(blanks) else line.size - at)]
    prove at + word.size == word_end(line, at)
    if word.strip_prefix("time=") is some(digits) {
      if labels.time is not none { fail :repeated }
      labels.time = digits.parse_digits(10) else fail :bad_time
    } else if word.strip_prefix("series=") is some(name) {
      if labels.series is not none { fail :repeated }
      labels.series = Name.of(copy name) else fail :bad_name
    } else {
      break
    }

    proof blanks_are_skipped(line, at + word.size, line.skip(at + word.size, blanks), labels)
    at = line.skip(at + word.size, blanks)
  }

  scans.parse(line[at..], edit peaks) catch peak { fail fault_in(line[at..], peak) }
  labels
}

// A word that isn't a peak may have been meant as a label.
fn fault_in(peaks: [u8], peak: BadPeak) -> Fault {
  if peaks.words().get(peak.number - 1) is some(word) and word[0].is_letter() and word.has('=') {
    return if peak.number == 1 { :unknown } else { :after_peak }
  }

  :bad_peak(peak)
}

// Adds the scan's line to `text`, with its line ending.
pub fn write_line(labels: Labels, peaks: [Peak], edit text: List<u8>) {
  claim text == old text + labeled_line(labels, peaks) + ['\n']

  start = text.size
  if labels.time is some(time) {
    text.extend("time=")
    text.extend_number(time, 10)
    text.push(' ')
  }

  if labels.series is some(name) {
    text.extend("series=")
    text.extend(name)
    text.push(' ')
  }

  if peaks.is_empty() and text.size > start { text.pop() }
  scans.write(peaks, edit text)
}
