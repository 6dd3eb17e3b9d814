// Why reading a labeled line undoes writing it.
part of labels

// The parser accepts what the writer wrote, and gives back its labels and peaks. Nothing calls
// this.
pub fn labeled_line_comes_back(labels: Labels, peaks: [Peak]) -> Bool {
  proved require is_in_mass_order(peaks)
  claim succeeds and result

  var text = List<u8>(), parsed = List<Peak>()
  write_line(labels, peaks, edit text)
  proof scans.line_reads_back(peaks)
  proof labels_read_back(text[..text.size - 1], labels, peaks)
  parse_line(text[..text.size - 1], edit parsed) == labels and parsed == peaks
}

proof fn blanks_are_skipped(line: [u8], from: Int, to: Int, found: Labels) {
  require 0 <= from <= to <= line.size, every i in from..to { line[i] is ' ' | '\t' }
  claim labels_on(line, from, found) == labels_on(line, to, found)
  decreases to - from

  if from < to { blanks_are_skipped(line, from + 1, to, found) }
}

proof fn labels_read_back(line: [u8], labels: Labels, peaks: [Peak]) {
  require line == labeled_line(labels, peaks)
  claim labels_on(line, 0, Labels {}) is some((found, start))
    and found == labels
    and line[start..] == line_of(peaks)

  after_time = min(time_word(labels).size, line.size)
  after_series = min(time_word(labels).size + series_word(labels).size, line.size)
  timed = Labels { time: labels.time }
  if labels.time is some(time) {
    end = 5 + decimal(time).size
    prove line[..end] == "time=".bytes + decimal(time)
  }

  prove labels_on(line, 0, Labels {}) == labels_on(line, after_time, timed)
  if labels.series is some(name) {
    end = after_time + 7 + name.size
    prove line[after_time..end] == "series=".bytes + name
    prove end == line.size or line[end] == ' '
    prove line[after_time..end][7..] == name
    prove labels_on(line, after_time, timed) == labels_on(line, end, labels)
  }

  prove labels_on(line, after_time, timed) == labels_on(line, after_series, labels)
  prove line[after_series..] == line_of(peaks)
  if peaks.size > 0 { prove peaks == [peaks[0]] + peaks[1..] }
}
