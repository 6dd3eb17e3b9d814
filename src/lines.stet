// Reads the text that `pack` is given, a line at a time.
part of main

const byte_order_mark = "\u{feff}"

// `unended` is the last line's number, once that has turned out to have no line ending.
type LineReader { input: io.Reader, count: Int = 0, unended: Int? = none }

// Returns the next line without its LF or CR LF, and the first without any byte-order mark.
// `io.Reader.read_line` doesn't say whether a line had an ending.
fn LineReader.next(edit self) -> List<u8>? {
  start = @input.position()
  var line = try @input.read_until('\n')
  has_ending = @input.position() - start > line.size
  if start == 0 and line.starts_with(byte_order_mark) { line.remove_range(0, byte_order_mark.size) }
  if has_ending and line.last() == '\r' { line.pop() }
  if line.is_empty() and not has_ending { return none }
  @count += 1
  if not has_ending { @unended = @count }
  line
}

// Whether the next line can be had without waiting for a pipe's writer.
fn LineReader.is_ready(self) -> Bool { @input.size() is not none or @input.buffered().has('\n') }
