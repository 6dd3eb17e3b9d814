// Reads the text that `pack` is given, a line at a time, and refuses a file that changes meanwhile.
part of main

const byte_order_mark = "\u{feff}"

// How a text file was when it was opened. `path` is none for standard input.
data Stamp { path: Path?, stat: io.Stat }

fn Stamp.expect_same(self, now: io.Stat) {
  if now == @stat { return }
  fail io.Error { path: @path?.display() else "standard input", reason: :changed }
}

// This also notices a new file in the text's place. One that's only moved or removed is no change.
fn Stamp.check_by_name(self) {
  if look_at(@path, "/dev/stdin") is some(now) { @expect_same(now) }
}

type LineReader {
  input: io.Reader,
  stamp: Stamp? = none,   // A pipe or a terminal has none.
  file: io.File? = none,  // This is quicker to look at than a name, and may have been moved.
  count: Int = 0,
  unended: Int? = none,  // the last line's number, once that has turned out to have no ending
}

fn LineReader.open(path: Path?, out: Output) -> LineReader {
  refuse_output_as_input(path, out)
  opened: io.File? = if path is some(named) { io.open(named) } else { io.open_stdin() }
  file = take opened else return LineReader.of_stream()
  stat = file.stat()
  if stat.kind != :file { return LineReader { input: file.into_reader() } }
  LineReader { input: file.reader(), stamp: Stamp { path, stat }, file }
}

// Even a redirected file has to be read in order if it's partly read, or open for writing too.
fn LineReader.of_stream() -> LineReader {
  var lines = LineReader { input: io.stdin() }
  if look_at(none, "/dev/stdin") is some(stat) and stat.kind == :file {
    lines.stamp = Stamp { path: none, stat }
    lines.file = io.open("/dev/stdin") catch io.Error { reason: :denied, .. } { none }
  }

  lines
}

// Returns the next line without its LF or CR LF, and the first without any byte-order mark.
// `io.Reader.read_line` doesn't say whether a line had an ending.
fn LineReader.next(edit self) -> List<u8>? {
  (start, buffered) = (@input.position(), @input.buffered().size)
  var line = @input.read_until('\n') catch error {
    @check_contents()  // A file that has shrunk is only said to be busy.
    fail error
  } else List<u8>()

  taken = @input.position() - start
  has_ending = taken > line.size

  // Every read is checked before its bytes are used, so a change never shows as a bad line.
  if taken > buffered or not has_ending { @check_contents() }
  if not has_ending and @stamp is some(stamp) { stamp.check_by_name() }

  if start == 0 and line.starts_with(byte_order_mark) { line.remove_range(0, byte_order_mark.size) }
  if has_ending and line.last() == '\r' { line.pop() }
  if line.is_empty() and not has_ending { return none }
  @count += 1
  if not has_ending { @unended = @count }
  line
}

fn LineReader.check_contents(self) {
  stamp = @stamp else return
  if @file is some(file) { stamp.expect_same(file.stat()) } else { stamp.check_by_name() }
}

// Whether the next line can be had without waiting for a pipe's writer.
fn LineReader.is_ready(self) -> Bool { @input.size() is not none or @input.buffered().has('\n') }
