// Reads the text that `pack` is given, a line at a time, and refuses a file that changes meanwhile.
part of main

const byte_order_mark = "\u{feff}"

// A text is `unended` if its last line, which has this number, has no line ending.
type TextEnd = clean | unended(line: Int)

type LineReader {
  input: io.Reader,
  watch: Watch? = none,  // A pipe or a terminal has none.
  count: Int = 0,
  end: TextEnd = :clean,
}

fn LineReader.open(path: Path?, out: Output) -> LineReader {
  refuse_output_as_input(path, out)
  opened: io.File? = if path is some(named) { io.open(named) } else { io.open_stdin() }
  file = take opened else return LineReader.of_stream()
  stat = file.stat()
  if stat.kind != :file { return LineReader { input: file.into_reader() } }
  LineReader { input: file.reader(), watch: Watch { stamp: Stamp { path, stat }, file } }
}

// Even a redirected file has to be read in order if it's partly read, or open for writing too.
fn LineReader.of_stream() -> LineReader {
  var lines = LineReader { input: io.stdin() }
  if look_at(none, "/dev/stdin") is some(stat) and stat.kind == :file {
    file: io.File? = io.open("/dev/stdin") catch io.Error { reason: :denied, .. } { none }
    lines.watch = Watch { stamp: Stamp { path: none, stat }, file }
  }

  lines
}

// Returns the next line without its LF or CR LF, and the first without any byte-order mark.
fn LineReader.next(edit self) -> List<u8>? {
  is_first = @input.position() == 0
  var line = List<u8>()
  has_ending = @read_line(edit line)
  if is_first and line.starts_with(byte_order_mark) { line.remove_range(0, byte_order_mark.size) }
  if has_ending and line.last() == '\r' { line.pop() }
  if not has_ending and line.is_empty() { return none }

  @count += 1
  if not has_ending { @end = :unended(@count) }
  line
}

// Adds the bytes before the next LF to `line`, and returns false if the text ends first.
// `io.Reader.read_line` doesn't say whether a line had an ending.
fn LineReader.read_line(edit self, edit line: List<u8>) -> Bool {
  loop {
    (part, rest) = @input.buffered().cut('\n')
    has_ending = rest is not none
    line.extend(part)
    @input.skip(part.size + Int(has_ending))
    if has_ending { return true }
    if not @read_more() { return false }
  }
}

// Refills the empty buffer, and returns false at the end of the text. Every read is checked before
// its bytes are used, so a change never shows as a bad line.
fn LineReader.read_more(edit self) -> Bool {
  size = @input.fill(1) catch error {
    if @watch is some(watch) { watch.check_read() }  // A file that has shrunk is only called busy.
    fail error
  }

  if @watch is some(watch) {
    if size > 0 { watch.check_read() } else { watch.check_end() }
  }

  size > 0
}

// Whether the next line can be had without waiting for a pipe's writer.
fn LineReader.is_ready(self) -> Bool { @input.size() is not none or @input.buffered().has('\n') }

// Notices if a text file changes while it's read. `file` is none if it couldn't be opened again.
type Watch { stamp: Stamp, file: io.File? }

// Fails if the file that's being read has been written to. It's the open file that's looked at,
// since that's quicker than a name, and may have been moved.
fn Watch.check_read(self) {
  if @file is some(file) { @stamp.expect_same(file.stat()) } else { @stamp.check_by_name() }
}

// A new file in the text's place can't spoil a read, so that's only looked for after the last one.
fn Watch.check_end(self) {
  @check_read()
  @stamp.check_by_name()
}

// How a text file was when it was opened. `path` is none for standard input.
data Stamp { path: Path?, stat: io.Stat }

// Fails if the name leads to a changed file or a new one. A text that's only moved or removed
// hasn't changed.
fn Stamp.check_by_name(self) {
  if look_at(@path, "/dev/stdin") is some(now) { @expect_same(now) }
}

fn Stamp.expect_same(self, now: io.Stat) {
  if now == @stat { return }
  fail io.Error { path: @path?.display() else "standard input", reason: :changed }
}
