// Saves a command's output, in the way that suits what `-o` names.
//
// An append reads a run and then replaces it, which would undo anything that was saved in between.
// So commands take turns at a file, and each keeps its turn until its new file is in place.
part of main

// `path` is none for standard output. `source` is the text file that's being packed, which mustn't
// change while the output waits for its turn.
data Output { path: Path?, source: Stamp? = none }

// A stream is written in order, and not replaced whole. `stream_to_file` is a descriptor that's
// open on a plain file, and `other` is anything that's left, such as a folder or a broken link.
table OutputKind  | is_stream: Bool | leads_to_file: Bool | can_sync_early: Bool {
  standard_output | false           | false               | false
  missing         | false           | false               | true
  plain_file      | false           | true                | true
  link_to_file    | false           | true                | false
  stream_to_file  | true            | true                | false
  stream          | true            | false               | false
  other           | false           | false               | false
}

// Another name for standard output, such as /dev/stdout, counts as no name.
fn Output.new(path: Path?) -> Output {
  kind = Output { path }.kind() catch _ { OutputKind.other }  // Writing will say why.
  Output { path: if kind is :standard_output { none } else { path } }
}

// This looks again on each call, since a command may wait a long time for its input.
fn Output.kind(self) -> OutputKind {
  path = @path else return :standard_output
  named = file_details.metadata(path, follow: false) else return :missing
  if named.kind == :file { return :plain_file }
  is_stdout = io.is_same_file(path, "/dev/stdout") catch _ { false }  // That may be closed.
  if is_stdout { return :standard_output }

  // A descriptor is a stream even if it's open on a plain file, but one whose file isn't empty is
  // left for `io.save_or_print` to refuse.
  found = io.stat(path) else return :other
  name = path.display()
  is_stream = found.kind is :pipe | :char_device
    or name == "/dev/stderr"
    or (name.starts_with("/dev/fd/") and found.size == 0)

  if found.kind == :file {
    return if is_stream { :stream_to_file } else { :link_to_file }
  }

  if is_stream { :stream } else { :other }
}

fn Output.existing_file(self) -> Path? {
  if @kind().leads_to_file { @path } else { none }
}

// Syncing a file as it grows leaves little for the end, but only pays if other cores work
// meanwhile.
type Syncing = at_end | as_it_grows

// Writes what `fill` adds. A file is replaced whole, or left as it was if anything fails.
fn Output.save<E>(self, syncing: Syncing, fill: fn(fn([u8]) fails io.Error) fails E | io.Error) {
  kind = @kind()
  if kind.is_stream and @path is some(path) {
    // A stream gets each piece at once. `io.save_or_print` would hold up to 64 KB back, and drop
    // that if `fill` failed.
    stream = file_changes.create(path, durable: false)
    return fill(bytes => stream.add(bytes))
  }

  // The turn is only taken once the output is whole, so that a slow command keeps nobody waiting.
  // It's kept out here because the rename comes after the closure has returned.
  var turn: io.File? = none
  if syncing is :as_it_grows and kind.can_sync_early and @path is some(path) {
    file_changes.save_by_writer(path, (edit file) => {
      var pace = SyncPace {}
      fill(bytes => pace.add(edit file, bytes))
      turn = @wait_to_replace()
    })
  } else {
    io.save_or_print(@path, add => {
      fill(add)
      turn = @wait_to_replace()
    })
  }

  _ = take turn
}

// Replaces a file with what `fill` adds as it reads the old one. The turn lasts throughout.
fn rewrite<E>(path: Path, fill: fn(io.File, fn([u8]) fails io.Error) fails E | io.Error) {
  turn = wait_for_turn(path)
  as_read = turn.stat()
  file_changes.save_by_writer(path, (edit file) => {
    fill(turn, bytes => file.add(bytes))

    // Other programs take no turn. Syncing first leaves little time between this and the rename.
    file.sync()
    if io.stat(path) != as_read { fail turn.error(:changed) }
  })
}

// Returns none if there's no turn to take, since no append could be at work on the output.
fn Output.wait_to_replace(self) -> io.File? {
  turn = wait_for_turn(try @existing_file()) catch error {
    // A file that can't be opened or locked may still be replaced, though not by an append.
    if error.reason is :missing | :denied | :busy | :unsupported | :invalid { return none }
    fail error
  }

  if @source is some(stamp) { stamp.check_by_name() }  // The wait may have been long.
  turn
}

// Opens the file, and keeps other commands from replacing it until it's closed. One that had its
// turn first may have put a new file at the path, and then it's that one that has to be locked.
fn wait_for_turn(path: Path) -> io.File {
  loop {
    // A network disk won't lock a file that's only read.
    file = io.open_to_write(path, create: false)

    // A wait with no end would be announced on standard error.
    file.lock(10s) catch io.Error { reason: :busy, .. } { continue }
    if io.stat(path) is some(named) and named.is_same_file(file.stat()) { return file }
  }
}

const bytes_per_sync = 2 * 1024 * 1024

// After a sync that's slower than this the next waits twice as long, so a slow disk gets only a
// few.
const slow_sync = 8ms

// The next sync is due `interval` bytes after `synced`.
type SyncPace { synced: Int = 0, interval: Int = bytes_per_sync }

fn SyncPace.add(edit self, edit file: file_changes.Writer, bytes: [u8]) {
  file.add(bytes)
  if file.position() - @synced < @interval { return }
  began = Clock.monotonic()
  file.sync()
  @interval = if Clock.monotonic() - began > slow_sync { 2 * @interval } else { bytes_per_sync }
  @synced = file.position()
}
