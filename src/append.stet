// Adds scans to a packed run. Its scans and then the new ones are packed into a new file, which
// takes its place once it's whole.
part of main

data NothingToAdd {}

// Returns the text's reader, which has reached its end.
fn append(file: Path?, out: Path?) -> LineReader {
  path = out else fail Refusal.no_run_named
  if io.stat(path)?.kind != :file { fail Refusal.no_run_named }
  var lines = LineReader.open(file, path)
  run = wait_for_turn(path)
  as_read = run.stat()
  file_changes.save_by_writer(path, (edit longer) => {
    repack(run, edit lines, bytes => longer.add(bytes))

    // Failing drops the new file, so that a run in an older format stays as it is.
    if lines.count == 0 { fail NothingToAdd {} }

    // Other programs take no turn. Syncing first leaves little time between this and the rename.
    longer.sync()
    if io.stat(path) != as_read { fail run.error(:changed) }
  }) catch NothingToAdd {} {}

  lines
}

// Keeps an append from putting the old run back over a new output. Call this once the output is
// whole, and keep the result until it's in place. `text` is what was packed, if that's a file.
fn wait_to_replace(out: Path?, text: Stamp?) -> io.File? {
  path = try out
  if io.stat(path)?.kind != :file { return none }

  turn = wait_for_turn(path) catch error {
    // A file that can't be opened or locked may still be replaced, though not by an append.
    if error.reason is :missing | :denied | :busy | :unsupported | :invalid { return none }
    fail error
  }

  if text is some(stamp) { stamp.check_by_name() }  // The wait may have been long.
  turn
}

// Opens the run, and keeps other commands from replacing it until it's closed. One that had its
// turn first may have put a new file at the path, and then it's that one that has to be locked.
fn wait_for_turn(path: Path) -> io.File {
  loop {
    // A network disk won't lock a file that's only read.
    run = io.open_to_write(path, create: false)

    // A wait with no end would be announced on standard error.
    run.lock(10s) catch io.Error { reason: :busy, .. } { continue }
    if io.stat(path) is some(named) and named.is_same_file(run.stat()) { return run }
  }
}

// Packs the run's scans and then the text's.
fn repack(run: io.File, edit lines: LineReader, add: fn([u8]) fails io.Error) {
  // No new scan is packed, and the new run isn't ended, until the whole old one has been read.
  claim before pack_lines(_, _, _, _) { Splitter.finish returned _ }
  claim after pack_lines(_, _, _, _) returned _ { Repacker.feed never called }

  var repacker = Repacker(), output = List<u8>()
  run.read_with(piece => {
    repacker.feed(piece, edit output)
    add(output)
    output.clear()
  })

  edit packer = repacker.finish(edit output)
  pack_lines(edit lines, edit packer, output, add)
}
