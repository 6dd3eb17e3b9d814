// Adds scans to a packed run. Its scans and then the new ones are packed into a new file, which
// takes its place once it's whole.
part of main

data NothingToAdd {}

fn append(file: Path?, out: Path?) {
  path = out else fail Refusal.no_run_named
  if io.stat(path)?.kind != :file { fail Refusal.no_run_named }
  var input = open_input(file, path)
  run = io.open(path)
  file_changes.save_by_writer(path, (edit longer) => {
    // Failing drops the new file, so that a run in an older format stays as it is.
    if repack(run, edit input, bytes => longer.add(bytes)) == 0 { fail NothingToAdd {} }
  }) catch NothingToAdd {} {}
}

// Packs the run's scans and then the input's, and returns how many the input had.
fn repack(run: io.File, edit input: io.Reader, add: fn([u8]) fails io.Error) -> Int {
  var repacker = Repacker(), output = List<u8>()
  run.read_with(piece => {
    repacker.feed(piece, edit output)
    add(output)
    output.clear()
  })

  edit packer = repacker.finish(edit output)
  pack_lines(edit input, edit packer, output, add)
}
