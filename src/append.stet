// Adds scans to a packed run. Its scans and then the new ones are packed into a new file, which
// takes its place once it's whole.
part of main

data NothingToAdd {}

fn append(file: Path?, out: Output) -> TextEnd {
  path = out.existing_file() else fail Refusal.no_run_named
  var lines = LineReader.open(file, out)
  rewrite(path, (run, add) => {
    repack(run, edit lines, add)

    // Failing drops the new file, so that a run in an older format stays as it is.
    if lines.count == 0 { fail NothingToAdd {} }
  }) catch NothingToAdd {} {}

  lines.end
}

// Packs the run's scans and then the text's.
fn repack(run: io.File, edit lines: LineReader, add: fn([u8]) fails io.Error) {
  // No new scan is packed, and the new run isn't ended, until the whole old one has been read.
  claim before pack_lines(_, _, _, _) { Splitter.finish returned _ }
  claim after pack_lines(_, _, _, _) returned _ { Repacker.feed never called }

  var repacker = Repacker(), output = List<u8>()
  run.read_with(piece => {
    repacker.feed(piece, edit output)
    add(output)
    output.clear()
  })

  edit packer = repacker.finish(edit output)
  pack_lines(edit lines, edit packer, output, add)
}
