// The command line, and all of the program's input and output.
part append, lines, output
part pipeline/workers, pipeline/line_batches, pipeline/packing
part pipeline/frame_batches, pipeline/unpacking

import cli
import cores
import file_changes
import file_details
import io
import system
import tasks
import ./archive { Damage, Frame, Framer, Packer, Repacker, Splitter, Unpacker }
import ./choice as choosing { Choice }
import ./codec { Columns, HalfRead, MassReader, MassWriter, ScanReader, ScanWriter, StrengthReader }
import ./entropy { Encoder }
import ./labels as labeling { Fault, Labels, Name, is_name, parse_line, time_rule, write_line }
import ./listing as summing { Listing }
import ./matching { Matches }
import ./relay { Relay, Stopped, Worker }
import ./roster { Roster }
import ./scans { Decoded, Peak, Whole }
import ./series as by_series { Coders, PerSeries, Series }
import ./settings { Settings }
import ./strengths as strength_coding { Strengths }
import ./tracks as tracking { Outcome, Tracks }

// Packs a run of mass spectra without loss. A run is text with a scan on each line, such as
// "195:4200 196:410", which has two peaks as mass:strength, lightest first. A line may begin with
// time=N, series=NAME or both. An option that's given twice takes its last value.
data Options {
  out: cli.FileOrDash?,  // write to this file, and not to standard output
  command: Command,
}

type Command =
  | pack(Pack)       // pack a run
  | unpack(Unpack)   // turn a packed run back into text
  | list(Summarize)  // sum up each series of a packed run

data Pack {
  file: cli.FileOrDash?,
  tolerance: Whole?,    // how far a peak's mass may be from its track's (3 by default)
  max_absence: Whole?,  // how many scans in a row a track may miss (3 by default)
  append: Bool,         // add the scans to the packed run that -o names, which keeps its settings
}
  where not append or (tolerance is none and max_absence is none),
    "--append keeps the run's settings, so it can't have --tolerance or --max-absence"

// The series is an AnyText so that its name may begin with a dash, as -ve does.
data Unpack {
  file: cli.FileOrDash?,
  series: cli.AnyText?,  // keep only this series (the one with no name can't be chosen by itself)
  from: TimeOption?,     // keep only scans whose time is at least N
  to: TimeOption?,       // keep only scans whose time is at most N
}
  where not (series is some(name) and not is_name(name.text())),
    "--series has to be 1 to 32 ASCII letters, digits, +, -, . or _",
    not (from is some(low) and to is some(high) and low.time > high.time), "--from is above --to"

data Summarize { file: cli.FileOrDash? }

// It's spelled as in a label, so unlike other numbers on the command line it can't have a sign.
data TimeOption { time: Whole }

TimeOption is Shown {
  fn text(self) -> Text { "{@time}" }
}

TimeOption is FromText {
  misfit = "has to be {time_rule}"

  fn read(text: Str) -> TimeOption? { TimeOption { time: try text.parse_digits(10) } }
}

fn Unpack.choice(self) -> Choice {
  Choice {
    series: @series.map(name => Name(copy name.text().bytes)),
    from: @from?.time,
    to: @to?.time,
  }
}

Options is cli.Cli { out as "-o --out FILE", command as "COMMAND" }
Pack is cli.Cli { file as "FILE" }
Summarize is cli.Cli { file as "FILE" }

Unpack is cli.Cli {
  file as "FILE", series as "--series NAME", from as "--from N", to as "--to N"
}

data BadLine { number: Int, fault: Fault }

table Refusal     | message: LogLine {
  output_is_input | "the output would replace the input"
  to_terminal     | "a packed run can't be shown on a terminal, so name a file with -o"
  no_run_named    | "--append needs -o to name a plain file that exists"
}

fn pack(options: Pack, out: Output) {
  end = if options.append { append(options.file?.path(), out) } else { pack_anew(options, out) }
  if end is :unended(number) {
    io.print_error("peakpack: warning: line {number} has no line ending, so it may be cut short")
  }
}

fn pack_anew(options: Pack, out: Output) -> TextEnd {
  if out.path is none and Terminal.is_terminal(:output) { fail Refusal.to_terminal }
  settings = Settings {
    tolerance: options.tolerance else 3,
    max_absence: options.max_absence else 3,
  }

  var lines = LineReader.open(options.file?.path(), out)
  packed = Output { ..out, source: lines.watch?.stamp }
  if is_worth_cores(lines.input, text_per_batch) { return pack_on_cores(lines, settings, packed) }

  packed.save(:at_end, add => {
    var output = List<u8>()
    var packer = Packer.start(settings, edit output)
    pack_lines(edit lines, edit packer, output, add)
  })

  lines.end
}

// Packs the text's scans, and ends the run. `output` is what the packer has made that hasn't been
// written yet.
fn pack_lines(
  edit lines: LineReader,
  edit packer: Packer,
  take output: List<u8>,
  add: fn([u8]) fails io.Error,
) {
  var peaks = List<Peak>()
  while lines.next() is some(line) {
    labels = parse_line(line, edit peaks) catch fault {
      fail BadLine { number: lines.count, fault }
    }

    packer.add(labels, peaks, edit output)
    add(output)
    output.clear()
  }

  packer.finish(edit output)
  add(output)
}

fn unpack(options: Unpack, out: Output) {
  var input = open_input(options.file?.path(), out)
  if is_worth_cores(input, packed_per_batch) {
    _ = input.fill(1)
    if archive.peek_settings(input.buffered()) is some(settings) {
      return unpack_on_cores(input, settings, options.choice(), out)
    }
  }

  unpack_on_one_core(edit input, options.choice(), out)
}

fn unpack_on_one_core(edit input: io.Reader, choice: Choice, out: Output) {
  // No scan is turned into text unless those very peaks have just passed their frame's check.
  claim before scans.write(written, _) {
    last Frame.check(_, checked) returned _ and checked == written
  }

  // Its labels are that frame's, and they were chosen.
  claim before write_line(labels, _, _) {
    last Frame.check(frame, _) returned _ and frame.labels == labels and choice.keeps(labels)
  }

  out.save(:at_end, add => {
    var line = List<u8>()
    each_scan(edit input, (labels, scan) => {
      if not choice.keeps(labels) { return }
      line.clear()
      write_line(labels, scan.peaks, edit line)
      add(line)
    })
  })
}

// Every scan is unpacked and checked, so that it finds the same damage as `unpack` does.
fn list(options: Summarize, out: Output) {
  var input = open_input(options.file?.path(), out)
  out.save(:at_end, add => {
    var listing = Listing()
    each_scan(edit input, (labels, scan) => listing.add(labels, scan))
    add(listing.text())
  })
}

// Unpacks a whole run on this core, and visits each scan as soon as it has passed its check.
fn each_scan<E>(edit input: io.Reader, visit: fn(Labels, Decoded) fails E)
    fails E | Damage | io.Error {
  var unpacker = Unpacker()
  while input.next() is some(piece) {
    unpacker.feed(piece)
    while unpacker.next() is some((labels, scan)) { visit(labels, scan) }
  }

  unpacker.finish()
}

// A pipe has no size, and may bring any amount.
fn is_worth_cores(input: io.Reader, batch_size: Size) -> Bool {
  not (input.size() is some(size) and size <= batch_size) and cores.count() > 1
}

fn open_input(file: Path?, out: Output) -> io.Reader {
  refuse_output_as_input(file, out)
  io.reader_or_stdin(file)
}

fn refuse_output_as_input(file: Path?, out: Output) {
  // What's written to a terminal or a socket isn't read back, so one can be both input and output.
  if look_at(file, "/dev/stdin") is some(from)
      and from.kind is not :char_device | :socket
      and look_at(out.path, "/dev/stdout") is some(to)
      and from.is_same_file(to) {
    fail Refusal.output_is_input
  }
}

// Describes the named file, or else the standard stream. A stream that can't be looked at may still
// work, so that's no failure.
fn look_at(named: Path?, stream: Path) -> system.Stat? {
  if named is some(path) { return io.stat(path) }
  io.stat(stream) catch _ { none }
}

fn main() -> u8 {
  options = cli.read<Options>("peakpack") catch e { return cli.report(e) }
  out = Output(options.out?.path())
  match options.command {
    :pack(packing) => pack(packing, out)
    :unpack(unpacking) => unpack(unpacking, out)
    :list(listing) => list(listing, out)
  } catch failure {
    return match failure {
      BadLine(line) => report(1, "line {line.number}: {line.fault}")
      Damage(damage) => report(1, "{damage}")
      Refusal(refusal) => report(2, "{refusal.message}")
      io.Error(error) => report(2, "{error}")
      Stopped(_) => panic("workers are only stopped after another failure")
    }
  }

  0
}

fn report(exit_code: u8, message: Str) -> u8 {
  io.report(exit_code, "peakpack: {system.unquoted_line(message)}")
}
