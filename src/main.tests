// These tests run the real main on a simulated machine. This file has the round trip and the
// command line, after the samples and helpers that it shares with the tests of the other subjects:
//
//   src/lines.tests              reading the text
//   src/output.tests             saving the output, and taking turns at it
//   src/append.tests             pack --append
//   src/choice.tests             unpack's options
//   src/listing.tests            list
//   src/pipeline/workers.tests   several cores
import server/scenarios {
  CommandResult, HostProcess, read_file, read_file_bytes, run_command, start_command,
}

const run_text = "100:50 200:7000\n\n101:60 150:0 150:1 200:7100\n"

pub const example_text: [u8] = embed "../examples/run.txt"
pub const example_packed: [u8] = embed "../examples/run.pk"
pub const example_in_format_1: [u8] = embed "../examples/format1.pk"
pub const example_in_format_2: [u8] = embed "../examples/format2.pk"

const labeled_text = """
  time=1000 series=pos 195:4200 300:50
  series=neg  time=01250 195:90
  time=1500 series=pos 196:5100 300:60
  time=1750 series=neg 193:80
  series=neg
  time=1900 series=neg
  time=2000 series=pos 195:4800
  time=0 195:7

  time=900 series=neg 193:70
  time=2500 series=pos 195:10 301:40
  series=Pos 195:11

  """

// These 300 scans make several batches, and new series turn up in each.
pub fn long_run() -> Text {
  lines = List.filled_by(300, i => {
    time = if i % 5 > 0 { "time={7 * i % 100} " } else { "" }
    series = if i % 2 > 0 { "series=s{i / 25} " } else { "" }
    "{time}{series}100:{50 + i} {200 + i % 3}:{i * i} {1000 + 50 * i}:7\n"
  })

  lines.join("")
}

// Plays the scene on a new machine that has these files, and returns what the scene does.
fn on_machine<R: Owned>(core_count: Int? = none, files: [(Str, [u8])] = [], scene: fn() -> R) -> R {
  settings: List<Text> = if core_count is some(count) { ["STET_CORES={count}"] } else { [] }
  var result: R? = none
  scenarios.run(main, autostart: false, settings: settings, files: files, () => {
    result = scene()
  })

  take result else panic("the scene has been played")
}

// The machine has `run_text` in run.txt, and packed in run.pk.
pub fn with_packed_run(scene: fn()) {
  on_machine(files: [("run.txt", run_text)], () => {
    expect run_command("pack run.txt -o run.pk") == CommandResult {}
    scene()
  })
}

fn packed_run() -> List<u8> {
  read_file_bytes("run.pk") else panic("the test has made run.pk")
}

// Returns how the command ends, and what it leaves in the file "out".
pub fn outcome_on(core_count: Int, command: Str, input: [u8]) -> (CommandResult, List<u8>?) {
  on_machine(core_count, () => (run_command(command, input: input), read_file_bytes("out")))
}

pub fn long_run_packed() -> List<u8> {
  outcome_on(1, "pack -o out", long_run()).1 else panic("the run is a good one")
}

// Packs `labeled_text`, and returns how a command that reads it ends.
pub fn on_labeled_run(command: Str) -> CommandResult {
  core_count = each(1, 4)
  (result, some(packed)) = outcome_on(core_count, "pack --max-absence 1 -o out", labeled_text)
    else panic("the run is a good one")
  expect result == CommandResult {}
  outcome_on(core_count, command, packed).0
}

// Starts an append to run.pk, which keeps its turn until its input is closed.
fn start_slow_append(text_so_far: Str = "") -> HostProcess {
  slow = start_command("pack --append -o run.pk")
  slow.type_text(text_so_far)
  expect slow.wait_for_exit(1s) is none
  slow
}

pub type Harm = flipped_bit | cut | extra_byte

pub fn harmed(run: [u8], harm: Harm, at: Int) -> List<u8> {
  var bytes = copy run
  match harm {
    :flipped_bit => bytes[at] ^= 4
    :cut => bytes.truncate(at)
    :extra_byte => bytes.push(0)
  }

  bytes
}

pub fn refusal(exit_code: Int, message: Str) -> CommandResult {
  CommandResult { exit_code, stderr: "peakpack: {message}\n" }
}

pub fn label_in(line: Str, key: Str) -> Str? {
  line.words().filter_map(word => word.strip_prefix("{key}=")).first()
}

pub type Early = Int where 0 <= it < 100

test "a run comes back, through files or standard streams" with scenarios {
  with_packed_run(() => {
    expect run_command("unpack run.pk") == CommandResult { stdout: run_text }
    expect run_command("unpack -o again.txt", input: packed_run()) == CommandResult {}
    expect read_file("again.txt") == run_text
  })
}

test "unpack needs no settings, since it finds them in the run" with scenarios {
  with_packed_run(() => {
    expect run_command("pack run.txt -o new.pk --tolerance 60 --max-absence 0") == CommandResult {}
    expect read_file_bytes("new.pk") != packed_run()
    expect run_command("unpack new.pk") == CommandResult { stdout: run_text }
  })
}

// Any change to a guess or to the odds makes old runs unreadable. So if this fails, don't just pack
// the example again: the change needs a new version in archive.stet.
test "the example still packs to the same bytes, and unpacks from them" with scenarios {
  with_packed_run(() => {
    expect run_command("pack -o new.pk", input: example_text) == CommandResult {}
    expect read_file_bytes("new.pk") == example_packed
    expect run_command("unpack", input: example_packed).stdout.bytes == example_text
  })
}

test "a run that was packed in an older format still opens" with scenarios {
  packed = each(example_in_format_1, example_in_format_2)
  expect outcome_on(each(1, 4), "unpack", packed).0.stdout.bytes == example_text
}

test "each scan comes back with its own labels" with scenarios {
  tidy = labeled_text.replace("series=neg  time=01250", "time=1250 series=neg")
  expect on_labeled_run("unpack") == CommandResult { stdout: tidy }
}

test "a bad label is reported with its line" with scenarios {
  expect outcome_on(each(1, 4), "pack -o out", "time=5 195:1\nseries=pos 195:2 time=6\n")
    == (refusal(1, "line 2: a label comes after a peak"), none)
}

test "a mistake on the command line is refused with its own exit code" with scenarios {
  with_packed_run(() => {
    expect run_command("unpack run.txt") == refusal(1, "this isn't a packed run")
    expect run_command("pack x") == refusal(2, "\"x\": no such file or folder")
    expect run_command("pack run.txt -o ./run.txt")
      == refusal(2, "the output would replace the input")
    expect run_command("pack run.txt --tolerance=-1").exit_code == 2
    expect run_command("").exit_code == 2
    expect run_command("--help").stdout.contains("usage")
    expect start_command("pack run.txt", has_terminal: true).wait_for_exit(1m) == 2
  })
}

test "an option that's given twice takes its last value" with scenarios {
  expect on_labeled_run("unpack --series neg --series Pos")
    == CommandResult { stdout: "series=Pos 195:11\n" }
  expect outcome_on(1, "pack -o other --tolerance 9 -o out --tolerance 3", example_text)
    == (CommandResult {}, copy example_packed)
}

test "the help explains an option that's given twice, and the series with no name" with scenarios {
  with_packed_run(() => {
    expect run_command("--help").stdout.contains("given twice takes its last value")
    expect run_command("unpack --help").stdout.contains("no name can't be chosen by itself")
  })
}

test "a run is still listed and unpacked after each command has failed to replace it"
    with scenarios {
  top = Int.max_value()
  text = "series=a 10:1 14:1\nseries=-ve 101:5 104:5\n 0:0\t7:09  7:0 {top}:{top}\r\n"
    + "series=a 12:1 16:1\nseries=-ve 103:6 104:6\nseries=a 19:1\n"
  listed = """
    series=a scans=3 peaks=5 strays=3
    series=-ve scans=2 peaks=4 strays=3
    scans=1 peaks=4 strays=4

    """
  failures = [
    ("pack -o run.pk", "1:1\n\n2:1 1:1\n", 1, "line 3"),
    ("pack --append -o run.pk", "1:1\n5:9223372036854775808\n", 1, "line 2"),
    ("list run.pk -o ./run.pk", "", 2, "input"),
    ("unpack run.txt -o run.pk", "", 1, "packed"),
  ]

  on_machine(files: [("run.txt", text)], () => {
    expect run_command("pack run.txt --tolerance 9 --tolerance 2 -o run.pk") == CommandResult {}
    before = packed_run()
    for (command, input, exit_code, reason) in failures {
      result = run_command(command, input: input)
      expect result.exit_code == exit_code
        and result.stdout == ""
        and result.stderr.contains(reason)
      expect packed_run() == before
    }

    expect run_command("list run.pk") == CommandResult { stdout: listed }
    tidy = text.replace(" 0:0\t7:09  7:0", "0:0 7:9 7:0").replace("\r", "")
    expect run_command("unpack run.pk -o -") == CommandResult { stdout: tidy }
    expect run_command("unpack run.pk --series a --series -ve")
      == CommandResult { stdout: "series=-ve 101:5 104:5\nseries=-ve 103:6 104:6\n" }
  })
}
