// These tests run the real main on a simulated machine.
import sim
import server/scenarios {
  CommandResult, HostProcess, check_all_or_nothing, check_concurrent, read_file, read_file_bytes,
  run_command, start_command, wait, write_file,
}

const run_text = "100:50 200:7000\n\n101:60 150:0 150:1 200:7100\n"

// Plays the scene on a new machine that has these files, and returns what the scene does.
fn on_machine<R: Owned>(core_count: Int? = none, files: [(Str, [u8])] = [], scene: fn() -> R) -> R {
  settings: List<Text> = if core_count is some(count) { ["STET_CORES={count}"] } else { [] }
  var result: R? = none
  scenarios.run(main, autostart: false, settings: settings, files: files, () => {
    result = scene()
  })

  take result else panic("the scene has been played")
}

// The machine has `run_text` in run.txt, and packed in run.pk.
fn with_packed_run(scene: fn()) {
  on_machine(files: [("run.txt", run_text)], () => {
    expect run_command("pack run.txt -o run.pk") == CommandResult {}
    scene()
  })
}

// Returns how the command ends, and what it leaves in the file "out".
fn outcome_on(core_count: Int, command: Str, input: [u8]) -> (CommandResult, List<u8>?) {
  on_machine(core_count, () => (run_command(command, input: input), read_file_bytes("out")))
}

fn packed_run() -> List<u8> {
  read_file_bytes("run.pk") else panic("the test has made run.pk")
}

// Starts an append to run.pk, which keeps its turn until its input is closed.
fn start_slow_append(text_so_far: Str = "") -> HostProcess {
  slow = start_command("pack --append -o run.pk")
  slow.type_text(text_so_far)
  expect slow.wait_for_exit(1s) is none
  slow
}

type Harm = flipped_bit | cut | extra_byte

fn harmed(run: [u8], harm: Harm, at: Int) -> List<u8> {
  var bytes = copy run
  match harm {
    :flipped_bit => bytes[at] ^= 4
    :cut => bytes.truncate(at)
    :extra_byte => bytes.push(0)
  }

  bytes
}

fn refusal(exit_code: Int, message: Str) -> CommandResult {
  CommandResult { exit_code, stderr: "peakpack: {message}\n" }
}

fn cut_warning(line: Int) -> CommandResult {
  CommandResult {
    stderr: "peakpack: warning: line {line} has no line ending, so it may be cut short\n",
  }
}

test "a run comes back, through files or standard streams" with scenarios {
  with_packed_run(() => {
    expect run_command("unpack run.pk") == CommandResult { stdout: run_text }
    expect run_command("unpack -o again.txt", input: packed_run()) == CommandResult {}
    expect read_file("again.txt") == run_text
  })
}

const example_text: [u8] = embed "../examples/run.txt"
const example_packed: [u8] = embed "../examples/run.pk"

// Any change to a guess or to the odds makes old runs unreadable. So if this fails, don't just pack
// the example again: the change needs a new version in archive.stet.
test "the example still packs to the same bytes, and unpacks from them" with scenarios {
  with_packed_run(() => {
    expect run_command("pack -o new.pk", input: example_text) == CommandResult {}
    expect read_file_bytes("new.pk") == example_packed
    expect run_command("unpack", input: example_packed).stdout.bytes == example_text
  })
}

const example_in_format_1: [u8] = embed "../examples/format1.pk"
const example_in_format_2: [u8] = embed "../examples/format2.pk"

test "a run that was packed in an older format still opens" with scenarios {
  packed = each(example_in_format_1, example_in_format_2)
  expect outcome_on(each(1, 4), "unpack", packed).0.stdout.bytes == example_text
}

const labeled_text = """
  time=1000 series=pos 195:4200 300:50
  series=neg  time=01250 195:90
  time=1500 series=pos 196:5100 300:60
  time=1750 series=neg 193:80
  series=neg
  time=1900 series=neg
  time=2000 series=pos 195:4800
  time=0 195:7

  time=900 series=neg 193:70
  time=2500 series=pos 195:10 301:40
  series=Pos 195:11

  """

// Packs `labeled_text`, and returns how a command that reads it ends.
fn on_labeled_run(command: Str) -> CommandResult {
  core_count = each(1, 4)
  (result, some(packed)) = outcome_on(core_count, "pack --max-absence 1 -o out", labeled_text)
    else panic("the run is a good one")
  expect result == CommandResult {}
  outcome_on(core_count, command, packed).0
}

test "each scan comes back with its own labels" with scenarios {
  tidy = labeled_text.replace("series=neg  time=01250", "time=1250 series=neg")
  expect on_labeled_run("unpack") == CommandResult { stdout: tidy }
}

test "a bad label is reported with its line" with scenarios {
  expect outcome_on(each(1, 4), "pack -o out", "time=5 195:1\nseries=pos 195:2 time=6\n")
    == (refusal(1, "line 2: a label comes after a peak"), none)
}

test "unpack needs no settings, since it finds them in the run" with scenarios {
  with_packed_run(() => {
    expect run_command("pack run.txt -o new.pk --tolerance 60 --max-absence 0") == CommandResult {}
    expect read_file_bytes("new.pk") != packed_run()
    expect run_command("unpack new.pk") == CommandResult { stdout: run_text }
  })
}

test "spacing and line endings come back in the standard form" with scenarios {
  (given, expected, result) = each(
    ("", "", CommandResult {}),
    ("\n", "\n", CommandResult {}),
    (" 1:02\t3:4 \r\n\r\n5:6", "1:2 3:4\n\n5:6\n", cut_warning(3)),
  )

  with_packed_run(() => {
    expect run_command("pack - -o new.pk", input: given) == result
    expect run_command("unpack new.pk") == CommandResult { stdout: expected }
  })
}

test "a bad line is reported, and leaves the old output alone" with scenarios {
  with_packed_run(() => {
    before = packed_run()
    expect run_command("pack -o run.pk", input: "1:1\n2:1 1:1\n")
      == refusal(1, "line 2: peak 2 is lighter than the one before it")
    expect packed_run() == before
  })
}

test "a run that's cut short gives its whole scans, but replaces no file" with scenarios {
  with_packed_run(() => {
    bytes = packed_run()
    write_file("cut.pk", bytes[..bytes.size - 6])
    failed = refusal(1, "the run is cut short after 2 scans")
    expect run_command("unpack cut.pk") == CommandResult { ..failed, stdout: "100:50 200:7000\n\n" }
    expect run_command("unpack cut.pk -o run.txt") == failed
    expect read_file("run.txt") == run_text
  })
}

test "a mistake on the command line is refused with its own exit code" with scenarios {
  with_packed_run(() => {
    expect run_command("unpack run.txt") == refusal(1, "this isn't a packed run")
    expect run_command("pack x") == refusal(2, "\"x\": no such file or folder")
    expect run_command("pack run.txt -o ./run.txt")
      == refusal(2, "the output would replace the input")
    expect run_command("pack run.txt --tolerance=-1").exit_code == 2
    expect run_command("").exit_code == 2
    expect run_command("--help").stdout.contains("usage")
    expect start_command("pack run.txt", has_terminal: true).wait_for_exit(1m) == 2
  })
}

test "whatever fails, the output is the old file or the new one" with scenarios {
  command = each(
    "pack other.txt -o run.pk",
    "pack other.txt -o run.pk --append",
    "unpack run.pk -o other.txt",
    "list run.pk -o other.txt",
  )
  with_packed_run(() => {
    write_file("other.txt", "7:7\n")
    check_all_or_nothing(command)
  })
}

test "a run can be unpacked while it's being replaced" with scenarios {
  with_packed_run(() => {
    write_file("other.txt", "7:7\n")
    check_concurrent("pack other.txt -o run.pk", "unpack run.pk")
  })
}

// These 300 scans make several batches, and new series turn up in each.
fn long_run() -> Text {
  lines = List.filled_by(300, i => {
    time = if i % 5 > 0 { "time={7 * i % 100} " } else { "" }
    series = if i % 2 > 0 { "series=s{i / 25} " } else { "" }
    "{time}{series}100:{50 + i} {200 + i % 3}:{i * i} {1000 + 50 * i}:7\n"
  })

  lines.join("")
}

fn long_run_packed() -> List<u8> {
  outcome_on(1, "pack -o out", long_run()).1 else panic("the run is a good one")
}

test "several cores pack the same bytes as one, and unpack them" with scenarios {
  core_count = each(2, 4)
  packed = long_run_packed()
  expect outcome_on(core_count, "pack -o out", long_run()) == (CommandResult {}, packed)
  expect outcome_on(core_count, "unpack", packed).0 == CommandResult { stdout: long_run() }
}

test "whatever fails on several cores, the output is the old file or the new one" with scenarios {
  set_time_limit(120s)
  packed = long_run_packed()
  (command, input) = each(("pack -o out", concat([run_text])), ("unpack -o out", packed))
  on_machine(core_count: 2, files: [("out", "old")], () => { check_all_or_nothing(command, input) })
}

test "several cores report the first bad line" with scenarios {
  text = long_run() + "2:1 1:1\n" + long_run() + "x\n"
  expect outcome_on(4, "pack -o out", text)
    == (refusal(1, "line 301: peak 2 is lighter than the one before it"), none)
}

test "a bad first line gives no output" with scenarios {
  expect outcome_on(each(1, 4), "pack", "2:1 1:1\n").0
    == refusal(1, "line 1: peak 2 is lighter than the one before it")
}

test "several cores stop at damage just where one does" with scenarios {
  run = long_run_packed()
  bytes = harmed(run, each(Harm.all), each(20, run.size / 3, run.size / 2, run.size - 2))
  (result, _) = outcome_on(4, "unpack", bytes)
  expect result.exit_code == 1 and long_run().starts_with(result.stdout)
  expect result == outcome_on(1, "unpack", bytes).0
  expect outcome_on(4, "unpack -o out", bytes).1 is none
}

test "several cores stop at a flipped bit just where one does, even in the settings or masses" (
  at: u16,
  bit: u8,
) with scenarios {
  var bytes = long_run_packed()
  bytes[at % bytes.size] ^= u8(1) << (bit % 8)
  (result, _) = outcome_on(4, "unpack", bytes)
  expect result.exit_code == 1 and long_run().starts_with(result.stdout)
  expect result == outcome_on(1, "unpack", bytes).0
}

test "scans are chosen by series and time" with scenarios {
  (options, stdout) = each(
    (
      "--series neg --from 1250 --to 1750",
      "time=1250 series=neg 195:90\ntime=1750 series=neg 193:80\n",
    ),
    (
      "--to 1000",
      "time=1000 series=pos 195:4200 300:50\ntime=0 195:7\ntime=900 series=neg 193:70\n",
    ),
    ("--from 00 --to 0", "time=0 195:7\n"),
    ("--series Pos", "series=Pos 195:11\n"),
    ("--series Pos --from 0", ""),
    ("--series ms2", ""),
    ("--series -ve", ""),
  )

  expect on_labeled_run("unpack {options}") == CommandResult { stdout }
}

test "a choice that makes no sense is refused" with scenarios {
  options = each(
    "--from 2000 --to 1999",
    "--series={each("", "a/b", "é", "x".repeat(33))}",
    "--{each("from", "to")}={each("", "x", "-1", "+1", "1.5", "9223372036854775808")}",
  )

  (result, _) = outcome_on(1, "unpack {options}", example_packed)
  expect result.exit_code == 2 and result.stdout == ""
}

test "an option that's given twice takes its last value" with scenarios {
  expect on_labeled_run("unpack --series neg --series Pos")
    == CommandResult { stdout: "series=Pos 195:11\n" }
  expect outcome_on(1, "pack -o other --tolerance 9 -o out --tolerance 3", example_text)
    == (CommandResult {}, copy example_packed)
}

test "the help explains an option that's given twice, and the series with no name" with scenarios {
  with_packed_run(() => {
    expect run_command("--help").stdout.contains("given twice takes its last value")
    expect run_command("unpack --help").stdout.contains("no name can't be chosen by itself")
  })
}

test "an older run has no scan with a series or a time" with scenarios {
  packed = each(example_in_format_1, example_in_format_2)
  options = each("--series pos", "--from 0", "--to 9")
  expect outcome_on(each(1, 4), "unpack {options}", packed).0 == CommandResult {}
}

fn label_in(line: Str, key: Str) -> Str? {
  line.words().filter_map(word => word.strip_prefix("{key}=")).first()
}

type Early = Int where 0 <= it < 100

test "choosing gives just the matching lines of the whole run" (
  series: u8?,
  from: Early?,
  span: Early?,
) with scenarios {
  set_time_limit(120s)
  var command = "unpack", lines = long_run().lines().map(line => "{line}\n")
  if series is some(number) {
    command += " --series s{number % 13}"
    lines.retain(line => label_in(line, "series") == "s{number % 13}")
  }

  if from is some(low) {
    command += " --from {low}"
    lines.retain(line => label_in(line, "time")?.to_int() is some(time) and time >= low)
  }

  if span.map(more => more + (from else 0)) is some(high) {
    command += " --to {high}"
    lines.retain(line => label_in(line, "time")?.to_int() is some(time) and time <= high)
  }

  packed = long_run_packed()
  for core_count in [1, 4] {
    expect outcome_on(core_count, command, packed).0 == CommandResult { stdout: lines.join("") }
  }
}

test "damage outside the chosen scans is still refused" with scenarios {
  run = long_run_packed()
  bytes = harmed(run, :flipped_bit, run.size / 2)
  whole = outcome_on(1, "unpack", bytes).0
  chosen = long_run().lines().filter(line => line.contains("series=s0 ")).join("\n") + "\n"
  expect whole.exit_code == 1
  expect outcome_on(each(1, 4), "unpack --series s0", bytes).0
    == CommandResult { ..whole, stdout: chosen }
}

test "each series is listed, in order of first appearance" with scenarios {
  stdout = """
    series=pos scans=4 peaks=7 strays=2 from=1000 to=2500
    series=neg scans=5 peaks=3 strays=2 from=900 to=1900
    scans=2 peaks=1 strays=1 from=0 to=0
    series=Pos scans=1 peaks=1 strays=1

    """
  expect on_labeled_run("list") == CommandResult { stdout }
}

test "list takes its input and output as unpack does, and prints nothing for no scans"
    with scenarios {
  with_packed_run(() => {
    expect run_command("list run.pk -o list.txt") == CommandResult {}
    expect read_file("list.txt") == "scans=3 peaks=6 strays=6\n"
    expect run_command("list run.pk -o run.pk") == refusal(2, "the output would replace the input")
    expect run_command("pack -o empty.pk", input: "") == CommandResult {}
    expect run_command("list empty.pk") == CommandResult {}
  })
}

test "older runs are listed as they would be if packed today" with scenarios {
  listed = outcome_on(1, "list", example_packed).0
  expect listed.stdout.starts_with("scans=120 peaks=3122 strays=")
  expect outcome_on(1, "list", each(example_in_format_1, example_in_format_2)).0 == listed
}

test "a damaged run isn't listed, and fails as in unpack" (at: u16) with scenarios {
  set_time_limit(120s)
  run = long_run_packed()
  bytes = harmed(run, each(Harm.all), at % run.size)
  failed = CommandResult { exit_code: 1, stderr: outcome_on(1, "unpack", bytes).0.stderr }
  expect outcome_on(1, each("list", "list -o out"), bytes) == (failed, none)
}

// With these options each track can miss one scan, and be continued by a peak that's 1 away.
test "strays show that only a series' own scans continue or retire its tracks" with scenarios {
  (masses, strays) = each(("10 10 10", 1), ("10 - 10", 2), ("10 11 - 12", 1), ("10 11 - - 11", 2))
  lines = masses.words().map(mass => if mass == "-" { "series=a\n" } else { "series=a {mass}:1\n" })
  text = lines.join(each("", "10:1 11:1\n", "series=A\n".repeat(5)))
  (_, some(packed)) = outcome_on(each(1, 4), "pack --tolerance 1 --max-absence 1 -o out", text)
    else panic("the run is a good one")
  expect label_in(outcome_on(1, "list", packed).0.stdout.lines()[0], "strays") == "{strays}"
}

test "scans are added after a run's own, and a series in both parts is listed once" with scenarios {
  first = "time=10 series=pos 195:4200 196:410\ntime=20 series=neg 193:80\n"
  rest = "series=pos time=30 500:70\ntime=40 series=pos 508:90\ntime=50 series=ms2\n"
  listed = """
    series=pos scans=3 peaks=4 strays=3 from=10 to=40
    series=neg scans=1 peaks=1 strays=1 from=20 to=20
    series=ms2 scans=1 peaks=0 strays=0 from=50 to=50
    scans=1 peaks=1 strays=1

    """
  with_packed_run(() => {
    write_file("first.txt", first)
    write_file("rest.txt", rest)
    expect run_command("pack first.txt -o run.pk --tolerance 10") == CommandResult {}
    expect run_command("pack rest.txt -o run.pk --append") == CommandResult {}
    expect run_command("pack --append -o run.pk", input: "7:0\n") == CommandResult {}
    stdout = first + rest.replace("series=pos time=30", "time=30 series=pos") + "7:0\n"
    expect run_command("unpack run.pk") == CommandResult { stdout }
    expect run_command("list run.pk") == CommandResult { stdout: listed }
  })
}

type Cut = Int where 0 <= it <= 300

test "however a text is cut up, appending its parts gives the run that packing it whole does" (
  cuts: [Cut; 3],
  tolerance: Early,
  max_absence: Early,
) with scenarios {
  set_time_limit(120s)
  lines = long_run().lines().map(line => "{line}\n")
  ends = cuts.sorted() + [lines.size]
  command = "pack --tolerance {tolerance} --max-absence {max_absence} -o"
  with_packed_run(() => {
    expect run_command("{command} whole.pk", input: long_run()) == CommandResult {}
    expect run_command("{command} run.pk", input: lines[..ends[0]].join("")) == CommandResult {}
    for i in 1..ends.size {
      more = lines[ends[i - 1]..ends[i]].join("")
      expect run_command("pack --append -o run.pk", input: more) == CommandResult {}
    }

    expect run_command("unpack run.pk") == CommandResult { stdout: long_run() }
    expect read_file_bytes("whole.pk") == packed_run()
  })
}

// Returns how appending the text to a file with these bytes ends, and what's then in the file.
fn appended(run: [u8], text: [u8], options: Str = "") -> (CommandResult, List<u8>) {
  on_machine(files: [("run.pk", run)], () => {
    (run_command("pack --append -o run.pk{options}", input: text), packed_run())
  })
}

test "a run in an older format can be added to, even with labels" with scenarios {
  (result, run) = appended(each(example_in_format_1, example_in_format_2), labeled_text)
  expect (result, some(run)) == outcome_on(1, "pack -o out", concat([example_text, labeled_text]))
}

test "appending no scans leaves the run as it is, but an empty line is a scan" with scenarios {
  run = each(example_in_format_1, example_in_format_2, example_packed)
  expect appended(run, "") == (CommandResult {}, copy run)
  expect outcome_on(1, "unpack", appended(run, "\n").1).0.stdout.bytes
    == concat([example_text, "\n"])
}

test "an append reads its text as a plain pack does" with scenarios {
  text = each("\u{feff}", "\u{feff} 1:02\t3:4 \r\n\r\n5:6")
  empty = outcome_on(1, "pack -o out", "").1 else panic("no scans make a good run")
  expect some(appended(empty, text).1) == outcome_on(1, "pack -o out", text).1
}

test "an append numbers a bad line in the new text, and adds none of that text" with scenarios {
  expect appended(example_packed, "1:1\n2:1 1:1\n")
    == (refusal(1, "line 2: peak 2 is lighter than the one before it"), copy example_packed)
}

test "an append refuses a damaged run as unpack does, even with nothing to add" with scenarios {
  whole = each(example_in_format_1, example_packed)
  run = each(
    harmed(whole, each(Harm.all), each(whole.size / 2, whole.size - 5)),
    [],
    copy example_text,
  )

  failed = CommandResult { exit_code: 1, stderr: outcome_on(1, "unpack", run).0.stderr }
  expect appended(run, each("", "7:7\n")) == (failed, run)
}

test "an append can't be given settings, even the run's own" with scenarios {
  option = " --{each("tolerance", "max-absence")} {each("3", "0", "x")}"
  (result, run) = appended(example_packed, "7:7\n", option)
  expect result.exit_code == 2 and result.stdout == "" and run == example_packed
}

test "an append needs a plain file that exists, and isn't its input" with scenarios {
  with_packed_run(() => {
    before = packed_run()
    for out in ["", " -o -", " -o missing.pk", " -o ."] {
      expect run_command("pack run.txt --append{out}")
        == refusal(2, "--append needs -o to name a plain file that exists")
    }

    expect run_command("pack run.pk --append -o run.pk")
      == refusal(2, "the output would replace the input")
    expect run_command("pack x --append -o run.pk") == refusal(2, "\"x\": no such file or folder")
    expect read_file_bytes("missing.pk") is none and packed_run() == before
  })
}

test "two appends at once are both kept, and a run can be unpacked during one" with scenarios {
  other = each("pack run.txt -o run.pk --append", "unpack run.pk")
  with_packed_run(() => {
    write_file("other.txt", "7:7\n")
    check_concurrent("pack other.txt -o run.pk --append", other)
  })
}

test "an append waits for a slow one that began first, and prints nothing" with scenarios {
  with_packed_run(() => {
    slow = start_slow_append()
    later = start_command("pack --append -o run.pk", piped_input: "8:8\n".bytes)
    expect later.wait_for_exit(30s) is none
    slow.type_text("7:7\n")
    slow.close_input()
    expect slow.wait_for_exit(1m) == 0 and later.wait_for_exit(1m) == 0 and later.stderr() == ""
    expect run_command("unpack run.pk") == CommandResult { stdout: "{run_text}7:7\n8:8\n" }
  })
}

test "an append doesn't undo a pack that comes meanwhile, which waits silently" with scenarios {
  with_packed_run(() => {
    slow = start_slow_append("7:7\n")
    plain = start_command("pack -o run.pk", piped_input: "8:8\n".bytes)
    expect plain.wait_for_exit(30s) is none
    slow.close_input()
    expect slow.wait_for_exit(1m) == 0 and plain.wait_for_exit(1m) == 0 and plain.stderr() == ""
    expect run_command("unpack run.pk") == CommandResult { stdout: "8:8\n" }
  })
}

test "an append doesn't undo what another program did to the run meanwhile" with scenarios {
  with_packed_run(() => {
    slow = start_slow_append("7:7\n")
    write_file("run.pk", example_packed)
    slow.close_input()
    expect slow.wait_for_exit(1m) == 2 and slow.stderr().contains("changed")
    expect packed_run() == example_packed
  })
}

test "a slow pack keeps no other command waiting" with scenarios {
  with_packed_run(() => {
    slow = start_command("pack -o run.pk")
    slow.type_text("7:7\n")
    expect slow.wait_for_exit(1s) is none
    expect run_command("pack -o run.pk{each("", " --append")}", input: "8:8\n") == CommandResult {}
    slow.close_input()
    expect slow.wait_for_exit(1m) == 0
    expect run_command("unpack run.pk") == CommandResult { stdout: "7:7\n" }
  })
}

test "a file is still replaced on a disk that has no locks" with scenarios {
  with_packed_run(() => {
    scenarios.main_host().edit_disk(disk => { disk.has_flock = false })
    expect run_command("pack -o run.pk", input: "8:8\n") == CommandResult {}
    expect run_command("unpack run.pk") == CommandResult { stdout: "8:8\n" }
  })
}

const mark = "\u{feff}"

test "a text that's only a byte-order mark has no scans" with scenarios {
  with_packed_run(() => {
    write_file("mark.txt", mark)
    write_file("old.pk", example_in_format_1)
    expect run_command("pack mark.txt -o none.pk") == CommandResult {}
    expect run_command("list none.pk") == CommandResult {}
    expect run_command("pack mark.txt --append -o old.pk") == CommandResult {}
    expect read_file_bytes("old.pk") == example_in_format_1
  })
}

table Spelling | written: Str      | tidy: Str {
  empty        | ""                | ""
  blank        | " \t"             | ""
  peaks        | "1:02 3:4 "       | "1:2 3:4"
  labeled      | "series=a time=7" | "time=7 series=a"
}

// Each way of giving `pack` the text that's in new.txt and on standard input. run.pk is empty.
fn with_each_way_to_pack(text: Str, check: fn(CommandResult)) {
  (core_count, options) = each((1, ""), (4, ""), (4, "new.txt"), (4, "--append"))
  on_machine(core_count, () => {
    expect run_command("pack -o run.pk") == CommandResult {}
    write_file("new.txt", text)
    check(run_command("pack {options} -o run.pk", input: text))
  })
}

test "a run has one scan for each line of its text, and only an unended line is warned of" (
  ended_lines: List<(Spelling, Bool)>,
) with scenarios {
  set_time_limit(120s)
  var text = "{each("", mark)}", stdout = ""
  for (line, has_cr) in ended_lines[..each(0, ended_lines.size)] {
    text += line.written + if has_cr { "\r\n" } else { "\n" }
    stdout += line.tidy + "\n"
  }

  rest = each(Spelling.all)
  text += rest.written
  if rest is not :empty { stdout += rest.tidy + "\n" }
  with_each_way_to_pack(text, result => {
    expect result == if rest is :empty { CommandResult {} } else { cut_warning(stdout.count("\n")) }
    expect run_command("unpack run.pk") == CommandResult { stdout }
  })
}

test "a last line with no ending is packed with a warning, by its number in the new text"
    with scenarios {
  with_packed_run(() => {
    write_file("first.txt", "time=1 195:4200\n")
    write_file("mark.txt", mark)
    write_file("cut.txt", "time=2 195:4300\ntime=3 195:5100 990581:86")
    expect run_command("pack first.txt -o run.pk") == CommandResult {}
    expect run_command("pack mark.txt --append -o run.pk") == CommandResult {}
    expect run_command("pack cut.txt --append -o run.pk") == cut_warning(2)
    expect run_command("pack --append -o run.pk", input: "{mark}\r\n") == CommandResult {}
    stdout = "time=1 195:4200\ntime=2 195:4300\ntime=3 195:5100 990581:86\n\n"
    expect run_command("unpack run.pk") == CommandResult { stdout }
    expect run_command("pack -o piped.pk", input: "195:4200\n\ntime=17") == cut_warning(3)
  })
}

test "a text that's cut anywhere but at a line's end gets one warning or one error" (at: u16)
    with scenarios {
  set_time_limit(120s)
  whole = long_run().replace("\n", each("\n", "\r\n"))
  text = whole.first_bytes(whole.size - at % whole.size)
  line = text.count("\n") + 1
  with_each_way_to_pack(text, result => {
    if text.ends_with("\n") {
      expect result == CommandResult {}
    } else if result.exit_code == 0 {
      expect result == cut_warning(line)
    } else {
      expect result.exit_code == 1 and result.stderr.lines().size == 1
      expect result.stderr.starts_with("peakpack: line {line}: ")
    }
  })
}

test "a pack that fails gives no warning" with scenarios {
  expect outcome_on(each(1, 4), "pack -o out", "1:1\n1:1\r")
    == (refusal(1, "line 2: peak 1 isn't two whole numbers, as in 195:4200"), none)
  expect outcome_on(each(1, 4), "pack -o missing/out", "1:1").0.stderr.lines().size == 1
}

test "a text that changes while its append waits is refused" with scenarios {
  (given, later) = each(
    ("time=2 195:42", "time=2 195:4200\ntime=3 195:5100\n"),
    ("time=2 195:", "time=2 195:4200\n"),
    ("", "time=2 195:4200\n"),
    ("time=2 195:4200\n", "time=2 195:4300\n"),
    ("time=2 195:4200\n", "time=2\n"),
  )

  with_packed_run(() => {
    write_file("rest.txt", given)
    slow = start_slow_append()
    waiting = start_command("pack rest.txt --append -o run.pk")
    expect waiting.wait_for_exit(1s) is none
    write_file("rest.txt", later)
    slow.close_input()
    expect slow.wait_for_exit(1m) == 0 and waiting.wait_for_exit(1m) == 2
    expect waiting.stderr() == "peakpack: \"rest.txt\": it has changed since it was read\n"
    expect run_command("unpack run.pk") == CommandResult { stdout: run_text }
  })
}

// Which text a `pack` stored, if new.txt was changed just before one of its file operations.
type Stored = earlier | later | neither

// This takes several reads.
fn padded_text() -> Text { "1:1{" ".repeat(3000)}\n".repeat(5) }

// Returns none if the command ended before that operation.
fn stored_if_changed(operation: Int, options: Str, later: Str) -> Stored? {
  on_machine<Stored?>(files: [("new.txt", padded_text()), ("run.pk", example_packed)], () => {
    wait(1s)  // The change has to get a later time.
    (result, some(_)) = sim.pause_at_file_operation(
      operation,
      1m,
      () => run_command("pack new.txt {options}"),
      _ => write_file("new.txt", later),
    ) else return none

    if result.exit_code != 0 {
      expect result == refusal(2, "\"new.txt\": it has changed since it was read")
      expect packed_run() == example_packed
      return :neither
    }

    kept = if options.contains("--append") { example_text } else { [] }
    text = run_command("unpack run.pk").stdout
    is_later = text.bytes == concat([kept, later.replace(" ", "")])
    expect is_later or text.bytes == concat([kept, padded_text().replace(" ", "")])
    if is_later { :later } else { :earlier }
  })
}

// Emptying the text shows how far a pack had got, since it can't store what it hadn't read by then.
test "whenever a text changes before its end is read, pack stores all of it or refuses it"
    with scenarios {
  set_time_limit(120s)
  (options, operation) = (each("-o run.pk", "-o run.pk --append"), each(1..=80))
  text = padded_text()
  expected = stored_if_changed(operation, options, "")
  if operation == 80 { expect expected is none }  // So no operation was left out.
  for later in [text + "2:2\n", text.replace("1:1", "2:2"), text.replace("1:1", "22:22"), "1:1\n"] {
    expect stored_if_changed(operation, options, later) == expected
  }
}

test "a plain pack isn't lost to an append" with scenarios {
  with_packed_run(() => {
    expect run_command("pack -o run.pk", input: "1:1\n") == CommandResult {}
    write_file("b.txt", "2:2\n")
    write_file("new.txt", "9:9\n")
    (append, plain) = ("pack b.txt --append -o run.pk", "pack new.txt -o run.pk")
    check_concurrent(append, plain, reads: ["unpack run.pk"], busy: ["changed"])
  })
}

test "an append and any command that replaces its run act as if one came first" with scenarios {
  set_time_limit(120s)
  (command, input) = each(
    ("pack", concat([run_text])),
    ("unpack", copy example_packed),
    ("list", copy example_packed),
  )

  (append, other) = ("pack b.txt --append -o run.pk", "{command} -o run.pk")
  on_machine(core_count: each(1, 2), () => {
    expect run_command("pack -o run.pk", input: "1:1\n") == CommandResult {}
    write_file("b.txt", "2:2\n")
    if each(true, false) {
      check_concurrent(append, other, busy: ["changed"], second_input: input)
    } else {
      check_concurrent(other, append, busy: ["changed"], first_input: input)
    }
  })
}

test "a text that changes while a plain pack waits for an append is refused" with scenarios {
  // The longer text is packed on several cores.
  text = each("1:1\n", "1:1{" ".repeat(300_000)}\n")
  on_machine(core_count: 2, () => {
    write_file("run.pk", example_packed)
    write_file("new.txt", text)
    slow = start_slow_append()
    waiting = start_command("pack new.txt -o run.pk")
    expect waiting.wait_for_exit(1s) is none
    write_file("new.txt", text + "2:2\n")
    slow.close_input()
    expect waiting.wait_for_exit(1m) == 2 and waiting.stderr().contains("changed")
    expect packed_run() == example_packed
  })
}

// What another command finds at run.pk, while one that replaces it is paused.
type Found = old_run | turn_taken | new_output

fn found_at_run() -> Found {
  if packed_run() != example_packed { return :new_output }
  empty_append = start_command("pack --append -o run.pk", piped_input: "".bytes)
  if empty_append.wait_for_exit(1s) == 0 { return :old_run }
  empty_append.signal(:kill)
  :turn_taken
}

// If the turn ended any sooner, an append could read the old run, and then put it back.
test "a command that replaces a run keeps its turn until the new file is in place" with scenarios {
  set_time_limit(120s)
  (command, input) = each(
    ("pack", concat([run_text])),
    ("pack --append", concat([run_text])),
    ("unpack", copy example_packed),
    ("list", copy example_packed),
  )

  on_machine(core_count: each(1, 2), () => {
    var stages = List<Found>()
    for operation in 1..1000 {
      write_file("run.pk", example_packed)
      (result, found) = sim.pause_at_file_operation(
        operation,
        1m,
        () => run_command("{command} -o run.pk", input: input),
        _ => found_at_run(),
      )

      expect result == CommandResult {}
      stages.push(found else break)
    }

    stages.dedup()
    expect stages == [:old_run, :turn_taken, :new_output]
  })
}
