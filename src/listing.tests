// What `list` prints.
import server/scenarios { CommandResult, read_file, run_command }
import ./main {
  Harm, example_in_format_1, example_in_format_2, example_packed, harmed, label_in, long_run_packed,
  on_labeled_run, outcome_on, refusal, with_packed_run,
}

test "each series is listed, in order of first appearance" with scenarios {
  stdout = """
    series=pos scans=4 peaks=7 strays=2 from=1000 to=2500
    series=neg scans=5 peaks=3 strays=2 from=900 to=1900
    scans=2 peaks=1 strays=1 from=0 to=0
    series=Pos scans=1 peaks=1 strays=1

    """
  expect on_labeled_run("list") == CommandResult { stdout }
}

test "list takes its input and output as unpack does, and prints nothing for no scans"
    with scenarios {
  with_packed_run(() => {
    expect run_command("list run.pk -o list.txt") == CommandResult {}
    expect read_file("list.txt") == "scans=3 peaks=6 strays=6\n"
    expect run_command("list run.pk -o run.pk") == refusal(2, "the output would replace the input")
    expect run_command("pack -o empty.pk", input: "") == CommandResult {}
    expect run_command("list empty.pk") == CommandResult {}
  })
}

test "older runs are listed as they would be if packed today" with scenarios {
  listed = outcome_on(1, "list", example_packed).0
  expect listed.stdout.starts_with("scans=120 peaks=3122 strays=")
  expect outcome_on(1, "list", each(example_in_format_1, example_in_format_2)).0 == listed
}

test "a damaged run isn't listed, and fails as in unpack" (at: u16) with scenarios {
  set_time_limit(120s)
  run = long_run_packed()
  bytes = harmed(run, each(Harm.all), at % run.size)
  failed = CommandResult { exit_code: 1, stderr: outcome_on(1, "unpack", bytes).0.stderr }
  expect outcome_on(1, each("list", "list -o out"), bytes) == (failed, none)
}

// With these options each track can miss one scan, and be continued by a peak that's 1 away.
test "strays show that only a series' own scans continue or retire its tracks" with scenarios {
  (masses, strays) = each(("10 10 10", 1), ("10 - 10", 2), ("10 11 - 12", 1), ("10 11 - - 11", 2))
  lines = masses.words().map(mass => if mass == "-" { "series=a\n" } else { "series=a {mass}:1\n" })
  text = lines.join(each("", "10:1 11:1\n", "series=A\n".repeat(5)))
  (_, some(packed)) = outcome_on(each(1, 4), "pack --tolerance 1 --max-absence 1 -o out", text)
    else panic("the run is a good one")
  expect label_in(outcome_on(1, "list", packed).0.stdout.lines()[0], "strays") == "{strays}"
}
