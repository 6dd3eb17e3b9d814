// Which scans `unpack` gives, with each of its options.
import server/scenarios { CommandResult }
import ./main {
  Early, example_in_format_1, example_in_format_2, example_packed, harmed, label_in, long_run,
  long_run_packed, on_labeled_run, outcome_on,
}

test "scans are chosen by series and time" with scenarios {
  (options, stdout) = each(
    (
      "--series neg --from 1250 --to 1750",
      "time=1250 series=neg 195:90\ntime=1750 series=neg 193:80\n",
    ),
    (
      "--to 1000",
      "time=1000 series=pos 195:4200 300:50\ntime=0 195:7\ntime=900 series=neg 193:70\n",
    ),
    ("--from 00 --to 0", "time=0 195:7\n"),
    ("--series Pos", "series=Pos 195:11\n"),
    ("--series Pos --from 0", ""),
    ("--series ms2", ""),
    ("--series -ve", ""),
  )

  expect on_labeled_run("unpack {options}") == CommandResult { stdout }
}

test "choosing gives just the matching lines of the whole run" (
  series: u8?,
  from: Early?,
  span: Early?,
) with scenarios {
  set_time_limit(120s)
  var command = "unpack", lines = long_run().lines().map(line => "{line}\n")
  if series is some(number) {
    command += " --series s{number % 13}"
    lines.retain(line => label_in(line, "series") == "s{number % 13}")
  }

  if from is some(low) {
    command += " --from {low}"
    lines.retain(line => label_in(line, "time")?.to_int() is some(time) and time >= low)
  }

  if span.map(more => more + (from else 0)) is some(high) {
    command += " --to {high}"
    lines.retain(line => label_in(line, "time")?.to_int() is some(time) and time <= high)
  }

  packed = long_run_packed()
  for core_count in [1, 4] {
    expect outcome_on(core_count, command, packed).0 == CommandResult { stdout: lines.join("") }
  }
}

test "an older run has no scan with a series or a time" with scenarios {
  packed = each(example_in_format_1, example_in_format_2)
  options = each("--series pos", "--from 0", "--to 9")
  expect outcome_on(each(1, 4), "unpack {options}", packed).0 == CommandResult {}
}

test "a choice that makes no sense is refused" with scenarios {
  options = each(
    "--from 2000 --to 1999",
    "--series={each("", "a/b", "é", "x".repeat(33))}",
    "--{each("from", "to")}={each("", "x", "-1", "+1", "1.5", "9223372036854775808")}",
  )

  (result, _) = outcome_on(1, "unpack {options}", example_packed)
  expect result.exit_code == 2 and result.stdout == ""
}

test "damage outside the chosen scans is still refused" with scenarios {
  run = long_run_packed()
  bytes = harmed(run, :flipped_bit, run.size / 2)
  whole = outcome_on(1, "unpack", bytes).0
  chosen = long_run().lines().filter(line => line.contains("series=s0 ")).join("\n") + "\n"
  expect whole.exit_code == 1
  expect outcome_on(each(1, 4), "unpack --series s0", bytes).0
    == CommandResult { ..whole, stdout: chosen }
}
