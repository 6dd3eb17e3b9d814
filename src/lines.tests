// How `pack` reads its text: spelling, line endings, and a file that changes meanwhile.
import sim
import server/scenarios {
  CommandResult, read_file_bytes, run_command, start_command, wait, write_file,
}

const mark = "\u{feff}"

fn cut_warning(line: Int) -> CommandResult {
  CommandResult {
    stderr: "peakpack: warning: line {line} has no line ending, so it may be cut short\n",
  }
}

// Each way of giving `pack` the text that's in new.txt and on standard input. run.pk is empty.
fn with_each_way_to_pack(text: Str, check: fn(CommandResult)) {
  (core_count, options) = each((1, ""), (4, ""), (4, "new.txt"), (4, "--append"))
  on_machine(core_count, () => {
    expect run_command("pack -o run.pk") == CommandResult {}
    write_file("new.txt", text)
    check(run_command("pack {options} -o run.pk", input: text))
  })
}

test "spacing and line endings come back in the standard form" with scenarios {
  (given, expected, result) = each(
    ("", "", CommandResult {}),
    ("\n", "\n", CommandResult {}),
    (" 1:02\t3:4 \r\n\r\n5:6", "1:2 3:4\n\n5:6\n", cut_warning(3)),
  )

  with_packed_run(() => {
    expect run_command("pack - -o new.pk", input: given) == result
    expect run_command("unpack new.pk") == CommandResult { stdout: expected }
  })
}

test "a text that's only a byte-order mark has no scans" with scenarios {
  with_packed_run(() => {
    write_file("mark.txt", mark)
    write_file("old.pk", example_in_format_1)
    expect run_command("pack mark.txt -o none.pk") == CommandResult {}
    expect run_command("list none.pk") == CommandResult {}
    expect run_command("pack mark.txt --append -o old.pk") == CommandResult {}
    expect read_file_bytes("old.pk") == example_in_format_1
  })
}

table Spelling | written: Str      | tidy: Str {
  empty        | ""                | ""
  blank        | " \t"             | ""
  peaks        | "1:02 3:4 "       | "1:2 3:4"
  labeled      | "series=a time=7" | "time=7 series=a"
}

test "a run has one scan for each line of its text, and only an unended line is warned of" (
  ended_lines: List<(Spelling, Bool)>,
) with scenarios {
  set_time_limit(120s)
  var text = "{each("", mark)}", stdout = ""
  for (line, has_cr) in ended_lines[..each(0, ended_lines.size)] {
    text += line.written + if has_cr { "\r\n" } else { "\n" }
    stdout += line.tidy + "\n"
  }

  rest = each(Spelling.all)
  text += rest.written
  if rest is not :empty { stdout += rest.tidy + "\n" }
  with_each_way_to_pack(text, result => {
    expect result == if rest is :empty { CommandResult {} } else { cut_warning(stdout.count("\n")) }
    expect run_command("unpack run.pk") == CommandResult { stdout }
  })
}

test "a last line with no ending is packed with a warning, by its number in the new text"
    with scenarios {
  with_packed_run(() => {
    write_file("first.txt", "time=1 195:4200\n")
    write_file("mark.txt", mark)
    write_file("cut.txt", "time=2 195:4300\ntime=3 195:5100 990581:86")
    expect run_command("pack first.txt -o run.pk") == CommandResult {}
    expect run_command("pack mark.txt --append -o run.pk") == CommandResult {}
    expect run_command("pack cut.txt --append -o run.pk") == cut_warning(2)
    expect run_command("pack --append -o run.pk", input: "{mark}\r\n") == CommandResult {}
    stdout = "time=1 195:4200\ntime=2 195:4300\ntime=3 195:5100 990581:86\n\n"
    expect run_command("unpack run.pk") == CommandResult { stdout }
    expect run_command("pack -o piped.pk", input: "195:4200\n\ntime=17") == cut_warning(3)
  })
}

test "a text that's cut anywhere but at a line's end gets one warning or one error" (at: u16)
    with scenarios {
  set_time_limit(120s)
  whole = long_run().replace("\n", each("\n", "\r\n"))
  text = whole.first_bytes(whole.size - at % whole.size)
  line = text.count("\n") + 1
  with_each_way_to_pack(text, result => {
    if text.ends_with("\n") {
      expect result == CommandResult {}
    } else if result.exit_code == 0 {
      expect result == cut_warning(line)
    } else {
      expect result.exit_code == 1 and result.stderr.lines().size == 1
      expect result.stderr.starts_with("peakpack: line {line}: ")
    }
  })
}

test "a pack that fails gives no warning" with scenarios {
  expect outcome_on(each(1, 4), "pack -o out", "1:1\n1:1\r")
    == (refusal(1, "line 2: peak 1 isn't two whole numbers, as in 195:4200"), none)
  expect outcome_on(each(1, 4), "pack -o missing/out", "1:1").0.stderr.lines().size == 1
}

// Which text a `pack` stored, if new.txt was changed just before one of its file operations.
type Stored = earlier | later | neither

// This takes several reads.
fn padded_text() -> Text { "1:1{" ".repeat(3000)}\n".repeat(5) }

// Returns none if the command ended before that operation.
fn stored_if_changed(operation: Int, options: Str, later: Str) -> Stored? {
  on_machine<Stored?>(files: [("new.txt", padded_text()), ("run.pk", example_packed)], () => {
    wait(1s)  // The change has to get a later time.
    (result, some(_)) = sim.pause_at_file_operation(
      operation,
      1m,
      () => run_command("pack new.txt {options}"),
      _ => write_file("new.txt", later),
    ) else return none

    if result.exit_code != 0 {
      expect result == refusal(2, "\"new.txt\": it has changed since it was read")
      expect packed_run() == example_packed
      return :neither
    }

    kept = if options.contains("--append") { example_text } else { [] }
    text = run_command("unpack run.pk").stdout
    is_later = text.bytes == concat([kept, later.replace(" ", "")])
    expect is_later or text.bytes == concat([kept, padded_text().replace(" ", "")])
    if is_later { :later } else { :earlier }
  })
}

// Emptying the text shows how far a pack had got, since it can't store what it hadn't read by then.
test "whenever a text changes before its end is read, pack stores all of it or refuses it"
    with scenarios {
  set_time_limit(120s)
  (options, operation) = (each("-o run.pk", "-o run.pk --append"), each(1..=80))
  text = padded_text()
  expected = stored_if_changed(operation, options, "")
  if operation == 80 { expect expected is none }  // So no operation was left out.
  for later in [text + "2:2\n", text.replace("1:1", "2:2"), text.replace("1:1", "22:22"), "1:1\n"] {
    expect stored_if_changed(operation, options, later) == expected
  }
}

test "a text that changes while its append waits is refused" with scenarios {
  (given, later) = each(
    ("time=2 195:42", "time=2 195:4200\ntime=3 195:5100\n"),
    ("time=2 195:", "time=2 195:4200\n"),
    ("", "time=2 195:4200\n"),
    ("time=2 195:4200\n", "time=2 195:4300\n"),
    ("time=2 195:4200\n", "time=2\n"),
  )

  with_packed_run(() => {
    write_file("rest.txt", given)
    slow = start_slow_append()
    waiting = start_command("pack rest.txt --append -o run.pk")
    expect waiting.wait_for_exit(1s) is none
    write_file("rest.txt", later)
    slow.close_input()
    expect slow.wait_for_exit(1m) == 0 and waiting.wait_for_exit(1m) == 2
    expect waiting.stderr() == "peakpack: \"rest.txt\": it has changed since it was read\n"
    expect run_command("unpack run.pk") == CommandResult { stdout: run_text }
  })
}

test "a text that changes while a plain pack waits for an append is refused" with scenarios {
  // The longer text is packed on several cores.
  text = each("1:1\n", "1:1{" ".repeat(300_000)}\n")
  on_machine(core_count: 2, () => {
    write_file("run.pk", example_packed)
    write_file("new.txt", text)
    slow = start_slow_append()
    waiting = start_command("pack new.txt -o run.pk")
    expect waiting.wait_for_exit(1s) is none
    write_file("new.txt", text + "2:2\n")
    slow.close_input()
    expect waiting.wait_for_exit(1m) == 2 and waiting.stderr().contains("changed")
    expect packed_run() == example_packed
  })
}
