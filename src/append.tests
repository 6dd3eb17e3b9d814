// What `pack --append` adds, and what it refuses. src/output.tests has the tests of its turns.

import server/scenarios { CommandResult, read_file_bytes, run_command, write_file }

// Returns how appending the text to a file with these bytes ends, and what's then in the file.
fn appended(run: [u8], text: [u8], options: Str = "") -> (CommandResult, List<u8>) {
  on_machine(files: [("run.pk", run)], () => {
    (run_command("pack --append -o run.pk{options}", input: text), packed_run())
  })
}

test "scans are added after a run's own, and a series in both parts is listed once" with scenarios {
  first = "time=10 series=pos 195:4200 196:410\ntime=20 series=neg 193:80\n"
  rest = "series=pos time=30 500:70\ntime=40 series=pos 508:90\ntime=50 series=ms2\n"
  listed = """
    series=pos scans=3 peaks=4 strays=3 from=10 to=40
    series=neg scans=1 peaks=1 strays=1 from=20 to=20
    series=ms2 scans=1 peaks=0 strays=0 from=50 to=50
    scans=1 peaks=1 strays=1

    """
  with_packed_run(() => {
    write_file("first.txt", first)
    write_file("rest.txt", rest)
    expect run_command("pack first.txt -o run.pk --tolerance 10") == CommandResult {}
    expect run_command("pack rest.txt -o run.pk --append") == CommandResult {}
    expect run_command("pack --append -o run.pk", input: "7:0\n") == CommandResult {}
    stdout = first + rest.replace("series=pos time=30", "time=30 series=pos") + "7:0\n"
    expect run_command("unpack run.pk") == CommandResult { stdout }
    expect run_command("list run.pk") == CommandResult { stdout: listed }
  })
}

type Cut = Int where 0 <= it <= 300

test "however a text is cut up, appending its parts gives the run that packing it whole does" (
  cuts: [Cut; 3],
  tolerance: Early,
  max_absence: Early,
) with scenarios {
  set_time_limit(120s)
  lines = long_run().lines().map(line => "{line}\n")
  ends = cuts.sorted() + [lines.size]
  command = "pack --tolerance {tolerance} --max-absence {max_absence} -o"
  with_packed_run(() => {
    expect run_command("{command} whole.pk", input: long_run()) == CommandResult {}
    expect run_command("{command} run.pk", input: lines[..ends[0]].join("")) == CommandResult {}
    for i in 1..ends.size {
      more = lines[ends[i - 1]..ends[i]].join("")
      expect run_command("pack --append -o run.pk", input: more) == CommandResult {}
    }

    expect run_command("unpack run.pk") == CommandResult { stdout: long_run() }
    expect read_file_bytes("whole.pk") == packed_run()
  })
}

test "a run in an older format can be added to, even with labels" with scenarios {
  (result, run) = appended(each(example_in_format_1, example_in_format_2), labeled_text)
  expect (result, some(run)) == outcome_on(1, "pack -o out", concat([example_text, labeled_text]))
}

test "appending no scans leaves the run as it is, but an empty line is a scan" with scenarios {
  run = each(example_in_format_1, example_in_format_2, example_packed)
  expect appended(run, "") == (CommandResult {}, copy run)
  expect outcome_on(1, "unpack", appended(run, "\n").1).0.stdout.bytes
    == concat([example_text, "\n"])
}

test "an append reads its text as a plain pack does" with scenarios {
  text = each("\u{feff}", "\u{feff} 1:02\t3:4 \r\n\r\n5:6")
  empty = outcome_on(1, "pack -o out", "").1 else panic("no scans make a good run")
  expect some(appended(empty, text).1) == outcome_on(1, "pack -o out", text).1
}

test "an append numbers a bad line in the new text, and adds none of that text" with scenarios {
  expect appended(example_packed, "1:1\n2:1 1:1\n")
    == (refusal(1, "line 2: peak 2 is lighter than the one before it"), copy example_packed)
}

test "an append refuses a damaged run as unpack does, even with nothing to add" with scenarios {
  whole = each(example_in_format_1, example_packed)
  run = each(
    harmed(whole, each(Harm.all), each(whole.size / 2, whole.size - 5)),
    [],
    copy example_text,
  )

  failed = CommandResult { exit_code: 1, stderr: outcome_on(1, "unpack", run).0.stderr }
  expect appended(run, each("", "7:7\n")) == (failed, run)
}

test "an append can't be given settings, even the run's own" with scenarios {
  option = " --{each("tolerance", "max-absence")} {each("3", "0", "x")}"
  (result, run) = appended(example_packed, "7:7\n", option)
  expect result.exit_code == 2 and result.stdout == "" and run == example_packed
}

test "an append needs a plain file that exists, and isn't its input" with scenarios {
  with_packed_run(() => {
    before = packed_run()
    for out in ["", " -o -", " -o missing.pk", " -o ."] {
      expect run_command("pack run.txt --append{out}")
        == refusal(2, "--append needs -o to name a plain file that exists")
    }

    expect run_command("pack run.pk --append -o run.pk")
      == refusal(2, "the output would replace the input")
    expect run_command("pack x --append -o run.pk") == refusal(2, "\"x\": no such file or folder")
    expect read_file_bytes("missing.pk") is none and packed_run() == before
  })
}
