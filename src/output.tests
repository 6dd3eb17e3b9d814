// How an output is saved: whole or not at all, and in turn with other commands.
import sim
import server/scenarios {
  CommandResult, check_all_or_nothing, check_concurrent, read_file, run_command, start_command,
  write_file,
}

test "whatever fails, the output is the old file or the new one" with scenarios {
  command = each(
    "pack other.txt -o run.pk",
    "pack other.txt -o run.pk --append",
    "unpack run.pk -o other.txt",
    "list run.pk -o other.txt",
  )
  with_packed_run(() => {
    write_file("other.txt", "7:7\n")
    check_all_or_nothing(command)
  })
}

test "whatever fails on several cores, the output is the old file or the new one" with scenarios {
  set_time_limit(120s)
  packed = long_run_packed()
  (command, input) = each(("pack -o out", concat([run_text])), ("unpack -o out", packed))
  on_machine(core_count: 2, files: [("out", "old")], () => { check_all_or_nothing(command, input) })
}

test "a bad line is reported, and leaves the old output alone" with scenarios {
  with_packed_run(() => {
    before = packed_run()
    expect run_command("pack -o run.pk", input: "1:1\n2:1 1:1\n")
      == refusal(1, "line 2: peak 2 is lighter than the one before it")
    expect packed_run() == before
  })
}

test "a run that's cut short gives its whole scans, but replaces no file" with scenarios {
  with_packed_run(() => {
    bytes = packed_run()
    write_file("cut.pk", bytes[..bytes.size - 6])
    failed = refusal(1, "the run is cut short after 2 scans")
    expect run_command("unpack cut.pk") == CommandResult { ..failed, stdout: "100:50 200:7000\n\n" }
    expect run_command("unpack cut.pk -o run.txt") == failed
    expect read_file("run.txt") == run_text
  })
}

test "a run can be unpacked while it's being replaced" with scenarios {
  with_packed_run(() => {
    write_file("other.txt", "7:7\n")
    check_concurrent("pack other.txt -o run.pk", "unpack run.pk")
  })
}

test "two appends at once are both kept, and a run can be unpacked during one" with scenarios {
  other = each("pack run.txt -o run.pk --append", "unpack run.pk")
  with_packed_run(() => {
    write_file("other.txt", "7:7\n")
    check_concurrent("pack other.txt -o run.pk --append", other)
  })
}

test "an append waits for a slow one that began first, and prints nothing" with scenarios {
  with_packed_run(() => {
    slow = start_slow_append()
    later = start_command("pack --append -o run.pk", piped_input: "8:8\n".bytes)
    expect later.wait_for_exit(30s) is none
    slow.type_text("7:7\n")
    slow.close_input()
    expect slow.wait_for_exit(1m) == 0 and later.wait_for_exit(1m) == 0 and later.stderr() == ""
    expect run_command("unpack run.pk") == CommandResult { stdout: "{run_text}7:7\n8:8\n" }
  })
}

test "an append doesn't undo a pack that comes meanwhile, which waits silently" with scenarios {
  with_packed_run(() => {
    slow = start_slow_append("7:7\n")
    plain = start_command("pack -o run.pk", piped_input: "8:8\n".bytes)
    expect plain.wait_for_exit(30s) is none
    slow.close_input()
    expect slow.wait_for_exit(1m) == 0 and plain.wait_for_exit(1m) == 0 and plain.stderr() == ""
    expect run_command("unpack run.pk") == CommandResult { stdout: "8:8\n" }
  })
}

test "a plain pack isn't lost to an append" with scenarios {
  with_packed_run(() => {
    expect run_command("pack -o run.pk", input: "1:1\n") == CommandResult {}
    write_file("b.txt", "2:2\n")
    write_file("new.txt", "9:9\n")
    (append, plain) = ("pack b.txt --append -o run.pk", "pack new.txt -o run.pk")
    check_concurrent(append, plain, reads: ["unpack run.pk"], busy: ["changed"])
  })
}

test "an append and any command that replaces its run act as if one came first" with scenarios {
  set_time_limit(120s)
  (command, input) = each(
    ("pack", concat([run_text])),
    ("unpack", copy example_packed),
    ("list", copy example_packed),
  )

  (append, other) = ("pack b.txt --append -o run.pk", "{command} -o run.pk")
  on_machine(core_count: each(1, 2), () => {
    expect run_command("pack -o run.pk", input: "1:1\n") == CommandResult {}
    write_file("b.txt", "2:2\n")
    if each(true, false) {
      check_concurrent(append, other, busy: ["changed"], second_input: input)
    } else {
      check_concurrent(other, append, busy: ["changed"], first_input: input)
    }
  })
}

// What another command finds at run.pk, while one that replaces it is paused.
type Found = old_run | turn_taken | new_output

fn found_at_run() -> Found {
  if packed_run() != example_packed { return :new_output }
  empty_append = start_command("pack --append -o run.pk", piped_input: "".bytes)
  if empty_append.wait_for_exit(1s) == 0 { return :old_run }
  empty_append.signal(:kill)
  :turn_taken
}

// If the turn ended any sooner, an append could read the old run, and then put it back.
test "a command that replaces a run keeps its turn until the new file is in place" with scenarios {
  set_time_limit(120s)
  (command, input) = each(
    ("pack", concat([run_text])),
    ("pack --append", concat([run_text])),
    ("unpack", copy example_packed),
    ("list", copy example_packed),
  )

  on_machine(core_count: each(1, 2), () => {
    var stages = List<Found>()
    for operation in 1..1000 {
      write_file("run.pk", example_packed)
      (result, found) = sim.pause_at_file_operation(
        operation,
        1m,
        () => run_command("{command} -o run.pk", input: input),
        _ => found_at_run(),
      )

      expect result == CommandResult {}
      stages.push(found else break)
    }

    stages.dedup()
    expect stages == [:old_run, :turn_taken, :new_output]
  })
}

test "an append doesn't undo what another program did to the run meanwhile" with scenarios {
  with_packed_run(() => {
    slow = start_slow_append("7:7\n")
    write_file("run.pk", example_packed)
    slow.close_input()
    expect slow.wait_for_exit(1m) == 2 and slow.stderr().contains("changed")
    expect packed_run() == example_packed
  })
}

test "a slow pack keeps no other command waiting" with scenarios {
  with_packed_run(() => {
    slow = start_command("pack -o run.pk")
    slow.type_text("7:7\n")
    expect slow.wait_for_exit(1s) is none
    expect run_command("pack -o run.pk{each("", " --append")}", input: "8:8\n") == CommandResult {}
    slow.close_input()
    expect slow.wait_for_exit(1m) == 0
    expect run_command("unpack run.pk") == CommandResult { stdout: "7:7\n" }
  })
}

test "a file is still replaced on a disk that has no locks" with scenarios {
  with_packed_run(() => {
    scenarios.main_host().edit_disk(disk => { disk.has_flock = false })
    expect run_command("pack -o run.pk", input: "8:8\n") == CommandResult {}
    expect run_command("unpack run.pk") == CommandResult { stdout: "8:8\n" }
  })
}
