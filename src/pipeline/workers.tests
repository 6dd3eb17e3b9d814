// Several cores give the same bytes and failures as one.

import server/scenarios { CommandResult }

test "several cores pack the same bytes as one, and unpack them" with scenarios {
  core_count = each(2, 4)
  packed = long_run_packed()
  expect outcome_on(core_count, "pack -o out", long_run()) == (CommandResult {}, packed)
  expect outcome_on(core_count, "unpack", packed).0 == CommandResult { stdout: long_run() }
}

test "several cores report the first bad line" with scenarios {
  text = long_run() + "2:1 1:1\n" + long_run() + "x\n"
  expect outcome_on(4, "pack -o out", text)
    == (refusal(1, "line 301: peak 2 is lighter than the one before it"), none)
}

test "a bad first line gives no output" with scenarios {
  expect outcome_on(each(1, 4), "pack", "2:1 1:1\n").0
    == refusal(1, "line 1: peak 2 is lighter than the one before it")
}

test "several cores stop at damage just where one does" with scenarios {
  run = long_run_packed()
  bytes = harmed(run, each(Harm.all), each(20, run.size / 3, run.size / 2, run.size - 2))
  (result, _) = outcome_on(4, "unpack", bytes)
  expect result.exit_code == 1 and long_run().starts_with(result.stdout)
  expect result == outcome_on(1, "unpack", bytes).0
  expect outcome_on(4, "unpack -o out", bytes).1 is none
}

test "several cores stop at a flipped bit just where one does, even in the settings or masses" (
  at: u16,
  bit: u8,
) with scenarios {
  var bytes = long_run_packed()
  bytes[at % bytes.size] ^= u8(1) << (bit % 8)
  (result, _) = outcome_on(4, "unpack", bytes)
  expect result.exit_code == 1 and long_run().starts_with(result.stdout)
  expect result == outcome_on(1, "unpack", bytes).0
}
