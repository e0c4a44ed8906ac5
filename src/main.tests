// These tests run the real main on a simulated machine.
import server/scenarios { CommandResult, run_command }

const burst: Str = embed "../examples/burst.txt"
const burst_output: Str = embed "../examples/burst.out"
const chain: Str = embed "../examples/chain.txt"
const chain_output: Str = embed "../examples/chain.out"
const witness: Str = embed "../examples/witness.txt"
const witness_output: Str = embed "../examples/witness.out"
const too_many: Str = embed "../examples/too-many.txt"
const too_many_output: Str = embed "../examples/too-many.out"

const pair = "limit 0\nA starts with 1\nB starts with 2\n"

fn with_tool(scene: fn()) {
  scenarios.run(main, autostart: false, files: [("burst.txt", burst)], scene)
}

// The last paragraph of what a schedule prints.
fn conclusion(schedule: Str) -> Text {
  outcome = run_command("", input: schedule)
  expect outcome.exit_code == 0 and outcome.stderr == ""
  outcome.stdout.split_text("\n\n").last() else panic("a split has at least one part")
}

test "the schedule comes from a file or from standard input" with scenarios {
  with_tool(() => {
    expect run_command("burst.txt") == CommandResult { stdout: burst_output }
    expect run_command("", input: burst) == CommandResult { stdout: burst_output }
    expect run_command("-", input: burst) == CommandResult { stdout: burst_output }
  })
}

test "the other examples print their tables" with scenarios {
  with_tool(() => {
    expect run_command("", input: chain) == CommandResult { stdout: chain_output }
    expect run_command("", input: witness) == CommandResult { stdout: witness_output }
    expect run_command("", input: too_many) == CommandResult { stdout: too_many_output }
  })
}

test "the other examples end as their comments say" with scenarios {
  with_tool(() => {
    expect conclusion(chain).contains("decides 1 in round 4 (limit 3 + 1 - waste 0)")
    expect conclusion(witness).contains("decides 1 in round 3 (limit 3 + 1 - waste 1)")
    expect conclusion(too_many)
      == "With 2 crashes, the limit of 1 is broken, and agreement isn't promised.\n"
        + "The survivors decide different values.\n"
  })
}

test "a crash after the decision doesn't count against the limit" with scenarios {
  with_tool(() => {
    expect conclusion(pair + "A crashes in round 2 reaching B")
      .starts_with("The run ends before A's crash in round 2.\nEvery survivor decides 1 in round 1")
  })
}

test "past the limit, the report says what became of the survivors" with scenarios {
  with_tool(() => {
    one_crash = pair + "A crashes in round 1 reaching nobody\n"
    expect conclusion(one_crash).ends_with("The survivors happen to agree on 2 in round 1.\n")
    expect conclusion(one_crash + "B crashes in round 1 reaching A").ends_with("Nobody survives.\n")

    staggered = """
      limit 1
      A starts with 1
      B starts with 2
      C starts with 3
      D starts with 4
      C crashes in round 1 reaching A
      D crashes in round 1 reaching A
      """
    expect conclusion(staggered).ends_with("The survivors decide 1, but in different rounds.\n")
  })
}

test "bad input gets a message and an exit code" with scenarios {
  with_tool(() => {
    expect run_command("", input: pair + "limit 1")
      == CommandResult { exit_code: 1, stderr: "same-round: line 4: the limit is given twice\n" }

    scenarios.write_file("binary", [u8(0xff)])
    expect run_command("binary")
      == CommandResult { exit_code: 1, stderr: "same-round: the schedule isn't UTF-8\n" }
    expect run_command("x")
      == CommandResult { exit_code: 2, stderr: "same-round: \"x\": no such file or folder\n" }
    expect run_command("--wrong").exit_code == 2
  })
}
