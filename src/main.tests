// These tests run the real main on a simulated machine. They're about its input, options and exit
// codes. What it says of a schedule is tested in report.tests and inquiry.tests.
import random
import server/scenarios { CommandResult, run_command }
import ./samples { random_schedule, sentences }

const burst: Str = embed "../examples/burst.txt"
const burst_output: Str = embed "../examples/burst.out"
const chain: Str = embed "../examples/chain.txt"
const chain_output: Str = embed "../examples/chain.out"
const witness: Str = embed "../examples/witness.txt"
const witness_output: Str = embed "../examples/witness.out"
const too_many: Str = embed "../examples/too-many.txt"
const too_many_output: Str = embed "../examples/too-many.out"
const trio: Str = embed "../examples/trio.txt"
const trio_depth: Str = embed "../examples/trio.depth"
const trio_why: Str = embed "../examples/trio.why"

const pair = "limit 0\nA starts with 1\nB starts with 2\n"
const two_nodes = "limit 1\nAda starts with 7\nBob starts with 5\n"

const five_nodes =
  "limit 3\nAda starts with 7\nBob starts with 5\nCy starts with 1\nDee starts with 3\n"
    + "Eve starts with 9\n"

fn with_tool(scene: fn()) {
  scenarios.run(main, autostart: false, files: [("burst.txt", burst)], scene)
}

// The last paragraph of what a schedule prints.
fn conclusion(schedule: Str) -> Text {
  outcome = run_command("", input: schedule)
  expect outcome.exit_code == 0 and outcome.stderr == ""
  outcome.stdout.split_text("\n\n").last() else panic("a split has at least one part")
}

fn refused(reason: Str) -> CommandResult {
  CommandResult { exit_code: 2, stderr: "same-round: {reason}\n" }
}

// Reading the schedule.

test "the schedule comes from a file or from standard input" with scenarios {
  with_tool(() => {
    expect run_command("burst.txt") == CommandResult { stdout: burst_output }
    expect run_command("", input: burst) == CommandResult { stdout: burst_output }
    expect run_command("-", input: burst) == CommandResult { stdout: burst_output }
  })
}

test "any schedule gets just its report and exit code 0, even past the limit" (seed: u64)
    with scenarios {
  var rng = random.new(seed)
  schedule = random_schedule(edit rng)
  input = sentences(edit rng, schedule).join("\n")
  stdout = report.describe(schedule, cluster.run(schedule))
  with_tool(() => {
    expect run_command("", input: input) == CommandResult { stdout }
  })
}

test "a schedule's lines may have any order, line ends, spaces and spellings" with scenarios {
  schedule = "# any order\rada crashes in round 1 reaching Go\u{308}del,\r\n"
    + "Gödel starts with 4\u{2028}ada\u{a0}starts with 2\nAda,starts with 6\nlimit 1"
  expected = """
    3 nodes, and a limit of 1 crash.

    Start
      node   value  knows crashed  was told of  waste  deadline  decision
      Gödel  4      -              -            0      2         -
      ada    2      -              -            0      2         -
      Ada    6      -              -            0      2         -

    Round 1
      ada crashes, reaching Gödel.
      node   value  knows crashed  was told of  waste  deadline  decision
      Gödel  2      -              -            0      2         -
      Ada    4      ada            -            0      2         -
      Discovered by at least one survivor: 1 crash in 1 round.

    Round 2
      node   value  knows crashed  was told of  waste  deadline  decision
      Gödel  2      ada            ada          0      2         ada's 2 in round 2
      Ada    2      ada            ada          0      2         ada's 2 in round 2
      Discovered by at least one survivor: 1 crash in 2 rounds.

    Every survivor decides ada's 2 in round 2 (limit 1 + 1 - waste 0).
    It is now common knowledge that some node started with 2:
    every survivor knows it, knows that every survivor knows it, and so on without end.

    """
  with_tool(() => {
    expect run_command("-", input: schedule) == CommandResult { stdout: expected }
  })
}

test "a byte order mark, and invisible characters in a comment or a name, change no answer"
    with scenarios {
  pasted = """
    \u{feff}limit 2
    Ada starts with 3 # pasted\u{200b}
    Bob starts with 3
    Cy starts with 5
    Dee starts with 3
    Ada crashes in round 1 reaching Cy\u{200b}
    Dee crashes in round 1 reaching nobody
    """
  typed = pasted.replace("\u{feff}", "").replace("\u{200b}", "")
  option = each("", "--depth")
  with_tool(() => {
    stdout = run_command(option, input: typed).stdout
    expect run_command(option, input: pasted) == CommandResult { stdout }
  })
}

// The files in examples/.

test "the other examples print their tables" with scenarios {
  with_tool(() => {
    expect run_command("", input: chain) == CommandResult { stdout: chain_output }
    expect run_command("", input: witness) == CommandResult { stdout: witness_output }
    expect run_command("", input: too_many) == CommandResult { stdout: too_many_output }
  })
}

test "the other examples end as their comments say" with scenarios {
  with_tool(() => {
    expect conclusion(chain).contains("decides Cy's 1 in round 4 (limit 3 + 1 - waste 0)")
    expect conclusion(witness).contains("decides Cy's 1 in round 3 (limit 3 + 1 - waste 1)")
    expect conclusion(too_many)
      == "With 2 crashes, the limit of 1 is broken, and agreement isn't promised.\n"
        + "The survivors decide different values.\n"
  })
}

test "with no option, the worked example has just its report" with scenarios {
  (usual, _) = trio_depth.cut_text("\nHow deeply")
  with_tool(() => {
    expect run_command("", input: trio) == CommandResult { stdout: usual }
  })
}

test "the worked example has its depths after the report, or a chain in its place" with scenarios {
  with_tool(() => {
    expect run_command("--depth", input: trio) == CommandResult { stdout: trio_depth }
    expect run_command("--why 1", input: trio) == CommandResult { stdout: trio_why }
  })
}

// Options.

test "--depth follows the report with a row for each round" with scenarios {
  with_tool(() => {
    rows = """
      How deeply is it known that some node started with 3?
        round  known by  depth
        0      Dee       0
        1      Ada       0
        2      Ada, Bob  without end

      """
    expect run_command("--depth burst.txt") == CommandResult { stdout: "{burst_output}\n{rows}" }
  })
}

test "--depth leaves the report whole, however it ends" with scenarios {
  late_crash = "Cy starts with 3\nCy crashes in round 1 reaching Ada\n"
    + "Bob crashes in round 4 reaching nobody\n"
  schedule = two_nodes + each("", late_crash)
  depths = Inquiry(parser.parse(schedule)).depth_table()
  with_tool(() => {
    usual = run_command("", input: schedule).stdout
    expect run_command("--depth", input: schedule) == CommandResult { stdout: "{usual}\n{depths}" }
  })
}

test "where there's no chain, --why says that it's common knowledge" with scenarios {
  round = each(1, 2)
  with_tool(() => {
    expect run_command("--why {round}", input: two_nodes) == CommandResult {
      stdout: "After round {round}, it is common knowledge that some node started with 5.\n",
    }
  })
}

test "the help explains both options" with scenarios {
  with_tool(() => {
    help = run_command("--help").stdout
    expect help.contains("--depth  ") and help.contains("--why ROUND  ")
  })
}

test "--help and -h print the same whole lines, and succeed" with scenarios {
  with_tool(() => {
    help = run_command("--help").stdout
    expect help.starts_with("usage: same-round [options] [FILE]\n") and help.ends_with("--help\n")
    for option in ["--help", "-h"] { expect run_command(option) == CommandResult { stdout: help } }
  })
}

// Refusals and their exit codes.

test "bad input gets a message and an exit code" with scenarios {
  with_tool(() => {
    expect run_command("", input: pair + "limit 1")
      == CommandResult { exit_code: 1, stderr: "same-round: line 4: the limit is given twice\n" }

    scenarios.write_file("binary", [u8(0xff)])
    expect run_command("binary")
      == CommandResult { exit_code: 1, stderr: "same-round: the schedule isn't UTF-8\n" }
    expect run_command("x")
      == CommandResult { exit_code: 2, stderr: "same-round: \"x\": no such file or folder\n" }
    expect run_command("--wrong").exit_code == 2
  })
}

test "a refusal names the invisible characters of its line" with scenarios {
  (schedule, message) = each(
    (
      "limit 0\nAda starts with 3\u{200b}\n",
      "line 2: '3\u{200b}' isn't a whole number that fits 64 bits"
        + " (the line has an invisible character: U+200B)",
    ),
    (
      "limit 1\nAda starts with 3\n\u{feff}# the second file\nBob starts with 2\n",
      "line 3: expected a line such as 'Ada starts with 7'"
        + " (the line has an invisible character: U+FEFF)",
    ),
    (
      "limit 1\nAda starts with 3\nBob\u{200b} crashes in round 1 reaching no\u{ad}body\n"
        + "Bob starts with 2\n",
      "line 3: no node is called 'no\u{ad}body'"
        + " (the line has invisible characters: U+200B, U+00AD)",
    ),
  )
  with_tool(() => {
    expect run_command("", input: schedule)
      == CommandResult { exit_code: 1, stderr: "same-round: {message}\n" }
  })
}

test "a large cluster, a broken limit and a mistake in the schedule get no answer" with scenarios {
  option = each("--depth", "--why 0")
  with_tool(() => {
    expect run_command(option, input: five_nodes + "Flo starts with 2")
      == refused("knowledge is worked out for at most 5 nodes, and this schedule has 6")
    expect run_command(option, input: too_many) == refused(
      "this run breaks the limit of 1, and knowledge is defined only for runs that keep to it"
    )
    expect run_command(option, input: pair + "limit 1")
      == CommandResult { exit_code: 1, stderr: "same-round: line 4: the limit is given twice\n" }
  })
}

test "--why needs one of the run's rounds, and can't go with --depth" with scenarios {
  with_tool(() => {
    // Its limit would allow four rounds, but the run ends after two.
    for round in [-1, 3, Int.max_value()] {
      expect run_command("--why {round} burst.txt")
        == refused("--why needs a round from 0 to 2, which is this run's last")
    }

    for words in [
      "--why 1.5",
      "--why one",
      "--why 99999999999999999999",
      "--why",
      "--why 1 --depth",
    ] {
      outcome = run_command("burst.txt {words}")
      expect outcome.exit_code == 2 and outcome.stdout == "" and outcome.stderr.contains("--why")
    }
  })
}

test "a wrong command line is reported first, then the schedule, then the round" with scenarios {
  mistaken = two_nodes.replace("limit 1", "limit 2")
  with_tool(() => {
    both = run_command("--depth --why 0", input: mistaken)
    expect both.exit_code == 2 and both.stdout == ""
    expect both.stderr.contains("--depth and --why can't be used together")

    reason = "line 1: the limit must be from 0 to 1, so that a node is left to decide"
    expect run_command("--why 9", input: mistaken)
      == CommandResult { exit_code: 1, stderr: "same-round: {reason}\n" }
    expect run_command("--why 3", input: burst)
      == refused("--why needs a round from 0 to 2, which is this run's last")
  })
}
