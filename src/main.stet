must not panic

import cli
import io
import system
import ./cluster
import ./inquiry { Inquiry }
import ./parser
import ./report
import ./schedule { Schedule }

// Plays a crash schedule from FILE or standard input, and prints each node's knowledge, deadline
// and decision in every round. A schedule has lines like these:
//
//     limit 1
//     Ada starts with 7
//     Bob starts with 2
//     Bob crashes in round 1 reaching Ada
//
// --depth and --why are about the fact that some node started with the decided value. Its depth is
// 0 if some live node doesn't know it, 1 if all know it but not all know that all do, and so on.
// They need a run of at most 5 nodes that keeps to the limit, and round 0 is the start. For the
// schedule above, --depth shows that only Bob knows it in round 0, and --why 0 shows a schedule
// that Ada can't tell from that one, in which Bob starts with 3.
data Options {
  file: cli.FileOrDash?,
  depth: Bool,  // after the report, show how deeply the decided value is known in each round
  why: Int?,    // instead of the report, show why it's known no deeper after ROUND
} where not (depth and why is not none), "--depth and --why can't be used together"

Options is cli.Cli { file as "FILE", why as "--why ROUND" }

fn main() -> u8 {
  // All output goes through `io.with_stdout`, and gives 3 if it's lost. cli may not print the help.
  claim if io.with_stdout failed _ { result == 3 }
  claim never uses Stdout except [io.with_stdout, cli.read, cli.report]
  claim before cli.read<Options>(_, _, _, _, prints_help) { not prints_help }
  claim before cli.report(e) { e.reason is not :help }

  options = cli.read<Options>("same-round", prints_help: false) catch e {
    if e.reason is :help { return print(e.help.map(line => "{line}\n").join("")) }
    return cli.report(e)
  }

  input = io.reader_or_stdin(options.file?.path()).read_all() catch e { return complain(2, "{e}") }
  text = input.utf8() else return complain(1, "the schedule isn't UTF-8")
  schedule = parser.parse(text) catch mistake { return complain(1, "{mistake}") }

  story = answer(options, schedule) catch refusal { return complain(2, "{refusal}") }
  print(story)
}

fn answer(options: Options, schedule: Schedule) -> Text {
  if options.why is some(round) { return Inquiry(schedule).why(round) }
  depths = if options.depth { "\n" + Inquiry(schedule).depth_table() } else { "" }
  report.describe(schedule, cluster.run(schedule)) + depths
}

// Returns the exit code.
fn print(text: Str) -> u8 {
  io.with_stdout(add => add(text)) catch e { return complain(3, "output was lost: {e}") }
  0
}

fn complain(exit_code: u8, message: Str) -> u8 {
  io.report(exit_code, "same-round: {system.unquoted_line(message)}")
}
