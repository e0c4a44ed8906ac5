must not panic

import cli
import io
import system
import ./cluster
import ./parser
import ./report

// Plays a crash schedule from FILE or standard input, and prints each node's knowledge, deadline
// and decision in every round. A schedule has lines like these:
//
//     limit 1
//     Ada starts with 7
//     Bob starts with 2
//     Bob crashes in round 1 reaching Ada
data Options { file: cli.FileOrDash? }

Options is cli.Cli { file as "FILE" }

fn main() -> u8 {
  options = cli.read<Options>("same-round") catch e { return cli.report(e) }
  input = io.reader_or_stdin(options.file?.path()).read_all() catch e { return complain(2, "{e}") }
  text = input.utf8() else return complain(1, "the schedule isn't UTF-8")
  schedule = parser.parse(text) catch mistake { return complain(1, "{mistake}") }

  story = report.describe(schedule, cluster.run(schedule))
  io.with_stdout(add => add(story)) catch e { return complain(3, "output was lost: {e}") }
  0
}

fn complain(exit_code: u8, message: Str) -> u8 {
  io.report(exit_code, "same-round: {system.unquoted_line(message)}")
}
