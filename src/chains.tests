import ./parser
import ./schedule { Crash }

const trio = "limit 1\nA starts with 7\nB starts with 5\nC starts with 3\n"

test "a chain hides the value behind a crash, and then changes it" {
  crash = "C crashes in round 1 reaching A"
  steps = shortest(parser.parse(trio), round: 1, value: 3) else panic("it isn't common knowledge")
  expect steps == [
    Step { node: 0, schedule: parser.parse(trio + crash) },
    Step { node: 1, schedule: parser.parse(trio.replace("with 3", "with 4") + crash) },
  ]
}

expect shortest(parser.parse(trio), round: 2, value: 3) is none

test "the schedule so far has no later crash, and no listener that doesn't outlive the round" {
  real = parser.parse(trio + "A crashes in round 2 reaching B\nC crashes in round 1 reaching A, C")
  expect so_far(real, 1).members.map(member => member.crash)
    == [none, none, Crash { round: 1, reaches: Set.of([0]) }]
}

test other_than {
  3, 7                             => 7
  3, 3                             => 4
  Int.min_value(), Int.min_value() => -9_223_372_036_854_775_807
  Int.max_value(), Int.max_value() => 9_223_372_036_854_775_806
}
