import ./parser

const cluster = "limit 2\nA starts with 1\nB starts with 2\nC starts with 3\nD starts with 4\n"

fn view_of_a(round: SmallRound, crashes: Str) -> View {
  schedule = parser.parse(cluster + crashes)
  view_of(Scope.of(schedule, round).pattern_of(schedule), 0, round)
}

test "a crash that reached a node is unseen until somebody else tells of it" {
  crash = "D crashes in round 1 reaching A"
  expect view_of_a(1, crash) == view_of_a(1, "")
  expect view_of_a(2, crash) != view_of_a(2, "D crashes in round 2 reaching nobody")
}

test "what a node saw is lost if it crashes before it tells anyone" {
  silent = "\nC crashes in round 2 reaching nobody"
  told = view_of_a(2, "D crashes in round 1 reaching C" + silent)
  expect told == view_of_a(2, "D crashes in round 1 reaching nobody" + silent)
  expect told.origins().bits == 0b0111
}

test "a starting value can arrive at second hand" {
  crash = "D crashes in round 1 reaching C"
  expect [0, 1, 2].map(round => view_of_a(round, crash).origins().bits) == [0b1, 0b111, 0b1111]
}

// With two nodes, each either hears the other, which may have crashed, or knows that it's alone.
test "an atlas groups the patterns that a survivor can't tell apart" {
  atlas = Atlas(Scope { size: 2, limit: 1, round: 1 })
  expect atlas.patterns.size == 5
  expect atlas.alike.values().map(places => places.size).sorted() == [1, 1, 2, 2]
}
