import ./parser

fn pattern_after(round: SmallRound, crashes: Str) -> Pattern {
  schedule = parser.parse("limit 2\nA starts with 1\nB starts with 2\nC starts with 3\n{crashes}")
  Scope.of(schedule, round).pattern_of(schedule)
}

// Counts patterns a round at a time: any of the live nodes crash, each reaching any of the rest.
fn expected_count(alive: Int, spare: Int, rounds: Int) -> Int {
  if rounds == 0 { return 1 }
  var total = 0, choices = 1
  for crashes in 0..=spare {
    audiences = 2.pow(crashes * (alive - crashes))
    total += choices * audiences * expected_count(alive - crashes, spare - crashes, rounds - 1)
    choices = choices * (alive - crashes) / (crashes + 1)
  }

  total
}

test "each pattern is listed once" {
  size = each(1..=4)
  limit = each(0..size)
  round = each(0..=3)
  patterns = Scope { size, limit, round }.all_patterns()
  expect patterns.size == expected_count(size, limit, round)
  expect Set.of(patterns).size == patterns.size
}

test "a pattern leaves out later crashes, and listeners that don't outlive the round" {
  expect pattern_after(1, "A crashes in round 2 reaching B") == pattern_after(1, "")
  expect pattern_after(2, "A crashes in round 2 reaching B") != pattern_after(2, "")

  expect pattern_after(2, "A crashes in round 1 reaching A, B, C\nB crashes in round 1 reaching A")
    == pattern_after(2, "A crashes in round 1 reaching C\nB crashes in round 1 reaching nobody")
}

test "a crashing node is heard by everyone, then by its listeners, and then by nobody" {
  pattern = pattern_after(3, "A crashes in round 2 reaching B")
  expect [1, 2, 3].map(round => pattern.senders(1, round).bits) == [0b111, 0b111, 0b110]
  expect [1, 2, 3].map(round => pattern.senders(2, round).bits) == [0b111, 0b110, 0b110]
  expect pattern.survives(0, 1) and not pattern.survives(0, 2)
}
