import ./node { Decision }
import ./schedule { Crash, Member }

// Each crash is a node, its round, and the nodes that it reaches.
fn schedule_of(limit: Int, values: [Int], crashes: [(NodeId, Int, List<NodeId>)]) -> Schedule {
  var members = values.map(value => Member { name: "", value })
  for (id, round, reaches) in crashes {
    members[id].crash = Crash { round, reaches: Set.of(reaches) }
  }

  Schedule { limit, members }
}

// The different decisions that the survivors make.
fn decisions(schedule: Schedule) -> List<Decision> {
  history = run(schedule)
  Set.of(history[history.size - 1].filter_map(slot => slot?.decision)).keys()
}

test "a quiet run takes limit + 1 rounds" {
  limit = each(0..4)
  expect decisions(schedule_of(limit, [4, 2, 2, 9], []))
    == [Decision { value: 2, owner: 1, round: limit + 1 }]
}

test "a lone node decides its own value" {
  expect decisions(schedule_of(0, [7], [])) == [Decision { value: 7, owner: 0, round: 1 }]
}

test "a burst of crashes brings the decision forward" {
  schedule = schedule_of(3, [1, 2, 3, 4, 5], [(0, 1, []), (1, 1, [3]), (2, 1, [4])])
  expect decisions(schedule) == [Decision { value: 2, owner: 1, round: 2 }]
}

test "a value that's passed along a chain of crashes arrives just in time" {
  schedule = schedule_of(2, [0, 5, 5, 5], [(0, 1, [1]), (1, 2, [2])])
  expect run(schedule)[2].filter_map(slot => slot?.value) == [0, 5]
  expect decisions(schedule) == [Decision { value: 0, owner: 0, round: 3 }]
}

test "a crash that reaches every survivor is discovered a round late" {
  schedule = schedule_of(2, [1, 2, 3, 4], [(0, 1, [2, 3]), (1, 1, [2, 3])])
  expect decisions(schedule) == [Decision { value: 1, owner: 0, round: 3 }]
}

test "the time is still saved if the only witness of a burst crashes" {
  schedule = schedule_of(3, [1, 2, 3, 4, 5], [(0, 1, [3, 4]), (1, 1, [3, 4]), (2, 2, [])])
  expect decisions(schedule) == [Decision { value: 1, owner: 0, round: 3 }]
}

test "an earlier owner that's passed along a chain of crashes wins a tie just in time" {
  schedule = schedule_of(2, [5, 5, 5, 5], [(0, 1, [3]), (3, 2, [2])])
  expect run(schedule)[2].filter_map(slot => slot?.owner) == [1, 0]
  expect decisions(schedule) == [Decision { value: 5, owner: 0, round: 3 }]
}

test "a node that no survivor has heard of isn't named, whatever it started with" {
  values = [each(2, 3, 4), 9, 3, 3]
  expected = [Decision { value: 3, owner: 2, round: 3 }]
  expect decisions(schedule_of(2, values, [(0, 1, [])])) == expected
  expect decisions(schedule_of(2, values, [(0, 1, [1]), (1, 2, [])])) == expected
}

test "a crash in the far future changes nothing" {
  schedule = schedule_of(0, [1, 2], [(0, Int.max_value(), [])])
  expect run(schedule) == run(schedule_of(0, [1, 2], []))
}

test "past the limit, survivors can disagree" {
  expect decisions(schedule_of(0, [1, 2, 3], [(0, 1, [1])]))
    == [Decision { value: 1, owner: 0, round: 1 }, Decision { value: 2, owner: 1, round: 1 }]
}

test "a run ends when nobody is left" {
  expect run(schedule_of(1, [1, 2], [(0, 1, []), (1, 1, [])])).size == 2
}
