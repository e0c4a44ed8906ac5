fn says(value: Int, crashed: [NodeId] = [], owner: NodeId = 0) -> Message? {
  Message { value, owner, crashed: Set.of(crashed) }
}

test "with no crashes, a node decides the lowest value in round limit + 1" {
  first =
    Node(id: 0, value: 5, limit: 1).after_round([says(5), says(-2, owner: 1), says(9, owner: 2)])
  expect first.value == -2 and first.deadline() == 2 and first.decision is none

  second = first.after_round([first.message(), says(-2, owner: 1), says(-2, owner: 1)])
  expect second.decision == Decision { value: -2, owner: 1, round: 2 }
}

test "a tie goes to the earliest owner of the lowest value, and not to the earliest sender" {
  node = Node(id: 3, value: 5, limit: 0)
  inbox = [says(6, owner: 0), says(5, owner: 2), says(5, owner: 1), node.message()]
  expect node.after_round(inbox).decision == Decision { value: 5, owner: 1, round: 1 }
}

test "one crash in a round saves no time" {
  node = Node(id: 0, value: 5, limit: 2).after_round([says(5), none, says(9)])
  expect node.crashed == Set.of([1]) and node.deadline() == 3
}

test "three crashes in the first round save two rounds" {
  node = Node(id: 0, value: 5, limit: 3).after_round([says(5), none, none, none])
  expect node.waste == 2 and node.deadline() == 2 and node.decision is none
}

test "crashes that others report count for the round in which they were discovered" {
  first = Node(id: 0, value: 5, limit: 2).after_round([says(5), says(6), says(7), says(8), says(9)])
  second = first.after_round([first.message(), says(5, [3]), says(5, [4]), none, none])
  expect second.told == Set.of([3, 4]) and second.waste == 1
  expect second.decision == Decision { value: 5, owner: 0, round: 2 }
}

test "a deadline never moves later" {
  var node = Node(id: 0, value: 5, limit: 4)
  for _ in 0..3 {
    node = node.after_round([node.message(), says(5), says(5), none, none])
    expect node.deadline() == 4
  }
}

test "a decision is final" {
  decided = Node(id: 0, value: 5, limit: 0).after_round([says(5), says(6)])
  expect decided.after_round([says(5), says(1, owner: 1)]).decision
    == Decision { value: 5, owner: 0, round: 1 }
}
