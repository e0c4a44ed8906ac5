// Reports on chosen schedules. report_model.tests checks random ones.
import ./cluster
import ./parser

const pair = "limit 0\nA starts with 1\nB starts with 2\n"
const tie = "Ada starts with 3\nBob starts with 3\nCy starts with 3\n"

fn story(text: Str) -> Text {
  schedule = parser.parse(text)
  describe(schedule, cluster.run(schedule))
}

// The report's last paragraph.
fn conclusion(text: Str) -> Text {
  story(text).split_text("\n\n").last() else panic("a split has at least one part")
}

// The tables.

test "columns line up under long names, wide letters and combining accents" {
  schedule = """
    limit 0
    関孝和 starts with 9223372036854775807
    Go\u{308}del starts with -3
    de-la-Vallée-Poussin starts with 0
    """
  expect story(schedule).split_text("\n\n").get(1) == """
    Start
      node                  value                knows crashed  was told of  waste  deadline  decision
      関孝和                9223372036854775807  -              -            0      1         -
      Go\u{308}del                 -3                   -              -            0      1         -
      de-la-Vallée-Poussin  0                    -              -            0      1         -
    """
}

test "a round with no survivor has no rows, and discovers nothing" {
  expect story("limit 0\nA starts with 1\nA crashes in round 1 reaching A") == """
    1 node, and a limit of 0 crashes.

    Start
      node  value  knows crashed  was told of  waste  deadline  decision
      A     1      -              -            0      1         -

    Round 1
      A crashes, reaching A.
      node  value  knows crashed  was told of  waste  deadline  decision
      Discovered by at least one survivor: 0 crashes in 1 round.

    With 1 crash, the limit of 0 is broken, and agreement isn't promised.
    Nobody survives.

    """
}

test "the last node can crash in the round in which it would have decided" {
  schedule = """
    limit 1
    Ada starts with 7
    Bob starts with 5
    Ada crashes in round 1 reaching Bob
    Bob crashes in round 2 reaching nobody
    """
  expect story(schedule) == """
    2 nodes, and a limit of 1 crash.

    Start
      node  value  knows crashed  was told of  waste  deadline  decision
      Ada   7      -              -            0      2         -
      Bob   5      -              -            0      2         -

    Round 1
      Ada crashes, reaching Bob.
      node  value  knows crashed  was told of  waste  deadline  decision
      Bob   5      -              -            0      2         -
      Discovered by at least one survivor: 0 crashes in 1 round.

    Round 2
      Bob crashes, reaching nobody.
      node  value  knows crashed  was told of  waste  deadline  decision
      Discovered by at least one survivor: 0 crashes in 2 rounds.

    With 2 crashes, the limit of 1 is broken, and agreement isn't promised.
    Nobody survives.

    """
}

// Owners and ties.

test "a decision names its owner, even one that has crashed" {
  schedule = """
    limit 1
    Ada starts with 7
    Bob starts with 5
    Cy starts with 3
    Cy crashes in round 1 reaching Ada
    Bob crashes in round 4 reaching nobody
    """
  expect story(schedule) == """
    3 nodes, and a limit of 1 crash.

    Start
      node  value  knows crashed  was told of  waste  deadline  decision
      Ada   7      -              -            0      2         -
      Bob   5      -              -            0      2         -
      Cy    3      -              -            0      2         -

    Round 1
      Cy crashes, reaching Ada.
      node  value  knows crashed  was told of  waste  deadline  decision
      Ada   3      -              -            0      2         -
      Bob   5      Cy             -            0      2         -
      Discovered by at least one survivor: 1 crash in 1 round.

    Round 2
      node  value  knows crashed  was told of  waste  deadline  decision
      Ada   3      Cy             Cy           0      2         Cy's 3 in round 2
      Bob   3      Cy             Cy           0      2         Cy's 3 in round 2
      Discovered by at least one survivor: 1 crash in 2 rounds.

    The run ends before Bob's crash in round 4.
    Every survivor decides Cy's 3 in round 2 (limit 1 + 1 - waste 0).
    It is now common knowledge that some node started with 3:
    every survivor knows it, knows that every survivor knows it, and so on without end.

    """
}

test "a tie goes to the earliest line, and a name always takes 's" {
  schedule = """
    limit 1
    Cy starts with 4
    Gus starts with -2
    Ada starts with -2
    """
  expect story(schedule) == """
    3 nodes, and a limit of 1 crash.

    Start
      node  value  knows crashed  was told of  waste  deadline  decision
      Cy    4      -              -            0      2         -
      Gus   -2     -              -            0      2         -
      Ada   -2     -              -            0      2         -

    Round 1
      node  value  knows crashed  was told of  waste  deadline  decision
      Cy    -2     -              -            0      2         -
      Gus   -2     -              -            0      2         -
      Ada   -2     -              -            0      2         -
      Discovered by at least one survivor: 0 crashes in 1 round.

    Round 2
      node  value  knows crashed  was told of  waste  deadline  decision
      Cy    -2     -              -            0      2         Gus's -2 in round 2
      Gus   -2     -              -            0      2         Gus's -2 in round 2
      Ada   -2     -              -            0      2         Gus's -2 in round 2
      Discovered by at least one survivor: 0 crashes in 2 rounds.

    Every survivor decides Gus's -2 in round 2 (limit 1 + 1 - waste 0).
    It is now common knowledge that some node started with -2:
    every survivor knows it, knows that every survivor knows it, and so on without end.

    """
}

test "a crashed node wins a tie only if word of it gets out" {
  (listener, owner) = each(("Cy", "Ada"), ("nobody", "Bob"))
  expect story("limit 1\n{tie}Ada crashes in round 1 reaching {listener}")
    .contains("Every survivor decides {owner}'s 3 in round 2 (limit 1 + 1 - waste 0).")
}

test "the report says why a tie passed over a node" {
  schedule = """
    limit 1
    Ada starts with 3
    Bob starts with 3
    Cy starts with 5
    Ada crashes in round 1 reaching nobody
    """
  expect story(schedule) == """
    3 nodes, and a limit of 1 crash.

    Start
      node  value  knows crashed  was told of  waste  deadline  decision
      Ada   3      -              -            0      2         -
      Bob   3      -              -            0      2         -
      Cy    5      -              -            0      2         -

    Round 1
      Ada crashes, reaching nobody.
      node  value  knows crashed  was told of  waste  deadline  decision
      Bob   3      Ada            -            0      2         -
      Cy    3      Ada            -            0      2         -
      Discovered by at least one survivor: 1 crash in 1 round.

    Round 2
      node  value  knows crashed  was told of  waste  deadline  decision
      Bob   3      Ada            Ada          0      2         Bob's 3 in round 2
      Cy    3      Ada            Ada          0      2         Bob's 3 in round 2
      Discovered by at least one survivor: 1 crash in 2 rounds.

    Every survivor decides Bob's 3 in round 2 (limit 1 + 1 - waste 0).
    Ada also started with 3, but word of that reached no survivor.
    It is now common knowledge that some node started with 3:
    every survivor knows it, knows that every survivor knows it, and so on without end.

    """
}

test "each node before the owner gets a line, even if its word got part of the way" {
  schedule = """
    limit 4
    Ada starts with 3
    Bob starts with 3
    Cy starts with 3
    Dee starts with 5
    Eve starts with 3
    Ada crashes in round 1 reaching Dee
    Bob crashes in round 1 reaching nobody
    Dee crashes in round 2 reaching nobody
    Eve crashes in round 9 reaching nobody
    """
  expect story(schedule) == """
    5 nodes, and a limit of 4 crashes.

    Start
      node  value  knows crashed  was told of  waste  deadline  decision
      Ada   3      -              -            0      5         -
      Bob   3      -              -            0      5         -
      Cy    3      -              -            0      5         -
      Dee   5      -              -            0      5         -
      Eve   3      -              -            0      5         -

    Round 1
      Ada crashes, reaching Dee.
      Bob crashes, reaching nobody.
      node  value  knows crashed  was told of  waste  deadline  decision
      Cy    3      Ada, Bob       -            1      4         -
      Dee   3      Bob            -            0      5         -
      Eve   3      Ada, Bob       -            1      4         -
      Discovered by at least one survivor: 2 crashes in 1 round.

    Round 2
      Dee crashes, reaching nobody.
      node  value  knows crashed  was told of  waste  deadline  decision
      Cy    3      Ada, Bob, Dee  Ada, Bob     1      4         -
      Eve   3      Ada, Bob, Dee  Ada, Bob     1      4         -
      Discovered by at least one survivor: 3 crashes in 2 rounds.

    Round 3
      node  value  knows crashed  was told of    waste  deadline  decision
      Cy    3      Ada, Bob, Dee  Ada, Bob, Dee  1      4         -
      Eve   3      Ada, Bob, Dee  Ada, Bob, Dee  1      4         -
      Discovered by at least one survivor: 3 crashes in 3 rounds.

    Round 4
      node  value  knows crashed  was told of    waste  deadline  decision
      Cy    3      Ada, Bob, Dee  Ada, Bob, Dee  1      4         Cy's 3 in round 4
      Eve   3      Ada, Bob, Dee  Ada, Bob, Dee  1      4         Cy's 3 in round 4
      Discovered by at least one survivor: 3 crashes in 4 rounds.

    The run ends before Eve's crash in round 9.
    Every survivor decides Cy's 3 in round 4 (limit 4 + 1 - waste 1).
    Ada also started with 3, but word of that reached no survivor.
    Bob also started with 3, but word of that reached no survivor.
    It is now common knowledge that some node started with 3:
    every survivor knows it, knows that every survivor knows it, and so on without end.
    The limit lets all but one node crash, so this may have been common knowledge sooner.

    """
}

test "a crashed owner and the nodes after it get no line" {
  schedule = """
    limit 2
    Ada starts with 3
    Bob starts with 3
    Cy starts with 5
    Dee starts with 3
    Ada crashes in round 1 reaching Cy
    Dee crashes in round 1 reaching nobody
    """
  expect story(schedule) == """
    4 nodes, and a limit of 2 crashes.

    Start
      node  value  knows crashed  was told of  waste  deadline  decision
      Ada   3      -              -            0      3         -
      Bob   3      -              -            0      3         -
      Cy    5      -              -            0      3         -
      Dee   3      -              -            0      3         -

    Round 1
      Ada crashes, reaching Cy.
      Dee crashes, reaching nobody.
      node  value  knows crashed  was told of  waste  deadline  decision
      Bob   3      Ada, Dee       -            1      2         -
      Cy    3      Dee            -            0      3         -
      Discovered by at least one survivor: 2 crashes in 1 round.

    Round 2
      node  value  knows crashed  was told of  waste  deadline  decision
      Bob   3      Ada, Dee       Ada, Dee     1      2         Ada's 3 in round 2
      Cy    3      Ada, Dee       Ada, Dee     1      2         Ada's 3 in round 2
      Discovered by at least one survivor: 2 crashes in 2 rounds.

    Every survivor decides Ada's 3 in round 2 (limit 2 + 1 - waste 1).
    It is now common knowledge that some node started with 3:
    every survivor knows it, knows that every survivor knows it, and so on without end.

    """
}

// The other closing lines of a run that keeps to the limit.

test "a crash after the decision doesn't count against the limit" {
  expect conclusion(pair + "A crashes in round 2 reaching B").starts_with(
    "The run ends before A's crash in round 2.\nEvery survivor decides A's 1 in round 1"
  )
}

test "if the limit leaves one survivor, the report says that 'now' may be late" {
  expect story("limit 1\nAda starts with 7\nBob starts with 5\n") == """
    2 nodes, and a limit of 1 crash.

    Start
      node  value  knows crashed  was told of  waste  deadline  decision
      Ada   7      -              -            0      2         -
      Bob   5      -              -            0      2         -

    Round 1
      node  value  knows crashed  was told of  waste  deadline  decision
      Ada   5      -              -            0      2         -
      Bob   5      -              -            0      2         -
      Discovered by at least one survivor: 0 crashes in 1 round.

    Round 2
      node  value  knows crashed  was told of  waste  deadline  decision
      Ada   5      -              -            0      2         Bob's 5 in round 2
      Bob   5      -              -            0      2         Bob's 5 in round 2
      Discovered by at least one survivor: 0 crashes in 2 rounds.

    Every survivor decides Bob's 5 in round 2 (limit 1 + 1 - waste 0).
    It is now common knowledge that some node started with 5:
    every survivor knows it, knows that every survivor knows it, and so on without end.
    The limit lets all but one node crash, so this may have been common knowledge sooner.

    """
}

test "a single node is told that too, but not past the limit" {
  alone = "limit 0\nAda starts with 1\n"
  expect conclusion(alone).ends_with("so this may have been common knowledge sooner.\n")
  expect not conclusion(alone + "Ada crashes in round 1 reaching nobody").contains("sooner")
}

// Runs past the limit.

test "past the limit, the report says what became of the survivors" {
  one_crash = pair + "A crashes in round 1 reaching nobody\n"
  expect conclusion(one_crash).ends_with("The survivors happen to agree on 2 in round 1.\n")
  expect conclusion(one_crash + "B crashes in round 1 reaching A").ends_with("Nobody survives.\n")

  staggered = """
    limit 1
    A starts with 1
    B starts with 2
    C starts with 3
    D starts with 4
    C crashes in round 1 reaching A
    D crashes in round 1 reaching A
    """
  expect conclusion(staggered).ends_with("The survivors decide 1, but in different rounds.\n")
}

test "past the limit, a deadline can be in the past, and a decision outlasts its value" {
  schedule = """
    limit 1
    A starts with 5
    B starts with 6
    C starts with 1
    D starts with 7
    E starts with 8
    F starts with 9
    C crashes in round 1 reaching B
    D crashes in round 1 reaching B
    E crashes in round 1 reaching B
    F crashes in round 1 reaching B
    """
  expect story(schedule) == """
    6 nodes, and a limit of 1 crash.

    Start
      node  value  knows crashed  was told of  waste  deadline  decision
      A     5      -              -            0      2         -
      B     6      -              -            0      2         -
      C     1      -              -            0      2         -
      D     7      -              -            0      2         -
      E     8      -              -            0      2         -
      F     9      -              -            0      2         -

    Round 1
      C crashes, reaching B.
      D crashes, reaching B.
      E crashes, reaching B.
      F crashes, reaching B.
      node  value  knows crashed  was told of  waste  deadline  decision
      A     5      C, D, E, F     -            3      -1        A's 5 in round 1
      B     1      -              -            0      2         -
      Discovered by at least one survivor: 4 crashes in 1 round.

    Round 2
      node  value  knows crashed  was told of  waste  deadline  decision
      A     1      C, D, E, F     C, D, E, F   3      -1        A's 5 in round 1
      B     1      C, D, E, F     C, D, E, F   3      -1        C's 1 in round 2
      Discovered by at least one survivor: 4 crashes in 2 rounds.

    With 4 crashes, the limit of 1 is broken, and agreement isn't promised.
    The survivors decide different values.

    """
}

test "past the limit, survivors can decide one value in different rounds" {
  schedule = """
    limit 1
    Ada starts with 1
    Bob starts with 2
    Cy starts with 3
    Dee starts with 4
    Eve starts with 5
    Cy crashes in round 1 reaching Ada
    Dee crashes in round 1 reaching Ada
    Eve crashes in round 1 reaching Ada
    """
  expect story(schedule) == """
    5 nodes, and a limit of 1 crash.

    Start
      node  value  knows crashed  was told of  waste  deadline  decision
      Ada   1      -              -            0      2         -
      Bob   2      -              -            0      2         -
      Cy    3      -              -            0      2         -
      Dee   4      -              -            0      2         -
      Eve   5      -              -            0      2         -

    Round 1
      Cy crashes, reaching Ada.
      Dee crashes, reaching Ada.
      Eve crashes, reaching Ada.
      node  value  knows crashed  was told of  waste  deadline  decision
      Ada   1      -              -            0      2         -
      Bob   1      Cy, Dee, Eve   -            2      0         Ada's 1 in round 1
      Discovered by at least one survivor: 3 crashes in 1 round.

    Round 2
      node  value  knows crashed  was told of   waste  deadline  decision
      Ada   1      Cy, Dee, Eve   Cy, Dee, Eve  2      0         Ada's 1 in round 2
      Bob   1      Cy, Dee, Eve   Cy, Dee, Eve  2      0         Ada's 1 in round 1
      Discovered by at least one survivor: 3 crashes in 2 rounds.

    With 3 crashes, the limit of 1 is broken, and agreement isn't promised.
    The survivors decide 1, but in different rounds.

    """
}

test "past the limit, only the decision column names an owner" {
  schedule = """
    limit 0
    Ada starts with 7
    Bob starts with 5
    Cy starts with 1
    Cy crashes in round 1 reaching nobody
    """
  expect story(schedule) == """
    3 nodes, and a limit of 0 crashes.

    Start
      node  value  knows crashed  was told of  waste  deadline  decision
      Ada   7      -              -            0      1         -
      Bob   5      -              -            0      1         -
      Cy    1      -              -            0      1         -

    Round 1
      Cy crashes, reaching nobody.
      node  value  knows crashed  was told of  waste  deadline  decision
      Ada   5      Cy             -            0      1         Bob's 5 in round 1
      Bob   5      Cy             -            0      1         Bob's 5 in round 1
      Discovered by at least one survivor: 1 crash in 1 round.

    With 1 crash, the limit of 0 is broken, and agreement isn't promised.
    The survivors happen to agree on 5 in round 1.

    """
}

test "past the limit, a node that a tie passed over gets no line" {
  schedule = """
    limit 0
    Ada starts with 3
    Bob starts with 3
    Cy starts with 5
    Ada crashes in round 1 reaching nobody
    """
  expect story(schedule) == """
    3 nodes, and a limit of 0 crashes.

    Start
      node  value  knows crashed  was told of  waste  deadline  decision
      Ada   3      -              -            0      1         -
      Bob   3      -              -            0      1         -
      Cy    5      -              -            0      1         -

    Round 1
      Ada crashes, reaching nobody.
      node  value  knows crashed  was told of  waste  deadline  decision
      Bob   3      Ada            -            0      1         Bob's 3 in round 1
      Cy    3      Ada            -            0      1         Bob's 3 in round 1
      Discovered by at least one survivor: 1 crash in 1 round.

    With 1 crash, the limit of 0 is broken, and agreement isn't promised.
    The survivors happen to agree on 3 in round 1.

    """
}

test "past the limit, survivors that name different owners can still happen to agree" {
  ending = """
      node  value  knows crashed  was told of  waste  deadline  decision
      Bob   3      Ada            -            0      1         Bob's 3 in round 1
      Cy    3      -              -            0      1         Ada's 3 in round 1
      Discovered by at least one survivor: 1 crash in 1 round.

    With 1 crash, the limit of 0 is broken, and agreement isn't promised.
    The survivors happen to agree on 3 in round 1.

    """
  expect story("limit 0\n{tie}Ada crashes in round 1 reaching Cy").ends_with(ending)
}

test "past the limit, a tie can go to a different owner at each survivor" {
  schedule = """
    limit 0
    Ada starts with 3
    Bob starts with 3
    Cy starts with 5
    Ada crashes in round 1 reaching Cy
    """
  expect story(schedule) == """
    3 nodes, and a limit of 0 crashes.

    Start
      node  value  knows crashed  was told of  waste  deadline  decision
      Ada   3      -              -            0      1         -
      Bob   3      -              -            0      1         -
      Cy    5      -              -            0      1         -

    Round 1
      Ada crashes, reaching Cy.
      node  value  knows crashed  was told of  waste  deadline  decision
      Bob   3      Ada            -            0      1         Bob's 3 in round 1
      Cy    3      -              -            0      1         Ada's 3 in round 1
      Discovered by at least one survivor: 1 crash in 1 round.

    With 1 crash, the limit of 0 is broken, and agreement isn't promised.
    The survivors happen to agree on 3 in round 1.

    """
}
