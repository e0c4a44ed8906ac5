import ./cluster
import ./parser

fn story(text: Str) -> Text {
  schedule = parser.parse(text)
  describe(schedule, cluster.run(schedule))
}

test "past the limit, a deadline can be in the past, and a decision outlasts its value" {
  schedule = """
    limit 1
    A starts with 5
    B starts with 6
    C starts with 1
    D starts with 7
    E starts with 8
    F starts with 9
    C crashes in round 1 reaching B
    D crashes in round 1 reaching B
    E crashes in round 1 reaching B
    F crashes in round 1 reaching B
    """
  expect story(schedule) == """
    6 nodes, and a limit of 1 crash.

    Start
      node  value  knows crashed  was told of  waste  deadline  decision
      A     5      -              -            0      2         -
      B     6      -              -            0      2         -
      C     1      -              -            0      2         -
      D     7      -              -            0      2         -
      E     8      -              -            0      2         -
      F     9      -              -            0      2         -

    Round 1
      C crashes, reaching B.
      D crashes, reaching B.
      E crashes, reaching B.
      F crashes, reaching B.
      node  value  knows crashed  was told of  waste  deadline  decision
      A     5      C, D, E, F     -            3      -1        A's 5 in round 1
      B     1      -              -            0      2         -
      Discovered by at least one survivor: 4 crashes in 1 round.

    Round 2
      node  value  knows crashed  was told of  waste  deadline  decision
      A     1      C, D, E, F     C, D, E, F   3      -1        A's 5 in round 1
      B     1      C, D, E, F     C, D, E, F   3      -1        C's 1 in round 2
      Discovered by at least one survivor: 4 crashes in 2 rounds.

    With 4 crashes, the limit of 1 is broken, and agreement isn't promised.
    The survivors decide different values.

    """
}

test "a round with no survivor has no rows, and discovers nothing" {
  expect story("limit 0\nA starts with 1\nA crashes in round 1 reaching A") == """
    1 node, and a limit of 0 crashes.

    Start
      node  value  knows crashed  was told of  waste  deadline  decision
      A     1      -              -            0      1         -

    Round 1
      A crashes, reaching A.
      node  value  knows crashed  was told of  waste  deadline  decision
      Discovered by at least one survivor: 0 crashes in 1 round.

    With 1 crash, the limit of 0 is broken, and agreement isn't promised.
    Nobody survives.

    """
}

test "columns line up under long names, wide letters and combining accents" {
  schedule = """
    limit 0
    関孝和 starts with 9223372036854775807
    Go\u{308}del starts with -3
    de-la-Vallée-Poussin starts with 0
    """
  expect story(schedule).split_text("\n\n").get(1) == """
    Start
      node                  value                knows crashed  was told of  waste  deadline  decision
      関孝和                9223372036854775807  -              -            0      1         -
      Go\u{308}del                 -3                   -              -            0      1         -
      de-la-Vallée-Poussin  0                    -              -            0      1         -
    """
}

const tie = "Ada starts with 3\nBob starts with 3\nCy starts with 3\n"

test "a crashed node wins a tie only if word of it gets out" {
  (listener, owner) = each(("Cy", "Ada"), ("nobody", "Bob"))
  expect story("limit 1\n{tie}Ada crashes in round 1 reaching {listener}")
    .contains("Every survivor decides {owner}'s 3 in round 2 (limit 1 + 1 - waste 0).")
}

test "past the limit, survivors that name different owners can still happen to agree" {
  ending = """
      node  value  knows crashed  was told of  waste  deadline  decision
      Bob   3      Ada            -            0      1         Bob's 3 in round 1
      Cy    3      -              -            0      1         Ada's 3 in round 1
      Discovered by at least one survivor: 1 crash in 1 round.

    With 1 crash, the limit of 0 is broken, and agreement isn't promised.
    The survivors happen to agree on 3 in round 1.

    """
  expect story("limit 0\n{tie}Ada crashes in round 1 reaching Cy").ends_with(ending)
}

test "the last node can crash in the round in which it would have decided" {
  schedule = """
    limit 1
    Ada starts with 7
    Bob starts with 5
    Ada crashes in round 1 reaching Bob
    Bob crashes in round 2 reaching nobody
    """
  expect story(schedule) == """
    2 nodes, and a limit of 1 crash.

    Start
      node  value  knows crashed  was told of  waste  deadline  decision
      Ada   7      -              -            0      2         -
      Bob   5      -              -            0      2         -

    Round 1
      Ada crashes, reaching Bob.
      node  value  knows crashed  was told of  waste  deadline  decision
      Bob   5      -              -            0      2         -
      Discovered by at least one survivor: 0 crashes in 1 round.

    Round 2
      Bob crashes, reaching nobody.
      node  value  knows crashed  was told of  waste  deadline  decision
      Discovered by at least one survivor: 0 crashes in 2 rounds.

    With 2 crashes, the limit of 1 is broken, and agreement isn't promised.
    Nobody survives.

    """
}

test "past the limit, survivors can decide one value in different rounds" {
  schedule = """
    limit 1
    Ada starts with 1
    Bob starts with 2
    Cy starts with 3
    Dee starts with 4
    Eve starts with 5
    Cy crashes in round 1 reaching Ada
    Dee crashes in round 1 reaching Ada
    Eve crashes in round 1 reaching Ada
    """
  expect story(schedule) == """
    5 nodes, and a limit of 1 crash.

    Start
      node  value  knows crashed  was told of  waste  deadline  decision
      Ada   1      -              -            0      2         -
      Bob   2      -              -            0      2         -
      Cy    3      -              -            0      2         -
      Dee   4      -              -            0      2         -
      Eve   5      -              -            0      2         -

    Round 1
      Cy crashes, reaching Ada.
      Dee crashes, reaching Ada.
      Eve crashes, reaching Ada.
      node  value  knows crashed  was told of  waste  deadline  decision
      Ada   1      -              -            0      2         -
      Bob   1      Cy, Dee, Eve   -            2      0         Ada's 1 in round 1
      Discovered by at least one survivor: 3 crashes in 1 round.

    Round 2
      node  value  knows crashed  was told of   waste  deadline  decision
      Ada   1      Cy, Dee, Eve   Cy, Dee, Eve  2      0         Ada's 1 in round 2
      Bob   1      Cy, Dee, Eve   Cy, Dee, Eve  2      0         Ada's 1 in round 1
      Discovered by at least one survivor: 3 crashes in 2 rounds.

    With 3 crashes, the limit of 1 is broken, and agreement isn't promised.
    The survivors decide 1, but in different rounds.

    """
}

test "past the limit, a tie can go to a different owner at each survivor" {
  schedule = """
    limit 0
    Ada starts with 3
    Bob starts with 3
    Cy starts with 5
    Ada crashes in round 1 reaching Cy
    """
  expect story(schedule) == """
    3 nodes, and a limit of 0 crashes.

    Start
      node  value  knows crashed  was told of  waste  deadline  decision
      Ada   3      -              -            0      1         -
      Bob   3      -              -            0      1         -
      Cy    5      -              -            0      1         -

    Round 1
      Ada crashes, reaching Cy.
      node  value  knows crashed  was told of  waste  deadline  decision
      Bob   3      Ada            -            0      1         Bob's 3 in round 1
      Cy    3      -              -            0      1         Ada's 3 in round 1
      Discovered by at least one survivor: 1 crash in 1 round.

    With 1 crash, the limit of 0 is broken, and agreement isn't promised.
    The survivors happen to agree on 3 in round 1.

    """
}
