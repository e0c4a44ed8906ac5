3 nodes, and a limit of 1 crash.

Start
  node  value  knows crashed  was told of  waste  deadline  decision
  Ada   7      -              -            0      2         -
  Bob   5      -              -            0      2         -
  Cy    3      -              -            0      2         -

Round 1
  node  value  knows crashed  was told of  waste  deadline  decision
  Ada   3      -              -            0      2         -
  Bob   3      -              -            0      2         -
  Cy    3      -              -            0      2         -
  Discovered by at least one survivor: 0 crashes in 1 round.

Round 2
  node  value  knows crashed  was told of  waste  deadline  decision
  Ada   3      -              -            0      2         Cy's 3 in round 2
  Bob   3      -              -            0      2         Cy's 3 in round 2
  Cy    3      -              -            0      2         Cy's 3 in round 2
  Discovered by at least one survivor: 0 crashes in 2 rounds.

Every survivor decides Cy's 3 in round 2 (limit 1 + 1 - waste 0).
It is now common knowledge that some node started with 3:
every survivor knows it, knows that every survivor knows it, and so on without end.

How deeply is it known that some node started with 3?
  round  known by      depth
  0      Cy            0
  1      Ada, Bob, Cy  1
  2      Ada, Bob, Cy  without end
