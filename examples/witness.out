5 nodes, and a limit of 3 crashes.

Start
  node  value  knows crashed  was told of  waste  deadline  decision
  Ada   7      -              -            0      4         -
  Bob   5      -              -            0      4         -
  Cy    1      -              -            0      4         -
  Dee   3      -              -            0      4         -
  Eve   9      -              -            0      4         -

Round 1
  Dee crashes, reaching Ada, Bob.
  Eve crashes, reaching Ada, Bob.
  node  value  knows crashed  was told of  waste  deadline  decision
  Ada   1      -              -            0      4         -
  Bob   1      -              -            0      4         -
  Cy    1      Dee, Eve       -            1      3         -
  Discovered by at least one survivor: 2 crashes in 1 round.

Round 2
  Cy crashes, reaching nobody.
  node  value  knows crashed  was told of  waste  deadline  decision
  Ada   1      Cy, Dee, Eve   -            1      3         -
  Bob   1      Cy, Dee, Eve   -            1      3         -
  Discovered by at least one survivor: 3 crashes in 2 rounds.

Round 3
  node  value  knows crashed  was told of   waste  deadline  decision
  Ada   1      Cy, Dee, Eve   Cy, Dee, Eve  1      3         Cy's 1 in round 3
  Bob   1      Cy, Dee, Eve   Cy, Dee, Eve  1      3         Cy's 1 in round 3
  Discovered by at least one survivor: 3 crashes in 3 rounds.

Every survivor decides Cy's 1 in round 3 (limit 3 + 1 - waste 1).
It is now common knowledge that some node started with 1:
every survivor knows it, knows that every survivor knows it, and so on without end.
