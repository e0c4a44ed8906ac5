5 nodes, and a limit of 3 crashes.

Start
  node  value  knows crashed  was told of  waste  deadline  decision
  Ada   7      -              -            0      4         -
  Bob   5      -              -            0      4         -
  Cy    1      -              -            0      4         -
  Dee   3      -              -            0      4         -
  Eve   9      -              -            0      4         -

Round 1
  Cy crashes, reaching nobody.
  Dee crashes, reaching Ada.
  Eve crashes, reaching Bob.
  node  value  knows crashed  was told of  waste  deadline  decision
  Ada   3      Cy, Eve        -            1      3         -
  Bob   5      Cy, Dee        -            1      3         -
  Discovered by at least one survivor: 3 crashes in 1 round.

Round 2
  node  value  knows crashed  was told of   waste  deadline  decision
  Ada   3      Cy, Dee, Eve   Cy, Dee, Eve  2      2         Dee's 3 in round 2
  Bob   3      Cy, Dee, Eve   Cy, Dee, Eve  2      2         Dee's 3 in round 2
  Discovered by at least one survivor: 3 crashes in 2 rounds.

Every survivor decides Dee's 3 in round 2 (limit 3 + 1 - waste 2).
It is now common knowledge that some node started with 3:
every survivor knows it, knows that every survivor knows it, and so on without end.
