5 nodes, and a limit of 3 crashes.

Start
  node  value  knows crashed  was told of  waste  deadline  decision
  Ada   7      -              -            0      4         -
  Bob   5      -              -            0      4         -
  Cy    1      -              -            0      4         -
  Dee   3      -              -            0      4         -
  Eve   9      -              -            0      4         -

Round 1
  Cy crashes, reaching Dee.
  node  value  knows crashed  was told of  waste  deadline  decision
  Ada   3      Cy             -            0      4         -
  Bob   3      Cy             -            0      4         -
  Dee   1      -              -            0      4         -
  Eve   3      Cy             -            0      4         -
  Discovered by at least one survivor: 1 crash in 1 round.

Round 2
  Dee crashes, reaching Eve.
  node  value  knows crashed  was told of  waste  deadline  decision
  Ada   3      Cy, Dee        Cy           0      4         -
  Bob   3      Cy, Dee        Cy           0      4         -
  Eve   1      Cy             Cy           0      4         -
  Discovered by at least one survivor: 2 crashes in 2 rounds.

Round 3
  Eve crashes, reaching Ada.
  node  value  knows crashed  was told of  waste  deadline  decision
  Ada   1      Cy, Dee        Cy, Dee      0      4         -
  Bob   3      Cy, Dee, Eve   Cy, Dee      0      4         -
  Discovered by at least one survivor: 3 crashes in 3 rounds.

Round 4
  node  value  knows crashed  was told of   waste  deadline  decision
  Ada   1      Cy, Dee, Eve   Cy, Dee, Eve  0      4         Cy's 1 in round 4
  Bob   1      Cy, Dee, Eve   Cy, Dee, Eve  0      4         Cy's 1 in round 4
  Discovered by at least one survivor: 3 crashes in 4 rounds.

Every survivor decides Cy's 1 in round 4 (limit 3 + 1 - waste 0).
It is now common knowledge that some node started with 1:
every survivor knows it, knows that every survivor knows it, and so on without end.
