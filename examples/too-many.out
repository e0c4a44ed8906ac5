4 nodes, and a limit of 1 crash.

Start
  node  value  knows crashed  was told of  waste  deadline  decision
  Ada   7      -              -            0      2         -
  Bob   5      -              -            0      2         -
  Cy    1      -              -            0      2         -
  Dee   3      -              -            0      2         -

Round 1
  Cy crashes, reaching Dee.
  node  value  knows crashed  was told of  waste  deadline  decision
  Ada   3      Cy             -            0      2         -
  Bob   3      Cy             -            0      2         -
  Dee   1      -              -            0      2         -
  Discovered by at least one survivor: 1 crash in 1 round.

Round 2
  Dee crashes, reaching Ada.
  node  value  knows crashed  was told of  waste  deadline  decision
  Ada   1      Cy             Cy           0      2         Cy's 1 in round 2
  Bob   3      Cy, Dee        Cy           0      2         Dee's 3 in round 2
  Discovered by at least one survivor: 2 crashes in 2 rounds.

With 2 crashes, the limit of 1 is broken, and agreement isn't promised.
The survivors decide different values.
