# Three nodes crash at once. Neither survivor sees all three, but between them they do, and they
# decide two rounds early.
limit 3

Ada starts with 7
Bob starts with 5
Cy starts with 1
Dee starts with 3
Eve starts with 9

Cy crashes in round 1 reaching nobody
Dee crashes in round 1 reaching Ada
Eve crashes in round 1 reaching Bob
