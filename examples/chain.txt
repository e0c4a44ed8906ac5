# The same three crashes as in burst.txt, but one in each round. Cy's value is passed from one
# crashing node to the next, and all four rounds are needed before Bob hears of it.
limit 3

Ada starts with 7
Bob starts with 5
Cy starts with 1
Dee starts with 3
Eve starts with 9

Cy crashes in round 1 reaching Dee
Dee crashes in round 2 reaching Eve
Eve crashes in round 3 reaching Ada
