# Only Cy sees two crashes in round 1, and Cy crashes before telling anyone. The silence of all
# three then gives Ada and Bob the same deadline that Cy had.
limit 3

Ada starts with 7
Bob starts with 5
Cy starts with 1
Dee starts with 3
Eve starts with 9

Dee crashes in round 1 reaching Ada, Bob
Eve crashes in round 1 reaching Ada, Bob
Cy crashes in round 2 reaching nobody
