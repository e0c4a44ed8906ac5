# The nodes are promised at most one crash, and there are two. Ada and Bob end up disagreeing.
limit 1

Ada starts with 7
Bob starts with 5
Cy starts with 1
Dee starts with 3

Cy crashes in round 1 reaching Dee
Dee crashes in round 2 reaching Ada
