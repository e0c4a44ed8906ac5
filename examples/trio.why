After round 1, it is known only to depth 1 that some node started with 3.

The real schedule so far:
  limit 1
  Ada starts with 7
  Bob starts with 5
  Cy starts with 3

Step 1: Ada can't tell that from:
  limit 1
  Ada starts with 7
  Bob starts with 5
  Cy starts with 3
  Cy crashes in round 1 reaching Ada  # changed

Step 2: Bob can't tell that from:
  limit 1
  Ada starts with 7
  Bob starts with 5
  Cy starts with 4  # changed
  Cy crashes in round 1 reaching Ada

In that schedule, no node started with 3.
