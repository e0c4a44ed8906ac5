# Reviews

## 2027-01-08, of commit 94d2170

**No bug found.**

### For the owner to decide
Both are deliberate, and NOTES.md has them.

1. **A tie doesn't always go to the earliest node.** This closes with "Every survivor decides Bob's 3
   in round 2", though the ticket asks for the earliest node that started with the value, which is
   Ada:

       limit 1
       Ada starts with 3
       Bob starts with 3
       Cy starts with 5
       Ada crashes in round 1 reaching nobody

   It's the same if Ada reaches only a node that crashes before it can pass her value on. Naming her
   would break the spec's "a node reasons only from messages that it actually received", so the
   program's choice looks right. But the report doesn't say why she was passed over, and a class can
   see her 3 in the first table.
2. **If the limit leaves one survivor, the decision can come after common knowledge.** With
   `limit 1`, `Ada starts with 7` and `Bob starts with 5`, the report says "It is now common
   knowledge" after round 2, while `--depth` shows "without end" from round 1. That's true, and the
   owner's own cases have it, but a class that sees only the report may take "now" for "only now".

### What was tried
- 20,000 random schedules of 1 to 10 nodes, with many ties and about 2,900 past the limit. Every
  report matched a separate model's, byte for byte. That model keeps all the nodes that each has word
  of, and chooses the owner only at the decision.
- `--depth` and every round's `--why` on 600 random schedules of up to 5 nodes, with any limit. "Known
  by" was worked out again, and each of the 5,750 steps was checked as printed: its node can't tell
  the schedules apart, it keeps to the limit, it has a mark for each change, and it can be run.
- The given cases, apart from the three that the ticket replaced, and every output in examples/.
- Odd text: keywords and digits as names, wide, right-to-left and accented names, the 64-bit extremes
  as values and rounds, stray commas and `#`, a repeated listener, UTF-16, and a schedule given twice.
- Odd use: wrong and repeated options, a folder, a link, a pipe, a full disk, the report piped back
  in, and burst.txt cut at every byte. A cut file that's still a valid schedule is run as it stands.
- Size: with a crash in every round, 400 nodes take 25 s and 1.2 GB, as README.md says. 10,000 nodes
  with a limit of 1 take 4 s, and the largest `--depth` takes under 2 s.

## 2027-01-08, a second review, of commit 10c1e99

**No bug found.** This one looked where the first didn't.

### For the owner to decide
The two points above still stand. One more is minor:

3. **An invisible character outside a name gets a puzzling refusal.** `Ada starts with 3` with a
   zero-width space after the 3, as pasted text can have, gives what looks like "'3' isn't a whole
   number that fits 64 bits". A byte order mark before a comment in mid-file, as when two files are
   joined, gives "expected a line such as 'Ada starts with 7'". Both exit with 1 and name the right
   line, so no answer is wrong, but the user can't see what to mend.

### What was tried
- `--depth` and every round's `--why` on 496 random schedules of 5 nodes with limits of 2 to 4, which
  the tests' model doesn't reach. A separate model listed every possible world, up to 69 million.
  All 2,578 depths and "known by" lists matched it. Each of the 70,844 steps was genuine, kept its
  chain shortest, and had the fewest marks, then the earliest node, and only the allowed values,
  even at the 64-bit extremes. 432 chains were asked for twice and came out the same. The slowest
  answer took about 1 s.
- Every pattern of crashes for 1 to 4 nodes, with every limit, and random values: 30,222 runs, of
  which 13,689 break the limit. The decisions, owners, warnings, closing sentences and number of late
  crashes were right. Within the limit, the closing waste always follows from the "Discovered" lines.
- Each of 144,762 Unicode characters at both ends of a name, which was then spelled with its accents
  apart as a listener. Only `#`, controls, line ends and direction marks were refused. Spaces and
  the comma separate words, and every other name was matched, and printed as written.
- Near misses: `+3`, `007`, `1,000`, `3.0`, `0x10`, `reaching B and C`, `reaching nobody, B`, a wrapped
  list of listeners, two lines run together, and escape codes. Each is read rightly or refused.
- Input typed at a terminal or sent a byte at a time, a writer or reader that stalls for 75 s,
  non-blocking and named pipes, closed streams, odd file names, and the example in `--help`.
- Other large shapes: a 1 MB name, 100,000 accents on one letter, a million listeners, a mistake
  after a million lines, 500 to 1,000 crashes in one round, and 500 rounds. None took over 2 s.
