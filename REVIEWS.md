# Reviews

## 2027-01-08, of commit 94d2170

**No bug found.**

### For the owner to decide
Both are deliberate, and NOTES.md has them.

1. **A tie doesn't always go to the earliest node.** This closes with "Every survivor decides Bob's 3
   in round 2", though the ticket asks for the earliest node that started with the value, which is
   Ada:

       limit 1
       Ada starts with 3
       Bob starts with 3
       Cy starts with 5
       Ada crashes in round 1 reaching nobody

   It's the same if Ada reaches only a node that crashes before it can pass her value on. Naming her
   would break the spec's "a node reasons only from messages that it actually received", so the
   program's choice looks right. But the report doesn't say why she was passed over, and a class can
   see her 3 in the first table.
2. **If the limit leaves one survivor, the decision can come after common knowledge.** With
   `limit 1`, `Ada starts with 7` and `Bob starts with 5`, the report says "It is now common
   knowledge" after round 2, while `--depth` shows "without end" from round 1. That's true, and the
   owner's own cases have it, but a class that sees only the report may take "now" for "only now".

### What was tried
- 20,000 random schedules of 1 to 10 nodes, with many ties and about 2,900 past the limit. Every
  report matched a separate model's, byte for byte. That model keeps all the nodes that each has word
  of, and chooses the owner only at the decision.
- `--depth` and every round's `--why` on 600 random schedules of up to 5 nodes, with any limit. "Known
  by" was worked out again, and each of the 5,750 steps was checked as printed: its node can't tell
  the schedules apart, it keeps to the limit, it has a mark for each change, and it can be run.
- The given cases, apart from the three that the ticket replaced, and every output in examples/.
- Odd text: keywords and digits as names, wide, right-to-left and accented names, the 64-bit extremes
  as values and rounds, stray commas and `#`, a repeated listener, UTF-16, and a schedule given twice.
- Odd use: wrong and repeated options, a folder, a link, a pipe, a full disk, the report piped back
  in, and burst.txt cut at every byte. A cut file that's still a valid schedule is run as it stands.
- Size: with a crash in every round, 400 nodes take 25 s and 1.2 GB, as README.md says. 10,000 nodes
  with a limit of 1 take 4 s, and the largest `--depth` takes under 2 s.
