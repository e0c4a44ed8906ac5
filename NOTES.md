# Notes

## Open questions
- What should happen when more nodes crash than the declared limit? The spec promises nothing then.
  The run is played anyway, and ends with a warning, since seeing the promise break is a good lesson.
- May the limit equal the number of nodes? It's refused, since there might be nobody left to decide.
- If the limit leaves just one survivor, should the nodes decide a round sooner? With 2 nodes, a
  limit of 1 and no crash, they decide in round 2, though the value is common knowledge in round 1.
  The deadline starts at the limit plus one for every cluster, which keeps to one formula. The
  alternative is to start it at the limit in this case, and explain the exception in the report.
- Does it need to run clusters of many hundreds? Any size is accepted, and with a crash in every
  round, twice the nodes take some 16 times as long and 8 times the memory, until that runs out.
  The alternatives are to refuse large clusters, or to print each round as it's played, which
  would save the memory but not the time.

## Rules that must always hold
While no more nodes have crashed than the limit:
1. All survivors decide, and they decide the same value.
2. They decide in exactly the same round, and nobody decides before it.
3. That round is the limit plus one, less the most that discovered crashes ever outran the rounds.
   It's every survivor's deadline by then.
4. In that round it's common knowledge that some node started with the decided value. If the limit
   leaves two survivors, that isn't common knowledge of any value sooner.

However many crash:

5. Nobody decides later than the limit plus one.
6. A decided value is one that some node started with.
7. A node reasons only from the messages that reached it, and never takes a live node for crashed.
8. A run ends as soon as every live node has decided.
9. No input makes the command panic.

## Other rules
- A crash that's scheduled after the run has ended never happens, doesn't count against the limit,
  and is mentioned at the end.
- A node that crashes in a round receives nothing and decides nothing in that round.
- Past the limit, a node that has decided keeps sending and never changes its decision. A deadline
  may then jump into the past, even below round 1, and the node decides at once.
- Two spellings are one name if they differ only in invisible characters, or in whether an accent is
  typed apart from its letter. Case counts, and so does the alphabet: Latin A isn't Greek Α. A name
  is printed as its `starts with` line has it.
- A name can't be `nobody`, `-` or wholly invisible, or hold control characters or marks that change
  the direction of text.
- A comma in a schedule counts as a space, and so does any of Unicode's, such as a no-break space.
- A line, and its comment, ends at any of Unicode's line ends, such as a bare carriage return.
