# Notes

## Rules that must always hold
While no more nodes have crashed than the limit:
1. All survivors decide, and they decide the same value and name the same node as its owner.
2. They decide in exactly the same round, and nobody decides before it.
3. That round is the limit plus one, less the most that discovered crashes ever outran the rounds.
   It's every survivor's deadline by then.
4. In that round it's common knowledge that some node started with the decided value. If the limit
   leaves two survivors, that isn't common knowledge of any value sooner. If it leaves one, it can
   be, as `--depth` and `--why` show. Rule 3 still sets the round, and the report says that common
   knowledge may have come sooner, however many really crash, and even of a single node.

However many crash:

5. Nobody decides later than the limit plus one.
6. A decided value is one that some node started with, and the decision names such a node.
7. A node reasons only from the messages that reached it, and never takes a live node for crashed.
8. A run ends as soon as every live node has decided.
9. No input makes the command panic.

With `--depth` and `--why`:

10. Every chain is genuine: each schedule keeps to the limit, each named node is alive in both of
    its schedules and can't tell them apart, and nobody starts with the decided value in the last.
11. A printed depth is the true one. The chain for that round has exactly one step more, and
    "without end" appears only for common knowledge.

In what the command tells its user:

12. Within the limit, the report says that word of a node's value reached no survivor only when
    that's true, and says it of every earlier node that the tie passed over.
13. A refused line's invisible characters, outside its comment, are always named.
14. Standard output that's lost to a full disk always gives exit code 3, whatever was being printed.
    A refusal whose message is lost keeps its 1 or 2.

## Other rules
- Past the limit, a node that has decided keeps sending and never changes its decision. A deadline
  may jump into the past, even below round 1, and the node then decides at once. The sentence after
  the warning goes by values and rounds alone, so survivors that name different owners of one value
  in one round still "happen to agree".
- A crash that's scheduled after the run has ended never happens, and is mentioned at the end.
- A node that crashes in a round receives nothing and decides nothing in that round.
- Two spellings are one name if they differ only in invisible characters, or in whether an accent is
  typed apart from its letter. Case counts, and so does the alphabet: Latin A isn't Greek Α. A name
  is printed as its `starts with` line has it.
- A name can't be `nobody`, `-` or wholly invisible, or hold control characters or marks that change
  the direction of text.
- "Invisible" means Unicode's default ignorable characters, for names and refusals alike. A refusal
  names each once, in the order they first come. A byte order mark that begins the file isn't one.
- A comma in a schedule counts as a space, and so does any of Unicode's, such as a no-break space.
- A line, and its comment, ends at any of Unicode's line ends, such as a bare carriage return.
- `--depth` and `--why` answer within 10 seconds. They refuse a run that breaks the limit, even if
  it does so only after the round that's asked about.
- A wrong command line, such as both options or a ROUND that isn't a number, is reported before a
  mistake in the schedule. The other refusals come after it.
- A chain's schedules list the limit, the starts and then the crashes, in the nodes' order. They
  leave out crashes after ROUND, and listeners that don't outlive the round of the crash.
- In a chain, a node starts with the decided value V or its real one. One that really has V may have
  V + 1 instead, or V − 1 if that wouldn't fit.
- Of the steps that keep a chain shortest, it takes one with the fewest marks, and then the earliest
  named node. A crash that has gone counts as a mark. The same input always gives the same chain.
