# Deciding in the Same Round

A worked example of **common knowledge**: a fact that everyone knows, everyone knows that everyone
knows, and so on without end. Some nodes have to decide one value *in the same round*, although up
to a declared limit of them may crash, and a crashing node's last message reaches only some of the
others. They can do so only once it's common knowledge that somebody started with that value. The
surprise is that many crashes at once bring that moment *sooner*.

## Running it

    stet build
    tmp/main examples/burst.txt

With no file, it reads standard input. That example's schedule is:

    limit 3

    Ada starts with 7
    Bob starts with 5
    Cy starts with 1
    Dee starts with 3
    Eve starts with 9

    Cy crashes in round 1 reaching nobody
    Dee crashes in round 1 reaching Ada
    Eve crashes in round 1 reaching Bob

After a table of the start, it prints:

    Round 1
      Cy crashes, reaching nobody.
      Dee crashes, reaching Ada.
      Eve crashes, reaching Bob.
      node  value  knows crashed  was told of  waste  deadline  decision
      Ada   3      Cy, Eve        -            1      3         -
      Bob   5      Cy, Dee        -            1      3         -
      Discovered by at least one survivor: 3 crashes in 1 round.

    Round 2
      node  value  knows crashed  was told of   waste  deadline  decision
      Ada   3      Cy, Dee, Eve   Cy, Dee, Eve  2      2         Dee's 3 in round 2
      Bob   3      Cy, Dee, Eve   Cy, Dee, Eve  2      2         Dee's 3 in round 2
      Discovered by at least one survivor: 3 crashes in 2 rounds.

    Every survivor decides Dee's 3 in round 2 (limit 3 + 1 - waste 2).
    It is now common knowledge that some node started with 3:
    every survivor knows it, knows that every survivor knows it, and so on without end.

If the limit is one less than the number of nodes, "now" needn't mean "only now", so a run that
keeps to it ends with one more line:

    The limit lets all but one node crash, so this may have been common knowledge sooner.

| In examples/ | What it shows |
|-|-|
| burst.txt | Three crashes in one round save two rounds. |
| chain.txt | The same three, one in each round, save nothing. |
| witness.txt | The saving outlives the only node that saw the burst. |
| too-many.txt | One crash past the limit, and the survivors disagree. |
| trio.txt | Everyone knows the value after one round, and that's still too soon. |

Lines come in any order, and `#` starts a comment. A name is one word, a value is a whole number,
and the limit is less than the number of nodes. The exit code is 0 for a run that was printed, 1 for
a mistake in the schedule, 2 for a wrong option, an unreadable file or a question that's refused,
and 3 if output was lost. If the reader of a pipe stops early, as `head` does, it ends quietly with
141.

If a refused line has invisible characters outside its comment, as pasted text can, the message
names each of them, as in "(the line has an invisible character: U+200B)".

There's no cap on a cluster's size, but the whole run is held in memory. With a crash in every
round, 100 nodes take a fifth of a second, 300 take 5 to 10 seconds and 500 MB, and 400 take half a
minute and over 1 GB.

## How deep the knowledge goes

Two options are about the fact that some node started with the decided value. After a round, its
*depth* is 0 if some live node doesn't know it, 1 if all know it but not all know that all do, and
so on. Round 0 is the start. In examples/trio.txt, Ada, Bob and Cy start with 7, 5 and 3, the limit
is 1, and nobody crashes. `tmp/main --depth examples/trio.txt` prints the usual report, and then:

    How deeply is it known that some node started with 3?
      round  known by      depth
      0      Cy            0
      1      Ada, Bob, Cy  1
      2      Ada, Bob, Cy  without end

Everyone knows it after round 1, so why not decide then? `tmp/main --why 1 examples/trio.txt` prints
a shortest chain of doubts, in place of the report:

    After round 1, it is known only to depth 1 that some node started with 3.

    The real schedule so far:
      limit 1
      Ada starts with 7
      Bob starts with 5
      Cy starts with 3

    Step 1: Ada can't tell that from:
      limit 1
      Ada starts with 7
      Bob starts with 5
      Cy starts with 3
      Cy crashes in round 1 reaching Ada  # changed

    Step 2: Bob can't tell that from:
      limit 1
      Ada starts with 7
      Bob starts with 5
      Cy starts with 4  # changed
      Cy crashes in round 1 reaching Ada

    In that schedule, no node started with 3.

For all Ada knows, Cy crashed and reached only her. Bob would then have heard nothing of the 3. So
Ada doesn't know that Bob knows. A chain always has one step more than the depth, and each of its
schedules can be run as it's printed. Where the fact is common knowledge there's no chain, and
`--why` just says so. If the limit leaves one survivor, that can be before the decision.

Both options refuse more than 5 nodes, and a run that breaks the limit. `--why` also refuses a round
that isn't one of the run's, and the two can't be used together. The largest case is 5 nodes with a
limit of 4, no crash and one shared value. It takes a second or two and 250 MB, and its depth in
round 3 is 276.

## What each node does

In every round it sends everyone its value, whose value that is, and the crashes that it knows of.
Then it works out:

| Column | Meaning |
|-|-|
| value | The lowest value that it has received. |
| knows crashed | The nodes that it didn't hear from in this round. |
| was told of | The crashes named in this round's messages, its own included. |
| waste | The most that discovered crashes have outrun the rounds. In round r, that's the greatest of its earlier waste, (number it knows crashed) − r, and (number it was told of) − (r − 1). |
| deadline | limit + 1 − waste. When that round ends, it decides its value. |
| decision | That value, its *owner* and the round. The owner is the node that started with the value, even if it has since crashed. |

If several nodes started with the value, the owner is the one whose `starts with` line is earliest,
of those that the deciding node has word of, even at second hand. So if Ada and Bob both start with
3, and Ada crashes in round 1 reaching nobody, the survivors decide Bob's 3. They can't know what
Ada had. If the run keeps to the limit, the report explains that just after "Every survivor
decides", with a line for each node before the owner that started with the value, in their order:

    Ada also started with 3, but word of that reached no survivor.

The idea is from Dwork and Moses, *Knowledge and Common Knowledge in a Byzantine Environment: Crash
Failures* (1990). Keeping the survivors' values apart costs one newly discovered crash in every
round, so each crash beyond that is wasted. The rules are in src/node.stet, the network in
src/cluster.stet, and the argument in src/proofs/theorem.stet. src/proofs/attained.stet shows why the decision is
common knowledge, and src/proofs/no_sooner.stet why it couldn't have been earlier. The search for depths
and chains starts in src/chains.stet.

## What's proved, and what's tested

**Proved** of the simulated run, for any number of nodes, any values and any schedule (the claims on
`run` in src/cluster.stet):
- The run ends as soon as no live node is undecided, so a later crash can't count against the limit.
- If no more nodes have crashed than the limit when the run ends, there are survivors, and they all
  decide the same value, with the same owner, in the same round. Nobody decides before it.
- That round is exactly limit + 1 − waste, where the waste is worked out from the schedule itself.
  Each survivor ends with that same waste, so its last deadline is the round in which it decides.
- In that round, it's common knowledge that some node started with the decided value.
- In no earlier round is that common knowledge of any value, as long as the limit leaves two
  survivors (and there are fewer than 2³² nodes). If it leaves just one, it can come sooner.
- However many crash, every survivor has decided by round limit + 1, and the node that a decision
  names really started with its value.
- A node decides the lowest starting value that it has word of, even at second hand. The owner is
  the earliest node that it has heard started with that value. So the nodes' order only breaks ties.
- A node begins with just its own value, its place in the order and the limit. Its state after a
  round follows from its earlier state and the messages that reached it. It never takes a live node
  for crashed.

Common knowledge is defined in src/terms/knowledge.stet, without the nodes' rules. A survivor knows a fact
if it holds under every schedule that the survivor couldn't tell from the real one, even if every
message had carried all that its sender had seen. Those schedules have the same number of nodes and
the same limit, and keep to it.

**Proved** of the command (reading the text and printing the answers are only tested, as listed below):
- No input makes it panic, though a large one can run it out of memory.
- Its own code writes standard output by one library function, and it exits with 3 whenever that
  fails. The library that reads the options is never asked to print the help itself.
- The numbers that go into "Every survivor decides" are right: the round is limit + 1 − waste, and
  it's then common knowledge that some node started with the value.
- If the closing sentences stop at "without end.", that wasn't common knowledge in any earlier round
  (given fewer than 2³² nodes).
- Each decision that goes into the report has an owner that started with its value.
- A node goes into an "also started with" line only if it started with the decided value, and no
  chain of messages led from it to any survivor. The nodes that are found for those lines are just
  the ones before the owner that started with that value.
- It never warns of a broken limit when the run has kept to it.
- Once the lines have been read, putting them together into a schedule loses and changes nothing.
  The limit, names and values stay as they were read. Each crash goes to the node that it names,
  with its round and listeners, and no other node crashes.

**Proved** of `--depth` and `--why`, by the same definition of knowledge (the claims in
src/inquiry.stet, and on `knowers` and `so_far` in src/chains.stet):
- They're about the value that the run decides. A schedule is refused just when it has more than 5
  nodes or its run breaks the limit, and a round just when it isn't one of the run's.
- Every chain is genuine. Each schedule keeps to the limit, each named node is alive in both of its
  schedules and can't tell them apart, and nobody starts with the value in the last. The first has
  the real values, and the same nodes alive and hearing each other as in the real run so far.
- Each depth is the true one: the fact is known to that depth, and not to the next. The chain has
  exactly one step more. There's no chain, and the depth is "without end", just when the fact is
  common knowledge.
- The nodes that are found for "known by" are just the live ones that know the fact.

**Only tested:**
- How `--depth` and `--why` print their answers, with marks such as `# changed`. Also which values a
  chain uses, which listeners it leaves out, and that each step has the fewest marks and then the
  earliest node. Random runs are compared with a plain model that lists every possible schedule, for
  up to 4 nodes with any limit, and 5 nodes with a limit up to 1.
- That the search ends, and within 10 seconds. A script times the largest case.
- Reading the text: that each line is read as it's written, that the nodes' order is that of their
  `starts with` lines, which spellings count as one name, and that a good schedule is accepted.
  Random schedules are written in many layouts and spellings and read back, and each kind of mistake
  is checked for its message. So is the naming of invisible characters, with random ones put into
  refused lines.
- Printing the report: that the tables and the closing lines show what the nodes really hold and
  decide, with the right names, and that a run past the limit always gets its warning and the right
  sentence after it. Whole reports are compared with a plain model's on random schedules, within the
  limit and past it, with names that are long or not ASCII. Each example's output is beside it in
  examples/, and is checked in full.
- The other exit codes, and that a full disk really makes the writing fail. A script tries that with
  a report, `--depth`, `--why` and the help.

As a check on the definition of common knowledge, a test also works it out in its own way. It lists
every schedule with values 0 and 1 for eight small clusters, up to 4 nodes with a limit of 2 and 5
nodes with a limit of 1.
