# Deciding in the Same Round

This program gives a class a worked example of **common knowledge**: a fact that everyone knows,
everyone knows that everyone knows, and so on without end.

Some nodes each start with a value, and exchange messages in rounds. They have to decide one of
those values *in the same round*, although up to a declared limit of them may crash, and a crashing
node's last message reaches only some of the others. They can do so only once it's common knowledge
that somebody started with that value. The surprise is that many crashes at once bring that moment
*sooner*. You write a schedule of the crashes, and the program shows what each node knows in each
round, and when it decides.

## Writing a schedule

A schedule has three kinds of line:

- `limit COUNT` tells the nodes how many of them may crash. There is just one such line, and COUNT
  is from 0 to one less than the number of nodes.
- `NAME starts with VALUE` adds a node. A name is one word, and a value is a whole number that fits
  64 bits. The order of these lines is the order of the nodes.
- `NAME crashes in round ROUND reaching LISTENERS` makes a node crash, which it can do only once.
  Rounds count from 1. In that round its message gets only to the listeners, and after that it's
  silent. LISTENERS is a list of names, such as `Ada, Bob`, or the word `nobody`.

The lines may come in any order, and `#` starts a comment. This is the schedule in
examples/burst.txt:

    limit 3

    Ada starts with 7
    Bob starts with 5
    Cy starts with 1
    Dee starts with 3
    Eve starts with 9

    Cy crashes in round 1 reaching nobody
    Dee crashes in round 1 reaching Ada
    Eve crashes in round 1 reaching Bob

## Running it

From the top of the project, build the program and give it a schedule. With no file, or with `-`, it
reads standard input.

    stet build
    tmp/main examples/burst.txt

In every round, each node sends everyone its value, whose value that is, and the crashes that it
knows of. The report has a table for the start and for each round, with a row for each live node:

| Column | Meaning |
|-|-|
| value | The lowest value that it has received. |
| knows crashed | The nodes that it didn't hear from in this round. |
| was told of | The crashes named in this round's messages, its own included. |
| waste | The most that discovered crashes have outrun the rounds. In round r, that's the greatest of its earlier waste, (number it knows crashed) − r, and (number it was told of) − (r − 1). |
| deadline | limit + 1 − waste. When that round ends, it decides its value. |
| decision | That value, its *owner* and the round. The owner is the node that started with the value, even if it has since crashed. |

After the table of the start, the example prints this. Its three crashes are all discovered in round
1, so the survivors decide in round 2 and needn't wait for round 4.

    Round 1
      Cy crashes, reaching nobody.
      Dee crashes, reaching Ada.
      Eve crashes, reaching Bob.
      node  value  knows crashed  was told of  waste  deadline  decision
      Ada   3      Cy, Eve        -            1      3         -
      Bob   5      Cy, Dee        -            1      3         -
      Discovered by at least one survivor: 3 crashes in 1 round.

    Round 2
      node  value  knows crashed  was told of   waste  deadline  decision
      Ada   3      Cy, Dee, Eve   Cy, Dee, Eve  2      2         Dee's 3 in round 2
      Bob   3      Cy, Dee, Eve   Cy, Dee, Eve  2      2         Dee's 3 in round 2
      Discovered by at least one survivor: 3 crashes in 2 rounds.

    Every survivor decides Dee's 3 in round 2 (limit 3 + 1 - waste 2).
    It is now common knowledge that some node started with 3:
    every survivor knows it, knows that every survivor knows it, and so on without end.

The idea is from Dwork and Moses, *Knowledge and Common Knowledge in a Byzantine Environment: Crash
Failures* (1990). Keeping the survivors' values apart costs one newly discovered crash in every
round, so each crash beyond that is wasted.

There are five schedules to try:

| In examples/ | What it shows |
|-|-|
| burst.txt | Three crashes in one round save two rounds. |
| chain.txt | The same three, one in each round, save nothing. |
| witness.txt | The saving outlives the only node that saw the burst. |
| too-many.txt | One crash past the limit, and the survivors disagree. |
| trio.txt | Everyone knows the value after one round, and that's still too soon. |

### Other ways that a report can end

If several nodes started with the value, the owner is the one whose `starts with` line is earliest,
of those that the deciding node has word of, even at second hand. So if Ada and Bob both start with
3, and Ada crashes in round 1 reaching nobody, the survivors decide Bob's 3. They can't know what
Ada had. If the run keeps to the limit, the report explains that just after "Every survivor
decides", with a line for each node before the owner that started with the value, in their order:

    Ada also started with 3, but word of that reached no survivor.

If the limit is one less than the number of nodes, "now" needn't mean "only now", so a run that
keeps to it ends with one more line:

    The limit lets all but one node crash, so this may have been common knowledge sooner.

If more nodes crash than the limit allows, the run is played anyway. It ends with a warning that
agreement isn't promised, and says what became of the survivors.

## How deep the knowledge goes

Two options are about the fact that some node started with the decided value. After a round, its
*depth* is 0 if some live node doesn't know it, 1 if all know it but not all know that all do, and
so on. Round 0 is the start. In examples/trio.txt, Ada, Bob and Cy start with 7, 5 and 3, the limit
is 1, and nobody crashes. `tmp/main --depth examples/trio.txt` prints the usual report, and then:

    How deeply is it known that some node started with 3?
      round  known by      depth
      0      Cy            0
      1      Ada, Bob, Cy  1
      2      Ada, Bob, Cy  without end

Everyone knows it after round 1, so why not decide then? `tmp/main --why 1 examples/trio.txt` prints
a shortest chain of doubts, in place of the report:

    After round 1, it is known only to depth 1 that some node started with 3.

    The real schedule so far:
      limit 1
      Ada starts with 7
      Bob starts with 5
      Cy starts with 3

    Step 1: Ada can't tell that from:
      limit 1
      Ada starts with 7
      Bob starts with 5
      Cy starts with 3
      Cy crashes in round 1 reaching Ada  # changed

    Step 2: Bob can't tell that from:
      limit 1
      Ada starts with 7
      Bob starts with 5
      Cy starts with 4  # changed
      Cy crashes in round 1 reaching Ada

    In that schedule, no node started with 3.

For all Ada knows, Cy crashed and reached only her. Bob would then have heard nothing of the 3. So
Ada doesn't know that Bob knows. A chain always has one step more than the depth, and each of its
schedules can be run as it's printed. Where the fact is common knowledge there's no chain, and
`--why` just says so. If the limit leaves one survivor, that can be before the decision.

Both options refuse more than 5 nodes, and a run that breaks the limit. `--why` also refuses a round
that isn't one of the run's, and the two can't be used together.

## Exit codes and sizes

| Code | Meaning |
|-|-|
| 0 | The answer was printed, even if the run broke the limit. |
| 1 | The schedule has a mistake. |
| 2 | An option is wrong, the file can't be read, or `--depth` or `--why` was refused. |
| 3 | Standard output was lost, as on a full disk. |
| 141 | The reader of a pipe stopped early, as `head` does. There's no message. |

If a refused line has invisible characters outside its comment, as pasted text can, the message
names each of them, as in "(the line has an invisible character: U+200B)".

There's no cap on a cluster's size, but the whole run is held in memory. With a crash in every
round, 100 nodes take a fifth of a second, 300 take 5 to 10 seconds and 500 MB, and 400 take half a
minute and over 1 GB. The largest case for `--depth` and `--why` is 5 nodes with a limit of 4, no
crash and one shared value. It takes a second or two and 250 MB, and its depth in round 3 is 276.

## What's proved

`stet prove` checks these for any number of nodes, any values and any schedule. They're about what
the program works out. Reading the schedule's text and printing the answers are only tested.

If no more nodes have crashed than the limit when the run ends:

- **The survivors decide together.** There are survivors, and they all decide the same value, with
  the same owner, in the same round. Nobody decides before it.
- **That round is exactly limit + 1 − waste,** where the waste is worked out from the schedule
  itself. Each survivor ends with that same waste, so that round is its last deadline.
- **It's then common knowledge** that some node started with the decided value. In no earlier round
  is that common knowledge of any value, as long as the limit leaves two survivors and there are
  fewer than 2³² nodes.

However many crash:

- **Every survivor has decided by round limit + 1.** The run ends as soon as they all have, so a
  later crash can't count against the limit.
- **A decided value is a starting value.** It's the lowest that the deciding node has word of, and
  its owner is the earliest node that started with it, of those that the deciding node has word of.
- **A node reasons only from the messages that reached it.** It begins with just its own value, its
  place in the order and the limit, and it never takes a live node for crashed.

Knowledge is defined without the nodes' rules. A survivor knows a fact if it holds under every
schedule that the survivor couldn't tell from the real one, even if every message had carried all
that its sender had seen. Those schedules have the same number of nodes and the same limit, and keep
to it. By that definition, these are proved of `--depth` and `--why`:

- **Each depth is the true one** for the value that the run decides, and the chain has exactly one
  step more. There's no chain, and no end to the depth, just when the fact is common knowledge. The
  nodes that are found for "known by" are just the live ones that know it.
- **Every chain is genuine.** It starts from the real values, with the same nodes alive and hearing
  each other as in the real run so far. Each schedule keeps to the limit, each named node is alive
  in both of its schedules and can't tell them apart, and nobody starts with the value in the last.
- A schedule is refused just when it has more than 5 nodes or its run breaks the limit, and a round
  just when it isn't one of the run's.

These are proved of the command:

- No input makes it panic, though a large one can run it out of memory. It exits with 3 whenever
  writing its standard output fails.
- Once the lines have been read, putting them together into a schedule loses, changes and adds
  nothing.
- Each decision that goes into the report has an owner that started with its value, and the numbers
  that go into "Every survivor decides" are right.
- The nodes that are found for "also started with" are just those before the owner that started with
  its value, and no word of them reached a survivor.
- A run that keeps to the limit is never warned that it broke it. If the decided value was common
  knowledge before the decision, the closing sentences end by saying that it may have been, given
  fewer than 2³² nodes.

The main claims are on `run` in src/cluster.stet, and in src/inquiry.stet. Their words are defined
in src/terms/, and AGENTS.md has a map of the other files.

## What's only tested

`stet test --scripts` checks the rest:

- **Reading a schedule** is tested by writing random ones in many layouts and spellings, and reading
  them back. Each kind of mistake is checked for its message. So is the naming of invisible
  characters, with random ones put into refused lines.
- **The printed report** is compared with a plain model's on random schedules, within the limit and
  past it. That covers its tables, names and wording, and that a run past the limit always gets its
  warning. Each example's output is beside it in examples/, and is checked in full.
- **What `--depth` and `--why` print** is compared with a plain model that lists every possible
  schedule, for up to 4 nodes with any limit, and 5 nodes with a limit up to 1. That covers marks
  such as `# changed`, and the rules in NOTES.md for choosing and writing a chain's steps.
- **That their search ends,** and within 10 seconds, is tested by timing the largest case.
- **The other exit codes** are tested, and so is that a full disk really makes the writing fail.

As a check on the definition of common knowledge, a test also works it out in its own way. It lists
every schedule with values 0 and 1 for eight small clusters, up to 4 nodes with a limit of 2 and 5
nodes with a limit of 1.
