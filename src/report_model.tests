// Compares the whole report with a plain model's, on random schedules. The model is written from
// README.md, and shares no logic with the nodes, the network or the report.
import random
import ./cluster
import ./report
import ./samples { name_widths, random_schedule }
import ./schedule { Crash, Member, Schedule }

// A live node after a round. Crashes are listed by name, in the order of the nodes.
data Row {
  id: Int,
  value: Int,
  sources: Set<Int>,  // Each node whose start it could have learned of, even at second hand.
  knows: List<Text> = [],
  told: List<Text> = [],
  waste: Int = 0,
  decision: (Int, Int, Text)? = none,  // The value, the round and the owner.
}

fn names_where(schedule: Schedule, is_wanted: fn(Int, Text) -> Bool) -> List<Text> {
  var names = List<Text>()
  for id, member in schedule.members {
    if is_wanted(id, member.name) { names.push(member.name) }
  }

  names
}

fn first_row(schedule: Schedule, id: Int) -> Row {
  Row { id, value: schedule.members[id].value, sources: Set.of([id]) }
}

fn next_row(schedule: Schedule, rows: [Row], row: Row, round: Int) -> Row {
  heard = rows.filter(sender => match schedule.members[sender.id].crash {
    some(crash) => crash.round != round or crash.reaches.has(row.id)
    none => true
  })

  value = heard.map(sender => sender.value).min() else panic("a node hears itself")
  knows = names_where(schedule, (id, _) => heard.all(sender => sender.id != id))
  told = names_where(schedule, (_, name) => heard.any(sender => sender.knows.has(name)))
  waste = max(row.waste, max(knows.size - round, told.size - round + 1))
  is_due = row.decision is none and round > schedule.limit - waste
  sources = Set.of(heard.flat_map(sender => sender.sources.keys()))
  owners = names_where(schedule, (id, _) => sources.has(id) and schedule.members[id].value == value)
  decision = if is_due { some((value, round, owners[0])) } else { row.decision }
  Row { id: row.id, value, sources, knows, told, waste, decision }
}

fn counted(count: Int, noun: Str, ending: Str) -> Text {
  if count == 1 { "1 {noun}" } else { "{count} {noun}{ending}" }
}

fn listed(names: [Text], if_empty: Str) -> Text {
  if names.is_empty() { if_empty } else { names.join(", ") }
}

fn width(cell: Str) -> Int {
  cell.split_text(", ").map(part => (name_widths.get(part) else part.size) + 2).sum() - 2
}

fn printed_decision(row: Row) -> Text {
  (value, round, owner) = row.decision else return "-"
  "{owner}'s {value} in round {round}"
}

fn printed_table(schedule: Schedule, rows: [Row]) -> Text {
  var lines: List<List<Text>> = [
    ["node", "value", "knows crashed", "was told of", "waste", "deadline", "decision"],
  ]
  for row in rows {
    lines.push([
      schedule.members[row.id].name,
      "{row.value}",
      listed(row.knows, "-"),
      listed(row.told, "-"),
      "{row.waste}",
      "{schedule.limit + 1 - row.waste}",
      printed_decision(row),
    ])
  }

  var out = ""
  for cells in lines {
    for column, cell in cells[..6] {
      widest = lines.map(other => width(other[column])).max() else panic("there are headings")
      out += "  " + cell + " ".repeat(widest - width(cell))
    }

    out += "  {cells[6]}\n"
  }

  out
}

fn printed_round(schedule: Schedule, rows: [Row], round: Int) -> Text {
  var out = "\nRound {round}\n"
  for member in schedule.members {
    crash = member.crash else continue
    listeners = listed(names_where(schedule, (id, _) => crash.reaches.has(id)), "nobody")
    if crash.round == round { out += "  {member.name} crashes, reaching {listeners}.\n" }
  }

  known = names_where(schedule, (_, name) => rows.any(row => row.knows.has(name)))
  tally = counted(known.size, "crash", "es") + " in " + counted(round, "round", "s")
  out + printed_table(schedule, rows) + "  Discovered by at least one survivor: {tally}.\n"
}

fn printed_agreement(schedule: Schedule, rows: [Row], round: Int) -> Text {
  (_, _, owner) = rows[0].decision else panic("the run has ended")
  value = rows[0].value
  var out = "Every survivor decides {owner}'s {value} in round {round} "
  out += "(limit {schedule.limit} + 1 - waste {schedule.limit + 1 - round}).\n"
  for id, member in schedule.members {
    if member.name == owner { break }
    if member.value != value { continue }
    expect rows.all(row => not row.sources.has(id))
    out += "{member.name} also started with {value}, but word of that reached no survivor.\n"
  }

  out += "It is now common knowledge that some node started with {value}:\n"
  out += "every survivor knows it, knows that every survivor knows it, and so on without end.\n"
  if schedule.members.size - schedule.limit == 1 {
    out += "The limit lets all but one node crash, so this may have been common knowledge sooner.\n"
  }

  out
}

fn printed_ending(schedule: Schedule, rows: [Row], round: Int) -> Text {
  crashed = schedule.members.size - rows.size
  if crashed <= schedule.limit { return printed_agreement(schedule, rows, round) }

  crashes = counted(crashed, "crash", "es")
  warning = "With {crashes}, the limit of {schedule.limit} is broken, and agreement isn't promised."
  decisions = rows.filter_map(row => row.decision)
  (value, when, _) = decisions.first() else return "{warning}\nNobody survives.\n"
  if decisions.any(other => other.0 != value) {
    "{warning}\nThe survivors decide different values.\n"
  } else if decisions.any(other => other.1 != when) {
    "{warning}\nThe survivors decide {value}, but in different rounds.\n"
  } else {
    "{warning}\nThe survivors happen to agree on {value} in round {when}.\n"
  }
}

fn model_story(schedule: Schedule) -> Text {
  size = schedule.members.size
  var rows = List.filled_by(size, id => first_row(schedule, id)), round = 0
  var out =
    counted(size, "node", "s") + ", and a limit of " + counted(schedule.limit, "crash", "es")
  out += ".\n\nStart\n" + printed_table(schedule, rows)
  while rows.any(row => row.decision is none) {
    round += 1
    alive = rows.filter(row => schedule.members[row.id].crash?.round != round)
    rows = alive.map(row => next_row(schedule, rows, row, round))
    out += printed_round(schedule, rows, round)
  }

  out += "\n"
  for member in schedule.members {
    late = member.crash?.round else continue
    if late > round {
      out += "The run ends before {member.name}'s crash in round {late}.\n"
    }
  }

  out + printed_ending(schedule, rows, round)
}

fn checked_story(seed: i128) -> Text {
  var rng = random.new(seed)
  schedule = random_schedule(edit rng)
  story = report.describe(schedule, cluster.run(schedule))
  expect story == model_story(schedule)
  story
}

test "the report matches the model's" (seed: u64) { _ = checked_story(seed) }

test "the random schedules reach every kind of ending" {
  stories = List.filled_by(500, seed => checked_story(seed))
  endings = [
    "waste 0)",
    "waste 1)",
    "waste 2)",
    "waste 3)",
    "reached no survivor",
    "common knowledge sooner",
    "The run ends before",
    "Nobody survives",
    "happen to agree",
    "in different rounds",
    "different values",
  ]
  for ending in endings { expect stories.any(story => story.contains(ending)) }
}

test "however two early nodes of a tie crash, just those that were passed over get a line" {
  var crashes: List<Crash?> = [none]
  for round in 1..=2 {
    for listeners in 0..16 {
      reaches = Set.of([0, 1, 2, 3].filter(id => ((listeners >> id) & 1) == 1))
      crashes.push(Crash { round, reaches })
    }
  }

  second_value = each(3, 5)
  for first in crashes {
    for second in crashes {
      members: List<Member> = [
        Member { name: "Erdo\u{30b}s", value: 3, crash: first },
        Member { name: "Bob", value: second_value, crash: second },
        Member { name: "Cy", value: 3 },
        Member { name: "Dee", value: 3 },
      ]
      schedule = Schedule { limit: 2, members }
      expect report.describe(schedule, cluster.run(schedule)) == model_story(schedule)
    }
  }
}
