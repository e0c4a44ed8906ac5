// Tells the story of a run: a table for each round, and then what came of it.
import ./closing { ends_as_promised, late_crashes, verdict }
import ./cluster { Snapshot }
import ./node { Node, NodeId }
import ./schedule { Schedule }
import ./terms/promises { is_sound, started_with }
import ./wording { crashes, describe_decision, indented_table, names }

const headings: List<Text> = [
  "node", "value", "knows crashed", "was told of", "waste", "deadline", "decision",
]

pub fn describe(schedule: Schedule, history: [Snapshot]) -> Text {
  proved require history.size >= 1
  proved require every round in 0..history.size { is_sound(schedule, round, history[round]) }
  proved require ends_as_promised(schedule, history.size - 1, history[history.size - 1])

  size = schedule.members.size.with_noun("node", "nodes")
  var out = "{size}, and a limit of {crashes(schedule.limit)}.\n"
  for round, nodes in history { out += "\n" + describe_round(schedule, round, nodes) }

  last = history.size - 1
  out + "\n" + late_crashes(schedule, last) + verdict(schedule, last, history[last])
}

fn describe_round(schedule: Schedule, round: Int, nodes: [Node?]) -> Text {
  proved require is_sound(schedule, round, nodes)

  if round == 0 { return "Start\n" + knowledge_table(schedule, nodes) }

  var out = "Round {round}\n"
  for member in schedule.members {
    if member.crash is some(crash) and crash.round == round {
      listeners = names(schedule, crash.reaches, if_empty: "nobody")
      out += "  {member.name} crashes, reaching {listeners}.\n"
    }
  }

  var discovered = Set<NodeId>()
  for node in nodes.filter_map(slot => slot) { discovered.add_all(node.crashed) }
  rounds = round.with_noun("round", "rounds")
  out += knowledge_table(schedule, nodes)
  out + "  Discovered by at least one survivor: {crashes(discovered.size)} in {rounds}.\n"
}

fn knowledge_table(schedule: Schedule, nodes: [Node?]) -> Text {
  proved require nodes.size == schedule.members.size
  proved require every slot in nodes {
    if slot is some(node) {
      schedule.has_all(node.crashed)
        and schedule.has_all(node.told)
        and if node.decision is some(decision) {
          started_with(schedule, decision.owner, decision.value)
        }
    }
  }

  var rows: List<List<Text>> = [headings]
  for id, slot in nodes {
    node = slot else continue
    rows.push([
      schedule.members[id].name,
      "{node.value}",
      names(schedule, node.crashed, if_empty: "-"),
      names(schedule, node.told, if_empty: "-"),
      "{node.waste}",
      "{node.deadline()}",
      node.decision.map(decision => describe_decision(schedule, decision)) else "-",
    ])
  }

  indented_table(rows)
}
