// The phrases and layouts that the report, its closing sentences and the inquiry have in common.
import unicode
import ./node { Decision, NodeId }
import ./schedule { Schedule }
import ./terms/promises { started_with }

pub fn names(schedule: Schedule, ids: Set<NodeId>, if_empty: Str) -> Text {
  proved require schedule.has_all(ids)

  if ids.is_empty() { return if_empty }
  ids.keys().sorted().map(id => schedule.members[id].name).join(", ")
}

pub fn describe_decision(schedule: Schedule, decision: Decision) -> Text {
  // A value may only be called a node's if that node started with it.
  proved require started_with(schedule, decision.owner, decision.value)

  "{schedule.members[decision.owner].name}'s {decision.value} in round {decision.round}"
}

pub fn crashes(count: Int) -> Text { count.with_noun("crash", "crashes") }

pub fn indented(text: Str) -> Text {
  var out = ""
  for line in text.lines() { out += "  {line}\n" }
  out
}

pub fn indented_table(rows: [List<Text>]) -> Text { indented(unicode.format_table(rows, [])) }
