// The sentences that close a report, and say what came of the run.
import ./node { Decision, Node, NodeId }
import ./proofs/no_sooner
import ./schedule { Schedule }
import ./terms/knowledge { fits_in_a_set, is_common_knowledge }
import ./terms/promises {
  decide_best_heard, decide_together, has_word_of, is_alive, is_best_heard, is_sound,
  is_within_limit, started_with, true_waste,
}
import ./wording { crashes, describe_decision }

const sooner_caveat =
  "The limit lets all but one node crash, so this may have been common knowledge sooner.\n"

// What the closing sentences rest on. It follows from the claims of `cluster.run`.
pub spec fn ends_as_promised(schedule: Schedule, last: Int, nodes: [Node?]) -> Bool {
  if not is_within_limit(schedule, last) { return true }
  (any slot in nodes { slot is not none })
    and decide_together(last, nodes)
    and decide_best_heard(schedule, nodes)
    and last == schedule.limit + 1 - true_waste(schedule, last)
    and every slot in nodes {
      if slot is some(node) and node.decision is some(decision) {
        node.waste == true_waste(schedule, last)
          and started_with(schedule, decision.owner, decision.value)
          and is_common_knowledge(schedule, last, decision.value)
      }
    }
}

// No survivor has word of a lower value, or of an earlier owner of this one.
spec fn is_best_for_all(schedule: Schedule, decision: Decision) -> Bool {
  every survivor in 0..schedule.members.size {
    if is_alive(schedule, survivor, decision.round) {
      is_best_heard(schedule, survivor, decision.round, decision.value, decision.owner)
    }
  }
}

pub fn late_crashes(schedule: Schedule, last_round: Int) -> Text {
  var out = ""
  for member in schedule.members {
    if member.crash is some(crash) and crash.round > last_round {
      out += "The run ends before {member.name}'s crash in round {crash.round}.\n"
    }
  }

  out
}

pub fn verdict(schedule: Schedule, last_round: Int, nodes: [Node?]) -> Text {
  proved require is_sound(schedule, last_round, nodes)
  proved require ends_as_promised(schedule, last_round, nodes)

  alive = nodes.filter_map(slot => slot)
  decisions = Set.of(alive.filter_map(node => node.decision)).keys()
  if schedule.crashes_by(last_round) > schedule.limit {
    return "{warning(schedule, last_round)}\n{outcome_past_limit(decisions)}\n"
  }

  [decision] = decisions else never
  announce(schedule, decision, alive[0].waste)
}

fn announce(schedule: Schedule, decision: Decision, waste: Int) -> Text {
  // These sentences may only be printed where they're true.
  proved require is_within_limit(schedule, decision.round)
  proved require started_with(schedule, decision.owner, decision.value)
  proved require waste == true_waste(schedule, decision.round)
  proved require decision.round == schedule.limit + 1 - waste
  proved require is_common_knowledge(schedule, decision.round, decision.value)
  proved require is_best_for_all(schedule, decision)

  // A reader takes "now" for "only now", so that has to be true unless the last line says
  // otherwise.
  claim if not result.ends_with(sooner_caveat) and fits_in_a_set(schedule) {
    every round in 0..decision.round { not is_common_knowledge(schedule, round, decision.value) }
  }

  proof no_sooner.nothing_is_common_before(schedule, decision.round)
  describe_agreement(schedule, decision, waste)
    + describe_tie(schedule, decision)
    + describe_knowledge(schedule, decision.value)
}

fn describe_agreement(schedule: Schedule, decision: Decision, waste: Int) -> Text {
  proved require started_with(schedule, decision.owner, decision.value)

  sum = "limit {schedule.limit} + 1 - waste {waste}"
  "Every survivor decides {describe_decision(schedule, decision)} ({sum}).\n"
}

fn describe_tie(schedule: Schedule, decision: Decision) -> Text {
  proved require started_with(schedule, decision.owner, decision.value)
  proved require is_best_for_all(schedule, decision)

  var out = ""
  for id in passed_over(schedule, decision) { out += describe_unheard(schedule, decision, id) }
  out
}

// The nodes that a reader of the first table would expect to win the tie, ahead of the owner.
fn passed_over(schedule: Schedule, decision: Decision) -> List<NodeId> {
  proved require started_with(schedule, decision.owner, decision.value)
  claim every id in result {
    id < decision.owner and started_with(schedule, id, decision.value)
  }

  claim every id in 0..decision.owner {
    if started_with(schedule, id, decision.value) { result.has(id) }
  }

  earlier = List.filled_by(decision.owner, id => id)
  earlier.filter(id => schedule.members[id].value == decision.value)
}

fn describe_unheard(schedule: Schedule, decision: Decision, id: NodeId) -> Text {
  // This may only be said where it's true.
  proved require started_with(schedule, id, decision.value)
  proved require every survivor in 0..schedule.members.size {
    if is_alive(schedule, survivor, decision.round) {
      not has_word_of(schedule, survivor, decision.round, id)
    }
  }

  name = schedule.members[id].name
  "{name} also started with {decision.value}, but word of that reached no survivor.\n"
}

fn describe_knowledge(schedule: Schedule, value: Int) -> Text {
  now = "It is now common knowledge that some node started with {value}:\n"
    + "every survivor knows it, knows that every survivor knows it, and so on without end.\n"
  if leaves_one_survivor(schedule) { now + sooner_caveat } else { now }
}

fn leaves_one_survivor(schedule: Schedule) -> Bool { schedule.limit == schedule.members.size - 1 }

fn warning(schedule: Schedule, last_round: Int) -> Text {
  // A run that keeps to the limit may never be told that it broke it.
  proved require not is_within_limit(schedule, last_round)

  count = crashes(schedule.crashes_by(last_round))
  "With {count}, the limit of {schedule.limit} is broken, and agreement isn't promised."
}

// This goes by values and rounds alone, so survivors that name different owners can still agree.
fn outcome_past_limit(decisions: [Decision]) -> Text {
  different = Set.of(decisions.map(decision => (decision.value, decision.round))).keys()
  match different {
    [] => "Nobody survives."
    [(value, round)] => "The survivors happen to agree on {value} in round {round}."
    [(value, _), ..] if decisions.all(other => other.value == value) =>
      "The survivors decide {value}, but in different rounds."
    else => "The survivors decide different values."
  }
}
