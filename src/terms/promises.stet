// The terms in which `cluster.run` states its promises. None of this runs.
import ../node { Node }
import ../schedule { Schedule }

// The node exists, and hasn't crashed by the end of the round.
pub spec fn is_alive(schedule: Schedule, id: Int, round: Int) -> Bool {
  0 <= id < schedule.members.size
    and not (schedule.members[id].crash is some(crash) and crash.round <= round)
}

// The sender lives through the round, or crashes in it and still reaches this listener.
pub spec fn gets_through(schedule: Schedule, sender: Int, listener: Int, round: Int) -> Bool {
  is_alive(schedule, sender, round)
    or (is_alive(schedule, sender, round - 1)
      and schedule.members[sender].crash is some(crash)
      and crash.reaches.has(listener))
}

pub spec fn is_starting_value(schedule: Schedule, value: Int) -> Bool {
  any member in schedule.members { member.value == value }
}

pub spec fn started_with(schedule: Schedule, id: Int, value: Int) -> Bool {
  0 <= id < schedule.members.size and schedule.members[id].value == value
}

// A chain of messages leads from the source's start to this node, by the end of the round.
pub spec fn has_word_of(schedule: Schedule, id: Int, round: Int, source: Int) -> Bool {
  decreases round

  if round <= 0 { return id == source }
  any from in 0..schedule.members.size {
    gets_through(schedule, from, id, round) and has_word_of(schedule, from, round - 1, source)
  }
}

// Of the nodes that this one has word of, the owner is the earliest with the lowest starting value.
pub spec fn is_best_heard(schedule: Schedule, id: Int, round: Int, value: Int, owner: Int) -> Bool {
  started_with(schedule, owner, value)
    and has_word_of(schedule, id, round, owner)
    and every source, member in schedule.members {
      if has_word_of(schedule, id, round, source) {
        value < member.value or (value == member.value and owner <= source)
      }
    }
}

// Each decision is the best that its node had heard of when it decided.
pub spec fn decide_best_heard(schedule: Schedule, nodes: [Node?]) -> Bool {
  every id in 0..nodes.size {
    if nodes[id]?.decision is some(decision) {
      is_best_heard(schedule, id, decision.round, decision.value, decision.owner)
    }
  }
}

// What holds of every node after every round, however many have crashed.
pub spec fn is_sound(schedule: Schedule, round: Int, nodes: [Node?]) -> Bool {
  nodes.size == schedule.members.size
    and (every id in 0..nodes.size { (nodes[id] is not none) == is_alive(schedule, id, round) })
    and every id in 0..nodes.size {
      if nodes[id] is some(node) { is_sound_node(schedule, round, id, node) }
    }
}

pub spec fn is_sound_node(schedule: Schedule, round: Int, id: Int, node: Node) -> Bool {
  node.limit == schedule.limit
    and node.round == round
    and node.waste >= 0
    and started_with(schedule, node.owner, node.value)
    and knows_who_was_silent(schedule, round, id, node)
    and (every other in node.crashed { not is_alive(schedule, other, round) })
    and (every other in node.told { node.crashed.has(other) })
    and match node.decision {
      some(decision) =>
        started_with(schedule, decision.owner, decision.value) and decision.round <= round
      none => round < schedule.limit + 1 - node.waste
    }
}

pub spec fn knows_who_was_silent(schedule: Schedule, round: Int, id: Int, node: Node) -> Bool {
  (every other in node.crashed { 0 <= other < schedule.members.size })
    and every other in 0..schedule.members.size {
      node.crashed.has(other) == not gets_through(schedule, other, id, round)
    }
}

// Each node begins knowing only the limit, its own value and its place in the order.
pub spec fn is_start(schedule: Schedule, nodes: [Node?]) -> Bool {
  is_sound(schedule, 0, nodes) and every id in 0..nodes.size {
    nodes[id] is some(node)
      and node.value == schedule.members[id].value
      and node.owner == id
      and node.told.is_empty()
      and node.waste == 0
      and node.decision is none
  }
}

// Exactly the live nodes complete the round, and each reasons from the messages that reached it.
pub spec fn is_next_round(schedule: Schedule, round: Int, before: [Node?], after: [Node?]) -> Bool {
  before.size == schedule.members.size
    and after.size == before.size
    and (every id in 0..after.size { (after[id] is not none) == is_alive(schedule, id, round) })
    and every id in 0..after.size {
      if after[id] is some(node) { follows_from_messages(schedule, round, before, id, node) }
    }
}

// This fixes every field of the node, and reads another node only if its message got through.
pub spec fn follows_from_messages(
  schedule: Schedule,
  round: Int,
  before: [Node?],
  id: Int,
  node: Node,
) -> Bool {
  0 <= id < before.size
    and before[id] is some(earlier)
    and node.keeps_time_after(earlier)
    and knows_who_was_silent(schedule, round, id, node)
    and has_lowest_value(schedule, round, before, id, node)
    and has_reported_crashes(schedule, round, before, id, node)
}

pub spec fn has_lowest_value(
  schedule: Schedule,
  round: Int,
  before: [Node?],
  id: Int,
  node: Node,
) -> Bool {
  (every from in 0..before.size {
    if gets_through(schedule, from, id, round) and before[from] is some(sender) {
      (node.value, node.owner) <= (sender.value, sender.owner)
    }
  })
    and any from in 0..before.size {
      gets_through(schedule, from, id, round)
        and before[from] is some(sender)
        and node.value == sender.value
        and node.owner == sender.owner
    }
}

pub spec fn has_reported_crashes(
  schedule: Schedule,
  round: Int,
  before: [Node?],
  id: Int,
  node: Node,
) -> Bool {
  (every from in 0..before.size {
    if gets_through(schedule, from, id, round) and before[from] is some(sender) {
      every other in sender.crashed { node.told.has(other) }
    }
  })
    and every other in node.told {
      any from in 0..before.size {
        gets_through(schedule, from, id, round)
          and before[from] is some(sender)
          and sender.crashed.has(other)
      }
    }
}

// A crash is discovered once a node that's still alive has missed a message because of it.
pub spec fn is_discovered(schedule: Schedule, id: Int, round: Int) -> Bool {
  0 <= id < schedule.members.size and any witness in 0..schedule.members.size {
    is_alive(schedule, witness, round) and not gets_through(schedule, id, witness, round)
  }
}

pub spec fn discovered(schedule: Schedule, round: Int) -> [Int] {
  range_list(0, schedule.members.size).filter(id => is_discovered(schedule, id, round))
}

// The most that discovered crashes have outrun the rounds so far. This is the view of an onlooker
// who has the schedule, which no node does.
pub spec fn true_waste(schedule: Schedule, round: Int) -> Int {
  claim result >= 0

  if round <= 0 { return 0 }
  max(true_waste(schedule, round - 1), discovered(schedule, round).size - round)
}

pub spec fn crashed_by(schedule: Schedule, round: Int) -> [Int] {
  range_list(0, schedule.members.size).filter(id => not is_alive(schedule, id, round))
}

pub spec fn is_within_limit(schedule: Schedule, round: Int) -> Bool {
  crashed_by(schedule, round).size <= schedule.limit
}

pub spec fn nobody_has_decided(nodes: [Node?]) -> Bool {
  every slot in nodes {
    if slot is some(node) { node.decision is none }
  }
}

// Every live node has decided in this very round, and all on one value and one owner.
pub spec fn decide_together(round: Int, nodes: [Node?]) -> Bool {
  every slot in nodes {
    every other_slot in nodes {
      if slot is some(node) and other_slot is some(other) {
        node.decision is some(decision)
          and decision.round == round
          and other.decision == node.decision
      }
    }
  }
}
