// Why a node names the earliest owner that it has word of, although each message names just one.
// What it has word of is what its senders had, so the best of their bests is the best of all.
import ../node { Node }
import ../schedule { Schedule }
import ../terms/promises { decide_best_heard, is_best_heard, is_next_round, is_sound }

pub spec fn hold_best_heard(schedule: Schedule, round: Int, nodes: [Node?]) -> Bool {
  every id in 0..nodes.size {
    if nodes[id] is some(node) { is_best_heard(schedule, id, round, node.value, node.owner) }
  }
}

pub proof fn best_stays_held(schedule: Schedule, round: Int, before: [Node?], after: [Node?]) {
  require round >= 1, is_sound(schedule, round - 1, before)
  require is_next_round(schedule, round, before, after)
  require hold_best_heard(schedule, round - 1, before), decide_best_heard(schedule, before)
  claim hold_best_heard(schedule, round, after), decide_best_heard(schedule, after)

  prove every id in 0..after.size {
    if after[id] is some(node) { is_best_heard(schedule, id, round, node.value, node.owner) }
  }
}
