// The simulated network, which carries messages in lockstep rounds and crashes nodes on schedule.
import ./node { Message, Node, NodeId }
import ./proofs/attained
import ./proofs/no_sooner
import ./proofs/owners
import ./proofs/theorem
import ./schedule { Schedule }
import ./terms/knowledge { is_common_knowledge, leaves_two }
import ./terms/promises {
  decide_best_heard, decide_together, follows_from_messages, gets_through, is_alive, is_next_round,
  is_sound, is_start, is_within_limit, nobody_has_decided, true_waste,
}

// Each node as it is at the end of a round, or none if it has crashed.
pub type Snapshot = List<Node?>

// Plays rounds until every survivor has decided. Returns a snapshot for each, from round 0.
pub fn run(schedule: Schedule) -> List<Snapshot> {
  claim terminates

  // It plays no round that isn't needed. Otherwise a crash after the decision could break the
  // limit, and so excuse it from the promises below.
  claim every round in 0..result.size - 1 {
    any slot in result[round] { slot is some(node) and node.decision is none }
  }

  // Within the limit, there are survivors, and they all decide one value and owner in the last
  // round, which is limit + 1 - waste. Nobody decides before it, not even one that later crashes.
  claim if is_within_limit(schedule, result.size - 1) {
    last = result.size - 1
    (any slot in result[last] { slot is not none })
      and decide_together(last, result[last])
      and last == schedule.limit + 1 - true_waste(schedule, last)
      and every round in 0..last { nobody_has_decided(result[round]) }
  }

  // Within the limit, each survivor ends knowing the true waste, so its deadline is the last round.
  claim if is_within_limit(schedule, result.size - 1) {
    last = result.size - 1
    every slot in result[last] {
      if slot is some(node) {
        node.waste == true_waste(schedule, last) and node.deadline() == last
      }
    }
  }

  // Within the limit, it's then common knowledge that some node started with the decided value.
  claim if is_within_limit(schedule, result.size - 1) {
    last = result.size - 1
    every slot in result[last] {
      if slot?.decision is some(decision) { is_common_knowledge(schedule, last, decision.value) }
    }
  }

  // In no earlier round is that common knowledge of any value, if the limit leaves two survivors.
  claim if is_within_limit(schedule, result.size - 1) and leaves_two(schedule) {
    every round in 0..result.size - 1 {
      every value: Int { not is_common_knowledge(schedule, round, value) }
    }
  }

  // However many nodes crash, every survivor has decided by round limit + 1.
  claim 1 <= result.size <= schedule.limit + 2
  claim every slot in result[result.size - 1] {
    if slot is some(node) { node.decision is not none }
  }

  // A decision's owner really started with its value, and no live node is taken for crashed.
  claim every round in 0..result.size { is_sound(schedule, round, result[round]) }

  // A node decides the lowest value that it has word of, and names the earliest such owner.
  claim every nodes in result { decide_best_heard(schedule, nodes) }

  // A node reasons only from its own value and the messages that reached it.
  claim is_start(schedule, result[0])
  claim every round in 1..result.size {
    is_next_round(schedule, round, result[round - 1], result[round])
  }

  var history: List<Snapshot> = [start(schedule)]

  // The base of the induction over rounds.
  proof theorem.starts_on_course(schedule, history[0])
  while not all_decided(history[history.size - 1]) {
    // What the induction carries from each round to the next.
    invariant theorem.is_on_course(schedule, history.size - 1, history[history.size - 1])

    // A node has word of its value's owner, and of no lower value or earlier owner.
    invariant owners.hold_best_heard(schedule, history.size - 1, history[history.size - 1])
    invariant if is_within_limit(schedule, history.size - 1) {
      every past in 0..history.size - 1 { nobody_has_decided(history[past]) }
    }

    decreases schedule.limit + 2 - history.size

    round = history.size
    next = play_round(schedule, history[round - 1], round)
    proof theorem.stays_sound(schedule, round, history[round - 1], next)
    proof theorem.stays_on_course(schedule, round, history[round - 1], next)
    proof theorem.no_more_crashes(schedule, round, schedule, round - 1)
    proof owners.best_stays_held(schedule, round, history[round - 1], next)
    history.push(next)
  }

  proof theorem.someone_survives(schedule, history.size - 1, history[history.size - 1])
  proof attained.decisions_are_common(schedule, history.size - 1, history[history.size - 1])
  proof no_sooner.nothing_is_common_before(schedule, history.size - 1)
  history
}

fn start(schedule: Schedule) -> Snapshot {
  claim is_start(schedule, result)

  members = schedule.members
  List.filled_by(members.size, id => some(Node(id, members[id].value, schedule.limit)))
}

fn all_decided(nodes: [Node?]) -> Bool {
  not nodes.any(slot => slot is some(node) and node.decision is none)
}

fn play_round(schedule: Schedule, before: [Node?], round: Int) -> Snapshot {
  proved require is_sound(schedule, round - 1, before), round <= schedule.limit + 1
  claim is_next_round(schedule, round, before, result)

  List.filled_by(before.size, id => play_node(schedule, before, id, round))
}

fn play_node(schedule: Schedule, before: [Node?], id: NodeId, round: Int) -> Node? {
  require 0 <= id < before.size
  proved require is_sound(schedule, round - 1, before), round <= schedule.limit + 1
  claim (result is not none) == is_alive(schedule, id, round)
  claim if result is some(node) { follows_from_messages(schedule, round, before, id, node) }

  earlier = try before[id]
  if not schedule.survives(id, round) { return none }
  earlier.after_round(inbox(schedule, before, id, round))
}

fn inbox(schedule: Schedule, senders: [Node?], listener: NodeId, round: Int) -> List<Message?> {
  require senders.size == schedule.members.size
  claim result.size == senders.size
  claim every id in 0..senders.size {
    if senders[id] is some(sender) and gets_through(schedule, id, listener, round) {
      result[id] is some(message)
        and message.value == sender.value
        and message.owner == sender.owner
        and identical(message.crashed, sender.crashed)
    } else {
      result[id] is none
    }
  }

  List.filled_by(senders.size, id => {
    if senders[id] is some(sender) and schedule.delivers(id, listener, round) {
      some(sender.message())
    } else {
      none
    }
  })
}
