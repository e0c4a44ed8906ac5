// The rules that each node follows. This module knows nothing of the crash schedule: all that a
// node learns comes through the inbox that's passed to `after_round`.

// A node's position in the cluster.
pub type NodeId = Int

// What a node sends to everyone, itself included, in each round.
pub data Message { value: Int, owner: NodeId, crashed: Set<NodeId> }

// The owner is the node that started with the value.
pub data Decision { value: Int, owner: NodeId, round: Int }

pub type Node {
  pub readonly limit: Size,
  pub readonly round: Size = 0,  // The number of rounds that it has completed.
  pub readonly value: Int,  // The lowest starting value that it has heard of.
  pub readonly owner: NodeId,  // The earliest node that it has heard started with that value.
  pub readonly crashed: Set<NodeId> = Set(),  // The crashes that it knows of now.
  pub readonly told: Set<NodeId> = Set(),  // The crashes that its senders knew of a round ago.
  pub readonly waste: Size = 0,  // The most that it knows discovered crashes to have outrun rounds.
  pub readonly decision: Decision? = none,
}

pub fn Node.new(id: NodeId, value: Int, limit: Size) -> Node { Node { limit, value, owner: id } }

pub fn Node.message(self) -> Message { Message { value: @value, owner: @owner, crashed: @crashed } }

// The round in which the node will decide, unless it learns of more waste first.
pub fn Node.deadline(self) -> Int { @limit + 1 - @waste }

// Returns the node as it is one round later. The inbox has a slot for each node of the cluster,
// which is empty if nothing came from that node.
pub fn Node.after_round(self, inbox: [Message?]) -> Node uses nothing {
  require Size.of(@round + 1) is not none
  claim (result.value, result.owner) == lowest_value((@value, @owner), inbox)
  claim identical(result.crashed, silent_senders(inbox))
  claim identical(result.told, reported_crashes(inbox))
  claim result.keeps_time_after(self)

  round = @round + 1
  (value, owner) = lowest_value((@value, @owner), inbox)
  var next = Node {
    ..self,
    round,
    value,
    owner,
    // A node that somebody missed earlier is silent to everyone now, so this includes `told`.
    crashed: silent_senders(inbox),
    told: reported_crashes(inbox),
  }

  // Reported crashes were discovered a round ago, so they're set against one round fewer.
  next.waste = max(@waste, max(next.crashed.size - round, next.told.size - (round - 1)))
  if @decision is none and round >= next.deadline() {
    next.decision = Decision { value, owner, round }
  }

  next
}

// How a node's round, waste and decision follow from what it knows, and from those of a round ago.
pub spec fn Node.keeps_time_after(self, earlier: Node) -> Bool {
  @limit == earlier.limit
    and @round == earlier.round + 1
    and @waste == max(earlier.waste, max(@crashed.size - @round, @told.size - earlier.round))
    and if earlier.decision is none and @round + @waste > @limit {
      @decision is some(decision)
        and decision.value == @value
        and decision.owner == @owner
        and decision.round == @round
    } else {
      @decision == earlier.decision
    }
}

// Each value comes with its owner, so a tie goes to the earliest owner, whoever passed it on.
fn lowest_value(own: (Int, NodeId), inbox: [Message?]) -> (Int, NodeId) {
  claim every slot in inbox {
    if slot is some(message) { result <= (message.value, message.owner) }
  }

  claim result == own or any slot in inbox {
    slot is some(message) and result == (message.value, message.owner)
  }

  var lowest = own
  for slot in inbox {
    if slot is some(message) { lowest = min(lowest, (message.value, message.owner)) }
  }

  lowest
}

fn silent_senders(inbox: [Message?]) -> Set<NodeId> {
  claim every sender in result { 0 <= sender < inbox.size }
  claim every sender in 0..inbox.size { result.has(sender) == (inbox[sender] is none) }

  var silent = Set<NodeId>()
  for sender, slot in inbox {
    if slot is none { silent.add(sender) }
  }

  silent
}

fn reported_crashes(inbox: [Message?]) -> Set<NodeId> {
  claim every slot in inbox {
    if slot is some(message) {
      every id in message.crashed { result.has(id) }
    }
  }

  claim every id in result {
    any slot in inbox { slot is some(message) and message.crashed.has(id) }
  }

  var reported = Set<NodeId>()
  for slot in inbox {
    if slot is some(message) { reported.add_all(message.crashed) }
  }

  reported
}
