// The simulated network, which carries messages in lockstep rounds and crashes nodes on schedule.
import ./node { Message, Node, NodeId }
import ./schedule { Schedule }

// Each node as it is at the end of a round, or none if it has crashed.
pub type Snapshot = List<Node?>

// Plays rounds until every survivor has decided. Returns a snapshot for each, from round 0.
pub fn run(schedule: Schedule) -> List<Snapshot> {
  var history: List<Snapshot> = [start(schedule)]
  while not all_decided(history[history.size - 1]) {
    round = history.size
    history.push(play_round(schedule, history[round - 1], round))
  }

  history
}

fn start(schedule: Schedule) -> Snapshot {
  schedule.members.map(member => some(Node(member.value, schedule.limit)))
}

fn all_decided(nodes: [Node?]) -> Bool {
  not nodes.any(slot => slot is some(node) and node.decision is none)
}

fn play_round(schedule: Schedule, before: [Node?], round: Int) -> Snapshot {
  List.filled_by(before.size, id => {
    if before[id] is some(node) and schedule.survives(id, round) {
      some(node.after_round(inbox(schedule, before, id, round)))
    } else {
      none
    }
  })
}

fn inbox(schedule: Schedule, senders: [Node?], listener: NodeId, round: Int) -> List<Message?> {
  List.filled_by(senders.size, id => {
    if senders[id] is some(sender) and schedule.delivers(id, listener, round) {
      some(sender.message())
    } else {
      none
    }
  })
}
