// What's fixed before a run: who takes part, what they start with, and how they crash.
import ./node { NodeId }
import ./terms/promises

pub type Round = Int where it >= 1

// In `round`, the node's message gets only to the nodes in `reaches`. After that it's silent.
pub data Crash { round: Round, reaches: Set<NodeId> }

pub data Member { name: Text, value: Int, crash: Crash? = none }

// The nodes are told `limit`, and trust it. The schedule itself may have more crashes than that.
pub data Schedule { limit: Int, members: List<Member> }
  where 0 <= limit < members.size,
    every member in members {
      if member.crash is some(crash) {
        every id in crash.reaches { 0 <= id < members.size }
      }
    }

pub spec fn Schedule.has_all(self, ids: Set<NodeId>) -> Bool {
  every id in ids { 0 <= id < @members.size }
}

// Whether the node is still running at the end of the round. Round 0 is the start.
pub fn Schedule.survives(self, id: NodeId, round: Int) -> Bool {
  require 0 <= id < @members.size

  crash = @members[id].crash else return true
  round < crash.round
}

pub fn Schedule.delivers(self, sender: NodeId, listener: NodeId, round: Int) -> Bool {
  require 0 <= sender < @members.size

  crash = @members[sender].crash else return true
  round < crash.round or (round == crash.round and crash.reaches.has(listener))
}

// How many nodes have crashed by the end of the round.
pub fn Schedule.crashes_by(self, round: Int) -> Int {
  claim result == promises.crashed_by(self, round).size

  @members.count(member => member.crash is some(crash) and crash.round <= round)
}
