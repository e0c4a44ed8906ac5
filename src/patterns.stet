// A pattern is who crashes up to some round, when, and reaching whom. It leaves out the starting
// values and all that no survivor could notice, so a small cluster's patterns can be listed.
import ./bit_sets { NodeSet, SmallId, max_nodes, node_set_count }
import ./node { NodeId }
import ./schedule { Crash, Member, Schedule }

// The limit is less than the number of nodes, so a small cluster's run has ended by this round.
pub type SmallRound = Int where 0 <= it <= max_nodes

// The patterns in question are those of this cluster, as far as the end of this round.
pub data Scope { size: Int, limit: Int, round: SmallRound } where 0 <= limit < size <= max_nodes

// A node is alive until round `ends`, in which its message gets only to the nodes in `reaches`.
pub data Fate { ends: u8, reaches: NodeSet = NodeSet {} }

const survivor = Fate { ends: max_nodes + 1 }
const absent = Fate { ends: 0 }  // This fills the places past the cluster's size.

pub data Pattern { fates: [Fate; max_nodes] }

pub fn Scope.of(schedule: Schedule, round: SmallRound) -> Scope {
  require schedule.members.size <= max_nodes

  Scope { size: schedule.members.size, limit: schedule.limit, round }
}

pub fn Pattern.survives(self, id: SmallId, round: SmallRound) -> Bool { round < @fates[id].ends }

// The nodes whose messages get to the listener in the round.
pub fn Pattern.senders(self, listener: SmallId, round: SmallRound) -> NodeSet {
  var senders = NodeSet {}
  for id, fate in @fates {
    if round < fate.ends or (round == fate.ends and fate.reaches.has(listener)) {
      senders = senders.plus(id)
    }
  }

  senders
}

fn Pattern.with_fate(self, id: SmallId, fate: Fate) -> Pattern {
  var fates = @fates
  fates[id] = fate
  Pattern { fates }
}

fn Scope.without_crashes(self) -> Pattern {
  var fates = [absent; max_nodes]
  for id in 0..@size { fates[id] = survivor }
  Pattern { fates }
}

pub fn Scope.pattern_of(self, schedule: Schedule) -> Pattern {
  require schedule.members.size == @size

  var pattern = @without_crashes()
  for id, member in schedule.members {
    if member.crash is some(crash) and crash.round <= @round {
      var reaches = NodeSet {}
      for other in 0..@size {
        if crash.reaches.has(other) and schedule.survives(other, crash.round) {
          reaches = reaches.plus(other)
        }
      }

      pattern = pattern.with_fate(id, Fate { ends: u8(crash.round), reaches })
    }
  }

  pattern
}

// The schedule, with this pattern's crashes in place of its own.
pub fn Pattern.applied_to(self, schedule: Schedule) -> Schedule {
  require schedule.members.size <= max_nodes

  size = schedule.members.size
  members =
    List.filled_by(size, id => Member { ..schedule.members[id], crash: @fates[id].crash(size) })
  Schedule { ..schedule, members }
}

fn Fate.crash(self, size: Int) -> Crash? {
  require size <= max_nodes

  if self == survivor { return none }
  var reaches = Set<NodeId>()
  for id in 0..size {
    if @reaches.has(id) { reaches.add(id) }
  }

  Crash { round: @ends, reaches }
}

// The pattern keeps to the limit, and each crash reaches only nodes that outlive its round.
fn Scope.allows(self, pattern: Pattern) -> Bool {
  pattern.fates[..@size].count(fate => fate != survivor) <= @limit
    and pattern.fates.all(fate => pattern.outlive(fate.reaches, fate.ends))
}

fn Pattern.outlive(self, listeners: NodeSet, round: Int) -> Bool {
  for id, fate in @fates {
    if listeners.has(id) and fate.ends <= round { return false }
  }

  true
}

// Calling off a crash leaves a pattern allowed, so they can all be built by adding one at a time.
pub fn Scope.all_patterns(self) -> List<Pattern> {
  var patterns: List<Pattern> = [@without_crashes()]
  for id in 0..@size {
    patterns += patterns.flat_map(pattern => @ways_to_crash(pattern, id))
  }

  patterns
}

fn Scope.ways_to_crash(self, pattern: Pattern, id: SmallId) -> List<Pattern> {
  var ways = List<Pattern>()
  for round in 1..@round + 1 {
    for bits in 0..node_set_count {
      way = pattern.with_fate(id, Fate { ends: u8(round), reaches: NodeSet { bits: u8(bits) } })
      if @allows(way) { ways.push(way) }
    }
  }

  ways
}
