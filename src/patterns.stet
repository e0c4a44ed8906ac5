// A pattern is who crashes up to some round, when, and reaching whom. It leaves out the starting
// values, and listeners that don't outlive the round, so a small cluster's patterns can be listed.
import ./bit_sets { NodeSet, SmallId, max_nodes, node_set_count }
import ./node { NodeId }
import ./schedule { Crash, Member, Schedule }
import ./terms/promises { crashed_by, gets_through, is_alive, is_within_limit }

// The limit is less than the number of nodes, so a small cluster's run has ended by this round.
pub type SmallRound = Int where 0 <= it <= max_nodes

// The patterns in question are those of this cluster, as far as the end of this round.
pub data Scope { size: Int, limit: Int, round: SmallRound } where 0 <= limit < size <= max_nodes

// A node is alive until round `ends`, in which its message gets only to the nodes in `reaches`.
pub data Fate { ends: u8, reaches: NodeSet = NodeSet {} }

const survivor = Fate { ends: max_nodes + 1 }
const absent = Fate { ends: 0 }  // This fills the places past the cluster's size.

pub data Pattern { fates: [Fate; max_nodes] }

// The world is one that the nodes might think they're in.
pub spec fn Scope.covers(self, world: Schedule) -> Bool {
  world.members.size == @size and world.limit == @limit and is_within_limit(world, @round)
}

// The pattern and the world have the same nodes alive in each round, hearing from the same senders.
pub spec fn Scope.matches(self, pattern: Pattern, world: Schedule) -> Bool {
  world.members.size == @size and every round in 0..=@round {
    every id in 0..max_nodes {
      pattern.survives(id, round) == is_alive(world, id, round)
        and if round > 0 and is_alive(world, id, round) {
          every from in 0..max_nodes {
            pattern.delivers(from, id, round) == gets_through(world, from, id, round)
          }
        }
    }
  }
}

pub spec fn Pattern.delivers(self, sender: SmallId, listener: SmallId, round: Int) -> Bool {
  fate = @fates[sender]
  round < fate.ends or (round == fate.ends and fate.reaches.has(listener))
}

// The pattern holds nothing that it's meant to leave out.
pub spec fn Scope.is_tidy(self, pattern: Pattern) -> Bool {
  (every id in @size..max_nodes { pattern.fates[id] == absent })
    and (every id in 0..@size {
      pattern.fates[id] == survivor or 1 <= pattern.fates[id].ends <= @round
    })
    and pattern.listeners_outlive()
}

spec fn Pattern.listeners_outlive(self) -> Bool {
  every id in 0..max_nodes {
    every listener in 0..max_nodes {
      if @fates[id].reaches.has(listener) { @fates[listener].ends > @fates[id].ends }
    }
  }
}

pub spec fn Scope.crash_count(self, pattern: Pattern) -> Int {
  range_list(0, @size).count(id => pattern.fates[id] != survivor)
}

pub spec fn Scope.includes(self, pattern: Pattern) -> Bool {
  @is_tidy(pattern) and @crash_count(pattern) <= @limit
}

pub proof fn crashes_match(scope: Scope, pattern: Pattern, world: Schedule) {
  require scope.is_tidy(pattern), scope.matches(pattern, world)
  claim scope.crash_count(pattern) == crashed_by(world, scope.round).size

  count_same(
    range_list(0, scope.size),
    id => pattern.fates[id] != survivor,
    id => not is_alive(world, id, scope.round),
  )
}

pub fn Scope.of(schedule: Schedule, round: SmallRound) -> Scope {
  require schedule.members.size <= max_nodes

  Scope { size: schedule.members.size, limit: schedule.limit, round }
}

pub fn Pattern.survives(self, id: SmallId, round: SmallRound) -> Bool { round < @fates[id].ends }

// The nodes whose messages get to the listener in the round.
pub fn Pattern.senders(self, listener: SmallId, round: SmallRound) -> NodeSet {
  claim every id in 0..max_nodes { result.has(id) == @delivers(id, listener, round) }

  var senders = NodeSet {}
  for id, fate in @fates {
    if round < fate.ends or (round == fate.ends and fate.reaches.has(listener)) {
      senders = senders.plus(id)
    }
  }

  senders
}

fn Pattern.with_fate(self, id: SmallId, fate: Fate) -> Pattern {
  var fates = @fates
  fates[id] = fate
  Pattern { fates }
}

fn Scope.without_crashes(self) -> Pattern {
  claim every id in 0..max_nodes {
    result.fates[id] == if id < @size { survivor } else { absent }
  }

  var fates = [absent; max_nodes]
  for id in 0..@size { fates[id] = survivor }
  Pattern { fates }
}

pub fn Scope.pattern_of(self, schedule: Schedule) -> Pattern {
  require schedule.members.size == @size
  claim never panics
  claim @is_tidy(result), @matches(result, schedule)

  var pattern = @without_crashes()
  for id, member in schedule.members {
    invariant every at in 0..max_nodes {
      if at < id {
        @is_fate_of(pattern.fates[at], schedule, at)
      } else {
        pattern.fates[at] == if at < @size { survivor } else { absent }
      }
    }

    if member.crash is some(crash) and crash.round <= @round {
      fate = Fate { ends: u8(crash.round), reaches: lasting_listeners(schedule, crash) }
      pattern = pattern.with_fate(id, fate)
    }
  }

  proof fates_match(self, pattern, schedule)
  pattern
}

fn lasting_listeners(schedule: Schedule, crash: Crash) -> NodeSet {
  require schedule.members.size <= max_nodes
  claim every id in 0..max_nodes {
    result.has(id) == (crash.reaches.has(id) and is_alive(schedule, id, crash.round))
  }

  var listeners = NodeSet {}
  for id in 0..schedule.members.size {
    if crash.reaches.has(id) and schedule.survives(id, crash.round) {
      listeners = listeners.plus(id)
    }
  }

  listeners
}

spec fn Scope.is_fate_of(self, fate: Fate, world: Schedule, id: Int) -> Bool {
  if not (0 <= id < world.members.size) { return fate == absent }
  if world.members[id].crash is some(crash) and crash.round <= @round {
    fate.ends == crash.round and every other in 0..max_nodes {
      fate.reaches.has(other) == (crash.reaches.has(other) and is_alive(world, other, crash.round))
    }
  } else {
    fate == survivor
  }
}

proof fn fates_match(scope: Scope, pattern: Pattern, world: Schedule) {
  require world.members.size == scope.size
  require every id in 0..max_nodes { scope.is_fate_of(pattern.fates[id], world, id) }
  claim scope.is_tidy(pattern), scope.matches(pattern, world)
}

// The schedule, with this pattern's crashes in place of its own.
pub fn Pattern.applied_to(self, schedule: Schedule) -> Schedule {
  require schedule.members.size <= max_nodes
  proved require every id in 0..schedule.members.size { @fates[id].ends >= 1 }
  claim result.limit == schedule.limit, result.members.size == schedule.members.size
  claim every id, member in result.members {
    member.name == schedule.members[id].name
      and member.value == schedule.members[id].value
      and @fates[id].is_written_as(member.crash, schedule.members.size)
  }

  size = schedule.members.size
  members =
    List.filled_by(size, id => Member { ..schedule.members[id], crash: @fates[id].crash(size) })
  Schedule { ..schedule, members }
}

pub spec fn Fate.is_written_as(self, written: Crash?, size: Int) -> Bool {
  crash = written else return self == survivor
  self != survivor
    and crash.round == @ends
    and (every id in crash.reaches { 0 <= id < size })
    and every id in 0..min(size, max_nodes) { crash.reaches.has(id) == @reaches.has(id) }
}

fn Fate.crash(self, size: Int) -> Crash? {
  require size <= max_nodes, @ends >= 1
  claim @is_written_as(result, size)

  if self == survivor { return none }
  var reaches = Set<NodeId>()
  for id in 0..size {
    if @reaches.has(id) { reaches.add(id) }
  }

  Crash { round: @ends, reaches }
}

// The pattern keeps to the limit, and each crash reaches only nodes that outlive its round.
fn Scope.allows(self, pattern: Pattern) -> Bool {
  claim result == (@crash_count(pattern) <= @limit and pattern.listeners_outlive())

  pattern.fates[..@size].count(fate => fate != survivor) <= @limit
    and pattern.fates.all(fate => pattern.outlive(fate.reaches, fate.ends))
}

fn Pattern.outlive(self, listeners: NodeSet, round: Int) -> Bool {
  claim result == every id in 0..max_nodes {
    if listeners.has(id) { @fates[id].ends > round }
  }

  for id, fate in @fates {
    if listeners.has(id) and fate.ends <= round { return false }
  }

  true
}

// Calling off a crash leaves a pattern allowed, so they can all be built by adding one at a time.
pub fn Scope.all_patterns(self) -> List<Pattern> {
  claim every pattern in result { @includes(pattern) }
  claim every pattern: Pattern {
    if @includes(pattern) { result.has(pattern) }
  }

  crashes = @all_crashes()
  var patterns: List<Pattern> = [@without_crashes()]
  for id in 0..@size {
    // The crashes of the earlier nodes have been tried in every combination.
    invariant @lists_all_before(patterns, id)

    patterns = @with_crashes_of(id, patterns, crashes)
  }

  patterns
}

fn Scope.all_crashes(self) -> List<Fate> {
  claim @are_all_crashes(result)

  var crashes = List<Fate>()
  for round in 1..@round + 1 {
    for bits in 0..node_set_count {
      invariant every fate: Fate {
        crashes.has(fate)
          == (1 <= fate.ends < round or (fate.ends == round and fate.reaches.bits < bits))
      }

      crashes.push(Fate { ends: u8(round), reaches: NodeSet { bits: u8(bits) } })
    }
  }

  crashes
}

fn Scope.with_crashes_of(self, id: SmallId, patterns: [Pattern], crashes: [Fate]) -> List<Pattern> {
  proved require id < @size, @are_all_crashes(crashes), @lists_all_before(patterns, id)
  proved require every pattern in patterns { @includes(pattern) }
  claim every pattern in result { @includes(pattern) }
  claim @lists_all_before(result, id + 1)

  more = patterns.flat_map(pattern => @ways_to_crash(pattern, id, crashes))
  prove every way: Pattern {
    if @includes(way) and @spares_from(way, id + 1) { patterns.has(way) or more.has(way) }
  } by {
    spared = way.with_fate(id, survivor)
    prove patterns.has(spared)
    if way.fates[id] != survivor {
      prove spared.with_fate(id, way.fates[id]) == way
      prove @ways_to_crash(spared, id, crashes).has(way)
    }
  }

  patterns + more
}

fn Scope.ways_to_crash(self, pattern: Pattern, id: SmallId, crashes: [Fate]) -> List<Pattern> {
  claim every way in result {
    if @is_tidy(pattern) and id < @size and @are_all_crashes(crashes) { @includes(way) }
  }

  claim every crash in crashes {
    if @includes(pattern.with_fate(id, crash)) { result.has(pattern.with_fate(id, crash)) }
  }

  crashes.map(crash => pattern.with_fate(id, crash)).filter(way => @allows(way))
}

spec fn Scope.are_all_crashes(self, crashes: [Fate]) -> Bool {
  every fate: Fate { crashes.has(fate) == (1 <= fate.ends <= @round) }
}

// The list has every pattern in which only the first `count` nodes may crash.
spec fn Scope.lists_all_before(self, patterns: [Pattern], count: Int) -> Bool {
  every pattern: Pattern {
    if @includes(pattern) and @spares_from(pattern, count) { patterns.has(pattern) }
  }
}

spec fn Scope.spares_from(self, pattern: Pattern, first: Int) -> Bool {
  every id in max(first, 0)..@size { pattern.fates[id] == survivor }
}
