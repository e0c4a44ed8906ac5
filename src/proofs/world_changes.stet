// Small changes to a world, from which no_sooner.stet builds its chain. None of this runs.
import ../schedule { Crash, Member, Schedule }
import ../terms/knowledge { fits_in_a_set, is_same_cluster }
import ../terms/promises { gets_through, is_alive, is_discovered }

// Stands in for a node where none is meant.
pub const nobody = -1

pub spec fn has_same_start(world: Schedule, other: Schedule) -> Bool {
  is_same_cluster(world, other)
    and every id in 0..world.members.size { world.members[id].value == other.members[id].value }
}

// The first `count` nodes start with `bit`.
pub spec fn restarted(world: Schedule, count: Int, bit: Int) -> Schedule {
  opaque

  require 0 <= bit <= 1
  claim is_same_cluster(world, result)
  claim every id in 0..world.members.size {
    identical(result.members[id].crash, world.members[id].crash)
      and result.members[id].value == if id < count { bit } else { world.members[id].value }
  }

  members = range_list(0, world.members.size).map(id => {
    if id < count { Member { ..world.members[id], value: bit } } else { world.members[id] }
  })

  Schedule { ..world, members }
}

// After the round, `quiet` is never heard from again, and nobody else crashes.
pub spec fn silenced(world: Schedule, round: Int, quiet: Int) -> Schedule {
  opaque

  require 0 <= round <= world.limit
  claim has_same_start(world, result)
  claim every id in 0..world.members.size {
    identical(result.members[id].crash, silenced_crash(world, round, quiet, id))
  }

  members = range_list(0, world.members.size).map(id => {
    Member { ..world.members[id], crash: silenced_crash(world, round, quiet, id) }
  })

  Schedule { ..world, members }
}

spec fn silenced_crash(world: Schedule, round: Int, quiet: Int, id: Int) -> Crash? {
  require 0 <= round <= world.limit, 0 <= id < world.members.size

  if not is_alive(world, id, round) { return world.members[id].crash }
  if id != quiet { return none }
  Crash { round: round + 1, reaches: Set() }
}

// Nobody crashes after the round, and its own crashes are undone in two steps for each node. First
// they reach one more listener at each step, and then one more of them is called off at each step.
pub spec fn mended(world: Schedule, round: Int, steps: Int) -> Schedule {
  opaque

  require 1 <= round <= world.limit, fits_in_a_set(world)
  claim has_same_start(world, result)
  claim every id in 0..world.members.size {
    identical(result.members[id].crash, mended_crash(world, round, steps, id))
  }

  members = range_list(0, world.members.size).map(id => {
    Member { ..world.members[id], crash: mended_crash(world, round, steps, id) }
  })

  Schedule { ..world, members }
}

spec fn mended_crash(world: Schedule, round: Int, steps: Int, id: Int) -> Crash? {
  require 1 <= round <= world.limit, 0 <= id < world.members.size, fits_in_a_set(world)

  if not is_alive(world, id, round - 1) { return world.members[id].crash }
  if is_alive(world, id, round) or id < steps - world.members.size { return none }
  Crash { round, reaches: wider_audience(world, id, round, steps) }
}

// The sender's listeners in the round, and the first `count` nodes as well.
spec fn wider_audience(world: Schedule, sender: Int, round: Int, count: Int) -> Set<Int> {
  opaque

  require fits_in_a_set(world)
  claim every id in 0..world.members.size {
    result.has(id) == (id < count or gets_through(world, sender, id, round))
  }

  everyone = range_list(0, world.members.size)
  set_of(everyone.filter(id => id < count or gets_through(world, sender, id, round)))
}

// Unlike `Set.of`, this is known to return.
spec fn set_of(ids: [Int]) -> Set<Int> {
  require ids.size < 1 << 32, every id in ids { 0 <= id < 1 << 32 }
  claim result.size <= ids.size
  claim every id: Int { result.has(id) == ids.has(id) }

  last = ids.last() else return Set()
  var set = set_of(ids[..ids.size - 1])
  set.add(last)
  set
}

// Up to the round, each crash that reaches every survivor comes a round later and reaches nobody.
pub spec fn postponed(world: Schedule, round: Int) -> Schedule {
  opaque

  require round <= world.limit
  claim has_same_start(world, result)
  claim every id in 0..world.members.size {
    identical(result.members[id].crash, postponed_crash(world, round, id))
  }

  members = range_list(0, world.members.size).map(id => {
    Member { ..world.members[id], crash: postponed_crash(world, round, id) }
  })

  Schedule { ..world, members }
}

spec fn postponed_crash(world: Schedule, round: Int, id: Int) -> Crash? {
  require round <= world.limit, 0 <= id < world.members.size

  crash = try world.members[id].crash
  if crash.round > round or is_discovered(world, id, crash.round) { return crash }
  Crash { round: crash.round + 1, reaches: Set() }
}
