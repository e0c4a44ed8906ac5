// What it means for a starting value to be common knowledge. None of this runs, and none of it
// depends on the nodes' rules: it's about all that a node could learn, whatever the messages held.
//
// A world is a schedule that the nodes might be living in.
import ../schedule { Schedule }
import ./promises { gets_through, is_alive, is_starting_value, is_within_limit }

// Nothing has reached the node, even at second hand, that differs between the two worlds.
pub spec fn has_same_view(world: Schedule, other: Schedule, id: Int, round: Int) -> Bool {
  decreases round

  if not (0 <= id < world.members.size and id < other.members.size) { return false }
  if round <= 0 { return world.members[id].value == other.members[id].value }
  every from in 0..world.members.size {
    gets_through(world, from, id, round) == gets_through(other, from, id, round)
      and if gets_through(world, from, id, round) { has_same_view(world, other, from, round - 1) }
  }
}

pub spec fn is_same_cluster(world: Schedule, other: Schedule) -> Bool {
  world.limit == other.limit and world.members.size == other.members.size
}

// Some survivor in `world` can't rule out that it's in `other`. It knows the size of the cluster,
// and trusts the limit.
pub spec fn seems_possible(world: Schedule, other: Schedule, round: Int) -> Bool {
  is_same_cluster(world, other)
    and is_within_limit(other, round)
    and any id in 0..world.members.size {
      is_alive(world, id, round)
        and is_alive(other, id, round)
        and has_same_view(world, other, id, round)
    }
}

// At depth 0, some node started with the value. At depth 1, every survivor knows that. At depth 2,
// every survivor knows that every survivor knows it, and so on.
pub spec fn is_known_to_depth(world: Schedule, round: Int, value: Int, depth: Int) -> Bool {
  decreases depth

  if depth <= 0 { return is_starting_value(world, value) }
  every other: Schedule {
    if seems_possible(world, other, round) { is_known_to_depth(other, round, value, depth - 1) }
  }
}

// The node's own part of depth 1: it can rule out every world where nobody started with the value.
pub spec fn knows(world: Schedule, id: Int, round: Int, value: Int) -> Bool {
  is_alive(world, id, round) and every other: Schedule {
    if is_same_cluster(world, other)
        and is_within_limit(other, round)
        and is_alive(other, id, round)
        and has_same_view(world, other, id, round) {
      is_starting_value(other, value)
    }
  }
}

// It's known to this depth, and no deeper.
pub spec fn has_depth(world: Schedule, round: Int, value: Int, depth: Int) -> Bool {
  depth >= 0
    and is_known_to_depth(world, round, value, depth)
    and not is_known_to_depth(world, round, value, depth + 1)
}

// `every depth: Int` would stop at 64 bits, and this has no end.
pub spec data Depth { levels: Int }

// At the end of the round, it's common knowledge that some node started with the value.
pub spec fn is_common_knowledge(world: Schedule, round: Int, value: Int) -> Bool {
  every depth: Depth { is_known_to_depth(world, round, value, depth.levels) }
}

// The limit leaves two survivors, so there's always a second node to be unsure of the first.
pub spec fn leaves_two(world: Schedule) -> Bool {
  world.limit <= world.members.size - 2 and fits_in_a_set(world)
}

// A crash's listeners are a Set, which has room for no more nodes than this.
pub spec fn fits_in_a_set(world: Schedule) -> Bool { world.members.size < 1 << 32 }
