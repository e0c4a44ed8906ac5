// Why no starting value is common knowledge before round limit + 1 - waste.
//
// Fix a round `now`, before the deadline. A world is slow if, after any round, the limit leaves
// room for one more crash in every round until now. In a slow world, whatever just one node saw in
// a round can be changed, since that node might crash before it tells anyone. Such changes undo the
// crashes of the last round, then those of the round before, and at last the starting values. What
// is common knowledge stays so along that chain, which ends where nobody started with the value.
import ../schedule { Schedule }
import ../terms/knowledge {
  Depth, fits_in_a_set, has_same_view, is_common_knowledge, is_known_to_depth, is_same_cluster,
  leaves_two, seems_possible,
}
import ../terms/promises {
  crashed_by, discovered, gets_through, is_alive, is_discovered, is_within_limit, true_waste,
}
import ./attained { lead_is_at_most_waste }
import ./theorem { no_more_crashes }
import ./world_changes { mended, nobody, postponed, restarted, silenced }

spec fn is_slow(world: Schedule, now: Int) -> Bool {
  leaves_two(world)
    and 0 <= now <= world.limit
    and every round in 0..=now { crashed_by(world, round).size + now - round <= world.limit }
}

// The node starts with the same value, in round 0, or later hears from the same senders.
spec fn receives_alike(a: Schedule, b: Schedule, id: Int, round: Int) -> Bool {
  if not (0 <= id < a.members.size and id < b.members.size) { return false }
  if round <= 0 { return a.members[id].value == b.members[id].value }
  every from in 0..a.members.size {
    gets_through(a, from, id, round) == gets_through(b, from, id, round)
  }
}

// Through round `last`, each node that's alive in `a` is alive in `b` and receives alike there. The
// one exception is the node `odd` in `odd_round`.
spec fn follows(a: Schedule, b: Schedule, last: Int, odd: Int, odd_round: Int) -> Bool {
  is_same_cluster(a, b) and every round in 0..=last {
    every id in 0..a.members.size {
      if is_alive(a, id, round) and not (id == odd and round == odd_round) {
        is_alive(b, id, round) and receives_alike(a, b, id, round)
      }
    }
  }
}

// The worlds are the same through the round, but for what becomes of `odd` in that very round.
spec fn agree(a: Schedule, b: Schedule, round: Int, odd: Int) -> Bool {
  follows(a, b, round, odd, round) and follows(b, a, round, odd, round)
}

pub proof fn nothing_is_common_before(world: Schedule, last: Int) {
  claim if leaves_two(world)
      and is_within_limit(world, last)
      and last <= world.limit + 1 - true_waste(world, last) {
    every now in 0..last {
      every value: Int { not is_common_knowledge(world, now, value) }
    }
  } by {
    prove every now in 0..last {
      every value: Int { not is_common_knowledge(world, now, value) }
    } by {
      postponed_is_slow(world, now, last)
      postponed_follows(world, now)  // No survivor can tell that a crash was put off.
      no_more_crashes(world, last, world, now)
      unseen_change(world, postponed(world, now), now, value, nobody, 0)
      nothing_is_common_if_slow(postponed(world, now), now, value)
    }
  }
}

proof fn nothing_is_common_if_slow(world: Schedule, now: Int, value: Int) {
  require is_slow(world, now)
  claim not is_common_knowledge(world, now, value)

  bit = if value == 0 { 1 } else { 0 }
  values_can_change(world, now, value, bit, world.members.size)
}

proof fn values_can_change(world: Schedule, now: Int, value: Int, bit: Int, count: Int) {
  require is_slow(world, now), 0 <= bit <= 1, count >= 0
  decreases count
  claim is_common_knowledge(world, now, value)
    == is_common_knowledge(restarted(world, count, bit), now, value)

  earlier = if count == 0 { world } else { restarted(world, count - 1, bit) }
  if count > 0 { values_can_change(world, now, value, bit, count - 1) }
  stays_slow(world, earlier, now)
  stays_slow(world, restarted(world, count, bit), now)
  one_node_can_change(earlier, restarted(world, count, bit), now, value, 0, count - 1)
}

// The next three lemmas are one induction, from `now` back to round 0. This one undoes all that
// happens after the round in each world, which leaves the two the same.
proof fn future_can_change(a: Schedule, b: Schedule, now: Int, value: Int, round: Int) {
  require is_slow(a, now), is_slow(b, now), 0 <= round <= now, agree(a, b, round, nobody)
  decreases (now - round, 0)
  claim is_common_knowledge(a, now, value) == is_common_knowledge(b, now, value)

  if round == now {
    unseen_change(a, b, now, value, nobody, now)
    unseen_change(b, a, now, value, nobody, now)
    return
  }

  steps = 2 * a.members.size
  crashes_can_be_undone(a, now, value, round + 1, steps)
  crashes_can_be_undone(b, now, value, round + 1, steps)  // And the same for b.
  mended_is_slow(a, now, round + 1, steps)
  mended_is_slow(b, now, round + 1, steps)  // Both ends are slow.
  fully_mended_follows(a, b, now, round)    // One end follows the other.
  fully_mended_follows(b, a, now, round)    // And the reverse, so they agree.
  future_can_change(mended(a, round + 1, steps), mended(b, round + 1, steps), now, value, now)
}

// In both worlds `odd` might fall silent next, and then nobody else could tell them apart.
proof fn one_node_can_change(a: Schedule, b: Schedule, now: Int, value: Int, round: Int, odd: Int) {
  require is_slow(a, now), is_slow(b, now), 0 <= round <= now, agree(a, b, round, odd)
  decreases (now - round, 1)
  claim is_common_knowledge(a, now, value) == is_common_knowledge(b, now, value)

  quiet_a = silenced(a, round, odd)
  quiet_b = silenced(b, round, odd)
  silenced_is_slow(a, now, round, odd)  // This uses the room for one more crash.
  silenced_is_slow(b, now, round, odd)
  silenced_agrees(a, round, odd)  // Each world agrees with its quiet one up to this round.
  silenced_agrees(b, round, odd)
  future_can_change(a, quiet_a, now, value, round)
  future_can_change(b, quiet_b, now, value, round)  // Each world leads to its quiet one.
  silenced_follows(a, b, now, round, odd)
  silenced_follows(b, a, now, round, odd)  // The quiet ones are one link apart, either way.
  unseen_change(quiet_a, quiet_b, now, value, odd, round)
  unseen_change(quiet_b, quiet_a, now, value, odd, round)
}

proof fn crashes_can_be_undone(world: Schedule, now: Int, value: Int, round: Int, steps: Int) {
  require is_slow(world, now), 1 <= round <= now, steps >= 0
  decreases (now - round, 2 + steps)
  claim is_common_knowledge(world, now, value)
    == is_common_knowledge(mended(world, round, steps), now, value)

  mended_is_slow(world, now, round, steps)
  if steps == 0 {
    unmended_agrees(world, round)  // The base of the induction over steps.
    future_can_change(world, mended(world, round, 0), now, value, round)
    return
  }

  done = steps - 1
  crashes_can_be_undone(world, now, value, round, done)
  mending_step_agrees(world, round, done)  // Each step affects just one node.
  one_node_can_change(
    mended(world, round, done),
    mended(world, round, steps),
    now,
    value,
    round,
    next_mended(world, done),
  )
}

// The one node that the next step of `mended` affects.
spec fn next_mended(world: Schedule, steps: Int) -> Int {
  if steps < world.members.size { steps } else { steps - world.members.size }
}

// One link of the chain: a survivor other than `odd` can't tell the two worlds apart.
proof fn unseen_change(a: Schedule, b: Schedule, now: Int, value: Int, odd: Int, odd_round: Int) {
  require now >= 0, leaves_two(a), is_within_limit(a, now), is_within_limit(b, now)
  require follows(a, b, now, odd, odd_round), is_silent(a, odd, odd_round + 1)
  claim if is_common_knowledge(a, now, value) { is_common_knowledge(b, now, value) }

  another_survives(a, now, odd)
  prove every id in 0..a.members.size {
    if is_alive(a, id, now) and id != odd { is_alive(b, id, now) and has_same_view(a, b, id, now) }
  } by {
    views_match(a, b, now, odd, odd_round, id, now)
  }

  if is_common_knowledge(a, now, value) { stays_common(a, b, now, value) }
}

spec fn is_silent(world: Schedule, sender: Int, round: Int) -> Bool {
  every id in 0..world.members.size { not gets_through(world, sender, id, round) }
}

proof fn stays_common(world: Schedule, other: Schedule, round: Int, value: Int) {
  require seems_possible(world, other, round), is_common_knowledge(world, round, value)
  claim is_common_knowledge(other, round, value)

  prove every depth: Depth { is_known_to_depth(other, round, value, depth.levels) } by {
    deeper = Depth { levels: max(depth.levels, 0) + 1 }
    prove is_known_to_depth(world, round, value, deeper.levels)
  }
}

proof fn views_match(
  a: Schedule,
  b: Schedule,
  now: Int,
  odd: Int,
  odd_round: Int,
  id: Int,
  round: Int,
) {
  require follows(a, b, now, odd, odd_round), is_silent(a, odd, odd_round + 1)
  require 0 <= round <= now, is_alive(a, id, round), not (id == odd and round == odd_round)
  decreases round
  claim has_same_view(a, b, id, round)

  if round == 0 { return }
  prove every from in 0..a.members.size {
    if gets_through(a, from, id, round) { has_same_view(a, b, from, round - 1) }
  } by {
    views_match(a, b, now, odd, odd_round, from, round - 1)
  }
}

proof fn another_survives(world: Schedule, round: Int, odd: Int) {
  require leaves_two(world), is_within_limit(world, round)
  claim any id in 0..world.members.size { is_alive(world, id, round) and id != odd }

  if every id in 0..world.members.size { id == odd or not is_alive(world, id, round) } {
    pigeonhole(range_list(0, world.members.size), id => id, crashed_by(world, round) + [odd])
  }
}

proof fn one_more_crash(a: Schedule, a_round: Int, b: Schedule, b_round: Int, odd: Int) {
  require is_same_cluster(a, b)
  require every id in 0..a.members.size {
    if is_alive(a, id, a_round) and id != odd { is_alive(b, id, b_round) }
  }

  claim crashed_by(b, b_round).size <= crashed_by(a, a_round).size + 1

  pigeonhole(crashed_by(b, b_round), id => id, crashed_by(a, a_round) + [odd])
}

proof fn stays_slow(a: Schedule, b: Schedule, now: Int) {
  require is_slow(a, now), is_same_cluster(a, b)
  require every round in 0..=now {
    every id in 0..a.members.size {
      if is_alive(a, id, round) { is_alive(b, id, round) }
    }
  }

  claim is_slow(b, now)

  prove every round in 0..=now { crashed_by(b, round).size <= crashed_by(a, round).size } by {
    no_more_crashes(a, round, b, round)
  }
}

proof fn mended_is_slow(world: Schedule, now: Int, round: Int, steps: Int) {
  require is_slow(world, now), 1 <= round <= now
  claim is_slow(mended(world, round, steps), now)

  stays_slow(world, mended(world, round, steps), now)
}

proof fn unmended_agrees(world: Schedule, round: Int) {
  require 1 <= round <= world.limit, fits_in_a_set(world)
  claim agree(world, mended(world, round, 0), round, nobody)
}

proof fn mending_step_agrees(world: Schedule, round: Int, steps: Int) {
  require 1 <= round <= world.limit, fits_in_a_set(world)
  claim agree(
    mended(world, round, steps),
    mended(world, round, steps + 1),
    round,
    next_mended(world, steps),
  )
}

proof fn fully_mended_follows(a: Schedule, b: Schedule, now: Int, round: Int) {
  require 0 <= round < a.limit, fits_in_a_set(a), agree(a, b, round, nobody)
  claim follows(
    mended(a, round + 1, 2 * a.members.size),
    mended(b, round + 1, 2 * a.members.size),
    now,
    nobody,
    now,
  )
}

proof fn silenced_is_slow(world: Schedule, now: Int, round: Int, odd: Int) {
  require is_slow(world, now), 0 <= round <= now
  claim is_slow(silenced(world, round, odd), now)

  quiet = silenced(world, round, odd)
  prove every past in 0..=now { crashed_by(quiet, past).size + now - past <= world.limit } by {
    if past <= round {
      no_more_crashes(world, past, quiet, past)
    } else {
      one_more_crash(world, round, quiet, past, odd)
    }
  }
}

proof fn silenced_agrees(world: Schedule, round: Int, odd: Int) {
  require 0 <= round <= world.limit
  claim agree(world, silenced(world, round, odd), round, nobody)
  claim is_silent(silenced(world, round, odd), odd, round + 1)
}

proof fn silenced_follows(a: Schedule, b: Schedule, now: Int, round: Int, odd: Int) {
  require 0 <= round <= a.limit, agree(a, b, round, odd)
  claim follows(silenced(a, round, odd), silenced(b, round, odd), now, odd, round)
}

proof fn postponed_follows(world: Schedule, now: Int) {
  require now <= world.limit
  claim follows(world, postponed(world, now), now, nobody, 0)
}

// The waste counts only discovered crashes. Once the others are put off, it bounds them all.
proof fn postponed_is_slow(world: Schedule, now: Int, last: Int) {
  require leaves_two(world), is_within_limit(world, last)
  require 0 <= now < last <= world.limit + 1 - true_waste(world, last)
  claim is_slow(postponed(world, now), now)

  late = postponed(world, now)
  another_survives(world, last, nobody)
  prove every round in 0..=now { crashed_by(late, round).size + now - round <= world.limit } by {
    prove every id in 0..world.members.size {
      if not is_alive(late, id, round) { is_discovered(world, id, round) }
    }

    pigeonhole(crashed_by(late, round), id => id, discovered(world, round))
    lead_is_at_most_waste(world, round, last)
  }
}
