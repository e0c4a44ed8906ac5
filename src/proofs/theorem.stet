// Why the promises hold. Each lemma about a round takes the nodes before it and after it.
//
// No node's waste is ever above the true waste, so nobody decides early. The true waste is the peak
// of a lead: discovered crashes minus rounds. The lead only falls in a clean round, which discovers
// no crash. All survivors of a clean round heard the same senders, so from then on they have the
// same value and owner, and they all know the peak. Within the limit, the deadline can't come while
// the lead is still at its peak.
import ../node { Node }
import ../schedule { Schedule }
import ../terms/knowledge { is_same_cluster }
import ../terms/promises {
  crashed_by, decide_together, discovered, follows_from_messages, gets_through, is_alive,
  is_discovered, is_next_round, is_sound, is_start, is_within_limit, nobody_has_decided, true_waste,
}

pub proof fn stays_sound(schedule: Schedule, round: Int, before: [Node?], after: [Node?]) {
  require is_sound(schedule, round - 1, before), is_next_round(schedule, round, before, after)
  claim is_sound(schedule, round, after)
}

// The invariant of a run.
pub spec fn is_on_course(schedule: Schedule, round: Int, nodes: [Node?]) -> Bool {
  waste_is_at_most(true_waste(schedule, round), nodes)
    and (if is_past_peak(schedule, round) { are_settled(true_waste(schedule, round), nodes) })
    and if is_within_limit(schedule, round) { is_on_time(schedule, round, nodes) }
}

spec fn waste_is_at_most(waste: Int, nodes: [Node?]) -> Bool {
  every slot in nodes {
    if slot is some(node) { node.waste <= waste }
  }
}

spec fn is_past_peak(schedule: Schedule, round: Int) -> Bool {
  discovered(schedule, round).size - round < true_waste(schedule, round)
}

spec fn are_settled(waste: Int, nodes: [Node?]) -> Bool {
  share_a_value(nodes) and every slot in nodes {
    if slot is some(node) { node.waste == waste }
  }
}

spec fn share_a_value(nodes: [Node?]) -> Bool {
  every slot in nodes {
    every other_slot in nodes {
      if slot is some(node) and other_slot is some(other) {
        node.value == other.value and node.owner == other.owner
      }
    }
  }
}

spec fn is_on_time(schedule: Schedule, round: Int, nodes: [Node?]) -> Bool {
  deadline = schedule.limit + 1 - true_waste(schedule, round)
  if round < deadline {
    nobody_has_decided(nodes)
  } else {
    round == deadline and decide_together(round, nodes)
  }
}

pub spec fn is_clean(schedule: Schedule, round: Int) -> Bool {
  every id in 0..schedule.members.size {
    if is_discovered(schedule, id, round) { is_discovered(schedule, id, round - 1) }
  }
}

pub proof fn starts_on_course(schedule: Schedule, nodes: [Node?]) {
  require is_start(schedule, nodes)
  claim is_on_course(schedule, 0, nodes)
}

pub proof fn stays_on_course(schedule: Schedule, round: Int, before: [Node?], after: [Node?]) {
  require is_sound(schedule, round - 1, before), is_next_round(schedule, round, before, after)
  require round >= 1, is_on_course(schedule, round - 1, before)
  require any slot in before { slot is some(node) and node.decision is none }
  claim is_on_course(schedule, round, after)

  waste_stays_honest(schedule, round, before, after)
  prove if is_past_peak(schedule, round) { are_settled(true_waste(schedule, round), after) } by {
    discoveries_last(schedule, round)

    // Settled nodes stay settled. Otherwise the peak has only just passed, so this round is clean.
    if not is_past_peak(schedule, round - 1) {
      clean_round_shares_values(schedule, round, before, after)
      clean_round_shares_crashes(schedule, round, before, after)
    }
  }

  only_crashes_are_discovered(schedule, round)
  no_more_crashes(schedule, round, schedule, round - 1)
}

// A node only counts crashes that really were discovered by the round that it counts them for.
proof fn waste_stays_honest(schedule: Schedule, round: Int, before: [Node?], after: [Node?]) {
  require is_sound(schedule, round - 1, before), is_next_round(schedule, round, before, after)
  require round >= 1, waste_is_at_most(true_waste(schedule, round - 1), before)
  claim waste_is_at_most(true_waste(schedule, round), after)

  prove discovered(schedule, 0).size == 0
  prove every id in 0..after.size {
    if after[id] is some(node) { node.waste <= true_waste(schedule, round) }
  } by {
    if after[id] is some(node) {
      knows_only_discovered_crashes(schedule, round, before, id, node)
      at_most_discovered(schedule, round, node.crashed)
      at_most_discovered(schedule, round - 1, node.told)
    }
  }
}

proof fn knows_only_discovered_crashes(
  schedule: Schedule,
  round: Int,
  before: [Node?],
  id: Int,
  node: Node,
) {
  require is_sound(schedule, round - 1, before), is_alive(schedule, id, round)
  require follows_from_messages(schedule, round, before, id, node)
  claim every other in node.crashed { is_discovered(schedule, other, round) }
  claim every other in node.told { is_discovered(schedule, other, round - 1) }
}

proof fn clean_round_shares_values(
  schedule: Schedule,
  round: Int,
  before: [Node?],
  after: [Node?],
) {
  require is_clean(schedule, round), is_next_round(schedule, round, before, after)
  claim share_a_value(after)
}

proof fn clean_round_shares_crashes(
  schedule: Schedule,
  round: Int,
  before: [Node?],
  after: [Node?],
) {
  require is_sound(schedule, round - 1, before), is_next_round(schedule, round, before, after)
  require is_clean(schedule, round)
  claim every id in 0..after.size {
    if after[id] is some(node) { node.told.size >= discovered(schedule, round - 1).size }
  } by {
    if after[id] is some(node) {
      hears_every_witness(schedule, round, before, id, node)
      at_least_discovered(schedule, round - 1, node.told)
    }
  }
}

// Every witness of an earlier crash gets through, or else its own crash would be a new discovery.
proof fn hears_every_witness(schedule: Schedule, round: Int, before: [Node?], id: Int, node: Node) {
  require is_sound(schedule, round - 1, before), is_alive(schedule, id, round)
  require follows_from_messages(schedule, round, before, id, node), is_clean(schedule, round)
  claim every other in discovered(schedule, round - 1) { node.told.has(other) }

  prove every witness in 0..before.size {
    every other in 0..before.size {
      if is_alive(schedule, witness, round - 1)
          and not gets_through(schedule, other, witness, round - 1) {
        before[witness] is some(sender) and sender.crashed.has(other) and node.told.has(other)
      }
    }
  }
}

// While anyone is left to notice the silence, a discovered crash stays discovered.
pub proof fn discoveries_last(schedule: Schedule, round: Int) {
  claim if any id in 0..schedule.members.size { is_alive(schedule, id, round) } {
    discovered(schedule, round).size > discovered(schedule, round - 1).size
      or is_clean(schedule, round)
  } by {
    pigeonhole(discovered(schedule, round - 1), id => id, discovered(schedule, round))
  }
}

pub proof fn only_crashes_are_discovered(schedule: Schedule, round: Int) {
  claim discovered(schedule, round).size <= crashed_by(schedule, round).size

  pigeonhole(discovered(schedule, round), id => id, crashed_by(schedule, round))
}

proof fn at_most_discovered(schedule: Schedule, round: Int, ids: Set<Int>) {
  require every id in ids { is_discovered(schedule, id, round) }
  claim ids.size <= discovered(schedule, round).size

  prove every id in ids { discovered(schedule, round).has(id) } by {
    prove range_list(0, schedule.members.size)[id] == id
  }

  set_fits_in(ids, discovered(schedule, round))
}

proof fn set_fits_in(ids: Set<Int>, list: [Int]) {
  require every id in ids { list.has(id) }
  claim ids.size <= list.size

  pigeonhole(ids.keys(), id => id, list)
}

proof fn at_least_discovered(schedule: Schedule, round: Int, ids: Set<Int>) {
  require every id in discovered(schedule, round) { ids.has(id) }
  claim ids.size >= discovered(schedule, round).size

  pigeonhole(discovered(schedule, round), id => id, ids.keys())
}

// With one schedule on both sides, this shows that a run within the limit was within it earlier.
pub proof fn no_more_crashes(a: Schedule, a_round: Int, b: Schedule, b_round: Int) {
  require is_same_cluster(a, b)
  require every id in 0..a.members.size {
    if is_alive(a, id, a_round) { is_alive(b, id, b_round) }
  }

  claim crashed_by(b, b_round).size <= crashed_by(a, a_round).size

  pigeonhole(crashed_by(b, b_round), id => id, crashed_by(a, a_round))
}

pub proof fn someone_survives(schedule: Schedule, round: Int, nodes: [Node?]) {
  require is_sound(schedule, round, nodes)
  claim if is_within_limit(schedule, round) {
    any slot in nodes { slot is not none }
  }
}
