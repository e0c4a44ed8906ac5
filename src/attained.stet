// Why the decided value is common knowledge once round limit + 1 - waste has come.
//
// By then there has been a clean round, just after the lead of discovered crashes over rounds was
// high enough. In that round every survivor heard from every witness of those crashes, so the
// deadline has also come in any world that seems possible to it. That world has had a clean round
// too, so if one of its survivors has heard of the value, they all have. The same step then leads
// on from that world, to any depth.
import ./knowledge {
  Depth, has_same_view, is_common_knowledge, is_known_to_depth, is_same_cluster, seems_possible,
}
import ./node { Node }
import ./promises {
  discovered, gets_through, is_alive, is_discovered, is_next_round, is_sound, is_starting_value,
  is_within_limit, true_waste,
}
import ./schedule { Schedule }
import ./theorem { discoveries_last, is_clean, only_crashes_are_discovered }

// A chain of messages leads to this node from one that started with the value.
spec fn has_heard_of(world: Schedule, id: Int, round: Int, value: Int) -> Bool {
  decreases round
  claim if result { is_starting_value(world, value) }

  if round <= 0 {
    return 0 <= id < world.members.size and world.members[id].value == value
  }

  any from in 0..world.members.size {
    gets_through(world, from, id, round) and has_heard_of(world, from, round - 1, value)
  }
}

spec fn all_have_heard_of(world: Schedule, round: Int, value: Int) -> Bool {
  every id in 0..world.members.size {
    if is_alive(world, id, round) { has_heard_of(world, id, round, value) }
  }
}

spec fn deadline_has_come(world: Schedule, round: Int) -> Bool {
  is_within_limit(world, round) and round >= world.limit + 1 - true_waste(world, round)
}

pub spec fn hold_heard_values(world: Schedule, round: Int, nodes: [Node?]) -> Bool {
  every id in 0..nodes.size {
    if nodes[id] is some(node) {
      has_heard_of(world, id, round, node.value)
        and if node.decision is some(decision) { has_heard_of(world, id, round, decision.value) }
    }
  }
}

pub proof fn values_stay_heard(world: Schedule, round: Int, before: [Node?], after: [Node?]) {
  require round >= 1, hold_heard_values(world, round - 1, before)
  require is_next_round(world, round, before, after)
  claim hold_heard_values(world, round, after)
}

pub proof fn decisions_are_common(world: Schedule, round: Int, nodes: [Node?]) {
  require is_sound(world, round, nodes), hold_heard_values(world, round, nodes)
  claim every id in 0..nodes.size {
    if deadline_has_come(world, round) and nodes[id]?.decision is some(decision) {
      is_common_knowledge(world, round, decision.value)
    }
  } by {
    if nodes[id]?.decision is some(decision) {
      heard_value_is_common(world, id, round, decision.value)
    }
  }
}

proof fn heard_value_is_common(world: Schedule, id: Int, round: Int, value: Int) {
  require deadline_has_come(world, round)
  require is_alive(world, id, round), has_heard_of(world, id, round, value)
  claim is_common_knowledge(world, round, value)

  prove every depth: Depth { is_known_to_depth(world, round, value, depth.levels) } by {
    heard_value_is_known(world, id, round, value, depth.levels)
  }
}

proof fn heard_value_is_known(world: Schedule, id: Int, round: Int, value: Int, depth: Int) {
  require deadline_has_come(world, round)
  require is_alive(world, id, round), has_heard_of(world, id, round, value)
  decreases depth
  claim is_known_to_depth(world, round, value, depth)

  if depth <= 0 { return }
  clean = last_peak(world, round) + 1
  clean_after_peak(world, id, round)
  clean_round_spreads(world, clean, id, round, value)
  prove every other: Schedule {
    if seems_possible(world, other, round) { is_known_to_depth(other, round, value, depth - 1) }
  } by {
    prove every link in 0..world.members.size {
      if is_alive(world, link, round)
          and is_alive(other, link, round)
          and has_same_view(world, other, link, round) {
        is_known_to_depth(other, round, value, depth - 1)
      }
    } by {
      view_shows_deadline(world, other, link, round)
      view_shows_value(world, other, link, round, value)
      heard_value_is_known(other, link, round, value, depth - 1)
    }
  }
}

// The latest round so far in which the lead was at its highest.
spec fn last_peak(world: Schedule, round: Int) -> Int {
  decreases round
  claim 0 <= result <= max(round, 0)

  if round <= 0 { return 0 }
  if lead(world, round) == true_waste(world, round) { round } else { last_peak(world, round - 1) }
}

spec fn lead(world: Schedule, round: Int) -> Int { discovered(world, round).size - round }

proof fn lead_falls_after_peak(world: Schedule, round: Int) {
  decreases round
  claim lead(world, last_peak(world, round)) == true_waste(world, round)
  claim if last_peak(world, round) < round {
    lead(world, last_peak(world, round) + 1) < true_waste(world, round)
  }

  if round > 0 { lead_falls_after_peak(world, round - 1) }
}

proof fn clean_after_peak(world: Schedule, id: Int, round: Int) {
  require deadline_has_come(world, round), is_alive(world, id, round)
  claim last_peak(world, round) < round, is_clean(world, last_peak(world, round) + 1)

  lead_falls_after_peak(world, round)
  only_crashes_are_discovered(world, round)
  discoveries_last(world, last_peak(world, round) + 1)
}

// From a clean round on, what one survivor has heard of, they all have.
proof fn clean_round_spreads(world: Schedule, clean: Int, id: Int, round: Int, value: Int) {
  require 1 <= clean <= round, is_clean(world, clean)
  require is_alive(world, id, round), has_heard_of(world, id, round, value)
  decreases round
  claim all_have_heard_of(world, round, value)

  prove every from in 0..world.members.size {
    if gets_through(world, from, id, round) and has_heard_of(world, from, round - 1, value) {
      all_have_heard_of(world, round, value)
    }
  } by {
    if round > clean { clean_round_spreads(world, clean, from, round - 1, value) }
  }
}

proof fn view_shows_value(world: Schedule, other: Schedule, id: Int, round: Int, value: Int) {
  require is_same_cluster(world, other), has_same_view(world, other, id, round)
  require has_heard_of(world, id, round, value)
  decreases round
  claim has_heard_of(other, id, round, value)

  if round <= 0 { return }
  prove every from in 0..world.members.size {
    if gets_through(world, from, id, round) and has_heard_of(world, from, round - 1, value) {
      has_heard_of(other, from, round - 1, value)
    }
  } by {
    view_shows_value(world, other, from, round - 1, value)
  }
}

proof fn view_shows_deadline(world: Schedule, other: Schedule, id: Int, round: Int) {
  require is_same_cluster(world, other), has_same_view(world, other, id, round)
  require deadline_has_come(world, round), is_alive(world, id, round)
  claim true_waste(other, round) >= true_waste(world, round)

  peak = last_peak(world, round)
  lead_falls_after_peak(world, round)
  clean_after_peak(world, id, round)
  view_is_remembered(world, other, id, peak + 1, round)
  view_shows_discoveries(world, other, id, peak)
  pigeonhole(discovered(world, peak), crashed => crashed, discovered(other, peak))
  lead_is_at_most_waste(other, peak, round)
}

proof fn view_is_remembered(world: Schedule, other: Schedule, id: Int, past: Int, round: Int) {
  require 0 <= past <= round, is_alive(world, id, round), has_same_view(world, other, id, round)
  decreases round
  claim has_same_view(world, other, id, past)

  if past < round { view_is_remembered(world, other, id, past, round - 1) }
}

proof fn view_shows_discoveries(world: Schedule, other: Schedule, id: Int, round: Int) {
  require is_same_cluster(world, other), has_same_view(world, other, id, round + 1)
  require round >= 0, is_clean(world, round + 1), is_alive(world, id, round + 1)
  claim every crashed in 0..world.members.size {
    if is_discovered(world, crashed, round) { is_discovered(other, crashed, round) }
  }
}

pub proof fn lead_is_at_most_waste(world: Schedule, past: Int, round: Int) {
  require 0 <= past <= round
  decreases round
  claim lead(world, past) <= true_waste(world, round)

  if past < round { lead_is_at_most_waste(world, past, round - 1) }
}
