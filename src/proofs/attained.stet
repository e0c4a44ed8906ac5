// Why the decided value is common knowledge once round limit + 1 - waste has come.
//
// By then there has been a clean round, just after the lead of discovered crashes over rounds was
// high enough. In that round every survivor heard from every witness of those crashes, so the
// deadline has also come in any world that seems possible to it. That world has had a clean round
// too, so if one of its survivors has word of the value's owner, they all have. The same step then
// leads on from that world, to any depth.
import ../node { Node }
import ../schedule { Schedule }
import ../terms/knowledge {
  Depth, has_same_view, is_common_knowledge, is_known_to_depth, is_same_cluster, seems_possible,
}
import ../terms/promises {
  decide_best_heard, discovered, gets_through, has_word_of, is_alive, is_discovered, is_sound,
  is_within_limit, started_with, true_waste,
}
import ./theorem { discoveries_last, is_clean, only_crashes_are_discovered }

spec fn all_have_word_of(world: Schedule, round: Int, source: Int) -> Bool {
  every id in 0..world.members.size {
    if is_alive(world, id, round) { has_word_of(world, id, round, source) }
  }
}

spec fn deadline_has_come(world: Schedule, round: Int) -> Bool {
  is_within_limit(world, round) and round >= world.limit + 1 - true_waste(world, round)
}

pub proof fn decisions_are_common(world: Schedule, round: Int, nodes: [Node?]) {
  require is_sound(world, round, nodes), decide_best_heard(world, nodes)
  claim every id in 0..nodes.size {
    if deadline_has_come(world, round) and nodes[id]?.decision is some(decision) {
      is_common_knowledge(world, round, decision.value)
    }
  } by {
    if nodes[id]?.decision is some(decision) {
      word_is_kept(world, id, decision.round, round, decision.owner)
      heard_value_is_common(world, id, round, decision.owner, decision.value)
    }
  }
}

// A live node hears itself in every round.
proof fn word_is_kept(world: Schedule, id: Int, past: Int, round: Int, source: Int) {
  require past <= round, is_alive(world, id, round), has_word_of(world, id, past, source)
  decreases round - past
  claim has_word_of(world, id, round, source)

  if past < round { word_is_kept(world, id, past, round - 1, source) }
}

proof fn heard_value_is_common(world: Schedule, id: Int, round: Int, owner: Int, value: Int) {
  require deadline_has_come(world, round), started_with(world, owner, value)
  require is_alive(world, id, round), has_word_of(world, id, round, owner)
  claim is_common_knowledge(world, round, value)

  prove every depth: Depth { is_known_to_depth(world, round, value, depth.levels) } by {
    heard_value_is_known(world, id, round, owner, value, depth.levels)
  }
}

proof fn heard_value_is_known(
  world: Schedule,
  id: Int,
  round: Int,
  owner: Int,
  value: Int,
  depth: Int,
) {
  require deadline_has_come(world, round), started_with(world, owner, value)
  require is_alive(world, id, round), has_word_of(world, id, round, owner)
  decreases depth
  claim is_known_to_depth(world, round, value, depth)

  if depth <= 0 { return }
  clean = last_peak(world, round) + 1
  clean_after_peak(world, id, round)
  clean_round_spreads(world, clean, id, round, owner)
  prove every other: Schedule {
    if seems_possible(world, other, round) { is_known_to_depth(other, round, value, depth - 1) }
  } by {
    prove every link in 0..world.members.size {
      if is_alive(world, link, round)
          and is_alive(other, link, round)
          and has_same_view(world, other, link, round) {
        is_known_to_depth(other, round, value, depth - 1)
      }
    } by {
      view_shows_deadline(world, other, link, round)
      view_shows_value(world, other, link, round, owner, value)
      heard_value_is_known(other, link, round, owner, value, depth - 1)
    }
  }
}

// The latest round so far in which the lead was at its highest.
spec fn last_peak(world: Schedule, round: Int) -> Int {
  decreases round
  claim 0 <= result <= max(round, 0)

  if round <= 0 { return 0 }
  if lead(world, round) == true_waste(world, round) { round } else { last_peak(world, round - 1) }
}

spec fn lead(world: Schedule, round: Int) -> Int { discovered(world, round).size - round }

proof fn lead_falls_after_peak(world: Schedule, round: Int) {
  decreases round
  claim lead(world, last_peak(world, round)) == true_waste(world, round)
  claim if last_peak(world, round) < round {
    lead(world, last_peak(world, round) + 1) < true_waste(world, round)
  }

  if round > 0 { lead_falls_after_peak(world, round - 1) }
}

proof fn clean_after_peak(world: Schedule, id: Int, round: Int) {
  require deadline_has_come(world, round), is_alive(world, id, round)
  claim last_peak(world, round) < round, is_clean(world, last_peak(world, round) + 1)

  lead_falls_after_peak(world, round)
  only_crashes_are_discovered(world, round)
  discoveries_last(world, last_peak(world, round) + 1)
}

// From a clean round on, what one survivor has word of, they all have.
proof fn clean_round_spreads(world: Schedule, clean: Int, id: Int, round: Int, source: Int) {
  require 1 <= clean <= round, is_clean(world, clean)
  require is_alive(world, id, round), has_word_of(world, id, round, source)
  decreases round
  claim all_have_word_of(world, round, source)

  prove every from in 0..world.members.size {
    if gets_through(world, from, id, round) and has_word_of(world, from, round - 1, source) {
      all_have_word_of(world, round, source)
    }
  } by {
    if round > clean { clean_round_spreads(world, clean, from, round - 1, source) }
  }
}

proof fn view_shows_value(
  world: Schedule,
  other: Schedule,
  id: Int,
  round: Int,
  owner: Int,
  value: Int,
) {
  require is_same_cluster(world, other), has_same_view(world, other, id, round)
  require has_word_of(world, id, round, owner), started_with(world, owner, value)
  decreases round
  claim has_word_of(other, id, round, owner), started_with(other, owner, value)

  if round <= 0 { return }
  prove every from in 0..world.members.size {
    if gets_through(world, from, id, round) and has_word_of(world, from, round - 1, owner) {
      has_word_of(other, from, round - 1, owner) and started_with(other, owner, value)
    }
  } by {
    view_shows_value(world, other, from, round - 1, owner, value)
  }
}

proof fn view_shows_deadline(world: Schedule, other: Schedule, id: Int, round: Int) {
  require is_same_cluster(world, other), has_same_view(world, other, id, round)
  require deadline_has_come(world, round), is_alive(world, id, round)
  claim true_waste(other, round) >= true_waste(world, round)

  peak = last_peak(world, round)
  lead_falls_after_peak(world, round)
  clean_after_peak(world, id, round)
  view_is_remembered(world, other, id, peak + 1, round)
  view_shows_discoveries(world, other, id, peak)
  pigeonhole(discovered(world, peak), crashed => crashed, discovered(other, peak))
  lead_is_at_most_waste(other, peak, round)
}

proof fn view_is_remembered(world: Schedule, other: Schedule, id: Int, past: Int, round: Int) {
  require 0 <= past <= round, is_alive(world, id, round), has_same_view(world, other, id, round)
  decreases round
  claim has_same_view(world, other, id, past)

  if past < round { view_is_remembered(world, other, id, past, round - 1) }
}

proof fn view_shows_discoveries(world: Schedule, other: Schedule, id: Int, round: Int) {
  require is_same_cluster(world, other), has_same_view(world, other, id, round + 1)
  require round >= 0, is_clean(world, round + 1), is_alive(world, id, round + 1)
  claim every crashed in 0..world.members.size {
    if is_discovered(world, crashed, round) { is_discovered(other, crashed, round) }
  }
}

pub proof fn lead_is_at_most_waste(world: Schedule, past: Int, round: Int) {
  require 0 <= past <= round
  decreases round
  claim lead(world, past) <= true_waste(world, round)

  if past < round { lead_is_at_most_waste(world, past, round - 1) }
}
