// Applies "everyone knows" to the fact that some node started with a value, over and over, in all
// the sketches of an atlas at once.
part proofs/levels

import ./bit_sets { Family, NodeSet, every_set, max_nodes, nonempty_sets }
import ./patterns { crashes_match }
import ./schedule { Schedule }
import ./terms/knowledge {
  Depth, has_same_view, is_common_knowledge, is_known_to_depth, seems_possible,
}
import ./terms/promises { is_alive, is_within_limit }
import ./views { Atlas, View, alike_worlds_fit, view_of }

// All that matters here of a world: its pattern, by its place in an atlas, and the nodes that start
// with the value. Many worlds have the same sketch, since it leaves out what the others start with.
pub data Sketch { place: Int, starters: NodeSet }

// For each pattern of an atlas, the sets of starters with which something is true.
pub type Fact = List<Family>

// The schedule has the sketch's pattern, and at least its starters start with the value.
pub spec fn Sketch.stands_for(self, atlas: Atlas, schedule: Schedule, value: Int) -> Bool {
  0 <= @place < atlas.patterns.size
    and atlas.scope.matches(atlas.patterns[@place], schedule)
    and schedule.limit == atlas.scope.limit
    and every id in 0..max_nodes {
      if @starters.has(id) {
        id < schedule.members.size and schedule.members[id].value == value
      }
    }
}

// The fact is true at each of these places, whatever the nodes that the viewer hasn't seen start
// with.
pub spec fn is_known_in(view: View, places: [Int], fact: Fact, starters: NodeSet) -> Bool {
  every place in places {
    0 <= place < fact.size and fact[place].has(starters.intersection(view.origins()))
  }
}

// `known` is the fact that every survivor knows `fact`.
pub spec fn is_level_above(atlas: Atlas, known: Fact, fact: Fact) -> Bool {
  known.size == atlas.patterns.size and fact.size == known.size and every place in 0..known.size {
    every starters: NodeSet {
      known[place].has(starters) == every view, places in atlas.alike {
        if places.has(place) { is_known_in(view, places, fact, starters) }
      }
    }
  }
}

pub spec fn are_levels(atlas: Atlas, levels: [Fact]) -> Bool {
  levels.size >= 1
    and (every level in levels { level.size == atlas.patterns.size })
    and (every family in levels[0] { family == nonempty_sets })
    and every at in 1..levels.size { is_level_above(atlas, levels[at], levels[at - 1]) }
}

// Level 0 is the fact itself, and each later level is that everyone knows the one before. They end
// with the first that's false in the real world. There are none if it's common knowledge.
pub fn until_false(atlas: Atlas, real: Sketch) -> List<Fact>? {
  proved require 0 <= real.place < atlas.patterns.size
  claim if result is some(levels) {
    are_levels(atlas, levels) and not levels[levels.size - 1][real.place].has(real.starters)
  }

  claim every schedule: Schedule {
    every value: Int {
      if real.stands_for(atlas, schedule, value) {
        match result {
          some(levels) => levels.size == 1
            or is_known_to_depth(schedule, atlas.scope.round, value, levels.size - 2)
          none => is_common_knowledge(schedule, atlas.scope.round, value)
        }
      }
    }
  }

  var levels: List<Fact> = [List.filled(atlas.patterns.size, nonempty_sets)]
  proof level_0_is_sound(atlas, levels[0])  // The base of the induction over levels.
  while levels[levels.size - 1][real.place].has(real.starters) {
    // Each level implies its depth.
    invariant are_levels(atlas, levels),
      implies_depth(atlas, levels[levels.size - 1], levels.size - 1)

    // The real world has had every level but the newest.
    invariant levels.size == 1 or real.is_known_to_depth(atlas, levels.size - 2)

    next = everyone_knows(atlas, levels[levels.size - 1])
    if next == levels[levels.size - 1] {
      proof known_is_true(atlas, next, levels.size - 1)
      proof lasting_level_is_common(atlas, next, real)
      return none
    }

    proof next_level_is_sound(atlas, next, levels[levels.size - 1], levels.size - 1)
    levels.push(next)
  }

  levels
}

fn everyone_knows(atlas: Atlas, fact: Fact) -> Fact {
  proved require fact.size == atlas.patterns.size
  claim is_level_above(atlas, result, fact)

  var known = List.filled(fact.size, every_set)
  for view, places in atlas.alike {
    invariant known.size == fact.size
    invariant every place in 0..known.size {
      every starters: NodeSet {
        known[place].has(starters) == every done, group in atlas.alike {
          if not _rest.has(done) and group.has(place) { is_known_in(done, group, fact, starters) }
        }
      }
    }

    narrow(edit known, places, viewer_knows(view, places, fact))
  }

  known
}

fn viewer_knows(view: View, places: [Int], fact: Fact) -> Family {
  proved require every place in places { 0 <= place < fact.size }
  claim every starters: NodeSet {
    result.has(starters) == is_known_in(view, places, fact, starters)
  }

  var in_all = every_set
  for at, place in places {
    invariant every set: NodeSet {
      in_all.has(set) == every done in places[..at] { fact[done].has(set) }
    }

    in_all = in_all.intersection(fact[place])
  }

  // More starters never make a level false, so the worst case is that there are none unseen.
  in_all.judged_by(view.origins())
}

fn narrow(edit fact: Fact, places: [Int], family: Family) {
  proved require every place in places { 0 <= place < fact.size }
  claim fact.size == (old fact).size
  claim every place in 0..fact.size {
    fact[place]
      == if places.has(place) { (old fact)[place].intersection(family) } else { (old fact)[place] }
  }

  for place in places { fact[place] = fact[place].intersection(family) }
}
