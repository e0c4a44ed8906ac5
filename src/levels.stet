// Applies "everyone knows" to the fact that some node started with a value, over and over, in all
// the worlds of an atlas at once.
import ./bit_sets { Family, NodeSet, every_set, nonempty_sets }
import ./views { Atlas }

// A pattern, by its place in an atlas, and the nodes that start with the value. It doesn't matter
// what the others start with.
pub data World { place: Int, starters: NodeSet }

// For each pattern of an atlas, the sets of starters with which something is true.
pub type Fact = List<Family>

// Level 0 is the fact itself, and each later level is that everyone knows the one before. They end
// with the first that's false in the real world. There are none if it's common knowledge.
pub fn until_false(atlas: Atlas, real: World) -> List<Fact>? {
  var levels: List<Fact> = [List.filled(atlas.patterns.size, nonempty_sets)]
  while levels[levels.size - 1][real.place].has(real.starters) {
    next = everyone_knows(atlas, levels[levels.size - 1])
    if next == levels[levels.size - 1] { return none }
    levels.push(next)
  }

  levels
}

fn everyone_knows(atlas: Atlas, fact: Fact) -> Fact {
  var known = List.filled(fact.size, every_set)
  for view, places in atlas.alike {
    var in_all = every_set
    for place in places { in_all = in_all.intersection(fact[place]) }

    // More starters never make a level false, so the worst case is that there are none unseen.
    knows = in_all.judged_by(view.origins())
    for place in places { known[place] = known[place].intersection(knows) }
  }

  known
}
