// All that a node could have learned of a pattern, even if every message had carried all that its
// sender had seen.
part proofs/views

import ./bit_sets { NodeSet, SmallId, max_nodes, same_members }
import ./patterns { Pattern, Scope, SmallRound }
import ./schedule { Schedule }
import ./terms/knowledge { has_same_view }
import ./terms/promises { gets_through, is_alive }

// A moment is a node at the end of a round. It's seen if a chain of messages leads from it to the
// viewer.
pub data View {
  viewer: SmallId,
  seen: [NodeSet; max_nodes + 1],  // By round.
  // By round and node, for each moment that's seen.
  senders: [[NodeSet; max_nodes]; max_nodes + 1],
}

// The nodes whose starting values have reached this one.
pub fn View.origins(self) -> NodeSet { @seen[0] }

// The viewer survives round `last` of the pattern, and then has this view.
pub spec fn View.fits(self, pattern: Pattern, last: SmallRound) -> Bool {
  pattern.survives(@viewer, last) and @fits_from(0, pattern, last)
}

// It's right about the rounds from `first` on, and has nothing about the others.
spec fn View.fits_from(self, first: Int, pattern: Pattern, last: SmallRound) -> Bool {
  every round in 0..=max_nodes {
    every id in 0..max_nodes {
      @seen[round].has(id)
          == (if round == last {
            id == @viewer
          } else {
            first <= round < last and @is_heard(id, round + 1)
          })
        and every from in 0..max_nodes {
          @senders[round][id].has(from)
            == (first < round and @seen[round].has(id) and pattern.delivers(from, id, round))
        }
    }
  }
}

spec fn View.is_heard(self, sender: SmallId, round: SmallRound) -> Bool {
  any id in 0..max_nodes { @senders[round][id].has(sender) }
}

pub fn view_of(pattern: Pattern, viewer: SmallId, last: SmallRound) -> View {
  claim result.viewer == viewer
  claim if pattern.survives(viewer, last) { result.fits(pattern, last) }
  claim every other: View {
    if other.viewer == viewer and other.fits(pattern, last) { other == result }
  } by {
    views_are_unique(other, result, pattern, last)
  }

  nobody = NodeSet {}
  var view = View {
    viewer,
    seen: [nobody; max_nodes + 1],
    senders: [[nobody; max_nodes]; max_nodes + 1],
  }

  view.seen[last] = nobody.plus(viewer)
  for round in reverse 1..last + 1 {
    invariant view.viewer == viewer, view.fits_from(round - 1, pattern, last)

    view.senders[round] = senders_to(view.seen[round], pattern, round)
    view.seen[round - 1] = union_of(view.senders[round])
  }

  view
}

fn senders_to(listeners: NodeSet, pattern: Pattern, round: SmallRound) -> [NodeSet; max_nodes] {
  claim every id in 0..max_nodes {
    every from in 0..max_nodes {
      result[id].has(from) == (listeners.has(id) and pattern.delivers(from, id, round))
    }
  }

  var senders = [NodeSet {}; max_nodes]
  for id in 0..max_nodes {
    if listeners.has(id) { senders[id] = pattern.senders(id, round) }
  }

  senders
}

fn union_of(sets: [NodeSet; max_nodes]) -> NodeSet {
  claim every id in 0..max_nodes {
    result.has(id) == any at in 0..max_nodes { sets[at].has(id) }
  }

  var all = NodeSet {}
  for set in sets { all = all.union(set) }
  all
}

// Every pattern in a scope, grouped by the views that its survivors have.
pub type Atlas {
  pub readonly scope: Scope,
  pub readonly patterns: List<Pattern>,
  pub readonly alike: Map<View, List<Int>>,  // The places in `patterns` where a node has this view.
}
  claim every pattern in @patterns { @scope.includes(pattern) }
  claim every pattern: Pattern {
    if @scope.includes(pattern) { @patterns.has(pattern) }
  }
  claim are_grouped(@alike, @patterns, @scope.round)

pub spec fn are_grouped(
  alike: Map<View, List<Int>>,
  patterns: [Pattern],
  last: SmallRound,
) -> Bool {
  only_fit(alike, patterns, last)
    and every place in 0..patterns.size { is_filed(alike, patterns[place], place, last, max_nodes) }
}

pub spec fn only_fit(alike: Map<View, List<Int>>, patterns: [Pattern], last: SmallRound) -> Bool {
  every view, places in alike {
    every place in places {
      0 <= place < patterns.size and view.fits(patterns[place], last)
    }
  }
}

// The place is listed under the view of each survivor among the first `count` nodes.
pub spec fn is_filed(
  alike: Map<View, List<Int>>,
  pattern: Pattern,
  place: Int,
  last: SmallRound,
  count: Int,
) -> Bool {
  every view: View {
    if view.viewer < count and view.fits(pattern, last) {
      alike.get(view) is some(places) and places.has(place)
    }
  }
}

pub fn Atlas.new(scope: Scope) -> Atlas {
  claim result.scope == scope

  patterns = scope.all_patterns()
  var alike = Map<View, List<Int>>()
  for place, pattern in patterns {
    invariant only_fit(alike, patterns, scope.round)

    for id in 0..max_nodes {
      invariant only_fit(alike, patterns, scope.round)
      invariant every done in 0..place {
        is_filed(alike, patterns[done], done, scope.round, max_nodes)
      }

      invariant is_filed(alike, pattern, place, scope.round, id)

      if pattern.survives(id, scope.round) {
        alike.get_or_insert(view_of(pattern, id, scope.round), []).push(place)
      }
    }
  }

  Atlas { scope, patterns, alike }
}

// The views of the survivors of the pattern at this place, in the nodes' order.
pub fn Atlas.views_at(self, place: Int) -> List<View> {
  proved require 0 <= place < @patterns.size
  claim every view: View {
    result.has(view) == view.fits(@patterns[place], @scope.round)
  }

  pattern = @patterns[place]
  var views = List<View>()
  for id in 0..max_nodes {
    invariant every view: View {
      views.has(view) == (view.viewer < id and view.fits(pattern, @scope.round))
    }

    if pattern.survives(id, @scope.round) { views.push(view_of(pattern, id, @scope.round)) }
  }

  views
}
