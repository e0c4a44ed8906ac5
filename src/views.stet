// All that a node could have learned of a pattern, even if every message had carried all that its
// sender had seen.
import ./bit_sets { NodeSet, SmallId, max_nodes, same_members }
import ./knowledge { has_same_view }
import ./patterns { Pattern, Scope, SmallRound }
import ./promises { gets_through, is_alive }
import ./schedule { Schedule }

// A moment is a node at the end of a round. It's seen if a chain of messages leads from it to the
// viewer.
pub data View {
  viewer: SmallId,
  seen: [NodeSet; max_nodes + 1],  // By round.
  // By round and node, for each moment that's seen.
  senders: [[NodeSet; max_nodes]; max_nodes + 1],
}

// The nodes whose starting values have reached this one.
pub fn View.origins(self) -> NodeSet { @seen[0] }

// The viewer survives round `last` of the pattern, and then has this view.
pub spec fn View.fits(self, pattern: Pattern, last: SmallRound) -> Bool {
  pattern.survives(@viewer, last) and @fits_from(0, pattern, last)
}

// It's right about the rounds from `first` on, and has nothing about the others.
spec fn View.fits_from(self, first: Int, pattern: Pattern, last: SmallRound) -> Bool {
  every round in 0..=max_nodes {
    every id in 0..max_nodes {
      @seen[round].has(id)
          == (if round == last {
            id == @viewer
          } else {
            first <= round < last and @is_heard(id, round + 1)
          })
        and every from in 0..max_nodes {
          @senders[round][id].has(from)
            == (first < round and @seen[round].has(id) and pattern.delivers(from, id, round))
        }
    }
  }
}

spec fn View.is_heard(self, sender: SmallId, round: SmallRound) -> Bool {
  any id in 0..max_nodes { @senders[round][id].has(sender) }
}

pub fn view_of(pattern: Pattern, viewer: SmallId, last: SmallRound) -> View {
  claim result.viewer == viewer
  claim if pattern.survives(viewer, last) { result.fits(pattern, last) }

  nobody = NodeSet {}
  var view = View {
    viewer,
    seen: [nobody; max_nodes + 1],
    senders: [[nobody; max_nodes]; max_nodes + 1],
  }

  view.seen[last] = nobody.plus(viewer)
  for round in reverse 1..last + 1 {
    invariant view.viewer == viewer, view.fits_from(round - 1, pattern, last)

    view.senders[round] = senders_to(view.seen[round], pattern, round)
    view.seen[round - 1] = union_of(view.senders[round])
  }

  view
}

fn senders_to(listeners: NodeSet, pattern: Pattern, round: SmallRound) -> [NodeSet; max_nodes] {
  claim every id in 0..max_nodes {
    every from in 0..max_nodes {
      result[id].has(from) == (listeners.has(id) and pattern.delivers(from, id, round))
    }
  }

  var senders = [NodeSet {}; max_nodes]
  for id in 0..max_nodes {
    if listeners.has(id) { senders[id] = pattern.senders(id, round) }
  }

  senders
}

fn union_of(sets: [NodeSet; max_nodes]) -> NodeSet {
  claim every id in 0..max_nodes {
    result.has(id) == any at in 0..max_nodes { sets[at].has(id) }
  }

  var all = NodeSet {}
  for set in sets { all = all.union(set) }
  all
}

// Every pattern in a scope, grouped by the views that its survivors have.
pub type Atlas {
  pub readonly scope: Scope,
  pub readonly patterns: List<Pattern>,
  pub readonly alike: Map<View, List<Int>>,  // The places in `patterns` where a node has this view.
}
  claim every pattern in @patterns { @scope.includes(pattern) }
  claim every pattern: Pattern {
    if @scope.includes(pattern) { @patterns.has(pattern) }
  }
  claim are_grouped(@alike, @patterns, @scope.round)

pub spec fn are_grouped(
  alike: Map<View, List<Int>>,
  patterns: [Pattern],
  last: SmallRound,
) -> Bool {
  only_fit(alike, patterns, last)
    and every place in 0..patterns.size { is_filed(alike, patterns[place], place, last, max_nodes) }
}

pub spec fn only_fit(alike: Map<View, List<Int>>, patterns: [Pattern], last: SmallRound) -> Bool {
  every view, places in alike {
    every place in places {
      0 <= place < patterns.size and view.fits(patterns[place], last)
    }
  }
}

// The place is listed under the view of each survivor among the first `count` nodes.
pub spec fn is_filed(
  alike: Map<View, List<Int>>,
  pattern: Pattern,
  place: Int,
  last: SmallRound,
  count: Int,
) -> Bool {
  every view: View {
    if view.viewer < count and view.fits(pattern, last) {
      alike.get(view) is some(places) and places.has(place)
    }
  }
}

pub fn Atlas.new(scope: Scope) -> Atlas {
  claim result.scope == scope

  patterns = scope.all_patterns()
  var alike = Map<View, List<Int>>()
  for place, pattern in patterns {
    invariant only_fit(alike, patterns, scope.round)

    for id in 0..max_nodes {
      invariant only_fit(alike, patterns, scope.round)
      invariant every done in 0..place {
        is_filed(alike, patterns[done], done, scope.round, max_nodes)
      }

      invariant is_filed(alike, pattern, place, scope.round, id)

      if pattern.survives(id, scope.round) {
        view = view_of(pattern, id, scope.round)
        prove every other: View {
          if other.viewer == id and other.fits(pattern, scope.round) { other == view }
        } by {
          views_are_unique(other, view, pattern, scope.round)
        }

        alike.get_or_insert(view, []).push(place)
      }
    }
  }

  Atlas { scope, patterns, alike }
}

pub proof fn views_are_unique(a: View, b: View, pattern: Pattern, last: SmallRound) {
  require a.viewer == b.viewer, a.fits(pattern, last), b.fits(pattern, last)
  claim a == b

  prove every round in 0..=max_nodes { a.seen[round] == b.seen[round] } by {
    see_the_same(a, b, pattern, last, round)
  }

  prove every round in 0..=max_nodes { a.senders[round] == b.senders[round] } by {
    prove every id in 0..max_nodes { a.senders[round][id] == b.senders[round][id] } by {
      same_members(a.senders[round][id], b.senders[round][id])
    }
  }
}

proof fn see_the_same(a: View, b: View, pattern: Pattern, last: SmallRound, round: SmallRound) {
  require a.viewer == b.viewer, a.fits(pattern, last), b.fits(pattern, last)
  decreases max_nodes - round
  claim a.seen[round] == b.seen[round]

  if round < last { see_the_same(a, b, pattern, last, round + 1) }
  same_members(a.seen[round], b.seen[round])
}

// The next two lemmas tie a View to the definition in src/knowledge.stet, one in each direction.
pub proof fn fitting_worlds_look_alike(
  scope: Scope,
  view: View,
  p: Pattern,
  a: Schedule,
  q: Pattern,
  b: Schedule,
) {
  require scope.matches(p, a),
    scope.matches(q, b),
    view.fits(p, scope.round),
    view.fits(q, scope.round)
  require start_alike(view.origins(), a, b)
  claim is_alive(a, view.viewer, scope.round), is_alive(b, view.viewer, scope.round)
  claim has_same_view(a, b, view.viewer, scope.round)

  seen_moments_look_alike(scope, view, p, a, q, b, view.viewer, scope.round)
}

pub proof fn alike_worlds_fit(
  scope: Scope,
  view: View,
  p: Pattern,
  a: Schedule,
  q: Pattern,
  b: Schedule,
) {
  require scope.matches(p, a), scope.matches(q, b), view.fits(p, scope.round)
  require is_alive(b, view.viewer, scope.round), has_same_view(a, b, view.viewer, scope.round)
  claim view.fits(q, scope.round), start_alike(view.origins(), a, b)

  prove every round in 0..=scope.round { are_alike(view.seen[round], a, b, round) } by {
    alike_all_the_way_back(scope, view, p, a, b, round)
  }

  prove every round in 1..=max_nodes {
    every id in 0..max_nodes {
      every from in 0..max_nodes {
        if view.seen[round].has(id) { p.delivers(from, id, round) == q.delivers(from, id, round) }
      }
    }
  } by {
    prove if view.seen[round].has(id) { round <= scope.round and has_same_view(a, b, id, round) }
  }
}

pub spec fn start_alike(nodes: NodeSet, a: Schedule, b: Schedule) -> Bool {
  every id in 0..max_nodes {
    if nodes.has(id) and id < a.members.size and id < b.members.size {
      a.members[id].value == b.members[id].value
    }
  }
}

spec fn are_alike(nodes: NodeSet, a: Schedule, b: Schedule, round: Int) -> Bool {
  every id in 0..max_nodes {
    if nodes.has(id) {
      is_alive(a, id, round) and is_alive(b, id, round) and has_same_view(a, b, id, round)
    }
  }
}

proof fn alike_all_the_way_back(
  scope: Scope,
  view: View,
  p: Pattern,
  a: Schedule,
  b: Schedule,
  round: SmallRound,
) {
  require scope.matches(p, a),
    b.members.size == scope.size,
    view.fits(p, scope.round),
    round <= scope.round
  require is_alive(b, view.viewer, scope.round), has_same_view(a, b, view.viewer, scope.round)
  decreases scope.round - round
  claim are_alike(view.seen[round], a, b, round)

  if round < scope.round { alike_all_the_way_back(scope, view, p, a, b, round + 1) }
}

pub proof fn seen_nodes_were_alive(
  view: View,
  pattern: Pattern,
  last: SmallRound,
  round: SmallRound,
) {
  require view.fits(pattern, last)
  decreases max_nodes - round
  claim every id in 0..max_nodes {
    if view.seen[round].has(id) { pattern.survives(id, round) }
  }

  if round < last { seen_nodes_were_alive(view, pattern, last, round + 1) }
}

proof fn seen_moments_look_alike(
  scope: Scope,
  view: View,
  p: Pattern,
  a: Schedule,
  q: Pattern,
  b: Schedule,
  id: SmallId,
  round: SmallRound,
) {
  require scope.matches(p, a),
    scope.matches(q, b),
    view.fits(p, scope.round),
    view.fits(q, scope.round)
  require start_alike(view.origins(), a, b), round <= scope.round, view.seen[round].has(id)
  decreases round
  claim has_same_view(a, b, id, round)

  seen_nodes_were_alive(view, p, scope.round, round)
  seen_nodes_were_alive(view, q, scope.round, round)
  prove is_alive(a, id, round) and is_alive(b, id, round)
  if round == 0 { return }
  prove every from in 0..scope.size {
    gets_through(a, from, id, round) == view.senders[round][id].has(from)
      and gets_through(b, from, id, round) == view.senders[round][id].has(from)
  }

  prove every from in 0..scope.size {
    if view.senders[round][id].has(from) { has_same_view(a, b, from, round - 1) }
  } by {
    seen_moments_look_alike(scope, view, p, a, q, b, from, round - 1)
  }
}
