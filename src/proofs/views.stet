// Why two worlds share a View just when its viewer can't tell them apart.
part of views

proof fn views_are_unique(a: View, b: View, pattern: Pattern, last: SmallRound) {
  require a.viewer == b.viewer, a.fits(pattern, last), b.fits(pattern, last)
  claim a == b

  prove every round in 0..=max_nodes { a.seen[round] == b.seen[round] } by {
    see_the_same(a, b, pattern, last, round)
  }

  prove every round in 0..=max_nodes { a.senders[round] == b.senders[round] } by {
    prove every id in 0..max_nodes { a.senders[round][id] == b.senders[round][id] } by {
      same_members(a.senders[round][id], b.senders[round][id])
    }
  }
}

proof fn see_the_same(a: View, b: View, pattern: Pattern, last: SmallRound, round: SmallRound) {
  require a.viewer == b.viewer, a.fits(pattern, last), b.fits(pattern, last)
  decreases max_nodes - round
  claim a.seen[round] == b.seen[round]

  if round < last { see_the_same(a, b, pattern, last, round + 1) }
  same_members(a.seen[round], b.seen[round])
}

// The next two lemmas tie a View to the definition in src/terms/knowledge.stet, one in each
// direction.
pub proof fn fitting_worlds_look_alike(
  scope: Scope,
  view: View,
  p: Pattern,
  a: Schedule,
  q: Pattern,
  b: Schedule,
) {
  require scope.matches(p, a),
    scope.matches(q, b),
    view.fits(p, scope.round),
    view.fits(q, scope.round)
  require start_alike(view.origins(), a, b)
  claim is_alive(a, view.viewer, scope.round), is_alive(b, view.viewer, scope.round)
  claim has_same_view(a, b, view.viewer, scope.round)

  seen_moments_look_alike(scope, view, p, a, q, b, view.viewer, scope.round)
}

pub proof fn alike_worlds_fit(
  scope: Scope,
  view: View,
  p: Pattern,
  a: Schedule,
  q: Pattern,
  b: Schedule,
) {
  require scope.matches(p, a), scope.matches(q, b), view.fits(p, scope.round)
  require is_alive(b, view.viewer, scope.round), has_same_view(a, b, view.viewer, scope.round)
  claim view.fits(q, scope.round), start_alike(view.origins(), a, b)

  prove every round in 0..=scope.round { are_alike(view.seen[round], a, b, round) } by {
    alike_all_the_way_back(scope, view, p, a, b, round)
  }

  prove every round in 1..=max_nodes {
    every id in 0..max_nodes {
      every from in 0..max_nodes {
        if view.seen[round].has(id) { p.delivers(from, id, round) == q.delivers(from, id, round) }
      }
    }
  } by {
    prove if view.seen[round].has(id) { round <= scope.round and has_same_view(a, b, id, round) }
  }
}

pub spec fn start_alike(nodes: NodeSet, a: Schedule, b: Schedule) -> Bool {
  every id in 0..max_nodes {
    if nodes.has(id) and id < a.members.size and id < b.members.size {
      a.members[id].value == b.members[id].value
    }
  }
}

spec fn are_alike(nodes: NodeSet, a: Schedule, b: Schedule, round: Int) -> Bool {
  every id in 0..max_nodes {
    if nodes.has(id) {
      is_alive(a, id, round) and is_alive(b, id, round) and has_same_view(a, b, id, round)
    }
  }
}

proof fn alike_all_the_way_back(
  scope: Scope,
  view: View,
  p: Pattern,
  a: Schedule,
  b: Schedule,
  round: SmallRound,
) {
  require scope.matches(p, a),
    b.members.size == scope.size,
    view.fits(p, scope.round),
    round <= scope.round
  require is_alive(b, view.viewer, scope.round), has_same_view(a, b, view.viewer, scope.round)
  decreases scope.round - round
  claim are_alike(view.seen[round], a, b, round)

  if round < scope.round { alike_all_the_way_back(scope, view, p, a, b, round + 1) }
}

proof fn seen_nodes_were_alive(view: View, pattern: Pattern, last: SmallRound, round: SmallRound) {
  require view.fits(pattern, last)
  decreases max_nodes - round
  claim every id in 0..max_nodes {
    if view.seen[round].has(id) { pattern.survives(id, round) }
  }

  if round < last { seen_nodes_were_alive(view, pattern, last, round + 1) }
}

proof fn seen_moments_look_alike(
  scope: Scope,
  view: View,
  p: Pattern,
  a: Schedule,
  q: Pattern,
  b: Schedule,
  id: SmallId,
  round: SmallRound,
) {
  require scope.matches(p, a),
    scope.matches(q, b),
    view.fits(p, scope.round),
    view.fits(q, scope.round)
  require start_alike(view.origins(), a, b), round <= scope.round, view.seen[round].has(id)
  decreases round
  claim has_same_view(a, b, id, round)

  seen_nodes_were_alive(view, p, scope.round, round)
  seen_nodes_were_alive(view, q, scope.round, round)
  prove is_alive(a, id, round) and is_alive(b, id, round)
  if round == 0 { return }
  prove every from in 0..scope.size {
    gets_through(a, from, id, round) == view.senders[round][id].has(from)
      and gets_through(b, from, id, round) == view.senders[round][id].has(from)
  }

  prove every from in 0..scope.size {
    if view.senders[round][id].has(from) { has_same_view(a, b, from, round - 1) }
  } by {
    seen_moments_look_alike(scope, view, p, a, q, b, from, round - 1)
  }
}
