// Why each step of a chain is genuine, and why a node knows of a value just when its view shows a
// node that started with it.
part of chains

// The schedule has the sketch's pattern, and the values that a chain gives to its nodes.
spec fn depicts(
  atlas: Atlas,
  sketch: Sketch,
  real: Schedule,
  value: Int,
  schedule: Schedule,
) -> Bool {
  0 <= sketch.place < atlas.patterns.size
    and is_same_cluster(real, schedule)
    and atlas.scope.matches(atlas.patterns[sketch.place], schedule)
    and every id in 0..atlas.scope.size {
      schedule.members[id].value
        == if sketch.starters.has(id) { value } else { other_than(value, real.members[id].value) }
    }
}

// The steps lead on from every schedule that depicts `first`, and end in one that depicts `last`.
spec fn connects(
  atlas: Atlas,
  first: Sketch,
  steps: [Step],
  last: Sketch,
  real: Schedule,
  value: Int,
) -> Bool {
  every start: Schedule {
    if depicts(atlas, first, real, value, start) {
      are_linked(start, steps, atlas.scope.round)
        and depicts(atlas, last, real, value, end_of(start, steps))
    }
  }
}

// The fact is false in the doubt's sketch.
spec fn Doubt.falsifies(self, fact: Fact) -> Bool {
  0 <= @sketch.place < fact.size and not fact[@sketch.place].has(@sketch.starters)
}

// The node survives in `from` and in the doubt's sketch, and can't tell them apart.
spec fn Doubt.arises_in(self, atlas: Atlas, from: Sketch) -> Bool {
  0 <= from.place < atlas.patterns.size
    and 0 <= @sketch.place < atlas.patterns.size
    and any view: View {
      view.viewer == @node
        and view.fits(atlas.patterns[from.place], atlas.scope.round)
        and view.fits(atlas.patterns[@sketch.place], atlas.scope.round)
        and @sketch.starters.agrees_on(view.origins(), from.starters)
    }
}

proof fn doubt_extends_chain(
  atlas: Atlas,
  first: Sketch,
  steps: [Step],
  last: Sketch,
  real: Schedule,
  value: Int,
  doubt: Doubt,
  step: Step,
) {
  require connects(atlas, first, steps, last, real, value), doubt.arises_in(atlas, last)
  require step.node == doubt.node, keeps_to_limit(step.schedule, atlas.scope.round)
  require depicts(atlas, doubt.sketch, real, value, step.schedule)
  claim connects(atlas, first, steps + [step], doubt.sketch, real, value)

  prove every start: Schedule {
    if depicts(atlas, first, real, value, start) {
      are_linked(start, steps + [step], atlas.scope.round)
    }
  } by {
    doubt_is_a_step(atlas, last, doubt, real, value, end_of(start, steps), step)
  }
}

proof fn doubt_is_a_step(
  atlas: Atlas,
  from: Sketch,
  doubt: Doubt,
  real: Schedule,
  value: Int,
  before: Schedule,
  step: Step,
) {
  require doubt.arises_in(atlas, from),
    step.node == doubt.node,
    keeps_to_limit(step.schedule, atlas.scope.round)
  require depicts(atlas, from, real, value, before),
    depicts(atlas, doubt.sketch, real, value, step.schedule)
  claim step.follows(before, atlas.scope.round)

  p = atlas.patterns[from.place]
  q = atlas.patterns[doubt.sketch.place]
  prove every view: View {
    if view.viewer == doubt.node
        and view.fits(p, atlas.scope.round)
        and view.fits(q, atlas.scope.round)
        and doubt.sketch.starters.agrees_on(view.origins(), from.starters) {
      step.follows(before, atlas.scope.round)
    }
  } by {
    fitting_worlds_look_alike(atlas.scope, view, p, before, q, step.schedule)
  }
}

// With n steps still to go, the fact isn't known to depth n.
proof fn chain_ends_knowledge(start: Schedule, steps: [Step], round: Int, value: Int, done: Int) {
  require is_genuine(start, steps, round, value), 0 <= done <= steps.size
  decreases steps.size - done
  claim not is_known_to_depth(
    if done == 0 { start } else { steps[done - 1].schedule },
    round,
    value,
    steps.size - done,
  )

  if done == steps.size { return }
  chain_ends_knowledge(start, steps, round, value, done + 1)
}

proof fn seen_value_is_known(
  scope: Scope,
  view: View,
  pattern: Pattern,
  real: Schedule,
  value: Int,
) {
  require scope.matches(pattern, real), view.fits(pattern, scope.round)
  require any id in 0..scope.size { view.origins().has(id) and real.members[id].value == value }
  claim knows(real, view.viewer, scope.round, value)

  prove every other: Schedule {
    if is_same_cluster(real, other)
        and is_alive(other, view.viewer, scope.round)
        and has_same_view(real, other, view.viewer, scope.round) {
      is_starting_value(other, value)
    }
  } by {
    alike_worlds_fit(scope, view, pattern, real, scope.pattern_of(other), other)
  }
}

proof fn unseen_value_is_unknown(
  scope: Scope,
  view: View,
  pattern: Pattern,
  real: Schedule,
  value: Int,
) {
  require scope.covers(real),
    scope.is_tidy(pattern),
    scope.matches(pattern, real),
    view.fits(pattern, scope.round)
  require every id in 0..scope.size {
    if view.origins().has(id) { real.members[id].value != value }
  }

  claim not knows(real, view.viewer, scope.round, value)

  other = without_value(real, value)
  fitting_worlds_look_alike(scope, view, pattern, real, pattern, other)
  crashes_match(scope, pattern, real)
}

spec fn without_value(world: Schedule, value: Int) -> Schedule {
  opaque

  claim is_same_cluster(world, result)
  claim every id, member in result.members {
    identical(member.crash, world.members[id].crash)
      and member.value != value
      and (member.value == world.members[id].value or world.members[id].value == value)
  }

  members = range_list(0, world.members.size).map(id => {
    if world.members[id].value != value {
      world.members[id]
    } else {
      Member { ..world.members[id], value: if value == 0 { 1 } else { 0 } }
    }
  })

  Schedule { ..world, members }
}
