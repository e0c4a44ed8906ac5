// Finds a shortest chain of schedules from the real one to one where nobody started with a value.
part proofs/chains

import ./bit_sets { NodeSet, SmallId, max_nodes, nonempty_sets }
import ./levels { Fact, Sketch, are_levels, is_known_in, is_level_above }
import ./node { NodeId }
import ./patterns { Pattern, Scope, SmallRound, crashes_match }
import ./schedule { Member, Schedule }
import ./terms/knowledge {
  Depth, has_depth, has_same_view, is_common_knowledge, is_known_to_depth, is_same_cluster, knows,
}
import ./terms/promises { is_alive, is_starting_value, is_within_limit }
import ./views { Atlas, View, alike_worlds_fit, fitting_worlds_look_alike, view_of }

// The node can't tell the schedule before from this one.
pub data Step { node: NodeId, schedule: Schedule }

// Every step is a real doubt, and nobody starts with the value in the last schedule.
pub spec fn is_genuine(start: Schedule, steps: [Step], round: Int, value: Int) -> Bool {
  are_linked(start, steps, round) and not is_starting_value(end_of(start, steps), value)
}

pub spec fn are_linked(start: Schedule, steps: [Step], round: Int) -> Bool {
  every at, step in steps {
    step.follows(if at == 0 { start } else { steps[at - 1].schedule }, round)
  }
}

pub spec fn Step.follows(self, before: Schedule, round: Int) -> Bool {
  is_same_cluster(before, @schedule)
    and keeps_to_limit(@schedule, round)
    and is_alive(before, @node, round)
    and is_alive(@schedule, @node, round)
    and has_same_view(before, @schedule, @node, round)
}

// It has no crash after the round, so it keeps to the limit however long it's run.
pub spec fn keeps_to_limit(schedule: Schedule, round: Int) -> Bool {
  is_within_limit(schedule, round) and every member in schedule.members {
    if member.crash is some(crash) { crash.round <= round }
  }
}

pub spec fn end_of(start: Schedule, steps: [Step]) -> Schedule {
  if steps.is_empty() { start } else { steps[steps.size - 1].schedule }
}

pub spec fn has_same_names(a: Schedule, b: Schedule) -> Bool {
  is_same_cluster(a, b) and every id, member in a.members { member.name == b.members[id].name }
}

// There's none if it's common knowledge after the round that some node started with the value.
pub fn shortest(real: Schedule, round: SmallRound, value: Int) -> List<Step>? {
  require real.members.size <= max_nodes
  proved require is_within_limit(real, round), is_starting_value(real, value)
  claim (result is none) == is_common_knowledge(real, round, value)
  claim if result is some(steps) {
    has_depth(real, round, value, steps.size - 1)
      and is_genuine(so_far(real, round), steps, round, value)
      and every step in steps {
        has_same_names(real, step.schedule) and step.node < real.members.size
      }
  }

  atlas = Atlas(Scope.of(real, round))
  first = sketch_of(atlas, real, value)
  facts = try levels.until_false(atlas, first)
  steps = descend(atlas, facts, first, real, value)

  // The depth is that of `real`, but the chain is printed from `so_far`. It leads on from both.
  prove depicts(atlas, first, real, value, so_far(real, round))
  prove nonempty_sets.has(first.starters)
  proof chain_ends_knowledge(real, steps, round, value, 0)
  prove not is_known_to_depth(real, round, value, Depth { levels: steps.size }.levels)
  steps
}

// Where one level is false, some survivor can't rule out a world where the level below is. So there
// is a step for each level, down to one where nobody started with the value.
fn descend(atlas: Atlas, facts: [Fact], first: Sketch, real: Schedule, value: Int) -> List<Step> {
  proved require atlas.scope.covers(real), are_levels(atlas, facts)
  proved require 0 <= first.place < atlas.patterns.size,
    not facts[facts.size - 1][first.place].has(first.starters)
  claim result.size == facts.size - 1
  claim every start: Schedule {
    if depicts(atlas, first, real, value, start) {
      is_genuine(start, result, atlas.scope.round, value)
    }
  }

  claim every step in result {
    has_same_names(real, step.schedule) and step.node < real.members.size
  }

  var sketch = first, steps = List<Step>()
  for level in reverse 0..facts.size - 1 {
    invariant 0 <= sketch.place < atlas.patterns.size,
      not facts[level][sketch.place].has(sketch.starters)
    invariant connects(atlas, first, steps, sketch, real, value)
    invariant every step in steps {
      has_same_names(real, step.schedule) and step.node < real.members.size
    }

    prove is_level_above(atlas, facts[level + 1], facts[level])
    doubt = least_changed_doubt(atlas, sketch, facts[level])
    step = Step { node: doubt.node, schedule: schedule_of(atlas, doubt.sketch, real, value) }
    proof doubt_extends_chain(atlas, first, steps, sketch, real, value, doubt, step)
    steps.push(step)
    sketch = doubt.sketch
  }

  prove sketch.starters.is_empty()
  steps
}

// A node, and the sketch of a world that it can't rule out.
data Doubt { node: SmallId, sketch: Sketch }

// Of the doubts that show the fact not to be known, the first with the fewest marks.
fn least_changed_doubt(atlas: Atlas, from: Sketch, fact: Fact) -> Doubt {
  proved require 0 <= from.place < atlas.patterns.size, fact.size == atlas.patterns.size
  proved require any view, places in atlas.alike {
    places.has(from.place) and not is_known_in(view, places, fact, from.starters)
  }

  claim result.arises_in(atlas, from) and result.falsifies(fact)

  views = atlas.views_at(from.place)
  var doubts = List<Doubt>()
  for at, view in views {
    invariant if doubts.is_empty() {
      every done in views[..at] { is_known_in(done, atlas.alike[done], fact, from.starters) }
    }

    doubts += doubts_of(atlas, view, from, fact)
  }

  prove not doubts.is_empty()
  doubts.min_by(doubt => count_marks(atlas, from, doubt.sketch)) else never
}

// The viewer has a doubt for each sketch that it can't tell from this one, and where the fact is
// false.
fn doubts_of(atlas: Atlas, view: View, from: Sketch, fact: Fact) -> List<Doubt> {
  proved require 0 <= from.place < atlas.patterns.size, fact.size == atlas.patterns.size
  proved require view.fits(atlas.patterns[from.place], atlas.scope.round)
  claim every doubt in result { doubt.arises_in(atlas, from) and doubt.falsifies(fact) }
  claim if result.is_empty() { is_known_in(view, atlas.alike[view], fact, from.starters) }

  possible_starters = from.starters.all_agreeing_on(view.origins())
  prove possible_starters.has(from.starters.intersection(view.origins()))
  atlas.alike[view].flat_map(place => {
    possible_starters
      .filter(starters => not fact[place].has(starters))
      .map(starters => Doubt { node: view.viewer, sketch: Sketch { place, starters } })
  })
}

// There's a mark for each start and each crash that differs.
fn count_marks(atlas: Atlas, from: Sketch, to: Sketch) -> Int {
  proved require 0 <= from.place < atlas.patterns.size, 0 <= to.place < atlas.patterns.size

  var marks = 0
  for id in 0..max_nodes {
    if from.starters.has(id) != to.starters.has(id) { marks += 1 }
    if atlas.patterns[from.place].fates[id] != atlas.patterns[to.place].fates[id] { marks += 1 }
  }

  marks
}

fn sketch_of(atlas: Atlas, real: Schedule, value: Int) -> Sketch {
  proved require atlas.scope.covers(real)
  claim result.stands_for(atlas, real, value), depicts(atlas, result, real, value, real)

  pattern = atlas.scope.pattern_of(real)

  // The pattern keeps to the limit as `real` does, so the atlas has it.
  proof crashes_match(atlas.scope, pattern, real)
  place = atlas.patterns.find(pattern) else never
  Sketch { place, starters: starters_of(real, value) }
}

fn starters_of(schedule: Schedule, value: Int) -> NodeSet {
  require schedule.members.size <= max_nodes
  claim every id in 0..max_nodes {
    result.has(id) == (id < schedule.members.size and schedule.members[id].value == value)
  }

  var starters = NodeSet {}
  for id, member in schedule.members {
    if member.value == value { starters = starters.plus(id) }
  }

  starters
}

fn schedule_of(atlas: Atlas, sketch: Sketch, real: Schedule, value: Int) -> Schedule {
  proved require 0 <= sketch.place < atlas.patterns.size, atlas.scope.covers(real)
  claim depicts(atlas, sketch, real, value, result),
    has_same_names(real, result),
    keeps_to_limit(result, atlas.scope.round)

  members = List.filled_by(real.members.size, id => {
    member = real.members[id]
    Member {
      ..member,
      value: if sketch.starters.has(id) { value } else { other_than(value, member.value) },
    }
  })

  pattern = atlas.patterns[sketch.place]
  schedule = pattern.applied_to(Schedule { ..real, members })
  proof crashes_match(atlas.scope, pattern, schedule)
  schedule
}

fn other_than(value: Int, real_value: Int) -> Int {
  claim result != value

  if real_value != value { real_value } else { value.checked_add(1) else (value - 1) }
}

// The schedule as a chain would write it, without what makes no difference by the end of the round.
pub fn so_far(real: Schedule, round: SmallRound) -> Schedule {
  require real.members.size <= max_nodes
  claim never panics
  claim has_same_names(real, result),
    if is_within_limit(real, round) { keeps_to_limit(result, round) }
  claim every id, member in result.members { member.value == real.members[id].value }
  claim Scope.of(real, round).matches(Scope.of(real, round).pattern_of(real), result)

  scope = Scope.of(real, round)
  pattern = scope.pattern_of(real)
  trimmed = pattern.applied_to(real)
  proof crashes_match(scope, pattern, real)
  proof crashes_match(scope, pattern, trimmed)
  trimmed
}

// The live nodes that know, after the round, that some node started with the value.
pub fn knowers(real: Schedule, round: SmallRound, value: Int) -> Set<NodeId> {
  require real.members.size <= max_nodes
  proved require is_within_limit(real, round)
  claim every id in result { 0 <= id < real.members.size }
  claim every id in 0..real.members.size { result.has(id) == knows(real, id, round, value) }

  var ids = Set<NodeId>()
  for id in 0..real.members.size {
    if node_knows(real, id, round, value) { ids.add(id) }
  }

  ids
}

fn node_knows(real: Schedule, id: SmallId, round: SmallRound, value: Int) -> Bool {
  require real.members.size <= max_nodes
  proved require is_within_limit(real, round)
  claim result == knows(real, id, round, value)

  scope = Scope.of(real, round)
  pattern = scope.pattern_of(real)
  if not pattern.survives(id, round) { return false }
  view = view_of(pattern, id, round)
  if view.origins().intersection(starters_of(real, value)).is_empty() {
    proof unseen_value_is_unknown(scope, view, pattern, real, value)
    return false
  }

  proof seen_value_is_known(scope, view, pattern, real, value)
  true
}
