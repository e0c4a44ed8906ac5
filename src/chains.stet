// Finds a shortest chain of schedules from the real one to one where nobody started with a value.
import ./bit_sets { NodeSet, SmallId, max_nodes, node_set_count }
import ./levels { Fact, World }
import ./node { NodeId }
import ./patterns { Pattern, Scope, SmallRound }
import ./schedule { Member, Schedule }
import ./views { Atlas, view_of }

// The node can't tell the schedule before from this one.
pub data Step { node: NodeId, schedule: Schedule }

// There's none if it's common knowledge after the round that some node started with the value.
pub fn shortest(real: Schedule, round: SmallRound, value: Int) -> List<Step>? {
  require real.members.size <= max_nodes

  atlas = Atlas(Scope.of(real, round))
  place = atlas.patterns.find(atlas.scope.pattern_of(real)) else never
  var world = World { place, starters: starters_of(real, value) }
  facts = try levels.until_false(atlas, world)

  // Where one level is false, some survivor can't rule out a world where the level below is.
  var steps = List<Step>()
  for level in reverse 0..facts.size - 1 {
    choice = best_choice(atlas, world, facts[level])
    world = choice.world
    schedule = schedule_of(real, value, atlas.patterns[world.place], world.starters)
    steps.push(Step { node: choice.node, schedule })
  }

  steps
}

// The live nodes that know, after the round, that some node started with the value.
pub fn knowers(real: Schedule, round: SmallRound, value: Int) -> List<NodeId> {
  require real.members.size <= max_nodes

  pattern = Scope.of(real, round).pattern_of(real)
  var ids = List<NodeId>()
  for id in 0..real.members.size {
    heard = view_of(pattern, id, round).origins().intersection(starters_of(real, value))
    if pattern.survives(id, round) and not heard.is_empty() { ids.push(id) }
  }

  ids
}

// The schedule as a chain would write it, without what makes no difference by the end of the round.
pub fn so_far(real: Schedule, round: SmallRound) -> Schedule {
  require real.members.size <= max_nodes

  Scope.of(real, round).pattern_of(real).applied_to(real)
}

data Choice { node: SmallId, world: World, marks: Int }

// Of the worlds that seem possible and where the fact is false, the one that's least changed.
fn best_choice(atlas: Atlas, from: World, fact: Fact) -> Choice {
  pattern = atlas.patterns[from.place]
  var best: Choice? = none
  for node in 0..max_nodes {
    if not pattern.survives(node, atlas.scope.round) { continue }
    view = view_of(pattern, node, atlas.scope.round)
    for place in atlas.alike[view] {
      for bits in 0..node_set_count {
        starters = NodeSet { bits: u8(bits) }
        if fact[place].has(starters) or not starters.agrees_on(view.origins(), from.starters) {
          continue
        }

        world = World { place, starters }
        marks = count_marks(atlas, from, world)
        if best is some(earlier) and earlier.marks <= marks { continue }
        best = Choice { node, world, marks }
      }
    }
  }

  best else never
}

// There's a mark for each start and each crash that differs.
fn count_marks(atlas: Atlas, from: World, to: World) -> Int {
  var marks = 0
  for id in 0..max_nodes {
    if from.starters.has(id) != to.starters.has(id) { marks += 1 }
    if atlas.patterns[from.place].fates[id] != atlas.patterns[to.place].fates[id] { marks += 1 }
  }

  marks
}

fn starters_of(schedule: Schedule, value: Int) -> NodeSet {
  require schedule.members.size <= max_nodes

  var starters = NodeSet {}
  for id, member in schedule.members {
    if member.value == value { starters = starters.plus(id) }
  }

  starters
}

fn schedule_of(real: Schedule, value: Int, pattern: Pattern, starters: NodeSet) -> Schedule {
  require real.members.size <= max_nodes

  members = List.filled_by(real.members.size, id => {
    member = real.members[id]
    Member {
      ..member,
      value: if starters.has(id) { value } else { other_than(value, member.value) },
    }
  })

  pattern.applied_to(Schedule { ..real, members })
}

fn other_than(value: Int, real_value: Int) -> Int {
  if real_value != value { real_value } else { value.checked_add(1) else (value - 1) }
}
