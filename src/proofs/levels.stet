// Why a level is true of a sketch only if the fact is known to that depth in each of its worlds, as
// src/terms/knowledge.stet defines it.
part of levels

spec fn Sketch.is_known_to_depth(self, atlas: Atlas, depth: Int) -> Bool {
  every schedule: Schedule {
    every value: Int {
      if @stands_for(atlas, schedule, value) {
        is_known_to_depth(schedule, atlas.scope.round, value, depth)
      }
    }
  }
}

// Wherever the fact is true, it's known to that depth that some node started with the value.
spec fn implies_depth(atlas: Atlas, fact: Fact, depth: Int) -> Bool {
  every sketch: Sketch {
    if 0 <= sketch.place < fact.size and fact[sketch.place].has(sketch.starters) {
      sketch.is_known_to_depth(atlas, depth)
    }
  }
}

proof fn level_0_is_sound(atlas: Atlas, fact: Fact) {
  require every family in fact { family == nonempty_sets }
  claim implies_depth(atlas, fact, 0)
}

proof fn next_level_is_sound(atlas: Atlas, known: Fact, fact: Fact, depth: Int) {
  require depth >= 0, is_level_above(atlas, known, fact), implies_depth(atlas, fact, depth)
  claim implies_depth(atlas, known, depth + 1)

  round = atlas.scope.round
  prove every sketch: Sketch {
    if 0 <= sketch.place < known.size and known[sketch.place].has(sketch.starters) {
      sketch.is_known_to_depth(atlas, depth + 1)
    }
  } by {
    prove every schedule: Schedule {
      every value: Int {
        if sketch.stands_for(atlas, schedule, value) {
          is_known_to_depth(schedule, round, value, depth + 1)
        }
      }
    } by {
      prove every other: Schedule {
        if seems_possible(schedule, other, round) { is_known_to_depth(other, round, value, depth) }
      } by {
        prove every id in 0..schedule.members.size {
          if is_alive(schedule, id, round)
              and is_alive(other, id, round)
              and has_same_view(schedule, other, id, round) {
            is_known_to_depth(other, round, value, depth)
          }
        } by {
          possible_world_is_listed(atlas, known, fact, sketch, schedule, other, id, value)
        }
      }
    }
  }
}

// The atlas misses no schedule that a survivor might take for the real one.
proof fn possible_world_is_listed(
  atlas: Atlas,
  known: Fact,
  fact: Fact,
  sketch: Sketch,
  schedule: Schedule,
  other: Schedule,
  id: Int,
  value: Int,
) {
  require is_level_above(atlas, known, fact), sketch.stands_for(atlas, schedule, value)
  require known[sketch.place].has(sketch.starters), atlas.scope.covers(other)
  require is_alive(schedule, id, atlas.scope.round), is_alive(other, id, atlas.scope.round)
  require has_same_view(schedule, other, id, atlas.scope.round)
  claim any next: Sketch {
    next.stands_for(atlas, other, value) and fact[next.place].has(next.starters)
  }

  scope = atlas.scope
  pattern = scope.pattern_of(other)
  crashes_match(scope, pattern, other)
  prove atlas.patterns.has(pattern)
  place = atlas.patterns.find(pattern) else return
  view = view_of(atlas.patterns[sketch.place], id, scope.round)
  alike_worlds_fit(scope, view, atlas.patterns[sketch.place], schedule, pattern, other)
  prove atlas.alike.get(view) is some(places) and places.has(sketch.place) and places.has(place)
  prove is_known_in(view, atlas.alike[view], fact, sketch.starters)
  next = Sketch { place, starters: sketch.starters.intersection(view.origins()) }
  prove next.stands_for(atlas, other, value) and fact[next.place].has(next.starters)
}

proof fn lasting_level_is_common(atlas: Atlas, fact: Fact, sketch: Sketch) {
  require is_level_above(atlas, fact, fact), implies_depth(atlas, fact, 0)
  require 0 <= sketch.place < fact.size, fact[sketch.place].has(sketch.starters)
  claim every schedule: Schedule {
    every value: Int {
      if sketch.stands_for(atlas, schedule, value) {
        is_common_knowledge(schedule, atlas.scope.round, value)
      }
    }
  } by {
    prove every any_depth: Depth {
      is_known_to_depth(schedule, atlas.scope.round, value, any_depth.levels)
    } by {
      level_lasts(atlas, fact, max(any_depth.levels, 0))
    }
  }
}

proof fn level_lasts(atlas: Atlas, fact: Fact, depth: Int) {
  require depth >= 0, is_level_above(atlas, fact, fact), implies_depth(atlas, fact, 0)
  decreases depth
  claim implies_depth(atlas, fact, depth)

  if depth == 0 { return }
  level_lasts(atlas, fact, depth - 1)
  next_level_is_sound(atlas, fact, fact, depth - 1)
}

// Knowledge is true: some node survives, and can't rule out the world that it's in.
proof fn known_is_true(atlas: Atlas, fact: Fact, depth: Int) {
  require depth >= 0, implies_depth(atlas, fact, depth)
  claim implies_depth(atlas, fact, 0)

  prove every sketch: Sketch {
    if 0 <= sketch.place < fact.size and fact[sketch.place].has(sketch.starters) {
      sketch.is_known_to_depth(atlas, 0)
    }
  } by {
    prove every schedule: Schedule {
      every value: Int {
        if sketch.stands_for(atlas, schedule, value) {
          is_known_to_depth(schedule, atlas.scope.round, value, 0)
        }
      }
    } by {
      crashes_match(atlas.scope, atlas.patterns[sketch.place], schedule)
      shallower_is_known(schedule, atlas.scope.round, value, depth)
    }
  }
}

proof fn shallower_is_known(world: Schedule, round: Int, value: Int, depth: Int) {
  require round >= 0, is_within_limit(world, round), is_known_to_depth(world, round, value, depth)
  decreases depth
  claim is_known_to_depth(world, round, value, 0)

  if depth <= 0 { return }
  world_seems_possible(world, round)
  shallower_is_known(world, round, value, depth - 1)
}

proof fn world_seems_possible(world: Schedule, round: Int) {
  require round >= 0, is_within_limit(world, round)
  claim seems_possible(world, world, round)

  view_is_its_own(world, round)
}

proof fn view_is_its_own(world: Schedule, round: Int) {
  decreases round
  claim every id in 0..world.members.size { has_same_view(world, world, id, round) }

  if round > 0 { view_is_its_own(world, round - 1) }
}
