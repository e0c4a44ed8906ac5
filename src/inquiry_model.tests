// Compares what --depth and --why print with a plain model of the rules in README.md and NOTES.md.
// It lists every world of a small cluster, and searches outward from those where nobody started
// with the value. It shares no logic with the program's search.
import random { Rng }
import ./cluster
import ./inquiry { Inquiry }
import ./parser
import ./samples { name_widths, pick }
import ./schedule { Crash, Member, Schedule }

// A node in a world. A crash is its round and its listeners.
data Part { has_value: Bool, crash: (Int, List<Int>)? }
type World = List<Part>

fn is_alive(world: World, id: Int, round: Int) -> Bool {
  not (world[id].crash is some((when, _)) and when <= round)
}

fn trimmed(world: World, round: Int) -> World {
  world.map(part => match part.crash {
    some((when, listeners)) if when <= round => Part {
      ..part,
      crash: (when, listeners.filter(id => is_alive(world, id, when))),
    }
    else => Part { ..part, crash: none }
  })
}

fn all_worlds(size: Int, limit: Int, round: Int) -> List<World> {
  var audiences: List<List<Int>> = [[]]
  for id in 0..size { audiences += audiences.map(audience => audience + [id]) }
  var crashes: List<(Int, List<Int>)?> = [none]
  for when in 1..=round { crashes += audiences.map(audience => some((when, audience))) }

  var worlds: List<World> = [[]]
  for id in 0..size {
    own = crashes.filter(crash => not (crash is some((_, listeners)) and listeners.has(id)))
    worlds = worlds.flat_map(world => {
      is_full = world.count(part => part.crash is not none) == limit
      own[..if is_full { 1 } else { own.size }].map(
        crash => world + [Part { has_value: false, crash }]
      )
    })
  }

  worlds.retain(world => trimmed(world, round) == world)
  for id in 0..size {
    var flipped = copy worlds
    for edit world in flipped { world[id].has_value = true }
    worlds += flipped
  }

  worlds
}

type View = start(node: Int, has_value: Bool) | heard(node: Int, views: List<Int?>)

// Each live node's view after the round. Views are numbered as they're met.
fn views_after(edit numbers: Map<View, Int>, world: World, last: Int) -> List<Int?> {
  var views = List<Int?>()
  for round in 0..=last {
    var next = List<Int?>.filled(world.size, none)
    for id, part in world {
      if not is_alive(world, id, round) { continue }
      var heard = views
      for from, sender in world {
        if sender.crash is some((when, listeners)) and when == round and not listeners.has(id) {
          heard[from] = none
        }
      }

      view: View = if round == 0 { :start(id, part.has_value) } else { :heard(id, heard) }
      unused = numbers.size
      next[id] = numbers.get_or_insert(view, unused)
    }

    views = next
  }

  views
}

type Model {
  views: Map<World, List<Int?>> = Map(),
  sharing: Map<Int, List<World>> = Map(),  // The worlds in which each view occurs.
  distances: Map<World, Int> = Map(),  // The fewest steps to a world without the value, if any do.
}

fn Model.new(size: Int, limit: Int, round: Int) -> Model {
  var model = Model {}, numbers = Map<View, Int>(), queue = Deque<World>(), done = Set<Int>()
  for world in all_worlds(size, limit, round) {
    views = views_after(edit numbers, world, round)
    for view in views.filter_map(view => view) { model.sharing.get_or_insert(view, []).push(world) }
    model.views[world] = views
    if world.all(part => not part.has_value) {
      model.distances[world] = 0
      queue.push_back(world)
    }
  }

  while queue.pop_front() is some(world) {
    distance = model.distances[world] + 1
    for view in model.views[world].filter_map(view => view) {
      if done.has(view) { continue }
      done.add(view)
      for other in model.sharing[view] {
        if model.distances.has(other) { continue }
        model.distances[other] = distance
        queue.push_back(other)
      }
    }
  }

  model
}

// The worlds that the node can't rule out. A crashed node has none.
fn Model.possible(self, world: World, id: Int) -> List<World> {
  @views[world][id].map(view => @sharing[view]) else []
}

// What's asked about: a schedule, and the value that it decides.
type Question { real: Schedule, value: Int }

fn Question.world_of(self, schedule: Schedule) -> World {
  schedule.members.map(member => Part {
    has_value: member.value == @value,
    crash: member.crash.map(crash => (crash.round, crash.reaches.keys().sorted())),
  })
}

fn Question.names(self, ids: [Int]) -> Text { ids.map(id => @real.members[id].name).join(", ") }

fn Question.lines(self, world: World) -> List<Text?> {
  other = if @value == Int.max_value() { @value - 1 } else { @value + 1 }
  var starts = List<Text?>(), crashes = List<Text?>()
  for id, member in @real.members {
    without = if member.value == @value { other } else { member.value }
    starts.push("{member.name} starts with {if world[id].has_value { @value } else { without }}")
    crashes.push(world[id].crash.map(((when, listeners)) => {
      audience = if listeners.is_empty() { "nobody" } else { @names(listeners) }
      "{member.name} crashes in round {when} reaching {audience}"
    }))
  }

  starts + crashes
}

fn Question.written(self, world: World, previous: World) -> Text {
  before = @lines(previous)
  var out = "  limit {@real.limit}"
  for at, line in @lines(world) {
    if line is some(text) {
      out += if before.has(line) { "\n  {text}" } else { "\n  {text}  # changed" }
    } else if before[at] is not none {
      out += "\n  # {@real.members[at - world.size].name} doesn't crash"
    }
  }

  out
}

// Some ties are free, so each printed step has to be among the best, and the next goes on from it.
fn Question.check_chain(self, model: Model, round: Int, printed: Str) {
  var world = trimmed(@world_of(@real), round)
  fact = "that some node started with {@value}"
  distance = model.distances.get(world) else {
    expect printed == "After round {round}, it is common knowledge {fact}.\n"
    return
  }

  parts = printed.split_text("\n\n").list()
  expect parts.size == distance + 3
  expect parts[0] == "After round {round}, it is known only to depth {distance - 1} {fact}."
  expect parts[1] == "The real schedule so far:\n" + @written(world, world)
  for step in 1..=distance {
    var choices = List<(Int, Int, Text)>()
    for id, member in @real.members {
      for other in model.possible(world, id) {
        if model.distances.get(other) != distance - step { continue }
        text = @written(other, world)
        choices.push(
          (text.count("#"), id, "Step {step}: {member.name} can't tell that from:\n{text}")
        )
      }
    }

    best = choices.min() else panic("a shortest path goes on")
    expect choices.has((best.0, best.1, parts[step + 1]))
    world = @world_of(parser.parse(parts[step + 1].cut('\n').1 else panic("a step has a heading")))
  }

  expect parts[distance + 2] == "In that schedule, no node started with {@value}.\n"
}

fn Question.check_row(self, model: Model, round: Int, printed: Str) {
  world = trimmed(@world_of(@real), round)
  knowers = List.filled_by(world.size, id => id).filter(id => {
    is_alive(world, id, round)
      and model.possible(world, id).all(other => other.any(part => part.has_value))
  })

  depth = model.distances.get(world).map(distance => "{distance - 1}") else "without end"
  expect printed.words().list().join(" ") == "{round} {@names(knowers)} {depth}"
}

// Nodes often share a value, and crashes may come too late to count.
fn random_run(edit rng: Rng, size: Int, limit: Int) -> Schedule {
  var names = name_widths.keys()
  rng.shuffle(edit names)
  lowest = pick(edit rng, [Int.min_value(), -1, 5, Int.max_value() - 2])
  var members = names[..size].map(name => Member { name, value: lowest + rng.below(3) })
  if rng.below(8) == 0 {
    for edit member in members { member.value = lowest + 2 }
  }

  for _ in 0..rng.below(limit + 1) {
    reaches = Set.of(List.filled_by(size, id => id).filter(_ => rng.below(2) == 0))
    members[rng.below(size)].crash = Crash { round: 1 + rng.below(limit + 2), reaches }
  }

  Schedule { limit, members }
}

fn check_runs(size: Int, limit: Int, seed: u64, count: Int) {
  var rng = random.new(seed)
  models = List.filled_by(limit + 2, round => Model(size, limit, round))
  for _ in 0..count {
    real = random_run(edit rng, size, limit)
    history = cluster.run(real)
    value = history[history.size - 1].filter_map(slot => slot?.decision)[0].value
    question = Question { real, value }
    rows = Inquiry(real).depth_table().lines()[2..].map(row => "{row}")
    expect rows.size == history.size
    for round, row in rows {
      question.check_row(models[round], round, row)
      question.check_chain(models[round], round, Inquiry(real).why(round))
    }
  }
}

test "with up to three nodes, the depths and the chains are the model's" (seed: u64) {
  for (size, limit) in [(1, 0), (2, 0), (2, 1), (3, 0), (3, 1), (3, 2)] {
    check_runs(size, limit, seed, count: 3)
  }
}

test "with four or five nodes, the depths and the chains are the model's" {
  set_time_limit(120s)
  (size, limit) = each((4, 0), (4, 1), (4, 2), (4, 3), (5, 0), (5, 1))
  check_runs(size, limit, seed: 1, count: 30)
}
