// Checks the nodes against the definition of common knowledge, by listing every possible world of a
// small cluster. The model shares no logic with the program, and knows nothing of waste or
// deadlines. It doesn't use knowledge.stet either, so a slip in that definition can't fool it.
//
// A node's view is its starting value and all the views that have reached it. Two worlds are linked
// if a node is alive in both with the same view. A fact is common knowledge in a world if it holds
// in every world that a chain of links leads to.
import graph { UnionFind }
import ./cluster
import ./node { Node }
import ./schedule { Crash, Member, Schedule }

// Views are numbered as they're met, so that equal views have the same number.
type View = start(node: Int, value: Int) | heard(node: Int, views: List<Size?>)

fn number_of(edit numbers: Map<View, Size>, view: View) -> Size {
  next = numbers.size
  numbers.get_or_insert(view, next)
}

// Every way for the nodes to start with 0 or 1, and for at most `limit` of them to crash.
fn all_worlds(size: Int, limit: Int) -> List<Schedule> {
  var casts: List<List<Member>> = [[]]
  for id in 0..size {
    var longer = List<List<Member>>()
    for cast in casts {
      for value in 0..=1 {
        longer.push(cast + [Member { name: "", value }])
        if cast.count(member => member.crash is not none) == limit { continue }
        for crash in all_crashes(id, size, limit + 1) {
          longer.push(cast + [Member { name: "", value, crash }])
        }
      }
    }

    casts = longer
  }

  casts.map(members => Schedule { limit, members })
}

fn all_crashes(id: Int, size: Int, last_round: Int) -> List<Crash> {
  var audiences: List<List<Int>> = [[]]
  for other in 0..size {
    if other != id { audiences += audiences.map(audience => audience + [other]) }
  }

  audiences.flat_map(audience => {
    List.filled_by(last_round, index => Crash { round: index + 1, reaches: Set.of(audience) })
  })
}

// Each node's view after each round, from 0 to limit + 1. A crashed node has none.
fn views_by_round(edit numbers: Map<View, Size>, world: Schedule) -> List<List<Size?>> {
  var rounds = List.filled(world.limit + 2, List<Size?>())
  for round in 0..rounds.size {
    for id, member in world.members {
      if member.crash is some(crash) and crash.round <= round {
        rounds[round].push(none)
      } else if round == 0 {
        rounds[round].push(number_of(edit numbers, :start(id, member.value)))
      } else {
        var heard = rounds[round - 1]
        for from, sender in world.members {
          crash = sender.crash else continue
          if crash.round == round and not crash.reaches.has(id) { heard[from] = none }
        }

        rounds[round].push(number_of(edit numbers, :heard(id, heard)))
      }
    }
  }

  rounds
}

type Model {
  views: List<List<List<Size?>>>,  // By world, round and node.
  groups: List<Size>,  // For each view, a label that it shares with all that it's linked to.
  refuted: Set<(Size, Int)> = Set(),  // A group has a world where nobody started with the value.
}

fn Model.new(worlds: [Schedule]) -> Model {
  var numbers = Map<View, Size>(), links = UnionFind()
  views = worlds.map(world => views_by_round(edit numbers, world))
  for rounds in views {
    for round in rounds {
      alive = round.filter_map(view => view)
      for view in alive { _ = links.union(alive[0], view) }
    }
  }

  var model = Model { views, groups: links.labels(numbers.size) }
  for index, world in worlds {
    for value in 0..=1 {
      if world.members.any(member => member.value == value) { continue }
      for round in 0..=world.limit + 1 { model.refuted.add((model.group(index, round), value)) }
    }
  }

  model
}

fn Model.group(self, world: Int, round: Int) -> Size {
  @groups[@views[world][round].filter_map(view => view)[0]]
}

// Whether it's common knowledge that some node started with the value.
fn Model.is_common(self, world: Int, round: Int, value: Int) -> Bool {
  not @refuted.has((@group(world, round), value))
}

test "survivors decide when a starting value becomes common knowledge, from their views alone" {
  set_time_limit(120s)
  (size, limit) = each((2, 0), (2, 1), (3, 0), (3, 1), (3, 2), (4, 1), (4, 2), (5, 1))
  worlds = all_worlds(size, limit)
  model = Model(worlds)
  var node_with_view = Map<Size, Node>()
  for index, world in worlds {
    history = cluster.run(world)
    last = history.size - 1
    for round, nodes in history {
      for id, slot in nodes {
        view = model.views[index][round][id] else {
          expect slot is none
          continue
        }

        node = slot else panic("a node with a view is alive")
        expect node_with_view.get_or_insert(view, node) == node
        expect node.decision?.round == if round == last { some(last) } else { none }
        if node.decision is some(decision) { expect model.is_common(index, round, decision.value) }
      }
    }

    // No protocol could decide sooner. The exception is a limit that leaves just one node, since a
    // lone survivor needs no last round to agree with itself.
    if limit < size - 1 {
      expect not [0, 1].any(value => model.is_common(index, last - 1, value))
    }
  }
}

test "if the limit leaves one survivor, common knowledge can come a round before the decision" {
  worlds = all_worlds(2, 1)
  expect worlds[0].members.all(member => member.value == 0 and member.crash is none)
  expect Model(worlds).is_common(0, round: 1, value: 0)
  expect cluster.run(worlds[0]).size - 1 == 2
}

// There are 16 ways to start, and each of 4 nodes can crash in 3 rounds with 8 audiences.
expect all_worlds(4, 2).size == 16 * (1 + 4 * 24 + 6 * 24 * 24)
