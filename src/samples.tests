// Random schedules and awkward names, for the tests of the parser and of main, and for the models
// of the report and the inquiry.
import random { Rng }
import ./schedule { Crash, Member, Schedule }

// Names that might trip the parser or a table, each with its width in a terminal's columns.
pub const name_widths: Map<Text, Int> = Map.of_pairs([
  ("Ada", 3),
  ("ada", 3),
  ("Adam", 4),
  ("limit", 5),
  ("crashes", 7),
  ("Nobody", 6),
  ("-7", 2),
  ("Gödel", 5),
  ("Erdo\u{30b}s", 5),
  ("関孝和", 6),
  ("Charles-Jean-de-la-Vallée-Poussin", 33),
])

const values = [Int.min_value(), -12, -1, 0, 1, 2, 1_000_000, Int.max_value()]

pub fn pick<T: Copy>(edit rng: Rng, items: [T]) -> T { items[rng.below(items.size)] }

// Any number of its nodes may crash, in bursts or singly, and even after the run has ended.
pub fn random_schedule(edit rng: Rng) -> Schedule {
  var names = name_widths.keys()
  rng.shuffle(edit names)
  size = 1 + rng.below(names.size)
  limit = rng.below(size)
  crash_rate = rng.below(size + 1)
  last_round = 1 + rng.below(limit + 2)

  var members = List<Member>()
  for name in names[..size] {
    var member = Member { name, value: pick(edit rng, values) }
    if rng.below(size) < crash_rate { member.crash = random_crash(edit rng, size, last_round) }
    members.push(member)
  }

  Schedule { limit, members }
}

fn random_crash(edit rng: Rng, size: Int, last_round: Int) -> Crash {
  var listeners = List.filled_by(size, id => id)
  rng.shuffle(edit listeners)
  round = if rng.below(20) == 0 { Int.max_value() } else { 1 + rng.below(last_round) }
  Crash { round, reaches: Set.of(listeners[..rng.below(size + 1)]) }
}

// The schedule's sentences in any order, except that the nodes start in their own.
pub fn sentences(edit rng: Rng, schedule: Schedule) -> List<Text> {
  var lines = schedule.members.map(member => "{member.name} starts with {member.value}")
  lines.insert(rng.below(lines.size + 1), "limit {schedule.limit}")
  for member in schedule.members {
    crash = member.crash else continue
    names = crash.reaches.keys().map(id => schedule.members[id].name)
    listeners = if names.is_empty() {
      "nobody"
    } else {
      names.join(pick(edit rng, [",", ", ", " "]))
    }

    line = "{member.name} crashes in round {crash.round} reaching {listeners}"
    lines.insert(rng.below(lines.size + 1), line)
  }

  lines
}
