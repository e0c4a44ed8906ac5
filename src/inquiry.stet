// Says how deeply a run's decided value is known after each round, and why no deeper.
import ./bit_sets { max_nodes }
import ./chains { Step, has_same_names, is_genuine }
import ./cluster
import ./node { NodeId }
import ./patterns { SmallRound }
import ./proofs/theorem
import ./schedule { Schedule }
import ./terms/knowledge { has_depth, is_common_knowledge }
import ./terms/promises { is_starting_value, is_within_limit }
import ./wording { indented, indented_table, names }

pub type Refusal = too_many_nodes(Int) | past_limit(Int) | no_such_round(Int)

Refusal is Shown {
  fn text(self) -> Text {
    match self {
      :too_many_nodes(size) =>
        "knowledge is worked out for at most {max_nodes} nodes, and this schedule has {size}"
      :past_limit(limit) => "this run breaks the limit of {limit}, "
        + "and knowledge is defined only for runs that keep to it"
      :no_such_round(last) => "--why needs a round from 0 to {last}, which is this run's last"
    }
  }
}

// A run that can be asked about. It decides `value` in round `last`.
pub type Inquiry { schedule: Schedule, last: SmallRound, value: Int }
  claim @schedule.members.size <= max_nodes and is_within_limit(@schedule, @last)
  claim is_starting_value(@schedule, @value) and is_common_knowledge(@schedule, @last, @value)

pub fn Inquiry.new(schedule: Schedule) -> Inquiry {
  claim succeeds
    == (schedule.members.size <= max_nodes
      and is_within_limit(schedule, cluster.run(schedule).size - 1))
  claim if succeeds {
    history = cluster.run(schedule)
    identical(result.schedule, schedule)
      and result.last == history.size - 1
      and every slot in history[result.last] {
        if slot is some(node) { node.decision?.value == result.value }
      }
  }

  if schedule.members.size > max_nodes { fail Refusal.too_many_nodes(schedule.members.size) }
  history = cluster.run(schedule)
  last = history.size - 1
  if schedule.crashes_by(last) > schedule.limit { fail Refusal.past_limit(schedule.limit) }

  [decision, ..] = history[last].filter_map(slot => slot?.decision) else never
  Inquiry { schedule, last, value: decision.value }
}

fn Inquiry.chain(self, round: SmallRound) -> List<Step>? {
  proved require round <= @last
  claim (result is none) == is_common_knowledge(@schedule, round, @value)
  claim if result is some(steps) {
    has_depth(@schedule, round, @value, steps.size - 1)
      and is_genuine(chains.so_far(@schedule, round), steps, round, @value)
      and every step in steps {
        has_same_names(@schedule, step.schedule) and step.node < @schedule.members.size
      }
  }

  proof theorem.no_more_crashes(@schedule, @last, @schedule, round)

  // The last round has the most worlds by far, and `cluster.run` has already answered for it.
  if round == @last { none } else { chains.shortest(@schedule, round, @value) }
}

pub fn Inquiry.depth_table(self) -> Text {
  var rows: List<List<Text>> = [["round", "known by", "depth"]]
  for round in 0..=@last {
    proof theorem.no_more_crashes(@schedule, @last, @schedule, round)
    knowers = names(@schedule, chains.knowers(@schedule, round, @value), if_empty: "nobody")
    depth = @depth_in_words(round, @chain(round).map(steps => steps.size - 1))
    rows.push(["{round}", knowers, depth])
  }

  "How deeply is it known that some node started with {@value}?\n" + indented_table(rows)
}

fn Inquiry.depth_in_words(self, round: Int, depth: Int?) -> Text {
  // Only the true depth may be printed.
  proved require match depth {
    some(levels) => has_depth(@schedule, round, @value, levels)
    none => is_common_knowledge(@schedule, round, @value)
  }

  depth.map(levels => "{levels}") else "without end"
}

pub fn Inquiry.why(self, round: Int) -> Text {
  claim succeeds == (0 <= round <= @last)

  if not (0 <= round <= @last) { fail Refusal.no_such_round(@last) }
  fact = "that some node started with {@value}"
  steps = @chain(round) else return "After round {round}, it is common knowledge {fact}.\n"

  var previous = chains.so_far(@schedule, round)
  depth = @depth_in_words(round, steps.size - 1)
  var out = "After round {round}, it is known only to depth {depth} {fact}.\n"
  out += "\nThe real schedule so far:\n" + written(previous, previous)
  for index, step in steps {
    out += "\nStep {index + 1}: {@name(step.node)} can't tell that from:\n"
    out += written(step.schedule, previous)
    previous = step.schedule
  }

  out + "\nIn that schedule, no node started with {@value}.\n"
}

// The schedule in a form that can be run, with comments that mark how it differs from the previous.
fn written(schedule: Schedule, previous: Schedule) -> Text {
  require previous.members.size == schedule.members.size

  var starts = "", crashes = ""
  for id, member in schedule.members {
    before = previous.members[id]
    starts += marked("{member.name} starts with {member.value}", member.value != before.value)
    if member.crash is some(crash) {
      listeners = names(schedule, crash.reaches, if_empty: "nobody")
      line = "{member.name} crashes in round {crash.round} reaching {listeners}"
      crashes += marked(line, member.crash != before.crash)
    } else if before.crash is not none {
      crashes += "# {member.name} doesn't crash\n"
    }
  }

  indented("limit {schedule.limit}\n{starts}{crashes}")
}

fn marked(line: Str, is_new: Bool) -> Text {
  if is_new { "{line}  # changed\n" } else { "{line}\n" }
}

fn Inquiry.name(self, id: NodeId) -> Text {
  require 0 <= id < @schedule.members.size

  @schedule.members[id].name
}
