// Says how deeply a run's decided value is known after each round.
import unicode
import ./bit_sets { max_nodes }
import ./chains { Step }
import ./cluster
import ./node { NodeId }
import ./patterns { SmallRound }
import ./schedule { Schedule }

pub type Refusal = too_many_nodes(Int) | past_limit(Int)

Refusal is Shown {
  fn text(self) -> Text {
    match self {
      :too_many_nodes(size) =>
        "knowledge is worked out for at most {max_nodes} nodes, and this schedule has {size}"
      :past_limit(limit) => "this run breaks the limit of {limit}, and knowledge is defined only for runs that keep to it"
    }
  }
}

// A run that can be asked about. It decides `value` in round `last`.
pub type Inquiry { schedule: Schedule, last: SmallRound, value: Int }

pub fn Inquiry.new(schedule: Schedule) -> Inquiry {
  if schedule.members.size > max_nodes { fail Refusal.too_many_nodes(schedule.members.size) }
  history = cluster.run(schedule)
  last = history.size - 1
  if schedule.crashes_by(last) > schedule.limit { fail Refusal.past_limit(schedule.limit) }

  [decision, ..] = history[last].filter_map(slot => slot?.decision) else never
  Inquiry { schedule, last, value: decision.value }
}

fn Inquiry.chain(self, round: SmallRound) -> List<Step>? {
  // The last round has the most worlds by far, and `cluster.run` has already answered for it.
  if round == @last { none } else { chains.shortest(@schedule, round, @value) }
}

pub fn Inquiry.depth_table(self) -> Text {
  var rows: List<List<Text>> = [["round", "known by", "depth"]]
  for round in 0..=@last {
    knowers = chains.knowers(@schedule, round, @value).map(id => @name(id))
    depth = @chain(round).map(steps => "{steps.size - 1}") else "without end"
    rows.push(["{round}", knowers.join(", "), depth])
  }

  "How deeply is it known that some node started with {@value}?\n"
    + indented(unicode.format_table(rows, []))
}

fn Inquiry.name(self, id: NodeId) -> Text { @schedule.members[id].name }

fn indented(text: Str) -> Text { text.lines().map(line => "  {line}\n").join("") }
