// Why the promises hold. Each lemma about a round takes the nodes before it and after it.
import ./node { Node }
import ./promises { is_next_round, is_sound }
import ./schedule { Schedule }

pub proof fn stays_sound(schedule: Schedule, round: Int, before: [Node?], after: [Node?]) {
  require is_sound(schedule, round - 1, before), is_next_round(schedule, round, before, after)
  claim is_sound(schedule, round, after)
}
