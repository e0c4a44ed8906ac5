// All that a node could have learned of a pattern, even if every message had carried all that its
// sender had seen.
import ./bit_sets { NodeSet, SmallId, max_nodes }
import ./patterns { Pattern, Scope, SmallRound }

// A moment is a node at the end of a round. It's seen if a chain of messages leads from it to the
// node whose view this is.
pub data View {
  seen: [NodeSet; max_nodes + 1],  // By round.
  // By round and node, for each moment that's seen.
  senders: [[NodeSet; max_nodes]; max_nodes + 1],
}

// The nodes whose starting values have reached this one.
pub fn View.origins(self) -> NodeSet { @seen[0] }

pub fn view_of(pattern: Pattern, viewer: SmallId, last: SmallRound) -> View {
  nobody = NodeSet {}
  var seen = [nobody; max_nodes + 1], senders = [[nobody; max_nodes]; max_nodes + 1]
  seen[last] = nobody.plus(viewer)
  for round in reverse 1..last + 1 {
    for id in 0..max_nodes {
      if seen[round].has(id) {
        senders[round][id] = pattern.senders(id, round)
        seen[round - 1] = seen[round - 1].union(senders[round][id])
      }
    }
  }

  View { seen, senders }
}

// Every pattern in a scope, grouped by the views that its survivors have.
pub type Atlas {
  pub readonly scope: Scope,
  pub readonly patterns: List<Pattern>,
  pub readonly alike: Map<View, List<Int>>,  // The places in `patterns` where a node has this view.
}

pub fn Atlas.new(scope: Scope) -> Atlas {
  patterns = scope.all_patterns()
  var alike = Map<View, List<Int>>()
  for place, pattern in patterns {
    for id in 0..max_nodes {
      if pattern.survives(id, scope.round) {
        alike.get_or_insert(view_of(pattern, id, scope.round), []).push(place)
      }
    }
  }

  Atlas { scope, patterns, alike }
}
