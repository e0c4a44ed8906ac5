// Sets that fit in a word, for the search through every world of a small cluster.
import ./node { NodeId }

pub const max_nodes = 5

pub type SmallId = NodeId where 0 <= it < max_nodes

pub data NodeSet { bits: u8 = 0 } where bits < 1 << max_nodes

pub const node_set_count = 1 << max_nodes

pub fn NodeSet.has(self, id: SmallId) -> Bool { ((@bits >> id) & 1) == 1 }

pub fn NodeSet.is_empty(self) -> Bool {
  claim result == every id in 0..max_nodes { not @has(id) }

  @bits == 0
}

pub fn NodeSet.plus(self, id: SmallId) -> NodeSet {
  claim every other in 0..max_nodes { result.has(other) == (other == id or @has(other)) }

  NodeSet { bits: @bits | (u8(1) << id) }
}

pub fn NodeSet.union(self, other: NodeSet) -> NodeSet {
  claim every id in 0..max_nodes { result.has(id) == (@has(id) or other.has(id)) }

  NodeSet { bits: @bits | other.bits }
}

pub fn NodeSet.intersection(self, other: NodeSet) -> NodeSet {
  claim every id in 0..max_nodes { result.has(id) == (@has(id) and other.has(id)) }

  NodeSet { bits: @bits & other.bits }
}

pub fn NodeSet.agrees_on(self, nodes: NodeSet, other: NodeSet) -> Bool {
  claim result == every id in 0..max_nodes {
    if nodes.has(id) { @has(id) == other.has(id) }
  }

  @intersection(nodes) == other.intersection(nodes)
}

// Every set that agrees with this one on the nodes, in the order of their bits.
pub fn NodeSet.all_agreeing_on(self, nodes: NodeSet) -> List<NodeSet> {
  claim every set: NodeSet { result.has(set) == set.agrees_on(nodes, self) }

  var sets = List<NodeSet>()
  for bits in 0..node_set_count {
    invariant every set: NodeSet {
      sets.has(set) == (set.bits < bits and set.agrees_on(nodes, self))
    }

    next = NodeSet { bits: u8(bits) }
    if next.agrees_on(nodes, self) { sets.push(next) }
  }

  sets
}

pub proof fn same_members(a: NodeSet, b: NodeSet) {
  claim if every id in 0..max_nodes { a.has(id) == b.has(id) } { a == b }
}

// A set of NodeSets.
pub data Family { bits: u32 }

pub const every_set = Family { bits: u32.max_value() }
pub const nonempty_sets = Family { bits: u32.max_value() - 1 }

pub fn Family.has(self, set: NodeSet) -> Bool { ((@bits >> set.bits) & 1) == 1 }

pub fn Family.intersection(self, other: Family) -> Family {
  claim every set: NodeSet { result.has(set) == (@has(set) and other.has(set)) }

  Family { bits: @bits & other.bits }
}

// The sets that are in the family once they've lost every node but those that are kept.
pub fn Family.judged_by(self, kept: NodeSet) -> Family {
  claim every set: NodeSet { result.has(set) == @has(set.intersection(kept)) }

  var bits: u32 = 0
  for next in 0..node_set_count {
    invariant every set: NodeSet {
      Family { bits }.has(set) == (set.bits < next and @has(set.intersection(kept)))
    }

    bits |= ((@bits >> (next & kept.bits)) & 1) << next
  }

  Family { bits }
}
