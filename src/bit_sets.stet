// Sets that fit in a word, for the search through every world of a small cluster.
import ./node { NodeId }

pub const max_nodes = 5

pub type SmallId = NodeId where 0 <= it < max_nodes

pub data NodeSet { bits: u8 = 0 } where bits < 1 << max_nodes

pub const node_set_count = 1 << max_nodes

pub fn NodeSet.has(self, id: SmallId) -> Bool { ((@bits >> id) & 1) == 1 }

pub fn NodeSet.is_empty(self) -> Bool { @bits == 0 }

pub fn NodeSet.plus(self, id: SmallId) -> NodeSet { NodeSet { bits: @bits | (u8(1) << id) } }

pub fn NodeSet.union(self, other: NodeSet) -> NodeSet { NodeSet { bits: @bits | other.bits } }

pub fn NodeSet.intersection(self, other: NodeSet) -> NodeSet {
  NodeSet { bits: @bits & other.bits }
}
