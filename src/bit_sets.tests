test "a family judges a set by the nodes that are kept" (
  family: Family,
  set: NodeSet,
  kept: NodeSet,
) {
  expect family.judged_by(kept).has(set) == family.has(set.intersection(kept))
}

test "the sets that agree on some nodes come in the order of their bits" {
  sets = NodeSet { bits: 0b00011 }.all_agreeing_on(NodeSet { bits: 0b10101 })
  expect sets.map(set => set.bits) == [0b00001, 0b00011, 0b01001, 0b01011]
}
