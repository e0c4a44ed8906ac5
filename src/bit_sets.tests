test "a family judges a set by the nodes that are kept" (
  family: Family,
  set: NodeSet,
  kept: NodeSet,
) {
  expect family.judged_by(kept).has(set) == family.has(set.intersection(kept))
}
