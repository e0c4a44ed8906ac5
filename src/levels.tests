import ./patterns { Scope }

// The first level that's false when nobody crashes, and just the first `count` nodes are starters.
fn first_false(size: Int, limit: Int, round: Int, count: Int) -> Int? {
  real = Sketch { place: 0, starters: NodeSet { bits: u8((1 << count) - 1) } }
  until_false(Atlas(Scope { size, limit, round }), real).map(levels => levels.size - 1)
}

test first_false {
  3, 1, 0, 0 => 0
  3, 1, 0, 1 => 1
  3, 1, 0, 3 => 2
  3, 1, 1, 1 => 2
  3, 1, 2, 1 => none
  5, 3, 2, 1 => 5
  2, 1, 1, 1 => none
  1, 0, 0, 1 => none
}
