import ./samples { SmallBlock, SmallLimit, SmallSwitch, chain, small_chain }

test "each block that's longer than the limit is named" {
  expect find_misfits(chain([(0, 9), (1, 2), (1, 8)]), 0, 7)
    == [Misfit { block: 0, start: 0, length: 9 }, Misfit { block: 2, start: 2, length: 9 }]
}

test "a short block doesn't fit if both its reload and the blocks before it are too long" {
  expect find_misfits(chain([(0, 4), (6, 2)]), 0, 6) == []
  expect find_misfits(chain([(0, 4), (6, 2)]), 0, 5) == [Misfit { block: 1, start: 0, length: 6 }]
}

test "a short block doesn't fit if it's locked to a long one" {
  var blocks = chain([(0, 5), (1, 4), (0, 1)])
  expect find_misfits(blocks, 0, 5) == []
  blocks[2].boundary = :locked
  expect find_misfits(blocks, 0, 5) == [Misfit { block: 2, start: 1, length: 6 }]
}

test "a block is named exactly when every stretch that finishes it is too long" (
  first: SmallBlock,
  rest: List<SmallBlock>,
  switch: SmallSwitch,
  limit: SmallLimit,
  may_keep: Bool,
) {
  blocks = small_chain(first, rest, 12, may_keep)
  found = find_misfits(blocks, switch, limit)
  for at in 0..blocks.size {
    lengths = List
      .filled_by(at + 1, start => start)
      .filter(start => blocks[start].boundary is not :locked)
      .filter(start => blocks[start + 1..at + 1].all(block => block.boundary is not :kept))
      .map(start => switch + blocks[start].reload + blocks[start..at + 1].sum(block => block.time))
    expect found.filter(misfit => misfit.block == at).map(misfit => Int(misfit.length))
      == lengths.sorted().first_items(1).filter(shortest => shortest > limit)
  }
}
