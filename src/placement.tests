import random
import ./samples { SmallBlock, chain, small_chain }

type SmallLimit = Int where 0 <= it <= 24

// Walks the task, and returns the cost and the number of these points if they're allowed.
fn score(blocks: [Block], limit: Int, points: [Size]) -> (Int, Int)? {
  var cost = 0, stretch = 0, met = 0
  for at, block in blocks {
    if at > 0 and points.get(met) == at {
      if block.is_locked { return none }
      met += 1
      cost += block.reload
      stretch = block.reload
    }

    stretch += block.time
    if stretch > limit { return none }
  }

  if met == points.size { (cost, met) } else { none }
}

fn best_score_of_all_subsets(blocks: [Block], limit: Int) -> (Int, Int)? {
  var scores = List<(Int, Int)>()
  for subset in 0..1 << (blocks.size - 1) {
    var points = List<Size>()
    for at in 1..blocks.size {
      if (subset >> (at - 1)) & 1 == 1 { points.push(at) }
    }

    if score(blocks, limit, points) is some(found) { scores.push(found) }
  }

  scores.min()
}

// The plain dynamic program, which tries every start for the stretch that ends at each boundary.
fn best_score_of_all_stretches(blocks: [Block], limit: Int) -> (Int, Int)? {
  var best: List<(Int, Int)?> = [(0, -1)]
  for end in 1..=blocks.size {
    var scores = List<(Int, Int)>(), work = 0
    for start in reverse 0..end {
      block = blocks[start]
      work += block.time
      (cost, count) = best[start] else continue
      if not block.is_locked and block.reload + work <= limit {
        scores.push((cost + block.reload, count + 1))
      }
    }

    best.push(scores.min())
  }

  best[blocks.size]
}

fn expect_score(blocks: [Block], limit: Ticks, best: (Int, Int)?) {
  points = cheapest_points(blocks, limit)
  expect (points is none) == (best is none)
  expect misfits(blocks, limit).is_empty() == (best is not none)
  if points is some(chosen) { expect score(blocks, limit, chosen) == best }
}

test "a task that fits whole gets no points, even free ones" {
  expect cheapest_points(chain([(0, 3), (0, 3), (0, 3)]), 9) == []
}

test "a stretch includes its reload" {
  blocks = chain([(0, 4), (2, 4)])
  expect cheapest_points(blocks, 6) == [1]
  expect cheapest_points(blocks, 5) is none
}

test "two cheap points beat one dear one" {
  expect cheapest_points(chain([(0, 3), (1, 3), (3, 3), (1, 3)]), 9) == [3]
  expect cheapest_points(chain([(0, 4), (1, 4), (3, 4), (1, 4)]), 11) == [1, 3]
}

test "a locked boundary is passed over, however cheap" {
  var blocks = chain([(0, 3), (0, 3), (2, 3)])
  expect cheapest_points(blocks, 6) == [1]
  blocks[1].is_locked = true
  expect cheapest_points(blocks, 6) == [2]
}

test "times near the largest number don't overflow" {
  third = Int.max_value() / 3
  blocks = chain([(0, third), (third, third)])
  expect cheapest_points(blocks, Int.max_value()) == []
  expect cheapest_points(blocks, 2 * third - 1) is none
}

test "no subset of the boundaries does better" (
  first: SmallBlock,
  rest: List<SmallBlock>,
  limit: SmallLimit,
) {
  blocks = small_chain(first, rest, 9)
  expect_score(blocks, limit, best_score_of_all_subsets(blocks, limit))
}

test "long chains match the plain dynamic program" {
  var rng = random.new(each(0..40))
  var blocks = chain([(0, 1)])
  for _ in 0..200 {
    is_locked = rng.below(8) == 0
    blocks.push(Block { name: "b", time: 1 + rng.below(9), reload: rng.below(30), is_locked })
  }

  limit = 30 + rng.below(150)
  expect_score(blocks, limit, best_score_of_all_stretches(blocks, limit))
}

test "each block that's longer than the limit is named" {
  expect misfits(chain([(0, 9), (1, 2), (1, 8)]), 7)
    == [Misfit { block: 0, start: 0, length: 9 }, Misfit { block: 2, start: 2, length: 9 }]
}

test "a short block doesn't fit if both its reload and the blocks before it are too long" {
  expect misfits(chain([(0, 4), (6, 2)]), 6) == []
  expect misfits(chain([(0, 4), (6, 2)]), 5) == [Misfit { block: 1, start: 0, length: 6 }]
}

test "a short block doesn't fit if it's locked to a long one" {
  var blocks = chain([(0, 5), (1, 4), (0, 1)])
  expect misfits(blocks, 5) == []
  blocks[2].is_locked = true
  expect misfits(blocks, 5) == [Misfit { block: 2, start: 1, length: 6 }]
}

test "a block is named exactly when every stretch that finishes it is too long" (
  first: SmallBlock,
  rest: List<SmallBlock>,
  limit: SmallLimit,
) {
  blocks = small_chain(first, rest, 12)
  found = misfits(blocks, limit)
  for at in 0..blocks.size {
    lengths = List
      .filled_by(at + 1, start => start)
      .filter(start => not blocks[start].is_locked)
      .map(start => blocks[start].reload + blocks[start..at + 1].sum(block => block.time))
    expect found.filter(misfit => misfit.block == at).map(misfit => Int(misfit.length))
      == lengths.sorted().first_items(1).filter(shortest => shortest > limit)
  }
}
