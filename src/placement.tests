import random
import ./misfit { Misfit, find_misfits }
import ./samples { SmallBlock, SmallLimit, SmallSwitch, chain, random_boundary, small_chain }

// The cost of some points, their number and their longest stretch. The least is the best.
type PlainScore = (Int, Int, Int)

// Walks the task, and returns the score of these points if they're allowed.
fn score(blocks: [Block], switch: Ticks, limit: Int, points: [Size]) -> PlainScore? {
  var cost = 0, stretch: Int = switch, met = 0, longest = 0
  for at, block in blocks {
    if at > 0 and points.get(met) == at {
      if block.boundary is :locked { return none }
      met += 1
      cost += block.reload + switch
      stretch = block.reload + switch
    } else if block.boundary is :kept {
      return none
    }

    stretch += block.time
    if stretch > limit { return none }
    longest = max(longest, stretch)
  }

  if met == points.size { (cost, met, longest) } else { none }
}

fn best_score_of_all_subsets(blocks: [Block], switch: Ticks, limit: Int) -> PlainScore? {
  var scores = List<PlainScore>()
  for subset in 0..1 << (blocks.size - 1) {
    var points = List<Size>()
    for at in 1..blocks.size {
      if (subset >> (at - 1)) & 1 == 1 { points.push(at) }
    }

    if score(blocks, switch, limit, points) is some(found) { scores.push(found) }
  }

  scores.min()
}

// The plain dynamic program, which tries every start for the stretch that ends at each boundary.
fn best_score_of_all_stretches(blocks: [Block], switch: Ticks, limit: Int) -> PlainScore? {
  var best: List<PlainScore?> = [(-switch, -1, 0)]  // The task's start isn't a point.
  for end in 1..=blocks.size {
    var scores = List<PlainScore>(), work = 0
    for start in reverse 0..end {
      if start + 1 < end and blocks[start + 1].boundary is :kept { break }
      block = blocks[start]
      work += block.time
      (cost, count, longest) = best[start] else continue
      length = switch + block.reload + work
      if block.boundary is not :locked and length <= limit {
        scores.push((cost + block.reload + switch, count + 1, max(longest, length)))
      }
    }

    best.push(scores.min())
  }

  best[blocks.size]
}

fn expect_score(blocks: [Block], switch: Ticks, limit: Ticks, best: PlainScore?) {
  points = cheapest_points(blocks, switch, limit)
  expect (points is none) == (best is none)
  expect find_misfits(blocks, switch, limit).is_empty() == (best is not none)
  if points is some(chosen) { expect score(blocks, switch, limit, chosen) == best }
}

test "a task that fits whole gets no points, even free ones" {
  expect cheapest_points(chain([(0, 3), (0, 3), (0, 3)]), 0, 9) == []
}

test "a stretch includes its reload" {
  blocks = chain([(0, 4), (2, 4)])
  expect cheapest_points(blocks, 0, 6) == [1]
  expect cheapest_points(blocks, 0, 5) is none
}

test "two cheap points beat one dear one" {
  expect cheapest_points(chain([(0, 3), (1, 3), (3, 3), (1, 3)]), 0, 9) == [3]
  expect cheapest_points(chain([(0, 4), (1, 4), (3, 4), (1, 4)]), 0, 11) == [1, 3]
}

test "every stretch includes a switch, the first too" {
  expect cheapest_points(chain([(0, 4)]), 2, 6) == []
  expect cheapest_points(chain([(0, 4)]), 2, 5) is none
  expect cheapest_points(chain([(0, 4), (1, 4)]), 2, 7) == [1]
  expect find_misfits(chain([(0, 4), (1, 4)]), 2, 6) == [Misfit { block: 1, start: 1, length: 7 }]
}

test "a switch can make one dear point cheaper than two cheap ones" {
  blocks = chain([(0, 5), (1, 4), (4, 4), (1, 4)])
  expect cheapest_points(blocks, 1, 13) == [1, 3]
  expect cheapest_points(blocks, 3, 15) == [2]
}

test "of equally cheap choices, the longest stretch is the shortest, with its reload" {
  expect cheapest_points(chain([(0, 50), (1, 40), (1, 10)]), 0, 90) == [1]
  expect cheapest_points(chain([(0, 4), (3, 1), (3, 4)]), 0, 8) == [2]
}

test "a shorter longest stretch isn't worth any cost, or a further point" {
  expect cheapest_points(chain([(0, 50), (2, 40), (1, 10)]), 0, 90) == [2]
  expect cheapest_points(chain([(0, 3), (0, 3), (0, 3)]), 0, 6) == [2]
}

test "points that don't affect the longest stretch come as late as they can" {
  expect cheapest_points(chain([(0, 9), (1, 4), (1, 4), (1, 2)]), 0, 9) == [1, 3]
}

test "a locked boundary is passed over, however cheap" {
  var blocks = chain([(0, 3), (0, 3), (2, 3)])
  expect cheapest_points(blocks, 0, 6) == [1]
  blocks[1].boundary = :locked
  expect cheapest_points(blocks, 0, 6) == [2]
}

fn with_kept(take blocks: List<Block>, kept: [Size]) -> List<Block> {
  for at in kept { blocks[at].boundary = :kept }
  blocks
}

test "kept boundaries are points, even if the task fits whole" {
  blocks = chain([(0, 3), (9, 3), (0, 3), (2, 3)])
  expect cheapest_points(with_kept(blocks, [1]), 0, 99) == [1]
  expect cheapest_points(with_kept(blocks, [1, 2, 3]), 0, 99) == [1, 2, 3]
}

test "the other points are chosen around a kept one" {
  blocks = chain([(0, 4), (1, 4), (3, 4), (1, 4)])
  expect cheapest_points(blocks, 0, 11) == [1, 3]
  expect cheapest_points(with_kept(blocks, [2]), 0, 11) == [2]
  expect cheapest_points(with_kept(blocks, [2]), 0, 10) == [2, 3]
  expect cheapest_points(with_kept(blocks, [2]), 0, 7) == [1, 2, 3]
}

test "a block can't escape a kept boundary's reload by joining the blocks before it" {
  blocks = chain([(0, 1), (6, 2), (9, 1)])
  expect cheapest_points(blocks, 0, 7) == []
  expect cheapest_points(with_kept(blocks, [1]), 0, each(7, 8)) is none
  expect find_misfits(with_kept(blocks, [1]), 0, 8) == [Misfit { block: 2, start: 1, length: 9 }]
  expect find_misfits(with_kept(blocks, [1]), 0, 7)
    == [Misfit { block: 1, start: 1, length: 8 }, Misfit { block: 2, start: 1, length: 9 }]
}

test "times near the largest number don't overflow" {
  third = Int.max_value() / 3
  blocks = chain([(0, third), (third, third)])
  expect cheapest_points(blocks, 0, Int.max_value()) == []
  expect cheapest_points(blocks, 0, 2 * third - 1) is none
}

test "no subset of the boundaries does better" (
  first: SmallBlock,
  rest: List<SmallBlock>,
  switch: SmallSwitch,
  limit: SmallLimit,
  may_keep: Bool,
) {
  blocks = small_chain(first, rest, 9, may_keep)
  expect_score(blocks, switch, limit, best_score_of_all_subsets(blocks, switch, limit))
}

test "long chains match the plain dynamic program" {
  var rng = random.new(each(0..40))
  var blocks = chain([(0, 1)])
  may_keep = each(false, true)
  reload_count = each(1, 2, 30)  // With few different reloads, many choices tie.
  for _ in 0..200 {
    boundary = random_boundary(edit rng, may_keep)
    blocks.push(Block {
      name: "b",
      time: 1 + rng.below(9),
      reload: rng.below(reload_count),
      boundary,
    })
  }

  switch = each(0, 2, 11)
  limit = 30 + switch + rng.below(150)
  expect_score(blocks, switch, limit, best_score_of_all_stretches(blocks, switch, limit))
}
