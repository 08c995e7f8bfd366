// Finds the blocks of a task that are too long for a limit, wherever its points are.
import ./stretch { fits, is_allowed, is_stretch, length_of, may_start, most_time, stretch_start }
import ./task_set { Block, Ticks }

// A block that no stretch within the limit can hold. The shortest stretch that finishes it begins
// at the block `start`, and takes `length` with its overhead.
pub data Misfit { block: Size, start: Size, length: Ticks }

// Lists the blocks that are too long to fit. There are some exactly when no points will do.
pub fn find_misfits(blocks: [Block], switch: Ticks, limit: Ticks) -> List<Misfit> {
  proved require most_time(blocks, switch) <= Int.max_value()
  claim never panics

  // No block that could fit is blamed, and none that can't is left out, whether that's for its own
  // time, its overhead, a lock or a kept boundary.
  claim are_misfits(blocks, switch, limit, result)

  // If it names no block, there are points that will do.
  claim if result.is_empty() and blocks.size > 0 {
    any points: List<Size> { is_allowed(blocks, switch, limit, points) }
  }

  var found = List<Misfit>(), start: Size = 0, length: Ticks = 0
  spec var points: [Size] = []  // Every start so far. They're allowed if no block is named.
  for at, block in blocks {
    // `start` and `length` give the shortest stretch that finishes the block before this one.
    invariant if at == 0 {
      start == 0 and points.size == 0
    } else {
      is_shortest(blocks, switch, start, at, length)
    }

    // Each block so far that's too long has been named.
    invariant every done in 0..at {
      if is_too_long(blocks, switch, limit, done) { found.any(misfit => misfit.block == done) }
    }

    invariant length <= most_time(blocks[..at], switch) and found.size <= at
    invariant points.size <= at and start == stretch_start(points, points.size)
    invariant if found.is_empty() and at > 0 { fits(blocks, switch, limit, start, at) }
    invariant if found.is_empty() {
      every i in 0..points.size {
        fits(blocks, switch, limit, stretch_start(points, i), points[i])
      }
    }

    overhead = switch + block.reload
    if at == 0 or block.boundary is :kept or (block.boundary is :free and overhead <= length) {
      spec points = if at == 0 { points } else { points + [at] }
      start = at
      length = overhead
    }

    length += block.time
    prove is_shortest(blocks, switch, start, at + 1, length)
    if length > limit { found.push(Misfit { block: at, start, length }) }
  }

  found
}

// Whether these are just the blocks that are too long, in order, each with its shortest stretch.
pub spec fn are_misfits(blocks: [Block], switch: Ticks, limit: Int, found: [Misfit]) -> Bool {
  (every misfit in found {
    is_too_long(blocks, switch, limit, misfit.block)
      and is_shortest(blocks, switch, misfit.start, misfit.block + 1, misfit.length)
      and misfit.length > limit
  })
    and (every at in 0..blocks.size {
      if is_too_long(blocks, switch, limit, at) { found.any(misfit => misfit.block == at) }
    })
    and (every i in 1..found.size { found[i - 1].block < found[i].block })
}

// Whether no stretch within the limit can hold this block, wherever it starts and ends.
pub spec fn is_too_long(blocks: [Block], switch: Ticks, limit: Int, block: Int) -> Bool {
  every start in 0..=block {
    every end in block + 1..=blocks.size { not fits(blocks, switch, limit, start, end) }
  }
}

// Of the stretches that end at `end`, the one from `start` is the shortest, and takes `length`.
pub spec fn is_shortest(blocks: [Block], switch: Ticks, start: Int, end: Int, length: Int) -> Bool {
  is_stretch(blocks, start, end)
    and length == length_of(blocks, switch, start, end)
    and every other in 0..end {
      if is_stretch(blocks, other, end) { length <= length_of(blocks, switch, other, end) }
    }
}

// Whether a stretch within the limit holds this block, and ends where the task may be interrupted.
pub spec fn has_room(blocks: [Block], switch: Ticks, limit: Int, block: Int) -> Bool {
  any start in 0..=block {
    any end in block + 1..=blocks.size {
      fits(blocks, switch, limit, start, end) and (end == blocks.size or may_start(blocks, end))
    }
  }
}

// A block may also lack room because later ones are locked to it. It's the later one that's named,
// but the stretch that's quoted covers both, so no block that lacks room goes unmentioned.
pub proof fn misfits_cover(
  blocks: [Block],
  switch: Ticks,
  limit: Int,
  found: [Misfit],
  block: Int,
) {
  require are_misfits(blocks, switch, limit, found), 0 <= block < blocks.size
  require not has_room(blocks, switch, limit, block)
  decreases blocks.size - block
  claim any misfit in found { misfit.start <= block <= misfit.block }

  if block + 1 < blocks.size and blocks[block + 1].boundary is :locked {
    misfits_cover(blocks, switch, limit, found, block + 1)
  }
}
