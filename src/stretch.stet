// Points cut a task into stretches. A point is the index of the block that follows it.
//
// Every stretch begins with its overhead: a switch, and then the reload at its first boundary.
part proofs/stretch

import ./task_set { Block, Ticks }

// The blocks `start..end`, which run without a break. `length` includes the overhead at `start`.
pub data Stretch { start: Size, end: Size, length: Ticks }

// Cuts the blocks at the points.
pub fn cut_at(blocks: [Block], switch: Ticks, points: [Size]) -> List<Stretch> {
  proved require are_in_order(blocks, points)
  proved require most_time(blocks, switch) <= Int.max_value()
  claim is_cut(blocks, switch, points, result)
  claim never panics

  List.filled_by(points.size + 1, at => {
    start = if at == 0 { 0 } else { points[at - 1] }
    end = if at == points.size { blocks.size } else { points[at] }
    Stretch {
      start,
      end,
      length: switch + blocks[start].reload + blocks[start..end].sum(block => block.time),
    }
  })
}

// Whether these are the stretches between the points, with their true lengths.
pub spec fn is_cut(blocks: [Block], switch: Ticks, points: [Size], pieces: [Stretch]) -> Bool {
  pieces.size == points.size + 1 and every at, piece in pieces {
    piece.start == stretch_start(points, at)
      and piece.end == stretch_end(blocks, points, at)
      and piece.start < blocks.size
      and piece.start <= piece.end <= blocks.size
      and piece.length == length_of(blocks, switch, piece.start, piece.end)
  }
}

// Whether a stretch may start at this block: it's the first, or its boundary isn't locked.
pub spec fn may_start(blocks: [Block], at: Int) -> Bool {
  0 <= at < blocks.size and (at == 0 or blocks[at].boundary is not :locked)
}

// Whether none of the boundaries between the blocks `start..end` is kept.
pub spec fn passes_no_kept(blocks: [Block], start: Int, end: Int) -> Bool {
  every at, block in blocks {
    if start < at < end { block.boundary is not :kept }
  }
}

// Whether the blocks `start..end` may run as one stretch, however long that would be.
pub spec fn is_stretch(blocks: [Block], start: Int, end: Int) -> Bool {
  may_start(blocks, start) and start < end <= blocks.size and passes_no_kept(blocks, start, end)
}

// The time that the blocks `start..end` take as one stretch, with its overhead.
pub spec fn length_of(blocks: [Block], switch: Ticks, start: Int, end: Int) -> Int {
  work = if 0 <= start <= end <= blocks.size {
    blocks[start..end].sum(block => block.time)
  } else {
    0
  }

  overhead_at(blocks, switch, start) + work
}

pub spec fn fits(blocks: [Block], switch: Ticks, limit: Int, start: Int, end: Int) -> Bool {
  is_stretch(blocks, start, end) and length_of(blocks, switch, start, end) <= limit
}

pub spec fn stretch_start(points: [Size], at: Int) -> Int {
  if 0 < at <= points.size { points[at - 1] } else { 0 }
}

pub spec fn stretch_end(blocks: [Block], points: [Size], at: Int) -> Int {
  if 0 <= at < points.size { points[at] } else { blocks.size }
}

// Whether the points cut the whole task into stretches that fit.
pub spec fn is_allowed(blocks: [Block], switch: Ticks, limit: Int, points: [Size]) -> Bool {
  every at in 0..=points.size {
    fits(blocks, switch, limit, stretch_start(points, at), stretch_end(blocks, points, at))
  }
}

// Whether the points cut the whole task into stretches, whatever the boundaries and lengths are.
pub spec fn are_in_order(blocks: [Block], points: [Size]) -> Bool {
  every at in 0..=points.size {
    stretch_start(points, at) < stretch_end(blocks, points, at) <= blocks.size
  }
}

// Whether each kept boundary is one of the points.
pub spec fn includes_kept(blocks: [Block], points: [Size]) -> Bool {
  every at in 1..blocks.size {
    if blocks[at].boundary is :kept {
      any point in points { point == at }
    }
  }
}

pub spec fn overhead_at(blocks: [Block], switch: Ticks, point: Int) -> Int {
  if 0 <= point < blocks.size { switch + blocks[point].reload } else { 0 }
}

pub spec fn total_overhead(blocks: [Block], switch: Ticks, points: [Size]) -> Int {
  points.sum(point => overhead_at(blocks, switch, point))
}

// A job's time if it were interrupted at every boundary. Nothing that's added up here is more.
pub spec fn most_time(blocks: [Block], switch: Ticks) -> Int {
  blocks.sum(block => block.time + block.reload + switch)
}
