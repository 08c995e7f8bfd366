// What follows from the points being in order.
part of stretch

// The stretches as far as stretch `at` take their blocks' time, and the overhead of each.
pub proof fn stretches_add_up(
  blocks: [Block],
  switch: Ticks,
  points: [Size],
  pieces: [Stretch],
  at: Int,
) {
  require is_cut(blocks, switch, points, pieces), 0 <= at <= points.size
  decreases at
  claim pieces[..at + 1].sum(piece => piece.length)
    == overhead_at(blocks, switch, 0)
      + blocks[..pieces[at].end].sum(block => block.time)
      + total_overhead(blocks, switch, points[..at])

  if at > 0 { stretches_add_up(blocks, switch, points, pieces, at - 1) }
}

// Points in order are all different, so the overheads as far as stretch `at` are no more than those
// of all the blocks so far.
pub proof fn overheads_are_bounded(blocks: [Block], switch: Ticks, points: [Size], at: Int) {
  require are_in_order(blocks, points), 0 <= at <= points.size
  decreases at
  claim at < stretch_end(blocks, points, at) <= blocks.size
  claim switch + total_overhead(blocks, switch, points[..at])
    <= blocks[..stretch_end(blocks, points, at)].sum(block => switch + block.reload)

  if at > 0 { overheads_are_bounded(blocks, switch, points, at - 1) }
}

// Points in order include the kept boundaries exactly when no stretch runs past one.
pub proof fn kept_are_points(blocks: [Block], points: [Size]) {
  require are_in_order(blocks, points)
  claim includes_kept(blocks, points) == every at in 0..=points.size {
    passes_no_kept(blocks, stretch_start(points, at), stretch_end(blocks, points, at))
  }
}
