// Why the dynamic program is right. Throughout, `best[k]` is the least score of running the task
// from boundary k to its end, or -1 if that can't be done or hasn't been worked out yet.
part of placement

// A score puts cost first and the number of stretches second, as no count can reach 2^57.
spec fn score(cost: Int, stretch_count: Int) -> Int { cost * (1 << 57) + stretch_count }

spec fn score_of(route: Route) -> Int { score(route.cost, route.stretch_count) }

spec fn stretch_score(blocks: [Block], switch: Ticks, start: Int) -> Int {
  score(overhead_at(blocks, switch, start), 1)
}

spec fn total_score(blocks: [Block], switch: Ticks, points: [Size]) -> Int {
  score(total_overhead(blocks, switch, points), points.size)
}

spec fn work_from(blocks: [Block], start: Int) -> Int {
  if 0 <= start <= blocks.size { blocks[start..].sum(block => block.time) } else { 0 }
}

// The routes get nearer and dearer toward the top. Each is the cheapest of all the routes that are
// nearer than the one below it, and the top one is the nearest that there is. Only those count that
// start no later than the first kept boundary from `from` on.
spec fn is_stack(blocks: [Block], best: [Int], routes: [Route], from: Int) -> Bool {
  best.size == blocks.size + 1
    and (every route in routes {
      from <= route.start <= blocks.size
        and is_unbroken(blocks, from - 1, route.start)
        and route.work_left == work_from(blocks, route.start)
        and score_of(route) == best[route.start]
    })
    and (every j in 0..routes.size {
      every i in 0..j {
        routes[i].start > routes[j].start and score_of(routes[i]) <= score_of(routes[j])
      }
    })
    and (every i in 0..routes.size {
      every k in 0..best.size {
        if best[k] >= 0
            and is_unbroken(blocks, from - 1, k)
            and (i == 0 or k < routes[i - 1].start) {
          score_of(routes[i]) <= best[k]
        }
      }
    })
    and (every k in 0..best.size {
      if best[k] >= 0 and is_unbroken(blocks, from - 1, k) {
        routes.size > 0 and routes[routes.size - 1].start <= k
      }
    })
    and (every k in 0..min(from, best.size) { best[k] < 0 })
}

spec fn is_push(before: [Route], after: [Route], route: Route) -> Bool {
  kept = after.size - 1
  0 <= kept <= before.size
    and after[kept] == route
    and (every i in 0..kept { after[i] == before[i] })
    and (kept == 0 or score_of(before[kept - 1]) <= score_of(route))
    and (kept == before.size or score_of(route) <= score_of(before[kept]))
}

// Bellman's equation at one boundary: `next_stop` achieves `best`, and no other stop beats it.
spec fn is_solved(
  blocks: [Block],
  switch: Ticks,
  limit: Int,
  best: [Int],
  next: Int,
  start: Int,
) -> Bool {
  best.size == blocks.size + 1
    and 0 <= start < blocks.size
    and (best[start] < 0
      or (fits(blocks, switch, limit, start, next)
        and best[next] >= 0
        and best[start] == stretch_score(blocks, switch, start) + best[next]))
    and (every end in start + 1..best.size {
      if fits(blocks, switch, limit, start, end) and best[end] >= 0 {
        0 <= best[start] <= stretch_score(blocks, switch, start) + best[end]
      }
    })
}

spec fn is_solved_from(
  blocks: [Block],
  switch: Ticks,
  limit: Int,
  best: [Int],
  next_stop: [Size],
  from: Int,
) -> Bool {
  0 <= from
    and next_stop.size == blocks.size
    and best.size == blocks.size + 1
    and best[blocks.size] == 0
    and every start in from..blocks.size {
      is_solved(blocks, switch, limit, best, next_stop[start], start)
    }
}

spec fn is_path(next_stop: [Size], points: [Size]) -> Bool {
  next_stop.size > 0
    and (every point in points { point < next_stop.size })
    and (every at in 0..points.size { points[at] == next_stop[stretch_start(points, at)] })
    and next_stop[stretch_start(points, points.size)] >= next_stop.size
}

// The route that the binary search finds is the cheapest of all that one stretch can reach.
proof fn first_in_reach(
  blocks: [Block],
  switch: Ticks,
  limit: Int,
  best: [Int],
  routes: [Route],
  start: Int,
  at: Int,
) {
  require 0 <= start < blocks.size,
    is_stack(blocks, best, routes, start + 1),
    0 <= at <= routes.size
  require start == 0 or blocks[start].boundary is not :locked
  require at == 0
    or switch + blocks[start].reload + work_from(blocks, start) - routes[at - 1].work_left > limit
  require at == routes.size
    or switch + blocks[start].reload + work_from(blocks, start) - routes[at].work_left <= limit
  claim at == routes.size or fits(blocks, switch, limit, start, routes[at].start)
  claim every end in start + 1..best.size {
    if fits(blocks, switch, limit, start, end) and best[end] >= 0 {
      at < routes.size and score_of(routes[at]) <= best[end]
    }
  }
}

proof fn solve_one(
  blocks: [Block],
  switch: Ticks,
  limit: Int,
  best: [Int],
  next_stop: [Size],
  start: Int,
  next: Size,
) {
  require 0 <= start < blocks.size,
    is_solved_from(blocks, switch, limit, best, next_stop, start + 1)
  require fits(blocks, switch, limit, start, next), best[next] >= 0
  require every end in start + 1..best.size {
    if fits(blocks, switch, limit, start, end) and best[end] >= 0 { best[next] <= best[end] }
  }

  claim is_solved_from(
    blocks,
    switch,
    limit,
    best.with_item_at(start, best[next] + stretch_score(blocks, switch, start)),
    next_stop.with_item_at(start, next),
    start,
  )
}

// Any allowed points cost at least `best`, from their stretch `at` onward.
proof fn costs_at_least_best(
  blocks: [Block],
  switch: Ticks,
  limit: Int,
  best: [Int],
  next_stop: [Size],
  points: [Size],
  at: Int,
) {
  require is_solved_from(blocks, switch, limit, best, next_stop, 0),
    is_allowed(blocks, switch, limit, points)
  require 0 <= at <= points.size
  decreases points.size - at
  claim 0
    <= best[stretch_start(points, at)]
    <= stretch_score(blocks, switch, stretch_start(points, at))
      + total_score(blocks, switch, points[at..])

  if at < points.size {
    costs_at_least_best(blocks, switch, limit, best, next_stop, points, at + 1)
  }
}

// The path's stretches fit as far as stretch `at`, and it's on course to cost exactly `best[0]`.
proof fn path_costs_best(
  blocks: [Block],
  switch: Ticks,
  limit: Int,
  best: [Int],
  next_stop: [Size],
  points: [Size],
  at: Int,
) {
  require is_solved_from(blocks, switch, limit, best, next_stop, 0), is_path(next_stop, points)
  require 0 <= at <= points.size, best[0] >= 0
  decreases at
  claim every i in 0..=at {
    fits(blocks, switch, limit, stretch_start(points, i), stretch_end(blocks, points, i))
  }

  claim best[stretch_end(blocks, points, at)] >= 0
  claim best[0]
    == stretch_score(blocks, switch, 0)
      + total_score(blocks, switch, points[..at])
      + best[stretch_end(blocks, points, at)]

  if at > 0 {
    path_costs_best(blocks, switch, limit, best, next_stop, points, at - 1)
  }
}

// The stretches as far as stretch `at` take their blocks' time, and the overhead of each.
pub proof fn stretches_add_up(
  blocks: [Block],
  switch: Ticks,
  points: [Size],
  pieces: [Stretch],
  at: Int,
) {
  require is_cut(blocks, switch, points, pieces), 0 <= at <= points.size
  decreases at
  claim pieces[..at + 1].sum(piece => piece.length)
    == overhead_at(blocks, switch, 0)
      + blocks[..pieces[at].end].sum(block => block.time)
      + total_overhead(blocks, switch, points[..at])

  if at > 0 { stretches_add_up(blocks, switch, points, pieces, at - 1) }
}

// Points in order are all different, so the overheads as far as stretch `at` are no more than those
// of all the blocks so far.
pub proof fn overheads_are_bounded(blocks: [Block], switch: Ticks, points: [Size], at: Int) {
  require are_in_order(blocks, points), 0 <= at <= points.size
  decreases at
  claim at < stretch_end(blocks, points, at) <= blocks.size
  claim switch + total_overhead(blocks, switch, points[..at])
    <= blocks[..stretch_end(blocks, points, at)].sum(block => switch + block.reload)

  if at > 0 { overheads_are_bounded(blocks, switch, points, at - 1) }
}

// Points in order include the kept boundaries exactly when no stretch runs past one.
pub proof fn kept_are_points(blocks: [Block], points: [Size]) {
  require are_in_order(blocks, points)
  claim includes_kept(blocks, points) == every at in 0..=points.size {
    is_unbroken(blocks, stretch_start(points, at), stretch_end(blocks, points, at))
  }
}
