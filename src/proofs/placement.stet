// Why the dynamic program is right. Throughout, `best[k]` is the least score of running the task
// from boundary k to its end, or -1 if that can't be done or hasn't been worked out yet. `peak[k]`
// is the least that the longest stretch can be with that score.
part of placement

// A score puts cost first and the number of stretches second, as no count can reach 2^57.
spec fn score(cost: Int, stretch_count: Int) -> Int { cost * (1 << 57) + stretch_count }

spec fn score_of(route: Route) -> Int { score(route.cost, route.stretch_count) }

spec fn stretch_score(blocks: [Block], switch: Ticks, start: Int) -> Int {
  score(overhead_at(blocks, switch, start), 1)
}

spec fn total_score(blocks: [Block], switch: Ticks, points: [Size]) -> Int {
  score(total_overhead(blocks, switch, points), points.size)
}

// Compares two choices by their scores, and then by their longest stretches.
spec fn is_no_worse(score: Int, longest: Int, other_score: Int, other_longest: Int) -> Bool {
  score < other_score or (score == other_score and longest <= other_longest)
}

spec fn work_from(blocks: [Block], start: Int) -> Int {
  if 0 <= start <= blocks.size { blocks[start..].sum(block => block.time) } else { 0 }
}

// The longest stretch of a route that goes from `start` to `end`, and then on in the best way.
spec fn peak_via(blocks: [Block], switch: Ticks, peak: [Int], start: Int, end: Int) -> Int {
  length = overhead_at(blocks, switch, start) + work_from(blocks, start) - work_from(blocks, end)
  if 0 <= end < peak.size { max(peak[end], length) } else { length }
}

// Each route has at least as much work left as those before it, and is no better.
spec fn are_ranked(routes: [Route]) -> Bool {
  every j in 0..routes.size {
    every i in 0..j {
      routes[i].work_left <= routes[j].work_left
        and is_no_worse(
          score_of(routes[i]),
          routes[i].longest,
          score_of(routes[j]),
          routes[j].longest,
        )
    }
  }
}

spec fn is_best_ending(routes: [Route], unbroken: Int, found: Route?) -> Bool {
  ending = found else return routes.size == 0
  routes.has(ending) and every route in routes {
    is_no_worse(
      score_of(ending),
      max(ending.longest, unbroken - ending.work_left),
      score_of(route),
      max(route.longest, unbroken - route.work_left),
    )
  }
}

// The routes get nearer and worse toward the top. Each is the best of all the routes that are
// nearer than the one below it, and the top one is the nearest that there is. Only those count that
// start no later than the first kept boundary from `from` on.
spec fn is_stack(blocks: [Block], best: [Int], peak: [Int], routes: [Route], from: Int) -> Bool {
  best.size == blocks.size + 1
    and peak.size == blocks.size + 1
    and are_ranked(routes)
    and (every route in routes {
      from <= route.start <= blocks.size
        and passes_no_kept(blocks, from - 1, route.start)
        and route.work_left == work_from(blocks, route.start)
        and score_of(route) == best[route.start]
        and route.longest == peak[route.start]
    })
    and (every j in 0..routes.size {
      every i in 0..j { routes[i].start > routes[j].start }
    })
    and (every i in 0..routes.size {
      every k in 0..best.size {
        if best[k] >= 0
            and passes_no_kept(blocks, from - 1, k)
            and (i == 0 or k < routes[i - 1].start) {
          is_no_worse(score_of(routes[i]), routes[i].longest, best[k], peak[k])
        }
      }
    })
    and (every k in 0..best.size {
      if best[k] >= 0 and passes_no_kept(blocks, from - 1, k) {
        routes.size > 0 and routes[routes.size - 1].start <= k
      }
    })
    and (every k in 0..min(from, best.size) { best[k] < 0 })
}

spec fn is_push(before: [Route], after: [Route], route: Route) -> Bool {
  kept = after.size - 1
  0 <= kept <= before.size
    and after[kept] == route
    and (every i in 0..kept { after[i] == before[i] })
    and (kept == 0
      or is_no_worse(
        score_of(before[kept - 1]),
        before[kept - 1].longest,
        score_of(route),
        route.longest,
      ))
    and (kept == before.size
      or is_no_worse(score_of(route), route.longest, score_of(before[kept]), before[kept].longest))
}

// Bellman's equation at one boundary: `next_stop` achieves `best`, and no other stop beats it.
spec fn is_solved(
  blocks: [Block],
  switch: Ticks,
  limit: Int,
  best: [Int],
  peak: [Int],
  next: Int,
  start: Int,
) -> Bool {
  best.size == blocks.size + 1
    and peak.size == blocks.size + 1
    and 0 <= start < blocks.size
    and (best[start] < 0
      or (fits(blocks, switch, limit, start, next)
        and best[next] >= 0
        and peak[start] == peak_via(blocks, switch, peak, start, next)
        and best[start] == stretch_score(blocks, switch, start) + best[next]))
    and (every end in start + 1..best.size {
      if fits(blocks, switch, limit, start, end) and best[end] >= 0 {
        best[start] >= 0
          and is_no_worse(
            best[start],
            peak[start],
            stretch_score(blocks, switch, start) + best[end],
            peak_via(blocks, switch, peak, start, end),
          )
      }
    })
}

spec fn is_solved_from(
  blocks: [Block],
  switch: Ticks,
  limit: Int,
  best: [Int],
  peak: [Int],
  next_stop: [Size],
  from: Int,
) -> Bool {
  0 <= from
    and next_stop.size == blocks.size
    and best.size == blocks.size + 1
    and peak.size == blocks.size + 1
    and best[blocks.size] == 0
    and every start in from..blocks.size {
      is_solved(blocks, switch, limit, best, peak, next_stop[start], start)
    }
}

spec fn is_path(next_stop: [Size], points: [Size]) -> Bool {
  next_stop.size > 0
    and (every point in points { point < next_stop.size })
    and (every at in 0..points.size { points[at] == next_stop[stretch_start(points, at)] })
    and next_stop[stretch_start(points, points.size)] >= next_stop.size
}

// Whether no stop that one stretch can reach from `start` is better than `next`.
spec fn is_best_stop(
  blocks: [Block],
  switch: Ticks,
  limit: Int,
  best: [Int],
  peak: [Int],
  start: Int,
  next: Int,
) -> Bool {
  fits(blocks, switch, limit, start, next)
    and next < best.size
    and best[next] >= 0
    and every end in start + 1..best.size {
      if fits(blocks, switch, limit, start, end) and best[end] >= 0 {
        is_no_worse(
          best[next],
          peak_via(blocks, switch, peak, start, next),
          best[end],
          peak_via(blocks, switch, peak, start, end),
        )
      }
    }
}

// The route that the binary searches find is the best of all that one stretch can reach.
proof fn best_in_reach(
  blocks: [Block],
  switch: Ticks,
  limit: Int,
  best: [Int],
  peak: [Int],
  routes: [Route],
  start: Int,
  at: Int,
  found: Route?,
) {
  require 0 <= start < blocks.size,
    is_stack(blocks, best, peak, routes, start + 1),
    0 <= at <= routes.size
  require may_start(blocks, start)
  require at == 0
    or switch + blocks[start].reload + work_from(blocks, start) - routes[at - 1].work_left > limit
  require at == routes.size
    or switch + blocks[start].reload + work_from(blocks, start) - routes[at].work_left <= limit
  require is_best_ending(
    routes[at..],
    switch + blocks[start].reload + work_from(blocks, start),
    found,
  )
  claim if found is some(rest) {
    routes.has(rest) and is_best_stop(blocks, switch, limit, best, peak, start, rest.start)
  } else {
    every end in start + 1..best.size {
      not fits(blocks, switch, limit, start, end) or best[end] < 0
    }
  }

  // Each stop in reach is on the stack, or a nearer route that's no worse is.
  prove every end in start + 1..best.size {
    if fits(blocks, switch, limit, start, end) and best[end] >= 0 {
      any route in routes[at..] {
        route.start <= end and is_no_worse(score_of(route), route.longest, best[end], peak[end])
      }
    }
  } by {
    nearer_is_stacked(blocks, best, peak, routes, start + 1, end, at)
  }
}

// Up the stack from `at`, some route starts no later than `end`, and is no worse than the best
// there.
proof fn nearer_is_stacked(
  blocks: [Block],
  best: [Int],
  peak: [Int],
  routes: [Route],
  from: Int,
  end: Int,
  at: Int,
) {
  require is_stack(blocks, best, peak, routes, from), 0 <= at <= routes.size
  require 0 <= end < best.size, best[end] >= 0, passes_no_kept(blocks, from - 1, end)
  require at == 0 or end < routes[at - 1].start
  decreases routes.size - at
  claim any route in routes[at..] {
    route.start <= end and is_no_worse(score_of(route), route.longest, best[end], peak[end])
  }

  if at < routes.size and end < routes[at].start {
    nearer_is_stacked(blocks, best, peak, routes, from, end, at + 1)
  }
}

proof fn push_keeps_stack(
  blocks: [Block],
  best: [Int],
  peak: [Int],
  before: [Route],
  after: [Route],
  route: Route,
) {
  require route.start < blocks.size, best.size == blocks.size + 1, peak.size == best.size
  require if blocks[route.start].boundary is :kept {
    before.size == 0 and every k in 0..=route.start { best[k] < 0 }
  } else {
    is_stack(blocks, best, peak, before, route.start + 1)
  }

  require route.work_left == work_from(blocks, route.start), is_push(before, after, route)
  claim is_stack(
    blocks,
    best.with_item_at(route.start, score_of(route)),
    peak.with_item_at(route.start, route.longest),
    after,
    route.start,
  )
}

proof fn solve_one(
  blocks: [Block],
  switch: Ticks,
  limit: Int,
  best: [Int],
  peak: [Int],
  next_stop: [Size],
  start: Int,
  next: Size,
) {
  require 0 <= start < blocks.size,
    is_solved_from(blocks, switch, limit, best, peak, next_stop, start + 1)
  require is_best_stop(blocks, switch, limit, best, peak, start, next)
  claim is_solved_from(
    blocks,
    switch,
    limit,
    best.with_item_at(start, best[next] + stretch_score(blocks, switch, start)),
    peak.with_item_at(start, peak_via(blocks, switch, peak, start, next)),
    next_stop.with_item_at(start, next),
    start,
  )
}

// No points that keep to a limit, however tight, beat `best` and `peak`, from their stretch `at`
// onward.
proof fn costs_at_least_best(
  blocks: [Block],
  switch: Ticks,
  limit: Int,
  best: [Int],
  peak: [Int],
  next_stop: [Size],
  points: [Size],
  tighter: Int,
  at: Int,
) {
  require is_solved_from(blocks, switch, limit, best, peak, next_stop, 0)
  require peak[blocks.size] <= tighter <= limit, is_allowed(blocks, switch, tighter, points)
  require 0 <= at <= points.size
  decreases points.size - at
  claim best[stretch_start(points, at)] >= 0
  claim is_no_worse(
    best[stretch_start(points, at)],
    peak[stretch_start(points, at)],
    stretch_score(blocks, switch, stretch_start(points, at))
      + total_score(blocks, switch, points[at..]),
    tighter,
  )

  if at < points.size {
    costs_at_least_best(blocks, switch, limit, best, peak, next_stop, points, tighter, at + 1)
  }
}

// The path's stretches fit in `peak[0]` as far as stretch `at`, and it's on course to cost exactly
// `best[0]`.
proof fn path_costs_best(
  blocks: [Block],
  switch: Ticks,
  limit: Int,
  best: [Int],
  peak: [Int],
  next_stop: [Size],
  points: [Size],
  at: Int,
) {
  require is_solved_from(blocks, switch, limit, best, peak, next_stop, 0),
    is_path(next_stop, points)
  require 0 <= at <= points.size, best[0] >= 0
  decreases at
  claim every i in 0..=at {
    fits(blocks, switch, peak[0], stretch_start(points, i), stretch_end(blocks, points, i))
  }

  claim best[stretch_end(blocks, points, at)] >= 0
  claim peak[stretch_end(blocks, points, at)] <= peak[0]
  claim best[0]
    == stretch_score(blocks, switch, 0)
      + total_score(blocks, switch, points[..at])
      + best[stretch_end(blocks, points, at)]

  if at > 0 {
    path_costs_best(blocks, switch, limit, best, peak, next_stop, points, at - 1)
  }
}
