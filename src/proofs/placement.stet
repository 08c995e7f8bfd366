// Why the dynamic program is right. Throughout, `best[k]` is the best score of running the task
// from boundary k to its end, or none if that can't be done or hasn't been worked out yet.
part of placement

// How good a route is. Less is better, and each field only breaks a tie in those before it.
spec data Score { cost: Int, stretch_count: Int, longest: Int }

spec fn is_no_worse(score: Score, other: Score) -> Bool {
  (score.cost, score.stretch_count, score.longest)
    <= (other.cost, other.stretch_count, other.longest)
}

spec fn score_of(route: Route) -> Score {
  Score { cost: route.cost, stretch_count: route.stretch_count, longest: route.longest }
}

// The score of going from `start` through these points, if the longest stretch takes `longest`.
spec fn score_through(
  blocks: [Block],
  switch: Ticks,
  start: Int,
  points: [Size],
  longest: Int,
) -> Score {
  cost = overhead_at(blocks, switch, start) + total_overhead(blocks, switch, points)
  Score { cost, stretch_count: points.size + 1, longest }
}

// The score of going from `start` to `end` in one stretch, and on by a route that scores `rest`.
spec fn score_via(blocks: [Block], switch: Ticks, start: Int, end: Int, rest: Score) -> Score {
  Score {
    cost: overhead_at(blocks, switch, start) + rest.cost,
    stretch_count: rest.stretch_count + 1,
    longest: max(length_of(blocks, switch, start, end), rest.longest),
  }
}

spec fn work_from(blocks: [Block], start: Int) -> Int {
  if 0 <= start <= blocks.size { blocks[start..].sum(block => block.time) } else { 0 }
}

// Each route has at least as much work left as those before it, and is no better.
spec fn are_ranked(routes: [Route]) -> Bool {
  every j in 0..routes.size {
    every i in 0..j {
      routes[i].work_left <= routes[j].work_left
        and is_no_worse(score_of(routes[i]), score_of(routes[j]))
    }
  }
}

// The route's score, if the stretch that leads to it counts toward its longest.
spec fn score_as_ending(route: Route, length_to_end: Int) -> Score {
  Score { ..score_of(route), longest: max(route.longest, length_to_end - route.work_left) }
}

spec fn is_best_ending(routes: [Route], length_to_end: Int, found: Route?) -> Bool {
  ending = found else return routes.size == 0
  routes.has(ending) and every route in routes {
    is_no_worse(score_as_ending(ending, length_to_end), score_as_ending(route, length_to_end))
  }
}

// The routes get nearer and worse toward the top. Each is the best of all the routes that are
// nearer than the one below it, and the top one is the nearest that there is. Only those count that
// start no later than the first kept boundary from `from` on.
spec fn is_stack(blocks: [Block], best: [Score?], routes: [Route], from: Int) -> Bool {
  best.size == blocks.size + 1
    and are_ranked(routes)
    and (every route in routes {
      from <= route.start <= blocks.size
        and passes_no_kept(blocks, from - 1, route.start)
        and route.work_left == work_from(blocks, route.start)
        and best[route.start] == score_of(route)
    })
    and (every j in 0..routes.size {
      every i in 0..j { routes[i].start > routes[j].start }
    })
    and (every i in 0..routes.size {
      every k in 0..best.size {
        if best[k] is some(score)
            and passes_no_kept(blocks, from - 1, k)
            and (i == 0 or k < routes[i - 1].start) {
          is_no_worse(score_of(routes[i]), score)
        }
      }
    })
    and (every k in 0..best.size {
      if best[k] is not none and passes_no_kept(blocks, from - 1, k) {
        routes.size > 0 and routes[routes.size - 1].start <= k
      }
    })
    and (every k in 0..min(from, best.size) { best[k] is none })
}

// Whether `route` is now on top, and has replaced just those that are no better than it.
spec fn is_push(before: [Route], after: [Route], route: Route) -> Bool {
  top = after.size - 1
  0 <= top <= before.size
    and after[top] == route
    and (every i in 0..top { after[i] == before[i] })
    and (top == 0 or is_no_worse(score_of(before[top - 1]), score_of(route)))
    and (top == before.size or is_no_worse(score_of(route), score_of(before[top])))
}

// The score of going from `start` to `end` in one stretch and then on in the best way, or none if
// the stretch doesn't fit or there's no way on.
spec fn best_via(
  blocks: [Block],
  switch: Ticks,
  limit: Int,
  best: [Score?],
  start: Int,
  end: Int,
) -> Score? {
  if not fits(blocks, switch, limit, start, end) or end >= best.size { return none }
  rest = best[end] else return none
  score_via(blocks, switch, start, end, rest)
}

// Whether no stop that one stretch can reach from `start` beats this score. None beats nothing.
spec fn is_unbeaten(
  blocks: [Block],
  switch: Ticks,
  limit: Int,
  best: [Score?],
  start: Int,
  found: Score?,
) -> Bool {
  every end in start + 1..best.size {
    if best_via(blocks, switch, limit, best, start, end) is some(other) {
      found is some(score) and is_no_worse(score, other)
    }
  }
}

// Bellman's equation, at each boundary from `from` on: `next_stop` achieves `best`, and no other
// stop beats it.
spec fn is_solved_from(
  blocks: [Block],
  switch: Ticks,
  limit: Int,
  best: [Score?],
  next_stop: [Size],
  from: Int,
) -> Bool {
  0 <= from
    and next_stop.size == blocks.size
    and best.size == blocks.size + 1
    and every start in from..blocks.size {
      (best[start] is none
          or best[start] == best_via(blocks, switch, limit, best, start, next_stop[start]))
        and is_unbeaten(blocks, switch, limit, best, start, best[start])
    }
}

// The score at the task's end, where nothing is left to run.
spec fn score_at_end(short_enough: Int) -> Score {
  Score { cost: 0, stretch_count: 0, longest: short_enough }
}

spec fn is_path(next_stop: [Size], points: [Size]) -> Bool {
  next_stop.size > 0
    and (every point in points { point < next_stop.size })
    and (every at in 0..points.size { points[at] == next_stop[stretch_start(points, at)] })
    and next_stop[stretch_start(points, points.size)] >= next_stop.size
}

// The route that the binary searches find is the best of all that one stretch can reach.
proof fn best_in_reach(
  blocks: [Block],
  switch: Ticks,
  limit: Int,
  best: [Score?],
  routes: [Route],
  start: Int,
  length_to_end: Int,
  at: Int,
  found: Route?,
) {
  require may_start(blocks, start), length_to_end == length_of(blocks, switch, start, blocks.size)
  require is_stack(blocks, best, routes, start + 1), 0 <= at <= routes.size
  require at == 0 or length_to_end - routes[at - 1].work_left > limit
  require at == routes.size or length_to_end - routes[at].work_left <= limit
  require is_best_ending(routes[at..], length_to_end, found)
  claim if found is some(rest) {
    score = score_via(blocks, switch, start, rest.start, score_of(rest))
    routes.has(rest)
      and best_via(blocks, switch, limit, best, start, rest.start) == score
      and is_unbeaten(blocks, switch, limit, best, start, score)
  } else {
    is_unbeaten(blocks, switch, limit, best, start, none)
  }

  // The searches work out a stretch's length from the work that's left after it.
  prove every end in start + 1..best.size {
    length_of(blocks, switch, start, end) == length_to_end - work_from(blocks, end)
  }

  // Each stop in reach is on the stack, or a nearer route that's no worse is.
  prove every end in start + 1..best.size {
    if fits(blocks, switch, limit, start, end) and best[end] is some(score) {
      any route in routes[at..] { route.start <= end and is_no_worse(score_of(route), score) }
    }
  } by {
    nearer_is_stacked(blocks, best, routes, start + 1, end, at)
  }
}

// Up the stack from `at`, some route starts no later than `end`, and is no worse than the best
// there.
proof fn nearer_is_stacked(
  blocks: [Block],
  best: [Score?],
  routes: [Route],
  from: Int,
  end: Int,
  at: Int,
) {
  require is_stack(blocks, best, routes, from), 0 <= at <= routes.size
  require 0 <= end < best.size, passes_no_kept(blocks, from - 1, end)
  require at == 0 or end < routes[at - 1].start
  decreases routes.size - at
  claim if best[end] is some(score) {
    any route in routes[at..] { route.start <= end and is_no_worse(score_of(route), score) }
  }

  if at < routes.size and end < routes[at].start {
    nearer_is_stacked(blocks, best, routes, from, end, at + 1)
  }
}

proof fn push_keeps_stack(
  blocks: [Block],
  best: [Score?],
  before: [Route],
  after: [Route],
  route: Route,
) {
  require route.start < blocks.size, best.size == blocks.size + 1
  require if blocks[route.start].boundary is :kept {
    before.size == 0 and every k in 0..=route.start { best[k] is none }
  } else {
    is_stack(blocks, best, before, route.start + 1)
  }

  require route.work_left == work_from(blocks, route.start), is_push(before, after, route)
  claim is_stack(blocks, best.with_item_at(route.start, score_of(route)), after, route.start)
}

proof fn solve_one(
  blocks: [Block],
  switch: Ticks,
  limit: Int,
  best: [Score?],
  next_stop: [Size],
  start: Int,
  next: Size,
  score: Score,
) {
  require 0 <= start < blocks.size,
    is_solved_from(blocks, switch, limit, best, next_stop, start + 1)
  require best_via(blocks, switch, limit, best, start, next) == score
  require is_unbeaten(blocks, switch, limit, best, start, score)
  claim is_solved_from(
    blocks,
    switch,
    limit,
    best.with_item_at(start, score),
    next_stop.with_item_at(start, next),
    start,
  )
}

// No points that keep to a limit, however tight, beat `best`, from their stretch `at` onward.
proof fn costs_at_least_best(
  blocks: [Block],
  switch: Ticks,
  limit: Int,
  best: [Score?],
  next_stop: [Size],
  points: [Size],
  tighter: Int,
  at: Int,
) {
  require is_solved_from(blocks, switch, limit, best, next_stop, 0)
  require best[blocks.size] is some(last) and is_no_worse(last, score_at_end(tighter))
  require tighter <= limit, is_allowed(blocks, switch, tighter, points), 0 <= at <= points.size
  decreases points.size - at
  claim best[stretch_start(points, at)] is some(score)
    and is_no_worse(
      score,
      score_through(blocks, switch, stretch_start(points, at), points[at..], tighter),
    )

  if at < points.size {
    costs_at_least_best(blocks, switch, limit, best, next_stop, points, tighter, at + 1)
  }
}

// As far as stretch `at`, the path's stretches fit in the best score's longest, and the path is on
// course to get exactly that score.
proof fn path_costs_best(
  blocks: [Block],
  switch: Ticks,
  limit: Int,
  best: [Score?],
  next_stop: [Size],
  points: [Size],
  whole: Score,
  at: Int,
) {
  require is_solved_from(blocks, switch, limit, best, next_stop, 0), is_path(next_stop, points)
  require 0 <= at <= points.size, best[0] == whole
  decreases at
  claim every i in 0..=at {
    fits(blocks, switch, whole.longest, stretch_start(points, i), stretch_end(blocks, points, i))
  }

  claim best[stretch_end(blocks, points, at)] is some(rest)
    and rest.longest <= whole.longest
    and whole.stretch_count == at + 1 + rest.stretch_count
    and whole.cost
      == overhead_at(blocks, switch, 0) + total_overhead(blocks, switch, points[..at]) + rest.cost

  if at > 0 {
    path_costs_best(blocks, switch, limit, best, next_stop, points, whole, at - 1)
  }
}
