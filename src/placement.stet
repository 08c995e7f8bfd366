// Chooses one task's preemption points.
part proofs/placement

import ./stretch {
  fits, is_allowed, length_of, may_start, most_time, overhead_at, passes_no_kept, stretch_end,
  stretch_start, total_overhead,
}
import ./task_set { Block, Ticks }

// Whether the points keep to every tighter limit that others could, at the same cost and in the
// same number. That is, no such others have a shorter longest stretch.
pub spec fn is_tightest(blocks: [Block], switch: Ticks, limit: Int, points: [Size]) -> Bool {
  every other: List<Size> {
    every tighter in 0..=limit {
      if is_allowed(blocks, switch, tighter, other)
          and other.size == points.size
          and total_overhead(blocks, switch, other) == total_overhead(blocks, switch, points) {
        is_allowed(blocks, switch, tighter, points)
      }
    }
  }
}

// The best way to run a task from one boundary to its end.
type Route {
  start: Size,
  work_left: Ticks,  // The time of the blocks from `start` on.
  cost: Ticks,       // The overheads at `start` and at each later point.
  stretch_count: Size,
  longest: Ticks,
}

// Some points, and a length that none of their stretches exceeds.
type Choice { points: List<Size>, longest: Ticks }

// Returns the cheapest points that include the kept boundaries and keep every stretch within the
// limit, or none if no points do. Among equally cheap choices, it takes one with the fewest points,
// then one with the shortest longest stretch, and then the one whose points come latest.
pub fn cheapest_points(blocks: [Block], switch: Ticks, limit: Ticks) -> List<Size>? {
  require blocks.size > 0
  proved require most_time(blocks, switch) <= Int.max_value()
  claim never panics
  claim terminates

  // No stretch exceeds the limit, no locked boundary is chosen, and no kept one is passed over.
  claim if result is some(points) { is_allowed(blocks, switch, limit, points) }

  // If any points would do, it finds some that cost no more.
  claim every other: List<Size> {
    if is_allowed(blocks, switch, limit, other) {
      result is some(points)
        and total_overhead(blocks, switch, points) <= total_overhead(blocks, switch, other)
    }
  }

  // Any others that cost the same are at least as many.
  claim every other: List<Size> {
    if is_allowed(blocks, switch, limit, other) and result is some(points) {
      total_overhead(blocks, switch, points) < total_overhead(blocks, switch, other)
        or points.size <= other.size
    }
  }

  // A tie uses up no more of the more urgent tasks' margin than it has to.
  claim if result is some(points) { is_tightest(blocks, switch, limit, points) }

  // The first search also evens out stretches that aren't the longest, which helps nobody. The
  // second counts them all as equally long, so a point only moves earlier for the sake of the
  // longest.
  longest = try search(blocks, switch, limit, short_enough: 0)?.longest
  search(blocks, switch, longest, short_enough: longest)?.points
}

// Finds the best points by cost, then number, then longest stretch. No stretch counts as shorter
// than `short_enough`.
//
// This works back from the task's end, in O(n log n). The best route from a boundary continues with
// a route that one stretch can reach. A route is no use once a nearer one is better, so the useful
// ones form a stack, with the farthest and best at the bottom, and a binary search finds the first
// that's in reach. No stretch runs past a kept boundary, so the stack starts afresh there.
fn search(blocks: [Block], switch: Ticks, limit: Ticks, short_enough: Ticks) -> Choice? {
  proved require blocks.size > 0 and short_enough <= limit
  proved require most_time(blocks, switch) <= Int.max_value()
  claim never panics
  claim terminates
  claim if result is some(choice) {
    short_enough <= choice.longest <= limit
      and is_allowed(blocks, switch, choice.longest, choice.points)
  }

  claim every other: List<Size> {
    every tighter in short_enough..=limit {
      if is_allowed(blocks, switch, tighter, other) {
        result is some(choice)
          and is_no_worse(
            score_through(blocks, switch, 0, choice.points, choice.longest),
            score_through(blocks, switch, 0, other, tighter),
          )
      }
    }
  }

  var routes: List<Route> = [
    Route { start: blocks.size, work_left: 0, cost: 0, stretch_count: 0, longest: short_enough },
  ]
  var next_stop = List.filled(blocks.size, Size(blocks.size))
  var work_left: Ticks = 0

  // For the proof, each boundary's best score, or none if it has no route yet.
  spec var best: [Score?] = range_list(0, blocks.size + 1)
    .map(at => if at == blocks.size { score_at_end(short_enough) } else { none })
  for start, block in reverse blocks {
    invariant work_left == work_from(blocks, start)
    invariant best.size == blocks.size + 1 and best[blocks.size] == score_at_end(short_enough)
    invariant next_stop.size == blocks.size
    invariant is_stack(blocks, best, routes, start)
    invariant is_solved_from(blocks, switch, limit, best, next_stop, start)
    invariant every route in routes {
      route.cost <= most_time(blocks[start..], switch)
        and route.stretch_count <= blocks.size - start
        and short_enough <= route.longest <= limit
    }

    invariant every stop, next in next_stop { stop < next }

    overhead = switch + block.reload
    prove work_left + block.time + overhead
      <= most_time(blocks[start..], switch)
      <= most_time(blocks, switch)
    work_left += block.time
    prove work_left == work_from(blocks, start)
    if block.boundary is :locked and start > 0 { continue }

    length_to_end = overhead + work_left
    at = routes.partition_point(route => length_to_end - route.work_left > limit)
    in_reach = best_ending(routes[at..], length_to_end)
    proof best_in_reach(blocks, switch, limit, best, routes, start, length_to_end, at, in_reach)
    if block.boundary is :kept { routes.clear() }
    rest = in_reach else continue

    route = Route {
      start,
      work_left,
      cost: rest.cost + overhead,
      stretch_count: rest.stretch_count + 1,
      longest: rest.longest_after(length_to_end),
    }

    proof solve_one(blocks, switch, limit, best, next_stop, start, rest.start, score_of(route))
    next_stop[start] = rest.start
    spec before = routes
    push_route(edit routes, route)
    proof push_keeps_stack(blocks, best, before, routes, route)
    spec best = best.with_item_at(start, score_of(route))
  }

  prove every other: List<Size> {
    every tighter in short_enough..=limit {
      if is_allowed(blocks, switch, tighter, other) {
        best[0] is some(score)
          and is_no_worse(score, score_through(blocks, switch, 0, other, tighter))
      }
    }
  } by {
    costs_at_least_best(blocks, switch, limit, best, next_stop, other, tighter, 0)
  }

  whole = try routes.last()
  if whole.start != 0 { return none }
  points = follow(next_stop)
  proof path_costs_best(
    blocks,
    switch,
    limit,
    best,
    next_stop,
    points,
    score_of(whole),
    points.size,
  )
  Choice { points, longest: whole.longest }
}

// Picks the best of these routes for a stretch to end at. The stretch would take `length_to_end` if
// it ran on to the task's end.
//
// Those that tie with the first come next to it on the stack. The nearer one is, the shorter the
// stretch to it, but the longer its own longest, so the best is on either side of where those
// cross.
fn best_ending(routes: [Route], length_to_end: Ticks) -> Route? {
  proved require are_ranked(routes)
  claim is_best_ending(routes, length_to_end, result)

  first = try routes.first()
  if first.longest >= length_to_end - first.work_left { return first }
  at = routes.partition_point(
    route => route.ties_with(first) and route.longest < length_to_end - route.work_left
  )
  farther = routes[at - 1]
  nearer = routes.get(at) else return farther
  is_shorter = nearer.longest_after(length_to_end) < farther.longest_after(length_to_end)
  if nearer.ties_with(first) and is_shorter { nearer } else { farther }
}

// The longest of the route's stretches and the one that leads to it.
fn Route.longest_after(self, length_to_end: Ticks) -> Ticks {
  max(@longest, length_to_end - @work_left)
}

fn Route.ties_with(self, other: Route) -> Bool {
  @cost == other.cost and @stretch_count == other.stretch_count
}

// Pushes a route that's nearer than all the rest, and drops those that it makes useless.
fn push_route(edit routes: List<Route>, route: Route) {
  claim is_push(old routes, routes, route)

  while routes.last() is some(farther) and route.is_better_than(farther) { _ = routes.pop() }

  routes.push(route)
}

fn Route.is_better_than(self, other: Route) -> Bool {
  (@cost, @stretch_count, @longest) < (other.cost, other.stretch_count, other.longest)
}

// Lists the stops on the way from the task's start to its end.
fn follow(next_stop: [Size]) -> List<Size> {
  proved require next_stop.size > 0 and every stop, next in next_stop { stop < next }
  claim is_path(next_stop, result)

  var points = List<Size>(), at = next_stop[0]
  while at < next_stop.size {
    decreases next_stop.size - at

    points.push(at)
    at = next_stop[at]
  }

  points
}
