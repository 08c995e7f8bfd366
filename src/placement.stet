// Chooses one task's preemption points.
part proofs/placement

import ./stretch {
  fits, is_allowed, most_time, overhead_at, passes_no_kept, stretch_end, stretch_start,
  total_overhead,
}
import ./task_set { Block, Ticks }

// Whether the points keep to every tighter limit that others could, at the same cost and in the
// same number. That is, no such others have a shorter longest stretch.
pub spec fn is_tightest(blocks: [Block], switch: Ticks, limit: Int, points: [Size]) -> Bool {
  every other: List<Size> {
    every tighter in 0..=limit {
      if is_allowed(blocks, switch, tighter, other)
          and other.size == points.size
          and total_overhead(blocks, switch, other) == total_overhead(blocks, switch, points) {
        is_allowed(blocks, switch, tighter, points)
      }
    }
  }
}

// The best way to run a task from one boundary to its end.
type Route {
  start: Size,
  work_left: Ticks,  // The time of the blocks from `start` on.
  cost: Ticks,       // The overheads at `start` and at each later point.
  stretch_count: Size,
  longest: Ticks,
}

// Some points, and a length that none of their stretches exceeds.
type Choice { points: List<Size>, longest: Ticks }

// Returns the cheapest points that include the kept boundaries and keep every stretch within the
// limit, or none if no points do. Among equally cheap choices, it takes one with the fewest points,
// then one with the shortest longest stretch, and then the one whose points come latest.
pub fn cheapest_points(blocks: [Block], switch: Ticks, limit: Ticks) -> List<Size>? {
  require blocks.size > 0
  proved require most_time(blocks, switch) <= Int.max_value()
  claim never panics
  claim terminates

  // No stretch exceeds the limit, no locked boundary is chosen, and no kept one is passed over.
  claim if result is some(points) { is_allowed(blocks, switch, limit, points) }

  // If any points would do, it finds some that cost no more.
  claim every other: List<Size> {
    if is_allowed(blocks, switch, limit, other) {
      result is some(points)
        and total_overhead(blocks, switch, points) <= total_overhead(blocks, switch, other)
    }
  }

  // Any others that cost the same are at least as many.
  claim every other: List<Size> {
    if is_allowed(blocks, switch, limit, other) and result is some(points) {
      total_overhead(blocks, switch, points) < total_overhead(blocks, switch, other)
        or points.size <= other.size
    }
  }

  // A tie uses up no more of the more urgent tasks' margin than it has to.
  claim if result is some(points) { is_tightest(blocks, switch, limit, points) }

  // The first search also evens out stretches that aren't the longest, which helps nobody. The
  // second counts them all as equally long, so a point only moves earlier for the sake of the
  // longest.
  longest = try search(blocks, switch, limit, short_enough: 0)?.longest
  search(blocks, switch, longest, short_enough: longest)?.points
}

// Finds the best points by cost, then number, then longest stretch. No stretch counts as shorter
// than `short_enough`.
//
// This works back from the task's end, in O(n log n). The best route from a boundary continues with
// a route that one stretch can reach. A route is no use once a nearer one is better, so the useful
// ones form a stack, with the farthest and best at the bottom, and a binary search finds the first
// that's in reach. No stretch runs past a kept boundary, so the stack starts afresh there.
fn search(blocks: [Block], switch: Ticks, limit: Ticks, short_enough: Ticks) -> Choice? {
  proved require blocks.size > 0 and short_enough <= limit
  proved require most_time(blocks, switch) <= Int.max_value()
  claim never panics
  claim terminates
  claim if result is some(choice) {
    short_enough <= choice.longest <= limit
      and is_allowed(blocks, switch, choice.longest, choice.points)
  }

  claim every other: List<Size> {
    every tighter in short_enough..=limit {
      if is_allowed(blocks, switch, tighter, other) {
        result is some(choice)
          and is_no_worse(
            total_score(blocks, switch, choice.points),
            choice.longest,
            total_score(blocks, switch, other),
            tighter,
          )
      }
    }
  }

  var routes: List<Route> = [
    Route { start: blocks.size, work_left: 0, cost: 0, stretch_count: 0, longest: short_enough },
  ]
  var next_stop = List.filled(blocks.size, Size(blocks.size))
  var work_left: Ticks = 0

  // For the proof, each boundary's least score, or -1 if it has no route yet.
  spec var best: [Int] =
    range_list(0, blocks.size + 1).map(at => if at == blocks.size { 0 } else { -1 })

  // And the least longest stretch that goes with that score.
  spec var peak: [Int] = range_list(0, blocks.size + 1).map(_ => short_enough)
  for start, block in reverse blocks {
    invariant work_left == work_from(blocks, start)
    invariant best.size == blocks.size + 1
      and best[blocks.size] == 0
      and next_stop.size == blocks.size
    invariant peak.size == blocks.size + 1 and peak[blocks.size] == short_enough
    invariant is_stack(blocks, best, peak, routes, start)
    invariant is_solved_from(blocks, switch, limit, best, peak, next_stop, start)
    invariant every route in routes {
      route.cost <= most_time(blocks[start..], switch)
        and route.stretch_count <= blocks.size - start
        and short_enough <= route.longest <= limit
    }

    invariant every stop, next in next_stop { stop < next }

    overhead = switch + block.reload
    prove work_left + block.time + overhead
      <= most_time(blocks[start..], switch)
      <= most_time(blocks, switch)
    work_left += block.time
    prove work_left == work_from(blocks, start)
    if block.boundary is :locked and start > 0 { continue }

    unbroken = overhead + work_left
    at = routes.partition_point(route => unbroken - route.work_left > limit)
    in_reach = best_ending(routes[at..], unbroken)
    proof best_in_reach(blocks, switch, limit, best, peak, routes, start, at, in_reach)
    if block.boundary is :kept { routes.clear() }
    rest = in_reach else continue

    proof solve_one(blocks, switch, limit, best, peak, next_stop, start, rest.start)
    next_stop[start] = rest.start
    route = Route {
      start,
      work_left,
      cost: rest.cost + overhead,
      stretch_count: rest.stretch_count + 1,
      longest: rest.longest_after(unbroken),
    }

    spec before = routes
    push_route(edit routes, route)
    proof push_keeps_stack(blocks, best, peak, before, routes, route)
    spec best = best.with_item_at(start, score_of(route))
    spec peak = peak.with_item_at(start, route.longest)
  }

  prove every other: List<Size> {
    every tighter in short_enough..=limit {
      if is_allowed(blocks, switch, tighter, other) {
        best[0] >= 0
          and is_no_worse(
            best[0],
            peak[0],
            stretch_score(blocks, switch, 0) + total_score(blocks, switch, other),
            tighter,
          )
      }
    }
  } by {
    costs_at_least_best(blocks, switch, limit, best, peak, next_stop, other, tighter, 0)
  }

  whole = try routes.last()
  if whole.start != 0 { return none }
  points = follow(next_stop)
  proof path_costs_best(blocks, switch, limit, best, peak, next_stop, points, points.size)
  Choice { points, longest: whole.longest }
}

// Picks the best of these routes for a stretch to end at. The stretch would take `unbroken` if it
// ran on to the task's end.
//
// Those that tie with the first come next to it on the stack. The nearer one is, the shorter the
// stretch to it, but the longer its own longest, so the best is on either side of where those
// cross.
fn best_ending(routes: [Route], unbroken: Ticks) -> Route? {
  proved require are_ranked(routes)
  claim is_best_ending(routes, unbroken, result)

  first = try routes.first()
  if first.longest >= unbroken - first.work_left { return first }
  at = routes.partition_point(
    route => route.ties_with(first) and route.longest < unbroken - route.work_left
  )
  farther = routes[at - 1]
  nearer = routes.get(at) else return farther
  is_shorter = nearer.longest_after(unbroken) < farther.longest_after(unbroken)
  if nearer.ties_with(first) and is_shorter { nearer } else { farther }
}

// The longest of the route's stretches and the one that leads to it.
fn Route.longest_after(self, unbroken: Ticks) -> Ticks { max(@longest, unbroken - @work_left) }

fn Route.ties_with(self, other: Route) -> Bool {
  @cost == other.cost and @stretch_count == other.stretch_count
}

// Pushes a route that's nearer than all the rest, and drops those that it makes useless.
fn push_route(edit routes: List<Route>, route: Route) {
  claim is_push(old routes, routes, route)

  while routes.last() is some(farther) and route.is_better_than(farther) { _ = routes.pop() }

  routes.push(route)
}

fn Route.is_better_than(self, other: Route) -> Bool {
  (@cost, @stretch_count, @longest) < (other.cost, other.stretch_count, other.longest)
}

// Lists the stops on the way from the task's start to its end.
fn follow(next_stop: [Size]) -> List<Size> {
  proved require next_stop.size > 0 and every stop, next in next_stop { stop < next }
  claim is_path(next_stop, result)

  var points = List<Size>(), at = next_stop[0]
  while at < next_stop.size {
    decreases next_stop.size - at

    points.push(at)
    at = next_stop[at]
  }

  points
}

// A block that no stretch within the limit can hold. The shortest stretch that finishes it begins
// at the block `start`, and takes `length` with its overhead.
pub data Misfit { block: Size, start: Size, length: Ticks }

// Whether no stretch within the limit can hold this block, wherever it starts and ends.
pub spec fn is_too_long(blocks: [Block], switch: Ticks, limit: Int, block: Int) -> Bool {
  every start in 0..=block {
    every end in block + 1..=blocks.size { not fits(blocks, switch, limit, start, end) }
  }
}

// Of the stretches that end at `end`, the one from `start` is the shortest, and takes `length`.
pub spec fn is_shortest(blocks: [Block], switch: Ticks, start: Int, end: Int, length: Int) -> Bool {
  0 <= start < end <= blocks.size
    and (start == 0 or blocks[start].boundary is not :locked)
    and passes_no_kept(blocks, start, end)
    and length == switch + blocks[start].reload + blocks[start..end].sum(block => block.time)
    and every other in 0..end {
      if (other == 0 or blocks[other].boundary is not :locked)
          and passes_no_kept(blocks, other, end) {
        length <= switch + blocks[other].reload + blocks[other..end].sum(block => block.time)
      }
    }
}

// Whether these are just the blocks that are too long, in order, each with its shortest stretch.
pub spec fn are_misfits(blocks: [Block], switch: Ticks, limit: Int, found: [Misfit]) -> Bool {
  (every misfit in found {
    is_too_long(blocks, switch, limit, misfit.block)
      and is_shortest(blocks, switch, misfit.start, misfit.block + 1, misfit.length)
      and misfit.length > limit
  })
    and (every at in 0..blocks.size {
      if is_too_long(blocks, switch, limit, at) { found.any(misfit => misfit.block == at) }
    })
    and (every i in 1..found.size { found[i - 1].block < found[i].block })
}

// Whether a stretch within the limit holds this block, and ends where the task may be interrupted.
pub spec fn has_room(blocks: [Block], switch: Ticks, limit: Int, block: Int) -> Bool {
  any start in 0..=block {
    any end in block + 1..=blocks.size {
      fits(blocks, switch, limit, start, end)
        and (end == blocks.size or blocks[end].boundary is not :locked)
    }
  }
}

// A block may also lack room because later ones are locked to it. It's the later one that's named,
// but the stretch that's quoted covers both, so no block that lacks room goes unmentioned.
pub proof fn misfits_cover(
  blocks: [Block],
  switch: Ticks,
  limit: Int,
  found: [Misfit],
  block: Int,
) {
  require are_misfits(blocks, switch, limit, found), 0 <= block < blocks.size
  require not has_room(blocks, switch, limit, block)
  decreases blocks.size - block
  claim any misfit in found { misfit.start <= block <= misfit.block }

  if block + 1 < blocks.size and blocks[block + 1].boundary is :locked {
    misfits_cover(blocks, switch, limit, found, block + 1)
  }
}

// Lists the blocks that are too long to fit. There are some exactly when no points will do.
pub fn misfits(blocks: [Block], switch: Ticks, limit: Ticks) -> List<Misfit> {
  proved require most_time(blocks, switch) <= Int.max_value()
  claim never panics

  // No block that could fit is blamed, and none that can't is left out, whether that's for its own
  // time, its overhead, a lock or a kept boundary.
  claim are_misfits(blocks, switch, limit, result)

  claim every at in 0..blocks.size {
    if switch + blocks[at].time > limit { result.any(misfit => misfit.block == at) }
  }

  // If it names no block, there are points that will do.
  claim if result.is_empty() and blocks.size > 0 {
    any points: List<Size> { is_allowed(blocks, switch, limit, points) }
  }

  var found = List<Misfit>(), start: Size = 0, length: Ticks = 0
  spec var points: [Size] = []  // Every start so far. They're allowed if no block is named.
  for at, block in blocks {
    // `start` and `length` give the shortest stretch that finishes the block before this one.
    invariant if at == 0 {
      start == 0 and points.size == 0
    } else {
      is_shortest(blocks, switch, start, at, length)
    }

    // Each block so far that's too long has been named.
    invariant every done in 0..at {
      if is_too_long(blocks, switch, limit, done) { found.any(misfit => misfit.block == done) }
    }

    invariant length <= most_time(blocks[..at], switch) and found.size <= at
    invariant points.size <= at and start == stretch_start(points, points.size)
    invariant if found.is_empty() and at > 0 { fits(blocks, switch, limit, start, at) }
    invariant if found.is_empty() {
      every i in 0..points.size {
        fits(blocks, switch, limit, stretch_start(points, i), points[i])
      }
    }

    overhead = switch + block.reload
    if at == 0 or block.boundary is :kept or (block.boundary is :free and overhead <= length) {
      spec points = if at == 0 { points } else { points + [at] }
      start = at
      length = overhead
    }

    length += block.time
    prove is_shortest(blocks, switch, start, at + 1, length)
    if length > limit { found.push(Misfit { block: at, start, length }) }
  }

  found
}
