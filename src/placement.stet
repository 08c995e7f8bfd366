// Chooses one task's preemption points. A point is the index of the block that follows it.
import ./task_set { Block, Ticks }

// The best way to run a task from one boundary to its end.
type Route {
  start: Size,
  work_left: Ticks,  // The time of the blocks from `start` on.
  cost: Ticks,       // The reloads at `start` and at each later point.
  stretch_count: Size,
}

// Returns the cheapest points that keep every stretch within the limit, or none if no points do.
// Among equally cheap choices, it takes one with the fewest points.
//
// This works back from the task's end, in O(n log n). The best route from a boundary continues with
// the best route that one stretch can reach. A route is no use once a nearer one is better, so the
// useful ones form a stack, with the farthest and best at the bottom, and a binary search finds the
// first that's in reach.
pub fn cheapest_points(blocks: [Block], limit: Ticks) -> List<Size>? {
  require blocks.size > 0

  var routes: List<Route> = [Route { start: blocks.size, work_left: 0, cost: 0, stretch_count: 0 }]
  var next_stop = List.filled(blocks.size, Size(0))
  var work_left: Ticks = 0
  for start, block in reverse blocks {
    work_left += block.time
    if block.is_locked and start > 0 { continue }

    at = routes.partition_point(route => block.reload + work_left - route.work_left > limit)
    rest = routes.get(at) else continue
    next_stop[start] = rest.start
    route = Route {
      start,
      work_left,
      cost: rest.cost + block.reload,
      stretch_count: rest.stretch_count + 1,
    }

    while routes.last() is some(farther) and route.is_better_than(farther) { _ = routes.pop() }
    routes.push(route)
  }

  if routes[routes.size - 1].start != 0 { return none }
  follow(next_stop)
}

fn Route.is_better_than(self, other: Route) -> Bool {
  (@cost, @stretch_count) < (other.cost, other.stretch_count)
}

// Lists the stops on the way from the task's start to its end.
fn follow(next_stop: [Size]) -> List<Size> {
  var points = List<Size>(), at = next_stop[0]
  while at < next_stop.size {
    points.push(at)
    at = next_stop[at]
  }

  points
}

// A block that no stretch within the limit can hold. The shortest stretch that finishes it begins
// at the block `start`, and takes `length` with its reload.
pub data Misfit { block: Size, start: Size, length: Ticks }

// Lists the blocks that are too long to fit. There are some exactly when no points will do.
pub fn misfits(blocks: [Block], limit: Ticks) -> List<Misfit> {
  var found = List<Misfit>(), start: Size = 0, length: Ticks = 0
  for at, block in blocks {
    if at == 0 or (not block.is_locked and block.reload <= length) {
      start = at
      length = block.reload
    }

    length += block.time
    if length > limit { found.push(Misfit { block: at, start, length }) }
  }

  found
}

// The blocks `start..end`, which run without a break. `length` includes the reload at `start`.
pub data Stretch { start: Size, end: Size, length: Ticks }

// Cuts the blocks at the points.
pub fn stretches(blocks: [Block], points: [Size]) -> List<Stretch> {
  List.filled_by(points.size + 1, at => {
    start = if at == 0 { 0 } else { points[at - 1] }
    end = if at == points.size { blocks.size } else { points[at] }
    Stretch {
      start,
      end,
      length: blocks[start].reload + blocks[start..end].sum(block => block.time),
    }
  })
}
