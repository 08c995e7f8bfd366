// Places the points of a whole task set, from the most urgent task down.
//
// One pass is enough. A task's limit depends only on the tasks above it, and its cheapest points
// leave the most slack both to itself and to the tasks below.
import ./blocking { Load }
import ./placement { Misfit, Stretch }
import ./task_set { Span, Task, Ticks }

// The longest stretch that a task may have, and the more urgent task that tolerates no more.
pub data Limit { ticks: Ticks, set_by: Text }

// A task with its points chosen.
pub data Placed {
  task: Task,
  limit: Limit?,  // The most urgent task has none.
  stretches: List<Stretch>,
  cost: Span,  // A job's time if it's interrupted at every point.
  tolerance: Ticks,
}

pub type Refusal =
  | too_long(task: Task, limit: Limit, misfits: List<Misfit>)
  | late(task: Task, cost: Span)

// Returns the tasks with the most urgent first, or fails with the first that can't be placed.
pub fn make(take tasks: List<Task>) -> List<Placed> fails Refusal {
  tasks.sort_by(task => task.deadline)
  var plan = List<Placed>(), more_urgent = List<Load>(), limit: Limit? = none
  for task in take tasks {
    placed = place(task, limit, more_urgent)
    limit = limit_below(placed)
    more_urgent.push(placed.load())
    plan.push(placed)
  }

  plan
}

fn place(take task: Task, limit: Limit?, more_urgent: [Load]) -> Placed fails Refusal {
  stretches = placement.stretches(task.blocks, choose_points(task, limit))
  cost = stretches.sum(stretch => stretch.length)
  load = Load { cost, period: task.period, deadline: task.deadline }
  tolerance = blocking.tolerance(load, more_urgent) else fail Refusal.late(task, cost)
  Placed { task, limit, stretches, cost, tolerance }
}

fn choose_points(task: Task, limit: Limit?) -> List<Size> fails Refusal {
  given = limit else return []
  placement.cheapest_points(task.blocks, given.ticks)
    else fail Refusal.too_long(task, given, placement.misfits(task.blocks, given.ticks))
}

// Returns the limit for the next less urgent task.
fn limit_below(placed: Placed) -> Limit {
  if placed.limit is some(own) and own.ticks <= placed.tolerance { return own }
  Limit { ticks: placed.tolerance, set_by: placed.task.name }
}

fn Placed.load(self) -> Load {
  Load { cost: @cost, period: @task.period, deadline: @task.deadline }
}

pub fn Placed.longest_stretch(self) -> Ticks {
  var longest: Ticks = 0
  for stretch in @stretches { longest = max(longest, stretch.length) }
  longest
}

// Bounds each task's response time, given the longest stretch of the tasks below it.
pub fn response_bounds(plan: [Placed]) -> List<Span> {
  loads = plan.map(placed => placed.load())
  var bounds = List<Span>(), longest_below: Ticks = 0
  for rank, placed in reverse plan {
    bound = blocking.response_time(loads[rank], loads[..rank], longest_below)
      else panic("a stretch is longer than a more urgent task tolerates")
    bounds.push(bound)
    longest_below = max(longest_below, placed.longest_stretch())
  }

  bounds.reverse()
  bounds
}
