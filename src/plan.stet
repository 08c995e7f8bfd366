// Places the points of a whole task set, from the most urgent task down.
//
// One pass is enough. A task's limit depends only on the tasks above it, and its cheapest points
// leave the most slack both to itself and to the tasks below.
part proofs/plan

import ./blocking { Load }
import ./misfit { find_misfits }
import ./placement
import ./refusal { Reason, Refusal, is_fair, stops_at, too_long_among }
import ./safety {
  can_wait, cost_with, has_kept_points, is_feasible, is_priced, is_safe, is_safe_plan_of, load_of,
  loads_of,
}
import ./stretch {
  Stretch, are_in_order, cut_at, includes_kept, is_allowed, is_cut, kept_are_points,
  overheads_are_bounded, stretches_add_up, total_overhead,
}
import ./task_set { Span, Task, Ticks, by_urgency, sort_by_urgency }

// The longest stretch that a task may have, and the more urgent task that tolerates no more.
pub data Limit { ticks: Ticks, set_by: Text }

// A task with its points chosen.
pub data Placed {
  task: Task,
  limit: Limit?,  // The most urgent task has none.
  points: List<Size>,
  stretches: List<Stretch>,
  cost: Span,  // A job's time if it's interrupted at every point.
  tolerance: Ticks,
}

// Returns the tasks with the most urgent first, or fails if one can't be placed.
pub fn make(take tasks: List<Task>) -> List<Placed> fails Refusal {
  claim if succeeds { result.map(placed => placed.task) == by_urgency(old tasks) }
  claim if succeeds { is_plan(result) and is_safe(result) }

  // Wherever the code already yields, the plan has a point, and so pays for an interruption there.
  claim if succeeds { has_kept_points(result) }

  // No task can keep a more urgent one waiting for longer than that one tolerates.
  claim if succeeds {
    every rank, placed in result {
      every above in result[..rank] {
        above.task.deadline <= placed.task.deadline
          and every stretch in placed.stretches { stretch.length <= above.tolerance }
      }
    }
  }

  // A refusal begins with the most urgent task that fails, under its true limit. It goes on to name
  // just the blocks of less urgent tasks that are too long for that limit.
  claim if fails refusal {
    any above: List<Placed> {
      any limit: Limit? { stops_at(refusal, by_urgency(old tasks), above, limit) }
    }
  }

  // Going a task at a time loses nothing. If any points for the whole set include the kept ones and
  // would be safe, it's accepted, and no task pays more than it would with those.
  claim every other: List<Placed> {
    if is_safe_plan_of(other, by_urgency(old tasks)) { succeeds and costs_no_more(result, other) }
  }

  claim succeeds == is_feasible(old tasks)

  // Every set gets a plan or a refusal.
  claim never panics
  claim terminates

  sort_by_urgency(edit tasks)
  spec ranked = tasks
  var plan = List<Placed>(), more_urgent = List<Load>(), limit: Limit? = none
  var waiting = Deque.of(tasks)
  while waiting.pop_front() is some(task) {
    decreases waiting.size
    invariant plan.size + waiting.size == ranked.size
    invariant plan.map(placed => placed.task) == ranked[..plan.size]
    invariant every i in 0..waiting.size { waiting[i] == ranked[plan.size + i] }
    invariant more_urgent == loads_of(plan)
    invariant is_limit_of(limit, plan)

    // The tasks so far are well placed, and no safe choice is cheaper for any of them.
    invariant is_plan(plan)
    invariant every other: List<Placed> {
      if is_safe_plan_of(other, ranked) { costs_no_more(plan, other) }
    }

    prove every other: List<Placed> {
      if is_safe_plan_of(other, ranked) {
        would_do(task, limit, more_urgent, other[plan.size].points, other[plan.size].cost)
      }
    } by {
      safe_points_would_do(plan, limit, other)
    }

    placed = place(task, limit, more_urgent) catch first {
      fail Refusal { first, below: too_long_among(waiting.into_list(), limit) }
    }

    limit = limit_below(placed)
    more_urgent.push(placed.load())
    plan.push(placed)
  }

  proof plan_is_safe(plan)
  proof plan_has_kept_points(plan)
  plan
}

fn place(take task: Task, limit: Limit?, more_urgent: [Load]) -> Placed fails Reason {
  claim if succeeds { result.task == old task and result.limit == limit }
  claim if succeeds { is_well_placed(result, more_urgent) and keeps_limit(result) }
  claim if fails reason { is_fair(reason, old task, limit, more_urgent) }
  claim every points: List<Size> {
    every cost: Span {
      if would_do(old task, limit, more_urgent, points, cost) { succeeds and result.cost <= cost }
    }
  }

  points = choose_points(task, limit)
  prove are_in_order(task.blocks, points)
  stretches = cut_at(task.blocks, task.switch, points)
  proof cost_is_exact(task, points, stretches)
  cost = stretches.sum(stretch => stretch.length)
  tolerance = blocking.tolerance(Load(task, cost), more_urgent) else fail Reason.late(task, cost)
  Placed { task, limit, points, stretches, cost, tolerance }
}

fn choose_points(task: Task, limit: Limit?) -> List<Size> fails Reason {
  claim if succeeds { are_best_points(task, limit, result) }
  claim if fails reason {
    reason is :too_long(_, _, _) and is_fair(reason, task, limit, [])
  }

  given = limit else return []
  placement.cheapest_points(task.blocks, task.switch, given.ticks)
    else fail Reason.too_long(task, given, find_misfits(task.blocks, task.switch, given.ticks))
}

// Returns the limit for the next less urgent task.
fn limit_below(placed: Placed) -> Limit {
  if placed.limit is some(own) and own.ticks <= placed.tolerance { return own }
  Limit { ticks: placed.tolerance, set_by: placed.task.name }
}

pub fn Placed.load(self) -> Load { Load(@task, @cost) }

pub fn Placed.longest_stretch(self) -> Ticks {
  claim every stretch in @stretches { stretch.length <= result }
  claim result == 0 or any stretch in @stretches { stretch.length == result }

  var longest: Ticks = 0
  for stretch in @stretches { longest = max(longest, stretch.length) }
  longest
}

// Whether each task has its true limit, and is well placed below those before it.
pub spec fn is_plan(plan: [Placed]) -> Bool {
  every rank, placed in plan {
    is_limit_of(placed.limit, plan[..rank]) and is_well_placed(placed, loads_of(plan[..rank]))
  }
}

// Whether the limit is the least of these tasks' tolerances.
pub spec fn is_limit_of(limit: Limit?, above: [Placed]) -> Bool {
  given = limit else return above.size == 0
  (every other in above { given.ticks <= other.tolerance }) and any other in above {
    given.ticks == other.tolerance and given.set_by == other.task.name
  }
}

// Whether a task has its best points, and tolerates exactly what's recorded, given their cost.
pub spec fn is_well_placed(placed: Placed, more_urgent: [Load]) -> Bool {
  load = load_of(placed.task, placed.cost)
  are_best_points(placed.task, placed.limit, placed.points)
    and is_cut(placed.task.blocks, placed.task.switch, placed.points, placed.stretches)
    and placed.cost == placed.stretches.sum(stretch => stretch.length)
    and placed.cost == cost_with(placed.task, placed.points)
    and blocking.is_on_time(load, more_urgent, placed.tolerance)
    and not blocking.is_on_time(load, more_urgent, placed.tolerance + 1)
}

// Whether the points are permitted and keep every stretch within the limit, and no others that do
// so cost less, or cost the same and are fewer, or tie in both and have a shorter longest stretch.
// With no limit, there are none, whatever is kept.
pub spec fn are_best_points(task: Task, limit: Limit?, points: [Size]) -> Bool {
  given = limit else return points.size == 0
  is_allowed(task.blocks, task.switch, given.ticks, points)
    and placement.is_tightest(task.blocks, task.switch, given.ticks, points)
    and every other: List<Size> {
      if is_allowed(task.blocks, task.switch, given.ticks, other) {
        cost = total_overhead(task.blocks, task.switch, points)
        other_cost = total_overhead(task.blocks, task.switch, other)
        cost < other_cost or (cost == other_cost and points.size <= other.size)
      }
    }
}

spec fn keeps_limit(placed: Placed) -> Bool {
  limit = placed.limit else return true
  every stretch in placed.stretches { stretch.length <= limit.ticks }
}

// Whether `other` begins with the same tasks, and each costs at least as much there.
spec fn costs_no_more(plan: [Placed], other: [Placed]) -> Bool {
  plan.size <= other.size and every rank, placed in plan {
    placed.task == other[rank].task and placed.cost <= other[rank].cost
  }
}
