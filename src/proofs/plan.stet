// Why a plan that's made a task at a time is right as a whole.
part of plan

proof fn plan_is_safe(plan: [Placed]) {
  require is_plan(plan)
  claim is_safe(plan)

  prove every placed in plan { is_priced(placed) }
  prove every rank, placed in plan {
    every ticks in 0..=placed.tolerance { can_wait(plan, rank, ticks) }
  }

  prove every rank, placed in plan {
    every above in 0..rank {
      every stretch in placed.stretches { stretch.length <= plan[above].tolerance }
    }
  }
}

proof fn plan_has_kept_points(plan: [Placed]) {
  require is_plan(plan)
  claim has_kept_points(plan)

  prove every rank in 1..plan.size { includes_kept(plan[rank].task.blocks, plan[rank].points) } by {
    kept_are_points(plan[rank].task.blocks, plan[rank].points)
  }
}

// Whether these points keep the limit, and pass the response-time test at their cost.
spec fn would_do(
  task: Task,
  limit: Limit?,
  more_urgent: [Load],
  points: [Size],
  cost: Span,
) -> Bool {
  (if limit is some(given) { is_allowed(task.blocks, task.switch, given.ticks, points) })
    and cost == cost_with(task, points)
    and blocking.is_on_time(load_of(task, cost), more_urgent, 0)
}

// A safe plan whose tasks so far cost no less can't tolerate more, so its next task would do here.
proof fn safe_points_would_do(plan: [Placed], limit: Limit?, other: [Placed]) {
  require is_plan(plan), is_limit_of(limit, plan)
  require is_safe(other), has_kept_points(other), plan.size < other.size, costs_no_more(plan, other)
  claim would_do(
    other[plan.size].task,
    limit,
    loads_of(plan),
    other[plan.size].points,
    other[plan.size].cost,
  )

  next = other[plan.size]
  kept_are_points(next.task.blocks, next.points)
  blocking.less_work_is_on_time(
    load_of(next.task, next.cost),
    loads_of(plan),
    0,
    loads_of(other[..plan.size]),
  )
  prove every rank, above in plan {
    every stretch in next.stretches { stretch.length <= above.tolerance }
  } by {
    tolerates_no_more(plan, other, rank, stretch.length)
  }
}

proof fn tolerates_no_more(plan: [Placed], other: [Placed], rank: Int, ticks: Int) {
  require is_plan(plan),
    costs_no_more(plan, other),
    0 <= rank < plan.size,
    can_wait(other, rank, ticks)
  claim ticks <= plan[rank].tolerance

  blocking.less_work_is_on_time(
    load_of(other[rank].task, other[rank].cost),
    loads_of(plan[..rank]),
    ticks,
    loads_of(other[..rank]),
  )
}

// The stretches add up to the task's cost, and the sum doesn't overflow on the way.
proof fn cost_is_exact(task: Task, points: [Size], stretches: [Stretch]) {
  require are_in_order(task.blocks, points)
  require is_cut(task.blocks, task.switch, points, stretches)
  claim stretches.sum(stretch => stretch.length) == cost_with(task, points)
  claim every at in 0..=stretches.size {
    0 <= stretches[..at].sum(stretch => stretch.length) <= Int.max_value()
  }

  stretches_add_up(task.blocks, task.switch, points, stretches, points.size)
  overheads_are_bounded(task.blocks, task.switch, points, points.size)
}
