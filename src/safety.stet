// What it means for a plan to be safe, however its points were chosen. Only claims use this module.
import ./blocking { Load }
import ./plan { Placed }
import ./stretch { includes_kept, is_cut, may_start, total_overhead }
import ./task_set { Span, Task, by_urgency }

// Whether every task passes the response-time test, whichever less urgent stretch blocks it. This
// is what the user needs, so it says nothing of limits, tolerances or the cheapest points.
pub spec fn is_safe(plan: [Placed]) -> Bool {
  (every rank, placed in plan { is_priced(placed) and can_wait(plan, rank, 0) })
    and every rank, placed in plan {
      every above in 0..rank {
        every stretch in placed.stretches { can_wait(plan, above, stretch.length) }
      }
    }
}

// Whether the task is cut at permitted points, and its stretches and cost are the true ones.
pub spec fn is_priced(placed: Placed) -> Bool {
  is_cut(placed.task.blocks, placed.task.switch, placed.points, placed.stretches)
    and placed.cost == cost_with(placed.task, placed.points)
    and every stretch in placed.stretches {
      stretch.start < stretch.end and may_start(placed.task.blocks, stretch.start)
    }
}

// Whether this task passes the response-time test when it's blocked for `ticks`.
pub spec fn can_wait(plan: [Placed], rank: Int, ticks: Int) -> Bool {
  0 <= rank < plan.size
    and blocking.is_on_time(
      load_of(plan[rank].task, plan[rank].cost),
      loads_of(plan[..rank]),
      ticks,
    )
}

// A job's time if it's interrupted at each of these points. Its start takes a switch too.
pub spec fn cost_with(task: Task, points: [Size]) -> Int {
  task.switch
    + task.blocks.sum(block => block.time)
    + total_overhead(task.blocks, task.switch, points)
}

// The claims don't use `Load.new`, so that a slip there can't change them too.
pub spec fn load_of(task: Task, cost: Span) -> Load {
  Load { cost, period: task.period, deadline: task.deadline, jitter: task.jitter }
}

pub spec fn loads_of(plan: [Placed]) -> [Load] {
  plan.map(placed => load_of(placed.task, placed.cost))
}

// Whether each kept boundary below the most urgent task is a point.
pub spec fn has_kept_points(plan: [Placed]) -> Bool {
  every rank in 1..plan.size { includes_kept(plan[rank].task.blocks, plan[rank].points) }
}

// Whether this is a safe plan of these tasks, in this order, with their kept points.
pub spec fn is_safe_plan_of(plan: [Placed], ranked: [Task]) -> Bool {
  plan.map(placed => placed.task) == ranked and is_safe(plan) and has_kept_points(plan)
}

// Whether some permitted points let every task pass the response-time test.
pub spec fn is_feasible(tasks: [Task]) -> Bool {
  any plan: List<Placed> { is_safe_plan_of(plan, by_urgency(tasks)) }
}
