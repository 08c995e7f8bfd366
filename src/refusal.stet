// Why a task set can't be placed, and what makes that a fair answer.
import ./blocking { Load }
import ./misfit { Misfit, are_misfits, find_misfits, is_shortest, is_too_long }
import ./plan { Limit, Placed, are_best_points, is_limit_of, is_plan }
import ./safety { can_wait, cost_with, load_of, loads_of }
import ./task_set { Span, Task }

// What's wrong with one task.
pub type Reason =
  | too_long(task: Task, limit: Limit, misfits: List<Misfit>)
  | late(task: Task, cost: Span)

pub data Refusal {
  first: Reason,        // The most urgent task that fails.
  below: List<Reason>,  // Each less urgent one with blocks too long for that task's limit.
}

// Holds the tasks below one that failed to its limit. Their own can't be known until it's mended,
// but are no higher, so a block that's too long for this one can't fit.
pub fn too_long_among(take tasks: List<Task>, limit: Limit?) -> List<Reason> {
  claim names_misfits(result, old tasks, limit)

  given = limit else return []
  var reasons = List<Reason>()
  for at, task in take tasks {
    invariant names_misfits(reasons, (old tasks)[..at], limit)

    misfits = find_misfits(task.blocks, task.switch, given.ticks)
    if not misfits.is_empty() { reasons.push(:too_long(task, given, misfits)) }
  }

  reasons
}

// Whether the reason is about this task, and is true of it under this limit. One for length names
// just the blocks that can't fit. One for lateness quotes the least cost, which fails the test.
pub spec fn is_fair(reason: Reason, task: Task, limit: Limit?, more_urgent: [Load]) -> Bool {
  match reason {
    :too_long(named, quoted, misfits) => named == task
      and limit == quoted
      and misfits.size > 0
      and are_misfits(task.blocks, task.switch, quoted.ticks, misfits)
    :late(named, cost) => named == task
      and not blocking.is_on_time(load_of(task, cost), more_urgent, 0)
      and any points: List<Size> {
        are_best_points(task, limit, points) and cost == cost_with(task, points)
      }
  }
}

spec fn has_misfit(task: Task, limit: Limit) -> Bool {
  any at in 0..task.blocks.size { is_too_long(task.blocks, task.switch, limit.ticks, at) }
}

// Whether there's a reason for just those tasks that have a block too long for the limit, in their
// order, and each is a fair one for length.
pub spec fn names_misfits(reasons: [Reason], tasks: [Task], limit: Limit?) -> Bool {
  given = limit else return reasons.size == 0
  blamed = tasks.filter(task => has_misfit(task, given))
  reasons.size == blamed.size and every at, reason in reasons {
    reason is :too_long(_, _, _) and is_fair(reason, blamed[at], limit, [])
  }
}

// Whether `above` places the first of the ranked tasks, and under the limit that they set, the
// refusal is fair to the next one, and names the blocks that are too long in all the rest.
pub spec fn stops_at(refusal: Refusal, ranked: [Task], above: [Placed], limit: Limit?) -> Bool {
  above.size < ranked.size
    and above.map(placed => placed.task) == ranked[..above.size]
    and is_plan(above)
    and is_limit_of(limit, above)
    and is_fair(refusal.first, ranked[above.size], limit, loads_of(above))
    and names_misfits(refusal.below, ranked[above.size + 1..], limit)
}

// Nobody is sent to rewrite a block for nothing. Though the limits further down aren't known, the
// shortest stretch of each block that's named there would make a more urgent task fail the test.
pub proof fn blame_is_deserved(refusal: Refusal, ranked: [Task], above: [Placed], limit: Limit?) {
  require stops_at(refusal, ranked, above, limit)
  claim every reason in refusal.below {
    reason is :too_long(task, _, misfits) and every misfit in misfits {
      is_shortest(task.blocks, task.switch, misfit.start, misfit.block + 1, misfit.length)
        and any rank in 0..above.size { not can_wait(above, rank, misfit.length) }
    }
  }
}
