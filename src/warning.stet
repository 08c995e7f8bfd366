// Finds what a policy's figures would hide from someone who went by them alone.
import ./comparison { Run }
import ./no_preemption { differs_only_in_offsets, stays_safe_without_points, without_points }
import ./plan { Limit, Placed, is_plan }
import ./safety { is_safe }
import ./task_set { Span }

pub type Warning =
  // A job that was due by the horizon is unfinished, so a longer run wouldn't repeat this one.
  | late_work

  // No job was late, but at other offsets this task could block a more urgent one for too long.
  | could_miss(task: Text, length: Span, limit: Limit)

// Late work counts as a miss, so no run needs both warnings.
pub fn of_run(plan: [Placed], run: Run) -> Warning? {
  // If no preemption looks fine, it is: the tasks pass the test with no points, at any offsets. The
  // kernel's claims say that no job is then late.
  claim every moved: List<Placed> {
    if is_plan(plan)
        and differs_only_in_offsets(moved, plan)
        and run.policy == :no_preemption
        and (every outcome in run.outcomes { outcome.missed == 0 })
        and result is none {
      is_safe(without_points(moved))
    }
  } by {
    stays_safe_without_points(plan, moved)
  }

  for rank, outcome in run.outcomes {
    if outcome.unfinished_age >= plan[rank].task.deadline { return :late_work }
  }

  if run.policy != :no_preemption or run.outcomes.any(outcome => outcome.missed > 0) { return none }
  for Placed { task, limit, .. } in plan {
    length = task.switch + task.work()
    if limit is some(given) and length > given.ticks {
      return :could_miss(task.name, length, given)
    }
  }

  none
}
