// Finds what a policy's figures would hide from someone who went by them alone.
import ./comparison { Run }
import ./plan { Limit, Placed }
import ./task_set { Span }

pub type Warning =
  // No job was late, but at other offsets this task could block a more urgent one for too long.
  | could_miss(task: Text, length: Span, limit: Limit)

pub fn of_run(plan: [Placed], run: Run) -> Warning? {
  if run.policy != :no_preemption or run.outcomes.any(outcome => outcome.missed > 0) { return none }
  for Placed { task, limit, .. } in plan {
    length = task.switch + task.blocks.sum(block => block.time)
    if limit is some(given) and length > given.ticks {
      return :could_miss(task.name, length, given)
    }
  }

  none
}
