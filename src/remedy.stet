// Finds the changes to a refused set's input that would get it accepted, with no block rewritten.
import ./plan
import ./safety { is_feasible }
import ./task_set { Block, Task, by_urgency, sort_by_urgency }

pub type Remedy = list_by_jitter | keep_nothing

// Tries each remedy alone, on a set that was refused.
pub fn find(take refused: List<Task>) -> List<Remedy> {
  proved require not is_feasible(refused)
  claim never panics
  claim terminates

  // No advice is given in vain, and none that would work is held back.
  claim every remedy: Remedy {
    result.has(remedy) == is_feasible(remedy.applied_to(by_urgency(old refused)))
  }

  sort_by_urgency(edit refused)
  prove not is_feasible(refused)
  Remedy.all.filter(remedy => {
    changed = remedy.applied_to(refused)

    // Planning can be slow, and the same set would only be refused again.
    changed != refused and is_accepted(changed)
  })
}

fn Remedy.applied_to(self, tasks: [Task]) -> List<Task> {
  match self {
    :list_by_jitter => tasks.sorted_by(task => (task.deadline, -task.jitter))
    :keep_nothing => tasks.map(task => without_kept(task))
  }
}

fn without_kept(task: Task) -> Task {
  blocks = task.blocks.map(block => if block.boundary is :kept {
    Block { ..block, boundary: :free }
  } else {
    block
  })

  Task { ..task, blocks }
}

fn is_accepted(take tasks: List<Task>) -> Bool {
  claim result == is_feasible(old tasks)

  _ = plan.make(tasks) catch _ { return false }
  true
}
