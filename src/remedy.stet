// Finds the changes to a refused set's input that would get it accepted, with no block rewritten.
import ./plan
import ./task_set { Block, Task }

pub type Remedy = list_by_jitter | keep_nothing

// Tries each remedy alone, on a set that was refused.
pub fn find(take refused: List<Task>) -> List<Remedy> {
  refused.sort_by(task => task.deadline)
  Remedy.all.filter(remedy => {
    changed = remedy.applied_to(refused)

    // Planning can be slow, and the same set would only be refused again.
    changed != refused and is_accepted(changed)
  })
}

fn Remedy.applied_to(self, tasks: [Task]) -> List<Task> {
  match self {
    :list_by_jitter => tasks.sorted_by(task => (task.deadline, -task.jitter))
    :keep_nothing => tasks.map(task => without_kept(task))
  }
}

fn without_kept(task: Task) -> Task {
  blocks = task.blocks.map(block => if block.boundary is :kept {
    Block { ..block, boundary: :free }
  } else {
    block
  })

  Task { ..task, blocks }
}

fn is_accepted(take tasks: List<Task>) -> Bool {
  _ = plan.make(tasks) catch _ { return false }
  true
}
