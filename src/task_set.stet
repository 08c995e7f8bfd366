// Periodic tasks, as chains of blocks. Every time is a whole number of ticks.

pub type Ticks = Int where it >= 0
pub type Span = Int where it >= 1

// What the code allows between two blocks.
pub type Boundary =
  | free    // It may be chosen as a preemption point.
  | locked  // It may not.
  | kept    // The code already yields here, so it's a point if anything can interrupt the task.

// A piece of a task's code, with the boundary just before it.
pub data Block {
  name: Text,
  time: Span,
  reload: Ticks = 0,  // What it costs to resume here after an interruption.
  boundary: Boundary = :free,
}

// A task's first block has no boundary before it, so there's nothing to reload, lock or keep.
pub type Chain = List<Block> where it.size > 0 and it[0].reload == 0 and it[0].boundary is :free

// A job is scheduled at `offset`, and again after each period. It's released up to `jitter` after
// that time, and is due `deadline` after it.
//
// `switch` is one setting for the whole set. Each task has a copy because every cost of a task
// includes it, so that only with it can this type promise that none of them overflows.
pub data Task {
  name: Text,
  period: Span,
  deadline: Span,
  offset: Ticks = 0,
  jitter: Ticks = 0,
  switch: Ticks = 0,  // What the kernel spends whenever a job starts or resumes.
  blocks: Chain,
} where jitter < deadline <= period and cannot_overflow(blocks, switch)

// The time of a job's own blocks, with no switches or reloads.
pub fn Task.work(self) -> Int { @blocks.sum(block => block.time) }

// The tasks in order of deadline. Those that tie stay in the input's order.
pub spec fn by_urgency(tasks: [Task]) -> [Task] { tasks.sorted_by(task => task.deadline) }

pub fn sort_by_urgency(edit tasks: List<Task>) {
  claim tasks == by_urgency(old tasks)

  tasks.sort_by(task => task.deadline)
  proof stable_sorts_agree(
    tasks,
    by_urgency(old tasks),
    old tasks,
    (a, b) => a.deadline < b.deadline,
  )
}

// Whether a job's time is an Int even if it's interrupted at every boundary, and so with any
// points.
fn cannot_overflow(blocks: [Block], switch: Ticks) -> Bool {
  blocks.sum(block => i128(block.time) + block.reload + switch) <= Int.max_value()
}
