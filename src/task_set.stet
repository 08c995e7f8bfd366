// Periodic tasks, as chains of blocks. Every time is a whole number of ticks.

pub type Ticks = Int where it >= 0
pub type Span = Int where it >= 1

// A piece of a task's code, with the boundary just before it. A task's first block has no such
// boundary, so its reload is 0.
pub data Block {
  name: Text,
  time: Span,
  reload: Ticks = 0,        // What it costs to resume here after an interruption.
  is_locked: Bool = false,  // The boundary may not be chosen as a preemption point.
}

pub type Chain = List<Block> where it.size > 0
