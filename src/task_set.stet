// Periodic tasks, as chains of blocks. Every time is a whole number of ticks.

pub type Ticks = Int where it >= 0
pub type Span = Int where it >= 1

// A piece of a task's code, with the boundary just before it. A task's first block has no such
// boundary, so its reload is 0.
pub data Block {
  name: Text,
  time: Span,
  reload: Ticks = 0,        // What it costs to resume here after an interruption.
  is_locked: Bool = false,  // The boundary may not be chosen as a preemption point.
}

pub type Chain = List<Block> where it.size > 0

// A job is released at `offset`, and again after each period. It's due `deadline` after its
// release. The blocks' times and reloads have to add up to an Int, which the parser checks.
pub data Task { name: Text, period: Span, deadline: Span, offset: Ticks = 0, blocks: Chain }
  where deadline <= period
