# Notes

## Open questions about the spec
- **Should a refusal go on past the first task that fails?** The spec says that a block too long to
  fit is named, but only that task's blocks are. If it fails for lateness, no block is. The exact
  limits below it aren't known, but they can only be lower, so blocks there that don't fit the last
  known limit could be named too. As it is, a user mends one task, and runs it again to see the next.
- **Should the planner ever give up?** It searches until it has the exact tolerance, which can take
  hours for a few dozen tasks that leave the processor almost no idle time (see Speed in README.md).
  A limit on the search would end that, but could refuse a set that passes the test, against rule 8.
- **Which scheduler?** The spec only says "more urgent". This is one processor with fixed
  priorities, where the shorter deadline is more urgent. Earliest-deadline-first would give other
  limits.
- **How exact is "tolerate"?** It's the usual response-time test, which is safe for any offsets. It
  takes no credit for offsets, or for a task's last stretch being uninterruptible, so it can refuse
  a set that would in fact meet its deadlines. It needs each deadline to be at most the period.
- **What does an interruption inside a block cost?** The spec only prices boundaries, but
  unrestricted preemption strikes anywhere. It's charged the dearer of the boundaries on either side
  of the block. So a task of one block is interrupted for free, which flatters that policy. The
  input could give a cost for each block instead. That affects the comparison, and never the chosen
  points.
- **What's a "permitted" boundary?** Any that the input doesn't mark `locked`.

## Rules that must always hold
1. No stretch between chosen points, including its reload cost, exceeds the blocking limit.
2. The chosen points have the lowest total cost for that task and limit.
3. A set with a block too long to fit is refused, and the block is named unless a more urgent task
   fails first. No block that could fit is blamed.
4. A locked boundary is never chosen.
5. A task's limit is the most blocking that every more urgent task tolerates, with their own reloads
   counted.
6. If a task set is accepted, no job misses its deadline when the kernel runs the chosen points.
7. The three policies are compared on the same jobs, and a reload is only paid after an interruption.
8. A set is refused only if no permitted points would let every task pass the response-time test.

## Other rules
- Of two tasks with the same deadline, the one that's first in the input is more urgent.
- The most urgent task has no limit, and gets no points.
- Of equally cheap choices, one with the fewest points is taken.
- A block is also too long if it can't fit after its reload, nor joined to the blocks before it.
- Of blocks that are locked together, only those that would end past the limit are named.
- Of two tasks that tolerate the same, a refusal says that the more urgent one sets the limit.
- A set is also refused if a task may be late with no blocking at all.
- A refusal is about the most urgent task that fails, since the limits below it aren't known. It goes
  to standard error, and nothing is simulated.
- A job that's released just as the running one reaches a point interrupts it there.
- Unrestricted preemption ignores locks. If it interrupts a reload, the reload starts again.
- A late job runs to its end, and its task's later jobs wait behind it.
- The simulation stops at the horizon. An unfinished job has missed if its deadline has come. If it
  has already waited as long as the worst finished one, the report shows `>` and its wait. A task
  with no jobs yet shows `-`.
- The default horizon is a full cycle: the hyperperiod, or with offsets, the last offset and two
  hyperperiods. If that has over 10 million jobs or overflows, it's the largest power of ten that
  doesn't. The report says when the horizon is less than a full cycle.
- A line ends with LF or CR LF. Any other line break inside a line, such as a lone CR, is bad input,
  even in a comment.
- Task names are unique, and so are a task's block names. A name is one word, with no `#` or control
  characters.
- Each number, and the sum of a task's times and reloads, is below 2^63.
