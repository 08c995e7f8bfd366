# Notes

## Open questions about the spec
- **Which scheduler?** The spec only says "more urgent". This is one processor with fixed
  priorities, where the shorter deadline is more urgent. Earliest-deadline-first would give other
  limits.
- **How exact is "tolerate"?** It's the usual response-time test, which is safe for any offsets. It
  takes no credit for offsets, or for a task's last stretch being uninterruptible, so it can refuse
  a set that would in fact meet its deadlines. It needs each deadline to be at most the period.
- **What does an interruption inside a block cost?** The spec only prices boundaries, but
  unrestricted preemption strikes anywhere. It's charged the dearer of the boundaries on either side
  of the block. That affects the comparison, and never the chosen points.
- **What's a "permitted" boundary?** Any that the input doesn't mark `locked`.

## Rules that must always hold
1. No stretch between chosen points, including its reload cost, exceeds the blocking limit.
2. The chosen points have the lowest total cost for that task and limit.
3. A block too long to fit is named, and the task set is refused. No block that could fit is blamed.
4. A locked boundary is never chosen.
5. A task's limit is the most blocking that every more urgent task tolerates, with their own reloads
   counted.
6. If a task set is accepted, no job misses its deadline when the kernel runs the chosen points.
7. The three policies are compared on the same jobs, and a reload is only paid after an interruption.
