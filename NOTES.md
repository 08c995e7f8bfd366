# Notes

## Open questions about the spec
None.

## Rules that must always hold
1. No stretch between chosen points, including its switch and its reload, exceeds its task's limit.
   That's the most blocking that every more urgent task tolerates, with their own reloads, switches
   and jitter counted.
2. Only permitted points are chosen. No locked boundary is a point, and below the most urgent task,
   every kept boundary is one.
3. Of the permitted choices within its limit, a task gets the cheapest, where a point costs its reload
   and a switch. A tie goes to the fewest points, and then to the shortest longest stretch, so that no
   other choice that's as cheap, with as few points, gives any task a smaller `guaranteed`.
4. A set is refused only if no permitted points would let every task pass the response-time test.
5. A set with a block too long to fit is refused. A refusal names every block, in the first task
   that fails and all below it, that's too long for that task's limit, and names each once. No block
   that could fit is blamed.
6. If a task set is accepted, no job misses its deadline or takes longer than `guaranteed` when the
   kernel runs the chosen points, wherever within its jitter each job is released.
7. The three policies are compared on the same jobs, and a reload is only paid after an interruption.
8. If `no preemption` shows no miss and gets no warning, it meets every deadline, at any offsets and
   any releases within the jitter.

## Other rules
These are the ones that neither SPEC.md nor README.md gives.

### The input
- A line ends with LF or CR LF. Any other line break inside a line, such as a lone CR, is bad input,
  even in a comment.
- Task names are unique, and so are a task's block names. A name is one word, with no `#` or control
  characters.
- Each number is below 2^63.

### Planning
- A task tolerates blocking B if, for some t from 1 to its deadline less its jitter, these fit in t:
  B, its own cost, and ceil((t + J) / period) jobs of each more urgent task, whose jitter is J.
  `guaranteed` is the least such t after the longest stretch below, plus the task's jitter.
- That test takes no credit for offsets, or for a task's last stretch being uninterruptible.
- Of choices that tie in cost, in number and in their longest stretch, the one with the latest first
  point is taken, then the latest second, and so on.
- Of two tasks that tolerate the same, the more urgent one is said to set the limit.
- A refused set isn't simulated. Its refusal mentions a switch, or a late task's jitter, only if
  that's above 0.
- Listing tasks by jitter, as one note advises, can change which is the most urgent, and so whose
  kept points count.

### The simulation
- A job that's released just as the running one reaches a point interrupts it there.
- Unrestricted preemption ignores locks. It may interrupt a switch or a reload, which counts as a
  preemption, and the job later pays both again in full.
- A late job runs to its end, and its task's later jobs wait behind it.
- The simulation stops at the horizon. An unfinished job has missed if its deadline has come. If it
  has already waited as long as the worst finished one, the report shows `>` and its wait. A task
  with no jobs yet shows `-`.
- The default horizon is a full cycle: the hyperperiod, or with offsets, the last offset and two
  hyperperiods. A task with jitter counts as having twice its period, and its jitter added to its
  offset. If the cycle has over 10 million jobs or overflows, the horizon is the largest power of ten
  that doesn't. The report says when the horizon is less than a full cycle.
