# Notes

## Open questions about the spec
None.

## Rules that must always hold
1. No stretch between chosen points, including its switch and its reload, exceeds the blocking limit.
2. The chosen points have the lowest total cost for that task and limit, of all choices that include
   its kept boundaries. A point costs its reload and a switch.
3. A set with a block too long to fit is refused. A refusal names every block, in the first task
   that fails and all below it, that's too long for that task's limit, and names each once. No block
   that could fit is blamed.
4. A locked boundary is never chosen.
5. A task's limit is the most blocking that every more urgent task tolerates, with their own reloads,
   switches and jitter counted.
6. If a task set is accepted, no job misses its deadline or takes longer than `guaranteed` when the
   kernel runs the chosen points, wherever within its jitter each job is released.
7. The three policies are compared on the same jobs, and a reload is only paid after an interruption.
8. A set is refused only if no permitted points would let every task pass the response-time test.
9. A switch or a jitter of 0 changes nothing: such a set gets the report or refusal that it would
   without the setting.
10. In every plan, each kept boundary below the most urgent task is a point.
11. In a set with no kept boundary, `kept` plays no part in the report or the refusal.
12. If `no preemption` shows no miss and gets no warning, it meets every deadline, at any offsets and
    any releases within the jitter.
13. Of equally cheap choices, one with the fewest points is taken. No permitted choice that's as
    cheap, with as few points, has a shorter longest stretch.
14. How a tie is broken changes neither which sets are accepted nor their costs, and no other way of
    breaking it among the fewest points gives any task a smaller `guaranteed`.

## Other rules
- There's one processor, with fixed priorities: the shorter deadline is more urgent.
- A task tolerates blocking B if, for some t from 1 to its deadline less its jitter, these fit in t:
  B, its own cost, and ceil((t + J) / period) jobs of each more urgent task, whose jitter is J.
  `guaranteed` is the least such t after the longest stretch below, plus the task's jitter.
- That test is cautious: it takes no credit for offsets, or for a task's last stretch being
  uninterruptible.
- The planner never gives up. It finds the exact tolerance, and README.md says when that's slow.
- A permitted boundary is one that isn't `locked`. Below the most urgent task, a permitted choice of
  points includes every boundary that's `kept`.
- Of two tasks with the same deadline, the one that's first in the input is more urgent.
- The most urgent task has no limit, and gets no points, even at kept boundaries.
- Of choices that tie in cost, in number and in their longest stretch, the one with the latest first
  point is taken, then the latest second, and so on.
- A block is also too long if it can't fit after its reload, nor joined to the blocks before it. It
  can't be joined across a kept boundary, so a kept point's reload alone can get a set refused, for
  length or for lateness.
- Of blocks that are locked together, only those that would end past the limit are named.
- Of two tasks that tolerate the same, a refusal says that the more urgent one sets the limit.
- A set is also refused if a task may be late with no blocking at all.
- A refusal goes to standard error, and nothing is simulated. Every time that it quotes includes the
  switches, and it mentions a switch or a late task's jitter only if that's above 0.
- A refusal's notes go by whether the command would accept the changed set, so by the same cautious
  test. Listing by jitter can change which task is the most urgent, and so whose kept points count.
- A job pays a switch when it starts, even on an idle processor, and whenever it resumes. Any reload
  comes after that. With chosen points or no preemption, neither can be interrupted.
- A job's deadline, response time and wait count from when it's scheduled, however late it's released.
- The simulation releases each task's first, third, fifth job and so on the whole jitter late, and
  the rest on time. Only jobs that are released before the horizon count.
- A job that's released just as the running one reaches a point interrupts it there.
- An interruption inside a block costs the dearer of the boundaries on either side, and so nothing in
  a task of one block.
- Unrestricted preemption ignores locks. It may interrupt a switch or a reload, which counts as a
  preemption, and the job later pays both again in full.
- With no preemption, a job isn't interrupted even at a kept boundary.
- A late job runs to its end, and its task's later jobs wait behind it.
- The simulation stops at the horizon. An unfinished job has missed if its deadline has come. If it
  has already waited as long as the worst finished one, the report shows `>` and its wait. A task
  with no jobs yet shows `-`.
- The default horizon is a full cycle: the hyperperiod, or with offsets, the last offset and two
  hyperperiods. A task with jitter counts as having twice its period, and its jitter added to its
  offset. If the cycle has over 10 million jobs or overflows, the horizon is the largest power of ten
  that doesn't. The report says when the horizon is less than a full cycle.
- The report has the columns `switches` and `switch time` only if the switch is above 0, and `jitter`
  only if some task's is. A switch that the horizon cuts short counts for the ticks that it got.
- `switch` may come once, before the first task, even if it's 0. A jitter is below its deadline.
- A line ends with LF or CR LF. Any other line break inside a line, such as a lone CR, is bad input,
  even in a comment.
- Task names are unique, and so are a task's block names. A name is one word, with no `#` or control
  characters.
- Each number is below 2^63, and so is the sum of a task's times and reloads with a switch for each
  block.
