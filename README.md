# preempt

`preempt` is a command that chooses where real-time tasks may be interrupted. It's for programs, such
as a digital stage mixer, whose tasks repeat on one processor with fixed priorities. Interrupting a
task there costs time, because it must then *reload* its data into the cache. But never interrupting it
can make a more urgent task late.

You describe each task as a chain of *blocks*, and give the cost of reloading at each *boundary* between
two of them. The command chooses a few boundaries as *points*, which are the only places where the task
may be interrupted. They cut it into *stretches*, each of which runs without a break. The points are
the cheapest that keep every stretch short enough for the more urgent tasks to meet their deadlines.

## A small example

Run this in the project's folder. It builds the command, and gives it two tasks.

    stet build -o tmp/preempt
    tmp/preempt <<END
    task monitor period 10
      block mix   4
    task reverb period 50
      block read  2
      block comb  3 reload 2
      block damp  3 reload 1
      block blend 2 reload 2
      block write 3 reload 1
    END

The command prints this report.

    Tasks, most urgent first
    task     period  deadline  work  points  reloads  longest  limit  tolerates
    monitor      10        10     4       0        0        4      -          6
    reverb       50        50    13       2        2        6      6         15

    Chosen points
    task     point before  runs through  reload  stretch
    monitor  (start)       mix                0        4
    reverb   (start)       comb               0        5
    reverb   damp          blend              1        6
    reverb   write         write              1        4

    Simulation of 6 jobs in 50 ticks
    policy         preemptions  reload time  missed deadlines
    chosen points            1            1                 0
    unrestricted             2            3                 0
    no preemption            0            0                 1

    Worst response times
    task     deadline  guaranteed  chosen points  unrestricted  no preemption
    monitor        10          10              8             4  (1 missed) 11
    reverb         50          27             22            28             17

Every 10 ticks, `monitor` has a *job* that takes 4, so it can wait for up to 6. That's the limit on each
stretch of `reverb`, which therefore gets points before `damp` and `write`. The last two tables come
from a simulated kernel, which runs the same jobs under three *policies*. With the chosen points, every
job is on time. Unrestricted preemption spends longer reloading, and with no preemption, `monitor`
misses a deadline.

The command also reads a file, such as the larger example that's included. It normally simulates one
full cycle of the periods, and `--horizon` sets another number of ticks.

    tmp/preempt examples/mixer.tasks
    tmp/preempt --horizon 100000 examples/mixer.tasks

The exit code is 0 for a plan, 1 if the set is refused, 2 for bad input or arguments, and 3 if the
report couldn't be written.

## The input

This shows every part of the format.

    switch 3                            # optional, and at most once, before the first task
    task equalizer period 1000 deadline 800 offset 50 jitter 10  # only period is required
      block load   30
      block filter 45 reload 28         # resuming before this block costs 28
      block store  20 reload 14 locked  # this boundary may not be chosen
      block send   10 reload 5 kept     # the code already yields at this one

Times are whole ticks, of any unit. A task's first job is scheduled at its offset, which defaults to 0,
and another after each period. Each is due a deadline later. That's at most the period, which is its
default. The task with the shorter deadline is more urgent.

**`switch N`** is what the kernel spends whenever a job starts, even on an idle processor, or resumes
after an interruption. Any reload follows that, and passing a point uninterrupted is free. So every
stretch counts one switch, the first too, and a point costs its reload plus a switch. Only
unrestricted preemption can interrupt a switch, and the job then pays a whole one again. A task's
times and reloads, with a switch for each block, must total below 2^63.

**`jitter N`** says that a task's jobs may be released up to N ticks late, and must be below its
deadline. They're still scheduled every period from the offset, and a job's deadline, response time
and wait all count from its scheduled time. Jitter doesn't change a task's urgency. The simulation
releases each task's first, third, fifth job and so on the whole jitter late, and the rest on time. It
only counts jobs that are released before the horizon.

The switch and the jitter default to 0, and a 0 changes nothing.

**`kept`** says that the code already yields before this block, as a bought filter might. That
boundary is then a point, even if the task would fit without it, and the task's other points are the
cheapest around it. It's a point like any other: it starts a stretch, costs its reload and a switch,
and has an unmarked row in the report. So its reload can make a block too long, or a task late. It
changes nothing for unrestricted preemption or for none, nor in the most urgent task of all, which
nothing can interrupt.

Any block but a task's first may be `kept`, once, after its reload. A boundary can't be both `locked`
and `kept`.

## The report

The tables have these columns, among others.

- `work` is the time of a task's own blocks.
- `reloads` is what a job pays to reload if it's interrupted at every point. With a switch above 0,
  a column `switches` gives its switch time in that case. Their sum is the cost to be minimized.
- `longest` is the task's longest stretch. Like `stretch`, it includes the switch and the reload.
  `work` and the reload columns include no switches.
- `tolerates` is the longest that a less urgent task may keep this one waiting, which is called
  *blocking*. `limit` is the least that any more urgent task tolerates.
- A job's *response time* runs from when it's scheduled to when it ends. `guaranteed` bounds it with the
  chosen points, whatever the offsets are, and wherever within its jitter each job is released.
- With a switch above 0, the policies gain `switch time`: the ticks spent switching before the
  horizon, unfinished switches included. If any task has jitter, the first table gains `jitter`.

Of equally cheap choices, the command takes those with the fewest points, and of those, one whose
longest stretch is shortest. That costs nothing, and leaves the more urgent tasks the most margin.

The comparison flatters unrestricted preemption. The input only prices boundaries, so an interruption
inside a block costs the dearer of those on either side, which is nothing in a task of one block.

### Warnings

Any warnings end the report, after a blank line, in the order of the policies. The exit code is still 0.

    warning: unrestricted ends with late work unfinished, so a longer run may be worse for any task

A policy gets this if, at the horizon, it has an unfinished job whose deadline has come. That work
would carry over, so even a full cycle may show a task with no miss that starves in later ones. Try a
longer `--horizon`.

    warning: no preemption could still miss a deadline: task b would run unbroken for 10, but task a tolerates only 6

The simulation only tries the offsets that you gave, so `no preemption` may miss nothing by luck. If it
shows no miss, but some task's work and one switch exceed its `limit`, this names the most urgent such
task, and the task that sets its limit. With no miss and no warning, `no preemption` meets every
deadline, at any offsets and any releases within the jitter.

## Refusals

A set is refused if a block is too long to fit, or a task may be late even with no blocking. The
refusal goes to standard error.

    $ printf 'task a period 10\nblock x 4\ntask b period 90\nblock fft 7\ntask c period 100\nblock fir 8\n' | tmp/preempt
    refused: block fft of task b is too long: it takes 7, but task a tolerates only 6
    refused: block fir of task c is too long: it takes 8, but task a tolerates only 6

The times that it quotes include any switches, as in `it takes 7 with a reload of 3 and a switch of 2`.

A refusal begins with the most urgent task that fails, for length or for lateness. Every less urgent
task is then held to that task's limit, and each block that's too long for it is named, in order of
urgency and then in its task's order. None of those tasks is called late. If the most urgent task of
all is late, there's no limit, so its line is the only one.

The true limits further down may be lower, so mending all that's named can still bring another
refusal.

Notes may follow the refusal's lines on standard error, whether it's for length or for lateness. Each
appears just when it's true, which is found by planning the set again with that change alone.

    note: the set would be accepted if tasks with the same deadline were listed by jitter, largest first

Of tasks with the same deadline, the first in the input is more urgent, though one with more jitter has
less time to spare. Tasks whose jitters are equal too keep their order. The command never reorders
them for you.

    note: the set would be accepted if no boundary were kept

A kept point's reload or switch is the cause, though maybe not in the task that's named. Locked
boundaries stay locked. If both notes are true, this one comes second, and a set that needs both
changes at once gets neither.

## What's proved

The compiler proves the statements in this section for every input, when you run `stet prove`.

Points are *permitted* if none is locked and, below the most urgent task, they include every kept
boundary. A task passes *the test* if its jitter, any blocking by a less urgent task, its own time and
the more urgent jobs that could arrive meanwhile all fit within its deadline, with reloads and switches
counted. NOTES.md has the formula.

**The input**
- Parsing any text ends without a panic.
- In each task that's read, the first block has no reload, `locked` or `kept`, the jitter is below the
  deadline, and the times, reloads and switches total below 2^63.
- A set that's read has at least one task, and all of its tasks have the same switch.
- Planning those tasks ends in a plan or a refusal, without a panic, though not always soon (see
  Speed).

**A plan**
- Every task is planned once, in order of deadline, with ties in the input's order.
- No stretch, with its switch and reload, exceeds the task's limit, and no locked boundary is chosen.
- The most urgent task has no points. In every other task, each kept boundary is a point.
- A task's points are the cheapest permitted ones within its limit, and of equally cheap choices, the
  fewest. A point costs its reload and a switch. No permitted choice that's as cheap, with as few
  points, has a shorter longest stretch.
- A task tolerates the most blocking with which it still passes the test. Its limit is the least that
  any more urgent task tolerates.
- Changing several tasks' points at once wouldn't help: no permitted choice that lets every task pass
  the test is cheaper for any task.
- `guaranteed` is the response time that the test gives, jitter included, when the longest stretch of
  any less urgent task blocks the job. It's within the deadline, and working it out can't panic.
- No other permitted points that pass the test, and are as cheap and as few in every task, would give
  any task a smaller `guaranteed`.

**A refusal**
- A set is refused only if no permitted points would let every task pass the test, in that order of
  urgency. Another order might pass, even one that only swaps tasks with the same deadline. And the
  test is cautious, so a refused set might still meet its deadlines.
- It begins with the most urgent task that fails, under the limit that those above it set.
- If that task fails for length, it names the blocks that no stretch could finish within the limit:
  at least one, all of them, and no others. It gives each one's shortest stretch. A block that only
  lacks room because later ones are locked to it isn't named, but lies in a stretch that's given.
- If that task fails for lateness, it gives the task's time with its cheapest points, which fails the
  test even with no blocking.
- It then names just those blocks of less urgent tasks that are too long for the same limit, each once
  and in order. Each would make a more urgent task fail the test. None of those tasks is called late.
- If the most urgent task of all is late, no block is named.
- Each note is given just when the changed set would be accepted, and finding that out ends without a
  panic. Making the change, which is to relist the tasks or to free the kept boundaries, is only tested.

**The simulation**
- With the chosen points, no job misses its deadline or takes longer than `guaranteed`, at any
  offsets and any horizon. That holds wherever within its jitter each job is released, and not just
  for the releases that the report simulates.
- If `no preemption` shows no miss and gets no warning, it misses no deadline at any offsets, any
  horizon and any releases within the jitter.
- Each policy gets the same jobs: all that are released before the horizon.
- A task with no preemptions counted pays no reloads.
- These hold whenever the simulation ends without a panic. Overflow and indexes, there and in the
  report, are only checked at run time.

## What's only tested

The rest has no proof. `stet test --scripts` tries it on examples and on generated sets.

- The simulation's figures are compared, under each policy, with those of a kernel that goes a tick at
  a time. That's the only check that each job takes its full time, each interruption is counted, and
  the right switches and reloads are charged. The proof only shows that with the chosen points, jobs
  take no longer than planned. It says nothing of unrestricted preemption's response times or misses,
  and of no preemption's only what's above.
- Tests check that late work is warned of just when there is some, and that the warning about other
  offsets comes only when it should, and names the right tasks.
- They check that the tasks that are read are the ones that were written, and that bad input is refused.
- The proofs stop before any text is printed. So tests read generated reports and refusals back, and
  check them and the exit codes against the plan or the refusal.
- They check that a switch or a jitter of 0 changes nothing in what's printed, and that `kept` changes
  nothing for unrestricted preemption or for none.
- They check the default horizon, which of two tasks that tolerate the same is said to set a limit, and
  which points are taken of those that tie in their longest stretch too.

## Speed

Choosing points takes O(n log n) for n blocks, however many choices tie. A million blocks take about
half a second and 175 MB, and a thousand tasks with 4.5 million simulated jobs about a second. The
exact response-time test is the slow part on extreme sets: 10,000 tasks took 44 s. Keeping all of a
million boundaries makes a report of a million rows, in under a second and 370 MB.

That test also slows down without limit as the load nears 100%, if the periods are far apart. Tasks
of one tick each, with periods of 2, 4, 8 and so on, took half a second for 24 tasks (a load of
99.99999%), and two minutes for 32. Each further task doubles that.

Two tasks are enough for that slow case. This set takes over 20 s, and nothing is printed meanwhile.

    task a period 100000000
      block x 99999999
    task b period 9000000000000000000
      block y 1

A refused set is planned again for each note whose advice would change it, and that takes as long as
running the changed set would, less the simulation. The refusal's own lines are printed first.
