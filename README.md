# preempt

Chooses where periodic real-time tasks may be interrupted. It works out how much blocking the more
urgent tasks tolerate, picks the cheapest boundaries that keep each stretch within that, and runs the
result on a simulated kernel beside unrestricted preemption and none.

    stet build -o tmp/preempt
    tmp/preempt examples/mixer.tasks
    tmp/preempt --horizon 100000 < examples/mixer.tasks

## The input

    task equalizer period 1000 deadline 800 offset 50  # deadline and offset are optional
      block load   30
      block filter 45 reload 28                        # resuming before this block costs 28
      block store  20 reload 14 locked                 # this boundary may not be chosen

Times are whole ticks, of any unit. A deadline is at most the period, which is its default. The task
with the shorter deadline is more urgent.

## The report

    Tasks, most urgent first
    task       period  deadline  work  points  reloads  longest  limit  tolerates
    monitors      250       200    60       0        0       60      -        140
    equalizer    1000      1000   225       2       15       96    140        520
    reverb       4000      4000   505       4       45      140    140       1530
    meters       8000      8000   370       3       67      130    140       2623

    Chosen points
    task       point before  runs through  reload  stretch
    monitors   (start)       write              0       60
    equalizer  (start)       low                0       75
    equalizer  mid           high               6       96
    equalizer  compress      store              9       69
    reverb     (start)       predelay           0       60
    reverb     comb-1        comb-2             8      118
    reverb     comb-3        comb-4            12      122
    reverb     allpass-1     allpass-2         10      110
    reverb     damp          blend             15      140
    meters     (start)       fft-1              0      130
    meters     fft-2         fft-2             45      105
    meters     fft-3         peaks             18      118
    meters     draw          draw               4       84

    Simulation of 43 jobs in 8,000 ticks
    policy         preemptions  reload time  missed deadlines
    chosen points            8          127                 0
    unrestricted            16          354                 0
    no preemption            0            0                 7

    Worst response times
    task       deadline  guaranteed  chosen points  unrestricted   no preemption
    monitors        200         200            187            60  (7 missed) 410
    equalizer      1000         500            478           359             685
    reverb         4000        1580            997          1438             850
    meters         8000        1947           1905          1980            1340

- `reloads` is what a job pays if it's interrupted at every point. That's the cost to be minimized.
- `longest` is the task's longest stretch, with its reload.
- `limit` is the least that any more urgent task `tolerates`.
- `guaranteed` bounds the response time with the chosen points, whatever the offsets are.

A set that can't be placed is refused:

    $ printf 'task a period 10\nblock x 4\ntask b period 90\nblock fft 7\n' | tmp/preempt
    refused: block fft of task b is too long: it takes 7, but task a tolerates only 6

The exit code is 0 for a plan, 1 for a refusal, 2 for bad input or arguments, and 3 if the report
couldn't be written.

## What's proved

These hold for any tasks, once they've been read, whenever the planner gives an answer.

- No stretch, with its reload, exceeds the task's limit, and no locked boundary is chosen.
- No other permitted points within that limit have a lower total cost.
- A refusal for length names at least one block, and only blocks that no stretch could hold. The
  search for them misses no block of that task that's longer than the limit.
- Every task is planned once, in order of deadline. Its limit is the least tolerance of the tasks
  above it, and each tolerance is the most blocking that passes the response-time test, with reloads
  counted.

## What's only tested

- That passing the response-time test means no deadline is missed, and that `guaranteed` holds. A
  thousand random plans are run on the kernel, and the test is compared with the worst case played a
  tick at a time.
- That the kernel is right. It's compared with one that goes a tick at a time, under each policy.
- That ties go to the fewest points, that a refusal for lateness is deserved, the lengths that a
  refusal quotes, the default horizon, reading the input and printing the report.

Overflow and indexes are checked at run time.

## Speed

Choosing points takes O(n log n) for n blocks. A million blocks take about half a second and 125 MB,
and a thousand tasks with 4.5 million simulated jobs about a second. The exact response-time test is
the slow part on extreme sets: 10,000 tasks took 44 s, and a load of 99.9999999% with periods a
billion times apart took 18 s.
