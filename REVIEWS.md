# Reviews

## 2027-01-09, at 05add02

**No bug found.**

### What was tried
- 20,000 drawn sets, and 15 more of over 64 tasks each, against a separate model written from
  README.md and NOTES.md. It tries every subset of the boundaries, and simulates a tick at a time. The
  sets mixed `locked`, `kept`, switches, jitter, offsets, tied deadlines and short horizons. Every
  figure in each report agreed, as did each refusal. So did the owner's 21 cases.
- 6,000 sets with numbers near 2^63 gave no panic. Another 2,000, scaled up to that size, gave the
  same answers, scaled.
- Odd text: a byte-order mark, CR LF, a lone CR, NULs, escape codes, wide and right-to-left names, a
  name of 100,000 letters, blocks named `kept` and `(start)`, the same file twice, and a report as
  input.
- A link, a pipe, a folder, a missing file, a full disk, and a stall of 70 s on each standard stream.
- Two million blocks, a refusal of a million lines, 5,000 tied tasks, and 1,000 tasks at 90% load each
  took under a second.

### For the owner to decide
None of these breaks a rule in SPEC.md, README.md or NOTES.md, but each could hurt a user. In the
inputs, `/` stands for a line break.

1. **The order of the input can decide whether a set is refused.** Should a refusal mention a tie, or
   should jitter break it?
   `task a period 20 / block x 4 / block z 4 reload 0 / task b period 20 jitter 10 / block y 4` is
   refused, as "task b may miss its deadline". With b written first, it's accepted.
2. **A refusal doesn't say that a kept point is the cause.** Should it?
   `task a period 10 / block x 4 / task b period 100 / block p 1 / block q 2 reload 5 kept` gives
   "block q of task b is too long: it takes 7 with a reload of 5". Without `kept`, all of b takes 3, and
   the set is accepted.
3. **A set that would meet every deadline can be refused,** since offsets get no credit. Should the
   refusal say so? In
   `task a period 10 deadline 5 / block x 4 / task b period 10 deadline 5 offset 5 / block y 4` the two
   tasks never overlap, but y is called too long.
4. **The comparison can make the points look needless.** Should the report warn of that?
   - It runs only the given offsets. With
     `task a period 20 deadline 10 / block x 4 / task b period 100 / block p 5 / block q 5 reload 1`,
     no preemption misses nothing in a full cycle. Give b `offset 19`, and it misses twice.
   - A task of one block is interrupted for free. With
     `task a period 10 / block x 4 / task b period 100 offset 9 / block y 5`, unrestricted preemption
     shows 2 preemptions and a reload time of 0.
5. **Two tasks are enough for the slow case** under Speed in README.md, and nothing is printed
   meanwhile. Is that acceptable at such a load?
   `task a period 100000000 / block x 99999999 / task b period 9000000000000000000 / block y 1` took
   21 s.
6. **If the most urgent task is late, no block is named.** In
   `task a period 10 / block x 11 / task b period 100 / block p 500`, p can never fit, but the user only
   learns that on the next run. Is that enough for the spec's "a block too long to fit is named"?
7. **A file that's cut short can still be a valid set.** Is an end marker wanted?
   `task a period 10 / block x 4 / task b period 100 / block p 4 / block q 4 reload 1 locked` is refused.
   If the last word is lost, it's accepted, with a point before q.

## 2027-01-09, at e39399c

**No bug found.** This review looked where the one above didn't.

### What was tried
- Older builds. 10,000 drawn sets without `kept` gave the same output, byte for byte, as 872e6b3 did.
  Another 10,000 gave the same as 8251a7c, with and without `switch 0` and `jitter 0`.
- Feeding a plan back in. In 5,940 accepted sets, marking chosen points `kept` and other boundaries
  `locked`, some or all of them, left the report unchanged.
- The default horizon against one 40 or 100 times as long, in about 370,000 accepted sets. No policy
  went from no misses to some, and no exact worst response changed with the chosen points or with no
  preemption. For unrestricted preemption, see 8.
- 20,000 inputs, half of them damaged at random, were called bad input just when a separate reader
  said so. The release build gave the same output on all of them.
- Arguments: 17 odd values of `--horizon`, a repeated option, two files, `--`, and file names with a
  dash, a line break or bytes that aren't UTF-8. Closed standard streams, one core, a small stack and
  an empty environment. Names with joiners, accents and no-break spaces.
- Sets of 50 to 3,000 tasks, with periods up to a million times apart and loads of up to about 99.9%.
  The slowest took 2 s.

### For the owner to decide
These go on from the list above, and none breaks a rule in SPEC.md, README.md or NOTES.md.

8. **A "full cycle" can hide that unrestricted preemption starves a task.** Should the report say when
   work is left over at the cycle's end, so that the next cycle will differ? In
   `task a period 10 / block x 1 / task b period 15 / block p 3 / block q 3 reload 9 / task c period 60 / block r 1 / block s 1 reload 5`,
   unrestricted preemption shows c with a worst response of 9 and no miss, though b does show misses.
   With `--horizon 6000`, c never finishes another job, and shows `(99 missed) >5940`.
9. **A tie in cost can use up a more urgent task's whole margin for nothing.** Should the shorter
   longest stretch break such a tie? With
   `task a period 100 / block x 10 / task b period 1000 / block p 50 / block q 40 reload 1 / block r 10 reload 1`,
   the point is before r, and a is guaranteed 100, which is its deadline. One point before q costs the
   same, and would guarantee 61.
10. **Tightening a deadline can turn a refusal into a plan,** since jitter doesn't count toward urgency.
    So 1 isn't only about ties. Should the order go by the deadline less the jitter?
    `task a period 20 deadline 19 / block x 4 / block z 4 reload 0 / task b period 20 jitter 10 / block y 4`
    is refused, as "task b may miss its deadline of 20". Give b `deadline 18`, and it's accepted.
11. **The default horizon can end before a task starts,** and the comparison then leaves that task out.
    The only signs are "less than a full cycle" and a row of `-`. Is that enough? In
    `task a period 20833 deadline 6000 / block x 5000 / task b period 3600000000000 offset 600000000000 / block p 900 / block q 900 reload 10`,
    which is an hourly job in nanoseconds, only a runs, so all three policies look alike.

## The owner's answers
The rules change for 1, 2, the first half of 4, 8 and 9. The other questions are settled as the
program stands.
