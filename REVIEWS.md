# Reviews

## 2027-01-09, at 05add02

**No bug found.**

### What was tried
- 20,000 drawn sets, and 15 more of over 64 tasks each, against a separate model written from
  README.md and NOTES.md. It tries every subset of the boundaries, and simulates a tick at a time. The
  sets mixed `locked`, `kept`, switches, jitter, offsets, tied deadlines and short horizons. Every
  figure in each report agreed, as did each refusal. So did the owner's 21 cases.
- 6,000 sets with numbers near 2^63 gave no panic. Another 2,000, scaled up to that size, gave the
  same answers, scaled.
- Odd text: a byte-order mark, CR LF, a lone CR, NULs, escape codes, wide and right-to-left names, a
  name of 100,000 letters, blocks named `kept` and `(start)`, the same file twice, and a report as
  input.
- A link, a pipe, a folder, a missing file, a full disk, and a stall of 70 s on each standard stream.
- Two million blocks, a refusal of a million lines, 5,000 tied tasks, and 1,000 tasks at 90% load each
  took under a second.

### For the owner to decide
None of these breaks a rule in SPEC.md, README.md or NOTES.md, but each could hurt a user. In the
inputs, `/` stands for a line break.

1. **The order of the input can decide whether a set is refused.** Should a refusal mention a tie, or
   should jitter break it?
   `task a period 20 / block x 4 / block z 4 reload 0 / task b period 20 jitter 10 / block y 4` is
   refused, as "task b may miss its deadline". With b written first, it's accepted.
2. **A refusal doesn't say that a kept point is the cause.** Should it?
   `task a period 10 / block x 4 / task b period 100 / block p 1 / block q 2 reload 5 kept` gives
   "block q of task b is too long: it takes 7 with a reload of 5". Without `kept`, all of b takes 3, and
   the set is accepted.
3. **A set that would meet every deadline can be refused,** since offsets get no credit. Should the
   refusal say so? In
   `task a period 10 deadline 5 / block x 4 / task b period 10 deadline 5 offset 5 / block y 4` the two
   tasks never overlap, but y is called too long.
4. **The comparison can make the points look needless.** Should the report warn of that?
   - It runs only the given offsets. With
     `task a period 20 deadline 10 / block x 4 / task b period 100 / block p 5 / block q 5 reload 1`,
     no preemption misses nothing in a full cycle. Give b `offset 19`, and it misses twice.
   - A task of one block is interrupted for free. With
     `task a period 10 / block x 4 / task b period 100 offset 9 / block y 5`, unrestricted preemption
     shows 2 preemptions and a reload time of 0.
5. **Two tasks are enough for the slow case** under Speed in README.md, and nothing is printed
   meanwhile. Is that acceptable at such a load?
   `task a period 100000000 / block x 99999999 / task b period 9000000000000000000 / block y 1` took
   21 s.
6. **If the most urgent task is late, no block is named.** In
   `task a period 10 / block x 11 / task b period 100 / block p 500`, p can never fit, but the user only
   learns that on the next run. Is that enough for the spec's "a block too long to fit is named"?
7. **A file that's cut short can still be a valid set.** Is an end marker wanted?
   `task a period 10 / block x 4 / task b period 100 / block p 4 / block q 4 reload 1 locked` is refused.
   If the last word is lost, it's accepted, with a point before q.
