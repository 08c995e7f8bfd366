#!/bin/sh
# Runs large task sets through the built program, $PROGRAM. A quadratic step would take hours here.
set -eu

expect_line() {
  grep -qE -- "$1" out || { echo "expected a line like '$1', but got: $(tail -n 12 out)"; exit 1; }
}

# A million blocks, of which a stretch holds up to 100,000. Every 50,000th boundary costs 1 and the
# rest cost more, so the best is a point after 100,000 blocks, and then one at each cheap boundary.
awk 'BEGIN {
  print "task urgent period 100001\nblock only 1\ntask long period 10000100\nblock b0 1"
  for (i = 1; i < 1000000; i++) print "block b" i " 1 reload " (i % 50000 ? 100 + i % 7 : 1)
}' > long
"$PROGRAM" long > out
expect_line '^long +10000100 +10000100 +1000000 +18 +18 +100000 +100000 '
expect_line '^chosen points +[0-9]+ +[0-9]+ +0$'

# With a switch and jitter, a stretch holds 10 ticks less, so every cheap boundary is a point.
{ echo 'switch 3'; sed '1s/$/ jitter 4/' long; } | "$PROGRAM" > out
expect_line '^long +10000100 +10000100 +0 +1000000 +19 +19 +60 +50004 +99993 '
expect_line '^chosen points +[0-9]+ +[0-9]+ +[0-9]+ +0$'

# A kept boundary halfway between two cheap ones takes the place of both.
sed '/^block b525000 /s/$/ kept/' long | "$PROGRAM" > out
expect_line '^long +10000100 +10000100 +1000000 +17 +116 +100000 +100000 '
expect_line '^long +b525000 +b599999 +100 +75100$'

# Every boundary is kept, so the report has a million rows.
sed 's/reload .*/reload 2 kept/' long | "$PROGRAM" > out
expect_line '^long +10000100 +10000100 +1000000 +999999 +1999998 +3 +100000 '
expect_line '^chosen points +[0-9]+ +[0-9]+ +0$'

# A kept boundary that's too dear refuses the set, and the note takes a second plan.
code=0
sed '/^block b7 /s/reload .*/reload 100000 kept/' long | "$PROGRAM" 2> out || code=$?
[ "$code" = 1 ] || { echo "expected a refusal, but got exit code $code"; exit 1; }
expect_line '^note: the set would be accepted if no boundary were kept$'

# With equal reloads, any ten points that fit are as cheap. The best share the work evenly, so that
# no stretch takes over (1,000,000 + 10 * 2) / 11, rounded up.
sed 's/reload .*/reload 2/' long | "$PROGRAM" > out
expect_line '^long +10000100 +10000100 +1000000 +10 +20 +90911 +100000 '

# A thousand tasks whose periods never line up, so the simulation runs millions of jobs.
awk 'BEGIN {
  for (task = 0; task < 1000; task++) {
    print "task t" task " period " 100003 + task * 1009 " offset " task * 37 "\nblock b0 20"
    for (i = 1; i < 10; i++) print "block b" i " 20 reload " (task + i) % 5
  }
}' | "$PROGRAM" > out
expect_line '^Simulation of [0-9],[0-9]{3},[0-9]{3} jobs in 1,000,000,000 ticks \(less than a full cycle\)$'
expect_line '^chosen points +[0-9]+ +[0-9]+ +0$'

# The default horizon is a full cycle if that has ten million jobs, but not if it has one more.
printf 'task a period 2\nblock x 1\ntask b period 19999998\nblock y 1\n' | "$PROGRAM" > out
expect_line '^Simulation of 10,000,000 jobs in 19,999,998 ticks$'
printf 'task a period 2\nblock x 1\ntask b period 20000000\nblock y 1\n' | "$PROGRAM" > out
expect_line '^Simulation of 5,000,001 jobs in 10,000,000 ticks \(less than a full cycle\)$'

# A job that's released at the horizon doesn't count toward the ten million.
jittery='task a period 4 jitter 1\nblock x 1\ntask b period 19999992 offset 1\nblock y 1'
printf "$jittery\ntask c period 19999992 offset 1\nblock z 1\n" | "$PROGRAM" > out
expect_line '^Simulation of 10,000,000 jobs in 39,999,985 ticks$'
printf "$jittery\ntask c period 19999992\nblock z 1\n" | "$PROGRAM" > out
expect_line '^Simulation of 2,500,002 jobs in 10,000,000 ticks \(less than a full cycle\)$'

# A million blocks in 100,000 tasks, of which every other task has one block that's too long.
awk 'BEGIN {
  print "task urgent period 10\nblock only 4"
  for (task = 0; task < 100000; task++) {
    print "task t" task " period " 1000 + task "\nblock b0 " (task % 2 ? 6 : 7)
    for (i = 1; i < 10; i++) print "block b" i " 5 reload 1"
  }
}' > many
awk 'BEGIN {
  for (task = 0; task < 100000; task += 2)
    print "refused: block b0 of task t" task " is too long: it takes 7, but task urgent tolerates only 6"
}' > expected
code=0
"$PROGRAM" many > out 2> err || code=$?
[ "$code" = 1 ] && [ ! -s out ] || { echo "expected only a refusal, but got exit code $code"; exit 1; }
cmp expected err
