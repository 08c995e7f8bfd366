// The reports of accepted sets, to the letter.
import server/scenarios
import ../main { answer_to, expect_report, mixer, pair, pair_report }
import ./wording { could_miss_warning }

test "a tie in cost goes to the fewest points" with scenarios {
  input = """
    task a period 20 deadline 14
      block x 3
    task b period 60
      block p 4
      block q 4 reload 1
      block r 4 reload 2
      block s 4 reload 1
    """
  report = """
    Tasks, most urgent first
    task  period  deadline  work  points  reloads  longest  limit  tolerates
    a         20        14     3       0        0        3      -         11
    b         60        60    16       1        2       10     11         33

    Chosen points
    task  point before  runs through  reload  stretch
    a     (start)       x                  0        3
    b     (start)       q                  0        8
    b     r             s                  2       10

    Simulation of 4 jobs in 60 ticks
    policy         preemptions  reload time  missed deadlines
    chosen points            0            0                 0
    unrestricted             0            0                 0
    no preemption            0            0                 0

    Worst response times
    task  deadline  guaranteed  chosen points  unrestricted  no preemption
    a           14          13              3             3              3
    b           60          24             19            19             19

    {could_miss_warning("b", 16, "a", 11)}

    """
  expect_report(input, report)
}

test "a tie in cost goes to the points that leave more urgent tasks the most margin"
    with scenarios {
  input = """
    task a period 100
      block x 10
    task b period 1000
      block p 50
      block q 40 reload 1
      block r 10 reload 1
    """
  report = """
    Tasks, most urgent first
    task  period  deadline  work  points  reloads  longest  limit  tolerates
    a        100       100    10       0        0       10      -         90
    b       1000      1000   100       1        1       51     90        799

    Chosen points
    task  point before  runs through  reload  stretch
    a     (start)       x                  0       10
    b     (start)       p                  0       50
    b     q             r                  1       51

    Simulation of 11 jobs in 1,000 ticks
    policy         preemptions  reload time  missed deadlines
    chosen points            0            0                 0
    unrestricted             1            1                 0
    no preemption            0            0                 0

    Worst response times
    task  deadline  guaranteed  chosen points  unrestricted  no preemption
    a          100          61             20            10             20
    b         1000         121            110           121            110

    {could_miss_warning("b", 100, "a", 90)}

    """
  expect_report(input, report)
}

test "points that don't affect the longest stretch come as late as they can" with scenarios {
  input = """
    task a period 20 deadline 11
      block x 2
    task b period 100
      block p 9
      block q 4 reload 1
      block r 4 reload 1
      block s 2 reload 1
    """
  report = """
    Tasks, most urgent first
    task  period  deadline  work  points  reloads  longest  limit  tolerates
    a         20        11     2       0        0        2      -          9
    b        100       100    19       2        2        9      9         69

    Chosen points
    task  point before  runs through  reload  stretch
    a     (start)       x                  0        2
    b     (start)       p                  0        9
    b     q             r                  1        9
    b     s             s                  1        3

    Simulation of 6 jobs in 100 ticks
    policy         preemptions  reload time  missed deadlines
    chosen points            0            0                 0
    unrestricted             1            1                 0
    no preemption            0            0                 0

    Worst response times
    task  deadline  guaranteed  chosen points  unrestricted  no preemption
    a           11          11              3             2              3
    b          100          25             21            24             21

    {could_miss_warning("b", 19, "a", 9)}

    """
  expect_report(input, report)
}

test "a short horizon shows missed, unfinished and unreleased jobs" with scenarios {
  input =
    pair.replace("period 10", "period 10 offset 1") + "\ntask later period 99 offset 50\nblock z 1"
  expect answer_to(input, "--horizon 15").stdout.ends_with("""
    Simulation of 3 jobs in 15 ticks (less than a full cycle)
    policy         preemptions  reload time  missed deadlines
    chosen points            1            1                 0
    unrestricted             2            3                 0
    no preemption            0            0                 1

    Worst response times
    task   deadline  guaranteed  chosen points  unrestricted  no preemption
    fast         10          10              6             2  (1 missed) 13
    slow         40          18             15           >15             12
    later        99          18              -             -              -

    """)
}

test "a cycle that's too long for a number is cut short" with scenarios {
  input = """
    task a period 4000000000000000000
      block x 1
    task b period 6000000000000000000
      block y 2
    """
  report = """
    Tasks, most urgent first
    task               period             deadline  work  points  reloads  longest                limit            tolerates
    a     4000000000000000000  4000000000000000000     1       0        0        1                    -  3999999999999999999
    b     6000000000000000000  6000000000000000000     2       0        0        2  3999999999999999999  5999999999999999996

    Chosen points
    task  point before  runs through  reload  stretch
    a     (start)       x                  0        1
    b     (start)       y                  0        2

    Simulation of 2 jobs in 1,000,000,000,000,000,000 ticks (less than a full cycle)
    policy         preemptions  reload time  missed deadlines
    chosen points            0            0                 0
    unrestricted             0            0                 0
    no preemption            0            0                 0

    Worst response times
    task             deadline  guaranteed  chosen points  unrestricted  no preemption
    a     4000000000000000000           3              1             1              1
    b     6000000000000000000           3              3             3              3

    """
  expect_report(input, report)
}

test "a switch counts in every stretch, and gets its own columns" with scenarios {
  input = """
    switch 2
    task a period 20
      block x 6
    task b period 60
      block p 3
      block q 4 reload 1
      block r 4 reload 3
      block s 3 reload 1
    """
  report = """
    Tasks, most urgent first
    task  period  deadline  work  points  reloads  switches  longest  limit  tolerates
    a         20        20     6       0        0         2        8      -         12
    b         60        60    14       1        3         4       12     12         15

    Chosen points
    task  point before  runs through  reload  stretch
    a     (start)       x                  0        8
    b     (start)       q                  0        9
    b     r             s                  3       12

    Simulation of 4 jobs in 60 ticks
    policy         preemptions  reload time  switch time  missed deadlines
    chosen points            0            0            8                 0
    unrestricted             1            3           10                 0
    no preemption            0            0            8                 0

    Worst response times
    task  deadline  guaranteed  chosen points  unrestricted  no preemption
    a           20          20             12             8             12
    b           60          37             24            37             24

    {could_miss_warning("b", 16, "a", 12)}

    """
  expect_report(input, report)
}

test "jitter gets its own column, and a longer cycle" with scenarios {
  input = """
    switch 0
    task a jitter 4 period 10
      block x 2
    task b period 20 jitter 3 offset 1
      block p 3
      block q 3 reload 1
    task c period 40 jitter 0
      block y 2
    """
  report = """
    Tasks, most urgent first
    task  period  deadline  jitter  work  points  reloads  longest  limit  tolerates
    a         10        10       4     2       0        0        2      -          4
    b         20        20       3     6       1        1        4      4          5
    c         40        40       0     2       0        0        2      4         12

    Chosen points
    task  point before  runs through  reload  stretch
    a     (start)       x                  0        2
    b     (start)       p                  0        3
    b     q             q                  1        4
    c     (start)       y                  0        2

    Simulation of 15 jobs in 84 ticks
    policy         preemptions  reload time  missed deadlines
    chosen points            2            2                 0
    unrestricted             4            4                 0
    no preemption            0            0                 0

    Worst response times
    task  deadline  guaranteed  chosen points  unrestricted  no preemption
    a           10          10              6             6              9
    b           20          16             11            14             11
    c           40          13              2             2              2

    {could_miss_warning("b", 6, "a", 4)}

    """
  expect_report(input, report)
}

test "a job that's released after the horizon isn't counted, and an unfinished switch is"
    with scenarios {
  input = """
    switch 3
    task a period 20 offset 1
      block x 2
    task b period 40
      block p 4
      block q 6 reload 2
    task c period 50 offset 20 jitter 5
      block y 1
    """
  report = """
    Tasks, most urgent first
    task  period  deadline  jitter  work  points  reloads  switches  longest  limit  tolerates
    a         20        20       0     2       0        0         3        5      -         15
    b         40        40       0    10       0        0         3       13     15         17
    c         50        50       5     1       0        0         3        4     15         13

    Chosen points
    task  point before  runs through  reload  stretch
    a     (start)       x                  0        5
    b     (start)       q                  0       13
    c     (start)       y                  0        4

    Simulation of 3 jobs in 23 ticks (less than a full cycle)
    policy         preemptions  reload time  switch time  missed deadlines
    chosen points            0            0            8                 0
    unrestricted             1            0            9                 0
    no preemption            0            0            8                 0

    Worst response times
    task  deadline  guaranteed  chosen points  unrestricted  no preemption
    a           20          18             17             5             17
    b           40          27             13            19             13
    c           50          32              -             -              -

    """
  expect_report(input, report, "--horizon 23")
}

test "the mixer" with scenarios {
  report = """
    Tasks, most urgent first
    task       period  deadline  work  points  reloads  longest  limit  tolerates
    monitors      250       200    60       0        0       60      -        140
    equalizer    1000      1000   225       2       15       96    140        520
    reverb       4000      4000   505       4       45      140    140       1530
    meters       8000      8000   370       3       67      130    140       2623

    Chosen points
    task       point before  runs through  reload  stretch
    monitors   (start)       write              0       60
    equalizer  (start)       low                0       75
    equalizer  mid           high               6       96
    equalizer  compress      store              9       69
    reverb     (start)       predelay           0       60
    reverb     comb-1        comb-2             8      118
    reverb     comb-3        comb-4            12      122
    reverb     allpass-1     allpass-2         10      110
    reverb     damp          blend             15      140
    meters     (start)       fft-1              0      130
    meters     fft-2         fft-2             45      105
    meters     fft-3         peaks             18      118
    meters     draw          draw               4       84

    Simulation of 43 jobs in 8,000 ticks
    policy         preemptions  reload time  missed deadlines
    chosen points            8          127                 0
    unrestricted            16          354                 0
    no preemption            0            0                 7

    Worst response times
    task       deadline  guaranteed  chosen points  unrestricted   no preemption
    monitors        200         200            187            60  (7 missed) 410
    equalizer      1000         500            478           359             685
    reverb         4000        1580            997          1438             850
    meters         8000        1947           1905          1980            1340

    """
  expect_report(mixer, report)
}

test "the mixer with a switch and jitter" with scenarios {
  input = "switch 3\n" + mixer.replace("deadline 200", "deadline 200 jitter 10")
  report = """
    Tasks, most urgent first
    task       period  deadline  jitter  work  points  reloads  switches  longest  limit  tolerates
    monitors      250       200      10    60       0        0         3       63      -        127
    equalizer    1000      1000       0   225       2       15         9       99    127        489
    reverb       4000      4000       0   505       5       65        18      125    127       1398
    meters       8000      8000       0   370       4       97        15      121    127       2324

    Chosen points
    task       point before  runs through  reload  stretch
    monitors   (start)       write              0       63
    equalizer  (start)       low                0       78
    equalizer  mid           high               6       99
    equalizer  compress      store              9       72
    reverb     (start)       predelay           0       63
    reverb     comb-1        comb-2             8      121
    reverb     comb-3        comb-4            12      125
    reverb     allpass-1     allpass-2         10      113
    reverb     damp          swap              15       83
    reverb     blend         blend             20       83
    meters     (start)       window             0       73
    meters     fft-1         fft-1             30       93
    meters     fft-2         fft-2             45      108
    meters     fft-3         peaks             18      121
    meters     draw          draw               4       87

    Simulation of 89 jobs in 16,010 ticks
    policy         preemptions  reload time  switch time  missed deadlines
    chosen points           28          314          345                 0
    unrestricted            54         1566          423                 0
    no preemption            0            0          261                28

    Worst response times
    task       deadline  guaranteed  chosen points  unrestricted    no preemption
    monitors        200         198            141            73  (28 missed) 425
    equalizer      1000         563            396           413              715
    reverb         4000        1648           1030          1670              862
    meters         8000        2447           1950          2680             1361

    """
  expect_report(input, report)
}

test "a setting of 0 changes nothing" with scenarios {
  expect_report("switch 0\n" + pair.replace("period", "jitter 0 period"), pair_report)
}
