// The reports of sets with kept boundaries.
import server/scenarios
import ../main { answer_to, expect_report, mixer }
import ./printed { stretch_rows, table_rows }
import ./wording { could_miss_warning }

test "a kept boundary is a point, though the task would fit without it" with scenarios {
  input = """
    task a period 20
      block x 4
    task b period 40 offset 17
      block p 3
      block q 5 reload 2 kept
    """
  report = """
    Tasks, most urgent first
    task  period  deadline  work  points  reloads  longest  limit  tolerates
    a         20        20     4       0        0        4      -         16
    b         40        40     8       1        2        7     16         22

    Chosen points
    task  point before  runs through  reload  stretch
    a     (start)       x                  0        4
    b     (start)       p                  0        3
    b     q             q                  2        7

    Simulation of 7 jobs in 97 ticks
    policy         preemptions  reload time  missed deadlines
    chosen points            2            4                 0
    unrestricted             2            4                 0
    no preemption            0            0                 0

    Worst response times
    task  deadline  guaranteed  chosen points  unrestricted  no preemption
    a           20          11              4             4              9
    b           40          14             14            14              8

    """
  expect_report(input, report)
}

test "the other points are chosen around a kept one" with scenarios {
  input = """
    task a period 20 deadline 14
      block x 4
    task b period 60 offset 10
      block p 4
      block q 4 reload 2 kept
      block r 4 reload 2
      block s 4 reload 1
    """
  report = """
    Tasks, most urgent first
    task  period  deadline  work  points  reloads  longest  limit  tolerates
    a         20        14     4       0        0        4      -         10
    b         60        60    16       2        3       10     10         29

    Chosen points
    task  point before  runs through  reload  stretch
    a     (start)       x                  0        4
    b     (start)       p                  0        4
    b     q             r                  2       10
    b     s             s                  1        5

    Simulation of 9 jobs in 130 ticks
    policy         preemptions  reload time  missed deadlines
    chosen points            2            2                 0
    unrestricted             2            4                 0
    no preemption            0            0                 0

    Worst response times
    task  deadline  guaranteed  chosen points  unrestricted  no preemption
    a           14          14              6             4             10
    b           60          27             21            22             16

    {could_miss_warning("b", 16, "a", 10)}

    """
  expect_report(input, report)
}

test "`kept` has no effect in the most urgent task, and may be a block's name" with scenarios {
  input = """
    task b period 40
      block p 3
      block kept 5 reload 2
    task a period 20
      block x 2
      block y 2 reload 3 kept
    """
  report = """
    Tasks, most urgent first
    task  period  deadline  work  points  reloads  longest  limit  tolerates
    a         20        20     4       0        0        4      -         16
    b         40        40     8       0        0        8     16         24

    Chosen points
    task  point before  runs through  reload  stretch
    a     (start)       y                  0        4
    b     (start)       kept               0        8

    Simulation of 3 jobs in 40 ticks
    policy         preemptions  reload time  missed deadlines
    chosen points            0            0                 0
    unrestricted             0            0                 0
    no preemption            0            0                 0

    Worst response times
    task  deadline  guaranteed  chosen points  unrestricted  no preemption
    a           20          12              4             4              4
    b           40          12             12            12             12

    """
  expect_report(input, report)
}

test "kept points cost a switch, and lower the limit of the tasks below" with scenarios {
  input = """
    switch 1
    task a period 30
      block x 4
    task b period 60 deadline 40
      block p 4
      block q 4 reload 2 kept
      block r 4 reload 3 kept
    task c period 120
      block u 6
      block v 6 reload 1
      block w 6 reload 2
    """
  report = """
    Tasks, most urgent first
    task  period  deadline  work  points  reloads  switches  longest  limit  tolerates
    a         30        30     4       0        0         1        5      -         25
    b         60        40    12       2        5         3        8     25         10
    c        120       120    18       2        3         3        9     10         36

    Chosen points
    task  point before  runs through  reload  stretch
    a     (start)       x                  0        5
    b     (start)       p                  0        5
    b     q             q                  2        7
    b     r             r                  3        8
    c     (start)       u                  0        7
    c     v             v                  1        8
    c     w             w                  2        9

    Simulation of 7 jobs in 120 ticks
    policy         preemptions  reload time  switch time  missed deadlines
    chosen points            1            2            8                 0
    unrestricted             1            2            8                 0
    no preemption            0            0            7                 0

    Worst response times
    task  deadline  guaranteed  chosen points  unrestricted  no preemption
    a           30          14              6             5             12
    b           40          39             18            18             18
    c          120          54             45            45             37

    {could_miss_warning("c", 19, "b", 10)}

    """
  expect_report(input, report)
}

test "the mixer's equalizer needs no other point if it yields before high" with scenarios {
  input = mixer.replace("reload 25", "reload 25 kept")
  output = answer_to(input).stdout
  expect table_rows(output, "Tasks")[1].cells
    == ["equalizer", "1000", "1000", "225", "1", "25", "130", "140", "510"]
  expect stretch_rows(output, "equalizer").map(row => row.cells)
    == [["equalizer", "(start)", "mid", "0", "120"], ["equalizer", "high", "store", "25", "130"]]
}
