// These tests run the real main on a simulated machine.
import server/scenarios { CommandResult, run_command, start_command }

// The numbers in this set's report were worked out by hand.
const pair = """
  task slow period 40
    block a 5
    block b 3 reload 1
    block c 4 reload 2
  task fast period 10
    block x 2
  """

const pair_report = """
  Tasks, most urgent first
  task  period  deadline  work  points  reloads  longest  limit  tolerates
  fast      10        10     2       0        0        2      -          8
  slow      40        40    12       1        1        8      8         19

  Chosen points
  task  point before  runs through  reload  stretch
  fast  (start)       x                  0        2
  slow  (start)       a                  0        5
  slow  b             c                  1        8

  Simulation of 5 jobs in 40 ticks
  policy         preemptions  reload time  missed deadlines
  chosen points            0            0                 0
  unrestricted             1            2                 0
  no preemption            0            0                 0

  Worst response times
  task  deadline  guaranteed  chosen points  unrestricted  no preemption
  fast        10          10              6             2              6
  slow        40          17             14            18             14

  """

fn with_tool(scene: fn()) {
  scenarios.run(main, autostart: false, files: [("pair", pair)], scene)
}

test "a task set is read from a file or from standard input" with scenarios {
  with_tool(() => {
    expected = CommandResult { stdout: pair_report }
    expect run_command("pair") == expected
    expect run_command("", input: pair) == expected
    expect run_command("-", input: pair) == expected
  })
}

test "a short horizon shows missed, unfinished and unreleased jobs" with scenarios {
  input =
    pair.replace("period 10", "period 10 offset 1") + "\ntask later period 99 offset 50\nblock z 1"
  with_tool(() => {
    expect run_command("--horizon 15", input: input).stdout.ends_with("""
      Simulation of 3 jobs in 15 ticks (less than a full cycle)
      policy         preemptions  reload time  missed deadlines
      chosen points            1            1                 0
      unrestricted             2            3                 0
      no preemption            0            0                 1

      Worst response times
      task   deadline  guaranteed  chosen points  unrestricted  no preemption
      fast         10          10              6             2  (1 missed) 13
      slow         40          18             15           >15             12
      later        99          18              -             -              -

      """)
  })
}

test "each block that's too long is named, and nothing is planned" with scenarios {
  input = """
    task fast period 10
      block x 2
    task slow period 400
      block alone 9
      block fine 6 reload 1
      block reloaded 7 reload 2
      block held 4 reload 1
      block tied 4 reload 0 locked
    """
  stderr = [
    "refused: block alone of task slow is too long: it takes 9",
    "refused: block reloaded of task slow is too long: it takes 9 with a reload of 2",
    "refused: block tied of task slow is too long: it takes 9 from the start of block held"
      + " with a reload of 1",
  ]
    .map(start => "{start}, but task fast tolerates only 8\n")
    .join("")
  with_tool(() => {
    expect run_command("", input: input) == CommandResult { exit_code: 1, stderr }
  })
}

test "a task that may be late is named" with scenarios {
  stderr = "refused: task slow may miss its deadline of 16, even if nothing blocks it: "
    + "it takes 13 with its reloads, and waits for any more urgent tasks\n"
  with_tool(() => {
    expect run_command("", input: pair.replace("40", "16"))
      == CommandResult { exit_code: 1, stderr }
  })
}

test "bad input and bad arguments exit with 2" with scenarios {
  with_tool(() => {
    expect run_command("x")
      == CommandResult { exit_code: 2, stderr: "preempt: \"x\": no such file or folder\n" }
    expect run_command("", input: "\ntask a period 5")
      == CommandResult { exit_code: 2, stderr: "preempt: line 2: the task has no blocks\n" }
    expect run_command("pair --what").exit_code == 2
    expect run_command("pair --horizon 0").exit_code == 2
  })
}

test "the help gives the format" with scenarios {
  with_tool(() => {
    expect run_command("--help").stdout.contains("block NAME TIME reload N")
  })
}

test "a reader that goes away ends the tool with 141" with scenarios {
  with_tool(() => {
    process = start_command("pair")
    process.close_output()
    expect process.wait_for_exit(1m) == 141
  })
}
