// These tests run the real main on a simulated machine. This file tries its arguments and streams.
// Each kind of answer has its own file in command/, and they share the helpers and sets here.
import server/scenarios { CommandResult, run_command, start_command }
import ./command/wording { could_miss_warning }

// Runs the command once, with this as its standard input.
pub fn answer_to(input: Str, arguments: Str = "") -> CommandResult {
  var answer = CommandResult {}
  with_tool(() => { answer = run_command(arguments, input: input) })
  answer
}

pub fn expect_report(input: Str, report: Str, arguments: Str = "") {
  expect answer_to(input, arguments) == CommandResult { stdout: report }
}

pub fn expect_refused(input: Str, message: Str) {
  expect answer_to(input) == CommandResult { exit_code: 1, stderr: "{message}\n" }
}

fn with_tool(scene: fn()) {
  scenarios.run(main, autostart: false, files: [("pair", pair)], scene)
}

pub const mixer: Str = embed "../examples/mixer.tasks"

// The numbers in this set's report were worked out by hand.
pub const pair = """
  task slow period 40
    block a 5
    block b 3 reload 1
    block c 4 reload 2
  task fast period 10
    block x 2
  """

pub const pair_report = """
  Tasks, most urgent first
  task  period  deadline  work  points  reloads  longest  limit  tolerates
  fast      10        10     2       0        0        2      -          8
  slow      40        40    12       1        1        8      8         19

  Chosen points
  task  point before  runs through  reload  stretch
  fast  (start)       x                  0        2
  slow  (start)       a                  0        5
  slow  b             c                  1        8

  Simulation of 5 jobs in 40 ticks
  policy         preemptions  reload time  missed deadlines
  chosen points            0            0                 0
  unrestricted             1            2                 0
  no preemption            0            0                 0

  Worst response times
  task  deadline  guaranteed  chosen points  unrestricted  no preemption
  fast        10          10              6             2              6
  slow        40          17             14            18             14

  {could_miss_warning("slow", 12, "fast", 8)}

  """

test "a task set is read from a file or from standard input" with scenarios {
  with_tool(() => {
    expected = CommandResult { stdout: pair_report }
    expect run_command("pair") == expected
    expect run_command("", input: pair) == expected
    expect run_command("-", input: pair) == expected
  })
}

test "a file may have comments, tabs and CR LF" with scenarios {
  input = "# two tasks\r\ntask a period 12  # urgent\r\n\tblock x 4\r\n\r\ntask b period 48\r\n"
    + "\tblock p 3\r\n\tblock q 3 reload 0 locked\r\n\tblock r 3 reload 2\r\n"
  report = """
    Tasks, most urgent first
    task  period  deadline  work  points  reloads  longest  limit  tolerates
    a         12        12     4       0        0        4      -          8
    b         48        48     9       1        2        6      8         21

    Chosen points
    task  point before  runs through  reload  stretch
    a     (start)       x                  0        4
    b     (start)       q                  0        6
    b     r             r                  2        5

    Simulation of 5 jobs in 48 ticks
    policy         preemptions  reload time  missed deadlines
    chosen points            0            0                 0
    unrestricted             1            2                 0
    no preemption            0            0                 0

    Worst response times
    task  deadline  guaranteed  chosen points  unrestricted  no preemption
    a           12          10              5             4              5
    b           48          19             13            19             13

    {could_miss_warning("b", 9, "a", 8)}

    """
  scenarios.run(main, autostart: false, files: [("set.tasks", input)], () => {
    expect run_command("set.tasks") == CommandResult { stdout: report }
  })
}

test "a missing file and bad arguments exit with 2" with scenarios {
  with_tool(() => {
    expect run_command("x")
      == CommandResult { exit_code: 2, stderr: "preempt: \"x\": no such file or folder\n" }
    expect run_command("pair --what").exit_code == 2
    expect run_command("pair --horizon 0").exit_code == 2
  })
}

test "the help gives the format" with scenarios {
  with_tool(() => {
    help = run_command("--help").stdout
    expect help.contains("block NAME TIME reload N")
    expect help.contains("switch N") and help.contains("whenever a job starts or resumes")
    expect help.contains("[jitter N]") and help.contains("after it's scheduled")
    expect help.contains("[locked | kept]") and help.contains("where the code already yields")
  })
}

test "a reader that goes away ends the tool with 141" with scenarios {
  with_tool(() => {
    process = start_command("pair")
    process.close_output()
    expect process.wait_for_exit(1m) == 141
  })
}

const readme: Str = embed "../README.md"

// Returns the README's text between two marks, less the indent that sets it off as code.
fn readme_between(start: Str, end: Str) -> Text {
  rest = readme.cut_text(start).1 else panic("the README has no such mark")
  rest.cut_text(end).0.lines().map(line => "{line.trim_prefix("    ")}\n").join("")
}

test "the README's first example runs as shown" with scenarios {
  expect_report(
    readme_between("<<END\n", "    END\n"),
    readme_between("prints this report.\n\n", "\nEvery 10 ticks"),
  )
}
