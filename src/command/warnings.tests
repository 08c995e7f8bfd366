// The warnings that end a report, if a policy's figures look better than they are.
import random
import server/scenarios
import ../kernel { Policy }
import ../main { answer_to, expect_report }
import ../plan { Placed }
import ../samples { Settings, each_settings, random_tasks, text_of }
import ../task_set { Task }
import ./printed { table_rows }
import ./wording { could_miss_warning, late_work_warning }

test "no preemption gets a warning if it only misses nothing by luck" with scenarios {
  input = """
    task a period 20 deadline 10
      block x 4
    task b period 100
      block p 5
      block q 5 reload 1
    """
  report = """
    Tasks, most urgent first
    task  period  deadline  work  points  reloads  longest  limit  tolerates
    a         20        10     4       0        0        4      -          6
    b        100       100    10       1        1        6      6         69

    Chosen points
    task  point before  runs through  reload  stretch
    a     (start)       x                  0        4
    b     (start)       p                  0        5
    b     q             q                  1        6

    Simulation of 6 jobs in 100 ticks
    policy         preemptions  reload time  missed deadlines
    chosen points            0            0                 0
    unrestricted             0            0                 0
    no preemption            0            0                 0

    Worst response times
    task  deadline  guaranteed  chosen points  unrestricted  no preemption
    a           10          10              4             4              4
    b          100          15             14            14             14

    {could_miss_warning("b", 10, "a", 6)}

    """
  expect_report(input, report)
}

test "the warning counts a switch, and names the first task that's too long, and who sets its limit"
    with scenarios {
  input = """
    switch 1
    task a period 40 deadline 14
      block x 3
    task b period 40 deadline 22
      block y 9
    task c period 80
      block p 4
      block q 4 reload 1
    task d period 160
      block u 6
      block v 6 reload 1
    """
  report = """
    Tasks, most urgent first
    task  period  deadline  work  points  reloads  switches  longest  limit  tolerates
    a         40        14     3       0        0         1        4      -         10
    b         40        22     9       0        0         1       10     10          8
    c         80        80     8       1        1         2        6      8         41
    d        160       160    12       1        1         2        8      8         67

    Chosen points
    task  point before  runs through  reload  stretch
    a     (start)       x                  0        4
    b     (start)       y                  0       10
    c     (start)       p                  0        5
    c     q             q                  1        6
    d     (start)       u                  0        7
    d     v             v                  1        8

    Simulation of 11 jobs in 160 ticks
    policy         preemptions  reload time  switch time  missed deadlines
    chosen points            0            0           11                 0
    unrestricted             0            0           11                 0
    no preemption            0            0           11                 0

    Worst response times
    task  deadline  guaranteed  chosen points  unrestricted  no preemption
    a           14          14              4             4              4
    b           22          22             14            14             14
    c           80          33             23            23             23
    d          160          40             36            36             36

    {could_miss_warning("c", 9, "b", 8)}

    """
  expect_report(input, report)
}

test "a task that runs unbroken for exactly its limit gets no warning" with scenarios {
  input = "switch 1\ntask a period 20 deadline 10\nblock x 3\ntask b period 100\nblock p 2\nblock q 3 reload 1"
  expect answer_to(input).stdout.ends_with(" 10\n")
  expect answer_to(input.replace("q 3", "q 4")).stdout
    .ends_with("{could_miss_warning("b", 7, "a", 6)}\n")
}

test "a policy that ends with late work unfinished gets a warning" with scenarios {
  input = """
    task a period 10
      block x 1
    task b period 15
      block p 3
      block q 3 reload 9
    task c period 60
      block r 1
      block s 1 reload 5
    """
  report = """
    Tasks, most urgent first
    task  period  deadline  work  points  reloads  longest  limit  tolerates
    a         10        10     1       0        0        1      -          9
    b         15        15     6       0        0        6      9          7
    c         60        60     2       0        0        2      7         28

    Chosen points
    task  point before  runs through  reload  stretch
    a     (start)       x                  0        1
    b     (start)       q                  0        6
    c     (start)       s                  0        2

    Simulation of 11 jobs in 60 ticks
    policy         preemptions  reload time  missed deadlines
    chosen points            0            0                 0
    unrestricted             4           36                 3
    no preemption            0            0                 0

    Worst response times
    task  deadline  guaranteed  chosen points    unrestricted  no preemption
    a           10           7              2               1              2
    b           15           9              7  (3 missed) >45              7
    c           60           9              9               9              9

    {late_work_warning("unrestricted")}

    """
  expect_report(input, report)
}

test "no preemption is only warned of late work if it has some" with scenarios {
  input = """
    task a period 10 deadline 8 offset 1
      block x 2
    task b period 40
      block p 5
      block q 5 reload 1
    """
  report = """
    Tasks, most urgent first
    task  period  deadline  work  points  reloads  longest  limit  tolerates
    a         10         8     2       0        0        2      -          6
    b         40        40    10       1        1        6      6         21

    Chosen points
    task  point before  runs through  reload  stretch
    a     (start)       x                  0        2
    b     (start)       p                  0        5
    b     q             q                  1        6

    Simulation of 2 jobs in 9 ticks (less than a full cycle)
    policy         preemptions  reload time  missed deadlines
    chosen points            1            1                 0
    unrestricted             1            1                 0
    no preemption            0            0                 1

    Worst response times
    task  deadline  guaranteed  chosen points  unrestricted  no preemption
    a            8           8              6             2  (1 missed) >8
    b           40          15             >9            >9             >9

    {late_work_warning("no preemption")}

    """
  expect_report(input, report, "--horizon 9")
}

test "work is late once its deadline has come, and warnings go in the order of the policies"
    with scenarios {
  input = """
    task a period 10
      block x 2
    task b period 40
      block p 5
      block q 3 reload 1
      block r 4 reload 9
    """
  report = """
    Tasks, most urgent first
    task  period  deadline  work  points  reloads  longest  limit  tolerates
    a         10        10     2       0        0        2      -          8
    b         40        40    12       1        1        8      8         19

    Chosen points
    task  point before  runs through  reload  stretch
    a     (start)       x                  0        2
    b     (start)       p                  0        5
    b     q             r                  1        8

    Simulation of 5 jobs in 40 ticks
    policy         preemptions  reload time  missed deadlines
    chosen points            0            0                 0
    unrestricted             3           24                 1
    no preemption            0            0                 0

    Worst response times
    task  deadline  guaranteed  chosen points    unrestricted  no preemption
    a           10          10              6               2              6
    b           40          17             14  (1 missed) >40             14

    {late_work_warning("unrestricted")}
    {could_miss_warning("b", 12, "a", 8)}

    """
  expect_report(input, report, "--horizon 40")
  expect answer_to(input, "--horizon 39").stdout
    .ends_with(" 14\n\n{could_miss_warning("b", 12, "a", 8)}\n")
}

// Returns the report's warnings about this policy.
fn warnings_of(output: Str, policy: Str) -> List<Text> {
  output.lines().filter(line => line.starts_with("warning: {policy} ")).map(line => "{line}")
}

fn shows_miss(output: Str, policy: Str) -> Bool {
  row = table_rows(output, "Simulation").first_where(row => row.cell("policy") == policy)
    else panic("no such policy")
  row.number("missed deadlines") != 0
}

// Works out the warning about other offsets from the input and the printed limits.
fn expect_true_warning(output: Str, tasks: [Task]) {
  rows = table_rows(output, "Tasks")
  var too_long = List<Text>()
  for rank, task in tasks.sorted_by(task => task.deadline) {
    length = task.switch + task.blocks.sum(block => block.time)
    tightest = rows[..rank].min_by(row => row.number("tolerates")) else continue
    limit = tightest.number("tolerates")
    if length > limit {
      too_long.push(could_miss_warning(task.name, length, tightest.cell("task"), limit))
    }
  }

  expect warnings_of(output, "no preemption").filter(line => line.contains("could still miss"))
    == too_long.first_items(if shows_miss(output, "no preemption") { 0 } else { 1 })
}

test "the warning about other offsets is the one that the input calls for" (
  seed: u16,
  settings: Settings,
) with scenarios {
  var rng = random.new(seed)
  tasks = random_tasks(edit rng, settings)
  answer = answer_to(text_of(tasks), "--horizon 500")
  if answer.exit_code == 0 { expect_true_warning(answer.stdout, tasks) }
}

// Whether a job is late without points, if each task in turn starts a tick before all the others.
fn misses_at_other_offsets(tasks: [Task]) -> Bool {
  start = tasks.sum(task => task.jitter)
  tasks.any(first => {
    moved =
      tasks.map(task => Task { ..task, offset: start - task.jitter + Int(task.name != first.name) })
    kernel.run(plan.make(moved), :no_preemption, 500).any(outcome => outcome.missed > 0)
  })
}

test "if no preemption shows no miss and gets no warning, other offsets bring none" with scenarios {
  var rng = random.new(7), trusted = 0, lucky = 0
  settings = each_settings()
  for _ in 0..400 {
    tasks = random_tasks(edit rng, settings)
    answer = answer_to(text_of(tasks), "--horizon 60")
    if answer.exit_code == 1 or shows_miss(answer.stdout, "no preemption") { continue }
    if misses_at_other_offsets(tasks) {
      expect warnings_of(answer.stdout, "no preemption").size == 1
      lucky += 1
    }

    trusted += Int(warnings_of(answer.stdout, "no preemption").is_empty())
  }

  expect trusted > 20 and lucky > 5
}

const policy_titles: List<Text> = ["chosen points", "unrestricted", "no preemption"]

// Whether some task's oldest unfinished job is due by the horizon.
fn ends_behind(planned: [Placed], policy: Policy, horizon: Int) -> Bool {
  for rank, outcome in kernel.run(planned, policy, horizon) {
    task = planned[rank].task
    if task.offset + outcome.finished * task.period + task.deadline <= horizon { return true }
  }

  false
}

// A late job is seldom unfinished for long, so this tries every horizon, in sets that miss.
test "a policy is said to end with late work just when a job that's due is unfinished"
    with scenarios {
  var rng = random.new(8), tried = 0
  settings = each_settings()
  missing: Policy = each(:unrestricted, :no_preemption)
  while tried < 3 {
    tasks = random_tasks(edit rng, settings)
    planned = plan.make(tasks) catch _ { continue }
    if kernel.run(planned, missing, 80).all(outcome => outcome.missed == 0) { continue }
    tried += 1
    for horizon in 1..=100 {
      output = answer_to(text_of(tasks), "--horizon {horizon}").stdout
      for at, title in policy_titles {
        expect warnings_of(output, title).has(late_work_warning(title))
          == ends_behind(planned, Policy.all[at], horizon)
      }
    }
  }
}
