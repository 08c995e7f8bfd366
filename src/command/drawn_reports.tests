// Reads back the reports of generated sets, and holds them to the rules.
import random
import server/scenarios
import ../guarantee
import ../main { answer_to }
import ../plan { Placed }
import ../samples { Settings, random_tasks, text_of }
import ../task_set { Task }
import ./printed { stretch_rows, table_rows }

test "what's printed keeps the rules" (seed: u16, settings: Settings) with scenarios {
  var rng = random.new(seed)
  tasks = random_tasks(edit rng, settings)
  planned = plan.make(tasks) catch _ { return }
  answer = answer_to(text_of(tasks), "--horizon 500")
  expect answer.exit_code == 0 and answer.stderr == ""
  expect_true_report(answer.stdout, tasks)
  expect_proved_numbers(answer.stdout, planned)
}

// The proofs stop at the plan, so this checks the rules on what's printed, from the input alone.
fn expect_true_report(output: Str, tasks: [Task]) {
  rows = table_rows(output, "Tasks")
  responses = table_rows(output, "Worst response times")
  expect rows.size == tasks.size and responses.size == tasks.size
  has_switch = tasks.any(task => task.switch > 0)
  has_jitter = tasks.any(task => task.jitter > 0)
  chosen = table_rows(output, "Simulation")[0]
  expect chosen.cell("policy") == "chosen points" and chosen.number("missed deadlines") == 0
  expect chosen.cells.size == 4 + Int(has_switch)

  var limit: Int? = none
  for rank, task in tasks.sorted_by(task => task.deadline) {
    lengths = printed_stretches(output, task)
    points = stretch_rows(output, task.name).map(row => row.cell("point before"))
    if rank == 0 {
      expect points == ["(start)"]
    } else {
      expect task.blocks.all(block => block.boundary is not :kept or points.has(block.name))
    }

    work = task.blocks.sum(block => block.time)
    longest = lengths.max() else panic("no stretches")
    switches = lengths.size * task.switch
    row = rows[rank]
    expect row.headings == task_headings(has_jitter, has_switch) and row.cell("task") == task.name
    expect row.number("period") == task.period and row.number("deadline") == task.deadline
    expect not has_jitter or row.number("jitter") == task.jitter
    expect row.number("work") == work and row.number("points") == lengths.size - 1
    expect row.number("reloads") == lengths.sum() - work - switches
    expect not has_switch or row.number("switches") == switches
    expect row.number("longest") == longest
    expect row.cell("limit").to_int() == limit and longest <= (limit else longest)
    tolerated = row.number("tolerates")
    limit = min(tolerated, limit else tolerated)

    response = responses[rank]
    expect response.cell("task") == task.name and response.number("deadline") == task.deadline
    worst = response.cell("chosen points").trim_prefix(">").to_int() else panic("not a number")
    expect task.jitter + task.switch + work
      <= worst
      <= response.number("guaranteed")
      <= task.deadline
  }
}

fn task_headings(has_jitter: Bool, has_switch: Bool) -> List<Text> {
  var headings: List<Text> = ["task", "period", "deadline"]
  if has_jitter { headings.push("jitter") }
  headings.extend(["work", "points", "reloads"])
  if has_switch { headings.push("switches") }
  headings + ["longest", "limit", "tolerates"]
}

// Follows a task's printed stretches through its blocks, and returns their true lengths.
fn printed_stretches(output: Str, task: Task) -> List<Int> {
  var lengths = List<Int>(), start = 0
  for row in stretch_rows(output, task.name) {
    first = task.blocks[start]
    last = task.blocks.find_where(block => block.name == row.cell("runs through"))
      else panic("no such block")
    length = task.switch + first.reload + task.blocks[start..last + 1].sum(block => block.time)
    expect row.cell("point before") == if start == 0 { "(start)" } else { first.name }
    expect first.boundary is not :locked
      and row.number("reload") == first.reload
      and row.number("stretch") == length
    lengths.push(length)
    start = last + 1
  }

  expect start == task.blocks.size
  lengths
}

// The input alone only bounds these two columns, so they're compared with the proved numbers.
fn expect_proved_numbers(output: Str, planned: [Placed]) {
  expect table_rows(output, "Tasks").map(row => row.number("tolerates"))
    == planned.map(placed => Int(placed.tolerance))
  expect table_rows(output, "Worst response times").map(row => row.number("guaranteed"))
    == guarantee.response_bounds(planned).map(bound => Int(bound))
}
