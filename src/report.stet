// Words the results for a person to read.
import unicode { Align }
import ./comparison { Comparison, Run }
import ./guarantee { response_bounds }
import ./kernel { Outcome, Policy }
import ./misfit { Misfit }
import ./plan { Limit, Placed }
import ./refusal { Reason, Refusal }
import ./remedy { Remedy }
import ./safety { is_safe }
import ./task_set { Span, Task }
import ./warning { Warning }

pub fn of_plan(plan: [Placed]) -> Text {
  "Tasks, most urgent first\n{task_table(plan)}\nChosen points\n{stretch_table(plan)}"
}

pub fn of_comparison(plan: [Placed], comparison: Comparison) -> Text {
  proved require is_safe(plan)

  jobs = comparison.runs[0].outcomes.sum(outcome => outcome.released)
  var heading = "Simulation of {jobs.with_noun("job", "jobs")} in {comparison.horizon.with_noun("tick", "ticks")}"
  if not comparison.covers_cycle { heading += " (less than a full cycle)" }
  "{heading}\n{policy_table(plan, comparison)}\nWorst response times\n{response_table(plan, comparison)}"
    + warning_lines(plan, comparison)
}

// The warnings follow a blank line, if there are any.
fn warning_lines(plan: [Placed], comparison: Comparison) -> Text {
  var lines = ""
  for run in comparison.runs {
    if warning.of_run(plan, run) is some(found) {
      lines.add("warning: {title(run.policy)} {of_warning(found)}\n")
    }
  }

  if lines.is_empty() { "" } else { "\n{lines}" }
}

fn of_warning(found: Warning) -> Text {
  match found {
    :late_work => "ends with late work unfinished, so a longer run may be worse for any task"
    :could_miss(task, length, limit) =>
      "could still miss a deadline: task {task} would run unbroken for {length}, {of_limit(limit)}"
  }
}

fn of_limit(limit: Limit) -> Text { "but task {limit.set_by} tolerates only {limit.ticks}" }

pub fn of_refusal(refusal: Refusal) -> Text {
  var text = of_reason(refusal.first)
  for reason in refusal.below { text.add("\n{of_reason(reason)}") }
  text
}

pub fn of_remedy(remedy: Remedy) -> Text {
  "note: the set would be accepted if {condition(remedy)}"
}

table condition(remedy: Remedy) -> Str {
  :list_by_jitter => "tasks with the same deadline were listed by jitter, largest first"
  :keep_nothing   => "no boundary were kept"
}

fn of_reason(reason: Reason) -> Text {
  match reason {
    :too_long(task, limit, misfits) =>
      misfits.map(misfit => of_misfit(task, limit, misfit)).join("\n")
    :late(task, cost) => of_lateness(task, cost)
  }
}

fn of_lateness(task: Task, cost: Span) -> Text {
  var needs = "it takes {cost} with its reloads"
  if task.switch > 0 { needs += " and switches" }
  if task.jitter > 0 { needs += ", has a jitter of {task.jitter}" }
  "refused: task {task.name} may miss its deadline of {task.deadline}, even if nothing blocks it: "
    + "{needs}, and waits for any more urgent tasks"
}

fn of_misfit(task: Task, limit: Limit, misfit: Misfit) -> Text {
  first = task.blocks[misfit.start]
  var needs = "it takes {misfit.length}"
  if misfit.start < misfit.block { needs += " from the start of block {first.name}" }
  if first.reload > 0 { needs += " with a reload of {first.reload}" }
  if task.switch > 0 {
    needs += " {if first.reload > 0 { "and" } else { "with" }} a switch of {task.switch}"
  }

  "refused: block {task.blocks[misfit.block].name} of task {task.name} is too long: {needs}, "
    + of_limit(limit)
}

fn task_table(plan: [Placed]) -> Text {
  var columns: List<Column> = [
    Column("task", plan, placed => placed.task.name),
    Column("period", plan, placed => "{placed.task.period}"),
    Column("deadline", plan, placed => "{placed.task.deadline}"),
  ]

  if has_jitter(plan) {
    columns.push(Column("jitter", plan, placed => "{placed.task.jitter}"))
  }

  columns.push(Column("work", plan, placed => "{placed.task.work()}"))
  columns.push(Column("points", plan, placed => "{placed.points.size}"))
  columns.push(Column("reloads", plan, placed => "{reload_time(placed)}"))
  if has_switch(plan) {
    columns.push(Column("switches", plan, placed => "{switch_time(placed)}"))
  }

  columns.push(Column("longest", plan, placed => "{placed.longest_stretch()}"))
  columns.push(Column("limit", plan, placed => limit_cell(placed.limit)))
  columns.push(Column("tolerates", plan, placed => "{placed.tolerance}"))
  table_of(rows_of(columns), name_columns: 1)
}

// What a job pays for its switches and for its reloads, if it's interrupted at every point.
fn switch_time(placed: Placed) -> Int { placed.stretches.size * placed.task.switch }

fn reload_time(placed: Placed) -> Int { placed.cost - placed.task.work() - switch_time(placed) }

fn limit_cell(limit: Limit?) -> Text {
  if limit is some(given) { "{given.ticks}" } else { "-" }
}

// This can have a million rows, so it's built a row at a time, which saves copying its cells.
fn stretch_table(plan: [Placed]) -> Text {
  var rows: List<List<Text>> = [["task", "point before", "runs through", "reload", "stretch"]]
  for placed in plan {
    for stretch in placed.stretches {
      first = placed.task.blocks[stretch.start]
      rows.push([
        placed.task.name,
        if stretch.start == 0 { "(start)" } else { first.name },
        placed.task.blocks[stretch.end - 1].name,
        "{first.reload}",
        "{stretch.length}",
      ])
    }
  }

  table_of(rows, name_columns: 3)
}

fn policy_table(plan: [Placed], comparison: Comparison) -> Text {
  runs = comparison.runs
  var columns: List<Column> = [
    Column("policy", runs, run => title(run.policy)),
    totals("preemptions", runs, outcome => outcome.preemptions),
    totals("reload time", runs, outcome => outcome.reload_time),
  ]

  if has_switch(plan) {
    columns.push(totals("switch time", runs, outcome => outcome.switch_time))
  }

  columns.push(totals("missed deadlines", runs, outcome => outcome.missed))
  table_of(rows_of(columns), name_columns: 1)
}

// Adds up one figure over all the tasks, for each run.
fn totals(heading: Str, runs: [Run], figure: fn(Outcome) -> Int) -> Column {
  Column(heading, runs, run => "{run.outcomes.sum(outcome => figure(outcome))}")
}

fn response_table(plan: [Placed], comparison: Comparison) -> Text {
  proved require is_safe(plan)

  var columns: List<Column> = [
    Column("task", plan, placed => placed.task.name),
    Column("deadline", plan, placed => "{placed.task.deadline}"),
    Column("guaranteed", response_bounds(plan), bound => "{bound}"),
  ]

  for run in comparison.runs {
    columns.push(Column(title(run.policy), run.outcomes, outcome => worst_response(outcome)))
  }

  table_of(rows_of(columns), name_columns: 1)
}

// A job that was still waiting at the end may already be the worst.
fn worst_response(outcome: Outcome) -> Text {
  if outcome.released == 0 { return "-" }
  time = if outcome.unfinished_age >= outcome.worst_response {
    ">{outcome.unfinished_age}"
  } else {
    "{outcome.worst_response}"
  }

  if outcome.missed == 0 { time } else { "({outcome.missed} missed) {time}" }
}

table title(policy: Policy) -> Str {
  :chosen_points => "chosen points"
  :unrestricted  => "unrestricted"
  :no_preemption => "no preemption"
}

// Every task has the same switch, so the first speaks for the set.
fn has_switch(plan: [Placed]) -> Bool { plan[0].task.switch > 0 }

fn has_jitter(plan: [Placed]) -> Bool { plan.any(placed => placed.task.jitter > 0) }

type Column { heading: Text, cells: List<Text> }

// Makes a column with a cell for each item.
fn Column.new<T>(heading: Str, items: [T], cell: fn(T) -> Text) -> Column {
  Column { heading, cells: items.map(item => cell(item)) }
}

// Returns a row of the headings, and then one for each item.
fn rows_of(columns: [Column]) -> List<List<Text>> {
  var rows: List<List<Text>> = [columns.map(column => column.heading)]
  for at in 0..columns[0].cells.size { rows.push(columns.map(column => column.cells[at])) }
  rows
}

// The first columns hold names, and the rest hold numbers.
fn table_of(rows: [List<Text>], name_columns: Size) -> Text {
  alignments =
    List.filled_by(rows[0].size, at => if at < name_columns { Align.left } else { Align.right })
  unicode.format_table(rows, alignments)
}
