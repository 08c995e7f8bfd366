// Words the results for a person to read.
import unicode { Align }
import ./comparison { Comparison }
import ./guarantee { response_bounds }
import ./kernel { Outcome, Policy }
import ./misfit { Misfit }
import ./plan { Limit, Placed }
import ./refusal { Reason, Refusal }
import ./remedy { Remedy }
import ./safety { is_safe }
import ./task_set { Span, Task }
import ./warning { Warning }

pub fn of_plan(plan: [Placed]) -> Text {
  "Tasks, most urgent first\n{task_table(plan)}\nChosen points\n{stretch_table(plan)}"
}

pub fn of_comparison(plan: [Placed], comparison: Comparison) -> Text {
  proved require is_safe(plan)

  jobs = comparison.runs[0].outcomes.sum(outcome => outcome.released)
  var heading = "Simulation of {jobs.with_noun("job", "jobs")} in {comparison.horizon.with_noun("tick", "ticks")}"
  if not comparison.covers_cycle { heading += " (less than a full cycle)" }
  "{heading}\n{policy_table(plan, comparison)}\nWorst response times\n{response_table(plan, comparison)}"
    + warning_lines(plan, comparison)
}

// The warnings follow a blank line, if there are any.
fn warning_lines(plan: [Placed], comparison: Comparison) -> Text {
  var lines = ""
  for run in comparison.runs {
    if warning.of_run(plan, run) is some(found) {
      lines.add("warning: {title(run.policy)} {of_warning(found)}\n")
    }
  }

  if lines.is_empty() { "" } else { "\n{lines}" }
}

fn of_warning(found: Warning) -> Text {
  match found {
    :late_work => "ends with late work unfinished, so a longer run may be worse for any task"
    :could_miss(task, length, limit) =>
      "could still miss a deadline: task {task} would run unbroken for {length}, {of_limit(limit)}"
  }
}

fn of_limit(limit: Limit) -> Text { "but task {limit.set_by} tolerates only {limit.ticks}" }

pub fn of_refusal(refusal: Refusal) -> Text {
  var text = of_reason(refusal.first)
  for reason in refusal.below { text.add("\n{of_reason(reason)}") }
  text
}

pub fn of_remedy(remedy: Remedy) -> Text {
  "note: the set would be accepted if {condition(remedy)}"
}

table condition(remedy: Remedy) -> Str {
  :list_by_jitter => "tasks with the same deadline were listed by jitter, largest first"
  :keep_nothing   => "no boundary were kept"
}

fn of_reason(reason: Reason) -> Text {
  match reason {
    :too_long(task, limit, misfits) =>
      misfits.map(misfit => of_misfit(task, limit, misfit)).join("\n")
    :late(task, cost) => of_lateness(task, cost)
  }
}

fn of_lateness(task: Task, cost: Span) -> Text {
  var needs = "it takes {cost} with its reloads"
  if task.switch > 0 { needs += " and switches" }
  if task.jitter > 0 { needs += ", has a jitter of {task.jitter}" }
  "refused: task {task.name} may miss its deadline of {task.deadline}, even if nothing blocks it: "
    + "{needs}, and waits for any more urgent tasks"
}

fn of_misfit(task: Task, limit: Limit, misfit: Misfit) -> Text {
  first = task.blocks[misfit.start]
  var needs = "it takes {misfit.length}"
  if misfit.start < misfit.block { needs += " from the start of block {first.name}" }
  if first.reload > 0 { needs += " with a reload of {first.reload}" }
  if task.switch > 0 {
    needs += " {if first.reload > 0 { "and" } else { "with" }} a switch of {task.switch}"
  }

  "refused: block {task.blocks[misfit.block].name} of task {task.name} is too long: {needs}, "
    + of_limit(limit)
}

fn task_table(plan: [Placed]) -> Text {
  var rows: List<List<Text>> = [
    [
      "task", "period", "deadline", "jitter", "work", "points", "reloads", "switches", "longest",
      "limit", "tolerates",
    ],
  ]

  for placed in plan {
    work = placed.task.blocks.sum(block => block.time)
    switches = placed.stretches.size * placed.task.switch
    rows.push([
      placed.task.name,
      "{placed.task.period}",
      "{placed.task.deadline}",
      "{placed.task.jitter}",
      "{work}",
      "{placed.points.size}",
      "{placed.cost - work - switches}",
      "{switches}",
      "{placed.longest_stretch()}",
      if placed.limit is some(limit) { "{limit.ticks}" } else { "-" },
      "{placed.tolerance}",
    ])
  }

  if not has_jitter(plan) { remove_column(edit rows, "jitter") }
  if not has_switch(plan) { remove_column(edit rows, "switches") }
  table_of(rows, name_columns: 1)
}

fn stretch_table(plan: [Placed]) -> Text {
  var rows: List<List<Text>> = [["task", "point before", "runs through", "reload", "stretch"]]
  for placed in plan {
    for stretch in placed.stretches {
      first = placed.task.blocks[stretch.start]
      rows.push([
        placed.task.name,
        if stretch.start == 0 { "(start)" } else { first.name },
        placed.task.blocks[stretch.end - 1].name,
        "{first.reload}",
        "{stretch.length}",
      ])
    }
  }

  table_of(rows, name_columns: 3)
}

fn policy_table(plan: [Placed], comparison: Comparison) -> Text {
  var rows: List<List<Text>> = [
    ["policy", "preemptions", "reload time", "switch time", "missed deadlines"],
  ]
  for run in comparison.runs {
    rows.push([
      title(run.policy),
      "{run.outcomes.sum(outcome => outcome.preemptions)}",
      "{run.outcomes.sum(outcome => outcome.reload_time)}",
      "{run.outcomes.sum(outcome => outcome.switch_time)}",
      "{run.outcomes.sum(outcome => outcome.missed)}",
    ])
  }

  if not has_switch(plan) { remove_column(edit rows, "switch time") }
  table_of(rows, name_columns: 1)
}

fn response_table(plan: [Placed], comparison: Comparison) -> Text {
  proved require is_safe(plan)

  var rows: List<List<Text>> = [["task", "deadline", "guaranteed"]]
  for run in comparison.runs { rows[0].push(title(run.policy)) }
  for rank, bound in response_bounds(plan) {
    task = plan[rank].task
    var row: List<Text> = [task.name, "{task.deadline}", "{bound}"]
    for run in comparison.runs { row.push(worst_response(run.outcomes[rank])) }
    rows.push(row)
  }

  table_of(rows, name_columns: 1)
}

// A job that was still waiting at the end may already be the worst.
fn worst_response(outcome: Outcome) -> Text {
  if outcome.released == 0 { return "-" }
  time = if outcome.unfinished_age >= outcome.worst_response {
    ">{outcome.unfinished_age}"
  } else {
    "{outcome.worst_response}"
  }

  if outcome.missed == 0 { time } else { "({outcome.missed} missed) {time}" }
}

table title(policy: Policy) -> Str {
  :chosen_points => "chosen points"
  :unrestricted  => "unrestricted"
  :no_preemption => "no preemption"
}

fn has_switch(plan: [Placed]) -> Bool { plan.any(placed => placed.task.switch > 0) }

fn has_jitter(plan: [Placed]) -> Bool { plan.any(placed => placed.task.jitter > 0) }

fn remove_column(edit rows: List<List<Text>>, heading: Str) {
  column = rows[0].find_where(cell => cell == heading) else panic("the table has no such column")
  for edit row in rows { _ = row.remove(column) }
}

// The first columns hold names, and the rest hold numbers.
fn table_of(rows: [List<Text>], name_columns: Size) -> Text {
  alignments =
    List.filled_by(rows[0].size, at => if at < name_columns { Align.left } else { Align.right })
  unicode.format_table(rows, alignments)
}
