import cli
import io
import system
import ./comparison
import ./parser
import ./plan
import ./remedy
import ./report
import ./task_set { Span }

const refused_code: u8 = 1
const bad_input_code: u8 = 2
const lost_output_code: u8 = 3

// Chooses the cheapest preemption points for the periodic tasks in FILE, or on standard input.
//
//   switch N                                  at most once, before the first task
//   task NAME period N [deadline N] [offset N] [jitter N]
//   block NAME TIME                           a task's first block
//   block NAME TIME reload N [locked | kept]  each later one, with the boundary before it
//
// A `locked` boundary is never a point. A `kept` one is where the code already yields, so it's
// always a point, and the others are chosen around it. It has no effect in the most urgent task.
//
// The kernel spends `switch` ticks whenever a job starts or resumes. A job may be released up to
// `jitter` ticks after it's scheduled, which must be below its deadline. Its deadline and response
// time still count from the scheduled time. Both settings default to 0.
data Options {
  file: cli.FileOrDash?,
  horizon: Span?,  // simulate N ticks, in place of one full cycle of the periods
}

Options is cli.Cli { file as "FILE" }

fn main() -> u8 {
  options = cli.read<Options>("preempt") catch e { return cli.report(e) }
  input = io.reader_or_stdin(options.file?.path()).read_all() catch e {
    return complain(bad_input_code, "{e}")
  }

  tasks = parser.parse(input) catch mistake {
    return complain(bad_input_code, "line {mistake.line}: {mistake.problem.message}")
  }

  placed = plan.make(tasks) catch refusal {
    // The refusal goes out first, as trying the remedies may take much longer than finding it did.
    io.print_error(report.of_refusal(refusal))
    for found in remedy.find(tasks) { io.print_error(report.of_remedy(found)) }
    return refused_code
  }

  simulated = comparison.compare(placed, options.horizon)
  output = "{report.of_plan(placed)}\n{report.of_comparison(placed, simulated)}"
  io.with_stdout(add => add(output)) catch e {
    return complain(lost_output_code, "the report is incomplete: {e}")
  }

  0
}

fn complain(exit_code: u8, message: Str) -> u8 {
  io.report(exit_code, "preempt: {system.unquoted_line(message)}")
}
