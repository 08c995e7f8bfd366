import random
import ./plan { make }
import ./samples { each_settings, random_tasks }

test "an unfinished job is shown once it has waited as long as the worst finished one" {
  outcome = Outcome { released: 2, finished: 1, worst_response: 5 }
  expect worst_response(Outcome { ..outcome, unfinished_age: 4 }) == "5"
  expect worst_response(Outcome { ..outcome, unfinished_age: 5 }) == ">5"
  expect worst_response(Outcome { ..outcome, unfinished_age: 9, missed: 1 }) == "(1 missed) >9"
}

// Returns the rank of the first task that fails, and its limit, from the plans that are accepted.
fn first_failure(ranked: [Task]) -> (Int, Limit?) {
  var limit: Limit? = none
  for rank in 0..ranked.size {
    planned = make(copy ranked[..rank + 1]) catch _ { return (rank, limit) }
    tightest = planned.min_by(placed => placed.tolerance) else panic("an empty plan")
    limit = Limit { ticks: tightest.tolerance, set_by: tightest.task.name }
  }

  panic("no task fails")
}

// Tries every permitted start for a stretch that finishes this block. The latest wins a tie.
fn shortest_stretch(task: Task, last: Size) -> Misfit {
  var stretches = List<Misfit>(), work = 0
  for start, first in reverse task.blocks[..last + 1] {
    work += first.time
    if first.boundary is not :locked {
      stretches.push(Misfit { block: last, start, length: task.switch + first.reload + work })
    }

    if first.boundary is :kept { break }
  }

  stretches.min_by(stretch => stretch.length) else panic("the first block is locked")
}

fn too_long_lines(task: Task, limit: Limit?) -> List<Text> {
  given = limit else return []
  List
    .filled_by(task.blocks.size, at => shortest_stretch(task, at))
    .filter(stretch => stretch.length > given.ticks)
    .map(misfit => of_misfit(task, given, misfit))
}

fn refusal_text(tasks: [Task]) -> Text? {
  _ = make(copy tasks) catch refusal { return of_refusal(refusal) }
  none
}

test "a refusal names just the blocks that are too long, from the first task that fails on down" {
  var rng = random.new(1), below_long = 0, below_late = 0
  settings = each_settings()
  for _ in 0..12_000 {
    tasks = random_tasks(edit rng, settings)
    message = refusal_text(tasks) else continue
    ranked = tasks.sorted_by(task => task.deadline)
    (rank, limit) = first_failure(ranked)
    own = too_long_lines(ranked[rank], limit)
    below = ranked[rank + 1..].flat_map(task => too_long_lines(task, limit))
    lines = message.lines().map(line => "{line}")
    if own.is_empty() {
      expect lines[0].starts_with("refused: task {ranked[rank].name} may miss its deadline")
      expect lines[1..] == below
      below_late += below.size
    } else {
      expect lines == own + below
      below_long += below.size
    }
  }

  // The sets have plenty of blocks to name below a task that fails in either way.
  expect below_long > 100 and below_late > 100
}
