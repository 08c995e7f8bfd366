// Works out the longest that each task's jobs can take under a plan.
import ./blocking { Load }
import ./plan { Placed, is_plan, is_well_placed }
import ./safety { can_wait, has_kept_points, is_priced, is_safe, load_of, loads_of }
import ./stretch { includes_kept, is_allowed, kept_are_points }
import ./task_set { Span, Ticks }

// Bounds each task's response time, given the longest stretch of the tasks below it.
pub fn response_bounds(plan: [Placed]) -> List<Span> {
  proved require is_safe(plan)
  claim result.size == plan.size and every rank, bound in result { is_guarantee(plan, rank, bound) }
  claim never panics
  claim terminates

  loads = plan.map(placed => placed.load())
  var bounds = List.filled(plan.size, Span(1)), longest_below: Ticks = 0
  for rank, placed in reverse plan {
    invariant is_longest_from(plan, rank, longest_below)

    prove loads[..rank] == loads_of(plan[..rank])

    // This is why the panic can't happen: a safe plan lets the task wait for any stretch below it.
    prove can_wait(plan, rank, longest_below)
    bounds[rank] = blocking.response_time(loads[rank], loads[..rank], longest_below)
      else panic("a stretch is longer than a more urgent task tolerates")
    longest_below = max(longest_below, placed.longest_stretch())
  }

  bounds
}

// Whether this is the task's jitter plus its response time after the longest stretch below it, and
// is in time.
pub spec fn is_guarantee(plan: [Placed], rank: Int, bound: Int) -> Bool {
  0 <= rank < plan.size and bound <= plan[rank].task.deadline and any longest: Ticks {
    is_longest_from(plan, rank + 1, longest)
      and blocking.is_response(
        load_of(plan[rank].task, plan[rank].cost),
        loads_of(plan[..rank]),
        longest,
        bound - plan[rank].task.jitter,
      )
  }
}

// Whether this is the longest stretch of the tasks from `rank` on, or 0 if there are none.
pub spec fn is_longest_from(plan: [Placed], rank: Int, longest: Int) -> Bool {
  0 <= rank
    and (every below in rank..plan.size {
      every stretch in plan[below].stretches { stretch.length <= longest }
    })
    and (longest == 0 or any below in rank..plan.size {
      any stretch in plan[below].stretches { stretch.length == longest }
    })
}

// No margin is wasted. Other permitted points that pass the test, and are as cheap and as many in
// each task, wouldn't guarantee any task a shorter response.
pub proof fn no_tie_guarantees_more(
  plan: [Placed],
  other: [Placed],
  rank: Int,
  bound: Int,
  other_bound: Int,
) {
  require is_plan(plan), is_safe(other), has_kept_points(other), other.size == plan.size
  require every at, placed in plan {
    placed.task == other[at].task
      and placed.cost == other[at].cost
      and placed.points.size == other[at].points.size
  }

  require is_guarantee(plan, rank, bound), is_guarantee(other, rank, other_bound)
  claim bound <= other_bound

  prove every longest: Ticks {
    every below in rank + 1..plan.size {
      if is_longest_from(other, rank + 1, longest) {
        every stretch in plan[below].stretches { stretch.length <= longest }
      }
    }
  } by {
    tie_is_no_shorter(plan[below], other[below], loads_of(plan[..below]), longest)
  }
}

// If other points tie with a task's own, then its own keep to any length that they do.
proof fn tie_is_no_shorter(placed: Placed, other: Placed, more_urgent: [Load], longest: Ticks) {
  require is_well_placed(placed, more_urgent), placed.limit is not none
  require is_priced(other), includes_kept(other.task.blocks, other.points)
  require other.task == placed.task,
    other.cost == placed.cost,
    other.points.size == placed.points.size
  require every stretch in other.stretches { stretch.length <= longest }
  claim every stretch in placed.stretches { stretch.length <= longest }

  task = placed.task
  kept_are_points(task.blocks, other.points)
  prove is_allowed(task.blocks, task.switch, longest, other.points)
  prove is_allowed(task.blocks, task.switch, longest, placed.points)
}
