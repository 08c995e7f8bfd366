// Describes no preemption as a plan with no points, so that what's proved of plans covers it too.
// Only claims use this module.
import ./blocking
import ./plan { Placed, is_plan }
import ./safety { can_wait, cost_with, is_priced, is_safe, load_of, loads_of }
import ./stretch { Stretch }
import ./task_set { Task }

// A task as it runs with no preemption: in one stretch, whatever is kept.
pub spec fn as_one_stretch(placed: Placed) -> Placed {
  cost = placed.task.switch + placed.task.blocks.sum(block => block.time)
  whole = Stretch { start: 0, end: placed.task.blocks.size, length: cost }
  Placed { ..placed, points: [], stretches: [whole], cost }
}

pub spec fn without_points(plan: [Placed]) -> [Placed] {
  plan.map(placed => as_one_stretch(placed))
}

// Whether `moved` has the plan's tasks, at any offsets.
pub spec fn differs_only_in_offsets(moved: [Placed], plan: [Placed]) -> Bool {
  moved.size == plan.size and every rank, placed in moved {
    Task { ..placed.task, offset: plan[rank].task.offset } == plan[rank].task
  }
}

// Leaving the points out makes no task dearer, so each tolerates at least what it did.
pub proof fn stays_safe_without_points(plan: [Placed], moved: [Placed]) {
  require is_plan(plan), differs_only_in_offsets(moved, plan)
  require every placed in plan {
    if placed.limit is some(limit) { cost_with(placed.task, []) <= limit.ticks }
  }

  claim is_safe(without_points(moved))

  bare = without_points(moved)
  prove every placed in bare { is_priced(placed) }
  prove every rank, placed in plan { bare[rank].cost <= placed.cost }
  prove every rank, placed in plan {
    every ticks in 0..=placed.tolerance { can_wait(bare, rank, ticks) }
  } by {
    prove blocking.is_on_time(
      load_of(bare[rank].task, bare[rank].cost),
      loads_of(plan[..rank]),
      ticks,
    )
    blocking.less_work_is_on_time(
      load_of(bare[rank].task, bare[rank].cost),
      loads_of(bare[..rank]),
      ticks,
      loads_of(plan[..rank]),
    )
  }

  prove every rank, placed in bare {
    every above in 0..rank { placed.cost <= plan[above].tolerance }
  }
}
