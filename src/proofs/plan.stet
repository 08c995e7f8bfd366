// Why a plan that's made a task at a time is right as a whole.
part of plan

proof fn plan_is_safe(plan: [Placed]) {
  require is_plan(plan)
  claim is_safe(plan)

  prove every placed in plan { is_priced(placed) }
  prove every rank, placed in plan {
    every ticks in 0..=placed.tolerance { can_wait(plan, rank, ticks) }
  }

  prove every rank, placed in plan {
    every above in 0..rank {
      every stretch in placed.stretches { stretch.length <= plan[above].tolerance }
    }
  }
}
