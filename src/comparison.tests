import random
import ./plan as planner
import ./samples { each_settings, periodic, random_tasks }
import ./task_set { Task }

type SmallPeriod = Int where 4 <= it <= 12
type SmallOffset = Int where 0 <= it <= 30

fn plan_of(periods: [Int], offset: Int = 0, jitter: Int = 0) -> List<Placed> {
  planner.make(periods.map(period => Task { ..periodic("t", period, [(0, 1)]), offset, jitter }))
}

test "the default horizon is a full cycle" {
  expect default_horizon(plan_of([4, 6]), 5) == 12
  expect default_horizon(plan_of([4, 6], offset: 3), 10) == 27
}

test "with jitter, a task's period counts twice, and it starts that much later" {
  expect default_horizon(plan_of([4, 6], offset: 3, jitter: 1), 100) == 52
}

test "a job that's scheduled before the horizon but released at it isn't counted" {
  plan = plan_of([101], jitter: 100)
  expect default_horizon(plan, 0) == 100
  for horizon in 1..500 {
    expect job_count(plan, horizon) == [100, 101, 302, 303].count(release => release < horizon)
  }
}

test "a cycle with too many jobs is cut to a power of ten" {
  expect default_horizon(plan_of([4, 6]), 4) == 1
  expect default_horizon(plan_of([101, 103, 107]), 30) == 1000
  expect default_horizon(plan_of([101, 103, 107]), 29) == 100
}

test "a cycle that's too long for a number is cut too" {
  most = Int.max_value()
  for plan in [
    plan_of([most, most - 1]),
    plan_of([most], offset: 1),
    plan_of([most], jitter: 1),
    plan_of([4], offset: most, jitter: 1),
  ] {
    comparison = compare(plan, none)
    expect comparison.horizon == 1_000_000_000_000_000_000 and not comparison.covers_cycle
  }
}

test "the default horizon matches one that's found by counting" (
  timings: [(SmallPeriod, SmallOffset); 3],
  max_jobs: u8,
) {
  tasks = timings.map(((period, offset)) => Task { ..periodic("t", period, [(0, 1)]), offset })
  var hyperperiod = 1
  while tasks.any(task => hyperperiod % task.period != 0) { hyperperiod += 1 }
  last_offset = tasks.map(task => Int(task.offset)).max() else panic("no tasks")
  cycle = if last_offset == 0 { hyperperiod } else { last_offset + 2 * hyperperiod }
  expected = [cycle, 10_000, 1000, 100, 10].first_where(horizon => {
    var jobs = 0
    for task in tasks {
      for time in 0..horizon {
        jobs += Int(time >= task.offset and (time - task.offset) % task.period == 0)
      }
    }

    jobs <= max_jobs
  }) else 1

  expect default_horizon(planner.make(tasks), max_jobs) == expected
}

test "a given horizon is used, and may not cover the cycle" {
  expect compare(plan_of([4, 6]), 11) is Comparison { horizon: 11, covers_cycle: false, .. }
  expect compare(plan_of([4, 6]), 12) is Comparison { horizon: 12, covers_cycle: true, .. }
}

test "each policy gets the same jobs, and only pays to reload after an interruption" {
  var rng = random.new(4)
  settings = each_settings()
  for _ in 0..300 {
    plan = planner.make(random_tasks(edit rng, settings)) catch _ { continue }
    for Run { policy, outcomes } in compare(plan, 1000).runs {
      expect outcomes.sum(outcome => outcome.released) == job_count(plan, 1000)
      for rank, outcome in outcomes {
        dearest = plan[rank].task.blocks.map(block => block.reload).max() else panic("no blocks")
        expect outcome.reload_time <= outcome.preemptions * dearest
        switch = plan[rank].task.switch
        expect outcome.finished * switch
          <= outcome.switch_time
          <= (outcome.released + outcome.preemptions) * switch
        if policy == :no_preemption or rank == 0 { expect outcome.preemptions == 0 }
      }
    }
  }
}
