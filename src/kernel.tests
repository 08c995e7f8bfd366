import random
import ./plan as planner
import ./samples { Settings, all_features, each_settings, periodic, random_tasks }
import ./task_set { Task }

type PlainJob {
  rank: Size,
  scheduled: Int,
  block: Size = 0,
  into_block: Int = 0,
  switch: Int,
  reload: Int = 0,
}

fn PlainJob.may_stop(self, placed: Placed, policy: Policy) -> Bool {
  match policy {
    :chosen_points => @into_block == 0 and placed.stretches.any(stretch => stretch.start == @block)
    :unrestricted => true
    :no_preemption => false
  }
}

// The plain kernel keeps every job in a list, and decides afresh at each tick.
fn run_by_ticks(plan: [Placed], policy: Policy, horizon: Int) -> List<Outcome> {
  run_by_ticks_with(plan, policy, horizon, (rank, nth) => if nth % 2 == 1 {
    plan[rank].task.jitter
  } else {
    0
  })
}

// `delay` says how late a task's nth job is, counting from 1.
fn run_by_ticks_with(
  plan: [Placed],
  policy: Policy,
  horizon: Int,
  delay: fn(Size, Int) -> Int,
) -> List<Outcome> {
  var outcomes = List.filled(plan.size, Outcome {}), jobs = List<PlainJob>()
  var running: Size? = none, may_stop = true
  for now in 0..horizon {
    for rank, Placed { task, .. } in plan {
      if now < task.offset { continue }
      lateness = (now - task.offset) % task.period
      if lateness == delay(rank, (now - task.offset) / task.period + 1) {
        jobs.push(PlainJob { rank, scheduled: now - lateness, switch: task.switch })
        outcomes[rank].released += 1
      }
    }

    var at = jobs.find_min_by(job => (job.rank, job.scheduled)) else continue
    if running is some(previous) and previous != at {
      if may_stop {
        edit job = jobs[previous]
        touched = plan[job.rank].task.blocks[job.block..].first_items(
          if job.into_block == 0 { 1 } else { 2 }
        )
        job.reload = touched.map(block => block.reload).max() else panic("no block")
        job.switch = plan[job.rank].task.switch
        outcomes[job.rank].preemptions += 1
      } else {
        at = previous
      }
    }

    running = at
    edit job = jobs[at]
    edit outcome = outcomes[job.rank]
    task = plan[job.rank].task
    if job.switch > 0 {
      job.switch -= 1
      outcome.switch_time += 1
      may_stop = policy == :unrestricted
      continue
    }

    if job.reload > 0 {
      job.reload -= 1
      outcome.reload_time += 1
      may_stop = policy == :unrestricted
      continue
    }

    job.into_block += 1
    if job.into_block == task.blocks[job.block].time {
      (job.block, job.into_block) = (job.block + 1, 0)
    }

    may_stop = job.may_stop(plan[job.rank], policy)
    if job.block == task.blocks.size {
      outcome.finished += 1
      outcome.worst_response = max(outcome.worst_response, now + 1 - job.scheduled)
      if now >= job.scheduled + task.deadline { outcome.missed += 1 }
      _ = jobs.remove(at)
      running = none
    }
  }

  for job in jobs {
    edit outcome = outcomes[job.rank]
    outcome.unfinished_age = max(outcome.unfinished_age, horizon - job.scheduled)
    if job.scheduled + plan[job.rank].task.deadline <= horizon { outcome.missed += 1 }
  }

  outcomes
}

fn random_plan(edit rng: random.Rng, settings: Settings) -> List<Placed> {
  loop {
    return planner.make(random_tasks(edit rng, settings)) catch _ { continue }
  }
}

test "the three policies, worked by hand" {
  fast = Task { ..periodic("fast", 10, [(0, 2)]), offset: 1 }
  plan = planner.make([fast, periodic("slow", 40, [(0, 5), (1, 3), (2, 4)])])
  summary = Policy.all.map(policy => run(plan, policy, 40).map(outcome => [
    Int(outcome.preemptions),
    outcome.reload_time,
    outcome.missed,
    outcome.worst_response,
  ]))

  // Slow runs 0-5 and 7-15. Unrestricted, it runs 0-1, 3-11 and 13-19. With none, it runs 0-12.
  expect summary[0] == [[0, 0, 0, 6], [1, 1, 0, 15]]
  expect summary[1] == [[0, 0, 0, 2], [2, 3, 0, 19]]
  expect summary[2] == [[0, 0, 1, 13], [0, 0, 0, 12]]
}

test "only unrestricted preemption interrupts a switch, which is then paid again in full" {
  fast = Task { ..periodic("fast", 20, [(0, 2)]), offset: 1, switch: 3 }
  plan = planner.make([fast, Task { ..periodic("slow", 40, [(0, 4), (2, 6)]), switch: 3 }])

  // Slow switches 0-1, 6-9, and works 9-19. Otherwise it switches 0-3, and works 3-13.
  expect run(plan, :unrestricted, 20)[1]
    == Outcome { released: 1, finished: 1, preemptions: 1, switch_time: 4, worst_response: 19 }
  expect run(plan, each(:chosen_points, :no_preemption), 20)[1]
    == Outcome { released: 1, finished: 1, switch_time: 3, worst_response: 13 }
}

test "every other job is released late, and its time counts from when it was scheduled" {
  plan = planner.make([Task { ..periodic("a", 10, [(0, 2)]), offset: 1, jitter: 4 }])
  policy = each(Policy.all)

  // The jobs are scheduled at 1, 11 and 21, and released at 5, 11 and 25.
  expect [5, 6, 11, 12, 25, 26].map(horizon => Int(run(plan, policy, horizon)[0].released))
    == [0, 1, 1, 2, 2, 3]
  expect run(plan, policy, 6) == [Outcome { released: 1, unfinished_age: 5 }]
  expect run(plan, policy, 25) == [Outcome { released: 2, finished: 2, worst_response: 6 }]
}

test "a job that never gets past its reload is counted as missed" {
  plan =
    planner.make([periodic("fast", 10, [(0, 2)]), periodic("slow", 40, [(0, 5), (1, 3), (9, 4)])])
  expect run(plan, :unrestricted, 100)[1]
    == Outcome { released: 3, missed: 2, preemptions: 9, reload_time: 72, unfinished_age: 100 }
}

test "the largest times don't overflow" {
  most = Int.max_value()
  fast = Task { ..periodic("fast", most / 2, [(0, 1)]), offset: 1 }
  slow = periodic("slow", most, [(0, most / 4), (most / 8, most / 4), (most / 8, most / 8)])
  late_start = Task { ..periodic("last", most, [(0, 5)]), offset: most - 1 }
  outcomes = run(planner.make([fast, slow, late_start]), each(Policy.all), most)
  expect outcomes.map(outcome => Int(outcome.finished)) == [2, 1, 0]
}

test "the largest switches don't overflow" {
  most = Int.max_value()
  fast = Task { ..periodic("fast", most, [(0, 1)]), offset: 1, switch: most / 2 - 1 }
  slow = Task { ..periodic("slow", most, [(0, 1), (1, 1)]), switch: most / 2 - 1 }
  policy = each(Policy.all)
  outcomes = run(planner.make([fast, slow]), policy, most)
  expect outcomes.map(outcome => Int(outcome.switch_time))
    == [most / 2 - 1, most / 2 - 1 + Int(policy == :unrestricted)]
}

test "a release that jitter puts past the largest time doesn't overflow" {
  most = Int.max_value()
  task = Task { ..periodic("a", most, [(0, 1)]), jitter: most - 1 }
  expect run(planner.make([task]), :chosen_points, most)
    == [Outcome { released: 1, finished: 1, worst_response: most }]
  expect run(planner.make([Task { ..task, offset: most - 1 }]), :chosen_points, most)
    == [Outcome {}]
}

test "more tasks than one word of ready bits holds" {
  plan = planner.make(List.filled_by(150, at => periodic("t{at}", 700 + at % 9, [(0, 2), (1, 2)])))
  policy = each(Policy.all)
  expect run(plan, policy, 1500) == run_by_ticks(plan, policy, 1500)
}

test "the kernel matches one that goes a tick at a time" {
  var rng = random.new(2)
  settings = each_settings()
  policy = each(Policy.all)
  for _ in 0..300 {
    plan = random_plan(edit rng, settings)
    horizon = 1 + rng.below(500)
    expect run(plan, policy, horizon) == run_by_ticks(plan, policy, horizon)
  }
}

// The seed is generated, so a longer search tries new plans.
test "the kernel matches at every horizon, wherever that cuts a job" (
  seed: u16,
  settings: Settings,
) {
  var rng = random.new(seed)
  plan = random_plan(edit rng, settings)
  for policy in Policy.all {
    for horizon in 1..=60 {
      expect run(plan, policy, horizon) == run_by_ticks(plan, policy, horizon)
    }
  }
}

fn without_kept(take tasks: List<Task>) -> List<Task> {
  for edit task in tasks {
    task.blocks = task.blocks.map(block => if block.boundary is :kept {
      Block { ..block, boundary: :free }
    } else {
      block
    })
  }

  tasks
}

test "kept boundaries change nothing for unrestricted preemption, or for none" {
  var rng = random.new(6)
  policy: Policy = each(:unrestricted, :no_preemption)
  for _ in 0..300 {
    plan = random_plan(edit rng, all_features)
    plain = planner.make(without_kept(plan.map(placed => placed.task)))
    expect run(plan, policy, 500) == run(plain, policy, 500)
  }
}

test "with the chosen points, no job is late or outlasts its bound" {
  var rng = random.new(3), late_without_points = 0
  settings = each_settings()
  for _ in 0..1000 {
    plan = random_plan(edit rng, settings)
    bounds = response_bounds(plan)
    for rank, outcome in run(plan, :chosen_points, 3000) {
      expect outcome.missed == 0 and outcome.finished > 0
      expect outcome.worst_response <= bounds[rank] and outcome.unfinished_age < bounds[rank]
    }

    late_without_points += Int(run(plan, :no_preemption, 3000).any(outcome => outcome.missed > 0))
  }

  expect late_without_points > 100  // The sets are tight enough for the points to matter.
}

// Draws how late each job is. The ends of the range do the most harm, so they come up often.
fn random_delays(edit rng: random.Rng, task: Task) -> Delays {
  var delays = List<Ticks>()
  for _ in 0..1 + rng.below(40) {
    delays.push([0, task.jitter, rng.below(task.jitter + 1)][rng.below(3)])
  }

  delays
}

test "the guarantee holds wherever within its jitter each job is released" {
  var rng = random.new(5)
  settings = Settings {
    has_jitter: true,
    has_switch: each(false, true),
    may_keep: each(false, true),
  }

  for _ in 0..300 {
    plan = random_plan(edit rng, settings)
    delays = plan.map(placed => random_delays(edit rng, placed.task))
    outcomes = run_with_delays(plan, delays, :chosen_points, 1000)
    expect outcomes == run_by_ticks_with(plan, :chosen_points, 1000, (rank, nth) => {
      delays[rank][(nth - 1) % delays[rank].size]
    })

    for rank, bound in response_bounds(plan) {
      expect outcomes[rank].missed == 0 and outcomes[rank].finished > 0
      expect outcomes[rank].worst_response <= bound and outcomes[rank].unfinished_age < bound
    }
  }
}
