// A simulated fixed-priority kernel for one processor.
//
// It jumps from one event to the next, so its cost depends on the number of jobs and not of ticks.
// Releases wait in a heap, ready tasks are bits, and a binary search finds where a job can next
// stop.
part proofs/kernel, proofs/stops, proofs/turns, proofs/deadlines

import ./blocking
import ./guarantee { is_guarantee, is_longest_from, response_bounds }
import ./no_preemption { as_one_stretch, without_points }
import ./plan { Placed }
import ./rank_set { RankSet }
import ./release_pattern { Delays, job_delay, simulated_delays }
import ./safety { is_priced, is_safe, load_of, loads_of }
import ./stretch { overhead_at, total_overhead }
import ./task_set { Block, Span, Task, Ticks }

// Where a job may be interrupted.
pub type Policy = chosen_points | unrestricted | no_preemption

// What happened to one task's jobs. Their times count from when they were scheduled.
pub data Outcome {
  released: Ticks = 0,
  finished: Ticks = 0,
  missed: Ticks = 0,
  preemptions: Ticks = 0,
  reload_time: Ticks = 0,
  switch_time: Ticks = 0,
  worst_response: Ticks = 0,  // Of the jobs that finished.
  unfinished_age: Ticks = 0,  // How long the oldest unfinished job had waited at the end.
}

// A boundary, `at` ticks into a job's own work. To go on from there after a break takes
// `overhead`, which is a switch and then any reload.
type Stop { at: Ticks, overhead: Ticks }

// A task as the kernel sees it. Its jobs run in order, and a late one still runs to its end.
type Thread {
  period: Span,
  deadline: Span,
  offset: Ticks,
  delays: Delays,
  switch: Ticks,
  stops: List<Stop>,  // These include the job's start and its end.
  stops_anywhere: Bool,
  work_done: Ticks = 0,
  overhead_left: Ticks,
  switch_left: Ticks,  // The part of `overhead_left` that comes first.
  outcome: Outcome = Outcome {},
}
  claim if @outcome.preemptions == 0 {
    @overhead_left == @switch_left and @outcome.reload_time == 0
  }

// A rank is a task's place in the plan, so the lowest is the most urgent.
type Release { time: Ticks, rank: Size }

type Kernel {
  horizon: Span,
  now: Ticks = 0,
  threads: List<Thread>,
  releases: Heap<Release>,  // Each task's next one, if that's before the horizon.
  ready: RankSet,           // The ranks that have an unfinished job.
  running: Size? = none,    // The rank whose job is part done, and still has its data in the cache.
}

// When the simulation releases a job. The first is job 0. This doesn't use `simulated_delays`, so
// that a slip there can't change the claims too.
spec fn simulated_release(task: Task, job: Int) -> Int {
  task.offset + job * task.period + if job % 2 == 0 { task.jitter } else { 0 }
}

// Whether these outcomes count just the jobs that are released before the horizon, and no reloads
// for a task that's never interrupted.
pub spec fn is_fair_run(plan: [Placed], horizon: Int, outcomes: [Outcome]) -> Bool {
  outcomes.size == plan.size and every rank, outcome in outcomes {
    (every job: Ticks {
      (job < outcome.released) == (simulated_release(plan[rank].task, job) < horizon)
    }) and (outcome.preemptions > 0 or outcome.reload_time == 0)
  }
}

// Whether no job was late or took longer than its task's bound, and each that's that old has ended.
pub spec fn keeps_bounds(
  plan: [Placed],
  bounds: [Span],
  horizon: Int,
  outcomes: [Outcome],
) -> Bool {
  outcomes.size == plan.size and bounds.size == plan.size and every rank, outcome in outcomes {
    task = plan[rank].task
    outcome.missed == 0
      and outcome.worst_response <= bounds[rank] <= task.deadline
      and outcome.unfinished_age < bounds[rank]
      and task.offset + outcome.finished * task.period + bounds[rank] > horizon
  }
}

// The points that jobs stop at under this policy, unless it's unrestricted.
spec fn as_run(placed: Placed, policy: Policy) -> Placed {
  if policy == :no_preemption { as_one_stretch(placed) } else { placed }
}

spec fn plan_as_run(plan: [Placed], policy: Policy) -> [Placed] {
  if policy == :no_preemption { without_points(plan) } else { plan }
}

// Runs the tasks from time 0 to the horizon, and returns their outcomes in the plan's order.
pub fn run(plan: [Placed], policy: Policy, horizon: Span) -> List<Outcome> {
  claim is_fair_run(plan, horizon, result)
  claim if policy == :chosen_points and is_safe(plan) {
    keeps_bounds(plan, response_bounds(plan), horizon, result)
  }

  run_with_delays(plan, plan.map(placed => simulated_delays(placed.task)), policy, horizon)
}

spec fn are_within_jitter(plan: [Placed], delays: [Delays]) -> Bool {
  delays.size == plan.size and every rank, placed in plan {
    every delay in delays[rank] { delay <= placed.task.jitter }
  }
}

// Real releases may fall anywhere within the jitter. This takes any such delays, so that the
// guarantee is proved for all of them, and not just for those that `run` tries.
fn run_with_delays(
  plan: [Placed],
  delays: [Delays],
  policy: Policy,
  horizon: Span,
) -> List<Outcome> {
  proved require are_within_jitter(plan, delays)
  claim result.size == plan.size and every rank, outcome in result {
    counts_releases(plan[rank].task, delays[rank], horizon, outcome.released)
      and (outcome.preemptions > 0 or outcome.reload_time == 0)
  }

  claim if policy == :chosen_points and is_safe(plan) {
    keeps_bounds(plan, response_bounds(plan), horizon, result)
  }

  // Nor is any job late with no preemption, if the tasks pass the test without their points.
  claim if policy == :no_preemption and is_safe(without_points(plan)) {
    every outcome in result { outcome.missed == 0 }
  }

  spec followed = plan_as_run(plan, policy)
  spec is_planned = policy != :unrestricted and is_safe(followed)
  spec bounds: [Span] = if is_planned { response_bounds(followed) } else { [] }
  var kernel = Kernel.new(plan, delays, policy, horizon)
  proof starts_on_course(kernel, followed, bounds)
  while kernel.now < horizon {
    invariant is_running(kernel, plan, delays, horizon) and tracks_jobs(kernel)
    invariant kernel.now <= horizon
    invariant if is_planned { is_on_course(kernel, followed, bounds) }

    spec earlier = kernel
    kernel.release_due_jobs()
    proof releases_keep_course(earlier, kernel, followed, bounds)
    spec before = kernel
    kernel.dispatch()
    proof turn_keeps_course(before, kernel, followed, bounds)
  }

  spec last = kernel
  kernel.release_due_jobs()
  proof releases_keep_course(last, kernel, followed, bounds)
  prove every rank, thread in kernel.threads {
    counts_releases(plan[rank].task, delays[rank], horizon, thread.outcome.released)
  } by {
    all_are_released(kernel, plan, delays, horizon, rank)
  }

  kernel.threads.map(thread => thread.outcome_at(horizon))
}

fn Kernel.new(plan: [Placed], delays: [Delays], policy: Policy, horizon: Span) -> Kernel {
  proved require are_within_jitter(plan, delays)
  claim is_running(result, plan, delays, horizon) and tracks_jobs(result)
  claim if policy != :unrestricted and is_safe(plan_as_run(plan, policy)) {
    is_at_start(result, plan_as_run(plan, policy))
  }

  threads = List.filled_by(plan.size, rank => Thread.new(plan[rank], delays[rank], policy))
  var releases = List<Release>()
  for rank, thread in threads {
    invariant every release in releases {
      release.rank < rank
        and release.time == next_release_of(threads[release.rank])
        and release.time < horizon
    }

    invariant every other in 0..plan.size {
      releases.count(release => release.rank == other)
        == Int(other < rank and next_release_of(threads[other]) < horizon)
    }

    if thread.next_release(horizon) is some(time) { releases.push(Release { time, rank }) }
  }

  Kernel { horizon, threads, releases: Heap.of(releases, is_earlier), ready: RankSet(plan.size) }
}

fn is_earlier(a: Release, b: Release) -> Bool { a.time < b.time }

fn Kernel.release_due_jobs(edit self) {
  proved require is_queued(@releases.items(), @threads, @horizon) and tracks_jobs(self)
  claim tracks_jobs(self)
  claim is_queued(@releases.items(), @threads, @horizon)
    and has_same_schedules(@threads, old @threads)
  claim every release in @releases.items() { release.time > @now }
  claim only_releases(old @threads, @threads)

  while @releases.peek() is some(Release { time, rank }) and time <= @now {
    invariant is_queued(@releases.items(), @threads, @horizon)
      and has_same_schedules(@threads, old @threads)

    // A release leaves every job's progress and results alone.
    invariant tracks_jobs(self) and only_releases(old @threads, @threads)

    spec releases = @releases.items()
    spec threads = @threads
    edit thread = @threads[rank]
    thread.outcome.released += 1
    @ready.add(rank)
    if thread.next_release(@horizon) is some(next) {
      @releases.replace_first(Release { time: next, rank }, is_earlier)
    } else {
      @releases.pop(is_earlier)
    }

    proof first_is_released(releases, threads, @releases.items(), @threads, @horizon)
  }
}

// Runs the most urgent job until it ends, or can stop for the next release.
fn Kernel.dispatch(edit self) {
  proved require tracks_jobs(self) and @now < next_event(self)
  claim tracks_jobs(self)
  claim has_same_schedules(@threads, old @threads)
  claim every rank, thread in @threads {
    thread.outcome.released == (old @threads)[rank].outcome.released
  }

  claim if are_at_stops(old @threads) and old @now < @horizon {
    is_turn(old self, self) and (@now >= @horizon or are_at_stops(@threads))
  }

  next_release = @releases.peek()?.time else @horizon
  rank = @ready.lowest() else {
    @now = next_release
    return
  }

  if @running is some(previous) and previous != rank { @threads[previous].interrupt() }
  spec before = @threads[rank]
  prove rank == first_waiting(old @threads)
  edit thread = @threads[rank]
  ticks = min(thread.time_to_stop(next_release - @now), @horizon - @now)
  prove if is_at_stop(before) {
    pays_its_way(before, before.time_to_stop(next_release - @now))
  }

  thread.advance(ticks)
  @now += ticks
  @running = rank
  if thread.time_left() == 0 {
    thread.finish_job(@now)
    @running = none
    if not thread.has_job() { @ready.remove(rank) }
  }
}

fn Thread.new(placed: Placed, take delays: Delays, policy: Policy) -> Thread {
  claim result.period == placed.task.period and result.offset == placed.task.offset
  claim result.delays == old delays and result.outcome == Outcome {}

  spec followed = as_run(placed, policy)
  spec is_planned = policy != :unrestricted and is_priced(followed)
  claim if is_planned {
    runs_as_placed(result, followed) and is_at_stop(result) and result.work_done == 0
  }

  blocks = placed.task.blocks
  switch = placed.task.switch
  starts: List<Size> = match policy {
    :chosen_points => placed.stretches.map(stretch => stretch.start)
    :unrestricted => List.filled_by(blocks.size, at => at)
    :no_preemption => [0]
  }

  var stops = List<Stop>(), work: Ticks = 0
  for at, block in blocks {
    invariant work == work_before(blocks, at)

    // Each stretch that has begun has its stop.
    invariant if is_planned { has_stops_before(stops, followed, at) }

    if starts.get(stops.size) == at {
      stops.push(Stop { at: work, overhead: switch + block.reload })
    }

    work += block.time
  }

  prove if is_planned {
    follows_stretches(stops + [Stop { at: work, overhead: 0 }], followed)
  } by {
    last_stop_completes(stops, followed, work)
  }

  stops.push(Stop { at: work, overhead: 0 })
  Thread {
    period: placed.task.period,
    deadline: placed.task.deadline,
    offset: placed.task.offset,
    delays,
    switch,
    stops,
    stops_anywhere: policy == :unrestricted,
    overhead_left: switch,
    switch_left: switch,
  }
}

fn Thread.has_job(self) -> Bool { @outcome.finished < @outcome.released }

// Returns when the next job is released, if that's before the horizon.
fn Thread.next_release(self, horizon: Span) -> Ticks? {
  claim if result is some(time) {
    time == next_release_of(self) and time < horizon
  } else {
    next_release_of(self) >= horizon
  }

  job = @outcome.released
  since_first = try job.checked_mul(@period)
  scheduled = try since_first.checked_add(@offset)
  delay = job_delay(@delays, job)
  if delay < horizon - scheduled { scheduled + delay } else { none }
}

// How long ago the oldest unfinished job was scheduled.
fn Thread.age(self, now: Ticks) -> Ticks { now - (@offset + @outcome.finished * @period) }

fn Thread.time_left(self) -> Ticks { @overhead_left + (@stops[@stops.size - 1].at - @work_done) }

fn Thread.first_stop_from(self, work: Ticks) -> Size {
  @stops.partition_point(stop => stop.at < work)
}

// Returns how long the job runs if the kernel asks for the processor back after `wanted` ticks.
fn Thread.time_to_stop(self, wanted: Span) -> Span {
  // It runs to a later stop, and overruns by no more than one stretch.
  claim if is_at_stop(self) {
    result > @overhead_left
      and (any stop in @stops { stop.at == @work_done + result - @overhead_left })
      and is_within_a_stretch(@stops, result - wanted)
  }

  if @time_left() <= wanted { return @time_left() }
  if @stops_anywhere { return wanted }

  // Overhead is part of the stretch that follows it, so the job can't stop where it set out.
  least_work = max(wanted - @overhead_left, 1)
  @overhead_left + (@stops[@first_stop_from(@work_done + least_work)].at - @work_done)
}

fn Thread.advance(edit self, ticks: Span) {
  // Without a switch most turns have no overhead, and this saves a tenth of the simulation's time.
  if @overhead_left == 0 {
    @work_done += ticks
    return
  }

  paid = min(ticks, @overhead_left)
  switched = min(ticks, @switch_left)
  @overhead_left -= paid
  @switch_left -= switched
  @outcome.switch_time += switched
  @outcome.reload_time += paid - switched
  @work_done += ticks - paid
}

// A switch or a reload that was under way starts again. Inside a block, the reload costs as much as
// at the dearer of the block's two ends.
fn Thread.interrupt(edit self) {
  claim if is_at_stop(old self) { is_at_stop(self) }

  at = @first_stop_from(@work_done)
  next = @stops[at]
  @overhead_left = if next.at == @work_done {
    next.overhead
  } else {
    max(@stops[at - 1].overhead, next.overhead)
  }

  @switch_left = @switch
  @outcome.preemptions += 1
}

fn Thread.finish_job(edit self, now: Ticks) {
  response = @age(now)
  @outcome.worst_response = max(@outcome.worst_response, response)
  @outcome.missed += Int(response > @deadline)
  @outcome.finished += 1
  @work_done = 0
  (@overhead_left, @switch_left) = (@switch, @switch)  // The next job starts with a switch.
}

// An unfinished job counts as missed if its deadline has come.
fn Thread.outcome_at(self, horizon: Span) -> Outcome {
  if not @has_job() { return @outcome }
  age = @age(horizon)
  overdue = if age < @deadline { 0 } else { (age - @deadline) / @period + 1 }
  Outcome { ..@outcome, missed: @outcome.missed + overdue, unfinished_age: age }
}
