// Why no job outlasts its bound with the chosen points. No preemption is the case of a plan with
// none.
//
// Each task is always inside a window, which ends within its bound of when its oldest job was
// scheduled, and has time left for all the work that it and the tasks above it schedule before
// then. Running any of them keeps that so. When none of them has a job, or the window ends, a new
// one opens, and the response-time test says that it has room for their work and for one less
// urgent stretch. That work includes jobs that were scheduled up to a jitter before it opened.
part of kernel

spec data Window { end: Int }

// The most time that the task's unfinished jobs can take, of those that are scheduled before `end`.
spec fn work_until(thread: Thread, end: Int) -> Int {
  if waits_from(thread) >= end { return 0 }
  time_owed(thread) + (end - waits_from(thread) - 1) / thread.period * most_left(thread.stops, 0)
}

spec fn level_work(threads: [Thread], rank: Int, end: Int) -> Int {
  if 0 <= rank < threads.size {
    threads[..rank + 1].sum(thread => work_until(thread, end))
  } else {
    0
  }
}

spec fn is_inside(window: Window, kernel: Kernel, rank: Int, bound: Int) -> Bool {
  0 <= rank < kernel.threads.size
    and kernel.now < window.end <= waits_from(kernel.threads[rank]) + bound
    and kernel.now + level_work(kernel.threads, rank, window.end) <= window.end
}

spec fn is_in_time(thread: Thread, now: Int, bound: Int) -> Bool {
  thread.outcome.missed == 0
    and thread.outcome.unfinished_age == 0
    and thread.outcome.worst_response <= bound
    and now < waits_from(thread) + bound
}

spec fn keeps_up(kernel: Kernel, rank: Int, bound: Int) -> Bool {
  0 <= rank < kernel.threads.size
    and is_in_time(kernel.threads[rank], kernel.now, bound)
    and (kernel.now >= kernel.horizon
      or any window: Window { is_inside(window, kernel, rank, bound) })
}

spec fn runs_plan(kernel: Kernel, plan: [Placed]) -> Bool {
  kernel.threads.size == plan.size
    and (every rank, thread in kernel.threads {
      runs_as_placed(thread, plan[rank])
        and every delay in thread.delays { delay <= plan[rank].task.jitter }
    })
    and (kernel.now >= kernel.horizon or are_at_stops(kernel.threads))
}

spec fn are_guarantees(plan: [Placed], bounds: [Span]) -> Bool {
  bounds.size == plan.size and every rank, bound in bounds { is_guarantee(plan, rank, bound) }
}

spec fn is_on_course(kernel: Kernel, plan: [Placed], bounds: [Span]) -> Bool {
  runs_plan(kernel, plan)
    and are_guarantees(plan, bounds)
    and every rank, bound in bounds { keeps_up(kernel, rank, bound) }
}

spec fn is_at_start(kernel: Kernel, plan: [Placed]) -> Bool {
  kernel.now == 0
    and runs_plan(kernel, plan)
    and every thread in kernel.threads { thread.outcome == Outcome {} }
}

// Whether this bound, less the task's jitter, has room for the level's work after this much
// blocking.
spec fn has_time(plan: [Placed], rank: Int, longest: Int, bound: Int) -> Bool {
  0 <= rank < plan.size
    and 0 <= longest
    and plan[rank].task.jitter < bound <= plan[rank].task.deadline
    and is_longest_from(plan, rank + 1, longest)
    and blocking.demand(
      load_of(plan[rank].task, plan[rank].cost),
      loads_of(plan[..rank]),
      longest,
      bound - plan[rank].task.jitter,
    ) <= bound - plan[rank].task.jitter
}

spec fn is_clear_until(threads: [Thread], plan: [Placed], rank: Int, start: Int) -> Bool {
  rank < threads.size and rank < plan.size and every above in 0..=rank {
    waits_from(threads[above]) + plan[above].task.jitter >= start
  }
}

// Whether every job that's due has been released.
spec fn is_up_to_date(kernel: Kernel) -> Bool {
  kernel.now < next_event(kernel) <= kernel.horizon and every thread in kernel.threads {
    if is_waiting(thread) {
      waits_from(thread) <= kernel.now
    } else {
      waits_from(thread) + delay_of(thread.delays, thread.outcome.finished) >= next_event(kernel)
    }
  }
}

proof fn work_is_within_demand(thread: Thread, start: Int, bound: Int) {
  require is_at_stop(thread), waits_from(thread) >= start, bound >= 1
  claim work_until(thread, start + bound)
    <= bound.ceil_div(thread.period) * most_left(thread.stops, 0)
}

// If none of the level's jobs is released before `start`, a window from there has time for them.
proof fn window_opens(
  kernel: Kernel,
  plan: [Placed],
  rank: Int,
  longest: Int,
  bound: Int,
  start: Int,
) {
  require runs_plan(kernel, plan), kernel.now < kernel.horizon, has_time(plan, rank, longest, bound)
  require is_clear_until(kernel.threads, plan, rank, start), kernel.now <= start + longest
  claim any window: Window { is_inside(window, kernel, rank, bound) }

  threads = kernel.threads
  loads = loads_of(plan[..rank])
  length = bound - plan[rank].task.jitter
  prove every above in 0..=rank {
    work_until(threads[above], start + length)
      <= (length + plan[above].task.jitter).ceil_div(plan[above].task.period) * plan[above].cost
  } by {
    jitter = plan[above].task.jitter
    work_is_within_demand(threads[above], start - jitter, length + jitter)
  }

  prove threads[..rank].sum(thread => work_until(thread, start + length))
    <= loads.sum(other => (length + other.jitter).ceil_div(other.period) * other.cost)
  prove level_work(threads, rank, start + length) <= length - longest

  // The new window runs from `start` for one bound, less the task's own jitter.
  prove is_inside(Window { end: start + length }, kernel, rank, bound)
}

proof fn starts_on_course(kernel: Kernel, plan: [Placed], bounds: [Span]) {
  claim if is_at_start(kernel, plan) and are_guarantees(plan, bounds) {
    is_on_course(kernel, plan, bounds)
  }

  if not is_at_start(kernel, plan) or not are_guarantees(plan, bounds) { return }
  prove every rank, bound in bounds { keeps_up(kernel, rank, bound) } by {
    prove every longest: Ticks {
      if has_time(plan, rank, longest, bound) { keeps_up(kernel, rank, bound) }
    } by {
      window_opens(kernel, plan, rank, longest, bound, 0)
    }
  }
}

proof fn releases_keep_course(before: Kernel, after: Kernel, plan: [Placed], bounds: [Span]) {
  require only_releases(before.threads, after.threads)
  require after.now == before.now, after.horizon == before.horizon
  claim if is_on_course(before, plan, bounds) { is_on_course(after, plan, bounds) }

  if not is_on_course(before, plan, bounds) { return }
  prove every rank, bound in bounds { keeps_up(after, rank, bound) } by {
    prove every window: Window {
      if is_inside(window, before, rank, bound) { is_inside(window, after, rank, bound) }
    } by {
      prove every at in 0..=rank {
        work_until(after.threads[at], window.end) == work_until(before.threads[at], window.end)
      }
    }
  }
}

spec fn is_planned_turn(before: Kernel, after: Kernel, plan: [Placed]) -> Bool {
  runs_plan(before, plan)
    and runs_plan(after, plan)
    and is_up_to_date(before)
    and is_turn(before, after)
    and after.horizon == before.horizon
}

// If the level has no job, it's blocked by at most one stretch, and gets a new window.
proof fn idle_level_keeps_up(
  before: Kernel,
  after: Kernel,
  plan: [Placed],
  rank: Int,
  longest: Int,
  bound: Int,
) {
  require is_planned_turn(before, after, plan), has_time(plan, rank, longest, bound)
  require keeps_up(before, rank, bound), first_waiting(before.threads) > rank
  claim keeps_up(after, rank, bound)

  start = next_event(before)
  prove after.now <= start + longest
  prove longest < bound - plan[rank].task.jitter
  if after.now < after.horizon { window_opens(after, plan, rank, longest, bound, start) }
}

proof fn running_pays_off(
  before: Thread,
  after: Thread,
  ticks: Int,
  now: Int,
  horizon: Int,
  end: Int,
) {
  require is_at_stop(before), has_run(before, after, ticks, now, horizon), waits_from(before) < end
  claim ticks <= work_until(before, end)
  claim if has_same_results(before, after) { ticks < work_until(before, end) }
  claim if now < horizon { work_until(after, end) <= work_until(before, end) - ticks }
}

proof fn level_holds_each(threads: [Thread], rank: Int, end: Int) {
  require are_at_stops(threads), 0 <= rank < threads.size
  claim every above in 0..=rank {
    Int(waits_from(threads[above]) < end)
      <= work_until(threads[above], end)
      <= level_work(threads, rank, end)
  }
}

// If the level has a job, the turn takes as much off its work as off its window.
proof fn busy_level_keeps_up(
  before: Kernel,
  after: Kernel,
  plan: [Placed],
  rank: Int,
  longest: Int,
  bound: Int,
  window: Window,
) {
  require is_planned_turn(before, after, plan), has_time(plan, rank, longest, bound)
  require keeps_up(before, rank, bound), first_waiting(before.threads) <= rank
  require is_inside(window, before, rank, bound)
  claim keeps_up(after, rank, bound)

  first = first_waiting(before.threads)
  ticks = after.now - before.now
  end = window.end
  running_pays_off(
    before.threads[first],
    after.threads[first],
    ticks,
    after.now,
    before.horizon,
    end,
  )
  level_holds_each(before.threads, rank, end)
  prove waits_from(after.threads[rank]) >= waits_from(before.threads[rank])
  prove if first != rank and waits_from(before.threads[rank]) < end {
    work_until(before.threads[first], end) + work_until(before.threads[rank], end)
      <= level_work(before.threads, rank, end)
  }

  prove is_in_time(after.threads[rank], after.now, bound)
  if after.now < after.horizon {
    prove every at in 0..=rank {
      at == first or work_until(after.threads[at], end) == work_until(before.threads[at], end)
    }

    prove level_work(after.threads, rank, end) <= level_work(before.threads, rank, end) - ticks

    // A window that's used up has no work left, so the next one can open at once.
    if after.now >= end {
      level_holds_each(after.threads, rank, end)
      window_opens(after, plan, rank, longest, bound, end)
    }
  }
}

proof fn is_released_in_time(kernel: Kernel) {
  require is_queued(kernel.releases.items(), kernel.threads, kernel.horizon), tracks_jobs(kernel)
  require kernel.now < kernel.horizon,
    every release in kernel.releases.items() { release.time > kernel.now }
  claim is_up_to_date(kernel)
}

proof fn turn_keeps_course(before: Kernel, after: Kernel, plan: [Placed], bounds: [Span]) {
  require is_queued(before.releases.items(), before.threads, before.horizon), tracks_jobs(before)
  require every release in before.releases.items() { release.time > before.now }
  require before.now < before.horizon, after.horizon == before.horizon
  require if are_at_stops(before.threads) {
    is_turn(before, after) and (after.now >= after.horizon or are_at_stops(after.threads))
  }

  claim if is_on_course(before, plan, bounds) { is_on_course(after, plan, bounds) }

  if not is_on_course(before, plan, bounds) { return }
  is_released_in_time(before)
  prove runs_plan(after, plan)
  prove every rank, bound in bounds { keeps_up(after, rank, bound) } by {
    prove every longest: Ticks {
      if has_time(plan, rank, longest, bound) { keeps_up(after, rank, bound) }
    } by {
      if first_waiting(before.threads) > rank {
        idle_level_keeps_up(before, after, plan, rank, longest, bound)
      } else {
        prove every window: Window {
          if is_inside(window, before, rank, bound) { keeps_up(after, rank, bound) }
        } by {
          busy_level_keeps_up(before, after, plan, rank, longest, bound, window)
        }
      }
    }
  }
}
