// Why every job is released once: the heap always holds just each task's next release.
part of kernel

spec fn delay_of(delays: Delays, job: Int) -> Int {
  if job >= 0 { delays[job % delays.size] } else { 0 }
}

spec fn release_of(thread: Thread, job: Int) -> Int {
  thread.offset + job * thread.period + delay_of(thread.delays, job)
}

spec fn next_release_of(thread: Thread) -> Int { release_of(thread, thread.outcome.released) }

spec fn last_release_of(thread: Thread) -> Int { release_of(thread, thread.outcome.released - 1) }

// Whether just the first `count` jobs are released before the horizon.
spec fn counts_releases(task: Task, delays: Delays, horizon: Int, count: Int) -> Bool {
  every job: Ticks {
    (job < count) == (task.offset + job * task.period + delay_of(delays, job) < horizon)
  }
}

// Each task has its next release in the heap if that's before the horizon, as its last one was.
spec fn is_queued(releases: [Release], threads: [Thread], horizon: Int) -> Bool {
  is_heap(releases, is_earlier)
    and (every release in releases {
      release.rank < threads.size
        and release.time == next_release_of(threads[release.rank])
        and release.time < horizon
    })
    and every rank, thread in threads {
      releases.count(release => release.rank == rank) == Int(next_release_of(thread) < horizon)
        and (thread.outcome.released == 0 or last_release_of(thread) < horizon)
    }
}

// Whether each thread's jobs are scheduled and released at the same times as before.
spec fn has_same_schedules(threads: [Thread], before: [Thread]) -> Bool {
  threads.size == before.size and every rank, thread in threads {
    thread.period == before[rank].period
      and thread.offset == before[rank].offset
      and thread.delays == before[rank].delays
  }
}

spec fn is_running(kernel: Kernel, plan: [Placed], delays: [Delays], horizon: Int) -> Bool {
  kernel.horizon == horizon
    and is_queued(kernel.releases.items(), kernel.threads, horizon)
    and kernel.threads.size == plan.size
    and delays.size == plan.size
    and every rank, thread in kernel.threads {
      thread.period == plan[rank].task.period
        and thread.offset == plan[rank].task.offset
        and thread.delays == delays[rank]
    }
}

proof fn all_are_released(
  kernel: Kernel,
  plan: [Placed],
  delays: [Delays],
  horizon: Int,
  rank: Int,
) {
  require is_running(kernel, plan, delays, horizon),
    are_within_jitter(plan, delays),
    0 <= rank < plan.size
  require every release in kernel.releases.items() { release.time >= horizon }
  claim counts_releases(
    plan[rank].task,
    delays[rank],
    horizon,
    kernel.threads[rank].outcome.released,
  )
}

// The heap's first release is counted, and gives way to its task's next one, if there is one.
proof fn first_is_released(
  old_releases: [Release],
  old_threads: [Thread],
  releases: [Release],
  threads: [Thread],
  horizon: Span,
) {
  require is_queued(old_releases, old_threads, horizon), old_releases.size > 0
  require has_same_schedules(threads, old_threads), is_heap(releases, is_earlier)
  require every rank, thread in threads {
    thread.outcome.released
      == old_threads[rank].outcome.released + Int(rank == old_releases[0].rank)
  }

  require if next_release_of(threads[old_releases[0].rank]) < horizon {
    is_permutation(releases, old_releases.with_item_at(0, Release {
      time: next_release_of(threads[old_releases[0].rank]),
      rank: old_releases[0].rank,
    }))
  } else {
    is_permutation(releases + [old_releases[0]], old_releases)
  }

  claim is_queued(releases, threads, horizon)

  first = old_releases[0]
  next = next_release_of(threads[first.rank])

  prove every release in releases {
    if release.rank == first.rank {
      release.time == next and next < horizon
    } else {
      old_releases.has(release)
    }
  }
}

// When the task's oldest unfinished job is scheduled, which may be in the future.
spec fn waits_from(thread: Thread) -> Int {
  thread.offset + thread.outcome.finished * thread.period
}

spec fn is_waiting(thread: Thread) -> Bool { thread.outcome.finished < thread.outcome.released }

spec fn next_event(kernel: Kernel) -> Int {
  if kernel.releases.items().size > 0 { kernel.releases.items()[0].time } else { kernel.horizon }
}

// No job is released early or finished twice.
spec fn tracks_job(thread: Thread, now: Int) -> Bool {
  thread.outcome.finished <= thread.outcome.released
    and (thread.outcome.released == 0 or last_release_of(thread) <= now)
}

// The ready ranks are just those with an unfinished job.
spec fn tracks_jobs(kernel: Kernel) -> Bool {
  (every thread in kernel.threads { tracks_job(thread, kernel.now) }) and every rank: Size {
    kernel.ready.has(rank) == (rank < kernel.threads.size and is_waiting(kernel.threads[rank]))
  }
}
