// Why every job is released once: the heap always holds just each task's next release.
part of kernel

spec fn next_release_of(thread: Thread) -> Int {
  thread.offset + thread.outcome.released * thread.period
}

// Each task has its next release in the heap if that's before the horizon, as its last one was.
spec fn is_queued(releases: [Release], threads: [Thread], horizon: Int) -> Bool {
  is_heap(releases, is_earlier)
    and (every release in releases {
      release.rank < threads.size
        and release.time == next_release_of(threads[release.rank])
        and release.time < horizon
    })
    and every rank, thread in threads {
      releases.count(release => release.rank == rank) == Int(next_release_of(thread) < horizon)
        and (thread.outcome.released == 0 or next_release_of(thread) - thread.period < horizon)
    }
}

spec fn has_same_tasks(threads: [Thread], before: [Thread]) -> Bool {
  threads.size == before.size and every rank, thread in threads {
    thread.period == before[rank].period and thread.offset == before[rank].offset
  }
}

spec fn is_running(kernel: Kernel, plan: [Placed], horizon: Int) -> Bool {
  kernel.horizon == horizon
    and is_queued(kernel.releases.items(), kernel.threads, horizon)
    and kernel.threads.size == plan.size
    and every rank, thread in kernel.threads {
      thread.period == plan[rank].task.period and thread.offset == plan[rank].task.offset
    }
}

proof fn all_are_released(kernel: Kernel, plan: [Placed], horizon: Int, rank: Int) {
  require is_running(kernel, plan, horizon), 0 <= rank < plan.size
  require every release in kernel.releases.items() { release.time >= horizon }
  claim kernel.threads[rank].outcome.released == jobs_before(plan[rank].task, horizon)
}

// The heap's first release is counted, and gives way to its task's next one, if there is one.
proof fn first_is_released(
  old_releases: [Release],
  old_threads: [Thread],
  releases: [Release],
  threads: [Thread],
  horizon: Span,
) {
  require is_queued(old_releases, old_threads, horizon), old_releases.size > 0
  require has_same_tasks(threads, old_threads), is_heap(releases, is_earlier)
  require every rank, thread in threads {
    thread.outcome.released
      == old_threads[rank].outcome.released + Int(rank == old_releases[0].rank)
  }

  require if old_releases[0].time + threads[old_releases[0].rank].period < horizon {
    is_permutation(releases, old_releases.with_item_at(0, Release {
      time: old_releases[0].time + threads[old_releases[0].rank].period,
      rank: old_releases[0].rank,
    }))
  } else {
    is_permutation(releases + [old_releases[0]], old_releases)
  }

  claim is_queued(releases, threads, horizon)

  first = old_releases[0]
  next = first.time + threads[first.rank].period

  prove old_releases[1..].count(release => release.rank == first.rank) == 0
  prove every release in old_releases[1..] { release.rank != first.rank }
  prove every release in releases {
    if release.rank == first.rank {
      release.time == next and next < horizon
    } else {
      old_releases.has(release)
    }
  }

  prove every rank in 0..threads.size {
    releases.count(release => release.rank == rank)
      == old_releases.count(release => release.rank == rank)
        - Int(rank == first.rank and next >= horizon)
  }
}

// When the task's oldest unfinished job is released, which may be in the future.
spec fn waits_from(thread: Thread) -> Int {
  thread.offset + thread.outcome.finished * thread.period
}

spec fn is_waiting(thread: Thread) -> Bool { thread.outcome.finished < thread.outcome.released }

spec fn next_event(kernel: Kernel) -> Int {
  if kernel.releases.items().size > 0 { kernel.releases.items()[0].time } else { kernel.horizon }
}

// No job is released early or finished twice, and the oldest one's release is the true one.
spec fn tracks_job(thread: Thread, now: Int) -> Bool {
  thread.outcome.finished <= thread.outcome.released
    and (if is_waiting(thread) { thread.oldest_release == waits_from(thread) })
    and (thread.outcome.released == 0 or next_release_of(thread) - thread.period <= now)
}

// The ready ranks are just those with an unfinished job.
spec fn tracks_jobs(kernel: Kernel) -> Bool {
  (every thread in kernel.threads { tracks_job(thread, kernel.now) }) and every rank: Size {
    kernel.ready.has(rank) == (rank < kernel.threads.size and is_waiting(kernel.threads[rank]))
  }
}
