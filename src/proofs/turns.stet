// What one call of `dispatch` does, when jobs only stop between stretches. That's so with the
// chosen points and with no preemption.
part of kernel

spec fn are_at_stops(threads: [Thread]) -> Bool {
  every thread in threads { is_at_stop(thread) }
}

spec fn time_owed(thread: Thread) -> Int { most_left(thread.stops, thread.work_done) }

spec fn first_waiting(threads: [Thread]) -> Int {
  threads.find_where(thread => is_waiting(thread)) else threads.size
}

// Whether the thread has the same schedule, deadline and stops, whatever its jobs have done.
spec fn has_same_setup(before: Thread, after: Thread) -> Bool {
  after.period == before.period
    and after.deadline == before.deadline
    and after.offset == before.offset
    and after.delays == before.delays
    and after.stops == before.stops
}

spec fn has_same_results(before: Thread, after: Thread) -> Bool {
  after.outcome.finished == before.outcome.finished
    and after.outcome.missed == before.outcome.missed
    and after.outcome.worst_response == before.outcome.worst_response
    and after.outcome.unfinished_age == before.outcome.unfinished_age
}

spec fn stands_still(before: Thread, after: Thread) -> Bool {
  has_same_setup(before, after)
    and has_same_results(before, after)
    and after.work_done == before.work_done
}

spec fn only_releases(before: [Thread], after: [Thread]) -> Bool {
  after.size == before.size and every rank, thread in before {
    stands_still(thread, after[rank]) and is_at_stop(after[rank]) == is_at_stop(thread)
  }
}

// The job ran until `end`, and owes that much less, unless it ended or the horizon cut it short.
spec fn has_run(before: Thread, after: Thread, ticks: Int, end: Int, horizon: Int) -> Bool {
  response = end - waits_from(before)
  has_same_setup(before, after)
    and if has_same_results(before, after) {
      ticks < time_owed(before)
        and (end >= horizon or time_owed(after) <= time_owed(before) - ticks)
    } else {
      ticks <= time_owed(before)
        and after.work_done == 0
        and after.outcome.finished == before.outcome.finished + 1
        and after.outcome.missed == before.outcome.missed + Int(response > before.deadline)
        and after.outcome.worst_response == max(before.outcome.worst_response, response)
        and after.outcome.unfinished_age == before.outcome.unfinished_age
    }
}

// Only the most urgent waiting job runs, and for at most one stretch past the next release.
spec fn is_turn(before: Kernel, after: Kernel) -> Bool {
  first = first_waiting(before.threads)
  after.threads.size == before.threads.size
    and (every rank, thread in before.threads {
      rank == first or stands_still(thread, after.threads[rank])
    })
    and if 0 <= first < before.threads.size {
      has_run(
        before.threads[first],
        after.threads[first],
        after.now - before.now,
        after.now,
        before.horizon,
      ) and is_within_a_stretch(before.threads[first].stops, after.now - next_event(before))
    } else {
      after.now == next_event(before)
    }
}

// Running for this long takes at least as much off what the job owes.
spec fn pays_its_way(thread: Thread, ticks: Int) -> Bool {
  work_done = thread.work_done + ticks - thread.overhead_left
  work_done <= job_work(thread.stops)
    and job_work(thread.stops) - work_done
      <= most_left(thread.stops, work_done)
      <= time_owed(thread) - ticks
}
