// Why the searches can skip the times that they do: demand never falls as time goes on.
part of blocking

// Whether the job can't be done before `time`.
spec fn is_busy_until(task: Load, more_urgent: [Load], blocking: Int, time: Int) -> Bool {
  time >= 1
    and demand(task, more_urgent, blocking, time) >= time
    and every earlier in 1..time { demand(task, more_urgent, blocking, earlier) > earlier }
}

proof fn busy_until_demand(task: Load, more_urgent: [Load], blocking: Int, time: Int) {
  require is_busy_until(task, more_urgent, blocking, time)
  claim is_busy_until(task, more_urgent, blocking, demand(task, more_urgent, blocking, time))

  work = demand(task, more_urgent, blocking, time)
  prove every later in time..=work { demand(task, more_urgent, blocking, later) >= work }
}

proof fn more_blocking_is_later(
  task: Load,
  more_urgent: [Load],
  blocking: Int,
  response: Int,
  more: Int,
) {
  require is_response(task, more_urgent, blocking, response), more >= blocking
  claim is_busy_until(task, more_urgent, more, response + (more - blocking))

  busy_until_demand(task, more_urgent, more, response)
}

// A task that's on time still is if those above it do less work.
pub proof fn less_work_is_on_time(task: Load, more_urgent: [Load], blocking: Int, heavier: [Load]) {
  require more_urgent.size == heavier.size, is_on_time(task, heavier, blocking)
  require every at, other in more_urgent {
    other.period == heavier[at].period
      and other.jitter == heavier[at].jitter
      and other.cost <= heavier[at].cost
  }

  claim is_on_time(task, more_urgent, blocking)

  prove every time in 1..=task.deadline {
    demand(task, more_urgent, blocking, time) <= demand(task, heavier, blocking, time)
  }
}
