// Why the searches can skip the times that they do: demand never falls as time goes on.
part of blocking

// Whether the job can't be done before `time`.
spec fn is_busy_until(task: Load, more_urgent: [Load], blocking: Int, time: Int) -> Bool {
  time >= 1
    and demand(task, more_urgent, blocking, time) >= time
    and every earlier in 1..time { demand(task, more_urgent, blocking, earlier) > earlier }
}

proof fn jobs_grow(other: Load, early: Int, late: Int) {
  require 1 <= early <= late
  claim 0 <= early.ceil_div(other.period) * other.cost <= late.ceil_div(other.period) * other.cost
}

proof fn demand_grows(task: Load, more_urgent: [Load], blocking: Int, early: Int, late: Int) {
  require 1 <= early <= late
  claim blocking + task.cost
    <= demand(task, more_urgent, blocking, early)
    <= demand(task, more_urgent, blocking, late)

  if more_urgent.last() is some(last) {
    demand_grows(task, more_urgent[..more_urgent.size - 1], blocking, early, late)
    jobs_grow(last, early, late)
  }
}

proof fn part_of_demand(task: Load, more_urgent: [Load], blocking: Int, time: Int, at: Int) {
  require time >= 1, 0 <= at < more_urgent.size
  claim demand(task, more_urgent[..at], blocking, time) <= demand(task, more_urgent, blocking, time)
  claim demand(task, more_urgent[..at + 1], blocking, time)
    == demand(task, more_urgent[..at], blocking, time)
      + ((time - 1) / more_urgent[at].period + 1) * more_urgent[at].cost

  demand_grows(task, more_urgent[at..], blocking, time, time)
  prove time.ceil_div(more_urgent[at].period) == (time - 1) / more_urgent[at].period + 1
}

proof fn busy_until_demand(task: Load, more_urgent: [Load], blocking: Int, time: Int) {
  require is_busy_until(task, more_urgent, blocking, time)
  claim is_busy_until(task, more_urgent, blocking, demand(task, more_urgent, blocking, time))

  work = demand(task, more_urgent, blocking, time)
  prove every later in time..=work { demand(task, more_urgent, blocking, later) >= work } by {
    demand_grows(task, more_urgent, blocking, time, later)
  }
}

proof fn more_blocking_is_later(
  task: Load,
  more_urgent: [Load],
  blocking: Int,
  response: Int,
  more: Int,
) {
  require is_response(task, more_urgent, blocking, response), more >= blocking
  claim is_busy_until(task, more_urgent, more, response + (more - blocking))

  prove every time in 1..response { demand(task, more_urgent, more, time) > time } by {
    prove demand(task, more_urgent, blocking, time) > time
  }

  busy_until_demand(task, more_urgent, more, response)
}
