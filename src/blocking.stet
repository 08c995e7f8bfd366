// Works out how long a task can be kept waiting by a less urgent one, and still meet its deadline.
//
// The worst case is a release at the same moment as every more urgent task, just as a less urgent
// one begins a stretch. Each of those jobs comes its whole jitter late, and the later ones come on
// time. The job is done by the first time at which all that work has been served.
part proofs/blocking

import ./task_set { Span, Task, Ticks }

// What a task asks of the processor. `cost` is a job's time with all of its switches and reloads.
pub data Load { cost: Span, period: Span, deadline: Span, jitter: Ticks = 0 }

pub fn Load.new(task: Task, cost: Span) -> Load {
  Load { cost, period: task.period, deadline: task.deadline, jitter: task.jitter }
}

// The work that has to be served for the job to be done within `time` of its release.
pub spec fn demand(task: Load, more_urgent: [Load], blocking: Int, time: Int) -> Int {
  blocking
    + task.cost
    + more_urgent.sum(other => (time + other.jitter).ceil_div(other.period) * other.cost)
}

// The response-time test.
pub spec fn is_on_time(task: Load, more_urgent: [Load], blocking: Int) -> Bool {
  any time in 1..=task.deadline - task.jitter { demand(task, more_urgent, blocking, time) <= time }
}

// Whether `time` is the first at which the demand is met.
pub spec fn is_response(task: Load, more_urgent: [Load], blocking: Int, time: Int) -> Bool {
  time >= 1
    and demand(task, more_urgent, blocking, time) == time
    and every earlier in 1..time { demand(task, more_urgent, blocking, earlier) > earlier }
}

// Returns the most blocking that the task can take, or none if it may be late even with none.
pub fn tolerance(task: Load, more_urgent: [Load]) -> Ticks? {
  claim if result is some(most) {
    is_on_time(task, more_urgent, most) and not is_on_time(task, more_urgent, most + 1)
  } else {
    not is_on_time(task, more_urgent, 0)
  }

  var response = try settle(task, more_urgent, 0, 1)
  var tolerated: Ticks = 0, most_possible = task.time_allowed() - response
  proof more_blocking_is_later(task, more_urgent, 0, response, most_possible + 1)
  while tolerated < most_possible {
    // The answer is at least `tolerated`,
    invariant is_response(task, more_urgent, tolerated, response)

    // and at most `most_possible`.
    invariant not is_on_time(task, more_urgent, most_possible + 1)

    blocking = most_possible - (most_possible - tolerated) / 2
    proof more_blocking_is_later(task, more_urgent, tolerated, response, blocking)

    // Each further tick of blocking delays the response by at least a tick.
    if settle(task, more_urgent, blocking, response + (blocking - tolerated)) is some(later) {
      proof more_blocking_is_later(
        task,
        more_urgent,
        blocking,
        later,
        blocking + (task.time_allowed() - later) + 1,
      )
      (tolerated, response) = (blocking, later)
      most_possible = min(most_possible, blocking + (task.time_allowed() - later))
    } else {
      most_possible = blocking - 1
    }
  }

  tolerated
}

// Returns a bound on the time from when a job is scheduled to its end, or none if that's past its
// deadline.
pub fn response_time(task: Load, more_urgent: [Load], blocking: Ticks) -> Span? {
  claim if result is some(time) {
    time <= task.deadline and is_response(task, more_urgent, blocking, time - task.jitter)
  } else {
    not is_on_time(task, more_urgent, blocking)
  }

  from_release = try settle(task, more_urgent, blocking, 1)
  task.jitter + from_release
}

// The time from a job's latest release to its deadline.
fn Load.time_allowed(self) -> Int { @deadline - @jitter }

// Finds the first time, from `earliest` to the deadline, by which all the work so far can be done.
fn settle(task: Load, more_urgent: [Load], blocking: Ticks, earliest: Span) -> Span? {
  proved require is_busy_until(task, more_urgent, blocking, earliest)
  claim if result is some(time) {
    time <= task.deadline - task.jitter and is_response(task, more_urgent, blocking, time)
  } else {
    not is_on_time(task, more_urgent, blocking)
  }

  var time = earliest
  while time <= task.time_allowed() {
    proof busy_until_demand(task, more_urgent, blocking, time)
    work = try work_within(task, more_urgent, blocking, time)
    if work <= time { return time }
    time = work
  }

  none
}

// Adds up the work that arrives before `time`. Returns none if it's more than the deadline allows.
fn work_within(task: Load, more_urgent: [Load], blocking: Ticks, time: Span) -> Span? {
  claim if result is some(work) {
    work == demand(task, more_urgent, blocking, time)
  } else {
    demand(task, more_urgent, blocking, time) > task.deadline
  }

  var work = i128(blocking) + task.cost
  for at, other in more_urgent {
    invariant work == demand(task, more_urgent[..at], blocking, time)

    if work > task.deadline { return none }

    // The sum may not fit in an Int, and dividing an i128 is slow.
    jobs = (u64(time - 1) + u64(other.jitter)) / u64(other.period) + 1
    work += i128(jobs) * other.cost
  }

  if work > task.deadline { none } else { Int(work) }
}
