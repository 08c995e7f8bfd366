// Works out how long a task can be kept waiting by a less urgent one, and still meet its deadline.
//
// The worst case is a release at the same moment as every more urgent task, just as a less urgent
// one begins a stretch. The job is done by the first time at which all that work has been served.
import ./task_set { Span, Ticks }

// What a task asks of the processor. `cost` is a job's time with all of its reloads.
pub data Load { cost: Span, period: Span, deadline: Span }

// Returns the most blocking that the task can take, or none if it may be late even with none.
pub fn tolerance(task: Load, more_urgent: [Load]) -> Ticks? {
  var response = try response_time(task, more_urgent, 0)
  var tolerated: Ticks = 0, most_possible = task.deadline - response
  while tolerated < most_possible {
    blocking = most_possible - (most_possible - tolerated) / 2

    // Each further tick of blocking delays the response by at least a tick.
    if settle(task, more_urgent, blocking, response + (blocking - tolerated)) is some(later) {
      (tolerated, response) = (blocking, later)
      most_possible = min(most_possible, blocking + (task.deadline - later))
    } else {
      most_possible = blocking - 1
    }
  }

  tolerated
}

// Returns a bound on the time from a job's release to its end, or none if that's past its deadline.
pub fn response_time(task: Load, more_urgent: [Load], blocking: Ticks) -> Span? {
  settle(task, more_urgent, blocking, 1)
}

// Finds the first time, from `earliest` to the deadline, by which all the work so far can be done.
fn settle(task: Load, more_urgent: [Load], blocking: Ticks, earliest: Span) -> Span? {
  var time = earliest
  while time <= task.deadline {
    work = try work_within(task, more_urgent, blocking, time)
    if work <= time { return time }
    time = work
  }

  none
}

// Adds up the work that arrives before `time`. Returns none if it's more than the deadline allows.
fn work_within(task: Load, more_urgent: [Load], blocking: Ticks, time: Span) -> Span? {
  var work = i128(blocking) + task.cost
  for other in more_urgent {
    if work > task.deadline { return none }
    work += i128((time - 1) / other.period + 1) * other.cost
  }

  if work > task.deadline { none } else { Int(work) }
}
