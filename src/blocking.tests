type SmallCost = Int where 1 <= it <= 4
type SmallPeriod = Int where 3 <= it <= 30
type SmallDeadline = Int where 1 <= it <= 60

fn load(cost: Span, period: Span) -> Load { Load { cost, period, deadline: period } }

// Plays the worst case a tick at a time, and returns when the task's job ends, if that's in time.
fn played_response(task: Load, more_urgent: [Load], blocking: Int) -> Int? {
  var ahead = blocking, left: Int = task.cost
  for tick in 0..task.deadline {
    for other in more_urgent {
      if tick % other.period == 0 { ahead += other.cost }
    }

    if ahead > 0 { ahead -= 1 } else { left -= 1 }
    if left == 0 { return tick + 1 }
  }

  none
}

test "the most urgent task tolerates all of its slack" {
  expect tolerance(Load { cost: 3, period: 20, deadline: 10 }, []) == 7
  expect tolerance(load(10, 10), []) == 0
  expect tolerance(load(11, 10), []) is none
}

test "the most slack may come before the deadline" {
  // By 10, there are 5 + 2 ticks of work. By the deadline of 11, there are 5 + 5 + 2.
  expect tolerance(load(2, 11), [load(5, 10)]) == 3
}

test "the largest times neither overflow nor take long" {
  most = Int.max_value()
  expect tolerance(load(1, most), []) == most - 1
  expect tolerance(load(1, most), [load(1, 2)]) == most / 2 - 1
  expect tolerance(load(most, most), [load(most, 1), load(most, 1), load(most, 1)]) is none
  expect response_time(load(most, most), [], most) is none
}

test "the analysis matches the worst case, played a tick at a time" (
  cost: SmallCost,
  deadline: SmallDeadline,
  others: List<(SmallCost, SmallPeriod)>,
) {
  task = load(cost, deadline)
  more_urgent = others.first_items(4).map(other => load(other.0, other.1))
  var most: Int? = none
  for blocking in 0..=deadline {
    played = played_response(task, more_urgent, blocking)
    expect response_time(task, more_urgent, blocking) == played
    if played is not none { most = blocking }
  }

  expect tolerance(task, more_urgent) == most
}
