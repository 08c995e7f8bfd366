type SmallCost = Int where 1 <= it <= 4
type SmallPeriod = Int where 3 <= it <= 30
type SmallJitter = Int where 0 <= it <= 8
type SmallDeadline = Int where 1 <= it <= 60

fn load(cost: Span, period: Span) -> Load { Load { cost, period, deadline: period } }

// Plays the worst case a tick at a time, and returns when the task's job ends, if that's in time.
// Each task's first job comes at tick 0, its whole jitter late, and the rest are punctual.
fn played_response(task: Load, more_urgent: [Load], blocking: Int) -> Int? {
  var ahead = blocking, left: Int = task.cost
  for tick in 0..task.deadline - task.jitter {
    for other in more_urgent {
      if tick == 0 or (tick + other.jitter) % other.period == 0 { ahead += other.cost }
    }

    if ahead > 0 { ahead -= 1 } else { left -= 1 }
    if left == 0 { return task.jitter + tick + 1 }
  }

  none
}

test "the most urgent task tolerates all of its slack" {
  expect tolerance(Load { cost: 3, period: 20, deadline: 10 }, []) == 7
  expect tolerance(load(10, 10), []) == 0
  expect tolerance(load(11, 10), []) is none
}

test "the most slack may come before the deadline" {
  // By 10, there are 5 + 2 ticks of work. By the deadline of 11, there are 5 + 5 + 2.
  expect tolerance(load(2, 11), [load(5, 10)]) == 3
}

test "the largest times neither overflow nor take long" {
  most = Int.max_value()
  expect tolerance(load(1, most), []) == most - 1
  expect tolerance(load(1, most), [load(1, 2)]) == most / 2 - 1
  expect tolerance(load(most, most), [load(most, 1), load(most, 1), load(most, 1)]) is none
  expect response_time(load(most, most), [], most) is none
}

test "a task's own jitter comes off its slack, and is added to its response" {
  task = Load { ..load(3, 10), jitter: 4 }
  expect tolerance(task, []) == 3
  expect response_time(task, [], 2) == 9
  expect tolerance(Load { ..task, jitter: 8 }, []) is none
}

test "a more urgent task's jitter brings its next job closer" {
  expect response_time(load(5, 20), [Load { ..load(2, 10), jitter: 3 }], 0) == 7
  expect response_time(load(5, 20), [Load { ..load(2, 10), jitter: 4 }], 0) == 9
}

test "the largest jitter doesn't overflow" {
  most = Int.max_value()
  jittery = Load { ..load(1, most), jitter: most - 1 }
  expect response_time(jittery, [], 0) == most
  expect tolerance(load(1, most), [jittery]) == most - 3
}

test "the analysis matches the worst case, played a tick at a time" (
  cost: SmallCost,
  deadline: SmallDeadline,
  jitter: SmallJitter,
  others: List<(SmallCost, SmallPeriod, SmallJitter)>,
) {
  scale = each(0, 1)  // Each set is tried without its jitter too.
  task = Load { ..load(cost, deadline), jitter: scale * jitter % deadline }
  more_urgent = others.first_items(4)
    .map(other => Load { ..load(other.0, other.1), jitter: scale * other.2 % other.1 })
  var most: Int? = none
  for blocking in 0..=deadline {
    played = played_response(task, more_urgent, blocking)
    expect response_time(task, more_urgent, blocking) == played
    if played is not none { most = blocking }
  }

  expect tolerance(task, more_urgent) == most
}
