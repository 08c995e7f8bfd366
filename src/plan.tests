import random
import ./guarantee { response_bounds }
import ./misfit { Misfit }
import ./samples { each_settings, periodic, random_tasks }

fn three_tasks() -> List<Task> {
  [
    periodic("slow", 100, [(0, 4), (1, 3), (2, 4)]),
    periodic("fast", 10, [(0, 1), (5, 1)]),
    periodic("middle", 20, [(0, 5), (1, 4)]),
  ]
}

test "a plan, worked by hand" {
  plan = make(three_tasks())
  expect plan.map(placed => placed.task.name) == ["fast", "middle", "slow"]

  // The reload that middle pays for its point takes its tolerance from 7 down to 6.
  expect plan.map(placed => Int(placed.cost)) == [2, 10, 14]
  expect plan.map(placed => Int(placed.tolerance)) == [8, 6, 16]
  expect plan[0].limit is none
  expect plan[1].limit == Limit { ticks: 8, set_by: "fast" }
  expect plan[2].limit == Limit { ticks: 6, set_by: "middle" }
  expect plan[1].stretches
    == [Stretch { start: 0, end: 1, length: 5 }, Stretch { start: 1, end: 2, length: 5 }]
  expect response_bounds(plan) == [8, 20, 56]
}

test "a plan with switches, worked by hand" {
  tasks = [periodic("a", 20, [(0, 6)]), periodic("b", 60, [(0, 3), (1, 4), (3, 4), (1, 3)])]
  plan = make(tasks.map(task => Task { ..task, switch: 2 }))
  expect plan.map(placed => Int(placed.cost)) == [8, 21]
  expect plan.map(placed => Int(placed.tolerance)) == [12, 15]
  expect plan[1].stretches
    == [Stretch { start: 0, end: 2, length: 9 }, Stretch { start: 2, end: 4, length: 12 }]
  expect response_bounds(plan) == [20, 37]
}

test "a plan with jitter, worked by hand" {
  plan = make([
    Task { ..periodic("a", 10, [(0, 2)]), jitter: 4 },
    Task { ..periodic("b", 20, [(0, 3), (1, 3)]), jitter: 3 },
    periodic("c", 40, [(0, 2)]),
  ])
  expect plan.map(placed => Int(placed.tolerance)) == [4, 5, 12]
  expect response_bounds(plan) == [10, 16, 13]
}

test "urgency goes by the deadline, whatever the jitter is" {
  plan = make([Task { ..periodic("b", 11, [(0, 1)]), jitter: 8 }, periodic("a", 10, [(0, 1)])])
  expect plan.map(placed => placed.task.name) == ["a", "b"]
}

test "tasks with the same deadline keep their order" {
  plan = make([periodic("z", 9, [(0, 1)]), periodic("a", 9, [(0, 1)])])
  expect plan.map(placed => placed.task.name) == ["z", "a"]
}

test "of two tasks that tolerate the same, the more urgent is said to set the limit" {
  plan =
    make([periodic("a", 10, [(0, 4)]), periodic("b", 20, [(0, 6)]), periodic("c", 99, [(0, 1)])])
  expect plan[0].tolerance == 6 and plan[1].tolerance == 6
  expect plan[2].limit == Limit { ticks: 6, set_by: "a" }
}

test "a block that's too long refuses the set" {
  expect make([periodic("a", 10, [(0, 4)]), periodic("b", 99, [(0, 1), (0, 7)])]) fails Refusal {
    first: :too_long(Task { name: "b", .. }, Limit { ticks: 6, set_by: "a" }, [
      Misfit { block: 1, .. },
    ]),
    below: [],
  }
}

test "a task that its reloads make late refuses the set" {
  urgent = periodic("a", 10, [(0, 4)])
  expect make([urgent, periodic("b", 20, [(0, 4), (2, 4), (0, 2)])])[1].tolerance == 0
  expect make([urgent, periodic("b", 20, [(0, 4), (2, 4), (1, 2)])]) fails Refusal {
    first: :late(Task { name: "b", .. }, 13),
    below: [],
  }
}

test "of two tasks that fail, the more urgent comes first, whichever way each fails" {
  urgent = periodic("a", 10, [(0, 4)])
  expect make([
    periodic("long", 99, [(0, 7)]),
    periodic("late", 11, [(0, 4), (0, 4)]),
    urgent,
  ]) fails Refusal {
    first: :late(Task { name: "late", .. }, 8),
    below: [:too_long(Task { name: "long", .. }, _, _)],
  }

  expect make([
    periodic("late", 51, List.filled(9, (0, 6))),
    periodic("long", 50, [(0, 7)]),
    urgent,
  ]) fails Refusal { first: :too_long(Task { name: "long", .. }, _, _), below: [] }
}

test "a refusal quotes the least tolerance above, and not the nearest" {
  tasks = [periodic("a", 10, [(0, 4)]), periodic("b", 50, [(0, 1)]), periodic("c", 99, [(0, 7)])]
  expect make(tasks) fails Refusal {
    first: :too_long(Task { name: "c", .. }, Limit { ticks: 6, set_by: "a" }, _),
    below: [],
  }
}

test "each limit is the least tolerance above it, and each stretch is within it" {
  var rng = random.new(1), accepted = 0
  settings = each_settings()
  for _ in 0..1000 {
    plan = make(random_tasks(edit rng, settings)) catch _ { continue }
    accepted += 1
    for rank, placed in plan {
      expect placed.limit?.ticks == plan[..rank].map(above => above.tolerance).min()
      expect plan[..rank].all(above => placed.longest_stretch() <= above.tolerance)
      expect response_bounds(plan)[rank] <= placed.task.deadline
    }
  }

  expect 200 < accepted < 800
}
