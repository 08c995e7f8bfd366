// How the kernel's stops match a plan's stretches. This covers the chosen points, and no
// preemption, which runs each task as one stretch.
part of kernel

spec fn work_before(blocks: [Block], end: Int) -> Int {
  if 0 <= end <= blocks.size { blocks[..end].sum(block => block.time) } else { 0 }
}

spec fn stretch_length(stops: [Stop], at: Int) -> Int {
  if 0 <= at < stops.size - 1 { stops[at].overhead + stops[at + 1].at - stops[at].at } else { 0 }
}

spec fn is_within_a_stretch(stops: [Stop], ticks: Int) -> Bool {
  ticks <= 0 or any at in 0..stops.size - 1 { ticks <= stretch_length(stops, at) }
}

spec fn job_work(stops: [Stop]) -> Int {
  if stops.size > 0 { stops[stops.size - 1].at } else { 0 }
}

// The most time that a job can still take, once it has done this much of its work.
spec fn most_left(stops: [Stop], work_done: Int) -> Int {
  job_work(stops)
    - work_done
    + stops.sum(stop => if stop.at >= work_done { stop.overhead } else { 0 })
}

spec fn are_rising(stops: [Stop]) -> Bool {
  stops.size >= 2 and stops[0].at == 0 and every j in 0..stops.size {
    every i in 0..j { stops[i].at < stops[j].at }
  }
}

// The job is at one of its stops before the end, and owes no more than that stop's overhead.
spec fn is_at_stop(thread: Thread) -> Bool {
  not thread.stops_anywhere
    and are_rising(thread.stops)
    and thread.stops[0].overhead == thread.switch
    and thread.work_done < job_work(thread.stops)
    and any stop in thread.stops {
      stop.at == thread.work_done and thread.overhead_left <= stop.overhead
    }
}

spec fn follows_stretches(stops: [Stop], placed: Placed) -> Bool {
  are_rising(stops)
    and stops.size == placed.stretches.size + 1
    and (every at, stretch in placed.stretches { stretch_length(stops, at) == stretch.length })
    and most_left(stops, 0) == placed.cost
}

spec fn runs_as_placed(thread: Thread, placed: Placed) -> Bool {
  thread.period == placed.task.period
    and thread.deadline == placed.task.deadline
    and follows_stretches(thread.stops, placed)
}

// There's a stop for just those stretches that start before the block `end`.
spec fn has_stops_before(stops: [Stop], placed: Placed, end: Int) -> Bool {
  blocks = placed.task.blocks
  stops.size <= placed.stretches.size
    and (stops.size == placed.stretches.size or placed.stretches[stops.size].start >= end)
    and every at, stop in stops {
      start = placed.stretches[at].start
      start < end
        and start < blocks.size
        and stop.at == work_before(blocks, start)
        and stop.overhead == placed.task.switch + blocks[start].reload
    }
}

proof fn last_stop_completes(stops: [Stop], placed: Placed, work: Ticks) {
  require is_priced(placed), has_stops_before(stops, placed, placed.task.blocks.size)
  require work == work_before(placed.task.blocks, placed.task.blocks.size)
  claim follows_stretches(stops + [Stop { at: work, overhead: 0 }], placed)

  all = stops + [Stop { at: work, overhead: 0 }]
  blocks = placed.task.blocks
  prove stops.size == placed.stretches.size

  prove every at, stretch in placed.stretches {
    all[at].at < all[at + 1].at and stretch_length(all, at) == stretch.length
  }

  prove are_rising(all)
  prove every at, point in placed.points {
    stops[at + 1].overhead == overhead_at(blocks, placed.task.switch, point)
  }

  prove stops[1..].sum(stop => stop.overhead)
    == total_overhead(blocks, placed.task.switch, placed.points)
}
