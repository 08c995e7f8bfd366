// Small inputs for the tests, whose numbers are close enough together to tie and to just fit.
import random
import ./task_set { Block, Boundary, Task }

pub type SmallSwitch = Int where 0 <= it <= 3
pub type SmallLimit = Int where 0 <= it <= 24
type SmallTime = Int where 1 <= it <= 6
type SmallReload = Int where 0 <= it <= 5
type Die = Int where 1 <= it <= 6

pub data SmallBlock { time: SmallTime, reload: SmallReload, roll: Die }

// Makes a chain with a first block and up to `max_rest` others, of which a few are locked. With
// `may_keep`, a few are kept too.
pub fn small_chain(
  first: SmallBlock,
  rest: [SmallBlock],
  max_rest: Size,
  may_keep: Bool,
) -> List<Block> {
  var blocks: List<Block> = [Block { name: "b0", time: first.time }]
  for SmallBlock { time, reload, roll } in rest.first_items(max_rest) {
    boundary: Boundary = match roll {
      4 => :locked
      5 if may_keep => :kept
      else => :free
    }

    blocks.push(Block { name: "b{blocks.size}", time, reload, boundary })
  }

  blocks
}

// Makes a chain from each block's reload and time.
pub fn chain(blocks: [(Int, Int)]) -> List<Block> {
  List.filled_by(blocks.size, at => Block {
    name: "b{at}",
    reload: blocks[at].0,
    time: blocks[at].1,
  })
}

// Makes a task whose deadline is its period.
pub fn periodic(name: Str, period: Int, blocks: [(Int, Int)]) -> Task {
  Task { name, period, deadline: period, blocks: chain(blocks) }
}

pub fn random_boundary(edit rng: random.Rng, may_keep: Bool) -> Boundary {
  match rng.below(8) {
    0 => :locked
    1 if may_keep => :kept
    else => :free
  }
}

// Which of the input's optional features a drawn set uses.
pub data Settings { has_switch: Bool = false, has_jitter: Bool = false, may_keep: Bool = false }

pub const all_features = Settings { has_switch: true, has_jitter: true, may_keep: true }

// Runs the test that calls it once for every mix of the features.
pub fn each_settings() -> Settings {
  Settings {
    has_switch: each(false, true),
    has_jitter: each(false, true),
    may_keep: each(false, true),
  }
}

// Makes two to four tasks, which are busy enough that many sets only just fit, and many don't.
pub fn random_tasks(edit rng: random.Rng, settings: Settings) -> List<Task> {
  var tasks = List<Task>()
  switch = if settings.has_switch { 1 + rng.below(3) } else { 0 }
  for index in 0..2 + rng.below(3) {
    var blocks = chain([(0, 1 + rng.below(3))])
    for _ in 0..rng.below(2 + 3 * index) {
      blocks.push(Block {
        name: "b{blocks.size}",
        time: 1 + rng.below(3),
        reload: rng.below(4),
        boundary: random_boundary(edit rng, settings.may_keep),
      })
    }

    period = 6 + 14 * index + rng.below(6 + 20 * index) + switch * (2 + 5 * index)
    deadline = period - rng.below(period / 3)
    offset = rng.below(2) * rng.below(period)
    jitter = if settings.has_jitter { rng.below(2) * rng.below(deadline / 2) } else { 0 }
    tasks.push(Task { name: "t{index}", period, deadline, offset, jitter, switch, blocks })
  }

  rng.shuffle(edit tasks)
  tasks
}

// Makes a set in which tasks share a deadline, and some of those share a jitter too.
pub fn tied_tasks(edit rng: random.Rng, settings: Settings) -> List<Task> {
  tasks = random_tasks(edit rng, settings)
  deadline = tasks[0].deadline
  tasks.map(task => if rng.below(4) == 0 {
    task
  } else {
    Task {
      ..task,
      period: max(task.period, deadline),
      deadline,
      jitter: rng.below(3) * deadline / 3,
    }
  })
}

// Writes the tasks in the input's format.
pub fn text_of(tasks: [Task]) -> Text {
  var text = if tasks[0].switch > 0 { "switch {tasks[0].switch}\n" } else { "" }
  for task in tasks {
    text.add("task {task.name} period {task.period} deadline {task.deadline} offset {task.offset}")
    text.add(if task.jitter > 0 { " jitter {task.jitter}\n" } else { "\n" })
    for at, block in task.blocks {
      text.add("block {block.name} {block.time}")
      if at > 0 { text.add(" reload {block.reload}") }
      text.add(match block.boundary {
        :free => "\n"
        :locked => " locked\n"
        :kept => " kept\n"
      })
    }
  }

  text
}
