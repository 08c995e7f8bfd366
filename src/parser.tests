import random
import ./samples { Settings, random_tasks, text_of }

const every_part = """
  # A comment
  switch 2
  task tone offset 3 jitter 4 period 20 deadline 15  # and another

    block load 2
    block shelf 4 reload 1
    block store 1 reload 0 locked
    block send 3 reload 2 kept
  task écho period 50
    block load 9
  """

fn mistake_in(input: [u8]) -> Mistake {
  _ = parse(input) catch mistake { return mistake }
  panic("the input was accepted")
}

fn expect_mistake(input: [u8], line: Size, problem: Problem) {
  expect mistake_in(input) == Mistake { line, problem }
}

test "every part of the format" {
  blocks: List<Block> = [
    Block { name: "load", time: 2 },
    Block { name: "shelf", time: 4, reload: 1 },
    Block { name: "store", time: 1, reload: 0, boundary: :locked },
    Block { name: "send", time: 3, reload: 2, boundary: :kept },
  ]
  expect parse(every_part) == [
    Task { name: "tone", period: 20, deadline: 15, offset: 3, jitter: 4, switch: 2, blocks },
    Task {
      name: "écho",
      period: 50,
      deadline: 50,
      switch: 2,
      blocks: [Block { name: "load", time: 9 }],
    },
  ]
}

test "a byte-order mark, CR LF and tabs change nothing" {
  expect parse("\u{feff}" + every_part.replace("\n", "\r\n").replace(" ", "\t"))
    == parse(every_part)
}

test "mistakes in a task's line" {
  for line in ["task", "task a", "task a period", "task a deadline 5", "task a period 5 period 5"] {
    expect_mistake(line, 1, :bad_task)
  }

  for number in ["-1", "+1", "1.5", "5ms", "9223372036854775808"] {
    expect_mistake("task a period {number}", 1, :bad_number)
  }

  expect_mistake("task a period 5 deadline 4 deadline 3", 1, :bad_task)
  expect_mistake("task a period 5 offset 0 offset 1", 1, :bad_task)
  expect_mistake("task a period 5 priority 1", 1, :bad_task)
  expect_mistake("task a period 0", 1, :zero)
  expect_mistake("task a period 5 deadline 0", 1, :zero)
  expect_mistake("task a period 5 deadline 6", 1, :long_deadline)
  expect_mistake("task a\u{1b}[2J period 5", 1, :bad_name)
}

test "a jitter comes once, and is below the deadline" {
  expect parse("task a period 5 jitter 4\nblock x 1")[0].jitter == 4
  expect_mistake("task a period 5 jitter 5", 1, :long_jitter)
  expect_mistake("task a jitter 3 period 5 deadline 3", 1, :long_jitter)
  expect_mistake("task a period 5 jitter 0 jitter 0", 1, :bad_task)
  expect_mistake("task a period 5 jitter", 1, :bad_task)
  expect_mistake("task a period 5 jitter -1", 1, :bad_number)
}

test "mistakes with a switch" {
  for line in ["switch", "switch 1 2"] { expect_mistake(line, 1, :bad_switch) }
  for number in ["-1", "x", "9223372036854775808"] {
    expect_mistake("switch {number}", 1, :bad_number)
  }

  for ticks in [0, 1] {
    expect_mistake("switch {ticks}\nswitch {ticks}", 2, :misplaced_switch)
    expect_mistake("task a period 5\nswitch {ticks}\nblock x 1", 2, :misplaced_switch)
    expect_mistake("task a period 5\nblock x 1\nswitch {ticks}", 3, :misplaced_switch)
  }

  expect_mistake("switch 1", 1, :no_tasks)
}

test "a task's total counts a switch for each block, even a locked one" {
  start = "switch 4611686018427387902\ntask a period 5\nblock x 1\n"
  expect parse(start + "block y 1 reload 1 locked").size == 1
  expect_mistake(start + "block y 1 reload 2 locked", 4, :too_many_switches)
  expect_mistake("switch 9223372036854775807\ntask a period 5\nblock x 1", 3, :too_many_switches)
}

test "mistakes in a block's line" {
  expect_mistake("task a period 5\nblock x 1 reload 1", 2, :bad_first_block)
  expect_mistake("task a period 5\nblock x 1 locked", 2, :bad_first_block)
  start = "task a period 5\nblock x 1\n"
  for line in ["block", "block y 1", "block y 1 locked", "block y 1 reload 1 lock"] {
    expect_mistake(start + line, 3, :bad_later_block)
  }

  expect_mistake("task a period 5\nblock x\u{1b}[2J 1", 2, :bad_name)
  expect_mistake(start + "block y\u{1b}[2J 1 reload 1", 3, :bad_name)
  expect_mistake(start + "block y 0 reload 1", 3, :zero)
  expect_mistake(start + "block x 1 reload 1", 3, :repeated_block)
  expect parse(start + "block y 1 reload 9223372036854775805").size == 1
  expect_mistake(start + "block y 1 reload 9223372036854775806", 3, :too_much_work)
}

test "`kept` comes once, after a later block's reload" {
  expect_mistake("task a period 5 kept", 1, :bad_task)
  for line in ["block x 1 kept", "block x 1 reload 0 kept"] {
    expect_mistake("task a period 5\n{line}", 2, :bad_first_block)
  }

  start = "task a period 5\nblock x 1\n"
  for line in ["block y 1 kept", "block y 1 kept reload 1", "block y 1 reload 1 kept kept"] {
    expect_mistake(start + line, 3, :bad_later_block)
  }

  expect_mistake(start + "block y 1 reload kept", 3, :bad_number)
}

test "a boundary can't be both locked and kept" {
  marks = each("locked kept", "kept locked")
  expect_mistake("task a period 5\nblock x 1\nblock y 1 reload 1 {marks}", 3, :locked_and_kept)
}

test "a task or a block may be named kept" {
  start = "task kept period 5\nblock "
  expect parse(start + "kept 1")
    == [Task { name: "kept", period: 5, deadline: 5, blocks: [Block { name: "kept", time: 1 }] }]
  expect parse(start + "x 1\nblock kept 2 reload 3")[0].blocks[1]
    == Block { name: "kept", time: 2, reload: 3 }
  expect parse(start + "x 1\nblock kept 2 reload 3 kept")[0].blocks[1]
    == Block { name: "kept", time: 2, reload: 3, boundary: :kept }
}

test "mistakes in the file as a whole" {
  expect_mistake("", 1, :no_tasks)
  expect_mistake("\nblock x 1", 2, :block_before_task)
  expect_mistake("tasks a period 5", 1, :unknown_line)
  expect_mistake([10, 255], 2, :not_utf8)
  expect_mistake("task a period 5\n", 1, :no_blocks)
  expect_mistake("task a period 5\ntask b period 5\nblock x 1", 1, :no_blocks)
  expect_mistake("task a period 5\nblock x 1\ntask a period 6", 3, :repeated_task)
}

test "a task set that's written out reads back" (seed: u16, settings: Settings) {
  var rng = random.new(seed)
  tasks = random_tasks(edit rng, settings)
  expect parse(text_of(tasks)) == tasks
}

// Unicode's line breaks, apart from LF and CR LF.
const odd_endings: List<Text> = ["\r", "\u{b}", "\u{c}", "\u{85}", "\u{2028}", "\u{2029}"]
const plain_endings: List<Text> = ["\n", "\r\n", "\r\r\n", "\n\u{c}"]
const comments: List<Text> = ["", "#", " # block z 9 reload 0", "\t# Å, … and ‧ aren't breaks"]

fn pick(edit rng: random.Rng, texts: [Text]) -> Text { texts[rng.below(texts.size)] }

test "no line is lost, whatever comments it has and however it ends" (
  seed: u64,
  settings: Settings,
) {
  var rng = random.new(seed)
  tasks = random_tasks(edit rng, settings)
  var input = "", first_odd_line: Size? = none
  for at, line in text_of(tasks).lines() {
    is_odd = rng.below(16) == 0
    if is_odd and first_odd_line is none { first_odd_line = at + 1 }
    input.add(line + pick(edit rng, comments))
    input.add(pick(edit rng, if is_odd { odd_endings } else { plain_endings }))
  }

  input.add("# The end")
  if first_odd_line is some(line) {
    expect mistake_in(input).line == line
  } else {
    expect parse(input) == tasks
  }
}

test "damaged input is read or refused, and never panics" (position: u16, new_byte: u8?) {
  var input = copy every_part.bytes
  index = Int(position) % input.size
  if new_byte is some(byte) { input[index] = byte } else { input.truncate(index) }
  tasks = parse(input) catch mistake {
    expect 1 <= mistake.line <= input.count(byte => byte == '\n') + 1
    return
  }

  expect tasks.size > 0
}
