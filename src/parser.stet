// Reads a task set. Each line is blank or one of these, and `#` starts a comment:
//
//   switch N                                  at most once, before the first task
//   task NAME period N [deadline N] [offset N] [jitter N]
//   block NAME TIME                           a task's first block
//   block NAME TIME reload N [locked | kept]  each later one, with the boundary before it
import ./task_set { Block, Boundary, Span, Task, Ticks }

pub table Problem   | message: Str {
  not_utf8          | "the line isn't UTF-8"
  odd_line_break    | "the line has a line break in it that isn't LF or CR LF"
  unknown_line      | "expected a line that starts with 'switch', 'task' or 'block'"
  bad_switch        | "expected 'switch N'"
  misplaced_switch  | "'switch' may only come once, before the first task"
  bad_task          | "expected 'task NAME period N [deadline N] [offset N] [jitter N]'"
  bad_first_block   | "expected 'block NAME TIME', as a task's first block has no boundary before it"
  bad_later_block   | "expected 'block NAME TIME reload N [locked | kept]'"
  locked_and_kept   | "a boundary can't be both locked and kept"
  bad_name          | "a name can't contain control characters"
  bad_number        | "expected a whole number of ticks, in digits and below 2^63"
  zero              | "a period, a deadline or a block's time must be at least 1"
  long_deadline     | "the deadline is longer than the period"
  long_jitter       | "the jitter isn't below the deadline"
  repeated_task     | "an earlier task has this name"
  repeated_block    | "an earlier block of this task has this name"
  block_before_task | "a block must come after a 'task' line"
  no_blocks         | "the task has no blocks"
  no_tasks          | "there are no tasks"
  too_much_work     | "the task's times and reloads add up to 2^63 or more"
  too_many_switches | "the task's times, reloads and switches add up to 2^63 or more"
}

pub data Mistake { line: Size, problem: Problem }

type Header { name: Str, period: Span, deadline: Span, offset: Ticks, jitter: Ticks }
  where jitter < deadline <= period

// A task whose blocks are still being read.
type Draft {
  line: Size,
  header: Header,
  switch: Ticks,
  blocks: List<Block> = [],
  block_names: Set<Str> = Set(),
  total: Ticks = 0,
}
  claim if @blocks.size > 0 { @blocks[0].reload == 0 and @blocks[0].boundary is :free }
  claim @total == @blocks.sum(block => block.time + block.reload + @switch)

pub fn parse(input: [u8]) -> List<Task> fails Mistake {
  // Whatever the input is, each task keeps the rules of its type, or the input is refused.
  claim never panics
  claim terminates

  // A set has at least one task, and one switch for them all.
  claim if succeeds {
    result.size > 0 and every task in result { task.switch == result[0].switch }
  }

  var tasks = List<Task>(), task_names = Set<Str>(), draft: Draft? = none
  var words = List<Str>(), line: Size = 0, switch: Ticks? = none
  for bytes in (input.strip_prefix("\u{feff}") else input).split('\n') {
    // The switch can't change once a task has begun, so they all get the same one.
    invariant every task in tasks { task.switch == (switch else 0) }
    invariant if draft is some(open) { open.switch == (switch else 0) } else { tasks.is_empty() }

    line += 1
    if has_odd_line_break(bytes) { fail Mistake { line, problem: :odd_line_break } }
    text = bytes.cut('#').0.utf8() else fail Mistake { line, problem: :not_utf8 }
    words.clear()
    for word in text.words() { words.push(word) }

    match words {
      [] => {}
      ["switch", ..] => {
        if switch is not none or draft is not none {
          fail Mistake { line, problem: :misplaced_switch }
        }

        switch = read_switch(words[1..]) catch problem { fail Mistake { line, problem } }
      }
      ["task", ..] => {
        if draft.take() is some(previous) { tasks.push(previous.finish()) }
        header = read_header(words[1..]) catch problem { fail Mistake { line, problem } }
        if task_names.has(header.name) { fail Mistake { line, problem: :repeated_task } }
        task_names.add(header.name)
        draft = Draft { line, header, switch: switch else 0 }
      }
      ["block", ..] => {
        edit task = draft else fail Mistake { line, problem: :block_before_task }
        task.add_block(words[1..]) catch problem { fail Mistake { line, problem } }
      }
      else => fail Mistake { line, problem: :unknown_line }
    }
  }

  last = take draft else fail Mistake { line, problem: :no_tasks }
  tasks.push(last.finish())
  tasks
}

// An editor may show what follows one of these as a new line, which a comment would silently hide.
const odd_line_breaks: List<Text> = ["\r", "\u{b}", "\u{c}", "\u{85}", "\u{2028}", "\u{2029}"]

fn has_odd_line_break(line: [u8]) -> Bool {
  inside = line.trim()
  odd_line_breaks.any(line_break => inside.contains(line_break))
}

fn read_switch(words: [Str]) -> Ticks fails Problem {
  [ticks] = words else fail :bad_switch
  read_number(ticks)
}

fn read_header(words: [Str]) -> Header fails Problem {
  if words.size % 2 == 0 { fail :bad_task }
  var period: Span? = none, deadline: Span? = none, offset: Ticks? = none, jitter: Ticks? = none
  for setting in words[1..].chunks(2) {
    match setting {
      ["period", value] if period is none => period = read_positive(value)
      ["deadline", value] if deadline is none => deadline = read_positive(value)
      ["offset", value] if offset is none => offset = read_number(value)
      ["jitter", value] if jitter is none => jitter = read_number(value)
      else => fail :bad_task
    }
  }

  interval = period else fail :bad_task
  due = deadline else interval
  if due > interval { fail :long_deadline }
  most_delay = jitter else 0
  if most_delay >= due { fail :long_jitter }
  Header {
    name: read_name(words[0]),
    period: interval,
    deadline: due,
    offset: offset else 0,
    jitter: most_delay,
  }
}

fn Draft.add_block(edit self, words: [Str]) fails Problem {
  from words

  block = if @blocks.is_empty() { read_first_block(words) } else { read_later_block(words) }
  if @block_names.has(words[0]) { fail :repeated_block }
  @total = Int.of(i128(@total) + block.time + block.reload + @switch) else {
    fail if @switch == 0 { :too_much_work } else { :too_many_switches }
  }

  @block_names.add(words[0])
  @blocks.push(block)
}

fn Draft.finish(take self) -> Task fails Mistake {
  if @blocks.is_empty() { fail Mistake { line: @line, problem: :no_blocks } }
  Header { name, period, deadline, offset, jitter } = @header

  // allow(slow-guard): it's one pass for each task, and `parse` is proved never to fail it.
  Task { name, period, deadline, offset, jitter, switch: @switch, blocks: @blocks }
}

fn read_first_block(words: [Str]) -> Block fails Problem {
  [name, time] = words else fail :bad_first_block
  Block { name: read_name(name), time: read_positive(time) }
}

fn read_later_block(words: [Str]) -> Block fails Problem {
  [name, time, "reload", reload, ..] = words else fail :bad_later_block
  boundary: Boundary = match words[4..] {
    [] => :free
    ["locked"] => :locked
    ["kept"] => :kept
    ["locked", "kept"] | ["kept", "locked"] => fail :locked_and_kept
    else => fail :bad_later_block
  }

  Block { name: read_name(name), time: read_positive(time), reload: read_number(reload), boundary }
}

// Names are printed as they are, so they mustn't hold anything that a terminal would act on.
fn read_name(word: Str) -> Str fails Problem {
  if word.chars.any(char => char.is_unsafe_to_print()) { fail :bad_name }
  word
}

fn read_number(word: Str) -> Ticks fails Problem { word.parse_digits(10) else fail :bad_number }

fn read_positive(word: Str) -> Span fails Problem {
  number = read_number(word)
  if number == 0 { fail :zero }
  number
}
