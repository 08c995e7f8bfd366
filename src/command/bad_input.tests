// How the command turns down input that it can't read. parser.tests has every kind of mistake.
import server/scenarios { CommandResult }
import ../main { answer_to }

fn expect_bad_input(input: Str, message: Str) {
  expect answer_to(input) == CommandResult { exit_code: 2, stderr: "preempt: {message}\n" }
}

test "a task with no blocks is bad input" with scenarios {
  expect_bad_input("\ntask a period 5", "line 2: the task has no blocks")
}

test "a switch after the first task is bad input" with scenarios {
  input = "task a period 10\nblock x 1\nswitch 1\ntask b period 20\nblock y 1\n"
  expect_bad_input(input, "line 3: 'switch' may only come once, before the first task")
}

test "a jitter that isn't below the deadline is bad input" with scenarios {
  input =
    "switch 1\ntask a period 10\nblock x 1\ntask b jitter 15 period 20 deadline 15\nblock y 1\n"
  expect_bad_input(input, "line 4: the jitter isn't below the deadline")
}

test "`kept` on a first block, or without a reload, is bad input" with scenarios {
  start = "task a period 20\nblock x 4\ntask b period 40\n"
  expect_bad_input(
    start + "block p 3 kept\nblock q 5 reload 2\n",
    "line 4: expected 'block NAME TIME', as a task's first block has no boundary before it",
  )
  expect_bad_input(
    start + "block p 3\nblock q 5 kept\n",
    "line 5: expected 'block NAME TIME reload N [locked | kept]'",
  )
}

test "a boundary that's both locked and kept is bad input" with scenarios {
  input =
    "task a period 20\nblock x 4\ntask b period 40\nblock p 3\nblock q 5 reload 2 locked kept\n"
  expect_bad_input(input, "line 5: a boundary can't be both locked and kept")
}

test "a comment that ends with a lone CR doesn't hide the block after it" with scenarios {
  input = "task a period 10\nblock x 4\ntask b period 90\nblock y 1 # note\rblock fft 7 reload 0\n"
  expect_bad_input(input, "line 4: the line has a line break in it that isn't LF or CR LF")
}
