// What the command says about a set that can't be placed. notes.tests has the notes that may
// follow.
import random
import server/scenarios
import ../main { answer_to, expect_refused, mixer, pair }
import ../plan
import ../refusal { Reason, Refusal }
import ../samples { Settings, random_tasks, text_of }

test "each block that's too long is named, and nothing is planned" with scenarios {
  input = """
    task fast period 10
      block x 2
    task slow period 400
      block alone 9
      block fine 6 reload 1
      block reloaded 7 reload 2
      block held 4 reload 1
      block tied 4 reload 0 locked
    """
  message = """
    refused: block alone of task slow is too long: it takes 9, but task fast tolerates only 8
    refused: block reloaded of task slow is too long: it takes 9 with a reload of 2, but task fast tolerates only 8
    refused: block tied of task slow is too long: it takes 9 from the start of block held with a reload of 1, but task fast tolerates only 8
    """
  expect_refused(input, message)
}

test "a block that's too long is quoted with its switch" with scenarios {
  input = """
    switch 2
    task a period 12 jitter 1
      block x 3
    task b period 100
      block fft 5
      block fits 3 reload 1
      block out 2 reload 3
    task c period 200
      block u 2
      block v 3 reload 0 locked
    """
  message = """
    refused: block fft of task b is too long: it takes 7 with a switch of 2, but task a tolerates only 6
    refused: block out of task b is too long: it takes 7 with a reload of 3 and a switch of 2, but task a tolerates only 6
    refused: block v of task c is too long: it takes 7 from the start of block u with a switch of 2, but task a tolerates only 6
    """
  expect_refused(input, message)
}

test "a task that may be late is named" with scenarios {
  message = "refused: task slow may miss its deadline of 16, even if nothing blocks it: "
    + "it takes 13 with its reloads, and waits for any more urgent tasks"
  expect_refused(pair.replace("40", "16"), message)
  expect_refused(pair.replace("40", "40 deadline 16"), message)
}

test "a late task's time includes its switches" with scenarios {
  message = "refused: task a may miss its deadline of 10, even if nothing blocks it: "
    + "it takes 11 with its reloads and switches, and waits for any more urgent tasks"
  expect_refused("switch 2\ntask a period 10\nblock x 9", message)
}

test "a late task is quoted with its switches and jitter" with scenarios {
  input = """
    switch 1
    task a period 10
      block x 3
    task b period 20 jitter 4
      block p 4
      block q 3 reload 1
    task c period 100
      block fir 6
    """
  message = """
    refused: task b may miss its deadline of 20, even if nothing blocks it: it takes 10 with its reloads and switches, has a jitter of 4, and waits for any more urgent tasks
    refused: block fir of task c is too long: it takes 7 with a switch of 1, but task a tolerates only 6
    """
  expect_refused(input, message)
}

test "a block that's too long is named below the first task that fails" with scenarios {
  input = """
    task a period 10
      block x 4
    task b period 90
      block fft 7
    task c period 100
      block fir 8
    """
  message = """
    refused: block fft of task b is too long: it takes 7, but task a tolerates only 6
    refused: block fir of task c is too long: it takes 8, but task a tolerates only 6
    """
  expect_refused(input, message)
}

test "a block that's too long is named below a late task" with scenarios {
  input = """
    task a period 10
      block x 4
    task b period 12
      block p 4
      block q 4 reload 1
    task c period 100
      block fir 8
    """
  message = """
    refused: task b may miss its deadline of 12, even if nothing blocks it: it takes 9 with its reloads, and waits for any more urgent tasks
    refused: block fir of task c is too long: it takes 8, but task a tolerates only 6
    """
  expect_refused(input, message)
}

test "tasks are named in order of urgency, past one whose blocks all fit" with scenarios {
  input = """
    task e period 300
      block u 4
      block v 3 reload 0 locked
    task d period 400 deadline 300
      block s 6
      block t 4 reload 3
    task c period 200
      block fits 6
    task b period 90
      block fft 7
    task a period 10
      block x 4
    """
  message = """
    refused: block fft of task b is too long: it takes 7, but task a tolerates only 6
    refused: block v of task e is too long: it takes 7 from the start of block u, but task a tolerates only 6
    refused: block t of task d is too long: it takes 7 with a reload of 3, but task a tolerates only 6
    """
  expect_refused(input, message)
}

test "the tasks below are held to the failing task's limit, whichever task sets it" with scenarios {
  input = """
    task a period 10
      block x 4
    task b period 12
      block y 3
    task c period 100
      block fft 4
    task d period 200
      block fir 5
      block out 2 reload 1
    """
  message = """
    refused: block fft of task c is too long: it takes 4, but task b tolerates only 3
    refused: block fir of task d is too long: it takes 5, but task b tolerates only 3
    """
  expect_refused(input, message)
}

test "of two tasks that tolerate the same, the more urgent is quoted" with scenarios {
  input = """
    task a period 10
      block x 4
    task b period 20
      block y 6
    task c period 99
      block z 7
    """
  message = "refused: block z of task c is too long: it takes 7, but task a tolerates only 6"
  expect_refused(input, message)
}

test "no task below the first that fails is called late, or lowers the limit" with scenarios {
  input = """
    task a period 10
      block x 4
    task b period 20
      block fft 7
    task c period 21
      block p 6
      block q 6 reload 0
      block r 6 reload 0
      block s 6 reload 0
    task d period 100
      block fir 9
    """
  message = """
    refused: block fft of task b is too long: it takes 7, but task a tolerates only 6
    refused: block fir of task d is too long: it takes 9, but task a tolerates only 6
    """
  expect_refused(input, message)
}

test "if the most urgent task is late, there's no limit for a block to exceed" with scenarios {
  input = """
    task a period 10
      block x 14
    task c period 100
      block fir 80
    """
  message = """
    refused: task a may miss its deadline of 10, even if nothing blocks it: it takes 14 with its reloads, and waits for any more urgent tasks
    """
  expect_refused(input, message)
}

test "the mixer with a deadline of 130 has ten blocks named, in three tasks" with scenarios {
  input = mixer.replace("deadline 200", "deadline 130")
  message = """
    refused: block low of task equalizer is too long: it takes 73 with a reload of 28, but task monitors tolerates only 70
    refused: block comb-2 of task reverb is too long: it takes 95 with a reload of 40, but task monitors tolerates only 70
    refused: block comb-4 of task reverb is too long: it takes 95 with a reload of 40, but task monitors tolerates only 70
    refused: block allpass-2 of task reverb is too long: it takes 85 with a reload of 35, but task monitors tolerates only 70
    refused: block swap of task reverb is too long: it takes 80 from the start of block damp with a reload of 15, but task monitors tolerates only 70
    refused: block blend of task reverb is too long: it takes 80 with a reload of 20, but task monitors tolerates only 70
    refused: block fft-1 of task meters is too long: it takes 90 with a reload of 30, but task monitors tolerates only 70
    refused: block fft-2 of task meters is too long: it takes 105 with a reload of 45, but task monitors tolerates only 70
    refused: block fft-3 of task meters is too long: it takes 78 with a reload of 18, but task monitors tolerates only 70
    refused: block draw of task meters is too long: it takes 84 with a reload of 4, but task monitors tolerates only 70
    """
  expect_refused(input, message)
}

// Returns the names and numbers that each of a reason's lines should have.
fn facts_of(reason: Reason) -> List<List<Text>> {
  match reason {
    :late(task, cost) if task.jitter > 0 => [
      [task.name, "{task.deadline}", "{cost}", "{task.jitter}"],
    ]
    :late(task, cost) => [[task.name, "{task.deadline}", "{cost}"]]
    :too_long(task, limit, misfits) => misfits.map(misfit => {
      first = task.blocks[misfit.start]
      var facts: List<Text> = [task.blocks[misfit.block].name, task.name, "{misfit.length}"]
      if misfit.start < misfit.block { facts.push(first.name) }
      if first.reload > 0 { facts.push("{first.reload}") }
      if task.switch > 0 { facts.push("{task.switch}") }
      facts + [limit.set_by, "{limit.ticks}"]
    })
  }
}

// Checks that each line has the names and numbers of the proved refusal, and no others.
fn expect_true_refusal(message: Str, refusal: Refusal) {
  expected = facts_of(refusal.first) + refusal.below.flat_map(reason => facts_of(reason))

  // Every generated name has a digit in it.
  expect expected == message.lines()
    .filter(line => not line.starts_with("note: "))
    .map(
      line => line.words()
        .map(word => "{word.trim_suffix(",")}")
        .filter(word => word.bytes.any(byte => byte.is_digit()))
    )
}

test "a refusal prints its proved facts, and no plan" (seed: u16, settings: Settings)
    with scenarios {
  var rng = random.new(seed)
  tasks = random_tasks(edit rng, settings)
  _ = plan.make(tasks) catch refusal {
    answer = answer_to(text_of(tasks), "--horizon 500")
    expect answer.exit_code == 1 and answer.stdout == "" and answer.stderr.starts_with("refused: ")
    expect_true_refusal(answer.stderr, refusal)
    return
  }
}
