// The notes that follow a refusal, if a change to the input would get the set accepted.
import random
import server/scenarios { CommandResult }
import ../main { answer_to, expect_refused }
import ../plan
import ../report
import ../samples { Settings, all_features, random_tasks, text_of, tied_tasks }
import ../task_set { Task }
import ./wording { jitter_note, kept_note }

test "a refusal says if listing tied tasks by jitter would do" with scenarios {
  input = """
    task a period 20
      block x 4
      block z 4 reload 0
    task b period 20 jitter 10
      block y 4
    """
  message = """
    refused: task b may miss its deadline of 20, even if nothing blocks it: it takes 4 with its reloads, has a jitter of 10, and waits for any more urgent tasks
    {jitter_note}
    """
  expect_refused(input, message)
}

test "a refusal says if a kept point is the cause" with scenarios {
  input = """
    task a period 10
      block x 4
    task b period 100
      block p 1
      block q 2 reload 5 kept
    """
  message = """
    refused: block q of task b is too long: it takes 7 with a reload of 5, but task a tolerates only 6
    {kept_note}
    """
  expect_refused(input, message)
}

test "a kept point's reload can make a block too long, in any task but the most urgent"
    with scenarios {
  input = """
    task a period 10
      block x 2
      block y 2 reload 50 kept
    task b period 90
      block p 1
      block q 3 reload 4 kept
    task c period 100
      block u 1
      block v 2 reload 4 kept
      block w 1 reload 9
    """
  message = """
    refused: block q of task b is too long: it takes 7 with a reload of 4, but task a tolerates only 6
    refused: block w of task c is too long: it takes 7 from the start of block v with a reload of 4, but task a tolerates only 6
    {kept_note}
    """
  expect_refused(input, message)
  expect answer_to(input.replace(" kept", "")).exit_code == 0
}

test "a kept point's reload can make its task late" with scenarios {
  input = "task a period 10\nblock x 4\ntask b period 12\nblock p 3\nblock q 3 reload 1"
  message = "refused: task b may miss its deadline of 12, even if nothing blocks it: "
    + "it takes 7 with its reloads, and waits for any more urgent tasks\n"
    + kept_note
  expect_refused(input + " kept", message)
  expect answer_to(input).exit_code == 0
}

test "a refusal may have both notes" with scenarios {
  input = """
    task a period 20
      block x 4
    task b period 20 jitter 9
      block y 2
      block z 2 reload 4 kept
    """
  message = """
    refused: task b may miss its deadline of 20, even if nothing blocks it: it takes 8 with its reloads, has a jitter of 9, and waits for any more urgent tasks
    {jitter_note}
    {kept_note}
    """
  expect_refused(input, message)
}

test "a set that needs both remedies at once gets neither note" with scenarios {
  a = "task a period 20\nblock x 4\nblock z 4 reload 0\n"
  b = "task b period 20 jitter 10\nblock y 4\n"
  c = "task c period 100\nblock p 1\nblock q 1 reload 13"
  message = """
    refused: task b may miss its deadline of 20, even if nothing blocks it: it takes 4 with its reloads, has a jitter of 10, and waits for any more urgent tasks
    refused: block q of task c is too long: it takes 14 with a reload of 13, but task a tolerates only 12
    """
  expect_refused(a + b + c + " kept", message)
  expect answer_to(b + a + c).exit_code == 0
}

// Does as the note says, by swapping neighbors in the order of urgency.
fn relisted(tasks: [Task]) -> List<Task> {
  var listed = tasks.sorted_by(task => task.deadline)
  for _ in tasks {
    for at in 1..listed.size {
      if listed[at - 1].deadline == listed[at].deadline
          and listed[at - 1].jitter < listed[at].jitter {
        listed.swap(at - 1, at)
      }
    }
  }

  listed
}

// Follows each note's advice on the input, and returns the notes whose advice gets it accepted.
fn true_notes(tasks: [Task]) -> List<Text> {
  var notes = List<Text>()
  if answer_to(text_of(relisted(tasks)), "--horizon 1").exit_code == 0 { notes.push(jitter_note) }

  if answer_to(text_of(tasks).replace(" kept", ""), "--horizon 1").exit_code == 0 {
    notes.push(kept_note)
  }

  notes
}

test "a refusal's notes are the true ones, whatever the set uses" (seed: u16, settings: Settings)
    with scenarios {
  var rng = random.new(seed)
  tasks = random_tasks(edit rng, settings)
  answer = answer_to(text_of(tasks), "--horizon 500")
  if answer.exit_code == 0 { return }
  expect answer.stderr.lines().filter(line => line.starts_with("note: ")).map(line => "{line}")
    == true_notes(tasks)
}

test "a refusal ends with just those notes whose advice would get the set accepted" with scenarios {
  var rng = random.new(9), seen = List<Text>()
  settings = each(Settings { may_keep: true }, all_features)
  for at in 0..2000 {
    tasks = if at % 2 == 0 {
      tied_tasks(edit rng, settings)
    } else {
      random_tasks(edit rng, settings)
    }

    answer = answer_to(text_of(tasks), "--horizon 1")
    _ = plan.make(tasks) catch refusal {
      notes = true_notes(tasks)
      stderr = ([report.of_refusal(refusal)] + notes).join("\n") + "\n"
      expect answer == CommandResult { exit_code: 1, stderr }
      seen.append(notes)
      continue
    }

    expect answer.exit_code == 0 and answer.stderr == ""
  }

  expect seen.count(note => note == jitter_note) > 20
  expect seen.count(note => note == kept_note) > 20
}
