// The wording of the notes and warnings, which many of the tests expect.

pub const jitter_note = "note: the set would be accepted if tasks with the same deadline were listed by jitter, largest first"
pub const kept_note = "note: the set would be accepted if no boundary were kept"

pub fn late_work_warning(policy: Str) -> Text {
  "warning: {policy} ends with late work unfinished, so a longer run may be worse for any task"
}

pub fn could_miss_warning(task: Str, length: Int, set_by: Str, limit: Int) -> Text {
  "warning: no preemption could still miss a deadline: task {task} would run unbroken for {length}, "
    + "but task {set_by} tolerates only {limit}"
}
