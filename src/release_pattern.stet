// Says which of a task's jobs the simulation releases late.
import ./task_set { Task, Ticks }

// How late each of a task's jobs is released, in turn. The list repeats.
pub type Delays = List<Ticks> where it.size > 0

// A task's first, third, fifth job and so on are its whole jitter late, and the rest are on time.
// The list is as short as it can be, since its size sets how long a full cycle is.
pub fn simulated_delays(task: Task) -> Delays {
  if task.jitter > 0 { [task.jitter, 0] } else { [0] }
}

// The first job is job 0.
pub fn job_delay(delays: Delays, job: Ticks) -> Ticks { delays[job % delays.size] }
