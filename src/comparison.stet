// Runs the same jobs under each policy.
import parallel
import ./guarantee { response_bounds }
import ./kernel { Outcome, Policy }
import ./plan { Placed }
import ./release_pattern { job_delay, simulated_delays }
import ./safety { is_safe }
import ./task_set { Span }

// Periods with no common factors can take years to line up again, so unless the user gives a
// horizon, the simulation stops short of this many jobs.
const default_max_jobs = 10_000_000

pub data Run { policy: Policy, outcomes: List<Outcome> }

pub data Comparison { horizon: Span, covers_cycle: Bool, runs: List<Run> }

pub fn compare(plan: [Placed], given_horizon: Span?) -> Comparison {
  // Each policy is run once, on the same jobs.
  claim result.runs.map(run => run.policy) == Policy.all
  claim every run in result.runs { kernel.is_fair_run(plan, result.horizon, run.outcomes) }

  // With the chosen points, no job is late or outlasts its guarantee.
  claim every run in result.runs {
    if run.policy == :chosen_points and is_safe(plan) {
      kernel.keeps_bounds(plan, response_bounds(plan), result.horizon, run.outcomes)
    }
  }

  horizon = given_horizon else default_horizon(plan, default_max_jobs)
  Comparison {
    horizon,
    covers_cycle: full_cycle(plan) is some(cycle) and cycle <= horizon,
    runs: parallel.map(Policy.all, policy => Run {
      policy,
      outcomes: kernel.run(plan, policy, horizon),
    }),
  }
}

// Returns a full cycle, or if that has too many jobs, the largest power of ten that doesn't.
fn default_horizon(plan: [Placed], max_jobs: Int) -> Span {
  if full_cycle(plan) is some(cycle) and job_count(plan, cycle) <= max_jobs { return cycle }
  var horizon: Span = 1
  while horizon.checked_mul(10) is some(longer) and job_count(plan, longer) <= max_jobs {
    horizon = longer
  }

  horizon
}

// Returns the hyperperiod, after which the releases repeat, or none if that's too large for an Int.
// With offsets the start is unlike the rest, so it's two hyperperiods after the last task starts.
// A task starts with its first release, and repeats once it has been through all of its delays.
fn full_cycle(plan: [Placed]) -> Span? {
  var hyperperiod: Span = 1, last_start = 0
  for Placed { task, .. } in plan {
    delays = simulated_delays(task)
    period = try task.period.checked_mul(delays.size)
    hyperperiod = try hyperperiod.checked_mul(period / period.gcd(hyperperiod))
    last_start = max(last_start, try task.offset.checked_add(job_delay(delays, 0)))
  }

  if last_start == 0 { hyperperiod } else { try Int.of(i128(hyperperiod) * 2 + last_start) }
}

// Counts the jobs that are released before the horizon.
fn job_count(plan: [Placed], horizon: Span) -> i128 {
  var count: i128 = 0
  for Placed { task, .. } in plan {
    if task.offset >= horizon { continue }
    scheduled = (horizon - task.offset).ceil_div(task.period)

    // Jitter is shorter than the period, so it can only put the last of them past the horizon.
    last = task.offset + (scheduled - 1) * task.period
    is_left_out = job_delay(simulated_delays(task), scheduled - 1) >= horizon - last
    count += scheduled - Int(is_left_out)
  }

  count
}
