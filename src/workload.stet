// Makes up scenarios that are too large to write by hand.
import cli
import random
import ./network { Percent }
import ./scenario { WorkerCount }

const max_priority = 100
const max_work = 40
const max_change_delay = 100  // A change or a cancel comes this soon after its job, or sooner.
const max_outage = 100

pub data Workload {
  workers: WorkerCount = 8,  // how many workers there are
  jobs: u32 = 1000,          // how many jobs are submitted
  span: u32 = 2000,          // the last tick at which anything is scheduled
  skew: Percent = 30,        // share of jobs sent to worker 1 and not a random one
  changes: Percent = 20,     // share of jobs whose priority changes
  cancels: Percent = 5,      // share of jobs that are canceled
  crashes: u32 = 4,          // how many times a worker crashes
  seed: Int = 1,             // chooses the scenario
}

pub Workload is cli.Cli {
  span as "--span TICK"
  skew as "--skew PERCENT"
  changes as "--changes PERCENT"
  cancels as "--cancels PERCENT"
}

// Passes each line of the scenario to `add_line`.
pub fn Workload.write<E>(self, add_line: fn(Str) fails E) {
  var rng = random.new(@seed)
  add_line("workers {@workers}")
  for job in 1..=Int(@jobs) {
    at = rng.between(0, @span)
    named = if rng.below(100) < @skew { 1 } else { rng.between(1, @workers) }
    priority = rng.between(1, max_priority)
    add_line("{at} submit job{job} to {named} priority {priority} work {rng.between(1, max_work)}")

    latest = min(at + max_change_delay, Int(@span))
    if rng.below(100) < @changes {
      add_line("{rng.between(at, latest)} change job{job} priority {rng.between(1, max_priority)}")
    }

    if rng.below(100) < @cancels { add_line("{rng.between(at, latest)} cancel job{job}") }
  }

  for _ in 0..@crashes {
    at = rng.between(0, @span)
    add_line("{at} crash {rng.between(1, @workers)} for {rng.between(1, max_outage)}")
  }
}
