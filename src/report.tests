import ./jobs { Job, JobId }
import ./network { Traffic }
import ./simulation { Start }

// Returns a run of ten ticks with nothing to note, of a job that had moved as often as its id.
fn plain_run(id: JobId, at: Size, more_urgent: Size) -> Run {
  job = Job { id, work: 10, priority: 5 }
  start = Start { at, worker: 1, job, known: job, moves: id, more_urgent }
  Run { start, ended_at: at + 10, ending: :finished, is_canceled: false }
}

// The last run is one that a crash ended after its cancel, so it adds to neither the finished jobs
// nor those that were canceled too late.
fn eventful() -> Outcome {
  var raised = plain_run(1, 10, 1)
  raised.start.job.priority = 8
  stopped = Run { ..plain_run(3, 30, 7), ended_at: 34, ending: :interrupted, is_canceled: true }
  Outcome {
    runs: [plain_run(0, 0, 0), raised, Run { ..plain_run(2, 20, 2), is_canceled: true }, stopped],
    canceled: [3, 4],
    traffic: Traffic { sent: 9, repeated: 2, lost: 3 },
  }
}

test "every run is listed with its own figures, and then every canceled job" {
  expect completion_order(eventful(), ["a", "b", "c", "d", "e"]).lines() == [
    "order  job  priority  worker  moves  start  end  more urgent  note",
    "    1  a           5       2      0      0   10            0",
    "    2  b           8       2      1     10   20            1  started as priority 5",
    "    3  c           5       2      2     20   30            2  canceled while running",
    "    -  d           5       2      3     30   34            7  canceled while running, interrupted by a crash",
    "    -  d                                                      canceled",
    "    -  e                                                      canceled",
  ]
}

test "an interrupted run counts as a start, but not as a finished job" {
  expect summary(eventful()).lines() == [
    "jobs         3 finished by tick 30, 2 canceled, 1 canceled too late",
    "starts       4 in all, 1 in order, 1 interrupted",
    "more urgent  10 in all, mean 2.50, worst 7",
    "messages     9 sent, 2 repeated, 3 lost",
  ]
}
