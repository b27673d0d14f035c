import ./bands { bands_of }
import ./jobs { Job, JobId, Tick }
import ./network { Traffic }
import ./outcome { Start }

// Returns a run of ten ticks with nothing to note, of a job that had moved as often as its id.
fn plain_run(id: JobId, at: Size, more_urgent: Size) -> Run {
  job = Job { id, work: 10, priority: 5 }
  start = Start { at, worker: 1, job, known: job, moves: id, more_urgent }
  Run { start, ended_at: at + 10, ending: :finished, is_canceled: false }
}

// The last run is one that a crash ended after its cancel, so it adds to neither the finished jobs
// nor those that were canceled too late.
fn eventful() -> Outcome {
  var raised = plain_run(1, 10, 1)
  raised.start.job.priority = 8
  stopped = Run { ..plain_run(3, 30, 7), ended_at: 34, ending: :interrupted, is_canceled: true }
  Outcome {
    runs: [plain_run(0, 0, 0), raised, Run { ..plain_run(2, 20, 2), is_canceled: true }, stopped],
    canceled: [3, 4],
    traffic: Traffic { sent: 9, repeated: 2, lost: 3 },
  }
}

test "every run is listed with its own figures, and then every canceled job" {
  expect completion_order(eventful(), ["a", "b", "c", "d", "e"]).lines() == [
    "order  job  priority  worker  moves  start  end  more urgent  note",
    "    1  a           5       2      0      0   10            0",
    "    2  b           8       2      1     10   20            1  started as priority 5",
    "    3  c           5       2      2     20   30            2  canceled while running",
    "    -  d           5       2      3     30   34            7  canceled while running, interrupted by a crash",
    "    -  d                                                      canceled",
    "    -  e                                                      canceled",
  ]
}

test "an interrupted run counts as a start, but not as a finished job" {
  expect summary(eventful()).lines() == [
    "jobs         3 finished by tick 30, 2 canceled, 1 canceled too late",
    "starts       4 in all, 1 in order, 1 interrupted",
    "more urgent  10 in all, mean 2.50, worst 7",
    "messages     9 sent, 2 repeated, 3 lost",
  ]
}

fn figures_with(spread: Spread?) -> Figures {
  Figures {
    way: :apart,
    by_band: [none, spread],
    all: spread,
    finished: 2,
    last_finish: 30,
    starts: 4,
    more_urgent: 5,
    idle: 7,
    messages: 9,
  }
}

test "bands are listed from the highest down, with dashes where no job counts" {
  figures = figures_with(Spread { jobs: 3, total: 20, p95: 11, worst: 12, worst_job: 1 })
  expect waits([figures], bands_of("5"), ["a", "b"]).lines() == [
    "priority  queues  jobs  mean  p95  worst  worst job",
    ">=5       apart      3  6.67   11     12  b",
    "<5        apart      0     -    -      -  -",
    "all       apart      3  6.67   11     12  b",
  ]
}

test "the mean more urgent count goes by starts, which can be there without a finish" {
  unfinished = Figures { ..figures_with(none), finished: 0, last_finish: none }
  expect totals([figures_with(none), unfinished]).lines() == [
    "queues  finished  by tick  more urgent  idle  messages",
    "apart          2       30         1.25     7         9",
    "apart          0        -         1.25     7         9",
  ]
}

// The mean that a row of waits shows.
fn shown_wait(total: Tick, jobs: Size) -> Text {
  wait_row("all", :apart, Spread { jobs, total, p95: 0, worst: 0, worst_job: 0 }, ["a"])[3]
}

test "a mean wait is rounded as a run's mean is, and keeps its hundredths however long it is" {
  expect shown_wait(1, 8) == "0.13" and shown_wait(201, 200) == mean(201, 200)
  expect shown_wait(max_float_wait + 1, 8) == "2199023255552.13"
  expect shown_wait(3 * (1 << 60) + 2, 3) == "1152921504606846976.67"
  expect shown_wait(1000 * i128(1 << 60) - 1, 1000) == "1152921504606846976.00"
}

// A run has this total if 4,206,300 jobs start while 4,193,700 more urgent ones are held.
test "an exact half may round down, except in the longest waits" {
  expect mean(41, 40) == "1.02" and shown_wait(41, 40) == "1.02"

  many = Figures { ..figures_with(none), starts: 8_400_000, more_urgent: 17_639_960_310_000 }
  expect totals([many]).contains(" 2099995.27 ")
  expect shown_wait(17_639_960_310_000, 8_400_000) == "2099995.28"
}
