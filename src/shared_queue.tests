import random
import ./helpers {
  asked_by, describe_runs, expect_each_job_ends_once, random_scenario, random_trial,
}
import ./jobs { JobId }
import ./simulation

fn runs_of(lines: [Str], handout: u32 = 0) -> List<Text> {
  describe_runs(lines, scenario => play(scenario, handout))
}

const three_jobs: List<Text> = [
  "workers 2",
  "0 submit low to 2 priority 1 work 10",
  "0 submit high to 2 priority 9 work 10",
  "0 submit tied to 2 priority 9 work 10",
]

test "the lowest free worker takes the most urgent job, whichever worker it was submitted to" {
  expect runs_of(three_jobs) == ["high@1 0-10 +0", "tied@2 0-10 +0", "low@1 10-20 +0"]
}

test "a change or a cancel acts at once, even if it names a worker that's down" {
  expect runs_of(three_jobs + ["0 crash 2 for 99", "10 change low priority 10", "20 cancel tied"])
    == ["high@1 0-10 +0", "low@1 10-20 +0"]
}

test "an isolated worker finishes its job, and takes no other until it's back" {
  expect runs_of(three_jobs + ["1 isolate 1 for 14", "1 isolate 2 for 12"])
    == ["high@1 0-10 +0", "tied@2 0-10 +0", "low@2 13-23 +0"]
}

test "an interrupted job waits at once for any worker, unless it's canceled" {
  lines = ["workers 2", "0 submit a to 1 priority 1 work 10", "4 crash 1 for 99"]
  expect runs_of(lines) == ["a@1 0-4! +0", "a@2 4-14 +0"]
  expect runs_of(lines + ["{each(3, 4)} cancel a"]) == ["a@1 0-4! +0"]
}

test "a job that ends in the tick of a crash has finished" {
  expect runs_of(["workers 2", "0 submit a to 1 priority 1 work 5", "5 crash 1 for 1"])
    == ["a@1 0-5 +0"]
}

test "a handout spaces out the starts, even after one that's interrupted" {
  expect runs_of(three_jobs, 3) == ["high@1 0-10 +0", "tied@2 3-13 +0", "low@1 10-20 +0"]
  expect runs_of(three_jobs + ["1 crash 1 for 1"], 20)
    == ["high@1 0-1! +0", "high@1 20-30 +0", "tied@1 40-50 +0", "low@1 60-70 +0"]
  expect runs_of(three_jobs, 4294967295).last() == "low@1 8589934590-8589934600 +0"
}

data ModelRun { job: JobId, worker: WorkerId, from: Tick, to: Tick, ending: Ending = :finished }

// A slow model of the shared queue, which plays every tick and looks at every job. Returns the runs
// in the order that they start.
fn model(scenario: Scenario, handout: u32) -> List<ModelRun> {
  var runs = List<ModelRun>()
  for now in 0..600 {
    var away = Set<WorkerId>()
    for event in scenario.events {
      if event.action is :crash(id, length) | :isolate(id, length)
          and event.at <= now < event.at + length {
        away.add(id)
      }

      if event.action is :crash(id, _) and event.at == now {
        for edit run in runs {
          if run.worker == id and run.to > now {
            run = ModelRun { ..run, to: Tick(now), ending: :interrupted }
          }
        }
      }
    }

    asked = asked_by(scenario, Tick(now))
    for worker in 0..Int(scenario.worker_count) {
      if away.has(worker) or runs.any(run => run.worker == worker and run.to > now) { continue }
      if runs.last() is some(last) and now < last.from + handout { continue }

      var best: JobId? = none
      for id, job in asked {
        if job.is_canceled or runs.any(run => run.job == id and run.ending is :finished) {
          continue
        }

        if best is some(other) and asked[other].priority >= job.priority { continue }
        best = id
      }

      job = best else continue
      for event in scenario.events {
        if event.action is :submit(submitted, _) and submitted.id == job {
          runs.push(ModelRun { job, worker, from: Tick(now), to: Tick(now + submitted.work) })
        }
      }
    }
  }

  runs
}

test "the runs match a model's, and each job finishes once unless it's canceled" (seed: u32) {
  var rng = random.new(seed)
  scenario = random_scenario(edit rng, rng.between(1, 5))
  handout = u32([0, 0, 1, 2, 7][rng.below(5)])
  outcome = play(scenario, handout)
  expect outcome.runs.map(run => run.ended_at).is_sorted()

  runs = outcome.runs.map(run => {
    Start { at, worker, job, .. } = run.start
    ModelRun { job: job.id, worker, from: at, to: run.ended_at, ending: run.ending }
  })

  expect runs.sorted_by(run => (run.from, run.worker)) == model(scenario, handout)
  expect_each_job_ends_once(outcome, asked_by(scenario, 600))
}

test "a lone worker that's never isolated plays as it does with its own queue" (seed: u32) {
  (scenario, settings) = random_trial(seed, 1, 1)
  if scenario.events.any(event => event.action is :isolate(_, _)) { return }
  expect play(scenario, 0) == simulation.play(scenario, settings)
}
