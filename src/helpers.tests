// What several modules' tests share: random scenarios to play, what their lines alone say, and ways
// to look at an outcome.
import random
import ./dealing { Depth }
import ./jobs { Job, Tick, Ticks, WorkerId }
import ./network { Conditions }
import ./outcome { Outcome }
import ./scenario { Event, Scenario, parse }
import ./simulation { Settings }

// Returns a scenario with some number of workers in this range, and settings to play it with.
pub fn random_trial(seed: u32, fewest_workers: Int, most_workers: Int) -> (Scenario, Settings) {
  var rng = random.new(seed)
  scenario = random_scenario(edit rng, rng.between(fewest_workers, most_workers))
  (scenario, random_settings(edit rng))
}

// It has few priorities, so that ties are common, and many changes and faults.
pub fn random_scenario(edit rng: random.Rng, worker_count: Int) -> Scenario {
  var lines: List<Text> = ["workers {worker_count}"]
  for job in 0..rng.between(1, 40) {
    at = rng.below(30)
    named = if rng.chance(0.6) { 1 } else { rng.between(1, worker_count) }
    lines.push(
      "{at} submit {job} to {named} priority {rng.between(-2, 3)} work {rng.between(1, 12)}"
    )
    for _ in 0..rng.below(4) {
      lines.push("{at + rng.below(40)} change {job} priority {rng.between(-2, 3)}")
    }

    if rng.chance(0.2) { lines.push("{at + rng.below(40)} cancel {job}") }
  }

  for _ in 0..rng.below(10) {
    fault = if rng.chance(0.6) { "crash" } else { "isolate" }
    lines.push("{rng.below(70)} {fault} {rng.between(1, worker_count)} for {rng.between(1, 15)}")
  }

  parse(lines.join("\n")) catch _ { panic("the scenario is valid") }
}

pub fn random_settings(edit rng: random.Rng) -> Settings {
  conditions = Conditions {
    loss: [0, 10, 30, 60, 100][rng.below(5)],
    repeat: rng.between(0, 100),
    min_delay: 1,
    max_delay: Ticks(rng.between(1, 10)),
  }

  Settings {
    conditions,
    depth: Depth(rng.between(1, 8)),
    period: Ticks(rng.between(1, 6)),
    seed: rng.below(1000),
    failover: rng.chance(0.5),
  }
}

// What the scenario's lines alone say about a job at the end of a tick.
pub data Asked { priority: Int, is_canceled: Bool }

pub fn asked_by(scenario: Scenario, tick: Tick) -> List<Asked> {
  var asked = List<Asked>()
  for event in scenario.events.filter(event => event.at <= tick) {
    match event.action {
      :submit(job, _) => asked.push(Asked { priority: job.priority, is_canceled: false })
      :change(id, :set_priority(priority)) => if not asked[id].is_canceled {
        asked[id].priority = priority
      }
      :change(id, :cancel) => asked[id].is_canceled = true
      :crash(_, _) | :isolate(_, _) => {}
    }
  }

  asked
}

// Whether one of these events, which have all happened by `now`, has the worker down then.
pub fn is_down(events: [Event], worker: Int, now: Tick) -> Bool {
  events.any(event => {
    event.action is :crash(id, length) and id == worker and now < event.at + length
  })
}

pub data Line { at: Tick, job: Job, own_worker: WorkerId, is_held: Bool }

// Each submission, change and cancel, and its job's own worker, from just the scenario's lines.
pub fn lines_of(scenario: Scenario, failover: Bool) -> List<Line> {
  count = Int(scenario.worker_count)
  tries = if failover { count } else { 1 }
  var lines = List<Line>()
  for index, event in scenario.events {
    earlier = scenario.events[..index]
    (job, own_worker) = match event.action {
      :submit(job, named) => {
        tried = List.filled_by(tries, step => WorkerId((named + step) % count))
        taker = tried.first_where(id => not is_down(earlier, id, event.at)) else named
        (Job { ..job, failed_over_at: if taker == named { none } else { u32(event.at) } }, taker)
      }
      :change(id, change) => {
        last = lines.last_where(line => line.job.id == id) else panic("the job was submitted")
        if last.job.is_canceled and change is not :cancel { continue }
        (last.job.changed(change), last.own_worker)
      }
      :crash(_, _) | :isolate(_, _) => continue
    }

    is_held = is_down(earlier, own_worker, event.at)
    lines.push(Line { at: event.at, job, own_worker, is_held })
  }

  lines
}

// Plays these lines, and describes each run as "job@worker from-to +more_urgent", with a ! if it
// was interrupted.
pub fn describe_runs(lines: [Str], play: fn(Scenario) -> Outcome) -> List<Text> {
  scenario = parse(lines.join("\n"))
  play(scenario).runs.map(run => {
    start = run.start
    name = scenario.job_names[start.job.id]
    mark = if run.ending is :interrupted { "!" } else { "" }
    "{name}@{start.worker + 1} {start.at}-{run.ended_at}{mark} +{start.more_urgent}"
  })
}

// Each job has either finished once or is listed once as canceled, and only if that was asked.
pub fn expect_each_job_ends_once(outcome: Outcome, jobs: [Asked]) {
  for id, asked in jobs {
    finishes = outcome.runs.count(run => run.start.job.id == id and run.ending is :finished)
    expect finishes + outcome.canceled.count(canceled => canceled == id) == 1
    expect finishes == 1 or asked.is_canceled
  }
}
