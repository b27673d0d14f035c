import ./helpers {
  Asked, asked_by, describe_runs, expect_each_job_ends_once, random_scenario, random_trial,
}
import ./scenario { Event, parse }
import ./simulation_cases { runs_of, steady }

const failing_over = Settings { ..steady, period: none, failover: true }

test "a job that fails over keeps its place among equals, and its changes go where it went" {
  lines = [
    "workers 2",
    "0 crash 1 for 5",
    "0 submit a to 2 priority 1 work 10",
    "1 submit b to 1 priority 1 work 1",
    "2 submit c to 2 priority 1 work 1",
  ]
  expect runs_of(lines, failing_over) == ["a@2 0-10 +0", "b@2 10-11 +0", "c@2 11-12 +0"]
  expect runs_of(lines + ["10 cancel b"], failing_over) == ["a@2 0-10 +0", "c@2 10-11 +0"]
}

test "a change to a job in the queue of a worker that's down is heard as it restarts" {
  at = each(2, 3)
  lines = [
    "workers 2",
    "0 submit a to 1 priority 3 work 10",
    "0 submit b to 1 priority 2 work 10",
    "0 submit c to 1 priority 1 work 10",
    "1 crash 1 for 19",
  ]
  expect runs_of(lines + ["{at} change c priority 9"], failing_over)
    == ["a@1 0-1! +0", "c@1 20-30 +0", "a@1 30-40 +0", "b@1 40-50 +0"]
  expect runs_of(lines + ["{at} cancel a"], failing_over)
    == ["a@1 0-1! +0", "b@1 20-30 +0", "c@1 30-40 +0"]
}

test "a job that's canceled while its worker is down never starts there" {
  lines = ["workers 2", "0 submit wipe to 1 priority 1 work 10", "0 crash 1 for 100"]
  expect runs_of(lines + ["{each(1..=4)} cancel wipe"], failing_over) == []
}

test "a restarted worker has heard its changes, though the worker that took them is cut off" {
  fault = each("crash", "isolate")
  lines = [
    "workers 2",
    "0 submit a to 1 priority 5 work 10",
    "0 submit b to 1 priority 4 work 10",
    "0 submit c to 1 priority 1 work 10",
    "0 crash 1 for 2",
    "1 cancel b",
    "1 change c priority 99",
    "1 {fault} 2 for 1000",
  ]
  expect runs_of(lines, failing_over) == ["c@1 2-12 +0", "a@1 12-22 +0"]
}

test "a cancel that fails over meets its job on the way" {
  lines = [
    "workers 2",
    "0 submit a to 1 priority 9 work 50",
    "0 submit b to 1 priority 5 work 10",
    "5 crash 1 for 20",
    "5 cancel b",
  ]
  expect runs_of(lines) == ["a@1 0-5! +0", "b@2 6-16 +1", "a@1 25-75 +0"]
  expect runs_of(lines, Settings { ..steady, failover: true }) == ["a@1 0-5! +0", "a@1 25-75 +0"]
}

test "a change to a job that's held for a restart doesn't give the job to another worker" {
  lines = [
    "workers 2",
    "0 crash 1 for 20",
    "0 crash 2 for 5",
    "1 submit a to 1 priority 2 work 1",
    "1 submit b to 1 priority 1 work 1",
    "6 change b priority 3",
  ]
  expect runs_of(lines, failing_over) == ["b@1 20-21 +0", "a@1 21-22 +0"]
}

test "a second cancel fails over, but a priority change after a cancel doesn't carry it" {
  // Job b is running at worker 2 until the crash, and the first cancel is held for worker 1.
  lines = [
    "workers 2",
    "0 submit a to 1 priority 9 work 50",
    "0 submit b to 1 priority 5 work 10",
    "8 crash 1 for 90",
    "8 crash 2 for 4",
    "9 cancel b",
  ]
  settings = Settings { ..steady, failover: true }
  unheard = runs_of(lines, settings)
  expect unheard == ["a@1 0-8! +0", "b@2 6-8! +0", "b@2 12-22 +1", "a@1 98-148 +0"]
  expect runs_of(lines[..] + ["12 change b priority 1"], settings) == unheard
  expect runs_of(lines[..] + ["12 cancel b"], settings)
    == ["a@1 0-8! +0", "b@2 6-8! +0", "a@1 98-148 +0"]
}

test "when every message is lost, a cancel still reaches its worker, and the run ends" {
  lines = ["workers 2", "0 submit a to 1 priority 1 work 5", "1 crash 1 for 4", "2 cancel a"]
  dead = Settings { ..failing_over, conditions: Conditions { ..steady.conditions, loss: 100 } }
  outcome = play(parse(lines.join("\n")), dead)
  expect outcome.canceled == [0] and outcome.traffic.sent == 0
}

// Plays the scenario to its end, and has `watch` look at the simulation after each tick.
fn play_watched(scenario: Scenario, settings: Settings, watch: fn(Simulation)) -> Simulation {
  var simulation = Simulation.new(scenario, settings)
  while simulation.next_tick() is some(tick) {
    simulation.play_tick(tick)
    watch(simulation)
  }

  simulation
}

// Counts the workers that hold the job, the handoffs that would give it to one, and its submitter
// if it has yet to get through. A job should have just one of these.
fn Simulation.count_entitled(self, id: JobId) -> Int {
  var count = if @machines.all[@submitters[id].own_worker].worker.ledger.records.has(id) {
    0
  } else {
    1
  }

  for machine in @machines.all {
    record = machine.worker.ledger.records.get(id) else continue
    match record.place {
      :waiting | :running | :finished | :dropped => count += 1
      :sending(to) => if (@machines.all[to].worker.ledger.records.get(id)?.moves else 0)
          <= record.moves {
        count += 1
      }
      :remembered | :sent(_) => {}
    }
  }

  count
}

// A worker that's up is idle only if nothing waits there, and has just started its best job if any.
fn Simulation.expect_best_started(self, id: WorkerId) {
  if @machines.all[id].outage is not none { return }
  for _, record in @machines.all[id].worker.ledger.records {
    if record.place is not :waiting { continue }
    start = @running.get(id) else panic("a worker is idle while it has a job")
    if start.at < @now { continue }
    expect not start.known.is_canceled
    expect (start.known.priority, record.job.id) > (record.job.priority, start.known.id)
  }
}

test "each job has one owner at every tick, and ends with its newest change" (seed: u32) {
  (scenario, settings) = random_trial(seed, 2, 5)
  ended = play_watched(scenario, settings, simulation => {
    for id in 0..simulation.submitters.size { expect simulation.count_entitled(id) == 1 }
    for id in 0..scenario.worker_count { simulation.expect_best_started(id) }
  })

  jobs = asked_by(scenario, ended.now)
  expect_each_job_ends_once(ended.outcome(), jobs)
  for id, asked in jobs {
    for machine in ended.machines.all {
      record = machine.worker.ledger.records.get(id) else continue
      expect record.place is :finished | :dropped | :sent(_) | :remembered
      if record.place is :sent(_) | :remembered { continue }
      expect Asked { priority: record.job.priority, is_canceled: record.job.is_canceled } == asked
    }
  }
}

test "a job that starts at its own worker does so with every change made by then" (seed: u32) {
  (scenario, settings) = random_trial(seed, 2, 5)
  lines = lines_of(scenario, settings.failover)
  for run in play(scenario, settings).runs {
    Start { at, worker, known, .. } = run.start
    if not lines.any(line => line.job.id == known.id and line.own_worker == worker) { continue }
    expect asked_by(scenario, at)[known.id]
      == Asked { priority: known.priority, is_canceled: false }
  }
}

// The workers' proofs stop at their outboxes and timers, and take what they're told on trust.
test "each worker's mail is sent, its timer is set, and its start is reported truly" (seed: u32) {
  (scenario, settings) = random_trial(seed, 2, 5)
  _ = play_watched(scenario, settings, simulation => {
    tick = simulation.now
    for id, machine in simulation.machines.all {
      if machine.outage is not none { continue }
      var worker = copy machine.worker
      expect worker.take_outbox() == []
      if worker.next_timer() is some(due) { expect due > tick and simulation.alarms.has((due, id)) }

      expect simulation.running.get(id)?.job.id == worker.ledger.running
      if simulation.running.get(id) is some(start) and start.at == tick {
        record = worker.ledger.records[start.job.id]
        expect start.worker == id and start.known == record.job and start.moves == record.moves
      }
    }
  })
}

// Whether one of these events, which have all happened by `now`, has the worker down then.
fn is_down(events: [Event], worker: Int, now: Tick) -> Bool {
  events.any(event => {
    event.action is :crash(id, length) and id == worker and now < event.at + length
  })
}

data Line { at: Tick, job: Job, own_worker: WorkerId, is_held: Bool }

// Each submission, change and cancel, and its job's own worker, from just the scenario's lines.
fn lines_of(scenario: Scenario, failover: Bool) -> List<Line> {
  count = Int(scenario.worker_count)
  tries = if failover { count } else { 1 }
  var lines = List<Line>()
  for index, event in scenario.events {
    earlier = scenario.events[..index]
    (job, own_worker) = match event.action {
      :submit(job, named) => {
        tried = List.filled_by(tries, step => WorkerId((named + step) % count))
        taker = tried.first_where(id => not is_down(earlier, id, event.at)) else named
        (Job { ..job, failed_over_at: if taker == named { none } else { u32(event.at) } }, taker)
      }
      :change(id, change) => {
        last = lines.last_where(line => line.job.id == id) else panic("the job was submitted")
        if last.job.is_canceled and change is not :cancel { continue }
        (last.job.changed(change), last.own_worker)
      }
      :crash(_, _) | :isolate(_, _) => continue
    }

    lines.push(Line {
      at: event.at,
      job,
      own_worker,
      is_held: is_down(earlier, own_worker, event.at),
    })
  }

  lines
}

test "each line goes at once to its job's own worker, or is held for it" (seed: u32) {
  (scenario, settings) = random_trial(seed, 1, 5)
  lines = lines_of(scenario, settings.failover)
  var held = List.filled(scenario.worker_count, List<Job>())
  _ = play_watched(scenario, settings, simulation => {
    tick = simulation.now
    earlier = scenario.events.filter(event => event.at < tick)
    for id, edit jobs in held {
      if not is_down(earlier, id, tick) { jobs.clear() }
    }

    for line in lines.filter(line => line.at == tick) {
      expect simulation.submitters[line.job.id].own_worker == line.own_worker
      if line.is_held {
        held[line.own_worker].push(line.job)
      } else {
        record = simulation.machines.all[line.own_worker].worker.ledger.records[line.job.id]
        expect record.job.version >= line.job.version
        expect record.job.failed_over_at == line.job.failed_over_at
      }
    }

    for id, machine in simulation.machines.all { expect (machine.outage?.held else []) == held[id] }
  })
}

// Plays a change or a cancel, and checks it against a search of every worker.
fn Simulation.expect_heard_by_one(edit self, id: JobId, change: Change) {
  Submitter { job: last, own_worker } = @submitters[id]
  up = List
    .filled_by(@machines.all.size, step => WorkerId((own_worker + step) % @machines.all.size))
    .filter(worker => @machines.all[worker].outage is none)
  holder = up.first_where(worker => {
    @machines.all[worker].worker.ledger.records.get(id)?.place is some(:waiting | :running)
  })

  is_ignored = last.is_canceled and change is not :cancel
  chosen = if is_ignored {
    none
  } else if up.has(own_worker) {
    own_worker
  } else {
    holder else up.first()
  }

  before = @machines.all.map(machine => machine.worker.ledger.records.get(id))
  _ = @apply(:change(id, change))
  for worker, machine in @machines.all {
    record = machine.worker.ledger.records.get(id)
    expect if chosen == worker {
      record?.job == last.changed(change)
    } else {
      record == before[worker]
    }
  }
}

test "a change that fails over is heard where its job is, or else by the next worker" (seed: u32) {
  (scenario, settings) = random_trial(seed, 2, 5)
  var simulation = Simulation.new(scenario, Settings { ..settings, failover: true })
  while simulation.next_tick() is some(tick) {
    // A copy plays the tick's lines one at a time, since the job may move later in the tick.
    var stepped = copy simulation
    stepped.now = tick
    for id in 0..scenario.worker_count { stepped.wake(id) }
    for event in scenario.events.filter(event => event.at == tick) {
      if event.action is :change(id, change) {
        stepped.expect_heard_by_one(id, change)
      } else {
        _ = stepped.apply(event.action)
      }
    }

    simulation.play_tick(tick)
  }
}

// Whether the worker is down at the end of each of these ticks.
fn stays_down(scenario: Scenario, worker: Int, from: Tick, to: Tick) -> Bool {
  for tick in from..=to {
    happened = scenario.events.filter(event => event.at <= tick)
    if not is_down(happened, worker, tick) { return false }
  }

  true
}

test "a job that failed over never goes to a worker that has been down ever since" (seed: u32) {
  (scenario, settings) = random_trial(seed, 2, 5)
  failed_over = lines_of(scenario, true)
    .filter(line => line.job.version == 0 and line.job.failed_over_at is not none)
  _ = play_watched(scenario, Settings { ..settings, failover: true }, simulation => {
    tick = simulation.now
    for line in failed_over {
      for machine in simulation.machines.all {
        if machine.worker.ledger.records.get(line.job.id)?.place is some(:sending(to)) {
          expect not stays_down(scenario, to, line.at, tick)
        }
      }
    }
  })
}

test "failover changes nothing if no line finds its worker down" (seed: u32) {
  (scenario, settings) = random_trial(seed, 1, 5)
  if scenario.worker_count == 1 or lines_of(scenario, false).all(line => not line.is_held) {
    expect play(scenario, Settings { ..settings, failover: true })
      == play(scenario, Settings { ..settings, failover: false })
  }
}

test "each start's count matches one made from just the scenario and the list of runs" (seed: u32) {
  (scenario, settings) = random_trial(seed, 2, 5)
  runs = play(scenario, settings).runs
  expect runs.map(run => run.ended_at).is_sorted()

  for run in runs {
    now = run.start.at
    asked = asked_by(scenario, now)
    priority = asked[run.start.job.id].priority
    var more_urgent = 0
    for id, other in asked {
      is_taken = runs.any(its => {
        its.start.job.id == id
          and its.start.at <= now
          and (its.ending is :finished or now < its.ended_at)
      })

      if other.priority > priority and not other.is_canceled and not is_taken { more_urgent += 1 }
    }

    expect run.start.job.priority == priority and run.start.more_urgent == more_urgent
  }
}

test "a lone worker is one shared queue, and never strays" (seed: u32) {
  (scenario, settings) = random_trial(seed, 1, 1)
  outcome = play(scenario, settings)
  expect outcome.runs.all(run => run.start.more_urgent == 0 and run.start.known == run.start.job)
  expect outcome.traffic.sent == 0
}

test "without exchanges, no message is sent" (seed: u32) {
  (scenario, settings) = random_trial(seed, 2, 5)
  expect play(scenario, Settings { ..settings, period: none }).traffic.sent == 0
}

test "a scenario plays the same way each time" (seed: u32) {
  (scenario, settings) = random_trial(seed, 4, 4)
  first = play(scenario, settings)
  expect play(scenario, settings) == first
}

// A scenario gets this far with 16,777,217 jobs of the longest work on one worker.
test "a job can end after tick 2^56" {
  scenario = parse("workers 1\n0 submit a to 1 priority 1 work 4294967295")
  var simulation = Simulation.new(scenario, steady)
  late = 16_777_216 * 4_294_967_295
  simulation.play_tick(late)
  while simulation.next_tick() is some(tick) { simulation.play_tick(tick) }
  expect simulation.outcome().runs.map(run => run.ended_at) == [late + 4_294_967_295]
}
