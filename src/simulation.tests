// The rules that have to hold in any scenario, tried on random ones. The written cases are in
// simulation_cases.tests, and the rules of --failover in failover.tests.
import ./helpers { Asked, asked_by, expect_each_job_ends_once, is_down, lines_of, random_trial }
import ./scenario { parse }
import ./simulation_cases { steady }

// Plays the scenario to its end, and has `watch` look at the simulation after each tick.
fn play_watched(scenario: Scenario, settings: Settings, watch: fn(Simulation)) -> Simulation {
  var simulation = Simulation.new(scenario, settings)
  while simulation.next_tick() is some(tick) {
    simulation.play_tick(tick)
    watch(simulation)
  }

  simulation
}

// The next two let failover.tests see the machines, since a Simulation is private.
pub fn watch_machines(scenario: Scenario, settings: Settings, watch: fn(Tick, Machines)) {
  _ = play_watched(scenario, settings, simulation => watch(simulation.now, simulation.machines))
}

pub fn watch_changes(scenario: Scenario, settings: Settings, watch: fn(PlayedChange)) {
  var simulation = Simulation.new(scenario, settings)
  while simulation.next_tick() is some(tick) {
    // A copy plays the tick's lines one at a time, since the job may move later in the tick.
    var stepped = copy simulation
    stepped.now = tick
    for id in 0..scenario.worker_count { stepped.wake(id) }
    for event in scenario.events.filter(event => event.at == tick) {
      if event.action is :change(id, change) {
        Submitter { job: last, own_worker } = stepped.submitters[id]
        before = copy stepped.machines
        _ = stepped.apply(event.action)
        watch(PlayedChange { last, change, own_worker, before, after: stepped.machines })
      } else {
        _ = stepped.apply(event.action)
      }
    }

    simulation.play_tick(tick)
  }
}

// A change or a cancel of the job's `last` version, and the machines just before and after it.
pub data PlayedChange {
  last: Job,
  change: Change,
  own_worker: WorkerId,
  before: read Machines,
  after: read Machines,
}

// Who owns a job, and which job starts.

// Counts the workers that hold the job, the handoffs that would give it to one, and its submitter
// if it has yet to get through. A job should have just one of these.
fn Simulation.count_entitled(self, id: JobId) -> Int {
  own = @machines.all[@submitters[id].own_worker]
  var count = if own.worker.ledger.records.has(id) { 0 } else { 1 }
  for machine in @machines.all {
    record = machine.worker.ledger.records.get(id) else continue
    match record.place {
      :waiting | :running | :finished | :dropped => count += 1
      :sending(to) => if (@machines.all[to].worker.ledger.records.get(id)?.moves else 0)
          <= record.moves {
        count += 1
      }
      :remembered | :sent(_) => {}
    }
  }

  count
}

// A worker that's up is idle only if nothing waits there, and has just started its best job if any.
fn Simulation.expect_best_started(self, id: WorkerId) {
  if @machines.all[id].outage is not none { return }
  for _, record in @machines.all[id].worker.ledger.records {
    if record.place is not :waiting { continue }
    start = @running.get(id) else panic("a worker is idle while it has a job")
    if start.at < @now { continue }
    expect not start.known.is_canceled
    expect (start.known.priority, record.job.id) > (record.job.priority, start.known.id)
  }
}

test "each job has one owner at every tick, and ends with its newest change" (seed: u32) {
  (scenario, settings) = random_trial(seed, 2, 5)
  ended = play_watched(scenario, settings, simulation => {
    for id in 0..simulation.submitters.size { expect simulation.count_entitled(id) == 1 }
    for id in 0..scenario.worker_count { simulation.expect_best_started(id) }
  })

  jobs = asked_by(scenario, ended.now)
  expect_each_job_ends_once(ended.outcome(), jobs)
  for id, asked in jobs {
    for machine in ended.machines.all {
      record = machine.worker.ledger.records.get(id) else continue
      expect record.place is :finished | :dropped | :sent(_) | :remembered
      if record.place is :sent(_) | :remembered { continue }
      expect Asked { priority: record.job.priority, is_canceled: record.job.is_canceled } == asked
    }
  }
}

// Where a line goes.

test "each line goes at once to its job's own worker, or is held for it" (seed: u32) {
  (scenario, settings) = random_trial(seed, 1, 5)
  lines = lines_of(scenario, settings.failover)
  var held = List.filled(scenario.worker_count, List<Job>())
  _ = play_watched(scenario, settings, simulation => {
    tick = simulation.now
    earlier = scenario.events.filter(event => event.at < tick)
    for id, edit jobs in held {
      if not is_down(earlier, id, tick) { jobs.clear() }
    }

    for line in lines.filter(line => line.at == tick) {
      expect simulation.submitters[line.job.id].own_worker == line.own_worker
      if line.is_held {
        held[line.own_worker].push(line.job)
      } else {
        record = simulation.machines.all[line.own_worker].worker.ledger.records[line.job.id]
        expect record.job.version >= line.job.version
        expect record.job.failed_over_at == line.job.failed_over_at
      }
    }

    for id, machine in simulation.machines.all { expect (machine.outage?.held else []) == held[id] }
  })
}

test "a job that starts at its own worker does so with every change made by then" (seed: u32) {
  (scenario, settings) = random_trial(seed, 2, 5)
  lines = lines_of(scenario, settings.failover)
  for run in play(scenario, settings).runs {
    Start { at, worker, known, .. } = run.start
    if not lines.any(line => line.job.id == known.id and line.own_worker == worker) { continue }
    expect asked_by(scenario, at)[known.id]
      == Asked { priority: known.priority, is_canceled: false }
  }
}

// Messages and timers.

// The workers' proofs stop at their outboxes and timers, and take what they're told on trust.
test "each worker's mail is sent, its timer is set, and its start is reported truly" (seed: u32) {
  (scenario, settings) = random_trial(seed, 2, 5)
  _ = play_watched(scenario, settings, simulation => {
    tick = simulation.now
    for id, machine in simulation.machines.all {
      if machine.outage is not none { continue }
      var worker = copy machine.worker
      expect worker.take_outbox() == []
      if worker.next_timer() is some(due) { expect due > tick and simulation.alarms.has((due, id)) }

      expect simulation.running.get(id)?.job.id == worker.ledger.running
      if simulation.running.get(id) is some(start) and start.at == tick {
        record = worker.ledger.records[start.job.id]
        expect start.worker == id and start.known == record.job and start.moves == record.moves
      }
    }
  })
}

test "without exchanges, no message is sent" (seed: u32) {
  (scenario, settings) = random_trial(seed, 2, 5)
  expect play(scenario, Settings { ..settings, period: none }).traffic.sent == 0
}

// The more urgent count.

test "each start's count matches one made from just the scenario and the list of runs" (seed: u32) {
  (scenario, settings) = random_trial(seed, 2, 5)
  runs = play(scenario, settings).runs
  expect runs.map(run => run.ended_at).is_sorted()

  for run in runs {
    now = run.start.at
    asked = asked_by(scenario, now)
    priority = asked[run.start.job.id].priority
    var more_urgent = 0
    for id, other in asked {
      is_taken = runs.any(its => {
        its.start.job.id == id
          and its.start.at <= now
          and (its.ending is :finished or now < its.ended_at)
      })

      if other.priority > priority and not other.is_canceled and not is_taken { more_urgent += 1 }
    }

    expect run.start.job.priority == priority and run.start.more_urgent == more_urgent
  }
}

test "a lone worker is one shared queue, and never strays" (seed: u32) {
  (scenario, settings) = random_trial(seed, 1, 1)
  outcome = play(scenario, settings)
  expect outcome.runs.all(run => run.start.more_urgent == 0 and run.start.known == run.start.job)
  expect outcome.traffic.sent == 0
}

// Time and chance.

test "a scenario plays the same way each time" (seed: u32) {
  (scenario, settings) = random_trial(seed, 4, 4)
  first = play(scenario, settings)
  expect play(scenario, settings) == first
}

// A scenario gets this far with 16,777,217 jobs of the longest work on one worker.
test "a job can end after tick 2^56" {
  scenario = parse("workers 1\n0 submit a to 1 priority 1 work 4294967295")
  var simulation = Simulation.new(scenario, steady)
  late = 16_777_216 * 4_294_967_295
  simulation.play_tick(late)
  while simulation.next_tick() is some(tick) { simulation.play_tick(tick) }
  expect simulation.outcome().runs.map(run => run.ended_at) == [late + 4_294_967_295]
}
