// Plays a scenario on simulated machines, skipping the ticks in which nothing happens.
import random
import sorted
import ./dealing { Depth }
import ./failover { Failover }
import ./jobs { Change, Job, JobId, Tick, Ticks, WorkerId, soonest }
import ./machines { Machines }
import ./network { Conditions, Network }
import ./observer { Observer }
import ./outcome { Ending, Outcome, Run, Start }
import ./scenario { Action, Scenario }
import ./worker { Policy }

pub data Settings {
  conditions: Conditions,
  depth: Depth,
  period: Ticks?,
  seed: Int,
  failover: Bool = false,
}

// A job's own worker is the one that took its submission. A submitter reaches it with no network.
data Submitter { job: Job, own_worker: WorkerId }

type Simulation {
  scenario: read Scenario,
  network: Network,
  machines: Machines,
  failover: Failover,
  observer: Observer,
  now: Tick = 0,
  events_done: Size = 0,
  submitters: List<Submitter> = [],  // By JobId.
  running: Map<WorkerId, Start> = Map(),
  runs: List<Run> = [],

  // When each machine has to be looked at. An alarm that's no longer needed does no harm.
  alarms: sorted.SortedSet<(Tick, WorkerId)> = sorted.SortedSet.new(),
}
  // A job's own worker has heard its newest version, or is down and will hear it as it restarts.
  claim every submitter in @submitters {
    @machines.all.get(submitter.own_worker) is some(machine) and machine.is_told(submitter.job)
  }

// With no clock or other port to read, the same arguments always give the same outcome.
pub fn play(scenario: Scenario, settings: Settings) -> Outcome uses nothing {
  var simulation = Simulation.new(scenario, settings)
  while simulation.next_tick() is some(tick) { simulation.play_tick(tick) }
  simulation.outcome()
}

fn Simulation.new(scenario: Scenario, settings: Settings) -> Simulation {
  policy = Policy {
    worker_count: scenario.worker_count,
    depth: settings.depth,
    period: settings.period,
    retry_after: 2 * Int(settings.conditions.max_delay),
  }

  var rng = random.new(settings.seed)
  network = Network.new(settings.conditions, random.new(rng.next()))
  machines = Machines.new(policy, edit rng)
  failover = Failover { is_on: settings.failover }
  Simulation { scenario, network, machines, failover, observer: Observer.new() }
}

// Returns none once nothing is left to happen.
fn Simulation.next_tick(self) -> Tick? {
  soonest([@scenario.events.get(@events_done)?.at, @network.next_arrival(), @alarms.first()?.0])
}

fn Simulation.play_tick(edit self, now: Tick) {
  @now = now
  var awake = List<WorkerId>()
  while @alarms.first() is some((due, id)) and due <= now {
    awake.push(id)
    @wake(id)
    _ = @alarms.pop_first()
  }

  while @scenario.events.get(@events_done) is some(event) and event.at <= now {
    awake.push(@apply(event.action))
    @events_done += 1
  }

  while @network.deliver(now) is some(envelope) {
    awake.push(envelope.to)
    @machines.worker(envelope.to).receive(envelope, now)
  }

  awake.retain(id => @machines.is_up(id))
  awake.sort()
  awake.dedup()
  @start_jobs(awake)
  for id in awake { @send_and_set_alarm(id) }
}

// Ends the machine's job or its outage, if that's due.
fn Simulation.wake(edit self, id: WorkerId) {
  if @running.get(id) is some(start) and start.at + start.job.work == @now {
    @observer.finish(start.job.id)
    @machines.worker(id).finish()
    @end_run(id, :finished)
  }

  @machines.restart_if_due(id, @now)
}

// Returns the worker that the action happens to.
fn Simulation.apply(edit self, action: Action) -> WorkerId {
  // With failover, if any worker is up, one that's up has the new job and nothing more is held.
  claim if action is :submit(job, _)
      and job.id == (old @submitters).size
      and @failover.is_on
      and any machine in old @machines.all { machine.outage is none } {
    @machines.all[result].outage is none
      and @machines.all[result].worker.ledger.records.has(job.id)
      and @submitters[job.id].own_worker == result
      and every id, machine in @machines.all { machine.outage == (old @machines).all[id].outage }
  }

  match action {
    :submit(asked, named) => {
      (job, own_worker) = @failover.place(asked, named, @machines, @now)
      @publish(job, own_worker)
      @submitters.push(Submitter { job, own_worker })
      own_worker
    }
    :change(id, change) => @change(id, change)
    :crash(id, length) => {
      @crash(id, @now + length)
      id
    }
    :isolate(id, length) => {
      @network.isolate(id, @now + length)
      id
    }
  }
}

// Returns the worker that hears the change first.
fn Simulation.change(edit self, id: JobId, change: Change) -> WorkerId {
  Submitter { job: last, own_worker } = @submitters[id]

  // Sending the canceled job once more would repeat its cancel, perhaps to another worker.
  if last.is_canceled and change is not :cancel { return own_worker }
  job = last.changed(change)
  @publish(job, own_worker)
  @submitters[id].job = job

  taker = @failover.taker_of_change(id, own_worker, @machines)
  if taker is some(other) { @machines.worker(other).hear_failed_over(job, @now) }
  taker else own_worker
}

// Makes a new job, or a job's newest version, known to the observer and to the job's own worker.
fn Simulation.publish(edit self, job: Job, own_worker: WorkerId) {
  @observer.note(job)
  @machines.tell(own_worker, job, @now)
}

fn Simulation.crash(edit self, id: WorkerId, until: Tick) {
  if @running.get(id) is some(start) {
    @observer.interrupt(start.job.id)
    @end_run(id, :interrupted)
  }

  @network.isolate(id, until)
  _ = @alarms.add((until, id))
  @machines.crash(id, until)
}

fn Simulation.end_run(edit self, id: WorkerId, ending: Ending) {
  start = @running.swap_remove(id) else panic("only a running job can end")
  is_canceled = @submitters[start.job.id].job.is_canceled
  @runs.push(Run { start, ended_at: @now, ending, is_canceled })
}

// Every job of this tick starts before any is measured, so none counts as waiting for another.
fn Simulation.start_jobs(edit self, awake: [WorkerId]) {
  var started = List<(WorkerId, Job)>()
  for id in awake {
    if @machines.worker(id).start() is some(known) {
      @observer.start(known.id)
      started.push((id, known))
    }
  }

  for (id, known) in started {
    job = @submitters[known.id].job
    moves = @machines.worker(id).ledger.records[job.id].moves
    more_urgent = @observer.count_waiting_above(job.priority)
    @running[id] = Start { at: @now, worker: id, job, known, moves, more_urgent }
    _ = @alarms.add((@now + job.work, id))
  }
}

fn Simulation.send_and_set_alarm(edit self, id: WorkerId) {
  @machines.worker(id).run_timers(@now)
  for envelope in take @machines.worker(id).take_outbox() { @network.send(envelope, @now) }
  if @machines.worker(id).next_timer() is some(due) { _ = @alarms.add((due, id)) }
}

fn Simulation.outcome(self) -> Outcome {
  // This holds only because the observer checks it.
  claim every id, seen in @observer.jobs {
    seen.stage is :finished or (seen.job.is_canceled and result.canceled.has(id))
  }

  Outcome { runs: @runs, canceled: @observer.canceled(), traffic: @network.traffic }
}
