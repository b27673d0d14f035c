// Plays a scenario with all of its workers drawing on one queue, and no messages. That queue is the
// observer's, which hears of everything at once.
import sorted
import ./jobs { Job, Tick, WorkerId, soonest }
import ./network { Traffic }
import ./observer { Observer, Seen }
import ./outcome { Ending, Outcome, Run, Start }
import ./roster { Roster }
import ./scenario { Action, Scenario }

data Finish { at: Tick, worker: WorkerId }

Finish is Ordered

type SharedQueue {
  scenario: read Scenario,
  handout: u32,  // The least time from one start to the next.
  observer: Observer,
  roster: Roster,
  events_done: Size = 0,
  paused_until: Tick = 0,
  running: Map<WorkerId, Start> = Map(),
  finishes: sorted.SortedMap<Finish, ()> = sorted.SortedMap.new(),
  runs: List<Run> = [],
}
  // A worker is busy only with a job, and each such job is due to finish.
  claim every id, status in @roster.workers { status.is_busy == @running.has(id) }
  claim @finishes.is_valid()
  claim every id, start in @running {
    Tick.of(start.at + start.job.work) is some(at) and @finishes.has(Finish { at, worker: id })
  }

  // No job has ever started while a more urgent one waited.
  claim every _, start in @running { start.more_urgent == 0 }
  claim every run in @runs { run.start.more_urgent == 0 }

  // No other method starts a job or a pause, and these two say which they start.
  claim every method { @handout == old @handout }
  claim every method except [start_next, play_tick] {
    @paused_until == old @paused_until
      and every id, start in @running { (old @running).get(id) == start }
  }

// Whether the worker has no job, and is neither down nor isolated.
spec fn SharedQueue.is_idle(self, id: WorkerId) -> Bool {
  @roster.workers.get(id) is some(status)
    and status.away_until <= @roster.now
    and not @running.has(id)
}

spec fn SharedQueue.could_start(self) -> Bool {
  @paused_until <= @roster.now
    and (any _, seen in @observer.jobs { seen.stage is :not_started and not seen.job.is_canceled })
    and any id in 0..@roster.workers.size { @is_idle(id) }
}

// Whether no waiting job has a higher priority, or the same one and an earlier submission.
spec fn is_most_urgent(job: Job, observer: Observer) -> Bool {
  every id, other in observer.jobs {
    if other.stage is :not_started and not other.job.is_canceled {
      other.job.priority < job.priority or (other.job.priority == job.priority and id >= job.id)
    }
  }
}

pub fn play(scenario: Scenario, handout: u32) -> Outcome uses nothing {
  claim every run in result.runs { run.start.more_urgent == 0 }

  roster = Roster.new(scenario.worker_count)
  var queue = SharedQueue { scenario, handout, observer: Observer.new(), roster }
  while queue.next_tick() is some(tick) { queue.play_tick(tick) }
  Outcome { runs: queue.runs, canceled: queue.observer.canceled(), traffic: Traffic {} }
}

// Returns none once nothing is left to happen.
fn SharedQueue.next_tick(self) -> Tick? {
  // It skips no tick that could give an idle worker a job, or a waiting job a worker.
  claim if @scenario.events.get(@events_done) is some(event) { comes_by(result, event.at) }
  claim every _, start in @running { comes_by(result, start.at + start.job.work) }
  claim every status in @roster.workers {
    if status.away_until > @roster.now { comes_by(result, status.away_until) }
  }

  claim if @paused_until > @roster.now { comes_by(result, @paused_until) }

  pause_end: Tick? = if @paused_until > @roster.now { @paused_until } else { none }
  soonest([
    @scenario.events.get(@events_done)?.at,
    @finishes.first()?.key.at,
    @roster.next_return(),
    pause_end,
  ])
}

spec fn comes_by(tick: Tick?, latest: Int) -> Bool { tick is some(at) and at <= latest }

fn SharedQueue.play_tick(edit self, now: Tick) {
  // No worker is left idle that could start a job, or kept busy once its job's time is up.
  claim @roster.now == now and not @could_start()
  claim every _, start in @running { start.at + start.job.work > now }

  // No waiting job is more urgent than one that has just started, and only a start begins a pause.
  claim every id, start in @running {
    (old @running).get(id) == start or is_most_urgent(start.job, @observer)
  }

  claim @paused_until == old @paused_until
    or (@paused_until == now + @handout and any _, start in @running { start.at == now })

  @catch_up(now)
  while @start_next() is not none {
    invariant @roster.now == now and every _, start in @running { start.at + start.job.work > now }
    invariant every id, start in @running {
      (old @running).get(id) == start or is_most_urgent(start.job, @observer)
    }
  }
}

// Does all that comes before a tick's starts.
fn SharedQueue.catch_up(edit self, now: Tick) {
  claim @roster.now == now and every _, start in @running { start.at + start.job.work > now }

  @roster.advance(now)
  while @finishes.first()?.key is some(finish) and finish.at <= now {
    @end_run(finish.worker, :finished)
  }

  while @scenario.events.get(@events_done) is some(event) and event.at <= now {
    @apply(event.action)
    @events_done += 1
  }
}

fn SharedQueue.apply(edit self, action: Action) {
  claim @roster.now == old @roster.now

  match action {
    :submit(job, _) => @observer.note(job)
    :change(id, change) => @observer.note(@observer.jobs[id].job.changed(change))
    :crash(id, length) => {
      @roster.keep_away(id, @roster.now + length)
      if @running.has(id) { @end_run(id, :interrupted) }
    }
    :isolate(id, length) => @roster.keep_away(id, @roster.now + length)
  }
}

// Starts one job if it can, and returns its worker.
fn SharedQueue.start_next(edit self) -> WorkerId? {
  claim @roster.now == old @roster.now
  claim if result is some(id) {
    (old self).is_idle(id)
      and (every lower in 0..id { not (old self).is_idle(lower) })
      and @running.get(id) is some(start)
      and (old @observer).jobs.get(start.job.id) == Seen { job: start.job, stage: :not_started }
      and not start.job.is_canceled
      and is_most_urgent(start.job, old @observer)
      and start.at == @roster.now
      and old @paused_until <= start.at
      and @paused_until == start.at + @handout
  } else {
    identical(self, old self) and not @could_start()
  }

  now = @roster.now
  if now < @paused_until { return none }
  worker = try @roster.first_ready()
  job = try @observer.most_urgent()
  more_urgent = @observer.count_waiting_above(job.priority)

  @observer.start(job.id)
  @roster.set_busy(worker, true)
  @running[worker] = Start { at: now, worker, job, known: job, moves: 0, more_urgent }
  _ = @finishes.put(Finish { at: now + job.work, worker }, ())
  @paused_until = now + @handout
  worker
}

fn SharedQueue.end_run(edit self, worker: WorkerId, ending: Ending) {
  claim @roster.now == old @roster.now

  start = @running.swap_remove(worker) else panic("only a running job can end")
  _ = @finishes.remove(Finish { at: start.at + start.job.work, worker })
  @roster.set_busy(worker, false)
  match ending {
    :finished => @observer.finish(start.job.id)
    :interrupted => @observer.interrupt(start.job.id)
  }

  is_canceled = @observer.jobs[start.job.id].job.is_canceled
  @runs.push(Run { start, ended_at: @roster.now, ending, is_canceled })
}
