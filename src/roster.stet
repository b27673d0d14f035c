// Which workers could take a job right now: those that are free, and neither down nor isolated.
import sorted
import ./jobs { Tick, WorkerId }

// A worker is away while it's down or isolated.
pub data Status { is_busy: Bool = false, away_until: Tick = 0 }

data Return { at: Tick, worker: WorkerId }

Return is Ordered

pub type Roster {
  pub readonly now: Tick,
  pub readonly workers: List<Status>,
  ready: sorted.SortedMap<WorkerId, ()>,
  returns: sorted.SortedMap<Return, ()>,  // One that a longer absence has overtaken does no harm.
}
  claim @ready.is_valid() and @returns.is_valid()

  // `ready` lists exactly the workers that are ready.
  claim every entry in @ready.entries() { entry.key < @workers.size }
  claim every id, status in @workers {
    @ready.has(id) == (not status.is_busy and status.away_until <= @now)
  }

  // Every worker that's away is due back.
  claim every entry in @returns.entries() {
    entry.key.at > @now and entry.key.worker < @workers.size
  }
  claim every id, status in @workers {
    if status.away_until > @now { @returns.has(Return { at: status.away_until, worker: id }) }
  }

  claim every method { @workers.size == (old @workers).size }
  claim every method except [advance] { @now == old @now }

pub spec fn Roster.is_ready(self, id: Int) -> Bool {
  @workers.get(id) is some(status) and not status.is_busy and status.away_until <= @now
}

// Whether this is all that has changed: the one worker now has that status.
spec fn is_noted(after: [Status], before: [Status], id: WorkerId, status: Status) -> Bool {
  after.get(id) == status
    and every other in 0..before.size { other == id or after.get(other) == before[other] }
}

pub fn Roster.new(worker_count: Size) -> Roster {
  claim result.now == 0 and result.workers.size == worker_count
  claim every status in result.workers { status == Status {} }

  var ready = sorted.SortedMap.new<WorkerId, ()>()
  for id in 0..worker_count { _ = ready.put(id, ()) }

  workers = List.filled(worker_count, Status {})
  Roster { now: 0, workers, ready, returns: sorted.SortedMap.new() }
}

// Returns the ready worker with the lowest number.
pub fn Roster.first_ready(self) -> WorkerId? {
  claim if result is some(first) { @is_ready(first) }
  claim every id in 0..@workers.size {
    if @is_ready(id) { result is some(first) and first <= id }
  }

  @ready.first()?.key
}

pub fn Roster.count_ready(self) -> Size { @ready.size }

// Returns a later tick, before which no worker comes back, or none if none is due to.
pub fn Roster.next_return(self) -> Tick? {
  claim if result is some(tick) { tick > @now }
  claim every status in @workers {
    if status.away_until > @now { result is some(tick) and tick <= status.away_until }
  }

  @returns.first()?.key.at
}

pub fn Roster.advance(edit self, to: Tick) {
  require to >= @now

  claim @now == to and @workers == old @workers

  while @returns.first()?.key is some(due) and due.at <= to {
    invariant @ready.is_valid() and @returns.is_valid()
    invariant every entry in @ready.entries() { entry.key < @workers.size }
    invariant every entry in @returns.entries() { entry.key.worker < @workers.size }
    invariant every id, status in @workers {
      if @ready.has(id) { not status.is_busy and status.away_until <= to }
    }

    invariant every id, status in @workers {
      @returns.has(Return { at: status.away_until, worker: id })
        or (status.away_until <= to and (status.is_busy or @ready.has(id)))
    }

    _ = @returns.remove(due)
    update_ready(edit @ready, due.worker, @workers[due.worker], to)
  }

  @now = to
}

pub fn Roster.set_busy(edit self, id: WorkerId, is_busy: Bool) {
  require id < @workers.size

  claim is_noted(@workers, old @workers, id, Status { ..(old @workers)[id], is_busy })

  @workers[id].is_busy = is_busy
  update_ready(edit @ready, id, @workers[id], @now)
}

// Absences that overlap last until the latest one ends.
pub fn Roster.keep_away(edit self, id: WorkerId, until: Tick) {
  require id < @workers.size and until > @now

  spec before = (old @workers)[id]
  spec after = Status { ..before, away_until: max(before.away_until, until) }
  claim is_noted(@workers, old @workers, id, after)

  if until <= @workers[id].away_until { return }
  @workers[id].away_until = until
  _ = @returns.put(Return { at: until, worker: id }, ())
  _ = @ready.remove(id)
}

// This isn't a method because it's called while `ready` is out of step with the workers, and a
// method may only be called on a Roster whose claims hold.
inline fn update_ready(
  edit ready: sorted.SortedMap<WorkerId, ()>,
  id: WorkerId,
  status: Status,
  now: Tick,
) {
  if status.is_busy or status.away_until > now {
    _ = ready.remove(id)
  } else {
    _ = ready.put(id, ())
  }
}
