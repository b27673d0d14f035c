// The rules of --failover: where a line goes when the worker that it's meant for is down.
//
// One rule isn't here, since the workers follow it and not the submitter. `Worker.answer` keeps a
// job that failed over from being dealt back to a worker that's down.
import ./jobs { Job, JobId, Tick, WorkerId }
import ./machines { Machines, Workers }

pub data Failover { is_on: Bool }

// Returns a new job as it's submitted, and the worker that takes it, which is its own from then on.
pub fn Failover.place(
  self,
  job: Job,
  named: WorkerId,
  machines: Machines,
  now: Tick,
) -> (Job, WorkerId) {
  claim if @is_on and is_any_up(machines) {
    is_first_up(result.1, named, machines)
  } else {
    result.1 == named
  }

  taker = @next_worker(named, machines) else return (job, named)
  (Job { ..job, failed_over_at: u32(now) }, taker)
}

// Returns the worker that hears a change or a cancel at once, if it fails over. That's as well as
// the job's own worker, for which it's still held.
pub fn Failover.taker_of_change(
  self,
  id: JobId,
  own_worker: WorkerId,
  machines: Machines,
) -> WorkerId? {
  next = try @next_worker(own_worker, machines)
  holder_of(id, own_worker, machines) else next
}

// Decides whether a line that's meant for this worker fails over, and if so, returns the next
// worker that's up.
fn Failover.next_worker(self, meant_for: WorkerId, machines: Machines) -> WorkerId? {
  claim if @is_on and is_any_up(machines) and machines.all[meant_for].outage is not none {
    result is some(next) and is_first_up(next, meant_for, machines)
  } else {
    result is none
  }

  if not @is_on or machines.is_up(meant_for) { return none }
  first_up(machines.up, meant_for)
}

spec fn is_any_up(machines: Machines) -> Bool {
  any machine in machines.all { machine.outage is none }
}

// Whether this worker is up, and no other that's up comes sooner after `from`.
spec fn is_first_up(first: WorkerId, from: WorkerId, machines: Machines) -> Bool {
  count = machines.all.size
  first < count and machines.all[first].outage is none and every id, machine in machines.all {
    if machine.outage is none { steps(from, first, count) <= steps(from, id, count) }
  }
}

// How far it is from one worker to another, counting upward and going round.
spec fn steps(from: Int, to: Int, count: Int) -> Int {
  if to >= from { to - from } else { to + count - from }
}

// Returns the first worker that's up, counting upward from `from` and going round after the last.
fn first_up(up: Workers, from: WorkerId) -> WorkerId? {
  proved require up.is_valid()

  claim if result is some(first) { up.has(first) }
  claim every id: WorkerId {
    if up.has(id) {
      result is some(first)
        and if id >= from { from <= first <= id } else { first >= from or first <= id }
    }
  }

  up.iter().at_least(from).first()?.key else up.first()?.key
}

// Returns the worker that's up and has the job waiting or running, by following the job's trail.
fn holder_of(id: JobId, own_worker: WorkerId, machines: Machines) -> WorkerId? {
  var stop = own_worker, moves = 0
  loop {
    record = try machines.all[stop].worker.ledger.records.get(id)
    if record.moves < moves { return none }  // The job is still on its way to this stop.
    match record.place {
      :sending(to) | :sent(to) => {
        stop = to
        moves = record.moves + 1
      }
      :waiting | :running => return if machines.is_up(stop) { stop } else { none }
      :remembered | :finished | :dropped => return none
    }
  }
}
