// The simulated machines that the workers run on: which are down, and what's held for each of those
// until it restarts.
import random
import sorted
import ./jobs { Job, Tick, WorkerId }
import ./worker { Policy, Worker }

pub data Machine { worker: Worker, outage: Outage? = none }

// `held` is each version of its own jobs that the worker has missed, in order.
pub data Outage { until: Tick, held: List<Job> = [] }

pub type Workers = sorted.SortedMap<WorkerId, ()>

pub type Machines {
  pub readonly all: List<Machine>,  // By WorkerId.
  pub readonly up: Workers,
}
  // `up` lists exactly the workers that have no outage.
  claim @up.is_valid()
  claim every entry in @up.entries() { entry.key < @all.size }
  claim every id, machine in @all { @up.has(id) == (machine.outage is none) }

// Whether the worker has heard this version or a newer one, or else will hear it as it restarts.
pub spec fn Machine.is_told(self, job: Job) -> Bool {
  (@worker.ledger.records.get(job.id) is some(record) and record.job.version >= job.version)
    or (@outage is some(outage) and outage.held.has(job))
}

pub fn Machines.new(policy: Policy, edit rng: random.Rng) -> Machines {
  all = List.filled_by(policy.worker_count, id => {
    Machine { worker: Worker.new(id, policy, random.new(rng.next())) }
  })

  var up = sorted.SortedMap.new<WorkerId, ()>()
  prove every machine in all { machine.outage is none }
  for id in 0..all.size {
    invariant up.is_valid()
    invariant every other in 0..id { up.has(other) }

    _ = up.put(id, ())
  }

  Machines { all, up }
}

pub fn Machines.is_up(self, id: WorkerId) -> Bool { @all[id].outage is none }

pub fn Machines.worker(self, id: WorkerId) -> edit Worker {
  if not @is_up(id) { panic("a machine that's down does and hears nothing") }
  @all[id].worker
}

// Gives a worker a version of one of its own jobs, now or when it restarts.
pub fn Machines.tell(edit self, id: WorkerId, job: Job, now: Tick) {
  if edit @all[id].outage is some(outage) {
    outage.held.push(job)
  } else {
    @worker(id).hear_own(job, now)
  }
}

// Outages that overlap last until the latest one ends.
pub fn Machines.crash(edit self, id: WorkerId, until: Tick) {
  if edit @all[id].outage is some(outage) {
    outage.until = max(outage.until, until)
  } else {
    @all[id].outage = Outage { until }
    _ = @up.remove(id)
  }
}

pub fn Machines.restart_if_due(edit self, id: WorkerId, now: Tick) {
  edit machine = @all[id]
  if machine.outage?.until == now and machine.outage.take() is some(outage) {
    _ = @up.put(id, ())
    machine.worker.restart(now)
    for at, job in outage.held {
      invariant every _, known in (old @all)[id].worker.ledger.records {
        machine.is_told(known.job)
      }

      invariant every heard in outage.held[..at] { machine.is_told(heard) }

      machine.worker.hear_own(job, now)
    }
  }
}
