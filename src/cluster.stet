// The proof that the workers' rules are safe together. The command never runs this.
//
// A Cluster is any number of real workers, with a method for each thing that can happen to one.
// Its network keeps every message for ever, and may deliver each at any time, as often as it likes
// or never. The claims are about one job, `watched`, which may be any of them.
import random
import ./jobs { Change, Job, JobId, Tick, WorkerId }
import ./ledger { Ledger, Record }
import ./worker { Envelope, Policy, Worker }

pub type Cluster {
  policy: Policy,
  workers: List<Worker>,
  network: List<Envelope>,
  watched: JobId,
  // Each version of the job that its submitter has made.
  versions: List<Job>,
  // The job's own worker, which took its submission, and then each that it's given to.
  trail: List<WorkerId>,
}
  claim every id, worker in @workers { worker.ledger.worker == id }
  claim @trail.size >= 1 and every id in @trail { id < @workers.size }

  // The versions are numbered in order, and none follows a cancel.
  claim @versions.size >= 1
  claim every number, job in @versions {
    job.id == @watched
      and job.version == number
      and if job.is_canceled { number == @versions.size - 1 }
  }

  // Records hold only the submitter's versions, and only a cancel drops the job.
  claim every worker in @workers {
    if worker.ledger.records.get(@watched) is some(record) {
      is_one_of(record.job, @versions) and if record.place is :dropped { record.job.is_canceled }
    }
  }

  // Records all agree with the one trail.
  claim every id, worker in @workers {
    if worker.ledger.records.get(@watched) is some(record) { is_on_trail(record, id, @trail) }
  }

  // The job has reached every stop but perhaps the last, and whatever was confirmed has arrived.
  claim every moves in 0..@trail.size - 1 {
    has_reached(@workers[@trail[moves]].ledger, @watched, moves, 0)
  }
  claim every worker in @workers {
    if worker.ledger.records.get(@watched) is some(record) and record.place is :sent(to) {
      to < @workers.size
        and has_reached(@workers[to].ledger, @watched, record.moves + 1, record.job.version)
    }
  }

  // What a message says of the job is true, and stays true however long it's delayed.
  claim every envelope in @network { is_true(envelope, @workers, @watched, @versions, @trail) }
  claim every worker in @workers {
    every envelope in worker.outbox() { is_true(envelope, @workers, @watched, @versions, @trail) }
  }

  // With exchanges off, no message is ever sent, of this job or any other.
  claim if @policy.period is none {
    @network.is_empty() and every worker in @workers { worker.is_apart() }
  }

spec fn is_true(
  envelope: Envelope,
  workers: [Worker],
  watched: JobId,
  versions: [Job],
  trail: [WorkerId],
) -> Bool {
  match envelope.message {
    :summary(_) | :request(_) => true
    :handoff(handoff) => if handoff.job.id == watched {
      // Only a worker that has had the job sends it or a change of it, and only to the next stop.
      is_one_of(handoff.job, versions)
        and trail.get(handoff.moves - 1) == handoff.from
        and trail.get(handoff.moves) == handoff.to
    } else {
      true
    }
    :receipt(receipt) => if receipt.handoff.job.id == watched {
      receipt.handoff.to < workers.size
        and has_reached(
          workers[receipt.handoff.to].ledger,
          watched,
          receipt.handoff.moves,
          receipt.handoff.job.version,
        )
    } else {
      true
    }
  }
}

spec fn is_one_of(job: Job, versions: [Job]) -> Bool { versions.get(job.version) == job }

spec fn is_on_trail(record: Record, worker: Int, trail: [WorkerId]) -> Bool {
  is_at_its_stop = trail.get(record.moves) == worker
  match record.place {
    :remembered => trail.get(0) != worker
    :sending(to) | :sent(to) => is_at_its_stop and trail.get(record.moves + 1) == to
    :waiting | :running | :finished | :dropped => is_at_its_stop and record.moves + 1 == trail.size
  }
}

spec fn has_reached(ledger: Ledger, id: JobId, moves: Int, version: Int) -> Bool {
  ledger.records.get(id) is some(record)
    and record.place is not :remembered
    and record.moves >= moves
    and record.job.version >= version
}

// Whether the job is waiting or running at this worker, or has ended there.
spec fn holds(ledger: Ledger, id: JobId) -> Bool {
  ledger.records.get(id)?.place is some(:waiting | :running | :finished | :dropped)
}

spec fn is_sending(ledger: Ledger, id: JobId) -> Bool {
  ledger.records.get(id)?.place is some(:sending(_))
}

spec fn Cluster.newest(self) -> Job { @versions[@versions.size - 1] }

pub fn Cluster.new(policy: Policy, seeds: [Int], job: Job, own_worker: WorkerId) -> Cluster {
  require own_worker < seeds.size, job.version == 0

  workers = List.filled_by(seeds.size, id => Worker.new(id, policy, random.new(seeds[id])))
  Cluster { policy, workers, network: [], watched: job.id, versions: [job], trail: [own_worker] }
}

// The submitter makes a new version, unless it has canceled the job.
pub fn Cluster.change(edit self, change: Change) {
  job = @versions[@versions.size - 1]
  if not job.is_canceled { @versions.push(job.changed(change)) }
}

// Versions may reach the job's own worker late, twice or out of order.
pub fn Cluster.hear_own(edit self, version: Size, now: Tick) {
  require version < @versions.size

  claim if version == @versions.size - 1 {
    @workers[@trail[0]].ledger.records.get(@watched)?.job == @newest()
  }

  @workers[@trail[0]].hear_own(@versions[version], now)
}

// Any version may also be given to any other worker, whether or not the job's own is down.
pub fn Cluster.hear_failed_over(edit self, id: WorkerId, version: Size, now: Tick) {
  require id < @workers.size, id != @trail[0], version < @versions.size

  claim if version == @versions.size - 1 {
    @workers[id].ledger.records.get(@watched)?.job == @newest()
  }

  @workers[id].hear_failed_over(@versions[version], now)
}

pub fn Cluster.hear_another_own(edit self, id: WorkerId, job: Job, now: Tick) {
  require id < @workers.size, job.id != @watched

  @workers[id].hear_own(job, now)
}

pub fn Cluster.hear_another_failed_over(edit self, id: WorkerId, job: Job, now: Tick) {
  require id < @workers.size, job.id != @watched

  @workers[id].hear_failed_over(job, now)
}

pub fn Cluster.send(edit self, id: WorkerId) {
  require id < @workers.size

  @network.append(@workers[id].take_outbox())
}

pub fn Cluster.deliver(edit self, index: Size, now: Tick) {
  require index < @network.size,
    @network[index].from < @workers.size,
    @network[index].to < @workers.size

  envelope = @network[index]
  was_waiting = @workers[envelope.to].ledger.records.get(@watched)?.place == :waiting
  @workers[envelope.to].receive(envelope, now)
  if was_waiting
      and @workers[envelope.to].ledger.records.get(@watched)?.place is some(:sending(to)) {
    @trail.push(to)
  }
}

pub fn Cluster.run_timers(edit self, id: WorkerId, now: Tick) {
  require id < @workers.size

  @workers[id].run_timers(now)
}

pub fn Cluster.start(edit self, id: WorkerId) {
  require id < @workers.size

  _ = @workers[id].start()
}

pub fn Cluster.finish(edit self, id: WorkerId) {
  require id < @workers.size

  if @workers[id].ledger.running is not none { @workers[id].finish() }
}

pub fn Cluster.restart(edit self, id: WorkerId, now: Tick) {
  require id < @workers.size

  @workers[id].restart(now)
}

pub proof fn no_job_has_two_owners(cluster: Cluster) {
  claim every one in cluster.workers {
    every other in cluster.workers {
      if holds(one.ledger, cluster.watched) and holds(other.ledger, cluster.watched) {
        one.ledger.worker == other.ledger.worker
      }
    }
  }
}

// Once a job is submitted, a worker holds it, or else one is still sending it to its next owner.
pub proof fn no_job_is_lost(cluster: Cluster) {
  spec last = cluster.trail.size - 1

  require cluster.workers[cluster.trail[0]].ledger.records.has(cluster.watched)

  claim holds(cluster.workers[cluster.trail[last]].ledger, cluster.watched)
    or (last >= 1
      and cluster.workers[cluster.trail[last - 1]].ledger.records.get(cluster.watched)
        is some(record)
      and record.moves + 1 == last
      and record.place == :sending(cluster.trail[last]))
}

pub proof fn only_its_submitter_cancels_a_job(cluster: Cluster) {
  claim every worker in cluster.workers {
    if worker.ledger.records.get(cluster.watched)?.place == :dropped {
      cluster.newest().is_canceled
    }
  }
}

// Once the job's own worker, or any that has had the job, has heard the submitter's newest version
// and nobody has a handoff of the job left to send, its owner has that very version, with its
// priority and its cancel.
pub proof fn the_owner_has_what_was_submitted(cluster: Cluster, taker: WorkerId) {
  require taker < cluster.workers.size
  require taker == cluster.trail[0] or cluster.workers[taker].ledger.has_had(cluster.watched)
  require cluster.workers[taker].ledger.records.get(cluster.watched)?.job == cluster.newest()
  require every worker in cluster.workers { not is_sending(worker.ledger, cluster.watched) }

  spec owner = cluster.workers[cluster.trail[cluster.trail.size - 1]].ledger
  claim holds(owner, cluster.watched)
    and owner.records.get(cluster.watched)?.job == cluster.newest()

  changes_reach_the_owner(cluster, taker)
}

// Once nobody has a handoff of the job left to send, its owner has every change that any worker
// on its trail has.
pub proof fn changes_reach_the_owner(cluster: Cluster, id: WorkerId) {
  require id < cluster.workers.size, cluster.workers[id].ledger.has_had(cluster.watched)
  require every worker in cluster.workers { not is_sending(worker.ledger, cluster.watched) }

  spec owner = cluster.workers[cluster.trail[cluster.trail.size - 1]].ledger
  claim if cluster.workers[id].ledger.records.get(cluster.watched) is some(record) {
    holds(owner, cluster.watched) and has_reached(owner, cluster.watched, 0, record.job.version)
  }

  decreases cluster.trail.size
    - (cluster.workers[id].ledger.records.get(cluster.watched)?.moves else 0)

  if cluster.workers[id].ledger.records.get(cluster.watched)?.place is some(:sent(to)) {
    changes_reach_the_owner(cluster, to)
  }
}
