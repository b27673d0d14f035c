// The proof that the ledgers' rules are safe together. The command never runs this.
//
// A Cluster is any number of real ledgers, with a method for each thing that can happen to one.
// Its network keeps every message for ever, and may deliver each at any time, as often as it likes
// or never. The claims are about one job, `watched`, which may be any of them.
import ./jobs { Change, Job, JobId, WorkerId }
import ./ledger { Handoff, Ledger, Receipt, Record }

pub type Cluster {
  ledgers: List<Ledger>,
  handoffs: List<Handoff>,
  receipts: List<Receipt>,
  watched: JobId,
  // Each version of the job that its submitter has made.
  versions: List<Job>,
  // The worker that the job is submitted to, and then each that it's given to.
  route: List<WorkerId>,
}
  claim every worker, ledger in @ledgers { ledger.worker == worker }
  claim @route.size >= 1 and every worker in @route { worker < @ledgers.size }

  // The versions are numbered in order, and none follows a cancel.
  claim @versions.size >= 1
  claim every number, job in @versions {
    job.id == @watched
      and job.version == number
      and if job.is_canceled { number == @versions.size - 1 }
  }

  // Records and handoffs hold only the submitter's versions, and only a cancel drops the job.
  claim every ledger in @ledgers {
    if ledger.records.get(@watched) is some(record) {
      is_one_of(record.job, @versions) and if record.place is :dropped { record.job.is_canceled }
    }
  }
  claim every handoff in @handoffs {
    if handoff.job.id == @watched { is_one_of(handoff.job, @versions) }
  }

  // Records and handoffs all agree with the one route.
  claim every worker, ledger in @ledgers {
    if ledger.records.get(@watched) is some(record) { is_on_route(record, worker, @route) }
  }
  claim every handoff in @handoffs {
    if handoff.job.id == @watched {
      handoff.moves < @route.size and @route[handoff.moves] == handoff.to
    }
  }

  // The job has reached every stop but perhaps the last, and whatever was confirmed has arrived.
  claim every moves in 0..@route.size - 1 {
    has_reached(@ledgers[@route[moves]], @watched, moves, 0)
  }
  claim every receipt in @receipts {
    if receipt.handoff.job.id == @watched {
      receipt.handoff.to < @ledgers.size
        and has_reached(
          @ledgers[receipt.handoff.to],
          @watched,
          receipt.handoff.moves,
          receipt.handoff.job.version,
        )
    }
  }
  claim every ledger in @ledgers {
    if ledger.records.get(@watched) is some(record) and record.place is :sent(to) {
      to < @ledgers.size
        and has_reached(@ledgers[to], @watched, record.moves + 1, record.job.version)
    }
  }

spec fn is_one_of(job: Job, versions: [Job]) -> Bool { versions.get(job.version) == job }

spec fn is_on_route(record: Record, worker: Int, route: [WorkerId]) -> Bool {
  record.moves < route.size and route[record.moves] == worker and match record.place {
    :sending(to) | :sent(to) => record.moves + 1 < route.size and route[record.moves + 1] == to
    :waiting | :running | :finished | :dropped => record.moves + 1 == route.size
  }
}

spec fn has_reached(ledger: Ledger, id: JobId, moves: Int, version: Int) -> Bool {
  ledger.records.get(id) is some(record) and record.moves >= moves and record.job.version >= version
}

// Whether the job is waiting or running at this worker, or has ended there.
spec fn holds(ledger: Ledger, id: JobId) -> Bool {
  ledger.records.get(id)?.place is some(:waiting | :running | :finished | :dropped)
}

spec fn is_sending(ledger: Ledger, id: JobId) -> Bool {
  ledger.records.get(id)?.place is some(:sending(_))
}

spec fn Cluster.newest(self) -> Job { @versions[@versions.size - 1] }

pub fn Cluster.new(worker_count: Size, job: Job, home: WorkerId) -> Cluster {
  require home < worker_count, job.version == 0

  ledgers = List.filled_by(worker_count, worker => Ledger.new(worker))
  Cluster { ledgers, handoffs: [], receipts: [], watched: job.id, versions: [job], route: [home] }
}

// The submitter makes a new version, unless it has canceled the job.
pub fn Cluster.change(edit self, change: Change) {
  job = @versions[@versions.size - 1]
  if not job.is_canceled { @versions.push(job.changed(change)) }
}

// Every version goes to the same worker, though they may arrive late, twice or out of order.
pub fn Cluster.submit(edit self, version: Size) {
  require version < @versions.size

  claim if version == @versions.size - 1 {
    @ledgers[@route[0]].records.get(@watched)?.job == @newest()
  }

  @ledgers[@route[0]].submit(@versions[version])
}

pub fn Cluster.submit_another(edit self, worker: WorkerId, job: Job) {
  require worker < @ledgers.size, job.id != @watched

  @ledgers[worker].submit(job)
}

pub fn Cluster.hand_over(edit self, from: WorkerId, id: JobId, to: WorkerId) {
  require from < @ledgers.size, to < @ledgers.size

  handoff = @ledgers[from].hand_over(id, to) else return
  if id == @watched { @route.push(to) }
  @handoffs.push(handoff)
}

pub fn Cluster.send_again(edit self, from: WorkerId, id: JobId) {
  require from < @ledgers.size

  if @ledgers[from].unconfirmed(id) is some(handoff) { @handoffs.push(handoff) }
}

pub fn Cluster.deliver_handoff(edit self, index: Size) {
  require index < @handoffs.size

  handoff = @handoffs[index]
  @receipts.push(@ledgers[handoff.to].receive(handoff))
}

pub fn Cluster.deliver_receipt(edit self, worker: WorkerId, index: Size) {
  require worker < @ledgers.size, index < @receipts.size

  @ledgers[worker].confirm(@receipts[index])
}

pub fn Cluster.start(edit self, worker: WorkerId) {
  require worker < @ledgers.size

  _ = @ledgers[worker].start()
}

pub fn Cluster.finish(edit self, worker: WorkerId) {
  require worker < @ledgers.size

  if @ledgers[worker].running is not none { @ledgers[worker].finish() }
}

pub fn Cluster.restart(edit self, worker: WorkerId) {
  require worker < @ledgers.size

  @ledgers[worker].recover()
}

pub proof fn no_job_has_two_owners(cluster: Cluster) {
  claim every one in cluster.ledgers {
    every other in cluster.ledgers {
      if holds(one, cluster.watched) and holds(other, cluster.watched) {
        one.worker == other.worker
      }
    }
  }
}

// Once a job is submitted, a worker holds it, or else one is still sending it to its next owner.
pub proof fn no_job_is_lost(cluster: Cluster) {
  spec last = cluster.route.size - 1

  require cluster.ledgers[cluster.route[0]].records.has(cluster.watched)

  claim holds(cluster.ledgers[cluster.route[last]], cluster.watched)
    or (last >= 1
      and cluster.ledgers[cluster.route[last - 1]].records.get(cluster.watched) is some(record)
      and record.moves + 1 == last
      and record.place == :sending(cluster.route[last]))
}

pub proof fn only_its_submitter_cancels_a_job(cluster: Cluster) {
  claim every ledger in cluster.ledgers {
    if ledger.records.get(cluster.watched)?.place == :dropped { cluster.newest().is_canceled }
  }
}

// Once the submitter's newest version has been taken in and nobody has a handoff of the job left to
// send, its owner has that very version, with its priority and its cancel.
pub proof fn the_owner_has_what_was_submitted(cluster: Cluster) {
  require cluster.ledgers[cluster.route[0]].records.get(cluster.watched)?.job == cluster.newest()
  require every ledger in cluster.ledgers { not is_sending(ledger, cluster.watched) }

  spec owner = cluster.ledgers[cluster.route[cluster.route.size - 1]]
  claim holds(owner, cluster.watched)
    and owner.records.get(cluster.watched)?.job == cluster.newest()

  changes_reach_the_owner(cluster, cluster.route[0])
}

// Once nobody has a handoff of the job left to send, its owner has every change that any worker
// has.
pub proof fn changes_reach_the_owner(cluster: Cluster, worker: WorkerId) {
  require worker < cluster.ledgers.size
  require every ledger in cluster.ledgers { not is_sending(ledger, cluster.watched) }

  spec owner = cluster.ledgers[cluster.route[cluster.route.size - 1]]
  claim if cluster.ledgers[worker].records.get(cluster.watched) is some(record) {
    holds(owner, cluster.watched) and has_reached(owner, cluster.watched, 0, record.job.version)
  }

  decreases cluster.route.size
    - (cluster.ledgers[worker].records.get(cluster.watched)?.moves else 0)

  if cluster.ledgers[worker].records.get(cluster.watched)?.place is some(:sent(to)) {
    changes_reach_the_owner(cluster, to)
  }
}
