// What one worker keeps on disk: every job that it has heard of, and its queue. Each method is one
// atomic write, and a crash leaves the ledger as it was.
//
// A job moves by a handoff. The sender gives the job up before it sends anything, and never takes
// it back, however long a receipt takes. Each move has a number, and a receiver takes a job only by
// a later move than any that it has seen, so a late or repeated handoff can't make a second owner.
//
// A change travels the same way. A worker that hears a newer version of a job that has left sends
// its last handoff again, with that version in it.
//
// A worker may also be given a change to a job that it has never had. It only remembers that, in
// case the job arrives.
import sorted
import ./jobs { Job, JobId, Urgency, WorkerId, is_in_order, newest }

// Where a job is, as far as this worker knows.
pub type Place =
  | remembered  // It has never been here, but a change to it has.
  | waiting
  | running
  | finished
  | dropped            // It was canceled.
  | sending(WorkerId)  // It has left, and the receiver has yet to confirm this version.
  | sent(WorkerId)

// `moves` is how many times the job had moved when it last came to this worker, or 0 if it hasn't.
pub data Record { job: Job, moves: Size, place: Place }

// Only a ledger can make these two, so other code can't alter one. But a spare ledger makes them as
// well as a worker's own does, so deliver only those that a worker has sent.
pub type Handoff {
  pub readonly from: WorkerId,
  pub readonly to: WorkerId,
  pub readonly job: Job,
  pub readonly moves: Size,  // This counts the move that it announces.
}

pub type Receipt { pub readonly handoff: Handoff }

pub type Ledger {
  pub readonly worker: WorkerId,
  pub readonly records: Map<JobId, Record>,
  pub readonly running: JobId?,
  queue: sorted.SortedMap<Urgency, ()>,
  sending: Set<JobId> = Set(),  // With this, a restart needn't read every record.
}
  claim every id, record in @records { record.job.id == id }

  // A job that's known to be canceled is never left waiting.
  claim every _, record in @records { not (record.place is :waiting and record.job.is_canceled) }

  // At most one job is running.
  claim every id, record in @records { (record.place is :running) == (@running == id) }
  claim if @running is some(id) { @records.has(id) }

  // The queue lists exactly the waiting jobs, each by its newest known priority.
  claim @queue.is_valid()
  claim every _, record in @records {
    if record.place is :waiting { @queue.has(record.job.urgency()) }
  }
  claim every entry in @queue.entries() {
    @records.get(entry.key.job) is some(record)
      and record.place is :waiting
      and record.job.urgency() == entry.key
  }

  // `sending` lists exactly the jobs whose handoff has yet to be confirmed.
  claim every id: JobId {
    @sending.has(id) == (@records.get(id)?.place is some(:sending(_)))
  }

  // `store` writes whatever it's given, so these three rules are for the methods that call it.
  claim every method except [store] { follows(self, old self) }

  // A worker makes up no job and no version. These keep only the one that they're given.
  claim every method except [store, hear, hear_own, hear_failed_over, receive] {
    has_same_jobs(self, old self)
  }

  // A job that has never come here is never this worker's to start or to send.
  claim every method except [store, hear, hear_own, receive] {
    every id, record in @records { record.place is :remembered or (old self).has_had(id) }
  }

pub spec fn Ledger.has_had(self, id: JobId) -> Bool {
  @records.get(id) is some(record) and record.place is not :remembered
}

// Whether no record is forgotten, no version is replaced by an older one, an ended job stays ended,
// and a job ends only by running or by being canceled.
pub spec fn follows(after: Ledger, before: Ledger) -> Bool {
  after.worker == before.worker
    and (every id, earlier in before.records {
      after.records.get(id) is some(record) and is_later(record, earlier)
    })
    and every id, record in after.records {
      place = before.records.get(id)?.place
      (if record.place is :finished { place is some(:running | :finished) })
        and if record.place is :dropped { record.job.is_canceled or place == :dropped }
    }
}

spec fn is_later(after: Record, before: Record) -> Bool {
  (after.job == before.job or after.job.version > before.job.version)
    and if before.place is :finished | :dropped { after.place == before.place }
}

pub spec fn has_same_jobs(after: Ledger, before: Ledger) -> Bool {
  every id, record in after.records { before.records.get(id)?.job == record.job }
}

// Whether the only change is to this job, of which the newer version was kept.
pub spec fn has_heard(after: Ledger, before: Ledger, heard: Job) -> Bool {
  after.records.get(heard.id)?.job == newer_of(before.records.get(heard.id)?.job, heard)
    and after.running == before.running
    and keeps_others(after, before, heard.id)
}

spec fn newer_of(known: Job?, heard: Job) -> Job {
  if known is some(job) and job.version >= heard.version { job } else { heard }
}

// Whether the only change to the records is that this job is now in that place.
pub spec fn has_placed(after: Ledger, before: Ledger, id: JobId, place: Place) -> Bool {
  before.records.get(id) is some(record)
    and after.records.get(id) == Record { ..record, place }
    and keeps_others(after, before, id)
}

spec fn keeps_others(after: Ledger, before: Ledger, id: JobId) -> Bool {
  every other: JobId {
    other == id or after.records.get(other) == before.records.get(other)
  }
}

// Whether this handoff is of the job's latest move and version, and has yet to be confirmed.
pub spec fn Ledger.owes(self, handoff: Handoff) -> Bool {
  @records.get(handoff.job.id) is some(record)
    and record.place == :sending(handoff.to)
    and handoff.from == @worker
    and handoff.job == record.job
    and handoff.moves == record.moves + 1
}

pub fn Ledger.new(worker: WorkerId) -> Ledger {
  claim result.worker == worker and result.records.is_empty()

  Ledger { worker, records: Map(), running: none, queue: sorted.SortedMap.new() }
}

pub fn Ledger.has_waiting(self) -> Bool {
  claim result == any _, record in @records { record.place is :waiting }

  not @queue.is_empty()
}

// Whether these are the `count` most urgent waiting jobs in order, or all of them if fewer wait.
pub spec fn Ledger.is_led_by(self, leaders: [Urgency], count: Int) -> Bool {
  leaders.size <= count
    and is_in_order(leaders)
    and (every leader in leaders {
      @records.get(leader.job) is some(record)
        and record.place is :waiting
        and record.job.urgency() == leader
    })
    and every _, record in @records {
      if record.place is :waiting and not leaders.has(record.job.urgency()) {
        leaders.size == count and every leader in leaders { leader < record.job.urgency() }
      }
    }
}

// Returns up to `count` of the waiting jobs, from the most urgent on.
pub fn Ledger.leading(self, count: Size) -> List<Urgency> {
  claim @is_led_by(result, count)

  var leaders = List<Urgency>()
  spec entries = @queue.entries()
  for entry in @queue.iter() {
    // One entry has been passed for each leader.
    invariant _rest.entries() == entries[leaders.size..]

    // The leaders so far are the front of the queue.
    invariant every at, leader in leaders { leader == entries[at].key }

    if leaders.size == count { break }
    leaders.push(entry.key)
  }

  leaders
}

// Takes in a new job, or a change or a cancel of one, as the job's own worker.
pub fn Ledger.hear_own(edit self, job: Job) -> Handoff? {
  claim has_heard(self, old self, job)

  @hear(job, by_move: 0)
}

// Takes in a change or a cancel of a job whose own worker is another.
pub fn Ledger.hear_failed_over(edit self, job: Job) -> Handoff? {
  claim has_heard(self, old self, job)

  @hear(job, by_move: none)
}

pub fn Ledger.receive(edit self, handoff: Handoff) -> (Receipt, Handoff?) {
  require handoff.to == @worker

  claim has_heard(self, old self, handoff.job) and result.0.handoff == handoff

  (Receipt { handoff }, @hear(handoff.job, by_move: handoff.moves))
}

// Takes in a version of a job, whichever of those three ways it came. `by_move` is the move that
// brings the job to this worker, where a submission is move 0, or none if only a change has come.
//
// If the job has left and this version is news, it returns the handoff that has to carry it on.
fn Ledger.hear(edit self, job: Job, by_move: Size?) -> Handoff? {
  known = @records.get(job.id) else Record { job, moves: 0, place: :remembered }
  record = if by_move is some(moves) and is_new_arrival(known, moves) {
    after_arrival(known, job, moves)
  } else {
    after_change(known, job)
  }

  @store(record)
  if record.place is :sending(_) and record != known { @unconfirmed(job.id) } else { none }
}

// Gives a job to another worker, and returns the handoff to send. Only a waiting job can be given.
pub fn Ledger.hand_over(edit self, id: JobId, to: WorkerId) -> Handoff? {
  claim if (old @records).get(id)?.place == :waiting {
    has_placed(self, old self, id, :sending(to))
      and result is some(handoff)
      and handoff.job.id == id
      and @owes(handoff)
  } else {
    identical(self, old self) and result is none
  }

  record = try @records.get(id)
  if record.place is not :waiting { return none }
  @store(Record { ..record, place: :sending(to) })
  @unconfirmed(id)
}

// Returns the handoff of this job that has to be sent until its receipt comes, if there is one.
pub fn Ledger.unconfirmed(self, id: JobId) -> Handoff? {
  claim (result is not none) == (@records.get(id)?.place is some(:sending(_)))
  claim if result is some(handoff) { handoff.job.id == id and @owes(handoff) }

  record = try @records.get(id)
  :sending(to) = record.place else return none
  Handoff { from: @worker, to, job: record.job, moves: record.moves + 1 }
}

// Returns every handoff that's owed, in the order that this worker first heard of the jobs.
pub fn Ledger.all_unconfirmed(self) -> List<Handoff> {
  claim every handoff: Handoff { result.has(handoff) == @owes(handoff) }

  ids = @sending.keys().sorted_by(id => @records.position(id) else panic("the job has a record"))
  ids.map(id => @unconfirmed(id) else panic("the job is being sent"))
}

// A receipt for an earlier move or an older version confirms nothing.
pub fn Ledger.confirm(edit self, receipt: Receipt) {
  spec id = receipt.handoff.job.id
  claim if (old self).owes(receipt.handoff) {
    has_placed(self, old self, id, :sent(receipt.handoff.to))
  } else {
    identical(self, old self)
  }

  handoff = receipt.handoff
  if @unconfirmed(handoff.job.id) != handoff { return }
  record = Record { ..@records[handoff.job.id], place: :sent(handoff.to) }
  @store(record)
}

// Whether the most urgent waiting job was started, or else there was none or one was running.
pub spec fn has_started(after: Ledger, before: Ledger, started: Job?) -> Bool {
  job = started
    else return identical(after, before)
      and (before.running is not none
        or every _, record in before.records { record.place is not :waiting })

  is_most_urgent = every _, other in before.records {
    if other.place is :waiting {
      other.job.priority < job.priority
        or (other.job.priority == job.priority and other.job.id >= job.id)
    }
  }

  before.running is none
    and before.records.get(job.id) is some(record)
    and record.place is :waiting
    and record.job == job
    and is_most_urgent
    and not job.is_canceled
    and after.running == job.id
    and has_placed(after, before, job.id, :running)
}

pub fn Ledger.start(edit self) -> Job? {
  claim has_started(self, old self, result)

  if @running is not none { return none }
  id = (try @queue.first()).key.job
  record = Record { ..@records[id], place: :running }
  @store(record)
  record.job
}

pub fn Ledger.finish(edit self) {
  claim old @running is some(id) and has_placed(self, old self, id, :finished)

  id = @running else panic("only a running job can finish")
  @store(Record { ..@records[id], place: :finished })
}

pub spec fn has_recovered(after: Ledger, before: Ledger) -> Bool {
  id = before.running else return identical(after, before)
  is_canceled = before.records.get(id)?.job.is_canceled == true
  after.running is none
    and has_placed(after, before, id, if is_canceled { :dropped } else { :waiting })
}

// Puts the job that a crash interrupted, if there is one, back in the queue.
pub fn Ledger.recover(edit self) {
  claim has_recovered(self, old self)

  id = @running else return
  record = @records[id]
  @store(Record { ..record, place: queued(record.job) })
}

// Where a job goes when this worker is to queue it.
fn queued(job: Job) -> Place {
  if job.is_canceled { :dropped } else { :waiting }
}

// Whether this move brings the job here, and isn't one that the worker has seen before.
fn is_new_arrival(record: Record, moves: Size) -> Bool {
  record.place is :remembered or (record.place is :sending(_) | :sent(_) and moves > record.moves)
}

// Returns a job's record once the job itself has come, by this move and in this version.
fn after_arrival(record: Record, heard: Job, moves: Size) -> Record {
  job = newest(record.job, heard)
  Record { job, moves, place: queued(job) }
}

// Returns a job's record once the worker has heard of this version, but of no new move.
fn after_change(record: Record, heard: Job) -> Record {
  job = newest(record.job, heard)
  place: Place = match record.place {
    :waiting => queued(job)
    :sent(to) if job.version > record.job.version => :sending(to)
    :remembered | :running | :finished | :dropped | :sending(_) | :sent(_) => record.place
  }

  Record { ..record, job, place }
}

// Every write goes through here, which keeps the other fields in step with the records.
inline fn Ledger.store(edit self, record: Record) {
  proved require not (record.place is :waiting and record.job.is_canceled)
  proved require record.place is not :running or @running is none or @running == record.job.id

  id = record.job.id
  if @records.put(id, record) is some(earlier) {
    if earlier.place is :waiting { _ = @queue.remove(earlier.job.urgency()) }
    if earlier.place is :running { @running = none }
  }

  if record.place is :waiting { _ = @queue.put(record.job.urgency(), ()) }
  if record.place is :running { @running = id }
  if record.place is :sending(_) { @sending.add(id) } else { @sending.swap_remove(id) }
}
