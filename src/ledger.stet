// What one worker keeps on disk: every job that it has heard of, and its queue. Each method is one
// atomic write, and a crash leaves the ledger as it was.
import sorted
import ./jobs { Job, JobId, Urgency, WorkerId, newest }

// Where a job is, as far as this worker knows.
pub type Place = waiting | running | finished | dropped

pub data Record { job: Job, place: Place }

pub type Ledger {
  pub readonly worker: WorkerId,
  pub readonly records: Map<JobId, Record>,
  pub readonly running: JobId?,
  queue: sorted.SortedMap<Urgency, ()>,
}
  claim every id, record in @records { record.job.id == id }

  // A job that's known to be canceled is never left waiting.
  claim every _, record in @records { not (record.place is :waiting and record.job.is_canceled) }

  // At most one job is running.
  claim every id, record in @records { (record.place is :running) == (@running == id) }
  claim if @running is some(id) { @records.has(id) }

  // The queue lists exactly the waiting jobs, each by its newest known priority.
  claim @queue.is_valid()
  claim every _, record in @records {
    if record.place is :waiting { @queue.has(record.job.urgency()) }
  }
  claim every entry in @queue.entries() {
    @records.get(entry.key.job) is some(record)
      and record.place is :waiting
      and record.job.urgency() == entry.key
  }

pub fn Ledger.new(worker: WorkerId) -> Ledger {
  Ledger { worker, records: Map(), running: none, queue: sorted.SortedMap.new() }
}

// Takes in a new job from its submitter, or any version of one that was submitted here before.
pub fn Ledger.submit(edit self, job: Job) {
  record = learned(@records.get(job.id), job)
  store(edit @records, edit @queue, record)
}

// Starts the most urgent waiting job, unless there's none or a job is already running.
pub fn Ledger.start(edit self) -> Job? {
  claim (result is not none)
    == (old @running is none and any _, record in old @records { record.place is :waiting })
  claim if result is some(job) {
    (old @records).get(job.id) is some(record) and record.place is :waiting and record.job == job
  }

  claim if result is some(job) {
    every _, other in old @records {
      if other.place is :waiting {
        other.job.priority < job.priority
          or (other.job.priority == job.priority and other.job.id >= job.id)
      }
    }
  }

  claim if result is some(job) { not job.is_canceled and @running == job.id }

  if @running is not none { return none }
  id = (try @queue.first()).key.job
  record = Record { ..@records[id], place: :running }
  store(edit @records, edit @queue, record)
  @running = id
  record.job
}

pub fn Ledger.finish(edit self) {
  id = @running else panic("only a running job can finish")
  store(edit @records, edit @queue, Record { ..@records[id], place: :finished })
  @running = none
}

// Puts the job that a crash interrupted, if there is one, back in the queue.
pub fn Ledger.recover(edit self) {
  claim @running is none

  id = @running else return
  record = @records[id]
  store(edit @records, edit @queue, Record { ..record, place: queued(record.job) })
  @running = none
}

// Where a job goes when this worker is to queue it.
fn queued(job: Job) -> Place {
  if job.is_canceled { :dropped } else { :waiting }
}

// Returns a job's record once the worker has heard of this version of it.
fn learned(known: Record?, heard: Job) -> Record {
  record = known else return Record { job: heard, place: queued(heard) }
  job = newest(record.job, heard)
  Record { job, place: if record.place is :waiting { queued(job) } else { record.place } }
}

// Every write goes through here, which keeps the queue in step with the records.
inline fn store(
  edit records: Map<JobId, Record>,
  edit queue: sorted.SortedMap<Urgency, ()>,
  record: Record,
) {
  if records.put(record.job.id, record) is some(earlier) and earlier.place is :waiting {
    _ = queue.remove(earlier.job.urgency())
  }

  if record.place is :waiting { _ = queue.put(record.job.urgency(), ()) }
}
