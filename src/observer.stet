// The measure of how far the workers stray. An observer sees every submission, change and start at
// once, so it knows what one shared queue would hold. No worker can see it.
import sorted
import ./jobs { Job, JobId, Priority, Urgency }

// A job that's traveling, or is held up by a crash, hasn't started either.
pub type Stage = not_started | running | finished

pub data Seen { job: Job, stage: Stage }

pub fn Seen.is_waiting(self) -> Bool { @stage is :not_started and not @job.is_canceled }

pub type Observer {
  pub readonly jobs: Map<JobId, Seen>,
  shared_queue: sorted.SortedMap<Urgency, ()>,
}
  claim every id, seen in @jobs { seen.job.id == id }
  claim @shared_queue.is_valid()
  claim every _, seen in @jobs {
    if seen.is_waiting() { @shared_queue.has(seen.job.urgency()) }
  }
  claim every entry in @shared_queue.entries() {
    @jobs.get(entry.key.job) is some(seen) and seen.is_waiting() and seen.job.urgency() == entry.key
  }
  claim every priority: Priority {
    @shared_queue.entries().count(entry => entry.key.negated_priority < -Int(priority))
      == @jobs.values().count(seen => seen.is_waiting() and seen.job.priority > priority)
  }

// Whether this is all that has changed: the one job is now seen so.
spec fn is_noted(after: Map<JobId, Seen>, before: Map<JobId, Seen>, seen: Seen) -> Bool {
  after.get(seen.job.id) == seen and every other: JobId {
    other == seen.job.id or after.get(other) == before.get(other)
  }
}

spec fn has_advanced(
  after: Map<JobId, Seen>,
  before: Map<JobId, Seen>,
  id: JobId,
  from: Stage,
  to: Stage,
) -> Bool {
  before.get(id) is some(seen)
    and seen.stage == from
    and is_noted(after, before, Seen { job: seen.job, stage: to })
}

pub fn Observer.new() -> Observer {
  claim result.jobs.is_empty()

  Observer { jobs: Map(), shared_queue: sorted.SortedMap.new() }
}

// Notes a new job, or a job's newest version.
pub fn Observer.note(edit self, job: Job) {
  spec stage = (old @jobs).get(job.id)?.stage else :not_started
  claim is_noted(@jobs, old @jobs, Seen { job, stage })

  @store(Seen { job, stage: @jobs.get(job.id)?.stage else :not_started })
}

// These three also check, on every run, that no job is running twice or runs after it has finished.
pub fn Observer.start(edit self, id: JobId) {
  claim has_advanced(@jobs, old @jobs, id, :not_started, :running)

  @advance(id, :not_started, :running)
}

pub fn Observer.finish(edit self, id: JobId) {
  claim has_advanced(@jobs, old @jobs, id, :running, :finished)

  @advance(id, :running, :finished)
}

pub fn Observer.interrupt(edit self, id: JobId) {
  claim has_advanced(@jobs, old @jobs, id, :running, :not_started)

  @advance(id, :running, :not_started)
}

pub fn Observer.count_waiting_above(self, priority: Priority) -> Size {
  // This spells out `is_waiting`, so that a slip there can't change the claim along with the code.
  claim result == @jobs.values().count(seen => {
    seen.stage is :not_started and not seen.job.is_canceled and seen.job.priority > priority
  })

  first_of_that_priority = Urgency { negated_priority: -Int(priority), job: 0 }
  ahead = @shared_queue.iter().less_than(first_of_that_priority).count()

  // The entries before that place in line are exactly those of a higher priority.
  spec entries = @shared_queue.entries()
  prove every entry in entries[..ahead] { entry.key.negated_priority < -Int(priority) }
  prove every entry in entries[ahead..] { entry.key.negated_priority >= -Int(priority) }
  prove ahead == entries.count(entry => entry.key.negated_priority < -Int(priority))
  ahead
}

// Returns the waiting job of the highest priority, and of several, the one submitted first.
pub fn Observer.most_urgent(self) -> Job? {
  claim if result is some(job) {
    @jobs.get(job.id) == Seen { job, stage: :not_started } and not job.is_canceled
  }

  claim every id, seen in @jobs {
    if seen.stage is :not_started and not seen.job.is_canceled {
      result is some(job)
        and (job.priority > seen.job.priority
          or (job.priority == seen.job.priority and job.id <= id))
    }
  }

  @jobs[(try @shared_queue.first()).key.job].job
}

// Returns the jobs that a cancel kept from finishing. Call it once nothing is left to happen.
pub fn Observer.canceled(self) -> List<JobId> {
  // This holds only because of the check below.
  claim every id, seen in @jobs {
    seen.stage is :finished or (seen.job.is_canceled and result.has(id))
  }

  var canceled = List<JobId>()
  for id, seen in @jobs {
    if seen.stage is :finished { continue }
    if not seen.job.is_canceled { panic("a job was lost") }
    canceled.push(id)
  }

  canceled
}

fn Observer.advance(edit self, id: JobId, from: Stage, to: Stage) {
  seen = @jobs[id]
  if seen.stage != from {
    panic("a job went to a stage that can't follow the one it was in")
  }

  @store(Seen { ..seen, stage: to })
}

fn Observer.store(edit self, seen: Seen) {
  if @jobs.put(seen.job.id, seen) is some(earlier) and earlier.is_waiting() {
    _ = @shared_queue.remove(earlier.job.urgency())
  }

  if seen.is_waiting() { _ = @shared_queue.put(seen.job.urgency(), ()) }
}
