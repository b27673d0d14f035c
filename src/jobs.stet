// Jobs, how they are ordered, and how they change.

pub type JobId = Size  // Jobs are numbered from 0, in the order that they're submitted.
pub type WorkerId = Size
pub type Priority = i32  // A higher number is more urgent.

pub type Tick = i128 where it >= 0  // A moment of simulated time.
pub type Ticks = u32 where it >= 1  // A length of simulated time.

// Returns the earliest of these ticks, where none means never.
pub inline fn soonest(ticks: [Tick?]) -> Tick? {
  claim every tick in ticks {
    if tick is some(at) { result is some(first) and first <= at }
  }

  var first: Tick? = none
  for tick in ticks {
    if tick is some(at) { first = min(at, first else at) }
  }

  first
}

// A Tick has room for the latest and longest outage, followed by as many of the longest jobs as
// there can be, one after another.
pub proof fn the_clock_outlasts_all_the_work(at: u32, outage: Ticks, last: JobId, work: Ticks) {
  claim Tick.of(at + outage + (last + 1) * work) is not none
}

// One version of a job. Its submitter numbers the versions, and each one describes the whole job,
// so a worker only ever needs the newest.
pub data Job {
  id: JobId,
  work: Ticks,
  priority: Priority,
  is_canceled: Bool = false,
  version: Size = 0,

  // The tick of its submission, if the worker named didn't take it. A scenario's ticks fit a u32,
  // and every record, handoff and run holds a Job, so a Tick would take a quarter more memory.
  failed_over_at: u32? = none,
}

pub type Change = set_priority(Priority) | cancel

// Returns the job's next version. A cancel is final, so a canceled job has no later one.
pub fn Job.changed(self, change: Change) -> Job {
  claim result.id == @id and result.work == @work and result.failed_over_at == @failed_over_at
  claim if @is_canceled { result == self } else { result.version > @version }
  claim @is_canceled or match change {
    :set_priority(priority) => result.priority == priority and not result.is_canceled
    :cancel => result.priority == @priority and result.is_canceled
  }

  if @is_canceled { return self }
  match change {
    :set_priority(priority) => Job { ..self, priority, version: @version + 1 }
    :cancel => Job { ..self, is_canceled: true, version: @version + 1 }
  }
}

pub fn newest(known: Job, heard: Job) -> Job {
  claim result == known or result == heard
  claim result.version == max(known.version, heard.version)

  if heard.version > known.version { heard } else { known }
}

// A job's place in line. The least one is the most urgent, and no two jobs share one.
pub data Urgency { negated_priority: Int, job: JobId }

pub Urgency is Ordered

pub fn Job.urgency(self) -> Urgency { Urgency { negated_priority: -Int(@priority), job: @id } }

pub spec fn is_in_order(line: [Urgency]) -> Bool {
  every later in 0..line.size {
    every earlier in 0..later { line[earlier] < line[later] }
  }
}

// The higher priority is the more urgent, and of two equal ones, the job submitted first.
pub proof fn urgency_goes_by_priority(a: Job, b: Job) {
  claim a.urgency().job == a.id
  claim (a.urgency() < b.urgency())
    == (a.priority > b.priority or (a.priority == b.priority and a.id < b.id))
}
