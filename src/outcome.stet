// What came of playing a scenario, whether with private queues or with a shared one.
import ./jobs { Job, JobId, Tick, WorkerId }
import ./network { Traffic }

pub data Start {
  at: Tick,
  worker: WorkerId,
  job: Job,    // The newest version at that tick.
  known: Job,  // The version that the worker had, which is older if a change was still on its way.
  moves: Size,
  more_urgent: Size,
}

pub type Ending = finished | interrupted

pub data Run { start: Start, ended_at: Tick, ending: Ending, is_canceled: Bool }

pub data Outcome {
  runs: List<Run>,        // In the order that they ended.
  canceled: List<JobId>,  // The jobs that a cancel kept from finishing.
  traffic: Traffic,
}

pub fn Outcome.count_finished(self) -> Size { @runs.count(run => run.ending is :finished) }

pub fn Outcome.last_finish(self) -> Tick? {
  @runs.last_where(run => run.ending is :finished)?.ended_at
}
