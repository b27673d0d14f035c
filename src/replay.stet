// Measures waiting and idleness by going over a scenario and its runs again. So every way of
// playing it is measured alike, and none has to stop for a tick that only matters here.
import ./bands { Bands }
import ./jobs { Tick, soonest }
import ./observer { Seen, Stage }
import ./outcome { Run, Start }
import ./roster { Roster }
import ./scenario { Action, Scenario }
import ./tally { Tally, Waits }

// `idle` adds up the ready workers over every tick in which a job is left waiting.
pub data Measures { waits: Waits, idle: i128 }

type Replay { tally: Tally, roster: Roster, idle: i128 = 0 }

// The runs have to be in the order that they ended.
pub fn measure(scenario: Scenario, runs: [Run], bands: Bands) -> Measures uses nothing {
  var starts = List.filled_by(runs.size, run => (runs[run].start.at, run))
  starts.sort()

  var replay = Replay { tally: Tally.new(bands), roster: Roster.new(scenario.worker_count) }
  var ended = 0, happened = 0, started = 0
  loop {
    now = soonest([
      runs.get(ended)?.ended_at,
      scenario.events.get(happened)?.at,
      starts.get(started)?.0,
      replay.roster.next_return(),
    ]) else break
    replay.advance(now)

    while runs.get(ended) is some(run) and run.ended_at == now {
      replay.end(run)
      ended += 1
    }

    while scenario.events.get(happened) is some(event) and event.at == now {
      replay.apply(event.action)
      happened += 1
    }

    while starts.get(started) is some((at, run)) and at == now {
      replay.start(runs[run].start)
      started += 1
    }
  }

  Measures { idle: replay.idle, waits: replay.tally.into_waits() }
}

fn Replay.advance(edit self, to: Tick) {
  if @tally.waiting > 0 { @idle += (to - @roster.now) * @roster.count_ready() }
  @tally.advance(to)
  @roster.advance(to)
}

fn Replay.apply(edit self, action: Action) {
  match action {
    :submit(job, _) => @tally.note(Seen { job, stage: :not_started })
    :change(id, change) => {
      seen = @tally.jobs[id].seen
      @tally.note(Seen { ..seen, job: seen.job.changed(change) })
    }
    :crash(id, length) | :isolate(id, length) => @roster.keep_away(id, @roster.now + length)
  }
}

fn Replay.start(edit self, start: Start) {
  @tally.note(Seen { ..@tally.jobs[start.job.id].seen, stage: :running })
  @tally.count_start(start.job.id)
  @roster.set_busy(start.worker, true)
}

fn Replay.end(edit self, run: Run) {
  stage: Stage = match run.ending {
    :finished => :finished
    :interrupted => :not_started
  }

  @tally.note(Seen { ..@tally.jobs[run.start.job.id].seen, stage })
  @roster.set_busy(run.start.worker, false)
}
