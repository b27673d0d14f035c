// Plays a scenario three ways, and keeps the figures by which they're compared.
import ./bands { Bands }
import ./jobs { JobId, Tick }
import ./outcome { Outcome }
import ./replay
import ./scenario { Scenario }
import ./shared_queue
import ./simulation { Settings }
import ./tally { Totals }

pub type Way = shared | exchange | apart

// The waits of one or more jobs.
pub data Spread { jobs: Size, total: Tick, p95: Tick, worst: Tick, worst_job: JobId }

pub data Figures {
  way: Way,
  by_band: List<Spread?>,
  all: Spread?,
  finished: Size,
  last_finish: Tick?,
  starts: Size,
  more_urgent: Int,  // The sum over those starts.
  idle: i128,
  messages: Size,
}

pub fn compare(scenario: Scenario, settings: Settings, handout: u32, bands: Bands) -> List<Figures>
    uses nothing {
  Way.all.map(way => {
    outcome = match way {
      :shared => shared_queue.play(scenario, handout)
      :exchange => simulation.play(scenario, settings)
      :apart => simulation.play(scenario, Settings { ..settings, period: none })
    }

    figures_of(way, outcome, replay.measure(scenario, outcome.runs, bands))
  })
}

fn figures_of(way: Way, outcome: Outcome, measures: replay.Measures) -> Figures {
  Figures {
    way,
    by_band: measures.waits.by_band.map(totals => spread_of(totals)),
    all: spread_of(measures.waits.all),
    finished: outcome.count_finished(),
    last_finish: outcome.last_finish(),
    starts: outcome.runs.size,
    more_urgent: outcome.runs.sum(run => Int(run.start.more_urgent)),
    idle: measures.idle,
    messages: outcome.traffic.sent,
  }
}

fn spread_of(totals: Totals) -> Spread? {
  claim (result is none) == totals.is_empty()
  claim if result is some(spread) {
    spread.jobs == totals.size
      and spread.total == totals.values().sum()
      and totals.get(spread.worst_job) == spread.worst
      and every id, wait in totals {
        wait < spread.worst or (wait == spread.worst and id >= spread.worst_job)
      }
  }

  // At least 95% of the waits don't exceed p95, and that's true of nothing smaller.
  claim if result is some(spread) {
    100 * totals.values().count(wait => wait <= spread.p95) >= 95 * totals.size
      and 100 * totals.values().count(wait => wait < spread.p95) < 95 * totals.size
  }

  worst = try totals.entry_list().min_by(entry => (-entry.value, entry.key))
  var waits = totals.values()
  waits.sort()
  rank = (95 * waits.size).ceil_div(100)
  p95 = waits[rank - 1]

  // The first `rank` waits don't exceed it, and only those before it can be smaller.
  prove every wait in waits[..rank] { wait <= p95 }
  prove waits.count(wait => wait <= p95) >= rank
  prove waits.count(wait => wait < p95) < rank
  Spread { jobs: waits.size, total: waits.sum(), p95, worst: worst.value, worst_job: worst.key }
}
