import random
import ./bands { bands_of }
import ./helpers { asked_by, random_scenario, random_settings }
import ./scenario { parse }
import ./shared_queue
import ./simulation { Settings }
import ./tally { Totals }

// A slow model of `measure`, which asks at every tick which jobs wait and which workers are idle.
fn recount(scenario: Scenario, runs: [Run], cuts: [i32]) -> Measures {
  var waits = Waits { by_band: List.filled(cuts.size + 1, Totals()), all: Totals() }
  var idle: i128 = 0
  last = max(runs.last()?.ended_at else 0, scenario.events.last()?.at else 0)
  for now in 0..=Int(last) {
    begun = runs.filter(run => run.start.at <= now)
    var is_any_waiting = false
    for id, asked in asked_by(scenario, Tick(now)) {
      is_taken = begun.any(run => {
        run.start.job.id == id and (run.ending is :finished or now < run.ended_at)
      })

      is_waiting = not is_taken and not asked.is_canceled
      if is_waiting { is_any_waiting = true }
      if is_waiting or begun.any(run => run.start.job.id == id and run.start.at == now) {
        ticks: Tick = if is_waiting { 1 } else { 0 }
        waits.by_band[cuts.count(cut => cut <= asked.priority)].get_or_insert(id, 0) += ticks
        waits.all.get_or_insert(id, 0) += ticks
      }
    }

    for worker in 0..Int(scenario.worker_count) {
      is_busy = begun.any(run => run.start.worker == worker and now < run.ended_at)
      is_away = scenario.events.any(event => {
        event.action is :crash(id, length) | :isolate(id, length)
          and id == worker
          and event.at <= now < event.at + length
      })

      if is_any_waiting and not is_busy and not is_away { idle += 1 }
    }
  }

  Measures { waits, idle }
}

test "waits and idleness match a count made a tick at a time, in all three ways" (seed: u32) {
  var rng = random.new(seed)
  scenario = random_scenario(edit rng, rng.between(1, 5))
  bands = [Bands.undivided(), bands_of("1"), bands_of("-1,0,3")][rng.below(3)]
  settings = random_settings(edit rng)
  outcome = match rng.below(3) {
    0 => shared_queue.play(scenario, u32(rng.below(5)))
    1 => simulation.play(scenario, settings)
    else => simulation.play(scenario, Settings { ..settings, period: none })
  }

  expect measure(scenario, outcome.runs, bands) == recount(scenario, outcome.runs, bands.cuts)
}

test "with no handout, the shared queue never leaves a worker idle" (seed: u32) {
  var rng = random.new(seed)
  scenario = random_scenario(edit rng, rng.between(1, 5))
  expect measure(scenario, shared_queue.play(scenario, 0).runs, Bands.undivided()).idle == 0
}

test "a long pause is measured in one step" {
  scenario = parse("""
    workers 3
    0 submit a to 1 priority 1 work 1
    0 submit b to 1 priority 1 work 1
    5 isolate 3 for 10
    """)
  measures = measure(scenario, shared_queue.play(scenario, 4294967295).runs, Bands.undivided())
  expect measures.waits.all.get(1) == 4294967295
  expect measures.idle == 3 * 4294967295 - 1 - 10
}
