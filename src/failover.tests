// The rules of --failover, in written and random scenarios. end_to_end/failover.tests has the same
// headings. Which worker each line goes to is also tested in simulation.tests, with or without it.
import sorted
import ./helpers { is_down, lines_of, random_trial }
import ./network { Conditions }
import ./scenario { Scenario, parse }
import ./simulation { PlayedChange, Settings, play, watch_changes, watch_machines }
import ./simulation_cases { runs_of, steady }

const failing_over = Settings { ..steady, period: none, failover: true }

// Where a submission goes.

test "the next worker is the nearest one above that's up, or else the lowest" {
  var up = sorted.SortedMap.new<WorkerId, ()>()
  expect first_up(up, 0) is none

  for id in [1, 4, 5] { _ = up.put(id, ()) }
  expect [0, 1, 2, 5, 6].map(from => first_up(up, from)) == [1, 1, 4, 5, 1]
}

test "a job that fails over keeps its place among equals, and its changes go where it went" {
  lines = [
    "workers 2",
    "0 crash 1 for 5",
    "0 submit a to 2 priority 1 work 10",
    "1 submit b to 1 priority 1 work 1",
    "2 submit c to 2 priority 1 work 1",
  ]
  expect runs_of(lines, failing_over) == ["a@2 0-10 +0", "b@2 10-11 +0", "c@2 11-12 +0"]
  expect runs_of(lines + ["10 cancel b"], failing_over) == ["a@2 0-10 +0", "c@2 10-11 +0"]
}

test "failover changes nothing if no line finds its worker down" (seed: u32) {
  (scenario, settings) = random_trial(seed, 1, 5)
  if scenario.worker_count == 1 or lines_of(scenario, false).all(line => not line.is_held) {
    expect play(scenario, Settings { ..settings, failover: true })
      == play(scenario, Settings { ..settings, failover: false })
  }
}

// A job that failed over stays away from the worker that's down.

// Whether the worker is down at the end of each of these ticks.
fn stays_down(scenario: Scenario, worker: Int, from: Tick, to: Tick) -> Bool {
  for tick in from..=to {
    happened = scenario.events.filter(event => event.at <= tick)
    if not is_down(happened, worker, tick) { return false }
  }

  true
}

test "a job that failed over never goes to a worker that has been down ever since" (seed: u32) {
  (scenario, settings) = random_trial(seed, 2, 5)
  failed_over = lines_of(scenario, true)
    .filter(line => line.job.version == 0 and line.job.failed_over_at is not none)
  watch_machines(scenario, Settings { ..settings, failover: true }, (tick, machines) => {
    for line in failed_over {
      for machine in machines.all {
        if machine.worker.ledger.records.get(line.job.id)?.place is some(:sending(to)) {
          expect not stays_down(scenario, to, line.at, tick)
        }
      }
    }
  })
}

// A change or a cancel is held for the job's own worker.

test "a change to a job in the queue of a worker that's down is heard as it restarts" {
  at = each(2, 3)
  lines = [
    "workers 2",
    "0 submit a to 1 priority 3 work 10",
    "0 submit b to 1 priority 2 work 10",
    "0 submit c to 1 priority 1 work 10",
    "1 crash 1 for 19",
  ]
  expect runs_of(lines + ["{at} change c priority 9"], failing_over)
    == ["a@1 0-1! +0", "c@1 20-30 +0", "a@1 30-40 +0", "b@1 40-50 +0"]
  expect runs_of(lines + ["{at} cancel a"], failing_over)
    == ["a@1 0-1! +0", "b@1 20-30 +0", "c@1 30-40 +0"]
}

test "a job that's canceled while its worker is down never starts there" {
  lines = ["workers 2", "0 submit wipe to 1 priority 1 work 10", "0 crash 1 for 100"]
  expect runs_of(lines + ["{each(1..=4)} cancel wipe"], failing_over) == []
}

test "a restarted worker has heard its changes, though the worker that took them is cut off" {
  fault = each("crash", "isolate")
  lines = [
    "workers 2",
    "0 submit a to 1 priority 5 work 10",
    "0 submit b to 1 priority 4 work 10",
    "0 submit c to 1 priority 1 work 10",
    "0 crash 1 for 2",
    "1 cancel b",
    "1 change c priority 99",
    "1 {fault} 2 for 1000",
  ]
  expect runs_of(lines, failing_over) == ["c@1 2-12 +0", "a@1 12-22 +0"]
}

test "when every message is lost, a cancel still reaches its worker, and the run ends" {
  lines = ["workers 2", "0 submit a to 1 priority 1 work 5", "1 crash 1 for 4", "2 cancel a"]
  dead = Settings { ..failing_over, conditions: Conditions { ..steady.conditions, loss: 100 } }
  outcome = play(parse(lines.join("\n")), dead)
  expect outcome.canceled == [0] and outcome.traffic.sent == 0
}

// It also goes to the worker that has the job, or else to the next.

test "a cancel that fails over meets its job on the way" {
  lines = [
    "workers 2",
    "0 submit a to 1 priority 9 work 50",
    "0 submit b to 1 priority 5 work 10",
    "5 crash 1 for 20",
    "5 cancel b",
  ]
  expect runs_of(lines) == ["a@1 0-5! +0", "b@2 6-16 +1", "a@1 25-75 +0"]
  expect runs_of(lines, Settings { ..steady, failover: true }) == ["a@1 0-5! +0", "a@1 25-75 +0"]
}

test "a change to a job that's held for a restart doesn't give the job to another worker" {
  lines = [
    "workers 2",
    "0 crash 1 for 20",
    "0 crash 2 for 5",
    "1 submit a to 1 priority 2 work 1",
    "1 submit b to 1 priority 1 work 1",
    "6 change b priority 3",
  ]
  expect runs_of(lines, failing_over) == ["b@1 20-21 +0", "a@1 21-22 +0"]
}

test "a second cancel fails over, but a priority change after a cancel doesn't carry it" {
  // Job b is running at worker 2 until the crash, and the first cancel is held for worker 1.
  lines = [
    "workers 2",
    "0 submit a to 1 priority 9 work 50",
    "0 submit b to 1 priority 5 work 10",
    "8 crash 1 for 90",
    "8 crash 2 for 4",
    "9 cancel b",
  ]
  settings = Settings { ..steady, failover: true }
  unheard = runs_of(lines, settings)
  expect unheard == ["a@1 0-8! +0", "b@2 6-8! +0", "b@2 12-22 +1", "a@1 98-148 +0"]
  expect runs_of(lines[..] + ["12 change b priority 1"], settings) == unheard
  expect runs_of(lines[..] + ["12 cancel b"], settings)
    == ["a@1 0-8! +0", "b@2 6-8! +0", "a@1 98-148 +0"]
}

// Checks where a change or a cancel was heard against a search of every worker.
fn expect_heard_by_one(played: PlayedChange) {
  PlayedChange { last, change, own_worker, before, after } = played
  count = before.all.size
  up = List
    .filled_by(count, step => WorkerId((own_worker + step) % count))
    .filter(worker => before.all[worker].outage is none)
  holder = up.first_where(worker => {
    before.all[worker].worker.ledger.records.get(last.id)?.place is some(:waiting | :running)
  })

  is_ignored = last.is_canceled and change is not :cancel
  taker = if up.has(own_worker) { own_worker } else { holder else up.first() }
  for worker, machine in after.all {
    record = machine.worker.ledger.records.get(last.id)
    expect if taker == worker and not is_ignored {
      record?.job == last.changed(change)
    } else {
      record == before.all[worker].worker.ledger.records.get(last.id)
    }
  }
}

test "a change that fails over is heard where its job is, or else by the next worker" (seed: u32) {
  (scenario, settings) = random_trial(seed, 2, 5)
  watch_changes(scenario, Settings { ..settings, failover: true }, expect_heard_by_one)
}
