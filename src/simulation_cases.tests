// Written scenarios, and the runs that the simulation gives for them. Those with --failover are in
// failover.tests, and the random ones in simulation.tests.
import random
import ./helpers { describe_runs, random_scenario }
import ./network { Conditions }
import ./outcome { Ending }
import ./scenario { parse }
import ./simulation { Settings, play }

// Every message takes two ticks, so with two workers nothing is left to chance.
pub const steady = Settings {
  conditions: Conditions { loss: 0, repeat: 0, min_delay: 2, max_delay: 2 },
  depth: 4,
  period: 100,
  seed: 1,
}

pub fn runs_of(lines: [Str], settings: Settings = steady) -> List<Text> {
  describe_runs(lines, scenario => play(scenario, settings))
}

// Exchanges.

// Worker 2 is busy with trivial jobs while urgent ones wait at worker 1.
const lopsided: List<Text> = [
  "workers 2",
  "0 submit a to 1 priority 9 work 10",
  "0 submit b to 1 priority 8 work 10",
  "0 submit c to 1 priority 7 work 10",
  "0 submit x to 2 priority 2 work 10",
  "0 submit y to 2 priority 1 work 10",
]

test "without exchanges, a trivial job starts while urgent ones wait next door" {
  expect runs_of(lopsided, Settings { ..steady, period: none })
    == ["a@1 0-10 +0", "x@2 0-10 +2", "b@1 10-20 +0", "y@2 10-20 +1", "c@1 20-30 +0"]
}

test "an exchange spreads the urgent jobs" {
  expect runs_of(lopsided)
    == ["a@1 0-10 +0", "x@2 0-10 +2", "b@1 10-20 +0", "c@2 10-20 +0", "y@1 20-30 +0"]
}

test "a deal goes only as deep as was asked" {
  expect runs_of(lopsided, Settings { ..steady, depth: 1 })
    == runs_of(lopsided, Settings { ..steady, period: none })
}

test "a free worker answers a request before it starts a job" {
  lines = [
    "workers 2",
    "0 submit a to 1 priority 9 work 4",
    "0 submit b to 1 priority 8 work 10",
    "0 submit c to 1 priority 1 work 10",
  ]
  expect runs_of(lines) == ["a@1 0-4 +0", "c@1 4-14 +1", "b@2 6-16 +0"]
}

// A job that travels.

// The summary arrives at tick 2 and the request at 4, so b travels from tick 4 to 6.
fn runs_of_b(more_lines: [Str]) -> List<Text> {
  lines = ["workers 2", "0 submit a to 1 priority 9 work 50", "0 submit b to 1 priority 5 work 10"]
  runs_of(lines + more_lines).filter(run => run.starts_with("b"))
}

test "a traveling job starts once, whichever end crashes or is cut off" {
  expect runs_of_b([]) == ["b@2 6-16 +0"]
  expect runs_of_b(["5 crash 2 for 20"]) == ["b@2 26-36 +0"]
  expect runs_of_b(["5 isolate 2 for 20"]) == ["b@2 26-36 +0"]

  // The receipt is lost, and the interrupted job a is more urgent.
  expect runs_of_b(["5 crash 1 for 20"]) == ["b@2 6-16 +1"]

  // The handoff is lost, and only the sender's disk remembers it.
  expect runs_of_b(["5 crash 2 for 3", "7 crash 1 for 20"]) == ["b@2 29-39 +0"]
}

test "a lost handoff is sent every twice the longest delay, until an outage's last tick" {
  fault = each("isolate", "crash")
  expect runs_of_b(["5 {fault} 2 for 5"]) == ["b@2 10-20 +0"]
  expect runs_of_b(["5 {fault} 2 for 6"]) == ["b@2 14-24 +0"]
}

// Cancels.

test "a cancel stops a traveling job only if it gets there first" {
  expect runs_of_b(["4 cancel b"]) == []
  expect runs_of_b(["5 cancel b"]) == ["b@2 6-16 +0"]
  expect runs_of_b(["5 cancel b", "5 isolate 2 for 2"]) == []
}

test "a job that's canceled as it runs starts again only if a crash beats the cancel to it" {
  expect runs_of_b(["7 cancel b", "10 crash 2 for 100"]) == ["b@2 6-10! +0"]
  expect runs_of_b(["7 cancel b", "8 crash 2 for 100"]) == ["b@2 6-8! +0", "b@2 108-118 +0"]
}

test "a run that's interrupted after its cancel says so, and the job counts as canceled" {
  scenario = parse("workers 1\n0 submit a to 1 priority 1 work 5\n1 cancel a\n2 crash 1 for 1")
  outcome = play(scenario, steady)
  expect outcome.runs.map(run => (run.ending, run.is_canceled)) == [(Ending.interrupted, true)]
  expect outcome.canceled == [0]
}

test "a cancel of a job that has finished changes nothing" {
  text = "workers 1\n0 submit a to 1 priority 1 work 5"
  expect play(parse("{text}\n5 cancel a"), steady) == play(parse(text), steady)
}

// Crashes.

test "an interrupted job starts again when the longest outage ends" {
  lines = ["workers 1", "0 submit a to 1 priority 1 work 5", "2 crash 1 for 8", "3 crash 1 for 1"]
  expect runs_of(lines) == ["a@1 0-2! +0", "a@1 10-15 +0"]
  expect runs_of(lines + ["4 submit b to 1 priority 2 work 1", "5 cancel a"])
    == ["a@1 0-2! +0", "b@1 10-11 +0"]
}

test "all that's submitted to a worker that's down waits for it, through a second crash" {
  lines = [
    "workers 1",
    "0 crash 1 for 5",
    "1 submit a to 1 priority 1 work 1",
    "1 submit b to 1 priority 2 work 1",
    "1 submit c to 1 priority 4 work 1",
    "2 change a priority 3",
    "3 cancel c",
    "4 crash 1 for 6",
  ]
  expect runs_of(lines) == ["a@1 10-11 +0", "b@1 11-12 +0"]
}

test "a job that ends in the tick of a crash has finished" {
  expect runs_of(["workers 1", "0 submit a to 1 priority 1 work 5", "5 crash 1 for 1"])
    == ["a@1 0-5 +0"]
}

// Time and chance.

test "an empty scenario, and one far in the future, end at once" {
  expect runs_of(["workers 3"]) == []
  expect runs_of(["workers 3", "4294967295 submit a to 3 priority 1 work 4294967295"])
    == ["a@3 4294967295-8589934590 +0"]
}

test "the seed chooses the faults and the peers" {
  var rng = random.new(1)
  scenario = random_scenario(edit rng, 4)
  lossy = Settings { ..steady, conditions: Conditions { ..steady.conditions, loss: 30 }, period: 2 }
  expect play(scenario, lossy) != play(scenario, Settings { ..lossy, seed: 2 })

  // With no faults, only the peers are left to chance.
  reliable = Settings { ..steady, period: 2 }
  expect play(scenario, reliable) != play(scenario, Settings { ..reliable, seed: 2 })
}
