import ./scenario { parse }

// Every message takes two ticks, so with two workers nothing is left to chance.
const steady = Settings {
  conditions: Conditions { loss: 0, repeat: 0, min_delay: 2, max_delay: 2 },
  depth: 4,
  period: 100,
  seed: 1,
}

// Describes each run as "job@worker from-to +more_urgent", with a ! if it was interrupted.
fn runs_of(lines: [Str], settings: Settings = steady) -> List<Text> {
  scenario = parse(lines.join("\n"))
  play(scenario, settings).runs.map(run => {
    start = run.start
    name = scenario.job_names[start.job.id]
    mark = if run.ending is :interrupted { "!" } else { "" }
    "{name}@{start.worker + 1} {start.at}-{run.ended_at}{mark} +{start.more_urgent}"
  })
}

// Worker 2 is busy with trivial jobs while urgent ones wait at worker 1.
const lopsided: List<Text> = [
  "workers 2",
  "0 submit a to 1 priority 9 work 10",
  "0 submit b to 1 priority 8 work 10",
  "0 submit c to 1 priority 7 work 10",
  "0 submit x to 2 priority 2 work 10",
  "0 submit y to 2 priority 1 work 10",
]

test "without exchanges, a trivial job starts while urgent ones wait next door" {
  expect runs_of(lopsided, Settings { ..steady, period: none })
    == ["a@1 0-10 +0", "x@2 0-10 +2", "b@1 10-20 +0", "y@2 10-20 +1", "c@1 20-30 +0"]
}

test "an exchange spreads the urgent jobs" {
  expect runs_of(lopsided)
    == ["a@1 0-10 +0", "x@2 0-10 +2", "b@1 10-20 +0", "c@2 10-20 +0", "y@1 20-30 +0"]
}

// The summary arrives at tick 2 and the request at 4, so b travels from tick 4 to 6.
fn runs_of_b(more_lines: [Str]) -> List<Text> {
  lines = ["workers 2", "0 submit a to 1 priority 9 work 50", "0 submit b to 1 priority 5 work 10"]
  runs_of(lines + more_lines).filter(run => run.starts_with("b"))
}

test "a traveling job starts once, whichever end crashes or is cut off" {
  expect runs_of_b([]) == ["b@2 6-16 +0"]
  expect runs_of_b(["5 crash 2 for 20"]) == ["b@2 26-36 +0"]
  expect runs_of_b(["5 isolate 2 for 20"]) == ["b@2 26-36 +0"]

  // The receipt is lost, and the interrupted job a is more urgent.
  expect runs_of_b(["5 crash 1 for 20"]) == ["b@2 6-16 +1"]

  // The handoff is lost, and only the sender's disk remembers it.
  expect runs_of_b(["5 crash 2 for 3", "7 crash 1 for 20"]) == ["b@2 29-39 +0"]
}

test "a cancel stops a traveling job only if it gets there first" {
  expect runs_of_b(["4 cancel b"]) == []
  expect runs_of_b(["5 cancel b"]) == ["b@2 6-16 +0"]
  expect runs_of_b(["5 cancel b", "5 isolate 2 for 2"]) == []
}

test "an interrupted job starts again when the longest outage ends" {
  lines = ["workers 1", "0 submit a to 1 priority 1 work 5", "2 crash 1 for 8", "3 crash 1 for 1"]
  expect runs_of(lines) == ["a@1 0-2! +0", "a@1 10-15 +0"]
  expect runs_of(lines + ["4 submit b to 1 priority 2 work 1", "5 cancel a"])
    == ["a@1 0-2! +0", "b@1 10-11 +0"]
}

test "a job that ends in the tick of a crash has finished" {
  expect runs_of(["workers 1", "0 submit a to 1 priority 1 work 5", "5 crash 1 for 1"])
    == ["a@1 0-5 +0"]
}

test "an empty scenario, and one far in the future, end at once" {
  expect runs_of(["workers 3"]) == []
  expect runs_of(["workers 3", "4294967295 submit a to 3 priority 1 work 4294967295"])
    == ["a@3 4294967295-8589934590 +0"]
}
