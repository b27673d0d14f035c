import ./scenario { Scenario, parse }

fn Workload.scenario(self) -> Scenario {
  var text = ""
  @write(line => text.add("{line}\n"))
  parse(text)
}

test "whatever the options, the scenario is valid and has the jobs and crashes asked for" (
  options: Workload,
  jobs: u8,
  crashes: u8,
) {
  made = Workload { ..options, jobs, crashes }.scenario()
  expect made.worker_count == options.workers and made.job_names.size == jobs
  expect made.events.count(event => event.action is :crash(_, _)) == crashes
  expect made.events.all(event => event.at <= options.span)
}

test "a share of 100 means every job, and one of 0 means none" {
  events = Workload { jobs: 50, skew: 100, changes: 100, cancels: 0 }.scenario().events
  expect events.count(event => event.action is :submit(_, 0)) == 50
  expect events.count(event => event.action is :change(_, :set_priority(_))) == 50
  expect not events.any(event => event.action is :change(_, :cancel))
}
