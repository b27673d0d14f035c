import ./jobs { Priority }

fn job(id: JobId, priority: Priority) -> Job { Job { id, work: 1, priority } }

fn ledger_with(worker: WorkerId, submitted: [Job]) -> Ledger {
  var ledger = Ledger.new(worker)
  for each_job in submitted { ledger.submit(each_job) }
  ledger
}

// Runs all the waiting jobs, and returns their ids in the order that they started.
fn Ledger.run_all(edit self) -> List<JobId> {
  var order = List<JobId>()
  while @start() is some(started) {
    order.push(started.id)
    @finish()
  }

  order
}

test "jobs start by priority, and then in the order that they were submitted" {
  var ledger = ledger_with(0, [job(0, 1), job(2, 5), job(1, 5), job(3, -2)])
  expect ledger.run_all() == [1, 2, 0, 3]
}

test "only one job runs at a time" {
  var ledger = ledger_with(0, [job(0, 1), job(1, 1)])
  expect ledger.start() == job(0, 1)
  expect ledger.start() is none
}

test "a change reorders the queue, and an older one that comes later doesn't" {
  lowered = job(0, 1).changed(:set_priority(0))
  raised = lowered.changed(:set_priority(9))
  var ledger = ledger_with(0, [job(0, 1), job(1, 5), raised, lowered])
  expect ledger.run_all() == [0, 1]
}

test "a canceled job never starts" {
  var ledger = ledger_with(0, [job(0, 1), job(1, 1), job(0, 1).changed(:cancel), job(0, 1)])
  expect ledger.run_all() == [1]
}

test "a change doesn't bring a finished job back" {
  var ledger = ledger_with(0, [job(0, 1)])
  expect ledger.run_all() == [0]
  ledger.submit(job(0, 1).changed(:set_priority(9)))
  expect ledger.start() is none
}

test "an interrupted job takes its turn again, by the priority that it has now" {
  var ledger = ledger_with(0, [job(0, 9), job(1, 5)])
  expect ledger.start() == job(0, 9)
  ledger.submit(job(0, 9).changed(:set_priority(1)))
  ledger.recover()
  expect ledger.run_all() == [1, 0]
}

test "a job that was canceled as it ran isn't started again after a crash" {
  var ledger = ledger_with(0, [job(0, 1)])
  expect ledger.start() is not none
  ledger.submit(job(0, 1).changed(:cancel))
  ledger.recover()
  expect ledger.start() is none
}
