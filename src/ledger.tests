import ./jobs { Priority }

fn job(id: JobId, priority: Priority) -> Job { Job { id, work: 1, priority } }

fn ledger_with(worker: WorkerId, submitted: [Job]) -> Ledger {
  var ledger = Ledger.new(worker)
  for each_job in submitted { _ = ledger.hear_own(each_job) }
  ledger
}

// Runs all the waiting jobs, and returns their ids in the order that they started.
fn Ledger.run_all(edit self) -> List<JobId> {
  var order = List<JobId>()
  while @start() is some(started) {
    order.push(started.id)
    @finish()
  }

  order
}

test "jobs start by priority, and then in the order that they were submitted" {
  var ledger = ledger_with(0, [job(0, 1), job(2, 5), job(1, 5), job(3, -2)])
  expect ledger.run_all() == [1, 2, 0, 3]
}

test "only one job runs at a time" {
  var ledger = ledger_with(0, [job(0, 1), job(1, 1)])
  expect ledger.start() == job(0, 1)
  expect ledger.start() is none
}

test "a change reorders the queue, and an older one that comes later doesn't" {
  lowered = job(0, 1).changed(:set_priority(0))
  raised = lowered.changed(:set_priority(9))
  var ledger = ledger_with(0, [job(0, 1), job(1, 5), raised, lowered])
  expect ledger.run_all() == [0, 1]
}

test "a canceled job never starts" {
  var ledger = ledger_with(0, [job(0, 1), job(1, 1), job(0, 1).changed(:cancel), job(0, 1)])
  expect ledger.run_all() == [1]
}

test "a change doesn't bring a finished job back" {
  var ledger = ledger_with(0, [job(0, 1)])
  expect ledger.run_all() == [0]
  _ = ledger.hear_own(job(0, 1).changed(:set_priority(9)))
  expect ledger.start() is none
}

test "an interrupted job takes its turn again, by the priority that it has now" {
  var ledger = ledger_with(0, [job(0, 9), job(1, 5)])
  expect ledger.start() == job(0, 9)
  _ = ledger.hear_own(job(0, 9).changed(:set_priority(1)))
  ledger.recover()
  expect ledger.run_all() == [1, 0]
}

test "a job that was canceled as it ran isn't started again after a crash" {
  var ledger = ledger_with(0, [job(0, 1)])
  expect ledger.start() is not none
  _ = ledger.hear_own(job(0, 1).changed(:cancel))
  ledger.recover()
  expect ledger.start() is none
}

fn Ledger.give(edit self, id: JobId, to: WorkerId) -> Handoff {
  @hand_over(id, to) else panic("the job is waiting")
}

fn Ledger.receipt_for(edit self, handoff: Handoff) -> Receipt { @receive(handoff).0 }

fn Ledger.owed(self, id: JobId) -> Handoff { @unconfirmed(id) else panic("a handoff is owed") }

test "a job that's given away is the receiver's alone, even after a restart" {
  var ann = ledger_with(0, [job(0, 1)]), bo = Ledger.new(1)
  handoff = ann.give(0, 1)
  ann.recover()
  expect ann.start() is none and ann.hand_over(0, 2) is none
  expect ann.unconfirmed(0) == handoff

  ann.confirm(bo.receipt_for(handoff))
  expect ann.unconfirmed(0) is none and bo.run_all() == [0]

  _ = bo.receive(handoff)
  expect bo.start() is none
}

test "the handoffs still owed are listed in the order that their jobs were first heard of" {
  var ann = ledger_with(0, [job(3, 1), job(0, 1), job(2, 1), job(1, 1)]), bo = Ledger.new(1)
  for id in 0..4 { _ = ann.give(id, 1) }
  ann.confirm(bo.receipt_for(ann.owed(0)))
  expect ann.all_unconfirmed() == [ann.owed(3), ann.owed(2), ann.owed(1)]

  _ = ann.hear_own(job(0, 1).changed(:cancel))
  expect ann.all_unconfirmed().map(handoff => handoff.job.id) == [3, 0, 2, 1]
}

test "a running job can't be given away" {
  var ann = ledger_with(0, [job(0, 1)])
  expect ann.start() is not none
  expect ann.hand_over(0, 1) is none and ann.hand_over(7, 1) is none
}

test "a job can come back, and the messages of its first move then change nothing" {
  var ann = ledger_with(0, [job(0, 1)]), bo = Ledger.new(1)
  first = ann.give(0, 1)
  late_receipt = bo.receipt_for(first)
  _ = ann.receive(bo.give(0, 0))
  _ = bo.receive(first)
  expect bo.start() is none

  third = ann.give(0, 1)
  ann.confirm(late_receipt)
  expect ann.unconfirmed(0) == third
}

test "a change follows a job through two moves" {
  var ann = ledger_with(0, [job(0, 1)]), bo = Ledger.new(1), cy = ledger_with(2, [job(1, 5)])
  first_receipt = bo.receipt_for(ann.give(0, 1))
  ann.confirm(first_receipt)
  bo.confirm(cy.receipt_for(bo.give(0, 2)))

  _ = ann.hear_own(job(0, 1).changed(:set_priority(9)))
  ann.confirm(first_receipt)
  _ = bo.receive(ann.owed(0))
  _ = cy.receive(bo.owed(0))
  expect cy.run_all() == [0, 1]
}

test "a job that comes back with an old priority takes the newer one that waited for it" {
  var ann = ledger_with(0, [job(0, 1), job(1, 5)]), bo = Ledger.new(1)
  _ = bo.receive(ann.give(0, 1))
  _ = ann.hear_own(job(0, 1).changed(:set_priority(9)))
  _ = ann.receive(bo.give(0, 0))
  expect ann.run_all() == [0, 1]
}

test "a cancel that overtakes its job still stops it" {
  var ann = ledger_with(0, [job(0, 1)]), bo = Ledger.new(1)
  slow = ann.give(0, 1)
  _ = ann.hear_own(job(0, 1).changed(:cancel))
  _ = bo.receive(ann.owed(0))
  _ = bo.receive(slow)
  expect bo.start() is none
}

test "a change to a job that a worker has never had is only remembered" {
  var bo = Ledger.new(1)
  lowered = job(0, 1).changed(:set_priority(0))
  raised = lowered.changed(:set_priority(9))
  for version in [lowered, raised, lowered] { _ = bo.hear_failed_over(version) }
  expect bo.records[0] == Record { job: raised, moves: 0, place: :remembered }
  expect bo.all_unconfirmed() == [] and bo.start() is none and bo.hand_over(0, 0) is none
}

test "a change is applied where the job is, or follows it from where it has been" {
  var ann = ledger_with(0, [job(0, 1)]), bo = Ledger.new(1), cy = ledger_with(2, [job(1, 5)])
  _ = bo.receive(ann.give(0, 1))
  lowered = job(0, 1).changed(:set_priority(0))
  _ = bo.hear_failed_over(lowered)
  expect bo.records[0] == Record { job: lowered, moves: 1, place: :waiting }

  bo.confirm(cy.receipt_for(bo.give(0, 2)))
  _ = bo.hear_failed_over(lowered.changed(:set_priority(9)))
  _ = cy.receive(bo.owed(0))
  expect cy.run_all() == [0, 1]
}

test "a remembered cancel stops its job, if that comes to the same worker" {
  var ann = ledger_with(0, [job(0, 1)]), bo = Ledger.new(1)
  slow = ann.give(0, 1)
  _ = bo.hear_failed_over(job(0, 1).changed(:cancel))
  _ = bo.receive(slow)
  expect bo.records[0].place is :dropped and bo.unconfirmed(0) is none
}

test "a remembered change doesn't replace a newer one that comes with its job" {
  lowered = job(0, 1).changed(:set_priority(0))
  raised = lowered.changed(:set_priority(9))
  var ann = ledger_with(0, [raised]), bo = Ledger.new(1)
  _ = bo.hear_failed_over(lowered)
  _ = bo.receive(ann.give(0, 1))
  expect bo.records[0] == Record { job: raised, moves: 1, place: :waiting }
}
