const pair = Policy { worker_count: 2, depth: 4, period: 10, retry_after: 6 }

// In these tests, the lower a job's id, the more urgent it is.
fn job(id: JobId) -> Job { Job { id, work: 1, priority: i32(-id) } }

fn worker_with(id: WorkerId, jobs: [JobId], policy: Policy = pair) -> Worker {
  var worker = Worker.new(id, policy, random.new(1))
  for each_id in jobs { worker.hear_own(job(each_id), 0) }
  _ = worker.start()
  worker
}

fn Worker.waiting(self) -> List<JobId> { @ledger.leading(99).map(urgency => urgency.job) }

fn Worker.receive_all(edit self, envelopes: [Envelope]) {
  for envelope in envelopes { @receive(envelope, 0) }
}

// Passes messages to and fro until neither has any more.
fn talk(edit ann: Worker, edit bo: Worker) {
  while not (ann.mail.outbox.is_empty() and bo.mail.outbox.is_empty()) {
    bo.receive_all(ann.take_outbox())
    ann.receive_all(bo.take_outbox())
  }
}

// Returns a worker that has just given job 1 away, and the handoff that it sent.
fn giver() -> (Worker, List<Envelope>) {
  var ann = worker_with(0, [0, 1])
  ann.receive(Envelope { from: 1, to: 0, message: :request([1]) }, 0)
  sent = ann.take_outbox()
  (ann, sent)
}

test "an exchange moves jobs both ways, and leaves the leading ones alternating" {
  var ann = worker_with(0, [0, 2, 3, 7]), bo = worker_with(1, [1, 4, 5, 6])
  ann.run_timers(0)
  talk(edit ann, edit bo)
  expect ann.waiting() == [2, 4, 7] and bo.waiting() == [3, 5, 6]
}

test "an idle worker is given the only waiting job" {
  var ann = worker_with(0, [0, 1]), bo = worker_with(1, [])
  ann.run_timers(0)
  talk(edit ann, edit bo)
  expect ann.waiting() == [] and bo.waiting() == [1]
}

test "a repeated summary is dealt against once" {
  var ann = worker_with(0, [0, 9]), bo = worker_with(1, [1, 2, 3, 4, 5])
  ann.run_timers(0)
  summary = ann.take_outbox()
  bo.receive_all(summary + summary)
  expect bo.waiting() == [2, 4]
}

test "a job that failed over after a summary was made takes its turn in the deal, but stays" {
  (failed_over_at, left) = each((4, [2, 4]), (5, [2, 4]), (6, [2, 3, 4]))
  var ann = worker_with(0, [0, 9]), bo = worker_with(1, [1, 2, 4, 5])
  ann.run_timers(5)
  bo.hear_own(Job { ..job(3), failed_over_at: u32(failed_over_at) }, 6)
  for envelope in ann.take_outbox() { bo.receive(envelope, 7) }
  expect bo.waiting() == left
}

test "a summary goes out once in each period, while a job waits and there's a peer" {
  var ann = worker_with(0, [0, 1])
  for now in 0..=20 { ann.run_timers(now) }
  expect ann.take_outbox().map(envelope => envelope.to) == [1, 1, 1] and ann.next_timer() == 30
  expect worker_with(0, [0]).next_timer() is none
  expect worker_with(0, [0, 1], Policy { ..pair, worker_count: 1 }).next_timer() is none
  expect worker_with(0, [0, 1], Policy { ..pair, period: none }).next_timer() is none
}

test "summaries go to each of the other workers about equally often" {
  id = each(0..5)
  var ann = worker_with(id, [0, 1], Policy { ..pair, worker_count: 5, period: 1 })
  for now in 0..1000 { ann.run_timers(now) }
  sent = ann.take_outbox()
  for peer in 0..5 {
    count = sent.count(envelope => envelope.to == peer)
    expect if peer == id { count == 0 } else { 200 < count < 300 }
  }
}

test "a handoff is sent again until its receipt comes" {
  (given, handoff) = giver()
  var ann = given, bo = worker_with(1, [])
  ann.run_timers(5)
  expect ann.take_outbox() == [] and ann.next_timer() == 6
  ann.run_timers(6)
  expect ann.mail.outbox == handoff

  talk(edit ann, edit bo)
  ann.run_timers(12)
  expect ann.take_outbox() == [] and ann.next_timer() is none and bo.waiting() == [1]
}

test "a restarted worker sends its handoff again, and queues only the job that it was running" {
  (ann, handoff) = giver()
  var restarted = ann
  restarted.restart(3)
  expect restarted.take_outbox() == handoff and restarted.waiting() == [0]

  _ = restarted.start()
  expect restarted.next_timer() == 9
  restarted.run_timers(9)
  expect restarted.take_outbox() == handoff
}

test "a change is sent on after a job that has left" {
  var ann = worker_with(0, [0, 2, 3]), bo = worker_with(1, [1])
  ann.run_timers(0)
  talk(edit ann, edit bo)
  expect bo.waiting() == [3]

  ann.hear_own(job(3).changed(:cancel), 0)
  talk(edit ann, edit bo)
  expect bo.waiting() == []
}

test "a change to a job that a worker has never had isn't sent, and outlasts a restart" {
  var bo = worker_with(1, [])
  bo.hear_failed_over(job(1).changed(:cancel), 0)
  expect bo.take_outbox() == [] and bo.next_timer() is none
  bo.restart(0)
  expect bo.take_outbox() == [] and bo.next_timer() is none

  bo.receive_all(giver().1)
  expect bo.ledger.records[1].place is :dropped
}
