// Has every worker send what's due, and then delivers every message that has ever been sent.
fn Cluster.send_and_deliver(edit self, now: Tick) {
  for id in 0..@workers.size {
    @run_timers(id, now)
    @send(id)
  }

  for index in 0..@network.size { @deliver(index, now) }
}

// The proofs would hold of a cluster that could never get anywhere, so this shows that one can.
test "a job moves, and a late change follows it through a restart and repeated messages" {
  policy = Policy { worker_count: 2, depth: 4, period: 100, retry_after: 1 }
  var cluster = Cluster.new(policy, [1, 2], Job { id: 0, work: 1, priority: 1 }, 0)
  cluster.hear_own(0, 0)
  for now in 0..6 {
    if now == 3 {
      cluster.change(:set_priority(9))
      cluster.hear_own(1, now)
      cluster.restart(0, now)
    }

    cluster.send_and_deliver(now)
    cluster.start(1)
  }

  cluster.finish(1)
  changed = Job { id: 0, work: 1, priority: 9, version: 1 }
  expect cluster.trail == [0, 1]
  expect cluster.workers.map(worker => worker.ledger.records[0]) == [
    Record { job: changed, moves: 0, place: :sent(1) },
    Record { job: changed, moves: 1, place: :finished },
  ]
}

test "a change that a third worker hears stays there, and reaches the job from its own worker" {
  // Only the first two exchange jobs, so the third never has this one.
  policy = Policy { worker_count: 2, depth: 4, period: 100, retry_after: 1 }
  var cluster = Cluster.new(policy, [1, 2, 3], Job { id: 0, work: 1, priority: 1 }, 0)
  cluster.hear_own(0, 0)
  for now in 0..8 {
    if now == 4 {
      cluster.change(:cancel)
      cluster.hear_failed_over(2, 1, now)
      cluster.hear_own(1, now)
    }

    cluster.send_and_deliver(now)
    cluster.start(1)
  }

  canceled = Job { id: 0, work: 1, priority: 1, is_canceled: true, version: 1 }
  expect cluster.workers.map(worker => worker.ledger.records[0]) == [
    Record { job: canceled, moves: 0, place: :sent(1) },
    Record { job: canceled, moves: 1, place: :running },
    Record { job: canceled, moves: 0, place: :remembered },
  ]
}
