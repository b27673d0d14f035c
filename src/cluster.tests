// The proofs would hold of a cluster that could never get anywhere, so this shows that one can.
test "a job moves, and a late change follows it through a restart and repeated messages" {
  policy = Policy { worker_count: 2, depth: 4, period: 100, retry_after: 1 }
  var cluster = Cluster.new(policy, [1, 2], Job { id: 0, work: 1, priority: 1 }, 0)
  cluster.submit(0, 0)
  for now in 0..6 {
    if now == 3 {
      cluster.change(:set_priority(9))
      cluster.submit(1, now)
      cluster.restart(0, now)
    }

    for id in 0..2 {
      cluster.run_timers(id, now)
      cluster.send(id)
    }

    for index in 0..cluster.network.size { cluster.deliver(index, now) }
    cluster.start(1)
  }

  cluster.finish(1)
  changed = Job { id: 0, work: 1, priority: 9, version: 1 }
  expect cluster.route == [0, 1]
  expect cluster.workers.map(worker => worker.ledger.records[0]) == [
    Record { job: changed, moves: 0, place: :sent(1) },
    Record { job: changed, moves: 1, place: :finished },
  ]
}
