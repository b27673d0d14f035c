fn job(id: JobId, priority: Priority) -> Job { Job { id, work: 1, priority } }

fn observer_of(priorities: [Priority]) -> Observer {
  var observer = Observer.new()
  for id, priority in priorities { observer.note(job(id, priority)) }
  observer
}

test "only a strictly higher priority is more urgent" {
  observer = observer_of([5, 3, 5, i32.min_value(), i32.max_value()])
  expect observer.count_waiting_above(i32.max_value()) == 0
  expect observer.count_waiting_above(5) == 1 and observer.count_waiting_above(4) == 3
  expect observer.count_waiting_above(i32.min_value()) == 4
}

test "changes and cancels count at once" {
  var observer = observer_of([5, 1])
  observer.note(job(1, 1).changed(:set_priority(9)))
  expect observer.count_waiting_above(2) == 2
  observer.note(job(0, 5).changed(:cancel))
  expect observer.count_waiting_above(2) == 1
}

test "a job stops waiting when it starts, and waits again if it's interrupted" {
  var observer = observer_of([5])
  observer.start(0)
  observer.note(job(0, 5).changed(:set_priority(9)))
  expect observer.count_waiting_above(0) == 0
  observer.interrupt(0)
  expect observer.count_waiting_above(8) == 1
  observer.start(0)
  observer.finish(0)
  expect observer.count_waiting_above(0) == 0
}

test "the most urgent job is the first submitted of those that wait at the highest priority" {
  var observer = observer_of([3, 5, 5])
  expect observer.most_urgent() == job(1, 5)
  observer.start(1)
  observer.note(job(2, 5).changed(:cancel))
  expect observer.most_urgent() == job(0, 3)
  observer.start(0)
  expect observer.most_urgent() is none
}
