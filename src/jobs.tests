const backup = Job { id: 0, work: 5, priority: 1 }

test "a higher priority goes first, and then the job that was submitted first" {
  expect Job { ..backup, id: 1, priority: 2 }.urgency() < backup.urgency()
  expect backup.urgency() < Job { ..backup, id: 1 }.urgency()
  expect backup.urgency() < Job { ..backup, priority: i32.min_value() }.urgency()
}

test "the newer version wins, whichever is heard first" (priority: Priority) {
  changed = backup.changed(:set_priority(priority))
  expect changed.priority == priority
  expect newest(backup, changed) == changed and newest(changed, backup) == changed
}

test "no change undoes a cancel" (change: Change) {
  canceled = backup.changed(:cancel)
  expect canceled.is_canceled and canceled.changed(change) == canceled
}

test "the soonest tick is the least, and is never only if they all are" {
  expect soonest([none, 7, 3, none, 5]) == 3 and soonest([0, none]) == 0
  expect soonest([none, none]) is none
}
