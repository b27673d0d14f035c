test "every kind of line is read, and events are put in the order of their ticks" {
  scenario = parse("""
    # A comment, and a blank line.

    workers 3
    7 cancel backup
    2 submit report to 3 priority -4 work 1
    0 submit backup to 1 priority 2 work 10  # This is the first job.
    2 change report priority 9
    8 crash 2 for 20
    8\tisolate  3 for 30
    """)
  expect scenario.worker_count == 3 and scenario.job_names == ["backup", "report"]
  expect scenario.events == [
    Event { at: 0, action: :submit(Job { id: 0, work: 10, priority: 2 }, 0) },
    Event { at: 2, action: :submit(Job { id: 1, work: 1, priority: -4 }, 2) },
    Event { at: 2, action: :change(1, :set_priority(9)) },
    Event { at: 7, action: :change(0, :cancel) },
    Event { at: 8, action: :crash(1, 20) },
    Event { at: 8, action: :isolate(2, 30) },
  ]
}

test "the events of one tick happen in the order that they're written" {
  scenario = parse("""
    workers 1
    1 isolate 1 for 1
    1 cancel a
    0 submit a to 1 priority 1 work 1
    1 change a priority 2
    1 crash 1 for 1
    """)
  actions: List<Action> = [
    :isolate(0, 1),
    :change(0, :cancel),
    :change(0, :set_priority(2)),
    :crash(0, 1),
  ]
  expect scenario.events[1..].map(event => event.action) == actions
}

test "a scenario has to say how many workers there are" {
  text = each("", "# nothing", "workers", "workers 0", "workers 65536", "0 crash 1 for 1")
  expect parse(text) fails InvalidLine { number: 1, problem: :no_workers }
}

fn problem_with(line: Str) -> Problem? {
  _ = parse("workers 2\n5 submit a to 1 priority 1 work 1\n\n{line}") catch invalid {
    expect invalid.number == 4
    return invalid.problem
  }

  none
}

test problem_with {
  "4294967295 submit b to 2 priority -2147483648 work 4294967295" => none
  "workers 2"                         => :bad_tick
  "-1 cancel a"                       => :bad_tick
  "4294967296 cancel a"               => :bad_tick
  "5"                                 => :unknown_action
  "5 pause a"                         => :unknown_action
  "5 submit b to 1 priority 1"        => :bad_submit
  "5 change a 3"                      => :bad_change
  "5 cancel a now"                    => :bad_cancel
  "5 crash 1"                         => :bad_crash
  "5 isolate 1"                       => :bad_isolate
  "5 crash 0 for 1"                   => :bad_worker
  "5 submit b to 3 priority 1 work 1" => :bad_worker
  "5 change a priority high"          => :bad_priority
  "5 change a priority 2147483648"    => :bad_priority
  "5 submit b to 1 priority 1 work 0" => :bad_length
  "5 isolate 1 for ever"              => :bad_length
  "5 submit a to 1 priority 1 work 1" => :repeated_job
  "5 cancel b"                        => :unknown
  "4 cancel a"                        => :unknown
}
