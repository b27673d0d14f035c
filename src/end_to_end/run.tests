// What `run` reports, through the real main.
import server/scenarios { run_command }
import ../main { printed, with_tool }

test "the report says when a change or a cancel came too late" with scenarios {
  input = """
    workers 2
    0 submit a to 1 priority 9 work 50
    0 submit b to 1 priority 5 work 10
    5 change b priority 1
    5 cancel b
    5 cancel a
    """
  with_tool(() => {
    expect run_command("run - --loss 0 --repeat 0 --min-delay 2 --max-delay 2", input: input)
      == printed("""
        order  job  priority  worker  moves  start  end  more urgent  note
            1  b           1       2      1      6   16            0  started as priority 5, started before its cancel arrived
            2  a           9       1      0      0   50            0  canceled while running

        jobs         2 finished by tick 50, 0 canceled, 2 canceled too late
        starts       2 in all, 2 in order, 0 interrupted
        more urgent  0 in all, mean 0.00, worst 0
        messages     8 sent, 0 repeated, 0 lost
        """)
  })
}

test "a scenario may have comments, blank lines and lines out of order" with scenarios {
  input = """
    # Lines may come in any order.
    workers 2
    5 cancel a  # It's running by now.
    5 change b priority 1
    5 cancel b

    0 submit a to 1 priority 9 work 50
    0 submit b to 1 priority 5 work 10
    30 crash 1 for 5
    """
  with_tool(() => {
    expect run_command("run - --loss 0 --repeat 0 --min-delay 2 --max-delay 2", input: input)
      == printed("""
        order  job  priority  worker  moves  start  end  more urgent  note
            1  b           1       2      1      6   16            0  started as priority 5, started before its cancel arrived
            -  a           9       1      0      0   30            0  canceled while running, interrupted by a crash
            -  a                                                      canceled

        jobs         1 finished by tick 16, 1 canceled, 1 canceled too late
        starts       2 in all, 2 in order, 1 interrupted
        more urgent  0 in all, mean 0.00, worst 0
        messages     8 sent, 0 repeated, 0 lost
        """)
  })
}

test "a scenario may have no jobs" with scenarios {
  with_tool(() => {
    expect run_command("run - --summary", input: "workers 1") == printed("""
      jobs         0 finished, 0 canceled, 0 canceled too late
      starts       0 in all, 0 in order, 0 interrupted
      more urgent  nothing started
      messages     0 sent, 0 repeated, 0 lost
      """)
  })
}
