// What --failover does, through the real main.
import server/scenarios { run_command }
import ../main { printed, reliable, with_tool }

// Where a submission goes.

test "with --failover, an urgent job doesn't wait out its worker's outage" with scenarios {
  input = """
    workers 2
    0 submit report to 1 priority 3 work 20
    5 crash 1 for 100
    6 submit alarm to 1 priority 99 work 4
    """
  with_tool(() => {
    expect run_command("run - --failover {reliable}", input: input) == printed("""
      order  job     priority  worker  moves  start  end  more urgent  note
          -  report         3       1      0      0    5            0  interrupted by a crash
          1  alarm         99       2      0      6   10            0
          2  report         3       1      0    105  125            0

      jobs         2 finished by tick 125, 0 canceled, 0 canceled too late
      starts       3 in all, 3 in order, 1 interrupted
      more urgent  0 in all, mean 0.00, worst 0
      messages     0 sent, 0 repeated, 0 lost
      """)
    expect run_command("compare - --failover --bands 50 {reliable}", input: input) == printed("""
      priority  queues    jobs    mean  p95  worst  worst job
      >=50      shared       1   19.00   19     19  alarm
      >=50      exchange     1    0.00    0      0  alarm
      >=50      apart        1    0.00    0      0  alarm
      <50       shared       1    0.00    0      0  report
      <50       exchange     1  100.00  100    100  report
      <50       apart        1  100.00  100    100  report
      all       shared       2    9.50   19     19  alarm
      all       exchange     2   50.00  100    100  report
      all       apart        2   50.00  100    100  report

      queues    finished  by tick  more urgent  idle  messages
      shared           2       29         0.00     0         0
      exchange         2      125         0.00    96         0
      apart            2      125         0.00    96         0
      """)
  })
}

test "failover goes round from the last worker, and doesn't skip an isolated one" with scenarios {
  input = """
    workers 4
    0 crash 3 for 50
    0 crash 4 for 50
    0 isolate 1 for 50
    1 submit wraps to 3 priority 5 work 10
    2 submit stays to 1 priority 7 work 10
    3 crash 2 for 5
    4 submit behind to 2 priority 6 work 10
    """
  with_tool(() => {
    expect run_command("run - --failover --no-exchange", input: input) == printed("""
      order  job     priority  worker  moves  start  end  more urgent  note
          1  wraps          5       1      0      1   11            0
          2  stays          7       1      0     11   21            0
          3  behind         6       1      0     21   31            0

      jobs         3 finished by tick 31, 0 canceled, 0 canceled too late
      starts       3 in all, 3 in order, 0 interrupted
      more urgent  0 in all, mean 0.00, worst 0
      messages     0 sent, 0 repeated, 0 lost
      """)
  })
}

test "whether a worker is down is judged as each line happens" with scenarios {
  input = """
    workers 3
    5 submit before to 1 priority 1 work 3
    5 crash 1 for 10
    5 submit after to 1 priority 2 work 3
    14 submit late to 1 priority 3 work 3
    15 submit back to 1 priority 4 work 3
    """
  with_tool(() => {
    expect run_command("run - --failover --no-exchange", input: input) == printed("""
      order  job     priority  worker  moves  start  end  more urgent  note
          1  after          2       2      0      5    8            0
          2  late           3       2      0     14   17            0
          3  back           4       1      0     15   18            0
          4  before         1       1      0     18   21            0

      jobs         4 finished by tick 21, 0 canceled, 0 canceled too late
      starts       4 in all, 4 in order, 0 interrupted
      more urgent  0 in all, mean 0.00, worst 0
      messages     0 sent, 0 repeated, 0 lost
      """)
  })
}

test "if every worker is down, a job waits for its own" with scenarios {
  input = """
    workers 2
    0 crash 1 for 30
    0 crash 2 for 10
    5 submit held to 1 priority 9 work 5
    10 submit fresh to 1 priority 1 work 5
    """
  with_tool(() => {
    expect run_command("run - --failover --no-exchange", input: input) == printed("""
      order  job    priority  worker  moves  start  end  more urgent  note
          1  fresh         1       2      0     10   15            1
          2  held          9       1      0     30   35            0

      jobs         2 finished by tick 35, 0 canceled, 0 canceled too late
      starts       2 in all, 1 in order, 0 interrupted
      more urgent  1 in all, mean 0.50, worst 1
      messages     0 sent, 0 repeated, 0 lost
      """)
  })
}

// A job that failed over stays away from the worker that's down.

test "a job that failed over isn't dealt back to the worker that's down" with scenarios {
  input = """
    workers 2
    0 submit report to 1 priority 3 work 20
    0 submit tidy to 1 priority 1 work 5
    1 crash 1 for 1000
    1 submit alarm to 1 priority 99 work 4
    1 submit page to 1 priority 98 work 4
    """
  with_tool(() => {
    expect run_command("run - --failover {reliable}", input: input) == printed("""
      order  job     priority  worker  moves  start   end  more urgent  note
          -  report         3       1      0      0     1            0  interrupted by a crash
          1  alarm         99       2      0      1     5            0
          2  page          98       2      0      5     9            0
          3  tidy           1       2      1   1004  1009            0
          4  report         3       1      0   1001  1021            0

      jobs         4 finished by tick 1021, 0 canceled, 0 canceled too late
      starts       5 in all, 5 in order, 1 interrupted
      more urgent  0 in all, mean 0.00, worst 0
      messages     7 sent, 0 repeated, 2 lost
      """)
  })
}

test "a job that failed over isn't dealt back by a third worker either" with scenarios {
  input = """
    workers 3
    0 submit report to 1 priority 3 work 20
    0 submit tidy to 1 priority 1 work 5
    0 submit long to 3 priority 100 work 30
    0 submit next to 3 priority 2 work 5
    10 crash 1 for 1000
    10 submit alarm to 1 priority 99 work 4
    10 submit page to 1 priority 98 work 4
    10 submit call to 1 priority 97 work 4
    10 submit mail to 1 priority 96 work 4
    10 submit note to 1 priority 95 work 4
    """
  slow = "--loss 0 --repeat 0 --max-delay 9 --period 3 --seed 646"
  with_tool(() => {
    expect run_command("run - --failover {slow}", input: input) == printed("""
      order  job     priority  worker  moves  start   end  more urgent  note
          -  report         3       1      0      0    10            0  interrupted by a crash
          1  alarm         99       2      0     10    14            0
          2  page          98       2      0     14    18            0
          3  mail          96       2      0     18    22            1
          4  next           2       2      1     22    27            3
          5  long         100       3      0      0    30            0
          6  note          95       2      2     27    31            1
          7  call          97       3      1     30    34            0
          8  tidy           1       3      1   1023  1028            0
          9  report         3       1      0   1010  1030            0

      jobs         9 finished by tick 1030, 0 canceled, 0 canceled too late
      starts       10 in all, 7 in order, 1 interrupted
      more urgent  5 in all, mean 0.50, worst 3
      messages     41 sent, 0 repeated, 6 lost
      """)
  })
}

// A change or a cancel is held for the job's own worker.

test "with --failover, a cancel in a worker's outage stops its job, with no message"
    with scenarios {
  input = """
    workers 2
    0 submit wipe to 1 priority 1 work 10
    0 crash 1 for 100
    1 cancel wipe
    """
  with_tool(() => {
    expect run_command("run - --failover", input: input) == printed("""
      order  job   priority  worker  moves  start  end  more urgent  note
          -  wipe                                                    canceled

      jobs         0 finished, 1 canceled, 0 canceled too late
      starts       0 in all, 0 in order, 0 interrupted
      more urgent  nothing started
      messages     0 sent, 0 repeated, 0 lost
      """)
  })
}

test "with --failover, a restarted worker goes by the changes made in its outage" with scenarios {
  input = """
    workers 2
    0 submit a to 1 priority 5 work 10
    0 submit b to 1 priority 4 work 10
    0 submit c to 1 priority 1 work 10
    0 isolate 2 for 1000
    0 crash 1 for 2
    1 cancel b
    1 change c priority 99
    """
  with_tool(() => {
    expect run_command("run - --failover {reliable}", input: input) == printed("""
      order  job  priority  worker  moves  start  end  more urgent  note
          1  c          99       1      0      2   12            0
          2  a           5       1      0     12   22            0
          -  b                                                      canceled

      jobs         2 finished by tick 22, 1 canceled, 0 canceled too late
      starts       2 in all, 2 in order, 0 interrupted
      more urgent  0 in all, mean 0.00, worst 0
      messages     2 sent, 0 repeated, 2 lost
      """)
  })
}

// It also goes to the worker that has the job, or else to the next.

test "a change and a cancel reach their jobs next door only with --failover" with scenarios {
  input = """
    workers 2
    0 submit long to 2 priority 9 work 20
    0 submit a to 1 priority 8 work 10
    0 submit b to 1 priority 7 work 10
    0 submit c to 1 priority 6 work 10
    0 submit d to 1 priority 5 work 10
    0 submit e to 1 priority 4 work 10
    0 submit f to 1 priority 3 work 10
    0 submit g to 1 priority 2 work 10
    8 crash 1 for 40
    9 change g priority 9
    10 cancel c
    """
  with_tool(() => {
    expect run_command("run - --failover {reliable}", input: input) == printed("""
      order  job   priority  worker  moves  start  end  more urgent  note
          -  a            8       1      0      0    8            0  interrupted by a crash
          1  long         9       2      0      0   20            0
          2  g            9       2      1     20   30            0
          3  e            4       2      1     30   40            3
          4  a            8       1      0     48   58            0
          5  b            7       2      1     51   61            0
          6  d            5       1      0     58   68            0
          7  f            3       2      1     61   71            0
          -  c                                                       canceled

      jobs         7 finished by tick 71, 1 canceled, 0 canceled too late
      starts       8 in all, 7 in order, 1 interrupted
      more urgent  3 in all, mean 0.38, worst 3
      messages     28 sent, 0 repeated, 5 lost
      """)
    expect run_command("run - {reliable}", input: input) == printed("""
      order  job   priority  worker  moves  start  end  more urgent  note
          -  a            8       1      0      0    8            0  interrupted by a crash
          1  long         9       2      0      0   20            0
          2  c            6       2      1     20   30            3  started before its cancel arrived
          3  e            4       2      1     30   40            4
          4  g            9       2      1     40   50            0  started as priority 2
          5  a            8       1      0     48   58            0
          6  d            5       2      1     51   61            1
          7  b            7       1      0     58   68            0
          8  f            3       2      1     61   71            0

      jobs         8 finished by tick 71, 0 canceled, 1 canceled too late
      starts       9 in all, 6 in order, 1 interrupted
      more urgent  8 in all, mean 0.89, worst 4
      messages     30 sent, 0 repeated, 7 lost
      """)
  })
}

test "with --failover, a cancel goes to the worker that has its job" with scenarios {
  input = """
    workers 3
    0 submit l1 to 1 priority 9 work 50
    0 submit l2 to 2 priority 9 work 200
    0 submit l3 to 3 priority 9 work 20
    0 submit x to 1 priority 8 work 5
    0 submit y to 1 priority 7 work 5
    4 crash 1 for 100
    5 cancel y
    """
  with_tool(() => {
    expect run_command("run - --failover {reliable}", input: input) == printed("""
      order  job  priority  worker  moves  start  end  more urgent  note
          -  l1          9       1      0      0    4            0  interrupted by a crash
          1  l3          9       3      0      0   20            0
          2  x           8       3      1    107  112            0
          3  l1          9       1      0    104  154            0
          4  l2          9       2      0      0  200            0
          -  y                                                      canceled

      jobs         4 finished by tick 200, 1 canceled, 0 canceled too late
      starts       5 in all, 5 in order, 1 interrupted
      more urgent  0 in all, mean 0.00, worst 0
      messages     13 sent, 0 repeated, 1 lost
      """)
  })
}

test "with --failover, the next worker remembers a cancel until its job arrives" with scenarios {
  input = """
    workers 2
    0 submit report to 1 priority 3 work 20
    0 submit wipe to 1 priority 1 work 10
    9 crash 1 for 50
    10 cancel wipe
    """
  slow = "--loss 0 --repeat 0 --min-delay 4 --max-delay 4"
  with_tool(() => {
    expect run_command("run - --failover {slow}", input: input) == printed("""
      order  job     priority  worker  moves  start  end  more urgent  note
          -  report         3       1      0      0    9            0  interrupted by a crash
          1  report         3       1      0     59   79            0
          -  wipe                                                      canceled

      jobs         1 finished by tick 79, 1 canceled, 0 canceled too late
      starts       2 in all, 2 in order, 1 interrupted
      more urgent  0 in all, mean 0.00, worst 0
      messages     10 sent, 0 repeated, 2 lost
      """)
  })
}

test "a priority change after a cancel doesn't fail over" with scenarios {
  input = """
    workers 2
    0 submit a to 1 priority 9 work 50
    0 submit b to 1 priority 5 work 10
    8 crash 1 for 90
    8 crash 2 for 4
    9 cancel b
    12 change b priority 1
    """
  slow = "--loss 0 --repeat 0 --min-delay 2 --max-delay 2"
  with_tool(() => {
    expect run_command("run - --failover {slow}", input: input) == printed("""
      order  job  priority  worker  moves  start  end  more urgent  note
          -  a           9       1      0      0    8            0  interrupted by a crash
          -  b           5       2      1      6    8            0  interrupted by a crash
          1  b           5       2      1     12   22            1  started before its cancel arrived
          2  a           9       1      0     98  148            0

      jobs         2 finished by tick 148, 0 canceled, 1 canceled too late
      starts       4 in all, 3 in order, 2 interrupted
      more urgent  1 in all, mean 0.25, worst 1
      messages     8 sent, 0 repeated, 1 lost
      """)
  })
}

// What such a change costs in messages.

test "with --failover, a cancel in the longest outage costs no messages while it lasts"
    with scenarios {
  input = """
    workers 2
    0 submit long to 2 priority 9 work 20
    0 submit a to 1 priority 8 work 10
    0 submit b to 1 priority 7 work 10
    0 submit c to 1 priority 6 work 10
    8 crash 1 for 4294967295
    10 cancel c
    """
  with_tool(() => {
    expect run_command("compare - --failover", input: input) == printed("""
      priority  queues    jobs           mean         p95       worst  worst job
      all       shared       4          10.50          30          30  b
      all       exchange     4  2147483653.50  4294967309  4294967309  b
      all       apart        4  2147483654.50  4294967313  4294967313  b

      queues    finished     by tick  more urgent        idle  messages
      shared           3          40         0.00           0         0
      exchange         3  4294967319         0.00  4294967289        16
      apart            3  4294967323         0.00  4294967293         0
      """)
  })
}

test "a cancel follows the trail to its own worker while that's down, and is retried"
    with scenarios {
  input = """
    workers 2
    0 submit a to 1 priority 9 work 50
    0 submit x to 2 priority 9 work 50
    0 submit b to 1 priority 8 work 5
    0 submit c to 1 priority 7 work 5
    6 submit y to 2 priority 9 work 5
    12 cancel b
    20 crash 1 for 100
    21 cancel c
    """
  with_tool(() => {
    expect run_command("run - --failover {reliable}", input: input) == printed("""
      order  job  priority  worker  moves  start  end  more urgent  note
          -  a           9       1      0      0   20            0  interrupted by a crash
          1  x           9       2      0      0   50            0
          2  y           9       2      0     50   55            0
          3  a           9       1      0    120  170            0
          -  b                                                      canceled
          -  c                                                      canceled

      jobs         3 finished by tick 170, 2 canceled, 0 canceled too late
      starts       4 in all, 4 in order, 1 interrupted
      more urgent  0 in all, mean 0.00, worst 0
      messages     71 sent, 0 repeated, 55 lost
      """)
  })
}
