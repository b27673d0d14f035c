// What `compare` reports, through the real main.
import server/scenarios { run_command }
import ../main { printed, reliable, with_tool }

// The three ways.

test "compare shows what a pile of jobs at one worker costs in each band" with scenarios {
  input = """
    workers 2
    0 submit a to 1 priority 9 work 10
    0 submit b to 1 priority 8 work 10
    0 submit c to 1 priority 2 work 10
    0 submit d to 1 priority 1 work 10
    """
  with_tool(() => {
    scenarios.write_file("pile.txt", input)
    expect run_command("compare pile.txt {reliable} --bands 5") == printed("""
      priority  queues    jobs   mean  p95  worst  worst job
      >=5       shared       2   0.00    0      0  a
      >=5       exchange     2   1.50    3      3  b
      >=5       apart        2   5.00   10     10  b
      <5        shared       2  10.00   10     10  c
      <5        exchange     2  11.50   13     13  d
      <5        apart        2  25.00   30     30  d
      all       shared       4   5.00   10     10  c
      all       exchange     4   6.50   13     13  d
      all       apart        4  15.00   30     30  d

      queues    finished  by tick  more urgent  idle  messages
      shared           4       20         0.00     0         0
      exchange         4       23         0.00     3         9
      apart            4       40         0.00    30         0
      """)
  })
}

test "compare follows crashes and isolation" with scenarios {
  input = """
    workers 3
    0 isolate 1 for 8
    0 submit a to 1 priority 5 work 10
    0 submit b to 2 priority 5 work 10
    0 submit c to 3 priority 5 work 10
    1 isolate 3 for 20
    2 cancel a
    4 crash 2 for 2
    7 submit d to 3 priority 7 work 3
    """
  with_tool(() => {
    expect run_command("compare -", input: input) == printed("""
      priority  queues    jobs  mean  p95  worst  worst job
      all       shared       4  1.75    6      6  c
      all       exchange     4  1.25    3      3  d
      all       apart        4  1.25    3      3  d

      queues    finished  by tick  more urgent  idle  messages
      shared           3       16         0.00     0         0
      exchange         4       16         0.00     0         1
      apart            4       16         0.00     0         0
      """)
  })
}

test "a handout makes the shared queue a bottleneck" with scenarios {
  input = """
    workers 2
    0 submit a to 1 priority 4 work 3
    0 submit b to 2 priority 3 work 3
    0 submit c to 1 priority 2 work 3
    0 submit d to 2 priority 1 work 3
    6 change d priority 8
    """
  with_tool(() => {
    expect run_command("compare - {reliable} --handout 5", input: input) == printed("""
      priority  queues    jobs  mean  p95  worst  worst job
      all       shared       4  7.50   15     15  c
      all       exchange     4  1.50    3      3  c
      all       apart        4  1.50    3      3  c

      queues    finished  by tick  more urgent  idle  messages
      shared           4       18         0.00    21         0
      exchange         4        6         0.00     0         2
      apart            4        6         0.00     0         0
      """)
  })
}

test "compare's exchange and apart are run's, with the same options and defaults" with scenarios {
  options = each(
    "",
    "--failover",
    "--depth 2 --period 3 --loss 4 --repeat 6 --min-delay 7 --max-delay 9 --seed 11",
  )
  with_tool(() => {
    scenarios.write_file("made", run_command("generate --jobs 100 --span 100").stdout)
    rows = run_command("compare made {options}").stdout
      .lines()
      .map(line => line.words().map(word => copy word))
    for (way, flag) in [("exchange", ""), ("apart", "--no-exchange")] {
      [_, finished, tick, mean, _, messages] =
        rows.first_where(row => row.first() == way) else panic("each way has a row")
      summary = run_command("run made --summary {flag} {options}").stdout
      expect summary.contains(" {finished} finished by tick {tick},")
      expect summary.contains(" mean {mean},") and summary.contains(" {messages} sent,")
    }
  })
}

// What counts as a wait, and in which band.

test "compare counts the wait for a worker that's down, and shows an empty band" with scenarios {
  input = """
    workers 2
    0 submit report to 1 priority 3 work 20
    5 crash 1 for 100
    6 submit alarm to 1 priority 99 work 4
    """
  with_tool(() => {
    expect run_command("compare - {reliable} --bands 10,50", input: input) == printed("""
      priority  queues    jobs    mean  p95  worst  worst job
      >=50      shared       1   19.00   19     19  alarm
      >=50      exchange     1   99.00   99     99  alarm
      >=50      apart        1   99.00   99     99  alarm
      10..49    shared       0       -    -      -  -
      10..49    exchange     0       -    -      -  -
      10..49    apart        0       -    -      -  -
      <10       shared       1    0.00    0      0  report
      <10       exchange     1  103.00  103    103  report
      <10       apart        1  104.00  104    104  report
      all       shared       2    9.50   19     19  alarm
      all       exchange     2  101.00  103    103  report
      all       apart        2  101.50  104    104  report

      queues    finished  by tick  more urgent  idle  messages
      shared           2       29         0.00     0         0
      exchange         2      128         0.00   103         4
      apart            2      129         0.00   104         0
      """)
  })
}

test "compare divides a raised job's wait, and ends a canceled job's" with scenarios {
  input = """
    workers 1
    0 submit first to 1 priority 5 work 30
    0 submit raised to 1 priority 1 work 5
    0 submit dropped to 1 priority 2 work 5
    3 submit never to 1 priority 9 work 5
    3 cancel never
    12 cancel dropped
    28 change raised priority 9
    40 change first priority 9
    """
  with_tool(() => {
    expect run_command("compare - --bands 9", input: input) == printed("""
      priority  queues    jobs   mean  p95  worst  worst job
      >=9       shared       1   2.00    2      2  raised
      >=9       exchange     1   2.00    2      2  raised
      >=9       apart        1   2.00    2      2  raised
      <9        shared       3  13.33   28     28  raised
      <9        exchange     3  13.33   28     28  raised
      <9        apart        3  13.33   28     28  raised
      all       shared       3  14.00   30     30  raised
      all       exchange     3  14.00   30     30  raised
      all       apart        3  14.00   30     30  raised

      queues    finished  by tick  more urgent  idle  messages
      shared           2       35         0.00     0         0
      exchange         2       35         0.00     0         0
      apart            2       35         0.00     0         0
      """)
  })
}

test "an exchange can strand an urgent job, and only compare shows the wait" with scenarios {
  input = """
    workers 2
    0 submit report to 1 priority 3 work 10
    1 submit alarm to 1 priority 99 work 4
    3 crash 2 for 1000
    """
  option = each("", "--failover")
  with_tool(() => {
    expect run_command("run - {option} {reliable}", input: input) == printed("""
      order  job     priority  worker  moves  start   end  more urgent  note
          1  report         3       1      0      0    10            0
          2  alarm         99       2      1   1004  1008            0

      jobs         2 finished by tick 1008, 0 canceled, 0 canceled too late
      starts       2 in all, 2 in order, 0 interrupted
      more urgent  0 in all, mean 0.00, worst 0
      messages     504 sent, 0 repeated, 500 lost
      """)
    expect run_command("compare - {option} {reliable}", input: input) == printed("""
      priority  queues    jobs    mean   p95  worst  worst job
      all       shared       2    3.50     7      7  alarm
      all       exchange     2  501.50  1003   1003  alarm
      all       apart        2    4.50     9      9  alarm

      queues    finished  by tick  more urgent  idle  messages
      shared           2       14         0.00     0         0
      exchange         2     1008         0.00   997       504
      apart            2       14         0.00     2         0
      """)
  })
}

// The figures of a row.

test "p95 leaves out the worst of 21 jobs, and priorities may be negative" with scenarios {
  var input = "workers 1\n"
  for job in 1..=21 { input.add("0 submit j{job} to 1 priority -{job} work 2\n") }
  with_tool(() => {
    expect run_command("compare - --bands 0", input: input) == printed("""
      priority  queues    jobs   mean  p95  worst  worst job
      >=0       shared       0      -    -      -  -
      >=0       exchange     0      -    -      -  -
      >=0       apart        0      -    -      -  -
      <0        shared      21  20.00   38     40  j21
      <0        exchange    21  20.00   38     40  j21
      <0        apart       21  20.00   38     40  j21
      all       shared      21  20.00   38     40  j21
      all       exchange    21  20.00   38     40  j21
      all       apart       21  20.00   38     40  j21

      queues    finished  by tick  more urgent  idle  messages
      shared          21       42         0.00     0         0
      exchange        21       42         0.00     0         0
      apart           21       42         0.00     0         0
      """)
  })
}

test "a mean that's an exact half may round up or down" with scenarios {
  // In each band just one job waits, so the means are 1/8 and 41/40.
  var input = "workers 1\n0 submit h1 to 1 priority 9 work 1\n0 submit h2 to 1 priority 9 work 1\n"
  for job in 3..=8 { input.add("{job} submit h{job} to 1 priority 9 work 1\n") }
  input.add("10 submit l1 to 1 priority 1 work 41\n10 submit l2 to 1 priority 1 work 1\n")
  for job in 3..=40 {
    input.add("{50 + job} submit l{job} to 1 priority 1 work 1\n")
  }

  with_tool(() => {
    expect run_command("compare - --bands 5", input: input) == printed("""
      priority  queues    jobs  mean  p95  worst  worst job
      >=5       shared       8  0.13    1      1  h2
      >=5       exchange     8  0.13    1      1  h2
      >=5       apart        8  0.13    1      1  h2
      <5        shared      40  1.02    0     41  l2
      <5        exchange    40  1.02    0     41  l2
      <5        apart       40  1.02    0     41  l2
      all       shared      48  0.88    0     41  l2
      all       exchange    48  0.88    0     41  l2
      all       apart       48  0.88    0     41  l2

      queues    finished  by tick  more urgent  idle  messages
      shared          48       91         0.00     0         0
      exchange        48       91         0.00     0         0
      apart           48       91         0.00     0         0
      """)
  })
}

test "compare shows dashes when there are no jobs" with scenarios {
  input = """
    workers 4
    0 crash 2 for 5
    """
  with_tool(() => {
    expect run_command("compare -", input: input) == printed("""
      priority  queues    jobs  mean  p95  worst  worst job
      all       shared       0     -    -      -  -
      all       exchange     0     -    -      -  -
      all       apart        0     -    -      -  -

      queues    finished  by tick  more urgent  idle  messages
      shared           0        -            -     0         0
      exchange         0        -            -     0         0
      apart            0        -            -     0         0
      """)
  })
}
