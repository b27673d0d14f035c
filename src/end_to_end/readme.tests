// README.md's examples, through the real main.
import server/scenarios { run_command }
import ../main { printed, with_tool }

test "the README's example, with and without exchanges" with scenarios {
  with_tool(() => {
    expect run_command("run next-door.txt") == printed("""
      order  job       priority  worker  moves  start  end  more urgent  note
          1  outage           9       1      0      0   10            0
          2  sitemap          2       2      0      0   10            4
          3  payroll          8       1      0     10   20            0
          4  backup           9       2      1     10   20            0
          -  refunds          7       2      1     20   24            0  interrupted by a crash
          5  invoices         6       1      0     20   30            0
          6  refunds          7       2      1     29   39            0
          7  cleanup          1       1      1     30   40            0
          -  reindex                                                     canceled

      jobs         7 finished by tick 40, 1 canceled, 0 canceled too late
      starts       8 in all, 7 in order, 1 interrupted
      more urgent  4 in all, mean 0.50, worst 4
      messages     33 sent, 1 repeated, 3 lost
      """)
    expect run_command("run next-door.txt --no-exchange --summary") == printed("""
      jobs         8 finished by tick 50, 0 canceled, 1 canceled too late
      starts       9 in all, 5 in order, 1 interrupted
      more urgent  11 in all, mean 1.22, worst 4
      messages     0 sent, 0 repeated, 0 lost
      """)
  })
}

test "the README's comparison" with scenarios {
  with_tool(() => {
    expect run_command("compare next-door.txt --bands 7") == printed("""
      priority  queues    jobs   mean  p95  worst  worst job
      >=7       shared       4   3.75   10     10  refunds
      >=7       exchange     4  10.00   25     25  refunds
      >=7       apart        4  13.75   30     30  refunds
      <7        shared       5  18.40   30     30  cleanup
      <7        exchange     5  13.40   30     30  cleanup
      <7        apart        5  16.00   40     40  invoices
      all       shared       8  13.38   30     30  cleanup
      all       exchange     8  13.38   30     30  cleanup
      all       apart        8  16.88   40     40  invoices

      queues    finished  by tick  more urgent  idle  messages
      shared           7       40         0.00     0         0
      exchange         7       40         0.50     0        33
      apart            8       50         1.22     1         0
      """)
  })
}

test "the README's outage, with --failover" with scenarios {
  with_tool(() => {
    expect run_command("run outage.txt --failover") == printed("""
      order  job     priority  worker  moves  start  end  more urgent  note
          -  report         3       1      0      0    5            0  interrupted by a crash
          1  alarm         99       2      0      6   10            0
          2  report         3       1      0    105  125            0

      jobs         2 finished by tick 125, 0 canceled, 0 canceled too late
      starts       3 in all, 3 in order, 1 interrupted
      more urgent  0 in all, mean 0.00, worst 0
      messages     0 sent, 0 repeated, 0 lost
      """)
  })
}

test "the README's stranded job" with scenarios {
  with_tool(() => {
    expect run_command("compare stranded.txt --loss 0 --repeat 0 --max-delay 1") == printed("""
      priority  queues    jobs    mean   p95  worst  worst job
      all       shared       2    3.50     7      7  alarm
      all       exchange     2  501.50  1003   1003  alarm
      all       apart        2    4.50     9      9  alarm

      queues    finished  by tick  more urgent  idle  messages
      shared           2       14         0.00     0         0
      exchange         2     1008         0.00   997       504
      apart            2       14         0.00     2         0
      """)
  })
}
