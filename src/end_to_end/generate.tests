// What `generate` prints, through the real main.
import server/scenarios { run_command }
import ../main { printed, with_tool }

test "generate prints a scenario that run plays, and its seed chooses which" with scenarios {
  with_tool(() => {
    made = run_command("generate --jobs 20 --span 50 --cancels 0").stdout
    expect run_command("run - --summary", input: made).stdout.contains(" 20 finished ")
    expect run_command("generate --jobs 20 --span 50 --cancels 0").stdout == made
    expect run_command("generate --jobs 20 --span 50 --cancels 0 --seed 2").stdout != made
  })
}

test "a generated scenario, and its reports, go by every option" with scenarios {
  input = """
    workers 3
    14 submit job1 to 1 priority 84 work 40
    1 submit job2 to 1 priority 41 work 7
    19 submit job3 to 2 priority 57 work 11
    19 cancel job3
    3 submit job4 to 3 priority 29 work 30
    3 change job4 priority 60
    11 cancel job4
    1 submit job5 to 1 priority 83 work 40
    7 submit job6 to 3 priority 99 work 36
    14 change job6 priority 18
    1 submit job7 to 3 priority 78 work 28
    5 submit job8 to 2 priority 83 work 5
    19 submit job9 to 1 priority 59 work 38
    20 submit job10 to 1 priority 40 work 28
    20 change job10 priority 27
    11 submit job11 to 3 priority 61 work 13
    11 change job11 priority 5
    11 submit job12 to 2 priority 51 work 4
    12 change job12 priority 81
    12 cancel job12
    12 crash 2 for 94
    1 crash 3 for 77
    """
  workload = "--workers 3 --jobs 12 --span 20 --skew 60 --changes 40 --cancels 20 --crashes 2"
  options = "--depth 3 --period 2 --loss 25 --repeat 15 --min-delay 2 --max-delay 4 --seed 11"
  with_tool(() => {
    expect run_command("generate {workload} --seed 7") == printed(input)
    expect run_command("run - --summary {options}", input: input) == printed("""
      jobs         9 finished by tick 155, 3 canceled, 0 canceled too late
      starts       10 in all, 7 in order, 1 interrupted
      more urgent  5 in all, mean 0.50, worst 2
      messages     108 sent, 10 repeated, 72 lost
      """)
    expect run_command("compare - --handout 9 {options}", input: input) == printed("""
      priority  queues    jobs   mean  p95  worst  worst job
      all       shared      11  64.55  123    123  job11
      all       exchange    11  54.09  112    112  job6
      all       apart       11  57.09  131    131  job11

      queues    finished  by tick  more urgent  idle  messages
      shared           9      160         0.00    39         0
      exchange         9      155         0.50    21       108
      apart            9      155         0.40    41         0
      """)
  })
}
