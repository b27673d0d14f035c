// These tests run the real main on a simulated machine.
import server/scenarios { CommandResult, run_command, start_command }

const next_door: [u8] = embed "../examples/next-door.txt"

// With this network and two workers, nothing is left to chance.
pub const reliable = "--loss 0 --repeat 0 --min-delay 1 --max-delay 1"

pub fn with_tool(scene: fn()) {
  scenarios.run(main, autostart: false, files: [], () => {
    scenarios.write_file("next-door.txt", next_door)
    scene()
  })
}

pub fn printed(text: Str) -> CommandResult { CommandResult { stdout: "{text}\n" } }

fn refused(exit_code: u8, message: Str) -> CommandResult {
  CommandResult { exit_code, stderr: "urgent: {message}\n" }
}

test "the README's example, with and without exchanges" with scenarios {
  with_tool(() => {
    expect run_command("run next-door.txt") == printed("""
      order  job       priority  worker  moves  start  end  more urgent  note
          1  outage           9       1      0      0   10            0
          2  sitemap          2       2      0      0   10            4
          3  payroll          8       1      0     10   20            0
          4  backup           9       2      1     10   20            0
          -  refunds          7       2      1     20   24            0  interrupted by a crash
          5  invoices         6       1      0     20   30            0
          6  refunds          7       2      1     29   39            0
          7  cleanup          1       1      1     30   40            0
          -  reindex                                                     canceled

      jobs         7 finished by tick 40, 1 canceled, 0 canceled too late
      starts       8 in all, 7 in order, 1 interrupted
      more urgent  4 in all, mean 0.50, worst 4
      messages     33 sent, 1 repeated, 3 lost
      """)
    expect run_command("run next-door.txt --no-exchange --summary") == printed("""
      jobs         8 finished by tick 50, 0 canceled, 1 canceled too late
      starts       9 in all, 5 in order, 1 interrupted
      more urgent  11 in all, mean 1.22, worst 4
      messages     0 sent, 0 repeated, 0 lost
      """)
  })
}

test "the report says when a change or a cancel came too late" with scenarios {
  input = """
    workers 2
    0 submit a to 1 priority 9 work 50
    0 submit b to 1 priority 5 work 10
    5 change b priority 1
    5 cancel b
    5 cancel a
    """
  with_tool(() => {
    expect run_command("run - --loss 0 --repeat 0 --min-delay 2 --max-delay 2", input: input)
      == printed("""
        order  job  priority  worker  moves  start  end  more urgent  note
            1  b           1       2      1      6   16            0  started as priority 5, started before its cancel arrived
            2  a           9       1      0      0   50            0  canceled while running

        jobs         2 finished by tick 50, 0 canceled, 2 canceled too late
        starts       2 in all, 2 in order, 0 interrupted
        more urgent  0 in all, mean 0.00, worst 0
        messages     8 sent, 0 repeated, 0 lost
        """)
  })
}

test "a scenario may have no jobs" with scenarios {
  with_tool(() => {
    expect run_command("run - --summary", input: "workers 1") == printed("""
      jobs         0 finished, 0 canceled, 0 canceled too late
      starts       0 in all, 0 in order, 0 interrupted
      more urgent  nothing started
      messages     0 sent, 0 repeated, 0 lost
      """)
  })
}

test "a bad scenario exits with 1, and a bad command line or a missing file with 2" with scenarios {
  with_tool(() => {
    expect run_command("run -", input: "workers 1\n0 cancel a")
      == refused(1, "line 2: no job of that name has been submitted by then")
    scenarios.write_file("binary", [u8(255)])
    expect run_command("run binary") == refused(1, "the scenario isn't UTF-8 text")
    expect run_command("run x") == refused(2, "\"x\": no such file or folder")
    expect run_command("run - --loss 101") == refused(2, "--loss must be 0 to 100 (see --help)")
    expect run_command("run - --min-delay 4")
      == refused(2, "--min-delay is above --max-delay (see --help)")
  })
}

test "each option reaches the simulation" {
  exchanges = ExchangeOptions { depth: 2, period: 3 }
  faults = FaultOptions { failover: true, loss: 4, repeat: 6, min_delay: 7, max_delay: 9, seed: 11 }
  conditions = Conditions { loss: 4, repeat: 6, min_delay: 7, max_delay: 9 }
  expect settings_from(exchanges, faults)
    == Settings { conditions, depth: 2, period: 3, seed: 11, failover: true }
}

test "a reader that goes away ends the tool with 141" with scenarios {
  with_tool(() => {
    process = start_command("run next-door.txt")
    process.close_output()
    expect process.wait_for_exit(1m) == 141
  })
}

test "generate prints a scenario that run plays, and its seed chooses which" with scenarios {
  with_tool(() => {
    made = run_command("generate --jobs 20 --span 50 --cancels 0").stdout
    expect run_command("run - --summary", input: made).stdout.contains(" 20 finished ")
    expect run_command("generate --jobs 20 --span 50 --cancels 0").stdout == made
    expect run_command("generate --jobs 20 --span 50 --cancels 0 --seed 2").stdout != made
  })
}

test "compare refuses bad bands, a bad handout and the options that are only run's" with scenarios {
  with_tool(() => {
    for option in [
      "--bands 50,50",
      "--bands 9,5",
      "--bands=",
      "--handout -1",
      "--handout 4294967296",
      "--summary",
      "--no-exchange",
    ] {
      result = run_command("compare next-door.txt {option}")
      expect result.exit_code == 2 and result.stdout == ""
      expect result.stderr.contains(option.cut(' ').0.trim_suffix("="))
    }

    expect run_command("compare next-door.txt --bands -5,0 --handout 4294967295").exit_code == 0
  })
}

test "compare fails as run does" with scenarios {
  with_tool(() => {
    scenarios.write_file("binary", [u8(255)])
    scenarios.write_file("bad", "workers 1\n0 cancel a")
    for rest in ["bad", "binary", "missing", "- --loss 101", "- --min-delay 4"] {
      expect run_command("compare {rest}") == run_command("run {rest}")
    }

    process = start_command("compare next-door.txt")
    process.close_output()
    expect process.wait_for_exit(1m) == 141
  })
}

test "the README's comparison" with scenarios {
  with_tool(() => {
    expect run_command("compare next-door.txt --bands 7") == printed("""
      priority  queues    jobs   mean  p95  worst  worst job
      >=7       shared       4   3.75   10     10  refunds
      >=7       exchange     4  10.00   25     25  refunds
      >=7       apart        4  13.75   30     30  refunds
      <7        shared       5  18.40   30     30  cleanup
      <7        exchange     5  13.40   30     30  cleanup
      <7        apart        5  16.00   40     40  invoices
      all       shared       8  13.38   30     30  cleanup
      all       exchange     8  13.38   30     30  cleanup
      all       apart        8  16.88   40     40  invoices

      queues    finished  by tick  more urgent  idle  messages
      shared           7       40         0.00     0         0
      exchange         7       40         0.50     0        33
      apart            8       50         1.22     1         0
      """)
  })
}

test "both commands' help describes --failover" with scenarios {
  with_tool(() => {
    help = run_command("{each("run", "compare")} --help").stdout
    expect help.lines().any(line => line.contains("--failover") and line.contains("next worker"))
  })
}

test "a scenario may have comments, blank lines and lines out of order" with scenarios {
  input = """
    # Lines may come in any order.
    workers 2
    5 cancel a  # It's running by now.
    5 change b priority 1
    5 cancel b

    0 submit a to 1 priority 9 work 50
    0 submit b to 1 priority 5 work 10
    30 crash 1 for 5
    """
  with_tool(() => {
    expect run_command("run - --loss 0 --repeat 0 --min-delay 2 --max-delay 2", input: input)
      == printed("""
        order  job  priority  worker  moves  start  end  more urgent  note
            1  b           1       2      1      6   16            0  started as priority 5, started before its cancel arrived
            -  a           9       1      0      0   30            0  canceled while running, interrupted by a crash
            -  a                                                      canceled

        jobs         1 finished by tick 16, 1 canceled, 1 canceled too late
        starts       2 in all, 2 in order, 1 interrupted
        more urgent  0 in all, mean 0.00, worst 0
        messages     8 sent, 0 repeated, 0 lost
        """)
  })
}

test "a generated scenario, and its reports, go by every option" with scenarios {
  input = """
    workers 3
    14 submit job1 to 1 priority 84 work 40
    1 submit job2 to 1 priority 41 work 7
    19 submit job3 to 2 priority 57 work 11
    19 cancel job3
    3 submit job4 to 3 priority 29 work 30
    3 change job4 priority 60
    11 cancel job4
    1 submit job5 to 1 priority 83 work 40
    7 submit job6 to 3 priority 99 work 36
    14 change job6 priority 18
    1 submit job7 to 3 priority 78 work 28
    5 submit job8 to 2 priority 83 work 5
    19 submit job9 to 1 priority 59 work 38
    20 submit job10 to 1 priority 40 work 28
    20 change job10 priority 27
    11 submit job11 to 3 priority 61 work 13
    11 change job11 priority 5
    11 submit job12 to 2 priority 51 work 4
    12 change job12 priority 81
    12 cancel job12
    12 crash 2 for 94
    1 crash 3 for 77
    """
  workload = "--workers 3 --jobs 12 --span 20 --skew 60 --changes 40 --cancels 20 --crashes 2"
  options = "--depth 3 --period 2 --loss 25 --repeat 15 --min-delay 2 --max-delay 4 --seed 11"
  with_tool(() => {
    expect run_command("generate {workload} --seed 7") == printed(input)
    expect run_command("run - --summary {options}", input: input) == printed("""
      jobs         9 finished by tick 155, 3 canceled, 0 canceled too late
      starts       10 in all, 7 in order, 1 interrupted
      more urgent  5 in all, mean 0.50, worst 2
      messages     108 sent, 10 repeated, 72 lost
      """)
    expect run_command("compare - --handout 9 {options}", input: input) == printed("""
      priority  queues    jobs   mean  p95  worst  worst job
      all       shared      11  64.55  123    123  job11
      all       exchange    11  54.09  112    112  job6
      all       apart       11  57.09  131    131  job11

      queues    finished  by tick  more urgent  idle  messages
      shared           9      160         0.00    39         0
      exchange         9      155         0.50    21       108
      apart            9      155         0.40    41         0
      """)
  })
}

test "compare refuses a cancel that comes before its job" with scenarios {
  with_tool(() => {
    expect run_command(
      "compare -",
      input: "workers 2\n\n5 submit a to 1 priority 1 work 1\n4 cancel a",
    ) == refused(1, "line 4: no job of that name has been submitted by then")
  })
}

test "the help lists each option in its place, with its default" with scenarios {
  with_tool(() => {
    expect run_command("run --help") == printed("""
      usage: urgent run [options] SCENARIO
      play a scenario file, or - for standard input
        --summary          print only the totals
        --depth JOBS       how many jobs a summary lists and a deal shares out (at least 1) (8 by default)
        --period TICKS     ticks between one worker's summaries (at least 1) (5 by default)
        --no-exchange      keep the queues apart, for comparison
        --failover         if a job's own worker is down, try its holder or the next worker
        --loss PERCENT     chance that a message is lost (0 to 100) (10 by default)
        --repeat PERCENT   chance that a message is repeated (0 to 100) (5 by default)
        --min-delay TICKS  fewest ticks that a message takes (at least 1) (1 by default)
        --max-delay TICKS  most ticks that a message takes (at least 1) (3 by default)
        --seed N           chooses the faults and the peers (1 by default)
        -h, --help
      """)
    expect run_command("compare --help") == printed("""
      usage: urgent compare [options] SCENARIO
      compare its waits with one shared queue's
        --bands PRIORITIES  divide the waits at these priorities, as in 50,90
        --handout TICKS     fewest ticks between the shared queue's starts (0 by default)
        --depth JOBS        how many jobs a summary lists and a deal shares out (at least 1) (8 by default)
        --period TICKS      ticks between one worker's summaries (at least 1) (5 by default)
        --failover          if a job's own worker is down, try its holder or the next worker
        --loss PERCENT      chance that a message is lost (0 to 100) (10 by default)
        --repeat PERCENT    chance that a message is repeated (0 to 100) (5 by default)
        --min-delay TICKS   fewest ticks that a message takes (at least 1) (1 by default)
        --max-delay TICKS   most ticks that a message takes (at least 1) (3 by default)
        --seed N            chooses the faults and the peers (1 by default)
        -h, --help
      """)
  })
}
