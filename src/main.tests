// These tests run the real main on a simulated machine.
import server/scenarios { CommandResult, run_command, start_command }

const next_door: [u8] = embed "../examples/next-door.txt"

fn with_tool(scene: fn()) {
  scenarios.run(main, autostart: false, files: [], () => {
    scenarios.write_file("next-door.txt", next_door)
    scene()
  })
}

fn printed(text: Str) -> CommandResult { CommandResult { stdout: "{text}\n" } }

fn refused(exit_code: u8, message: Str) -> CommandResult {
  CommandResult { exit_code, stderr: "urgent: {message}\n" }
}

test "the README's example, with and without exchanges" with scenarios {
  with_tool(() => {
    expect run_command("run next-door.txt") == printed("""
      order  job       priority  worker  moves  start  end  more urgent  note
          1  outage           9       1      0      0   10            0
          2  sitemap          2       2      0      0   10            4
          3  payroll          8       1      0     10   20            0
          4  backup           9       2      1     10   20            0
          -  refunds          7       2      1     20   24            0  interrupted by a crash
          5  invoices         6       1      0     20   30            0
          6  refunds          7       2      1     29   39            0
          7  cleanup          1       1      1     30   40            0
          -  reindex                                                     canceled

      jobs         7 finished by tick 40, 1 canceled, 0 canceled too late
      starts       8 in all, 7 in order, 1 interrupted
      more urgent  4 in all, mean 0.50, worst 4
      messages     33 sent, 1 repeated, 3 lost
      """)
    expect run_command("run next-door.txt --no-exchange --summary") == printed("""
      jobs         8 finished by tick 50, 0 canceled, 1 canceled too late
      starts       9 in all, 5 in order, 1 interrupted
      more urgent  11 in all, mean 1.22, worst 4
      messages     0 sent, 0 repeated, 0 lost
      """)
  })
}

test "the report says when a change or a cancel came too late" with scenarios {
  input = """
    workers 2
    0 submit a to 1 priority 9 work 50
    0 submit b to 1 priority 5 work 10
    5 change b priority 1
    5 cancel b
    5 cancel a
    """
  with_tool(() => {
    expect run_command("run - --loss 0 --repeat 0 --min-delay 2 --max-delay 2", input: input)
      == printed("""
        order  job  priority  worker  moves  start  end  more urgent  note
            1  b           1       2      1      6   16            0  started as priority 5, started before its cancel arrived
            2  a           9       1      0      0   50            0  canceled while running

        jobs         2 finished by tick 50, 0 canceled, 2 canceled too late
        starts       2 in all, 2 in order, 0 interrupted
        more urgent  0 in all, mean 0.00, worst 0
        messages     8 sent, 0 repeated, 0 lost
        """)
  })
}

test "a scenario may have no jobs" with scenarios {
  with_tool(() => {
    expect run_command("run - --summary", input: "workers 1") == printed("""
      jobs         0 finished, 0 canceled, 0 canceled too late
      starts       0 in all, 0 in order, 0 interrupted
      more urgent  nothing started
      messages     0 sent, 0 repeated, 0 lost
      """)
  })
}

test "a bad scenario exits with 1, and a bad command line or a missing file with 2" with scenarios {
  with_tool(() => {
    expect run_command("run -", input: "workers 1\n0 cancel a")
      == refused(1, "line 2: no job of that name has been submitted by then")
    scenarios.write_file("binary", [u8(255)])
    expect run_command("run binary") == refused(1, "the scenario isn't UTF-8 text")
    expect run_command("run x") == refused(2, "\"x\": no such file or folder")
    expect run_command("run - --loss 101") == refused(2, "--loss must be 0 to 100 (see --help)")
    expect run_command("run - --min-delay 4")
      == refused(2, "--min-delay is above --max-delay (see --help)")
  })
}

test "each option reaches the simulation" {
  options = RunOptions {
    summary: false,
    depth: 2,
    period: 3,
    no_exchange: false,
    loss: 4,
    repeat: 6,
    min_delay: 7,
    max_delay: 9,
    seed: 11,
  }

  conditions = Conditions { loss: 4, repeat: 6, min_delay: 7, max_delay: 9 }
  expect options.settings() == Settings { conditions, depth: 2, period: 3, seed: 11 }
}

test "a reader that goes away ends the tool with 141" with scenarios {
  with_tool(() => {
    process = start_command("run next-door.txt")
    process.close_output()
    expect process.wait_for_exit(1m) == 141
  })
}

test "generate prints a scenario that run plays, and its seed chooses which" with scenarios {
  with_tool(() => {
    made = run_command("generate --jobs 20 --span 50 --cancels 0").stdout
    expect run_command("run - --summary", input: made).stdout.contains(" 20 finished ")
    expect run_command("generate --jobs 20 --span 50 --cancels 0").stdout == made
    expect run_command("generate --jobs 20 --span 50 --cancels 0 --seed 2").stdout != made
  })
}
