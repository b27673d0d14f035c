// These tests run the real main on a simulated machine, and cover its options and exit codes. Those
// in end_to_end/ run it in the same way, and cover what it prints.
import server/scenarios { CommandResult, run_command, start_command }

const examples = embed "../examples/"

// With this network and two workers, nothing is left to chance.
pub const reliable = "--loss 0 --repeat 0 --min-delay 1 --max-delay 1"

pub fn with_tool(scene: fn()) {
  scenarios.run(main, autostart: false, files: [], () => {
    for (name, contents) in examples { scenarios.write_file("./{name}", contents) }
    scene()
  })
}

pub fn printed(text: Str) -> CommandResult { CommandResult { stdout: "{text}\n" } }

fn refused(exit_code: u8, message: Str) -> CommandResult {
  CommandResult { exit_code, stderr: "urgent: {message}\n" }
}

// The options.

test "the help lists each option in its place, with its default" with scenarios {
  with_tool(() => {
    expect run_command("run --help") == printed("""
      usage: urgent run [options] SCENARIO
      play a scenario file, or - for standard input
        --summary          print only the totals
        --depth JOBS       how many jobs a summary lists and a deal shares out (at least 1) (8 by default)
        --period TICKS     ticks between one worker's summaries (at least 1) (5 by default)
        --no-exchange      keep the queues apart, for comparison
        --failover         if a job's own worker is down, try its holder or the next worker
        --loss PERCENT     chance that a message is lost (0 to 100) (10 by default)
        --repeat PERCENT   chance that a message is repeated (0 to 100) (5 by default)
        --min-delay TICKS  fewest ticks that a message takes (at least 1) (1 by default)
        --max-delay TICKS  most ticks that a message takes (at least 1) (3 by default)
        --seed N           chooses the faults and the peers (1 by default)
        -h, --help
      """)
    expect run_command("compare --help") == printed("""
      usage: urgent compare [options] SCENARIO
      compare its waits with one shared queue's
        --bands PRIORITIES  divide the waits at these priorities, as in 50,90
        --handout TICKS     fewest ticks between the shared queue's starts (0 by default)
        --depth JOBS        how many jobs a summary lists and a deal shares out (at least 1) (8 by default)
        --period TICKS      ticks between one worker's summaries (at least 1) (5 by default)
        --failover          if a job's own worker is down, try its holder or the next worker
        --loss PERCENT      chance that a message is lost (0 to 100) (10 by default)
        --repeat PERCENT    chance that a message is repeated (0 to 100) (5 by default)
        --min-delay TICKS   fewest ticks that a message takes (at least 1) (1 by default)
        --max-delay TICKS   most ticks that a message takes (at least 1) (3 by default)
        --seed N            chooses the faults and the peers (1 by default)
        -h, --help
      """)
  })
}

test "both commands' help describes --failover" with scenarios {
  with_tool(() => {
    help = run_command("{each("run", "compare")} --help").stdout
    expect help.lines().any(line => line.contains("--failover") and line.contains("next worker"))
  })
}

test "each option reaches the simulation" {
  exchanges = ExchangeOptions { depth: 2, period: 3 }
  faults = FaultOptions { failover: true, loss: 4, repeat: 6, min_delay: 7, max_delay: 9, seed: 11 }
  conditions = Conditions { loss: 4, repeat: 6, min_delay: 7, max_delay: 9 }
  expect settings_from(exchanges, faults)
    == Settings { conditions, depth: 2, period: 3, seed: 11, failover: true }
}

test "compare refuses bad bands, a bad handout and the options that are only run's" with scenarios {
  with_tool(() => {
    for option in [
      "--bands 50,50",
      "--bands 9,5",
      "--bands=",
      "--handout -1",
      "--handout 4294967296",
      "--summary",
      "--no-exchange",
    ] {
      result = run_command("compare next-door.txt {option}")
      expect result.exit_code == 2 and result.stdout == ""
      expect result.stderr.contains(option.cut(' ').0.trim_suffix("="))
    }

    expect run_command("compare next-door.txt --bands -5,0 --handout 4294967295").exit_code == 0
  })
}

// Errors and exit codes.

test "a bad scenario exits with 1, and a bad command line or a missing file with 2" with scenarios {
  with_tool(() => {
    expect run_command("run -", input: "workers 1\n0 cancel a")
      == refused(1, "line 2: no job of that name has been submitted by then")
    scenarios.write_file("binary", [u8(255)])
    expect run_command("run binary") == refused(1, "the scenario isn't UTF-8 text")
    expect run_command("run x") == refused(2, "\"x\": no such file or folder")
    expect run_command("run - --loss 101") == refused(2, "--loss must be 0 to 100 (see --help)")
    expect run_command("run - --min-delay 4")
      == refused(2, "--min-delay is above --max-delay (see --help)")
  })
}

test "a reader that goes away ends the tool with 141" with scenarios {
  with_tool(() => {
    process = start_command("run next-door.txt")
    process.close_output()
    expect process.wait_for_exit(1m) == 141
  })
}

test "compare fails as run does" with scenarios {
  with_tool(() => {
    scenarios.write_file("binary", [u8(255)])
    scenarios.write_file("bad", "workers 1\n0 cancel a")
    for rest in ["bad", "binary", "missing", "- --loss 101", "- --min-delay 4"] {
      expect run_command("compare {rest}") == run_command("run {rest}")
    }

    process = start_command("compare next-door.txt")
    process.close_output()
    expect process.wait_for_exit(1m) == 141
  })
}

test "compare refuses a cancel that comes before its job" with scenarios {
  with_tool(() => {
    expect run_command(
      "compare -",
      input: "workers 2\n\n5 submit a to 1 priority 1 work 1\n4 cancel a",
    ) == refused(1, "line 4: no job of that name has been submitted by then")
  })
}
