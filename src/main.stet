// The command line. This is the only module that reads or prints anything.
import cli
import io
import system
import ./bands { Bands }
import ./comparison
import ./dealing { Depth }
import ./jobs { Ticks }
import ./network { Conditions, Percent }
import ./report
import ./scenario { Scenario }
import ./simulation { Settings }
import ./workload { Workload }

// Simulates workers that exchange their most urgent jobs, and measures how far they stray from the
// order of one shared queue.
type Command =
  | run(scenario: cli.FileOrDash, RunOptions)  // play a scenario file, or - for standard input
  | compare(scenario: cli.FileOrDash, CompareOptions)  // compare its waits with one shared queue's
  | generate(Workload)  // print a random scenario

data RunOptions {
  summary: Bool,         // print only the totals
  depth: Depth = 8,      // how many jobs a summary lists and a deal shares out
  period: Ticks = 5,     // ticks between one worker's summaries
  no_exchange: Bool,     // keep the queues apart, for comparison
  failover: Bool,        // if a job's own worker is down, try its holder or the next worker
  loss: Percent = 10,    // chance that a message is lost
  repeat: Percent = 5,   // chance that a message is repeated
  min_delay: Ticks = 1,  // fewest ticks that a message takes
  max_delay: Ticks = 3,  // most ticks that a message takes
  seed: Int = 1,         // chooses the faults and the peers
} where min_delay <= max_delay, "--min-delay is above --max-delay"

data CompareOptions {
  bands: Bands?,         // divide the waits at these priorities, as in 50,90
  handout: u32 = 0,      // fewest ticks between the shared queue's starts
  depth: Depth = 8,      // how many jobs a summary lists and a deal shares out
  period: Ticks = 5,     // ticks between one worker's summaries
  failover: Bool,        // if a job's own worker is down, try its holder or the next worker
  loss: Percent = 10,    // chance that a message is lost
  repeat: Percent = 5,   // chance that a message is repeated
  min_delay: Ticks = 1,  // fewest ticks that a message takes
  max_delay: Ticks = 3,  // most ticks that a message takes
  seed: Int = 1,         // chooses the faults and the peers
} where min_delay <= max_delay, "--min-delay is above --max-delay"

Command is cli.Cli

RunOptions is cli.Cli {
  depth as "--depth JOBS"
  period as "--period TICKS"
  loss as "--loss PERCENT"
  repeat as "--repeat PERCENT"
  min_delay as "--min-delay TICKS"
  max_delay as "--max-delay TICKS"
}

CompareOptions is cli.Cli {
  bands as "--bands PRIORITIES"
  handout as "--handout TICKS"
  depth as "--depth JOBS"
  period as "--period TICKS"
  loss as "--loss PERCENT"
  repeat as "--repeat PERCENT"
  min_delay as "--min-delay TICKS"
  max_delay as "--max-delay TICKS"
}

fn RunOptions.settings(self) -> Settings {
  Settings {
    conditions: Conditions {
      loss: @loss,
      repeat: @repeat,
      min_delay: @min_delay,
      max_delay: @max_delay,
    },
    depth: @depth,
    period: if @no_exchange { none } else { @period },
    seed: @seed,
    failover: @failover,
  }
}

fn CompareOptions.settings(self) -> Settings {
  CompareOptions { depth, period, loss, repeat, min_delay, max_delay, seed, failover, .. } = self
  conditions = Conditions { loss, repeat, min_delay, max_delay }
  Settings { conditions, depth, period, seed, failover }
}

// Reads a scenario, has `write` print a report on it, and returns the exit code.
fn report_on(file: Path?, write: fn(Scenario) fails io.Error) -> u8 {
  bytes = io.reader_or_stdin(file).read_all() catch e { return io.report(2, "urgent: {e}") }
  text = bytes.utf8() else return io.report(1, "urgent: the scenario isn't UTF-8 text")
  script = scenario.parse(text) catch e {
    return io.report(1, "urgent: line {e.number}: {system.unquoted_line(e.problem.message)}")
  }

  write(script) catch e { return report_lost_output(e) }
  0
}

fn run(script: Scenario, options: RunOptions) {
  outcome = simulation.play(script, options.settings())
  io.with_stdout(add => {
    if not options.summary {
      add(report.completion_order(outcome, script.job_names) + "\n")
    }

    add(report.summary(outcome))
  })
}

fn compare(script: Scenario, options: CompareOptions) {
  divided = options.bands else Bands.undivided()
  ways = comparison.compare(script, options.settings(), options.handout, divided)
  io.with_stdout(add => {
    add(report.waits(ways, divided, script.job_names) + "\n")
    add(report.totals(ways))
  })
}

fn generate(workload: Workload) -> u8 {
  io.with_stdout(add => workload.write(line => add("{line}\n"))) catch e {
    return report_lost_output(e)
  }

  0
}

fn report_lost_output(e: io.Error) -> u8 { io.report(3, "urgent: output was lost: {e}") }

fn main() -> u8 {
  command = cli.read<Command>("urgent") catch e { return cli.report(e) }
  match command {
    :run(file, options) => report_on(file.path(), script => run(script, options))
    :compare(file, options) => report_on(file.path(), script => compare(script, options))
    :generate(workload) => generate(workload)
  }
}
