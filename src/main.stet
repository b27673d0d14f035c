// The command line. This is the only module that reads or prints anything.
import cli
import io
import system
import ./bands { Bands }
import ./comparison
import ./dealing { Depth }
import ./jobs { Ticks }
import ./network { Conditions, Percent }
import ./report
import ./scenario { Scenario }
import ./simulation { Settings }
import ./workload { Workload }

// Simulates workers that exchange their most urgent jobs, and measures how far they stray from the
// order of one shared queue.
type Command =
  | run(scenario: cli.FileOrDash, RunOptions)  // play a scenario file, or - for standard input
  | compare(scenario: cli.FileOrDash, CompareOptions)  // compare its waits with one shared queue's
  | generate(Workload)  // print a random scenario

data RunOptions {
  summary: Bool,  // print only the totals
  exchanges: ExchangeOptions,
  no_exchange: Bool,  // keep the queues apart, for comparison
  faults: FaultOptions,
}

data CompareOptions {
  bands: Bands?,     // divide the waits at these priorities, as in 50,90
  handout: u32 = 0,  // fewest ticks between the shared queue's starts
  exchanges: ExchangeOptions,
  faults: FaultOptions,
}

// The options that both commands take are in two records, this and the next, because the help lists
// options in the order of their fields, and `run` has --no-exchange between the two.
data ExchangeOptions {
  depth: Depth = 8,   // how many jobs a summary lists and a deal shares out
  period: Ticks = 5,  // ticks between one worker's summaries
}

// Conditions has this `where` too, but only one on the options is reported as a bad command line.
data FaultOptions {
  failover: Bool,        // if a job's own worker is down, try its holder or the next worker
  loss: Percent = 10,    // chance that a message is lost
  repeat: Percent = 5,   // chance that a message is repeated
  min_delay: Ticks = 1,  // fewest ticks that a message takes
  max_delay: Ticks = 3,  // most ticks that a message takes
  seed: Int = 1,         // chooses the faults and the peers
} where min_delay <= max_delay, "--min-delay is above --max-delay"

Command is cli.Cli

RunOptions is cli.Cli

CompareOptions is cli.Cli { bands as "--bands PRIORITIES", handout as "--handout TICKS" }

ExchangeOptions is cli.Cli { depth as "--depth JOBS", period as "--period TICKS" }

FaultOptions is cli.Cli {
  loss as "--loss PERCENT"
  repeat as "--repeat PERCENT"
  min_delay as "--min-delay TICKS"
  max_delay as "--max-delay TICKS"
}

fn settings_from(exchanges: ExchangeOptions, faults: FaultOptions) -> Settings {
  ExchangeOptions { depth, period } = exchanges
  FaultOptions { failover, loss, repeat, min_delay, max_delay, seed } = faults
  conditions = Conditions { loss, repeat, min_delay, max_delay }
  Settings { conditions, depth, period, seed, failover }
}

// Reads a scenario, has `write` print a report on it, and returns the exit code.
fn report_on(file: Path?, write: fn(Scenario) fails io.Error) -> u8 {
  bytes = io.reader_or_stdin(file).read_all() catch e { return io.report(2, "urgent: {e}") }
  text = bytes.utf8() else return io.report(1, "urgent: the scenario isn't UTF-8 text")
  script = scenario.parse(text) catch e {
    return io.report(1, "urgent: line {e.number}: {system.unquoted_line(e.problem.message)}")
  }

  write(script) catch e { return report_lost_output(e) }
  0
}

fn run(script: Scenario, options: RunOptions) {
  var settings = settings_from(options.exchanges, options.faults)
  if options.no_exchange { settings.period = none }
  outcome = simulation.play(script, settings)
  io.with_stdout(add => {
    if not options.summary {
      add(report.completion_order(outcome, script.job_names) + "\n")
    }

    add(report.summary(outcome))
  })
}

fn compare(script: Scenario, options: CompareOptions) {
  divided = options.bands else Bands.undivided()
  settings = settings_from(options.exchanges, options.faults)
  ways = comparison.compare(script, settings, options.handout, divided)
  io.with_stdout(add => {
    add(report.waits(ways, divided, script.job_names) + "\n")
    add(report.totals(ways))
  })
}

fn generate(workload: Workload) -> u8 {
  io.with_stdout(add => workload.write(line => add("{line}\n"))) catch e {
    return report_lost_output(e)
  }

  0
}

fn report_lost_output(e: io.Error) -> u8 { io.report(3, "urgent: output was lost: {e}") }

fn main() -> u8 {
  command = cli.read<Command>("urgent") catch e { return cli.report(e) }
  match command {
    :run(file, options) => report_on(file.path(), script => run(script, options))
    :compare(file, options) => report_on(file.path(), script => compare(script, options))
    :generate(workload) => generate(workload)
  }
}
