// The command line. This is the only module that reads or prints anything.
import cli
import io
import system
import ./dealing { Depth }
import ./jobs { Ticks }
import ./network { Conditions, Percent }
import ./report
import ./scenario
import ./simulation { Settings }
import ./workload { Workload }

// Simulates workers that exchange their most urgent jobs, and measures how far they stray from the
// order of one shared queue.
type Command =
  | run(scenario: cli.FileOrDash, RunOptions)  // play a scenario file, or - for standard input
  | generate(Workload)                         // print a random scenario

data RunOptions {
  summary: Bool,         // print only the totals
  depth: Depth = 8,      // how many jobs a summary lists and a deal shares out
  period: Ticks = 5,     // ticks between one worker's summaries
  no_exchange: Bool,     // keep the queues apart, for comparison
  loss: Percent = 10,    // chance that a message is lost
  repeat: Percent = 5,   // chance that a message is repeated
  min_delay: Ticks = 1,  // fewest ticks that a message takes
  max_delay: Ticks = 3,  // most ticks that a message takes
  seed: Int = 1,         // chooses the faults and the peers
} where min_delay <= max_delay, "--min-delay is above --max-delay"

Command is cli.Cli

RunOptions is cli.Cli {
  depth as "--depth JOBS"
  period as "--period TICKS"
  loss as "--loss PERCENT"
  repeat as "--repeat PERCENT"
  min_delay as "--min-delay TICKS"
  max_delay as "--max-delay TICKS"
}

fn RunOptions.settings(self) -> Settings {
  Settings {
    conditions: Conditions {
      loss: @loss,
      repeat: @repeat,
      min_delay: @min_delay,
      max_delay: @max_delay,
    },
    depth: @depth,
    period: if @no_exchange { none } else { @period },
    seed: @seed,
  }
}

fn run(file: Path?, options: RunOptions) -> u8 {
  bytes = io.reader_or_stdin(file).read_all() catch e { return io.report(2, "urgent: {e}") }
  text = bytes.utf8() else return io.report(1, "urgent: the scenario isn't UTF-8 text")
  script = scenario.parse(text) catch e {
    return io.report(1, "urgent: line {e.number}: {system.unquoted_line(e.problem.message)}")
  }

  outcome = simulation.play(script, options.settings())
  io.with_stdout(add => {
    if not options.summary {
      add(report.completion_order(outcome, script.job_names) + "\n")
    }

    add(report.summary(outcome))
  }) catch e {
    return report_lost_output(e)
  }

  0
}

fn generate(workload: Workload) -> u8 {
  io.with_stdout(add => workload.write(line => add("{line}\n"))) catch e {
    return report_lost_output(e)
  }

  0
}

fn report_lost_output(e: io.Error) -> u8 { io.report(3, "urgent: output was lost: {e}") }

fn main() -> u8 {
  command = cli.read<Command>("urgent") catch e { return cli.report(e) }
  match command {
    :run(file, options) => run(file.path(), options)
    :generate(workload) => generate(workload)
  }
}
