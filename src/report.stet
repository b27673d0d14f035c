// Words an outcome, or a comparison, for people.
import unicode
import ./bands { Bands }
import ./comparison { Figures, Spread, Way }
import ./outcome { Outcome, Run }

// Past this total, a float may have too few digits to get a mean wait's hundredths right.
const max_float_wait = 1 << 44

// Lists the runs in the order that they ended, and then the canceled jobs. Only a finished run has
// a place in the completion order.
pub fn completion_order(outcome: Outcome, job_names: [Text]) -> Text uses nothing {
  var rows: List<List<Text>> = [
    ["order", "job", "priority", "worker", "moves", "start", "end", "more urgent", "note"],
  ]
  var finished = 0
  for run in outcome.runs {
    if run.ending is :finished { finished += 1 }
    start = run.start
    rows.push([
      if run.ending is :finished { "{finished}" } else { "-" },
      job_names[start.job.id],
      "{start.job.priority}",
      "{start.worker + 1}",
      "{start.moves}",
      "{start.at}",
      "{run.ended_at}",
      "{start.more_urgent}",
      notes(run).join(", "),
    ])
  }

  for id in outcome.canceled {
    rows.push(["-", job_names[id], "", "", "", "", "", "", "canceled"])
  }

  unicode.format_table(rows, [:right, :left, :right, :right, :right, :right, :right, :right])
}

fn notes(run: Run) -> List<Text> {
  start = run.start
  var found = List<Text>()
  if start.known.priority != start.job.priority {
    found.push("started as priority {start.known.priority}")
  }

  if start.job.is_canceled {
    found.push("started before its cancel arrived")
  } else if run.is_canceled {
    found.push("canceled while running")
  }

  if run.ending is :interrupted { found.push("interrupted by a crash") }
  found
}

pub fn summary(outcome: Outcome) -> Text uses nothing {
  finished = outcome.count_finished()
  despite_cancel = outcome.runs.count(run => run.ending is :finished and run.is_canceled)
  by_when = if outcome.last_finish() is some(tick) { " by tick {tick}" } else { "" }
  counts = outcome.runs.map(run => run.start.more_urgent)
  in_order = counts.count(count => count == 0)
  traffic = outcome.traffic

  rows: List<List<Text>> = [
    [
      "jobs",
      "{finished} finished{by_when}, {outcome.canceled.size} canceled, {despite_cancel} canceled too late",
    ],
    ["starts", "{counts.size} in all, {in_order} in order, {counts.size - finished} interrupted"],
    ["more urgent", total_mean_and_worst(counts)],
    ["messages", "{traffic.sent} sent, {traffic.repeated} repeated, {traffic.lost} lost"],
  ]
  unicode.format_table(rows, [])
}

fn total_mean_and_worst(counts: [Size]) -> Text {
  worst = counts.max() else return "nothing started"
  total = counts.sum()
  "{total} in all, mean {mean(total, counts.size)}, worst {worst}"
}

// Words a mean to two places. It goes through a float, which may hold an exact half as a little
// less, so that it rounds down: 1/8 is 0.13, but 41/40 is 1.02.
//
// A total above `exact_above` is divided without a float, and then a half always rounds up. Only
// waits need that. Doing it for every mean would change how a half rounds in the largest runs.
fn mean(total: i128, count: Size, exact_above: i128? = none) -> Text {
  if total <= (exact_above else total) { return (F64(total) / F64(count)).to_fixed(2) }
  hundredths = (100 * total + count / 2) / count
  "{hundredths / 100}.{Int(hundredths % 100).zero_pad(2)}"
}

// Lists each band from the highest down, and then `all`, with a row for each way.
pub fn waits(ways: [Figures], bands: Bands, job_names: [Text]) -> Text uses nothing {
  var rows: List<List<Text>> = [["priority", "queues", "jobs", "mean", "p95", "worst", "worst job"]]
  if not bands.cuts.is_empty() {
    for band in reverse 0..bands.count() {
      for figures in ways {
        rows.push(wait_row(bands.label(band), figures.way, figures.by_band[band], job_names))
      }
    }
  }

  for figures in ways {
    rows.push(wait_row("all", figures.way, figures.all, job_names))
  }

  unicode.format_table(rows, [:left, :left, :right, :right, :right, :right])
}

fn wait_row(label: Str, way: Way, measured: Spread?, job_names: [Text]) -> List<Text> {
  some(Spread { jobs, total, p95, worst, worst_job }) =
    measured else return [label, way.name, "0", "-", "-", "-", "-"]
  mean_wait = mean(total, jobs, exact_above: max_float_wait)
  [label, way.name, "{jobs}", mean_wait, "{p95}", "{worst}", job_names[worst_job]]
}

pub fn totals(ways: [Figures]) -> Text uses nothing {
  var rows: List<List<Text>> = [
    ["queues", "finished", "by tick", "more urgent", "idle", "messages"],
  ]
  for figures in ways {
    rows.push([
      figures.way.name,
      "{figures.finished}",
      if figures.last_finish is some(tick) { "{tick}" } else { "-" },
      if figures.starts > 0 { mean(figures.more_urgent, figures.starts) } else { "-" },
      "{figures.idle}",
      "{figures.messages}",
    ])
  }

  unicode.format_table(rows, [:left, :right, :right, :right, :right, :right])
}
