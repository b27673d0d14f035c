// Words an outcome for people.
import unicode
import ./simulation { Outcome, Run }

// Lists the runs in the order that they ended, and then the canceled jobs. Only a finished run has
// a place in the completion order.
pub fn completion_order(outcome: Outcome, job_names: [Text]) -> Text uses nothing {
  var rows: List<List<Text>> = [
    ["order", "job", "priority", "worker", "moves", "start", "end", "more urgent", "note"],
  ]
  var finished = 0
  for run in outcome.runs {
    if run.ending is :finished { finished += 1 }
    start = run.start
    rows.push([
      if run.ending is :finished { "{finished}" } else { "-" },
      job_names[start.job.id],
      "{start.job.priority}",
      "{start.worker + 1}",
      "{start.moves}",
      "{start.at}",
      "{run.ended_at}",
      "{start.more_urgent}",
      notes(run).join(", "),
    ])
  }

  for id in outcome.canceled {
    rows.push(["-", job_names[id], "", "", "", "", "", "", "canceled"])
  }

  unicode.format_table(rows, [:right, :left, :right, :right, :right, :right, :right, :right])
}

fn notes(run: Run) -> List<Text> {
  start = run.start
  var found = List<Text>()
  if start.known.priority != start.job.priority {
    found.push("started as priority {start.known.priority}")
  }

  if start.job.is_canceled {
    found.push("started before its cancel arrived")
  } else if run.is_canceled {
    found.push("canceled while running")
  }

  if run.ending is :interrupted { found.push("interrupted by a crash") }
  found
}

pub fn summary(outcome: Outcome) -> Text uses nothing {
  finished = outcome.count_finished()
  despite_cancel = outcome.runs.count(run => run.ending is :finished and run.is_canceled)
  by_when = if outcome.last_finish() is some(tick) { " by tick {tick}" } else { "" }
  counts = outcome.runs.map(run => run.start.more_urgent)
  in_order = counts.count(count => count == 0)
  traffic = outcome.traffic

  rows: List<List<Text>> = [
    [
      "jobs",
      "{finished} finished{by_when}, {outcome.canceled.size} canceled, {despite_cancel} canceled too late",
    ],
    ["starts", "{counts.size} in all, {in_order} in order, {counts.size - finished} interrupted"],
    ["more urgent", spread(counts)],
    ["messages", "{traffic.sent} sent, {traffic.repeated} repeated, {traffic.lost} lost"],
  ]
  unicode.format_table(rows, [])
}

fn spread(counts: [Size]) -> Text {
  worst = counts.max() else return "nothing started"
  total = counts.sum()
  "{total} in all, mean {(F64(total) / F64(counts.size)).to_fixed(2)}, worst {worst}"
}
