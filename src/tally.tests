import ./bands { bands_of }
import ./jobs { Job, Priority }
import ./observer { Stage }

fn tally_at_nine() -> Tally { Tally.new(bands_of("9")) }

fn seen(id: JobId, priority: Priority, stage: Stage = :not_started) -> Seen {
  Seen { job: Job { id, work: 1, priority }, stage }
}

fn Tally.start(edit self, id: JobId, priority: Priority) {
  @note(seen(id, priority, :running))
  @count_start(id)
}

fn only(ticks: Tick) -> Totals { Map.of_pairs([(JobId(0), ticks)]) }

test "a job that's raised has waited in both bands, and their sum in all" {
  var tally = tally_at_nine()
  tally.note(seen(0, 1))
  tally.advance(28)
  tally.note(seen(0, 9))
  tally.advance(30)
  tally.start(0, 9)
  tally.advance(99)
  expect tally.into_waits() == Waits { by_band: [only(28), only(2)], all: only(30) }
}

test "a band counts a job that starts in it, and not one that passes through within a tick" {
  var tally = tally_at_nine()
  tally.note(seen(0, 1))
  tally.start(0, 9)
  expect tally.into_waits() == Waits { by_band: [Totals(), only(0)], all: only(0) }
}

test "an interrupted job adds to its total, until it's canceled" {
  var tally = tally_at_nine()
  tally.note(seen(0, 1))
  tally.advance(3)
  tally.start(0, 1)
  tally.advance(10)
  tally.note(seen(0, 1))
  tally.advance(14)
  expect tally.waiting == 1
  tally.note(Seen { job: seen(0, 1).job.changed(:cancel), stage: :not_started })
  tally.advance(99)
  expect tally.into_waits() == Waits { by_band: [only(7), Totals()], all: only(7) }
}
