// Adds up how long each job waits, in all and in each band. Time passes for all of the jobs in one
// step, and a job's ticks are added to its totals only when something happens to it.
import ./bands { Bands }
import ./jobs { JobId, Tick }
import ./observer { Seen }

// How many ticks each job has waited. A job that has neither waited nor started isn't listed.
pub type Totals = Map<JobId, Tick>

pub data Waits { by_band: List<Totals>, all: Totals }

// The job's totals cover the ticks before `since`.
pub data Watch { seen: Seen, since: Tick }

pub type Tally {
  pub readonly bands: Bands,
  pub readonly now: Tick = 0,
  pub readonly jobs: List<Watch> = [],  // By JobId.
  pub readonly waiting: Size = 0,
  totals: Waits,
}
  claim @totals.by_band.size == @bands.cuts.size + 1
  claim every watch in @jobs { watch.since <= @now }
  claim @waiting == @jobs.count(watch => waits(watch.seen))

  // A job's totals in the bands add up to its total in `all`.
  claim every id: JobId {
    @totals.by_band.sum(totals => totals.get(id) else 0) == (@totals.all.get(id) else 0)
  }

  claim every method { @bands == old @bands }
  claim every method except [advance] { @now == old @now }

// This spells out `is_waiting`, so that a slip there can't change the claims along with the code.
spec fn waits(seen: Seen) -> Bool { seen.stage is :not_started and not seen.job.is_canceled }

// A row is a band, or none for `all`. Returns the job's wait there so far, or none if the row
// doesn't count it.
spec fn Tally.waited(self, row: Size?, id: JobId) -> Int? {
  totals = if row is some(band) { try @totals.by_band.get(band) } else { @totals.all }
  if @jobs.get(id) is some(watch) and @is_waiting_in(row, id) and watch.since < @now {
    return Int(totals.get(id) else 0) + @now - watch.since
  }

  Int(try totals.get(id))
}

spec fn Tally.is_in(self, row: Size?, id: JobId) -> Bool {
  @jobs.get(id) is some(watch)
    and if row is some(band) { @bands.holds(band, watch.seen.job.priority) }
}

spec fn Tally.is_waiting_in(self, row: Size?, id: JobId) -> Bool {
  @is_in(row, id) and @jobs.get(id) is some(watch) and waits(watch.seen)
}

pub fn Tally.new(take bands: Bands) -> Tally {
  claim result.bands == bands and result.now == 0 and result.jobs.is_empty()
  claim every row: Size?, id: JobId { result.waited(row, id) is none }

  totals = Waits { by_band: List.filled(bands.count(), Totals()), all: Totals() }
  Tally { bands, totals }
}

// Lets the ticks from now until just before `to` pass, with the jobs as they are.
pub fn Tally.advance(edit self, to: Tick) {
  require to >= @now

  // Each of them is counted once for each waiting job in `all` and in its band, and nowhere else.
  claim @now == to and @jobs == old @jobs
  claim every row: Size?, id: JobId {
    before = (old self).waited(row, id)
    if @is_waiting_in(row, id) and to > old @now {
      @waited(row, id) == (before else 0) + to - old @now
    } else {
      @waited(row, id) == before
    }
  }

  @now = to
}

// Notes the next new job, or the newest version or stage of an earlier one.
pub fn Tally.note(edit self, seen: Seen) {
  require seen.job.id <= @jobs.size

  claim @jobs.get(seen.job.id)?.seen == seen
  claim every other: JobId {
    other == seen.job.id or @jobs.get(other) == (old @jobs).get(other)
  }

  // No wait is lost, counted again or moved to another band.
  claim every row: Size?, id: JobId { @waited(row, id) == (old self).waited(row, id) }

  if @jobs.get(seen.job.id) is some(earlier) {
    if earlier.seen.is_waiting() {
      @waiting -= 1
      band = @bands.band_of(earlier.seen.job.priority)
      if earlier.since < @now { @totals.add(band, seen.job.id, @now - earlier.since) }
    }

    @jobs[seen.job.id] = Watch { seen, since: @now }
  } else {
    @jobs.push(Watch { seen, since: @now })
  }

  if seen.is_waiting() { @waiting += 1 }
}

// A job that starts is counted in `all` and in its band, even if it never waited there.
pub fn Tally.count_start(edit self, started: JobId) {
  require started < @jobs.size

  claim @jobs == old @jobs
  claim every row: Size?, id: JobId {
    before = (old self).waited(row, id)
    @waited(row, id) == if id == started and @is_in(row, id) { before else 0 } else { before }
  }

  @totals.add(@bands.band_of(@jobs[started].seen.job.priority), started, 0)
}

pub fn Tally.into_waits(take self) -> Waits {
  require @waiting == 0

  claim every id: JobId { result.all.get(id) == @waited(none, id) }
  claim result.by_band.size == @bands.cuts.size + 1
  claim every band, totals in result.by_band {
    every id: JobId { totals.get(id) == @waited(band, id) }
  }

  take @totals
}

fn Waits.add(edit self, band: Size, id: JobId, ticks: Tick) {
  @by_band[band].get_or_insert(id, 0) += ticks
  @all.get_or_insert(id, 0) += ticks
}
