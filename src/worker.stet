// The rules that each worker follows. A worker knows only its own ledger and what it's sent.
//
// A worker with jobs waiting sends a summary of them to a random peer now and then. The peer deals,
// hands over its own part, and requests the rest. Neither waits for the other, so a lost summary or
// request only puts the balancing off. Only handoffs are sent again.
import random
import ./dealing { Depth, deal }
import ./jobs { Job, JobId, Tick, Ticks, Urgency, WorkerId, is_in_order }
import ./ledger { Handoff, Ledger, Receipt }

pub type Message = summary(Summary) | request(List<JobId>) | handoff(Handoff) | receipt(Receipt)

pub type Summary { pub readonly made_at: Tick, pub readonly leading: List<Urgency> }
  claim is_in_order(@leading)

pub data Envelope { from: WorkerId, to: WorkerId, message: Message }

pub data Policy {
  worker_count: Size,
  depth: Depth,
  period: Ticks?,     // The time between a worker's summaries, or none if it's to send none.
  retry_after: Size,  // How long to wait for a receipt.
}

data Retry { due: Tick, handoff: Handoff }

// A crash loses every field that has a default.
pub type Worker {
  pub readonly ledger: Ledger,
  policy: Policy,
  rng: random.Rng,
  next_summary: Tick = 0,
  newest_summaries: Map<WorkerId, Tick> = Map(),
  retries: Deque<Retry> = Deque(),  // Each waits equally long, so they're in order.
  outbox: List<Envelope> = [],
}

pub fn Worker.new(id: WorkerId, policy: Policy, rng: random.Rng) -> Worker {
  Worker { ledger: Ledger.new(id), policy, rng }
}

// Starts again after a crash, from what's on disk.
pub fn Worker.restart(edit self, now: Tick) {
  disk = replace(edit @ledger, Ledger.new(@ledger.worker))
  self = Worker { ledger: disk, policy: @policy, rng: @rng }
  @ledger.recover()
  for handoff in @ledger.records.filter_map((id, _) => @ledger.unconfirmed(id)) {
    @send_handoff(handoff, now)
  }
}

pub fn Worker.start(edit self) -> Job? { @ledger.start() }

pub fn Worker.finish(edit self) { @ledger.finish() }

pub fn Worker.take_outbox(edit self) -> List<Envelope> { replace(edit @outbox, []) }

// Takes in a new job, or a change to one that was submitted here.
pub fn Worker.submit(edit self, job: Job, now: Tick) {
  owed = @ledger.unconfirmed(job.id)
  @ledger.submit(job)
  @forward_news(job.id, owed, now)
}

pub fn Worker.receive(edit self, envelope: Envelope, now: Tick) {
  match envelope.message {
    :summary(summary) => @answer(summary, envelope.from, now)
    :request(ids) => @hand_over(ids, envelope.from, now)
    :handoff(handoff) => {
      owed = @ledger.unconfirmed(handoff.job.id)
      receipt = @ledger.receive(handoff)
      @send(handoff.from, :receipt(receipt))
      @forward_news(handoff.job.id, owed, now)
    }
    :receipt(receipt) => @ledger.confirm(receipt)
  }
}

// Returns when `run_timers` next has something to do, which may be now or earlier.
pub fn Worker.next_timer(self) -> Tick? {
  retry = @retries.first()?.due
  if not @wants_exchange() { return retry }
  min(@next_summary, retry else @next_summary)
}

// Call this after `start`, so that a summary only ever comes from a busy worker.
pub fn Worker.run_timers(edit self, now: Tick) {
  while @retries.first() is some(retry) and retry.due <= now {
    handoff = retry.handoff
    _ = @retries.pop_front()
    if @ledger.unconfirmed(handoff.job.id) == handoff { @send_handoff(handoff, now) }
  }

  if @wants_exchange() and @next_summary <= now and @policy.period is some(period) {
    @next_summary = now + period
    peer = (@ledger.worker + @rng.between(1, @policy.worker_count - 1)) % @policy.worker_count
    @send(peer, :summary(Summary { made_at: now, leading: @ledger.leading(@policy.depth) }))
  }
}

fn Worker.wants_exchange(self) -> Bool {
  @policy.period is not none and @policy.worker_count > 1 and @ledger.has_waiting()
}

fn Worker.answer(edit self, summary: Summary, peer: WorkerId, now: Tick) {
  // To deal twice against one summary would be safe, but would give away too much.
  if @newest_summaries.get(peer) is some(newest) and summary.made_at <= newest { return }
  @newest_summaries[peer] = summary.made_at

  is_idle = @ledger.running is none and not @ledger.has_waiting()
  moves = deal(@ledger.leading(@policy.depth), summary.leading, @policy.depth, is_idle)
  @hand_over(moves.give, peer, now)
  if not moves.ask_for.is_empty() { @send(peer, :request(moves.ask_for)) }
}

// Gives away those of the jobs that are still waiting here.
fn Worker.hand_over(edit self, ids: [JobId], peer: WorkerId, now: Tick) {
  for id in ids {
    if @ledger.hand_over(id, peer) is some(handoff) { @send_handoff(handoff, now) }
  }
}

// Sends a change on after a job that has left. `owed` is the handoff that was already being sent.
fn Worker.forward_news(edit self, id: JobId, owed: Handoff?, now: Tick) {
  if @ledger.unconfirmed(id) is some(handoff) and owed != handoff { @send_handoff(handoff, now) }
}

fn Worker.send_handoff(edit self, handoff: Handoff, now: Tick) {
  @send(handoff.to, :handoff(handoff))
  @retries.push_back(Retry { due: now + @policy.retry_after, handoff })
}

fn Worker.send(edit self, to: WorkerId, take message: Message) {
  @outbox.push(Envelope { from: @ledger.worker, to, message })
}
