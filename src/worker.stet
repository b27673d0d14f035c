// The rules that each worker follows. A worker knows only its own ledger and what it's sent.
//
// A worker with jobs waiting sends a summary of them to a random peer now and then. The peer deals,
// hands over its own part, and requests the rest. Neither waits for the other, so a lost summary or
// request only puts the balancing off. Only handoffs are sent again.
import random
import ./dealing { Depth, deal }
import ./jobs { Job, JobId, Tick, Ticks, Urgency, WorkerId, is_in_order }
import ./ledger {
  Handoff, Ledger, Receipt, Record, follows, has_heard, has_placed, has_recovered, has_same_jobs,
  has_started,
}

pub type Message = summary(Summary) | request(List<JobId>) | handoff(Handoff) | receipt(Receipt)

pub type Summary { pub readonly made_at: Tick, pub readonly leading: List<Urgency> }
  claim is_in_order(@leading)

pub data Envelope { from: WorkerId, to: WorkerId, message: Message }

pub data Policy {
  worker_count: Size,
  depth: Depth,
  period: Ticks?,     // The time between a worker's summaries, or none if it's to send none.
  retry_after: Size,  // How long to wait for a receipt.
}

data Retry { due: Tick, handoff: Handoff }

// What a worker has to send, now and again later. It's apart from Worker, whose claims don't hold
// between a write to the ledger and the handoff that has to follow it.
type Mail { retry_after: Size, outbox: List<Envelope> = [], retries: Deque<Retry> = Deque() }
  // Each retry waits equally long, so they're in order.
  claim every later, retry in @retries.items() {
    every earlier in 0..later { @retries.items()[earlier].due <= retry.due }
  }

// A crash loses the mail, and every field that has a default.
pub type Worker {
  pub readonly ledger: Ledger,
  policy: Policy,
  rng: random.Rng,
  mail: Mail,
  next_summary: Tick = 0,
  newest_summaries: Map<WorkerId, Tick> = Map(),
}
  // The ledger's own rules hold here too, where code could put another ledger in its place.
  claim every method { follows(@ledger, old @ledger) and @policy == old @policy }
  claim every method except [hear_own, hear_failed_over, receive] {
    has_same_jobs(@ledger, old @ledger)
  }
  claim every method except [start, finish, restart] { @ledger.running == (old @ledger).running }

  // Only these write to the ledger, and the cluster's proof drives each of them. To add one here,
  // add it to Cluster too.
  claim every pub method except [hear_own, hear_failed_over, receive, start, finish, restart] {
    identical(@ledger, old @ledger)
  }

  // Every handoff that's still owed has a retry waiting.
  claim every id, record in @ledger.records {
    if record.place is :sending(_) { @mail.will_retry(@ledger, id) }
  }

  // A handoff is sent as soon as it's owed.
  claim every method {
    every handoff: Handoff {
      if @ledger.owes(handoff) and not (old @ledger).owes(handoff) { @mail.is_sending(handoff) }
    }
  }

  // A retry is never put off, and a message is never taken back.
  claim every method except [restart, run_timers] {
    (old @mail).retries.items().is_prefix_of(@mail.retries.items())
  }
  claim every method except [restart, take_outbox] { (old @mail).outbox.is_prefix_of(@mail.outbox) }

  // A summary lists the most urgent waiting jobs in order, and a handoff is one that's owed.
  claim every method {
    every envelope in @mail.outbox {
      (old @mail).outbox.has(envelope) or match envelope.message {
        :summary(summary) => @ledger.is_led_by(summary.leading, @policy.depth)
        :handoff(handoff) => @ledger.owes(handoff)
        :request(_) | :receipt(_) => true
      }
    }
  }

  // Only an answer is remembered as one, and only sending a summary puts off the next.
  claim every pub method except [restart, receive] {
    identical(@newest_summaries, old @newest_summaries)
  }
  claim every method except [restart, run_timers] { @next_summary == old @next_summary }

  // A request or a receipt is only ever a reply.
  claim every method except [receive, answer] {
    every envelope in @mail.outbox {
      envelope.message is not :request(_) | :receipt(_) or (old @mail).outbox.has(envelope)
    }
  }

  // With exchanges off, a worker that's sent nothing sends nothing.
  claim every pub method except [receive] {
    if (old self).is_apart() { @is_apart() }
  }

pub spec fn Worker.outbox(self) -> [Envelope] { @mail.outbox }

// Whether exchanges are off, no job has left this worker, and it has nothing to send.
pub spec fn Worker.is_apart(self) -> Bool {
  @policy.period is none
    and @mail.outbox.is_empty()
    and every _, record in @ledger.records { record.place is not :sending(_) | :sent(_) }
}

spec fn Mail.is_sending(self, handoff: Handoff) -> Bool {
  @outbox.has(Envelope { from: handoff.from, to: handoff.to, message: :handoff(handoff) })
}

spec fn Mail.will_retry(self, ledger: Ledger, id: JobId) -> Bool {
  any retry in @retries.items() { retry.handoff.job.id == id and ledger.owes(retry.handoff) }
}

// Whether just those of the jobs that were waiting have been given to the peer.
spec fn has_given(after: Ledger, before: Ledger, ids: [JobId], peer: WorkerId) -> Bool {
  every id: JobId {
    after.records.get(id)
      == if ids.has(id) and before.records.get(id) is some(record) and record.place is :waiting {
        Record { ..record, place: :sending(peer) }
      } else {
        before.records.get(id)
      }
  }
}

spec fn has_failed_over_after(ledger: Ledger, id: JobId, tick: Tick) -> Bool {
  ledger.records.get(id)?.job.failed_over_at is some(submitted) and submitted > tick
}

spec fn Worker.has_waiting(self) -> Bool {
  any _, record in @ledger.records { record.place is :waiting }
}

spec fn Worker.has_work_to_share(self) -> Bool {
  @policy.period is not none and @policy.worker_count > 1 and @has_waiting()
}

pub fn Worker.new(id: WorkerId, policy: Policy, rng: random.Rng) -> Worker {
  claim result.ledger.worker == id and result.ledger.records.is_empty() and result.policy == policy
  claim result.newest_summaries.is_empty() and result.next_summary == 0

  Worker { ledger: Ledger.new(id), policy, rng, mail: Mail { retry_after: policy.retry_after } }
}

// Starts again after a crash, from what's on disk.
pub fn Worker.restart(edit self, now: Tick) {
  claim has_recovered(@ledger, old @ledger)
  claim @newest_summaries.is_empty() and @next_summary <= now
  claim every handoff: Handoff {
    if @ledger.owes(handoff) { @mail.is_sending(handoff) }
  }

  @ledger.recover()

  var mail = Mail { retry_after: @policy.retry_after }
  owed = @ledger.all_unconfirmed()
  for at, handoff in owed {
    invariant every done in owed[..at] {
      mail.is_sending(done) and mail.will_retry(@ledger, done.job.id)
    }

    mail.send_handoff(handoff, now)
  }

  self = Worker { ledger: @ledger, policy: @policy, rng: @rng, mail }
}

pub fn Worker.start(edit self) -> Job? {
  claim has_started(@ledger, old @ledger, result)

  @ledger.start()
}

pub fn Worker.finish(edit self) {
  claim (old @ledger).running is some(id) and has_placed(@ledger, old @ledger, id, :finished)

  @ledger.finish()
}

pub fn Worker.take_outbox(edit self) -> List<Envelope> {
  claim result == (old @mail).outbox and @mail.outbox.is_empty()

  replace(edit @mail.outbox, [])
}

// Takes in a new job, or a change or a cancel of one, as the job's own worker.
pub fn Worker.hear_own(edit self, job: Job, now: Tick) {
  claim has_heard(@ledger, old @ledger, job)

  @mail.forward_news(@ledger.hear_own(job), now)
}

// Takes in a change or a cancel of a job whose own worker is another.
pub fn Worker.hear_failed_over(edit self, job: Job, now: Tick) {
  claim has_heard(@ledger, old @ledger, job)

  @mail.forward_news(@ledger.hear_failed_over(job), now)
}

pub fn Worker.receive(edit self, envelope: Envelope, now: Tick) {
  spec peer = envelope.from

  // It deals once against each summary, gives the peer its share, and asks for its own. But it
  // keeps any job that failed over after the summary was made.
  claim if envelope.message is :summary(summary) {
    if (old @newest_summaries).get(peer) is some(newest) and summary.made_at <= newest {
      identical(self, old self)
    } else {
      is_idle = (old @ledger).running is none and not (old self).has_waiting()
      moves = deal((old @ledger).leading(@policy.depth), summary.leading, @policy.depth, is_idle)
      request = Envelope { from: @ledger.worker, to: peer, message: :request(moves.ask_for) }
      share = moves.give.filter(id => not has_failed_over_after(old @ledger, id, summary.made_at))
      has_given(@ledger, old @ledger, share, peer)
        and (moves.ask_for.is_empty() or @mail.outbox.has(request))
        and (every reply in @mail.outbox {
          reply.message is not :request(_) or reply == request or (old @mail).outbox.has(reply)
        })
        and @newest_summaries.get(peer) == summary.made_at
    }
  }

  // It remembers no other summary as answered, and asks for jobs at no other time.
  claim every other: WorkerId {
    (other == peer and envelope.message is :summary(_))
      or @newest_summaries.get(other) == (old @newest_summaries).get(other)
  }

  claim envelope.message is :summary(_) or every reply in @mail.outbox {
    reply.message is not :request(_) or (old @mail).outbox.has(reply)
  }

  claim if envelope.message is :request(ids) { has_given(@ledger, old @ledger, ids, peer) }

  // It takes in every handoff and says so, and a receipt settles the handoff that it's for.
  claim if envelope.message is :handoff(handoff) {
    has_heard(@ledger, old @ledger, handoff.job) and any reply in @mail.outbox {
      reply.to == handoff.from and reply.message is :receipt(receipt) and receipt.handoff == handoff
    }
  }

  claim if envelope.message is :receipt(receipt) {
    has_same_jobs(@ledger, old @ledger) and not @ledger.owes(receipt.handoff)
  }

  // It writes no receipt but the one for this handoff.
  claim every reply in @mail.outbox {
    if reply.message is :receipt(receipt) and not (old @mail).outbox.has(reply) {
      envelope.message is :handoff(handoff) and receipt.handoff == handoff
    }
  }

  match envelope.message {
    :summary(summary) => @answer(summary, envelope.from, now)
    :request(ids) => @hand_over(ids, envelope.from, now)
    :handoff(handoff) => {
      (receipt, onward) = @ledger.receive(handoff)
      @mail.send(@ledger.worker, handoff.from, :receipt(receipt))
      @mail.forward_news(onward, now)
    }
    :receipt(receipt) => @ledger.confirm(receipt)
  }
}

// Returns when `run_timers` next has something to do, which may be now or earlier.
pub fn Worker.next_timer(self) -> Tick? {
  claim every retry in @mail.retries.items() { result is some(due) and due <= retry.due }
  claim if @has_work_to_share() { result is some(due) and due <= @next_summary }

  retry = @mail.retries.first()?.due
  if not @wants_exchange() { return retry }
  min(@next_summary, retry else @next_summary)
}

// Call this after `start`, so that a summary only ever comes from a busy worker.
pub fn Worker.run_timers(edit self, now: Tick) {
  // A handoff that's still owed is sent again if its retry is due, and otherwise keeps that retry.
  claim every retry in (old @mail).retries.items() {
    if @ledger.owes(retry.handoff) {
      if retry.due <= now {
        @mail.is_sending(retry.handoff)
      } else {
        @mail.retries.items().has(retry)
      }
    }
  }

  // When a summary is due, one goes to another worker, and the next is due a period later.
  claim if @has_work_to_share() and old @next_summary <= now {
    @mail.outbox.last() is some(envelope)
      and envelope.message is :summary(summary)
      and summary.made_at == now
      and @ledger.is_led_by(summary.leading, @policy.depth)
      and envelope.from == @ledger.worker
      and envelope.to != @ledger.worker
      and envelope.to < @policy.worker_count
      and @policy.period is some(period)
      and @next_summary == now + period
  } else {
    @next_summary == old @next_summary
  }

  while @mail.retries.first() is some(retry) and retry.due <= now {
    invariant every earlier in (old @mail).retries.items() {
      if @ledger.owes(earlier.handoff) {
        @mail.retries.items().has(earlier)
          or (earlier.due <= now and @mail.is_sending(earlier.handoff))
      }
    }

    handoff = retry.handoff
    _ = @mail.retries.pop_front()
    if @ledger.unconfirmed(handoff.job.id) == handoff { @mail.send_handoff(handoff, now) }
  }

  if @wants_exchange() and @next_summary <= now and @policy.period is some(period) {
    @next_summary = now + period
    peer = (@ledger.worker + @rng.between(1, @policy.worker_count - 1)) % @policy.worker_count
    summary = Summary { made_at: now, leading: @ledger.leading(@policy.depth) }
    @mail.send(@ledger.worker, peer, :summary(summary))
  }
}

fn Worker.wants_exchange(self) -> Bool {
  @policy.period is not none and @policy.worker_count > 1 and @ledger.has_waiting()
}

fn Worker.answer(edit self, summary: Summary, peer: WorkerId, now: Tick) {
  // To deal twice against one summary would be safe, but would give away too much.
  if @newest_summaries.get(peer) is some(newest) and summary.made_at <= newest { return }
  @newest_summaries[peer] = summary.made_at

  is_idle = @ledger.running is none and not @ledger.has_waiting()
  moves = deal(@ledger.leading(@policy.depth), summary.leading, @policy.depth, is_idle)

  // The peer may have been down since before a job failed over, unless its summary is as new.
  give = moves.give.filter(id => {
    not (@ledger.records[id].job.failed_over_at is some(at) and summary.made_at < at)
  })

  @hand_over(give, peer, now)
  if not moves.ask_for.is_empty() { @mail.send(@ledger.worker, peer, :request(moves.ask_for)) }
}

// Gives away those of the jobs that are still waiting here.
fn Worker.hand_over(edit self, ids: [JobId], peer: WorkerId, now: Tick) {
  claim has_given(@ledger, old @ledger, ids, peer)

  for at, id in ids {
    invariant has_given(@ledger, old @ledger, ids[..at], peer)

    if @ledger.hand_over(id, peer) is some(handoff) { @mail.send_handoff(handoff, now) }
  }
}

// Sends a change on after a job that has left, if the ledger has returned a handoff for that.
fn Mail.forward_news(edit self, onward: Handoff?, now: Tick) {
  if onward is some(handoff) { @send_handoff(handoff, now) }
}

fn Mail.send_handoff(edit self, handoff: Handoff, now: Tick) {
  due = now + @retry_after
  if @retries.last() is some(last) and last.due > due { panic("time never goes back") }
  @send(handoff.from, handoff.to, :handoff(handoff))
  @retries.push_back(Retry { due, handoff })
}

fn Mail.send(edit self, from: WorkerId, to: WorkerId, take message: Message) {
  @outbox.push(Envelope { from, to, message })
}
