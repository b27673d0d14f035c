// A simulated network that loses, repeats, delays and so reorders messages.
import random
import ./jobs { Tick, Ticks, WorkerId }
import ./worker { Envelope }

pub type Percent = Int where 0 <= it <= 100

pub data Conditions { loss: Percent, repeat: Percent, min_delay: Ticks, max_delay: Ticks }
  where min_delay <= max_delay

// A repeated message is two copies, either of which may be lost.
pub data Traffic { sent: Size = 0, repeated: Size = 0, lost: Size = 0 }

// The serial number orders the messages that arrive in one tick.
data InFlight { arrives: Tick, serial: Size, envelope: Envelope }

fn is_earlier(a: InFlight, b: InFlight) -> Bool { (a.arrives, a.serial) < (b.arrives, b.serial) }

pub type Network {
  pub readonly traffic: Traffic = Traffic {},
  conditions: Conditions,
  rng: random.Rng,
  in_flight: Heap<InFlight> = Heap(),
  isolated_until: Map<WorkerId, Tick> = Map(),
}

pub fn Network.new(conditions: Conditions, rng: random.Rng) -> Network {
  Network { conditions, rng }
}

// Until that tick, every message that would leave or reach this worker is lost.
pub fn Network.isolate(edit self, worker: WorkerId, until: Tick) {
  edit end = @isolated_until.get_or_insert(worker, until)
  end = max(end, until)
}

pub fn Network.send(edit self, take envelope: Envelope, now: Tick) {
  @traffic.sent += 1
  if @happens(@conditions.repeat) {
    @traffic.repeated += 1
    @launch(envelope, now)
  }

  @launch(envelope, now)
}

pub fn Network.next_arrival(self) -> Tick? { @in_flight.peek()?.arrives }

// Removes and returns the next message that has arrived by now.
pub fn Network.deliver(edit self, now: Tick) -> Envelope? {
  while @next_arrival() is some(arrives) and arrives <= now {
    envelope = (try @in_flight.pop(is_earlier)).envelope
    if not @is_isolated(envelope.to, now) { return envelope }
    @traffic.lost += 1
  }

  none
}

fn Network.launch(edit self, take envelope: Envelope, now: Tick) {
  if @is_isolated(envelope.from, now) or @happens(@conditions.loss) {
    @traffic.lost += 1
    return
  }

  arrives = now + @rng.between(@conditions.min_delay, @conditions.max_delay)
  @in_flight.push(InFlight { arrives, serial: @traffic.sent, envelope }, is_earlier)
}

fn Network.is_isolated(self, worker: WorkerId, now: Tick) -> Bool {
  @isolated_until.get(worker) is some(end) and now < end
}

fn Network.happens(edit self, chance: Percent) -> Bool { @rng.below(100) < chance }
