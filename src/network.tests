const perfect = Conditions { loss: 0, repeat: 0, min_delay: 2, max_delay: 2 }

fn numbered(number: Size) -> Envelope { Envelope { from: 0, to: 1, message: :request([number]) } }

// Returns a network on which messages numbered from 0 were all sent at tick 0.
fn after_sending(count: Size, conditions: Conditions) -> Network {
  var network = Network.new(conditions, random.new(1))
  for number in 0..count { network.send(numbered(number), 0) }
  network
}

fn Network.arrived(edit self, now: Tick) -> List<Size> {
  var numbers = List<Size>()
  while @deliver(now)?.message is some(:request(ids)) { numbers.extend(ids) }
  numbers
}

test "a perfect network delivers each message once, in order and on time" {
  var network = after_sending(3, perfect)
  expect network.next_arrival() == 2 and network.arrived(1) == []
  expect network.arrived(2) == [0, 1, 2] and network.next_arrival() is none
}

test "delays stay in their range, and reorder messages" {
  var network = after_sending(100, Conditions { ..perfect, max_delay: 5 })
  expect network.arrived(1) == []
  numbers = network.arrived(5)
  expect numbers.size == 100 and not numbers.is_sorted()
}

test "messages are lost and repeated about as often as was asked, and counted" {
  var network = after_sending(1000, Conditions { ..perfect, loss: 25, repeat: 20 })
  Traffic { sent, repeated, lost } = network.traffic
  expect sent == 1000 and 160 < repeated < 240 and 250 < lost < 350
  expect network.arrived(2).size == sent + repeated - lost
  expect after_sending(100, Conditions { ..perfect, loss: 100 }).next_arrival() is none
}

test "isolating either end loses messages until the longest isolation is over" {
  var network = Network.new(perfect, random.new(1))
  worker = each(0, 1)
  network.isolate(worker, 10)
  network.isolate(worker, 1)
  network.send(numbered(7), 5)
  expect network.arrived(7) == [] and network.traffic.lost == 1
  network.send(numbered(8), 10)
  expect network.arrived(12) == [8]
}
