import ./message { Record }

fn numbered(number: Int, from: NodeId = 0, to: NodeId = 1) -> Envelope {
  Envelope {
    from,
    to,
    message: :store(Record { reference: "{number}", object: "a", treatment: "" }),
  }
}

const thousand = List.filled_by(1000, number => numbered(number))

// Sends them all at tick 0, and returns the ones that arrive.
fn Network.pass(edit self, envelopes: [Envelope], down: Set<NodeId> = Set()) -> List<Envelope> {
  for envelope in envelopes { @send(envelope, 0) }
  var arrived = List<Envelope>()
  while @next_due() is some(due) {
    expect 1 <= due <= @weather.max_delay
    if @arrive(down) is some(envelope) { arrived.push(envelope) }
  }

  arrived
}

fn network_with(weather: Weather) -> Network { Network { rng: random.new(1), weather } }

test "a calm network delivers everything once, in order" {
  var network = Network.new(1)
  expect network.pass(thousand) == thousand
}

test "messages are lost and repeated at the given rates" {
  var network = network_with(Weather { loss: 30, repeat: 50 })
  arrived = network.pass(thousand)
  Traffic { sent, lost, repeated } = network.traffic
  expect sent == 1000 and 250 <= lost <= 350 and 300 <= repeated <= 400
  expect arrived.size == sent - lost + repeated and Set.of(arrived).size == sent - lost
}

test "delays reorder messages, and lose none" {
  var network = network_with(Weather { max_delay: 5 })
  arrived = network.pass(thousand)
  expect arrived != thousand and arrived.size == 1000 and Set.of(arrived) == Set.of(thousand)
}

test "delays take every value from 1 to the limit" {
  max_delay = each(1, 2, 9, 50)
  var network = network_with(Weather { max_delay: u16(max_delay) }), delays = Set<Int>()
  for envelope in thousand { network.send(envelope, 0) }
  while network.next_due() is some(due) {
    delays.add(due)
    _ = network.arrive(Set())
  }

  expect delays.keys() == List.filled_by(max_delay, at => at + 1)
}

test "a cut stops both directions of one link, until it's mended" {
  var network = Network.new(1)
  envelopes = [numbered(1, 0, 1), numbered(2, 1, 0), numbered(3, 0, 2)]
  network.cut(1, 0)
  expect network.pass(envelopes) == envelopes[2..]
  network.mend(0, 1)
  expect network.pass(envelopes) == envelopes
}

test "nothing reaches a node that's down" {
  var network = Network.new(1)
  expect network.pass(thousand, down: Set.of([1])).is_empty() and network.traffic.lost == 1000
}

test "the weather spares what a node sends to itself" {
  var network = network_with(Weather { loss: 100 })
  expect network.pass([numbered(1, 0, 1), numbered(2, 0, 0)]) == [numbered(2, 0, 0)]
}
