// A network that loses, delays and repeats messages, but never invents or alters one.
import random
import ./layout { NodeId }
import ./message { Envelope }

pub type Percent = Int where 0 <= it <= 100
pub type Delay = u16 where it >= 1

pub data Weather {
  loss: Percent = 0,
  repeat: Percent = 0,
  max_delay: Delay = 1,  // in ticks. Each message draws its own, so they overtake each other.
}

pub data Traffic { sent: Int = 0, lost: Int = 0, repeated: Int = 0 }

// `order` breaks ties, so that a seed always gives the same run.
pub data Packet { due: Int, order: Int, envelope: Envelope }

pub type Network {
  rng: random.Rng,
  pub readonly weather: Weather = Weather {},
  cuts: Set<(NodeId, NodeId)> = Set(),
  packets: Heap<Packet> = Heap(),
  pub readonly traffic: Traffic = Traffic {},
  log: ProofOnly<List<(Envelope, Int)>> = proof_only([]),  // all that was ever sent, and when
}
  claim is_heap(@packets.items(), arrives_first)

pub spec fn Network.in_flight(self) -> [Packet] { @packets.items() }

pub spec fn Network.carries(self, envelope: Envelope) -> Bool {
  any packet in @packets.items() { packet.envelope == envelope }
}

pub spec fn Network.arrives_by(self, envelope: Envelope, tick: Int) -> Bool {
  any packet in @in_flight() { packet.envelope == envelope and packet.due <= tick }
}

// Says that the network was given this message at this tick, whatever became of it.
pub spec fn Network.was_sent(self, envelope: Envelope, tick: Int) -> Bool {
  @log.has((envelope, tick))
}

// Says that the network was given this message just now, and that it's due next tick if it's calm.
pub spec fn Network.has_dispatched(self, envelope: Envelope, now: Int) -> Bool {
  @was_sent(envelope, now) and (not @is_calm() or @arrives_by(envelope, now + 1))
}

pub spec fn keeps_log(earlier: Network, later: Network) -> Bool {
  every envelope: Envelope {
    every tick: Int {
      if earlier.was_sent(envelope, tick) { later.was_sent(envelope, tick) }
    }
  }
}

// Says that nothing is lost or delayed on the way, though it may be repeated.
pub spec fn Network.is_calm(self) -> Bool { @weather.loss == 0 and @weather.max_delay == 1 }

pub spec fn Network.is_cut(self, a: NodeId, b: NodeId) -> Bool { @cuts.has(link(a, b)) }

// Says that the link between a and b is now cut, or not, and that every other link is as it was.
pub spec fn only_set_link(
  earlier: Network,
  later: Network,
  a: NodeId,
  b: NodeId,
  is_cut: Bool,
) -> Bool {
  every x: NodeId {
    every y: NodeId {
      is_that_link = (x == a and y == b) or (x == b and y == a)
      later.is_cut(x, y) == if is_that_link { is_cut } else { earlier.is_cut(x, y) }
    }
  }
}

// Says that the only change is more packets, and that none of those is due until after `now`.
pub spec fn only_sent(earlier: Network, later: Network, now: Int) -> Bool {
  has_same_faults(earlier, later)
    and (every packet in earlier.in_flight() { later.in_flight().has(packet) })
    and every packet in later.in_flight() { packet.due > now or earlier.in_flight().has(packet) }
}

pub spec fn has_same_faults(a: Network, b: Network) -> Bool {
  a.weather == b.weather and identical(a.cuts, b.cuts)
}

pub fn Network.new(seed: Int) -> Network { Network { rng: random.new(seed) } }

pub fn Network.set_weather(edit self, weather: Weather) { @weather = weather }

// Nothing passes between the two nodes, in either direction, until the link is mended.
pub fn Network.cut(edit self, a: NodeId, b: NodeId) { @cuts.add(link(a, b)) }

pub fn Network.mend(edit self, a: NodeId, b: NodeId) { @cuts.swap_remove(link(a, b)) }

pub fn Network.end_faults(edit self) {
  claim @is_calm() and every a: NodeId {
    every b: NodeId { not @is_cut(a, b) }
  }

  @weather = Weather {}
  @cuts.clear()
}

pub fn Network.send(edit self, envelope: Envelope, now: Int) {
  claim every other: Envelope {
    if @carries(other) { other == envelope or (old self).carries(other) }
  }

  claim only_sent(old self, self, now)
  claim if @is_calm() { @arrives_by(envelope, now + 1) }
  claim @was_sent(envelope, now) and keeps_log(old self, self)

  @log = proof_only(@log + [(envelope, now)])
  @traffic.sent += 1

  // What a node sends to itself never leaves it, so the weather doesn't apply.
  weather = if envelope.from == envelope.to { Weather {} } else { @weather }
  if @rng.below(100) < weather.loss {
    @traffic.lost += 1
    return
  }

  @enqueue(envelope, now, weather)
  if @rng.below(100) < weather.repeat {
    @traffic.repeated += 1
    @enqueue(envelope, now, weather)
  }
}

fn Network.enqueue(edit self, envelope: Envelope, now: Int, weather: Weather) {
  due = now + @rng.between(1, weather.max_delay)
  @packets.push(Packet { due, order: @traffic.sent, envelope }, arrives_first)
}

// Returns the tick at which the next message is due, or none if nothing is in flight.
pub fn Network.next_due(self) -> Int? {
  claim every packet in @in_flight() { result is some(due) and due <= packet.due }
  claim if result is some(due) {
    any packet in @in_flight() { packet.due == due }
  }

  @packets.peek()?.due
}

// Removes the next message, and returns it unless it's lost to a cut link or a node that's down.
pub fn Network.arrive(edit self, down: Set<NodeId>) -> Envelope? {
  claim if result is some(envelope) { (old self).carries(envelope) and not down.has(envelope.to) }
  claim if result is some(envelope) { not @is_cut(envelope.from, envelope.to) }
  claim every other: Envelope {
    if @carries(other) { (old self).carries(other) }
  }

  claim has_same_faults(old self, self)
  claim every packet in @in_flight() { (old self).in_flight().has(packet) }

  // Only a packet that's due leaves, and only a fault loses it.
  claim every packet in (old self).in_flight() {
    sent = packet.envelope
    @in_flight().has(packet)
      or ((old self).next_due() == packet.due
        and (result == sent or down.has(sent.to) or @is_cut(sent.from, sent.to)))
  }

  Packet { envelope, .. } = try @packets.pop(arrives_first)
  if down.has(envelope.to) or @cuts.has(link(envelope.from, envelope.to)) {
    @traffic.lost += 1
    return none
  }

  envelope
}

fn link(a: NodeId, b: NodeId) -> (NodeId, NodeId) { (min(a, b), max(a, b)) }

fn arrives_first(a: Packet, b: Packet) -> Bool { (a.due, a.order) < (b.due, b.order) }
