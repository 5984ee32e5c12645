// Proves that the work gets done, and by when. Nothing here is ever run.
//
// Each copy that's owed to an owner has a tick by which it will be there, judging by where it is
// now. No event puts that tick off, and the clock can't pass it, so the copy arrives.
part of cluster

// A coordinator lets one retry go by, sends at the next, and has its receipt two ticks later. This
// is README.md's promise, so it's written out and doesn't follow `retry_interval`.
pub const catch_up_ticks = 42

// Says that two nodes can talk, whatever else is down or cut.
pub spec fn Cluster.can_talk(self, a: NodeId, b: NodeId) -> Bool {
  @network.is_calm() and not (@down.has(a) or @down.has(b) or @network.is_cut(a, b))
}

pub spec fn Cluster.has_no_faults(self) -> Bool {
  every a: NodeId {
    every b: NodeId { @can_talk(a, b) }
  }
}

// Says that each coordinator and fallback has got its copies to every owner that it could talk to.
pub spec fn has_caught_up(earlier: Cluster, later: Cluster) -> Bool {
  every id, was in earlier.nodes {
    (every replica in was.disk.awaited {
      if earlier.can_talk(id, replica.owner) { later.nodes[id].disk.receipts.has(replica) }
    })
      and every replica, _ in was.disk.hints {
        if earlier.can_talk(id, replica.owner) { is_stored(later.nodes, replica) }
      }
  }
}

// Says that time may have passed, but that nobody has changed a fault or put a delivery off.
pub spec fn ran_undisturbed(earlier: Cluster, later: Cluster) -> Bool {
  opaque
  keeps_schedule(earlier, later) and forgets_nothing(earlier, later)
}

pub proof fn runs_join(first: Cluster, second: Cluster, third: Cluster) {
  about ran_undisturbed(first, second), ran_undisturbed(second, third)
  claim if ran_undisturbed(first, second) and ran_undisturbed(second, third) {
    ran_undisturbed(first, third)
  }
}

pub proof fn catches_up(earlier: Cluster, later: Cluster) {
  require ran_undisturbed(earlier, later), later.now > earlier.now + catch_up_ticks
  claim has_caught_up(earlier, later)

  tick = earlier.now + catch_up_ticks
  prove every id, was in earlier.nodes {
    every replica in was.disk.awaited {
      if earlier.can_talk(id, replica.owner) {
        earlier.has_receipt_by(id, replica, tick)
          and later.has_receipt_by(id, replica, tick)
          and not later.nodes[id].disk.awaited.has(replica)
          and later.nodes[id].disk.accepted.has(replica.record)
      }
    }
  }

  prove every id, was in earlier.nodes {
    every replica, _ in was.disk.hints {
      if earlier.can_talk(id, replica.owner) {
        earlier.hands_over_by(id, replica, tick) and later.hands_over_by(id, replica, tick)
      }
    }
  }
}

pub proof fn confirms_everything(earlier: Cluster, later: Cluster) {
  require ran_undisturbed(earlier, later), has_caught_up(earlier, later), earlier.has_no_faults()
  claim every id, node in later.nodes {
    every record in earlier.nodes[id].disk.accepted {
      node.status(record) == :confirmed and every owner in later.layout.owners(record.object) {
        is_stored(later.nodes, Replica { record, owner })
      }
    }
  }

  prove every id, node in later.nodes {
    every record in earlier.nodes[id].disk.accepted {
      every owner in later.layout.owners(record.object) {
        node.disk.receipts.has(Replica { record, owner })
      }
    }
  } by {
    prove earlier.can_talk(id, owner)
    prove earlier.nodes[id].disk.awaited.has(Replica { record, owner })
      or earlier.nodes[id].disk.receipts.has(Replica { record, owner })
    prove keeps_everything(earlier.nodes[id].disk, node.disk)
  }
}

// Says that the owner's receipt will be on the coordinator's disk by this tick.
spec fn Cluster.has_receipt_by(self, id: NodeId, replica: Replica, tick: Int) -> Bool {
  receipt = Envelope { from: replica.owner, to: id, message: :stored(replica.record) }
  not @nodes[id].disk.awaited.has(replica)
    or @network.arrives_by(receipt, tick)
    or @network.arrives_by(delivery(id, replica), tick - 1)
    or (@nodes[id].is_chasing(replica) and @next_retry + 2 <= tick)
    or @next_retry + retry_interval + 2 <= tick
}

// Says that a fallback's copy will be on its owner's disk by this tick.
spec fn Cluster.hands_over_by(self, id: NodeId, replica: Replica, tick: Int) -> Bool {
  is_stored(@nodes, replica)
    or @network.arrives_by(delivery(id, replica), tick)
    or (@nodes[id].disk.hints.has(replica) and @next_retry + 1 <= tick)
}

// Says that the faults are as they were, and that whatever was due by some tick still is.
spec fn keeps_schedule(earlier: Cluster, later: Cluster) -> Bool {
  later.layout == earlier.layout
    and identical(later.down, earlier.down)
    and has_same_faults(earlier.network, later.network)
    and every id in 0..earlier.nodes.size {
      every replica: Replica {
        every tick: Int {
          if earlier.can_talk(id, replica.owner)
              and earlier.layout.owners(replica.record.object).has(replica.owner) {
            (not earlier.nodes[id].disk.accepted.has(replica.record)
                or not earlier.has_receipt_by(id, replica, tick)
                or later.has_receipt_by(id, replica, tick))
              and (not earlier.hands_over_by(id, replica, tick)
                or later.hands_over_by(id, replica, tick))
          }
        }
      }
    }
}

// Says that a node that's up has just given the network all of its retries, whatever the weather:
// as a coordinator, as a fallback and for its open reads. If it's calm, they arrive a tick later.
spec fn has_dispatched_retries(earlier: Cluster, later: Cluster, id: NodeId) -> Bool {
  opaque
  was = earlier.nodes[id]
  earlier.down.has(id)
    or ((every replica in was.disk.awaited {
      later.nodes[id].is_chasing(replica)
        and (not was.is_chasing(replica)
          or (later.network.has_dispatched(delivery(id, replica), later.now)
            and later.has_asked_a_fallback(id, replica)))
    })
      and (every replica, _ in was.disk.hints {
        later.network.has_dispatched(delivery(id, replica), later.now)
      })
      and every read: Read {
        every owner: NodeId {
          if was.reads.waits_for(read, owner, earlier.layout) {
            later.network.has_dispatched(
              Envelope { from: id, to: owner, message: :ask(read) },
              later.now,
            )
          }
        }
      })
}

// Says that a coordinator has just asked a fallback to hold a copy, if there's any but itself.
spec fn Cluster.has_asked_a_fallback(self, id: NodeId, replica: Replica) -> Bool {
  fallbacks = @layout.fallbacks(replica.record.object)
  (every fallback in fallbacks { fallback == id }) or any to in fallbacks {
    to != id and @network.has_dispatched(Envelope { from: id, to, message: :hold(replica) }, @now)
  }
}

// Says that nodes have sent messages and begun to chase owners, and that nothing else has changed.
spec fn only_retried(earlier: Cluster, later: Cluster) -> Bool {
  (later.layout, later.now, later.next_retry) == (earlier.layout, earlier.now, earlier.next_retry)
    and identical(later.down, earlier.down)
    and only_sent(earlier.network, later.network, earlier.now)
    and keeps_log(earlier.network, later.network)
    and every id, was in earlier.nodes {
      identical(later.nodes[id].disk, was.disk)
        and identical(later.nodes[id].reads, was.reads)
        and every replica in was.disk.awaited {
          if was.is_chasing(replica) { later.nodes[id].is_chasing(replica) }
        }
    }
}

// One node's retries neither undo those of the nodes before it, nor depend on them.
proof fn retries_join(earlier: Cluster, so_far: Cluster, later: Cluster, id: NodeId) {
  require only_retried(earlier, so_far), only_retried(so_far, later), id < earlier.nodes.size
  require has_dispatched_retries(so_far, later, id)
  require every done in 0..id { has_dispatched_retries(earlier, so_far, done) }
  claim every done in 0..=id { has_dispatched_retries(earlier, later, done) }

  prove every sent: Envelope {
    if so_far.network.has_dispatched(sent, so_far.now) {
      later.network.has_dispatched(sent, later.now)
    }
  }

  prove every done in 0..id { has_dispatched_retries(earlier, later, done) }
  prove has_dispatched_retries(earlier, later, id)
}

// Whatever was relying on this retry can now rely on the message that it sent, or on the next one.
proof fn retries_keep_schedule(earlier: Cluster, retried: Cluster, later: Cluster) {
  require earlier.now == earlier.next_retry, only_retried(earlier, retried)
  require every id in 0..earlier.nodes.size { has_dispatched_retries(earlier, retried, id) }
  require identical(later, Cluster { ..retried, next_retry: later.next_retry })
  require later.next_retry == earlier.next_retry + retry_interval
  claim keeps_schedule(earlier, later)

  prove every sent: Envelope {
    every tick: Int {
      if earlier.network.arrives_by(sent, tick) { later.network.arrives_by(sent, tick) }
    }
  }

  prove every id, was in earlier.nodes {
    every replica in was.disk.awaited {
      if earlier.can_talk(id, replica.owner) {
        later.nodes[id].is_chasing(replica)
          and (not was.is_chasing(replica)
            or later.network.arrives_by(delivery(id, replica), later.now + 1))
      }
    }
  }

  prove every id, was in earlier.nodes {
    every replica, _ in was.disk.hints {
      if earlier.can_talk(id, replica.owner) {
        later.network.arrives_by(delivery(id, replica), later.now + 1)
      }
    }
  }
}

// Says that a copy or a receipt has had its effect on the node that it was for.
spec fn Cluster.has_taken(self, earlier: Cluster, envelope: Envelope, reply: Envelope?) -> Bool {
  match envelope.message {
    :store(record) => not @layout.owners(record.object).has(envelope.to)
      or (is_stored(@nodes, Replica { record, owner: envelope.to })
        and reply == Envelope { from: envelope.to, to: envelope.from, message: :stored(record) })
    :stored(record) => envelope.to >= @nodes.size
      or envelope.to >= earlier.nodes.size
      or not earlier.nodes[envelope.to].disk.accepted.has(record)
      or not @nodes[envelope.to].disk.awaited.has(Replica { record, owner: envelope.from })
    else => true
  }
}

// A message leaves the network, its node reacts, and the replies are sent. Whatever was relying on
// that message is then done, or can rely on its reply.
proof fn delivery_keeps_schedule(
  earlier: Cluster,
  arrived: Cluster,
  reacted: Cluster,
  later: Cluster,
  envelope: Envelope,
  reply: Envelope?,
) {
  require identical(arrived, Cluster { ..earlier, network: arrived.network })
  require identical(reacted, Cluster { ..arrived, nodes: reacted.nodes })
  require identical(later, Cluster { ..reacted, network: later.network })
  require has_same_faults(earlier.network, arrived.network),
    only_sent(arrived.network, later.network, earlier.now)
  require keeps_schedule(arrived, reacted), reacted.has_taken(arrived, envelope, reply)
  require every packet in earlier.network.in_flight() {
    sent = packet.envelope
    arrived.network.in_flight().has(packet)
      or (packet.due == earlier.now
        and (sent == envelope
          or earlier.down.has(sent.to)
          or earlier.network.is_cut(sent.from, sent.to)))
  }

  require if reply is some(sent) and earlier.network.is_calm() {
    later.network.arrives_by(sent, earlier.now + 1)
  }

  claim keeps_schedule(earlier, later)

  prove every sent: Envelope {
    every tick: Int {
      if reacted.network.arrives_by(sent, tick) { later.network.arrives_by(sent, tick) }
    }
  }

  prove every sent: Envelope {
    every tick: Int {
      if earlier.network.arrives_by(sent, tick) and earlier.can_talk(sent.from, sent.to) {
        arrived.network.arrives_by(sent, tick) or (sent == envelope and earlier.now <= tick)
      }
    }
  }
}
