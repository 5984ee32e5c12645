// The rules that each node follows. They know nothing of the network: each takes one event, changes
// the node, and returns the messages to send.
//
// Every node is the *coordinator* of the records that conservators hand to it, an *owner* of those
// that the layout gives it, and a possible *fallback* for all the others. Any node can read an
// object's history from its owners, and those rules are in read_rules.stet. What a node promises in
// each of these roles, when a message arrives, is in roles.stet.
part read_rules, roles

import ./catalog { Catalog }
import ./history { History, in_order, is_fixed, rests_on }
import ./layout { Layout, NodeId }
import ./message {
  Envelope, Message, Read, Record, Replica, Testimony, delivery, is_owners_receipt, is_receipt,
  mentions, testifies,
}
import ./open_reads { Draft, Poll, Reads, drops_no_read, keeps_brought, merged, was_drafted }

pub type Status = provisional | confirmed

pub data Disk {
  records: Set<Record> = Set(),    // stored as an owner
  accepted: Set<Record> = Set(),   // taken as a coordinator, from a conservator or to repair
  receipts: Set<Replica> = Set(),  // the replicas of those that their owners have stored
  awaited: Set<Replica> = Set(),   // and the replicas that have no receipt yet
  listed: Set<Record> = Set(),     // in the history of a read that this node has finished

  // The copies that are kept as a fallback, each with the coordinator that last asked for that.
  hints: Map<Replica, NodeId> = Map(),
}

// What a message led to.
pub data Reaction {
  reply: Envelope? = none,
  stored: Record? = none,     // a record that this owner didn't have before
  holding: Replica? = none,   // a copy that this fallback didn't have before
  released: Replica? = none,  // a copy that this fallback has handed over, and no longer keeps
  confirmed: Record? = none,  // a record whose conservator is now told that it's confirmed

  repairs: List<Record> = [],   // the records that an answer has shown to need repair
  stores: List<Envelope> = [],  // and the messages that start on that
  finished: List<History> = [],
}

// How far a coordinator has got with an owner that hasn't answered.
type Chase =
  | waiting        // for the owner alone
  | asked(NodeId)  // this fallback, which hasn't answered since
  | held_by(NodeId)

// A node writes to its disk before it sends anything, so a crash in the middle of a rule looks just
// like a crash after it, with the messages lost.
pub type Node {
  pub readonly id: NodeId,
  pub readonly layout: Layout,
  pub readonly disk: Disk,

  // These say only what the disk does, so they can outlast a crash.
  stored_catalog: Catalog = Catalog.new(),
  accepted_catalog: Catalog = Catalog.new(),

  // These are only in memory.
  pub readonly reads: Reads = Reads.new(),
  chases: Map<Replica, Chase> = Map(),
}
  // A copy that's kept for another node never gets among the records that a node stores as an
  // owner.
  claim every record in @disk.records { @layout.owners(record.object).has(@id) }

  claim @stored_catalog.describes(@disk.records)
  claim @accepted_catalog.describes(@disk.accepted)

  // A coordinator awaits every owner until it has that owner's receipt.
  claim every record in @disk.accepted {
    every owner in @layout.owners(record.object) {
      @disk.awaited.has(Replica { record, owner }) or @disk.receipts.has(Replica { record, owner })
    }
  }

  // It awaits nothing else, since a receipt that nobody owes would keep it busy for ever.
  claim every replica in @disk.awaited {
    @disk.accepted.has(replica.record) and @layout.owners(replica.record.object).has(replica.owner)
  }

  // Likewise, every hint names a real owner, and is on a node that isn't one.
  claim every replica, _ in @disk.hints {
    owners = @layout.owners(replica.record.object)
    owners.has(replica.owner) and not owners.has(@id)
  }

  // Only a node that will take a copy is asked to hold one.
  claim every replica, chase in @chases {
    if chase is :asked(fallback) | :held_by(fallback) {
      fallback != @id and @layout.fallbacks(replica.record.object).has(fallback)
    }
  }

  // A history waits for each record that it can't list yet.
  claim every _, draft in @reads.drafts {
    is_backed(draft.history, draft.unconfirmed, @disk.receipts, @layout)
  }

  // A read brings along only records of its object that the node coordinates.
  claim every read: Read {
    every record: Record {
      if @reads.marks(read, record, is_brought: true) {
        record.object == read.object and @disk.accepted.has(record)
      }
    }
  }

  // Which records those are is settled when it starts.
  claim every method except [start_read] { keeps_brought(old @reads, @reads) }

  // Nothing that's stored, accepted or acknowledged is ever forgotten.
  claim every method {
    @id == old @id and @layout == old @layout and keeps_everything(old @disk, @disk)
  }

  // Only a message can change the hints. No crash, timer or new record does.
  claim every method except [receive, hold, release] { identical(@disk.hints, old @disk.hints) }

  // Only a conservator or a repair can give it a record to coordinate.
  claim every method except [accept, accept_all, receive, note_answer] {
    identical(@disk.accepted, old @disk.accepted)
  }

  // Only an answer tells it what's on an owner's disk.
  claim every method except [receive, note_answer] {
    every testimony: Testimony {
      if @reads.believes(testimony) { (old self).reads.believes(testimony) }
    }
  }

  // Only a crash or a message ends a read.
  claim every method except [crash, receive, note_answer, finish_reads] {
    drops_no_read(old @reads, @reads, [])
  }

  // Short of a crash, only its receipt stops the retries of a replica.
  claim every method except [crash] {
    every replica in @disk.awaited {
      if (old self).is_chasing(replica) { @is_chasing(replica) }
    }
  }

// Says whether a retry has already found this replica unanswered, so that the next will send it.
pub spec fn Node.is_chasing(self, replica: Replica) -> Bool { @chases.has(replica) }

pub spec fn keeps_everything(was: Disk, now: Disk) -> Bool {
  (every record in was.records { now.records.has(record) })
    and (every record in was.accepted { now.accepted.has(record) })
    and (every replica in was.receipts { now.receipts.has(replica) })
    and (every record in was.listed { now.listed.has(record) })
}

pub fn Node.new(id: NodeId, layout: Layout) -> Node { Node { id, layout, disk: Disk {} } }

pub fn Node.status(self, record: Record) -> Status {
  claim (result == :confirmed) == (2 * @receipt_count(record) > @layout.owner_count)

  if @receipt_count(record) > @layout.owner_count / 2 { :confirmed } else { :provisional }
}

// Every method keeps everything, so no later event takes a confirmation back.
pub proof fn confirmed_stays_confirmed(was: Node, now: Node, record: Record) {
  require was.layout == now.layout, keeps_everything(was.disk, now.disk)
  claim if was.status(record) == :confirmed { now.status(record) == :confirmed }
}

// Counts over the owners and not over the receipts, so nobody else counts, and nobody counts twice.
pub fn Node.receipt_count(self, record: Record) -> Int {
  // The claim on `status` relies on this count, so a later edit mustn't change what it means.
  claim result
    == @layout.owners(record.object).count(owner => @disk.receipts.has(Replica { record, owner }))

  @layout.owners(record.object).count(owner => @disk.receipts.has(Replica { record, owner }))
}

// Becomes a record's coordinator, and sends it to its owners.
pub fn Node.accept(edit self, record: Record) -> List<Envelope> {
  claim @disk.accepted.has(record)
  claim every other in @disk.accepted { other == record or (old @disk.accepted).has(other) }
  claim identical(@disk.receipts, old @disk.receipts)
    and identical(@disk.records, old @disk.records)
  claim every envelope in result { envelope.message == :store(record) }
  claim if not (old @disk.accepted).has(record) {
    every owner in @layout.owners(record.object) {
      result.has(Envelope { from: @id, to: owner, message: :store(record) })
    }
  }

  if not @disk.accepted.add(record) { return [] }
  owners = @layout.owners(record.object)
  await_all(edit @disk.awaited, record, owners)
  owners.map(owner => @envelope(owner, :store(record)))
}

fn await_all(edit awaited: Set<Replica>, record: Record, owners: [NodeId]) {
  claim every owner in owners { awaited.has(Replica { record, owner }) }
  claim every replica in old awaited { awaited.has(replica) }
  claim every replica in awaited {
    (old awaited).has(replica) or (replica.record == record and owners.has(replica.owner))
  }

  for owner in owners { awaited.add(Replica { record, owner }) }
}

// Is called at a fixed interval, and sends again whatever hasn't been acknowledged.
pub fn Node.retry(edit self) -> List<Envelope> {
  claim identical(@disk, old @disk)
  claim every envelope in result { envelope.message is :store(_) | :hold(_) | :ask(_) }
  claim every envelope in result {
    every record: Record {
      if mentions(envelope.message, record) {
        @disk.accepted.has(record) or any replica, _ in @disk.hints { replica.record == record }
      }
    }
  }

  claim identical(@reads, old @reads)
  claim every envelope in result {
    if envelope.message is :ask(read) { @reads.polls.has(read) }
  }

  // A reader never gives up on an owner that hasn't answered.
  claim every read: Read {
    every owner: NodeId {
      if @reads.waits_for(read, owner, @layout) {
        result.has(Envelope { from: @id, to: owner, message: :ask(read) })
      }
    }
  }

  // A fallback never gives up on an owner.
  claim every replica, _ in @disk.hints { result.has(delivery(@id, replica)) }

  // Nor does a coordinator. From its second retry on, it sends each unanswered replica to its
  // owner, and asks a fallback to hold it too, if the cluster has any but itself.
  claim every replica in @disk.awaited { @is_chasing(replica) }
  claim every replica in @disk.awaited {
    if (old self).is_chasing(replica) { result.has(delivery(@id, replica)) }
  }

  claim every replica in @disk.awaited {
    fallbacks = @layout.fallbacks(replica.record.object)
    if (old self).is_chasing(replica) and any fallback in fallbacks { fallback != @id } {
      any sent in result {
        sent.from == @id
          and sent.to != @id
          and fallbacks.has(sent.to)
          and sent.message == :hold(replica)
      }
    }
  }

  var outgoing = List<Envelope>()
  for replica in @disk.awaited {
    invariant every done in @disk.awaited {
      if (old self).is_chasing(done) {
        @is_chasing(done) and (_rest.has(done) or outgoing.has(delivery(@id, done)))
      }
    }

    // It may only just have been sent, so the owner gets one full interval to answer.
    chase = @chases.get(replica) else {
      @chases[replica] = :waiting
      continue
    }

    // The owner is still tried directly, in case no fallback can reach it.
    outgoing.push(@envelope(replica.owner, :store(replica.record)))
    if @next_fallback(replica.record, chase) is some(fallback) {
      outgoing.push(@envelope(fallback, :hold(replica)))
      @chases[replica] = :asked(fallback)
    }
  }

  @add_handovers(edit outgoing)

  // This guard is only for speed. Most retries have no polls, and even sorting none takes time.
  if not @reads.polls.is_empty() { @add_questions(edit outgoing) }
  outgoing
}

fn Node.add_handovers(self, edit outgoing: List<Envelope>) {
  claim every sent in old outgoing { outgoing.has(sent) }
  claim every replica, _ in @disk.hints { outgoing.has(delivery(@id, replica)) }
  claim every sent in outgoing {
    (old outgoing).has(sent) or any replica, _ in @disk.hints { sent == delivery(@id, replica) }
  }

  for replica, _ in @disk.hints {
    outgoing.push(@envelope(replica.owner, :store(replica.record)))
  }
}

// Stays with a fallback that answers, and moves on from one that doesn't. Asking again is how a
// coordinator recovers a `handed_over` that was lost. It never asks itself, as it has the record.
fn Node.next_fallback(self, record: Record, chase: Chase) -> NodeId? {
  fallbacks = @layout.fallbacks(record.object).filter(fallback => fallback != @id)
  match chase {
    :waiting => fallbacks.first()
    :held_by(fallback) => fallback
    :asked(silent) => {
      at = fallbacks.find(silent) else panic("only a fallback is asked to hold a copy")
      fallbacks[(at + 1) % fallbacks.size]
    }
  }
}

pub fn Node.has_work(self) -> Bool {
  not (@disk.awaited.is_empty() and @disk.hints.is_empty() and @reads.is_empty())
}

// Loses all that's in memory. The disk alone says what's left to do after a restart.
pub fn Node.crash(edit self) {
  claim identical(@disk, old @disk) and @reads.is_empty()

  @chases.clear()
  @reads = Reads.new()
}

pub fn Node.receive(edit self, envelope: Envelope) -> Reaction {
  claim acts_as_owner(old self, self, envelope, result)
  claim acts_as_coordinator(old self, self, envelope, result)
  claim acts_as_fallback(old self, self, envelope, result)
  claim acts_as_reader(old self, self, envelope, result)
  claim replies_honestly(self, envelope, result)

  match envelope.message {
    :store(record) => @store(record, envelope.from)
    :stored(record) => {
      replica = Replica { record, owner: envelope.from }
      confirmed = @note_receipt(replica)
      finished = @finish_reads(confirmed)
      Reaction { ..@release(replica), confirmed, finished }
    }
    :hold(replica) => @hold(replica, envelope.from)
    :held(replica) => {
      if @chases.get(replica) == :asked(envelope.from) {
        @chases[replica] = :held_by(envelope.from)
      }

      Reaction {}
    }
    :handed_over(replica) => {
      confirmed = @note_receipt(replica)
      Reaction { confirmed, finished: @finish_reads(confirmed) }
    }
    :ask(read) => @answer(read, envelope.from)
    :answer(read, records) => @note_answer(read, envelope.from, records)
  }
}

// A repeat is acknowledged too, since the first receipt may have been lost.
fn Node.store(edit self, record: Record, sender: NodeId) -> Reaction {
  if not @layout.owners(record.object).has(@id) { return Reaction {} }
  is_new = @disk.records.add(record)
  Reaction { reply: @envelope(sender, :stored(record)), stored: if is_new { record } else { none } }
}

// Refuses a hint that names a node that isn't an owner, since nobody would ever acknowledge it.
fn Node.hold(edit self, replica: Replica, coordinator: NodeId) -> Reaction {
  owners = @layout.owners(replica.record.object)
  if owners.has(@id) or not owners.has(replica.owner) { return Reaction {} }
  is_new = not @disk.hints.has(replica)
  @disk.hints[replica] = coordinator
  Reaction {
    reply: @envelope(coordinator, :held(replica)),
    holding: if is_new { replica } else { none },
  }
}

// Passes the owner's receipt on, since the coordinator may not be able to reach the owner itself.
fn Node.release(edit self, replica: Replica) -> Reaction {
  coordinator = @disk.hints.swap_remove(replica) else return Reaction {}
  Reaction { reply: @envelope(coordinator, :handed_over(replica)), released: replica }
}

// Returns the record if this is the receipt that confirms it.
fn Node.note_receipt(edit self, replica: Replica) -> Record? {
  was = @status(replica.record)
  if not @disk.awaited.swap_remove(replica) { return none }
  _ = @chases.swap_remove(replica)
  @disk.receipts.add(replica)
  prove every _, draft in @reads.drafts {
    is_backed(draft.history, draft.unconfirmed, @disk.receipts, @layout)
  } by {
    stays_backed(draft.history, draft.unconfirmed, old @disk.receipts, @disk.receipts, @layout)
  }

  if was == :provisional and @status(replica.record) == :confirmed { replica.record } else { none }
}

fn Node.envelope(self, to: NodeId, take message: Message) -> Envelope {
  Envelope { from: @id, to, message }
}
