// What a node promises in each of its roles, whichever message arrives. Nothing here is ever run.
//
// `Node.receive` claims them all, of the node as it `was` before the message and as it is `now`.
part of node

spec fn acts_as_owner(was: Node, now: Node, envelope: Envelope, reaction: Reaction) -> Bool {
  message = envelope.message

  // The first delivery to an owner adds one record, and a repeat changes nothing.
  stores_once = if message is :store(record) and now.layout.owners(record.object).has(now.id) {
    now.disk.records.has(record)
      and if was.disk.records.has(record) {
        now.disk == was.disk
      } else {
        now.disk.records.size == was.disk.records.size + 1
      }
  } else {
    identical(now.disk.records, was.disk.records)
  }

  stores_nothing_else = every record in now.disk.records {
    was.disk.records.has(record) or message == :store(record)
  }

  acknowledges_every_delivery = if message is :store(record)
      and now.layout.owners(record.object).has(now.id) {
    reaction.reply == Envelope { from: now.id, to: envelope.from, message: :stored(record) }
  }

  answers_every_question = if message is :ask(read) and now.layout.owners(read.object).has(now.id) {
    reaction.reply is some(reply) and reply.to == envelope.from and reply.message is :answer(_, _)
  }

  // An answer has just the records of that object that the owner has stored.
  answers_from_its_disk = if reaction.reply is some(reply)
      and reply.message is :answer(read, records) {
    reply.from == now.id and message == :ask(read) and every record: Record {
      records.has(record) == (now.disk.records.has(record) and record.object == read.object)
    }
  }

  stores_once
    and stores_nothing_else
    and acknowledges_every_delivery
    and answers_every_question
    and answers_from_its_disk
}

spec fn acts_as_coordinator(was: Node, now: Node, envelope: Envelope, reaction: Reaction) -> Bool {
  // It only believes that an owner has a record if it gets a receipt that says so.
  believes_only_receipts = every replica in now.disk.receipts {
    was.disk.receipts.has(replica) or is_receipt(envelope, replica)
  }

  // And it does believe every receipt that it was waiting for.
  takes_every_receipt = every replica: Replica {
    if was.disk.accepted.has(replica.record) or not reaction.repairs.has(replica.record) {
      now.disk.awaited.has(replica)
        == (was.disk.awaited.has(replica) and not is_receipt(envelope, replica))
    }
  }

  takes_on_only_repairs = every record: Record {
    now.disk.accepted.has(record) == (was.disk.accepted.has(record) or reaction.repairs.has(record))
  }

  sends_only_what_it_took = every sent in reaction.stores {
    sent.message is :store(record) and now.disk.accepted.has(record)
  }

  announces_truly = if reaction.confirmed is some(record) { now.status(record) == :confirmed }

  // A confirmation is announced by the very receipt that makes the majority.
  announces_once = every record: Record {
    (reaction.confirmed == record)
      == (was.status(record) == :provisional and now.status(record) == :confirmed)
  }

  believes_only_receipts
    and takes_every_receipt
    and takes_on_only_repairs
    and sends_only_what_it_took
    and announces_truly
    and announces_once
}

spec fn acts_as_fallback(was: Node, now: Node, envelope: Envelope, reaction: Reaction) -> Bool {
  // Any node but an owner takes the copy that it's asked to hold, and says so.
  holds_when_asked = if envelope.message is :hold(replica) {
    owners = now.layout.owners(replica.record.object)
    if owners.has(replica.owner) and not owners.has(now.id) {
      now.disk.hints.get(replica) == envelope.from
        and reaction.reply == Envelope { from: now.id, to: envelope.from, message: :held(replica) }
    }
  }

  holds_nothing_else = every replica, _ in now.disk.hints {
    was.disk.hints.has(replica) or envelope.message == :hold(replica)
  }

  holds_what_it_says = if reaction.reply is some(reply) and reply.message is :held(replica) {
    now.disk.hints.has(replica)
  }

  // It keeps its copy and hint until the intended owner acknowledges them, and no longer.
  keeps_until_acknowledged = every replica, _ in was.disk.hints {
    now.disk.hints.has(replica) == not is_owners_receipt(envelope, replica)
  }

  passes_the_receipt_on = every replica, coordinator in was.disk.hints {
    if is_owners_receipt(envelope, replica) {
      reaction.reply == Envelope { from: now.id, to: coordinator, message: :handed_over(replica) }
    }
  }

  holds_when_asked
    and holds_nothing_else
    and holds_what_it_says
    and keeps_until_acknowledged
    and passes_the_receipt_on
}

pub spec fn acts_as_reader(was: Node, now: Node, envelope: Envelope, reaction: Reaction) -> Bool {
  histories = reaction.finished

  opens_no_poll = every read, _ in now.reads.polls { was.reads.polls.has(read) }

  believes_only_answers = every testimony: Testimony {
    if now.reads.believes(testimony) { was.is_told(envelope, testimony) }
  }

  // It only repairs a record that it had taken, or that an owner says that it has stored.
  repairs_only_known_records = every record in reaction.repairs {
    was.disk.accepted.has(record) or was.is_told_of(envelope, record)
  }

  // A history is only given out once each of its records is known to be on a majority of the disks.
  waits_for_majorities = every history in histories {
    is_backed(history, Set(), now.disk.receipts, now.layout)
  }

  rests_on_answers = every history in histories {
    every testimony: Testimony {
      if rests_on(history, testimony) { was.is_told(envelope, testimony) }
    }
  }

  keeps_what_it_brought = every history in histories { was.reads.agrees_on_brought(history) }

  opens_no_poll
    and drops_no_read(was.reads, now.reads, histories)
    and believes_only_answers
    and repairs_only_known_records
    and waits_for_majorities
    and rests_on_answers
    and keeps_what_it_brought
    and lists_just(was.disk.listed, now.disk.listed, histories)
}

// This holds of every reply, in whichever role it's made.
spec fn replies_honestly(now: Node, envelope: Envelope, reaction: Reaction) -> Bool {
  reply = reaction.reply else return true

  asks_nothing = not (reply.message is :ask(_))

  // Unless it's an answer, it's about the record in the message and no other.
  keeps_to_the_record = every record: Record {
    if not (envelope.message is :ask(_)) {
      mentions(reply.message, record) == mentions(envelope.message, record)
    }
  }

  // A node only gives a receipt for what's on its disk, or passes on one from the owner.
  forges_no_receipt = every replica: Replica {
    if is_receipt(reply, replica) {
      (replica.owner == now.id and now.disk.records.has(replica.record))
        or is_owners_receipt(envelope, replica)
    }
  }

  asks_nothing and keeps_to_the_record and forges_no_receipt
}
