// The rules by which a node reads an object's history: it asks the owners, repairs what their
// answers disagree on, and then finishes.
part of node

pub fn Node.start_read(edit self, read: Read) -> List<Envelope> {
  claim @reads.is_open(read)
  claim identical(@disk, old @disk)
  claim identical(@reads.drafts, old @reads.drafts)
  claim every other, poll in @reads.polls {
    other == read or ((old @reads.polls).has(other) and identical(poll, (old @reads.polls)[other]))
  }

  // It brings along just the records of that object that it coordinates and hasn't confirmed.
  claim @reads.polls.get(read) is some(poll) and every record: Record {
    poll.brought.has(record)
      == (record.object == read.object
        and @disk.accepted.has(record)
        and not has_majority(@disk.receipts, @layout, record))
  }

  // One that the node has confirmed is on a majority of the disks, so some answer will have it.
  own = @accepted_catalog.find(@disk.accepted, read.object)
  @reads.start(read, in_order(own.filter(record => @status(record) == :provisional)))
  @layout.owners(read.object).map(owner => @envelope(owner, :ask(read)))
}

fn Node.add_questions(self, edit outgoing: List<Envelope>) {
  claim every sent in old outgoing { outgoing.has(sent) }
  claim every sent in outgoing {
    (old outgoing).has(sent) or (sent.message is :ask(read) and @reads.polls.has(read))
  }

  claim every read: Read {
    every owner: NodeId {
      if @reads.waits_for(read, owner, @layout) {
        outgoing.has(Envelope { from: @id, to: owner, message: :ask(read) })
      }
    }
  }

  outgoing.append(@reads.unanswered(@layout).map(((read, owner)) => @envelope(owner, :ask(read))))
}

fn Node.answer(edit self, read: Read, reader: NodeId) -> Reaction {
  if not @layout.owners(read.object).has(@id) { return Reaction {} }
  records = @stored_catalog.find(@disk.records, read.object)
  Reaction { reply: @envelope(reader, :answer(read, records)) }
}

// A record that's in all of a majority's answers is known to be on a majority of the disks. Any
// other may not be, even if the read brought it, and if it were listed as it is, a later history
// could leave it out.
fn Node.note_answer(edit self, read: Read, owner: NodeId, records: [Record]) -> Reaction {
  spec envelope = Envelope { from: owner, to: (old @id), message: :answer(read, records) }
  claim identical(result, Reaction {
    repairs: result.repairs,
    stores: result.stores,
    finished: result.finished,
  })

  claim identical(@disk.records, old @disk.records)
    and identical(@disk.receipts, old @disk.receipts)
  claim takes_on(old @disk, @disk, result.repairs)
  claim every sent in result.stores {
    sent.message is :store(record) and @disk.accepted.has(record)
  }

  claim every record in result.repairs {
    (old @disk.accepted).has(record) or (old self).is_told_of(envelope, record)
  }

  claim every history in result.finished { (old @reads).agrees_on_brought(history) }
  claim every history in result.finished { is_backed(history, Set(), @disk.receipts, @layout) }

  claim every testimony: Testimony {
    if @reads.believes(testimony)
        or any history in result.finished { rests_on(history, testimony) } {
      (old self).is_told(envelope, testimony)
    }
  }

  claim lists_just(old @disk.listed, @disk.listed, result.finished)
  claim drops_no_read(old @reads, @reads, result.finished)
  claim every other, _ in @reads.polls { (old @reads.polls).has(other) }

  poll = @reads.note_answer(read, owner, records, @layout) else return Reaction {}
  Poll { brought, answers } = take poll
  history = History { read, records: merged(answers, brought), answers, brought }
  repairs = history.records.filter(record => {
    answers.any((_, answer) => not answer.has(record)) and @status(record) == :provisional
  })

  prove every record in history.records {
    repairs.has(record)
      or has_majority(@disk.receipts, @layout, record)
      or every _, answer in answers { answer.has(record) }
  }

  if repairs.is_empty() {
    @disk.listed.extend(history.records)
    return Reaction { finished: [history] }
  }

  prove every record in repairs {
    history.brought.has(record) or (old self).is_told_of(envelope, record)
  } by {
    prove every sender, answer in answers {
      if answer.has(record) {
        (old self).is_told(envelope, Testimony {
          read,
          replica: Replica { record, owner: sender },
          is_stored: true,
        })
      }
    }
  }

  @reads.await_repairs(history, repairs)

  // The new draft waits for all that isn't backed yet.
  prove every record in repairs { @reads.drafts[read].unconfirmed.has(record) }
  prove is_backed(
    @reads.drafts[read].history,
    @reads.drafts[read].unconfirmed,
    @disk.receipts,
    @layout,
  )
  Reaction { repairs, stores: @accept_all(repairs) }
}

fn Node.accept_all(edit self, records: [Record]) -> List<Envelope> {
  claim takes_on(old @disk, @disk, records)
  claim identical(@disk, Disk { ..old @disk, accepted: @disk.accepted, awaited: @disk.awaited })
  claim identical(@reads, old @reads)
  claim every sent in result {
    sent.message is :store(record) and @disk.accepted.has(record)
  }

  var stores = List<Envelope>()
  for at, record in records {
    invariant takes_on(old @disk, @disk, records[..at])

    stores.append(@accept(record))
  }

  stores
}

// Says that a node has become the coordinator of these records, and awaits others as it did.
spec fn takes_on(was: Disk, now: Disk, records: [Record]) -> Bool {
  (every record: Record {
    now.accepted.has(record) == (was.accepted.has(record) or records.has(record))
  })
    and every replica: Replica {
      if was.accepted.has(replica.record) or not records.has(replica.record) {
        now.awaited.has(replica) == was.awaited.has(replica)
      }
    }
}

fn Node.finish_reads(edit self, confirmed: Record?) -> List<History> {
  proved require if confirmed is some(record) { @status(record) == :confirmed }
  claim identical(@disk, Disk { ..old @disk, listed: @disk.listed })
  claim identical(@reads.polls, old @reads.polls)
  claim lists_just(old @disk.listed, @disk.listed, result)
    and drops_no_read(old @reads, @reads, result)
  claim every history in result { is_backed(history, Set(), @disk.receipts, @layout) }
  claim every history in result { (old @reads).agrees_on_brought(history) }

  claim every history in result {
    every testimony: Testimony {
      if rests_on(history, testimony) { (old @reads).believes(testimony) }
    }
  }

  record = confirmed else return []
  finished = @reads.note_confirmed(record)

  // The one record that they've stopped waiting for is backed by its receipts instead.
  prove has_majority(@disk.receipts, @layout, record)
  prove every history in finished { is_backed(history, Set(), @disk.receipts, @layout) } by {
    drops_confirmed(old @reads.drafts, history, Set(), record, @disk.receipts, @layout)
  }

  prove every _, draft in @reads.drafts {
    is_backed(draft.history, draft.unconfirmed, @disk.receipts, @layout)
  } by {
    drops_confirmed(
      old @reads.drafts,
      draft.history,
      draft.unconfirmed,
      record,
      @disk.receipts,
      @layout,
    )
  }

  list_all(edit @disk.listed, finished)
  finished
}

fn list_all(edit listed: Set<Record>, histories: [History]) {
  claim lists_just(old listed, listed, histories)

  for history in histories { listed.extend(history.records) }
}

// Says that each of a history's records is in all of its answers, has receipts from a majority, or
// is still being waited for.
pub spec fn is_backed(
  history: History,
  unconfirmed: Set<Record>,
  receipts: Set<Replica>,
  layout: Layout,
) -> Bool {
  opaque
  is_fixed(history, layout) and every record in history.records {
    unconfirmed.has(record)
      or has_majority(receipts, layout, record)
      or every _, answer in history.answers { answer.has(record) }
  }
}

pub spec fn has_majority(receipts: Set<Replica>, layout: Layout, record: Record) -> Bool {
  2 * layout.owners(record.object).count(owner => receipts.has(Replica { record, owner }))
    > layout.owner_count
}

proof fn stays_backed(
  history: History,
  unconfirmed: Set<Record>,
  was: Set<Replica>,
  now: Set<Replica>,
  layout: Layout,
) {
  require every replica in was { now.has(replica) }
  claim if is_backed(history, unconfirmed, was, layout) {
    is_backed(history, unconfirmed, now, layout)
  }

  prove every record in history.records {
    if has_majority(was, layout, record) { has_majority(now, layout, record) }
  }
}

proof fn drops_confirmed(
  drafts: Map<Read, Draft>,
  history: History,
  unconfirmed: Set<Record>,
  confirmed: Record,
  receipts: Set<Replica>,
  layout: Layout,
) {
  require was_drafted(drafts, history, unconfirmed, confirmed),
    has_majority(receipts, layout, confirmed)
  require every _, draft in drafts {
    is_backed(draft.history, draft.unconfirmed, receipts, layout)
  }

  claim is_backed(history, unconfirmed, receipts, layout)

  draft = drafts[history.read]
  prove is_backed(history, draft.unconfirmed, receipts, layout)
}

// Says that this message, or an earlier one, has told the node so.
pub spec fn Node.is_told(self, envelope: Envelope, testimony: Testimony) -> Bool {
  @reads.believes(testimony) or testifies(envelope, testimony)
}

pub spec fn Node.is_told_of(self, envelope: Envelope, record: Record) -> Bool {
  any testimony: Testimony {
    testimony.is_stored and testimony.replica.record == record and @is_told(envelope, testimony)
  }
}

// Says that the records of these histories have been added to the listed ones, and no others have.
pub spec fn lists_just(was: Set<Record>, now: Set<Record>, histories: [History]) -> Bool {
  every record: Record {
    now.has(record) == (was.has(record) or any history in histories { history.records.has(record) })
  }
}
