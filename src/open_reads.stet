// What a node remembers of its open reads. A read is a *poll* until a majority of its owners have
// answered, and then a *draft* until the records that it's repairing are confirmed.
import ./history {
  Answers, History, has_no_repeats, in_order, is_in_any, is_majority, rests_on, says,
}
import ./layout { Layout, NodeId }
import ./message { Read, Record, Testimony }

pub data Poll {
  brought: List<Record>,  // those of its own treatments that were provisional when the read started
  answers: Answers = Map(),
}

pub data Draft { history: History, unconfirmed: Set<Record> }

pub type Reads {
  pub readonly polls: Map<Read, Poll> = Map(),
  pub readonly drafts: Map<Read, Draft> = Map(),
  waiters: Map<Record, Set<Read>> = Map(),  // so that a confirmation needn't search every draft
}
  claim every read, draft in @drafts { draft.history.read == read }

pub spec fn Reads.believes(self, testimony: Testimony) -> Bool {
  (@polls.get(testimony.read) is some(poll) and says(poll.answers, testimony))
    or (@drafts.get(testimony.read) is some(draft) and rests_on(draft.history, testimony))
}

// Says that an open read brought this record along, or that it didn't.
pub spec fn Reads.marks(self, read: Read, record: Record, is_brought: Bool) -> Bool {
  (@polls.get(read) is some(poll) and poll.brought.has(record) == is_brought)
    or (@drafts.get(read) is some(draft) and draft.history.brought.has(record) == is_brought)
}

// Says that a history names as brought just the records that its open read did.
pub spec fn Reads.agrees_on_brought(self, history: History) -> Bool {
  every record: Record { @marks(history.read, record, history.brought.has(record)) }
}

// Says that no open read has changed what it brought.
pub spec fn keeps_brought(was: Reads, now: Reads) -> Bool {
  every read: Read {
    every record: Record {
      every is_brought: Bool {
        if now.marks(read, record, is_brought) { was.marks(read, record, is_brought) }
      }
    }
  }
}

pub spec fn Reads.is_open(self, read: Read) -> Bool { @polls.has(read) or @drafts.has(read) }

pub spec fn Reads.waits_for(self, read: Read, owner: NodeId, layout: Layout) -> Bool {
  @polls.get(read) is some(poll)
    and layout.owners(read.object).has(owner)
    and not poll.answers.has(owner)
}

// Says that each read that was open still is, unless it's among those that have finished.
pub spec fn drops_no_read(was: Reads, now: Reads, finished: [History]) -> Bool {
  every read: Read {
    if was.is_open(read) {
      now.is_open(read) or any history in finished { history.read == read }
    }
  }
}

pub fn Reads.new() -> Reads { Reads {} }

pub fn Reads.is_empty(self) -> Bool { @polls.is_empty() and @drafts.is_empty() }

pub fn Reads.open(self) -> List<Read> { by_number(@polls.keys() + @drafts.keys()) }

fn by_number(reads: [Read]) -> List<Read> { reads.sorted_by(read => read.number) }

pub fn Reads.start(edit self, read: Read, take brought: List<Record>) {
  @polls[read] = Poll { brought }
}

// Lists the owners that each poll is still waiting for.
pub fn Reads.unanswered(self, layout: Layout) -> List<(Read, NodeId)> {
  claim every (read, _) in result { @polls.has(read) }
  claim every read: Read {
    every owner: NodeId {
      if @waits_for(read, owner, layout) { result.has((read, owner)) }
    }
  }

  var questions = List<(Read, NodeId)>()
  reads = by_number(@polls.keys())
  for at, read in reads {
    invariant every (asked, _) in questions { @polls.has(asked) }
    invariant every done in reads[..at] {
      every owner: NodeId {
        if @waits_for(done, owner, layout) { questions.has((done, owner)) }
      }
    }

    silent = layout.owners(read.object).filter(owner => not @polls[read].answers.has(owner))
    questions.append(silent.map(owner => (read, owner)))
  }

  prove every read, _ in @polls { reads.has(read) }
  questions
}

// If this is the answer that makes a majority, ends the poll and returns it.
pub fn Reads.note_answer(
  edit self,
  read: Read,
  from: NodeId,
  records: [Record],
  layout: Layout,
) -> Poll? {
  claim if result is some(poll) { is_majority(poll.answers, read, layout) }
  claim if result is some(poll) { poll.brought == (old @polls)[read].brought }
  claim identical(@drafts, old @drafts) and keeps_brought(old self, self)
  claim every other: Read {
    @polls.has(other) == ((old @polls).has(other) and (other != read or result is none))
  }

  // Nothing is believed that some answer didn't say.
  claim every testimony: Testimony {
    if @believes(testimony)
        or (result is some(poll) and testimony.read == read and says(poll.answers, testimony)) {
      (old self).believes(testimony)
        or (testimony.read == read
          and testimony.replica.owner == from
          and records.has(testimony.replica.record) == testimony.is_stored)
    }
  }

  edit poll = try @polls.get(read)
  owners = layout.owners(read.object)
  if poll.answers.has(from) or not owners.has(from) { return none }
  poll.answers[from] = Set.of(records)
  if owners.count(owner => poll.answers.has(owner)) <= layout.owner_count / 2 { return none }
  @polls.swap_remove(read)
}

// Returns every record that was answered or brought, once, in a history's order.
pub fn merged(answers: Answers, brought: [Record]) -> List<Record> {
  claim every record: Record {
    result.has(record) == (is_in_any(answers, record) or brought.has(record))
  }

  claim has_no_repeats(result)

  var records = Set<Record>()
  answered = answers.values()
  for at, answer in answered {
    invariant every record: Record {
      records.has(record) == any earlier in answered[..at] { earlier.has(record) }
    }

    records.add_all(answer)
  }

  records.extend(brought)
  in_order(records.keys())
}

// Keeps a history back until each of these records is confirmed.
pub fn Reads.await_repairs(edit self, take history: History, repairs: [Record]) {
  read = history.read
  for record in repairs { @waiters.get_or_insert(record, Set()).add(read) }
  @drafts[read] = Draft { history, unconfirmed: Set.of(repairs) }
}

// Ends the reads that were waiting for just this record, and returns their histories.
pub fn Reads.note_confirmed(edit self, record: Record) -> List<History> {
  claim identical(@polls, old @polls)
  claim every read, _ in old @drafts {
    @drafts.has(read) or any history in result { history.read == read }
  }

  claim every history in result { was_drafted(old @drafts, history, Set(), record) }
  claim every _, draft in @drafts {
    was_drafted(old @drafts, draft.history, draft.unconfirmed, record)
  }

  waiting = @waiters.swap_remove(record) else return []
  var finished = List<History>()
  for read in by_number(waiting.keys()) {
    invariant every history in finished { was_drafted(old @drafts, history, Set(), record) }
    invariant every key, _ in old @drafts {
      @drafts.has(key) or any history in finished { history.read == key }
    }

    invariant every key, draft in @drafts {
      key == draft.history.read
        and was_drafted(old @drafts, draft.history, draft.unconfirmed, record)
    }

    edit draft = @drafts.get(read) else panic("only a draft waits for a record")
    draft.unconfirmed.swap_remove(record)
    if draft.unconfirmed.is_empty() {
      finished.push(draft.history)
      _ = @drafts.swap_remove(read)
    }
  }

  finished
}

// Says that a history was among the drafts, and has stopped waiting for no record but this one.
pub spec fn was_drafted(
  drafts: Map<Read, Draft>,
  history: History,
  unconfirmed: Set<Record>,
  confirmed: Record,
) -> Bool {
  drafts.get(history.read) is some(draft)
    and identical(draft.history, history)
    and every record in draft.unconfirmed { record == confirmed or unconfirmed.has(record) }
}
