// Proves that a history is right. Nothing here is ever run.
//
// Any two majorities of an object's owners share one. So if a majority had a record when a read
// started, one of the owners that answer the read has it, and says so.
part of cluster

// Says all that a finished history satisfies: it's right, it has this node's own treatments, and
// the status table now calls all of it confirmed.
pub spec fn Cluster.vouches_for(self, reader: NodeId, history: History) -> Bool {
  @is_right(history) and shows_own(@starts, reader, history) and @has_listed(history)
}

// Says that a history has each record once, that a majority has stored each, and that it leaves out
// none that a majority had stored when its read started.
pub spec fn Cluster.is_right(self, history: History) -> Bool {
  is_right(@nodes, @starts, @layout, history)
}

spec fn is_right(nodes: [Node], starts: [List<Node>], layout: Layout, history: History) -> Bool {
  has_no_repeats(history.records)
    and (every record in history.records {
      record.object == history.read.object and is_on_majority(nodes, layout, record)
    })
    and every record: Record {
      if record.object == history.read.object
          and predates(starts, layout, record, history.read.number) {
        history.records.has(record)
      }
    }
}

// Says that a history lists all of its read's own treatments, and otherwise only what was answered.
spec fn shows_own(starts: [List<Node>], reader: NodeId, history: History) -> Bool {
  every record: Record {
    history.records.has(record)
      == (was_own(starts, reader, history.read, record) or is_in_any(history.answers, record))
  }
}

// Says that the record is of the read's object, and that this node had taken it when that started.
spec fn was_own(starts: [List<Node>], reader: NodeId, read: Read, record: Record) -> Bool {
  record.object == read.object
    and 1 <= read.number <= starts.size
    and reader < starts[read.number - 1].size
    and starts[read.number - 1][reader].disk.accepted.has(record)
}

// A read brings along only its own treatments, and leaves one behind only if a majority had it.
spec fn is_well_marked(
  starts: [List<Node>],
  layout: Layout,
  reader: NodeId,
  read: Read,
  record: Record,
  is_brought: Bool,
) -> Bool {
  1 <= read.number <= starts.size
    and if is_brought {
      was_own(starts, reader, read, record)
    } else {
      not was_own(starts, reader, read, record) or predates(starts, layout, record, read.number)
    }
}

pub spec fn Cluster.has_listed(self, history: History) -> Bool {
  any node in @nodes {
    every record in history.records { node.disk.listed.has(record) }
  }
}

// Says that a majority of its owners had stored the record when this read started.
spec fn predates(starts: [List<Node>], layout: Layout, record: Record, number: Int) -> Bool {
  1 <= number <= starts.size and is_on_majority(starts[number - 1], layout, record)
}

// An owner that says it has a record does. One that leaves it out didn't when the read started.
spec fn is_true(nodes: [Node], starts: [List<Node>], testimony: Testimony) -> Bool {
  is_asked_for = testimony.replica.record.object == testimony.read.object
  1 <= testimony.read.number <= starts.size
    and if testimony.is_stored {
      is_asked_for and is_stored(nodes, testimony.replica)
    } else {
      not (is_asked_for and is_stored(starts[testimony.read.number - 1], testimony.replica))
    }
}

proof fn majority_stays(earlier: [Node], later: [Node], layout: Layout, record: Record) {
  require every replica: Replica {
    if is_stored(earlier, replica) { is_stored(later, replica) }
  }

  claim if is_on_majority(earlier, layout, record) { is_on_majority(later, layout, record) }
}

proof fn receipts_show_majority(
  nodes: [Node],
  layout: Layout,
  receipts: Set<Replica>,
  record: Record,
) {
  require every replica in receipts { is_stored(nodes, replica) }
  claim if has_majority(receipts, layout, record) { is_on_majority(nodes, layout, record) }
}

// If a node keeps its promises as a reader, and was told only the truth, its histories are right.
proof fn follows_from_promises(
  nodes: [Node],
  starts: [List<Node>],
  layout: Layout,
  was: Node,
  now: Node,
  envelope: Envelope,
  reaction: Reaction,
  history: History,
) {
  require acts_as_reader(was, now, envelope, reaction), now.layout == layout
  require any finished in reaction.finished { identical(finished, history) }
  require every record: Record {
    every is_brought: Bool {
      if was.reads.marks(history.read, record, is_brought) {
        is_well_marked(starts, layout, envelope.to, history.read, record, is_brought)
      }
    }
  }

  require every replica in now.disk.receipts { is_stored(nodes, replica) }
  require every testimony: Testimony {
    if was.is_told(envelope, testimony) { is_true(nodes, starts, testimony) }
  }

  claim is_right(nodes, starts, layout, history) and shows_own(starts, envelope.to, history)
  claim every record in history.records { now.disk.listed.has(record) }

  prove every record in history.brought { was.reads.marks(history.read, record, is_brought: true) }

  follows_from_true_answers(nodes, starts, layout, now.disk.receipts, history)
  follows_from_marks(nodes, starts, layout, envelope.to, history)
}

proof fn follows_from_true_answers(
  nodes: [Node],
  starts: [List<Node>],
  layout: Layout,
  receipts: Set<Replica>,
  history: History,
) {
  require is_backed(history, Set(), receipts, layout)
  require every replica in receipts { is_stored(nodes, replica) }
  require every record in history.brought { record.object == history.read.object }
  require every testimony: Testimony {
    if rests_on(history, testimony) { is_true(nodes, starts, testimony) }
  }

  claim is_right(nodes, starts, layout, history)

  prove is_fixed(history, layout)

  read = history.read
  owners = layout.owners(read.object)
  prove every record in history.records { record.object == read.object } by {
    prove every owner, answer in history.answers {
      if answer.has(record) {
        rests_on(history, Testimony { read, replica: Replica { record, owner }, is_stored: true })
      }
    }
  }

  prove every record in history.records { is_on_majority(nodes, layout, record) } by {
    prove if has_majority(receipts, layout, record) { is_on_majority(nodes, layout, record) }

    prove every owner, answer in history.answers {
      if answer.has(record) {
        rests_on(history, Testimony { read, replica: Replica { record, owner }, is_stored: true })
      }
    }

    prove if every _, answer in history.answers { answer.has(record) } {
      is_on_majority(nodes, layout, record)
    } by {
      prove every owner in owners {
        if history.answers.has(owner) { is_stored(nodes, Replica { record, owner }) }
      }
    }
  }

  prove every record: Record {
    if record.object == read.object and predates(starts, layout, record, read.number) {
      history.records.has(record)
    }
  } by {
    counts_overlap(
      owners,
      owner => history.answers.has(owner),
      owner => is_stored(starts[read.number - 1], Replica { record, owner }),
    )
    prove every owner, answer in history.answers {
      answer.has(record) or rests_on(history, Testimony {
        read,
        replica: Replica { record, owner },
        is_stored: false,
      })
    }
  }
}

// An own treatment was either brought along, or was on a majority, so that a right history has it.
proof fn follows_from_marks(
  nodes: [Node],
  starts: [List<Node>],
  layout: Layout,
  reader: NodeId,
  history: History,
) {
  require is_fixed(history, layout), is_right(nodes, starts, layout, history)
  require every record: Record {
    is_well_marked(starts, layout, reader, history.read, record, history.brought.has(record))
  }

  claim shows_own(starts, reader, history)
}
