// What a node remembers of its open reads. A read is a *poll* until a majority of its owners have
// answered, and then a *draft* until the records that it's repairing are confirmed.
import ./history { History, in_order }
import ./layout { Layout, NodeId }
import ./message { Read, Record }

// What each owner that has answered had stored.
pub type Answers = Map<NodeId, Set<Record>>

pub data Draft { history: History, unconfirmed: Set<Record> }

pub type Reads {
  pub readonly polls: Map<Read, Answers> = Map(),
  pub readonly drafts: Map<Read, Draft> = Map(),
  waiters: Map<Record, Set<Read>> = Map(),  // so that a confirmation needn't search every draft
}

pub fn Reads.new() -> Reads { Reads {} }

pub fn Reads.is_empty(self) -> Bool { @polls.is_empty() and @drafts.is_empty() }

pub fn Reads.open(self) -> List<Read> { by_number(@polls.keys() + @drafts.keys()) }

fn by_number(reads: [Read]) -> List<Read> { reads.sorted_by(read => read.number) }

pub fn Reads.start(edit self, read: Read) { @polls[read] = Map() }

// Lists the owners that each poll is still waiting for.
pub fn Reads.unanswered(self, layout: Layout) -> List<(Read, NodeId)> {
  var questions = List<(Read, NodeId)>()
  for read in by_number(@polls.keys()) {
    for owner in layout.owners(read.object) {
      if not @polls[read].has(owner) { questions.push((read, owner)) }
    }
  }

  questions
}

// If this is the answer that makes a majority, ends the poll and returns its answers.
pub fn Reads.note_answer(
  edit self,
  read: Read,
  from: NodeId,
  records: [Record],
  layout: Layout,
) -> Answers? {
  edit answers = try @polls.get(read)
  owners = layout.owners(read.object)
  if answers.has(from) or not owners.has(from) { return none }
  answers[from] = Set.of(records)
  if owners.count(owner => answers.has(owner)) <= layout.owner_count / 2 { return none }
  @polls.swap_remove(read)
}

// Returns every record in the answers, once, in a history's order.
pub fn merged(answers: Answers) -> List<Record> {
  var records = Set<Record>()
  for _, answer in answers { records.add_all(answer) }
  in_order(records.keys())
}

// Keeps a history back until each of these records is confirmed.
pub fn Reads.await_repairs(edit self, take history: History, repairs: [Record]) {
  read = history.read
  for record in repairs { @waiters.get_or_insert(record, Set()).add(read) }
  @drafts[read] = Draft { history, unconfirmed: Set.of(repairs) }
}

// Ends the reads that were waiting for just this record, and returns their histories.
pub fn Reads.note_confirmed(edit self, record: Record) -> List<History> {
  waiting = @waiters.swap_remove(record) else return []
  var finished = List<History>()
  for read in by_number(waiting.keys()) {
    edit draft = @drafts.get(read) else panic("only a draft waits for a record")
    draft.unconfirmed.swap_remove(record)
    if draft.unconfirmed.is_empty() {
      finished.push(draft.history)
      _ = @drafts.swap_remove(read)
    }
  }

  finished
}
