import ./history { Answers }

// On a ring of 5 or 10 nodes, the owners of the object "a" start at node 0.
const five_nodes = Layout { node_count: 5, owner_count: 3 }
const cleaning = Record { reference: "T1", object: "a", treatment: "Cleaned the glaze" }

fn Node.hear(edit self, from: NodeId, take message: Message) -> Reaction {
  @receive(Envelope { from, to: @id, message })
}

// Returns node 4, just after it has been handed the record.
fn coordinator(layout: Layout = five_nodes) -> Node {
  var node = Node.new(4, layout)
  _ = node.accept(cleaning)
  node
}

test "a new record is provisional, and is sent to each owner once" {
  var node = Node.new(4, five_nodes)
  expect node.accept(cleaning)
    == [0, 1, 2].map(to => Envelope { from: 4, to, message: :store(cleaning) })
  expect node.status(cleaning) == :provisional
  expect node.accept(cleaning).is_empty()
}

test "an owner stores a record once, and acknowledges every delivery" {
  var owner = Node.new(1, five_nodes)
  receipt = Envelope { from: 1, to: 4, message: :stored(cleaning) }
  expect owner.hear(4, :store(cleaning)) == Reaction { reply: receipt, stored: cleaning }
  expect owner.hear(4, :store(cleaning)) == Reaction { reply: receipt }
  expect owner.disk.records.keys() == [cleaning]
}

test "a node doesn't store a record that it doesn't own" {
  var other = Node.new(3, five_nodes)
  expect other.hear(4, :store(cleaning)) == Reaction {} and other.disk == Disk {}
}

test "it takes more than half of the owners to confirm, and that's announced once" {
  (owner_count, majority) = each((1, 1), (2, 2), (3, 2), (4, 3), (5, 3))
  var node = coordinator(Layout { node_count: 5, owner_count })
  for owner in 0..owner_count {
    reaction = node.hear(owner, :stored(cleaning))
    expect (reaction.confirmed == cleaning) == (owner + 1 == majority)
    expect (node.status(cleaning) == :confirmed) == (owner + 1 >= majority)
  }
}

test "repeats, strangers and other wordings don't count" {
  var node = coordinator()
  for from in [0, 0, 0, 3, 4] { _ = node.hear(from, :stored(cleaning)) }
  _ = node.hear(1, :stored(Record { ..cleaning, treatment: "Waxed the glaze" }))
  expect node.receipt_count(cleaning) == 1 and node.status(cleaning) == :provisional
}

// Returns the nodes that a retry sends the record to as its owners.
fn Node.retried_owners(edit self) -> List<NodeId> {
  @retry().filter(sent => sent.message == :store(cleaning)).map(sent => sent.to).sorted()
}

test "silent owners are tried until they answer, even once the record is confirmed" {
  var node = coordinator()
  expect node.retry().is_empty()
  expect node.retried_owners() == [0, 1, 2]
  for owner in [0, 2] { _ = node.hear(owner, :stored(cleaning)) }
  expect node.retried_owners() == [1] and node.has_work()
  _ = node.hear(1, :stored(cleaning))
  expect node.retry().is_empty() and not node.has_work()
}

test "after a crash, a coordinator carries on from its disk" {
  var node = coordinator()
  _ = node.hear(0, :stored(cleaning))
  _ = node.retry()
  node.crash()
  expect node.retry().is_empty()
  expect node.retried_owners() == [1, 2]
  expect node.hear(2, :stored(cleaning)).confirmed == cleaning
  node.crash()
  expect node.status(cleaning) == :confirmed
}

const for_owner_1 = Replica { record: cleaning, owner: 1 }

// Returns the fallbacks that a retry asks to hold owner 1's copy.
fn Node.asked_fallbacks(edit self) -> List<NodeId> {
  @retry().filter(sent => sent.message == :hold(for_owner_1)).map(sent => sent.to)
}

// Returns node 3, just after node 4 has asked it to hold owner 1's copy.
fn fallback() -> Node {
  var node = Node.new(3, five_nodes)
  _ = node.hear(4, :hold(for_owner_1))
  node
}

test "a coordinator tries the other fallbacks in turn, and stays with one that answers" {
  var node = coordinator(Layout { node_count: 10, owner_count: 3 })
  expect node.asked_fallbacks().is_empty()
  for expected in [3, 5, 6, 7, 8, 9, 3, 5] { expect node.asked_fallbacks() == [expected] }
  _ = node.hear(5, :held(for_owner_1))
  expect node.asked_fallbacks() == [5]
  expect node.asked_fallbacks() == [6]
}

test "with no fallback to ask, a coordinator just tries the owners" {
  var node = coordinator(Layout { node_count: 5, owner_count: each(4, 5) })
  _ = node.retry()
  expect node.retry().map(sent => sent.message)
    == List.filled(node.layout.owner_count, Message.store(cleaning))
}

test "copies on fallbacks don't count until their owners have them" {
  var node = coordinator()
  _ = node.hear(0, :stored(cleaning))
  for _ in 0..2 { _ = node.retry() }
  for owner in [1, 2] { _ = node.hear(3, :held(Replica { record: cleaning, owner })) }
  expect node.status(cleaning) == :provisional
  expect node.hear(3, :handed_over(for_owner_1)).confirmed == cleaning
}

test "an owner counts once, though it answers both directly and through a fallback" {
  var node = coordinator()
  _ = node.hear(1, :stored(cleaning))
  _ = node.hear(3, :handed_over(for_owner_1))
  expect node.receipt_count(cleaning) == 1
}

test "a fallback keeps one copy, apart from what it stores as an owner" {
  var node = Node.new(3, five_nodes)
  reply = Envelope { from: 3, to: 4, message: :held(for_owner_1) }
  expect node.hear(4, :hold(for_owner_1)) == Reaction { reply, holding: for_owner_1 }
  expect node.hear(4, :hold(for_owner_1)) == Reaction { reply }
  expect node.disk == Disk { hints: Map.of_pairs([(for_owner_1, 4)]) }
}

test "an owner isn't a fallback, and a hint has to name an owner" {
  (id, owner) = each((0, 1), (3, 4))
  var node = Node.new(id, five_nodes)
  expect node.hear(4, :hold(Replica { record: cleaning, owner })) == Reaction {}
  expect not node.has_work()
}

test "a hint outlasts crashes, retries and everyone else's receipts" {
  var node = fallback()
  for _ in 0..3 {
    node.crash()
    _ = node.hear(0, :stored(cleaning))
    _ = node.hear(4, :handed_over(for_owner_1))
    _ = node.hear(1, :stored(Record { ..cleaning, reference: "T2" }))
    expect node.retried_owners() == [1] and node.has_work()
  }
}

test "the owner's receipt ends a hint, and is passed on to the coordinator" {
  var node = fallback()
  reply = Envelope { from: 3, to: 4, message: :handed_over(for_owner_1) }
  expect node.hear(1, :stored(cleaning)) == Reaction { reply, released: for_owner_1 }
  expect node.hear(1, :stored(cleaning)) == Reaction {} and not node.has_work()
}

test "one receipt serves a node that's both coordinator and fallback" {
  var node = fallback()
  _ = node.accept(cleaning)
  _ = node.hear(0, :stored(cleaning))
  reaction = node.hear(1, :stored(cleaning))
  expect reaction.confirmed == cleaning and reaction.released == for_owner_1
}

const first_read = Read { number: 1, object: "a" }
const waxing = Record { reference: "T2", object: "a", treatment: "Waxed" }

test "an owner answers each question with what it has stored of that object" {
  var owner = Node.new(1, five_nodes)
  empty = Envelope { from: 1, to: 4, message: :answer(first_read, []) }
  expect owner.hear(4, :ask(first_read)) == Reaction { reply: empty }

  other = Record { reference: "T3", object: "amphora", treatment: "Dusted" }
  for record in [cleaning, other, cleaning, waxing] { _ = owner.hear(3, :store(record)) }
  _ = owner.accept(Record { ..waxing, reference: "T4" })
  owner.crash()
  reply = Envelope { from: 1, to: 4, message: :answer(first_read, [cleaning, waxing]) }
  for _ in 0..2 { expect owner.hear(4, :ask(first_read)) == Reaction { reply } }
  expect owner.disk.records.size == 3
}

test "a fallback doesn't answer for the copy that it holds" {
  var node = fallback()
  expect node.hear(4, :ask(first_read)) == Reaction {}
}

// Returns the nodes that a retry asks about the first read.
fn Node.asked_owners(edit self) -> List<NodeId> {
  @retry().filter(sent => sent.message == :ask(first_read)).map(sent => sent.to)
}

test "a read asks each owner, and from the first retry asks again until a majority has answered" {
  id = each(1, 4)
  var node = Node.new(id, five_nodes)
  expect node.start_read(first_read)
    == [0, 1, 2].map(to => Envelope { from: id, to, message: :ask(first_read) })
  expect node.asked_owners() == [0, 1, 2]
  expect node.hear(1, :answer(first_read, [cleaning])) == Reaction {}
  expect node.asked_owners() == [0, 2] and node.has_work()
  answers: Answers = Map.of_pairs([(1, Set.of([cleaning])), (2, Set.of([cleaning]))])
  expect node.hear(2, :answer(first_read, [cleaning]))
    == Reaction { finished: [History { read: first_read, records: [cleaning], answers }] }
  expect node.retry().is_empty() and not node.has_work()
  expect node.disk == Disk { listed: Set.of([cleaning]) }
}

// Starts a read in which owner 0 has both records, and owner 1 has just the waxing.
fn Node.read_unevenly(edit self) -> Reaction {
  _ = @start_read(first_read)
  _ = @hear(0, :answer(first_read, [waxing, cleaning]))
  @hear(1, :answer(first_read, [waxing]))
}

const both = History {
  read: first_read,
  records: [cleaning, waxing],
  answers: Map.of_pairs([(0, Set.of([cleaning, waxing])), (1, Set.of([waxing]))]),
}

test "a record that an answer lacks is repaired, and the read finishes when that's confirmed" {
  var node = Node.new(4, five_nodes)
  stores = [0, 1, 2].map(to => Envelope { from: 4, to, message: :store(cleaning) })
  expect node.read_unevenly() == Reaction { repairs: [cleaning], stores }
  expect node.hear(2, :answer(first_read, [Record { ..waxing, reference: "T3" }])) == Reaction {}
  expect node.asked_owners().is_empty()
  expect node.hear(0, :stored(cleaning)) == Reaction {} and node.disk.listed.is_empty()

  (from, receipt) = each((1, Message.stored(cleaning)), (3, Message.handed_over(for_owner_1)))
  expect node.hear(from, receipt) == Reaction { confirmed: cleaning, finished: [both] }
  expect node.disk.listed == Set.of(both.records) and node.reads.is_empty()
}

test "a record's coordinator repairs it without sending it again, unless it has confirmed it" {
  var node = coordinator()
  _ = node.hear(0, :stored(cleaning))
  if each(true, false) {
    expect node.read_unevenly() == Reaction { repairs: [cleaning] }
    expect node.hear(2, :stored(cleaning)).finished == [History { ..both, brought: [cleaning] }]
  } else {
    _ = node.hear(2, :stored(cleaning))
    expect node.read_unevenly() == Reaction { finished: [both] }
  }
}

test "a crash ends a node's reads, and their repairs go on" {
  var node = Node.new(4, five_nodes)
  _ = node.read_unevenly()
  second_read = Read { number: 2, object: "a" }
  _ = node.start_read(second_read)
  node.crash()
  for owner in [0, 1] {
    expect node.hear(owner, :answer(second_read, [])) == Reaction {}
  }

  expect node.retry().is_empty()
  expect node.retried_owners() == [0, 1, 2]
  _ = node.hear(0, :stored(cleaning))
  expect node.hear(1, :stored(cleaning)) == Reaction { confirmed: cleaning }
  expect node.disk.listed.is_empty()
}

// Has two owners answer the first read with nothing.
fn Node.hear_empty_answers(edit self) -> Reaction {
  _ = @hear(0, :answer(first_read, []))
  @hear(1, :answer(first_read, []))
}

fn listed_by(reaction: Reaction) -> List<List<Record>> {
  reaction.finished.map(history => history.records)
}

test "an own treatment that no answer has is listed, but only once it's confirmed" {
  var node = coordinator()
  if each(true, false) { node.crash() }
  _ = node.start_read(first_read)
  expect node.hear_empty_answers() == Reaction { repairs: [cleaning] }
  expect node.hear(0, :stored(cleaning)) == Reaction {} and node.disk.listed.is_empty()
  expect listed_by(node.hear(1, :stored(cleaning))) == [[cleaning]]
}

test "an own treatment that's confirmed while older answers are on their way needs no repair" {
  var node = coordinator()
  _ = node.start_read(first_read)
  for owner in [0, 1] { _ = node.hear(owner, :stored(cleaning)) }
  reaction = node.hear_empty_answers()
  expect reaction.repairs.is_empty() and listed_by(reaction) == [[cleaning]]
}

test "a fallback's copy, another object's record and a later write aren't a read's own" {
  var node = fallback()
  _ = node.accept(Record { reference: "T3", object: "amphora", treatment: "Dusted" })
  _ = node.start_read(first_read)
  _ = node.accept(waxing)
  reaction = node.hear_empty_answers()
  expect reaction.repairs.is_empty() and listed_by(reaction) == [[]]
}
