// The object "a" is owned by the first nodes of the ring, so here by 0, 1 and 2.
const five_nodes = Layout { node_count: 5, owner_count: 3 }
const cleaning = Record { reference: "T1", object: "a", treatment: "Cleaned the glaze" }

fn Node.hear(edit self, from: NodeId, take message: Message) -> Reaction {
  @receive(Envelope { from, to: @id, message })
}

// Returns node 4, just after it has been handed the record.
fn coordinator(layout: Layout = five_nodes) -> Node {
  var node = Node.new(4, layout)
  _ = node.accept(cleaning)
  node
}

test "a new record is provisional, and is sent to each owner once" {
  var node = Node.new(4, five_nodes)
  expect node.accept(cleaning)
    == [0, 1, 2].map(to => Envelope { from: 4, to, message: :store(cleaning) })
  expect node.status(cleaning) == :provisional
  expect node.accept(cleaning).is_empty()
}

test "an owner stores a record once, and acknowledges every delivery" {
  var owner = Node.new(1, five_nodes)
  receipt = Envelope { from: 1, to: 4, message: :stored(cleaning) }
  expect owner.hear(4, :store(cleaning)) == Reaction { reply: receipt, stored: cleaning }
  expect owner.hear(4, :store(cleaning)) == Reaction { reply: receipt }
  expect owner.disk.records.keys() == [cleaning]
}

test "a node doesn't store a record that it doesn't own" {
  var other = Node.new(3, five_nodes)
  expect other.hear(4, :store(cleaning)) == Reaction {} and other.disk == Disk {}
}

test "it takes more than half of the owners to confirm, and that's announced once" {
  (owner_count, majority) = each((1, 1), (2, 2), (3, 2), (4, 3), (5, 3))
  var node = coordinator(Layout { node_count: 5, owner_count })
  for owner in 0..owner_count {
    reaction = node.hear(owner, :stored(cleaning))
    expect (reaction.confirmed == cleaning) == (owner + 1 == majority)
    expect (node.status(cleaning) == :confirmed) == (owner + 1 >= majority)
  }
}

test "repeats, strangers and other wordings don't count" {
  var node = coordinator()
  for from in [0, 0, 0, 3, 4] { _ = node.hear(from, :stored(cleaning)) }
  _ = node.hear(1, :stored(Record { ..cleaning, treatment: "Waxed the glaze" }))
  expect node.receipt_count(cleaning) == 1 and node.status(cleaning) == :provisional
}

// Returns the nodes that a retry sends the record to as its owners.
fn Node.retried_owners(edit self) -> List<NodeId> {
  @retry().filter(sent => sent.message == :store(cleaning)).map(sent => sent.to).sorted()
}

test "silent owners are tried until they answer, even once the record is confirmed" {
  var node = coordinator()
  expect node.retry().is_empty()
  expect node.retried_owners() == [0, 1, 2]
  for owner in [0, 2] { _ = node.hear(owner, :stored(cleaning)) }
  expect node.retried_owners() == [1] and node.has_work()
  _ = node.hear(1, :stored(cleaning))
  expect node.retry().is_empty() and not node.has_work()
}

test "after a crash, a coordinator carries on from its disk" {
  var node = coordinator()
  _ = node.hear(0, :stored(cleaning))
  _ = node.retry()
  node.crash()
  expect node.retry().is_empty()
  expect node.retried_owners() == [1, 2]
  expect node.hear(2, :stored(cleaning)).confirmed == cleaning
  node.crash()
  expect node.status(cleaning) == :confirmed
}
