// The object "a" is owned by nodes 0, 1 and 2, and its fallbacks are 3 and 4.
const five_nodes = Layout { node_count: 5, owner_count: 3 }
const cleaning = Record { reference: "T1", object: "a", treatment: "Cleaned the glaze" }

fn Cluster.wait(edit self, ticks: Int) {
  deadline = @now + ticks
  while @step(deadline) is not none {}
  expect @now == deadline
}

fn Cluster.holders(self, record: Record) -> List<NodeId> {
  @nodes.filter(node => node.disk.records.has(record)).map(node => node.id)
}

fn Cluster.hinted_owners(self, fallback: NodeId) -> List<NodeId> {
  @nodes[fallback].disk.hints.keys().map(replica => replica.owner).sorted()
}

// Returns a cluster in which node 4 was handed the record after these upsets, a while ago.
fn written_after(upsets: [Upset]) -> Cluster {
  var cluster = Cluster.new(five_nodes, 1)
  for upset in upsets { cluster.apply(upset) }
  cluster.write(4, cleaning)
  cluster.wait(100)
  cluster
}

test "with no faults, a record is confirmed in one round trip, and needs no fallback" {
  var cluster = Cluster.new(five_nodes, 1)
  cluster.write(each(0..5), cleaning)
  cluster.wait(2)
  expect cluster.nodes.count(node => node.status(cleaning) == :confirmed) == 1
  expect cluster.is_settled() and cluster.holders(cleaning) == [0, 1, 2]
  expect cluster.network.traffic.sent == 6
}

test "a node that's down takes no record" { expect written_after([:crash(4)]) fails NodeIsDown {} }

test "a record stays provisional while most of its copies are on a fallback" {
  var cluster = written_after([:crash(1), :crash(2)])
  cluster.wait(10_000)
  expect cluster.status(4, cleaning) == :provisional and cluster.hinted_owners(3) == [1, 2]
  cluster.apply(:restart(2))
  cluster.wait(25)
  expect cluster.status(4, cleaning) == :confirmed and cluster.hinted_owners(3) == [1]
}

test "a fallback that has crashed still delivers, with the coordinator gone" {
  var cluster = written_after([:crash(1)])
  for id in [3, 4] { cluster.apply(:crash(id)) }
  cluster.wait(1)  // Their last retries are still in flight, and would reach the owner.
  cluster.apply(:restart(1))
  cluster.wait(1000)
  expect cluster.holders(cleaning) == [0, 2] and cluster.hinted_owners(3) == [1]
  cluster.apply(:restart(3))
  cluster.wait(25)
  expect cluster.holders(cleaning) == [0, 1, 2] and cluster.hinted_owners(3).is_empty()
}

test "a coordinator that can reach no owner gets its receipts through a fallback" {
  cluster = written_after([:cut(4, 0), :cut(4, 1), :cut(4, 2)])
  expect cluster.status(4, cleaning) == :confirmed and cluster.is_settled()
}
