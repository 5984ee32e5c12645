import ./history { History }
import ./network { Percent }

// The object "a" is owned by nodes 0, 1 and 2, and its fallbacks are 3 and 4.
const five_nodes = Layout { node_count: 5, owner_count: 3 }
const cleaning = Record { reference: "T1", object: "a", treatment: "Cleaned the glaze" }

pub fn pass_time(edit cluster: Cluster, ticks: Int) {
  deadline = cluster.now + ticks
  while cluster.step(deadline) is not none {}
  expect cluster.now == deadline
}

fn Cluster.holders(self, record: Record) -> List<NodeId> {
  @nodes.filter(node => node.disk.records.has(record)).map(node => node.id)
}

fn Cluster.hinted_owners(self, fallback: NodeId) -> List<NodeId> {
  @nodes[fallback].disk.hints.keys().map(replica => replica.owner).sorted()
}

// Returns a cluster in which node 4 was handed the record after these upsets, a while ago.
fn written_after(upsets: [Upset]) -> Cluster {
  var cluster = Cluster.new(five_nodes, 1)
  for upset in upsets { cluster.apply(upset) }
  cluster.write(4, cleaning)
  pass_time(edit cluster, 100)
  cluster
}

test "with no faults, a record is confirmed in one round trip, and needs no fallback" {
  var cluster = Cluster.new(five_nodes, 1)
  cluster.write(each(0..5), cleaning)
  pass_time(edit cluster, 2)
  expect cluster.nodes.count(node => node.status(cleaning) == :confirmed) == 1
  expect cluster.is_settled() and cluster.holders(cleaning) == [0, 1, 2]
  expect cluster.network.traffic.sent == 6
}

test "a node that's down takes no record" { expect written_after([:crash(4)]) fails NodeIsDown {} }

test "a record stays provisional while most of its copies are on a fallback" {
  var cluster = written_after([:crash(1), :crash(2)])
  pass_time(edit cluster, 10_000)
  expect cluster.status(4, cleaning) == :provisional and cluster.hinted_owners(3) == [1, 2]
  cluster.apply(:restart(2))
  pass_time(edit cluster, 25)
  expect cluster.status(4, cleaning) == :confirmed and cluster.hinted_owners(3) == [1]
}

test "a fallback that has crashed still delivers, with the coordinator gone" {
  var cluster = written_after([:crash(1)])
  for id in [3, 4] { cluster.apply(:crash(id)) }
  pass_time(edit cluster, 1)  // Their last retries are still in flight, and would reach the owner.
  cluster.apply(:restart(1))
  pass_time(edit cluster, 1000)
  expect cluster.holders(cleaning) == [0, 2] and cluster.hinted_owners(3) == [1]
  cluster.apply(:restart(3))
  pass_time(edit cluster, 25)
  expect cluster.holders(cleaning) == [0, 1, 2] and cluster.hinted_owners(3).is_empty()
}

test "a coordinator that can reach no owner gets its receipts through a fallback" {
  cluster = written_after([:cut(4, 0), :cut(4, 1), :cut(4, 2)])
  expect cluster.status(4, cleaning) == :confirmed and cluster.is_settled()
}

test "a record that's lost just after a retry takes all of the 42 ticks" {
  var cluster = Cluster.new(five_nodes, 1)
  cluster.apply(:weather(Weather { loss: 100 }))
  cluster.write(4, cleaning)
  cluster.apply(:end_faults)
  pass_time(edit cluster, 41)
  expect cluster.status(4, cleaning) == :provisional
  pass_time(edit cluster, 1)
  expect cluster.status(4, cleaning) == :confirmed
}

test "retries fall on every 20th tick, however long the cluster was idle" {
  idle = each(0, 1, 19, 20, 21, 999, 1000)
  var cluster = Cluster.new(five_nodes, 1)
  cluster.apply(:weather(Weather { loss: 100 }))
  pass_time(edit cluster, idle)
  cluster.write(4, cleaning)
  expect cluster.step(idle + 100) is some(:retried)
  expect cluster.now % 20 == 0 and idle < cluster.now <= idle + 20
}

// Watches a run from outside, and tests the spec's rules on the disks after every event. It doesn't
// use the nodes' receipts, or their idea of a majority.
type Auditor {
  cluster: Cluster,
  written: Set<(NodeId, Record)> = Set(),
  confirmed: Set<(NodeId, Record)> = Set(),
  stored: Set<Replica> = Set(),
  hints: Set<(NodeId, Replica)> = Set(),
  listed: Set<Record> = Set(),
  open: Map<Read, Watched> = Map(),
  next_retry: Int = 20,

  // The copies that each coordinator has no receipt for, and whether it has let a retry go by.
  unanswered: Map<(NodeId, Replica), Bool> = Map(),
}

type Watched {
  reader: NodeId,
  owed: Set<Record>,  // known to be confirmed, so its history has to list them
  own: Set<Record>,
  answers: Map<NodeId, List<Record>> = Map(),  // the first from each of the first majority
  repairs: List<Record> = [],
}

fn Watched.history(self) -> Set<Record> {
  @own.union(Set.of(@answers.values().flat_map(answer => answer)))
}

// Runs the next event and audits it, or returns false if there's none by the deadline.
fn Auditor.step(edit self, deadline: Int) -> Bool {
  sent_before = @cluster.network.traffic.sent
  next = @cluster.step(deadline)
  @audit_retries(next, sent: @cluster.network.traffic.sent - sent_before)

  event = next else return false
  if event is :delivered(envelope, reaction) {
    expect not @cluster.down.has(envelope.to)
    @audit_storing(envelope, reaction)
    @audit_receipts(envelope, reaction)
    @audit_hints(envelope, reaction)
    @audit_repairs(envelope, reaction)
    @audit_histories(envelope.to, reaction.finished)
  }

  @check()
  true
}

fn Auditor.audit_retries(edit self, event: Event?, sent: Int) {
  // A tick's retry comes after its messages, and is only skipped if there's nothing to send.
  while @next_retry < @cluster.now or (event is none and @next_retry == @cluster.now) {
    expect @retry_message_count() == 0
    @pass_retry()
  }

  if event is some(:retried) {
    expect @cluster.now == @next_retry
    expect sent == @retry_message_count()
    @pass_retry()
  }
}

// Returns how many messages the next retry has to send, whatever the weather.
fn Auditor.retry_message_count(self) -> Int {
  layout = @cluster.layout
  var count = @hints.count(((fallback, _)) => not @cluster.down.has(fallback))
  for (coordinator, replica), has_waited in @unanswered {
    if @cluster.down.has(coordinator) or not has_waited { continue }
    has_fallback = layout.fallbacks(replica.record.object).any(id => id != coordinator)
    count += if has_fallback { 2 } else { 1 }
  }

  for _, watched in @open {
    answered = watched.answers.size
    if 2 * answered <= layout.owner_count { count += layout.owner_count - answered }
  }

  count
}

fn Auditor.pass_retry(edit self) {
  for (coordinator, replica) in @unanswered.keys() {
    if not @cluster.down.has(coordinator) { @unanswered[(coordinator, replica)] = true }
  }

  @next_retry += 20
}

// Here and below, each `add` has to find something new, since nothing is announced twice.
fn Auditor.audit_storing(edit self, envelope: Envelope, reaction: Reaction) {
  if reaction.stored is some(record) { expect @stored.add(Replica { record, owner: envelope.to }) }
}

fn Auditor.audit_receipts(edit self, envelope: Envelope, reaction: Reaction) {
  if reaction.confirmed is some(record) { expect @confirmed.add((envelope.to, record)) }
  if envelope.message is :stored(record) {
    _ = @unanswered.swap_remove((envelope.to, Replica { record, owner: envelope.from }))
  }

  if envelope.message is :handed_over(replica) {
    _ = @unanswered.swap_remove((envelope.to, replica))
  }
}

fn Auditor.audit_hints(edit self, envelope: Envelope, reaction: Reaction) {
  if reaction.holding is some(replica) { expect @hints.add((envelope.to, replica)) }
  if envelope.message is :stored(record) {
    @hints.swap_remove((envelope.to, Replica { record, owner: envelope.from }))
  }
}

fn Auditor.audit_repairs(edit self, envelope: Envelope, reaction: Reaction) {
  :answer(read, records) = envelope.message else return
  needed = @note_answer(read, envelope.from, records)
  expect Set.of(reaction.repairs) == needed
  for record in reaction.repairs {
    expect not @confirmed.has((envelope.to, record))
    @note_taken(envelope.to, record)
    @open[read].repairs.push(record)
  }
}

// Returns the records that this answer shows to need repair.
fn Auditor.note_answer(edit self, read: Read, owner: NodeId, records: [Record]) -> Set<Record> {
  majority = @cluster.layout.owner_count / 2 + 1
  edit watched = @open.get(read) else return Set()
  if watched.answers.size == majority or watched.answers.has(owner) { return Set() }
  watched.answers[owner] = records
  if watched.answers.size < majority { return Set() }
  watched.history().filter(record => {
    watched.answers.any((_, answer) => not answer.has(record))
      and not @confirmed.has((watched.reader, record))
  })
}

fn Auditor.note_taken(edit self, coordinator: NodeId, record: Record) {
  if not @written.add((coordinator, record)) { return }
  for owner in @cluster.layout.owners(record.object) {
    @unanswered[(coordinator, Replica { record, owner })] = false
  }
}

fn Auditor.audit_histories(edit self, reader: NodeId, histories: [History]) {
  expect histories.map(history => history.read.number).is_sorted()
  for history in histories { @audit_history(reader, history) }
}

fn Auditor.audit_history(edit self, reader: NodeId, history: History) {
  watched = @open.swap_remove(history.read) else panic("a read finished that wasn't open")
  records = Set.of(history.records)
  expect watched.reader == reader and records.size == history.records.size
  expect records.has_all(watched.owed) and records == watched.history()
  for record in watched.repairs {
    expect records.has(record) and @confirmed.has((reader, record))
  }

  for record in records {
    expect record.object == history.read.object
    expect 2 * @cluster.holders(record).size > @cluster.layout.owner_count
  }

  @listed.add_all(records)
}

fn Auditor.check(self) {
  nodes = @cluster.nodes[..]
  expect nodes.sum(node => node.disk.records.size) == @stored.size
  for replica in @stored { expect nodes[replica.owner].disk.records.has(replica.record) }
  expect nodes.sum(node => node.disk.hints.size) == @hints.size
  for (fallback, replica) in @hints { expect nodes[fallback].disk.hints.has(replica) }

  for (coordinator, record) in @written {
    is_confirmed = @cluster.status(coordinator, record) == :confirmed
    expect is_confirmed == @confirmed.has((coordinator, record))
    owners = Set.of(@cluster.layout.owners(record.object))
    holders = Set.of(@cluster.holders(record))
    expect owners.has_all(holders)
    if is_confirmed { expect holders.size > owners.difference(holders).size }
  }

  // A read stays open until it finishes or its node crashes, and no longer than its repairs take.
  expect nodes.sum(node => node.reads.open().size) == @open.size
  for read, watched in @open {
    expect nodes[watched.reader].reads.open().has(read)
    expect watched.repairs.is_empty()
      or watched.repairs.any(record => not @confirmed.has((watched.reader, record)))
  }
}

fn Auditor.end_faults_and_check(edit self) {
  @cluster.apply(:end_faults)

  ended = @cluster.now
  taken = @written
  while @step(ended + 42) {}
  expect @confirmed.has_all(taken) and @open.is_empty()

  // This allows for the slowest message, and then a few rounds of retries.
  while @step(ended + 200) {}
  expect @cluster.is_settled() and @confirmed == @written and @hints.is_empty()
  for (_, record) in @written {
    expect @cluster.holders(record) == @cluster.layout.owners(record.object).sorted()
  }
}

// These are small, so that actions often meet on one node or one record.
type Few = Int where 0 <= it <= 5
type Ticks = Int where 1 <= it <= 90

type Action =
  | write(coordinator: Few, number: Few)
  | read(reader: Few, number: Few)
  | crash(Few)
  | restart(Few)
  | cut(Few, Few)
  | mend(Few, Few)
  | weather(loss: Percent, repeat: Percent, max_delay: Ticks)

fn Auditor.act(edit self, action: Action) {
  size = @cluster.layout.node_count
  match action {
    :write(coordinator, number) => {
      record = Record { ..cleaning, reference: "T{number % 4}", object: "vase-{number % 3}" }
      @cluster.write(coordinator % size, record) catch NodeIsDown {} { return }
      @note_taken(coordinator % size, record)
    }
    :read(reader, number) => {
      object = "vase-{number % 3}"
      @cluster.start_read(reader % size, object) catch NodeIsDown {} { return }
      known = @listed.union(Set.of(@confirmed.map(((_, record)) => record)))
      owed = known.filter(record => record.object == object)
      taken = @written.filter(((id, record)) => id == reader % size and record.object == object)
      own = Set.of(taken.map(((_, record)) => record))
      @open[Read { number: @cluster.read_count, object }] = Watched {
        reader: reader % size,
        owed,
        own,
      }
    }
    :crash(id) => {
      @cluster.apply(:crash(id % size))
      @open.retain((_, watched) => watched.reader != id % size)
      for key in @unanswered.keys() {
        if key.0 == id % size { @unanswered[key] = false }
      }
    }
    :restart(id) => @cluster.apply(:restart(id % size))
    :cut(a, b) => @cluster.apply(:cut(a % size, b % size))
    :mend(a, b) => @cluster.apply(:mend(a % size, b % size))
    :weather(loss, repeat, max_delay) => {
      @cluster.apply(:weather(Weather { loss, repeat, max_delay: u16(max_delay) }))
    }
  }

  @check()
}

test "the rules hold through any faults, and everything is confirmed once they end" (
  owners: Few,
  others: Few,
  seed: Int,
  actions: List<(Action, Ticks?)>,
) {
  set_time_limit(120s)
  layout = Layout { node_count: owners + 1 + others, owner_count: owners + 1 }
  var auditor = Auditor { cluster: Cluster.new(layout, seed) }
  for (action, pause) in actions {
    auditor.act(action)
    deadline = auditor.cluster.now + (pause else 0)
    while auditor.step(deadline) {}
  }

  auditor.end_faults_and_check()
}

test "every node writes the same records at once, while each set of nodes crashes" {
  crashed = each(0..32)
  var auditor = Auditor { cluster: Cluster.new(five_nodes, crashed) }
  auditor.act(:weather(30, 30, 50))
  for coordinator in 0..5 {
    for number in 0..3 { auditor.act(:write(coordinator, number)) }
  }

  while auditor.step(15) {}
  for id in 0..5 {
    if ((crashed >> id) & 1) == 1 { auditor.act(:crash(id)) }
  }

  while auditor.step(200) {}
  auditor.end_faults_and_check()
  expect auditor.stored.size == 9
}

test "every node reads at once, again and again, what a crashed coordinator left half written" {
  seed = each(0..60)
  layout = Layout { node_count: 5, owner_count: 3 + seed % 3 }
  var auditor = Auditor { cluster: Cluster.new(layout, seed) }
  auditor.act(:weather(50, 30, 9))
  for number in [0, 1, 2, 3] { auditor.act(:write(4, number)) }
  auditor.act(:crash(4))
  for round in 1..=6 {
    for reader in 0..5 { auditor.act(:read(reader, round % 2)) }
    while auditor.step(15 * round) {}
    auditor.act(:crash((seed + round) % 4))
    auditor.act(:restart((seed + round) % 4))
  }

  auditor.end_faults_and_check()
}

test "every node writes and then reads at once, again and again, in bad weather" {
  seed = each(0..15)
  layout = Layout { node_count: 5, owner_count: 3 + seed % 3 }
  var auditor = Auditor { cluster: Cluster.new(layout, seed) }
  auditor.act(:weather(40, 20, 8))
  for round in 0..4 {
    for id in 0..5 {
      number = (id + round) % 6
      auditor.act(:write(id, number))
      if id == seed % 5 {
        auditor.act(:crash(id))
        auditor.act(:restart(id))
      }

      auditor.act(:read(id, number))
    }

    while auditor.step(12 * (round + 1)) {}
  }

  auditor.end_faults_and_check()
}

test "a coordinator, a fallback and an open read retry every 20 ticks, in any weather" {
  var auditor = Auditor { cluster: Cluster.new(five_nodes, 1) }
  owners = five_nodes.owners("vase-0")
  coordinator = five_nodes.fallbacks("vase-0")[0]
  for owner in owners[1..] { auditor.act(:crash(owner)) }
  auditor.act(:write(coordinator, 0))
  auditor.act(:read(owners[0], 0))
  while auditor.step(45) {}
  expect auditor.hints.size == 2

  loss = each(0, 1, 50, 99, 100)
  weather = Weather { loss, repeat: each(0, 1, 100), max_delay: each(1, 2, 21, 65535) }
  auditor.cluster.apply(:weather(weather))
  while auditor.step(300) {}
  expect auditor.hints.size == 2 and auditor.open.size == 1
}

test "a read outlasts any outage, and keeps the cluster from settling" {
  var cluster = Cluster.new(five_nodes, 1)
  for id in [0, 1] { cluster.apply(:crash(id)) }
  cluster.start_read(4, "a")
  pass_time(edit cluster, 10_010)
  expect not cluster.is_settled() and cluster.nodes[4].reads.open().size == 1
  cluster.apply(:restart(1))
  pass_time(edit cluster, 12)
  expect cluster.is_settled() and cluster.nodes[4].reads.open().is_empty()
}

type Failure = down(Few) | cut(Few, Few) | cut_from_coordinator(Few)

test "whatever stays down or cut, a copy gets to its owner or waits on a fallback" (
  owner_count: Few,
  coordinator: Few,
  number: Few,
  failures: List<Failure>,
) {
  layout = Layout { node_count: 6, owner_count: owner_count + 1 }
  record = Record { ..cleaning, object: "vase-{number}" }
  var cluster = Cluster.new(layout, 1), down = Set<NodeId>(), cuts = Set<(NodeId, NodeId)>()
  for failure in failures {
    match failure {
      :down(id) => if id != coordinator { down.add(id) }
      :cut(a, b) => if a != b { cuts.add((a, b)) }
      :cut_from_coordinator(id) => if id != coordinator { cuts.add((coordinator, id)) }
    }
  }

  for id in down { cluster.apply(:crash(id)) }
  for (a, b) in cuts { cluster.apply(:cut(a, b)) }
  cluster.write(coordinator, record)

  // long enough to ask every fallback in turn, and to hear back from the last
  pass_time(edit cluster, 200)

  helpers = layout.fallbacks(record.object)
    .filter(id => id != coordinator and reaches(coordinator, id, down, cuts))
  for owner in layout.owners(record.object) {
    replica = Replica { record, owner }
    has_receipt = cluster.nodes[coordinator].disk.receipts.has(replica)
    relays = helpers.count(id => reaches(id, owner, down, cuts))
    if reaches(coordinator, owner, down, cuts) or 0 < relays == helpers.size {
      expect has_receipt
    } else if relays == 0 {
      expect not cluster.holders(record).has(owner)
    }

    if not has_receipt and not helpers.is_empty() {
      expect helpers.any(id => cluster.nodes[id].disk.hints.has(replica))
    }
  }
}

fn reaches(from: NodeId, to: NodeId, down: Set<NodeId>, cuts: Set<(NodeId, NodeId)>) -> Bool {
  not (down.has(to) or cuts.has((from, to)) or cuts.has((to, from)))
}
