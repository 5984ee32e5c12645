// Joins the nodes to the network and a clock, and states the rules that span several nodes.
part progress, quorum

import ./history { History, has_no_repeats, is_fixed, is_in_any, rests_on }
import ./layout { Layout, NodeId }
import ./message {
  Envelope, Read, Record, Replica, Testimony, clash, delivery, is_receipt, mentions, testifies,
}
import ./network { Network, Weather, has_same_faults, keeps_log, only_sent, only_set_link }
import ./node { Node, Reaction, Status, acts_as_reader, has_majority, is_backed, keeps_everything }

const retry_interval = 20  // ticks

// A change to the world around the nodes.
pub type Upset =
  | crash(NodeId)
  | restart(NodeId)
  | cut(NodeId, NodeId)
  | mend(NodeId, NodeId)
  | weather(Weather)
  | end_faults

pub type Event = delivered(Envelope, Reaction) | lost | retried

pub data NodeIsDown {}

pub type Cluster {
  pub readonly layout: Layout,
  pub readonly nodes: List<Node>,
  pub readonly network: Network,
  pub readonly down: Set<NodeId> = Set(),
  pub readonly now: Int = 0,
  pub readonly read_count: Size = 0,
  next_retry: Int = retry_interval,
  starts: ProofOnly<List<List<Node>>> = proof_only([]),  // the nodes as each read found them
}
  claim @nodes.size == @layout.node_count
  claim every id, node in @nodes { node.id == id and node.layout == @layout }

  // Every receipt tells the truth, whether it's on a disk or still in flight.
  claim every node in @nodes {
    every replica in node.disk.receipts { is_stored(@nodes, replica) }
  }

  claim every envelope: Envelope {
    if @network.carries(envelope) { is_truthful(@nodes, envelope) }
  }

  // So does every answer.
  claim every node in @nodes {
    every testimony: Testimony {
      if node.reads.believes(testimony) { is_true(@nodes, @starts, testimony) }
    }
  }

  claim every envelope: Envelope {
    every testimony: Testimony {
      if @network.carries(envelope) and testifies(envelope, testimony) {
        is_true(@nodes, @starts, testimony)
      }
    }
  }

  // No question is asked before its read starts, so no answer is older than that.
  claim @starts.size == @read_count
  claim every node in @nodes {
    every read, _ in node.reads.polls { 1 <= read.number <= @read_count }
  }

  claim every envelope: Envelope {
    if @network.carries(envelope) and envelope.message is :ask(read) {
      1 <= read.number <= @read_count
    }
  }

  claim every start in @starts {
    every replica: Replica {
      if is_stored(start, replica) { is_stored(@nodes, replica) }
    }
  }

  // An open read has brought only own treatments, and all of those that no majority had stored.
  claim every id, node in @nodes {
    every read: Read {
      every record: Record {
        every is_brought: Bool {
          if node.reads.marks(read, record, is_brought) {
            is_well_marked(@starts, @layout, id, read, record, is_brought)
          }
        }
      }
    }
  }

  claim every method except [start_read] { identical(@starts, old @starts) }

  // What a history has listed is as safe as what a coordinator has confirmed.
  claim every node in @nodes {
    every record in node.disk.listed { @majority_has_stored(record) }
  }

  // No copy is made up or altered: each is, word for word, what some conservator wrote.
  claim every node in @nodes {
    (every record in node.disk.records { was_written(@nodes, record) })
      and every replica, _ in node.disk.hints { was_written(@nodes, replica.record) }
  }

  claim every envelope: Envelope {
    every record: Record {
      if @network.carries(envelope) and mentions(envelope.message, record) {
        was_written(@nodes, record)
      }
    }
  }

  claim every method except [write, step, deliver, react] {
    every id, was in old @nodes { identical(@nodes[id].disk.accepted, was.disk.accepted) }
  }

  // A repair gives a record another coordinator, but only a conservator can write a new one.
  claim every method except [write] {
    every record: Record {
      was_written(@nodes, record) == was_written(old @nodes, record)
    }
  }

  claim every method { forgets_nothing(old self, self) }

  // The clock never passes a retry or a message.
  claim @now <= @next_retry <= @now + retry_interval
  claim every packet in @network.in_flight() { @now <= packet.due }

  // Retries fall on every 20th tick, and only `step` can move past one. The 20 is from rule 14 of
  // NOTES.md, and is written out so that a change to `retry_interval` fails the proof.
  claim @next_retry % 20 == 0
  claim every method except [step] { @next_retry == old @next_retry }

  // Once a coordinator has let one go by, only an upset can make it wait for another.
  claim every method except [apply] {
    every id, was in old @nodes {
      every replica in @nodes[id].disk.awaited {
        if was.is_chasing(replica) { @nodes[id].is_chasing(replica) }
      }
    }
  }

  // Left to itself, the cluster never puts a delivery off.
  claim every method except [write, apply] { keeps_schedule(old self, self) }

pub spec fn was_written(nodes: [Node], record: Record) -> Bool {
  any node in nodes { node.disk.accepted.has(record) }
}

// Says that no disk has forgotten anything, except for a hint whose owner now has the record.
pub spec fn forgets_nothing(earlier: Cluster, later: Cluster) -> Bool {
  later.layout == earlier.layout and every id, was in earlier.nodes {
    keeps_everything(was.disk, later.nodes[id].disk) and every replica, _ in was.disk.hints {
      later.nodes[id].disk.hints.has(replica) or is_stored(later.nodes, replica)
    }
  }
}

// Says whether the record is really on that owner's disk, whatever any node believes.
pub spec fn is_stored(nodes: [Node], replica: Replica) -> Bool {
  replica.owner < nodes.size and nodes[replica.owner].disk.records.has(replica.record)
}

pub spec fn is_truthful(nodes: [Node], envelope: Envelope) -> Bool {
  every replica: Replica {
    if is_receipt(envelope, replica) { is_stored(nodes, replica) }
  }
}

// Says of one message all that the cluster claims of those in flight.
spec fn Cluster.is_sound(self, envelope: Envelope) -> Bool {
  is_truthful(@nodes, envelope)
    and (every testimony: Testimony {
      if testifies(envelope, testimony) { is_true(@nodes, @starts, testimony) }
    })
    and (every record: Record {
      if mentions(envelope.message, record) { was_written(@nodes, record) }
    })
    and if envelope.message is :ask(read) { 1 <= read.number <= @read_count } else { true }
}

pub spec fn Cluster.has_no_clash(self) -> Bool {
  every a: Record {
    every b: Record {
      not (was_written(@nodes, a) and was_written(@nodes, b) and clash(a, b))
    }
  }
}

pub spec fn Cluster.majority_has_stored(self, record: Record) -> Bool {
  is_on_majority(@nodes, @layout, record)
}

spec fn is_on_majority(nodes: [Node], layout: Layout, record: Record) -> Bool {
  holders = layout.owners(record.object).count(owner => is_stored(nodes, Replica { record, owner }))
  2 * holders > layout.owner_count
}

pub fn Cluster.new(layout: Layout, seed: Int) -> Cluster {
  claim every node in result.nodes { node.disk.accepted.is_empty() }

  nodes = List.filled_by(layout.node_count, id => Node.new(id, layout))
  Cluster { layout, nodes, network: Network.new(seed) }
}

// Returns what the conservator who handed the record to this coordinator has been told.
pub fn Cluster.status(self, coordinator: NodeId, record: Record) -> Status {
  claim if result == :confirmed { @majority_has_stored(record) }
  claim (result == :confirmed)
    == (2 * @nodes[coordinator].receipt_count(record) > @layout.owner_count)

  @nodes[coordinator].status(record)
}

pub fn Cluster.write(edit self, coordinator: NodeId, record: Record) {
  claim fails == (old @down).has(coordinator)
  claim if succeeds { @nodes[coordinator].disk.accepted.has(record) }
  claim every other: Record {
    if was_written(@nodes, other) {
      was_written(old @nodes, other) or (succeeds and other == record)
    }
  }

  if @down.has(coordinator) { fail NodeIsDown {} }
  send_all(edit @network, @nodes[coordinator].accept(record), @now)
}

// A read takes the next number, even if its node is down.
pub fn Cluster.start_read(edit self, reader: NodeId, object: Str) {
  claim fails == (old @down).has(reader)
  claim @read_count == old @read_count + 1
  claim if succeeds {
    @nodes[reader].reads.is_open(Read { number: @read_count, object })
  }

  // Its history will have to list whatever a majority has stored by now.
  claim every record: Record {
    predates(@starts, @layout, record, @read_count) == (old self).majority_has_stored(record)
  }

  // And whatever of that object its node has taken by now.
  claim every record: Record {
    was_own(@starts, reader, Read { number: @read_count, object }, record)
      == (record.object == object
        and reader < @nodes.size
        and (old @nodes)[reader].disk.accepted.has(record))
  }

  claim identical(@starts[..old @read_count], old @starts)

  @starts = proof_only(@starts + [@nodes])
  @read_count += 1
  if @down.has(reader) { fail NodeIsDown {} }
  read = Read { number: @read_count, object }
  send_all(edit @network, @nodes[reader].start_read(read), @now)

  // An own treatment that the read didn't bring is confirmed, so a majority has it already.
  prove every record: Record {
    is_well_marked(
      @starts,
      @layout,
      reader,
      read,
      record,
      @nodes[reader].reads.polls[read].brought.has(record),
    )
  } by {
    receipts_show_majority(old @nodes, @layout, (old @nodes)[reader].disk.receipts, record)
  }
}

pub fn Cluster.apply(edit self, upset: Upset) {
  claim if upset is :end_faults { @has_no_faults() }

  // Each upset starts or ends the fault that it names, and no other.
  claim every id: NodeId {
    @down.has(id)
      == (upset == :crash(id)
        or ((old @down).has(id) and upset != :restart(id) and upset != :end_faults))
  }

  claim match upset {
    :cut(a, b) => only_set_link(old @network, @network, a, b, is_cut: true)
    :mend(a, b) => only_set_link(old @network, @network, a, b, is_cut: false)
    :crash(_) | :restart(_) | :weather(_) => every a: NodeId {
      every b: NodeId { @network.is_cut(a, b) == (old @network).is_cut(a, b) }
    }
    :end_faults => true
  }

  claim if upset is :weather(weather) {
    @network.weather == weather
  } else {
    upset == :end_faults or @network.weather == old @network.weather
  }

  // A crash loses the node's memory. No upset touches a disk, and no other touches a node at all.
  claim if upset is :crash(id) {
    @nodes[id].reads.is_empty() and every replica: Replica { not @nodes[id].is_chasing(replica) }
  }

  claim every id, was in old @nodes { identical(@nodes[id].disk, was.disk) }
  claim every id, was in old @nodes { upset == :crash(id) or identical(@nodes[id], was) }

  match upset {
    :crash(id) => {
      @nodes[id].crash()
      @down.add(id)
    }
    :restart(id) => @down.swap_remove(id)
    :cut(a, b) => @network.cut(a, b)
    :mend(a, b) => @network.mend(a, b)
    :weather(weather) => @network.set_weather(weather)
    :end_faults => {
      @down.clear()
      @network.end_faults()
    }
  }
}

// Moves the clock to the next event and runs it. If there's none by `deadline`, stops there.
pub fn Cluster.step(edit self, deadline: Int) -> Event? {
  require deadline >= @now
  claim ran_undisturbed(old self, self)
  claim old @now <= @now <= deadline and (result is not none or @now == deadline)
  claim if result is some(:delivered(_, reaction)) and reaction.confirmed is some(record) {
    @majority_has_stored(record)
  }

  claim if result is some(:delivered(envelope, reaction)) {
    every history in reaction.finished { @vouches_for(envelope.to, history) }
  }

  // Nothing reaches a node that's down, or crosses a link that's cut.
  claim if result is some(:delivered(envelope, _)) {
    not (@down.has(envelope.to) or @network.is_cut(envelope.from, envelope.to))
  }

  // Whatever the weather, no retry is passed over unless no node has anything to send. The 20 is
  // written out here too, since the claim would otherwise hold for any `retry_interval`.
  claim @next_retry == old @next_retry
    or (every was in old @nodes {
      was.disk.awaited.is_empty() and was.disk.hints.is_empty() and was.reads.is_empty()
    })
    or ((@now, @next_retry) == (old @next_retry, old @next_retry + 20)
      and every id in 0..@nodes.size { has_dispatched_retries(old self, self, id) })

  // With nothing to do, any length of time passes in one step.
  claim if (old self).is_settled() { result is none }

  if @network.next_due() is some(due) and due <= min(@next_retry, deadline) {
    @now = due
    return @deliver()
  }

  if @is_settled() {
    @now = deadline
    @next_retry = first_retry_after(deadline)
    return none
  }

  @now = min(@next_retry, deadline)
  if @now < @next_retry { return none }
  spec due_to_retry = self
  @retry_all()
  spec retried = self
  @next_retry += retry_interval
  proof retries_keep_schedule(due_to_retry, retried, self)
  :retried
}

fn first_retry_after(tick: Int) -> Int { tick - tick.floor_mod(retry_interval) + retry_interval }

// Says whether every record has reached all of its owners, with nothing left to send or deliver
// and no read open.
pub fn Cluster.is_settled(self) -> Bool {
  claim if result {
    every node in @nodes {
      node.disk.hints.is_empty() and node.reads.is_empty() and every record in node.disk.accepted {
        node.status(record) == :confirmed and every owner in @layout.owners(record.object) {
          is_stored(@nodes, Replica { record, owner })
        }
      }
    }
  }

  // Work that's done is seen to be done.
  claim if @network.next_due() is none and every node in @nodes {
    node.disk.awaited.is_empty() and node.disk.hints.is_empty() and node.reads.is_empty()
  } {
    result
  }

  @network.next_due() is none and not @nodes.any(node => node.has_work())
}

fn Cluster.deliver(edit self) -> Event {
  proved require @network.next_due() == @now
  claim if result is :delivered(_, reaction) and reaction.confirmed is some(record) {
    @majority_has_stored(record)
  }

  claim if result is :delivered(envelope, reaction) {
    every history in reaction.finished { @vouches_for(envelope.to, history) }
  }

  envelope = @network.arrive(@down) else return :lost
  spec arrived = self
  reaction = @react(envelope)
  spec reacted = self
  if reaction.reply is some(reply) { @network.send(reply, @now) }
  send_all(edit @network, reaction.stores, @now)
  prove only_sent(arrived.network, @network, @now)
  prove if reaction.reply is some(reply) and @network.is_calm() {
    @network.arrives_by(reply, @now + 1)
  }

  proof delivery_keeps_schedule(old self, arrived, reacted, self, envelope, reaction.reply)
  :delivered(envelope, reaction)
}

// Has a node take a message that has just arrived.
fn Cluster.react(edit self, envelope: Envelope) -> Reaction {
  proved require @is_sound(envelope)
  claim identical(self, Cluster { ..old self, nodes: @nodes })
  claim if result.reply is some(reply) { @is_sound(reply) }
  claim every sent in result.stores { @is_sound(sent) }
  claim if result.confirmed is some(record) { @majority_has_stored(record) }
  claim every history in result.finished { @vouches_for(envelope.to, history) }
  claim @has_taken(old self, envelope, result.reply)

  reaction = @nodes[envelope.to].receive(envelope)

  spec was = (old @nodes)[envelope.to]
  spec now = @nodes[envelope.to]

  // What was true of the disks still is, so no receipt has become a lie.
  prove every replica: Replica {
    if is_stored(old @nodes, replica) or is_receipt(envelope, replica) {
      is_stored(@nodes, replica)
    }
  }

  // No coordinator has forgotten a record, so every copy is still of one that was written.
  prove every record: Record {
    if was_written(old @nodes, record) { was_written(@nodes, record) }
  }

  // No majority has shrunk, so the earlier histories stand.
  prove every record: Record {
    if is_on_majority(old @nodes, @layout, record) { is_on_majority(@nodes, @layout, record) }
  } by {
    majority_stays(old @nodes, @nodes, @layout, record)
  }

  // Every answer that the node has had is true, including this message if it's one.
  prove every testimony: Testimony {
    if was.is_told(envelope, testimony) { is_true(@nodes, @starts, testimony) }
  }

  // So the histories that rest on those answers are right.
  prove every history in reaction.finished {
    is_right(@nodes, @starts, @layout, history)
      and shows_own(@starts, envelope.to, history)
      and every record in history.records { now.disk.listed.has(record) }
  } by {
    follows_from_promises(@nodes, @starts, @layout, was, now, envelope, reaction, history)
  }

  // Those are all that this node has newly listed, and no other node has changed.
  prove every record in now.disk.listed { is_on_majority(@nodes, @layout, record) }
  prove every id, node in @nodes {
    every record in node.disk.listed { is_on_majority(@nodes, @layout, record) }
  } by {
    cases id == envelope.to
  }

  // What's stored had been written already, so a repair takes on no record that's made up.
  prove every replica: Replica {
    if is_stored(@nodes, replica) { was_written(old @nodes, replica.record) }
  }

  // A reply only names such a record, or one that was in the message.
  prove every record: Record {
    if reaction.reply is some(reply) and mentions(reply.message, record) {
      was_written(@nodes, record)
    }
  }

  // The claim on `status` shows that a majority is behind a confirmation.
  prove if reaction.confirmed is some(record) { @status(envelope.to, record) == :confirmed }
  reaction
}

fn Cluster.retry_all(edit self) {
  claim only_retried(old self, self)
  claim every id in 0..@nodes.size { has_dispatched_retries(old self, self, id) }

  for id in 0..@nodes.size {
    spec so_far = self
    @retry(id)
    proof retries_join(old self, so_far, self, id)
  }
}

fn Cluster.retry(edit self, id: NodeId) {
  require id < @nodes.size
  claim has_dispatched_retries(old self, self, id) and only_retried(old self, self)

  if not @down.has(id) { send_all(edit @network, @nodes[id].retry(), @now) }
}

fn send_all(edit network: Network, envelopes: [Envelope], now: Int) {
  claim every envelope: Envelope {
    if network.carries(envelope) { envelopes.has(envelope) or (old network).carries(envelope) }
  }

  claim only_sent(old network, network, now) and keeps_log(old network, network)
  claim every envelope in envelopes { network.has_dispatched(envelope, now) }

  for envelope in envelopes { network.send(envelope, now) }
}
