// Plays steps on a cluster, and prints what happens.
import printf
import ./cluster {
  Cluster, NodeIsDown, Upset, catch_up_ticks, catches_up, confirms_everything, forgets_nothing,
  has_caught_up, is_stored, ran_undisturbed, was_written,
}
import ./history { History, in_order }
import ./layout { Layout, NodeId }
import ./message { Envelope, Read, Record, Replica, clash }
import ./node { Reaction }
import ./report
import ./script { Step, has_no_clash }

type Session { cluster: Cluster, is_tracing: Bool }
  claim @cluster.has_no_clash()

  // So no disk has a treatment twice, and no two disks disagree about what a reference means.
  claim every node in @cluster.nodes {
    every other in @cluster.nodes {
      every a in node.disk.records {
        every b in other.disk.records { not clash(a, b) }
      }
    }
  }

  // No step swaps the cluster for one that knows less.
  claim every method { forgets_nothing(old @cluster, @cluster) }

  claim every method except [play, write] {
    every record: Record {
      was_written(@cluster.nodes, record) == was_written(old @cluster.nodes, record)
    }
  }

pub fn play_all(steps: [Step], layout: Layout, seed: Int, is_tracing: Bool) {
  // The nodes would keep two wordings as two records, so whoever makes the steps has to rule that
  // out.
  proved require has_no_clash(steps)

  var session = Session { cluster: Cluster.new(layout, seed), is_tracing }
  for step in steps {
    invariant every record: Record {
      if was_written(session.cluster.nodes, record) {
        any each in steps { writes(each, record) }
      }
    }

    session.play(step)
  }

  session.name_open_reads()
  traffic = session.cluster.network.traffic
  session.say("messages: {traffic.sent} sent, {traffic.repeated} repeated, {traffic.lost} lost")
}

spec fn writes(step: Step, record: Record) -> Bool {
  step is :write(_, written) and written == record
}

spec fn Session.can_take(self, record: Record) -> Bool {
  every other: Record {
    not (was_written(@cluster.nodes, other) and clash(other, record))
  }
}

fn Session.play(edit self, step: Step) {
  proved require if step is :write(_, record) { @can_take(record) }
  claim every record: Record {
    if was_written(@cluster.nodes, record) {
      was_written(old @cluster.nodes, record) or writes(step, record)
    }
  }

  match step {
    :write(coordinator, record) => @write(coordinator, record)
    :read(reader, object) => @start_read(reader, object)
    :upset(upset) => @apply(upset)
    :wait(ticks) => @wait(ticks)
    :recover => @recover()
    :status => print_table(report.status_table(@cluster))
    :disks => print_table(report.disk_table(@cluster))
  }
}

fn Session.write(edit self, coordinator: NodeId, record: Record) {
  proved require @can_take(record)

  @cluster.write(coordinator, record) catch NodeIsDown {} {
    @say("node {coordinator} is down, so {record.reference} is not recorded there")
    return
  }

  @tell_conservator(coordinator, record)
}

fn Session.start_read(edit self, reader: NodeId, object: Str) {
  read = Read { number: @cluster.read_count + 1, object }
  @cluster.start_read(reader, object) catch NodeIsDown {} {
    @say("node {reader} is down, so {name_of(read)} is not started")
    return
  }

  @say("node {reader} starts {name_of(read)}")
  for record in @cluster.nodes[reader].reads.polls[read].brought {
    @say("node {reader} includes its own {record.reference} in read {read.number}")
  }
}

fn Session.apply(edit self, upset: Upset) {
  @say(match upset {
    :crash(id) if @cluster.down.has(id) => "node {id} is already down"
    :crash(id) => "node {id} crashes"
    :restart(id) if not @cluster.down.has(id) => "node {id} is already up"
    :restart(id) => "node {id} restarts"
    :cut(a, b) => "the link between nodes {a} and {b} is cut"
    :mend(a, b) => "the link between nodes {a} and {b} is mended"
    :weather(now) => "the network loses {now.loss}%, repeats {now.repeat}% and takes up to {Int(now.max_delay).with_noun("tick", "ticks")}"
    :end_faults => "all faults end"
  })

  if upset is :crash(id) {
    for read in @cluster.nodes[id].reads.open() { @say("node {id} abandons {name_of(read)}") }
  }

  @cluster.apply(upset)
}

fn Session.wait(edit self, ticks: u32) {
  claim @cluster.now == old @cluster.now + ticks
  claim if ticks > catch_up_ticks { has_caught_up(old @cluster, @cluster) }

  // Once the outages end, every record reaches all of its owners and is confirmed. A repair
  // that starts during the wait may take longer.
  claim if ticks > catch_up_ticks and (old @cluster).has_no_faults() {
    every id, node in @cluster.nodes {
      every record in (old @cluster).nodes[id].disk.accepted {
        if node.status(record) returns status {
          status == :confirmed and every owner in @cluster.layout.owners(record.object) {
            is_stored(@cluster.nodes, Replica { record, owner })
          }
        }
      }
    }
  }

  deadline = @cluster.now + ticks
  while @advance(deadline) {
    invariant ran_undisturbed(old @cluster, @cluster)
  }

  proof {
    if ticks > catch_up_ticks {
      catches_up(old @cluster, @cluster)
      if (old @cluster).has_no_faults() { confirms_everything(old @cluster, @cluster) }
    }
  }
}

fn Session.recover(edit self) {
  claim @cluster.is_settled()

  @apply(:end_faults)
  while not @cluster.is_settled() {
    invariant forgets_nothing(old @cluster, @cluster)

    _ = @advance(Int.max_value())
  }

  @say("every owner has its records, and no hints are left")
}

// Runs the next event, or returns false if there's none by the deadline.
fn Session.advance(edit self, deadline: Int) -> Bool {
  claim ran_undisturbed(old @cluster, @cluster) and (result or @cluster.now == deadline)

  event = @cluster.step(deadline) else return false
  if event is :delivered(envelope, reaction) {
    if @is_tracing { @trace_delivery(envelope) }
    @narrate(envelope, reaction)
  }

  true
}

fn Session.narrate(self, envelope: Envelope, reaction: Reaction) {
  proved require every history in reaction.finished { @cluster.vouches_for(envelope.to, history) }

  id = envelope.to
  if reaction.stored is some(record) { @say("owner {id} stores {record.reference}") }
  if reaction.holding is some(replica) {
    @say("fallback {id} holds {replica.record.reference} for owner {replica.owner}")
  }

  if reaction.released is some(replica) {
    @say(
      "fallback {id} drops {replica.record.reference}, which owner {replica.owner} has acknowledged"
    )
  }

  if reaction.confirmed is some(record) { @tell_conservator(id, record) }
  if envelope.message is :answer(read, _) {
    for record in reaction.repairs {
      @say("node {id} repairs {record.reference} for read {read.number}")
    }
  }

  for history in reaction.finished { @tell_history(id, history) }
}

fn Session.tell_history(self, reader: NodeId, history: History) {
  proved require @cluster.vouches_for(reader, history)

  count = history.records.size.with_noun("treatment", "treatments")
  @say("node {reader} finishes {name_of(history.read)} ({count})")
  if not history.records.is_empty() { print_table(report.history_table(history)) }
}

fn Session.name_open_reads(self) {
  open = @cluster.nodes.flat_map(node => node.reads.open().map(read => (node.id, read)))
  for (id, read) in open.sorted_by(((_, read)) => read.number) {
    @say("node {id} has not finished {name_of(read)}")
  }
}

fn name_of(read: Read) -> Text { "read {read.number} of {read.object}" }

fn Session.tell_conservator(self, coordinator: NodeId, record: Record) {
  status = @cluster.status(coordinator, record)
  receipts = @cluster.nodes[coordinator].receipt_count(record)
  share = "receipts from {receipts} of {@cluster.layout.owner_count} owners"
  @say("node {coordinator} reports {record.reference} {status.name} ({share})")
}

fn Session.trace_delivery(self, envelope: Envelope) {
  content = match envelope.message {
    :store(record) => "store {record.reference}"
    :stored(record) => "stored {record.reference}"
    :hold(replica) => "hold {replica.record.reference} for {replica.owner}"
    :held(replica) => "held {replica.record.reference} for {replica.owner}"
    :handed_over(replica) => "handed over {replica.record.reference} to {replica.owner}"
    :ask(read) => "ask {read.number}"
    :answer(read, records) => {
      references = in_order(records).map(record => record.reference)
      "answer {read.number} with {report.comma_list(references)}"
    }
  }

  @say("  {envelope.from} -> {envelope.to}: {content}")
}

fn Session.say(self, text: Str) {
  Console.print("{"{@cluster.now}".pad_start(5)}  {printf.replace_control_chars(text)}")
}

fn print_table(table: Str) { Console.print("\n{table}") }
