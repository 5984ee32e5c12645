// What the nodes keep, and what they say to each other.
import ./layout { NodeId }

// A record's identity is its whole value. So writing it again anywhere adds nothing, and a receipt
// for one wording can never count for another.
pub data Record { reference: Text, object: Text, treatment: Text }

// Says whether one reference stands for two different records.
pub spec fn clash(a: Record, b: Record) -> Bool { a.reference == b.reference and a != b }

// The copy of a record that's meant for one of its owners.
pub data Replica { record: Record, owner: NodeId }

// A request for an object's history. No two share a number, so a late answer can't count for
// another.
pub data Read { number: Int, object: Text }

pub type Message =
  | store(Record)               // to an owner: keep this
  | stored(Record)              // from an owner: it's on my disk
  | hold(Replica)               // to a fallback: keep this until its owner has it
  | held(Replica)               // from a fallback: it's on my disk, with its hint
  | handed_over(Replica)        // from a fallback: its owner has sent me a receipt
  | ask(Read)                   // to an owner: what do you have of this object?
  | answer(Read, List<Record>)  // from an owner: all that's on my disk

pub spec fn mentions(message: Message, record: Record) -> Bool {
  match message {
    :store(sent) | :stored(sent) => sent == record
    :hold(replica) | :held(replica) | :handed_over(replica) => replica.record == record
    :ask(_) => false
    :answer(_, records) => records.has(record)
  }
}

pub data Envelope { from: NodeId, to: NodeId, message: Message }

// The message that takes a replica from some node to its owner.
pub spec fn delivery(from: NodeId, replica: Replica) -> Envelope {
  Envelope { from, to: replica.owner, message: :store(replica.record) }
}

// Says whether a message is a receipt, telling its reader that this owner has stored this record.
pub spec fn is_receipt(envelope: Envelope, replica: Replica) -> Bool {
  match envelope.message {
    :stored(record) => record == replica.record and envelope.from == replica.owner
    :handed_over(delivered) => delivered == replica
    :store(_) | :hold(_) | :held(_) | :ask(_) | :answer(_, _) => false
  }
}

// Says whether a message is a receipt that comes from the owner itself.
pub spec fn is_owners_receipt(envelope: Envelope, replica: Replica) -> Bool {
  envelope.from == replica.owner
    and envelope.message is :stored(record)
    and record == replica.record
}

// What an answer to a read says of one record: that its owner has stored it, or that it hasn't.
pub data Testimony { read: Read, replica: Replica, is_stored: Bool }

pub spec fn testifies(envelope: Envelope, testimony: Testimony) -> Bool {
  envelope.message is :answer(read, records)
    and read == testimony.read
    and envelope.from == testimony.replica.owner
    and records.has(testimony.replica.record) == testimony.is_stored
}
