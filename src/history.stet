// An object's treatment history, and the order in which it's listed.
import ./layout { Layout, NodeId }
import ./message { Read, Record, Testimony }

// What each owner that has answered a read had stored.
pub type Answers = Map<NodeId, Set<Record>>

// A read's *own* treatments are all the records of its object that its node had taken when it
// started. It *brings* along those that were still provisional there. The others were on a majority
// of the disks already, so some answer has them.
pub data History { read: Read, records: List<Record>, answers: Answers, brought: List<Record> = [] }

// Says that a history is every record that a majority answered or its read brought, once each.
pub spec fn is_fixed(history: History, layout: Layout) -> Bool {
  is_majority(history.answers, history.read, layout)
    and has_no_repeats(history.records)
    and every record: Record {
      history.records.has(record)
        == (is_in_any(history.answers, record) or history.brought.has(record))
    }
}

pub spec fn is_majority(answers: Answers, read: Read, layout: Layout) -> Bool {
  2 * layout.owners(read.object).count(owner => answers.has(owner)) > layout.owner_count
}

pub spec fn is_in_any(answers: Answers, record: Record) -> Bool {
  any _, answer in answers { answer.has(record) }
}

pub spec fn has_no_repeats(records: [Record]) -> Bool {
  every i in 0..records.size {
    every j in 0..i { records[i] != records[j] }
  }
}

pub spec fn says(answers: Answers, testimony: Testimony) -> Bool {
  answers.get(testimony.replica.owner) is some(answer)
    and answer.has(testimony.replica.record) == testimony.is_stored
}

pub spec fn rests_on(history: History, testimony: Testimony) -> Bool {
  testimony.read == history.read and says(history.answers, testimony)
}

// Sorts by reference, so that T2 comes before T10. Ties, such as T02 and T2, go by their bytes.
pub fn in_order(records: [Record]) -> List<Record> {
  claim every record: Record { result.has(record) == records.has(record) }
  claim if has_no_repeats(records) { has_no_repeats(result) }
  claim is_permutation(result, records)

  records.sorted_by(record => (natural_key(record.reference), record.reference[..]))
}

// Returns bytes that sort as the reference should. UTF-8 already sorts by character. A number may
// be too long for any integer, so it's written as its length and then its digits.
fn natural_key(reference: [u8]) -> List<u8> {
  var key = List<u8>()
  for run in reference.chunks_by(byte => byte.is_digit()) {
    if run[0].is_digit() {
      digits = run[run.skip(0, "0")..]
      key.push('0')  // Against any other character, one digit sorts like another.
      key.put_be64(u64(digits.size))
      key.extend(digits)
    } else {
      key.extend(run)
    }
  }

  key
}
