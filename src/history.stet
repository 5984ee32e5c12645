// An object's treatment history, and the order in which it's listed.
import ./message { Read, Record }

pub data History { read: Read, records: List<Record> }

// Sorts by reference, so that T2 comes before T10. Ties, such as T02 and T2, go by their bytes.
pub fn in_order(records: [Record]) -> List<Record> {
  claim is_permutation(result, records)

  records.sorted_by(record => (natural_key(record.reference), record.reference[..]))
}

// Returns bytes that sort as the reference should. UTF-8 already sorts by character. A number may
// be too long for any integer, so it's written as its length and then its digits.
fn natural_key(reference: [u8]) -> List<u8> {
  var key = List<u8>()
  for run in reference.chunks_by(byte => byte.is_digit()) {
    if run[0].is_digit() {
      digits = run[run.skip(0, "0")..]
      key.push('0')  // Against any other character, one digit sorts like another.
      key.put_be64(u64(digits.size))
      key.extend(digits)
    } else {
      key.extend(run)
    }
  }

  key
}
