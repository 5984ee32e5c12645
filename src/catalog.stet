// Finds an object's records in a set that only grows, without searching them all for each read. It
// only catches up when it's asked, so a run with no reads pays nothing for it.
import ./message { Record }

pub type Catalog {
  positions: Map<Text, List<Size>> = Map(),  // of each object's records
  count: Size = 0,                           // how many of the records it has seen
}

pub spec fn Catalog.describes(self, records: Set<Record>) -> Bool {
  @count <= records.size
    and (every object, found in @positions {
      every at in found { at < @count and records.key_at(at).object == object }
    })
    and every at in 0..@count {
      @positions.get(records.key_at(at).object) is some(found) and found.has(at)
    }
}

pub fn Catalog.new() -> Catalog { Catalog {} }

pub fn Catalog.find(edit self, records: Set<Record>, object: Str) -> List<Record> {
  proved require @describes(records)
  claim @describes(records)
  claim every record: Record {
    result.has(record) == (records.has(record) and record.object == object)
  }

  while @count < records.size {
    invariant @describes(records)

    @positions.get_or_insert(records.key_at(@count).object, []).push(@count)
    @count += 1
  }

  found = @positions.get(object) else return []
  found.map(at => records.key_at(at))
}
