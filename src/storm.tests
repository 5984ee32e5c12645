type Few = Int where 0 <= it <= 5
type RecordCount = Int where 1 <= it <= 120

test "a storm hands each of its records to a node that's up, under its own reference" (
  others: Few,
  seed: Int,
  record_count: RecordCount,
) {
  var down = Set<NodeId>(), records = Set<Record>()
  for step in steps(Layout { node_count: others + 1, owner_count: 1 }, seed, record_count) {
    match step {
      :upset(:crash(id)) => expect down.add(id)
      :upset(:restart(id)) => expect down.swap_remove(id)
      :write(id, record) => {
        expect id <= others and not down.has(id)
        records.add(record)
      }
      else => {}
    }
  }

  references = records.map(record => record.reference)
  expect records.size == record_count and Set.of(references).size == record_count
  expect references.is_sorted()
}
