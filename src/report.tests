import ./cluster { pass_time }
import ./layout { Layout }

// The object "a" is owned by nodes 0, 1 and 2, and its fallbacks are 3 and 4.
const five_nodes = Layout { node_count: 5, owner_count: 3 }
const waxing = Record { reference: "T1", object: "a", treatment: "Waxed" }

// Returns the rows below the heading, with one space between their words.
pub fn rows_of(table: Str) -> List<Text> {
  table.lines()[1..].map(row => row.words().list().join(" "))
}

test "a confirmed row stays confirmed when another node takes the record, and when all are down" {
  (first, second) = each((3, 4), (4, 3))
  var cluster = Cluster.new(five_nodes, 1)
  cluster.write(first, waxing)
  expect rows_of(status_table(cluster)) == ["T1 a provisional 0, 1, 2 - - Waxed"]
  pass_time(edit cluster, 2)
  confirmed = status_table(cluster)
  expect rows_of(confirmed) == ["T1 a confirmed 0, 1, 2 0, 1, 2 - Waxed"]

  cluster.write(second, waxing)
  expect cluster.status(second, waxing) == :provisional and status_table(cluster) == confirmed
  for id in 0..5 { cluster.apply(:crash(id)) }
  expect status_table(cluster) == confirmed
}

test "a row is provisional while the receipts are on their way" {
  var cluster = Cluster.new(five_nodes, 1)
  cluster.write(4, waxing)
  pass_time(edit cluster, 1)
  expect rows_of(status_table(cluster)) == ["T1 a provisional 0, 1, 2 0, 1, 2 - Waxed"]
}

test "a row is confirmed once a history lists it, and stays so when the reader is down too" {
  var cluster = Cluster.new(five_nodes, 1)
  cluster.write(4, waxing)
  cluster.apply(:crash(4))
  cluster.start_read(3, "a")
  pass_time(edit cluster, 1)
  expect rows_of(status_table(cluster)) == ["T1 a provisional 0, 1, 2 0, 1, 2 - Waxed"]
  pass_time(edit cluster, 1)
  cluster.apply(:crash(3))
  expect rows_of(status_table(cluster)) == ["T1 a confirmed 0, 1, 2 0, 1, 2 - Waxed"]
}

test "the table of disks shows what's on a node that's down" {
  var cluster = Cluster.new(five_nodes, 1)
  for id in [1, 2] { cluster.apply(:crash(id)) }
  cluster.write(4, waxing)
  pass_time(edit cluster, 50)
  for id in [0, 3] { cluster.apply(:crash(id)) }
  expect rows_of(disk_table(cluster))
    == ["0 down T1 -", "1 down - -", "2 down - -", "3 down - T1 for 1, T1 for 2", "4 up - -"]
}
