// Tables of what's on the nodes' disks. They look from outside, so they see nodes that are down
// too.
import unicode
import ./cluster { Cluster, forgets_nothing, was_written }
import ./history { History }
import ./message { Record, Replica }
import ./node { Status, confirmed_stays_confirmed }

pub fn status_table(cluster: Cluster) -> Text {
  proved require cluster.has_no_clash()

  heading: List<Text> = [
    "reference", "object", "status", "owners", "stored on", "on fallbacks", "treatment",
  ]
  var rows = status_rows(cluster)
  rows.insert(0, heading)
  unicode.format_table(rows, [])
}

// Has a row for each treatment, however many coordinators took it.
fn status_rows(cluster: Cluster) -> List<List<Text>> {
  proved require cluster.has_no_clash()
  claim every node in cluster.nodes {
    every record in node.disk.accepted {
      any row in result { is_row_of(row, record) }
    }
  }

  // No reference is listed twice.
  claim every i in 0..result.size {
    every j in 0..i { result[i][0] != result[j][0] }
  }

  // Each row is of a record that was written, and has that record's own status.
  claim every row in result {
    any record: Record {
      was_written(cluster.nodes, record)
        and is_row_of(row, record)
        and row[2] == best_status(cluster, record).name
    }
  }

  written_records(cluster).map(record => status_row(cluster, record))
}

spec fn is_row_of(row: [Text], record: Record) -> Bool {
  row.size == 7
    and row[0] == record.reference
    and row[1] == record.object
    and row[6] == record.treatment
}

fn written_records(cluster: Cluster) -> List<Record> {
  claim every record: Record { result.has(record) == was_written(cluster.nodes, record) }
  claim every i in 0..result.size {
    every j in 0..i { result[i] != result[j] }
  }

  var records = Set<Record>()
  for id, node in cluster.nodes {
    invariant every record: Record {
      records.has(record) == was_written(cluster.nodes[..id], record)
    }

    records.add_all(node.disk.accepted)
  }

  records.keys().sorted_by(each => each.reference[..])
}

fn status_row(cluster: Cluster, record: Record) -> List<Text> {
  claim is_row_of(result, record) and result[2] == best_status(cluster, record).name

  owners = cluster.layout.owners(record.object)
  holders = owners.filter(owner => cluster.nodes[owner].disk.records.has(record))
  [
    record.reference,
    record.object,
    best_status(cluster, record).name,
    comma_list(owners.map(owner => "{owner}")),
    comma_list(holders.map(holder => "{holder}")),
    comma_list(owners.flat_map(owner => hints_for(cluster, Replica { record, owner }))),
    record.treatment,
  ]
}

pub fn disk_table(cluster: Cluster) -> Text {
  var rows: List<List<Text>> = [["node", "state", "owns", "holds as a fallback"]]
  for id, node in cluster.nodes {
    hints = node.disk.hints.map((replica, _) => "{replica.record.reference} for {replica.owner}")
    rows.push([
      "{id}",
      if cluster.down.has(id) { "down" } else { "up" },
      comma_list(node.disk.records.map(record => record.reference)),
      comma_list(hints.sorted()),
    ])
  }

  unicode.format_table(rows, [])
}

pub fn history_table(history: History) -> Text {
  var rows: List<List<Text>> = [["reference", "treatment"]]
  for record in history.records { rows.push([record.reference, record.treatment]) }
  unicode.format_table(rows, [])
}

// A history that's right names no reference twice, and the status table agrees with it.
pub proof fn agrees_with_history(cluster: Cluster, history: History) {
  require cluster.has_no_clash(), cluster.is_right(history), cluster.has_listed(history)
  claim every record in history.records {
    was_written(cluster.nodes, record) and best_status(cluster, record) == :confirmed
  }

  claim every i in 0..history.records.size {
    every j in 0..i { history.records[i].reference != history.records[j].reference }
  }

  prove every record in history.records { was_written(cluster.nodes, record) }
}

// A record is confirmed once any of its coordinators has said so, or a history has listed it.
fn best_status(cluster: Cluster, record: Record) -> Status {
  claim if result == :confirmed { cluster.majority_has_stored(record) }
  claim (result == :confirmed) == any node in cluster.nodes {
    node.disk.listed.has(record)
      or (node.disk.accepted.has(record) and node.status(record) == :confirmed)
  }

  for id, node in cluster.nodes {
    if node.disk.listed.has(record) { return :confirmed }
    if node.disk.accepted.has(record) and cluster.status(id, record) == :confirmed {
      return :confirmed
    }
  }

  :provisional
}

// No later table takes a confirmation back, whichever nodes are down by then.
pub proof fn table_stays_confirmed(earlier: Cluster, later: Cluster, record: Record) {
  require forgets_nothing(earlier, later)
  claim if best_status(earlier, record) == :confirmed { best_status(later, record) == :confirmed }

  prove every id, was in earlier.nodes {
    if was.status(record) == :confirmed { later.nodes[id].status(record) == :confirmed }
  } by {
    confirmed_stays_confirmed(was, later.nodes[id], record)
  }
}

fn hints_for(cluster: Cluster, replica: Replica) -> List<Text> {
  cluster.nodes.filter_map(node => {
    if node.disk.hints.has(replica) { "{node.id} for {replica.owner}" } else { none }
  })
}

pub fn comma_list(items: [Text]) -> Text {
  if items.is_empty() { "-" } else { items.join(", ") }
}
