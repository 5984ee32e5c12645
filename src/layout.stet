// Says which nodes own an object's records, and which may stand in for them.
//
// The nodes form a ring. An object's name picks a place on it, the next few nodes are its owners,
// and the rest are its fallbacks. Outages play no part in this, so the owners never change.
must only panic explicitly

pub type NodeId = Size
pub type Count = Int where 1 <= it <= 1 << 56  // the largest Size, so that every node has a NodeId

pub data Layout { node_count: Count, owner_count: Count } where owner_count <= node_count

pub fn Layout.owners(self, object: Str) -> List<NodeId> {
  // Every object has a full set of owners, which are all different nodes of the cluster.
  claim result.size == @owner_count
  claim every owner in result { owner < @node_count }
  claim every i in 0..result.size {
    every j in 0..i { result[i] != result[j] }
  }

  first = @first_owner(object)
  List.filled_by(@owner_count, steps => @walk(first, steps))
}

// Returns the nodes that aren't owners, in the order in which they should be tried.
pub fn Layout.fallbacks(self, object: Str) -> List<NodeId> {
  claim result.size == @node_count - @owner_count
  claim every fallback in result { fallback < @node_count and not @owners(object).has(fallback) }

  first = @first_owner(object)
  List.filled_by(@node_count - @owner_count, steps => @walk(first, @owner_count + steps))
}

// Hashes the name with FNV-1a, which gives the same answer on every node and in every release.
fn Layout.first_owner(self, object: Str) -> NodeId {
  claim result < @node_count

  var hash: u32 = 0x811c9dc5
  for byte in object.bytes { hash = (hash ^ byte) *% 0x01000193 }
  Int(hash) % @node_count
}

// Goes less than once around the ring.
fn Layout.walk(self, from: NodeId, steps: Size) -> NodeId {
  require from < @node_count, steps < @node_count

  if from + steps < @node_count { from + steps } else { from + steps - @node_count }
}
