test "owners and then fallbacks follow each other around the ring" {
  layout = Layout { node_count: 5, owner_count: 3 }

  // FNV-1a gives 0xe40c292c for "a", and 0xe70c2de5 for "b".
  expect layout.owners("a") == [0, 1, 2] and layout.fallbacks("a") == [3, 4]
  expect layout.owners("b") == [2, 3, 4] and layout.fallbacks("b") == [0, 1]
}

test "each node is either an owner or a fallback" (object: Text, owners: u8, others: u8) {
  layout = Layout { node_count: Int(owners) + 1 + others, owner_count: Int(owners) + 1 }
  nodes = layout.owners(object) + layout.fallbacks(object)
  expect nodes.sorted() == List.filled_by(layout.node_count, node => node)
}

test "objects are spread over all the nodes" {
  layout = Layout { node_count: each(2..9), owner_count: 1 }
  var owned = List.filled(layout.node_count, 0)
  for number in 0..100 * layout.node_count { owned[layout.owners("vase-{number}")[0]] += 1 }
  expect owned.all(count => 70 <= count <= 130)
}
