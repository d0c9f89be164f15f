// The terms for the forest's shape: which slots are in use, and where their links lead.

part of forget

// A parent's rank is below its child's. Turning a rule around lowers a rank, so they have no limit.
spec data Rank { value: Int }

spec fn is_used(nodes: [Node], slot: Int) -> Bool { 0 <= slot < nodes.size and nodes[slot].is_used }

// No link leads to a vacant slot, and following links never leads back to where it began.
spec fn is_forest(nodes: [Node]) -> Bool {
  every node in nodes {
    if node.is_used and node.parent is some(parent) {
      is_used(nodes, parent) and nodes[parent].rank.value < node.rank.value
    }
  }
}

spec fn lowest_rank(nodes: [Node]) -> Int {
  claim every node in nodes { result <= node.rank.value }

  last = nodes.last() else return 0
  min(lowest_rank(nodes[..nodes.size - 1]), last.rank.value)
}

// A limit on the number of links between a node and its root.
spec fn depth_limit(nodes: [Node], slot: Slot) -> Int {
  if slot < nodes.size { nodes[slot].rank.value - lowest_rank(nodes) } else { 0 }
}

// The slots are just those that are in use, with none twice.
spec fn lists_used(slots: [Slot], nodes: [Node]) -> Bool {
  has_no_repeats(slots)
    and (every slot in slots { is_used(nodes, slot) })
    and every at, node in nodes {
      if node.is_used {
        any slot in slots { slot == at }
      }
    }
}

spec fn has_no_repeats(slots: [Slot]) -> Bool {
  every j in 0..slots.size {
    every i in 0..j { slots[i] != slots[j] }
  }
}

// Following links from `bottom` passes the nodes of `path` in order, and then comes to `top`.
spec fn is_path(nodes: [Node], bottom: Slot, path: [Slot], top: Slot) -> Bool {
  is_used(nodes, top) and (path.first() else top) == bottom and every i, slot in path {
    is_used(nodes, slot) and nodes[slot].parent == (path.get(i + 1) else top)
  }
}

// A node's parent. It leaves out a link that a forest can't have, so that recursion has to end.
spec fn parent_of(nodes: [Node], slot: Slot) -> Slot? {
  if slot >= nodes.size { return none }
  parent = try nodes[slot].parent
  if parent < nodes.size and nodes[parent].rank.value < nodes[slot].rank.value {
    parent
  } else {
    none
  }
}

// Whether `ancestor` is the node itself, or is reached by following links from it.
spec fn leads_to(nodes: [Node], slot: Slot, ancestor: Int) -> Bool {
  decreases depth_limit(nodes, slot)

  slot == ancestor or (parent_of(nodes, slot) is some(parent) and leads_to(nodes, parent, ancestor))
}
