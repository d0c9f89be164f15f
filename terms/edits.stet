// The terms for what an edit to the nodes leaves alone.

part of forget

// Nodes that were linked still are, though the link may have been turned around.
spec fn keeps_neighbors(nodes: [Node], before: [Node]) -> Bool {
  nodes.size == before.size and every slot: Slot {
    if is_used(before, slot) and before[slot].parent is some(parent) {
      parent < nodes.size and (nodes[slot].parent == parent or nodes[parent].parent == slot)
    }
  }
}

// The same slots are in use, for the same quantities.
spec fn same_quantities(nodes: [Node], before: [Node]) -> Bool {
  nodes.size == before.size and every at in 0..nodes.size {
    nodes[at].is_used == before[at].is_used and nodes[at].serial == before[at].serial
  }
}

// The nodes differ only in their caches.
spec fn same_but_caches(nodes: [Node], before: [Node]) -> Bool {
  nodes.size == before.size and every at in 0..nodes.size {
    identical(nodes[at], Node {
      ..before[at],
      cached: nodes[at].cached,
      cached_epoch: nodes[at].cached_epoch,
    })
  }
}

// The nodes differ only in how they're linked.
spec fn same_but_links(nodes: [Node], before: [Node]) -> Bool {
  nodes.size == before.size and every at in 0..nodes.size {
    identical(nodes[at], Node {
      ..before[at],
      parent: nodes[at].parent,
      link: nodes[at].link,
      rank: nodes[at].rank,
    })
  }
}

// The nodes differ only in their marks.
spec fn same_but_marks(nodes: [Node], before: [Node]) -> Bool {
  nodes.size == before.size and every at in 0..nodes.size {
    identical(nodes[at], Node {
      ..before[at],
      mark: nodes[at].mark,
      first_branch: nodes[at].first_branch,
      second_branch: nodes[at].second_branch,
    })
  }
}

// The nodes differ only in their links and marks.
spec fn same_but_links_and_marks(nodes: [Node], before: [Node]) -> Bool {
  same_quantities(nodes, before) and every at in 0..nodes.size {
    identical(nodes[at].cached, before[at].cached)
      and nodes[at].cached_epoch == before[at].cached_epoch
  }
}
