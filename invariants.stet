// The terms that the claims use to describe a model's nodes and saves. None of this is compiled.

part of forget

// A parent's rank is below its child's. Turning a rule around lowers a rank, so they have no limit.
spec data Rank { value: Int }

spec fn is_used(nodes: [Node], slot: Int) -> Bool { 0 <= slot < nodes.size and nodes[slot].is_used }

// No link leads to a vacant slot, and following links never leads back to where it began.
spec fn is_forest(nodes: [Node]) -> Bool {
  every node in nodes {
    if node.is_used and node.parent is some(parent) {
      is_used(nodes, parent) and nodes[parent].rank.value < node.rank.value
    }
  }
}

spec fn lowest_rank(nodes: [Node]) -> Int {
  claim every node in nodes { result <= node.rank.value }

  last = nodes.last() else return 0
  min(lowest_rank(nodes[..nodes.size - 1]), last.rank.value)
}

// A limit on the number of links between a node and its root.
spec fn depth_limit(nodes: [Node], slot: Slot) -> Int {
  if slot < nodes.size { nodes[slot].rank.value - lowest_rank(nodes) } else { 0 }
}

// The slots are just those that are in use, with none twice.
spec fn lists_used(slots: [Slot], nodes: [Node]) -> Bool {
  has_no_repeats(slots)
    and (every slot in slots { is_used(nodes, slot) })
    and every at, node in nodes {
      if node.is_used {
        any slot in slots { slot == at }
      }
    }
}

spec fn has_no_repeats(slots: [Slot]) -> Bool {
  every j in 0..slots.size {
    every i in 0..j { slots[i] != slots[j] }
  }
}

// Following links from `bottom` passes the nodes of `path` in order, and then comes to `top`.
spec fn is_path(nodes: [Node], bottom: Slot, path: [Slot], top: Slot) -> Bool {
  is_used(nodes, top) and (path.first() else top) == bottom and every i, slot in path {
    is_used(nodes, slot) and nodes[slot].parent == (path.get(i + 1) else top)
  }
}

// A node's parent. It leaves out a link that a forest can't have, so that recursion has to end.
spec fn parent_of(nodes: [Node], slot: Slot) -> Slot? {
  if slot >= nodes.size { return none }
  parent = try nodes[slot].parent
  if parent < nodes.size and nodes[parent].rank.value < nodes[slot].rank.value {
    parent
  } else {
    none
  }
}

// Whether `ancestor` is the node itself, or is reached by following links from it.
spec fn leads_to(nodes: [Node], slot: Slot, ancestor: Int) -> Bool {
  decreases depth_limit(nodes, slot)

  slot == ancestor or (parent_of(nodes, slot) is some(parent) and leads_to(nodes, parent, ancestor))
}

// What `curve_of` would return if it applied every rule from the root down.
spec fn uncached_curve(nodes: [Node], slot: Slot) -> Curve {
  decreases depth_limit(nodes, slot)

  if slot >= nodes.size { return Curve.of(Estimate { mean: 0.0, variance: 0.0 }) }
  parent = parent_of(nodes, slot) else return nodes[slot].as_root()
  gaussian.follow_link(uncached_curve(nodes, parent), nodes[slot].link)
}

// What `change_between` would return if it had no caches.
spec fn uncached_change(nodes: [Node], first: Slot, second: Slot) -> Curve {
  require first < nodes.size, second < nodes.size

  apart = gaussian.independent_change(uncached_curve(nodes, first), uncached_curve(nodes, second))
  top = meeting_point(nodes, first, second) else return apart
  gap = gaussian.change_rule(
    uncached_rule(nodes, top, first, gaussian.identity),
    uncached_rule(nodes, top, second, gaussian.identity),
  )
  gaussian.apply_rule(uncached_curve(nodes, top), gap).with_mean(apart.mean)
}

spec fn same_curves(nodes: [Node], before: [Node]) -> Bool {
  every slot: Slot {
    if is_used(before, slot) {
      identical(uncached_curve(nodes, slot), uncached_curve(before, slot))
    }
  }
}

spec fn same_means(nodes: [Node], before: [Node]) -> Bool {
  every slot: Slot {
    if is_used(before, slot) {
      identical(uncached_curve(nodes, slot).mean, uncached_curve(before, slot).mean)
    }
  }
}

// A node's link leads from its parent's noted mean to its own.
spec fn is_anchored_at_notes(nodes: [Node], node: Node) -> Bool {
  identical(node.link.image, node.noted_mean())
    and if node.parent is some(parent) {
      parent < nodes.size and identical(node.link.anchor, nodes[parent].noted_mean())
    }
}

// Each link is anchored at the image of the link above it.
spec fn is_anchored(nodes: [Node]) -> Bool {
  every node in nodes {
    if node.is_used and node.parent is some(parent) {
      parent < nodes.size and identical(node.link.anchor, nodes[parent].link.image)
    }
  }
}

// Every node's mean is its link's image.
spec fn has_means_at_images(nodes: [Node]) -> Bool {
  every slot: Slot {
    if is_used(nodes, slot) {
      identical(uncached_curve(nodes, slot).mean, nodes[slot].link.image)
    }
  }
}

// No cache that would be read is stale, and none is from an epoch that's still to come.
spec fn has_true_caches(nodes: [Node], epoch: Int) -> Bool {
  every slot: Slot {
    if is_used(nodes, slot) {
      nodes[slot].cached_epoch <= epoch
        and if nodes[slot].cached_epoch == epoch {
          identical(nodes[slot].cached, uncached_curve(nodes, slot))
        }
    }
  }
}

spec fn has_no_caches(nodes: [Node], epoch: Int) -> Bool {
  every node in nodes {
    if node.is_used { node.cached_epoch < epoch }
  }
}

// Nodes that were linked still are, though the link may have been turned around.
spec fn keeps_neighbors(nodes: [Node], before: [Node]) -> Bool {
  nodes.size == before.size and every slot: Slot {
    if is_used(before, slot) and before[slot].parent is some(parent) {
      parent < nodes.size and (nodes[slot].parent == parent or nodes[parent].parent == slot)
    }
  }
}

// The same slots are in use, for the same quantities.
spec fn same_quantities(nodes: [Node], before: [Node]) -> Bool {
  nodes.size == before.size and every at in 0..nodes.size {
    nodes[at].is_used == before[at].is_used and nodes[at].serial == before[at].serial
  }
}

// The nodes differ only in their links and marks.
spec fn same_but_links_and_marks(nodes: [Node], before: [Node]) -> Bool {
  same_quantities(nodes, before) and every at in 0..nodes.size {
    identical(nodes[at].cached, before[at].cached)
      and nodes[at].cached_epoch == before[at].cached_epoch
  }
}

// The nodes differ only in their caches.
spec fn same_but_caches(nodes: [Node], before: [Node]) -> Bool {
  nodes.size == before.size and every at in 0..nodes.size {
    identical(nodes[at], Node {
      ..before[at],
      cached: nodes[at].cached,
      cached_epoch: nodes[at].cached_epoch,
    })
  }
}

// The nodes differ only in how they're linked.
spec fn same_but_links(nodes: [Node], before: [Node]) -> Bool {
  nodes.size == before.size and every at in 0..nodes.size {
    identical(nodes[at], Node {
      ..before[at],
      parent: nodes[at].parent,
      link: nodes[at].link,
      rank: nodes[at].rank,
    })
  }
}

// The nodes differ only in their marks.
spec fn same_but_marks(nodes: [Node], before: [Node]) -> Bool {
  nodes.size == before.size and every at in 0..nodes.size {
    identical(nodes[at], Node {
      ..before[at],
      mark: nodes[at].mark,
      first_branch: nodes[at].first_branch,
      second_branch: nodes[at].second_branch,
    })
  }
}

spec fn is_held(held: [Quantity], slot: Int) -> Bool {
  any quantity in held { quantity.slot == slot }
}

// Whether a held quantity is at this node or below it.
spec fn has_held_below(nodes: [Node], held: [Quantity], slot: Slot) -> Bool {
  any quantity in held { leads_to(nodes, quantity.slot, slot) }
}

// Whether a held quantity is at this node or above it.
spec fn has_held_above(nodes: [Node], held: [Quantity], slot: Slot) -> Bool {
  any quantity in held { leads_to(nodes, slot, quantity.slot) }
}

// Whether three of a node's branches lead to held quantities: its parent, and two of its children.
spec fn is_junction(nodes: [Node], held: [Quantity], slot: Slot) -> Bool {
  (parent_of(nodes, slot) is some(parent) and has_held_above(nodes, held, parent))
    and any first: Slot {
      is_live_child(nodes, held, first, slot)
        and any second: Slot { second != first and is_live_child(nodes, held, second, slot) }
    }
}

spec fn is_live_child(nodes: [Node], held: [Quantity], child: Slot, slot: Slot) -> Bool {
  is_used(nodes, child) and nodes[child].parent == slot and has_held_below(nodes, held, child)
}

spec fn Model.has_all(self, names: Map<Text, Quantity>) -> Bool {
  every _, quantity in names { @has(quantity) }
}

// The bytes are an intact save of this snapshot.
spec fn is_save_of(saved: [u8], taken: Snapshot) -> Bool {
  envelope.open(saved) is some(contents)
    and contents.version == snapshot.version
    and bytes.spells(contents.body, taken)
}

// The snapshot has just these names, each with exactly the mean of its quantity.
spec fn Model.has_means_of(self, taken: Snapshot, names: Map<Text, Quantity>) -> Bool {
  (every name: Text { taken.names.has(name) == names.has(name) })
    and every name, quantity in names {
      @has(quantity)
        and taken.names.get(name) is some(at)
        and at < taken.nodes.size
        and identical(taken.nodes[at].mean, @belief(quantity).mean.head)
    }
}

spec fn Model.is_kept_in(self, taken: Snapshot, names: Map<Text, Quantity>) -> Bool {
  @has_means_of(taken, names) and taken.generation == @generation
}

// It has the snapshot's means, and has forgotten every quantity of that generation or an earlier
// one.
spec fn Model.is_made_from(self, taken: Snapshot, names: Map<Text, Quantity>) -> Bool {
  @has_means_of(taken, names) and every quantity: Quantity {
    if quantity.generation <= taken.generation { @has_forgotten(quantity) }
  }
}
