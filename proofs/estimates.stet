// The reasons why estimates are sound, and why an edit to the nodes leaves them alone.

part of forget

// Each node that was in use has the link that it had.
spec fn keeps_links(nodes: [Node], before: [Node]) -> Bool {
  nodes.size >= before.size and every at, node in before {
    if node.is_used {
      nodes[at].parent == node.parent
        and identical(nodes[at].link, node.link)
        and nodes[at].rank == node.rank
    }
  }
}

proof fn curve_is_same(nodes: [Node], before: [Node], slot: Slot) {
  require is_forest(before), keeps_links(nodes, before), is_used(before, slot)
  decreases depth_limit(before, slot)
  claim identical(uncached_curve(nodes, slot), uncached_curve(before, slot))

  if before[slot].parent is some(parent) { curve_is_same(nodes, before, parent) }
}

proof fn curves_are_same(nodes: [Node], before: [Node]) {
  require is_forest(before), keeps_links(nodes, before)
  claim same_curves(nodes, before)

  prove every slot: Slot {
    if is_used(before, slot) {
      identical(uncached_curve(nodes, slot), uncached_curve(before, slot))
    }
  } by {
    curve_is_same(nodes, before, slot)
  }
}

// An estimate stays the same if one above it does, and so do the links between them.
proof fn path_keeps_curve(nodes: [Node], before: [Node], bottom: Slot, path: [Slot], top: Slot) {
  require is_forest(nodes),
    is_forest(before),
    is_path(nodes, bottom, path, top),
    is_path(before, bottom, path, top)
  require every slot in path { identical(nodes[slot].link, before[slot].link) }
  require identical(uncached_curve(nodes, top), uncached_curve(before, top))
  decreases path.size
  claim identical(uncached_curve(nodes, bottom), uncached_curve(before, bottom))

  if path.size > 0 {
    path_keeps_curve(nodes, before, path.get(1) else top, path[1..], top)
  }
}

// Only the link between `first` and `second` has changed, and both have the means that they had.
spec fn is_turned(nodes: [Node], before: [Node], first: Slot, second: Slot) -> Bool {
  nodes.size == before.size and every slot: Slot {
    if slot == first or slot == second {
      identical(uncached_curve(nodes, slot).mean, uncached_curve(before, slot).mean)
    } else {
      slot >= nodes.size or identical(nodes[slot], before[slot])
    }
  }
}

proof fn turning_keeps_mean(nodes: [Node], before: [Node], first: Slot, second: Slot, slot: Slot) {
  require is_forest(nodes), is_forest(before), is_turned(nodes, before, first, second)
  require is_used(before, slot)
  decreases depth_limit(before, slot)
  claim identical(uncached_curve(nodes, slot).mean, uncached_curve(before, slot).mean)

  if before[slot].parent is some(parent) {
    turning_keeps_mean(nodes, before, first, second, parent)
  }
}

proof fn turning_keeps_means(nodes: [Node], before: [Node], first: Slot, second: Slot) {
  require is_forest(nodes), is_forest(before), is_turned(nodes, before, first, second)
  claim same_means(nodes, before)

  prove every slot: Slot {
    if is_used(before, slot) {
      identical(uncached_curve(nodes, slot).mean, uncached_curve(before, slot).mean)
    }
  } by {
    turning_keeps_mean(nodes, before, first, second, slot)
  }
}

proof fn mean_is_image(nodes: [Node], slot: Slot) {
  require is_forest(nodes), is_anchored(nodes), is_used(nodes, slot)
  decreases depth_limit(nodes, slot)
  claim identical(uncached_curve(nodes, slot).mean, nodes[slot].link.image)

  if nodes[slot].parent is some(parent) { mean_is_image(nodes, parent) }
}

proof fn means_are_images(nodes: [Node]) {
  require is_forest(nodes), is_anchored(nodes)
  claim has_means_at_images(nodes)

  prove every slot: Slot {
    if is_used(nodes, slot) {
      identical(uncached_curve(nodes, slot).mean, nodes[slot].link.image)
    }
  } by {
    mean_is_image(nodes, slot)
  }
}

// Each node is a copy of the one whose slot is at the same index in `slots`, and is linked to its
// parent's copy.
spec fn is_moved(nodes: [Node], before: [Node], slots: [Slot]) -> Bool {
  nodes.size == slots.size and every at, node in nodes {
    is_used(before, slots[at])
      and node.is_used
      and identical(node.link, before[slots[at]].link)
      and if node.parent is some(parent) {
        parent < slots.size and before[slots[at]].parent == slots[parent]
      } else {
        before[slots[at]].parent is none
      }
  }
}

proof fn moving_keeps_curve(nodes: [Node], before: [Node], slots: [Slot], at: Slot) {
  require is_forest(nodes), is_forest(before), is_moved(nodes, before, slots), at < nodes.size
  decreases depth_limit(nodes, at)
  claim identical(uncached_curve(nodes, at), uncached_curve(before, slots[at]))

  if nodes[at].parent is some(parent) { moving_keeps_curve(nodes, before, slots, parent) }
}
