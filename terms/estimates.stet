// The terms for what the links imply, and for the caches and the anchors that have to agree with
// it.

part of forget

// What `curve_of` would return if it applied every rule from the root down.
spec fn uncached_curve(nodes: [Node], slot: Slot) -> Curve {
  decreases depth_limit(nodes, slot)

  if slot >= nodes.size { return Curve.of(Estimate { mean: 0.0, variance: 0.0 }) }
  parent = parent_of(nodes, slot) else return nodes[slot].as_root()
  gaussian.follow_link(uncached_curve(nodes, parent), nodes[slot].link)
}

// What `change_between` would return if it had no caches.
spec fn uncached_change(nodes: [Node], first: Slot, second: Slot) -> Curve {
  require first < nodes.size, second < nodes.size

  apart = gaussian.independent_change(uncached_curve(nodes, first), uncached_curve(nodes, second))
  top = meeting_point(nodes, first, second) else return apart
  gap = gaussian.change_rule(
    uncached_rule(nodes, top, first, gaussian.identity),
    uncached_rule(nodes, top, second, gaussian.identity),
  )
  gaussian.apply_rule(uncached_curve(nodes, top), gap).with_mean(apart.mean)
}

spec fn same_curves(nodes: [Node], before: [Node]) -> Bool {
  every slot: Slot {
    if is_used(before, slot) {
      identical(uncached_curve(nodes, slot), uncached_curve(before, slot))
    }
  }
}

spec fn same_means(nodes: [Node], before: [Node]) -> Bool {
  every slot: Slot {
    if is_used(before, slot) {
      identical(uncached_curve(nodes, slot).mean, uncached_curve(before, slot).mean)
    }
  }
}

// No cache that would be read is stale, and none is from an epoch that's still to come.
spec fn has_true_caches(nodes: [Node], epoch: Int) -> Bool {
  every slot: Slot {
    if is_used(nodes, slot) {
      nodes[slot].cached_epoch <= epoch
        and if nodes[slot].cached_epoch == epoch {
          identical(nodes[slot].cached, uncached_curve(nodes, slot))
        }
    }
  }
}

spec fn has_no_caches(nodes: [Node], epoch: Int) -> Bool {
  every node in nodes {
    if node.is_used { node.cached_epoch < epoch }
  }
}

// A node's link leads from its parent's noted mean to its own.
spec fn is_anchored_at_notes(nodes: [Node], node: Node) -> Bool {
  identical(node.link.image, node.noted_mean())
    and if node.parent is some(parent) {
      parent < nodes.size and identical(node.link.anchor, nodes[parent].noted_mean())
    }
}

// Each link is anchored at the image of the link above it.
spec fn is_anchored(nodes: [Node]) -> Bool {
  every node in nodes {
    if node.is_used and node.parent is some(parent) {
      parent < nodes.size and identical(node.link.anchor, nodes[parent].link.image)
    }
  }
}

// Every node's mean is its link's image.
spec fn has_means_at_images(nodes: [Node]) -> Bool {
  every slot: Slot {
    if is_used(nodes, slot) {
      identical(uncached_curve(nodes, slot).mean, nodes[slot].link.image)
    }
  }
}
