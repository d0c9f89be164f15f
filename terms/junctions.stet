// The terms for which nodes a collection may keep.

part of forget

spec fn is_held(held: [Quantity], slot: Int) -> Bool {
  any quantity in held { quantity.slot == slot }
}

// Whether a held quantity is at this node or below it.
spec fn has_held_below(nodes: [Node], held: [Quantity], slot: Slot) -> Bool {
  any quantity in held { leads_to(nodes, quantity.slot, slot) }
}

// Whether a held quantity is at this node or above it.
spec fn has_held_above(nodes: [Node], held: [Quantity], slot: Slot) -> Bool {
  any quantity in held { leads_to(nodes, slot, quantity.slot) }
}

// Whether three of a node's branches lead to held quantities: its parent, and two of its children.
spec fn is_junction(nodes: [Node], held: [Quantity], slot: Slot) -> Bool {
  (parent_of(nodes, slot) is some(parent) and has_held_above(nodes, held, parent))
    and any first: Slot {
      is_live_child(nodes, held, first, slot)
        and any second: Slot { second != first and is_live_child(nodes, held, second, slot) }
    }
}

spec fn is_live_child(nodes: [Node], held: [Quantity], child: Slot, slot: Slot) -> Bool {
  is_used(nodes, child) and nodes[child].parent == slot and has_held_below(nodes, held, child)
}
