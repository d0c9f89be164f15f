// The reasons why a collection leaves only junctions unheld.

part of forget

spec fn highest_rank(nodes: [Node]) -> Int {
  claim every node in nodes { node.rank.value <= result }

  last = nodes.last() else return 0
  max(highest_rank(nodes[..nodes.size - 1]), last.rank.value)
}

// A limit on the number of links between a node and any that's below it.
spec fn height_limit(nodes: [Node], slot: Slot) -> Int {
  if slot < nodes.size { highest_rank(nodes) - nodes[slot].rank.value } else { 0 }
}

// The last node that's reached from this one by following links to nodes that are `on_chain`.
spec fn chain_top(nodes: [Node], slot: Slot) -> Slot {
  decreases depth_limit(nodes, slot)

  if parent_of(nodes, slot) is some(parent) and nodes[parent].mark == :on_chain {
    chain_top(nodes, parent)
  } else {
    slot
  }
}

// The survivor at the other end of a node's chain.
spec fn chain_bottom(nodes: [Node], slot: Slot) -> Slot {
  decreases height_limit(nodes, slot)

  if slot < nodes.size
      and nodes[slot].mark == :on_chain
      and parent_of(nodes, nodes[slot].first_branch) == slot {
    chain_bottom(nodes, nodes[slot].first_branch)
  } else {
    slot
  }
}

// Whether the node has the parent that the top of its chain had before.
spec fn skips_chain(nodes: [Node], before: [Node], slot: Slot) -> Bool {
  slot < nodes.size
    and chain_top(before, slot) < before.size
    and nodes[slot].parent == before[chain_top(before, slot)].parent
}

proof fn chain_top_is_same(nodes: [Node], before: [Node], slot: Slot) {
  require same_but_links(nodes, before), is_forest(nodes), is_forest(before), is_used(nodes, slot)
  require nodes[slot].parent == before[slot].parent
  require every at, node in nodes {
    if node.mark == :on_chain { node.parent == before[at].parent }
  }

  decreases depth_limit(nodes, slot)
  claim chain_top(nodes, slot) == chain_top(before, slot)
  claim is_used(nodes, chain_top(nodes, slot))
  claim nodes[chain_top(nodes, slot)].parent == before[chain_top(nodes, slot)].parent

  if nodes[slot].parent is some(parent) and nodes[parent].mark == :on_chain {
    chain_top_is_same(nodes, before, parent)
  }
}

proof fn chain_ends_at_survivor(nodes: [Node], slot: Slot) {
  require is_forest(nodes), has_branches(nodes), is_used(nodes, slot), nodes[slot].mark.is_traced()
  decreases height_limit(nodes, slot)
  claim is_used(nodes, chain_bottom(nodes, slot))
  claim nodes[chain_bottom(nodes, slot)].mark.survives()
  claim chain_top(nodes, chain_bottom(nodes, slot)) == chain_top(nodes, slot)

  if nodes[slot].mark == :on_chain { chain_ends_at_survivor(nodes, nodes[slot].first_branch) }
}

// Each branch of a junction is replaced by the survivor at the end of its chain.
proof fn junction_keeps_branches(nodes: [Node], before: [Node], slot: Slot) {
  require is_forest(before), has_branches(before), same_but_links(nodes, before)
  require every at: Slot {
    if is_used(nodes, at) and nodes[at].mark.survives() { skips_chain(nodes, before, at) }
  }

  require is_used(nodes, slot), nodes[slot].mark == :junction
  claim forks(nodes, slot)

  (first, second) = (before[slot].first_branch, before[slot].second_branch)
  chain_ends_at_survivor(before, first)
  chain_ends_at_survivor(before, second)

  // The two chains have different tops, so they end at different survivors.
  prove chain_top(before, first) == first and chain_top(before, second) == second
}

// The nodes that are marked as held are the ones that are.
spec fn marks_are_true(nodes: [Node], held: [Quantity]) -> Bool {
  every at, node in nodes {
    if node.is_used and node.mark == :held { is_held(held, at) }
  }
}

// Two different children of a node, if it forks.
spec fn first_child(nodes: [Node], occupied: [Slot], slot: Slot) -> Slot {
  at = occupied.find_where(child => is_surviving_child(nodes, child, slot)) else return slot
  occupied[at]
}

spec fn second_child(nodes: [Node], occupied: [Slot], slot: Slot) -> Slot {
  first = first_child(nodes, occupied, slot)
  at = occupied.find_where(child => child != first and is_surviving_child(nodes, child, slot))
    else return slot
  occupied[at]
}

proof fn held_is_above(nodes: [Node], held: [Quantity], slot: Slot) {
  require is_forest(nodes), is_swept(nodes), marks_are_true(nodes, held), is_used(nodes, slot)
  decreases depth_limit(nodes, slot)
  claim has_held_above(nodes, held, slot)

  if nodes[slot].parent is some(parent) { held_is_above(nodes, held, parent) }
}

proof fn held_is_below(nodes: [Node], occupied: [Slot], held: [Quantity], slot: Slot) {
  require is_forest(nodes), is_swept(nodes), marks_are_true(nodes, held), is_used(nodes, slot)
  require lists_used(occupied, nodes)
  decreases height_limit(nodes, slot)
  claim has_held_below(nodes, held, slot)

  if nodes[slot].mark == :junction {
    child = first_child(nodes, occupied, slot)
    held_is_below(nodes, occupied, held, child)
    if held.find_where(quantity => leads_to(nodes, quantity.slot, child)) is some(at) {
      leads_on(nodes, held[at].slot, child, slot)
    }
  }
}

proof fn joins_three_branches(nodes: [Node], occupied: [Slot], held: [Quantity], slot: Slot) {
  require is_forest(nodes), is_swept(nodes), marks_are_true(nodes, held), is_used(nodes, slot)
  require lists_used(occupied, nodes), nodes[slot].mark == :junction
  claim is_junction(nodes, held, slot)

  // Both children lead down to a held quantity, and the parent leads up to one.
  held_is_below(nodes, occupied, held, first_child(nodes, occupied, slot))
  held_is_below(nodes, occupied, held, second_child(nodes, occupied, slot))
  if nodes[slot].parent is some(parent) { held_is_above(nodes, held, parent) }
}

// Each junction has two children of its own, so at most half of the nodes are junctions.
proof fn junctions_are_outnumbered(nodes: [Node], occupied: [Slot], held: [Quantity]) {
  require is_swept(nodes), marks_are_true(nodes, held), lists_used(occupied, nodes)
  claim occupied.size <= 2 * held.size

  junctions = occupied.filter(slot => nodes[slot].mark == :junction)
  others = occupied.filter(slot => nodes[slot].mark != :junction)
  prove has_no_repeats(junctions), has_no_repeats(others)
  pigeonhole(others, slot => slot, held.map(quantity => quantity.slot))

  firsts = junctions.map(slot => first_child(nodes, occupied, slot))
  seconds = junctions.map(slot => second_child(nodes, occupied, slot))
  prove every i, slot in junctions {
    is_surviving_child(nodes, firsts[i], slot)
      and is_surviving_child(nodes, seconds[i], slot)
      and firsts[i] != seconds[i]
  }

  pigeonhole(firsts + seconds, slot => slot, occupied)
}

proof fn only_junctions_remain(nodes: [Node], occupied: [Slot], held: [Quantity]) {
  require is_forest(nodes),
    is_swept(nodes),
    marks_are_true(nodes, held),
    lists_used(occupied, nodes)
  claim every slot in occupied {
    if not is_held(held, slot) { is_junction(nodes, held, slot) }
  } by {
    joins_three_branches(nodes, occupied, held, slot)
  }

  claim occupied.size <= 2 * held.size

  junctions_are_outnumbered(nodes, occupied, held)
}
