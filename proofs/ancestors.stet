// The reasons why climbing by depth finds where two nodes meet, whatever has been cached.

part of forget

// A placed node's ancestors are placed too, nearer to the same root.
proof fn ancestor_is_placed(
  nodes: [Node],
  places: [Place],
  epoch: Int,
  slot: Slot,
  ancestor: Slot,
) {
  require has_true_places(nodes, places, epoch), is_placed(places, slot, epoch)
  decreases depth_limit(nodes, slot)
  claim if leads_to(nodes, slot, ancestor) {
    is_placed(places, ancestor, epoch)
      and places[ancestor].root == places[slot].root
      and (ancestor == slot or places[ancestor].depth < places[slot].depth)
  }

  if parent_of(nodes, slot) is some(parent) {
    ancestor_is_placed(nodes, places, epoch, parent, ancestor)
  }
}

proof fn climbing_keeps_meeting_point(nodes: [Node], first: Slot, second: Slot) {
  decreases depth_limit(nodes, first)
  claim if not leads_to(nodes, first, second) {
    if parent_of(nodes, second) is some(above) {
      meeting_point(nodes, first, second) == meeting_point(nodes, first, above)
    } else {
      meeting_point(nodes, first, second) is none
    }
  }

  if parent_of(nodes, first) is some(parent) { climbing_keeps_meeting_point(nodes, parent, second) }
}

proof fn ancestry_is_same(nodes: [Node], before: [Node], slot: Slot, ancestor: Slot) {
  require same_but_caches(nodes, before)
  decreases depth_limit(before, slot)
  claim leads_to(nodes, slot, ancestor) == leads_to(before, slot, ancestor)

  if parent_of(before, slot) is some(parent) { ancestry_is_same(nodes, before, parent, ancestor) }
}

proof fn meeting_point_is_same(nodes: [Node], before: [Node], first: Slot, second: Slot) {
  require same_but_caches(nodes, before)
  decreases depth_limit(before, first)
  claim meeting_point(nodes, first, second) == meeting_point(before, first, second)

  ancestry_is_same(nodes, before, second, first)
  if parent_of(before, first) is some(parent) {
    meeting_point_is_same(nodes, before, parent, second)
  }
}

proof fn route_is_same(nodes: [Node], before: [Node], ancestor: Slot, slot: Slot, rest: Line) {
  require same_but_caches(nodes, before)
  decreases depth_limit(before, slot)
  claim identical(route(nodes, ancestor, slot, rest), route(before, ancestor, slot, rest))

  if parent_of(before, slot) is some(parent) {
    route_is_same(nodes, before, ancestor, parent, gaussian.combine(before[slot].rule.line, rest))
  }
}

proof fn change_is_same(nodes: [Node], before: [Node], first: Slot, second: Slot) {
  require same_but_caches(nodes, before),
    is_forest(before),
    is_used(before, first),
    is_used(before, second)
  claim identical(uncached_change(nodes, first, second), uncached_change(before, first, second))

  curves_are_same(nodes, before)
  meeting_point_is_same(nodes, before, first, second)

  // The rules down to both of them are the same.
  if meeting_point(before, first, second) is some(top) {
    route_is_same(nodes, before, top, first, gaussian.identity)
    route_is_same(nodes, before, top, second, gaussian.identity)
  }
}

proof fn change_to_itself_is_zero(nodes: [Node], slot: Slot) {
  require slot < nodes.size
  claim uncached_change(nodes, slot, slot).mean.head.is_zero()
  claim uncached_change(nodes, slot, slot).is_certain()
}

spec fn count_down_to(places: [Place], depth: Int) -> Int {
  places.count(place => place.depth <= depth)
}

// There's a node at each depth on the way to a placed one, so no depth can overflow.
proof fn depth_is_in_range(nodes: [Node], places: [Place], epoch: Int, slot: Slot) {
  require has_true_places(nodes, places, epoch), is_placed(places, slot, epoch)
  decreases places[slot].depth
  claim places[slot].depth < count_down_to(places, places[slot].depth) <= places.size

  if nodes[slot].parent is some(parent) { depth_is_in_range(nodes, places, epoch, parent) }
}
