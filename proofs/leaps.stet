// The reasons why leaping by depth finds where two nodes meet, whatever has been cached.
// A step that applies to both nodes is written for both, even where the prover only needs one.

part of forget

// If a node has a leap, so do its ancestors, nearer to the same root.
proof fn ancestor_has_leap(nodes: [Node], leaps: [Leap], epoch: Int, slot: Slot, ancestor: Slot) {
  require has_true_leaps(nodes, leaps, epoch), has_leap(leaps, slot, epoch)
  decreases depth_limit(nodes, slot)
  claim if leads_to(nodes, slot, ancestor) {
    has_leap(leaps, ancestor, epoch)
      and leaps[ancestor].root == leaps[slot].root
      and (ancestor == slot or leaps[ancestor].depth < leaps[slot].depth)
  }

  if parent_of(nodes, slot) is some(parent) {
    ancestor_has_leap(nodes, leaps, epoch, parent, ancestor)
  }
}

// A cached leap holds what would be worked out with no cache.
proof fn leap_is_true(nodes: [Node], leaps: [Leap], epoch: Int, slot: Slot) {
  require is_forest(nodes), has_true_leaps(nodes, leaps, epoch), has_leap(leaps, slot, epoch)
  decreases depth_limit(nodes, slot)
  claim leaps[slot].depth == depth_of(nodes, slot)
  claim leaps[slot].landing == landing_of(nodes, slot)
  claim identical(leaps[slot].rule, leap_rule_of(nodes, slot))

  if parent_of(nodes, slot) is some(parent) {
    leap_is_true(nodes, leaps, epoch, parent)
    middle = landing_of(nodes, parent)
    leap_is_true(nodes, leaps, epoch, middle)
    leap_is_true(nodes, leaps, epoch, landing_of(nodes, middle))
  }
}

proof fn leads_on(nodes: [Node], slot: Slot, middle: Slot, ancestor: Slot) {
  require leads_to(nodes, slot, middle), leads_to(nodes, middle, ancestor)
  decreases depth_limit(nodes, slot)
  claim leads_to(nodes, slot, ancestor)

  if slot != middle and parent_of(nodes, slot) is some(parent) {
    leads_on(nodes, parent, middle, ancestor)
  }
}

proof fn landing_is_above(nodes: [Node], slot: Slot) {
  decreases depth_limit(nodes, slot)
  claim leads_to(nodes, slot, landing_of(nodes, slot))

  if parent_of(nodes, slot) is some(parent) {
    middle = landing_of(nodes, parent)
    landing_is_above(nodes, parent)
    landing_is_above(nodes, middle)
    leads_on(nodes, parent, middle, landing_of(nodes, middle))
  }
}

proof fn ancestor_is_higher(nodes: [Node], slot: Slot, ancestor: Slot) {
  require leads_to(nodes, slot, ancestor)
  decreases depth_limit(nodes, slot)
  claim slot == ancestor or depth_of(nodes, ancestor) < depth_of(nodes, slot)

  if slot != ancestor and parent_of(nodes, slot) is some(parent) {
    ancestor_is_higher(nodes, parent, ancestor)
  }
}

// Of two ancestors of a node, the lower one leads to the higher.
proof fn ancestors_are_in_line(nodes: [Node], slot: Slot, first: Slot, second: Slot) {
  require leads_to(nodes, slot, first), leads_to(nodes, slot, second)
  decreases depth_limit(nodes, slot)
  claim if depth_of(nodes, first) >= depth_of(nodes, second) { leads_to(nodes, first, second) }
  claim if depth_of(nodes, first) == depth_of(nodes, second) { first == second }

  ancestor_is_higher(nodes, slot, first)
  ancestor_is_higher(nodes, slot, second)
  if slot != first and slot != second and parent_of(nodes, slot) is some(parent) {
    ancestors_are_in_line(nodes, parent, first, second)
  }
}

// Nodes that are equally deep have landings that are too.
proof fn landings_are_level(nodes: [Node], first: Slot, second: Slot) {
  require depth_of(nodes, first) == depth_of(nodes, second)
  decreases depth_limit(nodes, first)
  claim depth_of(nodes, landing_of(nodes, first)) == depth_of(nodes, landing_of(nodes, second))

  if parent_of(nodes, first) is some(left) and parent_of(nodes, second) is some(right) {
    landings_are_level(nodes, left, right)
    landings_are_level(nodes, landing_of(nodes, left), landing_of(nodes, right))
  }
}

// Whether both nodes lead to `top`.
spec fn are_below(nodes: [Node], left: Slot, right: Slot, top: Slot) -> Bool {
  leads_to(nodes, left, top) and leads_to(nodes, right, top)
}

proof fn meeting_point_is_lowest(nodes: [Node], first: Slot, second: Slot, common: Slot) {
  require are_below(nodes, first, second, common)
  decreases depth_limit(nodes, first)
  claim meeting_point(nodes, first, second) is some(top) and leads_to(nodes, top, common)

  if not leads_to(nodes, second, first) and parent_of(nodes, first) is some(parent) {
    meeting_point_is_lowest(nodes, parent, second, common)
  }
}

// Two nodes can be swapped for ancestors of theirs, so long as neither passes where they meet.
proof fn climbing_keeps_meeting_point(nodes: [Node], from: (Slot, Slot), to: (Slot, Slot)) {
  require leads_to(nodes, from.0, to.0), leads_to(nodes, from.1, to.1)
  require if meeting_point(nodes, from.0, from.1) is some(top) {
    min(depth_of(nodes, to.0), depth_of(nodes, to.1)) >= depth_of(nodes, top)
  }

  claim meeting_point(nodes, to.0, to.1) == meeting_point(nodes, from.0, from.1)

  if meeting_point(nodes, from.0, from.1) is some(top) {
    ancestors_are_in_line(nodes, from.0, to.0, top)
    ancestors_are_in_line(nodes, from.1, to.1, top)
    meeting_point_is_lowest(nodes, to.0, to.1, top)
    if meeting_point(nodes, to.0, to.1) is some(later) { ancestor_is_higher(nodes, later, top) }
  }

  if meeting_point(nodes, to.0, to.1) is some(later) {
    leads_on(nodes, from.0, to.0, later)
    leads_on(nodes, from.1, to.1, later)
    meeting_point_is_lowest(nodes, from.0, from.1, later)
    if meeting_point(nodes, from.0, from.1) is some(top) { ancestor_is_higher(nodes, top, later) }
  }
}

// Two nodes meet no lower than either is. If they're equally deep, they meet above themselves and
// above their landings, unless those are the same.
proof fn meeting_point_is_high(nodes: [Node], left: Slot, right: Slot) {
  require left != right

  spec far = (landing_of(nodes, left), landing_of(nodes, right))

  claim if meeting_point(nodes, left, right) is some(top) {
    depth_of(nodes, top) <= min(depth_of(nodes, left), depth_of(nodes, right))
      and if depth_of(nodes, left) == depth_of(nodes, right) {
        depth_of(nodes, top) < depth_of(nodes, left)
          and (far.0 == far.1
            or depth_of(nodes, top) <= min(depth_of(nodes, far.0), depth_of(nodes, far.1)))
      }
  }

  if meeting_point(nodes, left, right) is some(top) {
    ancestor_is_higher(nodes, left, top)
    ancestor_is_higher(nodes, right, top)
    if depth_of(nodes, left) == depth_of(nodes, right) {
      landings_are_level(nodes, left, right)
      landing_is_above(nodes, left)
      landing_is_above(nodes, right)
      if depth_of(nodes, top) > depth_of(nodes, far.0) {
        ancestors_are_in_line(nodes, left, top, far.0)
        ancestors_are_in_line(nodes, right, top, far.1)
        ancestors_are_in_line(nodes, top, far.0, far.1)
      }
    }
  }
}

proof fn ancestry_is_same(nodes: [Node], before: [Node], slot: Slot, ancestor: Slot) {
  require same_but_caches(nodes, before)
  decreases depth_limit(before, slot)
  claim leads_to(nodes, slot, ancestor) == leads_to(before, slot, ancestor)

  if parent_of(before, slot) is some(parent) { ancestry_is_same(nodes, before, parent, ancestor) }
}

proof fn meeting_point_is_same(nodes: [Node], before: [Node], first: Slot, second: Slot) {
  require same_but_caches(nodes, before)
  decreases depth_limit(before, first)
  claim meeting_point(nodes, first, second) == meeting_point(before, first, second)

  ancestry_is_same(nodes, before, second, first)
  if parent_of(before, first) is some(parent) {
    meeting_point_is_same(nodes, before, parent, second)
  }
}

proof fn leap_is_same(nodes: [Node], before: [Node], slot: Slot) {
  require same_but_caches(nodes, before)
  decreases depth_limit(before, slot)
  claim depth_of(nodes, slot) == depth_of(before, slot)
  claim landing_of(nodes, slot) == landing_of(before, slot)
  claim identical(leap_rule_of(nodes, slot), leap_rule_of(before, slot))

  if parent_of(before, slot) is some(parent) {
    middle = landing_of(before, parent)
    leap_is_same(nodes, before, parent)
    leap_is_same(nodes, before, middle)
    leap_is_same(nodes, before, landing_of(before, middle))
  }
}

proof fn rule_is_same(nodes: [Node], before: [Node], ancestor: Slot, slot: Slot, rest: WideRule) {
  require same_but_caches(nodes, before)
  decreases depth_limit(before, slot)
  claim identical(
    uncached_rule(nodes, ancestor, slot, rest),
    uncached_rule(before, ancestor, slot, rest),
  )

  if parent_of(before, slot) is some(parent) {
    landing = landing_of(before, slot)
    leap_is_same(nodes, before, slot)
    leap_is_same(nodes, before, landing)
    leap_is_same(nodes, before, ancestor)
    rule_is_same(
      nodes,
      before,
      ancestor,
      landing,
      gaussian.combine(leap_rule_of(before, slot), rest),
    )
    rule_is_same(nodes, before, ancestor, parent, gaussian.combine(before[slot].link.rule, rest))
  }
}

proof fn change_is_same(nodes: [Node], before: [Node], first: Slot, second: Slot) {
  require same_but_caches(nodes, before),
    is_forest(before),
    is_used(before, first),
    is_used(before, second)
  claim identical(uncached_change(nodes, first, second), uncached_change(before, first, second))

  curves_are_same(nodes, before)
  meeting_point_is_same(nodes, before, first, second)

  // The rules down to both of them are the same.
  if meeting_point(before, first, second) is some(top) {
    rule_is_same(nodes, before, top, first, gaussian.identity)
    rule_is_same(nodes, before, top, second, gaussian.identity)
  }
}

proof fn change_to_itself_is_zero(nodes: [Node], slot: Slot) {
  require slot < nodes.size
  claim uncached_change(nodes, slot, slot).mean.head.is_zero()
  claim uncached_change(nodes, slot, slot).is_certain()
}

spec fn count_down_to(leaps: [Leap], depth: Int) -> Int { leaps.count(leap => leap.depth <= depth) }

// There's a node at each depth on the way to one that has a leap, so no depth can overflow.
proof fn depth_is_in_range(nodes: [Node], leaps: [Leap], epoch: Int, slot: Slot) {
  require has_true_leaps(nodes, leaps, epoch), has_leap(leaps, slot, epoch)
  decreases leaps[slot].depth
  claim leaps[slot].depth < count_down_to(leaps, leaps[slot].depth) <= leaps.size

  if nodes[slot].parent is some(parent) { depth_is_in_range(nodes, leaps, epoch, parent) }
}
