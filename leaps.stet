// Finds where two nodes meet, and the rule from there down to each, without visiting every node on
// the way.
//
// Each node can leap to one of its ancestors, which is its landing. Leaps are 1, 3, 7, 15 or more
// links long, in a pattern that reaches any ancestor in a logarithmic number of steps. They go by
// depth alone, so an answer doesn't depend on what was asked before.

part of forget

// A node's leap, which is good in one epoch. `rule` combines the rules from `landing` down to the
// node, and `depth` is the number of links from the node to its root.
type Leap { root: Slot, depth: Int, landing: Slot, rule: WideRule, epoch: Int }

const no_leap = Leap.of_root(0, no_epoch)

fn Leap.of_root(root: Slot, epoch: Int) -> Leap {
  Leap { root, depth: 0, landing: root, rule: gaussian.identity, epoch }
}

// Caches the leaps of a node and its ancestors. It works down from the nearest whose leap is
// cached already, or else from the root.
fn cache_leaps(nodes: [Node], slot: Slot, epoch: Int, edit leaps: [Leap], edit path: List<Slot>) {
  proved require is_forest(nodes), is_used(nodes, slot)
  proved require leaps.size == nodes.size, has_true_leaps(nodes, leaps, epoch)
  claim has_true_leaps(nodes, leaps, epoch), has_leap(leaps, slot, epoch)
  claim every at, before in old leaps {
    if before.epoch == epoch { identical(leaps[at], before) }
  }

  var at = slot
  path.clear()
  while leaps[at].epoch != epoch and nodes[at].parent is some(parent) {
    invariant is_path(nodes, slot, path, at)
    decreases depth_limit(nodes, at)

    path.push(at)
    at = parent
  }

  if nodes[at].parent is none { leaps[at] = Leap.of_root(at, epoch) }
  spec top = at
  for left, below in reverse path {
    invariant at == (path.get(left) else top), has_leap(leaps, at, epoch)
    invariant has_true_leaps(nodes, leaps, epoch)

    proof depth_is_in_range(nodes, leaps, epoch, at)
    leaps[below] = leap_under(leaps, at, nodes[below].link.rule)
    at = below
  }
}

// Returns a child's leap. If the two leaps above it are equally long, its own takes in both.
fn leap_under(leaps: [Leap], parent: Slot, rule: WideRule) -> Leap {
  proved require parent < leaps.size, leaps[parent].landing < leaps.size
  proved require leaps[leaps[parent].landing].landing < leaps.size
  proved require 0 <= leaps[parent].depth < leaps.size, leaps[leaps[parent].landing].depth >= 0
  proved require leaps[leaps[leaps[parent].landing].landing].depth >= 0
  claim is_leap_under(leaps, parent, rule, result), result.epoch == leaps[parent].epoch

  above = leaps[parent]
  middle = leaps[above.landing]
  leap = Leap { ..above, depth: above.depth + 1, landing: parent, rule }
  if above.depth - middle.depth != middle.depth - leaps[middle.landing].depth { return leap }
  combined = gaussian.combine(middle.rule, gaussian.combine(above.rule, rule))
  Leap { ..leap, landing: middle.landing, rule: combined }
}

// Returns where two nodes meet, which is the nearest node that both lead to, and may be one of
// them. Nodes of separate series never meet.
fn Model.find_meeting_point(edit self, first: Slot, second: Slot) -> Slot? {
  proved require is_used(@nodes, first), is_used(@nodes, second)
  claim result == meeting_point(@nodes, first, second)
  claim has_leap(@leaps, first, @epoch), has_leap(@leaps, second, @epoch)
  claim if result is some(top) { has_leap(@leaps, top, @epoch) }

  @leaps.grow_to(@nodes.size, no_leap)
  cache_leaps(@nodes, first, @epoch, edit @leaps, edit @path)
  cache_leaps(@nodes, second, @epoch, edit @leaps, edit @path)

  // Nodes that meet have the same root.
  proof if meeting_point(@nodes, first, second) is some(top) {
    ancestor_has_leap(@nodes, @leaps, @epoch, first, top)
    ancestor_has_leap(@nodes, @leaps, @epoch, second, top)
  }

  if @leaps[first].root != @leaps[second].root { return none }

  var left = first, right = second
  while left != right {
    invariant meeting_point(@nodes, left, right) == meeting_point(@nodes, first, second)
    decreases @leaps[left].depth + @leaps[right].depth

    (left, right) = try @climb(left, right)
  }

  left
}

// Takes two nodes a step toward where they meet, and never past it. Returns none at two roots.
fn Model.climb(self, left: Slot, right: Slot) -> (Slot, Slot)? {
  proved require has_leap(@leaps, left, @epoch), has_leap(@leaps, right, @epoch), left != right
  claim if result is some(next) {
    has_leap(@leaps, next.0, @epoch)
      and has_leap(@leaps, next.1, @epoch)
      and @leaps[next.0].depth + @leaps[next.1].depth < @leaps[left].depth + @leaps[right].depth
      and meeting_point(@nodes, next.0, next.1) == meeting_point(@nodes, left, right)
  } else {
    meeting_point(@nodes, left, right) is none
  }

  proof leap_is_true(@nodes, @leaps, @epoch, left)
  proof leap_is_true(@nodes, @leaps, @epoch, right)
  proof meeting_point_is_high(@nodes, left, right)
  proof landing_is_above(@nodes, left)
  proof landing_is_above(@nodes, right)
  (left_depth, right_depth) = (@leaps[left].depth, @leaps[right].depth)
  next = if left_depth > right_depth {
    (try @step_up(left, right_depth), right)
  } else if left_depth < right_depth {
    (left, try @step_up(right, left_depth))
  } else if left_depth > 0 and @leaps[left].landing != @leaps[right].landing {
    (@leaps[left].landing, @leaps[right].landing)
  } else {
    (try @nodes[left].parent, try @nodes[right].parent)
  }

  proof leap_is_true(@nodes, @leaps, @epoch, next.0)
  proof leap_is_true(@nodes, @leaps, @epoch, next.1)

  // Neither has gone down, and one has gone up.
  proof ancestor_is_higher(@nodes, left, next.0)
  proof ancestor_is_higher(@nodes, right, next.1)
  proof climbing_keeps_meeting_point(@nodes, (left, right), next)
  next
}

// Returns a node's landing, or its parent if the leap would go higher than this depth.
fn Model.step_up(self, slot: Slot, depth: Int) -> Slot? {
  proved require has_leap(@leaps, slot, @epoch)

  if @can_leap(slot, depth) { @leaps[slot].landing } else { @nodes[slot].parent }
}

// Whether a node's leap goes no higher than this depth.
fn Model.can_leap(self, slot: Slot, depth: Int) -> Bool {
  proved require has_leap(@leaps, slot, @epoch)

  @leaps[@leaps[slot].landing].depth >= depth
}

// Returns one rule that has the effect of all the rules from `ancestor` down to `slot`.
fn Model.rule_between(self, ancestor: Slot, slot: Slot) -> WideRule {
  proved require has_leap(@leaps, ancestor, @epoch), has_leap(@leaps, slot, @epoch)
  claim identical(result, uncached_rule(@nodes, ancestor, slot, gaussian.identity))

  var at = slot, rule = gaussian.identity
  while at != ancestor and @nodes[at].parent is some(parent) {
    invariant identical(
      uncached_rule(@nodes, ancestor, at, rule),
      uncached_rule(@nodes, ancestor, slot, gaussian.identity),
    )
    decreases depth_limit(@nodes, at)

    proof leap_is_true(@nodes, @leaps, @epoch, at)
    proof leap_is_true(@nodes, @leaps, @epoch, @leaps[at].landing)
    proof leap_is_true(@nodes, @leaps, @epoch, ancestor)
    if @can_leap(at, @leaps[ancestor].depth) {
      rule = gaussian.combine(@leaps[at].rule, rule)
      at = @leaps[at].landing
    } else {
      rule = gaussian.combine(@nodes[at].link.rule, rule)
      at = parent
    }
  }

  rule
}

// The rest of this file has the terms that its claims use. They spell out each step again, and
// mustn't call the code above that they check. proofs/leaps.stet has their lemmas.

// What `find_meeting_point` finds: the first node on the way up from `first` that `second` also
// leads to.
spec fn meeting_point(nodes: [Node], first: Slot, second: Slot) -> Slot? {
  decreases depth_limit(nodes, first)
  claim if result is some(top) { leads_to(nodes, first, top) and leads_to(nodes, second, top) }
  claim if result is some(top) and first < nodes.size { top < nodes.size }
  claim if result is some(top) and is_forest(nodes) and is_used(nodes, first) {
    is_used(nodes, top)
  }

  if leads_to(nodes, second, first) { return first }
  meeting_point(nodes, try parent_of(nodes, first), second)
}

// The number of links between a node and its root.
spec fn depth_of(nodes: [Node], slot: Slot) -> Int {
  decreases depth_limit(nodes, slot)
  claim result >= 0

  parent = parent_of(nodes, slot) else return 0
  depth_of(nodes, parent) + 1
}

// Where a node's leap lands, worked out with no cache.
spec fn landing_of(nodes: [Node], slot: Slot) -> Slot {
  decreases depth_limit(nodes, slot)
  claim if parent_of(nodes, slot) is none {
    result == slot
  } else {
    result < nodes.size and nodes[result].rank.value < nodes[slot].rank.value
  }

  parent = parent_of(nodes, slot) else return slot
  middle = landing_of(nodes, parent)
  far = landing_of(nodes, middle)
  if is_halfway(nodes, parent, middle, far) { far } else { parent }
}

spec fn is_halfway(nodes: [Node], near: Slot, middle: Slot, far: Slot) -> Bool {
  depth_of(nodes, near) + depth_of(nodes, far) == 2 * depth_of(nodes, middle)
}

// The rules from a node's landing down to it, as one rule.
spec fn leap_rule_of(nodes: [Node], slot: Slot) -> WideRule {
  decreases depth_limit(nodes, slot)

  parent = parent_of(nodes, slot) else return gaussian.identity
  middle = landing_of(nodes, parent)
  rule = nodes[slot].link.rule
  if not is_halfway(nodes, parent, middle, landing_of(nodes, middle)) { return rule }
  gaussian.combine(leap_rule_of(nodes, middle), gaussian.combine(leap_rule_of(nodes, parent), rule))
}

// What `rule_between` would return with no cache, followed by `rest`. It groups the rules as the
// leaps do, since that decides how they round.
spec fn uncached_rule(nodes: [Node], ancestor: Slot, slot: Slot, rest: WideRule) -> WideRule {
  decreases depth_limit(nodes, slot)

  if slot == ancestor { return rest }
  parent = parent_of(nodes, slot) else return rest
  landing = landing_of(nodes, slot)
  if depth_of(nodes, landing) >= depth_of(nodes, ancestor) {
    uncached_rule(nodes, ancestor, landing, gaussian.combine(leap_rule_of(nodes, slot), rest))
  } else {
    uncached_rule(nodes, ancestor, parent, gaussian.combine(nodes[slot].link.rule, rest))
  }
}

spec fn has_leap(leaps: [Leap], slot: Int, epoch: Int) -> Bool {
  0 <= slot < leaps.size and leaps[slot].epoch == epoch
}

// Each leap from this epoch follows from its parent's, and none is from one that's still to come.
spec fn has_true_leaps(nodes: [Node], leaps: [Leap], epoch: Int) -> Bool {
  no_epoch < epoch and leaps.size <= nodes.size and every slot, leap in leaps {
    leap.epoch <= epoch
      and if leap.epoch == epoch {
        is_used(nodes, slot)
          and leap.depth >= 0
          and has_leap(leaps, leap.landing, epoch)
          and if nodes[slot].parent is some(parent) {
            has_leap(leaps, parent, epoch)
              and is_leap_under(leaps, parent, nodes[slot].link.rule, leap)
          } else {
            leap.root == slot
              and leap.depth == 0
              and leap.landing == slot
              and identical(leap.rule, gaussian.identity)
          }
      }
  }
}

spec fn is_leap_under(leaps: [Leap], parent: Slot, rule: WideRule, leap: Leap) -> Bool {
  above = leaps.get(parent) else return false
  middle = leaps.get(above.landing) else return false
  far = leaps.get(middle.landing) else return false
  leap.root == above.root
    and leap.depth == above.depth + 1
    and if above.depth + far.depth == 2 * middle.depth {
      leap.landing == middle.landing
        and identical(leap.rule, gaussian.combine(middle.rule, gaussian.combine(above.rule, rule)))
    } else {
      leap.landing == parent and identical(leap.rule, rule)
    }
}

spec fn has_no_leaps(leaps: [Leap], epoch: Int) -> Bool {
  every leap in leaps { leap.epoch < epoch }
}
