// The change from one quantity to another.
//
// Two quantities of a series are independent, given their nearest common ancestor. So the change is
// a rule from that ancestor, and its variance doesn't have to be found by subtracting a covariance,
// which would lose its digits whenever the two are far less certain than the gap between them.

part of forget

// Where a node was in the forest during an epoch. Its depth is the number of links to its root.
//
// It can leap to the ancestor at `landing`, and `leap` combines the rules from there. Leaps are 1,
// 3, 7, 15 or more links long, in a pattern that reaches any ancestor in a logarithmic number of
// steps. They go by depth alone, so an answer doesn't depend on what was asked before.
type Place { root: Slot, depth: Int, landing: Slot, leap: WideRule, epoch: Int }

const unplaced = Place.of_root(0, no_epoch)

fn Place.of_root(root: Slot, epoch: Int) -> Place {
  Place { root, depth: 0, landing: root, leap: gaussian.identity, epoch }
}

// Returns the mean and the variance of `to` minus `from`. It edits the model only to cache its
// work, which never affects an answer.
pub fn Model.change(edit self, from: Quantity, to: Quantity) -> Estimate fails Problem {
  spec is_valid = (old self).has(from) and (old self).has(to)

  claim if not is_valid {
    fails :forgotten
  } else if (old self).change_belief(from, to).fits_floats() {
    succeeds and identical(result, (old self).change_belief(from, to).rounded())
  } else {
    fails :overflow
  }

  claim if succeeds { result.is_finite() and result.variance >= 0.0 }
  claim if succeeds {
    (before, after) = ((old self).belief(from).mean.head, (old self).belief(to).mean.head)
    result.mean == after.minus(before).rounded() or result.mean == -before.minus(after).rounded()
  }

  claim if is_valid and from == to { succeeds and result.mean == 0.0 and result.variance == 0.0 }
  claim @has_same(old self), @keeps_beliefs(old self), same_but_caches(@nodes, old @nodes)
  claim terminates

  // Both orders share one working, so that swapping them provably changes only the sign.
  (first, second) = (@slot_of(from), @slot_of(to))
  proof change_to_itself_is_zero(@nodes, first)
  in_order = @change_between(min(first, second), max(first, second))
  change = if first <= second { in_order } else { in_order.negated() }
  if not change.fits_floats() { fail :overflow }
  change.rounded()
}

// A change, worked out from the rules alone, with no cache.
spec fn Model.change_belief(self, from: Quantity, to: Quantity) -> Curve {
  require @has(from), @has(to)

  if from.slot <= to.slot {
    uncached_change(@nodes, from.slot, to.slot)
  } else {
    uncached_change(@nodes, to.slot, from.slot).negated()
  }
}

// Swapping the two gives the opposite mean and the same variance, to the last digit. That holds
// whatever has been asked in between, since asking only alters caches.
pub proof fn swapping_negates_change(model: Model, later: Model, from: Quantity, to: Quantity) {
  require model.has(from), model.has(to)
  require later.has_same(model), same_but_caches(later.nodes, model.nodes)

  spec forward = model.change_belief(from, to).rounded()
  spec backward = later.change_belief(to, from).rounded()

  claim backward.mean == -forward.mean, backward.variance == forward.variance

  change_is_same(later.nodes, model.nodes, min(from.slot, to.slot), max(from.slot, to.slot))
}

fn Model.change_between(edit self, first: Slot, second: Slot) -> Curve {
  proved require is_used(@nodes, first), is_used(@nodes, second)
  claim identical(result, uncached_change(old @nodes, first, second))
  claim same_but_caches(@nodes, old @nodes), same_curves(@nodes, old @nodes)

  apart = gaussian.independent_change(@curve_of(first), @curve_of(second))
  proof meeting_point_is_same(@nodes, old @nodes, first, second)
  top = @common_ancestor(first, second) else return apart

  // Caching has changed the rules down to neither of them.
  proof route_is_same(@nodes, old @nodes, top, first, gaussian.identity)
  proof route_is_same(@nodes, old @nodes, top, second, gaussian.identity)
  gap = gaussian.change_rule(@line_from(top, first), @line_from(top, second))
  gaussian.apply_rule(@curve_of(top), gap).with_mean(apart.mean)
}

// Returns the nearest node that both lead to, which may be one of them. Nodes of separate series
// have none.
fn Model.common_ancestor(edit self, first: Slot, second: Slot) -> Slot? {
  proved require is_used(@nodes, first), is_used(@nodes, second)
  claim result == meeting_point(@nodes, first, second)
  claim is_placed(@places, first, @epoch), is_placed(@places, second, @epoch)
  claim if result is some(top) { is_placed(@places, top, @epoch) }

  @places.grow_to(@nodes.size, unplaced)
  place_node(@nodes, first, @epoch, edit @places, edit @path)
  place_node(@nodes, second, @epoch, edit @places, edit @path)

  // Nodes that meet have the same root.
  proof if meeting_point(@nodes, first, second) is some(top) {
    ancestor_is_placed(@nodes, @places, @epoch, first, top)
    ancestor_is_placed(@nodes, @places, @epoch, second, top)
  }

  if @places[first].root != @places[second].root { return none }

  var left = first, right = second
  while left != right {
    invariant is_placed(@places, left, @epoch), is_placed(@places, right, @epoch)
    invariant meeting_point(@nodes, left, right) == meeting_point(@nodes, first, second)
    decreases @places[left].depth + @places[right].depth

    (left, right) = try @climb(left, right)
  }

  left
}

// Takes two nodes a step toward where they meet, and never past it. Returns none at two roots.
fn Model.climb(self, left: Slot, right: Slot) -> (Slot, Slot)? {
  proved require is_placed(@places, left, @epoch), is_placed(@places, right, @epoch), left != right
  claim if result is some(next) {
    is_placed(@places, next.0, @epoch)
      and is_placed(@places, next.1, @epoch)
      and @places[next.0].depth + @places[next.1].depth < @places[left].depth + @places[right].depth
      and meeting_point(@nodes, next.0, next.1) == meeting_point(@nodes, left, right)
  } else {
    meeting_point(@nodes, left, right) is none
  }

  proof place_is_true(@nodes, @places, @epoch, left)
  proof place_is_true(@nodes, @places, @epoch, right)
  proof meeting_point_is_high(@nodes, left, right)
  proof landing_is_above(@nodes, left)
  proof landing_is_above(@nodes, right)
  (left_depth, right_depth) = (@places[left].depth, @places[right].depth)
  next = if left_depth > right_depth {
    (try @step_up(left, right_depth), right)
  } else if left_depth < right_depth {
    (left, try @step_up(right, left_depth))
  } else if left_depth > 0 and @places[left].landing != @places[right].landing {
    (@places[left].landing, @places[right].landing)
  } else {
    (try @nodes[left].parent, try @nodes[right].parent)
  }

  proof place_is_true(@nodes, @places, @epoch, next.0)
  proof place_is_true(@nodes, @places, @epoch, next.1)

  // Neither has gone down, and one has gone up.
  proof ancestor_is_higher(@nodes, left, next.0)
  proof ancestor_is_higher(@nodes, right, next.1)
  proof climbing_keeps_meeting_point(@nodes, (left, right), next)
  next
}

fn Model.step_up(self, slot: Slot, depth: Int) -> Slot? {
  proved require is_placed(@places, slot, @epoch)

  if @can_leap(slot, depth) { @places[slot].landing } else { @nodes[slot].parent }
}

// Whether a node's leap goes no higher than this depth.
fn Model.can_leap(self, slot: Slot, depth: Int) -> Bool {
  proved require is_placed(@places, slot, @epoch)

  @places[@places[slot].landing].depth >= depth
}

// Caches the places of a node and its ancestors. It works down from the nearest whose place is
// cached already, or else from the root.
fn place_node(nodes: [Node], slot: Slot, epoch: Int, edit places: [Place], edit path: List<Slot>) {
  proved require is_forest(nodes), is_used(nodes, slot)
  proved require places.size == nodes.size, has_true_places(nodes, places, epoch)
  claim has_true_places(nodes, places, epoch), is_placed(places, slot, epoch)
  claim every at, before in old places {
    if before.epoch == epoch { identical(places[at], before) }
  }

  var at = slot
  path.clear()
  while places[at].epoch != epoch and nodes[at].parent is some(parent) {
    invariant is_path(nodes, slot, path, at)
    decreases depth_limit(nodes, at)

    path.push(at)
    at = parent
  }

  if nodes[at].parent is none { places[at] = Place.of_root(at, epoch) }
  spec top = at
  for left, below in reverse path {
    invariant at == (path.get(left) else top), is_placed(places, at, epoch)
    invariant has_true_places(nodes, places, epoch)

    proof depth_is_in_range(nodes, places, epoch, at)
    places[below] = place_under(places, at, nodes[below].link.rule)
    at = below
  }
}

// Returns the place of a child. If the two leaps above it are equally long, its own takes in both.
fn place_under(places: [Place], parent: Slot, rule: WideRule) -> Place {
  proved require parent < places.size, places[parent].landing < places.size
  proved require places[places[parent].landing].landing < places.size
  proved require 0 <= places[parent].depth < places.size, places[places[parent].landing].depth >= 0
  proved require places[places[places[parent].landing].landing].depth >= 0
  claim is_place_under(places, parent, rule, result), result.epoch == places[parent].epoch

  above = places[parent]
  middle = places[above.landing]
  place = Place { ..above, depth: above.depth + 1, landing: parent, leap: rule }
  if above.depth - middle.depth != middle.depth - places[middle.landing].depth { return place }
  leap = gaussian.combine(middle.leap, gaussian.combine(above.leap, rule))
  Place { ..place, landing: middle.landing, leap }
}

// Returns one rule that has the effect of all the rules from `ancestor` down to `slot`.
fn Model.line_from(self, ancestor: Slot, slot: Slot) -> WideRule {
  proved require is_placed(@places, ancestor, @epoch), is_placed(@places, slot, @epoch)
  claim identical(result, route(@nodes, ancestor, slot, gaussian.identity))

  var at = slot, rule = gaussian.identity
  while at != ancestor and @nodes[at].parent is some(parent) {
    invariant identical(
      route(@nodes, ancestor, at, rule),
      route(@nodes, ancestor, slot, gaussian.identity),
    )
    decreases depth_limit(@nodes, at)

    proof place_is_true(@nodes, @places, @epoch, at)
    proof place_is_true(@nodes, @places, @epoch, @places[at].landing)
    proof place_is_true(@nodes, @places, @epoch, ancestor)
    if @can_leap(at, @places[ancestor].depth) {
      rule = gaussian.combine(@places[at].leap, rule)
      at = @places[at].landing
    } else {
      rule = gaussian.combine(@nodes[at].link.rule, rule)
      at = parent
    }
  }

  rule
}
