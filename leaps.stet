// Finds where two nodes meet, and the rule from there down to each, without visiting every node on
// the way.
//
// Each node can leap to one of its ancestors, which is its landing. Leaps are 1, 3, 7, 15 or more
// links long, in a pattern that reaches any ancestor in a logarithmic number of steps. They go by
// depth alone, so an answer doesn't depend on what was asked before.

part of forget

// Where a node was in the forest during an epoch. Its depth is the number of links to its root.
//
// It can leap to the ancestor at `landing`, and `leap` combines the rules from there. Leaps are 1,
// 3, 7, 15 or more links long, in a pattern that reaches any ancestor in a logarithmic number of
// steps. They go by depth alone, so an answer doesn't depend on what was asked before.
type Place { root: Slot, depth: Int, landing: Slot, leap: WideRule, epoch: Int }

const unplaced = Place.of_root(0, no_epoch)

fn Place.of_root(root: Slot, epoch: Int) -> Place {
  Place { root, depth: 0, landing: root, leap: gaussian.identity, epoch }
}

// Caches the places of a node and its ancestors. It works down from the nearest whose place is
// cached already, or else from the root.
fn place_node(nodes: [Node], slot: Slot, epoch: Int, edit places: [Place], edit path: List<Slot>) {
  proved require is_forest(nodes), is_used(nodes, slot)
  proved require places.size == nodes.size, has_true_places(nodes, places, epoch)
  claim has_true_places(nodes, places, epoch), is_placed(places, slot, epoch)
  claim every at, before in old places {
    if before.epoch == epoch { identical(places[at], before) }
  }

  var at = slot
  path.clear()
  while places[at].epoch != epoch and nodes[at].parent is some(parent) {
    invariant is_path(nodes, slot, path, at)
    decreases depth_limit(nodes, at)

    path.push(at)
    at = parent
  }

  if nodes[at].parent is none { places[at] = Place.of_root(at, epoch) }
  spec top = at
  for left, below in reverse path {
    invariant at == (path.get(left) else top), is_placed(places, at, epoch)
    invariant has_true_places(nodes, places, epoch)

    proof depth_is_in_range(nodes, places, epoch, at)
    places[below] = place_under(places, at, nodes[below].link.rule)
    at = below
  }
}

// Returns the place of a child. If the two leaps above it are equally long, its own takes in both.
fn place_under(places: [Place], parent: Slot, rule: WideRule) -> Place {
  proved require parent < places.size, places[parent].landing < places.size
  proved require places[places[parent].landing].landing < places.size
  proved require 0 <= places[parent].depth < places.size, places[places[parent].landing].depth >= 0
  proved require places[places[places[parent].landing].landing].depth >= 0
  claim is_place_under(places, parent, rule, result), result.epoch == places[parent].epoch

  above = places[parent]
  middle = places[above.landing]
  place = Place { ..above, depth: above.depth + 1, landing: parent, leap: rule }
  if above.depth - middle.depth != middle.depth - places[middle.landing].depth { return place }
  leap = gaussian.combine(middle.leap, gaussian.combine(above.leap, rule))
  Place { ..place, landing: middle.landing, leap }
}

// Returns the nearest node that both lead to, which may be one of them. Nodes of separate series
// have none.
fn Model.common_ancestor(edit self, first: Slot, second: Slot) -> Slot? {
  proved require is_used(@nodes, first), is_used(@nodes, second)
  claim result == meeting_point(@nodes, first, second)
  claim is_placed(@places, first, @epoch), is_placed(@places, second, @epoch)
  claim if result is some(top) { is_placed(@places, top, @epoch) }

  @places.grow_to(@nodes.size, unplaced)
  place_node(@nodes, first, @epoch, edit @places, edit @path)
  place_node(@nodes, second, @epoch, edit @places, edit @path)

  // Nodes that meet have the same root.
  proof if meeting_point(@nodes, first, second) is some(top) {
    ancestor_is_placed(@nodes, @places, @epoch, first, top)
    ancestor_is_placed(@nodes, @places, @epoch, second, top)
  }

  if @places[first].root != @places[second].root { return none }

  var left = first, right = second
  while left != right {
    invariant is_placed(@places, left, @epoch), is_placed(@places, right, @epoch)
    invariant meeting_point(@nodes, left, right) == meeting_point(@nodes, first, second)
    decreases @places[left].depth + @places[right].depth

    (left, right) = try @climb(left, right)
  }

  left
}

// Takes two nodes a step toward where they meet, and never past it. Returns none at two roots.
fn Model.climb(self, left: Slot, right: Slot) -> (Slot, Slot)? {
  proved require is_placed(@places, left, @epoch), is_placed(@places, right, @epoch), left != right
  claim if result is some(next) {
    is_placed(@places, next.0, @epoch)
      and is_placed(@places, next.1, @epoch)
      and @places[next.0].depth + @places[next.1].depth < @places[left].depth + @places[right].depth
      and meeting_point(@nodes, next.0, next.1) == meeting_point(@nodes, left, right)
  } else {
    meeting_point(@nodes, left, right) is none
  }

  proof place_is_true(@nodes, @places, @epoch, left)
  proof place_is_true(@nodes, @places, @epoch, right)
  proof meeting_point_is_high(@nodes, left, right)
  proof landing_is_above(@nodes, left)
  proof landing_is_above(@nodes, right)
  (left_depth, right_depth) = (@places[left].depth, @places[right].depth)
  next = if left_depth > right_depth {
    (try @step_up(left, right_depth), right)
  } else if left_depth < right_depth {
    (left, try @step_up(right, left_depth))
  } else if left_depth > 0 and @places[left].landing != @places[right].landing {
    (@places[left].landing, @places[right].landing)
  } else {
    (try @nodes[left].parent, try @nodes[right].parent)
  }

  proof place_is_true(@nodes, @places, @epoch, next.0)
  proof place_is_true(@nodes, @places, @epoch, next.1)

  // Neither has gone down, and one has gone up.
  proof ancestor_is_higher(@nodes, left, next.0)
  proof ancestor_is_higher(@nodes, right, next.1)
  proof climbing_keeps_meeting_point(@nodes, (left, right), next)
  next
}

fn Model.step_up(self, slot: Slot, depth: Int) -> Slot? {
  proved require is_placed(@places, slot, @epoch)

  if @can_leap(slot, depth) { @places[slot].landing } else { @nodes[slot].parent }
}

// Whether a node's leap goes no higher than this depth.
fn Model.can_leap(self, slot: Slot, depth: Int) -> Bool {
  proved require is_placed(@places, slot, @epoch)

  @places[@places[slot].landing].depth >= depth
}

// Returns one rule that has the effect of all the rules from `ancestor` down to `slot`.
fn Model.line_from(self, ancestor: Slot, slot: Slot) -> WideRule {
  proved require is_placed(@places, ancestor, @epoch), is_placed(@places, slot, @epoch)
  claim identical(result, route(@nodes, ancestor, slot, gaussian.identity))

  var at = slot, rule = gaussian.identity
  while at != ancestor and @nodes[at].parent is some(parent) {
    invariant identical(
      route(@nodes, ancestor, at, rule),
      route(@nodes, ancestor, slot, gaussian.identity),
    )
    decreases depth_limit(@nodes, at)

    proof place_is_true(@nodes, @places, @epoch, at)
    proof place_is_true(@nodes, @places, @epoch, @places[at].landing)
    proof place_is_true(@nodes, @places, @epoch, ancestor)
    if @can_leap(at, @places[ancestor].depth) {
      rule = gaussian.combine(@places[at].leap, rule)
      at = @places[at].landing
    } else {
      rule = gaussian.combine(@nodes[at].link.rule, rule)
      at = parent
    }
  }

  rule
}

// The rest of this file has the terms that its claims use. They work each thing out again from the
// nodes, so they mustn't share code with what's above. proofs/leaps.stet has their lemmas.

// The first node on the way up from `first` that `second` also leads to.
spec fn meeting_point(nodes: [Node], first: Slot, second: Slot) -> Slot? {
  decreases depth_limit(nodes, first)
  claim if result is some(top) { leads_to(nodes, first, top) and leads_to(nodes, second, top) }
  claim if result is some(top) and first < nodes.size { top < nodes.size }
  claim if result is some(top) and is_forest(nodes) and is_used(nodes, first) {
    is_used(nodes, top)
  }

  if leads_to(nodes, second, first) { return first }
  meeting_point(nodes, try parent_of(nodes, first), second)
}

// The number of links between a node and its root.
spec fn depth_of(nodes: [Node], slot: Slot) -> Int {
  decreases depth_limit(nodes, slot)
  claim result >= 0

  parent = parent_of(nodes, slot) else return 0
  depth_of(nodes, parent) + 1
}

// Where a node's leap lands, worked out with no cache.
spec fn landing_of(nodes: [Node], slot: Slot) -> Slot {
  decreases depth_limit(nodes, slot)
  claim if parent_of(nodes, slot) is none {
    result == slot
  } else {
    result < nodes.size and nodes[result].rank.value < nodes[slot].rank.value
  }

  parent = parent_of(nodes, slot) else return slot
  middle = landing_of(nodes, parent)
  far = landing_of(nodes, middle)
  if is_halfway(nodes, parent, middle, far) { far } else { parent }
}

spec fn is_halfway(nodes: [Node], near: Slot, middle: Slot, far: Slot) -> Bool {
  depth_of(nodes, near) + depth_of(nodes, far) == 2 * depth_of(nodes, middle)
}

// The rules from a node's landing down to it, as one rule.
spec fn leap_of(nodes: [Node], slot: Slot) -> WideRule {
  decreases depth_limit(nodes, slot)

  parent = parent_of(nodes, slot) else return gaussian.identity
  middle = landing_of(nodes, parent)
  rule = nodes[slot].link.rule
  if not is_halfway(nodes, parent, middle, landing_of(nodes, middle)) { return rule }
  gaussian.combine(leap_of(nodes, middle), gaussian.combine(leap_of(nodes, parent), rule))
}

// The rules from `ancestor` down to `slot`, followed by `rest`, as one rule.
spec fn route(nodes: [Node], ancestor: Slot, slot: Slot, rest: WideRule) -> WideRule {
  decreases depth_limit(nodes, slot)

  if slot == ancestor { return rest }
  parent = parent_of(nodes, slot) else return rest
  landing = landing_of(nodes, slot)
  if depth_of(nodes, landing) >= depth_of(nodes, ancestor) {
    route(nodes, ancestor, landing, gaussian.combine(leap_of(nodes, slot), rest))
  } else {
    route(nodes, ancestor, parent, gaussian.combine(nodes[slot].link.rule, rest))
  }
}

spec fn is_placed(places: [Place], slot: Int, epoch: Int) -> Bool {
  0 <= slot < places.size and places[slot].epoch == epoch
}

// Each place from this epoch follows from its parent's, and none is from one that's still to come.
spec fn has_true_places(nodes: [Node], places: [Place], epoch: Int) -> Bool {
  no_epoch < epoch and places.size <= nodes.size and every slot, place in places {
    place.epoch <= epoch
      and if place.epoch == epoch {
        is_used(nodes, slot)
          and place.depth >= 0
          and is_placed(places, place.landing, epoch)
          and if nodes[slot].parent is some(parent) {
            is_placed(places, parent, epoch)
              and is_place_under(places, parent, nodes[slot].link.rule, place)
          } else {
            place.root == slot
              and place.depth == 0
              and place.landing == slot
              and identical(place.leap, gaussian.identity)
          }
      }
  }
}

spec fn is_place_under(places: [Place], parent: Slot, rule: WideRule, place: Place) -> Bool {
  above = places.get(parent) else return false
  middle = places.get(above.landing) else return false
  far = places.get(middle.landing) else return false
  place.root == above.root
    and place.depth == above.depth + 1
    and if above.depth + far.depth == 2 * middle.depth {
      place.landing == middle.landing
        and identical(place.leap, gaussian.combine(middle.leap, gaussian.combine(above.leap, rule)))
    } else {
      place.landing == parent and identical(place.leap, rule)
    }
}

spec fn has_no_places(places: [Place], epoch: Int) -> Bool {
  every place in places { place.epoch < epoch }
}
