// The change from one quantity to another.
//
// Two quantities of a series are independent, given their nearest common ancestor. So the change is
// a rule from that ancestor, and its variance doesn't have to be found by subtracting a covariance,
// which would lose its digits whenever the two are far less certain than the gap between them.

part of forget

// Where a node was in the forest during an epoch. Its depth is the number of links to its root.
type Place { root: Slot, depth: Int, epoch: Int }

const unplaced = Place { root: 0, depth: 0, epoch: -1 }

// Returns the mean and the variance of `to` minus `from`. It edits the model only to cache its
// work, which never affects an answer.
pub fn Model.change(edit self, from: Quantity, to: Quantity) -> Estimate fails Problem {
  (first, second) = (@slot_of(from), @slot_of(to))
  var change = gaussian.difference(@curve_of(first), @curve_of(second))
  if @common_ancestor(first, second) is some(top) {
    gap = gaussian.gap(link_from(@nodes, top, first), link_from(@nodes, top, second))
    change = gaussian.predict(@curve_of(top), gap).with_mean(change.mean)
  }

  if not change.fits_floats() { fail :overflow }
  change.rounded()
}

fn Model.curve_of(edit self, slot: Slot) -> Curve {
  deviation = deviation_of(edit @nodes, slot, @epoch, edit @path)
  @nodes[slot].uncentered(deviation)
}

// Returns the nearest node that both lead to, which may be one of them. Nodes of separate series
// have none.
fn Model.common_ancestor(edit self, first: Slot, second: Slot) -> Slot? {
  @places.grow_to(@nodes.size, unplaced)
  place_node(@nodes, first, @epoch, edit @places, edit @path)
  place_node(@nodes, second, @epoch, edit @places, edit @path)
  if @places[first].root != @places[second].root { return none }

  var left = first, right = second
  while left != right {
    if @places[left].depth > @places[right].depth {
      left = try @nodes[left].parent
    } else {
      right = try @nodes[right].parent
    }
  }

  left
}

// Caches the places of a node and its ancestors. It works down from the nearest whose place is
// cached already, or else from the root.
fn place_node(nodes: [Node], slot: Slot, epoch: Int, edit places: [Place], edit path: List<Slot>) {
  var at = slot
  path.clear()
  while places[at].epoch != epoch and nodes[at].parent is some(parent) {
    path.push(at)
    at = parent
  }

  if nodes[at].parent is none { places[at] = Place { root: at, depth: 0, epoch } }
  for below in reverse path {
    places[below] = Place { ..places[at], depth: places[at].depth + 1 }
    at = below
  }
}

// Returns one link that has the effect of all those from `ancestor` down to `slot`.
fn link_from(nodes: [Node], ancestor: Slot, slot: Slot) -> Link {
  var at = slot, link = gaussian.identity
  while at != ancestor and nodes[at].parent is some(parent) {
    link = gaussian.combine(nodes[at].rule, link)
    at = parent
  }

  link
}
