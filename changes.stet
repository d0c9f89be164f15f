// The change from one quantity to another.
//
// Two quantities of a series are independent, given their nearest common ancestor. So the change is
// a rule from that ancestor, and its variance doesn't have to be found by subtracting a covariance,
// which would lose its digits whenever the two are far less certain than the gap between them.

part of forget

// Where a node is in the forest. Its depth is the number of links between it and its root.
type Place { root: Slot, depth: Int }

// Returns the mean and the variance of `to` minus `from`. It edits the model only to cache its
// work, which never affects an answer.
pub fn Model.change(edit self, from: Quantity, to: Quantity) -> Estimate fails Problem {
  (first, second) = (@slot_of(from), @slot_of(to))
  var change = gaussian.difference(@curve_of(first), @curve_of(second))
  if @common_ancestor(first, second) is some(top) {
    gap = gaussian.gap(link_from(@nodes, top, first), link_from(@nodes, top, second))
    change = gaussian.predict(@curve_of(top), gap).with_mean(change.mean)
  }

  if not change.fits_floats() { fail :overflow }
  change.rounded()
}

fn Model.curve_of(edit self, slot: Slot) -> Curve {
  deviation = deviation_of(edit @nodes, slot, @epoch, edit @path)
  @nodes[slot].uncentered(deviation)
}

// Returns the nearest node that both lead to, which may be one of them. Nodes of separate series
// have none.
fn Model.common_ancestor(edit self, first: Slot, second: Slot) -> Slot? {
  var (left, right) = (first, second)
  var (left_place, right_place) = (@place_of(first), @place_of(second))
  if left_place.root != right_place.root { return none }
  while left != right {
    if left_place.depth > right_place.depth {
      left = try @nodes[left].parent
      left_place.depth -= 1
    } else {
      right = try @nodes[right].parent
      right_place.depth -= 1
    }
  }

  left
}

fn Model.place_of(self, slot: Slot) -> Place {
  var place = Place { root: slot, depth: 0 }
  while @nodes[place.root].parent is some(parent) {
    place = Place { root: parent, depth: place.depth + 1 }
  }

  place
}

// Returns one link that has the effect of all those from `ancestor` down to `slot`.
fn link_from(nodes: [Node], ancestor: Slot, slot: Slot) -> Link {
  var at = slot, link = gaussian.identity
  while at != ancestor and nodes[at].parent is some(parent) {
    link = gaussian.combine(nodes[at].rule, link)
    at = parent
  }

  link
}
