// What a save holds: the nodes of a model that has just been collected, and the names.
//
// Later versions have to restore what this one saves. saved/ records these types, so that a build
// which couldn't read them is refused.

import bytes { Bytes }
import ./wide { Wide }

// The version that's written. A save in an earlier one lacks the fields that have defaults.
pub const version: u32 = 2

pub fn is_known(found: u32) -> Bool { 1 <= found <= version }

// A real model would take years of nonstop calls to count this far. A forged one that began much
// further on could run out of serial numbers, or saturate a wide number's scale and give wrong
// answers.
const max_count = 100_000_000_000_000_000

// An index into `Snapshot.nodes`.
pub type Position = u32

// A collection anchors each link at the means, and leaves no caches, so this is all that there is
// to a node. Only a save in version 1 has no offset.
pub data SavedNode {
  parent: Position?,
  slope: Wide,
  offset: Wide? = none,
  noise_variance: Wide,
  mean: Wide,
}

pub data Snapshot {
  // These are in the order in which a collection visits them. That decides which rules it turns
  // around, and so affects the last digits of later answers.
  nodes: List<SavedNode>,
  names: Map<Text, Position>,
  // A restored model counts on from here, but the original may too, so no rule depends on this.
  last_serial: Int,
  // A restored model has the next generation, and so refuses every handle of the original.
  generation: Int = 0,
}

pub Snapshot is Bytes

// Whether each number is one that a model could have saved.
pub fn Snapshot.is_in_range(self) -> Bool {
  0 <= @last_serial <= max_count
    and 0 <= @generation <= max_count
    and @nodes.size <= 1 << 32
    and @nodes.all(node => node.is_in_range(@nodes.size))
    and @names.all((_, position) => position < @nodes.size)
    and has_room_to_combine(@nodes)
}

fn SavedNode.is_in_range(self, node_count: Size) -> Bool {
  scale_size(@mean) <= max_count
    and (if @offset is some(offset) { scale_size(offset) <= max_count } else { true })
    and not @noise_variance.is_negative()
    and if @parent is some(parent) { parent < node_count } else { @slope.is_zero() }
}

// Combining rules adds up their scales, so it's the total that has to be in range.
fn has_room_to_combine(nodes: [SavedNode]) -> Bool {
  var total: i128 = 0
  for node in nodes {
    total += scale_size(node.slope) + scale_size(node.noise_variance)
    if total > max_count { return false }
  }

  true
}

fn scale_size(number: Wide) -> i128 { i128(number.scale).abs() }

// Returns the number of links between each node and its root, or none if some links form a loop.
pub fn Snapshot.depths(self) -> List<u32>? {
  proved require @is_in_range()
  claim if result is some(depths) { @is_ranked_by(depths) }

  // A node with a parent has a depth of 0 until it has been worked out.
  var depths = List.filled(@nodes.size, u32(0)), path = List<Position>()
  for first in 0..@nodes.size {
    var at = Position(first)
    path.clear()
    while depths[at] == 0 and @nodes[at].parent is some(parent) {
      invariant at < @nodes.size, (path.first() else at) == first, path.size <= @nodes.size
      invariant every i, below in path {
        below < @nodes.size and @nodes[below].parent == (path.get(i + 1) else at)
      }

      decreases @nodes.size - path.size

      if path.size == @nodes.size { return none }
      path.push(at)
      at = parent
    }

    spec top = at
    for left, below in reverse path {
      invariant has_true_depths(@nodes, depths), at == (path.get(left) else top)
      invariant depths[at] > 0 or @nodes[at].parent is none
      invariant every done in 0..first { depths[done] > 0 or @nodes[done].parent is none }

      depths[below] = try depths[at].checked_add(1)
      at = below
    }
  }

  depths
}

// Each depth that has been worked out is one more than its parent's, which has been too.
spec fn has_true_depths(nodes: [SavedNode], depths: [u32]) -> Bool {
  depths.size == nodes.size and every at, depth in depths {
    depth == 0
      or (depth > 0
        and nodes[at].parent is some(parent)
        and parent < nodes.size
        and depth == depths[parent] + 1
        and (depths[parent] > 0 or nodes[parent].parent is none))
  }
}

// Each node's parent has a lower rank than it has.
pub spec fn Snapshot.is_ranked_by(self, ranks: [u32]) -> Bool {
  ranks.size == @nodes.size and every at, node in @nodes {
    if node.parent is some(parent) { parent < ranks.size and ranks[parent] < ranks[at] }
  }
}
