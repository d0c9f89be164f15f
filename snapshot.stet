// What a save holds: the nodes of a model that has just been collected, and the names.
//
// Later versions have to restore what this one saves. saved/ records these types, so that a build
// which couldn't read them is refused.

import bytes { Bytes }
import ./wide { Wide }

pub const version: u32 = 1

// A node's place in `Snapshot.nodes`.
pub type Position = u32

// A collection leaves no offsets, anchors or caches, so this is all that there is to a node.
pub data SavedNode { parent: Position?, slope: Wide, noise_variance: Wide, mean: Wide }

pub data Snapshot {
  // These are in the order in which a collection visits them. That decides which rules it turns
  // around, and so affects the last digits of later answers.
  nodes: List<SavedNode>,
  names: Map<Text, Position>,
  last_serial: Int,
}

pub Snapshot is Bytes
