// Saves a model as bytes, and restores it.

part of forget

// Returns the model as `collect` would leave it if just the named quantities were held. The order
// of the names doesn't matter.
pub fn Model.save(self, names: Map<Text, Quantity>) -> List<u8> fails Problem {
  if not names.all((_, quantity) => @has(quantity)) { fail :forgotten }

  var (kept, held) = @packed(names)
  kept.collect(held.values())
  envelope.seal(snapshot.version, bytes.encode(kept.snapshot(held)))
}

// Returns a copy that has no vacant slots, and the same names for its quantities. A plain copy
// would take time in proportion to the largest size that the model has ever had.
fn Model.packed(self, names: Map<Text, Quantity>) -> (Model, Map<Text, Quantity>) {
  positions = @positions()
  nodes = @occupied.map(slot => {
    node = @nodes[slot]
    Node { ..node, parent: node.parent.map(parent => positions[parent]), cached_epoch: 0 }
  })

  var moved = copy names
  for _, edit quantity in moved { quantity.slot = positions[quantity.slot] }
  (Model.of(nodes, @last_serial), moved)
}

// Returns each occupied slot's place in `occupied`.
fn Model.positions(self) -> Map<Slot, Slot> {
  var positions = Map<Slot, Slot>()
  positions.reserve(@size())
  for at, slot in @occupied { positions[slot] = Slot(at) }
  positions
}

// Returns a model in which all of these nodes are occupied, in this order.
fn Model.of(take nodes: List<Node>, last_serial: Int) -> Model {
  occupied = List.filled_by(nodes.size, at => Slot(at))
  Model { nodes, occupied, last_serial, epoch: 1 }
}

fn Model.snapshot(self, names: Map<Text, Quantity>) -> Snapshot {
  positions = @positions()
  nodes = @occupied.map(slot => {
    node = @nodes[slot]
    SavedNode {
      parent: node.parent.map(parent => positions[parent]),
      slope: node.rule.slope,
      noise_variance: node.rule.noise_variance,
      mean: node.center,
    }
  })

  Snapshot {
    nodes,
    names: Map.of(names.keys().sorted(), name => (name, positions[names[name].slot])),
    last_serial: @last_serial,
  }
}
