// Saves a model as bytes, and restores it.

part of forget

// Returns the model as `collect` would leave it if just the named quantities were held. The order
// of the names doesn't matter.
pub fn Model.save(self, names: Map<Text, Quantity>) -> List<u8> fails Problem {
  // Nothing that a model has been told can stop it from being saved.
  claim if @has_all(names) { succeeds } else { fails :forgotten }
  claim if succeeds {
    any taken: Snapshot { is_save_of(result, taken) and @is_kept_in(taken, names) }
  }

  claim terminates

  if not names.all((_, quantity) => @has(quantity)) { fail :forgotten }

  var (kept, held) = @packed(names)
  kept.collect(held.values())

  // This closes the gaps that the collection left, so that each slot is a position in the save.
  (kept, held) = kept.packed(held)
  envelope.seal(snapshot.version, bytes.encode(kept.snapshot(held)))
}

// Returns a new model from what `save` returned, and the quantity for each name. The new model
// refuses every quantity of the one that was saved, from before the save or after it.
pub fn Model.restore(saved: [u8]) -> (Model, Map<Text, Quantity>) fails Problem {
  claim if envelope.open(saved) is some(intact) {
    (fails :unknown_version) == not (1 <= intact.version <= snapshot.version)
  } else {
    fails :damaged
  }

  claim succeeds or fails :damaged or fails :unknown_version
  claim if succeeds {
    result.0.has_all(result.1) and result.0.size() <= 2 * result.1.size
  }

  claim every taken: Snapshot {
    if succeeds and is_save_of(saved, taken) { result.0.is_made_from(taken, result.1) }
  }

  claim terminates

  found = open_save(saved)
  depths = found.depths() else fail :damaged
  var model = Model.rebuilt(found, depths)
  names = model.quantities_at(found.names)

  // A real save has been collected already, so this only forgets the junctions' serial numbers.
  model.collect(names.values())
  if model.size() != found.nodes.size { fail :damaged }
  (model, names)
}

// Returns what a save holds, if it's intact and its numbers are in range.
fn open_save(saved: [u8]) -> Snapshot fails Problem {
  contents = envelope.open(saved) else fail :damaged
  if not snapshot.is_known(contents.version) { fail :unknown_version }
  found = bytes.try_decode<Snapshot>(contents.body) else fail :damaged

  // Anyone can make a checksum match, so nothing that was read is taken on trust.
  if not found.is_in_range() { fail :damaged }
  found
}

// Returns a model of the next generation, with each saved node in the slot of its position. The
// nodes take the next serial numbers, as any new ones do.
fn Model.rebuilt(found: Snapshot, depths: [u32]) -> Model {
  proved require found.is_in_range(), found.is_ranked_by(depths)
  claim result.generation == found.generation + 1, result.nodes.size == found.nodes.size
  claim every node in result.nodes { node.serial > no_serial }
  claim every at, saved in found.nodes {
    identical(uncached_curve(result.nodes, Slot(at)).mean.head, saved.mean)
  }

  nodes = List.filled_by(
    found.nodes.size,
    at => Node.restored(found.nodes, at, found.last_serial + at + 1, depths[at]),
  )

  proof means_are_images(nodes)
  Model.of(nodes, found.last_serial + nodes.size, found.generation + 1)
}

// Its link joins its parent's saved mean to its own, as the collection before the save left it.
fn Node.restored(nodes: [SavedNode], at: Size, serial: Int, depth: Int) -> Node {
  proved require at < nodes.size, not nodes[at].noise_variance.is_negative()
  proved require if nodes[at].parent is some(parent) { parent < nodes.size }

  saved = nodes[at]
  anchor = if saved.parent is some(parent) { nodes[parent].mean } else { wide.zero }

  // Version 1 saved no offsets. The line through the two means has one, with just their precision.
  offset = saved.offset else saved.mean.minus(saved.slope.times(anchor))
  rule = WideRule(saved.slope, offset, saved.noise_variance)
  link = Link { rule, anchor: Fine.of(anchor), image: Fine.of(saved.mean) }
  Node {
    parent: saved.parent,
    link,
    serial,
    cached: link.own_part(),
    cached_epoch: no_epoch,
    rank: proof_only(Rank { value: depth }),
  }
}

// Returns the same names, for the quantities that are in those slots.
fn Model.quantities_at(self, slots: Map<Text, Slot>) -> Map<Text, Quantity> {
  proved require every _, slot in slots { slot < @nodes.size and @nodes[slot].serial > no_serial }
  claim @has_all(result), every name: Text { result.has(name) == slots.has(name) }
  claim every name, quantity in result { slots.get(name) == quantity.slot }

  var names = Map<Text, Quantity>()
  for name, slot in slots {
    names[name] = Quantity { slot, serial: @nodes[slot].serial, generation: @generation }
  }

  names
}

// Returns a copy that has no vacant slots, and the same names for its quantities. A plain copy
// would take time in proportion to the largest size that the model has ever had.
fn Model.packed(self, take names: Map<Text, Quantity>) -> (Model, Map<Text, Quantity>) {
  proved require @has_all(names)
  claim result.0.has_all(result.1), result.0.generation == @generation
  claim every node in result.0.nodes { node.is_used }
  claim every name: Text { result.1.has(name) == (old names).has(name) }
  claim every name, quantity in old names {
    result.1.get(name) is some(moved)
      and result.0.has(moved)
      and identical(result.0.belief(moved), @belief(quantity))
      and identical(result.0.nodes[moved.slot].link, @nodes[quantity.slot].link)
  }

  new_slots = @packed_slots()
  nodes = List.filled_by(@size(), at => {
    node = @nodes[@occupied[at]]
    Node { ..node, parent: node.parent.map(parent => new_slots[parent]), cached_epoch: no_epoch }
  })

  for _, edit quantity in names {
    invariant every name: Text { names.has(name) == (old names).has(name) }
    invariant every name, before in old names {
      names.get(name)
        == if _rest.has(name) {
          before
        } else {
          Quantity { ..before, slot: new_slots[before.slot] }
        }
    }

    quantity.slot = new_slots[quantity.slot]
  }

  prove every at in 0..nodes.size {
    identical(uncached_curve(nodes, Slot(at)), uncached_curve(@nodes, @occupied[at]))
  } by {
    moving_keeps_curve(nodes, @nodes, @occupied, Slot(at))
  }

  (Model.of(nodes, @last_serial, @generation), names)
}

// Returns each occupied slot's index in `occupied`.
fn Model.packed_slots(self) -> Map<Slot, Slot> {
  claim every slot in @occupied {
    result.get(slot) is some(at) and at < @occupied.size and @occupied[at] == slot
  }

  var new_slots = Map<Slot, Slot>()
  new_slots.reserve(@size())
  for at, slot in @occupied { new_slots[slot] = Slot(at) }
  new_slots
}

// Returns a model in which all of these nodes are occupied, in this order.
fn Model.of(take nodes: List<Node>, last_serial: Int, generation: Int) -> Model {
  proved require is_forest(nodes), nodes.size <= 1 << 32, last_serial >= no_serial
  proved require every node in nodes {
    node.is_used and node.cached_epoch == no_epoch and node.serial <= last_serial
  }

  claim identical(result.nodes, nodes), result.generation == generation

  occupied = List.filled_by(nodes.size, at => Slot(at))
  Model { nodes, occupied, last_serial, generation }
}

// Returns what a save holds, for a model that has just been collected and packed.
fn Model.snapshot(self, names: Map<Text, Quantity>) -> Snapshot {
  proved require @has_all(names), every node in @nodes { node.is_used }
  proved require every _, quantity in names {
    identical(@belief(quantity).mean, @nodes[quantity.slot].link.image)
  }

  claim @is_kept_in(result, names)

  nodes = @nodes.map(node => SavedNode {
    parent: node.parent,
    slope: node.link.rule.slope,
    offset: node.link.rule.offset,
    noise_variance: node.link.rule.noise_variance,
    mean: node.link.image.head,
  })

  in_order = names.keys().sorted()
  prove every name: Text { in_order.has(name) == names.has(name) }
  positions = Map.of(in_order, name => (name, names[name].slot))
  prove every name: Text { positions.has(name) == names.has(name) }
  prove every name, quantity in names { positions.get(name) == quantity.slot }
  Snapshot { nodes, names: positions, last_serial: @last_serial, generation: @generation }
}

// A restored model has just the names that were saved, each with exactly the mean that it had. It
// has forgotten every quantity that the original has ever made, or ever will, since a model keeps
// its generation.
pub proof fn restoring_undoes_saving(model: Model, names: Map<Text, Quantity>) {
  claim if model.save(names) returns saved {
    if Model.restore(saved) returns restored {
      (every name: Text { restored.1.has(name) == names.has(name) })
        and (every name, quantity in names {
          model.has(quantity)
            and restored.1.get(name) is some(back)
            and restored.0.has(back)
            and identical(restored.0.belief(back).mean.head, model.belief(quantity).mean.head)
        })
        and every other: Quantity {
          if other.generation <= model.generation { restored.0.has_forgotten(other) }
        }
    }
  }
}
