// The collector. It marks the nodes that are needed, routes their rules around the others, and then
// sweeps those away.
//
// Every rule already reflects all the observations, so a branch that leads to no held quantity has
// nothing left to tell the others, and can simply be dropped.

part of forget

// What a collection has found out about a node. One that isn't held is `on_chain` if just one of
// its children leads to a held node, and a `junction` if several do. Each root is made a held node,
// so a junction's parent is its third branch.
type Mark = unreached | on_chain | junction | held

// Forgets every quantity that isn't in `held`, and keeps the estimates of those that are. The order
// doesn't matter, and nor do repeats.
pub fn Model.collect(edit self, held: [Quantity]) fails Problem {
  claim if succeeds {
    every quantity in held { (old self).has(quantity) }
  }

  claim if fails { @size() == (old self).size() }

  if not held.all(quantity => @has(quantity)) { fail :forgotten }
  @recenter()
  for slot in @occupied { @nodes[slot].mark = :unreached }
  for quantity in held { @nodes[quantity.slot].mark = :held }

  // These two passes don't change what the model believes, so it's safe for them to fail partway.
  for slot in @occupied {
    if @nodes[slot].mark == :held { trace_from(edit @nodes, slot, edit @path) }
  }

  for slot in @occupied {
    if @nodes[slot].mark.survives() { shorten_chain(edit @nodes, slot) }
  }

  @sweep()
}

// Moves each node's center to its mean. Every offset is then 0, and stays 0 when rules are combined
// or turned around, so the rest of the collection can't change a mean by even its last digit.
fn Model.recenter(edit self) {
  for slot in @occupied {
    deviation = deviation_of(edit @nodes, slot, @epoch, edit @path)
    @nodes[slot].center += deviation.mean
  }

  // This has to wait until all the deviations are known, since they're worked out from the offsets.
  for slot in @occupied { @nodes[slot].rule.offset = 0.0 }
  @epoch += 1
}

fn Mark.survives(self) -> Bool { self is :junction | :held }

// Marks the nodes above a held one, as far as the first that's already marked. If none of them is,
// the held node becomes the root.
fn trace_from(edit nodes: [Node], slot: Slot, edit path: List<Slot>) fails Problem {
  path.clear()
  var at = nodes[slot].parent else return
  while nodes[at].mark == :unreached {
    path.push(at)
    at = nodes[at].parent else return make_root(edit nodes, slot, edit path)
  }

  for passed in path { nodes[passed].mark = :on_chain }
  if nodes[at].mark == :on_chain { nodes[at].mark = :junction }
}

// Links a node straight to its nearest surviving ancestor, by combining the rules between them.
fn shorten_chain(edit nodes: [Node], slot: Slot) fails Problem {
  while nodes[slot].parent is some(parent) and nodes[parent].mark == :on_chain {
    rule = gaussian.combine(nodes[parent].rule, nodes[slot].rule)
    if not rule.is_finite() { fail :overflow }
    grandparent = nodes[parent].parent
    nodes[slot].link(grandparent, rule)
  }
}

fn Model.sweep(edit self) {
  @occupied.retain(slot => {
    edit node = @nodes[slot]
    if node.mark != :held { node.serial = no_serial }
    if not node.mark.survives() { @vacant.push(slot) }
    node.mark.survives()
  })
}
