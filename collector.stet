// The collector. It marks the nodes that are needed, and then sweeps the rest away.
//
// Every rule already reflects all the observations, so a branch that leads to no held quantity has
// nothing left to tell the others, and can simply be dropped.

part of forget

// What a collection has found out about a node.
type Mark = unreached | reached | held

// Forgets every quantity that isn't in `held`, and keeps the estimates of those that are. The order
// doesn't matter, and nor do repeats.
pub fn Model.collect(edit self, held: [Quantity]) fails Problem {
  if not held.all(quantity => @has(quantity)) { fail :forgotten }
  for slot in @occupied { @nodes[slot].mark = :unreached }
  for quantity in held { @nodes[quantity.slot].mark = :held }
  for slot in @occupied {
    if @nodes[slot].mark == :held { trace_from(edit @nodes, slot) }
  }

  @sweep()
}

// Marks the nodes above a held one, as far as the first that's already marked.
fn trace_from(edit nodes: [Node], slot: Slot) {
  var at = slot
  while nodes[at].parent is some(parent) and nodes[parent].mark == :unreached {
    nodes[parent].mark = :reached
    at = parent
  }
}

fn Model.sweep(edit self) {
  @occupied.retain(slot => {
    edit node = @nodes[slot]
    if node.mark != :held { node.serial = no_serial }
    is_needed = node.mark != :unreached
    if not is_needed { @vacant.push(slot) }
    is_needed
  })
}
