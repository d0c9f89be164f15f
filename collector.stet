// The collector. It marks the nodes that are needed, routes their rules around the others, and then
// sweeps those away.
//
// Every rule already reflects all the observations, so a branch that leads to no held quantity has
// nothing left to tell the others, and can simply be dropped.

part of forget

// What a collection has found out about a node. One that isn't held is `on_chain` if just one of
// its children leads to a held node, and a `junction` if several do. Each root is made a held node,
// so a junction's parent is its third branch. A held node is `untraced` until its turn comes.
type Mark = unreached | on_chain | junction | untraced | held

// Forgets every quantity that isn't in `held`, and keeps the estimates of those that are. The order
// doesn't matter, and nor do repeats.
pub fn Model.collect(edit self, held: [Quantity]) fails Problem {
  spec is_valid = every quantity in held { (old self).has(quantity) }

  // Nothing that a model has been told can stop it from being collected.
  claim if is_valid { succeeds } else { fails :forgotten and identical(self, old self) }

  // It keeps every quantity that's held, and forgets all the others.
  claim if succeeds {
    every quantity: Quantity { @has(quantity) == held.has(quantity) }
  }

  // Any other that's still in memory joins three branches that lead to held ones.
  claim if succeeds {
    every slot in @occupied { is_held(held, slot) or is_junction(@nodes, held, slot) }
  }

  claim if succeeds { @size() <= 2 * held.size }

  // No mean changes, even in its last digit.
  claim every quantity: Quantity {
    if @has(quantity) and (old self).has(quantity) {
      identical(@belief(quantity).mean.head, (old self).belief(quantity).mean.head)
    }
  }

  claim if succeeds { has_means_at_images(@nodes) }
  claim terminates

  if not held.all(quantity => @has(quantity)) { fail :forgotten }
  @note_means()
  mark_held(edit @nodes, @occupied, held)
  trace_held(edit @nodes, @occupied, edit @path)
  shorten_chains(edit @nodes, @occupied)
  @sweep()
  proof means_are_images(@nodes)
  proof only_junctions_remain(@nodes, @occupied, held)
}

// Leaves each node's estimate in `cached`, and ends the epoch. Nothing else writes there during a
// collection, so `noted_mean` gives the mean from before it, whatever has happened to the links.
fn Model.note_means(edit self) {
  claim same_but_caches(@nodes, old @nodes), @occupied == old @occupied
  claim has_no_caches(@nodes, @epoch), has_no_leaps(@leaps, @epoch)
  claim every slot: Slot {
    if is_used(@nodes, slot) {
      identical(@nodes[slot].cached, uncached_curve(old @nodes, slot))
    }
  }

  for done in 0..@occupied.size {
    invariant same_but_caches(@nodes, old @nodes), same_curves(@nodes, old @nodes)
    invariant every i in 0..done { @nodes[@occupied[i]].cached_epoch == @epoch }

    _ = @curve_of(@occupied[done])
  }

  @epoch += 1
}

// A save has no room for a mean's tail, so a collection drops it too.
fn Node.noted_mean(self) -> Fine { Fine.of(@cached.mean.head) }

fn Mark.survives(self) -> Bool { self is :junction | :held }

// Marks the held nodes as untraced, and the others as unreached.
fn mark_held(edit nodes: [Node], occupied: [Slot], held: [Quantity]) {
  proved require lists_used(occupied, nodes)
  proved require every quantity in held { is_used(nodes, quantity.slot) }
  claim same_but_marks(nodes, old nodes)
  claim marks_just(nodes, held)

  for slot in occupied { nodes[slot].mark = :unreached }
  for quantity in held { nodes[quantity.slot].mark = :untraced }
}

fn trace_held(edit nodes: [Node], occupied: [Slot], edit path: List<Slot>) {
  proved require is_forest(nodes), lists_used(occupied, nodes), is_traced_upward(nodes)
  proved require has_branches(nodes)
  claim is_forest(nodes), same_but_links_and_marks(nodes, old nodes), same_held(nodes, old nodes)
  claim is_traced(nodes), has_branches(nodes)

  for slot in occupied {
    if nodes[slot].mark == :untraced { trace_from(edit nodes, slot, edit path) }
  }
}

// Marks the nodes above a held one, as far as the first that's already marked. If none of them is,
// the held node becomes the root.
fn trace_from(edit nodes: [Node], slot: Slot, edit path: List<Slot>) {
  proved require is_forest(nodes), is_traced_upward(nodes), has_branches(nodes)
  proved require is_used(nodes, slot), nodes[slot].mark == :untraced
  claim is_forest(nodes), same_but_links_and_marks(nodes, old nodes), same_held(nodes, old nodes)
  claim every at, node in nodes {
    (node.mark == :untraced) == (at != slot and (old nodes)[at].mark == :untraced)
  }

  claim is_traced_upward(nodes), has_branches(nodes)

  nodes[slot].mark = :held
  var at = nodes[slot].parent else return
  spec first = at
  path.clear()
  while nodes[at].mark == :unreached {
    invariant is_path(nodes, first, path, at)
    invariant every passed in path { nodes[passed].mark == :unreached }
    invariant every j in 0..path.size {
      nodes[at].rank.value < nodes[path[j]].rank.value and every i in 0..j { path[i] != path[j] }
    }

    invariant every other, node in nodes {
      if leads_to(nodes, slot, other) {
        other == slot or node.mark == :unreached or leads_to(nodes, at, other)
      }
    }

    decreases depth_limit(nodes, at)

    path.push(at)
    at = nodes[at].parent else return make_root(edit nodes, slot, edit path)
  }

  spec climbed = nodes
  spec line = [slot] + path
  for done, passed in path {
    invariant same_but_marks(nodes, climbed)
    invariant every i in 0..done {
      nodes[path[i]].mark == :on_chain and nodes[path[i]].first_branch == line[i]
    }

    invariant every other in 0..nodes.size {
      identical(nodes[other], climbed[other]) or any i in 0..done { path[i] == other }
    }

    nodes[passed].mark = :on_chain
    nodes[passed].first_branch = proof_only(line[done])
  }

  if nodes[at].mark == :on_chain {
    nodes[at].mark = :junction
    nodes[at].second_branch = proof_only(line[path.size])
  }
}

fn shorten_chains(edit nodes: [Node], occupied: [Slot]) {
  proved require is_forest(nodes), lists_used(occupied, nodes), is_traced(nodes)
  proved require has_branches(nodes)
  claim is_forest(nodes), is_traced(nodes), same_but_links(nodes, old nodes)
  claim is_shortened(nodes), junctions_fork(nodes)
  claim every node in nodes {
    if node.is_used and node.mark.survives() { is_anchored_at_notes(nodes, node) }
  }

  for done, slot in occupied {
    invariant every i in 0..done {
      if nodes[occupied[i]].mark.survives() {
        has_surviving_parent(nodes, occupied[i])
          and skips_chain(nodes, old nodes, occupied[i])
          and is_anchored_at_notes(nodes, nodes[occupied[i]])
      }
    }

    invariant every i in done..occupied.size {
      nodes[occupied[i]].parent == (old nodes)[occupied[i]].parent
    }

    proof chain_top_is_same(nodes, old nodes, slot)
    if nodes[slot].mark.survives() { shorten_chain(edit nodes, slot) }
  }

  prove every slot: Slot {
    if is_used(nodes, slot) and nodes[slot].mark == :junction { forks(nodes, slot) }
  } by {
    junction_keeps_branches(nodes, old nodes, slot)
  }
}

// Links a node straight to its nearest surviving ancestor, by combining the rules between them.
// The new link joins the two noted means. So however the rules have been combined or turned around,
// no mean changes by even its last digit.
fn shorten_chain(edit nodes: [Node], slot: Slot) {
  proved require is_forest(nodes), is_traced(nodes)
  proved require is_used(nodes, slot), nodes[slot].mark.survives()
  claim is_forest(nodes), is_traced(nodes), same_but_links(nodes, old nodes)
  claim every at in 0..nodes.size { at == slot or identical(nodes[at], (old nodes)[at]) }
  claim has_surviving_parent(nodes, slot), skips_chain(nodes, old nodes, slot)
  claim is_anchored_at_notes(nodes, nodes[slot])

  var top = slot, rule = nodes[slot].link.rule
  while nodes[top].parent is some(parent) and nodes[parent].mark == :on_chain {
    invariant is_used(nodes, top),
      nodes[top].mark.is_traced(),
      nodes[top].rank.value <= nodes[slot].rank.value
    invariant chain_top(nodes, top) == chain_top(nodes, slot)
    decreases depth_limit(nodes, top)

    rule = gaussian.combine(nodes[parent].link.rule, rule)
    top = parent
  }

  above = nodes[top].parent
  anchor = nodes[above else slot].noted_mean()  // A root's anchor is never used.
  nodes[slot].attach(above, Link { rule, anchor, image: nodes[slot].noted_mean() })
}

fn Model.sweep(edit self) {
  proved require is_shortened(@nodes), junctions_fork(@nodes), is_traced(@nodes)
  proved require has_no_caches(@nodes, @epoch), has_no_leaps(@leaps, @epoch)
  claim @nodes.size == old @nodes.size
  claim is_swept(@nodes)
  claim every at, node in @nodes {
    identical(node, Node { ..(old @nodes)[at], serial: node.serial, is_used: node.is_used })
  }

  claim every at, before in old @nodes {
    @nodes[at].is_used == (before.is_used and before.mark.survives())
      and @nodes[at].serial == if before.mark == :held { before.serial } else { no_serial }
  }

  spec listed = @occupied
  var kept: Size = 0
  for done in 0..@occupied.size {
    invariant @occupied[..kept] == listed[..done].filter(slot => (old @nodes)[slot].mark.survives())
    invariant every i in done..listed.size { @occupied[i] == listed[i] }
    invariant every at, node in @nodes {
      identical(node, Node { ..(old @nodes)[at], serial: node.serial, is_used: node.is_used })
    }

    invariant every i in done..listed.size { @nodes[listed[i]].is_used }
    invariant every i in 0..done {
      @nodes[listed[i]].is_used == @nodes[listed[i]].mark.survives()
    }

    invariant every at, node in @nodes {
      if node.is_used { (old @nodes)[at].is_used } else { node.serial == no_serial }
    }

    invariant every i, slot in listed {
      @nodes[slot].serial
        == if i < done and @nodes[slot].mark != :held {
          no_serial
        } else {
          (old @nodes)[slot].serial
        }
    }

    invariant has_no_repeats(@vacant), @vacant.size + kept == old @vacant.size + done

    slot = @occupied[done]
    edit node = @nodes[slot]
    if node.mark != :held { node.serial = no_serial }
    if node.mark.survives() {
      @occupied[kept] = slot
      kept += 1
    } else {
      node.is_used = proof_only(false)
      @vacant.push(slot)
    }
  }

  @occupied.truncate(kept)
}
