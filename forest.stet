// The nodes that a model keeps its quantities in.
//
// The nodes form a forest, with a tree for each series. A node's link says how it depends on its
// parent, given every observation so far, and a root's link has a slope of 0. So observing a root
// changes only its own link. To observe another node, we first turn links around to make it the
// root, which is why a node's parent may be younger than it is.

part of forget

// An index into `Model.nodes`.
type Slot = u32

// Serial numbers start at 1, and a model never gives one out twice, so an old Quantity can't find a
// new node in its slot. A restored model may repeat those that the original gave out after the
// save. It's the generation that keeps those two models' handles apart.
const no_serial = 0

// A model's epochs start at 0, so a cache from this one is never read.
const no_epoch = -1

type Node {
  parent: Slot?,
  link: Link,
  serial: Int,  // This is `no_serial` once the quantity has been forgotten.
  mark: Mark = :unreached,
  // Its estimate, which is up to date if `cached_epoch` is the model's epoch. During a collection,
  // it's kept past the end of its epoch, as a note of the mean that the node has to end up with.
  cached: Curve,
  cached_epoch: Int,
  // Only proofs use the rest.
  is_used: ProofOnly<Bool> = proof_only(true),
  rank: ProofOnly<Rank>,
  // The first two children through which a collection's tracing came to this node.
  first_branch: ProofOnly<Slot> = proof_only(0),
  second_branch: ProofOnly<Slot> = proof_only(0),
}

fn Node.attach(edit self, parent: Slot?, link: Link) {
  @parent = parent
  @link = link
}

fn Node.cache(edit self, curve: Curve, epoch: Int) {
  @cached = curve
  @cached_epoch = epoch
}

fn Node.as_root(self) -> Curve { @link.own_part() }

fn Model.slot_of(self, quantity: Quantity) -> Slot fails Problem {
  if not @has(quantity) { fail :forgotten }
  quantity.slot
}

fn Model.insert(edit self, parent: Slot?, link: Link, cached: Curve) -> Quantity {
  proved require if parent is some(above) {
    is_used(@nodes, above)
      and identical(cached, gaussian.follow_link(uncached_curve(@nodes, above), link))
  } else {
    identical(cached, link.own_part())
  }

  claim @has_one_more(old self, result), @keeps_beliefs(old self)
  claim identical(@belief(result), cached)
  claim @nodes.size == max(old @nodes.size, @size())

  @last_serial += 1
  rank: ProofOnly<Rank> =
    proof_only(Rank { value: if parent is some(above) { @nodes[above].rank.value + 1 } else { 0 } })
  node = Node { parent, link, serial: @last_serial, cached, cached_epoch: @epoch, rank }
  slot = if @vacant.pop() is some(reused) {
    @nodes[reused] = node
    reused
  } else {
    @nodes.push(node)
    Slot.of(@nodes.size - 1) else panic("a model can't keep more than 2^32 quantities")
  }

  @occupied.push(slot)
  proof curves_are_same(@nodes, old @nodes)
  Quantity { slot, serial: @last_serial, generation: @generation }
}

// Returns a node's estimate.
fn Model.curve_of(edit self, slot: Slot) -> Curve {
  proved require is_used(@nodes, slot)

  cache_curves(edit @nodes, slot, @epoch, edit @path)
}

// Works out a node's estimate and returns it, caching each one on the way. It works down from the
// nearest ancestor whose estimate is cached already, or else from the root.
fn cache_curves(edit nodes: [Node], slot: Slot, epoch: Int, edit path: List<Slot>) -> Curve {
  proved require is_forest(nodes), is_used(nodes, slot)
  proved require has_true_caches(nodes, epoch)
  claim identical(result, uncached_curve(old nodes, slot))
  claim same_but_caches(nodes, old nodes), has_true_caches(nodes, epoch)
  claim same_curves(nodes, old nodes), nodes[slot].cached_epoch == epoch
  claim every other, before in old nodes {
    if before.cached_epoch == epoch { nodes[other].cached_epoch == epoch }
  }

  var at = slot
  path.clear()
  while nodes[at].cached_epoch != epoch and nodes[at].parent is some(parent) {
    invariant is_path(nodes, slot, path, at)
    decreases depth_limit(nodes, at)

    // A history's months are often evenly spaced in memory.
    nodes.prefetch(Int(at) + 32 * (Int(parent) - Int(at)))
    path.push(at)
    at = parent
  }

  if nodes[at].parent is none { nodes[at].cache(nodes[at].as_root(), epoch) }
  var curve = nodes[at].cached
  for left, below in reverse path {
    invariant identical(curve, uncached_curve(old nodes, path.get(left) else at))
    invariant every other: Slot {
      if is_used(nodes, other) {
        identical(nodes[other], (old nodes)[other])
          or (nodes[other].cached_epoch == epoch
            and identical(nodes[other].cached, uncached_curve(old nodes, other)))
      }
    }

    curve = gaussian.follow_link(curve, nodes[below].link)
    nodes[below].cache(curve, epoch)
  }

  proof curves_are_same(nodes, old nodes)
  curve
}

// Turns around each rule between a node and its root, which doesn't change what the model believes.
fn make_root(edit nodes: [Node], slot: Slot, edit path: List<Slot>) {
  proved require is_forest(nodes), is_used(nodes, slot)
  claim is_forest(nodes), same_but_links(nodes, old nodes), keeps_neighbors(nodes, old nodes)
  claim every at in 0..nodes.size {
    identical(nodes[at], (old nodes)[at]) or leads_to(old nodes, slot, at)
  }

  claim nodes[slot].parent is none
  claim identical(uncached_curve(nodes, slot), uncached_curve(old nodes, slot))

  // Steep slopes would multiply even the smallest change in a mean.
  claim same_means(nodes, old nodes)

  var root = slot
  path.clear()
  while nodes[root].parent is some(parent) {
    invariant every at in 0..nodes.size {
      if leads_to(nodes, root, at) { leads_to(nodes, slot, at) }
    }

    decreases depth_limit(nodes, root)

    path.push(root)
    root = parent
  }

  for left, child in reverse path {
    // The rest of the path still leads up to the current root.
    invariant is_path(nodes, slot, path[..left], root), nodes[root].parent is none
    invariant leads_to(old nodes, slot, root), same_means(nodes, old nodes)
    invariant identical(nodes[root].as_root(), uncached_curve(old nodes, root))

    proof path_keeps_curve(nodes, old nodes, slot, path[..left + 1], root)
    turn_link(edit nodes, root, child)
    root = child
  }
}

// Makes a root's child the root.
inline fn turn_link(edit nodes: [Node], root: Slot, child: Slot) {
  proved require is_forest(nodes), is_used(nodes, root), is_used(nodes, child)
  proved require nodes[root].parent is none, nodes[child].parent == root
  claim is_forest(nodes), same_but_links(nodes, old nodes), keeps_neighbors(nodes, old nodes)
  claim every at in 0..nodes.size {
    at == root or at == child or identical(nodes[at], (old nodes)[at])
  }

  claim nodes[child].parent is none, same_means(nodes, old nodes)
  claim identical(nodes[child].as_root(), uncached_curve(old nodes, child))

  from = nodes[root].as_root()
  forward = gaussian.follow_link(from, nodes[child].link)
  backward = gaussian.invert(from, nodes[child].link)
  nodes[root].attach(child, backward)
  nodes[child].attach(none, gaussian.standalone(forward))
  nodes[child].rank = proof_only(Rank { value: nodes[root].rank.value - 1 })
  proof turning_keeps_means(nodes, old nodes, root, child)
}
