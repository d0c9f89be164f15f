// A streaming statistical model that forgets the quantities that are no longer held, without
// changing the estimates of those that are.
//
// Each quantity depends on one earlier quantity by a straight-line rule plus bell-curve noise.

pub module

must only panic explicitly

part changes
part collector
part saving
part invariants
part proofs/ancestors
part proofs/estimates
part proofs/junctions
part proofs/marks

import bytes
import ./envelope
import ./fine { Fine }
import ./gaussian { Curve, Link, WideRule }
import ./snapshot { SavedNode, Snapshot }
import ./wide { Wide }

// The mean and the variance of a quantity or a change, given all the observations so far.
pub type Estimate = gaussian.Estimate

// Says that a quantity or a reading is `slope * parent + offset`, plus independent noise whose mean
// is 0 and whose variance is `noise_variance`. The slope is 1 and the offset 0 if they're left out.
pub type Rule = gaussian.Rule

// Why a call was refused.
pub type Problem =
  | not_finite
  | negative_variance
  | forgotten
  | already_known
  | overflow
  | damaged
  | unknown_version

Problem is Shown {
  fn text(self) -> Text {
    match self {
      :not_finite => "a number is infinite or NaN"
      :negative_variance => "a variance is negative"
      :forgotten => "the model doesn't hold that quantity"
      :already_known => "the model already knows exactly what that reading must be"
      :overflow => "a result is too large for a 64-bit float"
      :damaged => "the bytes aren't an intact save of a model"
      :unknown_version => "the save is in a format version that this package doesn't know"
    }
  }
}

// Refers to an uncertain quantity. An unrelated model may take it for one of its own, so use it
// only with the model that it came from, or with a later copy of that model.
pub type Quantity { slot: Slot, serial: Int, generation: Int }
  claim @serial > no_serial

Quantity is Equal

// A position in `Model.nodes`.
type Slot = u32

// Serial numbers start at 1, and a model never gives one out twice, so an old Quantity can't find a
// new node in its slot. A restored model may repeat those that the original gave out after the
// save. It's the generation that keeps those two models' handles apart.
const no_serial = 0

// A model's epochs start at 0, so a cache from this one is never read.
const no_epoch = -1

// The nodes form a forest, with a tree for each series. A node's link says how it depends on its
// parent, given every observation so far, and a root's link has a slope of 0. So observing a root
// changes only its own link. To observe another node, we first turn links around to make it the
// root, which is why a node's parent may be younger than it is.
type Node {
  parent: Slot?,
  link: Link,
  serial: Int,  // This is `no_serial` once the quantity has been forgotten.
  mark: Mark = :unreached,
  // Its estimate, which is up to date if `cached_epoch` is the model's epoch. During a collection,
  // it's kept past the end of its epoch, as a note of the mean that the node has to end up with.
  cached: Curve,
  cached_epoch: Int,
  // Only proofs use the rest.
  is_used: ProofOnly<Bool> = proof_only(true),
  rank: ProofOnly<Rank>,
  // The first two children through which a collection's tracing came to this node.
  first_branch: ProofOnly<Slot> = proof_only(0),
  second_branch: ProofOnly<Slot> = proof_only(0),
}

pub type Model {
  nodes: List<Node> = [],
  occupied: List<Slot> = [],
  vacant: List<Slot> = [],
  last_serial: Int = 0,
  // The number of restores that led to this model. It refuses the handles of any other generation.
  generation: Int = 0,
  epoch: Int = 0,         // What's cached is only good in the epoch in which it was made.
  path: List<Slot> = [],  // This is scratch space, which is kept to save allocating it.
  // Each slot's cached place. It's kept out of the nodes, since only `change` uses it.
  places: List<Place> = [],
}
  claim is_forest(@nodes)
  claim has_true_caches(@nodes, @epoch), has_true_places(@nodes, @places, @epoch)
  // Every slot is either occupied or vacant, so none is lost or handed out twice.
  claim lists_used(@occupied, @nodes)
  claim has_no_repeats(@vacant)
  claim every slot in @vacant { slot < @nodes.size and not @nodes[slot].is_used }
  claim @occupied.size + @vacant.size == @nodes.size, @nodes.size <= 1 << 32
  claim @last_serial >= no_serial
  claim every node in @nodes { node.is_used or node.serial == no_serial }
  claim every node in @nodes { node.serial <= @last_serial }
  // A quantity that has been forgotten stays that way, whatever takes its memory.
  claim every pub method {
    every quantity: Quantity {
      if (old self).has_forgotten(quantity) { @has_forgotten(quantity) }
    }
  }
  claim every pub method { @generation == old @generation }
  // The list of nodes only grows when all of it is in use.
  claim every pub method { @nodes.size == max(old @nodes.size, @size()) }

pub fn Model.new() -> Model {
  claim result.size() == 0, every quantity: Quantity { not result.has(quantity) }

  Model {}
}

// Returns the number of quantities in memory.
pub fn Model.size(self) -> Size { @occupied.size }

// Starts a series with a quantity that depends on no other.
pub fn Model.start(edit self, mean: F64, variance: F64) -> Quantity fails Problem {
  claim succeeds == (mean.is_finite() and variance.is_finite() and variance >= 0.0)
  claim if succeeds { @has_one_more(old self, result) } else { @has_same(old self) }
  claim if succeeds {
    identical(@belief(result), Curve.of(Estimate { mean, variance }))
  }

  // They come back exactly as they were given.
  claim if succeeds and wide.has_all_digits(mean) { @belief(result).rounded().mean == mean }
  claim if succeeds and wide.has_all_digits(variance) {
    @belief(result).rounded().variance == variance
  }

  claim @keeps_beliefs(old self)
  claim terminates

  check_rule(Rule { offset: mean, noise_variance: variance })
  prior = Curve.of(Estimate { mean, variance })
  @insert(none, gaussian.standalone(prior), prior)
}

// Adds a quantity that follows from `parent` by `rule`.
pub fn Model.add(edit self, parent: Quantity, rule: Rule) -> Quantity fails Problem {
  claim succeeds
    == ((old self).has(parent)
      and is_usable(rule)
      and (old self).forecast(parent, rule).fits_floats())
  claim if succeeds {
    identical(@belief(result), (old self).forecast(parent, rule))
  }

  claim if succeeds and wide.has_all_digits(rule.noise_variance) {
    @belief(result).rounded().variance >= rule.noise_variance
  }

  claim if (old self).are_ordinary(parent, rule) { succeeds }
  claim @keeps_beliefs(old self)
  claim if succeeds { @has_one_more(old self, result) } else { @has_same(old self) }
  claim terminates

  check_rule(rule)
  slot = @slot_of(parent)
  from = curve_of(edit @nodes, slot, @epoch, edit @path)
  wide_rule = WideRule.of(rule)
  prior = gaussian.apply_rule(from, wide_rule)
  proof if wide.has_all_digits(rule.noise_variance) { gaussian.noise_is_a_floor(from, rule) }

  proof if (old self).are_ordinary(parent, rule) { gaussian.ordinary_numbers_fit(from, rule) }

  if not prior.fits_floats() { fail :overflow }
  @insert(slot, Link { rule: wide_rule, anchor: from.mean, image: prior.mean }, prior)
}

// Absorbs a reading that follows from `quantity` by `rule`, and turned out to be `value`. To
// observe the quantity itself, pass a rule with no noise.
pub fn Model.observe(edit self, quantity: Quantity, rule: Rule, value: F64) fails Problem {
  spec is_valid = (old self).has(quantity) and is_usable(rule) and value.is_finite()

  claim succeeds == (is_valid and (old self).can_observe(quantity, rule, value))

  // The reading counts once toward this quantity's estimate, or not at all if it's refused.
  claim if succeeds {
    identical(@belief(quantity), (old self).belief_given(quantity, rule, value))
  }

  claim if fails { @keeps_beliefs(old self) }
  claim if not is_valid { identical(self, old self) }
  claim keeps_neighbors(@nodes, old @nodes)
  claim @has_same(old self)
  claim terminates

  check_rule(rule)
  if not value.is_finite() { fail :not_finite }
  slot = @slot_of(quantity)
  prior = curve_of(edit @nodes, slot, @epoch, edit @path)
  wide_rule = WideRule.of(rule)
  expected = gaussian.apply_rule(prior, wide_rule)
  if not expected.fits_floats() { fail :overflow }

  // Such a reading either says nothing or is impossible, and rounding can hide which.
  if expected.is_certain() { fail :already_known }

  updated = gaussian.condition(prior, wide_rule, Wide.of(value))
  if not updated.fits_floats() { fail :overflow }

  @epoch += 1
  make_root(edit @nodes, slot, edit @path)
  @nodes[slot].link = gaussian.standalone(updated)
}

// Returns a quantity's mean and variance. It edits the model only to cache its work, which never
// affects an answer.
pub fn Model.estimate(edit self, quantity: Quantity) -> Estimate fails Problem {
  claim succeeds == ((old self).has(quantity) and (old self).belief(quantity).fits_floats())
  claim if succeeds { identical(result, (old self).belief(quantity).rounded()) }
  claim if succeeds { result.mean.is_finite() and result.variance.is_finite() }
  claim if succeeds { result.variance >= 0.0 }
  claim @has_same(old self), @keeps_beliefs(old self), same_but_caches(@nodes, old @nodes)
  claim terminates

  slot = @slot_of(quantity)
  estimate = curve_of(edit @nodes, slot, @epoch, edit @path).rounded()
  if not estimate.is_finite() { fail :overflow }
  estimate
}

// A quantity's estimate, worked out from the rules alone, with no cache.
spec fn Model.belief(self, quantity: Quantity) -> Curve {
  require @has(quantity)

  uncached_curve(@nodes, quantity.slot)
}

// Each quantity that it had is still there, with the same estimate to the last digit.
spec fn Model.keeps_beliefs(self, before: Model) -> Bool {
  every quantity: Quantity {
    if before.has(quantity) {
      @has(quantity) and identical(@belief(quantity), before.belief(quantity))
    }
  }
}

// The estimate of a new child or a reading.
spec fn Model.forecast(self, parent: Quantity, rule: Rule) -> Curve {
  require @has(parent), is_usable(rule)

  gaussian.apply_rule(@belief(parent), WideRule.of(rule))
}

// Whether the model has the quantity, and its estimate and the rule have only ordinary numbers.
spec fn Model.are_ordinary(self, quantity: Quantity, rule: Rule) -> Bool {
  @has(quantity) and @belief(quantity).rounded().is_ordinary() and rule.is_ordinary()
}

// Whether the model has handed out this serial number, or the quantity is of an earlier generation.
spec fn Model.has_made(self, quantity: Quantity) -> Bool {
  quantity.generation < @generation
    or (quantity.generation == @generation and quantity.serial <= @last_serial)
}

spec fn Model.has_forgotten(self, quantity: Quantity) -> Bool {
  @has_made(quantity) and not @has(quantity)
}

spec fn Model.has_same(self, before: Model) -> Bool {
  @size() == before.size() and every quantity: Quantity { @has(quantity) == before.has(quantity) }
}

// It has what it had before, and also `added`, which is unlike any quantity that it had ever made.
spec fn Model.has_one_more(self, before: Model, added: Quantity) -> Bool {
  @size() == before.size() + 1
    and @has_made(added)
    and not before.has_made(added)
    and every quantity: Quantity {
      @has(quantity) == (before.has(quantity) or quantity == added)
    }
}

// A quantity's estimate once a reading has been absorbed.
spec fn Model.belief_given(self, quantity: Quantity, rule: Rule, value: F64) -> Curve {
  require @has(quantity), is_usable(rule), value.is_finite()

  gaussian.condition(@belief(quantity), WideRule.of(rule), Wide.of(value))
}

// Whether a reading is uncertain, and floats can hold its forecast and the estimate that it leads
// to.
spec fn Model.can_observe(self, quantity: Quantity, rule: Rule, value: F64) -> Bool {
  require @has(quantity), is_usable(rule), value.is_finite()

  @forecast(quantity, rule).fits_floats()
    and not @forecast(quantity, rule).is_certain()
    and @belief_given(quantity, rule, value).fits_floats()
}

spec fn is_usable(rule: Rule) -> Bool {
  rule.slope.is_finite()
    and rule.offset.is_finite()
    and rule.noise_variance.is_finite()
    and rule.noise_variance >= 0.0
}

fn check_rule(rule: Rule) fails Problem {
  if not rule.is_finite() { fail :not_finite }
  if rule.noise_variance < 0.0 { fail :negative_variance }
}

// Whether the quantity can be used, which it can until a collection that doesn't hold it.
pub fn Model.has(self, quantity: Quantity) -> Bool {
  quantity.generation == @generation
    and @nodes.get(quantity.slot) is some(node)
    and node.serial == quantity.serial
}

fn Model.slot_of(self, quantity: Quantity) -> Slot fails Problem {
  if not @has(quantity) { fail :forgotten }
  quantity.slot
}

fn Model.insert(edit self, parent: Slot?, link: Link, cached: Curve) -> Quantity {
  proved require if parent is some(above) {
    is_used(@nodes, above)
      and identical(cached, gaussian.follow_link(uncached_curve(@nodes, above), link))
  } else {
    identical(cached, link.own_part())
  }

  claim @has_one_more(old self, result), @keeps_beliefs(old self)
  claim identical(@belief(result), cached)
  claim @nodes.size == max(old @nodes.size, @size())

  @last_serial += 1
  rank: ProofOnly<Rank> =
    proof_only(Rank { value: if parent is some(above) { @nodes[above].rank.value + 1 } else { 0 } })
  node = Node { parent, link, serial: @last_serial, cached, cached_epoch: @epoch, rank }
  slot = if @vacant.pop() is some(reused) {
    @nodes[reused] = node
    reused
  } else {
    @nodes.push(node)
    Slot.of(@nodes.size - 1) else panic("a model can't keep more than 2^32 quantities")
  }

  @occupied.push(slot)
  proof curves_are_same(@nodes, old @nodes)
  Quantity { slot, serial: @last_serial, generation: @generation }
}

// Returns a node's estimate. It works down from the nearest ancestor whose estimate is cached, or
// else from the root.
fn curve_of(edit nodes: [Node], slot: Slot, epoch: Int, edit path: List<Slot>) -> Curve {
  proved require is_forest(nodes), is_used(nodes, slot)
  proved require has_true_caches(nodes, epoch)
  claim identical(result, uncached_curve(old nodes, slot))
  claim same_but_caches(nodes, old nodes), has_true_caches(nodes, epoch)
  claim same_curves(nodes, old nodes), nodes[slot].cached_epoch == epoch
  claim every other, before in old nodes {
    if before.cached_epoch == epoch { nodes[other].cached_epoch == epoch }
  }

  var at = slot
  path.clear()
  while nodes[at].cached_epoch != epoch and nodes[at].parent is some(parent) {
    invariant is_path(nodes, slot, path, at)
    decreases depth_limit(nodes, at)

    // A history's months are often evenly spaced in memory.
    nodes.prefetch(Int(at) + 32 * (Int(parent) - Int(at)))
    path.push(at)
    at = parent
  }

  if nodes[at].parent is none { nodes[at].cache(nodes[at].as_root(), epoch) }
  var curve = nodes[at].cached
  for left, below in reverse path {
    invariant identical(curve, uncached_curve(old nodes, path.get(left) else at))
    invariant every other: Slot {
      if is_used(nodes, other) {
        identical(nodes[other], (old nodes)[other])
          or (nodes[other].cached_epoch == epoch
            and identical(nodes[other].cached, uncached_curve(old nodes, other)))
      }
    }

    curve = gaussian.follow_link(curve, nodes[below].link)
    nodes[below].cache(curve, epoch)
  }

  proof curves_are_same(nodes, old nodes)
  curve
}

// Turns around each rule between a node and its root, which doesn't change what the model believes.
fn make_root(edit nodes: [Node], slot: Slot, edit path: List<Slot>) {
  proved require is_forest(nodes), is_used(nodes, slot)
  claim is_forest(nodes), same_but_links(nodes, old nodes), keeps_neighbors(nodes, old nodes)
  claim every at in 0..nodes.size {
    identical(nodes[at], (old nodes)[at]) or leads_to(old nodes, slot, at)
  }

  claim nodes[slot].parent is none
  claim identical(uncached_curve(nodes, slot), uncached_curve(old nodes, slot))

  // Steep slopes would multiply even the smallest change in a mean.
  claim same_means(nodes, old nodes)

  var root = slot
  path.clear()
  while nodes[root].parent is some(parent) {
    invariant every at in 0..nodes.size {
      if leads_to(nodes, root, at) { leads_to(nodes, slot, at) }
    }

    decreases depth_limit(nodes, root)

    path.push(root)
    root = parent
  }

  for left, child in reverse path {
    invariant is_path(nodes, slot, path[..left], root), nodes[root].parent is none
    invariant leads_to(old nodes, slot, root), same_means(nodes, old nodes)
    invariant identical(nodes[root].as_root(), uncached_curve(old nodes, root))

    proof path_keeps_curve(nodes, old nodes, slot, path[..left + 1], root)
    turn_link(edit nodes, root, child)
    root = child
  }
}

// Makes a root's child the root.
inline fn turn_link(edit nodes: [Node], root: Slot, child: Slot) {
  proved require is_forest(nodes), is_used(nodes, root), is_used(nodes, child)
  proved require nodes[root].parent is none, nodes[child].parent == root
  claim is_forest(nodes), same_but_links(nodes, old nodes), keeps_neighbors(nodes, old nodes)
  claim every at in 0..nodes.size {
    at == root or at == child or identical(nodes[at], (old nodes)[at])
  }

  claim nodes[child].parent is none, same_means(nodes, old nodes)
  claim identical(nodes[child].as_root(), uncached_curve(old nodes, child))

  from = nodes[root].as_root()
  forward = gaussian.follow_link(from, nodes[child].link)
  backward = gaussian.invert(from, nodes[child].link)
  nodes[root].attach(child, backward)
  nodes[child].attach(none, gaussian.standalone(forward))
  nodes[child].rank = proof_only(Rank { value: nodes[root].rank.value - 1 })
  proof turning_keeps_means(nodes, old nodes, root, child)
}

fn Node.attach(edit self, parent: Slot?, link: Link) {
  @parent = parent
  @link = link
}

fn Node.cache(edit self, curve: Curve, epoch: Int) {
  @cached = curve
  @cached_epoch = epoch
}

fn Node.as_root(self) -> Curve { @link.own_part() }
