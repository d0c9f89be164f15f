// A streaming statistical model that forgets the quantities that are no longer held, without
// changing the estimates of those that are.
//
// Each quantity depends on one earlier quantity by a straight-line rule plus bell-curve noise.
//
// These are a Model's calls:
//
//     new, size, has, start, add, observe, estimate   below
//     change                                          changes.stet
//     collect                                         collector.stet
//     save, restore                                   saving.stet

pub module

must only panic explicitly

part forest
part changes
part leaps
part collector
part saving
part terms/calls
part terms/edits
part terms/estimates
part terms/forest
part terms/junctions
part terms/saves
part proofs/estimates
part proofs/junctions
part proofs/leaps
part proofs/marks

import bytes
import ./envelope
import ./fine { Fine }
import ./gaussian { Curve, Link, WideRule }
import ./snapshot { SavedNode, Snapshot }
import ./wide { Wide }

// The mean and the variance of a quantity or a change, given all the observations so far.
pub type Estimate = gaussian.Estimate

// Says that a quantity or a reading is `slope * parent + offset`, plus independent noise whose mean
// is 0 and whose variance is `noise_variance`. The slope is 1 and the offset 0 if they're left out.
pub type Rule = gaussian.Rule

// Why a call was refused.
pub type Problem =
  | not_finite
  | negative_variance
  | forgotten
  | already_known
  | overflow
  | damaged
  | unknown_version

Problem is Shown {
  fn text(self) -> Text {
    match self {
      :not_finite => "a number is infinite or NaN"
      :negative_variance => "a variance is negative"
      :forgotten => "the model doesn't hold that quantity"
      :already_known => "the model already knows exactly what that reading must be"
      :overflow => "a result is too large for a 64-bit float"
      :damaged => "the bytes aren't an intact save of a model"
      :unknown_version => "the save is in a format version that this package doesn't know"
    }
  }
}

// Refers to an uncertain quantity. An unrelated model may take it for one of its own, so use it
// only with the model that it came from, or with a later copy of that model.
pub type Quantity { slot: Slot, serial: Int, generation: Int }
  claim @serial > no_serial

Quantity is Equal

pub type Model {
  nodes: List<Node> = [],
  occupied: List<Slot> = [],
  vacant: List<Slot> = [],
  last_serial: Int = 0,
  // The number of restores that led to this model. It refuses the handles of any other generation.
  generation: Int = 0,
  epoch: Int = 0,         // What's cached is only good in the epoch in which it was made.
  path: List<Slot> = [],  // This is scratch space, which is kept to save allocating it.
  // Each slot's cached leap. It's kept out of the nodes, since only `change` uses it.
  leaps: List<Leap> = [],
}
  claim is_forest(@nodes)
  claim has_true_caches(@nodes, @epoch), has_true_leaps(@nodes, @leaps, @epoch)
  // Every slot is either occupied or vacant, so none is lost or handed out twice.
  claim lists_used(@occupied, @nodes)
  claim has_no_repeats(@vacant)
  claim every slot in @vacant { slot < @nodes.size and not @nodes[slot].is_used }
  claim @occupied.size + @vacant.size == @nodes.size, @nodes.size <= 1 << 32
  claim @last_serial >= no_serial
  claim every node in @nodes { node.is_used or node.serial == no_serial }
  claim every node in @nodes { node.serial <= @last_serial }
  // A quantity that has been forgotten stays that way, whatever takes its memory.
  claim every pub method {
    every quantity: Quantity {
      if (old self).has_forgotten(quantity) { @has_forgotten(quantity) }
    }
  }
  claim every pub method { @generation == old @generation }
  // The list of nodes only grows when all of it is in use.
  claim every pub method { @nodes.size == max(old @nodes.size, @size()) }

pub fn Model.new() -> Model {
  claim result.size() == 0, every quantity: Quantity { not result.has(quantity) }

  Model {}
}

// Returns the number of quantities in memory.
pub fn Model.size(self) -> Size { @occupied.size }

// Whether the quantity can be used, which it can until a collection that doesn't hold it.
pub fn Model.has(self, quantity: Quantity) -> Bool {
  quantity.generation == @generation
    and @nodes.get(quantity.slot) is some(node)
    and node.serial == quantity.serial
}

// Starts a series with a quantity that depends on no other.
pub fn Model.start(edit self, mean: F64, variance: F64) -> Quantity fails Problem {
  claim succeeds == (mean.is_finite() and variance.is_finite() and variance >= 0.0)
  claim if succeeds { @has_one_more(old self, result) } else { @has_same(old self) }
  claim if succeeds {
    identical(@belief(result), Curve.of(Estimate { mean, variance }))
  }

  // They come back exactly as they were given.
  claim if succeeds and wide.has_all_digits(mean) { @belief(result).rounded().mean == mean }
  claim if succeeds and wide.has_all_digits(variance) {
    @belief(result).rounded().variance == variance
  }

  claim @keeps_beliefs(old self)
  claim terminates

  check_rule(Rule { offset: mean, noise_variance: variance })
  prior = Curve.of(Estimate { mean, variance })
  @insert(none, gaussian.standalone(prior), prior)
}

// Adds a quantity that follows from `parent` by `rule`.
pub fn Model.add(edit self, parent: Quantity, rule: Rule) -> Quantity fails Problem {
  claim succeeds
    == ((old self).has(parent)
      and is_usable(rule)
      and (old self).forecast(parent, rule).fits_floats())
  claim if succeeds {
    identical(@belief(result), (old self).forecast(parent, rule))
  }

  claim if succeeds and wide.has_all_digits(rule.noise_variance) {
    @belief(result).rounded().variance >= rule.noise_variance
  }

  claim if (old self).are_ordinary(parent, rule) { succeeds }
  claim @keeps_beliefs(old self)
  claim if succeeds { @has_one_more(old self, result) } else { @has_same(old self) }
  claim terminates

  check_rule(rule)
  slot = @slot_of(parent)
  from = @curve_of(slot)
  wide_rule = WideRule.of(rule)
  prior = gaussian.apply_rule(from, wide_rule)
  proof if wide.has_all_digits(rule.noise_variance) { gaussian.noise_is_a_floor(from, rule) }

  proof if (old self).are_ordinary(parent, rule) { gaussian.ordinary_numbers_fit(from, rule) }

  if not prior.fits_floats() { fail :overflow }
  @insert(slot, Link { rule: wide_rule, anchor: from.mean, image: prior.mean }, prior)
}

// Absorbs a reading that follows from `quantity` by `rule`, and turned out to be `value`. To
// observe the quantity itself, pass a rule with no noise.
pub fn Model.observe(edit self, quantity: Quantity, rule: Rule, value: F64) fails Problem {
  spec is_valid = (old self).has(quantity) and is_usable(rule) and value.is_finite()

  claim succeeds == (is_valid and (old self).can_observe(quantity, rule, value))

  // The reading counts once toward this quantity's estimate, or not at all if it's refused.
  claim if succeeds {
    identical(@belief(quantity), (old self).belief_given(quantity, rule, value))
  }

  claim if fails { @keeps_beliefs(old self) }
  claim if not is_valid { identical(self, old self) }
  claim keeps_neighbors(@nodes, old @nodes)
  claim @has_same(old self)
  claim terminates

  check_rule(rule)
  if not value.is_finite() { fail :not_finite }
  slot = @slot_of(quantity)
  prior = @curve_of(slot)
  wide_rule = WideRule.of(rule)
  expected = gaussian.apply_rule(prior, wide_rule)
  if not expected.fits_floats() { fail :overflow }

  // Such a reading either says nothing or is impossible, and rounding can hide which.
  if expected.is_certain() { fail :already_known }

  updated = gaussian.condition(prior, wide_rule, Wide.of(value))
  if not updated.fits_floats() { fail :overflow }

  @epoch += 1
  make_root(edit @nodes, slot, edit @path)
  @nodes[slot].link = gaussian.standalone(updated)
}

// Returns a quantity's mean and variance. It edits the model only to cache its work, which never
// affects an answer.
pub fn Model.estimate(edit self, quantity: Quantity) -> Estimate fails Problem {
  claim succeeds == ((old self).has(quantity) and (old self).belief(quantity).fits_floats())
  claim if succeeds { identical(result, (old self).belief(quantity).rounded()) }
  claim if succeeds { result.mean.is_finite() and result.variance.is_finite() }
  claim if succeeds { result.variance >= 0.0 }
  claim @has_same(old self), @keeps_beliefs(old self), same_but_caches(@nodes, old @nodes)
  claim terminates

  slot = @slot_of(quantity)
  estimate = @curve_of(slot).rounded()
  if not estimate.is_finite() { fail :overflow }
  estimate
}

fn check_rule(rule: Rule) fails Problem {
  if not rule.is_finite() { fail :not_finite }
  if rule.noise_variance < 0.0 { fail :negative_variance }
}
