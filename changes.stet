// The change from one quantity to another.
//
// Two quantities of a series are independent, given their nearest common ancestor. So the change is
// a rule from that ancestor, and its variance doesn't have to be found by subtracting a covariance,
// which would lose its digits whenever the two are far less certain than the gap between them.
// leaps.stet finds that ancestor, and the rules from it.

part of forget

// Returns the mean and the variance of `to` minus `from`. It edits the model only to cache its
// work, which never affects an answer.
pub fn Model.change(edit self, from: Quantity, to: Quantity) -> Estimate fails Problem {
  spec is_valid = (old self).has(from) and (old self).has(to)

  claim if not is_valid {
    fails :forgotten
  } else if (old self).change_belief(from, to).fits_floats() {
    succeeds and identical(result, (old self).change_belief(from, to).rounded())
  } else {
    fails :overflow
  }

  claim if succeeds { result.is_finite() and result.variance >= 0.0 }
  claim if succeeds {
    (before, after) = ((old self).belief(from).mean.head, (old self).belief(to).mean.head)
    result.mean == after.minus(before).rounded() or result.mean == -before.minus(after).rounded()
  }

  claim if is_valid and from == to { succeeds and result.mean == 0.0 and result.variance == 0.0 }
  claim @has_same(old self), @keeps_beliefs(old self), same_but_caches(@nodes, old @nodes)
  claim terminates

  // Both orders share one working, so that swapping them provably changes only the sign.
  (first, second) = (@slot_of(from), @slot_of(to))
  proof change_to_itself_is_zero(@nodes, first)
  in_order = @change_between(min(first, second), max(first, second))
  change = if first <= second { in_order } else { in_order.negated() }
  if not change.fits_floats() { fail :overflow }
  change.rounded()
}

// A change, worked out from the rules alone, with no cache.
spec fn Model.change_belief(self, from: Quantity, to: Quantity) -> Curve {
  require @has(from), @has(to)

  if from.slot <= to.slot {
    uncached_change(@nodes, from.slot, to.slot)
  } else {
    uncached_change(@nodes, to.slot, from.slot).negated()
  }
}

// Swapping the two gives the opposite mean and the same variance, to the last digit. That holds
// whatever has been asked in between, since asking only alters caches.
pub proof fn swapping_negates_change(model: Model, later: Model, from: Quantity, to: Quantity) {
  require model.has(from), model.has(to)
  require later.has_same(model), same_but_caches(later.nodes, model.nodes)

  spec forward = model.change_belief(from, to).rounded()
  spec backward = later.change_belief(to, from).rounded()

  claim backward.mean == -forward.mean, backward.variance == forward.variance

  change_is_same(later.nodes, model.nodes, min(from.slot, to.slot), max(from.slot, to.slot))
}

fn Model.change_between(edit self, first: Slot, second: Slot) -> Curve {
  proved require is_used(@nodes, first), is_used(@nodes, second)
  claim identical(result, uncached_change(old @nodes, first, second))
  claim same_but_caches(@nodes, old @nodes), same_curves(@nodes, old @nodes)

  apart = gaussian.independent_change(@curve_of(first), @curve_of(second))
  proof meeting_point_is_same(@nodes, old @nodes, first, second)
  top = @find_meeting_point(first, second) else return apart

  // Caching has changed the rules down to neither of them.
  proof rule_is_same(@nodes, old @nodes, top, first, gaussian.identity)
  proof rule_is_same(@nodes, old @nodes, top, second, gaussian.identity)
  gap = gaussian.change_rule(@rule_between(top, first), @rule_between(top, second))
  gaussian.apply_rule(@curve_of(top), gap).with_mean(apart.mean)
}
