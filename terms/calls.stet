// The terms that the public calls' claims use.

part of forget

// A quantity's estimate, worked out from the rules alone, with no cache.
spec fn Model.belief(self, quantity: Quantity) -> Curve {
  require @has(quantity)

  uncached_curve(@nodes, quantity.slot)
}

// Each quantity that it had is still there, with the same estimate to the last digit.
spec fn Model.keeps_beliefs(self, before: Model) -> Bool {
  every quantity: Quantity {
    if before.has(quantity) {
      @has(quantity) and identical(@belief(quantity), before.belief(quantity))
    }
  }
}

// The estimate of a new child or a reading.
spec fn Model.forecast(self, parent: Quantity, rule: Rule) -> Curve {
  require @has(parent), is_usable(rule)

  gaussian.apply_rule(@belief(parent), WideRule.of(rule))
}

// A quantity's estimate once a reading has been absorbed.
spec fn Model.belief_given(self, quantity: Quantity, rule: Rule, value: F64) -> Curve {
  require @has(quantity), is_usable(rule), value.is_finite()

  gaussian.condition(@belief(quantity), WideRule.of(rule), Wide.of(value))
}

// Whether a reading is uncertain, and floats can hold its forecast and the estimate that it leads
// to.
spec fn Model.can_observe(self, quantity: Quantity, rule: Rule, value: F64) -> Bool {
  require @has(quantity), is_usable(rule), value.is_finite()

  @forecast(quantity, rule).fits_floats()
    and not @forecast(quantity, rule).is_certain()
    and @belief_given(quantity, rule, value).fits_floats()
}

// Whether the model has the quantity, and its estimate and the rule have only ordinary numbers.
spec fn Model.are_ordinary(self, quantity: Quantity, rule: Rule) -> Bool {
  @has(quantity) and @belief(quantity).rounded().is_ordinary() and rule.is_ordinary()
}

spec fn is_usable(rule: Rule) -> Bool {
  rule.slope.is_finite()
    and rule.offset.is_finite()
    and rule.noise_variance.is_finite()
    and rule.noise_variance >= 0.0
}

// Whether the model has handed out this serial number, or the quantity is of an earlier generation.
spec fn Model.has_made(self, quantity: Quantity) -> Bool {
  quantity.generation < @generation
    or (quantity.generation == @generation and quantity.serial <= @last_serial)
}

spec fn Model.has_forgotten(self, quantity: Quantity) -> Bool {
  @has_made(quantity) and not @has(quantity)
}

spec fn Model.has_same(self, before: Model) -> Bool {
  @size() == before.size() and every quantity: Quantity { @has(quantity) == before.has(quantity) }
}

// It has what it had before, and also `added`, which is unlike any quantity that it had ever made.
spec fn Model.has_one_more(self, before: Model, added: Quantity) -> Bool {
  @size() == before.size() + 1
    and @has_made(added)
    and not before.has_made(added)
    and every quantity: Quantity {
      @has(quantity) == (before.has(quantity) or quantity == added)
    }
}
