// A random model that's built in both the package and the exact reference, to compare the two.
// random_models.tests and wide_range.tests each take their own steps with one.

import forget { Estimate, Model, Quantity, Rule }
import random { Rng }
import ./common { rounding_per_step, tolerance }
import ./exact { Reference }

// Quantities go by their numbers in the reference, which index the lists below `held`.
pub data Trial {
  rng: Rng,
  // The extra error that's allowed in an answer which is too small to have all its digits.
  underflow_error: F64 = 0.0,
  model: Model = Model.new(),
  reference: Reference = Reference.new(),
  held: List<Int> = [],
  quantities: List<Quantity> = [],
  parents: List<Int?> = [],
  // The base-2 logarithm of the largest size that each mean, or one of its terms, has had. A mean
  // can be the small difference of large terms, and then has only their precision.
  log_scales: List<F64> = [],
}

pub fn log_size(x: F64) -> F64 { x.abs().log2() }

pub fn mean_tolerance(log_scale: F64) -> F64 { (log_scale + log_size(tolerance)).exp2() }

pub fn Trial.pick_held(edit self) -> Int { @held[@rng.below(@held.size)] }

pub fn Trial.handles(self, numbers: [Int]) -> List<Quantity> { numbers.map(at => @quantities[at]) }

// Returns the log size of the term that a child or a reading takes from its parent.
pub fn Trial.inherited_scale(self, parent: Int, rule: Rule) -> F64 {
  log_size(rule.slope) + @log_scales[parent]
}

pub fn Trial.start(edit self, mean: F64, variance: F64) {
  @reference.start(mean, variance)
  @record(@model.start(mean, variance), none, log_size(0.0))
}

pub fn Trial.add(edit self, parent: Int, rule: Rule) {
  @reference.add(parent, rule)
  @record(@model.add(@quantities[parent], rule), parent, @inherited_scale(parent, rule))
}

fn Trial.record(edit self, quantity: Quantity, parent: Int?, log_scale: F64) {
  @held.push(@quantities.size)
  @quantities.push(quantity)
  @parents.push(parent)
  @log_scales.push(log_scale)
}

// Compares every estimate, and a change from each held quantity. It reads a copy of the model, so
// that the next step finds the caches as they were.
pub fn Trial.compare(edit self) {
  var model = copy @model
  for at in 0..@quantities.size {
    @log_scales[at] = max(@log_scales[at], @reference.log_mean(at))
    @compare_estimate(edit model, at)
  }

  for from in @held {
    @compare_change(edit model, from, @held[@rng.below(@held.size)])
  }
}

fn Trial.compare_estimate(self, edit model: Model, at: Int) {
  (quantity, exact) = (@quantities[at], @reference.estimate(at))
  if not @held.has(at) {
    expect model.estimate(quantity) fails :forgotten
  } else if not exact.is_finite() {
    expect model.estimate(quantity) fails :overflow
  } else {
    found = model.estimate(quantity)
    expect found.mean.is_near(exact.mean, mean_tolerance(@log_scales[at]) + @underflow_error)
    expect found.variance.is_near(exact.variance, tolerance * exact.variance + @underflow_error)
  }
}

fn Trial.compare_change(self, edit model: Model, from: Int, to: Int) {
  // If this overflows, any mean would be right, and so would a refusal.
  mean_error = mean_tolerance(@log_scales[from]) + mean_tolerance(@log_scales[to])
  if not mean_error.is_finite() { return }

  (first, second, exact) = (@quantities[from], @quantities[to], @reference.change(from, to))
  if not exact.is_finite() {
    expect model.change(first, second) fails :overflow
    return
  }

  found = model.change(first, second)
  expect found.mean.is_near(exact.mean, mean_error + @underflow_error)
  expect model.change(second, first) == Estimate { ..found, mean: -found.mean }

  // Each quantity has taken at least one step, so this allows no more than README.md does.
  errors = [from, to].sum(at => @reference.estimate(at).variance.sqrt())
  slack = rounding_per_step * F64(@quantities.size) * errors + @underflow_error.sqrt()
  error = exact.variance.sqrt()
  expect found.variance.sqrt().is_near(error, tolerance * error + slack)
}
