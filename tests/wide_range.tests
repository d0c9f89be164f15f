// Compares the package with the exact reference on numbers from all over the range of floats.
// Whatever it has to work out on the way, a result that fits in a float has to be right, and one
// that's too large has to be refused.

import forget { Estimate, Model, Rule }
import random
import ./common { is_close }
import ./exact { Reference }
import ./trial { Trial, log_size, mean_tolerance }

const smallest_float = 5e-324  // A result that's below 1e-308 is rounded to a multiple of this.

// Returns a number from about 2^-limit to 2^limit, or quite often 0 or 1.
fn Trial.pick_size(edit self, limit: Int) -> F64 {
  match @rng.below(8) {
    0 => 0.0
    1 => 1.0
    else => (1.0 + F64(@rng.below(8)) / 8.0).ldexp(@rng.between(-limit, limit))
  }
}

fn Trial.pick_signed(edit self, limit: Int) -> F64 { @pick_size(limit).copysign(@rng.normal()) }

fn Trial.pick_mean(edit self) -> F64 {
  if @rng.below(4) == 0 { @pick_signed(1010) } else { 0.0 }
}

// Picks a quantity and a rule, and returns them with a reference that has that child as well.
fn Trial.pick_child(edit self) -> (Int, Rule, Reference) {
  parent = @pick_held()
  rule = Rule { slope: @pick_signed(1010), offset: @pick_mean(), noise_variance: @pick_size(1010) }
  var extended = copy @reference
  extended.add(parent, rule)
  (parent, rule, extended)
}

// Here and in `observe`, a step is left out if a mean's tolerance overflows, since any mean would
// then be right, and so would a refusal. extremes.tests tries those steps.
fn Trial.add_child(edit self) {
  (parent, rule, extended) = @pick_child()
  if not mean_tolerance(@inherited_scale(parent, rule)).is_finite() { return }
  if not extended.estimate(@quantities.size).is_finite() {
    expect @model.add(@quantities[parent], rule) fails :overflow
    return
  }

  @add(parent, rule)
}

fn Trial.observe(edit self) {
  (at, rule, extended) = @pick_child()
  reading = @quantities.size
  expected = extended.estimate(reading)
  value = expected.mean + @rng.normal() * expected.variance.sqrt()
  inherited = @inherited_scale(at, rule)
  if not mean_tolerance(inherited).is_finite() { return }
  if not expected.is_finite() {
    expect @model.observe(@quantities[at], rule, 0.0) fails :overflow
    return
  }

  var after = copy @reference
  if not after.observe(at, rule, value) {
    expect @model.observe(@quantities[at], rule, value) fails :already_known
    return
  }

  term = max(inherited, log_size(max(value.abs(), rule.offset.abs())))
  terms = List.filled_by(reading, other => extended.log_steepness(other, reading) + term)
  if terms.any(size => not mean_tolerance(size).is_finite()) { return }
  if not after.estimate(at).is_finite() {
    expect @model.observe(@quantities[at], rule, value) fails :overflow
    return
  }

  @reference = after
  @model.observe(@quantities[at], rule, value)
  for other, edit log_scale in @log_scales { log_scale = max(log_scale, terms[other]) }
}

fn Trial.collect(edit self) {
  @held = @rng.sample(@held, @held.size - 1)
  @model.collect(@handles(@held))
}

test "estimates and changes agree with exact arithmetic across the range of floats" (seed: u32) {
  var trial = Trial { rng: random.new(seed), underflow_error: smallest_float }
  trial.start(trial.pick_mean(), trial.pick_size(1010))
  trial.compare()
  for _ in 0..10 {
    match trial.rng.below(4) {
      0 => trial.observe()
      1 if trial.held.size > 2 => trial.collect()
      else => trial.add_child()
    }

    trial.compare()
  }
}

test "two faint slopes still link a vague start to the end of their chain" {
  (variance, slope, wanted) = each((1e200, 1e-60, 1e-40), (1e308, 1e-153, 1e-304))
  faint = Rule { slope, noise_variance: 0.0 }
  var model = Model.new()
  first = model.start(0.0, variance)
  last = model.add(model.add(first, faint), faint)
  model.collect([first, last])
  expect is_close(model.estimate(last), 0.0, wanted)
  model.observe(last, Rule { noise_variance: wanted }, 2.0 * wanted.sqrt())
  expect is_close(model.estimate(first), variance.sqrt(), variance / 2.0)
}

// The combined slope is 1e-308, which is subnormal, and it accounts for a 101st of the variance.
test "a subnormal slope is kept while it can still matter" {
  var model = Model.new()
  first = model.start(0.0, 1e308)
  middle = model.add(first, Rule { slope: 1e-154, noise_variance: 0.0 })
  last = model.add(middle, Rule { slope: 1e-154, noise_variance: 1e-306 })
  model.collect([first, last])
  expect is_close(model.estimate(last), 0.0, 1.01e-306)
  model.observe(last, Rule { noise_variance: 0.0 }, 0.0)
  expect is_close(model.estimate(first), 0.0, 1e308 / 1.01)
}

// The covariance is 1e-400, though the gain of 1e-100 fits in a float.
test "a reading moves a mean even if their covariance underflows" {
  var model = Model.new()
  first = model.start(0.0, 1e-200)
  model.observe(first, Rule { slope: 1e-200, noise_variance: 1e-300 }, 1e-150)
  expect is_close(model.estimate(first), 1e-250, 1e-200)
}

test "a variance that shrinks out of the range of floats and grows back is kept" {
  months = each(540, 1100)
  var model = Model.new()
  first = model.start(0.0, 1.0)
  var last = first
  for slope in [0.5, 2.0] {
    for _ in 0..months { last = model.add(last, Rule { slope, noise_variance: 0.0 }) }
  }

  expect model.estimate(last) == Estimate { mean: 0.0, variance: 1.0 }
  model.collect([first, last])
  expect model.estimate(last) == Estimate { mean: 0.0, variance: 1.0 }
}

// In the parent's units, the noise variance is 1e-300 or 1e-350.
test "turning a steep rule around keeps its noise" {
  noise_variance = each(1e-100, 1e-150)
  var model = Model.new()
  parent = model.start(0.0, 1.0)
  child = model.add(parent, Rule { slope: 1e100, noise_variance })
  model.observe(child, Rule { noise_variance: 1e200 }, 0.0)
  model.observe(parent, Rule { noise_variance: 0.0 }, 0.0)
  expect is_close(model.estimate(child), 0.0, noise_variance)
}

// The child's mean moves by 1e-300, 1e-350 or 1e-450.
test "a reading moves other means, however little it moves its own quantity's" {
  value = each(1e-100, 1e-150, 1e-250)
  var model = Model.new()
  parent = model.start(0.0, 1.0)
  child = model.add(parent, Rule { slope: 1e-100, noise_variance: 0.0 })
  model.observe(child, Rule { noise_variance: 1.0 }, value)
  expect is_close(model.estimate(parent), 1e-100 * value, 1.0)
}
