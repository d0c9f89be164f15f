// Compares the package with the exact reference on numbers from all over the range of floats. A
// step is only taken if a float can hold its exact results and their terms, so the package has to
// accept it. extremes.tests tries the other steps.

import forget { Estimate, Model, Quantity, Rule }
import random { Rng }
import ./exact { Reference }

const tolerance = 1e-9
const largest_term = 1e307

// Quantities go by their numbers in the reference, which index the lists below `held`.
type Trial {
  rng: Rng,
  model: Model = Model.new(),
  reference: Reference = Reference.new(),
  held: List<Int> = [],
  quantities: List<Quantity> = [],
  scales: List<F64> = [],  // The largest size that each mean, or one of its terms, has had.
}

// Returns a number from about 2^-limit to 2^limit, or quite often 0 or 1.
fn Trial.pick_size(edit self, limit: Int) -> F64 {
  match @rng.below(8) {
    0 => 0.0
    1 => 1.0
    else => (1.0 + F64(@rng.below(8)) / 8.0).ldexp(@rng.between(-limit, limit))
  }
}

fn Trial.pick_signed(edit self, limit: Int) -> F64 { @pick_size(limit).copysign(@rng.normal()) }

fn Trial.pick_mean(edit self) -> F64 {
  if @rng.below(4) == 0 { @pick_signed(1010) } else { 0.0 }
}

// Picks a quantity and a rule, and returns them with a reference that has that child as well.
fn Trial.pick_child(edit self) -> (Int, Rule, Reference) {
  loop {
    parent = @held[@rng.below(@held.size)]
    rule = Rule {
      slope: @pick_signed(1010),
      offset: @pick_mean(),
      noise_variance: @pick_size(1010),
    }

    if rule.slope.abs() * @scales[parent] > largest_term { continue }
    var extended = copy @reference
    extended.add(parent, rule)
    if extended.fits_floats() { return (parent, rule, extended) }
  }
}

fn Trial.record(edit self, quantity: Quantity, scale: F64) {
  @held.push(@quantities.size)
  @quantities.push(quantity)
  @scales.push(scale)
}

fn Trial.start(edit self) {
  (mean, variance) = (@pick_mean(), @pick_size(1010))
  @reference.start(mean, variance)
  @record(@model.start(mean, variance), 0.0)
}

fn Trial.add(edit self) {
  (parent, rule, extended) = @pick_child()
  @reference = extended
  @record(@model.add(@quantities[parent], rule), rule.slope.abs() * @scales[parent])
}

fn Trial.observe(edit self) {
  (at, rule, extended) = @pick_child()
  reading = @quantities.size
  expected = extended.estimate(reading)
  value = expected.mean + @rng.normal() * expected.variance.sqrt()
  var after = copy @reference
  if not after.observe(at, rule, value) {
    expect @model.observe(@quantities[at], rule, value) fails :already_known
    return
  }

  term = max(max(value.abs(), rule.offset.abs()), rule.slope.abs() * @scales[at])
  terms = List.filled_by(reading, other => extended.steepness(other, reading) * term)
  if terms.any(size => size > largest_term) or not after.fits_floats() { return }
  @reference = after
  @model.observe(@quantities[at], rule, value)
  for other, edit scale in @scales { scale = max(scale, terms[other]) }
}

fn Trial.collect(edit self) {
  kept = @rng.sample(@held, @held.size - 1)
  @model.collect(kept.map(at => @quantities[at])) catch :overflow {
    // The covariances don't limit the slopes below a quantity that's known exactly, so only there
    // can a combined rule be too large.
    expect any at in 0..@quantities.size { @reference.estimate(at).variance == 0.0 }
    return
  }

  @held = kept
}

fn Trial.compare(edit self) {
  var model = copy @model
  for at in @held {
    exact = @reference.estimate(at)
    @scales[at] = max(@scales[at], exact.mean.abs())

    // A shift in any mean may underflow, and that reaches this one by the slope between them.
    for other in 0..@quantities.size {
      lost = F64.smallest_normal() * @reference.steepness(at, other)
      @scales[at] = max(@scales[at], lost / tolerance)
    }

    found = model.estimate(@quantities[at])
    expect found.mean.is_near(exact.mean, tolerance * @scales[at])
    expect found.variance.is_near(exact.variance, tolerance * exact.variance)
  }
}

fn run_trial(seed: u32) {
  var trial = Trial { rng: random.new(seed) }
  trial.start()
  trial.compare()
  for _ in 0..10 {
    match trial.rng.below(4) {
      0 => trial.observe()
      1 if trial.held.size > 2 => trial.collect()
      else => trial.add()
    }

    trial.compare()
  }
}

test "estimates agree with exact arithmetic across the range of floats" (seed: u32) {
  run_trial(seed)
}

fn is_close(found: Estimate, mean: F64, variance: F64) -> Bool {
  found.mean.is_near(mean, tolerance * mean.abs())
    and found.variance.is_near(variance, tolerance * variance)
}

test "two faint slopes still link a vague start to the end of their chain" {
  (variance, slope, wanted) = each((1e200, 1e-60, 1e-40), (1e308, 1e-153, 1e-304))
  faint = Rule { slope, noise_variance: 0.0 }
  var model = Model.new()
  first = model.start(0.0, variance)
  last = model.add(model.add(first, faint), faint)
  model.collect([first, last])
  expect is_close(model.estimate(last), 0.0, wanted)
  model.observe(last, Rule { noise_variance: wanted }, 2.0 * wanted.sqrt())
  expect is_close(model.estimate(first), variance.sqrt(), variance / 2.0)
}

// The combined slope is 1e-308, which is subnormal, and it accounts for a 101st of the variance.
test "a subnormal slope is kept while it can still matter" {
  var model = Model.new()
  first = model.start(0.0, 1e308)
  middle = model.add(first, Rule { slope: 1e-154, noise_variance: 0.0 })
  last = model.add(middle, Rule { slope: 1e-154, noise_variance: 1e-306 })
  model.collect([first, last])
  expect is_close(model.estimate(last), 0.0, 1.01e-306)
  model.observe(last, Rule { noise_variance: 0.0 }, 0.0)
  expect is_close(model.estimate(first), 0.0, 1e308 / 1.01)
}

// The covariance is 1e-400, though the gain of 1e-100 fits in a float.
test "a reading moves a mean even if their covariance underflows" {
  var model = Model.new()
  first = model.start(0.0, 1e-200)
  model.observe(first, Rule { slope: 1e-200, noise_variance: 1e-300 }, 1e-150)
  expect is_close(model.estimate(first), 1e-250, 1e-200)
}

test "a variance that shrinks out of the range of floats and grows back is kept" {
  months = each(540, 1100)
  var model = Model.new()
  first = model.start(0.0, 1.0)
  var last = first
  for slope in [0.5, 2.0] {
    for _ in 0..months { last = model.add(last, Rule { slope, noise_variance: 0.0 }) }
  }

  expect model.estimate(last) == Estimate { mean: 0.0, variance: 1.0 }
  model.collect([first, last])
  expect model.estimate(last) == Estimate { mean: 0.0, variance: 1.0 }
}

// In the parent's units, the noise variance is 1e-300 or 1e-350.
test "turning a steep rule around keeps its noise" {
  noise_variance = each(1e-100, 1e-150)
  var model = Model.new()
  parent = model.start(0.0, 1.0)
  child = model.add(parent, Rule { slope: 1e100, noise_variance })
  model.observe(child, Rule { noise_variance: 1e200 }, 0.0)
  model.observe(parent, Rule { noise_variance: 0.0 }, 0.0)
  expect is_close(model.estimate(child), 0.0, noise_variance)
}

// The child's mean moves by 1e-300, 1e-350 or 1e-450.
test "a reading moves other means, however little it moves its own quantity's" {
  value = each(1e-100, 1e-150, 1e-250)
  var model = Model.new()
  parent = model.start(0.0, 1.0)
  child = model.add(parent, Rule { slope: 1e-100, noise_variance: 0.0 })
  model.observe(child, Rule { noise_variance: 1.0 }, value)
  expect is_close(model.estimate(parent), 1e-100 * value, 1.0)
}
