// Series whose rules have no noise, so that a slope multiplies any error in a mean month after
// month.

import forget { Estimate, Model, Quantity, Rule }
import random
import ./common { is_close, is_within, rounding_per_step, tolerance }
import ./exact { Reference }

// A reading's shift in an early month is rounded to that month's digits before the slopes multiply
// it. The error is greatest where the shift is about one last digit, and is then half of the
// digits.
const mean_tolerance = 1e-8

const level = 100.0
const survey = Rule { noise_variance: 1.0 }
const slopes: List<F64> = [1.05, 7.0, -30.0, 1000.0, 0.125, -0.001]

// The tolerance of the other random tests grows with the slopes, and this one's doesn't.
test "readings of any month, in any order, don't multiply the error in a mean" (seed: u32) {
  var rng = random.new(seed), model = Model.new(), reference = Reference.new()
  slope = slopes[rng.below(slopes.size)]
  rule = Rule { slope, offset: level - slope * level, noise_variance: 0.0 }
  var months: List<Quantity> = [model.start(level, 25.0)], held: List<Int> = [0]
  var largest = level  // The largest size that a mean has had.
  reference.start(level, 25.0)

  for latest in 1..=14 {
    months.push(model.add(months[latest - 1], rule))
    reference.add(latest - 1, rule)
    largest = max(largest, reference.estimate(latest).mean.abs())
    late = rng.sample(held, rng.below(2))
    for month in [latest] + late {
      value = level + F64(rng.between(-20, 20)) / 8.0
      model.observe(months[month], survey, value)
      expect reference.observe(month, survey, value)
    }

    if rng.below(12) == 0 {
      held = rng.sample(held, held.size / 2 + 1)
      model.collect(held.map(month => months[month]) + [months[latest]])
    }

    held.push(latest)
    for month in held {
      (found, exact) = (model.estimate(months[month]), reference.estimate(month))
      expect is_within(found, exact, mean_tolerance * largest)
    }
  }
}

// The last quantity's uncertainty falls far below the precision of its mean, and then underflows.
test "the start of an effect that fades with no noise keeps its estimate" {
  var model = Model.new()
  first = model.start(130.0, 1.0)
  var last = first, weight = 1.0, precision = 1.0, evidence = 30.0
  for _ in 0..1200 {
    last = model.add(last, Rule { slope: 0.5, offset: 50.0, noise_variance: 0.0 })
    model.observe(last, survey, 103.0)
    model.collect([first, last])

    // The reading is 100 + weight * (first - 100), so this is a regression through the origin.
    weight *= 0.5
    precision += weight * weight
    evidence += weight * 3.0
    expect is_close(model.estimate(first), 100.0 + evidence / precision, 1.0 / precision)
  }
}

// The readings pin the first quantity down far below the precision of its first mean, and each
// collection has to make it the root, since the quantity that was observed isn't held.
test "a series that grows with no noise keeps its forecast when its start is held" {
  growth = Rule { slope: 1.7, noise_variance: 0.0 }
  var model = Model.new(), wanted = Estimate { mean: 1.3, variance: 1.0 }
  first = model.start(wanted.mean, wanted.variance)
  var next = first
  for _ in 0..200 {
    model.observe(next, survey, 0.7)
    next = model.add(next, growth)
    model.collect([first, next])

    gain = wanted.variance / (wanted.variance + 1.0)
    wanted = Estimate {
      mean: 1.7 * (wanted.mean + gain * (0.7 - wanted.mean)),
      variance: 1.7 * 1.7 * gain,
    }

    expect is_close(model.estimate(next), wanted.mean, wanted.variance)
  }
}

// The surveys pin the first month down to a variance of 1e-52, so a reading of it says nothing new.
test "a late reading of the first month leaves the latest one alone" {
  is_refused = each(false, true)
  interest = Rule { slope: 1.05, offset: -5.0, noise_variance: 0.0 }
  var model = Model.new()
  first = model.start(100.0, 25.0)
  var last = first
  for month in 0..1200 {
    last = model.add(last, interest)
    model.observe(last, survey, F64(98 + month % 5))
  }

  before = model.estimate(last)
  if is_refused {
    expect model.observe(first, Rule { slope: 1e-20, noise_variance: 0.0 }, 1e300) fails :overflow
  } else {
    model.observe(first, survey, 101.0)
  }

  expect is_close(model.estimate(last), before.mean, before.variance)
}

// The two are equal in exact arithmetic.
test "a twin that grows with no noise, and isn't read, has only the precision of its terms" {
  growth = Rule { slope: 1.7, noise_variance: 0.0 }
  var model = Model.new(), largest_term = 1.0
  var twins = List.filled(2, model.start(0.0, 1.0))
  for _ in 0..100 {
    for edit twin in twins { twin = model.add(twin, growth) }
    model.observe(twins[0], survey, 0.7)
    model.collect(twins)

    largest_term *= growth.slope
    (read_twin, other) = (model.estimate(twins[0]), model.estimate(twins[1]))
    expect other.mean.is_near(read_twin.mean, rounding_per_step * largest_term)
    expect other.variance.is_near(read_twin.variance, tolerance * read_twin.variance)
  }
}

// This is the example in README.md's warning, which has to change if this does.
test "a twin that's never read can drift far from the one that is" {
  growth = Rule { slope: 1.02, offset: -2.0, noise_variance: 0.0 }
  var model = Model.new()
  var twins = List.filled(2, model.start(100.0, 1.0))
  for _ in 0..1800 {
    for edit twin in twins { twin = model.add(twin, growth) }
    model.observe(twins[0], survey, 101.0)
    model.collect(twins)
  }

  expect twins.map(twin => model.estimate(twin).mean.to_fixed(2)) == ["101.98", "63.63"]
}
