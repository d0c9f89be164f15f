// Series with no noise, in which a slope multiplies any error in a mean month after month. The
// tolerance of the other random tests grows with that, and this one's doesn't.

import forget { Model, Quantity, Rule }
import random
import ./common { is_within }
import ./exact { Reference }

// A reading's shift in an early month is rounded to that month's digits before the slopes multiply
// it. The error is greatest where the shift is about one last digit, and is then half of the
// digits.
const mean_tolerance = 1e-8

const level = 100.0
const survey = Rule { noise_variance: 1.0 }
const slopes: List<F64> = [1.05, 7.0, -30.0, 1000.0, 0.125, -0.001]

test "readings of any month, in any order, don't multiply the error in a mean" (seed: u32) {
  var rng = random.new(seed), model = Model.new(), reference = Reference.new()
  slope = slopes[rng.below(slopes.size)]
  rule = Rule { slope, offset: level - slope * level, noise_variance: 0.0 }
  var months: List<Quantity> = [model.start(level, 25.0)], held: List<Int> = [0]
  var largest = level  // The largest size that a mean has had.
  reference.start(level, 25.0)

  for latest in 1..=14 {
    months.push(model.add(months[latest - 1], rule))
    reference.add(latest - 1, rule)
    largest = max(largest, reference.estimate(latest).mean.abs())
    late = rng.sample(held, rng.below(2))
    for month in [latest] + late {
      value = level + F64(rng.between(-20, 20)) / 8.0
      model.observe(months[month], survey, value)
      expect reference.observe(month, survey, value)
    }

    if rng.below(12) == 0 {
      held = rng.sample(held, held.size / 2 + 1)
      model.collect(held.map(month => months[month]) + [months[latest]])
    }

    held.push(latest)
    for month in held {
      (found, exact) = (model.estimate(months[month]), reference.estimate(month))
      expect is_within(found, exact, mean_tolerance * largest)
    }
  }
}
