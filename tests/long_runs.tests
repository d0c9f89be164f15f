// Runs that are too long for exact fractions, where rounding has time to build up.

import forget { Estimate, Model, Quantity, Rule }
import random
import ./common { is_close, move_root, rounding_per_step }

const months = 20_000

test "every reading counts once, whichever forgotten quantity it came through" {
  collect_every = each(1, 7, months)
  var model = Model.new(), rng = random.new(1), total = 0.0
  level = model.start(0.0, 1.0)
  for month in 1..=months {
    value = F64(rng.between(1, 100))
    total += value
    survey = model.add(level, Rule { noise_variance: 0.25 })
    model.observe(survey, Rule { noise_variance: 0.75 }, value)
    if month % collect_every == 0 { model.collect([level]) }
  }

  // The prior and each reading have a variance of 1, so they have equal weights.
  count = F64(months + 1)
  expect is_close(model.estimate(level), total / count, 1.0 / count)
}

const trend = Rule { slope: 0.98, offset: 2.0, noise_variance: 0.5 }
const survey_variance = 4.0

// The textbook Kalman filter, followed by the Rauch-Tung-Striebel smoother.
fn smooth(start: Estimate, readings: [F64]) -> List<Estimate> {
  var states: List<Estimate> = [start], forecasts = List<Estimate>()
  for month, reading in readings {
    mean = trend.slope * states[month].mean + trend.offset
    variance = trend.slope * trend.slope * states[month].variance + trend.noise_variance
    forecasts.push(Estimate { mean, variance })
    gain = variance / (variance + survey_variance)
    states.push(Estimate {
      mean: mean + gain * (reading - mean),
      variance: (1.0 - gain) * variance,
    })
  }

  for month, forecast in reverse forecasts {
    gain = states[month].variance * trend.slope / forecast.variance
    states[month].mean += gain * (states[month + 1].mean - forecast.mean)
    states[month].variance += gain * gain * (states[month + 1].variance - forecast.variance)
  }

  states
}

test "a series that holds its start and a recent window agrees with a Kalman smoother" {
  window = each(1, 13)
  var model = Model.new(), rng = random.new(2)
  readings = List.filled_by(months, _ => 100.0 + 5.0 * rng.normal())
  var levels: List<Quantity> = [model.start(90.0, 25.0)]
  for month, reading in readings {
    levels.push(model.add(levels[month], trend))
    model.observe(levels[month + 1], Rule { noise_variance: survey_variance }, reading)
    model.collect(levels[..1] + levels.last_items(window))
    expect model.size() == min(levels.size, window + 1)
  }

  wanted = smooth(Estimate { mean: 90.0, variance: 25.0 }, readings)
  expect is_close(model.estimate(levels[0]), wanted[0].mean, wanted[0].variance)
  for month in levels.size - window..levels.size {
    expect is_close(model.estimate(levels[month]), wanted[month].mean, wanted[month].variance)
  }
}

// Each month's change is just under half of the last digit, so all of it is lost.
test "rounding that always goes the same way grows by under 1e-15 a step" {
  (added, reading_variance) = each((1.1e-16, 1e300), (0.0, 1e16))
  var model = Model.new()
  var last = model.start(1.0, 1.0)
  for _ in 0..months {
    last = model.add(last, Rule { offset: added, noise_variance: added })
    model.observe(last, Rule { noise_variance: reading_variance }, 0.0)
    model.collect([last])
  }

  wanted = 1.0 + F64(months) * (added - 1.0 / reading_variance)
  expect model.estimate(last).mean.is_near(wanted, rounding_per_step * F64(months))
  expect model.estimate(last).variance.is_near(wanted, rounding_per_step * F64(months))
}

test "turning a rule around again and again adds under 1e-15 of rounding a step" (seed: u32) {
  steps = 2000
  var model = Model.new(), rng = random.new(seed)
  first = model.start(rng.normal(), rng.normal().exp())
  noise_variance = F64(rng.below(2)) * (8.0 * rng.normal()).exp()
  pair = [first, model.add(first, Rule { slope: rng.normal(), offset: 1.0, noise_variance })]
  before = pair.map(quantity => model.estimate(quantity))
  for step in 0..steps { move_root(edit model, pair[step % 2]) }
  for i, wanted in before {
    found = model.estimate(pair[i])
    expect found.mean == wanted.mean
    expect found.variance.is_near(wanted.variance, rounding_per_step * F64(steps) * wanted.variance)
  }
}

// Their slopes cancel in exact arithmetic, but not once they've been turned around and rounded.
test "a change's standard error drifts by under 1e-15 of its quantities' at each step" (seed: u32) {
  steps = 2000
  var model = Model.new(), rng = random.new(seed)
  first = model.start(0.0, (8.0 * rng.normal()).exp())
  slope = rng.normal()
  noise_variance = F64(rng.below(2)) * 1e-20
  twins = List.filled_by(2, _ => model.add(first, Rule { slope, noise_variance }))
  for step in 1..=steps {
    move_root(edit model, twins[step % 2])
    errors = twins.sum(twin => model.estimate(twin).variance.sqrt())
    found = model.change(twins[0], twins[1]).variance.sqrt()
    expect found.is_near((2.0 * noise_variance).sqrt(), rounding_per_step * F64(step) * errors)
  }
}
