import forget { Estimate, Model, Quantity, Rule }
import random
import ./common { exactly, is_close, move_root, tolerance, walk }
import ./exact { Reference }

const no_change = Estimate { mean: 0.0, variance: 0.0 }

fn to_nine_places(found: Estimate) -> Text {
  "{found.mean.to_fixed(9)}, {found.variance.to_fixed(9)}"
}

// Returns a model with a start and three months that have each been read.
fn surveyed_months() -> (Model, List<Quantity>) {
  var model = Model.new()
  var months: List<Quantity> = [model.start(100.0, 25.0)]
  for last, reading in [102.0, 104.5, 103.9] {
    months.push(model.add(months[last], Rule { slope: 1.01, noise_variance: 0.25 }))
    model.observe(months[last + 1], Rule { noise_variance: 4.0 }, reading)
  }

  (model, months)
}

test "a change allows for months that rise and fall together, and adds no quantity" {
  var (model, months) = surveyed_months()
  expect to_nine_places(model.change(months[2], months[3])) == "1.001821260, 0.238530295"
  expect to_nine_places(model.change(months[0], months[3])) == "3.086987538, 0.700581619"
  expect to_nine_places(model.change(months[3], months[0])) == "-3.086987538, 0.700581619"
  expect model.size() == 4
}

test "a collection keeps the change between held months, and refuses one with a forgotten month" {
  var (model, months) = surveyed_months()
  before = model.change(months[0], months[3])
  model.collect([months[0], months[3]])
  expect is_close(model.change(months[0], months[3]), before.mean, before.variance)
  expect model.change(months[2], months[3]) fails :forgotten
  expect model.change(months[3], months[2]) fails :forgotten
  expect model.change(months[2], months[2]) fails :forgotten
}

test "the change between regions leaves out what they share, even after a restore" {
  var model = Model.new(), held = Map<Text, Quantity>()
  nation = model.start(100.0, 4.0)
  for name in ["north", "south", "west"] { held[name] = model.add(nation, walk) }
  expect is_close(model.change(held["south"], held["north"]), 0.0, 2.0)

  model.observe(held["north"], walk, 106.0)
  if each(false, true) { (model, held) = Model.restore(model.save(held)) }
  expect is_close(model.change(held["south"], held["north"]), 1.0, 11.0 / 6.0)
  expect is_close(model.change(held["south"], held["west"]), 0.0, 2.0)
}

test "a collection keeps the changes between the months of a seasonal history" {
  var model = Model.new()
  var months: List<Quantity> = [model.start(100.0, 25.0)]
  for month in 1..=240 {
    months.push(model.add(months[max(month - 12, 0)], Rule { ..walk, offset: 0.5 }))
  }

  model.observe(months[120], Rule { noise_variance: 4.0 }, 112.0)
  model.observe(months[229], Rule { noise_variance: 4.0 }, 108.0)
  for size in [241, 5] {
    expect model.size() == size
    expect is_close(model.change(months[239], months[240]), 3.0559875583, 36.1897356143)
    expect is_close(model.change(months[228], months[229]), -6.4906687403, 15.2830482115)
    model.collect([228, 229, 239, 240].map(month => months[month]))
  }
}

test "a change may be across a negative slope, between series, or from a quantity to itself" {
  var model = Model.new()
  x = model.start(10.0, 4.0)
  y = model.add(x, Rule { slope: -2.0, offset: 3.0, noise_variance: 1.0 })
  z = model.start(7.0, 9.0)
  expect model.change(x, y) == Estimate { mean: -27.0, variance: 37.0 }
  expect model.change(x, z) == Estimate { mean: -3.0, variance: 13.0 }
  expect model.change(y, y) == no_change
}

test "a change from a quantity that's known exactly has the other's variance" {
  var model = Model.new()
  x = model.start(100.0, 4.0)
  y = model.add(x, walk)
  model.observe(x, exactly, 101.0)
  expect is_close(model.change(x, y), 0.0, 1.0)
  model.observe(y, walk, 105.0)
  expect is_close(model.change(x, y), 2.0, 0.5)
}

test "a change keeps its digits, however vague the level is" {
  variance = each(1e8, 1e16, 1e17, 1e30, 1e300)
  var model = Model.new()
  first = model.start(100.0, variance)
  second = model.add(first, Rule { offset: 0.5, noise_variance: 0.3 })
  expect model.change(first, second) == Estimate { mean: 0.5, variance: 0.3 }
  model.collect([second, first])
  move_root(edit model, second)
  expect is_close(model.change(first, second), 0.5, 0.3)
}

test "a change that's too large for a float is refused" {
  (mean, variance) = each((1e308, 1.0), (0.0, 1e308))
  var model = Model.new()
  first = model.start(mean, variance)
  opposite = each(model.add(first, Rule { ..exactly, slope: -1.0 }), model.start(-mean, variance))
  expect model.change(first, opposite) fails :overflow
  expect model.estimate(first) == Estimate { mean, variance }
}

test "a change that fits in a float is given, even if the two means don't" {
  var model = Model.new()
  small = model.start(0.0, 1.0)
  large = model.add(small, Rule { ..walk, slope: 1e100 })
  next = model.add(large, walk)
  model.observe(small, walk, 2e300)
  expect model.change(small, large) fails :overflow
  expect model.change(large, next) == Estimate { mean: 0.0, variance: 1.0 }
  expect model.change(large, large) == no_change
}

// The branches are long enough for leaps of 15 links, and no two links in a row need be alike.
test "changes along and between long branches agree with exact arithmetic" (seed: u32) {
  var rng = random.new(seed), model = Model.new(), reference = Reference.new(), tips = [0, 0]
  var months: List<Quantity> = [model.start(100.0, 4.0)]
  reference.start(100.0, 4.0)
  trunk_size = rng.below(10)
  for month in 1..=40 {
    slope = [0.5, 1.0, -1.5, 2.0][rng.below(4)]
    rule = Rule { slope, noise_variance: F64(rng.between(1, 8)) }
    side = rng.below(2)
    months.push(model.add(months[tips[side]], rule))
    reference.add(tips[side], rule)
    tips[side] = month
    if month <= trunk_size { tips[1 - side] = month }
  }

  move_root(edit model, months[rng.below(months.size)])
  for _ in 0..100 {
    (from, to) = (rng.below(months.size), rng.below(months.size))
    exact = reference.change(from, to)
    expect is_close(model.change(months[from], months[to]), exact.mean, exact.variance)
  }
}

// README.md calls this much vagueness safe.
test "collecting keeps an error bar after a start that's 1e12 times as vague" (seed: u32) {
  var rng = random.new(seed), model = Model.new()
  noise_variance = (4.0 * rng.normal()).exp()
  variance = 1e12 * noise_variance
  slope = 1.0 - rng.float() / 2.0
  slopes = [slope, slope + F64(rng.below(2)) * 1e-6 * rng.normal()]
  nation = model.start(100.0, variance)
  regions = slopes.map(steepness => model.add(nation, Rule { slope: steepness, noise_variance }))
  model.collect(regions)
  error = ((slopes[1] - slopes[0]).powi(2) * variance + 2.0 * noise_variance).sqrt()
  expect model.change(regions[0], regions[1]).variance.sqrt().is_near(error, tolerance * error)
}
