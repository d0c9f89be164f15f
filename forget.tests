import random
import ./tests/common { exactly, is_close, walk }

// These models are small, so they're held to less than README.md's tolerance.
const tight = 1e-12

test "a quantity follows its parent's estimate by its rule" {
  var model = Model.new()
  january = model.start(10.0, 3.0)
  february = model.add(january, Rule { slope: 2.0, offset: 1.0, noise_variance: 4.0 })
  march = model.add(february, walk)
  expect model.estimate(march) == Estimate { mean: 21.0, variance: 17.0 }
  expect model.estimate(january) == Estimate { mean: 10.0, variance: 3.0 }
  expect model.size() == 3
}

const extremes: List<F64> = [0.0, 5e-324, 1.5e-323, 1e-310, 3e-308, 1e-30, 0.1, 1e30, 1.7e308]

test "a new series comes back exactly as it was given" {
  given = Estimate { mean: each(extremes) * each(1.0, -1.0), variance: each(extremes) }
  var model = Model.new()
  expect model.estimate(model.start(given.mean, given.variance)) == given
}

test "a rule never gives a variance below its noise variance" {
  noise_variance = each(extremes)
  for variance in extremes {
    for slope in extremes {
      var model = Model.new()
      child = model.add(model.start(0.0, variance), Rule {
        slope,
        noise_variance,
      }) catch :overflow {
        expect not (slope * (slope * variance) + noise_variance).is_finite()
        continue
      }

      expect model.estimate(child).variance >= noise_variance
    }
  }
}

test "a rule is never refused for ordinary numbers" {
  (mean, offset) = (each(-1e15, 5e-324, 1e15), each(-1e15, 0.0, 1e15))
  rule = Rule { slope: each(-1e15, 0.0, 1e-15, 1e15), offset, noise_variance: each(1e-15, 1e15) }
  var model = Model.new()
  parent = model.start(mean, each(0.0, 1e-15, 1e15))
  expect model.estimate(model.add(parent, rule)).is_finite()
  model.observe(parent, rule, 1e15)
}

test "a number that isn't finite is refused" {
  bad = each(F64.nan(), F64.infinity(), -F64.infinity())
  var model = Model.new()
  first = model.start(0.0, 1.0)
  expect model.start(bad, 1.0) fails :not_finite
  expect model.start(0.0, bad) fails :not_finite
  expect model.add(first, Rule { ..walk, slope: bad }) fails :not_finite
  expect model.add(first, Rule { ..walk, offset: bad }) fails :not_finite
  expect model.add(first, Rule { noise_variance: bad }) fails :not_finite
  expect model.size() == 1
}

test "a negative variance is refused" {
  var model = Model.new()
  first = model.start(0.0, 1.0)
  expect model.start(0.0, -1e-300) fails :negative_variance
  expect model.add(first, Rule { noise_variance: -1.0 }) fails :negative_variance
  expect model.size() == 1
}

test "a quantity whose estimate would overflow is refused" {
  var model = Model.new()
  wide = model.start(0.0, 1e300)
  large = model.start(1e300, 0.0)
  expect model.add(each(wide, large), Rule { ..walk, slope: 1e10 }) fails :overflow
  expect model.size() == 2
}

test "an empty model has no quantities" {
  var other = Model.new(), empty = Model.new()
  expect empty.estimate(other.start(0.0, 1.0)) fails :forgotten
}

test "an observation informs parents, siblings and children, and no other series" {
  var model = Model.new()
  nation = model.start(10.0, 2.0)
  north = model.add(nation, walk)
  south = model.add(nation, walk)
  town = model.add(north, walk)
  abroad = model.start(10.0, 2.0)
  model.observe(north, walk, 14.0)
  expect is_close(model.estimate(north), 13.0, 0.75, tight)
  expect is_close(model.estimate(nation), 12.0, 1.0, tight)
  expect is_close(model.estimate(south), 12.0, 2.0, tight)
  expect is_close(model.estimate(town), 13.0, 1.75, tight)
  expect is_close(model.estimate(abroad), 10.0, 2.0, tight)
}

test "a reading with no noise fixes a quantity, and can't be repeated" {
  var model = Model.new()
  first = model.start(10.0, 2.0)
  twice = model.add(first, Rule { ..exactly, slope: 2.0 })
  model.observe(first, exactly, 7.0)
  expect model.observe(each(first, twice), exactly, each(7.0, 14.0)) fails :already_known
  model.observe(twice, walk, 100.0)
  expect model.estimate(twice) == Estimate { mean: 14.0, variance: 0.0 }
}

test "a bad observation isn't absorbed" {
  var model = Model.new()
  first = model.start(10.0, 2.0)
  second = model.add(first, walk)
  expect model.observe(second, walk, F64.nan()) fails :not_finite
  expect model.observe(second, Rule { noise_variance: -1.0 }, 0.0) fails :negative_variance
  expect model.observe(second, Rule { ..walk, slope: 1e200 }, 0.0) fails :overflow
  expect model.observe(second, Rule { ..exactly, slope: 1e-100 }, 1e300) fails :overflow
  expect is_close(model.estimate(first), 10.0, 2.0, tight)
  expect is_close(model.estimate(second), 10.0, 3.0, tight)
}

// The reading and its forecast both fit in a float. It's only the new mean, of 2e308, that doesn't.
test "a reading that would push its own quantity's mean out of range isn't absorbed" {
  var model = Model.new()
  huge = model.start(1e308, 1.0)
  twin = model.add(huge, exactly)
  expect model.observe(each(huge, twin), Rule { ..exactly, slope: 0.5 }, 1e308) fails :overflow
  expect model.estimate(huge) == Estimate { mean: 1e308, variance: 1.0 }
  expect model.estimate(twin) == Estimate { mean: 1e308, variance: 1.0 }
}

test "a reading of a quantity that's out of range, far from the root, spoils no estimate" {
  var model = Model.new()
  first = model.start(0.0, 1.0)
  second = model.add(first, walk)
  large = model.add(second, Rule { ..walk, slope: 1e100 })
  model.observe(first, walk, 2e300)
  expect model.observe(large, walk, 0.0) fails :overflow
  expect is_close(model.estimate(first), 1e300, 0.5, tight)
  expect is_close(model.estimate(second), 1e300, 1.5, tight)
}

test "a mean that an observation pushes out of range is refused, and spoils no other" {
  var model = Model.new()
  small = model.start(0.0, 1.0)
  large = model.add(small, Rule { ..walk, slope: 1e100 })
  model.observe(small, walk, 2e300)
  expect model.estimate(large) fails :overflow
  expect model.observe(large, walk, 0.0) fails :overflow
  expect is_close(model.estimate(small), 1e300, 0.5, tight)
}

// A random model found this. The mean is the difference of two terms of 118.5.
test "a mean whose terms nearly cancel has their precision" {
  var model = Model.new()
  vague = model.start(55.0, 1e12)
  model.observe(vague, Rule { slope: 0.9, offset: -104.75, noise_variance: 3.0 }, 13.75)
  gap = model.add(vague, Rule { ..exactly, slope: 0.9, offset: -118.5 })
  expect model.estimate(gap).mean.is_near(-2.5555555555460903e-10, 1e-15 * 118.5)
}

test "a running series reuses its memory" {
  var model = Model.new()
  first = model.start(0.0, 1.0)
  var last = first
  for month in 0..10_000 {
    last = model.add(last, walk)
    model.observe(model.add(last, walk), walk, F64(month))
    _ = model.change(first, last)
    model.collect([first, last])
    expect model.nodes.size <= 4 and model.path.size <= 4 and model.leaps.size <= 4
    expect model.occupied.size + model.vacant.size == model.nodes.size
  }
}

// `path` is left holding the nodes that the last estimate had to work out.
test "reading a whole history applies each rule once, in any order" {
  order = each("oldest first", "newest first", "shuffled")
  var model = Model.new(), rng = random.new(3)
  var levels: List<Quantity> = [model.start(0.0, 1.0)]
  for month in 0..500 { levels.push(model.add(levels[month], walk)) }
  model.observe(levels[each(0, 250, 500)], walk, 1.0)
  if order == "newest first" { levels.reverse() }
  if order == "shuffled" { rng.shuffle(edit levels) }

  var applied = 0
  for level in levels + levels {
    _ = model.estimate(level)
    applied += model.path.size
  }

  expect applied == 500
}

test "adding to a long series applies no earlier rule" {
  var model = Model.new()
  var last = model.start(0.0, 1.0)
  for _ in 0..500 {
    last = model.add(last, walk)
    expect model.path.is_empty()
  }
}

// `path` is left holding the nodes whose leaps had to be worked out for the second quantity.
test "finding where each month meets the next works out each leap once" {
  lag = each(1, 12)  // Each month follows from the one that's this far back.
  var model = Model.new(), worked_out = 0
  var levels = List.filled_by(lag, _ => model.start(0.0, 1.0))
  for month in 0..500 { levels.push(model.add(levels[month], walk)) }
  for month in 1..levels.size {
    _ = model.find_meeting_point(levels[month - 1].slot, levels[month].slot)
    worked_out += model.path.size
  }

  expect worked_out == 500
}
