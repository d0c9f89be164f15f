const walk = Rule { noise_variance: 1.0 }

test "a quantity follows its parent's estimate by its rule" {
  var model = Model.new()
  january = model.start(10.0, 3.0)
  february = model.add(january, Rule { slope: 2.0, offset: 1.0, noise_variance: 4.0 })
  march = model.add(february, walk)
  expect model.estimate(march) == Estimate { mean: 21.0, variance: 17.0 }
  expect model.estimate(january) == Estimate { mean: 10.0, variance: 3.0 }
  expect model.size() == 3
}

test "a number that isn't finite is refused" {
  bad = each(F64.nan(), F64.infinity(), -F64.infinity())
  var model = Model.new()
  first = model.start(0.0, 1.0)
  expect model.start(bad, 1.0) fails :not_finite
  expect model.start(0.0, bad) fails :not_finite
  expect model.add(first, Rule { ..walk, slope: bad }) fails :not_finite
  expect model.add(first, Rule { ..walk, offset: bad }) fails :not_finite
  expect model.add(first, Rule { noise_variance: bad }) fails :not_finite
  expect model.size() == 1
}

test "a negative variance is refused" {
  var model = Model.new()
  first = model.start(0.0, 1.0)
  expect model.start(0.0, -1e-300) fails :negative_variance
  expect model.add(first, Rule { noise_variance: -1.0 }) fails :negative_variance
  expect model.size() == 1
}

test "a quantity whose estimate would overflow is refused" {
  var model = Model.new()
  wide = model.start(0.0, 1e300)
  large = model.start(1e300, 0.0)
  expect model.add(each(wide, large), Rule { ..walk, slope: 1e10 }) fails :overflow
  expect model.size() == 2
}

test "an empty model has no quantities" {
  var other = Model.new(), empty = Model.new()
  expect empty.estimate(other.start(0.0, 1.0)) fails :forgotten
}
