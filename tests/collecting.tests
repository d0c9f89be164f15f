import forget { Estimate, Model, Rule }
import ./common { walk }

test "a dead branch is dropped, and its observation stays" {
  var model = Model.new()
  nation = model.start(10.0, 2.0)
  region = model.add(nation, walk)
  _ = model.add(region, walk)
  model.observe(region, walk, 14.0)
  model.observe(nation, walk, 12.0)
  model.collect([nation])
  expect model.size() == 1
  expect model.estimate(nation) == Estimate { mean: 12.0, variance: 0.5 }
}

test "holding nothing empties the model" {
  var model = Model.new()
  _ = model.add(model.start(0.0, 1.0), walk)
  model.collect([])
  expect model.size() == 0
}

test "a forgotten quantity isn't mistaken for the one that takes its memory" {
  var model = Model.new()
  gone = model.start(1.0, 1.0)
  model.collect([])
  fresh = model.start(2.0, 1.0)
  expect gone != fresh and not model.has(gone)
  expect model.estimate(gone) fails :forgotten
  expect model.add(gone, walk) fails :forgotten
  expect model.observe(gone, walk, 0.0) fails :forgotten
  expect model.collect([gone]) fails :forgotten
  expect model.estimate(fresh) == Estimate { mean: 2.0, variance: 1.0 }
}

test "a chain between two held quantities becomes one rule" {
  var model = Model.new()
  first = model.start(0.0, 4.0)
  var last = first
  for _ in 0..12 { last = model.add(last, Rule { ..walk, offset: 1.0 }) }
  model.collect([first, last])
  expect model.size() == 2
  expect model.estimate(last) == Estimate { mean: 12.0, variance: 16.0 }
  model.observe(last, Rule { noise_variance: 0.0 }, 20.0)
  expect model.estimate(first) == Estimate { mean: 2.0, variance: 3.0 }
}

test "a forgotten parent remains for three children, but not for two, which still share news" {
  var model = Model.new()
  nation = model.start(10.0, 1.0)
  regions = List.filled_by(3, _ => model.add(nation, walk))
  model.collect(regions)
  expect model.size() == 4 and not model.has(nation)
  model.collect(regions[..2])
  expect model.size() == 2
  model.observe(regions[1], Rule { noise_variance: 0.0 }, 14.0)
  expect model.estimate(regions[0]) == Estimate { mean: 12.0, variance: 1.5 }
}

test "a chain is shortened even if a float can't hold its combined slope" {
  var model = Model.new()
  zero = model.start(0.0, 0.0)
  steep = Rule { slope: 1e200, noise_variance: 0.0 }
  last = model.add(model.add(zero, steep), steep)
  model.collect([zero, last])
  expect model.size() == 2 and model.estimate(last) == Estimate { mean: 0.0, variance: 0.0 }
  model.collect([last])
  expect model.size() == 1 and model.estimate(last) == Estimate { mean: 0.0, variance: 0.0 }
}

// The interest just equals the payment. The combined slope passes 1e308 after 3,180 months.
test "a balance that's known exactly stays in constant memory" {
  var model = Model.new()
  first = model.start(100.0, 0.0)
  var last = first
  for _ in 0..5000 {
    last = model.add(last, Rule { slope: 1.25, offset: -25.0, noise_variance: 0.0 })
    model.collect([first, last])
  }

  expect model.size() == 2 and model.estimate(last) == Estimate { mean: 100.0, variance: 0.0 }
}

test "a mean that's out of range at a collection can come back, and spoils no other" {
  var model = Model.new()
  small = model.start(0.0, 1.0)
  large = model.add(small, Rule { ..walk, slope: 4.0 })
  below = model.add(large, Rule { ..walk, slope: 0.25 })
  model.observe(small, walk, 1e308)
  model.collect([small, large, below])
  expect model.estimate(small) == Estimate { mean: 5e307, variance: 0.5 }
  expect model.estimate(large) fails :overflow
  expect model.estimate(below) == Estimate { mean: 5e307, variance: 1.5625 }
  model.observe(small, Rule { noise_variance: 0.0 }, 2.5e307)
  expect model.estimate(large) == Estimate { mean: 1e308, variance: 1.0 }
}

test "after a refused collection, a quantity in a chain still informs the one below it" {
  var model = Model.new()
  first = model.start(0.0, 1.0)
  middle = model.add(first, walk)
  last = model.add(middle, walk)
  gone = model.start(0.0, 0.0)
  model.collect([first, middle, last])
  expect model.collect([first, last, gone]) fails :forgotten
  model.observe(middle, Rule { noise_variance: 0.0 }, 6.0)
  expect model.estimate(last) == Estimate { mean: 6.0, variance: 1.0 }
}
