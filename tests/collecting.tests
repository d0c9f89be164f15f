import forget { Estimate, Model, Rule }

const walk = Rule { noise_variance: 1.0 }

test "a dead branch is dropped, and its observation stays" {
  var model = Model.new()
  nation = model.start(10.0, 2.0)
  region = model.add(nation, walk)
  _ = model.add(region, walk)
  model.observe(region, walk, 14.0)
  model.observe(nation, walk, 12.0)
  model.collect([nation])
  expect model.size() == 1
  expect model.estimate(nation) == Estimate { mean: 12.0, variance: 0.5 }
}

test "holding nothing empties the model" {
  var model = Model.new()
  _ = model.add(model.start(0.0, 1.0), walk)
  model.collect([])
  expect model.size() == 0
}

test "a forgotten quantity isn't mistaken for the one that takes its memory" {
  var model = Model.new()
  gone = model.start(1.0, 1.0)
  model.collect([])
  fresh = model.start(2.0, 1.0)
  expect gone != fresh and not model.has(gone)
  expect model.estimate(gone) fails :forgotten
  expect model.add(gone, walk) fails :forgotten
  expect model.observe(gone, walk, 0.0) fails :forgotten
  expect model.collect([gone]) fails :forgotten
  expect model.estimate(fresh) == Estimate { mean: 2.0, variance: 1.0 }
}
