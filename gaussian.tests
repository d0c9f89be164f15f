const parent = Estimate { mean: 10.0, variance: 3.0 }
const doubling = Rule { slope: 2.0, offset: 1.0, noise_variance: 4.0 }

expect predict(parent, doubling) == Estimate { mean: 21.0, variance: 16.0 }
expect condition(parent, doubling, 29.0) == Estimate { mean: 13.0, variance: 0.75 }

test "a combined rule does the work of both" {
  second = Rule { slope: -3.0, offset: 5.0, noise_variance: 0.5 }
  expect predict(parent, combine(doubling, second)) == predict(predict(parent, doubling), second)
}

test "an inverted rule leads back to the parent, and inverts to the first rule" {
  child = predict(parent, doubling)
  backward = invert(parent, doubling)
  expect predict(child, backward) == parent
  expect invert(child, backward).slope.is_near(2.0, 1e-15)
  expect invert(child, backward).offset.is_near(1.0, 1e-14)
  expect invert(child, backward).noise_variance.is_near(4.0, 1e-15)
}

test "a child that ignores its parent says nothing about it" {
  unrelated = Rule { slope: 0.0, offset: 7.0, noise_variance: each(0.0, 2.0) }
  expect condition(parent, unrelated, 7.0) == parent
}

test "a very vague parent takes the precision of its reading" {
  vague = Estimate { mean: 0.0, variance: 1e300 }
  precise = Rule { noise_variance: 1e-100 }
  expect condition(vague, precise, 5.0) == Estimate { mean: 5.0, variance: 1e-100 }
}

test "a very precise parent isn't moved by a vague reading" {
  precise = Estimate { mean: 5.0, variance: 1e-100 }
  expect condition(precise, Rule { noise_variance: 1e300 }, 9.0) == precise
}

test "a slope that fades reaches 0" {
  fading = Rule { slope: 0.7, noise_variance: 1.0 }
  var rule = fading
  for _ in 0..3000 { rule = combine(rule, fading) }
  expect rule.slope == 0.0
}
