fn curve(mean: F64, variance: F64) -> Curve { Curve.of(Estimate { mean, variance }) }

const parent = Curve.of(Estimate { mean: 10.0, variance: 3.0 })
const doubling = Link.of(Rule { slope: 2.0, offset: 1.0, noise_variance: 4.0 })

expect predict(parent, doubling) == curve(21.0, 16.0)
expect condition(parent, doubling, Wide.of(29.0)) == curve(13.0, 0.75)

test "a combined rule does the work of both" {
  second = Link.of(Rule { slope: -3.0, offset: 5.0, noise_variance: 0.5 })
  first = each(doubling, doubling.centered_on(Wide.of(4.0)))
  expect predict(parent, combine(first, second)) == predict(predict(parent, first), second)
}

test "an inverted rule leads back to the parent, and inverts to the first rule" {
  child = predict(parent, doubling)
  backward = invert(parent, doubling)
  expect predict(child, backward) == parent
  expect invert(child, backward).slope.rounded().is_near(2.0, 1e-15)
  expect predict(curve(0.0, 0.0), invert(child, backward)).mean.rounded().is_near(1.0, 1e-14)
  expect invert(child, backward).noise_variance.rounded().is_near(4.0, 1e-15)
}

test "a child that ignores its parent says nothing about it" {
  unrelated = Link.of(Rule { slope: 0.0, offset: 7.0, noise_variance: each(0.0, 2.0) })
  expect condition(parent, unrelated, Wide.of(7.0)) == parent
}

test "a very vague parent takes the precision of its reading" {
  precise = Link.of(Rule { noise_variance: 1e-100 })
  expect condition(curve(0.0, 1e300), precise, Wide.of(5.0)) == curve(5.0, 1e-100)
}

test "a very precise parent isn't moved by a vague reading" {
  precise = curve(5.0, 1e-100)
  expect condition(precise, Link.of(Rule { noise_variance: 1e300 }), Wide.of(9.0)) == precise
}

test "a slope that fades rounds to 0, but can be scaled back up" {
  var link = Link.of(Rule { noise_variance: 1.0 })
  for _ in 0..3000 {
    link = combine(link, Link.of(Rule { slope: 0.7, noise_variance: 1.0 }))
  }

  expect link.slope.rounded() == 0.0
  for _ in 0..3000 {
    link = combine(link, Link.of(Rule { slope: 1.0 / 0.7, noise_variance: 1.0 }))
  }

  expect link.slope.rounded().is_near(1.0, 1e-12)
}
