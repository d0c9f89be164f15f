fn curve(mean: F64, variance: F64) -> Curve { Curve.of(Estimate { mean, variance }) }

fn link_at(rule: WideRule, anchor: F64, image: F64) -> Link {
  Link { rule, anchor: Fine.of(Wide.of(anchor)), image: Fine.of(Wide.of(image)) }
}

const parent = Curve.of(Estimate { mean: 10.0, variance: 3.0 })
const doubling = WideRule.of(Rule { slope: 2.0, offset: 1.0, noise_variance: 4.0 })

expect apply_rule(parent, doubling) == curve(21.0, 16.0)
expect follow_link(parent, link_at(doubling, 0.0, 1.0)) == curve(21.0, 16.0)
expect condition(parent, doubling, Wide.of(29.0)) == curve(13.0, 0.75)

test "a combined rule does the work of both" {
  second = WideRule.of(Rule { slope: -3.0, offset: 5.0, noise_variance: 0.5 })
  first = each(doubling, WideRule { ..doubling, offset: Wide.of(-8.0) })
  expect apply_rule(parent, combine(first, second)) == apply_rule(apply_rule(parent, first), second)
}

test "a link gives the same mean wherever it's anchored" {
  anchor = each(0.0, 0.25, 4.0, 10.0, 16.0, -16.0, 1e20, -1e300)
  expect follow_link(parent, link_at(doubling, anchor, 2.0 * anchor + 1.0)) == curve(21.0, 16.0)
}

test "an offset that disagrees with the link's point is ignored" {
  expect follow_link(parent, link_at(doubling, 100.0, 300.0)) == curve(120.0, 16.0)
}

test "an inverted rule leads back to the parent, and inverts to the first rule" {
  child = apply_rule(parent, doubling)
  backward = invert(parent, link_at(doubling, 0.0, 1.0))
  expect follow_link(child, backward) == parent
  expect invert(child, backward).rule.slope.rounded().is_near(2.0, 1e-15)
  expect follow_link(curve(0.0, 0.0), invert(child, backward)).rounded().mean.is_near(1.0, 1e-14)
  expect invert(child, backward).rule.offset.rounded().is_near(1.0, 1e-14)
  expect invert(child, backward).rule.noise_variance.rounded().is_near(4.0, 1e-15)
}

test "a child that ignores its parent says nothing about it" {
  unrelated = WideRule.of(Rule { slope: 0.0, offset: 7.0, noise_variance: each(0.0, 2.0) })
  expect condition(parent, unrelated, Wide.of(7.0)) == parent
}

test "a very vague parent takes the precision of its reading" {
  precise = WideRule.of(Rule { noise_variance: 1e-100 })
  expect condition(curve(0.0, 1e300), precise, Wide.of(5.0)) == curve(5.0, 1e-100)
}

test "a very precise parent isn't moved by a vague reading" {
  precise = curve(5.0, 1e-100)
  vague = WideRule.of(Rule { noise_variance: 1e300 })
  expect condition(precise, vague, Wide.of(9.0)).rounded() == precise.rounded()
}

test "a slope that fades rounds to 0, but can be scaled back up" {
  var rule = WideRule.of(Rule { noise_variance: 1.0 })
  for _ in 0..3000 {
    rule = combine(rule, WideRule.of(Rule { slope: 0.7, noise_variance: 1.0 }))
  }

  expect rule.slope.rounded() == 0.0
  for _ in 0..3000 {
    rule = combine(rule, WideRule.of(Rule { slope: 1.0 / 0.7, noise_variance: 1.0 }))
  }

  expect rule.slope.rounded().is_near(1.0, 1e-12)
}
