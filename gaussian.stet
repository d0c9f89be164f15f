// The arithmetic of bell curves that are joined by straight-line rules.
//
// No variance is ever found by subtracting, so rounding can't make one negative, and a small one
// keeps its precision beside a large one.

// The bell curve that describes a quantity.
pub data Estimate { mean: F64, variance: F64 }

// Says that a child is `slope * parent + offset`, plus independent noise whose mean is 0.
pub data Rule { slope: F64 = 1.0, offset: F64 = 0.0, noise_variance: F64 }

pub fn Estimate.is_finite(self) -> Bool { @mean.is_finite() and @variance.is_finite() }

pub fn Rule.is_finite(self) -> Bool {
  @slope.is_finite() and @offset.is_finite() and @noise_variance.is_finite()
}

// The claims below show that no step overflows on such numbers. Others are accepted too.
spec fn is_ordinary(x: F64) -> Bool { x == 0.0 or 1e-15 <= x.abs() <= 1e15 }

spec fn Estimate.is_ordinary(self) -> Bool {
  @mean.abs() <= 1e15 and is_ordinary(@variance) and @variance >= 0.0
}

spec fn Rule.is_ordinary(self) -> Bool {
  is_ordinary(@slope) and Estimate { mean: @offset, variance: @noise_variance }.is_ordinary()
}

// Whether no uncertainty is left. A variance below the smallest normal float has too few digits to
// divide by, so it counts as 0.
pub fn is_certain(estimate: Estimate) -> Bool { estimate.variance < F64.smallest_normal() }

// Returns the rule of a quantity that depends on nothing.
pub fn standalone(estimate: Estimate) -> Rule {
  Rule { slope: 0.0, offset: estimate.mean, noise_variance: estimate.variance }
}

// Returns the child's estimate, given its parent's.
pub fn predict(parent: Estimate, rule: Rule) -> Estimate {
  claim if not parent.variance < 0.0 and rule.noise_variance >= 0.0 { not result.variance < 0.0 }
  claim if parent.variance >= 0.0 and result.is_finite() { result.variance >= rule.noise_variance }
  claim if parent.is_ordinary() and rule.is_ordinary() { result.is_finite() }

  Estimate {
    mean: rule.slope * parent.mean + rule.offset,
    variance: rule.slope * (rule.slope * parent.variance) + rule.noise_variance,
  }
}

// A slope below this leaves a correlation of under 1e-10, even between a parent with the largest
// variance and a child with the smallest normal one.
const faintest_slope = 1e-318

// Returns one rule that has the effect of `first` followed by `second`.
pub fn combine(first: Rule, second: Rule) -> Rule {
  claim if first.offset == 0.0 and second.offset == 0.0 and result.is_finite() {
    result.offset == 0.0
  }

  claim if first.is_ordinary() and second.is_ordinary() { result.is_finite() }

  rest = predict(Estimate { mean: first.offset, variance: first.noise_variance }, second)

  // A fading slope would otherwise stick at the smallest subnormal float, where arithmetic is slow.
  product = first.slope * second.slope
  slope = if product.abs() < faintest_slope { 0.0 } else { product }
  Rule { slope, offset: rest.mean, noise_variance: rest.variance }
}

// Turns a rule around by Bayes' theorem. The result says how the parent depends on the child.
pub fn invert(parent: Estimate, rule: Rule) -> Rule {
  claim if parent.variance >= 0.0 and rule.noise_variance >= 0.0 { not result.noise_variance < 0.0 }
  claim if parent.mean == 0.0 and rule.offset == 0.0 and result.is_finite() { result.offset == 0.0 }
  claim if parent.is_ordinary() and rule.is_ordinary() { result.is_finite() }

  child = predict(parent, rule)
  if is_certain(child) { return standalone(parent) }

  // The two forms are equal, but the covariance can underflow where the gain doesn't.
  covariance = rule.slope * parent.variance
  gain = if covariance.abs() < F64.smallest_normal() and rule.slope.abs() < 1.0 {
    rule.slope / child.variance * parent.variance
  } else {
    covariance / child.variance
  }

  noise_share = rule.noise_variance / child.variance
  proof if parent.is_ordinary() and rule.is_ordinary() {
    prove child.variance >= 1e-46 by {
      cases rule.slope == 0.0, rule.slope > 0.0, parent.variance == 0.0, rule.noise_variance == 0.0
    }

    prove covariance.abs() <= 1e31
    prove gain.abs() <= 1e78
    prove 0.0 <= noise_share <= 1e62
    prove if rule.slope == 0.0 { noise_share >= 0.5 }
  }

  // The two forms are equal, but beside a very vague parent the noise's share can underflow.
  noise_variance = if noise_share >= 0.5 {
    parent.variance * noise_share
  } else {
    rule.noise_variance / rule.slope * gain
  }

  proof if parent.is_ordinary() and rule.is_ordinary() {
    prove (parent.mean * noise_share).abs() <= 1e78
    prove (gain * rule.offset).abs() <= 1e94
    prove (parent.mean * noise_share - gain * rule.offset).is_finite()
    prove if noise_share < 0.5 { (rule.noise_variance / rule.slope).abs() <= 1e31 }
    prove noise_variance.is_finite()
  }

  Rule { slope: gain, offset: parent.mean * noise_share - gain * rule.offset, noise_variance }
}

// Returns the parent's estimate once its child is known to be `value`.
pub fn condition(parent: Estimate, rule: Rule, value: F64) -> Estimate {
  predict(Estimate { mean: value, variance: 0.0 }, invert(parent, rule))
}
