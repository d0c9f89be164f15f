// The arithmetic of bell curves that are joined by straight-line rules.
//
// No variance is ever found by subtracting, so rounding can't make one negative, and a small one
// keeps its precision beside a large one. All the working is in wide numbers, so no step can fail.

import ./wide { Wide }

// The bell curve that describes a quantity.
pub data Estimate { mean: F64, variance: F64 }

// Says that a child is `slope * parent + offset`, plus independent noise whose mean is 0.
pub data Rule { slope: F64 = 1.0, offset: F64 = 0.0, noise_variance: F64 }

pub fn Estimate.is_finite(self) -> Bool { @mean.is_finite() and @variance.is_finite() }

pub fn Rule.is_finite(self) -> Bool {
  @slope.is_finite() and @offset.is_finite() and @noise_variance.is_finite()
}

// The claims show that applying a rule to such numbers never overflows. Others are accepted too.
spec fn is_ordinary_size(x: F64) -> Bool { x == 0.0 or 1e-15 <= x.abs() <= 1e15 }

pub spec fn Estimate.is_ordinary(self) -> Bool {
  @mean.abs() <= 1e15 and is_ordinary_size(@variance) and @variance >= 0.0
}

pub spec fn Rule.is_ordinary(self) -> Bool {
  is_ordinary_size(@slope) and Estimate { mean: @offset, variance: @noise_variance }.is_ordinary()
}

// An Estimate, in wide numbers.
pub type Curve { pub readonly mean: Wide, pub readonly variance: Wide }
  claim @variance.sign() >= 0

// A Rule, in wide numbers. It says that a child is `slope * (parent - anchor) + offset`, plus
// noise. The anchor could be folded into the offset, but that would round, and a long run of steep
// slopes would multiply the error. This way, a parent that's at the anchor gives just the offset.
pub type Link {
  pub readonly slope: Wide,
  pub readonly anchor: Wide = wide.zero,
  pub readonly offset: Wide,
  pub readonly noise_variance: Wide,
}
  claim @noise_variance.sign() >= 0

pub fn Curve.of(estimate: Estimate) -> Curve {
  proved require estimate.is_finite(), estimate.variance >= 0.0

  Curve { mean: Wide.of(estimate.mean), variance: Wide.of(estimate.variance) }
}

pub fn Link.of(rule: Rule) -> Link {
  proved require rule.is_finite(), rule.noise_variance >= 0.0

  Link {
    slope: Wide.of(rule.slope),
    offset: Wide.of(rule.offset),
    noise_variance: Wide.of(rule.noise_variance),
  }
}

// Returns a link with no offset or anchor.
pub fn Link.centered(slope: Wide, noise_variance: Wide) -> Link {
  proved require noise_variance.sign() >= 0

  Link { slope, offset: wide.zero, noise_variance }
}

pub fn Curve.rounded(self) -> Estimate {
  Estimate { mean: @mean.rounded(), variance: @variance.rounded() }
}

pub fn Curve.fits_floats(self) -> Bool { @rounded().is_finite() }

pub fn Curve.is_certain(self) -> Bool { @variance.is_zero() }

pub fn Curve.with_mean(self, mean: Wide) -> Curve { Curve { ..self, mean } }

pub fn Curve.negated(self) -> Curve {
  claim result.rounded().mean == -@rounded().mean, identical(result.variance, @variance)

  @with_mean(wide.zero.minus(@mean))
}

// Returns a link with the same slope and noise, which gives a mean of 0 for a parent at `anchor`.
pub fn Link.centered_on(self, anchor: Wide) -> Link { Link { ..self, anchor, offset: wide.zero } }

// Whether a parent's mean of 0 gives its child a mean of 0, with no term to round.
pub spec fn Link.is_centered(self) -> Bool { @anchor.is_zero() and @offset.is_zero() }

// The link from a quantity to itself.
pub const identity = Link.of(Rule { noise_variance: 0.0 })

// Returns the link of a quantity that depends on nothing.
pub fn standalone(curve: Curve) -> Link {
  Link { slope: wide.zero, offset: curve.mean, noise_variance: curve.variance }
}

// Returns what's left of a link without its parent's part, which undoes `standalone`.
pub fn Link.own_part(self) -> Curve { Curve { mean: @offset, variance: @noise_variance } }

// Returns the child's curve, given its parent's.
pub fn predict(parent: Curve, link: Link) -> Curve {
  // Rounding never loses the last of an uncertainty.
  claim result.is_certain()
    == (link.noise_variance.is_zero() and (link.slope.is_zero() or parent.is_certain()))

  Curve {
    mean: link.slope.times(parent.mean.minus(link.anchor)).plus(link.offset),
    variance: link.slope.times(link.slope.times(parent.variance)).plus(link.noise_variance),
  }
}

// Applying a rule never gives a variance below its noise variance.
pub proof fn noise_is_a_floor(parent: Curve, rule: Rule) {
  require rule.is_finite(), rule.noise_variance >= 0.0, wide.has_all_digits(rule.noise_variance)
  claim predict(parent, Link.of(rule)).rounded().variance >= rule.noise_variance

  wide.rounding_keeps_order(predict(parent, Link.of(rule)).variance, Wide.of(rule.noise_variance))
}

// Applying a rule to ordinary numbers never overflows, for a new quantity or a reading's forecast.
pub proof fn ordinary_numbers_fit(parent: Curve, rule: Rule) {
  require parent.rounded().is_ordinary(), rule.is_ordinary()
  claim predict(parent, Link.of(rule)).fits_floats()

  link = Link.of(rule)
  prove parent.mean.scale <= 0, parent.variance.scale <= 0
  prove link.slope.scale <= 0, link.offset.scale <= 0, link.noise_variance.scale <= 0
  prove predict(parent, link).mean.scale <= 4, predict(parent, link).variance.scale <= 4
}

// Returns one link that has the effect of `first` followed by `second`.
pub fn combine(first: Link, second: Link) -> Link {
  claim if first.is_centered() and second.is_centered() { result.is_centered() }

  // Rounding never cuts a quantity off from its ancestor, or loses the noise between them.
  claim result.slope.is_zero() == (first.slope.is_zero() or second.slope.is_zero())
  claim result.noise_variance.is_zero()
    == (second.noise_variance.is_zero()
      and (second.slope.is_zero() or first.noise_variance.is_zero()))

  rest = standalone(predict(first.own_part(), second))
  Link { ..rest, slope: first.slope.times(second.slope), anchor: first.anchor }
}

// Turns a link around by Bayes' theorem. The result says how the parent depends on the child.
pub fn invert(parent: Curve, link: Link) -> Link {
  claim if parent.mean.is_zero() and link.is_centered() { result.is_centered() }
  claim identical(predict(predict(parent, link), result).mean, parent.mean)

  // Rounding never cuts a parent off from its child, or ties it exactly to a noisy one.
  claim result.slope.is_zero() == (link.slope.is_zero() or parent.is_certain())
  claim result.noise_variance.is_zero()
    == (parent.is_certain() or (link.noise_variance.is_zero() and not link.slope.is_zero()))

  child = predict(parent, link)
  if child.is_certain() { return standalone(parent) }

  Link {
    slope: link.slope.times(parent.variance).over(child.variance),
    anchor: child.mean,
    offset: parent.mean,
    noise_variance: parent.variance.times(link.noise_variance.over(child.variance)),
  }
}

// Returns the parent's curve once its child is known to be `value`.
pub fn condition(parent: Curve, link: Link, value: Wide) -> Curve {
  predict(Curve { mean: value, variance: wide.zero }, invert(parent, link))
}

// Returns the curve of `second` minus `first`. Its variance is only right if they're independent.
pub fn difference(first: Curve, second: Curve) -> Curve {
  Curve { mean: second.mean.minus(first.mean), variance: second.variance.plus(first.variance) }
}

// Returns the slope and the noise of the link from a parent to its second child minus its first.
pub fn gap(first: Link, second: Link) -> Link {
  Link.centered(second.slope.minus(first.slope), second.noise_variance.plus(first.noise_variance))
}
