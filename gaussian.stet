// The arithmetic of bell curves that are joined by straight-line rules.
//
// No variance is ever found by subtracting, so rounding can't make one negative, and a small one
// keeps its precision beside a large one. All the working is in wide numbers, so no step can fail.

import ./fine { Fine }
import ./wide { Wide }

// The bell curve that describes a quantity.
pub data Estimate { mean: F64, variance: F64 }

// Says that a child is `slope * parent + offset`, plus independent noise whose mean is 0.
pub data Rule { slope: F64 = 1.0, offset: F64 = 0.0, noise_variance: F64 }

pub fn Estimate.is_finite(self) -> Bool { @mean.is_finite() and @variance.is_finite() }

pub fn Rule.is_finite(self) -> Bool {
  @slope.is_finite() and @offset.is_finite() and @noise_variance.is_finite()
}

// The claims show that applying a rule to such numbers never overflows. Others are accepted too.
spec fn is_ordinary_size(x: F64) -> Bool { x == 0.0 or 1e-15 <= x.abs() <= 1e15 }

pub spec fn Estimate.is_ordinary(self) -> Bool {
  @mean.abs() <= 1e15 and is_ordinary_size(@variance) and @variance >= 0.0
}

pub spec fn Rule.is_ordinary(self) -> Bool {
  is_ordinary_size(@slope) and Estimate { mean: @offset, variance: @noise_variance }.is_ordinary()
}

// An Estimate, in wide numbers.
pub type Curve { pub readonly mean: Fine, pub readonly variance: Wide }
  claim @variance.sign() >= 0

// A Rule, in wide numbers.
pub type WideRule {
  pub readonly slope: Wide,
  pub readonly offset: Wide,
  pub readonly noise_variance: Wide,
}
  claim @noise_variance.sign() >= 0

// How a node depends on its parent. It's a rule, and a point on that rule's line: a parent whose
// mean is `anchor` gives its child the mean `image`.
//
// The point and the offset say the same in exact arithmetic, but each is only precise near itself.
// Working from the point passes on just the parent's shift, with no rounding error for a long run
// of steep slopes to multiply. Working from the offset keeps the digits of a mean that has fallen
// far below its anchor.
pub data Link { rule: WideRule, anchor: Fine = fine.zero, image: Fine }

pub fn Curve.of(estimate: Estimate) -> Curve {
  proved require estimate.is_finite(), estimate.variance >= 0.0

  Curve { mean: Fine.of(Wide.of(estimate.mean)), variance: Wide.of(estimate.variance) }
}

pub fn WideRule.new(slope: Wide, offset: Wide, noise_variance: Wide) -> WideRule {
  proved require noise_variance.sign() >= 0

  WideRule { slope, offset, noise_variance }
}

pub fn WideRule.of(rule: Rule) -> WideRule {
  proved require rule.is_finite(), rule.noise_variance >= 0.0

  WideRule(Wide.of(rule.slope), Wide.of(rule.offset), Wide.of(rule.noise_variance))
}

pub fn Curve.rounded(self) -> Estimate {
  Estimate { mean: @mean.head.rounded(), variance: @variance.rounded() }
}

pub fn Curve.fits_floats(self) -> Bool { @rounded().is_finite() }

pub fn Curve.is_certain(self) -> Bool { @variance.is_zero() }

pub fn Curve.with_mean(self, mean: Fine) -> Curve { Curve { ..self, mean } }

pub fn Curve.negated(self) -> Curve {
  claim result.rounded().mean == -@rounded().mean, identical(result.variance, @variance)

  @with_mean(Fine.of(wide.zero.minus(@mean.head)))
}

// The rule from a quantity to itself.
pub const identity = WideRule.of(Rule { noise_variance: 0.0 })

// Returns the link of a quantity that depends on nothing.
pub fn standalone(curve: Curve) -> Link {
  Link { rule: WideRule(wide.zero, curve.mean.head, curve.variance), image: curve.mean }
}

// Returns what's left of a link without its parent's part, which undoes `standalone`.
pub fn Link.own_part(self) -> Curve { Curve { mean: @image, variance: @rule.noise_variance } }

fn WideRule.mean_for(self, parent: Wide) -> Wide { @slope.times(parent).plus(@offset) }

inline fn WideRule.variance_for(self, parent: Wide) -> Wide {
  parent.times_square_plus(@slope, @noise_variance)
}

// Whether the child is certain in exact arithmetic. Rounding never loses the last of an
// uncertainty.
spec fn WideRule.gives_certainty(self, parent: Curve) -> Bool {
  @noise_variance.is_zero() and (@slope.is_zero() or parent.is_certain())
}

// Returns the curve of a new child or a reading, given its parent's. Those have no link yet, so the
// mean is worked out from the offset.
pub fn apply_rule(parent: Curve, rule: WideRule) -> Curve {
  claim result.is_certain() == rule.gives_certainty(parent)

  Curve {
    mean: Fine.of(rule.mean_for(parent.mean.head)),
    variance: rule.variance_for(parent.variance),
  }
}

// Returns the curve of a child that's linked already, given its parent's. Unlike `apply_rule`, it
// gives back the link's image exactly if the parent hasn't moved from the anchor.
pub inline fn follow_link(parent: Curve, link: Link) -> Curve {
  claim result.is_certain() == link.rule.gives_certainty(parent)
  claim if identical(parent.mean, link.anchor) { identical(result.mean, link.image) }

  Curve { mean: link.mean_for(parent.mean), variance: link.rule.variance_for(parent.variance) }
}

// Returns the child's mean. It passes on the parent's shift from the anchor, unless the parent has
// fallen toward 0 and the offset can give a more precise answer.
inline fn Link.mean_for(self, parent: Fine) -> Fine {
  claim if identical(parent, @anchor) { identical(result, @image) }

  if parent == @anchor {
    @image
  } else if parent.head.is_smaller_than(@anchor.head) and @slope_to_offset() is some(slope) {
    @fallen_mean(parent, slope)
  } else {
    @image.moved(@rule.slope, @anchor, parent)
  }
}

// A fall of less than half the anchor cancels at most one bit of the slope's term, so the point is
// still about as precise as the offset. Each further halving would cancel another bit.
const short_fall = 0.5

// The image's rounding error has to shrink as the mean does. After a long fall, working from the
// offset leaves that error behind. But a mean can also fall a little at a time, with a new anchor
// after each fall. So a short fall heads straight for the offset, which scales the error down too.
inline fn Link.fallen_mean(self, parent: Fine, slope_to_offset: Wide) -> Fine {
  if parent.head.is_near(@anchor.head, short_fall) {
    @image.moved(slope_to_offset, @anchor, parent)
  } else {
    Fine.of(@rule.mean_for(parent.head))
  }
}

// This is README.md's tolerance. Using a slope that's further than this from the rule's own would
// put a shift outside it.
const slope_tolerance = 1e-9

// Returns the slope from the link's point to its offset, if a falling mean should head there.
inline fn Link.slope_to_offset(self) -> Wide? {
  proved require not @anchor.head.is_zero()

  // An offset that's as large as the slope's term is no more precise than the point.
  rise = @image.head.minus(@rule.offset)
  if not @rule.offset.is_smaller_than(rise) { return none }

  // The two can disagree after large offsets have cancelled, and then it's the point that's right.
  slope = rise.over(@anchor.head)
  if slope.is_near(@rule.slope, slope_tolerance) { slope } else { none }
}

// Applying a rule never gives a variance below its noise variance.
pub proof fn noise_is_a_floor(parent: Curve, rule: Rule) {
  require rule.is_finite(), rule.noise_variance >= 0.0, wide.has_all_digits(rule.noise_variance)
  claim apply_rule(parent, WideRule.of(rule)).rounded().variance >= rule.noise_variance

  child = apply_rule(parent, WideRule.of(rule))
  wide.rounding_keeps_order(child.variance, Wide.of(rule.noise_variance))
}

// Applying a rule to ordinary numbers never overflows, for a new quantity or a reading's forecast.
pub proof fn ordinary_numbers_fit(parent: Curve, rule: Rule) {
  require parent.rounded().is_ordinary(), rule.is_ordinary()
  claim apply_rule(parent, WideRule.of(rule)).fits_floats()

  wide_rule = WideRule.of(rule)
  prove parent.mean.head.scale <= 0, parent.variance.scale <= 0
  prove wide_rule.slope.scale <= 0, wide_rule.offset.scale <= 0, wide_rule.noise_variance.scale <= 0
  child = apply_rule(parent, wide_rule)
  prove child.mean.head.scale <= 4, child.variance.scale <= 4
}

// Returns one rule that has the effect of `first` followed by `second`.
pub fn combine(first: WideRule, second: WideRule) -> WideRule {
  // Rounding never cuts a quantity off from its ancestor, or loses the noise between them.
  claim result.slope.is_zero() == (first.slope.is_zero() or second.slope.is_zero())
  claim result.noise_variance.is_zero()
    == (second.noise_variance.is_zero()
      and (second.slope.is_zero() or first.noise_variance.is_zero()))

  WideRule {
    slope: first.slope.times(second.slope),
    offset: second.mean_for(first.offset),
    noise_variance: second.variance_for(first.noise_variance),
  }
}

// Turns a link around by Bayes' theorem. The result says how the parent depends on the child.
pub fn invert(parent: Curve, link: Link) -> Link {
  spec slope = link.rule.slope
  spec noise_variance = link.rule.noise_variance

  claim identical(follow_link(follow_link(parent, link), result).mean, parent.mean)

  // Rounding never cuts a parent off from its child, or ties it exactly to a noisy one.
  claim result.rule.slope.is_zero() == (slope.is_zero() or parent.is_certain())
  claim result.rule.noise_variance.is_zero()
    == (parent.is_certain() or (noise_variance.is_zero() and not slope.is_zero()))

  child = follow_link(parent, link)
  if child.is_certain() { return Link { ..standalone(parent), anchor: child.mean } }

  // The offset is a weighted sum, and not the difference of two means that may both be huge.
  gain = link.rule.slope.times(parent.variance).over(child.variance)
  weight = link.rule.noise_variance.over(child.variance)
  offset = weight.times(parent.mean.head).minus(gain.times(link.rule.offset))
  rule = WideRule(gain, offset, parent.variance.times(weight))
  Link { rule, anchor: child.mean, image: parent.mean }
}

// Returns the parent's curve once its child is known to be `value`.
pub fn condition(parent: Curve, rule: WideRule, value: Wide) -> Curve {
  // Taking the offset from the value keeps the digits of a mean that's far smaller than both.
  scaling = WideRule { ..rule, offset: wide.zero }
  link = Link { rule: scaling, anchor: parent.mean, image: parent.mean.times(rule.slope) }
  child = Curve { mean: Fine.of(value.minus(rule.offset)), variance: wide.zero }
  follow_link(child, invert(parent, link))
}

// Returns the curve of `second` minus `first`, for two that are independent. For two that share an
// ancestor, only its mean is right, and `change_rule` gives the variance.
pub fn independent_change(first: Curve, second: Curve) -> Curve {
  Curve {
    mean: Fine.of(second.mean.head.minus(first.mean.head)),
    variance: second.variance.plus(first.variance),
  }
}

// Takes the rules from one ancestor down to two quantities, and returns the rule from that ancestor
// to the second minus the first. It's only good for a variance, since it leaves out the offsets.
pub fn change_rule(first: WideRule, second: WideRule) -> WideRule {
  WideRule(
    second.slope.minus(first.slope),
    wide.zero,
    second.noise_variance.plus(first.noise_variance),
  )
}
