// The textbook version of the model, to test the package against. It keeps the covariance of every
// pair of quantities as an exact fraction, and never forgets one.

import big { Integer }
import forget { Estimate, Rule }

// `Fraction.new` puts it in lowest terms.
type Fraction { top: Integer, bottom: Integer }

fn Fraction.new(top: Integer, bottom: Integer) -> Fraction {
  common = top.magnitude.gcd(bottom.magnitude).to_integer()
  Fraction { top: quotient(top, common), bottom: quotient(bottom, common) }
}

fn quotient(a: Integer, b: Integer) -> Integer {
  (a.div_rem_truncated(b) else panic("a fraction's bottom isn't 0")).quotient
}

fn fraction(x: F64) -> Fraction {
  (digits, exponent) = x.frexp()
  top = Integer.from_float(digits.ldexp(53)) else panic("the reference is given finite numbers")
  Fraction(top.shl(max(exponent - 53, 0)), Integer.from_int(1).shl(max(53 - exponent, 0)))
}

fn Fraction.plus(self, other: Fraction) -> Fraction {
  Fraction(@top.mul(other.bottom).add(other.top.mul(@bottom)), @bottom.mul(other.bottom))
}

fn Fraction.minus(self, other: Fraction) -> Fraction {
  @plus(Fraction { ..other, top: other.top.neg() })
}

fn Fraction.times(self, other: Fraction) -> Fraction {
  Fraction(@top.mul(other.top), @bottom.mul(other.bottom))
}

fn Fraction.over(self, other: Fraction) -> Fraction {
  Fraction(@top.mul(other.bottom), @bottom.mul(other.top))
}

fn Fraction.rounded(self) -> F64 {
  @top.divide_to_float(@bottom) else F64.infinity().copysign(F64(@top.sign() * @bottom.sign()))
}

// Returns the base-2 logarithm of its size, which a float can hold however large or small that is.
fn Fraction.log_size(self) -> F64 {
  bits = @top.magnitude.bit_length() - @bottom.magnitude.bit_length()
  near_one = Fraction { top: @top.shl(max(-bits, 0)), bottom: @bottom.shl(max(bits, 0)) }
  near_one.rounded().abs().log2() + F64(bits)
}

// Quantities are numbered from 0, in the order in which they were added. Row i of `covariances` has
// columns 0 to i.
pub type Reference { means: List<Fraction> = [], covariances: List<List<Fraction>> = [] }

pub fn Reference.new() -> Reference { Reference {} }

pub fn Reference.start(edit self, mean: F64, variance: F64) {
  @covariances.push(List.filled(@means.size, fraction(0.0)) + [fraction(variance)])
  @means.push(fraction(mean))
}

pub fn Reference.add(edit self, parent: Int, rule: Rule) {
  slope = fraction(rule.slope)
  var row = List.filled_by(@means.size, other => slope.times(@covariance(parent, other)))
  row.push(slope.times(row[parent]).plus(fraction(rule.noise_variance)))
  @covariances.push(row)
  @means.push(slope.times(@means[parent]).plus(fraction(rule.offset)))
}

// Adds the reading as one more quantity, and conditions the others on its value. Returns false, and
// changes nothing, if the reading's variance is 0.
pub fn Reference.observe(edit self, quantity: Int, rule: Rule, value: F64) -> Bool {
  @add(quantity, rule)
  expected = @means.pop() else panic("it was just added")
  shared = @covariances.pop() else panic("it was just added")
  variance = shared[@means.size]
  if variance.top.is_zero() { return false }

  for i in 0..@means.size {
    gain = shared[i].over(variance)
    @means[i] = @means[i].plus(gain.times(fraction(value).minus(expected)))
    for j in 0..=i {
      @covariances[i][j] = @covariances[i][j].minus(gain.times(shared[j]))
    }
  }

  true
}

pub fn Reference.estimate(self, quantity: Int) -> Estimate {
  Estimate { mean: @means[quantity].rounded(), variance: @covariance(quantity, quantity).rounded() }
}

pub fn Reference.change(self, from: Int, to: Int) -> Estimate {
  shared = @covariance(from, to)
  variance = @covariance(from, from).plus(@covariance(to, to)).minus(shared).minus(shared)
  Estimate { mean: @means[to].minus(@means[from]).rounded(), variance: variance.rounded() }
}

pub fn Reference.log_mean(self, quantity: Int) -> F64 { @means[quantity].log_size() }

// Returns the log size of the slope of the rule that would lead straight from `other` to
// `quantity`.
pub fn Reference.log_steepness(self, quantity: Int, other: Int) -> F64 {
  if @covariance(other, other).top.is_zero() { return -F64.infinity() }
  @covariance(quantity, other).log_size() - @covariance(other, other).log_size()
}

fn Reference.covariance(self, a: Int, b: Int) -> read Fraction {
  @covariances[max(a, b)][min(a, b)]
}

test "the reference agrees with a case that was worked by hand" {
  var reference = Reference.new()
  reference.start(10.0, 3.0)
  reference.add(0, Rule { slope: 2.0, offset: 1.0, noise_variance: 2.0 })
  expect reference.observe(1, Rule { noise_variance: 2.0 }, 29.0)
  expect reference.estimate(0) == Estimate { mean: 13.0, variance: 0.75 }
  expect reference.estimate(1) == Estimate { mean: 28.0, variance: 1.75 }
  expect reference.change(0, 1) == Estimate { mean: 15.0, variance: 1.0 }
}
