// Numbers that have the digits of an F64, and round like one, but don't underflow or overflow.
//
// A model multiplies slopes over its whole history, so ordinary inputs soon lead to numbers that an
// F64 can't hold, and a later rule may scale those back into range.

import bytes { Bytes }

// The number `digits * unit^scale`. Each has just one form, and those from about 1e-29 to 1e29 have
// a scale of 0. The scale saturates as a float's exponent does, but a rule only moves it by about a
// dozen, so no history is long enough to get there.
pub type Wide { digits: F64, pub readonly scale: Int }
  claim is_in_band(@digits) or (@digits.bits() == 0 and @scale == 0)

// Saves hold these fields, so a change to the unit or the band needs a new version of their format.
pub Wide is Bytes

// The unit is 2^192, and the band is from 2^-96 up to 2^96. Scaling by a power of 2 changes no
// digit.
const unit_bits = 192
const unit = 6.277101735386681e57
const unit_cubed = unit * unit * unit
const band_top = 7.922816251426434e28
const band_bottom = 1.0 / band_top

fn is_in_band(digits: F64) -> Bool { band_bottom <= digits.abs() < band_top }

pub const zero = Wide { digits: 0.0, scale: 0 }

pub fn Wide.of(x: F64) -> Wide {
  proved require x.is_finite()
  claim result.sign() == sign_of(x)
  claim if has_all_digits(x) { result.rounded() == x }
  claim if has_all_digits(x) { result.is_zero() or result.is_normal() }
  claim if x.abs() < band_top { result.scale <= 0 }

  if is_in_band(x) { return Wide { digits: x, scale: 0 } }
  if x == 0.0 { return zero }

  // x is `normal * 2^shift`.
  (normal, shift) = if x.abs() < F64.smallest_normal() {
    (count_of_smallest(x), -1074)
  } else {
    (x, 0)
  }

  scale = (exponent_of(normal) + shift + unit_bits / 2).floor_div(unit_bits)
  Wide { digits: shifted_by(normal, shift - scale * unit_bits), scale }
}

// Returns none for a float that would need scaling.
pub fn Wide.unscaled(x: F64) -> Wide? {
  if is_in_band(x) { Wide { digits: x, scale: 0 } } else if x == 0.0 { zero } else { none }
}

// Returns a float that's too small to be normal, in units of the smallest float, which is 2^-1074.
fn count_of_smallest(x: F64) -> F64 {
  proved require 0.0 < x.abs() < F64.smallest_normal()
  claim 1.0 <= result.abs() <= 1e16, sign_of(result) == sign_of(x)

  count = Int(x.bits() & ((1 << 52) - 1))
  if x < 0.0 { -F64(count) } else { F64(count) }
}

// Whether a float is 0 or normal. One that's closer to 0 than about 2e-308 has fewer digits.
pub spec fn has_all_digits(x: F64) -> Bool { x == 0.0 or x.abs() >= F64.smallest_normal() }

// Returns the nearest F64, or an infinity if the number is too large for one.
pub fn Wide.rounded(self) -> F64 {
  claim if @sign() >= 0 { result >= 0.0 }
  claim if @scale <= 4 { result.is_finite() }
  claim if @scale > 0 { result.abs() >= band_top }

  if @scale == 0 { return @digits }

  // Every number whose scale is beyond 7 either way rounds to 0 or to an infinity.
  shift = @scale.clamp(-7, 7) * unit_bits
  exponent = exponent_of(@digits) + shift
  if exponent > max_exponent {
    if @is_negative() { -F64.infinity() } else { F64.infinity() }
  } else if exponent < min_exponent {
    shifted_by(@digits, shift + 3 * unit_bits) / unit_cubed  // Only the division rounds.
  } else {
    shifted_by(@digits, shift)
  }
}

// A normal float is `2^exponent` times a number from 1 up to 2, with an exponent in this range.
const min_exponent = -1022
const max_exponent = 1023

fn exponent_of(x: F64) -> Int { Int((x.bits() >> 52) & 0x7ff) - max_exponent }

// Returns `x * 2^shift`, where both that and `x` are normal. It changes just the exponent's bits,
// since the prover can't tell that `ldexp` or a multiplication would be exact.
fn shifted_by(x: F64, shift: Int) -> F64 {
  proved require min_exponent <= exponent_of(x) <= max_exponent
  proved require min_exponent <= exponent_of(x) + shift <= max_exponent

  F64.from_bits(x.bits() +% (u64.wrap(shift) <<% 52))
}

pub fn Wide.is_zero(self) -> Bool { @digits == 0.0 }

pub fn Wide.is_negative(self) -> Bool { @digits < 0.0 }

// Compares two numbers' sizes, whatever their signs.
pub fn Wide.is_smaller_than(self, other: Wide) -> Bool {
  if @scale == other.scale { return @digits.abs() < other.digits.abs() }

  @is_zero() or (not other.is_zero() and @scale < other.scale)
}

// Whether two numbers differ by less than this part of the second one's size.
pub fn Wide.is_near(self, other: Wide, part: F64) -> Bool {
  if @scale == other.scale {
    return (@digits - other.digits).abs() < part * other.digits.abs()
  }

  not other.is_zero() and (@over(other).rounded() - 1.0).abs() < part
}

pub spec fn Wide.sign(self) -> Int { sign_of(@digits) }

spec fn sign_of(x: F64) -> Int {
  if x > 0.0 { 1 } else if x < 0.0 { -1 } else { 0 }
}

// Compares two numbers that aren't negative.
pub spec fn Wide.is_at_least(self, other: Wide) -> Bool {
  other.is_zero()
    or (@sign() > 0
      and (@scale > other.scale or (@scale == other.scale and @digits >= other.digits)))
}

pub proof fn rounding_keeps_order(larger: Wide, smaller: Wide) {
  require larger.sign() >= 0, smaller.sign() >= 0, larger.is_at_least(smaller)
  require smaller.is_zero() or smaller.is_normal()
  claim larger.rounded() >= smaller.rounded()
}

spec fn Wide.exponent(self) -> Int { exponent_of(@digits) + @scale * unit_bits }

spec fn Wide.is_normal(self) -> Bool { min_exponent <= @exponent() <= max_exponent }

pub fn Wide.plus(self, other: Wide) -> Wide {
  claim if other.is_zero() { identical(result, self) }
  claim if @is_zero() { identical(result, other) }
  claim if @sign() == other.sign() { result.sign() == @sign() }
  claim if @sign() >= 0 and other.sign() >= 0 and other.scale < Int.max_value() {
    result.is_at_least(other)
  }

  if @scale == other.scale { return normalized(@digits + other.digits, @scale) }

  if other.is_zero() { return self }
  if @is_zero() { return other }
  (larger, smaller) = if @scale > other.scale { (self, other) } else { (other, self) }
  if smaller.scale < larger.scale - 1 { return larger }
  normalized(larger.digits + smaller.digits / unit, larger.scale)
}

pub fn Wide.minus(self, other: Wide) -> Wide {
  claim if identical(self, other) { result.is_zero() }

  if @scale == other.scale { return normalized(@digits - other.digits, @scale) }

  if other.is_zero() { self } else { @plus(Wide { ..other, digits: -other.digits }) }
}

pub fn Wide.times(self, other: Wide) -> Wide {
  claim result.sign() == @sign() * other.sign()

  normalized(@digits * other.digits, @scale.saturating_add(other.scale))
}

// Returns `factor * (factor * self) + other`, with fewer checks if none of them is scaled.
pub inline fn Wide.times_square_plus(self, factor: Wide, other: Wide) -> Wide {
  claim if @sign() >= 0 and other.sign() >= 0 {
    result.sign() == max(@sign() * factor.sign().abs(), other.sign())
      and (other.scale == Int.max_value() or result.is_at_least(other))
  }

  claim if @scale <= 0 and factor.scale <= 0 and other.scale <= 0 { result.scale <= 4 }

  if (@scale | factor.scale | other.scale) == 0 {
    digits = factor.digits * (factor.digits * @digits) + other.digits
    if is_in_band(digits) { return Wide { digits, scale: 0 } }
  }

  factor.times(factor.times(self)).plus(other)
}

pub fn Wide.over(self, other: Wide) -> Wide {
  proved require not other.is_zero()
  claim result.sign() == @sign() * other.sign()

  normalized(@digits / other.digits, @scale.saturating_sub(other.scale))
}

// A sum, a product or a quotient of digits is either 0, or within one unit of the band.
fn normalized(digits: F64, scale: Int) -> Wide {
  proved require digits.abs() <= 1e58
  claim result.sign() == if digits.abs() < 1e-58 { 0 } else { sign_of(digits) }

  if is_in_band(digits) {
    Wide { digits, scale }
  } else if digits.abs() < 1e-58 {
    zero
  } else if digits.abs() < 1.0 {
    Wide { digits: digits * unit, scale: scale.saturating_sub(1) }
  } else {
    Wide { digits: digits / unit, scale: scale.saturating_add(1) }
  }
}
