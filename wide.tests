import random { Rng }

expect unit == (1.0).ldexp(unit_bits) and band_top * band_top == unit

test "any float comes back as it was" (bits: u64) {
  x = F64.from_bits(bits)
  if x.is_finite() { expect Wide.of(x).rounded() == x }
}

test "each power of 2, and the float on either side of it, comes back as it was" {
  for exponent in -1074..=1023 {
    power = (1.0).ldexp(exponent)
    for x in [power.nextafter(0.0), power, -power.nextafter(F64.infinity())] {
      expect Wide.of(x).rounded() == x
    }
  }
}

test "a float that's too small to have all its digits comes back as it was" (bits: u64) {
  sign = each(1.0, -1.0)
  for width in 1..=52 {
    x = F64.from_bits(bits >> (64 - width)).copysign(sign)
    expect Wide.of(x).rounded() == x
  }
}

test "a number rounds as `ldexp` would round it, at every exponent" {
  x = each(1.0, -1.0, 1.5, 1.0 + F64.epsilon(), F64.epsilon() - 2.0)
  for exponent in -1600..=1600 { expect shifted(x, exponent).rounded() == x.ldexp(exponent) }
}

test "a number that's too large for a float rounds to an infinity, and one that's too small to 0" {
  var large = Wide.of(F64.max_value()), small = Wide.of(5e-324)
  for _ in 0..3000 {
    large = large.plus(large)
    small = small.over(Wide.of(2.0))
    expect large.rounded() == F64.infinity() and zero.minus(large).rounded() == -F64.infinity()
    expect small.rounded() == 0.0 and not small.is_zero()
  }
}

// Returns x * 2^exponent.
fn shifted(x: F64, exponent: Int) -> Wide {
  var result = Wide.of(x).times(Wide.of((1.0).ldexp(exponent % 1000)))
  for _ in 0..exponent.abs() / 1000 {
    result = result.times(Wide.of((1.0).ldexp(1000 * exponent.sign())))
  }

  result
}

// Half of these are within a few digits of 1, so that sums cancel and land on the band's edges.
fn pick_float(edit rng: Rng) -> F64 {
  near_one = 1.0 + F64(rng.between(-2, 2)) * F64.epsilon()
  size = if rng.below(2) == 0 {
    near_one
  } else {
    (1.0 + rng.float()).ldexp(rng.between(-450, 450))
  }

  if rng.below(16) == 0 { 0.0 } else { size.copysign(rng.normal()) }
}

test "arithmetic gives just the digits that a float would, at any scale" (seed: u32) {
  var rng = random.new(seed)
  for _ in 0..100 {
    (a, b) = (pick_float(edit rng), pick_float(edit rng))
    m = rng.between(-40, 40) * unit_bits / 2 + rng.between(-1, 1)
    n = rng.between(-4000, 4000)
    expect shifted(a, m).plus(shifted(b, m)) == shifted(a + b, m)
    expect shifted(a, m).minus(shifted(b, m)) == shifted(a - b, m)
    expect shifted(a, m).is_smaller_than(shifted(b, m)) == (a.abs() < b.abs())
    expect shifted(a, m).is_near(shifted(b, m), 0.75) == ((a - b).abs() < 0.75 * b.abs())
    expect shifted(a, m).times(shifted(b, n)) == shifted(a * b, m + n)
    (x, y) = (shifted(a, m), shifted(b, rng.below(2) * n))
    expect x.times_square_plus(y, x) == y.times(y.times(x)).plus(x)
    if b != 0.0 {
      expect shifted(a, m).over(shifted(b, n)) == shifted(a / b, m - n)
    }
  }
}
