import random { Rng }

const one = Wide.of(1.0)

fn Fine.plus(self, shift: Wide) -> Fine { @moved(one, zero, Fine.of(shift)) }

test "a shift is passed on, however far it is below the last digit" {
  level = Fine.of(Wide.of(100.0))
  shift = Wide.of(each(3.0, -0.5, 1e-10, 1e-15, -1e-20, 1e-300))
  expect zero.moved(one, level, level.plus(shift)) == Fine.of(shift)
  expect level.plus(shift).head.rounded() == 100.0 + shift.rounded()
}

test "shifts that are each too small to show add up" {
  var sum = Fine.of(one)
  for _ in 0..1024 { sum = sum.plus(Wide.of(F64.epsilon() / 1024.0)) }
  expect sum == Fine.of(Wide.of(1.0 + F64.epsilon()))
}

fn pick_wide(edit rng: Rng) -> Wide { Wide.of(rng.normal().ldexp(rng.between(-60, 20))) }

test "plain floats and wide numbers give the same digits" (seed: u32) {
  var rng = random.new(seed)
  means = List.filled_by(3, _ => Fine.of(pick_wide(edit rng)).plus(pick_wide(edit rng)))
  slope = pick_wide(edit rng)
  factor = Wide.of((1.0).ldexp(rng.between(-1000, 1000)))
  scaled = means.map(mean => mean.times(factor))
  expect scaled[0].moved(slope, scaled[1], scaled[2])
    == means[0].moved(slope, means[1], means[2]).times(factor)
}
