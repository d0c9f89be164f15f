// Checks that rounding hasn't built up past the stated tolerance after ten million months. The
// readings alternate between two held quantities, so their rule is turned around every month.

import forget { Estimate, Model, Rule }

const months = 10_000_000
const tolerance = 1e-9

fn is_close(found: Estimate, wanted: Estimate) -> Bool {
  Console.print("found {found}, wanted {wanted}")
  found.mean.is_near(wanted.mean, tolerance * wanted.mean.abs())
    and found.variance.is_near(wanted.variance, tolerance * wanted.variance)
}

fn main() -> u8 {
  var model = Model.new(), totals = [0, 0]
  first = model.start(0.0, 1.0)
  var last = model.add(first, Rule { noise_variance: 1.0 })
  for month in 0..months {
    reading = 90 + month % 23
    totals[month % 2] += reading
    last = model.add(last, Rule { noise_variance: 0.0 })
    model.observe(
      if month % 2 == 0 { first } else { last },
      Rule { noise_variance: 1.0 },
      F64(reading),
    )
    model.collect([first, last])
  }

  // With n readings of each, the pair's precision matrix is [[n + 2, -1], [-1, n + 1]].
  n = F64(months / 2)
  determinant = (n + 2.0) * (n + 1.0) - 1.0
  wanted_first = Estimate {
    mean: ((n + 1.0) * F64(totals[0]) + F64(totals[1])) / determinant,
    variance: (n + 1.0) / determinant,
  }

  wanted_last = Estimate {
    mean: (F64(totals[0]) + (n + 2.0) * F64(totals[1])) / determinant,
    variance: (n + 2.0) / determinant,
  }

  first_is_close = is_close(model.estimate(first), wanted_first)
  last_is_close = is_close(model.estimate(last), wanted_last)
  if first_is_close and last_is_close and model.size() == 2 { 0 } else { 1 }
}
