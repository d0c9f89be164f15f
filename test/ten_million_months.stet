// Checks that rounding hasn't built up past the stated tolerance after ten million months. The
// readings alternate between two held quantities, so their rule is turned around every month.

import forget { Model }
import /tests/common { exactly, require_close, walk }

const months = 10_000_000

fn main() -> u8 {
  var model = Model.new(), totals = [0, 0]
  first = model.start(0.0, 1.0)
  var last = model.add(first, walk)
  for month in 0..months {
    reading = 90 + month % 23
    totals[month % 2] += reading
    last = model.add(last, exactly)
    model.observe(if month % 2 == 0 { first } else { last }, walk, F64(reading))
    model.collect([first, last])
  }

  // With n readings of each, the pair's precision matrix is [[n + 2, -1], [-1, n + 1]].
  n = F64(months / 2)
  determinant = (n + 2.0) * (n + 1.0) - 1.0
  first_mean = ((n + 1.0) * F64(totals[0]) + F64(totals[1])) / determinant
  last_mean = (F64(totals[0]) + (n + 2.0) * F64(totals[1])) / determinant
  require_close(model.estimate(first), first_mean, (n + 1.0) / determinant)
  require_close(model.estimate(last), last_mean, (n + 2.0) / determinant)
  if model.size() == 2 { 0 } else { 1 }
}
