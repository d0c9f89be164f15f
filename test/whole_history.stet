// Checks that building, reading and collecting a whole history take linear time. That's well under
// a second for a million months, where quadratic time would be most of an hour.

import forget { Model, Quantity }
import ./deadline { Deadline }
import /tests/common { exactly, tolerance, walk }

const months = 1_000_000

fn main() -> u8 {
  deadline = Deadline("building, reading and collecting a history")
  var model = Model.new()
  var levels: List<Quantity> = [model.start(0.0, 1.0)]
  for month in 0..months {
    levels.push(model.add(levels[month], walk))
    deadline.check()
  }

  // This turns every rule around, and fixes the last month at its own number plus 1.
  model.observe(levels[months], exactly, F64(months + 1))
  for month, level in levels {
    wanted = F64(month + 1)
    if not model.estimate(level).mean.is_near(wanted, tolerance * wanted) {
      Log.line("month {month} has the wrong mean")
      return 1
    }

    deadline.check()
  }

  model.observe(levels[0], walk, 1.0)
  model.collect([levels[0], levels[months / 2]])
  deadline.check()
  if model.size() == 2 { 0 } else { 1 }
}
