// Checks that building, reading and collecting a whole history take linear time. That's well under
// a second for a million months, where quadratic time would be most of an hour.

import forget { Model, Quantity }
import /tests/common { exactly, tolerance, walk }

const months = 1_000_000
const time_limit = 30s

fn main() -> u8 {
  deadline = Clock.monotonic() + time_limit
  var model = Model.new()
  var levels: List<Quantity> = [model.start(0.0, 1.0)]
  for month in 0..months {
    levels.push(model.add(levels[month], walk))
    if Clock.monotonic() > deadline { return too_slow("adding") }
  }

  // This turns every rule around, and fixes the last month at its own number plus 1.
  model.observe(levels[months], exactly, F64(months + 1))
  for month, level in levels {
    wanted = F64(month + 1)
    if not model.estimate(level).mean.is_near(wanted, tolerance * wanted) {
      Log.line("month {month} has the wrong mean")
      return 1
    }

    if Clock.monotonic() > deadline { return too_slow("reading") }
  }

  model.observe(levels[0], walk, 1.0)
  model.collect([levels[0], levels[months / 2]])
  if Clock.monotonic() > deadline { return too_slow("collecting") }
  if model.size() == 2 { 0 } else { 1 }
}

fn too_slow(job: Str) -> u8 {
  Log.line("{job} was still going after {time_limit}")
  1
}
