// Checks that reading every month-on-month change of a history takes linear time. That's under a
// second for a million months, where quadratic time would be minutes or hours.

import forget { Model, Quantity, Rule }
import ./deadline { Deadline }
import /tests/common { move_root, require_close }

const months = 1_000_000
const drift = Rule { offset: 0.5, noise_variance: 1.0 }

// `wanted` gives the change from each of the levels to the next.
fn read_changes(edit model: Model, levels: [Quantity], wanted: fn(Int) -> (F64, F64)) {
  deadline = Deadline("reading changes")
  for month in 0..levels.size - 1 {
    (mean, variance) = wanted(month)
    require_close(model.change(levels[month], levels[month + 1]), mean, variance)
    deadline.check()
  }
}

fn read_chain() {
  var model = Model.new()
  var levels: List<Quantity> = [model.start(0.0, 1.0)]
  for month in 0..months { levels.push(model.add(levels[month], drift)) }
  read_changes(edit model, levels, _ => (0.5, 1.0))
  require_close(model.change(levels[0], levels[months]), 500_000.0, 1_000_000.0)

  move_root(edit model, levels[months / 2])  // This turns half of the rules around.
  read_changes(edit model, levels.reversed(), _ => (-0.5, 1.0))
  require_close(model.change(levels[0], levels[months]), 500_000.0, 1_000_000.0)

  // A region's months aren't neighbors, since each hangs from the nation's.
  region = levels.map(level => model.add(level, drift))
  read_changes(edit model, region, _ => (0.5, 3.0))
}

// Each month follows from the same month a year before. If the first twelve follow from one start,
// neighboring months only meet there. Otherwise they're in separate series.
fn read_seasons(has_one_start: Bool) {
  var model = Model.new()
  var levels = if has_one_start {
    start = model.start(100.0, 25.0)
    List.filled_by(12, _ => model.add(start, drift))
  } else {
    List.filled_by(12, _ => model.start(0.0, 0.0))
  }

  for month in 0..months { levels.push(model.add(levels[month], drift)) }
  if has_one_start {
    require_close(model.change(levels[0], levels[1]), 0.0, 2.0)
    require_close(model.change(levels[11], levels[12]), 0.5, 3.0)
    require_close(model.change(levels[599_998], levels[599_999]), 0.0, 100_000.0)
  }

  first_year_variance = if has_one_start { 2.0 } else { 0.0 }
  read_changes(edit model, levels, month => {
    (year, next_year) = (F64(month / 12), F64((month + 1) / 12))
    (0.5 * (next_year - year), year + next_year + first_year_variance)
  })
}

fn main() {
  read_chain()
  read_seasons(has_one_start: false)
  read_seasons(has_one_start: true)
}
