// Checks that saving and restoring take time in proportion to a model's size and its names. Each
// job takes about a second, where quadratic time would be most of an hour.

import forget { Estimate, Model, Quantity }
import ./deadline { Deadline }
import /tests/common { walk }

const months = 1_000_000

fn check(job: Str, run: fn(Deadline) -> Bool fails forget.Problem) {
  deadline = Deadline(job, limit: 60s)
  if not run(deadline) { panic("{job}: wrong") }
  deadline.check()
}

fn main() {
  var model = Model.new()
  var levels: List<Quantity> = [model.start(0.0, 1.0)]
  for month in 0..months { levels.push(model.add(levels[month], walk)) }
  ends: Map<Text, Quantity> = Map.of_pairs([("first", levels[0]), ("last", levels[months])])

  check("the ends of a long chain", _ => {
    saved = model.save(ends)
    var (restored, held) = Model.restore(saved)
    saved.size <= 509
      and restored.size() == 2
      and restored.estimate(held["last"]) == Estimate { mean: 0.0, variance: 1_000_001.0 }
  })

  check("no names", _ => {
    saved = model.save(Map())
    var (restored, _) = Model.restore(saved)
    was_empty = restored.size() == 0
    first = restored.start(1.0, 2.0)
    saved.size <= 100 and was_empty and restored.has(first)
  })

  // Reading the last month turns the whole chain around, so that each parent follows its child.
  for read_month in [0, months] {
    model.observe(levels[read_month], walk, 1.0)
    check("a name for every month, after reading month {read_month}", _ => {
      var names = Map<Text, Quantity>()
      for month, level in levels { names["{month}"] = level }
      var (restored, held) = Model.restore(model.save(names))
      restored.size() == levels.size and restored.estimate(held["7"]) == model.estimate(levels[7])
    })
  }

  model.collect(ends.values())
  check("many saves of a small model that once was large", deadline => {
    first = model.save(ends)
    for _ in 0..100_000 {
      if model.save(ends) != first { return false }
      deadline.check()
    }

    true
  })
}
