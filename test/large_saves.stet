// Checks that saving and restoring take time in proportion to a model's size and its names. Each
// job takes about a second, where quadratic time would be most of an hour.

import forget { Estimate, Model, Quantity }
import /tests/common { walk }

const months = 1_000_000
const time_limit = 60s

type Failed { job: Text }

Failed is Shown {
  fn text(self) -> Text { "{@job}: wrong, or too slow" }
}

fn check(job: Str, run: fn() -> Bool fails forget.Problem) {
  start = Clock.monotonic()
  is_right = run()
  took = Clock.monotonic() - start
  Console.print("{job}: {took}")
  if not is_right or took > time_limit { fail Failed { job } }
}

fn main() {
  var model = Model.new()
  var levels: List<Quantity> = [model.start(0.0, 1.0)]
  for month in 0..months { levels.push(model.add(levels[month], walk)) }
  ends: Map<Text, Quantity> = Map.of_pairs([("first", levels[0]), ("last", levels[months])])

  check("the ends of a long chain", () => {
    saved = model.save(ends)
    var (restored, held) = Model.restore(saved)
    saved.size <= 509
      and restored.size() == 2
      and restored.estimate(held["last"]) == Estimate { mean: 0.0, variance: 1_000_001.0 }
  })

  check("no names", () => {
    saved = model.save(Map())
    var (restored, _) = Model.restore(saved)
    was_empty = restored.size() == 0
    first = restored.start(1.0, 2.0)
    saved.size <= 100 and was_empty and restored.has(first)
  })

  // Reading the last month turns the whole chain around, so that each parent follows its child.
  for read_month in [0, months] {
    model.observe(levels[read_month], walk, 1.0)
    check("a name for every month, after reading month {read_month}", () => {
      var names = Map<Text, Quantity>()
      for month, level in levels { names["{month}"] = level }
      var (restored, held) = Model.restore(model.save(names))
      restored.size() == levels.size and restored.estimate(held["7"]) == model.estimate(levels[7])
    })
  }

  model.collect(ends.values())
  check("many saves of a small model that once was large", () => {
    first = model.save(ends)
    deadline = Clock.monotonic() + time_limit
    for _ in 0..100_000 {
      if model.save(ends) != first or Clock.monotonic() > deadline { return false }
    }

    true
  })
}
