// Times the package on four shapes of model, each with ten million quantities.

import forget { Estimate, Model, Quantity, Rule }

const total = 10_000_000
const trend = Rule { slope: 0.98, offset: 2.0, noise_variance: 0.5 }
const survey = Rule { noise_variance: 4.0 }

fn reading(month: Int) -> F64 { F64(95 + month % 11) }

// Each month, adds to every series and observes it, and then collects.
fn run_series(count: Int, holds_start: Bool) -> Estimate {
  var model = Model.new()
  var held = List.filled_by(count, _ => model.start(100.0, 25.0))
  if holds_start { held.append(copy held) }
  for month in 0..total / count {
    for edit latest in held[..count] {
      latest = model.add(latest, trend)
      model.observe(latest, survey, reading(month))
    }

    model.collect(held)
  }

  model.estimate(held[0])
}

// Keeps a whole history, revises every month of it, and then collects it all at once.
fn run_history() -> Estimate {
  var model = Model.new()
  var levels: List<Quantity> = [model.start(100.0, 25.0)]
  for month in 0..total {
    levels.push(model.add(levels[month], trend))
    model.observe(levels[month + 1], survey, reading(month))
  }

  for level in levels { _ = model.estimate(level) }
  model.collect([levels[0], levels[total]])
  model.estimate(levels[total])
}

fn time(name: Str, run: fn() -> Estimate fails forget.Problem) {
  start = Clock.monotonic()
  estimate = run()
  nanoseconds = (Clock.monotonic() - start).float_seconds() * 1e9 / F64(total)
  Console.print("{name}: {nanoseconds.to_fixed(0)} ns a quantity, mean {estimate.mean.to_fixed(4)}")
}

fn main() {
  time("one series", () => run_series(1, false))
  time("one series and its start", () => run_series(1, true))
  time("100,000 series", () => run_series(100_000, false))
  time("one whole history", () => run_history())
}
