// A statistics agency tracks a price index for a century, from one noisy survey a month. It holds
// the base month, which later surveys go on revising, and the latest month.

import forget { Estimate, Model, Rule }
import random

const growth = Rule { slope: 1.002, noise_variance: 0.25 }
const survey = Rule { noise_variance: 4.0 }

fn describe(estimate: Estimate) -> Text {
  "{estimate.mean.to_fixed(2).pad_start(7)} ± {estimate.variance.sqrt().to_fixed(2)}"
}

fn main() {
  var rng = random.new(2027), truth = 103.0
  var model = Model.new()
  base = model.start(100.0, 25.0)
  var latest = base

  Console.print("month     truth          latest      base month  in memory")
  for month in 1..=1200 {
    truth = growth.slope * truth + growth.noise_variance.sqrt() * rng.normal()
    reading = truth + survey.noise_variance.sqrt() * rng.normal()

    latest = model.add(latest, growth)
    model.observe(latest, survey, reading)
    model.collect([base, latest])

    if month is 1 | 2 | 3 | 12 | 120 | 1200 {
      columns = [
        "{month}".pad_start(5),
        truth.to_fixed(2).pad_start(8),
        describe(model.estimate(latest)),
        describe(model.estimate(base)),
        "{model.size()}".pad_start(9),
      ]

      Console.print(columns.join("  "))
    }
  }
}
