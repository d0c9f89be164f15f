// Prints each month-on-month change with its standard error.

import forget { Model, Rule }

fn main() {
  var model = Model.new()
  var latest = model.start(mean: 100.0, variance: 25.0)
  for reading in [102.0, 104.5, 103.9] {
    previous = latest
    latest = model.add(previous, Rule { slope: 1.01, noise_variance: 0.25 })
    model.observe(latest, Rule { noise_variance: 4.0 }, reading)

    change = model.change(from: previous, to: latest)  // Ask before `previous` is forgotten.
    Console.print("{change.mean.to_fixed(2)}, standard error {change.variance.sqrt().to_fixed(2)}")
    model.collect([latest])
  }
}
