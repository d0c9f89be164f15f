// A job that runs once a month and exits. It restores its model from a file, absorbs the reading
// that it's given, and saves the model again.

import forget { Estimate, Model, Quantity, Rule }
import io

const growth = Rule { slope: 1.01, noise_variance: 0.25 }
const survey = Rule { noise_variance: 4.0 }

fn first_model() -> (Model, Map<Text, Quantity>) {
  var model = Model.new()
  base = model.start(mean: 100.0, variance: 25.0)
  (model, Map.of_pairs([("base", base), ("latest", base)]))
}

fn run_month(file: Path, reading: F64) {
  var latest = Estimate { mean: 0.0, variance: 0.0 }

  // Runs that overlap take turns. A crash leaves the old file or the new one, never a part.
  io.update(file, saved => {
    // Only a missing file starts a new model. A damaged one stops the job.
    var (model, held) = if saved is some(contents) {
      Model.restore(contents)
    } else {
      first_model()
    }

    held["latest"] = model.add(held["latest"], growth)
    model.observe(held["latest"], survey, reading)
    latest = model.estimate(held["latest"])
    model.save(held)
  })

  Console.print("{latest.mean.to_fixed(2)}, variance {latest.variance.to_fixed(2)}")
}

fn main() -> u8 {
  if Env.args() is [file, number] and number.to_float() is some(reading) {
    run_month("{file}", reading)
    return 0
  }

  Log.line("usage: monthly FILE READING")
  2
}
