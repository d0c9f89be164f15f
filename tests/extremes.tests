// Gives the package any floats at all. It may refuse them, but it mustn't give a nonsensical
// answer, and a refusal mustn't cost it a quantity.

import forget { Estimate, Model, Problem, Quantity, Rule }
import random

const sizes: List<F64> = [0.0, 5e-324, 1e-300, 1e-160, 1e-20, 1.0, 3.0, 1e20, 1e160, 1e308]

// The u8 picks one of the held quantities.
type Step = start(F64, F64) | add(u8, Rule) | observe(u8, Rule, F64) | forget(u8)

// Returns the quantities that are held afterward.
fn apply(edit model: Model, held: [Quantity], step: Step) -> List<Quantity> {
  var next = copy held
  match step {
    :start(mean, variance) => next.push(model.start(mean, variance))
    :add(pick, rule) => next.push(model.add(held[Int(pick) % held.size], rule))
    :observe(pick, rule, value) => model.observe(held[Int(pick) % held.size], rule, value)
    :forget(pick) => {
      if held.size > 1 { _ = next.swap_remove(Int(pick) % held.size) }
      model.collect(next)
    }
  }

  next
}

fn check_steps(steps: [Step]) {
  var model = Model.new()
  var held: List<Quantity> = [model.start(0.0, 1.0)]
  for step in steps {
    size = model.size()
    held = apply(edit model, held, step) catch _ {
      expect model.size() == size
      copy held
    }

    for quantity in held {
      check_answer(() => model.estimate(quantity))
      check_answer(() => model.change(held[0], quantity))
    }
  }
}

fn check_answer(ask: fn() -> Estimate fails Problem) {
  answer = ask() catch problem {
    expect problem == :overflow
    return
  }

  expect answer.mean.is_finite() and answer.variance.is_finite() and answer.variance >= 0.0
}

test "any numbers give a sane answer or a refusal" (steps: List<Step>) { check_steps(steps) }

fn pick_size(edit rng: random.Rng) -> F64 { sizes[rng.below(sizes.size)] }

fn pick_signed(edit rng: random.Rng) -> F64 { pick_size(edit rng).copysign(rng.normal()) }

fn pick_step(edit rng: random.Rng) -> Step {
  pick = u8(rng.below(256))
  value = pick_signed(edit rng)
  slope = pick_signed(edit rng)
  offset = pick_signed(edit rng)
  rule = Rule { slope, offset, noise_variance: pick_size(edit rng) }
  match rng.below(8) {
    0 => :start(value, rule.noise_variance)
    1..=4 => :add(pick, rule)
    5 | 6 => :observe(pick, rule, value)
    else => :forget(pick)
  }
}

test "huge and tiny numbers give a sane answer or a refusal" (seed: u32) {
  var rng = random.new(seed)
  check_steps(List.filled_by(60, _ => pick_step(edit rng)))
}
