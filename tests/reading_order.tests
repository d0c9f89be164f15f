// Reads noisy chains at any time and in any order. A mean is held to a billionth of the size that
// it has now, where the other random tests go by the largest that it has had.

import forget { Estimate, Model, Quantity, Rule }
import random { Rng }
import ./common { is_within, rounding_per_step, tolerance }
import ./exact { Reference }

const level = 100.0  // Every reading is about this large.

// Months go by their numbers, and the start is month 0.
type Chain { model: Model, months: Map<Int, Quantity>, latest: Int = 0 }

fn Chain.new(start: Estimate) -> Chain {
  var model = Model.new()
  first = model.start(start.mean, start.variance)
  Chain { model, months: Map.of_pairs([(0, first)]) }
}

fn Chain.extend(edit self, rule: Rule) {
  @months[@latest + 1] = @model.add(@months[@latest], rule)
  @latest += 1
}

fn Chain.collect(edit self) { @model.collect(@months.values()) }

fn Chain.restore(edit self) {
  names = Map.of(@months.keys(), month => ("{month}", @months[month]))
  (model, held) = Model.restore(@model.save(names))
  @model = model
  for month in @months.keys() { @months[month] = held["{month}"] }
}

fn pick(edit rng: Rng, choices: [F64]) -> F64 { choices[rng.below(choices.size)] }

fn pick_reading(edit rng: Rng) -> F64 { level + F64(rng.between(-40, 40)) / 8.0 }

fn pick_start(edit rng: Rng) -> Estimate {
  spread = pick(edit rng, [5.0, 1e10, 1e20, 1e45])
  Estimate { mean: pick(edit rng, [0.0, level, 3.0 * spread]), variance: spread * spread }
}

fn run_short_chain(seed: u32) {
  var rng = random.new(seed)
  var farthest = 0.0  // The most standard errors that any mean has been from 0.

  // With negative slopes or offsets, a mean can be the small difference of ordinary numbers.
  can_cancel = rng.below(2) == 0
  start = pick_start(edit rng)
  var chain = Chain.new(start), reference = Reference.new(), done = Set<Int>()
  reference.start(start.mean, start.variance)
  for _ in 0..24 {
    month = chain.months.keys()[rng.below(chain.months.size)]
    match rng.below(10) {
      0..=4 if chain.latest < 10 => {
        var rule = Rule {
          slope: pick(edit rng, [1.03, 0.5, 30.0, 1e4, 1e9, 1e-3, 1e-9]),
          noise_variance: pick(edit rng, [0.25, 1.0, 40.0, 1e-6, 1e20]),
        }

        if can_cancel {
          rule.slope = rule.slope.copysign(rng.normal())
          rule.offset = F64(rng.between(-50, 50))
        }

        reference.add(chain.latest, rule)
        chain.extend(rule)
      }
      5 => {
        if month != chain.latest { _ = chain.months.swap_remove(month) }
        chain.collect()
      }
      6 => chain.restore()
      else => {
        survey = Rule { noise_variance: pick(edit rng, [4.0, 0.01]) }
        value = pick_reading(edit rng)
        chain.model.observe(chain.months[month], survey, value)
        expect reference.observe(month, survey, value)
        done.add(month)
      }
    }

    exact = List.filled_by(chain.latest + 1, at => reference.estimate(at))
    for wanted in exact {
      farthest = max(farthest, wanted.mean.abs() / wanted.variance.sqrt())
    }

    for held, quantity in chain.months {
      if not done.has(held) { continue }
      size = max(exact[held].mean.abs(), if can_cancel { level } else { 0.0 })
      slack = rounding_per_step * farthest * exact[held].variance.sqrt()
      expect is_within(chain.model.estimate(quantity), exact[held], tolerance * size + slack)
    }
  }
}

test "a month that has been read has its exact estimate, however large it was" (seed: u32) {
  run_short_chain(seed)
}

test "so does one whose mean is a tiny part of its standard error" { run_short_chain(65280) }

// Here a mean may fall by a few percent at a time, with a collection after each fall.
test "a long chain's estimates don't depend on when its months are read" (seed: u32) {
  count = 250
  survey = Rule { noise_variance: 4.0 }
  var rng = random.new(seed)
  start = pick_start(edit rng)
  slope = pick(edit rng, [1.2, 1.5, -1.3, 0.8])
  rule = Rule { slope, offset: pick(edit rng, [0.0, 7.0, -7.0]), noise_variance: 0.25 }
  readings = List.filled_by(count + 1, _ => pick_reading(edit rng))
  var prompt = Chain.new(start), late = Chain.new(start)
  for month, value in readings {
    prompt.model.observe(prompt.months[month], survey, value)
    prompt.extend(rule)
    late.extend(rule)
  }

  var order = List.filled_by(readings.size, month => month)
  match rng.below(3) {
    0 => order.reverse()
    1 => rng.shuffle(edit order)
    else => {}
  }

  pause_every = [1, 2, 50, count][rng.below(4)]
  for turn, month in order {
    late.model.observe(late.months[month], survey, readings[month])
    if turn % pause_every != 0 { continue }
    if rng.below(20) == 0 { late.restore() } else { late.collect() }
  }

  for month in 0..=count {
    wanted = prompt.model.estimate(prompt.months[month])
    found = late.model.estimate(late.months[month])
    expect is_within(found, wanted, tolerance * max(wanted.mean.abs(), level))
  }
}
