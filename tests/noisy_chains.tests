// Chains whose rules all have noise, which are read at any time and in any order. A mean may be
// huge for a while, and is held to a billionth of the size that it has once it's read. The other
// random tests go by the largest that it has had.

import forget { Estimate, Model, Quantity, Rule }
import random { Rng }
import ./common { is_close, is_within, rounding_per_step, tolerance }
import ./exact { Reference }

const level = 100.0  // Every reading is about this large.
const survey = Rule { noise_variance: 4.0 }
const growth = Rule { slope: 1.03, noise_variance: 0.25 }

// Returns a model that hasn't been read, with its start and then each month.
fn unread_history(rule: Rule, count: Int) -> (Model, List<Quantity>) {
  var model = Model.new()
  var months: List<Quantity> = [model.start(100.0, 25.0)]
  for month in 0..count { months.push(model.add(months[month], rule)) }
  (model, months)
}

type Order = forward | backward | evens_first

fn read_all(edit model: Model, months: [Quantity], order: Order) {
  var due = List.filled_by(months.size - 1, at => at + 1)
  match order {
    :forward => {}
    :backward => due.reverse()
    :evens_first => due.sort_by(month => month % 2)
  }

  for month in due { model.observe(months[month], survey, F64(100 + month % 5)) }
}

test "a century that's added first and read afterward has the true estimates" {
  var (model, months) = unread_history(growth, 1200)
  read_all(edit model, months, each(Order.all))
  expect is_close(model.estimate(months[0]), 88.8345572946, 0.9373784593)
  expect is_close(model.estimate(months[600]), 100.4935237172, 0.4854345505)
  expect is_close(model.estimate(months[1200]), 112.5125351779, 0.9678621650)

  change = model.change(months[1199], months[1200])
  expect "{change.mean.to_fixed(9)}, {change.variance.to_fixed(9)}" == "2.517808356, 0.236023475"
}

test "a longer, slower history that's read afterward has the true estimates" {
  var (model, months) = unread_history(Rule { ..growth, slope: 1.01 }, 3650)
  read_all(edit model, months, each(Order.all))
  expect is_close(model.estimate(months[0]), 97.4625816109, 1.0322541550)
  expect is_close(model.estimate(months[3650]), 105.5183435826, 0.9104535526)
}

fn restored(model: Model, pair: [Quantity]) -> (Model, List<Quantity>) {
  (copied, held) = Model.restore(model.save(Map.of_pairs([("a", pair[0]), ("b", pair[1])])))
  (copied, [held["a"], held["b"]])
}

fn read_pair(take model: Model, pair: [Quantity]) -> List<Estimate> {
  model.observe(pair[0], survey, 104.0)
  model.observe(pair[1], survey, 100.0)
  pair.map(month => model.estimate(month))
}

test "two huge months can be read after a collection or a restore" {
  var (model, months) = unread_history(growth, 1200)
  (copied, held) = restored(model, months[1199..])
  model.collect(months[1199..])
  found = read_pair(model, months[1199..])
  expect found.map(month => "{month.mean.to_fixed(8)}, {month.variance.to_fixed(8)}")
    == ["100.54629368, 2.00150702", "103.35311293, 2.11622869"]
  expect read_pair(copied, held) == found
}

type Pause = nothing | collection | restore

test "a vague start keeps its reading, whether it's read first or last" {
  var model = Model.new()
  var ends = List.filled(2, model.start(0.0, each(1e36, 1e40)))
  for _ in 0..60 {
    ends[1] = model.add(ends[1], Rule { slope: 0.5, offset: 50.0, noise_variance: 1.0 })
    model.collect(ends)
  }

  (first, readings) = (each(0, 1), [102.5, 101.0])
  model.observe(ends[first], Rule { noise_variance: 1.0 }, readings[first])
  match each(Pause.all) {
    :nothing => {}
    :collection => model.collect(ends)
    :restore => (model, ends) = restored(model, ends)
  }

  model.observe(ends[1 - first], Rule { noise_variance: 1.0 }, readings[1 - first])
  expect is_close(model.estimate(ends[0]), 102.5, 1.0)
  expect is_close(model.estimate(ends[1]), 100.571428571, 4.0 / 7.0)
}

test "a vague start with a huge mean takes its first reading" {
  var model = Model.new()
  start = model.start(1e20, 1e40)
  model.observe(start, Rule { noise_variance: 1.0 }, 102.5)
  expect is_close(model.estimate(start), 102.5, 1.0)
}

fn read_regions(take model: Model, north: Quantity, south: Quantity) -> List<Estimate> {
  expect model.size() == 2
  model.observe(north, survey, 101.0)
  model.observe(south, survey, 106.0)
  [model.estimate(north), model.estimate(south), model.change(north, south)]
}

test "two regions of a huge month can be read after a collection or a restore" {
  var (model, months) = unread_history(growth, 600)
  regions = [-2.0, 2.0].map(offset => model.add(months[600], Rule { offset, noise_variance: 1.0 }))
  (copied, held) = restored(model, regions)
  model.collect(regions)
  found = read_regions(model, regions[0], regions[1])
  expect is_close(found[0], 101.4000001364, 2.4)
  expect is_close(found[1], 105.6000001364, 2.4)
  expect is_close(found[2], 4.2, 1.6)
  expect read_regions(copied, held[0], held[1]) == found
}

test "a month that's too uncertain for a float can be added once the one before is read" {
  var (model, months) = unread_history(growth, 11_949)
  last = months[11_949]
  expect model.add(last, growth) fails :overflow
  expect model.size() == 11_950
  model.observe(last, survey, 100.0)
  expect is_close(model.estimate(last), 100.0, 4.0)
  expect is_close(model.estimate(model.add(last, growth)), 103.0, 4.4936)
}

// Months go by their numbers, and the start is month 0.
type Chain { model: Model, months: Map<Int, Quantity>, latest: Int = 0 }

fn Chain.new(start: Estimate) -> Chain {
  var model = Model.new()
  first = model.start(start.mean, start.variance)
  Chain { model, months: Map.of_pairs([(0, first)]) }
}

fn Chain.extend(edit self, rule: Rule) {
  @months[@latest + 1] = @model.add(@months[@latest], rule)
  @latest += 1
}

fn Chain.collect(edit self) { @model.collect(@months.values()) }

fn Chain.restore(edit self) {
  names = Map.of(@months.keys(), month => ("{month}", @months[month]))
  (model, held) = Model.restore(@model.save(names))
  @model = model
  for month in @months.keys() { @months[month] = held["{month}"] }
}

fn pick(edit rng: Rng, choices: [F64]) -> F64 { choices[rng.below(choices.size)] }

fn pick_reading(edit rng: Rng) -> F64 { level + F64(rng.between(-40, 40)) / 8.0 }

fn pick_start(edit rng: Rng) -> Estimate {
  spread = pick(edit rng, [5.0, 1e10, 1e20, 1e45])
  Estimate { mean: pick(edit rng, [0.0, level, 3.0 * spread]), variance: spread * spread }
}

fn run_short_chain(seed: u32) {
  var rng = random.new(seed)
  var farthest = 0.0  // The most standard errors that any mean has been from 0.

  // With negative slopes or offsets, a mean can be the small difference of ordinary numbers.
  can_cancel = rng.below(2) == 0
  start = pick_start(edit rng)
  var chain = Chain.new(start), reference = Reference.new(), done = Set<Int>()
  reference.start(start.mean, start.variance)
  for _ in 0..24 {
    month = chain.months.keys()[rng.below(chain.months.size)]
    match rng.below(10) {
      0..=4 if chain.latest < 10 => {
        var rule = Rule {
          slope: pick(edit rng, [1.03, 0.5, 30.0, 1e4, 1e9, 1e-3, 1e-9]),
          noise_variance: pick(edit rng, [0.25, 1.0, 40.0, 1e-6, 1e20]),
        }

        if can_cancel {
          rule.slope = rule.slope.copysign(rng.normal())
          rule.offset = F64(rng.between(-50, 50))
        }

        reference.add(chain.latest, rule)
        chain.extend(rule)
      }
      5 => {
        if month != chain.latest { _ = chain.months.swap_remove(month) }
        chain.collect()
      }
      6 => chain.restore()
      else => {
        rule = Rule { noise_variance: pick(edit rng, [4.0, 0.01]) }
        value = pick_reading(edit rng)
        chain.model.observe(chain.months[month], rule, value)
        expect reference.observe(month, rule, value)
        done.add(month)
      }
    }

    exact = List.filled_by(chain.latest + 1, at => reference.estimate(at))
    for wanted in exact {
      farthest = max(farthest, wanted.mean.abs() / wanted.variance.sqrt())
    }

    for held, quantity in chain.months {
      if not done.has(held) { continue }
      size = max(exact[held].mean.abs(), if can_cancel { level } else { 0.0 })
      slack = rounding_per_step * farthest * exact[held].variance.sqrt()
      expect is_within(chain.model.estimate(quantity), exact[held], tolerance * size + slack)
    }
  }
}

test "a month that has been read has its exact estimate, however large it was" (seed: u32) {
  run_short_chain(seed)
}

test "a month whose mean is a tiny part of its standard error has its exact estimate" {
  run_short_chain(65280)
}

// Here a mean may fall by a few percent at a time, with a collection after each fall.
test "a long chain's estimates don't depend on when its months are read" (seed: u32) {
  count = 250
  var rng = random.new(seed)
  start = pick_start(edit rng)
  slope = pick(edit rng, [1.2, 1.5, -1.3, 0.8])
  rule = Rule { slope, offset: pick(edit rng, [0.0, 7.0, -7.0]), noise_variance: 0.25 }
  readings = List.filled_by(count + 1, _ => pick_reading(edit rng))
  var prompt = Chain.new(start), late = Chain.new(start)
  for month, value in readings {
    prompt.model.observe(prompt.months[month], survey, value)
    prompt.extend(rule)
    late.extend(rule)
  }

  var order = List.filled_by(readings.size, month => month)
  match rng.below(3) {
    0 => order.reverse()
    1 => rng.shuffle(edit order)
    else => {}
  }

  pause_every = [1, 2, 50, count][rng.below(4)]
  for turn, month in order {
    late.model.observe(late.months[month], survey, readings[month])
    if turn % pause_every != 0 { continue }
    if rng.below(20) == 0 { late.restore() } else { late.collect() }
  }

  for month in 0..=count {
    wanted = prompt.model.estimate(prompt.months[month])
    found = late.model.estimate(late.months[month])
    expect is_within(found, wanted, tolerance * max(wanted.mean.abs(), level))
  }
}
