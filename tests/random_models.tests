// Builds random models in both the package and the exact reference, and compares them.

import forget { Estimate, Model, Problem, Quantity, Rule }
import random { Rng }
import ./common { rounding_per_step, tolerance }
import ./exact { Reference }

const slopes: List<F64> = [1.0, 1.0, 0.9, -1.0, 0.5, -2.5, 0.001, 30.0, 0.0]
const variances: List<F64> = [1.0, 1.0, 0.25, 3.0, 40.0, 1e-9, 1e12, 0.0]

// Quantities go by their numbers in the reference, which index the lists below `held`.
type Trial {
  rng: Rng,
  model: Model = Model.new(),
  reference: Reference = Reference.new(),
  held: List<Int> = [],
  quantities: List<Quantity> = [],
  parents: List<Int?> = [],
  // The largest size that each mean has had, or that its parent's scale had, times the slope. A
  // mean can be the small difference of large terms, and then has only their precision.
  scales: List<F64> = [],
}

fn Trial.pick(edit self, choices: [F64]) -> F64 { choices[@rng.below(choices.size)] }

fn Trial.pick_number(edit self) -> F64 { F64(@rng.between(-1000, 1000)) / 8.0 }

fn Trial.pick_rule(edit self) -> Rule {
  Rule { slope: @pick(slopes), offset: @pick_number(), noise_variance: @pick(variances) }
}

fn Trial.pick_quantity(edit self) -> Int { @held[@rng.below(@held.size)] }

fn Trial.start(edit self) {
  mean = @pick_number()
  variance = @pick(variances)
  @reference.start(mean, variance)
  @record(@model.start(mean, variance), none, 0.0)
}

fn Trial.add(edit self) {
  parent = @pick_quantity()
  rule = @pick_rule()
  @reference.add(parent, rule)
  @record(@model.add(@quantities[parent], rule), parent, rule.slope.abs() * @scales[parent])
}

fn Trial.record(edit self, quantity: Quantity, parent: Int?, scale: F64) {
  @held.push(@quantities.size)
  @quantities.push(quantity)
  @parents.push(parent)
  @scales.push(scale)
}

fn Trial.observe(edit self) {
  at = @pick_quantity()
  rule = @pick_rule()
  value = @pick_number()
  if @reference.observe(at, rule, value) {
    @model.observe(@quantities[at], rule, value)
  } else {
    expect @model.observe(@quantities[at], rule, value) fails :already_known
  }
}

// Leaves work in the caches, for later steps to find.
fn Trial.ask(edit self) {
  asked = List.filled_by(3, _ => @pick_quantity()).map(at => @quantities[at])
  _ = @model.estimate(asked[0])
  _ = @model.change(asked[1], asked[2])
}

// This reading turns rules around, and is only refused after that. The reference never hears of it.
fn Trial.refuse_reading(edit self) {
  at = @pick_quantity()
  problem: Problem = if @reference.estimate(at).variance == 0.0 {
    :already_known
  } else {
    :overflow
  }

  @model.observe(@quantities[at], Rule { slope: 1e-20, noise_variance: 0.0 }, 1e300) catch found {
    expect found == problem
    return
  }

  panic("a mean of 1e320 was accepted")
}

// Collects a very steep series, and then passes its forgotten middle to another collection. The
// reference never hears of that series, and the next collection drops it.
fn Trial.refuse_collection(edit self) {
  steep = Rule { slope: 1e200, noise_variance: 0.0 }
  zero = @model.start(0.0, 0.0)
  middle = @model.add(zero, steep)
  far = @model.add(middle, steep)
  @model.collect(@held.map(at => @quantities[at]) + [zero, far])
  kept = @rng.sample(@held, @held.size / 2).map(at => @quantities[at])
  expect @model.collect(kept + [middle]) fails :forgotten
}

// Lets go of some quantities, and passes the rest in any order, with one of them twice.
fn Trial.collect(edit self) {
  kept = @rng.sample(@held, @rng.between(max(1, @held.size / 2), @held.size))
  @held = kept
  var before = copy @model
  @model.collect((kept + [kept[0]]).map(at => @quantities[at]))
  var after = copy @model, in_order = copy before
  in_order.collect(kept.sorted().map(at => @quantities[at]))
  for at in kept {
    expect after.estimate(@quantities[at]).mean == before.estimate(@quantities[at]).mean
    expect after.estimate(@quantities[at]) == in_order.estimate(@quantities[at])
  }

  remains = List.filled_by(@parents.size, at => kept.has(at) or @live_branches(at) >= 3)
  expect @model.size() == remains.count(does_remain => does_remain)
}

// Counts the branches at a quantity that lead to held ones, in the whole history as it was added.
fn Trial.live_branches(self, at: Int) -> Int {
  Set.of(@held.filter_map(target => @first_step(at, target))).size
}

// Returns the neighbor of `from` that's on the way to `target`, if they're in the same series.
fn Trial.first_step(self, from: Int, target: Int) -> Int? {
  up = @ancestry(from)
  down = @ancestry(target)
  if up.last() != down.last() or from == target { return none }
  if down.find(from) is some(depth) { down[depth - 1] } else { up[1] }
}

// Lists a quantity, its parent, and so on.
fn Trial.ancestry(self, at: Int) -> List<Int> {
  var line: List<Int> = [at]
  while @parents[line[line.size - 1]] is some(parent) { line.push(parent) }
  line
}

// This reads a copy of the model, so that the next step finds the caches as they were.
fn Trial.compare(edit self) {
  var model = copy @model
  for at, quantity in @quantities {
    exact = @reference.estimate(at)
    @scales[at] = max(@scales[at], exact.mean.abs())
    if not @held.has(at) {
      expect model.estimate(quantity) fails :forgotten
      continue
    }

    found = model.estimate(quantity)
    expect found.mean.is_near(exact.mean, tolerance * @scales[at])
    expect found.variance.is_near(exact.variance, tolerance * exact.variance)
  }

  for from in @held {
    @compare_change(edit model, from, @held[@rng.below(@held.size)])
  }
}

// Each quantity has taken at least one step, so this allows no more than README.md does.
fn Trial.compare_change(self, edit model: Model, from: Int, to: Int) {
  (first, second) = (@quantities[from], @quantities[to])
  (found, exact) = (model.change(first, second), @reference.change(from, to))
  expect found.mean == model.estimate(second).mean - model.estimate(first).mean
  expect model.change(second, first) == Estimate { ..found, mean: -found.mean }
  expect found.mean.is_near(exact.mean, tolerance * (@scales[from] + @scales[to]))

  errors = [from, to].sum(at => @reference.estimate(at).variance.sqrt())
  slack = rounding_per_step * F64(@quantities.size) * errors
  error = exact.variance.sqrt()
  expect found.variance.sqrt().is_near(error, tolerance * error + slack)
}

fn Trial.step(edit self) {
  match @rng.below(16) {
    0 => @start()
    1..=6 => @add()
    7 => @ask()
    8 | 9 => @collect()
    10 => @refuse_reading()
    11 => @refuse_collection()
    else => @observe()
  }
}

test "estimates and changes agree with exact arithmetic, and only junctions remain" (seed: u32) {
  var trial = Trial { rng: random.new(seed) }
  trial.start()
  trial.compare()
  for _ in 0..42 {
    trial.step()
    trial.compare()
  }
}
