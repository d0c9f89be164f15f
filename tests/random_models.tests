// Builds random models in both the package and the exact reference, and compares them.

import forget { Model, Problem, Quantity, Rule }
import random
import ./trial { Trial }

const slopes: List<F64> = [1.0, 1.0, 0.9, -1.0, 0.5, -2.5, 0.001, 30.0, 0.0]
const variances: List<F64> = [1.0, 1.0, 0.25, 3.0, 40.0, 1e-9, 1e12, 0.0]

fn Trial.pick(edit self, choices: [F64]) -> F64 { choices[@rng.below(choices.size)] }

fn Trial.pick_number(edit self) -> F64 { F64(@rng.between(-1000, 1000)) / 8.0 }

fn Trial.pick_rule(edit self) -> Rule {
  Rule { slope: @pick(slopes), offset: @pick_number(), noise_variance: @pick(variances) }
}

fn Trial.start_series(edit self) { @start(@pick_number(), @pick(variances)) }

fn Trial.observe(edit self) {
  at = @pick_held()
  rule = @pick_rule()
  value = @pick_number()
  if @reference.observe(at, rule, value) {
    @model.observe(@quantities[at], rule, value)
  } else {
    expect @model.observe(@quantities[at], rule, value) fails :already_known
  }
}

// Leaves work in the caches, for later steps to find.
fn Trial.ask(edit self) {
  asked = @handles(List.filled_by(3, _ => @pick_held()))
  _ = @model.estimate(asked[0])
  _ = @model.change(asked[1], asked[2])
}

// This reading's numbers are valid, so it's only refused once the quantity's estimate has been
// worked out and cached. The reference never hears of it.
fn Trial.refuse_reading(edit self) {
  at = @pick_held()
  problem: Problem = if @reference.estimate(at).variance == 0.0 {
    :already_known
  } else {
    :overflow
  }

  @model.observe(@quantities[at], Rule { slope: 1e-20, noise_variance: 0.0 }, 1e300) catch found {
    expect found == problem
    return
  }

  panic("a mean of 1e320 was accepted")
}

// Collects a very steep series, and then passes its forgotten middle to another collection. The
// reference never hears of that series, and the next collection drops it.
fn Trial.refuse_collection(edit self) {
  steep = Rule { slope: 1e200, noise_variance: 0.0 }
  zero = @model.start(0.0, 0.0)
  middle = @model.add(zero, steep)
  far = @model.add(middle, steep)
  @model.collect(@handles(@held) + [zero, far])
  kept = @handles(@rng.sample(@held, @held.size / 2))
  expect @model.collect(kept + [middle]) fails :forgotten
}

// Lets go of some quantities, and passes the rest in any order, with one of them twice.
fn Trial.collect(edit self) {
  kept = @rng.sample(@held, @rng.between(max(1, @held.size / 2), @held.size))
  @held = kept
  var before = copy @model
  @model.collect(@handles(kept + [kept[0]]))
  var after = copy @model, in_order = copy before
  in_order.collect(@handles(kept.sorted()))
  for at in kept {
    expect after.estimate(@quantities[at]).mean == before.estimate(@quantities[at]).mean
    expect after.estimate(@quantities[at]) == in_order.estimate(@quantities[at])
  }

  remains = List.filled_by(@parents.size, at => kept.has(at) or @live_branches(at) >= 3)
  expect @model.size() == remains.count(does_remain => does_remain)
}

// Counts the branches at a quantity that lead to held ones, in the whole history as it was added.
fn Trial.live_branches(self, at: Int) -> Int {
  Set.of(@held.filter_map(target => @first_step(at, target))).size
}

// Returns the neighbor of `from` that's on the way to `target`, if they're in the same series.
fn Trial.first_step(self, from: Int, target: Int) -> Int? {
  up = @ancestry(from)
  down = @ancestry(target)
  if up.last() != down.last() or from == target { return none }
  if down.find(from) is some(depth) { down[depth - 1] } else { up[1] }
}

// Lists a quantity, its parent, and so on.
fn Trial.ancestry(self, at: Int) -> List<Int> {
  var line: List<Int> = [at]
  while @parents[line[line.size - 1]] is some(parent) { line.push(parent) }
  line
}

// With numbers of ordinary size, a change's mean is exactly the difference of the two estimates'.
fn Trial.subtract_means(self) {
  var model = copy @model
  held = @handles(@held)
  for from in held {
    for to in held {
      expect model.change(from, to).mean == model.estimate(to).mean - model.estimate(from).mean
    }
  }
}

fn Trial.step(edit self) {
  match @rng.below(16) {
    0 => @start_series()
    1..=6 => @add(@pick_held(), @pick_rule())
    7 => @ask()
    8 | 9 => @collect()
    10 => @refuse_reading()
    11 => @refuse_collection()
    else => @observe()
  }
}

test "estimates and changes agree with exact arithmetic, and only junctions remain" (seed: u32) {
  var trial = Trial { rng: random.new(seed) }
  trial.start_series()
  trial.compare()
  for _ in 0..42 {
    trial.step()
    trial.compare()
    trial.subtract_means()
  }
}

test "asking for estimates and changes alters no later answer, even in its last digit" (seed: u32) {
  var rng = random.new(seed), quiet = Model.new()
  var held: List<Quantity> = [quiet.start(3.0, 7.0)], asked = copy quiet
  for _ in 0..200 {
    at = rng.below(held.size)
    rule = Rule { slope: rng.normal(), offset: rng.normal(), noise_variance: 0.1 + rng.float() }
    match rng.below(5) {
      0 => {
        quiet.observe(held[at], rule, 1.0)
        asked.observe(held[at], rule, 1.0)
      }
      1 if held.size > 1 => {
        _ = held.swap_remove(at)
        quiet.collect(held)
        asked.collect(held)
      }
      else => {
        _ = asked.add(held[at], rule)
        held.push(quiet.add(held[at], rule))
      }
    }

    _ = asked.estimate(held[rng.below(held.size)])
    _ = asked.change(held[rng.below(held.size)], held[rng.below(held.size)])
  }

  for quantity in held {
    expect asked.estimate(quantity) == quiet.estimate(quantity)
    expect asked.change(held[0], quantity) == quiet.change(held[0], quantity)
  }
}
