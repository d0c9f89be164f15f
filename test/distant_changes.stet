// Checks that a change is quick however far apart its two quantities are, in models of many shapes.
// Each shape takes under a second, where walking between the two would take minutes or hours.

import forget { Estimate, Model, Quantity, Rule }
import random { Rng }
import ./deadline { Deadline }
import /tests/common { is_within, move_root }

const count = 300_000
const drift = Rule { offset: 0.5, noise_variance: 1.0 }

// Each quantity is on one of several long branches, which fork from one trunk.
data Spot { quantity: Quantity, branch: Int, depth: Int, fork_depth: Int }

// The number of rules between two quantities. The trunk is branch 0.
fn distance(a: Spot, b: Spot) -> Int {
  if a.branch == b.branch { return (a.depth - b.depth).abs() }
  a.depth + b.depth - 2 * min(a.fork_depth, b.fork_depth)
}

fn grow(edit model: Model, edit rng: Rng, branch_count: Int) -> List<Spot> {
  var tips: List<Spot> = [
    Spot { quantity: model.start(0.0, 1.0), branch: 0, depth: 0, fork_depth: 0 },
  ]
  var spots = copy tips
  for _ in 0..count {
    if tips.size < branch_count and rng.below(count / (2 * branch_count)) == 0 {
      tips.push(Spot { ..tips[0], branch: tips.size })
    }

    edit tip = tips[rng.below(tips.size)]
    tip.quantity = model.add(tip.quantity, drift)
    tip.depth += 1
    if tip.branch == 0 { tip.fork_depth = tip.depth }
    spots.push(tip)
  }

  spots
}

fn read_shape(seed: u32, branch_count: Int) {
  var model = Model.new(), rng = random.new(seed)
  spots = grow(edit model, edit rng, branch_count)
  move_root(edit model, spots[rng.below(count)].quantity)
  deadline = Deadline("reading changes with seed {seed}")
  for at, to in spots {
    from = spots[[0, max(at - 1, 0), rng.below(count)][rng.below(3)]]
    found = model.change(from.quantity, to.quantity)
    wanted = Estimate { mean: 0.5 * F64(to.depth - from.depth), variance: F64(distance(from, to)) }
    if not is_within(found, wanted, mean_error: 0.0) {
      panic("with seed {seed}, the change from {from.depth} to {to.depth} deep was {found}")
    }

    deadline.check()
  }
}

fn main() {
  for seed, branch_count in [1, 2, 3, 12, 52, 365] { read_shape(u32(seed), branch_count) }
}
