// Makes the same random calls on two models. One is collected and keeps running, and the other is
// saved and restored in its place. They have to agree to the last digit.

import forget { Estimate, Model, Problem, Quantity, Rule }
import random { Rng }

const plain_sizes: List<F64> = [0.0, 0.1, 0.7, 1.0, 1.3, 30.1]
const extreme_sizes: List<F64> = [0.0, 5e-324, 1e-160, 1e-20, 0.7, 1.0, 3.0, 1e20, 1e160, 1e308]

// The Text is the name of a new quantity, and an Int is a position among the held names.
type Call =
  | start(Text, F64, F64)
  | add(Text, Int, Rule)
  | observe(Int, Rule, F64)
  | estimate(Int)
  | change(Int, Int)

type Answer = done | found(Estimate) | refused(Problem)

type Job { model: Model = Model.new(), held: Map<Text, Quantity> = Map() }

fn Job.answer(edit self, names: [Text], call: Call) -> Answer {
  {
    match call {
      :start(name, mean, variance) => @held[name] = @model.start(mean, variance)
      :add(name, at, rule) => @held[name] = @model.add(@held[names[at]], rule)
      :observe(at, rule, value) => @model.observe(@held[names[at]], rule, value)
      :estimate(at) => return :found(@model.estimate(@held[names[at]]))
      :change(from, to) => return :found(@model.change(@held[names[from]], @held[names[to]]))
    }
  } catch problem {
    return :refused(problem)
  }

  :done
}

fn pick_call(edit rng: Rng, sizes: [F64], name: Text, held_count: Int) -> Call {
  numbers = List.filled_by(4, _ => sizes[rng.below(sizes.size)].copysign(rng.normal()))
  rule = Rule { slope: numbers[0], offset: numbers[1], noise_variance: numbers[2].abs() }
  if held_count == 0 or rng.below(20) == 0 { return :start(name, numbers[3], rule.noise_variance) }
  at = rng.below(held_count)
  if rng.below(3) == 0 { :observe(at, rule, numbers[3]) } else { :add(name, at, rule) }
}

test "restoring gives just the answers of collecting, and refuses all older handles" (seed: u32) {
  sizes = each(plain_sizes, extreme_sizes)
  var rng = random.new(seed), running = Job {}, stopping = Job {}, stale = List<Quantity>()
  for step in 0..100 {
    names = running.held.keys()
    call = pick_call(edit rng, sizes, "{rng.below(1000)}", names.size)
    expect stopping.answer(names, call) == running.answer(names, call)

    if rng.below(10) == 0 {
      stale.append(stopping.held.values())
      running.held.retain((_, _) => rng.below(3) > 0)
      stopping.held.retain((name, _) => running.held.has(name))

      // Sometimes both are only collected, so that the next save finds vacant and reused slots.
      running.model.collect(running.held.values())
      if step % 2 == 0 {
        stopping.model.collect(stopping.held.values())
      } else {
        (stopping.model, stopping.held) = Model.restore(stopping.model.save(stopping.held))
        expect not stale.any(quantity => stopping.model.has(quantity))
      }
    }

    expect stopping.model.size() == running.model.size()
    held = running.held.keys()
    for at in 0..held.size {
      expect stopping.answer(held, :estimate(at)) == running.answer(held, :estimate(at))
      change: Call = :change(at, rng.below(held.size))
      expect stopping.answer(held, change) == running.answer(held, change)
    }
  }
}

test "asking questions and reordering the names never changes a save" (seed: u32) {
  var rng = random.new(seed), quiet = Job {}, curious = Job {}
  for _ in 0..40 {
    names = quiet.held.keys()
    call = pick_call(edit rng, plain_sizes, "{rng.below(20)}", names.size)
    expect curious.answer(names, call) == quiet.answer(names, call)
    if names.size > 0 {
      _ = curious.answer(names, :estimate(rng.below(names.size)))
      _ = curious.answer(names, :change(rng.below(names.size), rng.below(names.size)))
    }

    var shuffled = (copy curious.held).into_list()
    rng.shuffle(edit shuffled)
    expect curious.model.save(Map.of_pairs(shuffled)) == quiet.model.save(quiet.held)
  }
}

// Makes some random calls and collections, and returns every handle that the job held on the way.
fn Job.work(edit self, edit rng: Rng) -> List<Quantity> {
  var seen = @held.values()
  for _ in 0..rng.below(20) {
    names = @held.keys()
    _ = @answer(names, pick_call(edit rng, plain_sizes, "{rng.below(8)}", names.size))
    seen.append(@held.values())
    if rng.below(4) == 0 { @model.collect(@held.values()) }
  }

  seen
}

test "a restored model shares no handle with the models that it came from" (seed: u32) {
  var rng = random.new(seed), job = Job {}, stale = Set<Quantity>()
  for _ in 0..5 {
    saved = job.model.save(job.held)
    stale.extend(job.work(edit rng))  // The original carries on after the save.
    (job.model, job.held) = Model.restore(saved)
    expect not stale.any(quantity => job.model.has(quantity))

    own = job.work(edit rng)
    expect not own.any(quantity => stale.has(quantity))
    expect not stale.any(quantity => job.model.has(quantity))
    stale.extend(own)
  }
}
