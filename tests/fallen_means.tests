// Noisy chains in which a mean is huge for a while, and is then read as about 100.

import forget { Estimate, Model, Quantity, Rule }
import ./common { is_close }

const survey = Rule { noise_variance: 4.0 }
const growth = Rule { slope: 1.03, noise_variance: 0.25 }

// Returns a model that hasn't been read, with its start and then each month.
fn unread_history(rule: Rule, count: Int) -> (Model, List<Quantity>) {
  var model = Model.new()
  var months: List<Quantity> = [model.start(100.0, 25.0)]
  for month in 0..count { months.push(model.add(months[month], rule)) }
  (model, months)
}

type Order = forward | backward | evens_first

fn read_all(edit model: Model, months: [Quantity], order: Order) {
  var due = List.filled_by(months.size - 1, at => at + 1)
  match order {
    :forward => {}
    :backward => due.reverse()
    :evens_first => due.sort_by(month => month % 2)
  }

  for month in due { model.observe(months[month], survey, F64(100 + month % 5)) }
}

test "a century that's added first and read afterward has the true estimates" {
  var (model, months) = unread_history(growth, 1200)
  read_all(edit model, months, each(Order.all))
  expect is_close(model.estimate(months[0]), 88.8345572946, 0.9373784593)
  expect is_close(model.estimate(months[600]), 100.4935237172, 0.4854345505)
  expect is_close(model.estimate(months[1200]), 112.5125351779, 0.9678621650)

  change = model.change(months[1199], months[1200])
  expect "{change.mean.to_fixed(9)}, {change.variance.to_fixed(9)}" == "2.517808356, 0.236023475"
}

test "so does a longer history that grows more slowly" {
  var (model, months) = unread_history(Rule { ..growth, slope: 1.01 }, 3650)
  read_all(edit model, months, each(Order.all))
  expect is_close(model.estimate(months[0]), 97.4625816109, 1.0322541550)
  expect is_close(model.estimate(months[3650]), 105.5183435826, 0.9104535526)
}

fn restored(model: Model, pair: [Quantity]) -> (Model, List<Quantity>) {
  (copied, held) = Model.restore(model.save(Map.of_pairs([("a", pair[0]), ("b", pair[1])])))
  (copied, [held["a"], held["b"]])
}

fn read_pair(take model: Model, pair: [Quantity]) -> List<Estimate> {
  model.observe(pair[0], survey, 104.0)
  model.observe(pair[1], survey, 100.0)
  pair.map(month => model.estimate(month))
}

test "two huge months can be read after a collection or a restore" {
  var (model, months) = unread_history(growth, 1200)
  (copied, held) = restored(model, months[1199..])
  model.collect(months[1199..])
  found = read_pair(model, months[1199..])
  expect found.map(month => "{month.mean.to_fixed(8)}, {month.variance.to_fixed(8)}")
    == ["100.54629368, 2.00150702", "103.35311293, 2.11622869"]
  expect read_pair(copied, held) == found
}

type Pause = nothing | collection | restore

test "a vague start keeps its reading, whether it's read first or last" {
  var model = Model.new()
  var ends = List.filled(2, model.start(0.0, each(1e36, 1e40)))
  for _ in 0..60 {
    ends[1] = model.add(ends[1], Rule { slope: 0.5, offset: 50.0, noise_variance: 1.0 })
    model.collect(ends)
  }

  (first, readings) = (each(0, 1), [102.5, 101.0])
  model.observe(ends[first], Rule { noise_variance: 1.0 }, readings[first])
  match each(Pause.all) {
    :nothing => {}
    :collection => model.collect(ends)
    :restore => (model, ends) = restored(model, ends)
  }

  model.observe(ends[1 - first], Rule { noise_variance: 1.0 }, readings[1 - first])
  expect is_close(model.estimate(ends[0]), 102.5, 1.0)
  expect is_close(model.estimate(ends[1]), 100.571428571, 4.0 / 7.0)
}
