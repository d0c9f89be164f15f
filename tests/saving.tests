import forget { Estimate, Model, Quantity, Rule }

const walk = Rule { noise_variance: 1.0 }

type Country { model: Model, nation: Quantity, regions: List<Quantity> }

fn Country.new() -> Country {
  var model = Model.new()
  nation = model.start(100.0, 4.0)
  regions = List.filled_by(3, _ => model.add(nation, walk))
  Country { model, nation, regions }
}

fn Country.names(self) -> List<(Text, Quantity)> {
  [("north", @regions[0]), ("south", @regions[1]), ("côte ouest", @regions[2])]
}

test "saving leaves the model as it was" {
  var country = Country.new()
  _ = country.model.save(Map.of_pairs(country.names()[..each(2, 3)]))
  expect country.model.size() == 4
  expect country.model.estimate(country.nation) == Estimate { mean: 100.0, variance: 4.0 }
}

test "the bytes don't depend on the names' order, or on which estimates were asked for" {
  var country = Country.new()
  country.model.observe(country.regions[1], walk, 103.0)
  names = country.names()[..each(2, 3)]
  saved = country.model.save(Map.of_pairs(names))
  expect country.model.save(Map.of_pairs(names.reversed())) == saved
  _ = country.model.estimate(country.regions[each(0..3)])
  expect country.model.save(Map.of_pairs(names)) == saved
}

test "a forgotten quantity can't be saved, even if it's still in memory" {
  var country = Country.new()
  country.model.collect(country.regions)
  names = Map.of_pairs(country.names() + [("nation", country.nation)])
  expect country.model.save(names) fails :forgotten
}

// Each name but one brings a junction with it, which is the most that a collection can keep.
test "a save takes at most 100 bytes, plus 200 and its length for each name" {
  count = each(0, 1, 2, 3, 300)
  faint = Rule { slope: 1e-300, noise_variance: 0.0 }
  var model = Model.new(), names = Map<Text, Quantity>(), allowed = 100
  var trunk = model.start(1.0, 1.0)
  for at in 0..count {
    for _ in 0..50 { trunk = model.add(trunk, faint) }
    name = "x".repeat(at)
    names[name] = model.add(trunk, faint)
    allowed += 200 + name.size
  }

  expect model.save(names).size <= allowed
}
