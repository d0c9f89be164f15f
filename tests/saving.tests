import codec
import forget { Estimate, Model, Quantity, Rule }
import ./common { exactly, is_close, walk }

type Country { model: Model, nation: Quantity, regions: List<Quantity> }

fn Country.new() -> Country {
  var model = Model.new()
  nation = model.start(100.0, 4.0)
  regions = List.filled_by(3, _ => model.add(nation, walk))
  Country { model, nation, regions }
}

fn Country.names(self) -> List<(Text, Quantity)> {
  [("north", @regions[0]), ("south", @regions[1]), ("côte ouest", @regions[2])]
}

test "saving leaves the model as it was" {
  var country = Country.new()
  _ = country.model.save(Map.of_pairs(country.names()[..each(2, 3)]))
  expect country.model.size() == 4
  expect country.model.estimate(country.nation) == Estimate { mean: 100.0, variance: 4.0 }
}

test "the bytes don't depend on the names' order, or on which estimates were asked for" {
  var country = Country.new()
  country.model.observe(country.regions[1], walk, 103.0)
  names = country.names()[..each(2, 3)]
  saved = country.model.save(Map.of_pairs(names))
  expect country.model.save(Map.of_pairs(names.reversed())) == saved
  _ = country.model.estimate(country.regions[each(0..3)])
  expect country.model.save(Map.of_pairs(names)) == saved
}

test "a forgotten quantity can't be saved, even if it's still in memory" {
  var country = Country.new()
  country.model.collect(country.regions)
  names = Map.of_pairs(country.names() + [("nation", country.nation)])
  expect country.model.save(names) fails :forgotten
}

// Each name but one brings a junction with it, which is the most that a collection can keep.
test "a save takes at most 100 bytes, plus 200 and its length for each name" {
  count = each(0, 1, 2, 3, 300)
  faint = Rule { slope: 1e-300, noise_variance: 0.0 }
  var model = Model.new(), names = Map<Text, Quantity>(), allowed = 100
  var trunk = model.start(1.0, 1.0)
  for at in 0..count {
    for _ in 0..50 { trunk = model.add(trunk, faint) }
    name = "x".repeat(at)
    names[name] = model.add(trunk, faint)
    allowed += 200 + name.size
  }

  expect model.save(names).size <= allowed
}

test "a job that restores every month gives the answers of one that keeps running" {
  growth = Rule { slope: 1.01, noise_variance: 0.25 }
  survey = Rule { noise_variance: 4.0 }
  var running = Model.new()
  base = running.start(100.0, 25.0)
  var latest = base, model = copy running, held = Map<Text, Quantity>()
  held["base"] = base
  held["latest"] = base
  for reading in [102.0, 104.5, 103.9] {
    latest = running.add(latest, growth)
    running.observe(latest, survey, reading)
    running.collect([base, latest])

    held["latest"] = model.add(held["latest"], growth)
    model.observe(held["latest"], survey, reading)
    (model, held) = Model.restore(model.save(held))
  }

  expect model.size() == 2
  expect is_close(model.estimate(held["base"]), 101.330355841, 1.552175775)
  expect is_close(model.estimate(held["latest"]), 104.417343379, 1.433017339)
  expect model.estimate(held["base"]) == running.estimate(base)
  expect model.estimate(held["latest"]) == running.estimate(latest)
}

test "restored regions still share news through the nation that wasn't named" {
  (count, size) = each((3, 4), (2, 2))
  country = Country.new()
  var (model, held) = Model.restore(country.model.save(Map.of_pairs(country.names()[..count])))
  expect model.size() == size and held.size == count and held.has("côte ouest") == (count == 3)
  model.observe(held["north"], walk, 106.0)
  expect is_close(model.estimate(held["north"]), 105.0, 5.0 / 6.0)
  expect is_close(model.estimate(held["south"]), 104.0, 7.0 / 3.0)
}

test "a restored model refuses every handle from before the save" {
  country = Country.new()
  var (model, _) = Model.restore(country.model.save(Map.of_pairs(country.names()[..each(2, 3)])))
  for _ in 0..=10 {
    for earlier in country.regions + [country.nation] {
      expect model.estimate(earlier) fails :forgotten
    }

    _ = model.start(0.0, 1.0)
  }
}

fn check_refused(edit model: Model, own: Quantity, stale: Quantity) {
  expect not model.has(stale) and stale != own
  expect model.estimate(stale) fails :forgotten
  expect model.change(own, stale) fails :forgotten
  expect model.change(stale, own) fails :forgotten
  expect model.add(stale, walk) fails :forgotten
  expect model.observe(stale, walk, 1.0) fails :forgotten
  expect model.collect([own, stale]) fails :forgotten
  expect model.save(Map.of_pairs([("stale", stale)])) fails :forgotten
}

test "restoring to undo some steps refuses the quantities that they added" {
  var original = Model.new()
  var names: Map<Text, Quantity> = Map()
  names["latest"] = original.add(original.start(100.0, 25.0), walk)
  original.collect(names.values())
  for _ in 0..each(0, 1, 2) { (original, names) = Model.restore(original.save(names)) }
  saved = original.save(names)
  next = original.add(names["latest"], Rule { ..walk, offset: 50.0 })
  undone = [next] + List.filled_by(10, _ => original.add(next, walk))

  var (model, held) = Model.restore(saved)
  for _ in 0..=20 {
    for stale in undone { check_refused(edit model, held["latest"], stale) }
    expect model.estimate(held["latest"]) == Estimate { mean: 100.0, variance: 26.0 }
    _ = model.add(held["latest"], walk)
  }

  expect original.estimate(next) == Estimate { mean: 150.0, variance: 27.0 }
}

test "each restore gives a model of its own, in which a quantity keeps all its names" {
  var original = Model.new()
  first = original.start(0.0, 1.0)
  original.observe(first, walk, 2.0)
  second = original.start(5.0, 0.0)
  saved = original.save(Map.of_pairs([("a", first), ("", first), ("b", second)]))
  var restored = List.filled_by(2, _ => Model.restore(saved))
  for edit (model, held) in restored {
    expect model.size() == 2 and held["a"] == held[""]
    expect model.observe(held["b"], exactly, 5.0) fails :already_known
  }

  restored[0].0.observe(restored[0].1["a"], walk, 4.0)
  expect is_close(restored[0].0.estimate(restored[0].1["a"]), 2.0, 1.0 / 3.0)
  expect is_close(restored[1].0.estimate(restored[1].1["a"]), 1.0, 0.5)
}

test "any text is a name" (name: Text) {
  var model = Model.new()
  names = Map.of_pairs([(name, model.start(0.0, 1.0))])
  expect Model.restore(model.save(names)).1.keys() == [name]
}

test "a variance that's too small for a float is saved" {
  var original = Model.new()
  var last = original.start(3.0, 1.0)
  for _ in 0..600 { last = original.add(last, Rule { ..exactly, slope: 0.5 }) }
  expect original.estimate(last).variance == 0.0

  var (model, held) = Model.restore(original.save(Map.of_pairs([("last", last)])))
  last = held["last"]
  for _ in 0..600 { last = model.add(last, Rule { ..exactly, slope: 2.0 }) }
  expect model.estimate(last) == Estimate { mean: 3.0, variance: 1.0 }
}

test "a mean that's too large for a float is saved, and can come back" {
  var original = Model.new()
  x = original.start(0.0, 1.0)
  y = original.add(x, Rule { ..walk, slope: 1e100 })
  original.observe(x, walk, 2e300)

  var (model, held) = Model.restore(original.save(Map.of_pairs([("x", x), ("y", y)])))
  expect model.estimate(held["y"]) fails :overflow
  model.observe(held["x"], exactly, 0.0)
  expect model.estimate(held["y"]) == Estimate { mean: 0.0, variance: 1.0 }
}

test "a save with no names restores to an empty model" {
  country = Country.new()
  var (model, held) = Model.restore(country.model.save(Map()))
  expect model.size() == 0 and held.is_empty()
  fresh = model.start(1.0, 2.0)
  expect model.estimate(fresh) == Estimate { mean: 1.0, variance: 2.0 }
  expect not model.has(country.nation)
}

test "a model that's restored empty refuses what the original starts after the save" {
  var (original, _) = Model.restore(Model.new().save(Map()))
  saved = original.save(Map())
  later = List.filled_by(12, _ => original.start(0.0, 1.0))
  var (model, _) = Model.restore(saved)
  for _ in 0..=30 {
    expect not later.any(quantity => model.has(quantity))
    _ = model.start(0.0, 1.0)
  }
}

test "bytes that are cut short, extended, altered or never were a save are refused" {
  country = Country.new()
  saved = country.model.save(Map.of_pairs(country.names()))
  for at in 0..saved.size {
    expect Model.restore(saved[..at]) fails :damaged
    for bit in 0..8 {
      var flipped = copy saved
      flipped[at] ^= u8(1 << bit)
      expect Model.restore(flipped) fails :damaged
    }
  }

  expect Model.restore(saved + [0]) fails :damaged
  expect Model.restore("hello") fails :damaged
}

// The three regions, and a series with extreme numbers that's named "". Never change these bytes,
// since every later version has to restore them.
const first_version_hex = """
  00666f726765740a320100000000000001000000836a9714c1f4e86840044b63c3b47465206f756573740345
  6e6f7274680145736f75746802a50430163b5d8ab701d40182e69e92b600e29a9999999999e93f82e69e92b6
  00e2000000000000594082e69e92b600e29a9999999999e93fe082e69e92b600e2000000000000144082e69e
  92b600e2000000000000594082e69e92b600e200000000000000000082e69e92b600e2000000000000f03f82
  e69e92b600e2000000000000594082e69e92b600e2000000000000f03f0082e69e92b600e2000000000000f0
  3f82e69e92b600e2000000000000594082e69e92b600e2000000000000f03fe082e69e92b624e259f3f8c21f
  6ea53d82e69e92b605e29c7500883ce437c282e69e92b600e200000000000000000598f23a12bf79a6dc
  """

const second_version_hex = """
  00666f726765740a8201000000000000020000008436046a9714c1f4e8006840044b63c3b47465206f756573
  7403456e6f7274680145736f75746802a50530163b5d8ab702c701d40182e69e92b600e29a9999999999e93f
  82e69e92b600e2000000000000594082e69e92b600e2000000000000344082e69e92b600e29a9999999999e9
  3fe082e69e92b600e2000000000000144082e69e92b600e2000000000000594082e69e92b600e20000000000
  00594082e69e92b600e200000000000000000082e69e92b600e2000000000000f03f82e69e92b600e2000000
  000000594082e69e92b600e2000000000000000082e69e92b600e2000000000000f03f0082e69e92b600e200
  0000000000f03f82e69e92b600e2000000000000594082e69e92b600e2000000000000000082e69e92b600e2
  000000000000f03fe082e69e92b624e259f3f8c21f6ea53d82e69e92b605e29c7500883ce437c282e69e92b6
  05e29c7500883ce437c282e69e92b600e2000000000000000005b0139cac778f8824
  """

fn from_hex(hex: Str) -> List<u8> {
  codec.from_hex(hex.replace("\n", "")) else panic("it's all hex digits")
}

test "a save from any version is restored" {
  var (model, held) = Model.restore(from_hex(each(first_version_hex, second_version_hex)))
  expect model.size() == 5 and held.keys() == ["", "côte ouest", "north", "south"]
  expect model.estimate(held[""]) == Estimate { mean: -1e300, variance: 1e-300 }
  model.observe(held["north"], walk, 106.0)
  expect is_close(model.estimate(held["north"]), 105.0, 5.0 / 6.0)
  expect is_close(model.estimate(held["côte ouest"]), 104.0, 7.0 / 3.0)
}

// The first version saved no offsets, and a mean that falls this far is worked out from one.
test "a restored quantity follows its parent all the way down" {
  var (model, held) = Model.restore(from_hex(each(first_version_hex, second_version_hex)))
  model.observe(held["north"], exactly, 0.0)
  expect is_close(model.estimate(held["south"]), 20.0, 1.8)
}

test "a save from the first version can be saved again, in the second" {
  (first, names) = Model.restore(from_hex(first_version_hex))
  saved = first.save(names)
  expect saved.le32(16) == 2  // envelope.stet puts the version there.

  var (model, held) = Model.restore(saved)
  expect model.size() == 5
  model.observe(held["north"], exactly, 10.0)
  expect is_close(model.estimate(held["south"]), 28.0, 1.8)
  expect is_close(model.estimate(held["côte ouest"]), 28.0, 1.8)
  expect is_close(model.estimate(held[""]), -1e300, 1e-300)
}

test "the same calls give the latest version's bytes on any machine" {
  var country = Country.new()
  extreme = country.model.start(-1e300, 1e-300)
  saved = country.model.save(Map.of_pairs(country.names() + [("", extreme)]))
  expect saved == from_hex(second_version_hex)
}
