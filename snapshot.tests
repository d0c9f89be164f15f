// Gives `restore` bytes that pass the damage check, but that no model saved.

import ./envelope
import ./forget { Model, Quantity, Rule }
import ./tests/common { walk }

const one = Wide.of(1.0)
const root = SavedNode { parent: none, slope: wide.zero, noise_variance: one, mean: one }

fn child_of(parent: Position) -> SavedNode { SavedNode { ..root, parent, slope: one } }

// Gives each node a name, which is its position.
fn named(nodes: [SavedNode]) -> Snapshot {
  names = Map.of(List.filled_by(nodes.size, at => at), at => ("{at}", Position(at)))
  Snapshot { nodes, names, last_serial: 0 }
}

fn forge(found: Snapshot) -> List<u8> { envelope.seal(version, bytes.encode(found)) }

// Restores the bytes, and puts any model that they give through every call.
fn check_forgery(forged: [u8]) {
  var (model, held) = Model.restore(forged) catch problem {
    expect problem == :damaged
    return
  }

  expect model.size() <= 2 * held.size
  for quantity in held.values() {
    check_collecting(model, quantity)
    check_change(edit model, held.values()[0], quantity)
    _ = model.add(quantity, walk) catch problem {
      expect problem == :overflow
      quantity
    }

    model.observe(quantity, walk, 1.0) catch problem { expect problem == :overflow }
  }

  (restored, _) = Model.restore(model.save(held))
  model.collect(held.values())
  expect restored.size() == model.size()
}

fn check_change(edit model: Model, from: Quantity, to: Quantity) {
  change = model.change(from, to) catch problem {
    expect problem == :overflow
    return
  }

  expect change.is_finite() and change.variance >= 0.0
}

// Holding just one quantity turns every rule that leads to it, which mustn't change its estimate.
fn check_collecting(model: Model, quantity: Quantity) {
  var before = copy model, after = copy model
  after.collect([quantity])
  expect after.size() == 1
  wanted = before.estimate(quantity) catch problem {
    expect problem == :overflow
    expect after.estimate(quantity) fails :overflow
    return
  }

  expect wanted.is_finite() and wanted.variance >= 0.0
  expect after.estimate(quantity) == wanted
}

test "a forgery that a model could have saved is restored" {
  forged = forge(named([child_of(2), root, child_of(1)]))
  var (model, held) = Model.restore(forged)
  expect model.estimate(held["0"]).variance == 3.0
  check_forgery(forged)
}

test "a restore counts a generation, and a serial number for each node" {
  found = Snapshot { ..named([root, child_of(0)]), last_serial: 40, generation: 7 }
  (model, held) = Model.restore(forge(found))
  contents = envelope.open(model.save(held)) else panic("it was just saved")
  expect bytes.try_decode<Snapshot>(contents.body)
    is some(Snapshot { last_serial: 42, generation: 8, .. })
}

test "a forged offset that the means disagree with changes no answer" {
  offset = Wide.of(each(0.25, -0.25, 1e30))
  var (model, held) = Model.restore(forge(named([root, SavedNode { ..child_of(0), offset }])))
  model.observe(held["0"], Rule { noise_variance: 0.0 }, 0.125)
  expect model.estimate(held["1"]).mean == 0.125
}

test "an intact save in an unknown version has a problem of its own, whatever it holds" {
  body = each(bytes.encode(named([root])), [])
  expect Model.restore(
    envelope.seal(each(0, version + 1, u32.max_value()), body)
  ) fails :unknown_version
}

test "links that form a loop, or lead nowhere, are refused" {
  parents: List<Position> = each([1], [2, 1], [0, 3, 4, 2], [2], [u32.max_value()])
  expect Model.restore(forge(named([root] + parents.map(child_of)))) fails :damaged
}

test "a negative variance is refused, and so is a root with a slope" {
  negative = Wide.of(-1e-300)
  node = each(
    SavedNode { ..root, noise_variance: negative },
    SavedNode { ..child_of(0), noise_variance: negative },
    SavedNode { ..root, slope: one },
  )

  expect Model.restore(forge(named([root, node]))) fails :damaged
}

test "digits that no wide number has are refused" {
  digits = each(F64.nan(), F64.infinity(), 1e300, 1e-323, -0.0)
  body = bytes.encode(named([SavedNode { ..root, mean: Wide.of(7.0) }]))
  changed = body.replace((7.0).bits().le_bytes(), digits.bits().le_bytes())
  expect Model.restore(envelope.seal(version, changed)) fails :damaged
}

test "a name that leads nowhere is refused" {
  var found = named([root])
  found.names["lost"] = each(1, u32.max_value())
  expect Model.restore(forge(found)) fails :damaged
}

test "a node that a collection wouldn't have kept is refused" {
  var found = named([root, child_of(0), child_of(1)])
  found.names.swap_remove(each("0", "1", "2"))
  expect Model.restore(forge(found)) fails :damaged
}

test "a count that's negative, or near the end of its range, is refused" {
  count = each(-1, Int.min_value(), Int.max_value() - 1, Int.max_value())
  expect Model.restore(forge(Snapshot { ..named([root]), last_serial: count })) fails :damaged
  expect Model.restore(forge(Snapshot { ..named([root]), generation: count })) fails :damaged
}

// Returns `x^(2^squarings)`.
fn raised(x: F64, squarings: Int) -> Wide {
  var result = Wide.of(x)
  for _ in 0..squarings { result = result.times(result) }
  result
}

// A scale of 2^50 is a decade's worth of the steepest slopes, at a million a second.
test "exponents that a very long history could reach are restored" {
  far = raised((1.0).ldexp(each(-192, 192)), 50)
  forged = forge(named([
    root,
    SavedNode { parent: 0, slope: far, offset: far, noise_variance: far, mean: far },
  ]))
  expect Model.restore(forged).0.size() == 2
  check_forgery(forged)
}

test "an exponent that's near the end of its range is refused" {
  far = raised((1.0).ldexp(each(-192, 192)), each(62, 64))
  child = child_of(0)
  node = each(
    SavedNode { ..child, slope: far },
    SavedNode { ..child, noise_variance: far },
    SavedNode { ..child, mean: far },
    SavedNode { ..child, offset: far },
  )

  expect Model.restore(forge(named([root, node]))) fails :damaged
}

// The last variance is 1. But the exponents would saturate on the way, and so give another.
test "slopes whose exponents only pass the end of their range together are refused" {
  var nodes: List<SavedNode> = [root]
  for exponent in [192, -192] {
    slope = raised((1.0).ldexp(exponent), 53)
    for _ in 0..2000 {
      nodes.push(SavedNode {
        ..child_of(Position(nodes.size - 1)),
        slope,
        noise_variance: wide.zero,
      })
    }
  }

  expect Model.restore(forge(named(nodes))) fails :damaged
}

fn sample_body() -> List<u8> {
  var model = Model.new(), names = Map<Text, Quantity>()
  nation = model.start(100.0, 4.0)
  for slope in [0.9, 1e100, 1e-100] { names["{slope}"] = model.add(nation, Rule { ..walk, slope }) }
  names["abroad"] = model.start(-1e300, 0.0)
  (envelope.open(model.save(names)) else panic("it was just saved")).body
}

test "a resealed save with one byte changed is refused, or gives a sound model" {
  body = sample_body()
  for at in 0..body.size {
    check_forgery(envelope.seal(version, body[..at]))
    for byte in 0..=255 {
      var changed = copy body
      changed[at] = u8(byte)
      check_forgery(envelope.seal(version, changed))
    }
  }
}

test "a resealed save with a part overwritten is refused, or is sound" (at: u8, patch: List<u8>) {
  var body = sample_body()
  for i, byte in patch { body[(Int(at) + i) % body.size] = byte }
  check_forgery(envelope.seal(version, body))
}

test "any small set of links and names is refused, or is sound" (
  parents: List<u8?>,
  unnamed: List<u8>,
) {
  var found = named(parents.map(parent => parent.map(at => child_of(at % 8)) else root))
  for at in unnamed { found.names.swap_remove("{at % 8}") }
  check_forgery(forge(found))
}
