// The terms for what a save keeps of a model.

part of forget

spec fn Model.has_all(self, names: Map<Text, Quantity>) -> Bool {
  every _, quantity in names { @has(quantity) }
}

// The bytes are an intact save of this snapshot.
spec fn is_save_of(saved: [u8], taken: Snapshot) -> Bool {
  envelope.open(saved) is some(contents)
    and contents.version == snapshot.version
    and bytes.spells(contents.body, taken)
}

// The snapshot has just these names, each with exactly the mean of its quantity.
spec fn Model.has_means_of(self, taken: Snapshot, names: Map<Text, Quantity>) -> Bool {
  (every name: Text { taken.names.has(name) == names.has(name) })
    and every name, quantity in names {
      @has(quantity)
        and taken.names.get(name) is some(at)
        and at < taken.nodes.size
        and identical(taken.nodes[at].mean, @belief(quantity).mean.head)
    }
}

spec fn Model.is_kept_in(self, taken: Snapshot, names: Map<Text, Quantity>) -> Bool {
  @has_means_of(taken, names) and taken.generation == @generation
}

// It has the snapshot's means, and has forgotten every quantity of that generation or an earlier
// one.
spec fn Model.is_made_from(self, taken: Snapshot, names: Map<Text, Quantity>) -> Bool {
  @has_means_of(taken, names) and every quantity: Quantity {
    if quantity.generation <= taken.generation { @has_forgotten(quantity) }
  }
}
