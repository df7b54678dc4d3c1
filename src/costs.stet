// What each kind of change costs.

// Costs are whole numbers, so that bounds can be compared exactly. For 0.5 and 1.25, use 2 and 5.
pub type Cost = u32

// The prices for one kind of part. A label that isn't in a table gets the plain price.
pub data Prices {
  add: Cost = 1,
  remove: Cost = 1,
  relabel: Cost = 1,
  add_by_label: Map<Text, Cost> = Map(),
  remove_by_label: Map<Text, Cost> = Map(),
  relabel_by_labels: Map<(Text, Text), Cost> = Map(),  // By (from, to), in that direction only.
}

// `Costs {}` charges 1 for every change.
pub data Costs { nodes: Prices = Prices {}, edges: Prices = Prices {} }

pub fn Prices.to_add(self, label: Str) -> Cost { @add_by_label.get(label) else @add }

pub fn Prices.to_remove(self, label: Str) -> Cost { @remove_by_label.get(label) else @remove }

// Keeping a label is free, whatever the table says, since it isn't a change.
pub fn Prices.to_relabel(self, from: Str, to: Str) -> Cost {
  if from == to { return 0 }

  // Most callers have no table, and needn't pay for building its key.
  if @relabel_by_labels.is_empty() { return @relabel }
  @relabel_by_labels.get((from, to)) else @relabel
}
