test "a label's own price comes before the plain one" {
  prices = Prices {
    add: 2,
    remove: 3,
    relabel: 4,
    add_by_label: Map.of_pairs([("H", 5)]),
    remove_by_label: Map.of_pairs([("H", 6)]),
    relabel_by_labels: Map.of_pairs([(("F", "Cl"), 7), (("F", "F"), 8)]),
  }

  expect prices.to_add("C") == 2 and prices.to_add("H") == 5
  expect prices.to_remove("C") == 3 and prices.to_remove("H") == 6
  expect prices.to_relabel("F", "Cl") == 7 and prices.to_relabel("Cl", "F") == 4
  expect prices.to_relabel("F", "F") == 0
}
