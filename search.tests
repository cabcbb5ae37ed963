import ./roles { with_picked }

// Starts a search in which these columns have been picked, and the others are spare.
fn picked(readings: Table, indexes: [Int]) -> Search {
  Search.new(readings, with_picked(List.filled(readings.columns.size, Role.spare), indexes), :exact)
}

test "a swap is called for only by a weight that's over the limit" {
  readings = Table.from_columns([[2.0], [3.0], [-4.0]])
  search = picked(readings, [0])
  weights = search.all_weights()
  expect search.best_exchange(weights, 1.25) == Exchange { outgoing: 0, incoming: 2 }
  expect search.best_exchange(weights, 2.0) is none
}

test "a weight that isn't a number is swapped, and not a small one after it" {
  readings = Table.from_columns([[2.0], [1.0], [1.0]])
  search = picked(readings, [0])
  expect search.best_exchange([[], [F64.nan()], [0.5]], 1.1)
    == Exchange { outgoing: 0, incoming: 1 }
}

test "a swap that grows the volume gives up the old column" {
  readings = Table.from_columns([[2.0, 0.0], [3.0, 1.0]])
  var search = picked(readings, [0])
  search.swap(Exchange { outgoing: 0, incoming: 1 })
  expect search.chosen() == [1] and search.factoring.basis == [1]
}

test "a swap that doesn't grow the volume keeps both columns, and rebuilds from both" {
  readings = Table.from_columns([[2.0, 0.0], [0.0, 1.0], [1.0, 0.25]])
  var search = picked(readings, [0])
  search.swap(Exchange { outgoing: 0, incoming: 1 })
  expect search.chosen() == [0, 1]
  expect search.fit(2, [0, 1]).map(weight => weight.round_to(12)) == [0.5, 0.25]
}
