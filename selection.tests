// Column 1 is the sum of columns 0 and 2, and column 3 is nearly twice column 0.
fn sample() -> Selection {
  readings = Table.from_rows([[1.0, 3.0, 2.0, 2.5], [4.0, 4.0, 0.0, 7.5]])
  Selection.measure(readings, [0, 2], [[], [1.0, 1.0], [], [2.0, 0.0]])
}

test "each omitted column is measured against its readings" {
  expect sample().omitted == [
    Omitted { index: 1, weights: [1.0, 1.0], error: 0.0 },
    Omitted { index: 3, weights: [2.0, 0.0], error: 0.5 },
  ]

  expect sample().worst_error() == 0.5
}

test "every column that misses is named, and no other" {
  // With nothing chosen, each error is the size of the column's one reading.
  readings = Table.from_rows([[2.0, -5.0, 1.0, 3.0]])
  found = Selection.measure(readings, [], [[], [], [], []])
  expect found.unmet(0.5) == [0, 1, 2, 3]
  expect found.unmet(1.0) == [0, 1, 3]
  expect found.unmet(2.5) == [1, 3]
  expect found.unmet(5.0) == []
  expect found.unmet(F64.nan()) == [0, 1, 2, 3]
  expect found.worst_error() == 5.0
}

test "new readings are rebuilt by the weights" {
  expect sample().rebuild([10.0, 5.0]) == [10.0, 15.0, 5.0, 20.0]
}

test "a chosen value comes back bit for bit" {
  value = each(-0.0, 5e-324, 0.1, F64.max_value())
  expect sample().rebuild([1.0, value])[2].bits() == value.bits()
}

test "readings that can't be rebuilt from are refused" {
  expect sample().rebuild([1.0]) fails :wrong_count(2)
  expect sample().rebuild([1.0, 2.0, 3.0]) fails :wrong_count(2)
  expect sample().rebuild([1.0, F64.nan()]) fails :not_finite(1)
}

test "a sum that overflows has an infinite error" {
  readings = Table.from_rows([[1e308, 1e308, 1e308]])
  expect measured_error(readings, 2, [0, 1], [2.0, -2.0]) == F64.infinity()
}
