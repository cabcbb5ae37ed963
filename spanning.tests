import ./plain

test "spanning goes on after swaps, until no column adds anything" {
  columns = plain.kahan(60)
  found = span(Table.from_columns(columns + columns), 1.1, List.filled(120, Role.spare))
  expect found.worst_error() < 1e-14
}

test "a chosen column that repeated another is rebuilt from once that one is swapped out" {
  readings = Table.from_columns([[2.0, 0.0], [1.9, 0.0], [3.0, 1.0]])
  var search = Search.new(readings, [:picked, :picked, :spare], :exact)
  found = settle(edit search, 1.1)
  expect found.chosen == [1, 2] and found.worst_error() < 1e-14
}
