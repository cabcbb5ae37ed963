test "rows and columns make the same table" {
  by_rows = Table.from_rows([[1.0, 2.0, 3.0], [4.0, 5.0, 6.0]])
  expect by_rows == Table.from_columns([[1.0, 4.0], [2.0, 5.0], [3.0, 6.0]])
  expect by_rows.row_count == 2
  expect by_rows.row(1) == [4.0, 5.0, 6.0]
}

test "a table with no readings is refused" {
  expect Table.from_rows([]) fails :empty
  expect Table.from_rows([[], []]) fails :empty
  expect Table.from_columns([]) fails :empty
  expect Table.from_columns([[]]) fails :empty
}

test "a ragged table is refused" {
  expect Table.from_rows([[1.0, 2.0], [3.0]]) fails :ragged(Ragged {
    index: 1,
    size: 1,
    expected: 2,
  })

  expect Table.from_columns([[], [3.0]]) fails :ragged(Ragged { index: 1, size: 1, expected: 0 })
}

test "a value that isn't finite is refused, with its place" {
  bad = each(F64.nan(), F64.infinity(), -F64.infinity())
  expect Table.from_rows([[1.0, bad], [3.0, 4.0]]) fails :not_finite(Cell { row: 0, column: 1 })
  expect Table.from_columns([[1.0, bad], [3.0, 4.0]]) fails :not_finite(Cell { row: 1, column: 0 })
}
