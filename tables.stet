// A rectangular table of finite numbers.

pub type Table { pub readonly row_count: Size, pub readonly columns: List<List<F64>> }
  claim every column in @columns { column.size == @row_count }
  claim are_finite(@columns)

spec fn are_finite(lists: [List<F64>]) -> Bool {
  every list in lists {
    every value in list { value.is_finite() }
  }
}

spec fn is_rectangle(lists: [List<F64>]) -> Bool {
  lists.size > 0 and lists[0].size > 0 and every list in lists { list.size == lists[0].size }
}

pub type TableError = empty | ragged(Ragged) | not_finite(Cell)

// The row or column at `index` has `size` values, and the first one has `expected`.
pub data Ragged { index: Size, size: Size, expected: Size }
pub data Cell { row: Size, column: Size }

TableError is Shown {
  fn text(self) -> Text {
    match self {
      :empty => "the table has no readings"
      :ragged(list) => "list {list.index} has {list.size} values, and the first has {list.expected}"
      :not_finite(cell) => "the value in row {cell.row}, column {cell.column} isn't finite"
    }
  }
}

// Makes a table from one list for each row, such as all the sensors' readings at one time.
pub fn Table.from_rows(rows: [List<F64>]) -> Table fails TableError {
  claim never panics
  claim fails == not (is_rectangle(rows) and are_finite(rows))
  claim if succeeds {
    result.row_count == rows.size
      and result.columns.size == rows[0].size
      and every row, values in rows {
        every column, value in values { identical(result.columns[column][row], value) }
      }
  }

  columns = transpose(rows, common_size(rows))
  check_finite(columns)
  Table { row_count: rows.size, columns }
}

// Makes a table from one list for each column, such as one sensor's history.
pub fn Table.from_columns(take columns: List<List<F64>>) -> Table fails TableError {
  claim never panics
  claim fails == not (is_rectangle(old columns) and are_finite(old columns))
  claim if succeeds { identical(result.columns, old columns) }

  row_count = common_size(columns)
  check_finite(columns)
  Table { row_count, columns }
}

pub fn Table.row(self, index: Int) -> List<F64> {
  require 0 <= index < @row_count

  claim result.size == @columns.size
  claim every at, column in @columns { identical(result[at], column[index]) }

  @columns.map(column => column[index])
}

internal fn Table.transposed(self) -> Table {
  claim result.row_count == @columns.size and result.columns.size == @row_count
  claim every row in 0..@row_count {
    every column in 0..@columns.size {
      identical(result.columns[row][column], @columns[column][row])
    }
  }

  Table { row_count: @columns.size, columns: transpose(@columns, @row_count) }
}

internal fn Table.with_only(self, indexes: [Int]) -> Table {
  claim result.row_count == @row_count and result.columns.size == indexes.size
  claim every at, index in indexes { identical(result.columns[at], @columns[index]) }

  Table { row_count: @row_count, columns: indexes.map(index => @columns[index]) }
}

// With no readings, any column would seem to be rebuilt perfectly, so an empty table is refused.
fn common_size(lists: [List<F64>]) -> Size fails TableError {
  claim if fails :ragged(list) {
    list.index < lists.size
      and list.size == lists[list.index].size
      and list.expected == lists[0].size
      and list.size != list.expected
  }

  expected = lists.first()?.size else fail :empty
  for index, list in lists {
    if list.size != expected { fail :ragged(Ragged { index, size: list.size, expected }) }
  }

  if expected == 0 { fail :empty }
  expected
}

fn check_finite(columns: [List<F64>]) fails TableError {
  claim if fails :not_finite(cell) {
    columns.get(cell.column)?.get(cell.row) is some(value) and not value.is_finite()
  }

  for column, values in columns {
    if values.find_where(value => not value.is_finite()) is some(row) {
      fail :not_finite(Cell { row, column })
    }
  }
}

fn transpose(lists: [List<F64>], size: Size) -> List<List<F64>> {
  List.filled_by(size, index => lists.map(list => list[index]))
}
