// Rows and columns chosen together, so that the cells where they cross stand for the whole table.

import ./request { Request, Role }
import ./rules
import ./search { Outcome }
import ./selection { Selection }
import ./tables { Table }
import ./vectors

pub type Skeleton {
  pub readonly columns: Selection,

  // The rows that rebuild the chosen columns. Their errors are measured on those columns alone.
  pub readonly rows: Selection,

  // The original cells, with one list for each chosen row and one value for each chosen column.
  pub readonly core: List<List<F64>>,

  // For every column of the table, the root mean square of how far `rebuild` is from it.
  pub readonly errors: List<F64>,
}
  claim fits(@core, @columns, @rows) and @errors.size == @columns.total

spec fn fits(core: [List<F64>], columns: Selection, rows: Selection) -> Bool {
  core.size == rows.chosen.size and every row in core { row.size == columns.chosen.size }
}

// The core holds the table's own cells, and each error is that of what `rebuild` returns.
internal spec fn Skeleton.is_measured_on(self, readings: Table) -> Bool {
  @columns.total == readings.columns.size
    and @rows.total == readings.row_count
    and (every i, row in @rows.chosen {
      every j, column in @columns.chosen { identical(@core[i][j], readings.columns[column][row]) }
    })
    and every column, original in readings.columns {
      identical(@errors[column], column_error(@rebuild(), column, original))
    }
}

internal fn choose(
  readings: Table,
  request: Request,
  column_roles: [Role],
  row_roles: [Role],
) -> Outcome<Skeleton> {
  proved require column_roles.size == readings.columns.size and row_roles.size == readings.row_count
  proved require rules.is_valid(request, column_roles.size)
    and rules.marks(column_roles, request.required, request.barred)

  outcome = search.choose(readings, request, column_roles.list())
  columns = match outcome {
    :met(found) | :shortfall(found) => found
  }

  // Rows that span the chosen columns add nothing to the errors but rounding.
  strip = readings.with_only(columns.chosen).transposed()
  few = Skeleton.measure(
    readings,
    columns,
    search.span(strip, request.max_weight, row_roles.list()),
  )
  if few.meets(request.tolerance) { return :met(few) }
  if outcome is :shortfall(_) { return :shortfall(few) }

  // If the few are nearly dependent, as required ones may be, their weights magnify that rounding.
  basis = search.steady_basis(strip, row_roles)
  with_basis = List.filled_by(row_roles.size, row => {
    if row_roles[row] is :spare and basis.has(row) { Role.picked } else { row_roles[row] }
  })

  more = Skeleton.measure(readings, columns, search.span(strip, request.max_weight, with_basis))
  if more.meets(request.tolerance) { return :met(more) }

  // Either a barred row is out of the others' reach, or the tolerance has no room for that
  // rounding.
  all_allowed = row_roles.map(role => if role is :spare { Role.picked } else { role })
  many = Skeleton.measure(readings, columns, search.span(strip, request.max_weight, all_allowed))
  if many.meets(request.tolerance) { :met(many) } else { :shortfall(many) }
}

fn Skeleton.measure(readings: Table, take columns: Selection, take rows: Selection) -> Skeleton {
  proved require columns.total == readings.columns.size and rows.total == readings.row_count

  claim result.is_measured_on(readings)

  core = rows.chosen.map(row => columns.chosen.map(column => readings.columns[column][row]))
  rebuilt = expand(columns, rows, core)
  errors = List.filled_by(readings.columns.size, column => {
    column_error(rebuilt, column, readings.columns[column])
  })

  Skeleton { columns, rows, core, errors }
}

fn column_error(rebuilt: [List<F64>], column: Int, original: [F64]) -> F64 {
  vectors.root_mean_square(
    List.filled_by(original.size, row => rebuilt[row][column] - original[row])
  )
}

fn Skeleton.meets(self, tolerance: F64) -> Bool { @errors.all(error => error <= tolerance) }

// Returns the whole table as it's rebuilt from the core, with one list for each row.
pub fn Skeleton.rebuild(self) -> List<List<F64>> {
  claim never panics
  claim result.size == @rows.total and every row in result { row.size == @columns.total }

  // The core comes back exactly.
  claim every i, row in @rows.chosen {
    every j, column in @columns.chosen { identical(result[row][column], @core[i][j]) }
  }

  expand(@columns, @rows, @core)
}

fn expand(columns: Selection, rows: Selection, core: [List<F64>]) -> List<List<F64>> {
  strip = List.filled_by(columns.chosen.size, at => rows.expand(core.map(row => row[at])))
  List.filled_by(rows.total, row => columns.expand(strip.map(column => column[row])))
}
