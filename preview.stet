// A quick way to tell that a skeleton still misses the tolerance, as it gains further columns.
//
// Picking rows and measuring the whole table afresh for each column would make a shortfall slow.
// But apart from rounding, any rows that span the allowed ones rebuild the same table, and one
// column that misses is enough. So this keeps one set of rows up to date, and watches one column at
// a time.

import ./copies
import ./factoring { Factoring }
import ./roles { Role, keeps_limits, spares }
import ./search { Search }
import ./selection
import ./tables { Table }
import ./vectors

// How far a real measurement may differ by rounding, as a fraction of the column's size.
const measuring_roundoff = 1e-12

// The factoring's "columns" are the table's rows, cut down to the chosen columns.
type Preview { rows: Factoring, allowed: List<Int> }
  claim every row in @allowed { 0 <= row < @rows.total() }

// Picks a further column for a skeleton that has these errors, and then up to `more` others for as
// long as the cap has room and a column that missed the tolerance plainly still does.
internal fn pick_further(
  edit columns: Search,
  row_roles: [Role],
  errors: [F64],
  tolerance: F64,
  more: Int,
) {
  proved require errors.size == columns.roles.size
  proved require row_roles.size == columns.readings.row_count and columns.roles.has(:spare)
  proved require columns.room() > 0

  claim keeps_limits((old columns).roles, columns.roles)
  claim spares(columns.roles) < spares((old columns).roles)
  claim columns.room() >= 0

  _ = pick_one(edit columns, errors)
  var preview = Preview.new(columns.readings.with_only(columns.chosen()).transposed(), row_roles)
  var suspects = List.filled_by(errors.size, index => index).filter(at => errors[at] > tolerance)
  for _ in 0..more {
    if not columns.roles.has(:spare) or columns.room() == 0 { return }

    loop {
      suspect = suspects.last() else return
      if preview.plainly_misses(columns, suspect, tolerance) { break }
      _ = suspects.pop()
    }

    index = pick_one(edit columns, errors)
    preview.add(columns.readings.columns[index])
  }
}

// Picks one more column for a skeleton that has these errors, and returns it. Even one that adds
// nothing to the chosen columns may do, since it changes how the barred rows are rebuilt.
fn pick_one(edit columns: Search, errors: [F64]) -> Int {
  proved require errors.size == columns.roles.size and columns.roles.has(:spare)

  claim keeps_limits((old columns).roles, columns.roles)
    and spares(columns.roles) == spares((old columns).roles) - 1
  claim 0 <= result < columns.roles.size and columns.room() == (old columns).room() - 1

  spare = columns.spare()
  var index = spare.max_by(index => errors[index]) else panic("a spare column is left")
  if errors.find_max_by(error => error) is some(worst) and columns.roles[worst] is :barred {
    index = columns.factoring.best_helper(worst, spare) else index
  }

  _ = columns.pick(index)
  index
}

fn Preview.new(strip: Table, roles: [Role]) -> Preview {
  proved require roles.size == strip.columns.size

  claim result.rows.total() == roles.size

  allowed = List.filled_by(roles.size, row => row).filter(row => roles[row] is not :barred)
  var rows = Factoring.new(strip)
  rows.cover(allowed)
  Preview { rows, allowed }
}

// Takes in a newly chosen column, which calls for at most one more row.
fn Preview.add(edit self, column: [F64]) {
  proved require column.size == @rows.total()

  claim @rows.total() == (old @rows).total()

  @rows.add_row(column)
  if @rows.best(@allowed) is some(row) { _ = @rows.add(row) }
}

// A near miss is left to a real measurement. But twice the tolerance is never near, or else a
// tolerance that's far finer than rounding would call for one after every column.
fn Preview.plainly_misses(self, columns: Search, index: Int, tolerance: F64) -> Bool {
  proved require @rows.total() == columns.readings.row_count and 0 <= index < columns.roles.size

  doubt =
    min(measuring_roundoff * vectors.root_mean_square(columns.readings.columns[index]), tolerance)
  @error(columns, index) > tolerance + doubt
}

// Returns the error that a column would have in a skeleton of these rows and columns.
fn Preview.error(self, columns: Search, index: Int) -> F64 {
  proved require @rows.total() == columns.readings.row_count and 0 <= index < columns.roles.size

  original = columns.readings.columns[index]
  misses = misses_of(columns, index)
  var rebuilt = @rows.expand(@rows.basis.map(row => original[row] + misses[row]))
  vectors.add_multiple(edit rebuilt, -1.0, original)
  vectors.root_mean_square(rebuilt)
}

// Returns how far a column is from each of its readings, when it's rebuilt from the chosen ones. A
// copy of one of those can be mended, so it's taken to be exact.
fn misses_of(columns: Search, index: Int) -> List<F64> {
  proved require 0 <= index < columns.roles.size

  claim result.size == columns.readings.row_count

  readings = columns.readings
  chosen = columns.chosen()
  if columns.roles[index].is_chosen or copies.place_among(readings, index, chosen) is not none {
    return List.filled(readings.row_count, 0.0)
  }

  selection.misses(readings, index, chosen, columns.fit(index, chosen))
}
