// Rules about several calls, each claimed on a function that makes them as a caller would.

import ./selection { Selection, misses }
import ./tables { Table }
import ./vectors

// Rebuilds each past row, and returns the root mean square of how far off one omitted column is.
pub fn error_by_rebuilding(found: Selection, readings: Table, at: Int) -> F64 {
  proved require found.total == readings.columns.size and found.is_measured_on(readings)
  proved require 0 <= at < found.omitted.size

  // That's the very error that was reported, to the last bit.
  claim succeeds and identical(result, found.omitted[at].error)

  column = found.omitted[at]
  var differences = List<F64>()
  for row, original in readings.columns[column.index] {
    values = found.chosen.map(index => readings.columns[index][row])
    differences.push(found.rebuild(values)[column.index] - original)
  }

  prove identical(differences, misses(readings, column.index, found.chosen, column.weights))
  vectors.root_mean_square(differences)
}
