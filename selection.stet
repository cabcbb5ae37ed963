// The chosen columns, and how to rebuild the others from them. For chosen rows, read "row" for
// "column" throughout.

import ./tables { Table }
import ./vectors

pub type Selection {
  pub readonly total: Size,             // How many columns there are, chosen or not.
  pub readonly chosen: List<Int>,       // In ascending order.
  pub readonly omitted: List<Omitted>,  // All the others, in ascending order.
}

// A column that's rebuilt as the sum of weights[i] times column chosen[i]. The error is the root
// mean square of how far that is from its past readings, or infinity if the sum overflows.
pub data Omitted { index: Int, weights: List<F64>, error: F64 }

pub type RebuildError = wrong_count(Size) | not_finite(Size)

RebuildError is Shown {
  fn text(self) -> Text {
    match self {
      :wrong_count(expected) => "expected {expected.with_noun("value", "values")} to rebuild from"
      :not_finite(at) => "value {at} isn't finite"
    }
  }
}

// Measures each column that isn't chosen. `weights` has a list for every column, and those of the
// chosen ones are ignored.
internal fn Selection.measure(readings: Table, chosen: [Int], weights: [List<F64>]) -> Selection {
  total = readings.columns.size
  var omitted = List<Omitted>(), passed = 0
  for index in 0..total {
    if passed < chosen.size and chosen[passed] == index {
      passed += 1
      continue
    }

    error = measured_error(readings, index, chosen, weights[index])
    omitted.push(Omitted { index, weights: weights[index], error })
  }

  Selection { total, chosen: chosen.list(), omitted }
}

// Rebuilds a column and compares it with the original. This adds the terms in the same order as
// `weighted_sum`, so that it finds the very error that a caller of `rebuild` would.
internal fn measured_error(readings: Table, index: Int, sources: [Int], weights: [F64]) -> F64 {
  var difference = List.filled(readings.row_count, 0.0)
  for at, weight in weights {
    if weight != 0.0 {
      vectors.add_multiple(edit difference, weight, readings.columns[sources[at]])
    }
  }

  vectors.add_multiple(edit difference, -1.0, readings.columns[index])
  vectors.root_mean_square(difference)
}

// Takes one value for each chosen column, in the order of `chosen`, and returns one for every
// column.
pub fn Selection.rebuild(self, values: [F64]) -> List<F64> fails RebuildError {
  if values.size != @chosen.size { fail :wrong_count(@chosen.size) }

  // One dead sensor's NaN would spread to every omitted column.
  if values.find_where(value => not value.is_finite()) is some(at) { fail :not_finite(at) }
  @expand(values)
}

internal fn Selection.expand(self, values: [F64]) -> List<F64> {
  require values.size == @chosen.size

  var all = List.filled(@total, 0.0)
  for column in @omitted { all[column.index] = weighted_sum(column.weights, values) }
  for at, index in @chosen { all[index] = values[at] }
  all
}

fn weighted_sum(weights: [F64], values: [F64]) -> F64 {
  var sum = 0.0
  for at, weight in weights { sum += weight * values[at] }
  sum
}

// Returns the largest error of any column, which is 0 if none is omitted.
pub fn Selection.worst_error(self) -> F64 {
  var worst = 0.0
  for column in @omitted {
    if column.error > worst { worst = column.error }
  }

  worst
}

// Returns the columns whose errors are over a tolerance.
pub fn Selection.unmet(self, tolerance: F64) -> List<Int> {
  @omitted.filter_map(column => if column.error <= tolerance { none } else { column.index })
}
