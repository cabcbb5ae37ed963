// The chosen columns, and how to rebuild the others from them. For chosen rows, read "row" for
// "column" throughout.

part proofs/exact_copy, proofs/padding

import ./tables { Table }
import ./vectors

pub type Selection {
  pub readonly total: Size,             // How many columns there are, chosen or not.
  pub readonly chosen: List<Int>,       // In ascending order.
  pub readonly omitted: List<Omitted>,  // All the others, in ascending order.
}
  // The chosen columns are distinct originals.
  claim is_ascending_below(@chosen, @total)

  // Every other column is listed once, with a weight for each chosen one.
  claim every column in @omitted {
    0 <= column.index < @total
      and not @chosen.has(column.index)
      and column.weights.size == @chosen.size
  }
  claim every index in 0..@total {
    @chosen.has(index) or any column in @omitted { column.index == index }
  }
  claim every j in 0..@omitted.size {
    every i in 0..j { @omitted[i].index < @omitted[j].index }
  }

internal spec fn is_ascending_below(indexes: [Int], total: Int) -> Bool {
  (every index in indexes { 0 <= index < total }) and every j in 0..indexes.size {
    every i in 0..j { indexes[i] < indexes[j] }
  }
}

// A column that's rebuilt as the sum of weights[i] times column chosen[i]. The error is the root
// mean square of how far that is from its past readings, or infinity if the sum overflows.
pub data Omitted { index: Int, weights: List<F64>, error: F64 }

pub type RebuildError = wrong_count(Size) | not_finite(Size)

RebuildError is Shown {
  fn text(self) -> Text {
    match self {
      :wrong_count(expected) => "expected {expected.with_noun("value", "values")} to rebuild from"
      :not_finite(at) => "value {at} isn't finite"
    }
  }
}

// Measures each column that isn't chosen. `weights` has a list for every column, and those of the
// chosen ones are ignored.
internal fn Selection.measure(readings: Table, chosen: [Int], weights: [List<F64>]) -> Selection {
  proved require is_ascending_below(chosen, readings.columns.size)
  proved require weights.size == readings.columns.size
  proved require every index in 0..weights.size {
    chosen.has(index) or weights[index].size == chosen.size
  }

  claim result.total == readings.columns.size and result.chosen == chosen
  claim every column in result.omitted { identical(column.weights, weights[column.index]) }
  claim result.is_measured_on(readings)

  total = readings.columns.size
  var omitted = List<Omitted>(), passed = 0
  for index in 0..total {
    invariant every at in 0..chosen.size { (at < passed) == (chosen[at] < index) }
    invariant every column in omitted {
      0 <= column.index < index
        and not chosen.has(column.index)
        and identical(column.weights, weights[column.index])
        and identical(column.error, measured_error(readings, column.index, chosen, column.weights))
    }

    if passed < chosen.size and chosen[passed] == index {
      passed += 1
      continue
    }

    error = measured_error(readings, index, chosen, weights[index])
    omitted.push(Omitted { index, weights: weights[index], error })
  }

  Selection { total, chosen: chosen.list(), omitted }
}

// Returns the same choice and weights, with the errors that they have on other readings.
internal fn Selection.measured_on(self, readings: Table) -> Selection {
  proved require readings.columns.size == @total

  claim result.total == @total and result.chosen == @chosen and result.omitted.size == @omitted.size
  claim every at, column in @omitted {
    result.omitted[at].index == column.index
      and identical(result.omitted[at].weights, column.weights)
  }

  claim result.is_measured_on(readings)

  omitted = @omitted.map(column => {
    Omitted { ..column, error: measured_error(readings, column.index, @chosen, column.weights) }
  })

  Selection { ..self, omitted }
}

// Gives one of the omitted columns other weights, and the error that those have.
internal fn Selection.replace_omitted(edit self, at: Int, take column: Omitted) {
  proved require 0 <= at < @omitted.size and column.index == @omitted[at].index
  proved require column.weights.size == @chosen.size

  claim @total == old @total and @chosen == old @chosen
  claim identical(@omitted, (old @omitted).with_item_at(at, old column))

  @omitted[at] = column
}

internal spec fn Selection.is_measured_on(self, readings: Table) -> Bool {
  every column in @omitted {
    identical(column.error, measured_error(readings, column.index, @chosen, column.weights))
  }
}

internal fn measured_error(readings: Table, index: Int, sources: [Int], weights: [F64]) -> F64 {
  vectors.root_mean_square(misses(readings, index, sources, weights))
}

// Rebuilds a column, and returns how far that is from each of its readings. This adds the terms in
// the same order as `weighted_sum`, so that it finds the very misses that a caller of `rebuild`
// would.
internal fn misses(readings: Table, index: Int, sources: [Int], weights: [F64]) -> List<F64> {
  require weights.size == sources.size and 0 <= index < readings.columns.size
  require sources.all(source => 0 <= source < readings.columns.size)

  claim never panics
  claim result.size == readings.row_count
  claim every row, original in readings.columns[index] {
    identical(
      result[row],
      combination(weights, cells(readings, sources, row), weights.size) - original,
    )
  }

  var difference = List.filled(readings.row_count, 0.0)
  for at, weight in weights {
    invariant difference.size == readings.row_count and every row in 0..readings.row_count {
      identical(difference[row], combination(weights, cells(readings, sources, row), at))
    }

    if weight != 0.0 {
      vectors.add_multiple(edit difference, weight, readings.columns[sources[at]])
    } else {
      // Skipping a weight of 0 changes no bit, since the reading is finite and the sum isn't -0.
      prove every row in 0..readings.row_count {
        identical(difference[row] + weight * readings.columns[sources[at]][row], difference[row])
      }
    }
  }

  prove every row, original in readings.columns[index] {
    identical(difference[row] + -1.0 * original, difference[row] - original)
  }

  vectors.add_multiple(edit difference, -1.0, readings.columns[index])
  difference
}

// The sum of the first `count` values, each times its weight, added from left to right.
spec fn combination(weights: [F64], values: [F64], count: Int) -> F64 {
  claim not identical(result, -0.0)

  if not (0 < count <= min(weights.size, values.size)) { return 0.0 }
  combination(weights, values, count - 1) + weights[count - 1] * values[count - 1]
}

// One row's readings in these columns.
spec fn cells(readings: Table, sources: [Int], row: Int) -> [F64] {
  sources.map(source => readings.columns.get(source)?.get(row) else 0.0)
}

// The weights on `chosen` are those on `sources`, with 0 on the columns that aren't among them.
internal spec fn is_padded(padded: [F64], chosen: [Int], weights: [F64], sources: [Int]) -> Bool {
  padded.size == chosen.size and weights.size == sources.size and every at, index in chosen {
    (sources.has(index) or identical(padded[at], 0.0))
      and every from, source in sources { source != index or identical(padded[at], weights[from]) }
  }
}

// Takes one value for each chosen column, in the order of `chosen`, and returns one for every
// column.
pub fn Selection.rebuild(self, values: [F64]) -> List<F64> fails RebuildError {
  claim never panics
  claim fails == (values.size != @chosen.size or values.any(value => not value.is_finite()))
  claim if fails :not_finite(at) { at < values.size and not values[at].is_finite() }
  claim if succeeds { result.size == @total }
  claim if succeeds {
    every at in 0..@chosen.size { identical(result[@chosen[at]], values[at]) }
  }

  claim if succeeds {
    every column in @omitted {
      identical(result[column.index], combination(column.weights, values, values.size))
    }
  }

  if values.size != @chosen.size { fail :wrong_count(@chosen.size) }

  // One dead sensor's NaN would spread to every omitted column.
  if values.find_where(value => not value.is_finite()) is some(at) { fail :not_finite(at) }
  @expand(values)
}

internal fn Selection.expand(self, values: [F64]) -> List<F64> {
  require values.size == @chosen.size

  claim result.size == @total
  claim every at in 0..@chosen.size { identical(result[@chosen[at]], values[at]) }
  claim every column in @omitted {
    identical(result[column.index], combination(column.weights, values, values.size))
  }

  var all = List.filled(@total, 0.0)
  for column in @omitted { all[column.index] = weighted_sum(column.weights, values) }
  for at, index in @chosen { all[index] = values[at] }

  all
}

fn weighted_sum(weights: [F64], values: [F64]) -> F64 {
  claim identical(result, combination(weights, values, weights.size))

  var sum = 0.0
  for at, weight in weights { sum += weight * values[at] }
  sum
}

// Returns the largest error of any column, which is 0 if none is omitted.
pub fn Selection.worst_error(self) -> F64 {
  claim every column in @omitted { not (column.error > result) }
  claim result == 0.0 or any column in @omitted { column.error == result }

  var worst = 0.0
  for column in @omitted {
    if column.error > worst { worst = column.error }
  }

  worst
}

// Returns every column's error, which is 0 for a chosen one.
internal fn Selection.errors(self) -> List<F64> {
  claim result.size == @total and every index in @chosen { identical(result[index], 0.0) }
  claim every column in @omitted { identical(result[column.index], column.error) }

  var errors = List.filled(@total, 0.0)
  for column in @omitted { errors[column.index] = column.error }
  errors
}

// Returns the columns whose errors are over a tolerance.
pub fn Selection.unmet(self, tolerance: F64) -> List<Int> {
  claim result.is_empty() == every column in @omitted { column.error <= tolerance }
  claim every index in result { 0 <= index < @total and not @chosen.has(index) }

  // No column that misses is hidden, none that meets is blamed, and none is named twice.
  claim every column in @omitted { result.has(column.index) == not (column.error <= tolerance) }
  claim is_ascending_below(result, @total)

  @omitted.filter(column => not (column.error <= tolerance)).map(column => column.index)
}
