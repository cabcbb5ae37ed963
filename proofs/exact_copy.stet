// Why a weight of 1 on a column with the same readings makes an error of 0.

part of selection

internal proof fn copy_is_exact(
  readings: Table,
  index: Int,
  sources: [Int],
  weights: [F64],
  at: Int,
) {
  require 0 <= index < readings.columns.size
    and is_one_at(weights, at)
    and weights.size == sources.size
  require every source in sources { 0 <= source < readings.columns.size }
  require readings.columns[sources[at]] == readings.columns[index]

  claim identical(measured_error(readings, index, sources, weights), 0.0)

  prove every row in 0..readings.row_count {
    combination(weights, cells(readings, sources, row), weights.size)
      == readings.columns[index][row]
  } by {
    sum_is_value(weights, cells(readings, sources, row), at, weights.size)
  }

  prove every miss in misses(readings, index, sources, weights) { miss == 0.0 }
}

spec fn is_one_at(weights: [F64], at: Int) -> Bool {
  0 <= at < weights.size and every place, weight in weights {
    identical(weight, if place == at { 1.0 } else { 0.0 })
  }
}

// The sum over the first `count` values is 0 until it comes to that one.
proof fn sum_is_value(weights: [F64], values: [F64], at: Int, count: Int) {
  require is_one_at(weights, at) and values.size == weights.size and 0 <= count <= weights.size
  require every value in values { value.is_finite() }

  claim combination(weights, values, count) == if count > at { values[at] } else { 0.0 }
  decreases count

  if count > 0 {
    sum_is_value(weights, values, at, count - 1)
    adds_nothing(combination(weights, values, count - 1), values[count - 1])
  }
}
