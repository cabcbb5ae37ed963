// Slow, plain linear algebra to check the package against. It calls nothing of the package's.

import math
import random

fn without(column: [F64], unit: [F64]) -> List<F64> {
  along = math.exact_dot(column, unit)
  List.filled_by(column.size, row => column[row] - along * unit[row])
}

// Returns each column's least-squares error against the chosen ones, by Gram-Schmidt. The chosen
// columns have to be independent.
pub fn errors(columns: [List<F64>], chosen: [Int]) -> List<F64> {
  var left = columns.list()
  for index in chosen {
    length = math.exact_dot(left[index], left[index]).sqrt()
    unit = left[index].map(value => value / length)
    left = left.map(column => without(column, unit))
  }

  left.map(column => root_mean_square(column))
}

pub fn root_mean_square(values: [F64]) -> F64 {
  (math.exact_dot(values, values) / F64(values.size)).sqrt()
}

// Returns columns that each mix a few hidden signals, plus some noise of their own.
pub fn mixtures(
  seed: Int,
  rows: Size,
  columns: Size,
  signals: Size,
  noise: F64,
) -> List<List<F64>> {
  var rng = random.new(seed)
  hidden = List.filled_by(rows, _ => List.filled_by(signals, _ => rng.normal()))
  List.filled_by(columns, _ => {
    shares = List.filled_by(signals, _ => rng.normal())
    hidden.map(row => math.exact_dot(row, shares) + noise * rng.normal())
  })
}

// Keeps picking the allowed column with the largest error, until no error is over the tolerance or
// no allowed column is left.
pub fn pick(
  columns: [List<F64>],
  tolerance: F64,
  required: [Int] = [],
  barred: [Int] = [],
) -> List<Int> {
  var chosen = required.list()
  loop {
    left = errors(columns, chosen)
    if left.all(error => error <= tolerance) { return chosen.sorted() }

    allowed = List
      .filled_by(columns.size, index => index)
      .filter(index => not chosen.has(index) and not barred.has(index))
    best = allowed.max_by(index => left[index]) else return chosen.sorted()
    chosen.push(best)
  }
}
