// Tables and requests that several of the tests use.

import random
import standins { Request, Table }

pub const no_swaps = F64.infinity()

pub const unrelated: List<List<F64>> = [
  [8.0, 0.0, 0.0, 0.0],
  [0.0, 6.0, 0.0, 0.0],
  [0.0, 0.0, 4.0, 0.0],
  [0.0, 0.0, 0.0, 1.0],
]

pub const quiet_columns: List<List<F64>> = [
  [1.8, 0.0, 0.0, 0.0],
  [0.0, 1.6, 0.0, 0.0],
  [0.0, 0.0, 1.2, 0.0],
]

pub const better_swapped: List<List<F64>> = [
  [5.0, 5.0, 4.0],
  [3.0, 6.0, 0.0],
  [3.0, 6.0, 1.0],
  [6.0, 0.0, 4.0],
]

pub const hidden_gain: List<List<F64>> = [[0.0, 3.0], [2.0, 2.0], [2.0, 3.0]]

pub const thirds_and_sevenths: List<List<F64>> = [[9.0, 0.0], [0.0, 7.0], [3.0, 2.0], [6.0, -1.0]]

// Ties, zeros, near repeats and the ends of the range of floats, so that they often meet in a
// table.
const odd_values: List<F64> = [
  0.0,
  0.0,
  1.0,
  1.0,
  -1.0,
  2.0,
  0.1,
  1.00000000000001,
  1e17,
  1e-170,
  5e-324,
  1e300,
  F64.max_value(),
  F64.min_value(),
]

// Draws a table of at most 5 rows from these values.
fn draw_table(edit rng: random.Rng, values: [F64]) -> Table {
  (rows, total) = (rng.between(1, 5), rng.between(1, 7))
  Table.from_columns(
    List.filled_by(total, _ => List.filled_by(rows, _ => values[rng.below(values.size)]))
  )
}

pub fn draw_odd_table(edit rng: random.Rng) -> Table {
  values = rng.sample(odd_values, rng.between(2, 6))
  draw_table(edit rng, values)
}

// Draws a request with no cap, for `total` columns.
pub fn draw_request(
  edit rng: random.Rng,
  total: Size,
  tolerances: [F64] = [0.0, 1e-9, 0.5, 1.0],
  chance_of_barring: F64 = 0.15,
) -> Request {
  indexes = List.filled_by(total, index => index)
  required = indexes.filter(_ => rng.chance(0.15))
  barred = indexes.filter(index => not required.has(index) and rng.chance(chance_of_barring))
  Request { tolerance: tolerances[rng.below(tolerances.size)], required, barred }
}

// Draws a small table whose columns often tie, repeat or overflow, and a request with no cap.
pub fn draw_awkward(edit rng: random.Rng) -> (Table, Request) {
  readings = if rng.chance(0.5) {
    draw_odd_table(edit rng)
  } else {
    draw_table(edit rng, [0.0, 1.0, 2.0, 3.0])
  }

  request = draw_request(edit rng, readings.columns.size)
  (readings, Request { ..request, max_weight: [(1.0).nextafter(2.0), 1.1][rng.below(2)] })
}
