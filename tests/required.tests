// Columns that must be chosen.

import random
import standins { Request, Table, choose_columns }
import /plain
import ./helpers { expect_honest, met, shortfall }
import ./samples { no_swaps }

test "required and barred columns are handled the plain way" (seed: Int) {
  columns = plain.mixtures(seed, 14, 9, 3, 0.1)
  required: List<Int> = each([], [7], [5, 0], [7, 0, 5])
  barred: List<Int> = each([], [1], [8, 2, 3, 4, 6])
  tolerance = each(0.01, 0.3, 50.0)
  readings = Table.from_columns(columns)
  request = Request { tolerance, required, barred, max_weight: no_swaps }

  chosen = plain.pick(columns, tolerance, required, barred)
  is_met = plain.errors(columns, chosen).all(error => error <= tolerance)
  found = if is_met { met(readings, request) } else { shortfall(readings, request) }
  expect found.chosen == chosen
  expect_honest(readings, found)
}

test "a required column is kept even if it's zero, a repeat or named twice" {
  readings = Table.from_columns([[0.0, 0.0], [1.0, 2.0], [1.0, 2.0], [0.5, 1.0]])
  found = met(readings, Request { tolerance: 1e-9, required: [2, 0, 1, 2] })
  expect found.chosen == [0, 1, 2]
  expect found.omitted[0].weights.map(weight => weight.round_to(12)) == [0.0, 0.5, 0.0]
  expect_honest(readings, found)
}

test "every required column helps to rebuild the others" (seed: Int) {
  columns = plain.mixtures(seed, 12, 10, 7, 0.0)
  required: List<Int> = [9, 0, 4, 7, 2, 5, 1]
  expect met(Table.from_columns(columns), Request { tolerance: 1e-6, required }).chosen
    == required.sorted()
}

test "requiring a run of neighbors doesn't hide what the other sensors add" {
  sensors = plain.smooth(30, 70, 0.25)
  request = Request { tolerance: 1e-4, required: List.filled_by(11, index => index) }
  expect met(Table.from_columns(sensors), request).chosen.size < 20

  with_copy = Table.from_columns(sensors + [sensors[35]])
  expect choose_columns(with_copy, Request { ..request, barred: [70] }) is :met(_)
}

// A column that's a copy of an allowed one is always in reach. And a table needs no more columns,
// besides the required ones, than it takes to rebuild it almost exactly.
fn expect_nothing_hidden(columns: List<List<F64>>, copied: Int, request: Request) {
  with_copy = Table.from_columns(columns + [columns[copied]])
  expect choose_columns(with_copy, Request { ..request, barred: [columns.size] }) is :met(_)

  readings = Table.from_columns(columns)
  rank = met(readings, Request { tolerance: 1e-12, max_weight: request.max_weight }).chosen.size
  expect met(readings, request).chosen.size <= request.required.size + rank
}

test "nearly dependent columns hide no others, whichever are required" (seed: Int) {
  var rng = random.new(seed)
  total = rng.between(40, 80)
  columns = match each(0, 1) {
    0 => plain.smooth(30, total, 0.1 + 0.3 * rng.float())
    else => plain.kahan(total)
  }

  for _ in 0..5 {
    first = rng.below(total / 4)
    required = List.filled_by(rng.below(total - first + 1), at => first + at)
    max_weight = [1.001, 1.1, no_swaps][rng.below(3)]
    request = Request { tolerance: 1e-8, required, max_weight }
    expect_nothing_hidden(columns, rng.below(total), request)
  }
}
