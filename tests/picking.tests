// Which columns are picked, and when that stops.

import standins { Request, Table, choose_columns, choose_rows }
import /plain
import ./helpers { expect_honest, met, shortfall }
import ./samples { no_swaps }

test "a column that's the mean of two others is rebuilt from them" {
  readings = Table.from_columns([[4.0, 1.0, 0.0], [2.0, 2.0, 0.5], [0.0, 3.0, 1.0]])
  found = met(readings, Request { tolerance: 1e-9 })
  expect found.chosen == [0, 2]
  expect found.omitted[0].weights.all(weight => weight.is_near(0.5, 1e-15))
  expect_honest(readings, found)
}

test "picking matches the plain way, and stops where it does" (seed: Int) {
  columns = plain.mixtures(seed, each(5, 14), 9, 3, 0.1)
  tolerance = each(0.01, 0.15, 0.7, 50.0)
  readings = Table.from_columns(columns)
  found = met(readings, Request { tolerance, max_weight: no_swaps })
  expect found.chosen == plain.pick(columns, tolerance)
  expect found.worst_error() <= tolerance
  expect_honest(readings, found)

  best = plain.errors(columns, found.chosen)
  for column in found.omitted { expect column.error.is_near(best[column.index], 1e-10) }
}

// Long sums are added in blocks of 256, which none of the short tables fill.
test "a tall table is chosen from and measured the plain way" {
  columns = plain.mixtures(1, each(255, 256, 257, 700), 8, 4, 0.05)
  readings = Table.from_columns(columns)
  found = met(readings, Request { tolerance: 0.3 })
  expect found.chosen == plain.choose(columns, 0.3, 1.1)
  expect_honest(readings, found)

  best = plain.errors(columns, found.chosen)
  for column in found.omitted { expect column.error.is_near(best[column.index], 1e-10) }
}

test "an error that equals the tolerance meets it" {
  readings = Table.from_columns([[4.0, 4.0, 4.0, 4.0], [1.0, -1.0, 1.0, -1.0]])
  expect met(readings, Request { tolerance: 4.0 }).chosen == []
  expect met(readings, Request { tolerance: 1.0 }).chosen == [0]
  expect met(readings, Request { tolerance: (1.0).nextafter(0.0) }).chosen == [0, 1]
}

test "a table of zeros needs no column" {
  found = met(Table.from_rows([[0.0, 0.0]]), Request { tolerance: 0.0 })
  expect found.chosen == []
  expect found.rebuild([]) == [0.0, 0.0]
}

test "of equal columns, the first is picked" {
  readings = Table.from_columns([[0.1, 0.1], [1.0, 2.0], [1.0, 2.0], [-1.0, -2.0]])
  expect met(readings, Request { tolerance: 0.1 }).chosen == [1]
}

test "a tolerance of 0 leaves out only what's rebuilt exactly" (seed: Int) {
  readings = Table.from_columns(plain.mixtures(seed, each(2, 8), 7, 2, 0.0))
  found = met(readings, Request { tolerance: 0.0 })
  expect found.worst_error() == 0.0
  expect_honest(readings, found)
}

test "when no column adds anything, only those that miss are kept" {
  // Each column differs from a multiple of the first by less than rounding.
  readings =
    Table.from_rows([[2.0, 1.0, 1.0, 0.0, 1.0, 0.5], [0.0, 1e-17, 0.0, 0.0, 1e-20, -1e-18]])

  expect met(readings, Request { tolerance: 1e-16 }).chosen == [0]
  expect met(readings, Request { tolerance: 2e-18 }).chosen == [0, 1]
  expect met(readings, Request { tolerance: 1e-19 }).chosen == [0, 1, 5]
  expect met(readings, Request { tolerance: 0.0 }).chosen == [0, 1, 4, 5]

  // A barred column uses up the rest only if it misses.
  expect met(readings, Request { tolerance: 1e-19, barred: [4] }).chosen == [0, 1, 5]
  expect shortfall(readings, Request { tolerance: 1e-19, barred: [5] }).chosen == [0, 1, 2, 3, 4]
}

test "the choice is the same in any units" (seed: Int) {
  columns = plain.mixtures(seed, 12, 8, 3, 0.01)
  scale = each(1e-300, 1e300)
  scaled = Table.from_columns(columns.map(column => column.map(value => value * scale)))
  expect met(scaled, Request { tolerance: 0.1 * scale }).chosen
    == met(Table.from_columns(columns), Request { tolerance: 0.1 }).chosen
}

test "rows are chosen as columns are" (seed: Int) {
  lists = plain.mixtures(seed, 6, 11, 3, 0.1)
  max_weight = each(1.001, 1.1, no_swaps)
  request = Request { tolerance: each(0.0, 0.5), required: [10], barred: [0, 7], max_weight }
  expect choose_rows(Table.from_rows(lists), request)
    == choose_columns(Table.from_columns(lists), request)
}
