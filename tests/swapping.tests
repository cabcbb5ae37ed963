// The limit on weights, and the swaps that keep to it.

import standins { Request, Selection, Table }
import /plain
import ./helpers { expect_honest, met }
import ./samples { no_swaps }

expect Request { tolerance: 1.0 }.max_weight == 1.1

fn largest_weight(found: Selection) -> F64 {
  found.omitted.flat_map(column => column.weights.map(weight => weight.abs())).max() else 0.0
}

test "swaps tame the weights of Kahan's table" {
  readings = Table.from_columns(plain.kahan(30))
  tolerance = 3e-4
  expect largest_weight(met(readings, Request { tolerance, max_weight: no_swaps })) > 100_000.0

  found = met(readings, Request { tolerance })
  expect largest_weight(found) <= 1.1
  expect found.chosen.size == 29 and found.worst_error() < 1e-8
  expect_honest(readings, found)
}

test "a swap never moves a required column out or a barred one in" {
  readings = Table.from_columns(plain.kahan(30))
  expect met(readings, Request { tolerance: 3e-4 }).omitted[0].index == 0
  expect met(readings, Request { tolerance: 3e-4, required: [0] }).omitted[0].index == 1
  expect met(readings, Request { tolerance: 3e-4, barred: [29] }).omitted[0].index == 29
}

test "after swaps, the weights are small and still those of least squares" (seed: Int) {
  columns = plain.mixtures(seed, 12, 24, 6, 0.2)
  max_weight = each(1.001, 1.1)
  tolerance = each(0.3, 1.0)
  readings = Table.from_columns(columns)
  found = met(readings, Request { tolerance, max_weight })
  expect largest_weight(found) <= max_weight
  expect found.worst_error() <= tolerance
  expect_honest(readings, found)

  best = plain.errors(columns, found.chosen)
  for column in found.omitted { expect column.error.is_near(best[column.index], 1e-10) }
}

// Returns a tolerance that picking alone only just meets, so that a swap is likely to spoil that.
fn barely_met(columns: [List<F64>], rough: F64, required: [Int], barred: [Int]) -> F64 {
  errors = plain.errors(columns, plain.pick(columns, rough, required, barred))
  1.001 * (errors.max() else 0.0)
}

test "picking and swapping together match the plain way" (seed: Int) {
  columns = plain.mixtures(seed, 10, 14, 8, 0.2)
  max_weight = each(1.001, 1.3)
  required: List<Int> = each([], [9])
  barred = required.flat_map(_ => [2, 5])
  tolerance = barely_met(columns, 1.5, required, barred)
  found = met(Table.from_columns(columns), Request { tolerance, required, barred, max_weight })
  expect found.chosen == plain.choose(columns, tolerance, max_weight, required, barred)

  for at, source in found.chosen {
    weights = plain.weights_on(columns, found.chosen, source)
    for column in found.omitted {
      expect column.weights[at].is_near(weights[column.index], 1e-9)
    }
  }
}

test "when a swap spoils the tolerance, picking resumes and again stops as soon as it's met" {
  var spoiled = 0
  for seed in 0..100 {
    columns = plain.mixtures(seed, 10, 14, 8, 0.2)
    tolerance = barely_met(columns, 1.5, [], [])
    chosen = plain.choose(columns, tolerance, 1.001)
    if chosen.size > plain.pick(columns, tolerance).size { spoiled += 1 }
    expect met(Table.from_columns(columns), Request { tolerance, max_weight: 1.001 }).chosen
      == chosen
  }

  // Without such tables, this test would show nothing.
  expect spoiled >= 5
}

test "swapping ends even if only rounding puts the weights over the limit" (seed: Int) {
  distinct = plain.mixtures(seed, 7, 4, 4, 1.0)
  readings = Table.from_columns(distinct + distinct + distinct)
  max_weight = (1.0).nextafter(2.0)
  found = met(readings, Request { tolerance: 1e-9, max_weight })
  expect largest_weight(found) <= max_weight
  expect_honest(readings, found)
  expect met(readings, Request { tolerance: 1e-9 }).chosen.size == 4
}
