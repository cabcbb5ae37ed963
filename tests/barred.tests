// Columns that can't be chosen, their helpers, and shortfalls.

import random
import standins { Request, Table, choose_columns }
import /plain
import ./helpers { choose_lists, expect_honest, met, rounded, shortfall }
import ./samples { no_swaps, quiet_columns }

test "a barred column is rebuilt from a weaker one" {
  readings = Table.from_columns([[10.0, 20.0], [1.0, 2.0]])
  found = met(readings, Request { tolerance: 1e-9, barred: [0] })
  expect found.chosen == [1]
  expect found.omitted[0].weights[0].is_near(10.0, 1e-12)
}

const fourth_barred = Request { tolerance: 1.0, barred: [3] }

test "a barred column brings in the one that helps it, and not the louder ones" {
  :met(found) =
    choose_lists(quiet_columns + [[0.0, 0.0, 6.0, 0.0]], fourth_barred) else panic("not met")
  expect found.chosen == [2]
  expect rounded(found.omitted[2].weights) == [5.0]
  expect rounded(found.omitted.map(column => column.error)) == [0.9, 0.8, 0.0]
}

test "an allowed column that misses is picked as well as a barred one's helper" {
  outcome =
    choose_lists(quiet_columns + [[0.0, 0.0, 6.0, 0.0], [0.0, 0.0, 0.0, 8.0]], fourth_barred)
  expect outcome is :met(found) and found.chosen == [2, 4]
}

test "a barred column's helper that's swapped out is picked again" {
  :met(found) = choose_lists(
    [[1.8, 0.0, 0.0, 0.0], [0.0, 0.0, 1.0, 0.0], [0.0, 1.0, 1.5, 0.0], [0.0, 0.0, 6.0, 0.0]],
    fourth_barred,
  ) else panic("not met")

  expect found.chosen == [1, 2]
  expect rounded(found.omitted[1].weights) == [6.0, 0.0]
}

test "loud barred columns are helped the plain way" (seed: Int) {
  barred: List<Int> = each([4], [9, 0, 6])
  var columns = plain.mixtures(seed, each(6, 16), 12, 5, 0.05)
  for index in barred { columns[index] = columns[index].map(value => 10.0 * value) }

  request = Request { tolerance: each(1.5, 4.0), barred, max_weight: each(1.1, no_swaps) }
  found = match choose_columns(Table.from_columns(columns), request) {
    :met(selection) | :shortfall(selection) => selection
    :capped(_) => panic("there's no cap")
  }

  expect found.chosen == plain.choose(columns, request.tolerance, request.max_weight, [], barred)
}

test "a barred sensor with a source of its own costs just the neighbor that sees it" (seed: Int) {
  var rng = random.new(seed)
  var sensors = plain.mixtures(seed, 80, 60, 4, 0.01)
  request = Request { tolerance: 0.1, barred: [7] }
  usual = met(Table.from_columns(sensors), request).chosen.size

  source = List.filled_by(80, _ => rng.normal())
  sensors[7] = List.filled_by(80, row => sensors[7][row] + 0.3 * source[row])
  sensors.push(source.map(value => 0.01 * value))
  found = met(Table.from_columns(sensors), request)
  expect found.chosen.has(60) and found.chosen.size <= usual + 2
}

test "of columns that help a barred one equally, the first is picked" (seed: Int) {
  var rng = random.new(seed)
  [common, source] = plain.mixtures(seed, 9, 2, 2, 1.0) else panic("expected two columns")
  mix = List.filled_by(7, at => {
    (share, size) = (10.0 * rng.normal(), if at == 6 { 5.0 } else { 0.01 + 0.1 * rng.float() })
    List.filled_by(9, row => share * common[row] + size * source[row])
  })

  readings = Table.from_columns(mix + [common])
  tolerance = plain.errors(readings.columns, [7])[6] / 2.0
  request = Request { tolerance, required: [7], barred: [6], max_weight: no_swaps }
  expect met(readings, request).chosen == [0, 7]
}

test "of barred columns with equal errors, the first is helped" (seed: Int) {
  var rng = random.new(seed)
  for _ in 0..20 {
    // Columns 2 and 3 are the barred ones' twins, and either twin is enough for both.
    (a, b) = (3.0 + rng.float(), 0.1 + 0.1 * rng.float())
    first: List<F64> = [a, a + b, a - b, 0.7 * a]
    second = first.reversed()
    twins = [first, second].map(column => column.map(value => 0.1 * value))
    readings = Table.from_columns([first, second] + twins)
    expect met(readings, Request { tolerance: 2.0, barred: [1, 0] }).chosen == [2]
  }
}

test "a helper that's exact beats one that's almost exact" {
  readings = Table.from_columns([[1e-12, 1e-22], [1e-12, 0.0], [1.0, 0.0]])
  expect met(readings, Request { tolerance: 1e-11, barred: [2] }).chosen == [1]
}

test "a barred column's helper is the same in any units" {
  scale = each(1e-300, 1e300)
  columns = quiet_columns + [[0.0, 0.0, 6.0, 0.0]]
  scaled = Table.from_columns(columns.map(column => column.map(value => value * scale)))
  expect met(scaled, Request { tolerance: scale, barred: [3] }).chosen == [2]
}

test "a barred column that's out of reach uses up even those that don't help it" {
  :shortfall(found) =
    choose_lists(quiet_columns + [[0.0, 0.0, 6.0, 4.0]], fourth_barred) else panic("met")
  expect found.chosen == [0, 1, 2]
  expect found.omitted[0].error.is_near(2.0, 1e-12)
}

test "a shortfall uses every allowed column, and names the ones that miss" {
  readings = Table.from_columns([[1.0, 1.0], [2.0, 2.0], [5.0, -1.0], [3.0, 3.0]])
  found = shortfall(readings, Request { tolerance: 0.1, barred: [2, 3] })
  expect found.chosen == [0, 1]
  expect found.unmet(0.1) == [2]
  expect found.worst_error().is_near(3.0, 1e-12)
  expect_honest(readings, found)
}

test "a shortfall names each of several columns that miss" {
  readings = Table.from_columns([[1.0, -1.0], [1.0, 1.0], [2.0, 2.0], [5.0, -1.0], [0.0, 4.0]])
  expect shortfall(readings, Request { tolerance: 0.1, barred: [4, 3, 2, 0] }).unmet(0.1)
    == [0, 3, 4]
}

test "with every column barred, nothing is chosen" {
  readings = Table.from_rows([[1.0, 2.0]])
  expect shortfall(readings, Request { tolerance: 1.5, barred: [0, 1] }).unmet(1.5) == [1]
  expect met(readings, Request { tolerance: 2.0, barred: [0, 1] }).chosen == []
}
