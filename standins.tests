import math
import random
import ./plain
import ./test/support/clocks { in_2027, microseconds, nanoseconds }

const no_swaps = F64.infinity()

fn met(readings: Table, request: Request) -> Selection {
  :met(found) = choose_columns(readings, request) else panic("the tolerance wasn't met")
  found
}

fn shortfall(readings: Table, request: Request) -> Selection {
  :shortfall(found) = choose_columns(readings, request) else panic("there was no shortfall")
  found
}

// Checks what a caller can see of any selection, by rebuilding every past row.
fn expect_honest(readings: Table, found: Selection) {
  indexes = List.filled_by(readings.columns.size, index => index)
  expect found.chosen == indexes.filter(index => found.chosen.has(index))
  expect found.omitted.map(column => column.index)
    == indexes.filter(index => not found.chosen.has(index))

  rebuilt = List.filled_by(readings.row_count, row => {
    found.rebuild(found.chosen.map(index => readings.columns[index][row]))
  })

  for index in found.chosen {
    expect rebuilt.map(row => row[index]) == readings.columns[index]
  }

  for column in found.omitted {
    misses = List.filled_by(
      rebuilt.size,
      row => rebuilt[row][column.index] - readings.columns[column.index][row],
    )
    expect column.error.is_near(plain.root_mean_square(misses), 1e-14 * column.error)
  }
}

test "a column that's the mean of two others is rebuilt from them" {
  readings = Table.from_columns([[4.0, 1.0, 0.0], [2.0, 2.0, 0.5], [0.0, 3.0, 1.0]])
  found = met(readings, Request { tolerance: 1e-9 })
  expect found.chosen == [0, 2]
  expect found.omitted[0].weights.all(weight => weight.is_near(0.5, 1e-15))
  expect_honest(readings, found)
}

test "picking matches the plain way, and stops where it does" (seed: Int) {
  columns = plain.mixtures(seed, each(5, 14), 9, 3, 0.1)
  tolerance = each(0.01, 0.15, 0.7, 50.0)
  readings = Table.from_columns(columns)
  found = met(readings, Request { tolerance, max_weight: no_swaps })
  expect found.chosen == plain.pick(columns, tolerance)
  expect found.worst_error() <= tolerance
  expect_honest(readings, found)

  best = plain.errors(columns, found.chosen)
  for column in found.omitted { expect column.error.is_near(best[column.index], 1e-10) }
}

// Long sums are added in blocks of 256, which none of the short tables fill.
test "a tall table is chosen from and measured the plain way" {
  columns = plain.mixtures(1, each(255, 256, 257, 700), 8, 4, 0.05)
  readings = Table.from_columns(columns)
  found = met(readings, Request { tolerance: 0.3 })
  expect found.chosen == plain.choose(columns, 0.3, 1.1)
  expect_honest(readings, found)

  best = plain.errors(columns, found.chosen)
  for column in found.omitted { expect column.error.is_near(best[column.index], 1e-10) }
}

test "an error that equals the tolerance meets it" {
  readings = Table.from_columns([[4.0, 4.0, 4.0, 4.0], [1.0, -1.0, 1.0, -1.0]])
  expect met(readings, Request { tolerance: 4.0 }).chosen == []
  expect met(readings, Request { tolerance: 1.0 }).chosen == [0]
  expect met(readings, Request { tolerance: (1.0).nextafter(0.0) }).chosen == [0, 1]
}

test "a table of zeros needs no column" {
  found = met(Table.from_rows([[0.0, 0.0]]), Request { tolerance: 0.0 })
  expect found.chosen == []
  expect found.rebuild([]) == [0.0, 0.0]
}

test "of equal columns, the first is picked" {
  readings = Table.from_columns([[0.1, 0.1], [1.0, 2.0], [1.0, 2.0], [-1.0, -2.0]])
  expect met(readings, Request { tolerance: 0.1 }).chosen == [1]
}

test "a tolerance of 0 leaves out only what's rebuilt exactly" (seed: Int) {
  readings = Table.from_columns(plain.mixtures(seed, each(2, 8), 7, 2, 0.0))
  found = met(readings, Request { tolerance: 0.0 })
  expect found.worst_error() == 0.0
  expect_honest(readings, found)
}

test "when no column adds anything, only those that miss are kept" {
  // Each column differs from a multiple of the first by less than rounding.
  readings =
    Table.from_rows([[2.0, 1.0, 1.0, 0.0, 1.0, 0.5], [0.0, 1e-17, 0.0, 0.0, 1e-20, -1e-18]])

  expect met(readings, Request { tolerance: 1e-16 }).chosen == [0]
  expect met(readings, Request { tolerance: 2e-18 }).chosen == [0, 1]
  expect met(readings, Request { tolerance: 1e-19 }).chosen == [0, 1, 5]
  expect met(readings, Request { tolerance: 0.0 }).chosen == [0, 1, 4, 5]

  // A barred column uses up the rest only if it misses.
  expect met(readings, Request { tolerance: 1e-19, barred: [4] }).chosen == [0, 1, 5]
  expect shortfall(readings, Request { tolerance: 1e-19, barred: [5] }).chosen == [0, 1, 2, 3, 4]
}

test "a clock that misses only by rounding doesn't bring in every sensor" {
  sensors = plain.mixtures(1, 200, 30, 3, 0.01)
  request = Request { tolerance: 0.05 }
  expect met(Table.from_columns(sensors), request).chosen.size == 3

  found = met(Table.from_columns(sensors + clocks.pair(200, microseconds, in_2027)), request)
  expect found.chosen.count(index => index < 30) == 3
}

test "the choice is the same in any units" (seed: Int) {
  columns = plain.mixtures(seed, 12, 8, 3, 0.01)
  scale = each(1e-300, 1e300)
  scaled = Table.from_columns(columns.map(column => column.map(value => value * scale)))
  expect met(scaled, Request { tolerance: 0.1 * scale }).chosen
    == met(Table.from_columns(columns), Request { tolerance: 0.1 }).chosen
}

test "a tolerance that means nothing is refused" {
  tolerance = each(-1e-300, F64.nan(), F64.infinity())
  expect choose_columns(Table.from_rows([[1.0]]), Request { tolerance }) fails :bad_tolerance
}

test "required and barred columns are handled the plain way" (seed: Int) {
  columns = plain.mixtures(seed, 14, 9, 3, 0.1)
  required: List<Int> = each([], [7], [5, 0], [7, 0, 5])
  barred: List<Int> = each([], [1], [8, 2, 3, 4, 6])
  tolerance = each(0.01, 0.3, 50.0)
  readings = Table.from_columns(columns)
  request = Request { tolerance, required, barred, max_weight: no_swaps }

  chosen = plain.pick(columns, tolerance, required, barred)
  is_met = plain.errors(columns, chosen).all(error => error <= tolerance)
  found = if is_met { met(readings, request) } else { shortfall(readings, request) }
  expect found.chosen == chosen
  expect_honest(readings, found)
}

test "a required column is kept even if it's zero, a repeat or named twice" {
  readings = Table.from_columns([[0.0, 0.0], [1.0, 2.0], [1.0, 2.0], [0.5, 1.0]])
  found = met(readings, Request { tolerance: 1e-9, required: [2, 0, 1, 2] })
  expect found.chosen == [0, 1, 2]
  expect found.omitted[0].weights.map(weight => weight.round_to(12)) == [0.0, 0.5, 0.0]
  expect_honest(readings, found)
}

test "every required column helps to rebuild the others" (seed: Int) {
  columns = plain.mixtures(seed, 12, 10, 7, 0.0)
  required: List<Int> = [9, 0, 4, 7, 2, 5, 1]
  expect met(Table.from_columns(columns), Request { tolerance: 1e-6, required }).chosen
    == required.sorted()
}

test "requiring a run of neighbors doesn't hide what the other sensors add" {
  sensors = plain.smooth(30, 70, 0.25)
  request = Request { tolerance: 1e-4, required: List.filled_by(11, index => index) }
  expect met(Table.from_columns(sensors), request).chosen.size < 20

  with_copy = Table.from_columns(sensors + [sensors[35]])
  expect choose_columns(with_copy, Request { ..request, barred: [70] }) is :met(_)
}

test "a barred column is rebuilt from a weaker one" {
  readings = Table.from_columns([[10.0, 20.0], [1.0, 2.0]])
  found = met(readings, Request { tolerance: 1e-9, barred: [0] })
  expect found.chosen == [1]
  expect found.omitted[0].weights[0].is_near(10.0, 1e-12)
}

fn rounded(values: [F64]) -> List<F64> { values.map(value => value.round_to(12)) }

const quiet_columns: List<List<F64>> = [
  [1.8, 0.0, 0.0, 0.0],
  [0.0, 1.6, 0.0, 0.0],
  [0.0, 0.0, 1.2, 0.0],
]

const fourth_barred = Request { tolerance: 1.0, barred: [3] }

test "a barred column brings in the one that helps it, and not the louder ones" {
  :met(found) =
    choose_lists(quiet_columns + [[0.0, 0.0, 6.0, 0.0]], fourth_barred) else panic("not met")
  expect found.chosen == [2]
  expect rounded(found.omitted[2].weights) == [5.0]
  expect rounded(found.omitted.map(column => column.error)) == [0.9, 0.8, 0.0]
}

test "an allowed column that misses is picked as well as a barred one's helper" {
  outcome =
    choose_lists(quiet_columns + [[0.0, 0.0, 6.0, 0.0], [0.0, 0.0, 0.0, 8.0]], fourth_barred)
  expect outcome is :met(found) and found.chosen == [2, 4]
}

test "a barred column's helper that's swapped out is picked again" {
  :met(found) = choose_lists(
    [[1.8, 0.0, 0.0, 0.0], [0.0, 0.0, 1.0, 0.0], [0.0, 1.0, 1.5, 0.0], [0.0, 0.0, 6.0, 0.0]],
    fourth_barred,
  ) else panic("not met")

  expect found.chosen == [1, 2]
  expect rounded(found.omitted[1].weights) == [6.0, 0.0]
}

test "a barred column that's out of reach uses up even those that don't help it" {
  :shortfall(found) =
    choose_lists(quiet_columns + [[0.0, 0.0, 6.0, 4.0]], fourth_barred) else panic("met")
  expect found.chosen == [0, 1, 2]
  expect found.omitted[0].error.is_near(2.0, 1e-12)
}

test "a shortfall uses every allowed column, and names the ones that miss" {
  readings = Table.from_columns([[1.0, 1.0], [2.0, 2.0], [5.0, -1.0], [3.0, 3.0]])
  found = shortfall(readings, Request { tolerance: 0.1, barred: [2, 3] })
  expect found.chosen == [0, 1]
  expect found.unmet(0.1) == [2]
  expect found.worst_error().is_near(3.0, 1e-12)
  expect_honest(readings, found)
}

test "a shortfall names each of several columns that miss" {
  readings = Table.from_columns([[1.0, -1.0], [1.0, 1.0], [2.0, 2.0], [5.0, -1.0], [0.0, 4.0]])
  expect shortfall(readings, Request { tolerance: 0.1, barred: [4, 3, 2, 0] }).unmet(0.1)
    == [0, 3, 4]
}

test "with every column barred, nothing is chosen" {
  readings = Table.from_rows([[1.0, 2.0]])
  expect shortfall(readings, Request { tolerance: 1.5, barred: [0, 1] }).unmet(1.5) == [1]
  expect met(readings, Request { tolerance: 2.0, barred: [0, 1] }).chosen == []
}

test "a column that isn't there, or is both required and barred, is refused" {
  readings = Table.from_rows([[1.0, 2.0]])
  expect choose_columns(readings, Request { tolerance: 1.0, required: [2] }) fails :out_of_range(2)
  expect choose_columns(readings, Request { tolerance: 1.0, barred: [-1] }) fails :out_of_range(-1)
  expect choose_columns(readings, Request {
    tolerance: 1.0,
    required: [0, 1],
    barred: [1],
  }) fails :required_and_barred(1)
}

// A column that's a copy of an allowed one is always in reach. And a table needs no more columns,
// besides the required ones, than it takes to rebuild it almost exactly.
fn expect_nothing_hidden(columns: List<List<F64>>, copied: Int, request: Request) {
  with_copy = Table.from_columns(columns + [columns[copied]])
  expect choose_columns(with_copy, Request { ..request, barred: [columns.size] }) is :met(_)

  readings = Table.from_columns(columns)
  rank = met(readings, Request { tolerance: 1e-12, max_weight: request.max_weight }).chosen.size
  expect met(readings, request).chosen.size <= request.required.size + rank
}

test "nearly dependent columns hide no others, whichever are required" (seed: Int) {
  var rng = random.new(seed)
  total = rng.between(40, 80)
  columns = match each(0, 1) {
    0 => plain.smooth(30, total, 0.1 + 0.3 * rng.float())
    else => plain.kahan(total)
  }

  for _ in 0..5 {
    first = rng.below(total / 4)
    required = List.filled_by(rng.below(total - first + 1), at => first + at)
    max_weight = [1.001, 1.1, no_swaps][rng.below(3)]
    request = Request { tolerance: 1e-8, required, max_weight }
    expect_nothing_hidden(columns, rng.below(total), request)
  }
}

fn largest_weight(found: Selection) -> F64 {
  found.omitted.flat_map(column => column.weights.map(weight => weight.abs())).max() else 0.0
}

test "swaps tame the weights of Kahan's table" {
  readings = Table.from_columns(plain.kahan(30))
  tolerance = 3e-4
  expect largest_weight(met(readings, Request { tolerance, max_weight: no_swaps })) > 100_000.0

  found = met(readings, Request { tolerance })
  expect largest_weight(found) <= 1.1
  expect found.chosen.size == 29 and found.worst_error() < 1e-8
  expect_honest(readings, found)
}

test "a swap never moves a required column out or a barred one in" {
  readings = Table.from_columns(plain.kahan(30))
  expect met(readings, Request { tolerance: 3e-4 }).omitted[0].index == 0
  expect met(readings, Request { tolerance: 3e-4, required: [0] }).omitted[0].index == 1
  expect met(readings, Request { tolerance: 3e-4, barred: [29] }).omitted[0].index == 29
}

test "after swaps, the weights are small and still those of least squares" (seed: Int) {
  columns = plain.mixtures(seed, 12, 24, 6, 0.2)
  max_weight = each(1.001, 1.1)
  tolerance = each(0.3, 1.0)
  readings = Table.from_columns(columns)
  found = met(readings, Request { tolerance, max_weight })
  expect largest_weight(found) <= max_weight
  expect found.worst_error() <= tolerance
  expect_honest(readings, found)

  best = plain.errors(columns, found.chosen)
  for column in found.omitted { expect column.error.is_near(best[column.index], 1e-10) }
}

// Returns a tolerance that picking alone only just meets, so that a swap is likely to spoil that.
fn barely_met(columns: [List<F64>], rough: F64, required: [Int], barred: [Int]) -> F64 {
  errors = plain.errors(columns, plain.pick(columns, rough, required, barred))
  1.001 * (errors.max() else 0.0)
}

test "picking and swapping together match the plain way" (seed: Int) {
  columns = plain.mixtures(seed, 10, 14, 8, 0.2)
  max_weight = each(1.001, 1.3)
  required: List<Int> = each([], [9])
  barred = required.flat_map(_ => [2, 5])
  tolerance = barely_met(columns, 1.5, required, barred)
  found = met(Table.from_columns(columns), Request { tolerance, required, barred, max_weight })
  expect found.chosen == plain.choose(columns, tolerance, max_weight, required, barred)

  for at, source in found.chosen {
    weights = plain.weights_on(columns, found.chosen, source)
    for column in found.omitted {
      expect column.weights[at].is_near(weights[column.index], 1e-9)
    }
  }
}

test "loud barred columns are helped the plain way" (seed: Int) {
  barred: List<Int> = each([4], [9, 0, 6])
  var columns = plain.mixtures(seed, each(6, 16), 12, 5, 0.05)
  for index in barred { columns[index] = columns[index].map(value => 10.0 * value) }

  request = Request { tolerance: each(1.5, 4.0), barred, max_weight: each(1.1, no_swaps) }
  found = match choose_columns(Table.from_columns(columns), request) {
    :met(selection) | :shortfall(selection) => selection
    :capped(_) => panic("there's no cap")
  }

  expect found.chosen == plain.choose(columns, request.tolerance, request.max_weight, [], barred)
}

test "a barred sensor with a source of its own costs just the neighbor that sees it" (seed: Int) {
  var rng = random.new(seed)
  var sensors = plain.mixtures(seed, 80, 60, 4, 0.01)
  request = Request { tolerance: 0.1, barred: [7] }
  usual = met(Table.from_columns(sensors), request).chosen.size

  source = List.filled_by(80, _ => rng.normal())
  sensors[7] = List.filled_by(80, row => sensors[7][row] + 0.3 * source[row])
  sensors.push(source.map(value => 0.01 * value))
  found = met(Table.from_columns(sensors), request)
  expect found.chosen.has(60) and found.chosen.size <= usual + 2
}

test "of columns that help a barred one equally, the first is picked" (seed: Int) {
  var rng = random.new(seed)
  [common, source] = plain.mixtures(seed, 9, 2, 2, 1.0) else panic("expected two columns")
  mix = List.filled_by(7, at => {
    (share, size) = (10.0 * rng.normal(), if at == 6 { 5.0 } else { 0.01 + 0.1 * rng.float() })
    List.filled_by(9, row => share * common[row] + size * source[row])
  })

  readings = Table.from_columns(mix + [common])
  tolerance = plain.errors(readings.columns, [7])[6] / 2.0
  request = Request { tolerance, required: [7], barred: [6], max_weight: no_swaps }
  expect met(readings, request).chosen == [0, 7]
}

test "of barred columns with equal errors, the first is helped" (seed: Int) {
  var rng = random.new(seed)
  for _ in 0..20 {
    // Columns 2 and 3 are the barred ones' twins, and either twin is enough for both.
    (a, b) = (3.0 + rng.float(), 0.1 + 0.1 * rng.float())
    first: List<F64> = [a, a + b, a - b, 0.7 * a]
    second = first.reversed()
    twins = [first, second].map(column => column.map(value => 0.1 * value))
    readings = Table.from_columns([first, second] + twins)
    expect met(readings, Request { tolerance: 2.0, barred: [1, 0] }).chosen == [2]
  }
}

test "a helper that's exact beats one that's almost exact" {
  readings = Table.from_columns([[1e-12, 1e-22], [1e-12, 0.0], [1.0, 0.0]])
  expect met(readings, Request { tolerance: 1e-11, barred: [2] }).chosen == [1]
}

test "a clock that misses only by rounding doesn't stop a barred column being helped" {
  source = plain.mixtures(2, 200, 1, 1, 1.0)[0]
  readings = Table.from_columns(
    plain.mixtures(1, 200, 30, 3, 0.01)
      + clocks.pair(200, microseconds, in_2027)
      + [source.map(value => 0.005 * value), source]
  )

  found = met(readings, Request { tolerance: 0.05, barred: [33] })
  expect found.chosen.has(32) and found.chosen.count(index => index < 30) == 3
}

test "a barred column's helper is the same in any units" {
  scale = each(1e-300, 1e300)
  columns = quiet_columns + [[0.0, 0.0, 6.0, 0.0]]
  scaled = Table.from_columns(columns.map(column => column.map(value => value * scale)))
  expect met(scaled, Request { tolerance: scale, barred: [3] }).chosen == [2]
}

test "when a swap spoils the tolerance, picking resumes and again stops as soon as it's met" {
  var spoiled = 0
  for seed in 0..100 {
    columns = plain.mixtures(seed, 10, 14, 8, 0.2)
    tolerance = barely_met(columns, 1.5, [], [])
    chosen = plain.choose(columns, tolerance, 1.001)
    if chosen.size > plain.pick(columns, tolerance).size { spoiled += 1 }
    expect met(Table.from_columns(columns), Request { tolerance, max_weight: 1.001 }).chosen
      == chosen
  }

  // Without such tables, this test would show nothing.
  expect spoiled >= 5
}

test "swapping ends even if only rounding puts the weights over the limit" (seed: Int) {
  distinct = plain.mixtures(seed, 7, 4, 4, 1.0)
  readings = Table.from_columns(distinct + distinct + distinct)
  max_weight = (1.0).nextafter(2.0)
  found = met(readings, Request { tolerance: 1e-9, max_weight })
  expect largest_weight(found) <= max_weight
  expect_honest(readings, found)
  expect met(readings, Request { tolerance: 1e-9 }).chosen.size == 4
}

expect Request { tolerance: 1.0 }.max_weight == 1.1

test "a limit on the weights that can't always be kept is refused" {
  max_weight = each(1.0, -2.0, F64.nan())
  expect choose_columns(Table.from_rows([[1.0]]), Request {
    tolerance: 1.0,
    max_weight,
  }) fails :bad_max_weight
}

test "rows are chosen as columns are" (seed: Int) {
  lists = plain.mixtures(seed, 6, 11, 3, 0.1)
  max_weight = each(1.001, 1.1, no_swaps)
  request = Request { tolerance: each(0.0, 0.5), required: [10], barred: [0, 7], max_weight }
  expect choose_rows(Table.from_rows(lists), request)
    == choose_columns(Table.from_columns(lists), request)
}

test "a request for rows is checked against the rows" {
  readings = Table.from_rows([[1.0, 2.0, 3.0]])
  expect choose_rows(readings, Request { tolerance: 1.0, required: [1] }) fails :out_of_range(1)
}

// Ties, zeros, near repeats and the ends of the range of floats, so that they often meet in a
// table.
const odd_values: List<F64> = [
  0.0,
  0.0,
  1.0,
  1.0,
  -1.0,
  2.0,
  0.1,
  1.00000000000001,
  1e17,
  1e-170,
  5e-324,
  1e300,
  F64.max_value(),
  F64.min_value(),
]

test "the rules hold on odd tables" (seed: Int) {
  var rng = random.new(seed)
  for _ in 0..30 {
    readings = draw_odd_table(edit rng)
    request = draw_request(edit rng, readings.columns.size, [0.0, 1e-200, 1e-9, 0.5, 1e290])
    expect_rebuilds_closely(readings, request)

    barred_rows = List.filled_by(readings.row_count, row => row).filter(_ => rng.chance(0.4))
    expect_rules_with_barred_rows(readings, request, barred_rows)
  }
}

fn expect_rules_with_barred_rows(readings: Table, request: Request, barred_rows: [Int]) {
  match choose_both(readings, request, [], barred_rows) {
    :met(found) => expect found.errors.all(error => error <= request.tolerance)
    :shortfall(found) => {
      expect found.errors.any(error => error > request.tolerance)
      expect found.columns.omitted.map(column => column.index) == request.barred
    }
    :capped(_) => panic("there's no cap")
  }
}

// Chooses columns, and checks the answer against the rules that hold for any request. No index may
// be barred twice.
fn choose_by_rules(readings: Table, request: Request) -> Outcome<Selection> {
  outcome = choose_columns(readings, request)
  found = selection_of(outcome)
  expect request.required.all(index => found.chosen.has(index))
  expect not request.barred.any(index => found.chosen.has(index))
  expect found.chosen.size <= (request.cap else found.total)

  expect (outcome is :met(_)) == (found.worst_error() <= request.tolerance)
  expect (outcome is :met(_)) == found.unmet(request.tolerance).is_empty()
  expect outcome is :met(_) or (outcome is :capped(_)) == (found.omitted.size > request.barred.size)
  expect outcome is not :capped(_) or request.cap is not none

  for column in found.omitted.filter(column => not request.barred.has(column.index)) {
    for at, weight in column.weights {
      expect request.required.has(found.chosen[at]) or weight.abs() <= request.max_weight
    }
  }

  outcome
}

fn expect_rebuilds_closely(readings: Table, request: Request) {
  outcome = choose_by_rules(readings, request)
  found = selection_of(outcome)

  // With at most 5 rows, no single miss can be 3 times the root mean square.
  for row in 0..readings.row_count {
    original = readings.row(row)
    rebuilt = found.rebuild(found.chosen.map(index => original[index]))
    for column in found.omitted.filter(column => column.error.is_finite()) {
      expect (rebuilt[column.index] - original[column.index]).abs() <= 3.0 * column.error
    }
  }

  if choose_both(readings, request) is :met(both) {
    for row, rebuilt in both.rebuild() {
      for index, value in readings.row(row) {
        expect (rebuilt[index] - value).abs() <= 3.0 * request.tolerance
      }
    }
  } else {
    expect outcome is :shortfall(_)
  }
}

test "each refusal says what's wrong" {
  expect "{TableError.empty}" == "the table has no readings"
  expect "{TableError.ragged(Ragged { index: 2, size: 3, expected: 4 })}"
    == "list 2 has 3 values, and the first has 4"
  expect "{TableError.not_finite(Cell { row: 1, column: 2 })}"
    == "the value in row 1, column 2 isn't finite"
  expect "{RequestError.bad_tolerance}" == "the tolerance must be finite, and 0 or more"
  expect "{RequestError.bad_max_weight}" == "max_weight must be over 1"
  expect "{RequestError.out_of_range(9)}" == "index 9 is outside the table"
  expect "{RequestError.required_and_barred(3)}" == "index 3 is both required and barred"
  expect "{RequestError.cap_too_low(2)}"
    == "the cap must be at least 2, the number of required indexes"
  expect "{RequestError.held_back_mismatch(4)}"
    == "the held-back readings must have the same 4 indexes to choose from"
  expect "{RequestError.bad_decimals}" == "the number of decimals must be from 0 to 12"
  expect "{RequestError.decimals_for_both}"
    == "weights can't be rounded when rows and columns are chosen together"
  expect "{RequestError.too_many_weights}"
    == "rounding would make an answer of over 100 million weights, so give more decimals or a cap"
  expect "{RebuildError.wrong_count(1)}" == "expected 1 value to rebuild from"
  expect "{RebuildError.not_finite(0)}" == "value 0 isn't finite"
}

// Chooses among lists, which goes the same whether they're the columns or the rows.
fn choose_lists(lists: List<List<F64>>, request: Request) -> Outcome<Selection> {
  outcome = choose_columns(Table.from_columns(lists), request)
  expect choose_rows(Table.from_rows(lists), request) == outcome
  outcome
}

fn selection_of(outcome: Outcome<Selection>) -> Selection {
  match outcome {
    :met(found) | :shortfall(found) | :capped(found) => found
  }
}

// What to show of the omitted columns: their errors to three decimals, or else their weights or all
// of them in full.
type Detail = errors | weights | everything

// Answers are compared as text, since a barred column's weight may not be a number.
fn described(outcome: Outcome<Selection>, detail: Detail = :everything) -> Text {
  verdict = match outcome {
    :met(_) => "met"
    :shortfall(_) => "shortfall"
    :capped(_) => "capped"
  }

  found = selection_of(outcome)
  omitted = match detail {
    :errors => "errors {found.omitted.map(column => column.error.round_to(3))}"
    :weights => "weights {found.omitted.map(column => column.weights)}"
    :everything => "{found.omitted}"
  }

  "{verdict} {found.chosen}, {omitted}"
}

// Chooses among lists, and describes the answer once it's been checked.
fn summary(lists: List<List<F64>>, request: Request, detail: Detail = :errors) -> Text {
  outcome = choose_lists(lists, request)
  found = selection_of(outcome)
  expect_honest(Table.from_columns(lists), found)
  if request.decimals is some(decimals) {
    for column in found.omitted {
      expect column.weights.all(weight => plain.can_be_typed(weight, decimals))
    }
  }

  described(outcome, detail)
}

const unrelated: List<List<F64>> = [
  [8.0, 0.0, 0.0, 0.0],
  [0.0, 6.0, 0.0, 0.0],
  [0.0, 0.0, 4.0, 0.0],
  [0.0, 0.0, 0.0, 1.0],
]

test "picking stops at the cap" {
  request = Request { tolerance: 1.0, cap: 2 }
  expect summary(unrelated, request) == "capped [0, 1], errors [2, 0.5]"
  expect selection_of(choose_lists(unrelated, request)).unmet(1.0) == [2]
  expect summary(unrelated, Request { ..request, cap: 0 }) == "capped [], errors [4, 3, 2, 0.5]"
  expect summary(unrelated, Request { ..request, cap: each(3, 99, Int.max_value()) })
    == "met [0, 1, 2], errors [0.5]"
}

test "a cap below the number of distinct required columns is refused" {
  readings = Table.from_columns(unrelated)
  negative = Request { tolerance: 1.0, cap: each(-1, Int.min_value()) }
  expect choose_columns(readings, negative) fails :cap_too_low(0)
  expect choose_rows(readings, negative) fails :cap_too_low(0)

  no_room = Request { tolerance: 1.0, required: [3, 3], cap: 0 }
  expect choose_columns(readings, no_room) fails :cap_too_low(1)
  expect choose_rows(readings, no_room) fails :cap_too_low(1)
}

test "the cap counts required columns, and not barred ones" {
  required = Request { tolerance: 1.0, required: [3, 3] }
  expect summary(unrelated, Request { ..required, cap: 1 }) == "capped [3], errors [4, 3, 2]"
  expect summary(unrelated, Request { ..required, cap: 2 }) == "capped [0, 3], errors [3, 2]"

  barred = Request { tolerance: 1.0, barred: [0] }
  expect summary(unrelated, Request { ..barred, cap: 2 }) == "capped [1, 2], errors [4, 0.5]"
  expect summary(unrelated, Request { ..barred, cap: 3 }) == "shortfall [1, 2, 3], errors [4]"
}

test "a barred column's helper is picked under a cap too" {
  lists = quiet_columns + [[0.0, 0.0, 6.0, 4.0]]
  request = Request { tolerance: 1.0, barred: [3], cap: 1 }
  expect summary(lists, request) == "capped [2], errors [0.9, 0.8, 2]"
  expect rounded(selection_of(choose_lists(lists, request)).omitted[2].weights) == [5.0]
  expect summary(lists, Request { ..request, cap: 3 }) == "shortfall [0, 1, 2], errors [2]"
}

const better_swapped: List<List<F64>> = [
  [5.0, 5.0, 4.0],
  [3.0, 6.0, 0.0],
  [3.0, 6.0, 1.0],
  [6.0, 0.0, 4.0],
]

test "the swaps at the cap can meet the tolerance with fewer columns" {
  request = Request { tolerance: 1.0 }
  expect summary(better_swapped, request) == "met [0, 1, 3], errors [0]"
  expect summary(better_swapped, Request { ..request, cap: 3 }) == "met [0, 1, 3], errors [0]"
  expect summary(better_swapped, Request { ..request, cap: 2 })
    == "met [2, 3], errors [0.714, 0.476]"
}

test "columns that add nothing are kept only if they all fit" {
  lists: List<List<F64>> = [[1.0, 0.0], [2.0, 0.0], [3.0, 0.0], [0.0, 4.0]]
  request = Request { tolerance: 1.0, barred: [3] }
  expect summary(lists, Request { ..request, cap: 2 }) == "capped [2], errors [0, 0, 2.828]"
  expect summary(lists, Request { ..request, cap: 3 }) == "shortfall [0, 1, 2], errors [2.828]"
}

const hidden_gain: List<List<F64>> = [[0.0, 3.0], [2.0, 2.0], [2.0, 3.0]]

test "with no room for both columns of a swap, the answer is that for a cap one lower" {
  request = Request { tolerance: 0.5, max_weight: (1.0).nextafter(2.0) }
  expect summary(hidden_gain, request) == "met [0, 1, 2], errors []"
  expect summary(hidden_gain, Request { ..request, cap: each(1, 2) })
    == "capped [2], errors [1.177, 0.392]"
}

test "picking and swapping under a cap match the plain way" (seed: Int) {
  required: List<Int> = each([], [9])
  barred: List<Int> = each([], [2, 5])
  var columns = plain.mixtures(seed, 12, 11, 5, 0.1)
  for index in barred { columns[index] = columns[index].map(value => 10.0 * value) }

  for cap in required.size..=10 {
    request = Request { tolerance: 1.0, required, barred, max_weight: 1.001, cap }
    found = selection_of(choose_lists(columns, request))
    expect found.chosen == plain.choose(columns, 1.0, 1.001, required, barred, cap)

    best = plain.errors(columns, found.chosen)
    for column in found.omitted { expect column.error.is_near(best[column.index], 1e-9) }
  }
}

// Draws a table of at most 5 rows from these values.
fn draw_table(edit rng: random.Rng, values: [F64]) -> Table {
  (rows, total) = (rng.between(1, 5), rng.between(1, 7))
  Table.from_columns(
    List.filled_by(total, _ => List.filled_by(rows, _ => values[rng.below(values.size)]))
  )
}

fn draw_odd_table(edit rng: random.Rng) -> Table {
  values = rng.sample(odd_values, rng.between(2, 6))
  draw_table(edit rng, values)
}

// Draws a request with no cap, for `total` columns.
fn draw_request(
  edit rng: random.Rng,
  total: Size,
  tolerances: [F64] = [0.0, 1e-9, 0.5, 1.0],
  chance_of_barring: F64 = 0.15,
) -> Request {
  indexes = List.filled_by(total, index => index)
  required = indexes.filter(_ => rng.chance(0.15))
  barred = indexes.filter(index => not required.has(index) and rng.chance(chance_of_barring))
  Request { tolerance: tolerances[rng.below(tolerances.size)], required, barred }
}

// Draws a small table whose columns often tie, repeat or overflow, and a request with no cap.
fn draw_awkward(edit rng: random.Rng) -> (Table, Request) {
  readings = if rng.chance(0.5) {
    draw_odd_table(edit rng)
  } else {
    draw_table(edit rng, [0.0, 1.0, 2.0, 3.0])
  }

  request = draw_request(edit rng, readings.columns.size)
  (readings, Request { ..request, max_weight: [(1.0).nextafter(2.0), 1.1][rng.below(2)] })
}

test "a cap that the answer fits within changes nothing, and a lower one is kept to" (seed: Int) {
  var rng = random.new(seed)
  for _ in 0..30 {
    (readings, request) = draw_awkward(edit rng)
    free = choose_columns(readings, request)
    for cap in request.required.size..=readings.columns.size {
      outcome = choose_by_rules(readings, Request { ..request, cap })
      if cap >= selection_of(free).chosen.size { expect described(outcome) == described(free) }
    }
  }
}

test "rows and columns together keep to a cap on awkward tables" (seed: Int) {
  var rng = random.new(seed)
  for _ in 0..30 {
    (readings, request) = draw_awkward(edit rng)
    barred_rows = List.filled_by(readings.row_count, row => row).filter(_ => rng.chance(0.3))
    for cap in request.required.size..=readings.columns.size {
      outcome = choose_both(readings, Request { ..request, cap }, [], barred_rows)
      found = match outcome {
        :met(both) | :shortfall(both) | :capped(both) => both
      }

      expect found.columns.chosen.size <= cap
      expect (outcome is :met(_)) == found.errors.all(error => error <= request.tolerance)
      expect outcome is :met(_)
        or (outcome is :capped(_)) == (found.columns.omitted.size > request.barred.size)
    }
  }
}

// Returns the trade-offs among lists, which are the same whether they're the columns or the rows.
fn listed(lists: List<List<F64>>, request: Request) -> List<Text> {
  entries = column_trade_offs(Table.from_columns(lists), request)
  expect row_trade_offs(Table.from_rows(lists), request) == entries
  entries.map(entry => entry_text(entry))
}

fn entry_text(entry: TradeOff) -> Text {
  later = entry.held_back.map(fit => "; held back {fit_text(fit)}") else ""
  "{entry.cap}: {entry.outcome.name} {entry.chosen}, {fit_text(entry.past)}{later}"
}

fn fit_text(fit: Fit) -> Text { "worst {fit.worst_error.round_to(3)}, {fit.miss_count} miss" }

test "the list ends with the first entry that isn't capped" {
  expect listed(better_swapped, Request { tolerance: 1.0, cap: each(none, 3, Int.max_value()) })
    == [
      "0: capped [], worst 4.69, 4 miss",
      "1: capped [0], worst 2.578, 3 miss",
      "2: met [2, 3], worst 0.714, 0 miss",
    ]

  expect listed(unrelated, Request { tolerance: 1.0, barred: [0] }).last()
    == "3: shortfall [1, 2, 3], worst 4, 1 miss"
  expect listed(unrelated, Request { tolerance: 4.0 }) == ["0: met [], worst 4, 0 miss"]
}

test "the list runs from the required columns to the request's cap" {
  expect listed(unrelated, Request { tolerance: 1.0, cap: 1 })
    == ["0: capped [], worst 4, 3 miss", "1: capped [0], worst 3, 2 miss"]
  expect listed(unrelated, Request { tolerance: 1.0, required: [3, 3], cap: 2 })
    == ["1: capped [3], worst 4, 3 miss", "2: capped [0, 3], worst 3, 2 miss"]
}

test "an entry that's under its cap doesn't end the list" {
  expect listed(hidden_gain, Request { tolerance: 0.5, max_weight: (1.0).nextafter(2.0) }) == [
    "0: capped [], worst 2.55, 3 miss",
    "1: capped [2], worst 1.177, 1 miss",
    "2: capped [2], worst 1.177, 1 miss",
    "3: met [0, 1, 2], worst 0, 0 miss",
  ]
}

test "the list refuses what choosing does" {
  readings = Table.from_rows([[1.0, 2.0]])
  expect column_trade_offs(readings, Request { tolerance: -1.0 }) fails :bad_tolerance
  expect column_trade_offs(readings, Request {
    tolerance: 1.0,
    required: [1],
    cap: 0,
  }) fails :cap_too_low(1)

  expect row_trade_offs(readings, Request { tolerance: 1.0, barred: [1] }) fails :out_of_range(1)
}

fn expect_as_asked(readings: Table, request: Request) {
  entries = column_trade_offs(readings, request)
  for at, entry in entries {
    outcome = choose_columns(readings, Request { ..request, cap: entry.cap })
    found = selection_of(outcome)
    errors = found.omitted.map(column => column.error)
    expect entry.cap == request.required.size + at and entry.chosen == found.chosen
    expect entry.past.worst_error == (errors.max() else 0.0)
    expect entry.past.miss_count == errors.count(error => error > request.tolerance)
    expect (entry.outcome is :met) == (outcome is :met(_))
    expect (entry.outcome is :capped) == (outcome is :capped(_))
    expect (entry.outcome is :capped) == (at < entries.size - 1)
  }

  expect not entries.is_empty()

  // Held-back readings add their own fit to each entry, and change nothing else.
  expect column_trade_offs(readings, request, readings)
    == entries.map(entry => TradeOff { ..entry, held_back: entry.past })
}

test "each entry is what I get by asking with its cap" (seed: Int) {
  var rng = random.new(seed)
  for _ in 0..30 {
    (readings, request) = draw_awkward(edit rng)
    expect_as_asked(readings, request)
  }

  sensors = Table.from_columns(plain.mixtures(seed, 14, 12, 6, 0.2))
  expect_as_asked(sensors, Request {
    tolerance: 0.3,
    required: [9],
    barred: [2],
    max_weight: 1.001,
  })
}

test "each entry is tried on the held-back readings, which don't make the list go on" {
  later: List<List<F64>> = [[1.0, 1.0], [2.0, 2.0], [0.0, 0.0], [5.0, 5.0]]
  request = Request { tolerance: 1.0 }
  entries = column_trade_offs(Table.from_columns(unrelated), request, Table.from_columns(later))
  expect row_trade_offs(Table.from_rows(unrelated), request, Table.from_rows(later)) == entries

  expect entries.map(entry => entry_text(entry)) == [
    "0: capped [], worst 4, 3 miss; held back worst 5, 2 miss",
    "1: capped [0], worst 3, 2 miss; held back worst 5, 2 miss",
    "2: capped [0, 1], worst 2, 1 miss; held back worst 5, 1 miss",
    "3: met [0, 1, 2], worst 0.5, 0 miss; held back worst 5, 1 miss",
  ]
}

test "held-back readings of another shape are refused" {
  size = each(3, 5)
  lists = List.filled_by(size, _ => [1.0, 2.0, 3.0, 4.0].list())
  request = Request { tolerance: 1.0 }
  expect column_trade_offs(
    Table.from_columns(unrelated),
    request,
    Table.from_columns(lists),
  ) fails :held_back_mismatch(4)
  expect row_trade_offs(
    Table.from_rows(unrelated),
    request,
    Table.from_rows(lists),
  ) fails :held_back_mismatch(4)
}

test "held-back errors are those of rebuilding by the entry's own weights" (seed: Int) {
  columns = plain.mixtures(seed, 30, 9, 4, 0.2)
  past = Table.from_columns(columns.map(column => column[..10].list()))
  end = each(11, 30)
  later = Table.from_columns(columns.map(column => column[10..end].list()))
  request = Request { tolerance: 0.3, barred: [4] }
  entries = column_trade_offs(past, request, later)
  expect entries.map(entry => TradeOff { ..entry, held_back: none })
    == column_trade_offs(past, request)

  for entry in entries {
    found = selection_of(choose_columns(past, Request { ..request, cap: entry.cap }))
    rebuilt = List.filled_by(later.row_count, row => {
      found.rebuild(found.chosen.map(index => later.columns[index][row]))
    })

    errors = List.filled_by(9, index => {
      plain.root_mean_square(
        List.filled_by(later.row_count, row => rebuilt[row][index] - later.columns[index][row])
      )
    })

    fit = entry.held_back else panic("the held-back readings weren't tried")
    expect fit.worst_error.is_near(errors.max() else 0.0, 1e-14 * fit.worst_error)
    expect fit.miss_count == errors.count(error => error > 0.3)
  }
}

test "a swap can make a higher cap's worst error larger, and the list shows it" {
  lists: List<List<F64>> = [
    [-2.0, 5.0, 0.0, 4.0],
    [7.0, 1.0, -3.0, 2.0],
    [-9.0, 2.0, 7.0, -3.0],
    [5.0, -6.0, -7.0, 5.0],
    [9.0, -4.0, 0.0, 6.0],
    [-5.0, -8.0, 7.0, 1.0],
  ]

  expect listed(lists, Request { tolerance: 1.0 })[2..4]
    == ["2: capped [2, 5], worst 2.799, 4 miss", "3: capped [0, 4, 5], worst 3.72, 2 miss"]
}

fn beside_nanosecond_clocks(start: F64) -> Table {
  Table.from_columns(clocks.pair(40, nanoseconds, start) + plain.mixtures(1, 40, 8, 8, 0.1))
}

test "the answer can be that for a cap several lower" {
  // The clocks are so large that rounding gives the second a large weight on any sensor.
  readings = beside_nanosecond_clocks(in_2027)
  request = Request { tolerance: 0.01 }
  expect choose_columns(readings, Request { ..request, cap: 6 }) is :capped(found)
    and found.chosen.size < 5
  expect_as_asked(readings, request)
}

test "barring one of a pair of clocks lets the cap be used up" {
  readings = beside_nanosecond_clocks(in_2027)
  expect choose_columns(readings, Request { tolerance: 0.01, barred: [each(0, 1)], cap: 6 })
      is :capped(found)
    and found.chosen.size == 6
}

test "subtracting the start time from a pair of clocks lets the cap be used up" {
  readings = beside_nanosecond_clocks(0.0)
  expect choose_columns(readings, Request { tolerance: 0.01, cap: 6 }) is :capped(found)
    and found.chosen.size == 6
}

const thirds_and_sevenths: List<List<F64>> = [[9.0, 0.0], [0.0, 7.0], [3.0, 2.0], [6.0, -1.0]]

test "weights are rounded to the decimals that I ask for, and rebuilding uses them" {
  request = Request { tolerance: 1.0, decimals: 2 }
  expect summary(thirds_and_sevenths, request, :weights)
    == "met [0, 1], weights [[0.33, 0.29], [0.67, -0.14]]"

  found = selection_of(choose_lists(thirds_and_sevenths, request))
  expect rounded(found.rebuild([100.0, 10.0])) == [100.0, 10.0, 35.9, 65.6]

  finest = selection_of(choose_lists(thirds_and_sevenths, Request { ..request, decimals: 12 }))
  expect finest.omitted[1].weights == [0.666666666667, -0.142857142857]
}

test "a weight that's halfway goes away from zero, and a tiny one is a plain 0" {
  lists: List<List<F64>> = [[8.0, 0.0], [1.0, 0.0], [-5.0, 0.0], [-0.02, 0.0]]
  expect summary(lists, Request { tolerance: 1.0, decimals: 2 }, :weights)
    == "met [0], weights [[0.13], [-0.63], [0]]"
}

test "the weights can be whole numbers, and the rebuilt readings aren't rounded" {
  lists: List<List<F64>> = [[10.0, 0.0], [0.0, 8.0], [9.0, 1.0]]
  request = Request { tolerance: 2.0, decimals: 0 }
  expect summary(lists, request, :weights) == "met [0, 1], weights [[1, 0]]"
  expect selection_of(choose_lists(lists, request)).rebuild([20.25, 5.0]) == [20.25, 5.0, 20.25]
}

test "weights on a required column or for a barred one are rounded, however large" {
  plain_request = Request { tolerance: 1.0, decimals: 2 }
  request =
    each(Request { ..plain_request, required: [0] }, Request { ..plain_request, barred: [1] })
  expect summary([[3.0, 0.0], [10.0, 0.0]], request, :weights) == "met [0], weights [[3.33]]"
  expect summary([[3.0, 0.0], [1e10, 0.0]], request, :weights)
    == "met [0], weights [[3333333333.33]]"
}

test "a shortfall's weights are rounded" {
  lists: List<List<F64>> = [[9.0, 0.0, 0.0], [3.0, 0.0, 4.0], [0.0, 7.0, 0.0]]
  expect summary(lists, Request { tolerance: 1.0, barred: [1], decimals: 3 }, :weights)
    == "shortfall [0, 2], weights [[0.333, 0]]"
}

test "a weight that isn't finite stays as it is" {
  readings = Table.from_rows([[1e-300, -1e300]])
  found = shortfall(readings, Request { tolerance: 1.0, barred: [1], decimals: 3 })
  expect found.omitted[0].weights == [-F64.infinity()]
}

test "a capped answer and the list go by rounded weights" {
  request = Request { tolerance: 1.0, decimals: 1 }
  expect summary(thirds_and_sevenths, Request { ..request, cap: 1 }, :weights)
    == "capped [0], weights [[0], [0.3], [0.7]]"
  expect listed(thirds_and_sevenths, request) == [
    "0: capped [], worst 6.364, 4 miss",
    "1: capped [0], worst 4.95, 2 miss",
    "2: met [0, 1], worst 0.3, 0 miss",
  ]
}

test "decimals outside 0 to 12 are refused, and any are for rows and columns together" {
  readings = Table.from_columns(thirds_and_sevenths)
  request = Request { tolerance: 1.0, decimals: each(-1, 13, Int.min_value(), Int.max_value()) }
  expect choose_columns(readings, request) fails :bad_decimals
  expect choose_rows(readings, request) fails :bad_decimals
  expect column_trade_offs(readings, request) fails :bad_decimals
  expect row_trade_offs(readings, request) fails :bad_decimals
  expect choose_both(readings, request) fails :decimals_for_both
  expect choose_both(readings, Request { ..request, decimals: each(0, 2) }) fails :decimals_for_both
}

test "rounding never takes a weight over my limit" {
  // Picking takes columns 0 and 1, and column 2's weights on them are 1.555 and -0.9.
  lists: List<List<F64>> = [[10.0, 0.0], [8.0, 5.0], [8.35, -4.5]]
  request = Request { tolerance: 1.0, max_weight: 1.56, decimals: 1 }
  expect summary(lists, Request { ..request, max_weight: 1.6 }, :weights)
    == "met [0, 1], weights [[1.6, -0.9]]"
  expect summary(lists, request, :weights) == "met [0, 1], weights [[1.5, -0.9]]"
}

test "a column that rounding takes over the tolerance is kept, the worst first" {
  lists: List<List<F64>> = [[900.0, 0.0], [300.0, 0.0], [450.0, 0.0], [103.0, 0.0]]
  request = Request { tolerance: 1.0, decimals: 2 }
  expect summary(lists, request, :weights) == "met [0, 1, 3], weights [[0.5, 0, 0]]"
  expect listed(lists, request)[1..] == [
    "1: capped [0], worst 2.828, 2 miss",
    "2: capped [0, 3], worst 2.121, 1 miss",
    "3: met [0, 1, 3], worst 0, 0 miss",
  ]
}

test "of columns that rounding spoils equally, the lowest is kept, and its opposite isn't a copy" {
  lists: List<List<F64>> = [[900.0, 0.0], [300.0, 0.0], [-300.0, 0.0]]
  request = Request { tolerance: 1.0, decimals: 2 }
  expect summary(lists, Request { ..request, cap: 2 }, :weights)
    == "capped [0, 1], weights [[-0.33, 0]]"
  expect summary(lists, Request { ..request, cap: 2 }) == "capped [0, 1], errors [2.121]"
  expect summary(lists, request, :weights) == "met [0, 1, 2], weights []"
}

test "a barred column that rounding puts out of reach is a shortfall, or capped" {
  lists: List<List<F64>> = [[900.0, 0.0], [300.0, 0.0], [450.0, 0.0], [90.0, 0.0]]
  request = Request { tolerance: 1.0, barred: [1], decimals: 2 }
  expect summary(lists, request, :weights) == "shortfall [0, 2, 3], weights [[0.33, 0, 0]]"
  expect summary(lists, Request { ..request, cap: each(1, 2) }, :weights)
    == "capped [0], weights [[0.33], [0.5], [0.1]]"
}

test "an answer is met if its weights are exact only once they're rounded" {
  lists: List<List<F64>> = [[10.0, 30.0], [3.0, 9.0]]
  request = each(Request { tolerance: 0.0, barred: [1] }, Request { tolerance: 0.0, cap: 1 })
  expect choose_lists(lists, request) is not :met(_)
  expect summary(lists, Request { ..request, decimals: 1 }, :weights) == "met [0], weights [[0.3]]"
}

test "a column that misses isn't kept if a further one brings it within the tolerance" {
  // Columns 1 and 2 are near twins. Column 3 is in line with them, but meets the tolerance as it
  // is.
  lists: List<List<F64>> = [[100.0, 0.0], [34.0, 1.0], [33.5, 1.0], [10.0, 0.5]]
  request = Request { tolerance: 1.0, decimals: 1 }
  expect summary(lists, Request { ..request, cap: 1 }, :weights)
    == "capped [0], weights [[0.3], [0.3], [0.1]]"
  expect summary(lists, Request { ..request, cap: each(none, 2) }, :weights)
    == "met [0, 1], weights [[0, 1], [0.1, 0]]"
}

test "a column is kept if its new weights would be over my limit" {
  lists: List<List<F64>> = [[100.0, 0.0], [34.0, 0.5], [68.0, 1.0]]
  request = Request { tolerance: 1.0, decimals: 1 }
  expect summary(lists, Request { ..request, max_weight: 2.5 }, :weights)
    == "met [0, 1], weights [[0, 2]]"
  expect summary(lists, request, :weights) == "met [0, 1, 2], weights []"
}

// Checks an answer with decimals against the rules, and against the answer without them.
fn expect_rounded(readings: Table, request: Request, decimals: Int) {
  outcome = choose_by_rules(readings, Request { ..request, decimals })
  found = selection_of(outcome)
  for column in found.omitted {
    expect column.weights.all(weight => plain.can_be_typed(weight, decimals))
  }

  unrounded = choose_columns(readings, request)
  exact = selection_of(unrounded)
  expect exact.chosen.all(index => found.chosen.has(index))

  // These are the weights and errors that I'd get by rounding by hand.
  var by_hand = List.filled(found.total, List<F64>())
  for column in exact.omitted {
    by_hand[column.index] = List.filled_by(exact.chosen.size, at => {
      near = plain.round(column.weights[at], decimals)
      is_free = request.barred.has(column.index) or request.required.has(exact.chosen[at])
      if is_free or near.abs() <= request.max_weight {
        near
      } else {
        plain.cut(column.weights[at], decimals)
      }
    })
  }

  for index in Selection.measure(readings, exact.chosen, by_hand).unmet(request.tolerance) {
    original = readings.columns[index]
    if exact.chosen.first_where(other => readings.columns[other] == original) is some(source) {
      by_hand[index] = exact.chosen.map(other => if other == source { 1.0 } else { 0.0 })
    }
  }

  first = Selection.measure(readings, exact.chosen, by_hand)
  unmet = first.unmet(request.tolerance)
  is_stuck = request.cap == exact.chosen.size and outcome is not :met(_)
  if unrounded is not :met(_) or unmet.is_empty() or is_stuck {
    expect found.chosen == exact.chosen and "{found.omitted}" == "{first.omitted}"
  }

  for column in first.omitted {
    if found.omitted.first_where(other => other.index == column.index) is some(later) {
      expect later.error == column.error or (later.error < column.error and unmet.has(column.index))
    } else {
      expect unmet.has(column.index) or unmet.any(index => request.barred.has(index))
    }
  }
}

fn expect_rounded_under_caps(readings: Table, request: Request, decimals: Int) {
  asked = Request { ..request, decimals }
  free = choose_columns(readings, asked)
  expect_rounded(readings, request, decimals)
  expect_as_asked(readings, asked)
  for cap in request.required.size..=readings.columns.size {
    expect_rounded(readings, Request { ..request, cap }, decimals)
    if cap >= selection_of(free).chosen.size {
      expect described(choose_columns(readings, Request { ..asked, cap })) == described(free)
    }
  }
}

test "the rules hold with decimals on awkward tables" (seed: Int) {
  var rng = random.new(seed)
  for _ in 0..20 {
    (readings, request) = draw_awkward(edit rng)
    expect_rounded_under_caps(readings, request, [0, 1, 2, 12][rng.below(4)])
  }
}

test "the rules hold with decimals that are about as coarse as the tolerance" (seed: Int) {
  var rng = random.new(seed)
  readings = Table.from_columns(plain.mixtures(seed, each(4, 12), 10, 3, 0.02))
  request = Request {
    tolerance: 0.04 + 0.1 * rng.float(),
    required: if rng.chance(0.3) { [9] } else { [] },
    barred: each([], [2, 5]),
    max_weight: [1.06, 1.1, no_swaps][rng.below(3)],
  }

  expect_rounded_under_caps(readings, request, 1)
  expect_honest(readings, selection_of(choose_columns(readings, Request {
    ..request,
    decimals: 1,
  })))
}

test "a barred column that rounding spoils gets the helper that's best once it's rounded too" {
  // Column 1 would rebuild column 4 exactly, but only by weights of 1/3 and 1. Column 3 nearly
  // does.
  lists: List<List<F64>> = [
    [90.0, 0.0, 0.0],
    [0.0, 0.5, 0.0],
    [0.0, 0.0, 0.9],
    [3.0, 0.5, 0.05],
    [30.0, 0.5, 0.0],
  ]

  request = Request { tolerance: 1.0, barred: [4] }
  expect selection_of(choose_lists(lists, request)).chosen == [0]
  expect summary(lists, Request { ..request, decimals: 1 }, :weights)
    == "met [0, 3], weights [[0, 0], [0, 0], [0.3, 1]]"
}

test "barred columns that rounding spoils are helped the plain way, the worst first" {
  var helped = 0
  barred: List<Int> = [2, 5]
  for seed in 0..40 {
    var columns = plain.mixtures(seed, 14, 10, 3, 0.01)
    for index in barred { columns[index] = columns[index].map(value => 0.3 * value) }

    request = Request { tolerance: 0.05, barred }
    var chosen = met(Table.from_columns(columns), request).chosen
    var errors = barred.map(index => plain.rounded_error(columns, chosen, index, 1))
    while chosen.size < 8 and errors.any(error => error > 0.05) {
      worst = barred[if errors[1] > errors[0] { 1 } else { 0 }]
      chosen.push(plain.rounded_helper(columns, chosen, barred, worst, 1))
      for at, edit error in errors {
        if error > 0.05 {
          error = min(error, plain.rounded_error(columns, chosen, barred[at], 1))
        }
      }

      capped = Request { ..request, decimals: 1, cap: chosen.size }
      found = selection_of(choose_lists(columns, capped))
      expect found.chosen == chosen.sorted()
      for at, column in found.omitted.filter(column => barred.has(column.index)) {
        expect column.error.is_near(errors[at], 1e-12)
      }

      helped += 1
    }
  }

  // Without such tables, this test would show nothing.
  expect helped >= 40
}

test "a barred column that rounding spoils is rebuilt from an allowed copy of it" {
  lists: List<List<F64>> = [[900.0, 0.0], [300.0, 0.0], [300.0, 0.0], [90.0, 0.0]]
  request = Request { tolerance: 1.0, barred: [2], decimals: 2 }
  expect summary(lists, request, :weights) == "met [0, 1], weights [[0, 1], [0.1, 0]]"
  expect listed(lists, request) == [
    "0: capped [], worst 636.396, 4 miss",
    "1: capped [0], worst 2.121, 2 miss",
    "2: met [0, 1], worst 0, 0 miss",
  ]
}

test "a reading of -0 equals one of 0, so it doesn't stop a column being a copy" {
  lists: List<List<F64>> = [[900.0, 0.0], [300.0, 0.0], [300.0, -0.0]]
  request = Request { tolerance: 1.0, barred: [2, 2], decimals: 2 }
  expect summary(lists, request, :weights) == "met [0, 1], weights [[0, 1]]"
  expect selection_of(choose_lists(lists, request)).worst_error() == 0.0
}

test "copies that drift apart miss on the held-back readings, and the entry is still met" {
  lists: List<List<F64>> = [[900.0, 0.0], [300.0, 0.0], [300.0, 0.0], [90.0, 0.0]]
  later: List<List<F64>> = [[600.0], [200.0], [203.0], [60.0]]
  request = Request { tolerance: 1.0, barred: [2], decimals: 2 }
  entries = column_trade_offs(Table.from_columns(lists), request, Table.from_columns(later))
  expect row_trade_offs(Table.from_rows(lists), request, Table.from_rows(later)) == entries

  expect entries.map(entry => entry_text(entry)) == [
    "0: capped [], worst 636.396, 4 miss; held back worst 600, 4 miss",
    "1: capped [0], worst 2.121, 2 miss; held back worst 5, 2 miss",
    "2: met [0, 1], worst 0, 0 miss; held back worst 3, 1 miss",
  ]
}

test "of the copies that rounding spoils, only the first is kept" {
  lists = [[900.0, 0.0].list()].list() + List.filled(5, [300.0, 0.0].list())
  expect summary(lists, Request { tolerance: 1.0, decimals: 2 }, :weights)
    == "met [0, 1], weights [[0, 1], [0, 1], [0, 1], [0, 1]]"
}

test "of several chosen copies, the weight goes on the lowest, and only if it would miss" {
  lists = [[900.0, 0.0].list()].list() + List.filled(3, [300.0, 0.0].list())
  request = Request { tolerance: 1.0, required: [3, 2, 0], decimals: 2 }
  expect summary(lists, request, :weights) == "met [0, 2, 3], weights [[0, 1, 0]]"
  expect summary(lists, Request { ..request, tolerance: 3.0 }, :weights)
    == "met [0, 2, 3], weights [[0.33, 0, 0]]"
}

test "a column that's logged twice is rebuilt exactly from its copy" {
  (column, tolerance) = each((clocks.column(3, nanoseconds), 1.0), ([1.0, 1.0].list(), 0.0))
  request = Request { tolerance, barred: each([], [1]) }
  exact: List<Omitted> = [Omitted { index: 1, weights: [1.0], error: 0.0 }]
  expect choose_lists([column, column], request) is :met(found)
    and found.chosen == [0]
    and found.omitted == exact

  expect choose_both(Table.from_columns([column, column]), request) is :met(both)
    and both.columns.worst_error() == 0.0
  expect choose_both(Table.from_rows([column, column]), Request { tolerance }, [], request.barred)
    is :met(_)
}

// Draws a small table, and a request with no cap, in which some columns are logged more than once.
// Their sizes are far apart, so that rounding often spoils their least-squares weights.
fn draw_repeated(edit rng: random.Rng) -> (List<List<F64>>, Request) {
  rows = rng.between(1, 6)
  var columns = List.filled_by(rng.between(1, 5), _ => {
    size = [1.0, 7.0, 300.0, 1.7e15, 1.7e18][rng.below(5)]
    List.filled_by(rows, _ => size * F64(rng.between(-1, 4)))
  })

  // A copy may have -0 where its original has 0.
  for _ in 0..rng.between(1, 5) {
    columns.push(columns[rng.below(columns.size)].map(value => if value == 0.0 {
      -0.0
    } else {
      value
    }))
  }

  rng.shuffle(edit columns)
  request = draw_request(edit rng, columns.size, chance_of_barring: 0.25)
  (columns, request)
}

fn expect_no_copy_misses(lists: [List<F64>], found: Selection, tolerance: F64) {
  for index in found.unmet(tolerance) {
    expect not found.chosen.any(source => lists[source] == lists[index])
  }
}

test "a copy of a chosen column or row never misses, in any call" (seed: Int) {
  var rng = random.new(seed)
  for _ in 0..20 {
    (lists, free) = draw_repeated(edit rng)
    for cap in free.required.size..=lists.size {
      request = Request { ..free, cap }
      for decimals in [none, Int(rng.below(3))] {
        found = selection_of(choose_lists(lists, Request { ..request, decimals }))
        expect_no_copy_misses(lists, found, request.tolerance)
      }

      :met(both) | :shortfall(both) | :capped(both) =
        choose_both(Table.from_columns(lists), request)
      expect_no_copy_misses(lists, both.columns, request.tolerance)
    }

    :met(both) | :shortfall(both) | :capped(both) = choose_both(
      Table.from_rows(lists),
      Request { tolerance: free.tolerance },
      free.required,
      free.barred,
    )
    expect_no_copy_misses(lists, both.rows, free.tolerance)
  }
}

test "barring a copy of an allowed column does no harm, and no second copy is kept" (seed: Int) {
  var rng = random.new(seed)
  decimals: Int? = each(none, 0, 2)
  for _ in 0..50 {
    (lists, drawn) = draw_repeated(edit rng)
    barred = drawn.barred.filter(index => {
      any other in 0..lists.size { lists[other] == lists[index] and not drawn.barred.has(other) }
    })

    request = Request { ..drawn, barred, max_weight: no_swaps, decimals }
    found = met(Table.from_columns(lists), request)
    for index in found.chosen.filter(index => not request.required.has(index)) {
      expect found.chosen.count(other => lists[other] == lists[index]) == 1
    }
  }
}

// Expects the very same answer with a cap that it just fits within, and a list that ends there.
fn expect_fits_its_cap(lists: List<List<F64>>, request: Request) {
  free = choose_lists(lists, request)
  cap = selection_of(free).chosen.size
  expect described(choose_lists(lists, Request { ..request, cap })) == described(free)
  expect listed(lists, request).size <= cap - request.required.size + 1
}

test "a weight that's halfway is rounded the same way under a cap that the answer fits within" {
  lists: List<List<F64>> = [[2.0, 3.0], [-2.0, 0.0], [-1.0, -1.0], [2.0, 1.0]]
  request = Request { tolerance: 0.1, required: [3], decimals: 1 }
  expect summary(lists, request) == "met [0, 3], errors [0, 0.071]"
  expect_fits_its_cap(lists, request)
  expect listed(lists, request).last() == "2: met [0, 3], worst 0.071, 0 miss"

  expect_fits_its_cap(
    [[0.0, 3.0, 3.0], [2.0, 0.0, 2.0], [1.0, 2.0, 3.0], [1.0, 2.0, 0.0], [3.0, 0.0, 2.0]],
    Request { tolerance: 1.0, required: [2, 3], decimals: 0 },
  )
}

test "a cap that the answer fits within changes nothing, where many weights are halfway" (
  seed: Int,
) {
  var rng = random.new(seed)
  for _ in 0..100 {
    rows = rng.between(2, 4)
    sources = List.filled_by(rows, _ => List.filled_by(rows, _ => F64(rng.between(-4, 5))))
    halves = List.filled_by(rng.between(1, 4), _ => {
      shares = sources.map(_ => F64(rng.between(-2, 3)) / 2.0)
      List.filled_by(rows, row => math.exact_dot(shares, sources.map(source => source[row])))
    })

    required = [0, 1].filter(_ => rng.chance(0.5))
    barred = [rows].filter(_ => rng.chance(0.2))
    request = Request { tolerance: 2.0 * rng.float(), required, barred, decimals: 0 }
    expect_fits_its_cap(sources + halves, request)
  }
}

test "a microsecond clock doesn't hide what another reading adds" {
  is_clock_first = each(true, false)
  lists = [0.0, 8.0, 4.0].map(value => {
    if is_clock_first { [1.7e15, value].list() } else { [value, 1.7e15].list() }
  })

  :met(found) = choose_lists(lists, Request { tolerance: 1.0, barred: [2] }) else panic("not met")
  expect found.chosen == [0, 1] and rounded(found.omitted[0].weights) == [0.5, 0.5]
  expect choose_both(Table.from_rows(lists), Request { tolerance: 1.0 }, [], [2]) is :met(_)
}

test "the weight on a row of a clock is as exact as a number can be" {
  lists = clocks.put_in(plain.mixtures(1, 3, 50, 3, 0.1), [each(0, 3)], nanoseconds)
  expect summary(lists, Request { tolerance: 130.0 }).starts_with("met [49],")
}

test "beside microsecond clocks, each call needs about a row for each signal" (seed: Int) {
  var rng = random.new(seed)
  signals = rng.between(1, 5)
  sensors = plain.mixtures(seed, 12, 60, signals, 0.01).map(row => row.map(value => 5.0 * value))
  places = List.filled_by(each(1, 2), _ => rng.below(13))
  readings = Table.from_rows(clocks.put_in(sensors, places, microseconds))
  barred = List.filled_by(each(0, 20), _ => rng.below(60))
  request = Request { tolerance: 2.0, barred }
  enough = signals + 1 + places.size

  expect choose_rows(readings, request) is :met(found) and found.chosen.size <= enough
  expect row_trade_offs(readings, request).size <= enough + 1
  expect choose_both(readings, Request { tolerance: 2.0 }, [], barred) is :met(both)
    and both.rows.chosen.size <= enough
}
