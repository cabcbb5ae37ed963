import random
import ./plain
import ./standins { choose_both, choose_columns }
import ./test/support/clocks { in_2027, microseconds }

// Checks the core and the errors against the readings, and the verdict against the errors.
fn checked(readings: Table, tolerance: F64, outcome: Outcome<Skeleton>) -> Skeleton {
  found = match outcome {
    :met(skeleton) | :shortfall(skeleton) | :capped(skeleton) => skeleton
  }

  rebuilt = found.rebuild()
  for i, row in found.rows.chosen {
    for j, column in found.columns.chosen {
      expect found.core[i][j] == readings.columns[column][row]
      expect rebuilt[row][column] == readings.columns[column][row]
    }
  }

  for at, column in found.columns.chosen {
    expect rebuilt.map(row => row[column]) == found.rows.rebuild(found.core.map(row => row[at]))
  }

  for row in rebuilt {
    expect row == found.columns.rebuild(found.columns.chosen.map(column => row[column]))
  }

  for column, original in readings.columns {
    error = plain.root_mean_square(
      List.filled_by(original.size, row => rebuilt[row][column] - original[row])
    )
    expect found.errors[column].is_near(error, 1e-14 * error)
  }

  expect (outcome is :met(_)) == found.errors.all(error => error <= tolerance)
  found
}

test "as many rows as columns rebuild the table" (seed: Int) {
  readings = Table.from_columns(plain.mixtures(seed, 15, 9, 3, 0.01))
  request = Request { tolerance: 0.1 }
  outcome = choose_both(readings, request)
  found = checked(readings, 0.1, outcome)
  expect outcome is :met(_)
  expect choose_columns(readings, request) == :met(found.columns)
  expect found.rows.chosen.size == found.columns.chosen.size
  expect found.rows.omitted.all(row => row.weights.all(weight => weight.abs() <= 1.1))
}

test "a tall table needs no more rows than a short one" {
  readings = Table.from_columns(plain.mixtures(1, 600, 6, 3, 0.0))
  outcome = choose_both(readings, Request { tolerance: 1e-9 })
  expect outcome is :met(_)
  expect checked(readings, 1e-9, outcome).rows.chosen.size == 3
}

test "the rows are picked and swapped the plain way, by the caller's max_weight" {
  var rows_by_limit = List<List<List<Int>>>()
  for max_weight in [1.001, 1.1, 1.3, F64.infinity()] {
    rows_by_limit.push(List.filled_by(30, seed => {
      readings = Table.from_columns(plain.mixtures(seed, 20, 7, 5, 0.01))
      found = checked(readings, 0.2, choose_both(readings, Request { tolerance: 0.2, max_weight }))
      strip = List.filled_by(20, row => found.columns.chosen.map(at => readings.columns[at][row]))
      expect found.rows.chosen == plain.choose(strip, 1e-9, max_weight)
      found.rows.chosen
    }))
  }

  // Each limit has to make a difference to some table, or this test would show nothing.
  for at in 1..rows_by_limit.size { expect rows_by_limit[at] != rows_by_limit[at - 1] }
}

test "rows and columns can each be required or barred" (seed: Int) {
  readings = Table.from_columns(plain.mixtures(seed, 15, 9, 3, 0.0))
  request = Request { tolerance: 1e-6, required: [8], barred: [0, 1] }
  outcome = choose_both(readings, request, required_rows: [0, 14], barred_rows: [2, 3, 8])
  found = checked(readings, 1e-6, outcome)
  expect outcome is :met(_)
  expect found.columns.chosen.size == 3
    and found.columns.chosen[0] > 1
    and found.columns.chosen.has(8)
  expect found.rows.chosen.size == 3 and found.rows.chosen.has(0) and found.rows.chosen.has(14)
  expect not [2, 3, 8].any(row => found.rows.chosen.has(row))
}

test "requiring a run of neighboring rows doesn't bring in every other" {
  readings = Table.from_rows(plain.smooth(30, 70, 0.25))
  outcome = choose_both(readings, Request { tolerance: 1e-4 }, List.filled_by(9, row => row))
  found = checked(readings, 1e-4, outcome)
  expect outcome is :met(_)
  expect found.rows.chosen.size <= 9 + found.columns.chosen.size
}

test "rows that add something only after a swap are picked too" {
  rows = plain.kahan(60)
  readings = Table.from_rows(rows + rows)
  found = checked(readings, 1e-9, choose_both(readings, Request { tolerance: 1e-9 }))
  expect found.rows.chosen.size == found.columns.chosen.size
}

test "each chosen column needs at most one row besides the required ones" (seed: Int) {
  var rng = random.new(seed)
  total = rng.between(40, 80)
  rows = match each(0, 1) {
    0 => plain.smooth(30, total, 0.1 + 0.3 * rng.float())
    else => plain.kahan(total)
  }

  readings = Table.from_rows(rows + rows)
  for _ in 0..3 {
    first = rng.below(total / 4)
    required = List.filled_by(rng.below(total / 3), at => first + at)
    max_weight = [1.001, 1.1, F64.infinity()][rng.below(3)]
    outcome = choose_both(readings, Request { tolerance: 1e-8, max_weight }, required)
    :met(found) = outcome else panic("the tolerance wasn't met")
    expect found.rows.chosen.size <= required.size + found.columns.chosen.size
  }
}

test "a barred row that's out of reach is a shortfall only if it's over the tolerance" {
  readings = Table.from_rows([[9.0, 0.0], [8.0, 0.0], [7.0, 0.0], [0.0, 2.0]])
  tight = choose_both(readings, Request { tolerance: 0.5 }, barred_rows: [3])
  expect tight is :shortfall(_)
  expect checked(readings, 0.5, tight).rows.chosen == [0, 1, 2]

  loose = choose_both(readings, Request { tolerance: 1.5, required: [1] }, barred_rows: [3])
  expect loose is :met(_)
  expect checked(readings, 1.5, loose).rows.chosen == [0]
}

fn rounded(values: [F64]) -> List<F64> { values.map(value => value.round_to(3)) }

test "a further column makes up for a barred row" {
  readings = Table.from_rows([[1.0, 3.0, 3.0], [2.0, 2.0, 2.0], [2.0, 3.0, 1.0]])
  request = Request { tolerance: 0.7 }
  :met(found) = choose_both(readings, request, barred_rows: [2]) else panic("not met")
  expect found.columns.chosen == [0, 1, 2] and found.rows.chosen == [0, 1]
  expect rounded(found.errors) == [0.0, 0.577, 0.577]

  :shortfall(best) =
    choose_both(readings, Request { ..request, barred: [0] }, barred_rows: [2]) else panic("met")
  expect best.columns.chosen == [1, 2]
  expect rounded(best.errors) == [0.833, 0.577, 0.577]

  :met(free) = choose_both(readings, request) else panic("not met")
  expect free.columns.chosen == [1, 2] and free.rows.chosen == [0, 2]
}

test "a further column can make up for a barred row though it adds nothing to the others" {
  readings = Table.from_rows([[1.0, 3.0, 4.0], [0.0, 0.0, 3.0]])
  outcome = choose_both(readings, Request { tolerance: 1.0 }, barred_rows: [1])
  found = checked(readings, 1.0, outcome)
  expect outcome is :met(_)
  expect found.columns.chosen == [0, 1, 2] and found.rows.chosen == [0]
  expect rounded(found.errors) == [0.326, 0.979, 0.816]
}

test "a barred row that's out of reach uses up the columns" {
  readings = Table.from_rows([[4.0, 0.0, 1.0], [0.0, 4.0, 1.0]])
  outcome = choose_both(readings, Request { tolerance: 1.0 }, barred_rows: [1])
  found = checked(readings, 1.0, outcome)
  expect outcome is :shortfall(_)
  expect found.columns.chosen == [0, 1, 2] and found.rows.chosen == [0]
  expect rounded(found.errors) == [0.166, 2.828, 0.666]
}

test "an error that equals the tolerance calls for no more rows" {
  readings = Table.from_columns([[4.0, 4.0, 4.0, 4.0], [1.0, -1.0, 1.0, -1.0]])
  found = checked(readings, 1.0, choose_both(readings, Request { tolerance: 1.0 }))
  expect found.errors[1] == 1.0 and found.rows.chosen == [0]
}

test "a tolerance with no room for rounding costs a column, and not every row" {
  readings = Table.from_rows(
    List.filled_by(40, row => List.filled_by(6, column => F64((row + 1) * (column + 2) % 11)))
  )

  :met(alone) = choose_columns(readings, Request { tolerance: 3.0 }) else panic("not met")
  tolerance = alone.worst_error()
  expect alone.chosen == [2, 5] and tolerance.is_near(2.7367, 1e-4)

  outcome = choose_both(readings, Request { tolerance })
  found = checked(readings, tolerance, outcome)
  expect outcome is :met(_)
  expect found.columns.chosen.size <= 3
  expect found.rows.chosen.size <= 3
}

test "at the columns' own worst error, each column needs only one row" (seed: Int) {
  readings = Table.from_columns(plain.mixtures(seed, 40, 25, 5, 0.05))
  barred: List<Int> = each([], [3, 11])
  required_rows: List<Int> = each([], [0, 39])
  request = Request { tolerance: 0.3, barred, max_weight: each(1.001, 1.1) }
  :met(rough) = choose_columns(readings, request) else panic("not met")

  tight = Request { ..request, tolerance: rough.worst_error() }
  :met(alone) = choose_columns(readings, tight) else panic("not met")
  :met(found) = choose_both(readings, tight, required_rows) else panic("not met")
  expect 0 <= found.rows.chosen.size - found.columns.chosen.size <= required_rows.size

  // One column would do, but that a swap may spoil it.
  expect found.columns.chosen.size <= alone.chosen.size + 4
}

// Returns the worst error with just the first `count` columns chosen.
fn error_with_first(readings: Table, count: Size, barred_rows: [Int]) -> F64 {
  indexes = List.filled_by(readings.columns.size, index => index)
  request = Request { tolerance: 1e9, required: indexes[..count], barred: indexes[count..] }
  :met(found) = choose_both(readings, request, [], barred_rows) else panic("not met")
  found.errors.max() else 0.0
}

test "further columns are picked only until the whole table meets the tolerance" {
  // The spare columns are all alike, so only their number matters. Each lowers the error of column
  // 0 and raises that of column 1, so too many miss the tolerance as too few do.
  readings = Table.from_rows([
    [3.0, 4.0].list() + List.filled(30, 0.45),
    [0.0, 3.0].list() + List.filled(30, 0.0),
  ])

  errors = List.filled_by(31, further => error_with_first(readings, 2 + further, [1]))
  for tolerance in errors {
    :met(found) =
      choose_both(readings, Request { tolerance, required: [0, 1] }, [], [1]) else panic("not met")
    expect errors.find_where(error => error <= tolerance) == found.columns.chosen.size - 2
  }

  expect errors.find_min_by(error => error) is some(best) and 5 < best < 25
}

test "further columns keep to the rules, and are rebuilt from by least squares" (seed: Int) {
  var rng = random.new(seed)
  for _ in 0..10 {
    columns = plain.mixtures(rng.below(1_000_000), 6, 12, 3, [0.0, 0.1][rng.below(2)])
    readings = Table.from_columns(columns)
    barred = [0, 5, 9].filter(_ => rng.chance(0.3))
    request = Request { tolerance: 0.2 + rng.float(), barred, max_weight: 1.001 }
    outcome = choose_both(readings, request, [], [0, 1, 2, 3])
    found = checked(readings, request.tolerance, outcome).columns
    expect not barred.any(index => found.chosen.has(index))
    expect outcome is :met(_) or found.chosen.size + barred.size == 12

    :met(required) = choose_columns(readings, Request { tolerance: 1e9, required: found.chosen })
      else panic("not met")
    for at, column in found.omitted {
      expect column.error.is_near(required.omitted[at].error, 1e-9)
      expect barred.has(column.index) or column.weights.all(weight => weight.abs() <= 1.001)
    }
  }
}

test "where only every row will do, the further columns are given up" {
  clock = clocks.column(60, microseconds, in_2027)
  readings = Table.from_columns([clock] + plain.mixtures(1, 60, 8, 3, 0.001))
  request = Request { tolerance: 0.01 }
  :met(found) = choose_both(readings, request) else panic("not met")
  expect found.rows.chosen.size == 60
  expect choose_columns(readings, request) == :met(found.columns)
}

test "a shortfall of columns doesn't use up the rows" {
  readings = Table.from_rows([[9.0, 0.0], [8.0, 0.0], [0.0, 2.0]])
  outcome = choose_both(readings, Request { tolerance: 0.5, barred: [1] })
  expect outcome is :shortfall(_)
  expect checked(readings, 0.5, outcome).rows.chosen == [0]
}

test "a tolerance of 0 is met exactly" (seed: Int) {
  readings = Table.from_columns(plain.mixtures(seed, 8, 5, 2, 0.0))
  found = checked(readings, 0.0, choose_both(readings, Request { tolerance: 0.0 }))
  expect found.errors.all(error => error == 0.0)
}

test "a table that's all within the tolerance needs no core" {
  readings = Table.from_rows([[0.1, 0.0], [0.0, -0.1]])
  found = checked(readings, 1.0, choose_both(readings, Request { tolerance: 1.0 }))
  expect found.core == [] and found.rebuild() == [[0.0, 0.0], [0.0, 0.0]]
}

test "a row that isn't there is refused" {
  readings = Table.from_rows([[1.0, 2.0, 3.0]])
  expect choose_both(readings, Request { tolerance: 1.0 }, barred_rows: [2]) fails :out_of_range(2)
}

test "a row that's required is refused if it's barred too, or isn't there" {
  readings = Table.from_rows([[1.0, 2.0], [3.0, 4.0]])
  request = Request { tolerance: 1.0 }
  expect choose_both(readings, request, [1], [1]) fails :required_and_barred(1)
  expect choose_both(readings, request, required_rows: [2]) fails :out_of_range(2)
}

test "a table of one reading is its own core, and falls short if its row is barred" {
  readings = Table.from_rows([[5.0]])
  :met(found) = choose_both(readings, Request { tolerance: 1.0 }) else panic("not met")
  expect found.columns.chosen == [0] and found.rows.chosen == [0] and found.rebuild() == [[5.0]]

  :shortfall(best) = choose_both(readings, Request { tolerance: 1.0 }, [], [0]) else panic("met")
  expect best.columns.chosen == [0] and best.rows.chosen == []
  expect best.rebuild() == [[0.0]] and best.errors == [5.0]
}

test "with a barred row, there can be a shortfall where a cap is met" {
  readings = Table.from_rows([[6.0, 4.0, 8.0], [4.0, 3.0, 2.0], [5.0, 7.0, 2.0]])
  request = Request { tolerance: 1.0 }
  :shortfall(best) = choose_both(readings, request, barred_rows: [2]) else panic("met")
  expect best.columns.chosen == [0, 1, 2] and best.rows.chosen == [0, 1]
  expect rounded(best.errors) == [0.896, 1.12, 0.112]

  :met(found) = choose_both(readings, Request { ..request, cap: 2 }, [], [2]) else panic("not met")
  expect found.columns.chosen == [1, 2] and found.rows.chosen == [0, 1]
  expect rounded(found.errors) == [0.721, 0.0, 0.0]
}

test "the cap counts further columns, and no rows make up for those that it rules out" {
  readings = Table.from_rows([[1.0, 3.0, 3.0], [2.0, 2.0, 2.0], [2.0, 3.0, 1.0]])
  request = Request { tolerance: 0.7 }

  :capped(one) = choose_both(readings, Request { ..request, cap: 1 }, [], [2]) else panic("no cap")
  expect one.columns.chosen == [1] and one.rows.chosen == [0]
  expect rounded(one.errors) == [0.663, 0.0, 0.888]

  :capped(two) = choose_both(readings, Request { ..request, cap: 2 }, [], [2]) else panic("no cap")

  // On these columns row 1 only repeats row 0, so it isn't one of the few.
  expect two.columns.chosen == [1, 2] and two.rows.chosen == [0]
  expect rounded(two.errors) == [0.833, 0.577, 0.577]

  :met(three) = choose_both(readings, Request { ..request, cap: 3 }, [], [2]) else panic("not met")
  expect three.columns.chosen == [0, 1, 2] and three.rows.chosen == [0, 1]
  expect choose_both(readings, request, [], [2]) == :met(three)
}

test "the cap doesn't count rows" {
  readings = Table.from_columns(plain.mixtures(1, 8, 5, 3, 0.1))
  outcome = choose_both(readings, Request { tolerance: 0.01, cap: 1 }, required_rows: [1, 4, 6])
  found = checked(readings, 0.01, outcome)
  expect outcome is :capped(_) and found.columns.chosen.size == 1 and found.rows.chosen == [1, 4, 6]
  expect choose_both(readings, Request {
    tolerance: 1.0,
    required: [0, 2],
    cap: 1,
  }) fails :cap_too_low(2)
}

test "where only every row will do, a cap that rules out a column keeps the few" {
  clock = clocks.column(60, microseconds, in_2027)
  readings = Table.from_columns([clock] + plain.mixtures(1, 60, 8, 3, 0.001))
  required_rows: List<Int> = each([], [20, 30])
  request = Request { tolerance: 0.01, cap: each(4, 6, 8) }
  outcome = choose_both(readings, request, required_rows)
  found = checked(readings, 0.01, outcome)
  expect outcome is :capped(_) and found.columns.chosen.size == request.cap
  expect found.rows.chosen.size <= found.columns.chosen.size

  expect choose_both(readings, Request { ..request, cap: 9 }, required_rows)
    == choose_both(readings, Request { tolerance: 0.01 }, required_rows)
}

test "further columns stop at each cap, between measurements too" (seed: Int) {
  readings = Table.from_columns(plain.mixtures(seed, 16, 14, 3, 0.01))
  request = Request { tolerance: 0.1, barred: each([], [6]), max_weight: 1.001 }
  barred_rows = List.filled_by(15, row => row)
  allowed = 14 - request.barred.size
  for cap in 0..=allowed {
    outcome = choose_both(readings, Request { ..request, cap }, [], barred_rows)
    found = checked(readings, 0.1, outcome).columns
    expect found.chosen.size == cap
    expect if cap < allowed { outcome is :capped(_) } else { outcome is :shortfall(_) }
    for column in found.omitted.filter(column => not request.barred.has(column.index)) {
      expect column.weights.all(weight => weight.abs() <= 1.001)
    }
  }
}

test "with no room for both columns of a swap, the skeleton is that for a cap one lower" {
  readings = Table.from_columns([[0.0, 3.0], [2.0, 2.0], [2.0, 3.0]])

  // With the larger tolerance, the column that calls for the swap is a further one.
  request = Request { tolerance: each(0.5, 1.2), max_weight: (1.0).nextafter(2.0), cap: 2 }
  outcome = choose_both(readings, request, [], [0, 1])
  expect outcome is :capped(found) and found.columns.chosen == [2]
  expect outcome == choose_both(readings, Request { ..request, cap: 1 }, [], [0, 1])
}

test "a copy of a chosen row is rebuilt exactly, though least squares wouldn't have missed" {
  rows: List<List<F64>> = [[3.0, 7.0], [9.0, 2.0], [3.0, 7.0]]
  :met(found) = choose_both(Table.from_rows(rows), Request { tolerance: 1.0 }) else panic("not met")
  expect found.columns.chosen == [0, 1] and found.rows.chosen == [0, 1]
  expect found.rows.omitted[0].weights == [1.0, 0.0] and found.rebuild() == rows
}

test "in the whole table, a copy misses only if the chosen column does" (seed: Int) {
  var rng = random.new(seed)
  for _ in 0..30 {
    rows = rng.between(2, 8)
    clock = List.filled_by(rows, _ => clocks.reading(rng.below(1_000), microseconds))
    readings =
      Table.from_columns([clock, clock] + plain.mixtures(rng.below(1_000), rows, 3, 2, 0.01))
    request = Request { tolerance: 0.1 + 0.3 * rng.float(), barred: [1], cap: rng.between(1, 5) }
    found = checked(readings, request.tolerance, choose_both(readings, request))
    expect found.errors[1] <= request.tolerance or found.errors[0] > request.tolerance
  }
}
