// The rules on tables of ties, zeros and the ends of the range of floats.

import random
import standins { Request, Table, choose_both }
import ./helpers { choose_by_rules, selection_of }
import ./samples { draw_awkward, draw_odd_table, draw_request }

test "the rules hold on odd tables" (seed: Int) {
  var rng = random.new(seed)
  for _ in 0..30 {
    readings = draw_odd_table(edit rng)
    request = draw_request(edit rng, readings.columns.size, [0.0, 1e-200, 1e-9, 0.5, 1e290])
    expect_rebuilds_closely(readings, request)

    barred_rows = List.filled_by(readings.row_count, row => row).filter(_ => rng.chance(0.4))
    expect_rules_with_barred_rows(readings, request, barred_rows)
  }
}

fn expect_rebuilds_closely(readings: Table, request: Request) {
  outcome = choose_by_rules(readings, request)
  found = selection_of(outcome)

  // With at most 5 rows, no single miss can be 3 times the root mean square.
  for row in 0..readings.row_count {
    original = readings.row(row)
    rebuilt = found.rebuild(found.chosen.map(index => original[index]))
    for column in found.omitted.filter(column => column.error.is_finite()) {
      expect (rebuilt[column.index] - original[column.index]).abs() <= 3.0 * column.error
    }
  }

  if choose_both(readings, request) is :met(both) {
    for row, rebuilt in both.rebuild() {
      for index, value in readings.row(row) {
        expect (rebuilt[index] - value).abs() <= 3.0 * request.tolerance
      }
    }
  } else {
    expect outcome is :shortfall(_)
  }
}

fn expect_rules_with_barred_rows(readings: Table, request: Request, barred_rows: [Int]) {
  match choose_both(readings, request, [], barred_rows) {
    :met(found) => expect found.errors.all(error => error <= request.tolerance)
    :shortfall(found) => {
      expect found.errors.any(error => error > request.tolerance)
      expect found.columns.omitted.map(column => column.index) == request.barred
    }
    :capped(_) => panic("there's no cap")
  }
}

test "rows and columns together keep to a cap on awkward tables" (seed: Int) {
  var rng = random.new(seed)
  for _ in 0..30 {
    (readings, request) = draw_awkward(edit rng)
    barred_rows = List.filled_by(readings.row_count, row => row).filter(_ => rng.chance(0.3))
    for cap in request.required.size..=readings.columns.size {
      outcome = choose_both(readings, Request { ..request, cap }, [], barred_rows)
      found = match outcome {
        :met(both) | :shortfall(both) | :capped(both) => both
      }

      expect found.columns.chosen.size <= cap
      expect (outcome is :met(_)) == found.errors.all(error => error <= request.tolerance)
      expect outcome is :met(_)
        or (outcome is :capped(_)) == (found.columns.omitted.size > request.barred.size)
    }
  }
}
