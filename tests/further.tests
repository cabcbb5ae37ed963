// The further columns that are kept when rounding spoils an answer.

import standins { Request, Table }
import /plain
import ./helpers { choose_lists, listed, met, selection_of, summary }

test "a column that rounding takes over the tolerance is kept, the worst first" {
  lists: List<List<F64>> = [[900.0, 0.0], [300.0, 0.0], [450.0, 0.0], [103.0, 0.0]]
  request = Request { tolerance: 1.0, decimals: 2 }
  expect summary(lists, request, :weights) == "met [0, 1, 3], weights [[0.5, 0, 0]]"
  expect listed(lists, request)[1..] == [
    "1: capped [0], worst 2.828, 2 miss",
    "2: capped [0, 3], worst 2.121, 1 miss",
    "3: met [0, 1, 3], worst 0, 0 miss",
  ]
}

test "of columns that rounding spoils equally, the lowest is kept, and its opposite isn't a copy" {
  lists: List<List<F64>> = [[900.0, 0.0], [300.0, 0.0], [-300.0, 0.0]]
  request = Request { tolerance: 1.0, decimals: 2 }
  expect summary(lists, Request { ..request, cap: 2 }, :weights)
    == "capped [0, 1], weights [[-0.33, 0]]"
  expect summary(lists, Request { ..request, cap: 2 }) == "capped [0, 1], errors [2.121]"
  expect summary(lists, request, :weights) == "met [0, 1, 2], weights []"
}

test "a column that misses isn't kept if a further one brings it within the tolerance" {
  // Columns 1 and 2 are near twins. Column 3 is in line with them, but meets the tolerance as it
  // is.
  lists: List<List<F64>> = [[100.0, 0.0], [34.0, 1.0], [33.5, 1.0], [10.0, 0.5]]
  request = Request { tolerance: 1.0, decimals: 1 }
  expect summary(lists, Request { ..request, cap: 1 }, :weights)
    == "capped [0], weights [[0.3], [0.3], [0.1]]"
  expect summary(lists, Request { ..request, cap: each(none, 2) }, :weights)
    == "met [0, 1], weights [[0, 1], [0.1, 0]]"
}

test "a column is kept if its new weights would be over my limit" {
  lists: List<List<F64>> = [[100.0, 0.0], [34.0, 0.5], [68.0, 1.0]]
  request = Request { tolerance: 1.0, decimals: 1 }
  expect summary(lists, Request { ..request, max_weight: 2.5 }, :weights)
    == "met [0, 1], weights [[0, 2]]"
  expect summary(lists, request, :weights) == "met [0, 1, 2], weights []"
}

test "a barred column that rounding puts out of reach is a shortfall, or capped" {
  lists: List<List<F64>> = [[900.0, 0.0], [300.0, 0.0], [450.0, 0.0], [90.0, 0.0]]
  request = Request { tolerance: 1.0, barred: [1], decimals: 2 }
  expect summary(lists, request, :weights) == "shortfall [0, 2, 3], weights [[0.33, 0, 0]]"
  expect summary(lists, Request { ..request, cap: each(1, 2) }, :weights)
    == "capped [0], weights [[0.33], [0.5], [0.1]]"
}

test "a barred column that rounding spoils gets the helper that's best once it's rounded too" {
  // Column 1 would rebuild column 4 exactly, but only by weights of 1/3 and 1. Column 3 nearly
  // does.
  lists: List<List<F64>> = [
    [90.0, 0.0, 0.0],
    [0.0, 0.5, 0.0],
    [0.0, 0.0, 0.9],
    [3.0, 0.5, 0.05],
    [30.0, 0.5, 0.0],
  ]

  request = Request { tolerance: 1.0, barred: [4] }
  expect selection_of(choose_lists(lists, request)).chosen == [0]
  expect summary(lists, Request { ..request, decimals: 1 }, :weights)
    == "met [0, 3], weights [[0, 0], [0, 0], [0.3, 1]]"
}

test "barred columns that rounding spoils are helped the plain way, the worst first" {
  var helped = 0
  barred: List<Int> = [2, 5]
  for seed in 0..40 {
    var columns = plain.mixtures(seed, 14, 10, 3, 0.01)
    for index in barred { columns[index] = columns[index].map(value => 0.3 * value) }

    request = Request { tolerance: 0.05, barred }
    var chosen = met(Table.from_columns(columns), request).chosen
    var errors = barred.map(index => plain.rounded_error(columns, chosen, index, 1))
    while chosen.size < 8 and errors.any(error => error > 0.05) {
      worst = barred[if errors[1] > errors[0] { 1 } else { 0 }]
      chosen.push(plain.rounded_helper(columns, chosen, barred, worst, 1))
      for at, edit error in errors {
        if error > 0.05 {
          error = min(error, plain.rounded_error(columns, chosen, barred[at], 1))
        }
      }

      capped = Request { ..request, decimals: 1, cap: chosen.size }
      found = selection_of(choose_lists(columns, capped))
      expect found.chosen == chosen.sorted()
      for at, column in found.omitted.filter(column => barred.has(column.index)) {
        expect column.error.is_near(errors[at], 1e-12)
      }

      helped += 1
    }
  }

  // Without such tables, this test would show nothing.
  expect helped >= 40
}
