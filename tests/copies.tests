// Columns whose readings are all equal.

import random
import standins {
  Omitted, Request, Selection, Table, choose_both, column_trade_offs, row_trade_offs,
}
import /test/support/clocks { nanoseconds }
import ./helpers { choose_lists, entry_text, listed, met, selection_of, summary }
import ./samples { draw_request, no_swaps }

test "a column that's logged twice is rebuilt exactly from its copy" {
  (column, tolerance) = each((clocks.column(3, nanoseconds), 1.0), ([1.0, 1.0].list(), 0.0))
  request = Request { tolerance, barred: each([], [1]) }
  exact: List<Omitted> = [Omitted { index: 1, weights: [1.0], error: 0.0 }]
  expect choose_lists([column, column], request) is :met(found)
    and found.chosen == [0]
    and found.omitted == exact

  expect choose_both(Table.from_columns([column, column]), request) is :met(both)
    and both.columns.worst_error() == 0.0
  expect choose_both(Table.from_rows([column, column]), Request { tolerance }, [], request.barred)
    is :met(_)
}

test "a barred column that rounding spoils is rebuilt from an allowed copy of it" {
  lists: List<List<F64>> = [[900.0, 0.0], [300.0, 0.0], [300.0, 0.0], [90.0, 0.0]]
  request = Request { tolerance: 1.0, barred: [2], decimals: 2 }
  expect summary(lists, request, :weights) == "met [0, 1], weights [[0, 1], [0.1, 0]]"
  expect listed(lists, request) == [
    "0: capped [], worst 636.396, 4 miss",
    "1: capped [0], worst 2.121, 2 miss",
    "2: met [0, 1], worst 0, 0 miss",
  ]
}

test "a reading of -0 equals one of 0, so it doesn't stop a column being a copy" {
  lists: List<List<F64>> = [[900.0, 0.0], [300.0, 0.0], [300.0, -0.0]]
  request = Request { tolerance: 1.0, barred: [2, 2], decimals: 2 }
  expect summary(lists, request, :weights) == "met [0, 1], weights [[0, 1]]"
  expect selection_of(choose_lists(lists, request)).worst_error() == 0.0
}

test "of the copies that rounding spoils, only the first is kept" {
  lists = [[900.0, 0.0].list()].list() + List.filled(5, [300.0, 0.0].list())
  expect summary(lists, Request { tolerance: 1.0, decimals: 2 }, :weights)
    == "met [0, 1], weights [[0, 1], [0, 1], [0, 1], [0, 1]]"
}

test "of several chosen copies, the weight goes on the lowest, and only if it would miss" {
  lists = [[900.0, 0.0].list()].list() + List.filled(3, [300.0, 0.0].list())
  request = Request { tolerance: 1.0, required: [3, 2, 0], decimals: 2 }
  expect summary(lists, request, :weights) == "met [0, 2, 3], weights [[0, 1, 0]]"
  expect summary(lists, Request { ..request, tolerance: 3.0 }, :weights)
    == "met [0, 2, 3], weights [[0.33, 0, 0]]"
}

test "copies that drift apart miss on the held-back readings, and the entry is still met" {
  lists: List<List<F64>> = [[900.0, 0.0], [300.0, 0.0], [300.0, 0.0], [90.0, 0.0]]
  later: List<List<F64>> = [[600.0], [200.0], [203.0], [60.0]]
  request = Request { tolerance: 1.0, barred: [2], decimals: 2 }
  entries = column_trade_offs(Table.from_columns(lists), request, Table.from_columns(later))
  expect row_trade_offs(Table.from_rows(lists), request, Table.from_rows(later)) == entries

  expect entries.map(entry => entry_text(entry)) == [
    "0: capped [], worst 636.396, 4 miss; held back worst 600, 4 miss",
    "1: capped [0], worst 2.121, 2 miss; held back worst 5, 2 miss",
    "2: met [0, 1], worst 0, 0 miss; held back worst 3, 1 miss",
  ]
}

// Draws a small table, and a request with no cap, in which some columns are logged more than once.
// Their sizes are far apart, so that rounding often spoils their least-squares weights.
fn draw_repeated(edit rng: random.Rng) -> (List<List<F64>>, Request) {
  rows = rng.between(1, 6)
  var columns = List.filled_by(rng.between(1, 5), _ => {
    size = [1.0, 7.0, 300.0, 1.7e15, 1.7e18][rng.below(5)]
    List.filled_by(rows, _ => size * F64(rng.between(-1, 4)))
  })

  // A copy may have -0 where its original has 0.
  for _ in 0..rng.between(1, 5) {
    columns.push(columns[rng.below(columns.size)].map(value => if value == 0.0 {
      -0.0
    } else {
      value
    }))
  }

  rng.shuffle(edit columns)
  request = draw_request(edit rng, columns.size, chance_of_barring: 0.25)
  (columns, request)
}

fn expect_no_copy_misses(lists: [List<F64>], found: Selection, tolerance: F64) {
  for index in found.unmet(tolerance) {
    expect not found.chosen.any(source => lists[source] == lists[index])
  }
}

test "a copy of a chosen column or row never misses, in any call" (seed: Int) {
  var rng = random.new(seed)
  for _ in 0..20 {
    (lists, free) = draw_repeated(edit rng)
    for cap in free.required.size..=lists.size {
      request = Request { ..free, cap }
      for decimals in [none, Int(rng.below(3))] {
        found = selection_of(choose_lists(lists, Request { ..request, decimals }))
        expect_no_copy_misses(lists, found, request.tolerance)
      }

      :met(both) | :shortfall(both) | :capped(both) =
        choose_both(Table.from_columns(lists), request)
      expect_no_copy_misses(lists, both.columns, request.tolerance)
    }

    :met(both) | :shortfall(both) | :capped(both) = choose_both(
      Table.from_rows(lists),
      Request { tolerance: free.tolerance },
      free.required,
      free.barred,
    )
    expect_no_copy_misses(lists, both.rows, free.tolerance)
  }
}

test "barring a copy of an allowed column does no harm, and no second copy is kept" (seed: Int) {
  var rng = random.new(seed)
  decimals: Int? = each(none, 0, 2)
  for _ in 0..50 {
    (lists, drawn) = draw_repeated(edit rng)
    barred = drawn.barred.filter(index => {
      any other in 0..lists.size { lists[other] == lists[index] and not drawn.barred.has(other) }
    })

    request = Request { ..drawn, barred, max_weight: no_swaps, decimals }
    found = met(Table.from_columns(lists), request)
    for index in found.chosen.filter(index => not request.required.has(index)) {
      expect found.chosen.count(other => lists[other] == lists[index]) == 1
    }
  }
}
