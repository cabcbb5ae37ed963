// The trade-off lists, and held-back readings.

import random
import standins { Request, Table, TradeOff, choose_columns, column_trade_offs, row_trade_offs }
import /plain
import ./helpers { entry_text, expect_as_asked, listed, selection_of }
import ./samples { better_swapped, draw_awkward, hidden_gain, unrelated }

test "the list ends with the first entry that isn't capped" {
  expect listed(better_swapped, Request { tolerance: 1.0, cap: each(none, 3, Int.max_value()) })
    == [
      "0: capped [], worst 4.69, 4 miss",
      "1: capped [0], worst 2.578, 3 miss",
      "2: met [2, 3], worst 0.714, 0 miss",
    ]

  expect listed(unrelated, Request { tolerance: 1.0, barred: [0] }).last()
    == "3: shortfall [1, 2, 3], worst 4, 1 miss"
  expect listed(unrelated, Request { tolerance: 4.0 }) == ["0: met [], worst 4, 0 miss"]
}

test "the list runs from the required columns to the request's cap" {
  expect listed(unrelated, Request { tolerance: 1.0, cap: 1 })
    == ["0: capped [], worst 4, 3 miss", "1: capped [0], worst 3, 2 miss"]
  expect listed(unrelated, Request { tolerance: 1.0, required: [3, 3], cap: 2 })
    == ["1: capped [3], worst 4, 3 miss", "2: capped [0, 3], worst 3, 2 miss"]
}

test "an entry that's under its cap doesn't end the list" {
  expect listed(hidden_gain, Request { tolerance: 0.5, max_weight: (1.0).nextafter(2.0) }) == [
    "0: capped [], worst 2.55, 3 miss",
    "1: capped [2], worst 1.177, 1 miss",
    "2: capped [2], worst 1.177, 1 miss",
    "3: met [0, 1, 2], worst 0, 0 miss",
  ]
}

test "a swap can make a higher cap's worst error larger, and the list shows it" {
  lists: List<List<F64>> = [
    [-2.0, 5.0, 0.0, 4.0],
    [7.0, 1.0, -3.0, 2.0],
    [-9.0, 2.0, 7.0, -3.0],
    [5.0, -6.0, -7.0, 5.0],
    [9.0, -4.0, 0.0, 6.0],
    [-5.0, -8.0, 7.0, 1.0],
  ]

  expect listed(lists, Request { tolerance: 1.0 })[2..4]
    == ["2: capped [2, 5], worst 2.799, 4 miss", "3: capped [0, 4, 5], worst 3.72, 2 miss"]
}

test "each entry is what I get by asking with its cap" (seed: Int) {
  var rng = random.new(seed)
  for _ in 0..30 {
    (readings, request) = draw_awkward(edit rng)
    expect_as_asked(readings, request)
  }

  sensors = Table.from_columns(plain.mixtures(seed, 14, 12, 6, 0.2))
  expect_as_asked(sensors, Request {
    tolerance: 0.3,
    required: [9],
    barred: [2],
    max_weight: 1.001,
  })
}

test "each entry is tried on the held-back readings, which don't make the list go on" {
  later: List<List<F64>> = [[1.0, 1.0], [2.0, 2.0], [0.0, 0.0], [5.0, 5.0]]
  request = Request { tolerance: 1.0 }
  entries = column_trade_offs(Table.from_columns(unrelated), request, Table.from_columns(later))
  expect row_trade_offs(Table.from_rows(unrelated), request, Table.from_rows(later)) == entries

  expect entries.map(entry => entry_text(entry)) == [
    "0: capped [], worst 4, 3 miss; held back worst 5, 2 miss",
    "1: capped [0], worst 3, 2 miss; held back worst 5, 2 miss",
    "2: capped [0, 1], worst 2, 1 miss; held back worst 5, 1 miss",
    "3: met [0, 1, 2], worst 0.5, 0 miss; held back worst 5, 1 miss",
  ]
}

test "held-back errors are those of rebuilding by the entry's own weights" (seed: Int) {
  columns = plain.mixtures(seed, 30, 9, 4, 0.2)
  past = Table.from_columns(columns.map(column => column[..10].list()))
  end = each(11, 30)
  later = Table.from_columns(columns.map(column => column[10..end].list()))
  request = Request { tolerance: 0.3, barred: [4] }
  entries = column_trade_offs(past, request, later)
  expect entries.map(entry => TradeOff { ..entry, held_back: none })
    == column_trade_offs(past, request)

  for entry in entries {
    found = selection_of(choose_columns(past, Request { ..request, cap: entry.cap }))
    rebuilt = List.filled_by(later.row_count, row => {
      found.rebuild(found.chosen.map(index => later.columns[index][row]))
    })

    errors = List.filled_by(9, index => {
      plain.root_mean_square(
        List.filled_by(later.row_count, row => rebuilt[row][index] - later.columns[index][row])
      )
    })

    fit = entry.held_back else panic("the held-back readings weren't tried")
    expect fit.worst_error.is_near(errors.max() else 0.0, 1e-14 * fit.worst_error)
    expect fit.miss_count == errors.count(error => error > 0.3)
  }
}
