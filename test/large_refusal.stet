// Asks for so few decimals that the answer would be too large to hold.

import standins { Request, RequestError, Table }
import ./support/sensors { check, record }

// Returns how many rows are kept, or none if the request is refused for its size.
fn kept(readings: Table, request: Request) -> Size? {
  outcome = standins.choose_rows(readings, request) catch :too_many_weights { return none }
  :met(found) | :shortfall(found) | :capped(found) = outcome
  found.chosen.size
}

fn listed(readings: Table, request: Request) -> Size? {
  entries = standins.row_trade_offs(readings, request) catch :too_many_weights { return none }
  entries.size
}

// Returns one sensor's readings. The first rebuilds the rest, but with whole numbers for weights,
// `spoiled` of them have to be kept too.
fn with_spoiled(spoiled: Size, total: Size) -> Table {
  Table.from_columns([
    List.filled_by(total, row => if row == 0 {
      1e6
    } else if row <= spoiled {
      F64(row + 1)
    } else {
      0.0
    }),
  ])
}

fn check_limit() {
  whole = Request { tolerance: 1.0, decimals: 0 }
  check(kept(with_spoiled(9_999, 20_001), whole) is none, "10,000 by 10,001 weights are refused")
  check(kept(with_spoiled(9_999, 20_001), Request { ..whole, cap: 50 }) == 50, "a cap avoids that")

  nearly_all = with_spoiled(29_900, 30_000)
  check(kept(nearly_all, whole) == 29_901, "keeping nearly every row makes few weights")
  check(listed(nearly_all, whole) is none, "its list has entries that would be refused")
  check(listed(nearly_all, Request { ..whole, cap: 5 }) == 6, "a list that stops sooner isn't")

  barred = Request { ..whole, barred: List.filled_by(5_000, row => row + 1) }
  check(
    kept(with_spoiled(1, 30_000), barred) is none
      and listed(with_spoiled(1, 30_000), barred) is none,
    "using up the rows for a barred one is refused too",
  )
}

// With no cap, four rows are picked, and rounding spoils the many that are like row 2. Under a cap
// of three, row 2 is swapped in, and nothing is spoiled.
fn check_list_that_ends_early() {
  few: List<List<F64>> = [
    [5.0, 5.0, 4.0, 3e5],
    [3.0, 6.0, 0.0, 0.0],
    [3.0, 6.0, 1.0, 0.0],
    [6.0, 0.0, 4.0, 0.0],
    [0.0, 0.0, 0.0, 1e6],
  ]

  alike = List.filled_by(15_000, row => few[2].map(value => value * (0.999 - 1e-9 * F64(row))))
  readings = Table.from_rows(few + alike + List.filled(15_000, List.filled(4, 0.0)))
  request = Request { tolerance: 0.9, decimals: 2 }
  check(
    kept(readings, request) is none and listed(readings, request) == 4,
    "a list isn't refused for a cap that it doesn't reach",
  )
}

fn main() {
  check_limit()
  check_list_that_ends_early()

  coarse = Request { tolerance: 0.08, decimals: 2 }
  check(
    standins.choose_rows(Table.from_rows(record(10_000, 50)), coarse) is :met(found)
      and found.chosen.size == 6_113,
    "10,000 rows are met with 6,113",
  )

  for row_count in [40_000, 100_000] {
    start = Clock.monotonic()
    check(
      kept(Table.from_rows(record(Size(row_count), 50)), coarse) is none,
      "{row_count} rows are refused",
    )
    check(Clock.monotonic() - start < 1m, "that takes under a minute")
  }

  check(listed(Table.from_rows(record(40_000, 50)), coarse) is none, "and so is a list")
}
