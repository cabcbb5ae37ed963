// Chooses from 10,000 rows of sensors that are logged beside raw clocks.

import standins { Request, Table }
import ./support/clocks { microseconds, nanoseconds }
import ./support/sensors { check, record }

fn check_rows(readings: Table) {
  for cap in [none, Int(40)] {
    check(
      standins.choose_rows(readings, Request { tolerance: 1.0, cap }) is :met(found)
        and found.chosen.size <= 30,
      "few rows are kept beside a microsecond clock",
    )
  }

  check(
    standins.choose_both(readings, Request { tolerance: 2.0 }) is :met(both)
      and both.rows.chosen.size <= 30
      and both.columns.chosen.size <= 30,
    "so are few rows and columns together",
  )
}

fn main() {
  check_rows(Table.from_rows(clocks.put_in(record(10_000, 50), [50], microseconds)))

  // Every row misses by the clock's rounding, and each barred one is looked for among the others.
  coarse = Table.from_rows(clocks.put_in(record(200_000, 3), [3], nanoseconds))
  barred = List.filled_by(100_000, row => row)
  start = Clock.monotonic()
  check(
    standins.choose_rows(coarse, Request { tolerance: 1.0, barred, cap: 40 }) is :capped(_)
      and Clock.monotonic() - start < 10s,
    "a nanosecond clock is too coarse, which takes only seconds to find",
  )

  twice = Table.from_rows(clocks.put_in(record(10_000, 500), [500, 501], nanoseconds))
  check(
    standins.choose_columns(twice, Request { tolerance: 1.0, barred: [501] }) is :met(found)
      and found.chosen.size == 21,
    "a barred copy of a clock costs no sensor",
  )
  check(
    standins.choose_columns(twice, Request { tolerance: 1.0, cap: 21 }) is :met(_),
    "an allowed copy isn't kept",
  )
}
