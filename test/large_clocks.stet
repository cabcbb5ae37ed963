// Chooses from 10,000 rows of sensors that are logged beside raw clocks.

import standins { Request, Table }
import ./support/sensors { check, record, with_clock }

const nanoseconds = 1e9

fn main() {
  twice = Table.from_rows(with_clock(with_clock(record(10_000, 500), nanoseconds), nanoseconds))
  check(
    standins.choose_columns(twice, Request { tolerance: 1.0, barred: [501] }) is :met(found)
      and found.chosen.size == 21,
    "a barred copy of a clock costs no sensor",
  )
  check(
    standins.choose_columns(twice, Request { tolerance: 1.0, cap: 21 }) is :met(_),
    "an allowed copy isn't kept",
  )
}
