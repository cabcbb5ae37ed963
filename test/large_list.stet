// Lists the caps up to 40 for 500 sensors with 10,000 readings each, driven by 20 hidden signals.

import standins { Request, Table }
import ./support/sensors { check, record, signals }

fn main() {
  rows = record(11_000, 500)
  past = Table.from_rows(rows[..10_000])
  later = Table.from_rows(rows[10_000..])

  // The tolerance is below the noise, so only the cap ends the list.
  entries =
    standins.column_trade_offs(past, Request { tolerance: 0.001, barred: [3], cap: 40 }, later)
  check(
    entries.map(entry => entry.chosen.size) == List.filled_by(41, cap => cap),
    "each cap up to 40 is used up",
  )
  check(
    entries.find_where(entry => entry.held_back is some(fit) and fit.worst_error <= 0.05)
      == signals,
    "the held-back readings come down to the noise at 20",
  )
}
