// Asks for so few decimals that the answer would be too large to hold.

import standins { Request, Table }
import ./support/sensors { check, record }

fn is_refused_for_size(readings: Table, request: Request) -> Bool {
  _ = standins.choose_rows(readings, request) catch problem {
    return "{problem}".contains("give more decimals or a cap")
  }

  false
}

fn main() {
  coarse = Request { tolerance: 0.08, decimals: 2 }
  check(
    standins.choose_rows(Table.from_rows(record(10_000, 50)), coarse) is :met(found)
      and found.chosen.size == 6_113,
    "10,000 rows are met with 6,113",
  )
  check(is_refused_for_size(Table.from_rows(record(40_000, 50)), coarse), "40,000 rows are refused")
}
