// Chooses among the rows of tall tables, with too few decimals.

import standins { Request, Table }
import ./support/sensors { check, record }

// Returns the quickest of three runs, since other scripts run beside this one.
fn time_to_choose(readings: Table, request: Request) -> Duration {
  var quickest = 1h
  for _ in 0..3 {
    start = Clock.monotonic()
    _ = standins.choose_rows(readings, request)
    quickest = min(quickest, Clock.monotonic() - start)
  }

  quickest
}

// However further rows come to be kept, the work for each mustn't grow with the table.
fn check_growth(cap: Int?, barred_percent: Int, what: Str) {
  times = [8_000, 80_000].map(row_count => {
    barred = List.filled_by(Size(row_count * barred_percent / 100), row => row)
    request = Request { tolerance: 0.08, barred, cap, decimals: 0 }
    time_to_choose(Table.from_rows(record(Size(row_count), 22)), request)
  })

  check(times[1] <= times[0] * 30, "{what} takes time in proportion to the rows")
}

fn main() {
  check_growth(40, 0, "keeping a few further rows")
  check_growth(none, 0, "keeping every row")
  check_growth(40, 50, "helping many barred rows")

  // Each row is logged twice, and the second time is barred.
  once = record(4_000, 22)
  twice = Table.from_rows(once + once)
  barred = List.filled_by(once.size, row => once.size + row)
  for request in [
    Request { tolerance: 0.08, barred, decimals: 0 },
    Request { tolerance: 0.0, barred },
  ] {
    start = Clock.monotonic()
    check(
      standins.choose_rows(twice, request) is :met(_) and Clock.monotonic() - start < 10s,
      "thousands of barred copies are met in seconds",
    )
  }

  tall = Table.from_rows(record(100_000, 50))
  coarse = Request { tolerance: 0.08, decimals: 2 }
  check(
    standins.choose_rows(tall, Request { ..coarse, cap: 40 }) is :capped(best)
      and best.chosen.size == 40,
    "a cap of 40 is used up",
  )
  check(
    time_to_choose(tall, Request { ..coarse, cap: 40 })
      <= time_to_choose(tall, Request { ..coarse, cap: 20 }) * 5,
    "that takes at most five times as long as a cap of 20",
  )
}
