// Raw clocks, whose readings are far larger than the sensors'.

import random
import standins { Request, Table, choose_both, choose_columns, choose_rows, row_trade_offs }
import /plain
import /test/support/clocks { in_2027, microseconds, nanoseconds }
import ./helpers { choose_lists, expect_as_asked, met, rounded, summary }

test "a clock that misses only by rounding doesn't bring in every sensor" {
  sensors = plain.mixtures(1, 200, 30, 3, 0.01)
  request = Request { tolerance: 0.05 }
  expect met(Table.from_columns(sensors), request).chosen.size == 3

  found = met(Table.from_columns(sensors + clocks.pair(200, microseconds, in_2027)), request)
  expect found.chosen.count(index => index < 30) == 3
}

test "a clock that misses only by rounding doesn't stop a barred column being helped" {
  source = plain.mixtures(2, 200, 1, 1, 1.0)[0]
  readings = Table.from_columns(
    plain.mixtures(1, 200, 30, 3, 0.01)
      + clocks.pair(200, microseconds, in_2027)
      + [source.map(value => 0.005 * value), source]
  )

  found = met(readings, Request { tolerance: 0.05, barred: [33] })
  expect found.chosen.has(32) and found.chosen.count(index => index < 30) == 3
}

test "a microsecond clock doesn't hide what another reading adds" {
  is_clock_first = each(true, false)
  lists = [0.0, 8.0, 4.0].map(value => {
    if is_clock_first { [1.7e15, value].list() } else { [value, 1.7e15].list() }
  })

  :met(found) = choose_lists(lists, Request { tolerance: 1.0, barred: [2] }) else panic("not met")
  expect found.chosen == [0, 1] and rounded(found.omitted[0].weights) == [0.5, 0.5]
  expect choose_both(Table.from_rows(lists), Request { tolerance: 1.0 }, [], [2]) is :met(_)
}

test "the weight on a row of a clock is as exact as a number can be" {
  lists = clocks.put_in(plain.mixtures(1, 3, 50, 3, 0.1), [each(0, 3)], nanoseconds)
  expect summary(lists, Request { tolerance: 130.0 }).starts_with("met [49],")
}

test "beside microsecond clocks, each call needs about a row for each signal" (seed: Int) {
  var rng = random.new(seed)
  signals = rng.between(1, 5)
  sensors = plain.mixtures(seed, 12, 60, signals, 0.01).map(row => row.map(value => 5.0 * value))
  places = List.filled_by(each(1, 2), _ => rng.below(13))
  readings = Table.from_rows(clocks.put_in(sensors, places, microseconds))
  barred = List.filled_by(each(0, 20), _ => rng.below(60))
  request = Request { tolerance: 2.0, barred }
  enough = signals + 1 + places.size

  expect choose_rows(readings, request) is :met(found) and found.chosen.size <= enough
  expect row_trade_offs(readings, request).size <= enough + 1
  expect choose_both(readings, Request { tolerance: 2.0 }, [], barred) is :met(both)
    and both.rows.chosen.size <= enough
}

fn beside_nanosecond_clocks(start: F64) -> Table {
  Table.from_columns(clocks.pair(40, nanoseconds, start) + plain.mixtures(1, 40, 8, 8, 0.1))
}

test "the answer can be that for a cap several lower" {
  // The clocks are so large that rounding gives the second a large weight on any sensor.
  readings = beside_nanosecond_clocks(in_2027)
  request = Request { tolerance: 0.01 }
  expect choose_columns(readings, Request { ..request, cap: 6 }) is :capped(found)
    and found.chosen.size < 5
  expect_as_asked(readings, request)
}

test "barring one of a pair of clocks lets the cap be used up" {
  readings = beside_nanosecond_clocks(in_2027)
  expect choose_columns(readings, Request { tolerance: 0.01, barred: [each(0, 1)], cap: 6 })
      is :capped(found)
    and found.chosen.size == 6
}

test "subtracting the start time from a pair of clocks lets the cap be used up" {
  readings = beside_nanosecond_clocks(0.0)
  expect choose_columns(readings, Request { tolerance: 0.01, cap: 6 }) is :capped(found)
    and found.chosen.size == 6
}
