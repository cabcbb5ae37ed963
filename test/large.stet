// Runs each way of choosing on 500 sensors with 10,000 readings each, driven by 20 hidden signals.

import standins { Outcome, Request, Table }
import ./support/sensors { check, record, signals }

const sensor_count = 500
const tolerance = 0.05

fn met<T: Owned>(take outcome: Outcome<T>) -> T {
  :met(found) = take outcome else panic("the tolerance wasn't met")
  found
}

fn main() {
  rows = record(11_300, sensor_count)
  past = Table.from_rows(rows[..10_000])
  request = Request { tolerance }

  columns = met(standins.choose_columns(past, request))
  check(columns.chosen.size == signals, "one sensor is kept for each signal")
  check(
    columns.omitted.all(column => column.weights.all(weight => weight.abs() <= 1.1)),
    "the weights are small",
  )

  future = rows[10_000..11_000]
  var squares = List.filled(sensor_count, 0.0)
  for row in future {
    for index, value in columns.rebuild(columns.chosen.map(index => row[index])) {
      squares[index] += (value - row[index]).powi(2) / F64(future.size)
    }
  }

  check(
    squares.all(square => square.sqrt() <= tolerance),
    "new readings are rebuilt within the tolerance",
  )
  check(
    met(standins.choose_rows(past, request)).chosen.size == signals,
    "one row is kept for each signal",
  )

  typed = met(standins.choose_columns(past, Request { ..request, decimals: 3 }))
  weights = typed.omitted.flat_map(column => column.weights)
  check(typed.chosen == columns.chosen, "three decimals need no other sensor")
  check(
    weights.size == 9_600 and weights.all(weight => weight.to_fixed(3).to_float() == weight),
    "all 9,600 weights can be typed in",
  )

  // Fitting every sensor again after each further pick would make others miss in their place.
  coarse = Request { tolerance: 0.09, decimals: 2 }
  :capped(spoiled) = standins.choose_columns(past, Request { ..coarse, cap: signals })
    else panic("two decimals didn't spoil the answer")
  check(
    met(standins.choose_columns(past, coarse)).chosen.size <= signals + spoiled.unmet(0.09).size,
    "two decimals cost no more than the sensors that they spoil",
  )

  core = met(standins.choose_both(past, request)).core
  check(core.size == signals and core[0].size == signals, "the core is 20 by 20")

  // No sensor can infer another's noise, so this one has to try all of them.
  short = standins.choose_columns(past, Request { tolerance: 0.001, barred: [3] })
  check(
    short is :shortfall(best) and best.chosen.size == sensor_count - 1 and best.unmet(0.001) == [3],
    "a tolerance below the noise falls short",
  )

  capped = standins.choose_columns(past, Request { tolerance: 0.001, barred: [3], cap: signals })
  check(capped is :capped(best) and best.chosen.size == signals, "a cap stops that at 20")

  // Half of the rows can't stand for the rest down to the noise, however many columns are added.
  recent = Table.from_rows(rows[11_000..])
  barred_rows = List.filled_by(150, row => row)
  start = Clock.monotonic()
  both = standins.choose_both(recent, Request { tolerance: 0.006 }, [], barred_rows)
  check(
    both is :shortfall(whole) and whole.columns.chosen.size == sensor_count,
    "a shortfall of rows uses up the columns",
  )
  check(Clock.monotonic() - start < 10s, "that takes only seconds")
}
