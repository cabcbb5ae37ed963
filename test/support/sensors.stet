// The tables that the scripts choose from.

import math
import random

const signals = 20

// Returns the rows of a table of sensors that are driven by 20 hidden signals.
pub fn record(row_count: Size, sensor_count: Size) -> List<List<F64>> {
  var rng = random.new(7)
  shares = List.filled_by(sensor_count, _ => List.filled_by(signals, _ => rng.normal()))
  List.filled_by(row_count, _ => {
    hidden = List.filled_by(signals, _ => rng.normal())
    shares.map(share => math.dot(share, hidden) + 0.01 * rng.normal())
  })
}

// Adds a column that goes up by a minute a row, in units of which there are this many to a second.
pub fn with_clock(take rows: List<List<F64>>, per_second: F64) -> List<List<F64>> {
  for minute, edit row in rows { row.push((1.7e9 + 60.0 * F64(minute)) * per_second) }
  rows
}

pub fn check(holds: Bool, what: Str) {
  if not holds { panic("expected that {what}") }
  Console.print("ok: {what}")
}
