// The tables that the scripts choose from.

import math
import random

pub const signals = 20

// Returns the rows of a table of sensors that are driven by 20 hidden signals. A longer table
// begins with the rows of a shorter one.
pub fn record(row_count: Size, sensor_count: Size) -> List<List<F64>> {
  var rng = random.new(7)
  shares = List.filled_by(sensor_count, _ => List.filled_by(signals, _ => rng.normal()))
  List.filled_by(row_count, _ => {
    hidden = List.filled_by(signals, _ => rng.normal())
    shares.map(share => math.dot(share, hidden) + 0.01 * rng.normal())
  })
}

pub fn check(holds: Bool, what: Str) {
  if not holds { panic("expected that {what}") }
  Console.print("ok: {what}")
}
