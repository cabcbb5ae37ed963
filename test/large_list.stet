// Lists the caps up to 40 for 500 sensors with 10,000 readings each, driven by 20 hidden signals.

import math
import random
import standins { Request, Table }

const signals = 20

fn record(edit rng: random.Rng, shares: [List<F64>], count: Size) -> Table {
  Table.from_rows(List.filled_by(count, _ => {
    hidden = List.filled_by(signals, _ => rng.normal())
    shares.map(share => math.dot(share, hidden) + 0.01 * rng.normal())
  }))
}

fn check(holds: Bool, what: Str) {
  if not holds { panic("expected that {what}") }
  Console.print("ok: {what}")
}

fn main() {
  var rng = random.new(7)
  shares = List.filled_by(500, _ => List.filled_by(signals, _ => rng.normal()))
  past = record(edit rng, shares, 10_000)
  later = record(edit rng, shares, 1_000)

  // The tolerance is below the noise, so only the cap ends the list.
  entries =
    standins.column_trade_offs(past, Request { tolerance: 0.001, barred: [3], cap: 40 }, later)
  check(
    entries.map(entry => entry.chosen.size) == List.filled_by(41, cap => cap),
    "each cap up to 40 is used up",
  )
  check(
    entries.find_where(entry => entry.held_back is some(fit) and fit.worst_error <= 0.05)
      == signals,
    "the held-back readings come down to the noise at 20",
  )
}
