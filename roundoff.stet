// How far the rounding of floats may have moved what's left over of a column, as it's factored.
//
// There are two accounts of that, and a table keeps to one of them:
// - By length. Each step may move a column by a few roundings of its own length. That holds for any
//   table, and is close enough if its readings are of about one size.
// - By noise. Beside a raw clock, nearly all of a column's length is one reading, and that much
//   doubt would hide what the others add. So such a table is reflected in a way that keeps the
//   large reading's rounding out of the leftovers, and goes by a tally of what did reach them.

import ./reflection { Reflection }
import ./tables { Table }
import ./vectors

// How far rounding may move a column in one step, as a fraction of its length.
const per_step = 8.0 * F64.epsilon()

// A table goes by noise if all of one row is under this fraction of its largest reading.
const uneven = 1e-8

// A leftover that's under this fraction of a column's length is lost in rounding what's rebuilt.
const grain = F64.epsilon() / 2.0

internal type Account = by_length | by_noise

// What the two accounts go by, for one column. `noise` adds up the squares of how far each step so
// far may have moved its leftover, and stays 0 in a table that goes by length.
internal data Exposure { length: F64, noise: F64 = 0.0 }

internal fn Account.of(readings: Table) -> Account {
  claim never panics

  var sizes = List.filled(readings.row_count, 0.0)
  for column in readings.columns { vectors.raise_to_sizes(edit sizes, column) }
  largest = sizes.max() else 0.0
  if sizes.any(size => 0.0 < size < uneven * largest) { :by_noise } else { :by_length }
}

// Returns the kind of reflection that this account holds for.
internal fn Account.reflection(self, values: [F64], length: F64) -> Reflection {
  proved require not values.is_empty()

  claim never panics
  claim result.mirror.size == values.size

  match self {
    :by_length => Reflection.plain(values, length)
    :by_noise => Reflection.careful(values, length)
  }
}

// Returns how far rounding may have moved a column's leftover.
internal fn Account.doubt(self, leftover: F64, own: Exposure) -> F64 {
  match self {
    :by_length => per_step * own.length
    :by_noise => own.noise.sqrt() + per_step * leftover
  }
}

// Says whether a column's leftover is more than rounding could explain, with `rank` columns in the
// basis. `combined` counts each term that rebuilds it too, since the difference of two large
// columns carries their rounding.
internal fn Account.is_real(
  self,
  leftover: F64,
  own: Exposure,
  combined: Exposure,
  rank: Size,
) -> Bool {
  is_real_by_length = leftover > per_step * F64(rank + 1).sqrt() * combined.length
  match self {
    :by_length => is_real_by_length
    :by_noise => is_real_by_length or leftover > max(combined.noise.sqrt(), grain * own.length)
  }
}

// Tallies a reflection that added a multiple of its mirror to a column, and left this much over.
internal fn Account.tally_reflection(
  self,
  edit own: Exposure,
  reflection: Reflection,
  along: F64,
  leftover: F64,
) {
  if self is :by_noise {
    own.noise += reflection.roundoff_below(along).powi(2) + (per_step * leftover).powi(2)
  }
}

// Tallies the difference of two terms, whose rounding shows only as far as they cancel.
internal fn Account.tally_difference(self, edit own: Exposure, first: F64, second: F64) {
  if self is :by_noise {
    own.noise += (per_step * min(first.abs(), second.abs())).powi(2)
  }
}

// Counts in a multiple of another column.
internal fn Exposure.add_term(edit self, weight: F64, source: Exposure) {
  @length += weight.abs() * source.length
  @noise += weight * weight * source.noise
}

// Multiplies the column by a power of two.
internal fn Exposure.scale(edit self, exponent: Int) {
  proved require -2000 <= exponent <= 2000

  @length = @length.ldexp(exponent)
  @noise = @noise.ldexp(2 * exponent)
}

// Where a value may lie, given rounding. Two values tie unless one's bounds are wholly above the
// other's.
internal data Bounds { low: F64, high: F64 }

internal fn Bounds.around(value: F64, doubt: F64) -> Bounds {
  claim not (result.low > result.high)

  Bounds { low: value - doubt.abs(), high: value + doubt.abs() }
}
