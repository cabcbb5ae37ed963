// A Householder reflection, which turns some values into their length on top and zeros below.

import ./vectors

// If the values below the top are under this fraction of the length, their squares are lost in it.
const negligible = 1e-8

internal type Reflection {
  internal readonly mirror: List<F64>,
  internal readonly diagonal: F64,  // What the top value becomes.
  top: Int,                         // The place that's swapped with the top one first.
  factor: F64,
  below: F64,      // The length of the mirror without its top value.
  roundoff: F64,   // How far finding a multiple of the mirror may be off, as a fraction of it.
  is_steep: Bool,  // The top value is all of the length, and is handled apart.
}
  claim 0 <= @top < @mirror.size

// Reflects the values in the order that they're in.
internal fn Reflection.plain(values: [F64], length: F64) -> Reflection {
  proved require not values.is_empty()

  claim never panics
  claim result.mirror.size == values.size

  Reflection.with_top(values, length, 0)
}

// Reflects with the largest value on top, so that its rounding stays there, and out of the rest.
internal fn Reflection.careful(values: [F64], length: F64) -> Reflection {
  proved require not values.is_empty()

  claim never panics
  claim result.mirror.size == values.size

  top = values.find_max_by(value => value.abs()) else 0
  var reflection = Reflection.with_top(values, length, top)
  reflection.is_steep = reflection.below < negligible * length
  reflection
}

fn Reflection.with_top(values: [F64], length: F64, top: Int) -> Reflection {
  proved require 0 <= top < values.size

  claim never panics
  claim result.mirror.size == values.size

  var mirror = copy values
  mirror.swap(0, top)
  diagonal = -length.copysign(mirror[0])
  mirror[0] -= diagonal
  Reflection {
    diagonal,
    top,
    factor: 1.0 / (diagonal * mirror[0]),
    below: vectors.length(mirror[1..]),
    roundoff: F64.epsilon() * vectors.roundings_along(mirror),
    is_steep: false,
    mirror,
  }
}

// Reflects other values, and returns the multiple of the mirror that this added to them.
internal fn Reflection.apply(self, edit values: [F64]) -> F64 {
  proved require values.size == @mirror.size

  claim never panics

  values.swap(0, @top)
  along = @factor * vectors.dot(@mirror, values)
  if @is_steep {
    // The top value is only turned round. Adding twice its opposite would blur the last bits, which
    // a clock's weight needs.
    values[0] = vectors.dot(@mirror[1..], values[1..]) / @diagonal - values[0]
    vectors.add_multiple(edit values[1..], along, @mirror[1..])
  } else {
    vectors.add_multiple(edit values, along, @mirror)
  }

  along
}

// Returns how far rounding may move the values below the top, as this multiple is added to them.
internal fn Reflection.roundoff_below(self, along: F64) -> F64 { @roundoff * along * @below }
