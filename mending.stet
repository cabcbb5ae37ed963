// The rule on copies: a column whose readings equal a chosen one's never misses. Where its weights
// would make it miss, it's mended, with a weight of 1 on the lowest such column and 0 on the rest.
//
// The search mends as it goes, by `weights`, so that no pick or swap is made for a copy that's only
// off by rounding. Whatever changes the errors after that ends with `mend`. Rounding the weights
// does, and so does rebuilding the table from a skeleton's rows.

import ./copies
import ./selection { Omitted, Selection, measured_error }
import ./tables { Table }

// How closely a copy has to be rebuilt by the weights that it has, or else be mended.
internal type Accuracy = within(F64) | exact

internal fn Accuracy.allows(self, error: F64) -> Bool {
  match self {
    :within(tolerance) => error <= tolerance
    :exact => error == 0.0
  }
}

// Returns a column's fitted weights, unless it's a copy that they don't rebuild closely enough.
internal fn weights(
  readings: Table,
  index: Int,
  chosen: [Int],
  take fitted: List<F64>,
  accuracy: Accuracy,
) -> List<F64> {
  proved require 0 <= index < readings.columns.size and fitted.size == chosen.size
  proved require every source in chosen { 0 <= source < readings.columns.size }

  claim never panics
  claim result.size == chosen.size and (identical(result, old fitted) or are_zeros_and_ones(result))
  claim if accuracy.allows(0.0) and copies.is_among(readings, index, chosen) {
    accuracy.allows(measured_error(readings, index, chosen, result))
  }

  place = copies.place_among(readings, index, chosen) else return fitted
  if accuracy.allows(measured_error(readings, index, chosen, fitted)) { return fitted }
  exact_weights(readings, index, chosen, place)
}

// Mends each copy that misses the tolerance while its original meets it, going by these errors of
// all the columns. Returns whether there was one.
internal fn mend(edit found: Selection, readings: Table, errors: [F64], tolerance: F64) -> Bool {
  proved require readings.columns.size == found.total and errors.size == found.total

  spec before = old found
  claim never panics
  claim is_mended_from(found, before, readings) and (result or identical(found, before))
  claim every at, column in before.omitted {
    if is_stray(readings, column.index, before.chosen, errors, tolerance) {
      identical(found.omitted[at].error, 0.0)
    } else {
      identical(found.omitted[at], column)
    }
  }

  var has_mended = false
  for at in 0..found.omitted.size {
    invariant every other, column in before.omitted {
      if other < at and is_stray(readings, column.index, before.chosen, errors, tolerance) {
        identical(found.omitted[other].error, 0.0)
      } else {
        identical(found.omitted[other], column)
      }
    }

    index = found.omitted[at].index
    if errors[index] <= tolerance { continue }

    place = copies.place_among(readings, index, found.chosen) else continue
    if errors[found.chosen[place]] <= tolerance {
      exact = exact_weights(readings, index, found.chosen, place)
      found.replace_omitted(at, Omitted { index, weights: exact, error: 0.0 })
      has_mended = true
    }
  }

  has_mended
}

// Returns a weight of 1 in the place of a column's original, and 0 in the others.
fn exact_weights(readings: Table, index: Int, chosen: [Int], place: Int) -> List<F64> {
  proved require every source in chosen { 0 <= source < readings.columns.size }
  proved require 0 <= place < chosen.size and copies.are_copies(readings, chosen[place], index)

  claim never panics
  claim result.size == chosen.size and are_zeros_and_ones(result)
  claim identical(measured_error(readings, index, chosen, result), 0.0)

  var exact = List.filled(chosen.size, 0.0)
  exact[place] = 1.0
  proof selection.copy_is_exact(readings, index, chosen, exact, place)
  exact
}

// The column misses the tolerance, and the lowest chosen one with the same readings meets it.
internal spec fn is_stray(
  readings: Table,
  index: Int,
  chosen: [Int],
  errors: [F64],
  tolerance: F64,
) -> Bool {
  not (errors[index] <= tolerance)
    and copies.place_among(readings, index, chosen) is some(place)
    and errors[chosen[place]] <= tolerance
}

// It's the same selection, but that copies of chosen columns may have been mended.
internal spec fn is_mended_from(found: Selection, before: Selection, readings: Table) -> Bool {
  found.total == before.total
    and found.chosen == before.chosen
    and found.omitted.size == before.omitted.size
    and every at, column in found.omitted {
      column.index == before.omitted[at].index
        and (identical(column, before.omitted[at]) or is_mended(column, readings, found.chosen))
    }
}

spec fn is_mended(column: Omitted, readings: Table, chosen: [Int]) -> Bool {
  copies.is_among(readings, column.index, chosen)
    and column.weights.size == chosen.size
    and (every source in chosen { 0 <= source < readings.columns.size })
    and are_zeros_and_ones(column.weights)
    and identical(column.error, 0.0)
    and identical(measured_error(readings, column.index, chosen, column.weights), 0.0)
}

internal spec fn are_zeros_and_ones(values: [F64]) -> Bool {
  every value in values { identical(value, 0.0) or identical(value, 1.0) }
}
