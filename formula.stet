// How one omitted column is rebuilt by rounded weights, while further columns are being kept.

import ./roles { Role }
import ./rounder { Rounder }
import ./search { Search }
import ./selection { Selection, is_ascending_below, measured_error }

// A column's weights on some of the chosen ones. It has 0 on the rest, and on any later ones.
internal data Formula { sources: List<Int>, weights: List<F64>, error: F64 }

// It has typable weights on columns that are chosen now, and their true error.
internal spec fn Formula.is_sound(self, rounder: Rounder, now: [Role], index: Int) -> Bool {
  0 <= index < rounder.roles.size
    and is_ascending_below(@sources, rounder.roles.size)
    and (every source in @sources { now.get(source) is some(role) and role.is_chosen })
    and rounder.are_typable(index, @sources, @weights)
    and identical(@error, measured_error(rounder.readings, index, @sources, @weights))
}

// Returns a formula for every column. Those of the chosen ones are empty.
internal fn Formula.list_for(found: Selection) -> List<Formula> {
  claim never panics
  claim result.size == found.total and every column in found.omitted {
    identical(result[column.index], Formula {
      sources: found.chosen,
      weights: column.weights,
      error: column.error,
    })
  }

  var formulas = List.filled(found.total, Formula { sources: [], weights: [], error: 0.0 })
  for column in found.omitted {
    formulas[column.index] = Formula {
      sources: copy found.chosen,
      weights: column.weights,
      error: column.error,
    }
  }

  formulas
}

// Fits a column on all that are chosen now, and takes those weights if they keep to the limit and
// are the better ones once they're rounded.
internal fn Formula.refit(edit self, rounder: Rounder, search: Search, index: Int) {
  proved require search.roles.size == rounder.roles.size and 0 <= index < search.roles.size

  claim never panics
  claim identical(self, old self)
    or (@error < old @error and @is_sound(rounder, search.roles, index))

  sources = sources_of(search)
  exact = search.fit(index, sources)
  limit = rounder.request.max_weight
  for at, weight in exact {
    if rounder.is_limited(index, sources[at]) and not (weight.abs() <= limit) { return }
  }

  weights = rounder.round_weights(index, sources, exact)
  error = measured_error(rounder.readings, index, sources, weights)
  if error < @error { self = Formula { sources, weights, error } }
}

// Returns the chosen columns that least squares puts weight on. However many are chosen, these are
// no more than one for each reading.
fn sources_of(search: Search) -> List<Int> {
  claim is_ascending_below(result, search.roles.size)
  claim every index in result { search.roles[index].is_chosen }
  claim every index in search.factoring.basis { result.has(index) }

  sorted = search.factoring.basis.sorted()
  prove every index in sorted { sorted.count_of(index) == 1 }
  sorted
}

internal fn Formula.misses(self, tolerance: F64) -> Bool { not (@error <= tolerance) }

// Returns a weight for each of these columns, which include the sources.
internal fn Formula.weights_on(self, chosen: [Int]) -> List<F64> {
  proved require @weights.size == @sources.size and every source in @sources { chosen.has(source) }
  proved require is_ascending_below(@sources, Int.max_value())
    and is_ascending_below(chosen, Int.max_value())

  claim never panics
  claim selection.is_padded(result, chosen, @weights, @sources)

  var weights = List<F64>(), passed = 0
  for done, index in chosen {
    invariant 0 <= passed <= @sources.size and every from, source in @sources {
      (from < passed) == (done > 0 and source <= chosen[done - 1])
    }

    if passed < @sources.size and @sources[passed] == index {
      weights.push(@weights[passed])
      passed += 1
    } else {
      weights.push(0.0)
    }
  }

  weights
}
