// An answer with its weights rounded, and the further columns that it takes if that spoils it.

import ./request { Request, Role }
import ./rounding { Decimals }
import ./search { Outcome, Search }
import ./selection { Selection, measured_error }
import ./tables { Table }

// A column's weights on those that were chosen when it was fitted. It has 0 on any later ones.
type Formula { sources: List<Int>, weights: List<F64>, error: F64 }

// Rounds the weights of an answer. That changes its errors, so its outcome is decided afresh.
internal fn answer(
  readings: Table,
  request: Request,
  roles: [Role],
  decimals: Decimals,
  unrounded: Outcome<Selection>,
) -> Outcome<Selection> {
  :met(exact) | :shortfall(exact) | :capped(exact) = unrounded
  var weights = List.filled(exact.total, List<F64>())
  for column in exact.omitted {
    weights[column.index] =
      round_all(column.index, exact.chosen, column.weights, roles, request.max_weight, decimals)
  }

  var found = Selection.measure(readings, exact.chosen, weights)
  if unrounded is :met(_)
      and not found.unmet(request.tolerance).is_empty()
      and found.chosen.size < request.most(found.total) {
    found = with_further(readings, request, roles, decimals, found)
  }

  if found.unmet(request.tolerance).is_empty() { return :met(found) }
  if found.omitted.all(column => roles[column.index] is :barred) { return :shortfall(found) }
  :capped(found)
}

// Rounds one column's weights on these sources.
fn round_all(
  index: Int,
  sources: [Int],
  weights: [F64],
  roles: [Role],
  max_weight: F64,
  decimals: Decimals,
) -> List<F64> {
  List.filled_by(weights.size, at => {
    if is_limited(roles, index, sources[at]) {
      rounding.nearest_within(weights[at], decimals, max_weight)
    } else {
      rounding.nearest(weights[at], decimals)
    }
  })
}

fn is_limited(roles: [Role], index: Int, source: Int) -> Bool {
  roles[index] is not :barred and roles[source] is not :required
}

// Keeps further columns until none misses, the allowed ones run out or the cap is reached.
//
// A column that meets the tolerance keeps its weights. Fitting them all again after each pick would
// round them all differently, so others would miss instead, until nearly every column was kept.
fn with_further(
  readings: Table,
  request: Request,
  roles: [Role],
  decimals: Decimals,
  first: Selection,
) -> Selection {
  var further = Search.new(readings, search.with_picked(roles, first.chosen), request.cap)
  var formulas = List.filled(first.total, Formula { sources: [], weights: [], error: 0.0 })
  for column in first.omitted {
    formulas[column.index] = Formula {
      sources: first.chosen,
      weights: column.weights,
      error: column.error,
    }
  }

  unmet = first.unmet(request.tolerance)
  var barred = unmet.filter(index => roles[index] is :barred)
  while further.room() > 0 and barred.max_by(index => formulas[index].error) is some(worst) {
    helper = further.rounded_helper(worst, decimals) else {
      further.keep_rest()
      break
    }

    further.keep(helper)
    for index in barred {
      formulas[index].refit(readings, request, decimals, further, index)
    }

    barred = barred.filter(index => formulas[index].error > request.tolerance)
  }

  for index in unmet.sorted_by(index => -formulas[index].error) {
    if further.roles[index] is not :spare { continue }

    formulas[index].refit(readings, request, decimals, further, index)
    if formulas[index].error > request.tolerance and further.room() > 0 { further.keep(index) }
  }

  chosen = further.chosen()
  weights = List.filled_by(first.total, index => {
    if further.roles[index].is_chosen { List<F64>() } else { formulas[index].weights_on(chosen) }
  })

  Selection.measure(readings, chosen, weights)
}

// Fits a column on all that are chosen now, and takes those weights if they keep to the limit and
// are the better ones once they're rounded.
fn Formula.refit(
  edit self,
  readings: Table,
  request: Request,
  decimals: Decimals,
  further: Search,
  index: Int,
) {
  sources = further.chosen()
  exact = further.weights(index, sources)
  for at, weight in exact {
    if is_limited(further.roles, index, sources[at]) and not (weight.abs() <= request.max_weight) {
      return
    }
  }

  weights = round_all(index, sources, exact, further.roles, request.max_weight, decimals)
  error = measured_error(readings, index, sources, weights)
  if error < @error { self = Formula { sources, weights, error } }
}

// Returns a weight for each of these columns, which include the sources.
fn Formula.weights_on(self, chosen: [Int]) -> List<F64> {
  var weights = List<F64>(), passed = 0
  for index in chosen {
    if passed < @sources.size and @sources[passed] == index {
      weights.push(@weights[passed])
      passed += 1
    } else {
      weights.push(0.0)
    }
  }

  weights
}
