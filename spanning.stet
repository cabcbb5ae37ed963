// Choices that go by whether a column adds anything, and not by a tolerance, as a skeleton's do.

import ./factoring { Factoring }
import ./roles { Role, count_chosen, keeps_limits, spares }
import ./rules
import ./search { Search }
import ./selection { Selection }
import ./tables { Table }

// Picks until no spare column adds anything, whatever the errors are by then. No error is too small
// to matter, so a copy of a chosen column is always rebuilt exactly.
internal fn span(readings: Table, max_weight: F64, take roles: List<Role>) -> Selection {
  proved require roles.size == readings.columns.size and max_weight > 1.0

  claim rules.follows(result, old roles, max_weight) and result.is_measured_on(readings)
  claim (old roles).has(:spare) or rules.uses_up(result, old roles)
  claim rules.no_copy_misses(result, readings, 0.0)

  claim before Search.pick(state, index) {
    state.factoring.adds_something(index)
      and every other in 0..state.roles.size { not state.adds_more(other, index) }
  }

  var search = Search.new(readings, roles, :exact)
  loop {
    invariant keeps_limits(old roles, search.roles) and spares(search.roles) <= spares(old roles)
    decreases spares(search.roles)

    spec spares_before = spares(search.roles)

    while search.factoring.best(search.spare()) is some(index) {
      invariant keeps_limits(old roles, search.roles) and spares(search.roles) <= spares_before
      decreases spares(search.roles)

      _ = search.pick(index)
    }

    // Smaller weights can show that a column adds something after all.
    weights = search.swap_until_small(max_weight)
    index = search.factoring.best(search.spare())
      else return Selection.measure(readings, search.chosen(), weights)
    _ = search.pick(index)
  }
}

// Returns allowed columns that span the other allowed ones with small weights, whichever are
// required.
internal fn steady_basis(readings: Table, roles: [Role]) -> List<Int> {
  proved require roles.size == readings.columns.size

  var factoring = Factoring.new(readings)
  factoring.cover(List.filled_by(roles.size, index => index).filter(at => roles[at] is not :barred))
  factoring.basis
}

// Swaps until the weights are small or the cap is passed, with a basis that spans the chosen
// columns. Measures the columns that are omitted then.
internal fn settle(edit search: Search, max_weight: F64) -> Selection {
  proved require max_weight > 1.0

  claim keeps_limits((old search).roles, search.roles)
    and spares(search.roles) <= spares((old search).roles)
  claim (search.room() < 0 or rules.follows(result, search.roles, max_weight))
    and result.is_measured_on(search.readings)
  claim search.roles.has(:spare) == not rules.uses_up(result, search.roles)
  claim result.chosen.size == count_chosen(search.roles)
  claim if search.copy_accuracy is :within(tolerance) and tolerance >= 0.0 {
    rules.no_copy_misses(result, search.readings, tolerance)
  }

  // A further column that only repeated others has something to add once those are swapped out.
  var weights = search.swap_until_small(max_weight)
  for _ in 0..search.roles.size {
    invariant search.fits(weights) and search.has_weights(weights)
    invariant search.room() < 0 or search.needs_no_swap(weights, max_weight, search.roles.size)

    if not search.grow_basis() { break }
    weights = search.swap_until_small(max_weight)
  }

  Selection.measure(search.readings, search.chosen(), weights)
}
