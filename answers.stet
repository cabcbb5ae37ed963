// The answer for columns by themselves. It's the search's, with its weights rounded if the request
// has decimals.

import ./copies { Originals }
import ./decimals { Decimals, is_rounded, nearest, nearest_within }
import ./mending
import ./outcome { Outcome }
import ./picking { Choice }
import ./request { Request, RequestError }
import ./roles {
  Role, count_chosen, counts_chosen, keeps_limits, spares_are_not_chosen, with_picked, with_role,
}
import ./rules
import ./search { Search }
import ./selection { Selection, is_ascending_below, measured_error }
import ./tables { Table }

// How many weights an answer may have once further columns are kept. These take 800 MB.
const most_weights = 100_000_000

// A column's weights on some of the chosen ones. It has 0 on the rest, and on any later ones.
type Formula { sources: List<Int>, weights: List<F64>, error: F64 }

// If the unrounded answer isn't met, or still meets the tolerance once it's rounded, then it's only
// rounded, and any copy that misses is mended. Otherwise it loses none of its columns, and gains
// others only if it can hold the weights.
internal spec fn comes_from(
  outcome: Outcome<Selection>,
  unrounded: Outcome<Selection>,
  readings: Table,
  request: Request,
  roles: [Role],
  decimals: Decimals,
) -> Bool {
  :met(found) | :shortfall(found) | :capped(found) = outcome
  :met(exact) | :shortfall(exact) | :capped(exact) = unrounded
  first = round_selection(readings, request, roles, decimals, exact)
  if unrounded is not :met(_) or rules.meets(first, request.tolerance) {
    mending.is_mended_from(found, first, readings) and every at, column in first.omitted {
      not (column.error <= request.tolerance) or identical(found.omitted[at], column)
    }
  } else {
    (every index in exact.chosen { found.chosen.has(index) })
      and not outgrows(found.chosen.size, exact)
  }
}

// Keeping this many columns takes further ones, and makes the answer too large.
spec fn outgrows(count: Int, first: Selection) -> Bool {
  count > first.chosen.size and rules.is_too_large(count, first.total)
}

// Says whether an answer that keeps `chosen` of `total` columns has too many weights.
internal fn is_too_large(chosen: Size, total: Size) -> Bool {
  claim result == rules.is_too_large(chosen, total)

  i128(chosen) * i128(total - chosen) > most_weights
}

// Chooses columns by themselves, and rounds their weights if the request has decimals.
internal fn choose(readings: Table, request: Request, roles: [Role]) -> Outcome<Selection>
    fails RequestError {
  proved require rules.is_asked(readings, request, roles)

  claim never panics
  claim if fails problem { rules.is_too_many_weights(problem, request, roles.size) }
  claim if succeeds {
    rules.answers(result, readings, request) and rules.has_rounded_weights(result, request)
  }

  // It's the search's answer, finished under the cap that it was found under.
  spec found = picking.choose(readings, request, roles)
  claim if finish(readings, request.with_cap(found.cap), roles, found.outcome) returns outcome {
    succeeds and identical(result, outcome)
  }

  claim if request.decimals is none { succeeds and identical(result, found.outcome) }

  Choice { outcome, cap } = picking.choose(readings, request, roles)
  finish(readings, request.with_cap(cap), roles, outcome)
}

// Rounds the weights of the search's answer, if the request has decimals. That changes its errors,
// so its outcome is decided afresh.
internal fn finish(
  readings: Table,
  request: Request,
  roles: [Role],
  take unrounded: Outcome<Selection>,
) -> Outcome<Selection> fails RequestError {
  proved require rules.is_asked(readings, request, roles)
  proved require rules.answers(unrounded, readings, request)

  claim never panics
  claim if fails problem { rules.is_too_many_weights(problem, request, roles.size) }
  claim if succeeds {
    rules.answers(result, readings, request) and rules.has_rounded_weights(result, request)
  }

  // Without decimals, the search's answer is untouched. With them, it's only rounded.
  claim if request.decimals is none { succeeds and identical(result, old unrounded) }
  claim if succeeds and request.decimals is some(decimals) {
    comes_from(result, old unrounded, readings, request, roles, decimals)
  }

  decimals = request.decimals else return unrounded
  :met(exact) | :shortfall(exact) | :capped(exact) = unrounded
  var found = round_selection(readings, request, roles, decimals, exact)
  if unrounded is :met(_) and not found.unmet(request.tolerance).is_empty() {
    found = with_further(readings, request, roles, decimals, found)
  }

  _ = mending.mend(edit found, readings, found.errors(), request.tolerance)
  if found.unmet(request.tolerance).is_empty() { return :met(found) }
  if found.omitted.all(column => request.barred.has(column.index)) { return :shortfall(found) }

  // An allowed column is left, so a cap that's used up is below the number of columns.
  spec kept = with_picked(roles, found.chosen)
  proof counts_chosen(kept, found.chosen)
  :capped(found)
}

// Returns the same choice with its weights rounded, and the errors that they have then.
fn round_selection(
  readings: Table,
  request: Request,
  roles: [Role],
  decimals: Decimals,
  exact: Selection,
) -> Selection {
  require exact.total == readings.columns.size and roles.size == exact.total
  require request.max_weight > 1.0

  claim never panics
  claim result.total == exact.total
    and result.chosen == exact.chosen
    and result.is_measured_on(readings)
  claim every column in result.omitted {
    are_typable(column.index, result.chosen, column.weights, roles, request.max_weight, decimals)
  }

  claim every column in result.omitted {
    every before in exact.omitted {
      before.index != column.index
        or are_nearest(
          column.weights, before.weights, column.index, exact.chosen, roles, request.max_weight,
          decimals,
        )
    }
  }

  var weights = List.filled(exact.total, List<F64>())
  for column in exact.omitted {
    weights[column.index] =
      round_all(column.index, exact.chosen, column.weights, roles, request.max_weight, decimals)
  }

  Selection.measure(readings, exact.chosen, weights)
}

// A column has a rounded weight on each source, and none is over a limit that it's held to.
spec fn are_typable(
  index: Int,
  sources: [Int],
  weights: [F64],
  roles: [Role],
  max_weight: F64,
  decimals: Decimals,
) -> Bool {
  weights.size == sources.size and every at, weight in weights {
    is_rounded(weight, decimals)
      and (roles.get(index) is some(:barred)
        or roles.get(sources[at]) is some(:required)
        or weight.abs() <= max_weight)
  }
}

// Each weight is the nearest to the unrounded one, unless that's over a limit that it's held to.
spec fn are_nearest(
  weights: [F64],
  exact: [F64],
  index: Int,
  sources: [Int],
  roles: [Role],
  max_weight: F64,
  decimals: Decimals,
) -> Bool {
  weights.size == exact.size and weights.size == sources.size and every at, weight in weights {
    near = nearest(exact[at], decimals)
    identical(weight, near)
      or (roles.get(index) is not some(:barred)
        and roles.get(sources[at]) is not some(:required)
        and not (near.abs() <= max_weight))
  }
}

// Rounds one column's weights on these sources.
fn round_all(
  index: Int,
  sources: [Int],
  weights: [F64],
  roles: [Role],
  max_weight: F64,
  decimals: Decimals,
) -> List<F64> {
  require weights.size == sources.size and max_weight > 1.0

  claim are_typable(index, sources, result, roles, max_weight, decimals)
  claim are_nearest(result, weights, index, sources, roles, max_weight, decimals)

  List.filled_by(weights.size, at => {
    if is_limited(roles, index, sources[at]) {
      nearest_within(weights[at], decimals, max_weight)
    } else {
      nearest(weights[at], decimals)
    }
  })
}

fn is_limited(roles: [Role], index: Int, source: Int) -> Bool {
  roles[index] is not :barred and roles[source] is not :required
}

// Keeps further columns until none misses, the allowed ones run out or the cap is reached. A copy
// of a chosen column doesn't count, and is left for the caller to mend. The request is refused if
// the answer would be too large.
//
// A column that meets the tolerance keeps its weights. Fitting them all again after each pick would
// round them all differently, so others would miss instead, until nearly every column was kept.
fn with_further(
  readings: Table,
  request: Request,
  roles: [Role],
  decimals: Decimals,
  first: Selection,
) -> Selection fails RequestError {
  proved require rules.is_asked(readings, request, roles) and request.decimals == decimals
  proved require rules.is_sound(first, readings, request)
  proved require every column in first.omitted {
    are_typable(column.index, first.chosen, column.weights, roles, request.max_weight, decimals)
  }

  claim never panics
  claim if fails problem { rules.is_too_many_weights(problem, request, roles.size) }
  claim if succeeds {
    rules.is_sound(result, readings, request)
      and (every index in first.chosen { result.chosen.has(index) })
      and not outgrows(result.chosen.size, first)
      and every column in result.omitted {
        are_typable(
          column.index, result.chosen, column.weights, roles, request.max_weight, decimals,
        )
      }
  }

  // Only a cap can stop it short.
  claim if succeeds {
    rules.has_run_out(result, request.barred)
      or not rules.is_within_cap(result.total, request)
      or every column in result.omitted {
        column.error <= request.tolerance or copies.is_among(readings, column.index, result.chosen)
      }
  }

  // A further column is one that missed the tolerance once it was rounded, unless a barred one did.
  claim every column in first.omitted {
    if succeeds and result.chosen.has(column.index) and column.error <= request.tolerance {
      any other in first.omitted {
        roles[other.index] is :barred and not (other.error <= request.tolerance)
      }
    }
  }

  var further =
    Search.new(readings, with_picked(roles, first.chosen), :within(request.tolerance), request.cap)
  proof counts_chosen(further.roles, first.chosen)

  var kept = Originals.of(readings, first.chosen), formulas = formulas_of(first)
  unmet = copies.unlike(readings, first.unmet(request.tolerance), first.chosen)
  spec spoiled = unmet
  barred = with_role(unmet, roles, :barred)

  // Every other column meets the tolerance or is a copy of a chosen one.
  prove every column in first.omitted {
    unmet.has(column.index) or is_settled(column.index, formulas, further.roles, readings, request)
  }

  prove every index in 0..roles.size {
    unmet.has(index) or is_settled(index, formulas, further.roles, readings, request)
  }

  prove if barred.first() is some(index) {
    any other in first.omitted {
      other.index == index and not (other.error <= request.tolerance)
    }
  }

  // With no room at all, a second fit may still meet the tolerance, as it would with no cap. Once
  // it's plain that it won't, the first answer stands.
  is_full = further.room() == 0
  proof spares_are_not_chosen(further.roles)
  if not barred.is_empty() {
    if is_full { return first }
    help(readings, request, roles, decimals, barred, edit further, edit kept, edit formulas)
  }

  // Asking the search for its room would count all the columns again for each one that misses.
  var room = further.room()
  ranked = unmet.sorted_by(index => -formulas[index].error)
  for done, index in ranked {
    invariant extends(further, first.chosen, request, roles) and room == further.room()
    invariant are_chosen(kept, further.roles) and (not is_full or room == 0)
    invariant are_sound(formulas, further.roles, readings, request, roles, decimals)
    invariant further.cap < roles.size
      or not further.roles.has(:spare)
      or every other in 0..roles.size {
        is_settled(other, formulas, further.roles, readings, request)
          or (further.roles[other] is :spare and ranked[done..].has(other))
      }

    invariant not barred.is_empty() or every other in 0..roles.size {
      not further.roles[other].is_chosen or first.chosen.has(other) or spoiled.has(other)
    }

    if further.roles[index] is not :spare { continue }

    proof spares_are_not_chosen(further.roles)
    formulas[index].refit(readings, request, roles, decimals, further, index)
    if not formulas[index].misses(request.tolerance)
        or kept.original_of(readings, index) is not none {
      continue
    }

    if is_full { return first }

    if room > 0 {
      _ = further.pick(index)
      kept.add(readings, index)
      room -= 1
    }
  }

  // Only the end can tell, since the weights get fewer again once half of the columns are kept.
  // Until here, a formula has had at most one for each reading.
  count = count_chosen(further.roles)
  if count > first.chosen.size and is_too_large(count, roles.size) { fail :too_many_weights }
  measure(readings, request, roles, decimals, further, formulas)
}

// Keeps helpers for these barred columns, the worst first, until none of them misses, the allowed
// ones run out or the cap is reached.
fn help(
  readings: Table,
  request: Request,
  roles: [Role],
  decimals: Decimals,
  barred: [Int],
  edit further: Search,
  edit kept: Originals,
  edit formulas: List<Formula>,
) {
  proved require rules.is_asked(readings, request, roles) and extends(further, [], request, roles)
  proved require are_sound(formulas, further.roles, readings, request, roles, decimals)
  proved require are_chosen(kept, further.roles)
  proved require every index in barred { 0 <= index < roles.size and roles[index] is :barred }

  spec start = old further.chosen()
  claim never panics
  claim extends(further, start, request, roles) and are_chosen(kept, further.roles)
  claim are_sound(formulas, further.roles, readings, request, roles, decimals)
  claim every index in 0..roles.size {
    barred.has(index) or identical(formulas[index], (old formulas)[index])
  }

  claim further.cap < roles.size or not further.roles.has(:spare) or every index in barred {
    is_settled(index, formulas, further.roles, readings, request)
  }

  spares = Originals.of(readings, further.spare())
  var waiting = worst_last(barred, formulas), room = further.room()
  while room > 0 and waiting.last() is some(worst) {
    invariant extends(further, start, request, roles) and room == further.room()
    invariant are_chosen(kept, further.roles)
    invariant are_sound(formulas, further.roles, readings, request, roles, decimals)
    invariant every index in waiting { barred.has(index) }
    invariant every index in barred {
      waiting.has(index) or is_settled(index, formulas, further.roles, readings, request)
    }

    invariant every index in 0..roles.size {
      barred.has(index) or identical(formulas[index], (old formulas)[index])
    }

    decreases (room, waiting.size)

    if kept.original_of(readings, worst) is not none {
      _ = waiting.pop()
      continue
    }

    // No other column can help as much as a copy, even if that adds nothing to least squares.
    helper = if spares.original_of(readings, worst) is some(twin)
        and further.roles[twin] is :spare {
      twin
    } else {
      further.factoring.best_helper(worst, further.spare(), decimals)
        else return keep_rest(edit further)
    }

    adds_something = further.pick(helper)
    kept.add(readings, helper)
    room -= 1
    if not adds_something { continue }

    spec before = formulas
    for index in waiting {
      invariant are_sound(formulas, further.roles, readings, request, roles, decimals)
      invariant every other in 0..roles.size {
        waiting.has(other) or identical(formulas[other], before[other])
      }

      formulas[index].refit(readings, request, roles, decimals, further, index)
    }

    waiting =
      worst_last(waiting.filter(index => formulas[index].misses(request.tolerance)), formulas)
  }

  proof spares_are_not_chosen(further.roles)
}

// Chooses every spare column, if the cap has room for them all.
fn keep_rest(edit further: Search) {
  spare = further.spare()
  if spare.size <= further.room() { further.keep_all(spare) }
}

// The column is chosen, or its formula meets the tolerance, or it's a copy of a chosen one.
spec fn is_settled(
  index: Int,
  formulas: [Formula],
  now: [Role],
  readings: Table,
  request: Request,
) -> Bool {
  0 <= index < min(now.size, formulas.size)
    and (now[index].is_chosen
      or not formulas[index].misses(request.tolerance)
      or any other in 0..now.size {
        now[other].is_chosen and copies.are_copies(readings, other, index)
      })
}

spec fn are_chosen(kept: Originals, now: [Role]) -> Bool {
  every index: Int {
    if kept.has(index) { 0 <= index < now.size and now[index].is_chosen }
  }
}

// Sorts columns by their errors. Of equal ones, the lowest index comes last.
fn worst_last(indexes: [Int], formulas: [Formula]) -> List<Int> {
  proved require every index in indexes { 0 <= index < formulas.size }

  claim never panics
  claim every index: Int { result.has(index) == indexes.has(index) }

  indexes.sorted_by(index => (formulas[index].error, -index))
}

// Returns the selection that the search has come to, with these formulas for the other columns.
fn measure(
  readings: Table,
  request: Request,
  roles: [Role],
  decimals: Decimals,
  further: Search,
  formulas: [Formula],
) -> Selection {
  proved require further.roles.size == readings.columns.size and request.max_weight > 1.0
  proved require are_sound(formulas, further.roles, readings, request, roles, decimals)

  claim never panics
  claim result.total == formulas.size
    and result.chosen == further.chosen()
    and result.is_measured_on(readings)
  claim every column in result.omitted {
    identical(column.error, formulas[column.index].error)
      and are_typable(
        column.index, result.chosen, column.weights, roles, request.max_weight, decimals,
      )
  }

  chosen = further.chosen()
  weights = List.filled_by(formulas.size, index => {
    if further.roles[index].is_chosen { List<F64>() } else { formulas[index].weights_on(chosen) }
  })

  prove every index, formula in formulas {
    if not further.roles[index].is_chosen {
      identical(measured_error(readings, index, chosen, weights[index]), formula.error)
    }
  } by {
    selection.padding_keeps_error(
      readings,
      index,
      weights[index],
      chosen,
      formula.weights,
      formula.sources,
    )
  }

  prove every index, formula in formulas {
    if not further.roles[index].is_chosen {
      are_typable(index, chosen, weights[index], roles, request.max_weight, decimals)
    }
  } by {
    prove selection.is_padded(weights[index], chosen, formula.weights, formula.sources)
  }

  Selection.measure(readings, chosen, weights)
}

// The search has these columns, and keeps to the request.
spec fn extends(further: Search, chosen: [Int], request: Request, roles: [Role]) -> Bool {
  keeps_limits(roles, further.roles)
    and further.cap == request.most(roles.size)
    and further.room() >= 0
    and every index in chosen { further.roles.get(index) is some(role) and role.is_chosen }
}

// Each omitted column's formula has typable weights on chosen columns, and their true error.
spec fn are_sound(
  formulas: [Formula],
  now: [Role],
  readings: Table,
  request: Request,
  roles: [Role],
  decimals: Decimals,
) -> Bool {
  formulas.size == now.size and every index, formula in formulas {
    now[index].is_chosen
      or (formula.is_sound(readings, request, roles, decimals, index) and formula.is_on(now))
  }
}

spec fn Formula.is_sound(
  self,
  readings: Table,
  request: Request,
  roles: [Role],
  decimals: Decimals,
  index: Int,
) -> Bool {
  0 <= index < readings.columns.size
    and is_ascending_below(@sources, readings.columns.size)
    and are_typable(index, @sources, @weights, roles, request.max_weight, decimals)
    and identical(@error, measured_error(readings, index, @sources, @weights))
}

spec fn Formula.is_on(self, roles: [Role]) -> Bool {
  every source in @sources { roles.get(source) is some(role) and role.is_chosen }
}

fn Formula.misses(self, tolerance: F64) -> Bool { not (@error <= tolerance) }

// Returns a formula for every column. Those of the chosen ones are empty.
fn formulas_of(found: Selection) -> List<Formula> {
  claim never panics
  claim result.size == found.total and every column in found.omitted {
    identical(result[column.index], Formula {
      sources: found.chosen,
      weights: column.weights,
      error: column.error,
    })
  }

  var formulas = List.filled(found.total, Formula { sources: [], weights: [], error: 0.0 })
  for column in found.omitted {
    formulas[column.index] = Formula {
      sources: copy found.chosen,
      weights: column.weights,
      error: column.error,
    }
  }

  formulas
}

// Fits a column on all that are chosen now, and takes those weights if they keep to the limit and
// are the better ones once they're rounded.
fn Formula.refit(
  edit self,
  readings: Table,
  request: Request,
  roles: [Role],
  decimals: Decimals,
  further: Search,
  index: Int,
) {
  proved require roles.size == readings.columns.size and further.roles.size == roles.size
  proved require 0 <= index < roles.size and request.max_weight > 1.0

  claim never panics
  claim identical(self, old self)
    or (@error < old @error
      and @is_sound(readings, request, roles, decimals, index)
      and @is_on(further.roles))

  sources = sources_of(further)
  exact = further.fit(index, sources)
  for at, weight in exact {
    if is_limited(roles, index, sources[at]) and not (weight.abs() <= request.max_weight) { return }
  }

  weights = round_all(index, sources, exact, roles, request.max_weight, decimals)
  error = measured_error(readings, index, sources, weights)
  if error < @error { self = Formula { sources, weights, error } }
}

// Returns the chosen columns that least squares puts weight on. However many are chosen, these are
// no more than one for each reading.
fn sources_of(search: Search) -> List<Int> {
  claim is_ascending_below(result, search.roles.size)
  claim every index in result { search.roles[index].is_chosen }
  claim every index in search.factoring.basis { result.has(index) }

  sorted = search.factoring.basis.sorted()
  prove every index in sorted { sorted.count_of(index) == 1 }
  sorted
}

// Returns a weight for each of these columns, which include the sources.
fn Formula.weights_on(self, chosen: [Int]) -> List<F64> {
  proved require @weights.size == @sources.size and every source in @sources { chosen.has(source) }
  proved require is_ascending_below(@sources, Int.max_value())
    and is_ascending_below(chosen, Int.max_value())

  claim never panics
  claim selection.is_padded(result, chosen, @weights, @sources)

  var weights = List<F64>(), passed = 0
  for done, index in chosen {
    invariant 0 <= passed <= @sources.size and every from, source in @sources {
      (from < passed) == (done > 0 and source <= chosen[done - 1])
    }

    if passed < @sources.size and @sources[passed] == index {
      weights.push(@weights[passed])
      passed += 1
    } else {
      weights.push(0.0)
    }
  }

  weights
}
