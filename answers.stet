// The answer for columns by themselves. It's the search's, with its weights rounded if the request
// has decimals.

import ./copies { Originals }
import ./formula { Formula }
import ./mending
import ./outcome { Outcome }
import ./picking { Choice }
import ./request { Request, RequestError }
import ./roles {
  Role, count_chosen, counts_chosen, keeps_limits, spares_are_not_chosen, with_picked, with_role,
}
import ./rounder { Rounder }
import ./rules
import ./search { Search }
import ./selection { Selection, is_ascending_below, measured_error }
import ./tables { Table }

// How many weights an answer may have once further columns are kept. These take 800 MB.
const most_weights = 100_000_000

// If the unrounded answer isn't met, or still meets the tolerance once it's rounded, then it's only
// rounded, and any copy that misses is mended. Otherwise it loses none of its columns, and gains
// others only if it can hold the weights.
internal spec fn comes_from(
  outcome: Outcome<Selection>,
  unrounded: Outcome<Selection>,
  rounder: Rounder,
) -> Bool {
  :met(found) | :shortfall(found) | :capped(found) = outcome
  :met(exact) | :shortfall(exact) | :capped(exact) = unrounded
  first = rounder.round_selection(exact)
  if unrounded is not :met(_) or rules.meets(first, rounder.request.tolerance) {
    mending.is_mended_from(found, first, rounder.readings) and every at, column in first.omitted {
      not (column.error <= rounder.request.tolerance) or identical(found.omitted[at], column)
    }
  } else {
    (every index in exact.chosen { found.chosen.has(index) })
      and not outgrows(found.chosen.size, exact)
  }
}

// Keeping this many columns takes further ones, and makes the answer too large.
spec fn outgrows(count: Int, first: Selection) -> Bool {
  count > first.chosen.size and rules.is_too_large(count, first.total)
}

// Says whether an answer that keeps `chosen` of `total` columns has too many weights.
internal fn is_too_large(chosen: Size, total: Size) -> Bool {
  claim result == rules.is_too_large(chosen, total)

  i128(chosen) * i128(total - chosen) > most_weights
}

// Chooses columns by themselves, and rounds their weights if the request has decimals.
internal fn choose(readings: Table, request: Request, roles: [Role]) -> Outcome<Selection>
    fails RequestError {
  proved require rules.is_asked(readings, request, roles)

  claim never panics
  claim if fails problem { rules.is_too_many_weights(problem, request, roles.size) }
  claim if succeeds {
    rules.answers(result, readings, request) and rules.has_rounded_weights(result, request)
  }

  // It's the search's answer, finished under the cap that it was found under.
  spec found = picking.choose(readings, request, roles)
  claim if finish(readings, request.with_cap(found.cap), roles, found.outcome) returns outcome {
    succeeds and identical(result, outcome)
  }

  claim if request.decimals is none { succeeds and identical(result, found.outcome) }

  Choice { outcome, cap } = picking.choose(readings, request, roles)
  finish(readings, request.with_cap(cap), roles, outcome)
}

// Rounds the weights of the search's answer, if the request has decimals. That changes its errors,
// so its outcome is decided afresh.
internal fn finish(
  readings: Table,
  request: Request,
  roles: [Role],
  take unrounded: Outcome<Selection>,
) -> Outcome<Selection> fails RequestError {
  proved require rules.is_asked(readings, request, roles)
  proved require rules.answers(unrounded, readings, request)

  claim never panics
  claim if fails problem { rules.is_too_many_weights(problem, request, roles.size) }
  claim if succeeds {
    rules.answers(result, readings, request) and rules.has_rounded_weights(result, request)
  }

  // Without decimals, the search's answer is untouched. With them, it's only rounded.
  claim if request.decimals is none { succeeds and identical(result, old unrounded) }
  claim if succeeds and Rounder.of(readings, request, roles) is some(rounder) {
    comes_from(result, old unrounded, rounder)
  }

  rounder = Rounder.of(readings, request, roles) else return unrounded
  :met(exact) | :shortfall(exact) | :capped(exact) = unrounded
  var found = rounder.round_selection(exact)
  if unrounded is :met(_) and not found.unmet(request.tolerance).is_empty() {
    found = with_further(rounder, found)
  }

  _ = mending.mend(edit found, readings, found.errors(), request.tolerance)
  if found.unmet(request.tolerance).is_empty() { return :met(found) }
  if found.omitted.all(column => request.barred.has(column.index)) { return :shortfall(found) }

  // An allowed column is left, so a cap that's used up is below the number of columns.
  spec kept = with_picked(roles, found.chosen)
  proof counts_chosen(kept, found.chosen)
  :capped(found)
}

// Keeps further columns until none misses, the allowed ones run out or the cap is reached. A copy
// of a chosen column doesn't count, and is left for the caller to mend. The request is refused if
// the answer would be too large.
//
// A column that meets the tolerance keeps its weights. Fitting them all again after each pick would
// round them all differently, so others would miss instead, until nearly every column was kept.
fn with_further(rounder: Rounder, first: Selection) -> Selection fails RequestError {
  proved require rules.is_sound(first, rounder.readings, rounder.request)
  proved require every column in first.omitted {
    rounder.are_typable(column.index, first.chosen, column.weights)
  }

  claim never panics
  claim if fails problem {
    rules.is_too_many_weights(problem, rounder.request, rounder.roles.size)
  }

  claim if succeeds {
    rules.is_sound(result, rounder.readings, rounder.request)
      and (every index in first.chosen { result.chosen.has(index) })
      and not outgrows(result.chosen.size, first)
      and every column in result.omitted {
        rounder.are_typable(column.index, result.chosen, column.weights)
      }
  }

  // Only a cap can stop it short.
  claim if succeeds {
    rules.has_run_out(result, rounder.request.barred)
      or not rules.is_within_cap(result.total, rounder.request)
      or every column in result.omitted {
        column.error <= rounder.request.tolerance
          or copies.is_among(rounder.readings, column.index, result.chosen)
      }
  }

  // A further column is one that missed the tolerance once it was rounded, unless a barred one did.
  claim every column in first.omitted {
    if succeeds and result.chosen.has(column.index) and column.error <= rounder.request.tolerance {
      any other in first.omitted {
        rounder.roles[other.index] is :barred and not (other.error <= rounder.request.tolerance)
      }
    }
  }

  var further = Search.new(
    rounder.readings,
    with_picked(rounder.roles, first.chosen),
    :within(rounder.request.tolerance),
    rounder.request.cap,
  )
  proof counts_chosen(further.roles, first.chosen)

  var kept = Originals.of(rounder.readings, first.chosen), formulas = Formula.list_for(first)
  unmet = copies.unlike(rounder.readings, first.unmet(rounder.request.tolerance), first.chosen)
  spec spoiled = unmet
  barred = with_role(unmet, rounder.roles, :barred)

  // Every other column meets the tolerance or is a copy of a chosen one.
  prove every column in first.omitted {
    unmet.has(column.index)
      or is_settled(column.index, formulas, further.roles, rounder.readings, rounder.request)
  }

  prove every index in 0..rounder.roles.size {
    unmet.has(index)
      or is_settled(index, formulas, further.roles, rounder.readings, rounder.request)
  }

  prove if barred.first() is some(index) {
    any other in first.omitted {
      other.index == index and not (other.error <= rounder.request.tolerance)
    }
  }

  // With no room at all, a second fit may still meet the tolerance, as it would with no cap. Once
  // it's plain that it won't, the first answer stands.
  is_full = further.room() == 0
  proof spares_are_not_chosen(further.roles)
  if not barred.is_empty() {
    if is_full { return first }
    help(rounder, barred, edit further, edit kept, edit formulas)
  }

  // Asking the search for its room would count all the columns again for each one that misses.
  var room = further.room()
  ranked = unmet.sorted_by(index => -formulas[index].error)
  for done, index in ranked {
    invariant extends(further, first.chosen, rounder.request, rounder.roles)
      and room == further.room()
    invariant are_chosen(kept, further.roles) and (not is_full or room == 0)
    invariant are_sound(formulas, further.roles, rounder)
    invariant further.cap < rounder.roles.size
      or not further.roles.has(:spare)
      or every other in 0..rounder.roles.size {
        is_settled(other, formulas, further.roles, rounder.readings, rounder.request)
          or (further.roles[other] is :spare and ranked[done..].has(other))
      }

    invariant not barred.is_empty() or every other in 0..rounder.roles.size {
      not further.roles[other].is_chosen or first.chosen.has(other) or spoiled.has(other)
    }

    if further.roles[index] is not :spare { continue }

    proof spares_are_not_chosen(further.roles)
    formulas[index].refit(rounder, further, index)
    if not formulas[index].misses(rounder.request.tolerance)
        or kept.original_of(rounder.readings, index) is not none {
      continue
    }

    if is_full { return first }

    if room > 0 {
      _ = further.pick(index)
      kept.add(rounder.readings, index)
      room -= 1
    }
  }

  // Only the end can tell, since the weights get fewer again once half of the columns are kept.
  // Until here, a formula has had at most one for each reading.
  count = count_chosen(further.roles)
  if count > first.chosen.size and is_too_large(count, rounder.roles.size) {
    fail :too_many_weights
  }

  measure(rounder, further, formulas)
}

// Keeps helpers for these barred columns, the worst first, until none of them misses, the allowed
// ones run out or the cap is reached.
fn help(
  rounder: Rounder,
  barred: [Int],
  edit further: Search,
  edit kept: Originals,
  edit formulas: List<Formula>,
) {
  proved require extends(further, [], rounder.request, rounder.roles)
  proved require are_sound(formulas, further.roles, rounder)
  proved require are_chosen(kept, further.roles)
  proved require every index in barred {
    0 <= index < rounder.roles.size and rounder.roles[index] is :barred
  }

  spec start = old further.chosen()
  claim never panics
  claim extends(further, start, rounder.request, rounder.roles) and are_chosen(kept, further.roles)
  claim are_sound(formulas, further.roles, rounder)
  claim every index in 0..rounder.roles.size {
    barred.has(index) or identical(formulas[index], (old formulas)[index])
  }

  claim further.cap < rounder.roles.size or not further.roles.has(:spare) or every index in barred {
    is_settled(index, formulas, further.roles, rounder.readings, rounder.request)
  }

  spares = Originals.of(rounder.readings, further.spare())
  var waiting = worst_last(barred, formulas), room = further.room()
  while room > 0 and waiting.last() is some(worst) {
    invariant extends(further, start, rounder.request, rounder.roles) and room == further.room()
    invariant are_chosen(kept, further.roles)
    invariant are_sound(formulas, further.roles, rounder)
    invariant every index in waiting { barred.has(index) }
    invariant every index in barred {
      waiting.has(index)
        or is_settled(index, formulas, further.roles, rounder.readings, rounder.request)
    }

    invariant every index in 0..rounder.roles.size {
      barred.has(index) or identical(formulas[index], (old formulas)[index])
    }

    decreases (room, waiting.size)

    if kept.original_of(rounder.readings, worst) is not none {
      _ = waiting.pop()
      continue
    }

    // No other column can help as much as a copy, even if that adds nothing to least squares.
    helper = if spares.original_of(rounder.readings, worst) is some(twin)
        and further.roles[twin] is :spare {
      twin
    } else {
      further.factoring.best_helper(worst, further.spare(), rounder.decimals)
        else return keep_rest(edit further)
    }

    adds_something = further.pick(helper)
    kept.add(rounder.readings, helper)
    room -= 1
    if not adds_something { continue }

    spec before = formulas
    for index in waiting {
      invariant are_sound(formulas, further.roles, rounder)
      invariant every other in 0..rounder.roles.size {
        waiting.has(other) or identical(formulas[other], before[other])
      }

      formulas[index].refit(rounder, further, index)
    }

    waiting = worst_last(
      waiting.filter(index => formulas[index].misses(rounder.request.tolerance)),
      formulas,
    )
  }

  proof spares_are_not_chosen(further.roles)
}

// Chooses every spare column, if the cap has room for them all.
fn keep_rest(edit further: Search) {
  spare = further.spare()
  if spare.size <= further.room() { further.keep_all(spare) }
}

// The column is chosen, or its formula meets the tolerance, or it's a copy of a chosen one.
spec fn is_settled(
  index: Int,
  formulas: [Formula],
  now: [Role],
  readings: Table,
  request: Request,
) -> Bool {
  0 <= index < min(now.size, formulas.size)
    and (now[index].is_chosen
      or not formulas[index].misses(request.tolerance)
      or any other in 0..now.size {
        now[other].is_chosen and copies.are_copies(readings, other, index)
      })
}

spec fn are_chosen(kept: Originals, now: [Role]) -> Bool {
  every index: Int {
    if kept.has(index) { 0 <= index < now.size and now[index].is_chosen }
  }
}

// Sorts columns by their errors. Of equal ones, the lowest index comes last.
fn worst_last(indexes: [Int], formulas: [Formula]) -> List<Int> {
  proved require every index in indexes { 0 <= index < formulas.size }

  claim never panics
  claim every index: Int { result.has(index) == indexes.has(index) }

  indexes.sorted_by(index => (formulas[index].error, -index))
}

// Returns the selection that the search has come to, with these formulas for the other columns.
fn measure(rounder: Rounder, further: Search, formulas: [Formula]) -> Selection {
  proved require further.roles.size == rounder.readings.columns.size
  proved require are_sound(formulas, further.roles, rounder)

  claim never panics
  claim result.total == formulas.size
    and result.chosen == further.chosen()
    and result.is_measured_on(rounder.readings)
  claim every column in result.omitted {
    identical(column.error, formulas[column.index].error)
      and rounder.are_typable(column.index, result.chosen, column.weights)
  }

  chosen = further.chosen()
  weights = List.filled_by(formulas.size, index => {
    if further.roles[index].is_chosen { List<F64>() } else { formulas[index].weights_on(chosen) }
  })

  prove every index, formula in formulas {
    if not further.roles[index].is_chosen {
      identical(measured_error(rounder.readings, index, chosen, weights[index]), formula.error)
    }
  } by {
    selection.padding_keeps_error(
      rounder.readings,
      index,
      weights[index],
      chosen,
      formula.weights,
      formula.sources,
    )
  }

  prove every index, formula in formulas {
    if not further.roles[index].is_chosen { rounder.are_typable(index, chosen, weights[index]) }
  } by {
    prove selection.is_padded(weights[index], chosen, formula.weights, formula.sources)
  }

  Selection.measure(rounder.readings, chosen, weights)
}

// The search has these columns, and keeps to the request.
spec fn extends(further: Search, chosen: [Int], request: Request, roles: [Role]) -> Bool {
  keeps_limits(roles, further.roles)
    and further.cap == request.most(roles.size)
    and further.room() >= 0
    and every index in chosen { further.roles.get(index) is some(role) and role.is_chosen }
}

// Each omitted column's formula has typable weights on chosen columns, and their true error.
spec fn are_sound(formulas: [Formula], now: [Role], rounder: Rounder) -> Bool {
  formulas.size == now.size and every index, formula in formulas {
    now[index].is_chosen or formula.is_sound(rounder, now, index)
  }
}
