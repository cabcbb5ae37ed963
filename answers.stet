// The answer for columns by themselves. It's the search's, with its weights rounded if the request
// has decimals.

import ./mending
import ./outcome { Outcome }
import ./picking { Choice }
import ./repair
import ./request { Request, RequestError }
import ./roles { Role, counts_chosen, with_picked }
import ./rounder { Rounder }
import ./rules
import ./selection { Selection }
import ./tables { Table }

// Chooses columns by themselves, and rounds their weights if the request has decimals.
internal fn choose(readings: Table, request: Request, roles: [Role]) -> Outcome<Selection>
    fails RequestError {
  proved require rules.is_asked(readings, request, roles)

  claim never panics
  claim if fails problem { rules.is_too_many_weights(problem, request, roles.size) }
  claim if succeeds {
    rules.answers(result, readings, request) and rules.has_rounded_weights(result, request)
  }

  // It's the search's answer, finished under the cap that it was found under.
  spec found = picking.choose(readings, request, roles)
  claim if finish(readings, request.with_cap(found.cap), roles, found.outcome) returns outcome {
    succeeds and identical(result, outcome)
  }

  claim if request.decimals is none { succeeds and identical(result, found.outcome) }

  Choice { outcome, cap } = picking.choose(readings, request, roles)
  finish(readings, request.with_cap(cap), roles, outcome)
}

// Rounds the weights of the search's answer, if the request has decimals. That changes its errors,
// so its outcome is decided afresh.
internal fn finish(
  readings: Table,
  request: Request,
  roles: [Role],
  take unrounded: Outcome<Selection>,
) -> Outcome<Selection> fails RequestError {
  proved require rules.is_asked(readings, request, roles)
  proved require rules.answers(unrounded, readings, request)

  claim never panics
  claim if fails problem { rules.is_too_many_weights(problem, request, roles.size) }
  claim if succeeds {
    rules.answers(result, readings, request) and rules.has_rounded_weights(result, request)
  }

  // Without decimals, the search's answer is untouched. With them, it's only rounded.
  claim if request.decimals is none { succeeds and identical(result, old unrounded) }
  claim if succeeds and Rounder.of(readings, request, roles) is some(rounder) {
    comes_from(result, old unrounded, rounder)
  }

  rounder = Rounder.of(readings, request, roles) else return unrounded
  :met(exact) | :shortfall(exact) | :capped(exact) = unrounded
  var found = rounder.round_selection(exact)
  if unrounded is :met(_) and not found.unmet(request.tolerance).is_empty() {
    found = repair.with_further(rounder, found)
  }

  _ = mending.mend(edit found, readings, found.errors(), request.tolerance)
  if found.unmet(request.tolerance).is_empty() { return :met(found) }
  if found.omitted.all(column => request.barred.has(column.index)) { return :shortfall(found) }

  // An allowed column is left, so a cap that's used up is below the number of columns.
  spec kept = with_picked(roles, found.chosen)
  proof counts_chosen(kept, found.chosen)
  :capped(found)
}

// If the unrounded answer isn't met, or still meets the tolerance once it's rounded, then it's only
// rounded, and any copy that misses is mended. Otherwise it loses none of its columns, and gains
// others only if it can hold the weights.
internal spec fn comes_from(
  outcome: Outcome<Selection>,
  unrounded: Outcome<Selection>,
  rounder: Rounder,
) -> Bool {
  :met(found) | :shortfall(found) | :capped(found) = outcome
  :met(exact) | :shortfall(exact) | :capped(exact) = unrounded
  first = rounder.round_selection(exact)
  if unrounded is not :met(_) or rules.meets(first, rounder.request.tolerance) {
    mending.is_mended_from(found, first, rounder.readings) and every at, column in first.omitted {
      not (column.error <= rounder.request.tolerance) or identical(found.omitted[at], column)
    }
  } else {
    (every index in exact.chosen { found.chosen.has(index) })
      and not repair.outgrows(found.chosen.size, exact)
  }
}
