// What each cap would give, from the lowest one up.

import ./answers
import ./outcome { Outcome }
import ./picking
import ./repair
import ./request { Request, RequestError }
import ./roles { Role, count_chosen }
import ./rules
import ./selection { Selection }
import ./tables { Table }

// The answer for one cap. It has no weights, so that a long list stays small.
pub data TradeOff {
  cap: Int,
  outcome: Verdict,
  chosen: List<Int>,
  past: Fit,
  held_back: Fit?,  // By this answer's own weights, if there are held-back readings.
}

pub type Verdict = met | shortfall | capped

// How well a table is rebuilt: the largest error of any column, and how many miss the tolerance.
pub data Fit { worst_error: F64, miss_count: Size }

// The caps go up by one from `least`, and end with the first entry that isn't capped or else at the
// request's cap.
internal spec fn covers(entries: [TradeOff], least: Int, request: Request) -> Bool {
  entries.size > 0 and every at, entry in entries {
    entry.cap == least + at
      and rules.is_within_cap(entry.cap, request)
      and (at == entries.size - 1) == (entry.outcome is not :capped or request.cap == entry.cap)
  }
}

internal spec fn TradeOff.describes(
  self,
  answer: Outcome<Selection>,
  tolerance: F64,
  held_back: read Table?,
) -> Bool {
  :met(found) | :shortfall(found) | :capped(found) = answer
  (@outcome is :met) == (answer is :met(_))
    and (@outcome is :capped) == (answer is :capped(_))
    and @chosen == found.chosen
    and @past.describes(found, tolerance)
    and if held_back is some(later) {
      later.columns.size == found.total
        and @held_back is some(fit)
        and fit.describes(found.measured_on(later), tolerance)
    } else {
      @held_back is none
    }
}

// The entry describes what asking with its cap gives.
internal spec fn TradeOff.is_as_asked(
  self,
  readings: Table,
  request: Request,
  roles: [Role],
  held_back: read Table?,
) -> Bool {
  rules.is_asked(readings, request.with_cap(@cap), roles)
    and if picking.choose(readings, request.with_cap(@cap), roles) returns choice {
      answers.finish(readings, request.with_cap(choice.cap), roles, choice.outcome) returns outcome
        and @describes(outcome, request.tolerance, held_back)
    }
}

// This cap has room for every swap, and the entry describes its answer.
spec fn TradeOff.is_found_under(
  self,
  cap: Int,
  readings: Table,
  request: Request,
  roles: [Role],
  held_back: read Table?,
) -> Bool {
  rules.is_asked(readings, request.with_cap(cap), roles)
    and picking.pick_and_swap(readings, request.with_cap(cap), roles) is some(unrounded)
    and answers.finish(readings, request.with_cap(cap), roles, unrounded) returns outcome
    and @describes(outcome, request.tolerance, held_back)
}

spec fn Fit.describes(self, found: Selection, tolerance: F64) -> Bool {
  identical(@worst_error, found.worst_error()) and @miss_count == found.unmet(tolerance).size
}

// The request is refused if rounding would make the answer for one of the entries too large.
internal fn list(
  readings: Table,
  request: Request,
  roles: [Role],
  held_back: read Table?,
) -> List<TradeOff> fails RequestError {
  proved require rules.is_asked(readings, request, roles)
  proved require if held_back is some(later) { later.columns.size == roles.size }

  claim never panics
  claim if fails problem { rules.is_too_many_weights(problem, request, roles.size) }
  claim if succeeds { covers(result, count_chosen(roles), request) }
  claim if succeeds {
    every entry in result { entry.is_as_asked(readings, request, roles, held_back) }
  }

  least = count_chosen(roles)
  most = min(request.most(roles.size), roles.size)
  unrounded_size = size_before_rounding(readings, request, roles)
  var entries = List<TradeOff>()

  // The highest cap so far that had room for every swap.
  spec var source = least

  for cap in least..most + 1 {
    invariant entries.size == cap - least and every at, entry in entries {
      entry.cap == least + at and entry.outcome is :capped and entry.cap < roles.size
    }

    // Each entry so far is what asking with its cap gives.
    invariant every entry in entries { entry.is_as_asked(readings, request, roles, held_back) }
    invariant cap == least
      or (least <= source < cap
        and entries[entries.size - 1].is_found_under(source, readings, request, roles, held_back))
    invariant every higher in (source + 1)..cap {
      picking.pick_and_swap(readings, request.with_cap(higher), roles) is none
    }

    asked = request.with_cap(cap)
    entry = if picking.pick_and_swap(readings, asked, roles) is some(unrounded) {
      spec source = cap
      TradeOff.of(
        cap,
        answers.finish(readings, asked, roles, unrounded),
        request.tolerance,
        held_back,
      )
    } else {
      // The answer is that for a cap one lower, which needn't be searched for again.
      prove entries.size > 0
      TradeOff { ..copy entries[entries.size - 1], cap }
    }

    prove entry.is_found_under(source, readings, request, roles, held_back)
    entries.push(entry)
    if entry.outcome is not :capped { break }

    // From here on, a higher cap only keeps more for the sake of rounding.
    if cap == unrounded_size { check_higher_caps(readings, request, roles, cap) }
  }

  entries
}

// Fails if a higher cap is refused for its size, which the list could take hours to come to. The
// weights are most when half of the columns are kept, or all at once for a barred one.
fn check_higher_caps(readings: Table, request: Request, roles: [Role], cap: Int)
    fails RequestError {
  proved require rules.is_asked(readings, request, roles)
  proved require cap >= rules.distinct(request.required, roles.size)

  claim never panics
  claim if fails problem { rules.is_too_many_weights(problem, request, roles.size) }

  most = request.most(roles.size)
  half = roles.size / 2
  if cap < half < most { _ = answers.choose(readings, request.with_cap(half), roles) }
  if cap < most { _ = answers.choose(readings, request, roles) }
}

// Returns how many columns are chosen without decimals, unless no cap could be refused for its
// size.
fn size_before_rounding(readings: Table, request: Request, roles: [Role]) -> Size? {
  proved require rules.is_asked(readings, request, roles)

  heaviest = min(request.most(roles.size), roles.size / 2)
  if request.decimals is none or not repair.is_too_large(heaviest, roles.size) { return none }

  :met(found) | :shortfall(found) | :capped(found) =
    picking.choose(readings, request, roles).outcome
  found.chosen.size
}

fn TradeOff.of(
  cap: Int,
  answer: Outcome<Selection>,
  tolerance: F64,
  held_back: read Table?,
) -> TradeOff {
  proved require if held_back is some(later) {
    answer is :met(found) | :shortfall(found) | :capped(found) and later.columns.size == found.total
  }

  claim result.cap == cap and result.describes(answer, tolerance, held_back)

  outcome: Verdict = match answer {
    :met(_) => :met
    :shortfall(_) => :shortfall
    :capped(_) => :capped
  }

  :met(found) | :shortfall(found) | :capped(found) = answer
  TradeOff {
    cap,
    outcome,
    chosen: found.chosen,
    past: Fit.of(found, tolerance),
    held_back: held_back.map(later => Fit.of(found.measured_on(later), tolerance)),
  }
}

fn Fit.of(found: Selection, tolerance: F64) -> Fit {
  Fit { worst_error: found.worst_error(), miss_count: found.unmet(tolerance).size }
}
