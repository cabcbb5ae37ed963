// What each cap would give, from the lowest one up.

import ./request { Request, Role, count_chosen }
import ./rules
import ./search { Outcome }
import ./selection { Selection }
import ./tables { Table }

// The answer for one cap. It has no weights, so that a long list stays small.
pub data TradeOff {
  cap: Int,
  outcome: Verdict,
  chosen: List<Int>,
  past: Fit,
  held_back: Fit?,  // By this answer's own weights, if there are held-back readings.
}

pub type Verdict = met | shortfall | capped

// How well a table is rebuilt: the largest error of any column, and how many miss the tolerance.
pub data Fit { worst_error: F64, miss_count: Size }

internal fn list(
  readings: Table,
  request: Request,
  roles: [Role],
  held_back: read Table?,
) -> List<TradeOff> {
  proved require roles.size == readings.columns.size and rules.is_valid(request, roles.size)
  proved require rules.marks(roles, request.required, request.barred)
  proved require if held_back is some(later) { later.columns.size == roles.size }

  var entries = List<TradeOff>()
  for cap in count_chosen(roles)..=min(request.most(roles.size), roles.size) {
    entry = if search.attempt(readings, request.with_cap(cap), roles) is some(outcome) {
      TradeOff.of(cap, outcome, request.tolerance, held_back)
    } else {
      // The answer is that for a cap one lower, which needn't be searched for again.
      TradeOff { ..copy entries[entries.size - 1], cap }
    }

    entries.push(entry)
    if entry.outcome is not :capped { break }
  }

  entries
}

fn TradeOff.of(
  cap: Int,
  answer: Outcome<Selection>,
  tolerance: F64,
  held_back: read Table?,
) -> TradeOff {
  outcome: Verdict = match answer {
    :met(_) => :met
    :shortfall(_) => :shortfall
    :capped(_) => :capped
  }

  :met(found) | :shortfall(found) | :capped(found) = answer
  TradeOff {
    cap,
    outcome,
    chosen: found.chosen,
    past: Fit.of(found, tolerance),
    held_back: held_back.map(later => Fit.of(found.measured_on(later), tolerance)),
  }
}

fn Fit.of(found: Selection, tolerance: F64) -> Fit {
  Fit { worst_error: found.worst_error(), miss_count: found.unmet(tolerance).size }
}
