// The words that the claims are written in. None of this is built.

import ./copies
import ./decimals { is_rounded }
import ./outcome { Outcome }
import ./request { Request, RequestError }
import ./roles { Role }
import ./selection { Selection }
import ./tables { Table }

internal spec fn is_valid(request: Request, total: Int) -> Bool {
  0.0 <= request.tolerance < F64.infinity()
    and request.max_weight > 1.0
    and has_valid_decimals(request)
    and are_valid(request.required, request.barred, total)
    and is_within_cap(distinct(request.required, total), request)
}

spec fn has_valid_decimals(request: Request) -> Bool {
  if request.decimals is some(decimals) { 0 <= decimals <= 12 } else { true }
}

// How many of `total` columns these indexes name, however often.
internal spec fn distinct(indexes: [Int], total: Int) -> Int {
  range_list(0, total).count(index => indexes.has(index))
}

internal spec fn is_within_cap(count: Int, request: Request) -> Bool {
  if request.cap is some(cap) { count <= cap } else { true }
}

// With this many of `total` columns chosen, an answer has more than 100 million weights.
internal spec fn is_too_large(chosen: Int, total: Int) -> Bool {
  chosen * (total - chosen) > 100_000_000
}

// The request has decimals, and its cap allows an answer that's too large.
internal spec fn may_be_too_large(request: Request, total: Int) -> Bool {
  request.decimals is not none and any chosen in 0..=total {
    is_within_cap(chosen, request) and is_too_large(chosen, total)
  }
}

internal spec fn is_too_many_weights(problem: RequestError, request: Request, total: Int) -> Bool {
  problem is :too_many_weights and may_be_too_large(request, total)
}

internal spec fn are_valid(required: [Int], barred: [Int], total: Int) -> Bool {
  (every index in required { 0 <= index < total })
    and every index in barred { 0 <= index < total and not required.has(index) }
}

internal spec fn is_fault_of(problem: RequestError, request: Request, total: Int) -> Bool {
  match problem {
    :bad_tolerance => not (0.0 <= request.tolerance < F64.infinity())
    :bad_max_weight => not (request.max_weight > 1.0)
    :out_of_range(index) =>
      not (0 <= index < total) and (request.required.has(index) or request.barred.has(index))
    :required_and_barred(index) => request.required.has(index) and request.barred.has(index)
    :cap_too_low(least) =>
      least == distinct(request.required, total) and not is_within_cap(least, request)
    :bad_decimals => not has_valid_decimals(request)
    :too_many_weights => may_be_too_large(request, total)
    :held_back_mismatch(_) | :decimals_for_both => false
  }
}

// The roles mark just these columns as required, and just these as barred. The rest are spare.
internal spec fn marks(roles: [Role], required: [Int], barred: [Int]) -> Bool {
  every index in 0..roles.size {
    (roles[index] is :required) == required.has(index)
      and (roles[index] is :barred) == barred.has(index)
      and roles[index] is not :picked
  }
}

// The request is a valid one for this table, and these are its roles.
internal spec fn is_asked(readings: Table, request: Request, roles: [Role]) -> Bool {
  roles.size == readings.columns.size
    and is_valid(request, roles.size)
    and marks(roles, request.required, request.barred)
}

internal spec fn honors(found: Selection, required: [Int], barred: [Int]) -> Bool {
  (every index in required { found.chosen.has(index) })
    and every index in barred { not found.chosen.has(index) }
}

internal spec fn meets(found: Selection, tolerance: F64) -> Bool {
  every column in found.omitted { column.error <= tolerance }
}

// No omitted column misses the tolerance if a chosen one has the same readings.
internal spec fn no_copy_misses(found: Selection, readings: Table, tolerance: F64) -> Bool {
  every column in found.omitted {
    column.error <= tolerance or not copies.is_among(readings, column.index, found.chosen)
  }
}

internal spec fn has_run_out(found: Selection, barred: [Int]) -> Bool {
  every index in 0..found.total { found.chosen.has(index) or barred.has(index) }
}

internal spec fn has_small_weights(
  found: Selection,
  required: [Int],
  barred: [Int],
  limit: F64,
) -> Bool {
  every column in found.omitted {
    every at in 0..found.chosen.size {
      barred.has(column.index)
        or required.has(found.chosen[at])
        or column.weights[at].abs() <= limit
    }
  }
}

// The same as `honors` and `has_small_weights`, in terms of roles.
internal spec fn follows(found: Selection, roles: [Role], limit: F64) -> Bool {
  found.total == roles.size
    and (every index in 0..roles.size {
      (roles[index] is not :required or found.chosen.has(index))
        and (roles[index] is not :barred or not found.chosen.has(index))
    })
    and every column in found.omitted {
      every at in 0..found.chosen.size {
        roles[column.index] is :barred
          or roles[found.chosen[at]] is :required
          or column.weights[at].abs() <= limit
      }
    }
}

// The same as `has_run_out`, in terms of roles.
internal spec fn uses_up(found: Selection, roles: [Role]) -> Bool {
  every index in 0..roles.size { roles[index] is :barred or found.chosen.has(index) }
}

// All that's promised of any selection, whether or not it meets the tolerance.
internal spec fn is_sound(found: Selection, readings: Table, request: Request) -> Bool {
  found.total == readings.columns.size
    and honors(found, request.required, request.barred)
    and is_within_cap(found.chosen.size, request)
    and found.is_measured_on(readings)
    and has_small_weights(found, request.required, request.barred, request.max_weight)
}

internal spec fn has_rounded_weights(outcome: Outcome<Selection>, request: Request) -> Bool {
  :met(found) | :shortfall(found) | :capped(found) = outcome
  if request.decimals is some(decimals) {
    0 <= decimals <= 12 and every column in found.omitted {
      every weight in column.weights { is_rounded(weight, decimals) }
    }
  } else {
    true
  }
}

internal spec fn answers(outcome: Outcome<Selection>, readings: Table, request: Request) -> Bool {
  match outcome {
    :met(found) => is_sound(found, readings, request) and meets(found, request.tolerance)
    :shortfall(found) => is_sound(found, readings, request)
      and no_copy_misses(found, readings, request.tolerance)
      and not meets(found, request.tolerance)
      and has_run_out(found, request.barred)
    :capped(found) => is_sound(found, readings, request)
      and no_copy_misses(found, readings, request.tolerance)
      and not meets(found, request.tolerance)
      and not has_run_out(found, request.barred)
      and not is_within_cap(found.total, request)
  }
}
