// Picks the few columns or rows of a table from which the others can be rebuilt.

pub module

import ./answers
import ./outcome as outcomes
import ./picking
import ./request as requests
import ./rules
import ./selection
import ./skeleton
import ./tables
import ./trade_offs

pub type Table = tables.Table
pub type TableError = tables.TableError
pub type Ragged = tables.Ragged
pub type Cell = tables.Cell
pub type Selection = selection.Selection
pub type Omitted = selection.Omitted
pub type Skeleton = skeleton.Skeleton
pub type RebuildError = selection.RebuildError
pub type Request = requests.Request
pub type RequestError = requests.RequestError
pub type Outcome<T: Owned> = outcomes.Outcome<T>
pub type TradeOff = trade_offs.TradeOff
pub type Verdict = trade_offs.Verdict
pub type Fit = trade_offs.Fit

// Picks columns until every other one can be rebuilt from them within the tolerance, the allowed
// ones run out, or the cap is reached.
pub fn choose_columns(readings: Table, request: Request) -> Outcome<Selection> fails RequestError {
  claim terminates
  claim never panics
  claim (succeeds or fails :too_many_weights) == rules.is_valid(request, readings.columns.size)
  claim if fails problem { rules.is_fault_of(problem, request, readings.columns.size) }
  claim if succeeds { rules.answers(result, readings, request) }
  claim if succeeds { rules.has_rounded_weights(result, request) }

  // The search's rules on when to pick and swap are about the caller's own table and limits.
  claim before picking.choose(given, asked) {
    identical(given, readings) and identical(asked, request)
  }

  answers.choose(readings, request, request.roles(readings.columns.size))
}

// Does the same for rows. The request's indexes, and the selection's, are those of rows.
pub fn choose_rows(readings: Table, request: Request) -> Outcome<Selection> fails RequestError {
  claim terminates
  claim never panics
  claim (succeeds or fails :too_many_weights) == rules.is_valid(request, readings.row_count)
  claim if fails problem { rules.is_fault_of(problem, request, readings.row_count) }
  claim if succeeds { rules.answers(result, readings.transposed(), request) }
  claim if succeeds {
    identical(result, choose_columns(readings.transposed(), request))
  }

  choose_columns(readings.transposed(), request)
}

// Lists what `choose_columns` gives with each cap, from the number of required columns up. It ends
// with the first answer that isn't capped, or at the request's own cap if that comes sooner.
// Held-back readings have the same columns. Each answer is tried on them, and none is chosen by
// them.
pub fn column_trade_offs(
  readings: Table,
  request: Request,
  held_back: read Table? = none,
) -> List<TradeOff> fails RequestError {
  spec total = readings.columns.size
  spec is_mismatched = held_back is some(later) and later.columns.size != total

  claim terminates
  claim never panics
  claim (succeeds or fails :too_many_weights)
    == (rules.is_valid(request, total) and not is_mismatched)
  claim if fails problem {
    rules.is_fault_of(problem, request, total)
      or (problem == :held_back_mismatch(total) and is_mismatched)
  }

  claim if succeeds {
    trade_offs.covers(result, rules.distinct(request.required, total), request)
  }

  // Each entry is exactly what I get by asking with its cap.
  claim if succeeds {
    every entry in result {
      entry.describes(
        choose_columns(readings, request.with_cap(entry.cap)),
        request.tolerance,
        held_back,
      )
    }
  }

  roles = request.roles(readings.columns.size)
  if held_back is some(later) and later.columns.size != roles.size {
    fail :held_back_mismatch(roles.size)
  }

  trade_offs.list(readings, request, roles, held_back)
}

// Does the same for `choose_rows`. Held-back readings have the same rows, and any number of
// columns.
pub fn row_trade_offs(
  readings: Table,
  request: Request,
  held_back: read Table? = none,
) -> List<TradeOff> fails RequestError {
  spec total = readings.row_count
  spec is_mismatched = held_back is some(later) and later.row_count != total

  claim terminates
  claim never panics
  claim (succeeds or fails :too_many_weights)
    == (rules.is_valid(request, total) and not is_mismatched)
  claim if fails problem {
    rules.is_fault_of(problem, request, total)
      or (problem == :held_back_mismatch(total) and is_mismatched)
  }

  claim if succeeds {
    identical(
      result,
      column_trade_offs(readings.transposed(), request, held_back.map(later => later.transposed())),
    )
  }

  column_trade_offs(readings.transposed(), request, held_back.map(later => later.transposed()))
}

// Chooses columns by the request, and then rows that rebuild those columns, so that the cells where
// they cross stand for the whole table. Each column of the rebuilt table is held to the tolerance,
// which can take further columns than `choose_columns` would. The request's cap counts those too.
// A request that gives decimals is refused.
pub fn choose_both(
  readings: Table,
  request: Request,
  required_rows: [Int] = [],
  barred_rows: [Int] = [],
) -> Outcome<Skeleton> fails RequestError {
  claim terminates
  claim never panics
  claim fails
    == not (rules.is_valid(request, readings.columns.size)
      and request.decimals is none
      and rules.are_valid(required_rows, barred_rows, readings.row_count))
  claim (fails :decimals_for_both) == (request.decimals is not none)
  claim if succeeds and result is :met(found) | :shortfall(found) | :capped(found) {
    rules.is_sound(found.columns, readings, request)
      and found.rows.total == readings.row_count
      and rules.honors(found.rows, required_rows, barred_rows)
      and rules.has_small_weights(found.rows, required_rows, barred_rows, request.max_weight)
      and found.rows.is_measured_on(readings.with_only(found.columns.chosen).transposed())
      and found.errors.size == readings.columns.size
      and found.is_measured_on(readings)
      and (result is :met(_)) == every error in found.errors { error <= request.tolerance }
  }

  claim if succeeds and result is :met(found) | :shortfall(found) | :capped(found) {
    rules.no_copy_misses(found.columns, readings, request.tolerance)
      and rules.no_copy_misses(
        found.rows,
        readings.with_only(found.columns.chosen).transposed(),
        request.tolerance,
      )
  }

  // I'm never told to give up while a column is still allowed.
  claim if succeeds and result is :shortfall(found) {
    rules.has_run_out(found.columns, request.barred)
  }

  // Nor am I told to raise my cap when there's no column left to spend it on.
  claim if succeeds and result is :capped(found) {
    not rules.has_run_out(found.columns, request.barred)
      and not rules.is_within_cap(readings.columns.size, request)
  }

  // If the columns of a shortfall meet the tolerance, it has used up the allowed rows too.
  claim if succeeds and result is :shortfall(found) {
    not rules.meets(found.columns, request.tolerance) or rules.has_run_out(found.rows, barred_rows)
  }

  claim if succeeds and result is :met(found) | :shortfall(found) {
    rules.meets(found.columns, request.tolerance)
      or rules.has_run_out(found.columns, request.barred)
      or not rules.is_within_cap(readings.columns.size, request)
  }

  // The rules on where it starts and when it stops are about the caller's own table and limits.
  claim before skeleton.choose(given, asked, _, _) {
    identical(given, readings) and identical(asked, request)
  }

  if request.decimals is not none { fail :decimals_for_both }

  // The cap counts only columns.
  row_request = Request {
    ..request,
    required: required_rows.list(),
    barred: barred_rows.list(),
    cap: none,
  }

  row_roles = row_request.roles(readings.row_count)
  skeleton.choose(readings, request, request.roles(readings.columns.size), row_roles)
}
