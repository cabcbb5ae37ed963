// The further columns that it takes when rounding the weights spoils a met answer.
//
// A column that meets the tolerance keeps its weights. Fitting them all again after each pick would
// round them all differently, so others would miss instead, until nearly every column was kept.

import ./copies { Originals }
import ./formula { Formula }
import ./request { RequestError }
import ./roles {
  count_chosen, counts_chosen, keeps_limits, spares_are_not_chosen, with_picked, with_role,
}
import ./rounder { Rounder }
import ./rules
import ./search { Search }
import ./selection { Selection, measured_error }

// How many weights an answer may have once further columns are kept. These take 800 MB.
const most_weights = 100_000_000

type Repair {
  rounder: read Rounder,
  search: Search,
  kept: Originals,  // The chosen columns again, so that a copy of one is found quickly.
  formulas: List<Formula>,
}
  // The search keeps to the request.
  claim keeps_limits(@rounder.roles, @search.roles)
  claim @search.cap == @rounder.request.most(@rounder.roles.size) and @search.room() >= 0

  claim every index: Int {
    if @kept.has(index) {
      0 <= index < @search.roles.size and @search.roles[index].is_chosen
    }
  }

  claim @formulas.size == @search.roles.size and every index, formula in @formulas {
    @search.roles[index].is_chosen or formula.is_sound(@rounder, @search.roles, index)
  }

// Keeps further columns until none misses, the allowed ones run out or the cap is reached. A copy
// of a chosen column doesn't count, and is left for the caller to mend. The request is refused if
// the answer would be too large.
internal fn with_further(rounder: Rounder, first: Selection) -> Selection fails RequestError {
  spec request = rounder.request
  proved require rules.is_sound(first, rounder.readings, request) and rounder.can_type(first)

  claim never panics
  claim if fails problem { rules.is_too_many_weights(problem, request, first.total) }
  claim if succeeds {
    rules.is_sound(result, rounder.readings, request)
      and rounder.can_type(result)
      and (every index in first.chosen { result.chosen.has(index) })
      and not outgrows(result.chosen.size, first)
  }

  // Only a cap can stop it short.
  claim if succeeds {
    rules.has_run_out(result, request.barred)
      or not rules.is_within_cap(result.total, request)
      or every column in result.omitted {
        column.error <= request.tolerance
          or copies.is_among(rounder.readings, column.index, result.chosen)
      }
  }

  // A further column is one that missed the tolerance once it was rounded, unless a barred one did.
  claim every column in first.omitted {
    if succeeds and result.chosen.has(column.index) and column.error <= request.tolerance {
      any other in first.omitted {
        rounder.roles[other.index] is :barred and not (other.error <= request.tolerance)
      }
    }
  }

  spoiled = copies.unlike(rounder.readings, first.unmet(rounder.request.tolerance), first.chosen)
  barred = with_role(spoiled, rounder.roles, :barred)
  allowed = with_role(spoiled, rounder.roles, :spare)
  var repair = Repair.new(rounder, first)

  // Every other column meets the tolerance or is a copy of a chosen one.
  prove every column in first.omitted {
    spoiled.has(column.index) or repair.is_settled(column.index)
  }

  prove every index in 0..first.total {
    barred.has(index) or allowed.has(index) or repair.is_settled(index)
  }

  prove if barred.first() is some(index) {
    any other in first.omitted {
      other.index == index and not (other.error <= request.tolerance)
    }
  }

  proof spares_are_not_chosen(repair.search.roles)
  if repair.search.room() > 0 {
    if not barred.is_empty() { repair.help(barred) }
    prove repair.may_stop_short()
      or every index in 0..first.total { allowed.has(index) or repair.is_settled(index) }
    repair.refit_or_keep(allowed)
  } else if not (barred.is_empty() and repair.refits_within_tolerance(allowed)) {
    // With no room, a second fit may still meet the tolerance, as it would with no cap. It didn't.
    return first
  }

  prove repair.may_stop_short() or every index in 0..first.total { repair.is_settled(index) }

  prove every index in first.chosen { repair.search.roles[index].is_chosen }

  // Only the end can tell, since the weights get fewer again once half of the columns are kept.
  // Until here, a formula has had at most one for each reading.
  count = count_chosen(repair.search.roles)
  if count > first.chosen.size and is_too_large(count, first.total) { fail :too_many_weights }
  repair.measure()
}

// Says whether an answer that keeps `chosen` of `total` columns has too many weights.
internal fn is_too_large(chosen: Size, total: Size) -> Bool {
  claim result == rules.is_too_large(chosen, total)

  i128(chosen) * i128(total - chosen) > most_weights
}

// Keeping this many columns takes further ones, and makes the answer too large.
internal spec fn outgrows(count: Int, first: Selection) -> Bool {
  count > first.chosen.size and rules.is_too_large(count, first.total)
}

fn Repair.new(rounder: Rounder, first: Selection) -> Repair {
  from rounder
  proved require rules.is_sound(first, rounder.readings, rounder.request)
    and rounder.can_type(first)

  claim never panics
  claim identical(result.rounder, rounder)
  claim every index, role in result.search.roles { role.is_chosen == first.chosen.has(index) }
  claim every column in first.omitted {
    identical(result.formulas[column.index].error, column.error)
  }

  request = rounder.request
  now = with_picked(rounder.roles, first.chosen)
  proof counts_chosen(now, first.chosen)
  Repair {
    rounder,
    search: Search.new(rounder.readings, now, :within(request.tolerance), request.cap),
    kept: Originals.of(rounder.readings, first.chosen),
    formulas: Formula.list_for(first),
  }
}

// Keeps helpers for these barred columns, the worst first, until none of them misses, the allowed
// ones run out or the cap is reached.
fn Repair.help(edit self, barred: [Int]) {
  proved require every index in barred { @rounder.roles.get(index) is some(:barred) }

  claim never panics
  claim @goes_on_from(old self)
  claim @may_stop_short() or every index in barred { @is_settled(index) }

  spares = Originals.of(@rounder.readings, @search.spare())
  var waiting = @worst_last(barred)
  while @search.room() > 0 and waiting.last() is some(worst) {
    invariant @goes_on_from(old self)
    invariant every index in waiting { barred.has(index) }
    invariant every index in barred { waiting.has(index) or @is_settled(index) }
    decreases (@search.room(), waiting.size)

    if @is_copy(worst) {
      _ = waiting.pop()
      continue
    }

    helper = @best_helper(worst, spares) else return @keep_rest()
    adds_something = @keep(helper)
    if adds_something {
      missing = @refit_each(waiting)
      waiting = @worst_last(missing)
    }
  }

  proof spares_are_not_chosen(@search.roles)
}

// Returns the spare column that would leave a barred one the least error by rounded weights.
fn Repair.best_helper(self, target: Int, spares: Originals) -> Int? {
  proved require 0 <= target < @formulas.size
  proved require every index: Int {
    if spares.has(index) { 0 <= index < @formulas.size }
  }

  claim never panics
  claim if result is some(index) { @search.roles.get(index) is some(:spare) }

  // No other column can help as much as a copy, even if that adds nothing to least squares.
  if spares.original_of(@rounder.readings, target) is some(twin) and @search.roles[twin] is :spare {
    return twin
  }

  @search.factoring.best_helper(target, @search.spare(), @rounder.decimals)
}

// Fits each of these allowed columns again, the worst first, and keeps it if it still misses and
// the cap has room.
fn Repair.refit_or_keep(edit self, allowed: [Int]) {
  proved require every index in allowed { @rounder.roles.get(index) is some(:spare) }

  claim never panics
  claim @goes_on_from(old self)
  claim @search.cap < @formulas.size or every index in allowed { @is_settled(index) }
  claim every index, role in @search.roles {
    allowed.has(index) or role == (old @search.roles)[index]
  }

  ranked = @worst_last(allowed)
  for done, index in reverse ranked {
    invariant @goes_on_from(old self)
    invariant @search.cap < @formulas.size or every other in ranked[done..] { @is_settled(other) }
    invariant every other, role in @search.roles {
      allowed.has(other) or role == (old @search.roles)[other]
    }

    if @search.roles[index] is not :spare { continue }

    proof spares_are_not_chosen(@search.roles)
    @refit(index)
    if @search.room() > 0 and @misses(index) and not @is_copy(index) { _ = @keep(index) }
  }
}

// Fits these columns again, and says whether they all meet the tolerance then. It stops at the
// first that doesn't, which is likeliest to be the worst.
fn Repair.refits_within_tolerance(edit self, indexes: [Int]) -> Bool {
  proved require every index in indexes { 0 <= index < @formulas.size }

  claim never panics
  claim @goes_on_from(old self) and identical(@search, old @search)
  claim if result {
    every index in indexes { @is_settled(index) }
  }

  ranked = @worst_last(indexes)
  for done, index in reverse ranked {
    invariant @goes_on_from(old self) and every other in ranked[done..] { @is_settled(other) }

    @refit(index)
    if @misses(index) { return false }
  }

  true
}

// Fits these columns again, and returns those that still miss.
fn Repair.refit_each(edit self, indexes: [Int]) -> List<Int> {
  proved require every index in indexes { 0 <= index < @formulas.size }

  claim never panics
  claim @goes_on_from(old self) and identical(@search, old @search)
  claim every index in result { indexes.has(index) }
  claim every index in indexes { result.has(index) or @is_settled(index) }

  for index in indexes { @refit(index) }

  indexes.filter(index => @misses(index))
}

fn Repair.refit(edit self, index: Int) {
  proved require 0 <= index < @formulas.size

  claim never panics
  claim @goes_on_from(old self) and identical(@search, old @search)

  @formulas[index].refit(@rounder, @search, index)
}

// Chooses a spare column, and says whether it adds anything.
fn Repair.keep(edit self, index: Int) -> Bool {
  proved require @search.roles.get(index) is some(:spare) and @search.room() > 0

  claim never panics
  claim @goes_on_from(old self) and @search.room() == (old @search).room() - 1
  claim @search.roles == (old @search.roles).with_item_at(index, :picked)

  @kept.add(@rounder.readings, index)
  @search.pick(index)
}

// Chooses every spare column, if the cap has room for them all. No copy is looked for after that.
fn Repair.keep_rest(edit self) {
  claim never panics
  claim @goes_on_from(old self) and @may_stop_short()

  if @search.spare().size <= @search.room() { @search.keep_all() }
}

fn Repair.misses(self, index: Int) -> Bool {
  proved require 0 <= index < @formulas.size

  @formulas[index].misses(@rounder.request.tolerance)
}

// Says whether a column is a copy of a chosen one.
fn Repair.is_copy(self, index: Int) -> Bool {
  proved require 0 <= index < @formulas.size

  claim never panics
  claim if result { @is_settled(index) }

  @kept.original_of(@rounder.readings, index) is not none
}

// Sorts columns by their errors. Of equal ones, the lowest index comes last.
fn Repair.worst_last(self, indexes: [Int]) -> List<Int> {
  proved require every index in indexes { 0 <= index < @formulas.size }

  claim never panics
  claim every index: Int { result.has(index) == indexes.has(index) }

  indexes.sorted_by(index => (@formulas[index].error, -index))
}

// Returns the selection that the search has come to, with the formulas for the other columns.
fn Repair.measure(self) -> Selection {
  claim never panics
  claim result.total == @formulas.size and result.chosen == @search.chosen()
  claim result.is_measured_on(@rounder.readings) and @rounder.can_type(result)
  claim every column in result.omitted { identical(column.error, @formulas[column.index].error) }

  readings = @rounder.readings
  chosen = @search.chosen()
  weights = List.filled_by(@formulas.size, index => {
    if @search.roles[index].is_chosen { List<F64>() } else { @formulas[index].weights_on(chosen) }
  })

  prove every index, formula in @formulas {
    if not @search.roles[index].is_chosen {
      identical(measured_error(readings, index, chosen, weights[index]), formula.error)
    }
  } by {
    selection.padding_keeps_error(
      readings,
      index,
      weights[index],
      chosen,
      formula.weights,
      formula.sources,
    )
  }

  prove every index, formula in @formulas {
    if not @search.roles[index].is_chosen { @rounder.are_typable(index, chosen, weights[index]) }
  } by {
    prove selection.is_padded(weights[index], chosen, formula.weights, formula.sources)
  }

  Selection.measure(readings, chosen, weights)
}

// The column is chosen, or its formula meets the tolerance, or it's a copy of a chosen one.
spec fn Repair.is_settled(self, index: Int) -> Bool {
  0 <= index < @formulas.size
    and (@search.roles[index].is_chosen
      or @formulas[index].error <= @rounder.request.tolerance
      or any other in 0..@search.roles.size {
        @search.roles[other].is_chosen and copies.are_copies(@rounder.readings, other, index)
      })
}

// It's for the same request, and what was chosen or settled still is.
spec fn Repair.goes_on_from(self, before: Repair) -> Bool {
  identical(@rounder, before.rounder) and every index in 0..@formulas.size {
    (@search.roles[index].is_chosen or not before.search.roles[index].is_chosen)
      and (@is_settled(index) or not before.is_settled(index))
  }
}

// The cap rules out a column, or else no spare one is left.
spec fn Repair.may_stop_short(self) -> Bool {
  @search.cap < @search.roles.size or not @search.roles.has(:spare)
}
