// Picks and swaps columns for as long as one misses the tolerance, and there's room and a column to
// spare.

part proofs/missing

import ./copies
import ./outcome { Outcome }
import ./request { Request }
import ./roles { Role, count_chosen, keeps_limits, spares, spares_are_not_chosen, with_role }
import ./rules
import ./search { Search }
import ./selection { Selection }
import ./tables { Table }

// An answer whose weights aren't rounded, and the cap that it was found under.
internal data Choice { outcome: Outcome<Selection>, cap: Int }

// Picks and swaps under the request's cap, or under a lower one if a swap has no room.
internal fn choose(readings: Table, request: Request, roles: [Role]) -> Choice {
  proved require rules.is_asked(readings, request, roles)

  spec most = request.most(roles.size)
  claim never panics
  claim count_chosen(roles) <= result.cap <= most and (result.cap == most or most < roles.size)
  claim rules.answers(result.outcome, readings, request.with_cap(result.cap))

  // It's the answer of the highest cap, up to the caller's, that has room for every swap.
  claim pick_and_swap(readings, request.with_cap(result.cap), roles) is some(outcome)
    and identical(result.outcome, outcome)
  claim every higher in (result.cap + 1)..=most {
    pick_and_swap(readings, request.with_cap(higher), roles) is none
  }

  var cap = request.most(roles.size)
  loop {
    invariant count_chosen(roles) <= cap <= most and (cap == most or most < roles.size)
    decreases cap

    if pick_and_swap(readings, request.with_cap(cap), roles) is some(outcome) {
      return Choice { outcome, cap }
    }

    cap -= 1
  }
}

// Each round picks, then swaps, and then measures every column to see whether it's done. Returns
// none if a swap would keep both its columns, and the cap has no room for that. The weights aren't
// rounded, whatever the request's decimals.
internal fn pick_and_swap(readings: Table, request: Request, roles: [Role]) -> Outcome<Selection>? {
  proved require rules.is_asked(readings, request, roles)

  claim never panics
  claim if result is some(outcome) {
    rules.answers(outcome, readings, request)
  } else {
    count_chosen(roles) < request.most(roles.size) < roles.size
  }

  // The cap is used up, unless the columns that would be kept together are too many for it.
  claim if result is some(:capped(found)) {
    found.chosen.size == request.most(roles.size)
      or (last Search.keep_outright(_, wanted) returned _
        and found.chosen.size + wanted.size > request.most(roles.size))
  }

  // Each step is taken on the caller's own table, with copies held to the caller's tolerance.
  claim before Search.pick(state, _) { is_for(state, readings, request) }
  claim before Search.keep_outright(state, _) { is_for(state, readings, request) }
  claim before Search.swap(state, _) { is_for(state, readings, request) }

  // Nothing is picked beyond the cap, to be given up later.
  claim before Search.pick(state, _) { count_chosen(state.roles) < request.most(roles.size) }

  // A column that meets the tolerance is picked only for the sake of a barred one that doesn't. So
  // none is picked once the tolerance is met, whether or not there have been swaps.
  claim before Search.pick(state, index) { wants(state, index, request.tolerance) }

  // It adds something, and it's the loudest of the columns that miss, or else the best helper of
  // the worst barred one.
  claim before Search.pick(state, index) { state.factoring.adds_something(index) }
  claim before Search.pick(state, index) {
    is_loudest_miss(state, index, request.tolerance)
      or is_best_help(state, index, request.tolerance)
  }

  // Columns are kept outright on the same terms, and only when no pick can be made.
  claim before Search.keep_outright(state, wanted) {
    every index in 0..state.roles.size {
      if wants(state, index, request.tolerance) {
        not state.factoring.adds_something(index)
      } else {
        not wanted.has(index)
      }
    }
  }

  // A column is swapped in only for a weight that's over the caller's limit.
  claim before Search.swap(state, exchange) {
    state.calls_for(exchange, state.all_weights(), request.max_weight)
  }

  tolerance = request.tolerance
  var search = Search.new(readings, roles.list(), :within(tolerance), request.cap)
  loop {
    invariant keeps_limits(roles, search.roles) and search.room() >= 0
    decreases spares(search.roles)

    spec spares_before = spares(search.roles)

    while pick_for(search, obvious_miss(search, tolerance)) is some(index) {
      invariant keeps_limits(roles, search.roles) and search.room() >= 0
      invariant spares(search.roles) <= spares_before
      decreases spares(search.roles)

      _ = search.pick(index)
    }

    weights = search.swap_until_small(request.max_weight)
    if search.room() < 0 { return none }

    // A swap can push an error back over the tolerance. A faint helper can be swapped out again and
    // again, and measuring all each time would be slow.
    if pick_for(search, obvious_miss(search, tolerance)) is some(index) {
      _ = search.pick(index)
      continue
    }

    found = Selection.measure(readings, search.chosen(), weights)
    prove found.chosen.size == count_chosen(search.roles)
    prove rules.is_sound(found, readings, request)
    prove rules.no_copy_misses(found, readings, tolerance)
    prove search.roles.has(:spare) == not rules.has_run_out(found, request.barred)
    proof spares_are_not_chosen(search.roles)

    unmet = found.unmet(tolerance)
    if unmet.is_empty() { return :met(found) }
    if not search.roles.has(:spare) { return :shortfall(found) }
    if search.room() == 0 { return :capped(found) }

    prove every index in 0..search.roles.size {
      unmet.has(index) == misses(search, index, tolerance)
    }

    missing = Missing.of(search, unmet)
    proof missing.is_complete(search, unmet, tolerance)
    prove not (missing.needy.is_empty() and missing.spare.is_empty())
    target = missing.worst(search)
    prove if target is some(index) { is_target(search, index, tolerance) }
    if pick_for(search, target) is some(index) {
      _ = search.pick(index)
    } else {
      search.keep_outright(missing.wanted(search))

      // If the columns that are kept together don't all fit, the answer has none of them.
      if search.room() < 0 { return :capped(found) }
    }
  }
}

// Every pick is for the sake of one column that misses. It's that column itself if it's spare, and
// its best helper if it's barred.
fn pick_for(search: Search, target: Int?) -> Int? {
  proved require if target is some(index) { 0 <= index < search.roles.size }

  index = try target
  if search.roles[index] is :barred {
    search.factoring.best_helper(index, search.spare())
  } else {
    index
  }
}

// Returns the column that the next pick is for, if there's room for one and that can be told
// without measuring all. It's the loudest spare column if that misses, or else the worst barred one
// if that does and has no spare copy.
fn obvious_miss(search: Search, tolerance: F64) -> Int? {
  claim never panics
  claim if result is some(index) { search.room() > 0 and is_target(search, index, tolerance) }
  claim if result is none and search.room() > 0 { loudest_meets(search, tolerance) }

  if search.room() <= 0 { return none }

  spare = search.spare()
  loudest = try search.factoring.best(spare)
  if not (search.error(loudest) <= tolerance) { return loudest }

  worst = try search.factoring.worst(search.indexes(role => role is :barred))
  if search.error(worst) <= tolerance { return none }
  if copies.place_among(search.readings, worst, spare) is not none { return none }

  // It has no spare copy, so it's the worst of those that need help.
  prove is_worst_barred(search, worst, tolerance)
  worst
}

// The columns that miss once all have been measured. A spare one can be chosen itself, and so
// rebuild its barred copies. Any other barred one is needy, and any spare column may help it.
type Missing { spare: List<Int>, needy: List<Int> }

fn Missing.of(search: Search, unmet: [Int]) -> Missing {
  proved require every index in unmet { 0 <= index < search.roles.size }

  claim never panics
  claim result.divides(search, unmet)

  spare = with_role(unmet, search.roles, :spare)
  needy = copies.unlike(search.readings, with_role(unmet, search.roles, :barred), spare)
  Missing { spare, needy }
}

// Returns the column that the next pick is for.
fn Missing.worst(self, search: Search) -> Int? {
  proved require @is_within(search)

  search.factoring.worst(@needy) else search.factoring.best(@spare)
}

// Returns the columns to keep when no pick can be made, since none of them adds anything.
fn Missing.wanted(self, search: Search) -> List<Int> {
  proved require @is_within(search)

  if @needy.is_empty() { copies.distinct(search.readings, @spare) } else { search.spare() }
}

spec fn is_for(search: Search, readings: Table, request: Request) -> Bool {
  identical(search.readings, readings)
    and search.copy_accuracy is :within(tolerance)
    and identical(tolerance, request.tolerance)
}

// The column is omitted, and rebuilding it by its present weights wouldn't meet the tolerance.
spec fn misses(search: Search, index: Int, tolerance: F64) -> Bool {
  0 <= index < search.roles.size
    and not search.roles[index].is_chosen
    and not (search.error(index) <= tolerance)
}

// The column is barred and misses, and isn't a copy of a spare one that misses too.
spec fn needs_help(search: Search, index: Int, tolerance: F64) -> Bool {
  search.roles.get(index) is some(:barred)
    and misses(search, index, tolerance)
    and not any other in 0..search.roles.size {
      search.roles[other] is :spare
        and misses(search, other, tolerance)
        and copies.are_copies(search.readings, other, index)
    }
}

// The column is spare, and either it misses or a barred one needs help.
spec fn wants(search: Search, index: Int, tolerance: F64) -> Bool {
  search.roles.get(index) is some(:spare)
    and (misses(search, index, tolerance)
      or any other in 0..search.roles.size { needs_help(search, other, tolerance) })
}

// The next pick is for this column's sake.
spec fn is_target(search: Search, index: Int, tolerance: F64) -> Bool {
  (search.roles.get(index) is some(:spare)
      and search.factoring.adds_something(index)
      and is_loudest_miss(search, index, tolerance))
    or (loudest_meets(search, tolerance) and is_worst_barred(search, index, tolerance))
}

// The spare column that adds the most meets the tolerance, if any adds anything.
spec fn loudest_meets(search: Search, tolerance: F64) -> Bool {
  if search.factoring.best(search.spare()) is some(loudest) {
    not misses(search, loudest, tolerance)
  } else {
    true
  }
}

// The column misses, and no other that does adds more. If a barred one needs help, none at all
// does.
spec fn is_loudest_miss(search: Search, index: Int, tolerance: F64) -> Bool {
  misses(search, index, tolerance) and every other in 0..search.roles.size {
    if wants(search, other, tolerance) { not search.adds_more(other, index) }
  }
}

// The loudest spare column meets the tolerance, and this one does the most for the worst barred
// one.
spec fn is_best_help(search: Search, index: Int, tolerance: F64) -> Bool {
  (search.factoring.best(search.spare()) is some(loudest)
      and not misses(search, loudest, tolerance))
    and any target in 0..search.roles.size {
      is_worst_barred(search, target, tolerance) and helps_most(search, index, target)
    }
}

spec fn is_worst_barred(search: Search, index: Int, tolerance: F64) -> Bool {
  needs_help(search, index, tolerance) and every other in 0..search.roles.size {
    if needs_help(search, other, tolerance) {
      not (search.factoring.error_bounds(other).low > search.factoring.error_bounds(index).high)
    }
  }
}

// No spare column that adds something would leave the target less error, beyond rounding.
spec fn helps_most(search: Search, index: Int, target: Int) -> Bool {
  0 <= index < search.roles.size
    and 0 <= target < search.roles.size
    and every other in 0..search.roles.size {
      if search.roles[other] is :spare and search.factoring.adds_something(other) {
        not (search.factoring.leftover_with(target, index).low
          > search.factoring.leftover_with(target, other).high)
      }
    }
}

spec fn Missing.is_within(self, search: Search) -> Bool {
  (every index in @spare { 0 <= index < search.roles.size })
    and every index in @needy { 0 <= index < search.roles.size }
}

spec fn Missing.divides(self, search: Search, unmet: [Int]) -> Bool {
  @is_within(search) and every index, role in search.roles {
    @spare.has(index) == (role is :spare and unmet.has(index))
      and @needy.has(index)
        == (role is :barred
          and unmet.has(index)
          and not copies.is_among(search.readings, index, @spare))
  }
}
