// The search for the columns that stand for all.

import ./copies
import ./factoring { Factoring }
import ./mending { Accuracy }
import ./outcome { Outcome }
import ./request { Request }
import ./roles { Role, count_chosen, keeps_limits, spares, spares_are_not_chosen, with_role }
import ./rules
import ./selection { Selection, is_ascending_below, measured_error }
import ./tables { Table }

// A chosen column is in the factoring's basis, unless it adds nothing to those that are.
internal type Search {
  internal readonly readings: read Table,
  internal readonly copy_accuracy: Accuracy,
  internal readonly roles: List<Role>,
  internal readonly cap: Int,
  internal readonly factoring: Factoring,
}
  claim @readings.columns.size == @roles.size and @factoring.total() == @roles.size and @cap >= 0
  claim every index in @factoring.basis { 0 <= index < @roles.size and @roles[index].is_chosen }

type Exchange { outgoing: Int, incoming: Int }

// An answer whose weights aren't rounded, and the cap that it was found under.
internal data Choice { outcome: Outcome<Selection>, cap: Int }

// Picks and swaps under the request's cap, or under a lower one if a swap has no room.
internal fn choose(readings: Table, request: Request, roles: [Role]) -> Choice {
  proved require rules.is_asked(readings, request, roles)

  spec most = request.most(roles.size)
  claim never panics
  claim count_chosen(roles) <= result.cap <= most and (result.cap == most or most < roles.size)
  claim rules.answers(result.outcome, readings, request.with_cap(result.cap))

  // It's the answer of the highest cap, up to the caller's, that has room for every swap.
  claim pick_and_swap(readings, request.with_cap(result.cap), roles) is some(outcome)
    and identical(result.outcome, outcome)
  claim every higher in (result.cap + 1)..=most {
    pick_and_swap(readings, request.with_cap(higher), roles) is none
  }

  var cap = request.most(roles.size)
  loop {
    invariant count_chosen(roles) <= cap <= most and (cap == most or most < roles.size)
    invariant every higher in (cap + 1)..=most {
      pick_and_swap(readings, request.with_cap(higher), roles) is none
    }

    decreases cap

    if pick_and_swap(readings, request.with_cap(cap), roles) is some(outcome) {
      return Choice { outcome, cap }
    }

    cap -= 1
  }
}

// Returns none if a swap would keep both its columns, and the cap has no room for that. The weights
// aren't rounded, whatever the request's decimals.
internal fn pick_and_swap(readings: Table, request: Request, roles: [Role]) -> Outcome<Selection>? {
  proved require rules.is_asked(readings, request, roles)

  claim never panics
  claim if result is some(outcome) {
    rules.answers(outcome, readings, request)
  } else {
    count_chosen(roles) < request.most(roles.size) < roles.size
  }

  // The cap is used up, unless the columns that would be kept together are too many for it.
  claim if result is some(:capped(found)) {
    found.chosen.size == request.most(roles.size)
      or (last Search.keep_outright(_, wanted) returned _
        and found.chosen.size + wanted.size > request.most(roles.size))
  }

  // Nothing is picked beyond the cap, to be given up later.
  claim before Search.pick(state, _) { count_chosen(state.roles) < request.most(roles.size) }

  // A column that meets the tolerance is picked only for the sake of a barred one that doesn't. So
  // none is picked once the tolerance is met, whether or not there have been swaps.
  claim before Search.pick(state, index) { state.wants(index, request.tolerance) }

  // It's the loudest of the columns that miss, or else the best helper of the worst barred one.
  claim before Search.pick(state, index) { state.factoring.adds_something(index) }
  claim before Search.pick(state, index) {
    state.is_loudest_miss(index, request.tolerance) or state.is_best_help(index, request.tolerance)
  }

  // Columns are kept outright on the same terms, and only when no pick can be made.
  claim before Search.keep_outright(state, wanted) {
    every index in 0..state.roles.size {
      if state.wants(index, request.tolerance) {
        not state.factoring.adds_something(index)
      } else {
        not wanted.has(index)
      }
    }
  }

  // A column is swapped in only for a weight that's over the caller's limit.
  claim before Search.swap(state, exchange) {
    state.calls_for(exchange, state.all_weights(), request.max_weight)
  }

  var search = Search.new(readings, roles.list(), :within(request.tolerance), request.cap)
  loop {
    invariant keeps_limits(roles, search.roles)
    invariant search.cap == request.most(roles.size) and search.room() >= 0
    decreases spares(search.roles)

    spec spares_before = spares(search.roles)

    while search.room() > 0 and search.obvious_pick(request.tolerance) is some(index) {
      invariant keeps_limits(roles, search.roles) and spares(search.roles) <= spares_before
      invariant search.cap == request.most(roles.size) and search.room() >= 0
      decreases spares(search.roles)

      _ = search.pick(index)
    }

    // A swap can push an error back over the tolerance, so the measuring comes after.
    weights = search.swap_until_small(request.max_weight)
    if search.room() < 0 { return none }

    // A faint helper can be swapped out again and again, and measuring all each time would be slow.
    if search.room() > 0 and search.obvious_pick(request.tolerance) is some(index) {
      _ = search.pick(index)
      continue
    }

    found = Selection.measure(readings, search.chosen(), weights)
    prove found.chosen.size == count_chosen(search.roles)
    prove rules.is_sound(found, readings, request)
    prove rules.no_copy_misses(found, readings, request.tolerance)
    prove search.roles.has(:spare) == not rules.has_run_out(found, request.barred)
    proof spares_are_not_chosen(search.roles)

    unmet = found.unmet(request.tolerance)
    prove every index in unmet { 0 <= index < search.roles.size }
    if unmet.is_empty() { return :met(found) }
    if not search.roles.has(:spare) { return :shortfall(found) }
    if search.room() == 0 { return :capped(found) }

    prove every index in 0..search.roles.size {
      unmet.has(index) == search.misses(index, request.tolerance)
    }

    // A spare column that misses can be chosen itself, and so rebuild its barred copies. Any other
    // barred one may need any of them.
    allowed = with_role(unmet, search.roles, :spare)
    needy = copies.unlike(readings, with_role(unmet, search.roles, :barred), allowed)
    prove every index in 0..search.roles.size {
      allowed.has(index)
        == (search.roles[index] is :spare and search.misses(index, request.tolerance))
    }

    prove every index in 0..search.roles.size {
      needy.has(index) == search.needs_help(index, request.tolerance)
    } by {
      search.finds_missing_copies(index, request.tolerance, allowed)
    }

    prove not (needy.is_empty() and allowed.is_empty())

    if search.factoring.worst(needy) is some(target) {
      prove search.is_worst_barred(target, request.tolerance)

      if search.factoring.best_helper(target, search.spare()) is some(index) {
        prove search.helps_most(index, target)
        _ = search.pick(index)
      } else {
        search.keep_outright(search.spare())
      }
    } else if search.factoring.best(allowed) is some(index) {
      _ = search.pick(index)
    } else {
      search.keep_outright(copies.distinct(readings, allowed))
    }

    // If the columns that are kept together don't all fit, the answer has none of them.
    if search.room() < 0 { return :capped(found) }
  }
}

// The column is omitted, and rebuilding it by its present weights wouldn't meet the tolerance.
spec fn Search.misses(self, index: Int, tolerance: F64) -> Bool {
  0 <= index < @roles.size and not @roles[index].is_chosen and not (@error(index) <= tolerance)
}

// The column is barred and misses, and isn't a copy of a spare one that misses too.
spec fn Search.needs_help(self, index: Int, tolerance: F64) -> Bool {
  @roles.get(index) is some(:barred)
    and @misses(index, tolerance)
    and not any other in 0..@roles.size {
      @roles[other] is :spare
        and @misses(other, tolerance)
        and copies.are_copies(@readings, other, index)
    }
}

proof fn Search.finds_missing_copies(self, index: Int, tolerance: F64, allowed: [Int]) {
  require every other in 0..@roles.size {
    allowed.has(other) == (@roles[other] is :spare and @misses(other, tolerance))
  }

  claim @needs_help(index, tolerance)
    == (@roles.get(index) is some(:barred)
      and @misses(index, tolerance)
      and not copies.is_among(@readings, index, allowed))
}

// The column is spare, and either it misses or a barred one needs help.
spec fn Search.wants(self, index: Int, tolerance: F64) -> Bool {
  @roles.get(index) is some(:spare)
    and (@misses(index, tolerance) or any other in 0..@roles.size { @needs_help(other, tolerance) })
}

// The first column is a spare one that adds something, and its estimate is the larger.
internal spec fn Search.adds_more(self, first: Int, second: Int) -> Bool {
  @roles.get(first) is some(:spare)
    and 0 <= second < @roles.size
    and @factoring.adds_something(first)
    and @factoring.estimate(first) > @factoring.estimate(second)
}

// The column misses, and no other that does adds more. If a barred one needs help, none at all
// does.
spec fn Search.is_loudest_miss(self, index: Int, tolerance: F64) -> Bool {
  @misses(index, tolerance) and every other in 0..@roles.size {
    if @wants(other, tolerance) { not @adds_more(other, index) }
  }
}

// The loudest spare column meets the tolerance, and this one does the most for the worst barred
// one.
spec fn Search.is_best_help(self, index: Int, tolerance: F64) -> Bool {
  (@factoring.best(@spare()) is some(loudest) and not @misses(loudest, tolerance))
    and any target in 0..@roles.size {
      @is_worst_barred(target, tolerance) and @helps_most(index, target)
    }
}

spec fn Search.is_worst_barred(self, index: Int, tolerance: F64) -> Bool {
  @needs_help(index, tolerance) and every other in 0..@roles.size {
    if @needs_help(other, tolerance) {
      not (@factoring.error_bounds(other).low > @factoring.error_bounds(index).high)
    }
  }
}

// No spare column that adds something would leave the target less error, beyond rounding.
spec fn Search.helps_most(self, index: Int, target: Int) -> Bool {
  0 <= index < @roles.size and 0 <= target < @roles.size and every other in 0..@roles.size {
    if @roles[other] is :spare and @factoring.adds_something(other) {
      not (@factoring.leftover_with(target, index).low
        > @factoring.leftover_with(target, other).high)
    }
  }
}

// These are the weights that the omitted columns have now.
internal spec fn Search.has_weights(self, weights: [List<F64>]) -> Bool {
  weights.size == @roles.size and every index in 0..@roles.size {
    @roles[index].is_chosen or identical(weights[index], @weights(index, @chosen()))
  }
}

internal fn Search.new(
  readings: Table,
  take roles: List<Role>,
  copy_accuracy: Accuracy,
  cap: Int? = none,
) -> Search {
  from readings
  proved require roles.size == readings.columns.size and (cap else 0) >= 0

  claim identical(result.readings, readings) and identical(result.copy_accuracy, copy_accuracy)
  claim result.roles == old roles and result.cap == (cap else readings.columns.size)

  var search = Search {
    readings,
    copy_accuracy,
    roles,
    cap: cap else readings.columns.size,
    factoring: Factoring.new(readings),
  }

  search.factoring.cover(search.chosen())
  search
}

fn Search.indexes(self, matches: fn(Role) -> Bool) -> List<Int> {
  claim is_ascending_below(result, @roles.size)
  claim every index in 0..@roles.size { result.has(index) == matches(@roles[index]) }
  claim result.size == @roles.count(matches)

  var indexes = List<Int>()
  for index, role in @roles {
    if matches(role) { indexes.push(index) }
  }

  indexes
}

internal fn Search.chosen(self) -> List<Int> { @indexes(role => role.is_chosen) }

// Returns how many more columns the cap allows, which is negative once too many have been kept.
internal fn Search.room(self) -> Int { @cap - count_chosen(@roles) }

internal fn Search.spare(self) -> List<Int> { @indexes(role => role is :spare) }

// Returns the loudest spare column if it misses, or else the best helper of the worst barred one if
// that does and has no spare copy. Measuring those two is far cheaper than measuring all.
fn Search.obvious_pick(self, tolerance: F64) -> Int? {
  claim if result is some(index) {
    @wants(index, tolerance)
      and @factoring.adds_something(index)
      and (@is_loudest_miss(index, tolerance) or @is_best_help(index, tolerance))
  }

  claim if result is none and @factoring.best(@spare()) is some(loudest) {
    not @misses(loudest, tolerance)
  }

  spare = @spare()
  loudest = try @factoring.best(spare)
  if not (@error(loudest) <= tolerance) { return loudest }

  worst = try @factoring.worst(@indexes(role => role is :barred))
  if @error(worst) <= tolerance { return none }
  if copies.place_among(@readings, worst, spare) is not none { return none }

  // It has no spare copy, so it's the worst of those that need help.
  prove @is_worst_barred(worst, tolerance)
  @factoring.best_helper(worst, spare)
}

fn Search.error(self, index: Int) -> F64 {
  proved require 0 <= index < @roles.size

  chosen = @chosen()
  measured_error(@readings, index, chosen, @weights(index, chosen))
}

// Chooses a spare column, and says whether it adds anything.
internal fn Search.pick(edit self, index: Int) -> Bool {
  proved require @roles.get(index) is some(:spare)

  claim keeps_limits(old @roles, @roles) and spares(@roles) == spares(old @roles) - 1
  claim @roles == (old @roles).with_item_at(index, :picked) and @room() == (old self).room() - 1

  @roles[index] = :picked
  @factoring.add(index)
}

// Chooses these spare columns, and leaves them out of the basis.
internal fn Search.keep_all(edit self, indexes: [Int]) {
  proved require every index in indexes { @roles.get(index) is some(:spare) }

  claim keeps_limits(old @roles, @roles) and @room() >= (old self).room() - indexes.size
  claim indexes.is_empty() or spares(@roles) < spares(old @roles)
  claim every index in 0..@roles.size {
    @roles[index] == if indexes.has(index) { :picked } else { (old @roles)[index] }
  }

  for at, index in indexes {
    invariant if at == 0 { @roles == old @roles } else { spares(@roles) < spares(old @roles) }

    @roles[index] = :picked
  }
}

// Puts the chosen column that adds the most in the basis, and says whether there was one.
internal fn Search.grow_basis(edit self) -> Bool {
  claim result or identical(self, old self)

  index = @factoring.best(@chosen()) else return false
  _ = @factoring.add(index)
  true
}

// Chooses among columns that seem to add nothing. If one makes a better basis, that may show what
// the rest add, so it's kept alone. Otherwise all are, which is how they meet a tolerance that's
// finer than rounding, and how a shortfall uses up the rest.
fn Search.keep_outright(edit self, wanted: [Int]) {
  proved require not wanted.is_empty()
  proved require every index in wanted { @roles.get(index) is some(:spare) }

  claim keeps_limits(old @roles, @roles) and spares(@roles) < spares(old @roles)
  claim every index in 0..@roles.size { wanted.has(index) or @roles[index] == (old @roles)[index] }
  claim count_chosen(@roles) <= count_chosen(old @roles) + wanted.size

  if @factoring.trade_in(wanted) is some(index) {
    @roles[index] = :picked
  } else {
    @keep_all(wanted)
  }
}

// Returns every column's weights, once no swap is called for or one has gone over the cap.
internal fn Search.swap_until_small(edit self, max_weight: F64) -> List<List<F64>> {
  proved require max_weight > 1.0

  claim keeps_limits(old @roles, @roles) and spares(@roles) <= spares(old @roles)
  claim @has_weights(result)
  claim (old @roles).has(:picked) or @roles == old @roles
  claim @fits(result) and (@room() < 0 or @needs_no_swap(result, max_weight, @roles.size))

  loop {
    decreases (spares(@roles), u64.max_value() - @factoring.volume_rank())

    weights = @all_weights()
    if @room() < 0 { return weights }
    exchange = @best_exchange(weights, max_weight) else return weights
    @swap(exchange)
  }
}

// There's a list for each column, and an omitted one's has a weight for each chosen one.
internal spec fn Search.fits(self, weights: [List<F64>]) -> Bool {
  weights.size == @roles.size and every index in 0..@roles.size {
    @roles[index].is_chosen or weights[index].size == @chosen().size
  }
}

// None of the first `count` columns is a spare one with a weight over the limit on a picked one.
internal spec fn Search.needs_no_swap(self, weights: [List<F64>], limit: F64, count: Int) -> Bool {
  every index in 0..count {
    every at in 0..@chosen().size {
      if @roles[index] is :spare and @roles[@chosen()[at]] is :picked {
        weights[index][at].abs() <= limit
      }
    }
  }
}

// Finds the largest weight of a spare column on a picked one, if that's over the limit.
fn Search.best_exchange(self, weights: [List<F64>], max_weight: F64) -> Exchange? {
  proved require @fits(weights) and max_weight > 1.0

  claim if result is some(exchange) {
    @allows(exchange) and @calls_for(exchange, weights, max_weight)
  } else {
    @needs_no_swap(weights, max_weight, @roles.size)
  }

  chosen = @chosen()
  var best: Exchange? = none, largest = max_weight
  for incoming, role in @roles {
    if role is not :spare { continue }

    for at, outgoing in chosen {
      invariant if best is some(exchange) {
        @allows(exchange) and @calls_for(exchange, weights, max_weight) and largest >= max_weight
      } else {
        identical(largest, max_weight)
          and @needs_no_swap(weights, max_weight, incoming)
          and every done in 0..at {
            @roles[chosen[done]] is not :picked or weights[incoming][done].abs() <= max_weight
          }
      }

      size = weights[incoming][at].abs()
      if not (size <= largest) and @roles[outgoing] is :picked {
        best = Exchange { outgoing, incoming }

        // Every later weight would beat a NaN, even a 0 on a column that isn't in the basis.
        largest = if size.is_nan() { F64.infinity() } else { size }
      }
    }
  }

  best
}

spec fn Search.allows(self, exchange: Exchange) -> Bool {
  @roles.get(exchange.outgoing) is some(:picked) and @roles.get(exchange.incoming) is some(:spare)
}

// The incoming column's weight on the outgoing one is over the limit.
spec fn Search.calls_for(self, exchange: Exchange, weights: [List<F64>], limit: F64) -> Bool {
  any at in 0..@chosen().size {
    @chosen()[at] == exchange.outgoing and not (weights[exchange.incoming][at].abs() <= limit)
  }
}

// A swap has to grow the volume of the basis, so swaps can't go round in a circle. If rounding
// hides that growth, both columns are kept.
fn Search.swap(edit self, exchange: Exchange) {
  proved require @allows(exchange) and @factoring.basis.has(exchange.outgoing)

  claim keeps_limits(old @roles, @roles) and spares(@roles) <= spares(old @roles)
  claim spares(@roles) < spares(old @roles)
    or @factoring.volume_rank() > (old @factoring).volume_rank()
  claim @roles[exchange.incoming] is :picked and every index in 0..@roles.size {
    index == exchange.incoming or index == exchange.outgoing or @roles[index] == (old @roles)[index]
  }

  @roles[exchange.incoming] = :picked
  if @factoring.replace(exchange.outgoing, exchange.incoming) {
    @roles[exchange.outgoing] = :spare
  } else {
    @factoring.cover(@chosen())
  }
}

// Returns a column's least-squares weight on each chosen one. Those outside the basis get 0.
internal fn Search.fit(self, index: Int, chosen: [Int]) -> List<F64> {
  proved require 0 <= index < @roles.size and is_ascending_below(chosen, @roles.size)
  proved require every source in @factoring.basis { chosen.has(source) }

  claim never panics
  claim result.size == chosen.size
  claim every at, source in chosen { @factoring.basis.has(source) or result[at] == 0.0 }

  var weights = List.filled(chosen.size, 0.0)
  for at, weight in @factoring.weights(index) {
    source = @factoring.basis[at]
    weights[chosen.partition_point(other => other < source)] = weight
  }

  weights
}

// Returns the weights of least squares, unless the column is a copy that has to be mended.
fn Search.weights(self, index: Int, chosen: [Int]) -> List<F64> {
  proved require 0 <= index < @roles.size and is_ascending_below(chosen, @roles.size)
  proved require every source in @factoring.basis { chosen.has(source) }

  claim never panics
  claim result.size == chosen.size
  claim every at, source in chosen { @factoring.basis.has(source) or result[at].abs() <= 1.0 }
  claim if @copy_accuracy.allows(0.0) and copies.is_among(@readings, index, chosen) {
    @copy_accuracy.allows(measured_error(@readings, index, chosen, result))
  }

  mending.weights(@readings, index, chosen, @fit(index, chosen), @copy_accuracy)
}

// Returns each column's weights, which are empty if it's chosen.
fn Search.all_weights(self) -> List<List<F64>> {
  claim @fits(result) and @has_weights(result)

  chosen = @chosen()
  List.filled_by(@roles.size, index => {
    if @roles[index].is_chosen { List<F64>() } else { @weights(index, chosen) }
  })
}
