// The search for the columns that stand for all.

import ./factoring { Factoring }
import ./request { Request, Role }
import ./rules
import ./selection { Selection, is_ascending_below, measured_error }
import ./tables { Table }

// A chosen column is in the factoring's basis, unless it adds nothing to those that are.
type Search { roles: List<Role>, factoring: Factoring }
  claim @factoring.total() == @roles.size
  claim every index in @factoring.basis { 0 <= index < @roles.size and @roles[index].is_chosen }

type Exchange { outgoing: Int, incoming: Int }

// In a shortfall, the allowed columns or rows ran out, and some error is still over the tolerance.
pub type Outcome<T: Owned> = met(T) | shortfall(T)

internal fn choose(
  readings: Table,
  request: Request,
  take roles: List<Role>,
) -> Outcome<Selection> {
  proved require roles.size == readings.columns.size and rules.is_valid(request, roles.size)
  proved require rules.marks(roles, request.required, request.barred)

  claim rules.answers(result, readings, request)

  // No column is picked once the tolerance is met, whether or not there have been swaps.
  claim before Search.pick(state) {
    any index in 0..state.roles.size { state.misses(readings, index, request.tolerance) }
  }

  claim before Search.keep_outright(state, unmet) {
    not state.can_pick()
      and every index in unmet { state.misses(readings, index, request.tolerance) }
  }

  // Nor is one swapped in, except for a weight that's over the caller's limit.
  claim before Search.swap(state, exchange) {
    state.calls_for(exchange, state.all_weights(), request.max_weight)
  }

  var search = Search.new(readings, roles)
  loop {
    invariant keeps_limits(old roles, search.roles)
    decreases spares(search.roles)

    spec spares_before = spares(search.roles)

    // Measuring one column is enough to see that more are needed, and is far cheaper than all.
    while search.likely_worst_misses(readings, request.tolerance) and search.pick() {
      invariant keeps_limits(old roles, search.roles) and spares(search.roles) <= spares_before
      decreases spares(search.roles)
    }

    // A swap can push an error back over the tolerance, so the measuring comes after.
    weights = search.swap_until_small(request.max_weight)
    found = Selection.measure(readings, search.chosen(), weights)
    unmet = found.unmet(request.tolerance)
    if unmet.is_empty() { return :met(found) }
    if not search.roles.has(:spare) { return :shortfall(found) }
    if not search.pick() { search.keep_outright(unmet) }
  }
}

// Picks until no spare column adds anything, whatever the errors are by then.
internal fn span(readings: Table, max_weight: F64, take roles: List<Role>) -> Selection {
  proved require roles.size == readings.columns.size and max_weight > 1.0

  claim result.total == readings.columns.size
  claim every index in 0..result.total {
    ((old roles)[index] is not :required or result.chosen.has(index))
      and ((old roles)[index] is not :barred or not result.chosen.has(index))
  }

  claim result.is_measured_on(readings)
  claim every column in result.omitted {
    every at in 0..result.chosen.size {
      (old roles)[column.index] is :barred
        or (old roles)[result.chosen[at]] is :required
        or column.weights[at].abs() <= max_weight
    }
  }

  claim if not (old roles).has(:spare) {
    every index in 0..result.total { (old roles)[index] is :barred or result.chosen.has(index) }
  }

  var search = Search.new(readings, roles)
  while search.pick() {
    invariant keeps_limits(old roles, search.roles) and spares(search.roles) <= spares(old roles)
    decreases spares(search.roles)
  }

  weights = search.swap_until_small(max_weight)
  Selection.measure(readings, search.chosen(), weights)
}

// No column has become required or barred, or has stopped being so.
spec fn keeps_limits(before: [Role], after: [Role]) -> Bool {
  after.size == before.size and every index in 0..before.size {
    (after[index] is :required) == (before[index] is :required)
      and (after[index] is :barred) == (before[index] is :barred)
  }
}

spec fn spares(roles: [Role]) -> Int { roles.count(role => role is :spare) }

// The column is omitted, and rebuilding it by its present weights wouldn't meet the tolerance.
spec fn Search.misses(self, readings: Table, index: Int, tolerance: F64) -> Bool {
  0 <= index < @roles.size
    and not @roles[index].is_chosen
    and not (measured_error(readings, index, @chosen(), @weights(index, @chosen())) <= tolerance)
}

// These are the weights that the omitted columns have now.
spec fn Search.has_weights(self, weights: [List<F64>]) -> Bool {
  weights.size == @roles.size and every index in 0..@roles.size {
    @roles[index].is_chosen or identical(weights[index], @weights(index, @chosen()))
  }
}

fn Search.new(readings: Table, take roles: List<Role>) -> Search {
  proved require roles.size == readings.columns.size

  claim result.roles == old roles

  var search = Search { roles, factoring: Factoring.new(readings) }
  given = search.chosen()
  for _ in given {
    if search.factoring.add_best(given) is none { break }
  }

  search
}

fn Search.indexes(self, matches: fn(Role) -> Bool) -> List<Int> {
  claim is_ascending_below(result, @roles.size)
  claim every index in 0..@roles.size { result.has(index) == matches(@roles[index]) }

  var indexes = List<Int>()
  for index, role in @roles {
    if matches(role) { indexes.push(index) }
  }

  indexes
}

fn Search.chosen(self) -> List<Int> { @indexes(role => role.is_chosen) }

// Says whether the omitted column with the largest estimate measures over the tolerance.
fn Search.likely_worst_misses(self, readings: Table, tolerance: F64) -> Bool {
  claim if result {
    any index in 0..@roles.size { @misses(readings, index, tolerance) }
  }

  omitted = @indexes(role => not role.is_chosen)
  worst = omitted.max_by(index => @factoring.estimate(index)) else return false
  chosen = @chosen()
  measured_error(readings, worst, chosen, @weights(worst, chosen)) > tolerance
}

spec fn Search.can_pick(self) -> Bool {
  any index in 0..@roles.size { @roles[index] is :spare and @factoring.adds_something(index) }
}

// This spare column adds something, and no other that does has a larger estimate.
spec fn Search.adds_most(self, index: Int) -> Bool {
  0 <= index < @roles.size
    and @roles[index] is :spare
    and @factoring.adds_something(index)
    and every other in 0..@roles.size {
      if @roles[other] is :spare and @factoring.adds_something(other) {
        not (@factoring.estimate(other) > @factoring.estimate(index))
      }
    }
}

// Picks the spare column that adds the most. Returns false if none adds anything.
fn Search.pick(edit self) -> Bool {
  claim keeps_limits(old @roles, @roles)
  claim if result { spares(@roles) < spares(old @roles) } else { identical(self, old self) }
  claim result == (old self).can_pick()
  claim if result {
    any index in 0..@roles.size {
      (old self).adds_most(index) and @roles == (old @roles).with_item_at(index, :picked)
    }
  }

  index = @factoring.add_best(@indexes(role => role is :spare)) else return false
  @roles[index] = :picked
  true
}

// Ends a search in which no spare column adds anything. A spare column that misses a tolerance
// finer than rounding can still meet it, by being chosen itself. A barred one can't, so it uses up
// the rest.
fn Search.keep_outright(edit self, unmet: [Int]) {
  proved require every index in unmet { 0 <= index < @roles.size and not @roles[index].is_chosen }

  proved require not unmet.is_empty() and @roles.has(:spare)

  claim keeps_limits(old @roles, @roles) and spares(@roles) < spares(old @roles)

  // Unless a barred column misses, just the columns that miss are kept.
  claim if every index in unmet { (old @roles)[index] is not :barred } {
    every index in 0..@roles.size {
      @roles[index] == if unmet.has(index) { Role.picked } else { (old @roles)[index] }
    }
  }

  is_short = unmet.any(index => @roles[index] is :barred)
  kept = if is_short { @indexes(role => role is :spare) } else { unmet.list() }
  for at, index in kept {
    invariant if at == 0 { @roles == old @roles } else { spares(@roles) < spares(old @roles) }

    @roles[index] = :picked
  }
}

// Returns every column's weights, once no swap is called for.
fn Search.swap_until_small(edit self, max_weight: F64) -> List<List<F64>> {
  proved require max_weight > 1.0

  claim keeps_limits(old @roles, @roles) and spares(@roles) <= spares(old @roles)
  claim @has_weights(result)
  claim @fits(result) and @needs_no_swap(result, max_weight, @roles.size)

  loop {
    decreases (spares(@roles), u64.max_value() - @factoring.volume_rank())

    weights = @all_weights()
    exchange = @best_exchange(weights, max_weight) else return weights
    @swap(exchange)
  }
}

// There's a list for each column, and an omitted one's has a weight for each chosen one.
spec fn Search.fits(self, weights: [List<F64>]) -> Bool {
  weights.size == @roles.size and every index in 0..@roles.size {
    @roles[index].is_chosen or weights[index].size == @chosen().size
  }
}

// None of the first `count` columns is a spare one with a weight over the limit on a picked one.
spec fn Search.needs_no_swap(self, weights: [List<F64>], limit: F64, count: Int) -> Bool {
  every index in 0..count {
    every at in 0..@chosen().size {
      if @roles[index] is :spare and @roles[@chosen()[at]] is :picked {
        weights[index][at].abs() <= limit
      }
    }
  }
}

// Finds the largest weight of a spare column on a picked one, if that's over the limit.
fn Search.best_exchange(self, weights: [List<F64>], max_weight: F64) -> Exchange? {
  proved require @fits(weights) and max_weight > 1.0

  claim if result is some(exchange) {
    @allows(exchange) and @calls_for(exchange, weights, max_weight)
  } else {
    @needs_no_swap(weights, max_weight, @roles.size)
  }

  chosen = @chosen()
  var best: Exchange? = none, largest = max_weight
  for incoming, role in @roles {
    if role is not :spare { continue }

    for at, outgoing in chosen {
      invariant if best is some(exchange) {
        @allows(exchange) and @calls_for(exchange, weights, max_weight) and largest >= max_weight
      } else {
        identical(largest, max_weight)
          and @needs_no_swap(weights, max_weight, incoming)
          and every done in 0..at {
            @roles[chosen[done]] is not :picked or weights[incoming][done].abs() <= max_weight
          }
      }

      size = weights[incoming][at].abs()
      if not (size <= largest) and @roles[outgoing] is :picked {
        best = Exchange { outgoing, incoming }

        // Every later weight would beat a NaN, even a 0 on a column that isn't in the basis.
        largest = if size.is_nan() { F64.infinity() } else { size }
      }
    }
  }

  best
}

spec fn Search.allows(self, exchange: Exchange) -> Bool {
  @roles.get(exchange.outgoing) is some(:picked) and @roles.get(exchange.incoming) is some(:spare)
}

// The incoming column's weight on the outgoing one is over the limit.
spec fn Search.calls_for(self, exchange: Exchange, weights: [List<F64>], limit: F64) -> Bool {
  any at in 0..@chosen().size {
    @chosen()[at] == exchange.outgoing and not (weights[exchange.incoming][at].abs() <= limit)
  }
}

// A swap multiplies the volume of the basis by at least the weight that called for it, so swaps
// can't go round in a circle. If the volume doesn't grow, the weight was over the limit only by
// rounding, and both columns are kept.
fn Search.swap(edit self, exchange: Exchange) {
  proved require @allows(exchange) and @factoring.basis.has(exchange.outgoing)

  claim keeps_limits(old @roles, @roles) and spares(@roles) <= spares(old @roles)
  claim spares(@roles) < spares(old @roles)
    or @factoring.volume_rank() > (old @factoring).volume_rank()
  claim @roles[exchange.incoming] is :picked and every index in 0..@roles.size {
    index == exchange.incoming or index == exchange.outgoing or @roles[index] == (old @roles)[index]
  }

  before = @factoring.volume_rank()
  @factoring.remove(exchange.outgoing)
  @roles[exchange.incoming] = :picked
  if @factoring.add(exchange.incoming) and @factoring.volume_rank() > before {
    @roles[exchange.outgoing] = :spare
  } else {
    _ = @factoring.add(exchange.outgoing)
  }
}

// Returns a column's weight on each chosen one. Those outside the basis get 0.
fn Search.weights(self, index: Int, chosen: [Int]) -> List<F64> {
  proved require 0 <= index < @roles.size and is_ascending_below(chosen, @roles.size)
  proved require every source in @factoring.basis { chosen.has(source) }

  claim never panics
  claim result.size == chosen.size
  claim every at, source in chosen { @factoring.basis.has(source) or result[at] == 0.0 }

  var weights = List.filled(chosen.size, 0.0)
  for at, weight in @factoring.weights(index) {
    source = @factoring.basis[at]
    weights[chosen.partition_point(other => other < source)] = weight
  }

  weights
}

// Returns each column's weights, which are empty if it's chosen.
fn Search.all_weights(self) -> List<List<F64>> {
  claim @fits(result) and @has_weights(result)

  chosen = @chosen()
  List.filled_by(@roles.size, index => {
    if @roles[index].is_chosen { List<F64>() } else { @weights(index, chosen) }
  })
}
