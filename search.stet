// A choice of columns in the making, and the picks and swaps that change it. Its callers decide
// which to make.

import ./copies
import ./factoring { Factoring }
import ./mending { Accuracy }
import ./roles { Role, count_chosen, keeps_limits, spares, with_all_picked }
import ./selection { is_ascending_below, measured_error }
import ./tables { Table }

// A chosen column is in the factoring's basis, unless it adds nothing to those that are.
internal type Search {
  internal readonly readings: read Table,
  internal readonly copy_accuracy: Accuracy,
  internal readonly roles: List<Role>,
  internal readonly cap: Int,
  chosen_count: Size,
  internal readonly factoring: Factoring,
}
  claim @readings.columns.size == @roles.size and @factoring.total() == @roles.size and @cap >= 0
  claim @chosen_count == count_chosen(@roles)
  claim every index in @factoring.basis { 0 <= index < @roles.size and @roles[index].is_chosen }

internal type Exchange { outgoing: Int, incoming: Int }

internal fn Search.new(
  readings: Table,
  take roles: List<Role>,
  copy_accuracy: Accuracy,
  cap: Int? = none,
) -> Search {
  from readings
  proved require roles.size == readings.columns.size and (cap else 0) >= 0

  claim identical(result.readings, readings) and identical(result.copy_accuracy, copy_accuracy)
  claim result.roles == old roles and result.cap == (cap else readings.columns.size)

  var search = Search {
    readings,
    copy_accuracy,
    chosen_count: count_chosen(roles),
    roles,
    cap: cap else readings.columns.size,
    factoring: Factoring.new(readings),
  }

  search.factoring.cover(search.chosen())
  search
}

internal fn Search.indexes(self, matches: fn(Role) -> Bool) -> List<Int> {
  claim is_ascending_below(result, @roles.size)
  claim every index in 0..@roles.size { result.has(index) == matches(@roles[index]) }
  claim result.size == @roles.count(matches)

  var indexes = List<Int>()
  for index, role in @roles {
    if matches(role) { indexes.push(index) }
  }

  indexes
}

internal fn Search.chosen(self) -> List<Int> { @indexes(role => role.is_chosen) }

// Returns how many more columns the cap allows, which is negative once too many have been kept.
internal fn Search.room(self) -> Int {
  claim result == @cap - count_chosen(@roles)

  @cap - @chosen_count
}

internal fn Search.spare(self) -> List<Int> { @indexes(role => role is :spare) }

// The first column is a spare one that adds something, and its estimate is the larger.
internal spec fn Search.adds_more(self, first: Int, second: Int) -> Bool {
  @roles.get(first) is some(:spare)
    and 0 <= second < @roles.size
    and @factoring.adds_something(first)
    and @factoring.estimate(first) > @factoring.estimate(second)
}

// Chooses a spare column, and says whether it adds anything.
internal fn Search.pick(edit self, index: Int) -> Bool {
  proved require @roles.get(index) is some(:spare)

  claim keeps_limits(old @roles, @roles) and spares(@roles) == spares(old @roles) - 1
  claim @roles == (old @roles).with_item_at(index, :picked) and @room() == (old self).room() - 1

  @roles[index] = :picked
  @chosen_count += 1
  @factoring.add(index)
}

// Chooses every spare column, and leaves them out of the basis.
internal fn Search.keep_all(edit self) {
  claim keeps_limits(old @roles, @roles) and not @roles.has(:spare)
  claim @room() == (old self).room() - spares(old @roles)

  @roles = with_all_picked(@roles)
  @chosen_count = count_chosen(@roles)
}

// Puts the chosen column that adds the most in the basis, and says whether there was one.
internal fn Search.grow_basis(edit self) -> Bool {
  claim result or identical(self, old self)

  index = @factoring.best(@chosen()) else return false
  _ = @factoring.add(index)
  true
}

// Chooses among columns that seem to add nothing. If one makes a better basis, that may show what
// the rest add, so it's kept alone. Otherwise all are, which is how they meet a tolerance that's
// finer than rounding, and how a shortfall uses up the rest.
internal fn Search.keep_outright(edit self, wanted: [Int]) {
  proved require not wanted.is_empty()
  proved require every index in wanted { @roles.get(index) is some(:spare) }

  claim keeps_limits(old @roles, @roles) and spares(@roles) < spares(old @roles)
  claim every index in 0..@roles.size { wanted.has(index) or @roles[index] == (old @roles)[index] }
  claim count_chosen(@roles) <= count_chosen(old @roles) + wanted.size

  kept: List<Int> = if @factoring.trade_in(wanted) is some(index) { [index] } else { wanted.list() }
  for at, index in kept {
    invariant if at == 0 { @roles == old @roles } else { spares(@roles) < spares(old @roles) }

    @roles[index] = :picked
  }

  @chosen_count = count_chosen(@roles)
}

// Returns every column's weights, once no swap is called for or one has gone over the cap.
internal fn Search.swap_until_small(edit self, max_weight: F64) -> List<List<F64>> {
  proved require max_weight > 1.0

  claim keeps_limits(old @roles, @roles) and spares(@roles) <= spares(old @roles)
  claim @has_weights(result)
  claim (old @roles).has(:picked) or @roles == old @roles
  claim @fits(result) and (@room() < 0 or @needs_no_swap(result, max_weight, @roles.size))

  loop {
    decreases (spares(@roles), u64.max_value() - @factoring.volume_rank())

    weights = @all_weights()
    if @room() < 0 { return weights }
    exchange = @best_exchange(weights, max_weight) else return weights
    @swap(exchange)
  }
}

// There's a list for each column, and an omitted one's has a weight for each chosen one.
internal spec fn Search.fits(self, weights: [List<F64>]) -> Bool {
  weights.size == @roles.size and every index in 0..@roles.size {
    @roles[index].is_chosen or weights[index].size == @chosen().size
  }
}

// None of the first `count` columns is a spare one with a weight over the limit on a picked one.
internal spec fn Search.needs_no_swap(self, weights: [List<F64>], limit: F64, count: Int) -> Bool {
  every index in 0..count {
    every at in 0..@chosen().size {
      if @roles[index] is :spare and @roles[@chosen()[at]] is :picked {
        weights[index][at].abs() <= limit
      }
    }
  }
}

// Finds the largest weight of a spare column on a picked one, if that's over the limit.
fn Search.best_exchange(self, weights: [List<F64>], max_weight: F64) -> Exchange? {
  proved require @fits(weights) and max_weight > 1.0

  claim if result is some(exchange) {
    @allows(exchange) and @calls_for(exchange, weights, max_weight)
  } else {
    @needs_no_swap(weights, max_weight, @roles.size)
  }

  chosen = @chosen()
  var best: Exchange? = none, largest = max_weight
  for incoming, role in @roles {
    if role is not :spare { continue }

    for at, outgoing in chosen {
      invariant if best is some(exchange) {
        @allows(exchange) and @calls_for(exchange, weights, max_weight) and largest >= max_weight
      } else {
        identical(largest, max_weight)
          and @needs_no_swap(weights, max_weight, incoming)
          and every done in 0..at {
            @roles[chosen[done]] is not :picked or weights[incoming][done].abs() <= max_weight
          }
      }

      size = weights[incoming][at].abs()
      if not (size <= largest) and @roles[outgoing] is :picked {
        best = Exchange { outgoing, incoming }

        // Every later weight would beat a NaN, even a 0 on a column that isn't in the basis.
        largest = if size.is_nan() { F64.infinity() } else { size }
      }
    }
  }

  best
}

spec fn Search.allows(self, exchange: Exchange) -> Bool {
  @roles.get(exchange.outgoing) is some(:picked) and @roles.get(exchange.incoming) is some(:spare)
}

// The incoming column's weight on the outgoing one is over the limit.
internal spec fn Search.calls_for(
  self,
  exchange: Exchange,
  weights: [List<F64>],
  limit: F64,
) -> Bool {
  any at in 0..@chosen().size {
    @chosen()[at] == exchange.outgoing and not (weights[exchange.incoming][at].abs() <= limit)
  }
}

// A swap has to grow the volume of the basis, so swaps can't go round in a circle. If rounding
// hides that growth, both columns are kept.
internal fn Search.swap(edit self, exchange: Exchange) {
  proved require @allows(exchange) and @factoring.basis.has(exchange.outgoing)

  claim keeps_limits(old @roles, @roles) and spares(@roles) <= spares(old @roles)
  claim spares(@roles) < spares(old @roles)
    or @factoring.volume_rank() > (old @factoring).volume_rank()
  claim @roles[exchange.incoming] is :picked and every index in 0..@roles.size {
    index == exchange.incoming or index == exchange.outgoing or @roles[index] == (old @roles)[index]
  }

  @roles[exchange.incoming] = :picked
  if @factoring.replace(exchange.outgoing, exchange.incoming) {
    @roles[exchange.outgoing] = :spare
  } else {
    @chosen_count += 1
    @factoring.cover(@chosen())
  }
}

// Returns a column's least-squares weight on each chosen one. Those outside the basis get 0.
internal fn Search.fit(self, index: Int, chosen: [Int]) -> List<F64> {
  proved require 0 <= index < @roles.size and is_ascending_below(chosen, @roles.size)
  proved require every source in @factoring.basis { chosen.has(source) }

  claim never panics
  claim result.size == chosen.size
  claim every at, source in chosen { @factoring.basis.has(source) or result[at] == 0.0 }

  var weights = List.filled(chosen.size, 0.0)
  for at, weight in @factoring.weights(index) {
    source = @factoring.basis[at]
    weights[chosen.partition_point(other => other < source)] = weight
  }

  weights
}

// Returns the weights of least squares, unless the column is a copy that has to be mended.
fn Search.weights(self, index: Int, chosen: [Int]) -> List<F64> {
  proved require 0 <= index < @roles.size and is_ascending_below(chosen, @roles.size)
  proved require every source in @factoring.basis { chosen.has(source) }

  claim never panics
  claim result.size == chosen.size
  claim every at, source in chosen { @factoring.basis.has(source) or result[at].abs() <= 1.0 }
  claim if @copy_accuracy.allows(0.0) and copies.is_among(@readings, index, chosen) {
    @copy_accuracy.allows(measured_error(@readings, index, chosen, result))
  }

  mending.weights(@readings, index, chosen, @fit(index, chosen), @copy_accuracy)
}

internal fn Search.error(self, index: Int) -> F64 {
  proved require 0 <= index < @roles.size

  chosen = @chosen()
  measured_error(@readings, index, chosen, @weights(index, chosen))
}

// Returns each column's weights, which are empty if it's chosen.
internal fn Search.all_weights(self) -> List<List<F64>> {
  claim @fits(result) and @has_weights(result)

  chosen = @chosen()
  List.filled_by(@roles.size, index => {
    if @roles[index].is_chosen { List<F64>() } else { @weights(index, chosen) }
  })
}

// These are the weights that the omitted columns have now.
internal spec fn Search.has_weights(self, weights: [List<F64>]) -> Bool {
  weights.size == @roles.size and every index in 0..@roles.size {
    @roles[index].is_chosen or identical(weights[index], @weights(index, @chosen()))
  }
}
