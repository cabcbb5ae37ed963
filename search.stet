// The search for the columns that stand for all.

import ./factoring { Factoring }
import ./request { Request, Role }
import ./selection { Selection, measured_error }
import ./tables { Table }

// A chosen column is in the factoring's basis, unless it adds nothing to those that are.
type Search { roles: List<Role>, factoring: Factoring }
type Exchange { outgoing: Int, incoming: Int }

// In a shortfall, the allowed columns or rows ran out, and some error is still over the tolerance.
pub type Outcome<T: Owned> = met(T) | shortfall(T)

internal fn choose(
  readings: Table,
  request: Request,
  take roles: List<Role>,
) -> Outcome<Selection> {
  var search = Search.new(readings, roles)
  loop {
    // Measuring one column is enough to see that more are needed, and is far cheaper than all.
    while search.likely_worst_misses(readings, request.tolerance) and search.pick() {}

    // A swap can push an error back over the tolerance, so the measuring comes after.
    weights = search.swap_until_small(request.max_weight)
    found = Selection.measure(readings, search.chosen(), weights)
    unmet = found.unmet(request.tolerance)
    if unmet.is_empty() { return :met(found) }
    if not search.roles.has(:spare) { return :shortfall(found) }
    if not search.pick() { search.keep_outright(unmet) }
  }
}

// Picks until no spare column adds anything, whatever the errors are by then.
internal fn span(readings: Table, max_weight: F64, take roles: List<Role>) -> Selection {
  var search = Search.new(readings, roles)
  while search.pick() {}

  weights = search.swap_until_small(max_weight)
  Selection.measure(readings, search.chosen(), weights)
}

fn Search.new(readings: Table, take roles: List<Role>) -> Search {
  var search = Search { roles, factoring: Factoring.new(readings) }
  given = search.chosen()
  while search.add_best(given) is not none {}
  search
}

fn Search.indexes(self, matches: fn(Role) -> Bool) -> List<Int> {
  var indexes = List<Int>()
  for index, role in @roles {
    if matches(role) { indexes.push(index) }
  }

  indexes
}

fn Search.chosen(self) -> List<Int> { @indexes(role => role.is_chosen) }

// Says whether the omitted column with the largest estimate measures over the tolerance.
fn Search.likely_worst_misses(self, readings: Table, tolerance: F64) -> Bool {
  omitted = @indexes(role => not role.is_chosen)
  worst = omitted.max_by(index => @factoring.estimate(index)) else return false
  chosen = @chosen()
  measured_error(readings, worst, chosen, @weights(worst, chosen)) > tolerance
}

// Picks the spare column that adds the most. Returns false if none adds anything.
fn Search.pick(edit self) -> Bool {
  index = @add_best(@indexes(role => role is :spare)) else return false
  @roles[index] = :picked
  true
}

// Puts the candidate that adds the most in the basis, or the first of them if they tie.
fn Search.add_best(edit self, candidates: [Int]) -> Int? {
  for index in candidates.sorted_by(index => -@factoring.estimate(index)) {
    if @factoring.add(index) { return index }
  }

  none
}

// Ends a search in which no spare column adds anything. A spare column that misses a tolerance
// finer than rounding can still meet it, by being chosen itself. A barred one can't, so it uses up
// the rest.
fn Search.keep_outright(edit self, unmet: [Int]) {
  is_short = unmet.any(index => @roles[index] is :barred)
  for index in if is_short { @indexes(role => role is :spare) } else { unmet.list() } {
    @roles[index] = :picked
  }
}

// Returns every column's weights, once no swap is called for.
fn Search.swap_until_small(edit self, max_weight: F64) -> List<List<F64>> {
  loop {
    weights = @all_weights()
    exchange = @best_exchange(weights, max_weight) else return weights
    @swap(exchange)
  }
}

// Finds the largest weight of a spare column on a picked one, if that's over the limit.
fn Search.best_exchange(self, weights: [List<F64>], max_weight: F64) -> Exchange? {
  chosen = @chosen()
  var best: Exchange? = none, largest = max_weight
  for incoming, role in @roles {
    if role is not :spare { continue }

    for at, outgoing in chosen {
      size = weights[incoming][at].abs()
      if not (size <= largest) and @roles[outgoing] is :picked {
        best = Exchange { outgoing, incoming }
        largest = size
      }
    }
  }

  best
}

// A swap multiplies the volume of the basis by at least the weight that called for it, so swaps
// can't go round in a circle. If the volume doesn't grow, the weight was over the limit only by
// rounding, and both columns are kept.
fn Search.swap(edit self, exchange: Exchange) {
  before = @factoring.log_volume()
  @factoring.remove(exchange.outgoing)
  @roles[exchange.incoming] = :picked
  if @factoring.add(exchange.incoming) and @factoring.log_volume() > before {
    @roles[exchange.outgoing] = :spare
  } else {
    _ = @factoring.add(exchange.outgoing)
  }
}

// Returns a column's weight on each chosen one. Those outside the basis get 0.
fn Search.weights(self, index: Int, chosen: [Int]) -> List<F64> {
  var weights = List.filled(chosen.size, 0.0)
  for at, weight in @factoring.weights(index) {
    source = @factoring.basis[at]
    weights[chosen.partition_point(other => other < source)] = weight
  }

  weights
}

// Returns each column's weights, which are empty if it's chosen.
fn Search.all_weights(self) -> List<List<F64>> {
  chosen = @chosen()
  List.filled_by(@roles.size, index => {
    if @roles[index].is_chosen { List<F64>() } else { @weights(index, chosen) }
  })
}
