// The search for the columns that stand for all.

import ./factoring { Factoring }
import ./request { Request, Role }
import ./selection { Selection, measured_error }
import ./tables { Table }

// A chosen column is in the factoring's basis, unless it adds nothing to those that are.
type Search { roles: List<Role>, factoring: Factoring }

internal fn choose(readings: Table, request: Request, take roles: List<Role>) -> Selection {
  var search = Search { roles, factoring: Factoring.new(readings) }
  loop {
    // Measuring one column is enough to see that more are needed, and is far cheaper than all.
    while search.likely_worst_misses(readings, request.tolerance) and search.pick() {}

    found = Selection.measure(readings, search.chosen(), search.all_weights())
    unmet = found.unmet(request.tolerance)
    if unmet.is_empty() { return found }
    if not search.pick() { search.keep_outright(unmet) }
  }
}

fn Search.indexes(self, matches: fn(Role) -> Bool) -> List<Int> {
  var indexes = List<Int>()
  for index, role in @roles {
    if matches(role) { indexes.push(index) }
  }

  indexes
}

fn Search.chosen(self) -> List<Int> { @indexes(role => role.is_chosen) }

// Says whether the omitted column with the largest estimate measures over the tolerance.
fn Search.likely_worst_misses(self, readings: Table, tolerance: F64) -> Bool {
  omitted = @indexes(role => not role.is_chosen)
  worst = omitted.max_by(index => @factoring.estimate(index)) else return false
  chosen = @chosen()
  measured_error(readings, worst, chosen, @weights(worst, chosen)) > tolerance
}

// Picks the spare column that adds the most, or the first of them if they tie. Returns false if
// none adds anything.
fn Search.pick(edit self) -> Bool {
  for index in @most_adding_first(@indexes(role => role is :spare)) {
    if @factoring.add(index) {
      @roles[index] = :picked
      return true
    }
  }

  false
}

fn Search.most_adding_first(self, indexes: [Int]) -> List<Int> {
  indexes.sorted_by(index => -@factoring.estimate(index))
}

// Once no spare column adds anything, a column can still miss a tolerance that's finer than
// rounding. Then it meets it only by being chosen itself.
fn Search.keep_outright(edit self, unmet: [Int]) {
  for index in unmet { @roles[index] = :picked }
}

// Returns a column's weight on each chosen one. Those outside the basis get 0.
fn Search.weights(self, index: Int, chosen: [Int]) -> List<F64> {
  var weights = List.filled(chosen.size, 0.0)
  for at, weight in @factoring.weights(index) {
    source = @factoring.basis[at]
    weights[chosen.partition_point(other => other < source)] = weight
  }

  weights
}

// Returns each column's weights, which are empty if it's chosen.
fn Search.all_weights(self) -> List<List<F64>> {
  chosen = @chosen()
  List.filled_by(@roles.size, index => {
    if @roles[index].is_chosen { List<F64>() } else { @weights(index, chosen) }
  })
}
