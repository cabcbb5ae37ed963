// A QR factoring of a table against a basis, which is a list of its own columns.
//
// Every column goes through the same orthogonal steps. With k columns in the basis, a column's
// first k values are its coordinates in their span, and the rest are what they can't rebuild.

import ./decimals { Decimals, nearest }
import ./roundoff { Account, Bounds, Exposure }
import ./tables { Table }
import ./vectors

// Rounding grows with the weights, so on a nearly dependent basis it can hide all that a column
// adds. Any weight that's well over 1 shows the way to a better basis.
const large_weight = 2.0

// A column is stored divided by 2^exponent, and its leftover and exposure are in those units too.
type Column { values: List<F64>, exponent: Int, leftover: F64, exposure: Exposure }

type Helper { index: Int, left: Bounds }

internal type Factoring {
  row_count: Size,
  account: Account,
  columns: List<Column>,
  internal readonly basis: List<Int>,
}
  claim every column in @columns {
    column.values.size == @row_count and -1000 <= column.exponent <= 1000
  }
  claim every index in @basis { 0 <= index < @columns.size and @basis.count_of(index) == 1 }

  // Once the basis has a column for each row, nothing is left over, so it can't grow any more.
  claim @basis.size <= @row_count
  claim @basis.size < @row_count or every column in @columns { column.leftover == 0.0 }

internal spec fn Factoring.total(self) -> Int { @columns.size }

internal fn Factoring.new(readings: Table) -> Factoring {
  claim never panics
  claim result.total() == readings.columns.size and result.basis.is_empty()

  columns = readings.columns.map(original => {
    var values = copy original
    exponent = vectors.normalize(edit values)
    length = vectors.length(values)
    Column { values, exponent, leftover: length, exposure: Exposure { length } }
  })

  Factoring { row_count: readings.row_count, account: Account.of(readings), columns, basis: [] }
}

// Returns the root mean square of what the basis can't rebuild of a column. Apart from rounding,
// that's the column's error.
internal fn Factoring.estimate(self, index: Int) -> F64 {
  require 0 <= index < @columns.size

  claim never panics

  column = @columns[index]
  if column.leftover == 0.0 { return 0.0 }
  (column.leftover / F64(@row_count).sqrt()).ldexp(column.exponent)
}

// Returns the least-squares weights that rebuild a column, in the order of the basis.
internal fn Factoring.weights(self, index: Int) -> List<F64> {
  require 0 <= index < @columns.size

  claim never panics
  claim result.size == @basis.size

  var weights = @scaled_weights(index)
  for at, source in @basis {
    weights[at] = weights[at].ldexp(@columns[index].exponent - @columns[source].exponent)
  }

  weights
}

fn Factoring.scaled_weights(self, index: Int) -> List<F64> {
  require 0 <= index < @columns.size

  claim never panics
  claim result.size == @basis.size

  var weights = copy @columns[index].values[..@basis.size]
  for at, source in reverse @basis {
    values = @columns[source].values
    weight = weights[at] / values[at]
    weights[at] = weight
    vectors.add_multiple(edit weights[..at], -weight, values[..at])
  }

  weights
}

// Takes a value for each column of the basis, and returns what every column's weights make of them.
// That needs only one triangular solve, where the weights would need one for each column.
internal fn Factoring.expand(self, values: [F64]) -> List<F64> {
  proved require values.size == @basis.size

  claim never panics
  claim result.size == @total()

  var coordinates = List.filled(@basis.size, 0.0)
  for at, source in @basis {
    column = @columns[source]
    known = vectors.dot(coordinates[..at], column.values[..at])
    coordinates[at] = (values[at].ldexp(-column.exponent) - known) / column.values[at]
  }

  var all = @columns.map(column => {
    vectors.dot(coordinates, column.values[..@basis.size]).ldexp(column.exponent)
  })

  for at, source in @basis { all[source] = values[at] }
  all
}

// Says whether a column has more left over than rounding could explain.
internal fn Factoring.adds_something(self, index: Int) -> Bool {
  require 0 <= index < @columns.size

  claim never panics

  column = @columns[index]
  if column.leftover == 0.0 or @basis.has(index) { return false }

  var combined = column.exposure
  for at, weight in @scaled_weights(index) {
    combined.add_term(weight, @columns[@basis[at]].exposure)
  }

  @account.is_real(column.leftover, column.exposure, combined, @basis.size)
}

fn Factoring.doubt(self, column: Column) -> F64 { @account.doubt(column.leftover, column.exposure) }

// Puts a column in the basis by a reflection. One that adds nothing is left out, since it would
// give the others huge weights on its rounding errors. Returns whether it went in.
internal fn Factoring.add(edit self, index: Int) -> Bool {
  require 0 <= index < @columns.size

  claim never panics
  claim @total() == (old self).total()
  claim @basis == if result { old @basis + [index] } else { old @basis }
  claim result == (old self).adds_something(index)
  claim result or identical(self, old self)

  if not @adds_something(index) { return false }

  rank = @basis.size
  edit pivot = @columns[index]
  reflection = @account.reflection(pivot.values[rank..], pivot.leftover)
  pivot.values[rank..].fill(0.0)
  pivot.values[rank] = reflection.diagonal
  pivot.leftover = 0.0
  @account.tally_reflection(edit pivot.exposure, reflection, 1.0, pivot.leftover)

  for at, edit column in @columns {
    invariant rank + 1 < @row_count or every done in 0..at { @columns[done].leftover == 0.0 }

    if column.leftover == 0.0 { continue }

    along = reflection.apply(edit column.values[rank..])

    // Subtracting a square from the old length would be quicker, but loses the small lengths.
    column.leftover = vectors.length(column.values[rank + 1..])
    @account.tally_reflection(edit column.exposure, reflection, along, column.leftover)
  }

  @basis.push(index)
  true
}

// Returns the candidate that adds the most, or the first of them if they tie.
internal fn Factoring.best(self, candidates: [Int]) -> Int? {
  proved require every index in candidates { 0 <= index < @total() }

  claim never panics
  claim if result is some(index) { candidates.has(index) and @adds_something(index) }
  claim every other in candidates {
    if @adds_something(other) {
      result is some(index) and not (@estimate(other) > @estimate(index))
    }
  }

  for index in candidates.sorted_by(index => -@estimate(index)) {
    if @adds_something(index) { return index }
  }

  none
}

internal fn Factoring.error_bounds(self, index: Int) -> Bounds {
  require 0 <= index < @columns.size

  claim never panics
  claim not (result.low > result.high)

  column = @columns[index]
  doubt = (@doubt(column) / F64(@row_count).sqrt()).ldexp(column.exponent)
  Bounds.around(@estimate(index), doubt)
}

// Returns the candidate with the largest error, or the first of them if they tie.
internal fn Factoring.worst(self, candidates: [Int]) -> Int? {
  proved require every index in candidates { 0 <= index < @total() }

  claim never panics
  claim if result is some(index) { candidates.has(index) } else { candidates.is_empty() }
  claim every other in candidates {
    result is some(index) and not (@error_bounds(other).low > @error_bounds(index).high)
  }

  var floor = -F64.infinity()
  for at, index in candidates {
    invariant every other in candidates[..at] { not (@error_bounds(other).low > floor) }
    invariant floor == -F64.infinity()
      or any other in candidates { @error_bounds(other).low == floor }

    low = @error_bounds(index).low
    if low > floor { floor = low }
  }

  candidates.first_where(index => not (floor > @error_bounds(index).high))
}

// Returns what would be left over of `target`, in its stored units, with `helper` in the basis too.
// With decimals, that's by weights that are rounded to them.
internal fn Factoring.leftover_with(
  self,
  target: Int,
  helper: Int,
  decimals: Decimals? = none,
) -> Bounds {
  require 0 <= target < @columns.size and 0 <= helper < @columns.size

  claim never panics
  claim not (result.low > result.high)

  column = @columns[target]
  source = @columns[helper]
  if source.leftover == 0.0 { return Bounds.around(column.leftover, @doubt(column)) }

  rank = @basis.size
  along = vectors.dot(column.values[rank..], source.values[rank..]) / source.leftover
  weight = along / source.leftover

  leftover = if decimals is some(places) {
    @rounded_leftover(target, helper, weight, places)
  } else if along.abs() < 0.5 * column.leftover {
    // Subtracting a square is quicker, but would lose a length that's far below the old one.
    ((column.leftover - along) * (column.leftover + along)).sqrt()
  } else {
    var rest = copy column.values[rank..]
    vectors.add_multiple(edit rest, -weight, source.values[rank..])
    vectors.length(rest)
  }

  Bounds.around(leftover, @doubt(column) + weight.abs() * @doubt(source))
}

// Returns what's left of `target` by rounded weights on the basis and on a helper, given its scaled
// least-squares weight on that helper.
fn Factoring.rounded_leftover(
  self,
  target: Int,
  helper: Int,
  share: F64,
  decimals: Decimals,
) -> F64 {
  require 0 <= target < @columns.size and 0 <= helper < @columns.size

  claim never panics

  var weights = @scaled_weights(target)
  vectors.add_multiple(edit weights, -share, @scaled_weights(helper))
  weights.push(share)

  var rest = copy @columns[target].values
  for at, index in @basis + [helper] {
    source = @columns[index]
    shift = @columns[target].exponent - source.exponent
    weight = nearest(weights[at].ldexp(shift), decimals).ldexp(-shift)

    // A column of the basis has only zeros below its own place.
    end = if at < @basis.size { at + 1 } else { @row_count }
    vectors.add_multiple(edit rest[..end], -weight, source.values[..end])
  }

  vectors.length(rest)
}

// Returns the candidate that most lowers the error of `target`, or the first of them if they tie.
// Those that add nothing are passed over, since only their rounding could seem to help.
internal fn Factoring.best_helper(
  self,
  target: Int,
  candidates: [Int],
  decimals: Decimals? = none,
) -> Int? {
  proved require 0 <= target < @total()
  proved require every index in candidates { 0 <= index < @total() }

  claim never panics
  claim if result is some(index) { candidates.has(index) and @adds_something(index) }
  claim every other in candidates {
    if @adds_something(other) {
      result is some(index)
        and not (@leftover_with(target, index, decimals).low
          > @leftover_with(target, other, decimals).high)
    }
  }

  helpers = candidates.map(index => Helper { index, left: @leftover_with(target, index, decimals) })
  ranked = helpers.sorted_by(helper => helper.left.high)
  ceiling = (try ranked.first_where(helper => @adds_something(helper.index))).left.high
  helpers.first_where(
    helper => not (helper.left.low > ceiling) and @adds_something(helper.index)
  )?.index
}

// Takes a column out of the basis. Those after it move up, and Givens rotations make them
// triangular again.
internal fn Factoring.remove(edit self, index: Int) {
  proved require @basis.has(index)

  claim never panics
  claim @total() == (old self).total()
  claim every other in @basis { other != index and (old @basis).has(other) }

  position = @basis.find(index) else panic("only a column of the basis is removed")
  _ = @basis.remove(position)
  rank = @basis.size
  for at in position..rank { @rotate(at, at + 1) }
  for edit column in @columns { column.leftover = column.leftover.hypot(column.values[rank]) }
}

// Gives each column one more value, and keeps the basis.
internal fn Factoring.add_row(edit self, values: [F64]) {
  proved require values.size == @total()

  claim never panics
  claim @total() == (old self).total() and @basis == old @basis

  last = @columns.first()?.values.size else return
  for at, edit column in @columns { column.push(values[at]) }
  @row_count = last + 1
  for at in 0..@basis.size { @rotate(at, last) }
  for edit column in @columns { column.leftover = column.leftover.hypot(column.values[last]) }
}

// Appends a value, and rescales the column if that's the largest so far.
fn Column.push(edit self, value: F64) {
  proved require -1000 <= @exponent <= 1000

  claim @values.size == (old @values).size + 1
  claim @exponent == old @exponent or -1000 <= @exponent <= 1000

  if value != 0.0 {
    own = value.frexp().1.clamp(-1000, 1000)
    if own > @exponent or @exposure.length == 0.0 {
      shift = @exponent - own
      for edit earlier in @values { earlier = earlier.ldexp(shift) }
      @leftover = @leftover.ldexp(shift)
      @exposure.scale(shift)
      @exponent = own
    }
  }

  scaled = value.ldexp(-@exponent)
  @values.push(scaled)
  @exposure.length = @exposure.length.hypot(scaled)
}

// Mixes two rows by a Givens rotation, so that the basis's column `at` has 0 in the lower one.
fn Factoring.rotate(edit self, at: Int, lower: Int) {
  proved require 0 <= at < @basis.size and at < lower < @row_count

  claim never panics
  claim @total() == (old self).total() and @basis == old @basis and @row_count == old @row_count

  pivot = @basis[at]
  (kept, cleared) = (@columns[pivot].values[at], @columns[pivot].values[lower])
  radius = kept.hypot(cleared)
  (cos, sin) = (kept / radius, cleared / radius)
  for edit column in @columns {
    (a, b) = (column.values[at], column.values[lower])
    column.values[at] = cos * a + sin * b
    column.values[lower] = cos * b - sin * a
    @account.tally_difference(edit column.exposure, cos * b, sin * a)
  }

  @columns[pivot].values[lower] = 0.0
}

// Puts one column in the basis in place of another, and says whether that made the volume grow. It
// grows by at least the weight of the one on the other, unless that weight was only rounding. Then
// the old column is put back if it can be.
internal fn Factoring.replace(edit self, outgoing: Int, incoming: Int) -> Bool {
  proved require @basis.has(outgoing) and 0 <= incoming < @total()

  claim never panics
  claim @total() == (old self).total()
  claim every index in @basis {
    index == incoming or ((old @basis).has(index) and not (result and index == outgoing))
  }

  claim if result {
    @basis.size == (old @basis).size and @volume_rank() > (old self).volume_rank()
  }

  before = @volume_rank()
  @remove(outgoing)
  if @add(incoming) and @volume_rank() > before { return true }
  _ = @add(outgoing)
  false
}

// Puts the candidate with the largest weight in the basis, in place of the column that the weight
// is on, if it's a large one. Returns that candidate if the basis is the better for it.
internal fn Factoring.trade_in(edit self, candidates: [Int]) -> Int? {
  proved require every index in candidates { 0 <= index < @total() }

  claim never panics
  claim @total() == (old self).total()
  claim every index in @basis { candidates.has(index) or (old @basis).has(index) }
  claim if result is some(incoming) {
    candidates.has(incoming)
      and (every index in @basis { index == incoming or (old @basis).has(index) })
      and @basis.size == (old @basis).size
      and @volume_rank() > (old self).volume_rank()
  }

  var heaviest: (Int, Int)? = none, largest = large_weight
  for index in candidates {
    for at, weight in @weights(index) {
      if weight.abs() > largest {
        heaviest = (@basis[at], index)
        largest = weight.abs()
      }
    }
  }

  (outgoing, incoming) = try heaviest
  if @replace(outgoing, incoming) { incoming } else { none }
}

// Makes the basis span these columns, including those that only seem to add nothing to it.
internal fn Factoring.cover(edit self, indexes: [Int]) {
  proved require every index in indexes { 0 <= index < @total() }

  claim never panics
  claim @total() == (old self).total()
  claim every index in @basis { indexes.has(index) or (old @basis).has(index) }

  loop {
    decreases (@row_count - @basis.size, u64.max_value() - @volume_rank())

    if @best(indexes) is some(index) {
      _ = @add(index)
    } else if @trade_in(indexes) is none {
      return
    }
  }
}

// Returns an integer that's larger for a larger volume, and so can't grow forever.
internal fn Factoring.volume_rank(self) -> u64 { @log_volume().ordered_bits() }

// Returns the base-2 logarithm of the volume that the basis spans.
fn Factoring.log_volume(self) -> F64 {
  var total = 0.0
  for at, index in @basis {
    total += @columns[index].values[at].abs().log2() + F64(@columns[index].exponent)
  }

  total
}
