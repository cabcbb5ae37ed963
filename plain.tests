// Slow, plain linear algebra to check the package against. It calls nothing of the package's.

import math
import random

fn without(column: [F64], unit: [F64]) -> List<F64> {
  along = math.exact_dot(column, unit)
  List.filled_by(column.size, row => column[row] - along * unit[row])
}

// Returns what the chosen columns can't rebuild of each column, by Gram-Schmidt. The chosen
// columns have to be independent.
fn leftovers(columns: [List<F64>], chosen: [Int]) -> List<List<F64>> {
  var left = columns.list()
  for index in chosen {
    length = math.exact_dot(left[index], left[index]).sqrt()
    unit = left[index].map(value => value / length)
    left = left.map(column => without(column, unit))
  }

  left
}

// Returns each column's least-squares error against the chosen ones.
pub fn errors(columns: [List<F64>], chosen: [Int]) -> List<F64> {
  leftovers(columns, chosen).map(column => root_mean_square(column))
}

// Returns each column's least-squares weight on one chosen column, from the part of that one which
// the other chosen columns lack.
pub fn weights_on(columns: [List<F64>], chosen: [Int], source: Int) -> List<F64> {
  left = leftovers(columns, chosen.filter(index => index != source))
  own = left[source]
  left.map(column => math.exact_dot(column, own) / math.exact_dot(own, own))
}

pub fn root_mean_square(values: [F64]) -> F64 {
  (math.exact_dot(values, values) / F64(values.size)).sqrt()
}

// Returns columns that each mix a few hidden signals, plus some noise of their own.
pub fn mixtures(
  seed: Int,
  rows: Size,
  columns: Size,
  signals: Size,
  noise: F64,
) -> List<List<F64>> {
  var rng = random.new(seed)
  hidden = List.filled_by(rows, _ => List.filled_by(signals, _ => rng.normal()))
  List.filled_by(columns, _ => {
    shares = List.filled_by(signals, _ => rng.normal())
    hidden.map(row => math.exact_dot(row, shares) + noise * rng.normal())
  })
}

// Returns sensors along a line, each of which feels a bump of this width as it passes. Neighbors
// are so alike that a run of them is nearly dependent.
pub fn smooth(rows: Size, columns: Size, width: F64) -> List<List<F64>> {
  List.filled_by(columns, column => {
    List.filled_by(rows, row => {
      distance = (F64(row) / F64(rows) - F64(column) / F64(columns)) / width
      (-distance * distance).exp()
    })
  })
}

// Kahan's table, on which picking alone takes the columns in order, and the weights grow
// exponentially.
pub fn kahan(size: Size) -> List<List<F64>> {
  List.filled_by(size, column => {
    List.filled_by(size, row => {
      value = if row == column { 1.0 } else if row < column { -0.6 } else { 0.0 }
      value * (0.8).powi(row) * (0.999).powi(column)
    })
  })
}

// Keeps picking until no error is over the tolerance, no allowed column is left or the cap is
// reached. It takes the allowed column with the largest error if that misses, and otherwise a
// barred one's best helper.
pub fn pick(
  columns: [List<F64>],
  tolerance: F64,
  required: [Int] = [],
  barred: [Int] = [],
  cap: Int? = none,
) -> List<Int> {
  var chosen = required.list()
  loop {
    left = errors(columns, chosen)
    if left.all(error => error <= tolerance) or chosen.size == cap { return chosen.sorted() }

    best = spares(columns, chosen, barred).max_by(index => left[index]) else return chosen.sorted()
    chosen.push(if left[best] > tolerance { best } else { best_helper(columns, chosen, barred) })
  }
}

// Tries each allowed column, and returns the one that leaves the worst barred one the least error.
fn best_helper(columns: [List<F64>], chosen: [Int], barred: [Int]) -> Int {
  left = errors(columns, chosen)
  worst = first_of_least(barred.sorted(), index => -left[index])
  first_of_least(spares(columns, chosen, barred), index => errors(columns, chosen + [index])[worst])
}

// Values that are this close are a tie, which only rounding has parted.
fn first_of_least(indexes: [Int], value: fn(Int) -> F64) -> Int {
  least = indexes.map(value).min() else panic("there's no index")
  indexes.first_where(index => value(index) <= least + 1e-11) else panic("a value isn't a number")
}

fn spares(columns: [List<F64>], chosen: [Int], barred: [Int]) -> List<Int> {
  List
    .filled_by(columns.size, index => index)
    .filter(index => not chosen.has(index) and not barred.has(index))
}

type Swap { outgoing: Int, incoming: Int, size: F64 }

// Keeps making the swap that has the largest weight, until none is over the limit.
pub fn swap_all(
  columns: [List<F64>],
  start: [Int],
  max_weight: F64,
  required: [Int] = [],
  barred: [Int] = [],
) -> List<Int> {
  var chosen = start.list()
  loop {
    swaps = chosen.filter(index => not required.has(index)).flat_map(outgoing => {
      weights = weights_on(columns, chosen, outgoing)
      spares(columns, chosen, barred)
        .map(incoming => { Swap { outgoing, incoming, size: weights[incoming].abs() } })
    })

    best =
      swaps.filter(one => one.size > max_weight).max_by(one => one.size) else return chosen.sorted()
    chosen = chosen.map(index => if index == best.outgoing { best.incoming } else { index })
  }
}

// Picks and then swaps, and starts over from there for as long as that leaves more to pick.
pub fn choose(
  columns: [List<F64>],
  tolerance: F64,
  max_weight: F64,
  required: [Int] = [],
  barred: [Int] = [],
  cap: Int? = none,
) -> List<Int> {
  var chosen = pick(columns, tolerance, required, barred, cap)
  loop {
    swapped = swap_all(columns, chosen, max_weight, required, barred)
    chosen = pick(columns, tolerance, swapped, barred, cap)
    if chosen == swapped { return chosen }
  }
}

// Writes a finite weight out in full, and returns its size in units of the last decimal that's
// kept, along with the first digit that isn't.
fn split_digits(weight: F64, decimals: Int) -> (Text, u8) {
  digits = weight.abs().to_fixed(100).replace(".", "")
  end = digits.size - 100 + decimals
  (digits[..end], digits[end])
}

fn read_back(digits: Str, decimals: Int, sign: F64) -> F64 {
  size = "{digits}e-{decimals}".to_float() else panic("the digits aren't a number")
  if size == 0.0 { 0.0 } else { size.copysign(sign) }
}

// Drops a weight's further digits.
pub fn cut(weight: F64, decimals: Int) -> F64 {
  read_back(split_digits(weight, decimals).0, decimals, weight)
}

// Rounds as by hand, carrying a one if the first digit that's dropped is 5 or more.
pub fn round(weight: F64, decimals: Int) -> F64 {
  if not weight.is_finite() { return weight }
  (kept, next) = split_digits(weight, decimals)
  if next < '5' { return read_back(kept, decimals, weight) }

  var digits = concat(["0", kept]), at = kept.size
  while digits[at] == '9' {
    digits[at] = '0'
    at -= 1
  }

  digits[at] += 1
  read_back(digits.utf8_lossy(), decimals, weight)
}

// Says whether writing a weight out and typing it back in gives the very same bits, and never -0.
pub fn can_be_typed(weight: F64, decimals: Int) -> Bool {
  not weight.is_finite()
    or (weight.to_fixed(decimals).to_float()?.bits() == weight.bits()
      and weight.bits() != (-0.0).bits())
}

// Returns a column's error by its least-squares weights on the chosen ones, once they're rounded.
pub fn rounded_error(columns: [List<F64>], chosen: [Int], index: Int, decimals: Int) -> F64 {
  var misses = copy columns[index]
  for source in chosen {
    weight = round(weights_on(columns, chosen, source)[index], decimals)
    for row, value in columns[source] { misses[row] -= weight * value }
  }

  root_mean_square(misses)
}

// Returns the allowed column that would leave the target the least of that error.
pub fn rounded_helper(
  columns: [List<F64>],
  chosen: [Int],
  barred: [Int],
  target: Int,
  decimals: Int,
) -> Int {
  first_of_least(
    spares(columns, chosen, barred),
    index => rounded_error(columns, chosen + [index], target, decimals),
  )
}
