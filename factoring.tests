import math
import random
import ./plain
import ./test/support/clocks { microseconds }

fn factor(columns: List<List<F64>>, basis: [Int]) -> Factoring {
  var factoring = Factoring.new(Table.from_columns(columns))
  for index in basis { expect factoring.add(index) }
  factoring
}

// Checks the estimates and the weights against least squares done the plain way.
fn expect_least_squares(factoring: Factoring, columns: [List<F64>]) {
  for index, error in plain.errors(columns, factoring.basis) {
    expect factoring.estimate(index).is_near(error, 1e-12)

    var left = copy columns[index]
    for at, weight in factoring.weights(index) {
      for row, value in columns[factoring.basis[at]] { left[row] -= weight * value }
    }

    expect plain.root_mean_square(left).is_near(error, 1e-10)
  }
}

test "estimates and weights are those of least squares" (seed: Int) {
  columns = plain.mixtures(seed, 9, 7, 3, 0.1)
  expect_least_squares(factor(columns, [4, 0, 6, 2][..each(0..5)]), columns)
}

test "a column's scale only scales its weights" {
  scale = each(1.0, 1e-300, 1e300)
  factoring = factor([[1.0, 1.0, 0.0], [3.0 * scale, scale, 0.0]], [0])
  expect (factoring.weights(1)[0] / scale).is_near(2.0, 1e-14)
  expect (factoring.estimate(1) / scale).is_near((2.0 / 3.0).sqrt(), 1e-14)
}

test "a zero column, a repeat and a multiple add nothing" {
  rows = each(1, 3, 300, 50_000)
  var factoring = factor([0.1, 0.0, 0.1, -0.7].map(value => List.filled(rows, value)), [0])
  for index in 0..4 { expect not factoring.add(index) }
  expect factoring.basis == [0]
}

test "the small difference of two large columns adds nothing to them" (seed: Int) {
  first = plain.mixtures(seed, 40, 1, 1, 1.0)[0].map(value => 101_325.0 + value)
  second = first.reversed()
  difference = List.filled_by(40, row => first[row] - second[row])
  expect not factor([first, second, difference], [0, 1]).adds_something(2)
}

test "mixtures add nothing once their signals are spanned" (seed: Int) {
  factoring = factor(plain.mixtures(seed, 30, 12, 6, 0.0), [0, 1, 2, 3, 4, 5])
  for index in 0..12 { expect not factoring.adds_something(index) }
}

test "a faint but real difference adds something" {
  expect factor([[1.0, 1.0], [1.0, 1.0 + 1e-12]], [0]).adds_something(1)
}

test "a few roundings add nothing, and a few dozen do" {
  columns = [0.0, 10.0, 50.0].map(
    count => [1.0 + count * F64.epsilon(), 1.0 - count * F64.epsilon()].list()
  )
  factoring = factor(columns, [0])
  expect not factoring.adds_something(1)
  expect factoring.adds_something(2)
}

test "a small reading adds something, unless it's below the last bit of a large one" {
  factoring = factor([0.0, 0.01, 0.25].map(value => [value, 1.7e15].list()), [0])
  expect not factoring.adds_something(1)
  expect factoring.adds_something(2)
}

test "mixtures add nothing once their signals are spanned, however uneven the rows" (seed: Int) {
  var rng = random.new(seed)
  for _ in 0..10 {
    rows = [3, 8, 40, 600][rng.below(4)]
    signals = rng.between(1, min(rows, 7))
    (large, small) = (rng.float(), rng.float())
    scales = List.filled_by(Size(rows), _ => {
      if rng.chance(large) {
        1.0
      } else if rng.chance(small) {
        1e-14
      } else {
        (0.1).powi(rng.below(14))
      }
    })

    columns = plain.mixtures(rng.below(1_000_000), Size(rows), 12, Size(signals), 0.0)
      .map(column => List.filled_by(column.size, row => column[row] * scales[row]))
    var factoring = factor(columns, [])
    for _ in 0..30 {
      factoring.cover(List.filled_by(12, index => index))
      expect factoring.basis.size <= signals
      factoring.remove(factoring.basis[rng.below(factoring.basis.size)])
    }
  }
}

test "adding and removing columns in any order keeps to least squares" (
  seed: Int,
  steps: List<u8>,
) {
  columns = plain.mixtures(seed, 6, 6, 3, 1.0)
  var factoring = factor(columns, [])
  for step in steps {
    index = Int(step % 6)
    if factoring.basis.has(index) { factoring.remove(index) } else { expect factoring.add(index) }
  }

  expect_least_squares(factoring, columns)
  for index in factoring.basis { expect factoring.estimate(index) == 0.0 }
}

test "adding rows keeps to least squares, whatever their size" (seed: Int) {
  // Column 5 starts with zeros, and the last rows are far larger or smaller than the first.
  scale = each(1.0, 1e-3, 100.0)
  var columns = plain.mixtures(seed, 8, 6, 3, 1.0)
  columns[5][..4].fill(0.0)
  for edit column in columns {
    for edit value in column[5..] { value *= scale }
  }

  var factoring = factor(columns.map(column => column[..3].list()), [4, 0, 2][..each(0..4)])
  for row in 3..8 { factoring.add_row(columns.map(column => column[row])) }
  expect factoring.add(1)
  expect_least_squares(factoring, columns)
}

test "a row can be added at either end of the range of floats" {
  (first, second) = each((0.0, 1e-300), (1e-300, 1e300), (1e300, 1e-300))
  var factoring = factor([[first, 0.0, 0.0]], [])
  factoring.add_row([second])
  expect (factoring.estimate(0) / max(first, second)).is_near(0.5, 1e-15)
}

test "expanding values is the same as applying each column's weights to them" (seed: Int) {
  factoring = factor(plain.mixtures(seed, 9, 7, 3, 1.0), [4, 0, 6])
  values = [2.0, -30.0, 0.5]
  for index, value in factoring.expand(values) {
    expect value.is_near(math.exact_dot(factoring.weights(index), values), 1e-10)
  }
}

test "the volume is that of the columns in their own units" {
  expect factor([[8.0, 0.0, 0.0], [5.0, 0.0, 4.0]], [1, 0]).log_volume().is_near(5.0, 1e-14)
}

// In seconds, the clocks are small enough for the plain way to say what's right.
test "clocks in microseconds neither hide what a column adds nor make a repeat add" (seed: Int) {
  var rng = random.new(seed)
  places = List.filled_by(each(1, 2, 3), _ => rng.below(9))
  sensors = plain.mixtures(seed, 8, 12, 4, 0.0).map(column => column.map(value => 3.0 * value))
  seconds = clocks.put_in(sensors, places, clocks.seconds)
  var factoring = factor(clocks.put_in(sensors, places, microseconds), [])

  // Each further clock leaves its rounding among the sensors.
  visible = if places.size == 1 { 1.0 } else { 4.0 * F64(places.size) }
  for _ in 0..20 {
    lengths =
      plain.errors(seconds, factoring.basis).map(error => error * F64(8 + places.size).sqrt())
    spare = List.filled_by(12, index => index).filter(index => not factoring.basis.has(index))
    for index in spare {
      if lengths[index] > visible { expect factoring.adds_something(index) }
      if lengths[index] < 1e-4 { expect not factoring.adds_something(index) }
    }

    // The clock and four signals take five columns.
    if factoring.basis.size == 5 or (factoring.basis.size > 0 and rng.chance(0.3)) {
      factoring.remove(factoring.basis[rng.below(factoring.basis.size)])
    } else if factoring.best(spare) is some(index) {
      expect factoring.add(index)
    }
  }
}

test "a clock in microseconds doesn't make errors or helpers tie" (seed: Int) {
  sensors = plain.mixtures(seed, 4, 10, 4, 0.0).map(column => column.map(value => 3.0 * value))
  places: List<Int> = [each(0, 4)]
  seconds = clocks.put_in(sensors, places, clocks.seconds)
  factoring = factor(clocks.put_in(sensors, places, microseconds), [9])
  others = List.filled_by(8, index => index)

  errors = plain.errors(seconds, [9])
  worst = factoring.worst(others) else panic("none is the worst")
  expect others.all(other => errors[other] < errors[worst] + 0.1)

  left = others.map(helper => plain.errors(seconds, [9, helper])[8])
  helper = factoring.best_helper(8, others) else panic("none helps")
  expect left.all(other => left[helper] < other + 0.5)
}
