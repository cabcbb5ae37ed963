import math
import ./plain

test "a long dot product stays within a few roundings of the exact one" {
  values = List.filled(each(0, 1, 255, 256, 257, 100_000), 0.1)
  exact = math.exact_dot(values, values)
  expect dot(values, values).is_near(exact, 4.0 * F64.epsilon() * exact)
}

test "a dot product pairs each value with its own partner" {
  size = each(3, 255, 256, 257, 1_000)
  up = List.filled_by(size, at => F64(at))
  expect dot(up, up.reversed()) == F64(size * (size - 1) * (size - 2) / 6)
}

test "the root mean square is the plain one at any size" (seed: Int) {
  values = plain.mixtures(seed, each(1, 7, 256, 257, 1_000), 1, 1, 1.0)[0]
  exact = plain.root_mean_square(values)
  expect root_mean_square(values).is_near(exact, 1e-14 * exact)
}

test "add_multiple adds to each item" {
  var target = [1.0, 2.0, 3.0]
  add_multiple(edit target, -2.0, [1.0, 0.0, 4.0])
  expect target == [-1.0, 2.0, -5.0]
}

test "the root mean square is right at every scale" {
  scale = each(1.0, 1e300, 1e-300, 2e307, 1e-310)
  expect (root_mean_square([scale, -7.0 * scale]) / scale).is_near(5.0, 1e-12)
}

expect root_mean_square([]) == 0.0
expect root_mean_square([0.0, -0.0]) == 0.0
expect root_mean_square([5e-324, 0.0, 0.0, 0.0, 0.0]) == 5e-324
expect root_mean_square([1.0, F64.nan()]) == F64.infinity()
expect root_mean_square([-F64.infinity()]) == F64.infinity()
