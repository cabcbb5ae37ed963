// The loops over whole columns, where nearly all of the time goes.

import math

const block_size = 256

// Returns the sum of a[i] * b[i], with a rounding error that doesn't grow with the size. That lets
// one threshold tell a repeated column from a new one, however many readings there are.
internal simd fn dot(a: [F64], b: [F64]) -> F64 {
  require a.size == b.size

  var total = 0.0, lost = 0.0
  for start in 0..a.size by block_size {
    end = min(start + block_size, a.size)
    term = math.dot(a[start..end], b[start..end]) + lost
    next = total + term
    lost = term - (next - total)
    total = next
  }

  total
}

internal simd fn add_multiple(edit target: [F64], factor: F64, source: [F64]) {
  require target.size == source.size

  claim every i in 0..target.size { identical(target[i], (old target)[i] + factor * source[i]) }

  for i in 0..target.size { target[i] += factor * source[i] }
}

// Returns how many roundings' worth of error it takes to find a column's part along these values,
// and to subtract it. That grows with how many of them count, up to the size of a block.
internal fn roundings_along(values: [F64]) -> F64 {
  2.0 + min(values.sum(value => value.abs()) / length(values), F64(block_size).sqrt())
}

// Raises each of `sizes` to the size of the value in its place, if that's larger.
internal simd fn raise_to_sizes(edit sizes: [F64], values: [F64]) {
  require sizes.size == values.size

  for i in 0..sizes.size { sizes[i] = max(sizes[i], values[i].abs()) }
}

// Returns the Euclidean length of values that `normalize` has made safe to square.
internal fn length(values: [F64]) -> F64 {
  claim if values.is_empty() { result == 0.0 }

  dot(values, values).sqrt()
}

// Divides finite values by a power of two that brings the largest near 1, so that squaring it
// neither overflows nor vanishes. Returns the exponent of that power.
internal simd fn normalize(edit values: [F64]) -> Int {
  var largest = 0.0
  for value in values { largest = max(largest, value.abs()) }

  // Beyond this range, the power itself wouldn't fit in a float.
  exponent = largest.frexp().1.clamp(-1000, 1000)
  factor = (1.0).ldexp(-exponent)
  for edit value in values { value *= factor }
  exponent
}

// Returns the root mean square, which is infinite if any value isn't finite.
internal fn root_mean_square(take values: List<F64>) -> F64 {
  claim if (old values).all(value => value == 0.0) { identical(result, 0.0) }

  if values.any(value => not value.is_finite()) { return F64.infinity() }
  if values.all(value => value == 0.0) { return 0.0 }

  exponent = normalize(edit values)
  size = (dot(values, values) / F64(values.size)).sqrt().ldexp(exponent)

  // Rounding down to 0 would pass off an inexact column as an exact one.
  max(size, (0.0).nextafter(1.0))
}
