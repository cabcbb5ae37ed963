import random
import ./plain

test "a weight goes to the nearest number, and a tie away from zero" {
  sign = each(1.0, -1.0)
  expect nearest(sign * 2.0 / 3.0, 12) == sign * 0.666666666667
  expect nearest(sign * 0.125, 2) == sign * 0.13
  expect nearest(sign * 2.5, 0) == sign * 3.0
  expect nearest(sign * (0.125).nextafter(0.0), 2) == sign * 0.12

  // These print as ties, but are just under them.
  expect nearest(sign * 0.15, 1) == sign * 0.1
  expect nearest(sign * 2.675, 2) == sign * 2.67
}

test "a weight that rounds to nothing has no minus sign" {
  expect nearest(each(-0.0, -5e-324, -0.0025, 0.004), 2).bits() == 0
}

test "a weight that's huge or isn't finite stays as it is" {
  weight = each(1e300, F64.max_value(), F64.min_value(), F64.infinity(), -F64.infinity(), F64.nan())
  expect nearest(weight, each(0, 3, 12)).bits() == weight.bits()
}

test "a weight of any size is rounded as by hand, and can be typed back in" (seed: Int) {
  var rng = random.new(seed)
  for decimals in 0..=12 {
    for _ in 0..20 {
      // A weight with few bits is often a tie.
      bits = rng.between(1, 53)
      weight = F64(rng.between(-(1 << bits), 1 << bits)).ldexp(rng.between(-45, 60) - bits)
      rounded = nearest(weight, decimals)
      expect rounded.bits() == plain.round(weight, decimals).bits()
      expect plain.can_be_typed(rounded, decimals)
    }
  }
}

test "only a weight that would pass the limit goes toward zero" {
  sign = each(1.0, -1.0)
  expect nearest_within(sign * 1.5, 0, 1.6) == sign
  expect nearest_within(sign * 1.5, 0, 2.0) == sign * 2.0
  expect nearest_within(sign * 1.0007, 3, 1.0008) == sign
  expect nearest_within(sign * 1.0996, 3, 1.1) == sign * 1.1
  expect nearest_within(sign * F64.infinity(), 3, F64.infinity()) == sign * F64.infinity()
}

test "a weight that's right at its limit loses only its further digits" (seed: Int) {
  var rng = random.new(seed)
  for decimals in 0..=12 {
    for _ in 0..20 {
      // The hardest are just under a number that can be typed, with floats as sparse as those.
      drawn = (1.5 + rng.float()).ldexp(rng.below(56 - 3 * decimals))
      limit = if rng.chance(0.5) { drawn } else { plain.round(drawn, decimals).nextafter(0.0) }
      rounded = plain.round(limit, decimals)
      expected = if rounded <= limit { rounded } else { plain.cut(limit, decimals) }
      expect nearest_within(limit, decimals, limit) == expected
      expect nearest_within(-limit, decimals, limit) == -expected
    }
  }
}
