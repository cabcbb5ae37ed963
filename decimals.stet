// Weights with a set number of decimals, which can be typed in elsewhere without changing them.

internal type Decimals = Int where 0 <= it <= 12

// The weight is a plain 0 or 1, or what some number is rounded to.
internal spec fn is_rounded(weight: F64, decimals: Decimals) -> Bool {
  identical(weight, 0.0)
    or identical(weight, 1.0)
    or any exact: F64 { identical(weight, nearest(exact, decimals)) }
}

// Returns the nearest number with this many decimals. A tie goes away from zero, and a weight that
// isn't finite stays as it is.
internal fn nearest(weight: F64, decimals: Decimals) -> F64 {
  // `round_to` would be quicker, but its product can overflow, or round onto a tie or past one.
  typed = weight.to_fixed(decimals).to_float() else return weight
  if typed == 0.0 { 0.0 } else { typed }
}

// Does the same for a weight that keeps to a limit, but rounds toward zero rather than pass that.
internal fn nearest_within(weight: F64, decimals: Decimals, limit: F64) -> F64 {
  proved require limit > 1.0

  claim result.abs() <= limit and is_rounded(result, decimals)
  claim if nearest(weight, decimals).abs() <= limit { identical(result, nearest(weight, decimals)) }

  rounded = nearest(weight, decimals)
  if rounded.abs() <= limit { return rounded }

  half_step = F64.from_decimal(5, -decimals - 1)
  inward = nearest(weight - half_step.copysign(weight), decimals)

  // That's never past the weight, but `to_fixed` claims too little to prove it, so it's checked.
  if inward.abs() <= limit { inward } else { 0.0 }
}
