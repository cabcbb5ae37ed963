// What a caller asks for, and the role that gives each column or row.

import ./roles { Role, count_chosen }
import ./rules

pub data Request {
  // The largest error that any omitted column may have, in the units of the readings.
  tolerance: F64,

  // The columns that must be chosen, and those that can't be, counting from 0 and in any order.
  required: List<Int> = [],
  barred: List<Int> = [],

  // Choices are swapped until no weight is further from 0 than this, apart from those on a required
  // column or for a barred one, which no swap moves. It must be over 1, since one of two equal
  // columns needs a weight of 1 on the other. Infinity turns swapping off.
  max_weight: F64 = 1.1,

  // The most columns to keep, counting the required ones.
  cap: Int? = none,

  // How many decimals the weights are rounded to, from 0 to 12. The errors are then those of the
  // rounded weights, and if that takes one over the tolerance, further columns are kept. The
  // request is refused if the answer would then have over 100 million weights.
  decimals: Int? = none,
}

pub type RequestError =
  | bad_tolerance
  | bad_max_weight
  | out_of_range(Int)
  | required_and_barred(Int)
  | cap_too_low(Size)         // This is the lowest cap there can be: how many indexes are required.
  | held_back_mismatch(Size)  // This is how many columns, or rows, the past readings have.
  | bad_decimals
  | decimals_for_both
  | too_many_weights  // Rounding would keep so many that the answer is too large to hold.

RequestError is Shown {
  fn text(self) -> Text {
    match self {
      :bad_tolerance => "the tolerance must be finite, and 0 or more"
      :bad_max_weight => "max_weight must be over 1"
      :out_of_range(index) => "index {index} is outside the table"
      :required_and_barred(index) => "index {index} is both required and barred"
      :cap_too_low(least) => "the cap must be at least {least}, the number of required indexes"
      :held_back_mismatch(total) => "the held-back readings must have the same {total.with_noun("index", "indexes")} to choose from"
      :bad_decimals => "the number of decimals must be from 0 to 12"
      :decimals_for_both => "weights can't be rounded when rows and columns are chosen together"
      :too_many_weights =>
        "rounding would make an answer of over 100 million weights, so give more decimals or a cap"
    }
  }
}

// Returns the most columns that may be kept of `total`.
internal fn Request.most(self, total: Size) -> Int { @cap else total }

internal fn Request.with_cap(self, cap: Int) -> Request { Request { ..self, cap } }

// Checks the request, and returns the role that each of `total` columns starts with.
internal fn Request.roles(self, total: Size) -> List<Role> fails RequestError {
  claim fails == not rules.is_valid(self, total)
  claim if succeeds {
    result.size == total
      and rules.marks(result, @required, @barred)
      and count_chosen(result) == rules.distinct(@required, total)
  }

  // A refusal names something that's really wrong.
  claim if fails problem { rules.is_fault_of(problem, self, total) }

  if not (0.0 <= @tolerance < F64.infinity()) { fail :bad_tolerance }
  if not (@max_weight > 1.0) { fail :bad_max_weight }
  if @decimals is some(decimals) and not (0 <= decimals <= 12) { fail :bad_decimals }

  var roles = List.filled(total, Role.spare)
  for at, index in @required {
    invariant roles.size == total and rules.marks(roles, @required[..at], [])

    if not (0 <= index < total) { fail :out_of_range(index) }
    roles[index] = :required
  }

  for at, index in @barred {
    invariant roles.size == total and rules.marks(roles, @required, @barred[..at])

    if not (0 <= index < total) { fail :out_of_range(index) }
    if roles[index] is :required { fail :required_and_barred(index) }
    roles[index] = :barred
  }

  least = count_chosen(roles)
  if @most(total) < least { fail :cap_too_low(least) }
  roles
}
