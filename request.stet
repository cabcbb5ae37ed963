// What a caller asks for, and the role that gives each column or row.

pub data Request {
  // The largest error that any omitted column may have, in the units of the readings.
  tolerance: F64,

  // The columns that must be chosen, and those that can't be, counting from 0 and in any order.
  required: List<Int> = [],
  barred: List<Int> = [],
}

pub type RequestError = bad_tolerance | out_of_range(Int) | required_and_barred(Int)

RequestError is Shown {
  fn text(self) -> Text {
    match self {
      :bad_tolerance => "the tolerance must be finite, and 0 or more"
      :out_of_range(index) => "index {index} is outside the table"
      :required_and_barred(index) => "index {index} is both required and barred"
    }
  }
}

// A spare column is one that may be picked, and hasn't been. Only those two roles ever change.
internal table Role | is_chosen: Bool {
  required          | true
  picked            | true
  spare             | false
  barred            | false
}

// Checks the request, and returns the role that each of `total` columns starts with.
internal fn Request.roles(self, total: Size) -> List<Role> fails RequestError {
  if not (0.0 <= @tolerance < F64.infinity()) { fail :bad_tolerance }

  var roles = List.filled(total, Role.spare)
  for index in @required {
    if not (0 <= index < total) { fail :out_of_range(index) }
    roles[index] = :required
  }

  for index in @barred {
    if not (0 <= index < total) { fail :out_of_range(index) }
    if roles[index] is :required { fail :required_and_barred(index) }
    roles[index] = :barred
  }

  roles
}
