// What a caller asks for, and the role that gives each column or row.

pub data Request {
  // The largest error that any omitted column may have, in the units of the readings.
  tolerance: F64,
}

pub type RequestError = bad_tolerance

RequestError is Shown {
  fn text(self) -> Text {
    match self {
      :bad_tolerance => "the tolerance must be finite, and 0 or more"
    }
  }
}

// A spare column is one that may be picked, and hasn't been.
internal table Role | is_chosen: Bool {
  picked            | true
  spare             | false
}

// Checks the request, and returns the role that each of `total` columns starts with.
internal fn Request.roles(self, total: Size) -> List<Role> fails RequestError {
  if not (0.0 <= @tolerance < F64.infinity()) { fail :bad_tolerance }

  List.filled(total, Role.spare)
}
