// Raw clocks that go up by a minute a reading, for the tests and the scripts.

// A clock's unit, as how many of it there are to a second.
pub const seconds = 1.0
pub const microseconds = 1e6
pub const nanoseconds = 1e9

// When a clock starts, in seconds since 1970.
pub const in_2023 = 1.7e9
pub const in_2027 = 1.8e9

pub fn reading(minute: Int, unit: F64, start: F64 = in_2023) -> F64 {
  (start + 60.0 * F64(minute)) * unit
}

pub fn column(size: Size, unit: F64, start: F64 = in_2023) -> List<F64> {
  List.filled_by(size, minute => reading(minute, unit, start))
}

// Returns two clocks, of which the second runs a little fast.
pub fn pair(size: Size, unit: F64, start: F64) -> List<List<F64>> {
  steady = column(size, unit, start)
  [steady, steady.map(time => time * 1.00001)]
}

// Puts a clock at each of these places in every list. It goes up from one list to the next.
pub fn put_in(take lists: List<List<F64>>, places: [Int], unit: F64) -> List<List<F64>> {
  for minute, edit list in lists {
    for place in places { list.insert(place, reading(minute, unit)) }
  }

  lists
}
