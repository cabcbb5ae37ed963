// Finds copies, which are columns whose readings are all equal. mending.stet has the rule on their
// weights.

import ./tables { Table }

internal spec fn are_copies(readings: Table, first: Int, second: Int) -> Bool {
  0 <= first < readings.columns.size
    and 0 <= second < readings.columns.size
    and readings.columns[first] == readings.columns[second]
}

internal spec fn is_among(readings: Table, index: Int, others: [Int]) -> Bool {
  any other in others { are_copies(readings, other, index) }
}

fn are_equal(a: [F64], b: [F64]) -> Bool {
  claim result == (a == b)

  // Sensors that came online late all begin alike, so the last readings part them sooner.
  a.last() == b.last() and a == b
}

// Returns the place in `others` of the first that has the same readings as this column.
internal fn place_among(readings: Table, index: Int, others: [Int]) -> Int? {
  proved require 0 <= index < readings.columns.size
  proved require every other in others { 0 <= other < readings.columns.size }

  claim never panics
  claim (result is not none) == is_among(readings, index, others)
  claim if result is some(at) {
    0 <= at < others.size
      and are_copies(readings, others[at], index)
      and not is_among(readings, index, others[..at])
  }

  others.find_where(other => are_equal(readings.columns[other], readings.columns[index]))
}

// Returns these columns, less those that are copies of one of the others.
internal fn unlike(readings: Table, indexes: [Int], others: [Int]) -> List<Int> {
  proved require every index in indexes { 0 <= index < readings.columns.size }
  proved require every other in others { 0 <= other < readings.columns.size }

  claim never panics
  claim every index in result { indexes.has(index) and not is_among(readings, index, others) }
  claim every index in indexes { result.has(index) or is_among(readings, index, others) }

  originals = Originals.of(readings, others)
  var unmatched = List<Int>()
  for index in indexes {
    invariant every done in unmatched { indexes.has(done) and not is_among(readings, done, others) }

    if originals.original_of(readings, index) is none { unmatched.push(index) }
  }

  unmatched
}

// A set of columns, in which a copy is found quickly however many they are.
internal type Originals { by_fingerprint: Map<u64, List<Int>> }

internal spec fn Originals.has(self, index: Int) -> Bool {
  any _, alike in @by_fingerprint { alike.has(index) }
}

// The column is where its copies would look for it.
spec fn Originals.files(self, readings: Table, index: Int) -> Bool {
  0 <= index < readings.columns.size
    and @by_fingerprint.get(fingerprint(readings.columns[index])) is some(alike)
    and alike.has(index)
}

internal fn Originals.of(readings: Table, indexes: [Int]) -> Originals {
  proved require every index in indexes { 0 <= index < readings.columns.size }

  claim never panics
  claim every index in indexes { result.files(readings, index) }
  claim every index: Int {
    if result.has(index) { indexes.has(index) }
  }

  var originals = Originals { by_fingerprint: Map() }
  for index in indexes { originals.add(readings, index) }
  originals
}

internal fn Originals.add(edit self, readings: Table, index: Int) {
  proved require 0 <= index < readings.columns.size

  claim never panics
  claim every other: Int {
    if other == index or (old self).files(readings, other) { @files(readings, other) }
  }

  claim every other: Int {
    if @has(other) { other == index or (old self).has(other) }
  }

  @by_fingerprint.get_or_insert(fingerprint(readings.columns[index]), []).push(index)
}

// Returns the index of the first column that was added with the same readings as this one.
internal fn Originals.original_of(self, readings: Table, index: Int) -> Int? {
  proved require 0 <= index < readings.columns.size
  proved require every other: Int {
    if @has(other) { 0 <= other < readings.columns.size }
  }

  claim never panics
  claim if result is some(other) { @has(other) and are_copies(readings, other, index) }
  claim every other: Int {
    if @files(readings, other) and are_copies(readings, other, index) { result is not none }
  }

  alike = try @by_fingerprint.get(fingerprint(readings.columns[index]))
  prove every other in alike { @has(other) }
  alike[try place_among(readings, index, alike)]
}

fn fingerprint(values: [F64]) -> u64 { mix(values.map(value => plain_bits(value))) }

// Gives -0 the bits of the 0 that it equals.
fn plain_bits(value: F64) -> u64 {
  if value == 0.0 { 0 } else { value.bits() }
}

fn mix(words: [u64]) -> u64 {
  var mixed: u64 = 0
  for word in words {
    mixed = (mixed ^ word) *% 0x9e37_79b9_7f4a_7c15
    mixed ^= mixed >> 32
  }

  mixed
}

// Returns these columns, less those that are copies of an earlier one.
internal fn distinct(readings: Table, indexes: [Int]) -> List<Int> {
  proved require every index in indexes { 0 <= index < readings.columns.size }

  claim never panics
  claim result.is_empty() == indexes.is_empty() and every index in result { indexes.has(index) }

  var originals = Originals.of(readings, []), firsts = List<Int>()
  for index in indexes {
    invariant every other: Int {
      if originals.has(other) { firsts.has(other) }
    }

    if originals.original_of(readings, index) is none {
      originals.add(readings, index)
      firsts.push(index)
    }
  }

  firsts
}
