// Why a column keeps its error when further ones are chosen, and it has weights of 0 on those.

part of selection

// Weights of 0 on further columns change no bit of an error.
internal proof fn padding_keeps_error(
  readings: Table,
  index: Int,
  padded: [F64],
  chosen: [Int],
  weights: [F64],
  sources: [Int],
) {
  require 0 <= index < readings.columns.size and is_padded(padded, chosen, weights, sources)
  require is_ascending_below(chosen, readings.columns.size)
    and is_ascending_below(sources, readings.columns.size)
  require every source in sources { chosen.has(source) }

  claim identical(
    measured_error(readings, index, chosen, padded),
    measured_error(readings, index, sources, weights),
  )

  prove every row in 0..readings.row_count {
    identical(
      combination(padded, cells(readings, chosen, row), padded.size),
      combination(weights, cells(readings, sources, row), weights.size),
    )
  } by {
    padding_keeps_sum(readings, row, padded, chosen, weights, sources, chosen.size, sources.size)
  }
}

// The same goes for one row's sum over the first `count` columns, which have `passed` of the
// sources.
proof fn padding_keeps_sum(
  readings: Table,
  row: Int,
  padded: [F64],
  chosen: [Int],
  weights: [F64],
  sources: [Int],
  count: Int,
  passed: Int,
) {
  require 0 <= row < readings.row_count and is_padded(padded, chosen, weights, sources)
  require is_ascending_below(chosen, readings.columns.size)
    and is_ascending_below(sources, readings.columns.size)
  require every source in sources { chosen.has(source) }
  require 0 <= count <= chosen.size and 0 <= passed <= sources.size
  require every from, source in sources {
    (from < passed) == (count > 0 and source <= chosen[count - 1])
  }

  claim identical(
    combination(padded, cells(readings, chosen, row), count),
    combination(weights, cells(readings, sources, row), passed),
  )
  decreases count

  if count > 0 {
    is_source = passed > 0 and sources[passed - 1] == chosen[count - 1]
    padding_keeps_sum(
      readings,
      row,
      padded,
      chosen,
      weights,
      sources,
      count - 1,
      if is_source { passed - 1 } else { passed },
    )

    if not is_source {
      values = cells(readings, chosen, row)
      adds_nothing(combination(padded, values, count - 1), values[count - 1])
    }
  }
}

proof fn adds_nothing(sum: F64, value: F64) {
  require not identical(sum, -0.0) and value.is_finite()

  claim identical(sum + 0.0 * value, sum)
}
