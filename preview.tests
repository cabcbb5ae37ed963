import ./plain
import ./request { Request }
import ./standins { choose_both }

test "a preview's errors are those of the real skeleton" (seed: Int) {
  readings = Table.from_columns(plain.mixtures(seed, 9, 10, 4, each(0.0, 0.3)))
  barred_rows: List<Int> = each([], [2], [0, 1, 3, 5, 6, 8])
  row_roles = Request { tolerance: 0.0, barred: barred_rows }.roles(9)

  // These errors have the columns picked from the last to the first.
  order = List.filled_by(10, index => F64(index))
  var columns = Search.new(readings, List.filled(10, Role.spare), :exact)
  var preview = Preview.new(readings.with_only([]).transposed(), row_roles)
  for _ in 0..10 {
    preview.add(readings.columns[pick_one(edit columns, order)])

    request = Request { tolerance: 1e9, required: columns.chosen() }
    :met(real) = choose_both(readings, request, [], barred_rows) else panic("not met")
    for index, error in real.errors {
      expect preview.error(columns, index).is_near(error, 1e-7 * (1.0 + error))
    }
  }
}
