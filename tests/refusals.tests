// Requests that are refused, and what they're told.

import standins {
  Cell, Ragged, RebuildError, Request, RequestError, Table, TableError, choose_both, choose_columns,
  choose_rows, column_trade_offs, row_trade_offs,
}
import ./samples { thirds_and_sevenths, unrelated }

test "a tolerance that means nothing is refused" {
  tolerance = each(-1e-300, F64.nan(), F64.infinity())
  expect choose_columns(Table.from_rows([[1.0]]), Request { tolerance }) fails :bad_tolerance
}

test "a limit on the weights that can't always be kept is refused" {
  max_weight = each(1.0, -2.0, F64.nan())
  expect choose_columns(Table.from_rows([[1.0]]), Request {
    tolerance: 1.0,
    max_weight,
  }) fails :bad_max_weight
}

test "a column that isn't there, or is both required and barred, is refused" {
  readings = Table.from_rows([[1.0, 2.0]])
  expect choose_columns(readings, Request { tolerance: 1.0, required: [2] }) fails :out_of_range(2)
  expect choose_columns(readings, Request { tolerance: 1.0, barred: [-1] }) fails :out_of_range(-1)
  expect choose_columns(readings, Request {
    tolerance: 1.0,
    required: [0, 1],
    barred: [1],
  }) fails :required_and_barred(1)
}

test "a request for rows is checked against the rows" {
  readings = Table.from_rows([[1.0, 2.0, 3.0]])
  expect choose_rows(readings, Request { tolerance: 1.0, required: [1] }) fails :out_of_range(1)
}

test "a cap below the number of distinct required columns is refused" {
  readings = Table.from_columns(unrelated)
  negative = Request { tolerance: 1.0, cap: each(-1, Int.min_value()) }
  expect choose_columns(readings, negative) fails :cap_too_low(0)
  expect choose_rows(readings, negative) fails :cap_too_low(0)

  no_room = Request { tolerance: 1.0, required: [3, 3], cap: 0 }
  expect choose_columns(readings, no_room) fails :cap_too_low(1)
  expect choose_rows(readings, no_room) fails :cap_too_low(1)
}

test "decimals outside 0 to 12 are refused, and any are for rows and columns together" {
  readings = Table.from_columns(thirds_and_sevenths)
  request = Request { tolerance: 1.0, decimals: each(-1, 13, Int.min_value(), Int.max_value()) }
  expect choose_columns(readings, request) fails :bad_decimals
  expect choose_rows(readings, request) fails :bad_decimals
  expect column_trade_offs(readings, request) fails :bad_decimals
  expect row_trade_offs(readings, request) fails :bad_decimals
  expect choose_both(readings, request) fails :decimals_for_both
  expect choose_both(readings, Request { ..request, decimals: each(0, 2) }) fails :decimals_for_both
}

test "the list refuses what choosing does" {
  readings = Table.from_rows([[1.0, 2.0]])
  expect column_trade_offs(readings, Request { tolerance: -1.0 }) fails :bad_tolerance
  expect column_trade_offs(readings, Request {
    tolerance: 1.0,
    required: [1],
    cap: 0,
  }) fails :cap_too_low(1)

  expect row_trade_offs(readings, Request { tolerance: 1.0, barred: [1] }) fails :out_of_range(1)
}

test "held-back readings of another shape are refused" {
  size = each(3, 5)
  lists = List.filled_by(size, _ => [1.0, 2.0, 3.0, 4.0].list())
  request = Request { tolerance: 1.0 }
  expect column_trade_offs(
    Table.from_columns(unrelated),
    request,
    Table.from_columns(lists),
  ) fails :held_back_mismatch(4)
  expect row_trade_offs(
    Table.from_rows(unrelated),
    request,
    Table.from_rows(lists),
  ) fails :held_back_mismatch(4)
}

test "each refusal says what's wrong" {
  expect "{TableError.empty}" == "the table has no readings"
  expect "{TableError.ragged(Ragged { index: 2, size: 3, expected: 4 })}"
    == "list 2 has 3 values, and the first has 4"
  expect "{TableError.not_finite(Cell { row: 1, column: 2 })}"
    == "the value in row 1, column 2 isn't finite"
  expect "{RequestError.bad_tolerance}" == "the tolerance must be finite, and 0 or more"
  expect "{RequestError.bad_max_weight}" == "max_weight must be over 1"
  expect "{RequestError.out_of_range(9)}" == "index 9 is outside the table"
  expect "{RequestError.required_and_barred(3)}" == "index 3 is both required and barred"
  expect "{RequestError.cap_too_low(2)}"
    == "the cap must be at least 2, the number of required indexes"
  expect "{RequestError.held_back_mismatch(4)}"
    == "the held-back readings must have the same 4 indexes to choose from"
  expect "{RequestError.bad_decimals}" == "the number of decimals must be from 0 to 12"
  expect "{RequestError.decimals_for_both}"
    == "weights can't be rounded when rows and columns are chosen together"
  expect "{RequestError.too_many_weights}"
    == "rounding would make an answer of over 100 million weights, so give more decimals or a cap"
  expect "{RebuildError.wrong_count(1)}" == "expected 1 value to rebuild from"
  expect "{RebuildError.not_finite(0)}" == "value 0 isn't finite"
}
