// What the tests of the public calls share: ways to choose, check and describe.

import standins {
  Fit, Outcome, Request, Selection, Table, TradeOff, choose_columns, choose_rows, column_trade_offs,
  row_trade_offs,
}
import /plain

pub fn met(readings: Table, request: Request) -> Selection {
  :met(found) = choose_columns(readings, request) else panic("the tolerance wasn't met")
  found
}

pub fn shortfall(readings: Table, request: Request) -> Selection {
  :shortfall(found) = choose_columns(readings, request) else panic("there was no shortfall")
  found
}

// Chooses among lists, which goes the same whether they're the columns or the rows.
pub fn choose_lists(lists: List<List<F64>>, request: Request) -> Outcome<Selection> {
  outcome = choose_columns(Table.from_columns(lists), request)
  expect choose_rows(Table.from_rows(lists), request) == outcome
  outcome
}

// Chooses columns, and checks the answer against the rules that hold for any request. No index may
// be barred twice.
pub fn choose_by_rules(readings: Table, request: Request) -> Outcome<Selection> {
  outcome = choose_columns(readings, request)
  found = selection_of(outcome)
  expect request.required.all(index => found.chosen.has(index))
  expect not request.barred.any(index => found.chosen.has(index))
  expect found.chosen.size <= (request.cap else found.total)

  expect (outcome is :met(_)) == (found.worst_error() <= request.tolerance)
  expect (outcome is :met(_)) == found.unmet(request.tolerance).is_empty()
  expect outcome is :met(_) or (outcome is :capped(_)) == (found.omitted.size > request.barred.size)
  expect outcome is not :capped(_) or request.cap is not none

  for column in found.omitted.filter(column => not request.barred.has(column.index)) {
    for at, weight in column.weights {
      expect request.required.has(found.chosen[at]) or weight.abs() <= request.max_weight
    }
  }

  outcome
}

pub fn selection_of(outcome: Outcome<Selection>) -> Selection {
  match outcome {
    :met(found) | :shortfall(found) | :capped(found) => found
  }
}

// Checks what a caller can see of any selection, by rebuilding every past row.
pub fn expect_honest(readings: Table, found: Selection) {
  indexes = List.filled_by(readings.columns.size, index => index)
  expect found.chosen == indexes.filter(index => found.chosen.has(index))
  expect found.omitted.map(column => column.index)
    == indexes.filter(index => not found.chosen.has(index))

  rebuilt = List.filled_by(readings.row_count, row => {
    found.rebuild(found.chosen.map(index => readings.columns[index][row]))
  })

  for index in found.chosen {
    expect rebuilt.map(row => row[index]) == readings.columns[index]
  }

  for column in found.omitted {
    misses = List.filled_by(
      rebuilt.size,
      row => rebuilt[row][column.index] - readings.columns[column.index][row],
    )
    expect column.error.is_near(plain.root_mean_square(misses), 1e-14 * column.error)
  }
}

pub fn expect_as_asked(readings: Table, request: Request) {
  entries = column_trade_offs(readings, request)
  for at, entry in entries {
    outcome = choose_columns(readings, Request { ..request, cap: entry.cap })
    found = selection_of(outcome)
    errors = found.omitted.map(column => column.error)
    expect entry.cap == request.required.size + at and entry.chosen == found.chosen
    expect entry.past.worst_error == (errors.max() else 0.0)
    expect entry.past.miss_count == errors.count(error => error > request.tolerance)
    expect (entry.outcome is :met) == (outcome is :met(_))
    expect (entry.outcome is :capped) == (outcome is :capped(_))
    expect (entry.outcome is :capped) == (at < entries.size - 1)
  }

  expect not entries.is_empty()

  // Held-back readings add their own fit to each entry, and change nothing else.
  expect column_trade_offs(readings, request, readings)
    == entries.map(entry => TradeOff { ..entry, held_back: entry.past })
}

// What to show of the omitted columns: their errors to three decimals, or else their weights or all
// of them in full.
pub type Detail = errors | weights | everything

// Answers are compared as text, since a barred column's weight may not be a number.
pub fn described(outcome: Outcome<Selection>, detail: Detail = :everything) -> Text {
  verdict = match outcome {
    :met(_) => "met"
    :shortfall(_) => "shortfall"
    :capped(_) => "capped"
  }

  found = selection_of(outcome)
  omitted = match detail {
    :errors => "errors {found.omitted.map(column => column.error.round_to(3))}"
    :weights => "weights {found.omitted.map(column => column.weights)}"
    :everything => "{found.omitted}"
  }

  "{verdict} {found.chosen}, {omitted}"
}

// Chooses among lists, and describes the answer once it's been checked.
pub fn summary(lists: List<List<F64>>, request: Request, detail: Detail = :errors) -> Text {
  outcome = choose_lists(lists, request)
  found = selection_of(outcome)
  expect_honest(Table.from_columns(lists), found)
  if request.decimals is some(decimals) {
    for column in found.omitted {
      expect column.weights.all(weight => plain.can_be_typed(weight, decimals))
    }
  }

  described(outcome, detail)
}

// Returns the trade-offs among lists, which are the same whether they're the columns or the rows.
pub fn listed(lists: List<List<F64>>, request: Request) -> List<Text> {
  entries = column_trade_offs(Table.from_columns(lists), request)
  expect row_trade_offs(Table.from_rows(lists), request) == entries
  entries.map(entry => entry_text(entry))
}

pub fn entry_text(entry: TradeOff) -> Text {
  later = entry.held_back.map(fit => "; held back {fit_text(fit)}") else ""
  "{entry.cap}: {entry.outcome.name} {entry.chosen}, {fit_text(entry.past)}{later}"
}

fn fit_text(fit: Fit) -> Text { "worst {fit.worst_error.round_to(3)}, {fit.miss_count} miss" }

pub fn rounded(values: [F64]) -> List<F64> { values.map(value => value.round_to(12)) }
