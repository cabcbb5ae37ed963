import random
import ./plain
import ./standins { choose_columns }
import ./tests/helpers { choose_by_rules, described, expect_as_asked, expect_honest, selection_of }
import ./tests/samples { draw_awkward, no_swaps }

// Checks an answer with decimals against the rules, and against the answer without them.
fn expect_rounded(readings: Table, request: Request, decimals: Int) {
  outcome = choose_by_rules(readings, Request { ..request, decimals })
  found = selection_of(outcome)
  for column in found.omitted {
    expect column.weights.all(weight => plain.can_be_typed(weight, decimals))
  }

  unrounded = choose_columns(readings, request)
  exact = selection_of(unrounded)
  expect exact.chosen.all(index => found.chosen.has(index))

  // These are the weights and errors that I'd get by rounding by hand.
  var by_hand = List.filled(found.total, List<F64>())
  for column in exact.omitted {
    by_hand[column.index] = List.filled_by(exact.chosen.size, at => {
      near = plain.round(column.weights[at], decimals)
      is_free = request.barred.has(column.index) or request.required.has(exact.chosen[at])
      if is_free or near.abs() <= request.max_weight {
        near
      } else {
        plain.cut(column.weights[at], decimals)
      }
    })
  }

  for index in Selection.measure(readings, exact.chosen, by_hand).unmet(request.tolerance) {
    original = readings.columns[index]
    if exact.chosen.first_where(other => readings.columns[other] == original) is some(source) {
      by_hand[index] = exact.chosen.map(other => if other == source { 1.0 } else { 0.0 })
    }
  }

  first = Selection.measure(readings, exact.chosen, by_hand)
  unmet = first.unmet(request.tolerance)
  is_stuck = request.cap == exact.chosen.size and outcome is not :met(_)
  if unrounded is not :met(_) or unmet.is_empty() or is_stuck {
    expect found.chosen == exact.chosen and "{found.omitted}" == "{first.omitted}"
  }

  for column in first.omitted {
    if found.omitted.first_where(other => other.index == column.index) is some(later) {
      expect later.error == column.error or (later.error < column.error and unmet.has(column.index))
    } else {
      expect unmet.has(column.index) or unmet.any(index => request.barred.has(index))
    }
  }
}

fn expect_rounded_under_caps(readings: Table, request: Request, decimals: Int) {
  asked = Request { ..request, decimals }
  free = choose_columns(readings, asked)
  expect_rounded(readings, request, decimals)
  expect_as_asked(readings, asked)
  for cap in request.required.size..=readings.columns.size {
    expect_rounded(readings, Request { ..request, cap }, decimals)
    if cap >= selection_of(free).chosen.size {
      expect described(choose_columns(readings, Request { ..asked, cap })) == described(free)
    }
  }
}

test "the rules hold with decimals on awkward tables" (seed: Int) {
  var rng = random.new(seed)
  for _ in 0..20 {
    (readings, request) = draw_awkward(edit rng)
    expect_rounded_under_caps(readings, request, [0, 1, 2, 12][rng.below(4)])
  }
}

test "the rules hold with decimals that are about as coarse as the tolerance" (seed: Int) {
  var rng = random.new(seed)
  readings = Table.from_columns(plain.mixtures(seed, each(4, 12), 10, 3, 0.02))
  request = Request {
    tolerance: 0.04 + 0.1 * rng.float(),
    required: if rng.chance(0.3) { [9] } else { [] },
    barred: each([], [2, 5]),
    max_weight: [1.06, 1.1, no_swaps][rng.below(3)],
  }

  expect_rounded_under_caps(readings, request, 1)
  expect_honest(readings, selection_of(choose_columns(readings, Request {
    ..request,
    decimals: 1,
  })))
}
