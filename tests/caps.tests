// The cap on how many are kept.

import math
import random
import standins { Request, choose_columns }
import /plain
import ./helpers {
  choose_by_rules, choose_lists, described, listed, rounded, selection_of, summary,
}
import ./samples { better_swapped, draw_awkward, hidden_gain, quiet_columns, unrelated }

test "picking stops at the cap" {
  request = Request { tolerance: 1.0, cap: 2 }
  expect summary(unrelated, request) == "capped [0, 1], errors [2, 0.5]"
  expect selection_of(choose_lists(unrelated, request)).unmet(1.0) == [2]
  expect summary(unrelated, Request { ..request, cap: 0 }) == "capped [], errors [4, 3, 2, 0.5]"
  expect summary(unrelated, Request { ..request, cap: each(3, 99, Int.max_value()) })
    == "met [0, 1, 2], errors [0.5]"
}

test "the cap counts required columns, and not barred ones" {
  required = Request { tolerance: 1.0, required: [3, 3] }
  expect summary(unrelated, Request { ..required, cap: 1 }) == "capped [3], errors [4, 3, 2]"
  expect summary(unrelated, Request { ..required, cap: 2 }) == "capped [0, 3], errors [3, 2]"

  barred = Request { tolerance: 1.0, barred: [0] }
  expect summary(unrelated, Request { ..barred, cap: 2 }) == "capped [1, 2], errors [4, 0.5]"
  expect summary(unrelated, Request { ..barred, cap: 3 }) == "shortfall [1, 2, 3], errors [4]"
}

test "a barred column's helper is picked under a cap too" {
  lists = quiet_columns + [[0.0, 0.0, 6.0, 4.0]]
  request = Request { tolerance: 1.0, barred: [3], cap: 1 }
  expect summary(lists, request) == "capped [2], errors [0.9, 0.8, 2]"
  expect rounded(selection_of(choose_lists(lists, request)).omitted[2].weights) == [5.0]
  expect summary(lists, Request { ..request, cap: 3 }) == "shortfall [0, 1, 2], errors [2]"
}

test "the swaps at the cap can meet the tolerance with fewer columns" {
  request = Request { tolerance: 1.0 }
  expect summary(better_swapped, request) == "met [0, 1, 3], errors [0]"
  expect summary(better_swapped, Request { ..request, cap: 3 }) == "met [0, 1, 3], errors [0]"
  expect summary(better_swapped, Request { ..request, cap: 2 })
    == "met [2, 3], errors [0.714, 0.476]"
}

test "columns that add nothing are kept only if they all fit" {
  lists: List<List<F64>> = [[1.0, 0.0], [2.0, 0.0], [3.0, 0.0], [0.0, 4.0]]
  request = Request { tolerance: 1.0, barred: [3] }
  expect summary(lists, Request { ..request, cap: 2 }) == "capped [2], errors [0, 0, 2.828]"
  expect summary(lists, Request { ..request, cap: 3 }) == "shortfall [0, 1, 2], errors [2.828]"
}

test "with no room for both columns of a swap, the answer is that for a cap one lower" {
  request = Request { tolerance: 0.5, max_weight: (1.0).nextafter(2.0) }
  expect summary(hidden_gain, request) == "met [0, 1, 2], errors []"
  expect summary(hidden_gain, Request { ..request, cap: each(1, 2) })
    == "capped [2], errors [1.177, 0.392]"
}

test "picking and swapping under a cap match the plain way" (seed: Int) {
  required: List<Int> = each([], [9])
  barred: List<Int> = each([], [2, 5])
  var columns = plain.mixtures(seed, 12, 11, 5, 0.1)
  for index in barred { columns[index] = columns[index].map(value => 10.0 * value) }

  for cap in required.size..=10 {
    request = Request { tolerance: 1.0, required, barred, max_weight: 1.001, cap }
    found = selection_of(choose_lists(columns, request))
    expect found.chosen == plain.choose(columns, 1.0, 1.001, required, barred, cap)

    best = plain.errors(columns, found.chosen)
    for column in found.omitted { expect column.error.is_near(best[column.index], 1e-9) }
  }
}

test "a cap that the answer fits within changes nothing, and a lower one is kept to" (seed: Int) {
  var rng = random.new(seed)
  for _ in 0..30 {
    (readings, request) = draw_awkward(edit rng)
    free = choose_columns(readings, request)
    for cap in request.required.size..=readings.columns.size {
      outcome = choose_by_rules(readings, Request { ..request, cap })
      if cap >= selection_of(free).chosen.size { expect described(outcome) == described(free) }
    }
  }
}

// Expects the very same answer with a cap that it just fits within, and a list that ends there.
fn expect_fits_its_cap(lists: List<List<F64>>, request: Request) {
  free = choose_lists(lists, request)
  cap = selection_of(free).chosen.size
  expect described(choose_lists(lists, Request { ..request, cap })) == described(free)
  expect listed(lists, request).size <= cap - request.required.size + 1
}

test "a weight that's halfway is rounded the same way under a cap that the answer fits within" {
  lists: List<List<F64>> = [[2.0, 3.0], [-2.0, 0.0], [-1.0, -1.0], [2.0, 1.0]]
  request = Request { tolerance: 0.1, required: [3], decimals: 1 }
  expect summary(lists, request) == "met [0, 3], errors [0, 0.071]"
  expect_fits_its_cap(lists, request)
  expect listed(lists, request).last() == "2: met [0, 3], worst 0.071, 0 miss"

  expect_fits_its_cap(
    [[0.0, 3.0, 3.0], [2.0, 0.0, 2.0], [1.0, 2.0, 3.0], [1.0, 2.0, 0.0], [3.0, 0.0, 2.0]],
    Request { tolerance: 1.0, required: [2, 3], decimals: 0 },
  )
}

test "a cap that the answer fits within changes nothing, where many weights are halfway" (
  seed: Int,
) {
  var rng = random.new(seed)
  for _ in 0..100 {
    rows = rng.between(2, 4)
    sources = List.filled_by(rows, _ => List.filled_by(rows, _ => F64(rng.between(-4, 5))))
    halves = List.filled_by(rng.between(1, 4), _ => {
      shares = sources.map(_ => F64(rng.between(-2, 3)) / 2.0)
      List.filled_by(rows, row => math.exact_dot(shares, sources.map(source => source[row])))
    })

    required = [0, 1].filter(_ => rng.chance(0.5))
    barred = [rows].filter(_ => rng.chance(0.2))
    request = Request { tolerance: 2.0 * rng.float(), required, barred, decimals: 0 }
    expect_fits_its_cap(sources + halves, request)
  }
}
