// Weights with decimals. answers.tests compares them with rounding by hand, on generated tables.

import standins { Request, Table }
import ./helpers { choose_lists, listed, rounded, selection_of, shortfall, summary }
import ./samples { thirds_and_sevenths }

test "weights are rounded to the decimals that I ask for, and rebuilding uses them" {
  request = Request { tolerance: 1.0, decimals: 2 }
  expect summary(thirds_and_sevenths, request, :weights)
    == "met [0, 1], weights [[0.33, 0.29], [0.67, -0.14]]"

  found = selection_of(choose_lists(thirds_and_sevenths, request))
  expect rounded(found.rebuild([100.0, 10.0])) == [100.0, 10.0, 35.9, 65.6]

  finest = selection_of(choose_lists(thirds_and_sevenths, Request { ..request, decimals: 12 }))
  expect finest.omitted[1].weights == [0.666666666667, -0.142857142857]
}

test "a weight that's halfway goes away from zero, and a tiny one is a plain 0" {
  lists: List<List<F64>> = [[8.0, 0.0], [1.0, 0.0], [-5.0, 0.0], [-0.02, 0.0]]
  expect summary(lists, Request { tolerance: 1.0, decimals: 2 }, :weights)
    == "met [0], weights [[0.13], [-0.63], [0]]"
}

test "the weights can be whole numbers, and the rebuilt readings aren't rounded" {
  lists: List<List<F64>> = [[10.0, 0.0], [0.0, 8.0], [9.0, 1.0]]
  request = Request { tolerance: 2.0, decimals: 0 }
  expect summary(lists, request, :weights) == "met [0, 1], weights [[1, 0]]"
  expect selection_of(choose_lists(lists, request)).rebuild([20.25, 5.0]) == [20.25, 5.0, 20.25]
}

test "weights on a required column or for a barred one are rounded, however large" {
  plain_request = Request { tolerance: 1.0, decimals: 2 }
  request =
    each(Request { ..plain_request, required: [0] }, Request { ..plain_request, barred: [1] })
  expect summary([[3.0, 0.0], [10.0, 0.0]], request, :weights) == "met [0], weights [[3.33]]"
  expect summary([[3.0, 0.0], [1e10, 0.0]], request, :weights)
    == "met [0], weights [[3333333333.33]]"
}

test "a shortfall's weights are rounded" {
  lists: List<List<F64>> = [[9.0, 0.0, 0.0], [3.0, 0.0, 4.0], [0.0, 7.0, 0.0]]
  expect summary(lists, Request { tolerance: 1.0, barred: [1], decimals: 3 }, :weights)
    == "shortfall [0, 2], weights [[0.333, 0]]"
}

test "a weight that isn't finite stays as it is" {
  readings = Table.from_rows([[1e-300, -1e300]])
  found = shortfall(readings, Request { tolerance: 1.0, barred: [1], decimals: 3 })
  expect found.omitted[0].weights == [-F64.infinity()]
}

test "a capped answer and the list go by rounded weights" {
  request = Request { tolerance: 1.0, decimals: 1 }
  expect summary(thirds_and_sevenths, Request { ..request, cap: 1 }, :weights)
    == "capped [0], weights [[0], [0.3], [0.7]]"
  expect listed(thirds_and_sevenths, request) == [
    "0: capped [], worst 6.364, 4 miss",
    "1: capped [0], worst 4.95, 2 miss",
    "2: met [0, 1], worst 0.3, 0 miss",
  ]
}

test "rounding never takes a weight over my limit" {
  // Picking takes columns 0 and 1, and column 2's weights on them are 1.555 and -0.9.
  lists: List<List<F64>> = [[10.0, 0.0], [8.0, 5.0], [8.35, -4.5]]
  request = Request { tolerance: 1.0, max_weight: 1.56, decimals: 1 }
  expect summary(lists, Request { ..request, max_weight: 1.6 }, :weights)
    == "met [0, 1], weights [[1.6, -0.9]]"
  expect summary(lists, request, :weights) == "met [0, 1], weights [[1.5, -0.9]]"
}

test "an answer is met if its weights are exact only once they're rounded" {
  lists: List<List<F64>> = [[10.0, 30.0], [3.0, 9.0]]
  request = each(Request { tolerance: 0.0, barred: [1] }, Request { tolerance: 0.0, cap: 1 })
  expect choose_lists(lists, request) is not :met(_)
  expect summary(lists, Request { ..request, decimals: 1 }, :weights) == "met [0], weights [[0.3]]"
}
