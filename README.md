# standins

Picks the few actual columns or rows of a table from which all the others can be rebuilt, within a
tolerance. Given the past readings of 500 sensors, it says which 20 to keep, the weights that infer
the rest, and how far off each of those is. This is known as an interpolative decomposition.

Add it to a Stet program with `stet add PATH/TO/THIS/FOLDER local/standins`.

```stet
import local/standins { Request, Table }

fn main() {
  // One row for each time, and one column for each sensor.
  past = Table.from_rows([
    [20.0, 15.0, 10.0, 17.5],
    [22.0, 19.0, 16.0, 20.5],
    [25.0, 18.0, 11.0, 21.5],
    [18.0, 16.0, 14.0, 17.0],
  ])

  request = Request { tolerance: 0.1, required: [2], barred: [3] }
  match standins.choose_columns(past, request) {
    :met(found) => {
      Console.print("keep {found.chosen}")
      for sensor in found.omitted {
        weights = sensor.weights.map(weight => weight.round_to(2))
        Console.print("sensor {sensor.index}: weights {weights}, error {sensor.error.to_fixed(3)}")
      }

      // From now on, only sensors 0 and 2 are read.
      Console.print("now {found.rebuild([24.0, 12.0]).map(value => value.round_to(2))}")
    }
    :shortfall(best) => Console.print("can't infer {best.unmet(request.tolerance)}")
  }
}
```
```text
keep [0, 2]
sensor 1: weights [0.5, 0.5], error 0.000
sensor 3: weights [0.75, 0.25], error 0.000
now [24, 18, 12, 21]
```

demo/main.stet maps the 20 thermometers worth keeping in a hall of 500. Build it with
`stet build demo/main.stet -o tmp/demo`, and run `tmp/demo`.

## Calls

| Call | What it does |
|-|-|
| `Table.from_rows(rows)`, `Table.from_columns(columns)` | Makes a table. It fails if that's empty or ragged, or a value isn't finite. |
| `choose_columns(past, request)` | Returns `:met(selection)`, or `:shortfall(selection)` if the allowed columns ran out first. |
| `choose_rows(past, request)` | The same for rows. Indexes in the request and the selection are those of rows. |
| `choose_both(past, request, required_rows, barred_rows)` | Chooses columns, and then rows that rebuild them. The last two arguments are optional. It's `:met` or `:shortfall` with a skeleton. |
| `selection.chosen`, `selection.omitted` | The chosen indexes, in ascending order, and each other one's `index`, `weights` and `error`. |
| `selection.rebuild(values)` | Takes a finite value for each chosen index, and returns one for every index. |
| `selection.worst_error()`, `selection.unmet(tolerance)` | The largest error, and the indexes whose errors are over a tolerance. |
| `skeleton.rebuild()` | Rebuilds the table from `core`, the cells where the `rows` and `columns` selections cross. `errors` has each column's error. |

| Request field | Meaning |
|-|-|
| `tolerance` | The largest error that any one column may have. An error is the root mean square of the misses on the past readings, in their own units. |
| `required`, `barred` | Indexes that must be chosen, and that can't be. They count from 0, and are empty by default. |
| `max_weight` | Choices are swapped until no weight is further from 0 than this. It's 1.1 by default, and must be over 1. Weights on a required column or for a barred one have no limit, since no swap can reach them. |

The weights are those of least squares, with no constant term. To get one, add a required column of
ones. If the columns are in different units, first divide each by the error that you'd accept in it,
and ask for a tolerance of 1. Use many more rows than the columns that you expect to keep, since any
k rows can be fitted perfectly by k columns.

It picks by QR factoring with column pivoting, and swaps as a strong rank-revealing QR does. On one
core, choosing 20 of 500 columns took 0.1 s with 10,000 rows, and 7 s with 525,600. It works on one
copy of the table, or two for `choose_rows`.

## What's proved

For `choose_columns` and `choose_rows`, on every call that returns:
- The chosen indexes are distinct and inside the table, and every other one is listed once as omitted.
- Every required index is chosen, and no barred one is.
- `rebuild` returns the chosen values exactly as they were given.
- `:met` means that every reported error is within the tolerance. `:shortfall` means that one isn't,
  and that every allowed index is chosen.
- Each reported error is measured with the very weights that are returned. The measuring itself is
  only tested.
- No weight is over `max_weight`, apart from those on a required index or for a barred one.
- A request is refused only for a bad tolerance or `max_weight`, or for an index that's outside the
  table or both required and barred. Such a request always is.

For `choose_both`, the same is proved of its columns and its refusals, and the first three points of
its rows. It's `:met` exactly when all of `errors` are within the tolerance, and what a shortfall has
used up is only tested. None of the three calls can loop forever.

## What's only tested

- That each pick is the column that adds the most, that picking stops as soon as the tolerance is
  met, and that the weights are those of least squares. These are compared with plain Gram-Schmidt.
- That the reported errors are what `rebuild` really gives on the past readings.
- That a skeleton's core holds the original cells and is rebuilt exactly, and that its rows' weights
  are small.
- That bad tables are refused, and that nothing panics on repeats, zeros, or the largest and smallest
  floats. Indexes that aren't proved safe are checked at run time.
