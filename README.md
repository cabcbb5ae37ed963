# standins

This Stet package picks the few actual columns or rows of a table from which all the others can be
rebuilt, within a tolerance. Say that a site has 500 sensors and would like to keep 20. Given their
past readings, it tells you which to keep, the weights that infer each of the rest, and how far off
each of those is. This is known as an interpolative decomposition.

## Choosing sensors

Add the package to a Stet program with `stet add PATH/TO/THIS/FOLDER local/standins`. Then put this
in its src/main.stet, and run it with `stet run`. It insists on sensor 2, and rules out sensor 3.

```stet
import local/standins { Request, Table }

fn main() {
  // One row for each time, and one column for each sensor.
  past = Table.from_rows([
    [20.0, 15.0, 10.0, 17.5],
    [22.0, 19.0, 16.0, 20.5],
    [25.0, 18.0, 11.0, 21.5],
    [18.0, 16.0, 14.0, 17.0],
  ])

  request = Request { tolerance: 0.1, required: [2], barred: [3] }
  match standins.choose_columns(past, request) {
    :met(found) => {
      Console.print("keep {found.chosen}")
      for sensor in found.omitted {
        weights = sensor.weights.map(weight => weight.round_to(2))
        Console.print("sensor {sensor.index}: weights {weights}, error {sensor.error.to_fixed(3)}")
      }

      // From now on, only sensors 0 and 2 are read.
      Console.print("now {found.rebuild([24.0, 12.0]).map(value => value.round_to(2))}")
    }
    :shortfall(best) | :capped(best) => Console.print("can't infer {best.unmet(request.tolerance)}")
  }
}
```
```text
keep [0, 2]
sensor 1: weights [0.5, 0.5], error 0.000
sensor 3: weights [0.75, 0.25], error 0.000
now [24, 18, 12, 21]
```

An omitted sensor is rebuilt by multiplying each chosen one by its weight, and adding those up. Its
*error* is the root mean square of how far that is from its past readings, and it *misses* if that's
over the tolerance. The answer is one of these three, and each comes with weights and errors:
- `:met` means that no sensor misses.
- `:shortfall` means that one still misses, though every sensor that isn't barred has been chosen.
- `:capped` means that you gave a cap, and one still misses while an allowed sensor is left.

The package keeps picking the allowed column with the largest error. Once only barred ones miss, it
picks the column that most helps the worst of them. It then swaps choices to keep the weights small,
so that they don't magnify the noise in later readings. This is QR factoring with column pivoting,
with the swaps of a strong rank-revealing QR. It doesn't try every set of columns, so a smaller one
may exist.

These tips help with real readings:
- The weights are those of least squares, with no constant term. To get one, add a required column
  of ones.
- If the columns are in different units, first divide each by the error that you'd accept in it, and
  ask for a tolerance of 1.
- Use many more rows than the columns that you expect to keep, since any k rows can be fitted
  perfectly by k columns.
- A sensor that's logged twice does no harm. If a copy of a chosen column would miss, it gets a
  weight of 1 on that column and 0 on the rest.

For a larger example, demo/main.stet maps the 20 thermometers worth keeping in a hall of 500. Build
it with `stet build demo/main.stet -o tmp/demo`, and run `tmp/demo`.

## Keeping at most twenty

Give the request a `cap`. Picking stops there, and swaps follow. If fewer than twenty meet the
tolerance, you get fewer. This example and the next two go at the end of `main` above.

```stet
match standins.choose_columns(past, Request { tolerance: 0.1, cap: 20 }) {
  :met(found) => Console.print("keep {found.chosen}")
  :capped(best) => Console.print("keep {best.chosen}, though {best.unmet(0.1)} miss")
  :shortfall(best) => Console.print("the allowed sensors ran out, and {best.unmet(0.1)} miss")
}
```
```text
keep [0, 2]
```

## Seeing what each cap would give

`column_trade_offs` lists the answer for each cap. It can also try each answer on held-back
readings, which play no part in choosing.

```stet
later = Table.from_rows([[21.0, 17.0, 13.0, 19.0], [24.0, 18.0, 12.0, 22.0]])
for entry in standins.column_trade_offs(past, Request { tolerance: 0.1, cap: 20 }, later) {
  Console.print("cap {entry.cap}: {entry.outcome.name}, keep {entry.chosen}")
  Console.print("  past: worst {entry.past.worst_error.to_fixed(3)}, {entry.past.miss_count} miss")
  if entry.held_back is some(fit) {
    Console.print("  held back: worst {fit.worst_error.to_fixed(3)}, {fit.miss_count} miss")
  }
}
```
```text
cap 0: capped, keep []
  past: worst 21.407, 4 miss
  held back: worst 22.550, 4 miss
cap 1: capped, keep [0]
  past: worst 3.076, 3 miss
  held back: worst 1.571, 3 miss
cap 2: met, keep [0, 2]
  past: worst 0.000, 0 miss
  held back: worst 0.707, 1 miss
```

The list starts at the number of distinct required columns. It ends with the first entry that isn't
capped, or at the request's cap if that comes sooner. Look for the cap where the errors stop
falling, and ask `choose_columns` with it to get the weights. Held-back errors that are well over
the past ones, as for cap 2 here, mean that the choice fits the past better than it will later
readings.

## Weights that you can type in

Give the request `decimals`, from 0 to 12. The columns are chosen as usual, and each weight is then
rounded to the nearest number with that many decimals, with a tie going away from zero. A weight
whose nearest number is over `max_weight` goes toward zero instead, which never happens with the
default.

```stet
if standins.choose_columns(past, Request { tolerance: 0.1, decimals: 3 }) is :met(found) {
  Console.print("keep {found.chosen}")
  for sensor in found.omitted {
    Console.print("sensor {sensor.index}: {sensor.weights.map(weight => weight.to_fixed(3)).join(" ")}")
  }
}
```
```text
keep [0, 2]
sensor 1: 0.500 0.500
sensor 3: 0.750 0.250
```

`rebuild` uses the rounded weights, as your controller would, and doesn't round what it returns. The
errors and the outcome go by those weights too. If rounding takes an error of a met answer over the
tolerance, further columns are kept until it's met again, the allowed ones run out or the cap is
reached. The columns that still met it keep their weights, with 0 on the further ones.

## Calls

| Call | What it does |
|-|-|
| `Table.from_rows(rows)`, `Table.from_columns(columns)` | These make a table. They fail if it's empty or ragged, or a value isn't finite. |
| `table.row(index)` | This returns one row, and panics if the index is outside the table. |
| `choose_columns(past, request)` | This returns `:met`, `:shortfall` or `:capped`, with a selection. |
| `choose_rows(past, request)` | This does the same for rows. The indexes in the request and the selection are those of rows. |
| `choose_both(past, request, required_rows, barred_rows)` | This chooses columns, and then a few rows that rebuild them, and returns one of the same outcomes with a skeleton. If the whole table misses the tolerance, it adds further columns, and failing that every allowed row. The cap counts all the columns and none of the rows. The last two arguments are optional, and any `decimals` are refused. |
| `column_trade_offs(past, request, held_back)` | This lists each cap's `outcome`, its `chosen` indexes, and the `worst_error` and `miss_count` on the `past` and `held_back` readings. Held-back readings are optional, and must have the same columns. |
| `row_trade_offs(past, request, held_back)` | This does the same for rows. Held-back readings must have the same rows, and may have any number of columns. |
| `selection.chosen`, `selection.omitted` | These are the chosen indexes, in ascending order, and each other one's `index`, `weights` and `error`. |
| `selection.rebuild(values)` | This takes a finite value for each chosen index, and returns one for every index. |
| `selection.worst_error()`, `selection.unmet(tolerance)` | These return the largest error, and the indexes whose errors are over a tolerance. |
| `skeleton.rebuild()` | This rebuilds the table from `core`, the cells where the skeleton's `rows` and `columns` selections cross. Its `errors` has each column's error. |

| Request field | Meaning |
|-|-|
| `tolerance` | This is the largest error that any one column may have, in the units of the readings. |
| `required`, `barred` | These are the indexes that must be chosen, and those that can't be. They count from 0, and are empty by default. |
| `max_weight` | Choices are swapped until no weight is further from 0 than this. It's 1.1 by default, and must be over 1. Weights on a required column or for a barred one have no limit, and can be huge if required columns are nearly alike. |
| `cap` | This is the most indexes to keep, counting the required ones. There's none by default, and one below the number of distinct required indexes is refused. |
| `decimals` | This is how many decimals the weights are rounded to, from 0 to 12. By default they aren't rounded. |

## What's proved

These promises are proved for every table and request that you can give `choose_columns` or
`choose_rows`, with or without a cap or decimals:
1. **What you keep comes back exactly.** The chosen columns are your own, and none is chosen twice.
   `rebuild` returns their values untouched, and every other one as their weighted sum.
2. **Your limits are kept.** Every required column is chosen, no barred one is, and no more are
   chosen than the cap. No weight is over `max_weight`, but for those on a required column or for a
   barred one. For a rounded weight, that's checked on every call.
3. **The errors are real.** Each is, to the last bit, what you get by giving every past row to
   `rebuild` and taking the package's root mean square of how far off that column is.
4. **The outcome is true.** `:met`, `:shortfall` and `:capped` mean just what's said above, and
   `unmet` names exactly the columns that miss. A copy of a chosen column is never one of them.
5. **Picking stops when it can.** Before any rounding, a column is picked only while it misses or a
   barred one does, and is swapped in only for a weight that's over `max_weight`.
6. **You get an answer or a reason.** No call loops forever, or panics unless memory runs out. A bad
   request is always refused, for a fault that it really has. A good one is refused only for too
   many weights, and only if it has decimals and its table and cap allow over 100 million.

Each entry of a trade-off list is proved to be what you get by asking with its cap, whatever is held
back, and the list is proved to start and end as described above. Promise 6 holds for the lists too,
which also refuse held-back readings of the wrong shape.

For `choose_both`, promises 1 and 2 are proved of both the columns and the rows. It always ends
without a panic, and is refused exactly when the request is bad or has decimals. The core holds your
own cells, and `rebuild` returns those exactly. The errors are measured on what `rebuild` returns,
and the answer is `:met` exactly when all of them are within the tolerance. A shortfall has every
allowed column chosen, and a capped answer has one left.

The proofs rely on the standard library's claims, including one about its sort that it only assumes.

## What's only tested

The proofs take the numerical routines as they are, so they show that an answer is honest, and not
that it's a good one. The rest is tested on examples and generated tables, often against the slow,
plain methods in plain.tests:
- The root mean square is worked out correctly, and the weights are those of least squares.
- The search chooses the columns that a plain one does, and a real difference between columns is
  told from the rounding of floats, beside microsecond clocks too.
- A cap that the answer fits within changes nothing, for columns or rows by themselves.
- A rounded weight is the nearest number, and is the same once it's written out and typed back in.
  The further columns for rounding raise no error, and stop once the tolerance is met.
- A barred copy of an allowed column doesn't cause a shortfall, and no second copy is kept.
- `choose_both` takes only a few rows, rebuilds the cells outside the core by its weights, and stops
  at the first further column that will do. In its whole table, a copy misses only if the chosen
  column does.
- A request that's refused for too many weights really would have had that many.
- Large tables are quick, and 500 sensors driven by 20 signals come down to 20, which rebuild
  readings that the search never saw. Nothing is proved about time, or about memory but for the
  limit on weights.

`stet prove` runs the proofs, and `stet test --scripts` runs the tests, with the large tables in
test/.

## Limits

### Time and memory
These times are for one core. Choosing 20 of 500 columns took 0.1 s with 10,000 rows, and 7 s with
525,600. The package works on one copy of the table, or two for `choose_rows`.
- An answer has a weight for each pair of a chosen index and an omitted one, so it's large if there
  are many of both, as in a shortfall with many rows barred.
- A barred row that's out of reach is slow, even without decimals. One took 25 s on 10,000 rows of
  500 sensors.
- Each entry of a list is a search of its own. On 10,000 rows of 500 columns, a list up to 40 took
  7 s, and one up to 100 took 50 s. A list with no cap can take minutes to reach a shortfall, so
  give it a cap.
- With decimals, a call on 10,000 rows of 500 columns took from 0.2 to 4 s. If rounding puts barred
  indexes out of reach, it took up to 50 s for columns and 3 minutes for rows, which a cap cuts
  short. Among 525,600 rows of 50 sensors, with 2 decimals, a cap of 20 took 6 s and one of 40 took
  10 s.
- A shortfall of `choose_both` on 300 rows of 500 columns takes a second or two.

### Caps and shortfalls
- `:capped` doesn't promise that a higher cap will do. Raising the cap may only lead to a shortfall.
- A higher cap isn't always better. A swap can make its worst error larger, and its columns needn't
  include those of a lower cap.
- You can be left under the cap while you still miss. Where the only columns left to try just repeat
  the chosen ones, and they don't all fit, none of them is kept. And where floats are too coarse to
  show the gain from a swap, both its columns are kept. With no room for that, you get the answer
  for a cap one lower, and the same may go for that one.
- A shortfall goes by the weights that you're given, and doesn't show that no others would do. With
  decimals, others sometimes would.
- A barred column's helper is held to `max_weight` too. A very faint one gets swapped out and picked
  again, which can cost many more columns, up to every allowed one. Requiring the helper avoids
  that.

### Rows and columns together
- With barred rows, `choose_both` can fall short where a cap would be met, since it never tries
  fewer columns. Take the rows [6, 4, 8], [4, 3, 2] and [5, 7, 2], with the last one barred and a
  tolerance of 1. That's a shortfall with all three columns, but a cap of 2 is met with columns 1
  and 2.
- Where some rows are nearly combinations of others, it can pick past the first further column that
  would do.
- A tolerance that's as fine as a float's last digits, such as the worst error of a table with no
  noise, is met largely by luck. It can take longer, and cost a hundred further columns.

### Decimals
- Too few decimals cost you columns. Among 500 sensors, 3 decimals kept the same 20 as none did, and
  2 decimals kept 152 at a tolerance of 0.08 and 495 at 0.05. Give a cap to hold the number down.
- Few decimals cost the most when readings sit far from 0, so subtract each sensor's mean first. For
  500 thermometers near 20 degrees, 2 decimals then kept 16 and not 350.
- An answer with further columns for rounding may hold at most 100 million weights, which take about
  2 GB to make. Beyond that the request is refused with `:too_many_weights`, so give more decimals
  or a cap. A list is refused if one of its entries would be. It takes over 20,000 columns or rows
  to get there. Choosing among 100,000 rows of 50 sensors with 2 decimals is refused in a second or
  two, and its list in ten, within 300 MB.

### Clocks
Subtract the start time from a raw clock. A float has about 16 digits, and a clock that counts from
1970 uses them up. Rebuilding a row works out its clock too, and can't do better than the last
digit:

| A raw clock in | Is rebuilt to about | Hides differences between rows of up to |
|-|-|-|
| microseconds | 0.5, or more where weights are large | 0.2, or a few units if there are several such clocks |
| nanoseconds | 500 | 200 |

So a tolerance of 1 works beside a microsecond clock. That takes at least one sensor whose readings
all stay under a hundred-millionth of the clock, which is 17 million. Without one, the clock can
hide differences of 100.

A nanosecond clock is too coarse for that tolerance, so `choose_rows` and `choose_both` keep nearly
every row, or fall short if one is barred. A pair of them among 500 sensors also brought a cap of 40
down to 2, which took 5 s.
