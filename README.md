# standins

Picks the few actual columns or rows of a table from which all the others can be rebuilt, within a
tolerance. Given the past readings of 500 sensors, it says which 20 to keep, the weights that infer
the rest, and how far off each of those is. This is known as an interpolative decomposition.

Add it to a Stet program with `stet add PATH/TO/THIS/FOLDER local/standins`.

```stet
import local/standins { Request, Table }

fn main() {
  // One row for each time, and one column for each sensor.
  past = Table.from_rows([
    [20.0, 15.0, 10.0, 17.5],
    [22.0, 19.0, 16.0, 20.5],
    [25.0, 18.0, 11.0, 21.5],
    [18.0, 16.0, 14.0, 17.0],
  ])

  request = Request { tolerance: 0.1, required: [2], barred: [3] }
  match standins.choose_columns(past, request) {
    :met(found) => {
      Console.print("keep {found.chosen}")
      for sensor in found.omitted {
        weights = sensor.weights.map(weight => weight.round_to(2))
        Console.print("sensor {sensor.index}: weights {weights}, error {sensor.error.to_fixed(3)}")
      }

      // From now on, only sensors 0 and 2 are read.
      Console.print("now {found.rebuild([24.0, 12.0]).map(value => value.round_to(2))}")
    }
    :shortfall(best) | :capped(best) => Console.print("can't infer {best.unmet(request.tolerance)}")
  }
}
```
```text
keep [0, 2]
sensor 1: weights [0.5, 0.5], error 0.000
sensor 3: weights [0.75, 0.25], error 0.000
now [24, 18, 12, 21]
```

demo/main.stet maps the 20 thermometers worth keeping in a hall of 500. Build it with
`stet build demo/main.stet -o tmp/demo`, and run `tmp/demo`.

## Keeping the best twenty

Give the request a `cap`. Picking stops there, swaps follow, and the answer is `:capped` if an error
is still over the tolerance and an allowed column is left. A capped selection has weights and errors,
and rebuilds like any other. If fewer than twenty meet the tolerance, you get fewer.

```stet
match standins.choose_columns(past, Request { tolerance: 0.1, cap: 20 }) {
  :met(found) => Console.print("keep {found.chosen}")
  :capped(best) => Console.print("keep {best.chosen}, though {best.unmet(0.1)} miss")
  :shortfall(best) => Console.print("the allowed sensors ran out, and {best.unmet(0.1)} miss")
}
```

They're the best by this way of picking, which doesn't try every set of twenty. Two things can leave
you under the cap while you still miss:
- Where several columns that add nothing would be kept together, and they don't all fit, none is kept.
- Where rounding hides the gain from a swap, both its columns are kept. With no room for that, you get
  the answer for a cap one lower, and the same may go for that one. A pair of nanosecond clocks among
  500 sensors brought a cap of 40 down to 2, in 5 s, since each lower cap is a search of its own.
  Subtract the start time from each clock to avoid that.

## Reading the trade-off list

`column_trade_offs` lists what each cap would give. It can also try each answer on held-back readings,
which play no part in choosing. With `past` as in the first example:

```stet
later = Table.from_rows([[21.0, 17.0, 13.0, 19.0], [24.0, 18.0, 12.0, 22.0]])
for entry in standins.column_trade_offs(past, Request { tolerance: 0.1, cap: 20 }, later) {
  Console.print("cap {entry.cap}: {entry.outcome.name}, keep {entry.chosen}")
  Console.print("  past: worst {entry.past.worst_error.to_fixed(3)}, {entry.past.miss_count} miss")
  if entry.held_back is some(fit) {
    Console.print("  held back: worst {fit.worst_error.to_fixed(3)}, {fit.miss_count} miss")
  }
}
```
```text
cap 0: capped, keep []
  past: worst 21.407, 4 miss
  held back: worst 22.550, 4 miss
cap 1: capped, keep [0]
  past: worst 3.076, 3 miss
  held back: worst 1.571, 3 miss
cap 2: met, keep [0, 2]
  past: worst 0.000, 0 miss
  held back: worst 0.707, 1 miss
```

The list starts at the number of distinct required columns. It ends with the first entry that isn't
capped, or at the request's cap if that comes sooner. Look for the cap where the errors stop falling,
and ask `choose_columns` with it to get the weights. Held-back errors that are well over the past
ones, as for cap 2 here, mean that the choice fits the past better than it will later readings.

**A higher cap isn't always better.** A swap can make its worst error larger, and the list shows that
as it is. Nor does an entry always include the columns of the one before.

Each entry is a search of its own, so give a long list a cap. On 10,000 rows of 500 columns, a list
up to 40 took 7 s, and one up to 100 took 50 s.

## Weights that you can type in

Give the request `decimals`, from 0 to 12. The columns are chosen as usual, and each weight is then
rounded to the nearest number with that many decimals, with a tie going away from zero. With `past` as
in the first example:

```stet
if standins.choose_columns(past, Request { tolerance: 0.1, decimals: 3 }) is :met(found) {
  Console.print("keep {found.chosen}")
  for sensor in found.omitted {
    Console.print("sensor {sensor.index}: {sensor.weights.map(weight => weight.to_fixed(3)).join(" ")}")
  }
}
```
```text
keep [0, 2]
sensor 1: 0.500 0.500
sensor 3: 0.750 0.250
```

`rebuild` uses the rounded weights, as your controller does, and doesn't round what it returns. The
errors and the outcome go by those weights too. That holds for `choose_rows` and for both lists, while
`choose_both` refuses decimals.

**Too few decimals cost you columns.** If rounding takes an error over the tolerance, further columns
are kept until it's met, the allowed ones run out or the cap is reached. The columns that still met it
keep their weights, with 0 on the further ones. Among 500 sensors, 3 decimals kept the same 20, and 2
decimals kept 152 at a tolerance of 0.08 and 495 at 0.05. Give a cap to hold the number down, and
`unmet` names those that miss. A weight whose nearest number is over `max_weight` is rounded toward
zero instead, which never happens with the default.

**An answer with further columns may hold at most 100 million weights,** which is the number chosen
times the number omitted. Beyond that the request is refused with `:too_many_weights`, so give more
decimals or a cap. A list is refused if one of its entries would be. It takes over 20,000 columns or
rows to get there. Choosing among 100,000 rows of 50 sensors with 2 decimals is refused in a second or
two, and its list in ten, within 300 MB. An answer that's right at the limit takes about 2 GB to make.

On 10,000 rows of 500 columns, those calls took from 0.2 to 4 s. It's slower if rounding puts barred
indexes out of reach, since every allowed one is then tried at each pick: up to 50 s for columns, and
3 minutes for rows. A cap cuts that short too. Among 525,600 rows of 50 sensors, with 2 decimals, a cap
of 20 took 6 s and one of 40 took 10 s.

## Clocks

**Subtract the start time from a raw clock.** A float has about 16 digits, and a clock that counts from
1970 uses them up. Rebuilding a row works out its clock too, and can't do better than the last digit:

| A raw clock in | Is rebuilt to about | Hides differences between rows of up to |
|-|-|-|
| microseconds | 0.5, or more where weights are large | 0.2, or a few units if there are several such clocks |
| nanoseconds | 500 | 200 |

So a tolerance of 1 works beside a microsecond clock. A nanosecond clock is too coarse for that:
`choose_rows` and `choose_both` then keep nearly every row, or fall short if one is barred.

Those figures take at least one sensor whose readings all stay under a hundred-millionth of the clock,
which is 17 million for microseconds. Without one, a microsecond clock can hide differences of 100.

## Calls

| Call | What it does |
|-|-|
| `Table.from_rows(rows)`, `Table.from_columns(columns)` | Makes a table. It fails if that's empty or ragged, or a value isn't finite. |
| `choose_columns(past, request)` | Returns `:met(selection)`, `:shortfall(selection)` if the allowed columns ran out first, or `:capped(selection)` if the cap stopped it. |
| `choose_rows(past, request)` | The same for rows. Indexes in the request and the selection are those of rows. |
| `choose_both(past, request, required_rows, barred_rows)` | Chooses columns, and then rows that rebuild them. If the whole table misses the tolerance, it adds further columns, and failing that every allowed row. The last two arguments are optional. It's `:met`, `:shortfall` or `:capped` with a skeleton. The cap counts the columns, further ones included, and a capped skeleton has just their few rows. It refuses `decimals`. |
| `column_trade_offs(past, request, held_back)` | Lists each cap's `outcome`, its `chosen` indexes, and the `worst_error` and `miss_count` on the `past` and `held_back` readings. Those are optional, and must have the same columns. |
| `row_trade_offs(past, request, held_back)` | The same for rows. Held-back readings must have the same rows, and may have any number of columns. |
| `selection.chosen`, `selection.omitted` | The chosen indexes, in ascending order, and each other one's `index`, `weights` and `error`. |
| `selection.rebuild(values)` | Takes a finite value for each chosen index, and returns one for every index. |
| `selection.worst_error()`, `selection.unmet(tolerance)` | The largest error, and the indexes whose errors are over a tolerance. |
| `skeleton.rebuild()` | Rebuilds the table from `core`, the cells where the `rows` and `columns` selections cross. `errors` has each column's error. |

| Request field | Meaning |
|-|-|
| `tolerance` | The largest error that any one column may have. An error is the root mean square of the misses on the past readings, in their own units. |
| `required`, `barred` | Indexes that must be chosen, and that can't be. They count from 0, and are empty by default. |
| `max_weight` | Choices are swapped until no weight is further from 0 than this. It's 1.1 by default, and must be over 1. Weights on a required column or for a barred one have no limit, and can be huge if required columns are nearly alike. |
| `cap` | The most indexes to keep, counting the required ones. There's none by default, and one below the number of distinct required indexes is refused. |
| `decimals` | How many decimals the weights are rounded to, from 0 to 12. By default they aren't rounded. |

The weights are those of least squares, with no constant term. To get one, add a required column of
ones. If the columns are in different units, first divide each by the error that you'd accept in it,
and ask for a tolerance of 1. Use many more rows than the columns that you expect to keep, since any
k rows can be fitted perfectly by k columns.

A copy of a chosen column never misses. Where rounding would make it, it gets a weight of 1 on that
column and 0 on the rest. So an allowed copy of a barred column is the best helper that it can have.

While an allowed column misses the tolerance, each pick is the allowed one with the largest error.
Once only barred ones miss, it's the one that most lowers the error of the worst of them. That helper
is still held to `max_weight`. If it's so faint that another allowed column has a larger weight on
it, as even that column's noise can, it's swapped out and has to be picked again. So a very faint
helper can cost many more columns, up to every allowed one. Requiring it avoids that.

It picks by QR factoring with column pivoting, and swaps as a strong rank-revealing QR does. On one
core, choosing 20 of 500 columns took 0.1 s with 10,000 rows, and 7 s with 525,600. It works on one
copy of the table, or two for `choose_rows`. The result has a weight for each pair of a chosen index
and an omitted one, so it's large if there are many of both, as in a shortfall with many rows barred.

A shortfall of `choose_both` on 300 rows of 500 columns takes a second or two. A tolerance that's as
fine as rounding, such as the worst error of a table with no noise, is met largely by luck, and can
take longer and cost a hundred further columns.

## What's proved

For `choose_columns` and `choose_rows`:
- The chosen indexes are distinct and inside the table, and every other one is listed once as omitted.
- Every required index is chosen, and no barred one is.
- `rebuild` returns the chosen values exactly as they were given, and each other one as their
  weighted sum.
- Each reported error is, to the last bit, what you get by giving every past row to `rebuild` and
  taking the root mean square of that column's misses.
- `:met` means that every reported error is within the tolerance. `:shortfall` means that one isn't,
  and that every allowed index is chosen. `:capped` means that one isn't, that an allowed index is
  left, and that the cap is below the number of indexes. `unmet` names exactly those that miss.
  The errors are those of the weights that you're given, so a shortfall doesn't prove that no other
  weights would do. With decimals, others sometimes would.
- An omitted index whose readings all equal a chosen one's is within the tolerance.
- No more are chosen than the cap.
- No weight is over `max_weight`, apart from those on a required index or for a barred one. For a
  rounded weight, that's checked on every call.
- A request is always refused for a bad tolerance, `max_weight` or `decimals`, for an index that's
  outside the table or both required and barred, or for a cap below the number of distinct required
  indexes, and the refusal names a real fault.
- The only other refusal is for too many weights. That takes decimals, and a table and a cap that allow
  over 100 million. It's only tested that the answer really would have had that many.

All of that holds with decimals too.

For the picking and swapping, which come before any weight is rounded:
- No index is picked beyond the cap. If the cap stops the picking, it's used up, unless indexes that
  add nothing didn't all fit, or you get the answer for a lower cap. It's only tested that a lower cap
  is used just when a swap has no room.
- An index is picked, or kept though it adds nothing, only if it measures over the tolerance at that
  point or a barred one does.
- Each pick adds something. Among the allowed indexes that add anything, and going by estimated errors,
  it's one of these:
  - The worst of those that miss.
  - The best helper of the worst barred index that misses, with near ties going either way. This is
    picked only once the allowed index that would add the most meets the tolerance. A barred copy of an
    allowed index that misses too isn't helped, since keeping that one will do.
- An index that adds nothing is kept only when none that could be picked adds anything.
- A swap is made only for a weight that's over `max_weight`.

For rounding the weights:
- Without decimals, the answer of the picking and swapping is returned untouched.
- With them, every weight is 0 or 1, or has been through the rounding routine. That the routine gives the
  nearest number, and one that you can type back in, is only tested.
- Every index that was chosen before rounding is kept. If further ones are, the answer has at most
  100 million weights.
- Further ones are kept only if rounding spoils a met answer and the cap has room. In every other
  case, each weight is the unrounded one put through the routine, unless that's over `max_weight`.
  But a copy that misses gets exact weights, and a spoiled answer may be fitted again with no room.
- A further index is one that missed the tolerance when it was first rounded. But if a barred one
  missed then, it may be any allowed one.
- The rest of what happens to a spoiled answer is only tested: what its weights are, that further
  indexes stop once the tolerance is met, and that they otherwise go on up to the cap.

For `column_trade_offs` and `row_trade_offs`:
- They refuse the same bad requests, and also held-back readings with another number of columns, or
  rows. No entry is one that would be refused for its size. It's only tested that a list is refused for
  its size just when it would have come to such an entry.
- The caps start at the number of distinct required indexes and go up by one. The last entry is the
  first that isn't capped or is at the request's cap.
- Each entry has the outcome, the indexes, the worst error and the number of misses that you get by
  asking with its cap, whatever is held back. Its held-back figures are measured in the same way, with
  that answer's weights.

For `choose_both`:
- It refuses the same bad requests, and also a row that's outside the table or both required and barred.
  It refuses any decimals, with a reason that it gives for nothing else.
- If the columns that `choose_columns` would return meet the tolerance with their few rows, or fall
  short by themselves, they're its columns too, though a copy may get exact weights.
- In its `columns` and its `rows`, a copy of a chosen one is within the tolerance.
- It stops picking further columns once it measures that the whole table meets the tolerance, both
  from the core and from the chosen columns in full. It doesn't measure after every pick, and it's only
  tested that it doesn't pass a place where it could have stopped.
- Whichever columns it ends with are distinct, include the required ones, leave out the barred ones
  and keep to the cap. Their weights keep to `max_weight`, with the same exceptions as above, and their
  errors are measured in the same way.
- Its rows are distinct, include the required ones and leave out the barred ones. Their weights keep
  to `max_weight` as the columns' do, and their errors are measured on the chosen columns.
- The core holds the table's own cells, and `rebuild` returns those exactly.
- `errors` are measured on what `rebuild` returns, and it's `:met` exactly when all are within the
  tolerance. A shortfall has every allowed column chosen, and if those meet the tolerance by
  themselves, every allowed row too. A capped answer has an allowed column left.

A table holds exactly the values that it was given, and is refused exactly when those are empty,
ragged or not all finite.

None of the five calls can loop forever. Unless memory runs out, they can't panic, and nor can
making a table or either `rebuild`. Nothing is proved about time, or about memory but for that limit
on the weights. The proofs rely on the standard library's claims, including one about its sort that it
only assumes.

## What's only tested

The proofs take the numerical routines as they are, so these are compared with plain Gram-Schmidt
and exact sums:
- That the root mean square is worked out correctly, and that a skeleton's errors are that of each
  column's misses.
- That the estimates and the weights are those of least squares on all the chosen columns, and that
  "adds anything" tells a real difference from rounding, beside microsecond clocks too.
- That the estimate of how much one column helps another is right, and that a tie between helpers,
  or between barred columns, goes to the lowest index.
- That the whole search chooses what a plain one does, with and without swaps. That covers which swap
  is made, where a cap stops it, and how many rows `choose_both` takes.

Rounding is compared with rounding the digits by hand, on weights of many sizes and on generated
tables. That covers ties, -0, going toward zero at the limit, that a weight is the same once it's
written out and typed back in, and that further columns raise no error. Which barred column is helped
after rounding, and by which helper, is compared with a plain search.

On generated tables, it's tested that a cap which the answer without one fits within changes nothing,
for columns by themselves with or without decimals, and that the further columns of `choose_both` go on
up to the cap.

Between measurements, `choose_both` goes by a quick preview of the errors, which is compared with the
real ones on generated tables. Where nearly dependent rows magnify rounding, the two can differ, and
it can pick past the first column that would do. It measures at least whenever the further columns
have doubled.

On generated tables with copies, with and without decimals, it's tested that a barred copy of an allowed
column is met and that no second copy is kept. In the whole table of `choose_both`, it's tested that a
copy misses only if the chosen column does.

On generated tables whose required columns are nearly dependent, and without decimals, it's tested that
a barred copy of an allowed column is met, and that no more are kept than the required ones and the
table's rank. With such rows, or with the columns' own worst error as its tolerance, `choose_both` is
tested to add at most one row for each chosen column.

These are tested on examples:
- That a swap gives up the old column, unless rounding hides the gain. Then both are kept, even if
  the tolerance is met.
- That `choose_both` picks rows until none adds anything, stops at the first further column that
  does, and takes every row only if none does.
- That a capped skeleton has just the few rows, and that with no room for both columns of a swap it's
  the skeleton for a cap one lower.
- That a tie goes to the lowest index, where rounding doesn't break it.
- That rounding's further rows take time in proportion to the table (test/large_decimals.stet), and that
  an answer that's too large is refused quickly (test/large_refusal.stet).
- That a weight which isn't finite stays as it is. That of the allowed columns that rounding spoils, the
  worst is kept first, and one is left out if a further one brings it within the tolerance.
- That a skeleton's cells outside the core are those that its `rows` and `columns` rebuild.
- That 500 sensors driven by 20 signals come down to 20, which rebuild readings that the search never
  saw (test/large.stet), and that the list shows this on held-back readings (test/large_list.stet).

The index given to `Table.row` is checked at run time, and one outside the table panics.
