# Reviews

## 2027-01-09, of b9412bf
I called the library from a throwaway program, on the ticket's cases and on:
- 25,000 small tables without decimals, against least squares in exact fractions. Every error agreed.
- 60,000 small tables, most with decimals, asked again with a cap that the answer just fits within.
- 60,000 for `choose_both` or with values from 5e-324 to 1.5e308. There was no panic, no -0 among
  rounded weights, and no met answer with a weight or an error that isn't finite.
- Copies, sums and ties, the gaps that README.md names, and times and memory on up to 525,600 rows.

Below, lists are columns, and the tolerance is 1 unless it's given. A *sensor table* is made as in
test/large.stet: seed 7, 20 signals and noise of 0.01, at the size that's given.

### Bugs, worst first
1. **With decimals, a barred column is a shortfall though an exact copy of it is chosen.**
   - Input: [900, 0], [300, 0] and [300, 0], with column 2 barred and 2 decimals.
   - Right: met with [0, 1], and weights of [0, 1] for an error of 0. A shortfall tells me that the
     allowed columns can't do it, and rule 6 picks the one that helps most, by rounded weights. It is
     met if I also bar column 0, or make both copies [300, 0.001].
   - Got: a shortfall with [0, 1], and weights of [0.33, 0] for an error of 2.12. The list and
     `choose_rows` say the same, and so do 3 decimals on ten times the values.
   - Tall tables meet this easily. I drew 1,000 rows of 5 whole numbers below 1,000, made rows 0 and 1
     equal, and barred row 0. `choose_rows` is met with 5 rows. With 2 decimals it keeps 999, uses 5
     of them for row 0, and reports a shortfall with an error of 3.16.
   - Allowed copies fare no better. [900, 0] and five of [300, 0], with 2 decimals, keeps all six,
     though the first copy rebuilds the other four exactly.
2. **With decimals, a cap of 40 rows takes seven minutes.**
   - Input: `choose_rows` on a sensor table of 525,600 rows by 50, with a tolerance of 0.08,
     2 decimals and a cap of 40. Nothing is barred.
   - Right: seconds. It takes 4.8 s with a cap of 20, and 3.6 s without decimals. README.md gives a
     cap as the remedy for too few decimals, and warns only of barred indexes being slow.
   - Got: capped with 40 rows, after 420 s. On 100,000 rows it took 14 s.
3. **With decimals and no cap, a 40 MB table gets the caller's process killed.**
   - Input: `choose_rows` on a sensor table of 100,000 rows by 50, with a tolerance of 0.08 and
     2 decimals.
   - Right: an answer, or a refusal that can be caught. Without decimals it's met with 20 rows, in
     0.7 s and 170 MB, and the ticket says to choose as today.
   - Got: the process was killed, with 23 GB of memory to hand. On 10,000, 20,000 and 40,000 rows its
     peak was 0.4, 1.5 and 5.7 GB, and the last kept 27,759 rows. Try it at those sizes.
4. **With decimals, a cap that the answer fits within turns it from met to capped.**
   - Input: [2, 3], [-2, 0], [-1, -1] and [2, 1], with column 3 required, a tolerance of 0.1,
     1 decimal and a cap of 2.
   - Right: met with [0, 3], by rule 13, since that's the answer with no cap. There, column 2's weights
     are [-0.2, -0.3] and its error is 0.07.
   - Got: capped with [0, 3], weights of [-0.2, -0.2] and an error of 0.2. The list has cap 2 capped
     with [0, 3], and then cap 3 met with the same two. It happened on 11 of the 60,000 tables, and
     never without decimals.
5. **Of columns that add exactly as much, the lowest isn't always picked.** This does little harm.
   - Input: [4, 3, 3], [6, 3, 7] and their sum [10, 6, 10], with column 0 required and a tolerance
     of 0.1.
   - Right: [0, 1], by the first of the other rules in NOTES.md. Given column 0, the other two add the
     very same thing.
   - Got: [0, 2].

### For the owner to decide
These follow README.md or NOTES.md, but could hurt a user.
- **Too few decimals can cost most of the sensors, and the answer just says `:met`.** This is the
  first open question in NOTES.md. A sensor table of 10,000 by 500, at 0.08 with 2 decimals, keeps 152
  columns and not 20. That's far more than it needs: a cap of 21 leaves only 45 that miss, so 66 would
  do. On 2,000 rows, the list's misses rise from 33 at cap 21 to 73 at cap 42.
- **A weight that's halfway on paper may go toward zero.** [8, 16, 24], [1, 2, 3] and [-5, -10, -15]
  have the ratios of the ticket's case 2. With 2 decimals they give 0.12 and -0.62, and not 0.13 and
  -0.63, since the unrounded weights come out a hair short.
- **Barred rows that rounding puts out of reach are slow.** `choose_rows` on a sensor table of 10,000
  by 500, at 0.03 with 2 decimals and 25 rows barred, took 269 s to report a shortfall.
- **A pair of nanosecond clocks wastes the cap.** With 100 sensors beside them, a cap of 20 kept 2
  columns, with a worst error of 405. Barring one clock kept 20, with 2.2, and no cap was met with 22.
  Nothing in the answer says which column to bar.
- **A faint helper costs many columns.** Beside 100 sensors, a barred one's only helper read 1/10,000
  of it. That kept 89 columns, where requiring the helper kept 21.
- **Capped can mean that no cap would do.** [0], [0], [0] and a barred [5], with a cap of 2, is capped
  with nothing kept. Raising the cap only turns that into a shortfall.

## 2027-01-09, a second look, of 9bc071a
The review above found most with decimals, so nothing below has any. I didn't try its bugs again. I
called the library from a throwaway program, on:
- 15,000 small tables for `choose_both`, with required and barred rows and columns, four limits on
  weights and every cap, against least squares in exact fractions. The errors in its `columns`
  and `rows` agreed, and no allowed row that adds something was left out.
- 150,000 more with a barred row, to compare `choose_both` with and without a cap.
- What a logger's table holds: kelvins, a column of ones, clocks, fill values from -9999 to 9.97e36,
  an alarm that rang once, and a sensor that came online late.
- Smooth tables with no noise, at tolerances down to 1e-11, and `max_weight` from 1.0000001 to
  infinity. There was no panic in any of this.

A *sensor table* is as above. A *clock* is one more column, which reads 1,700,000,000 + 60 × row in
seconds, and is given in the unit that's named. The tolerance is 1 unless it's given.

### Bugs, worst first
1. **Beside a microsecond clock, rows that plainly differ count as repeats.** That gives a false
   shortfall, or keeps nearly every row and says `:met`.
   - Input: `choose_rows` on the rows [1.7e15, 0], [1.7e15, 8] and [1.7e15, 4], with row 2 barred.
   - Right: met with [0, 1]. Row 2 is their mean, and weights of [0.5, 0.5] rebuild it to the last bit.
     It's met with 1.7e12 in place of 1.7e15.
   - Got: a shortfall with [0, 1], and weights of [1, 0] for an error of 2.83. `choose_both` falls short
     too, and so does `choose_columns` when those lists are the columns.
   - With nothing barred, on a sensor table of 10,000 by 50, a millisecond clock keeps 21 rows. Those
     very rows and weights also rebuild the table with a microsecond clock, with a worst error of 0.28
     by rows and 0.47 by columns. Yet on that table `choose_rows` keeps 9,310 rows, and `choose_both`
     all 10,000. With a cap of 40, `choose_rows` is capped with 17 rows and an error of 4.5.
   - It's costly too. On 40,000 by 50, `choose_rows` peaks at 2.1 GB, against 96 MB with milliseconds.
     On 100,000 by 500, `choose_both` takes 111 s and keeps 107 columns, against 5 s and 21.
2. **A barred column is a shortfall though an exact copy of it is chosen, without decimals too.**
   - Input: `choose_columns` on two copies of a nanosecond clock with 3 rows, with column 1 barred.
   - Right: met with [0], and a weight of 1 for an error of 0. README.md says that a barred copy of an
     allowed column is tested to be met, and gives barring one of a pair of clocks as a remedy.
   - Got: a shortfall with [0], and a weight of 0.9999999999999997 for an error of 512.
   - Beside a sensor table of 10,000 by 500, the two clocks are met with 22 columns. Barring one of
     them makes that a shortfall with 501. Beside 100 sensors at a tolerance of 0.08, that happened for
     40 of 60 start times, and for 25 with microsecond clocks.
   - Columns [1, 1] and [1, 1] do the same at a tolerance of 0.
3. **One barred row that's out of reach takes four minutes to report.**
   - Input: `choose_rows` on a sensor table of 50,000 by 500, at 0.08, with an *alarm*: one more column
     that's 100 in the last row and 0 elsewhere. That row is barred.
   - Right: seconds. At the stricter tolerance of 0.001, the same shortfall, with the same rows and
     error, takes 25 s. README.md warns of slow barred rows only with decimals.
   - Got: the shortfall after 235 s. On 10,000 rows it took 41 s, against 5 s.

### For the owner to decide
These follow README.md or NOTES.md, but could hurt a user.
- **`choose_both` can fall short where fewer columns would do.** Take the rows [6, 4, 8], [4, 3, 2] and
  [5, 7, 2], with row 2 barred. That's a shortfall, with all three columns. A cap of 2, or barring
  column 0, makes it met with [1, 2]. A sensor table of 40 by 500, at 0.02 with rows 0 to 19 barred,
  falls short with all 500 columns and an error of 1.48, and a cap of 20 meets it. Rule 9 never tries
  fewer columns, but the shortfall tells me to give up.
- **A list with no cap can spend minutes repeating one entry.** On a sensor table of 2,000 by 50, at
  0.08 with the alarm and its row barred, `choose_rows` falls short in 0.1 s. `row_trade_offs` takes
  190 s, and its entries for caps 51 to 1,998 are all the same. README.md says to give a long list a
  cap, but I can't tell beforehand that it will be long.
- **A shortfall with many barred rows takes gigabytes.** I barred the later half of a sensor table with
  50 columns, and added a column that's 1 in that half and 0 before. At 0.08, `choose_rows` and
  `choose_both` each peaked at 0.4 GB on 10,000 rows and 1.6 GB on 20,000, which is an 8 MB table. At
  that rate 100,000 rows would need 40 GB.
