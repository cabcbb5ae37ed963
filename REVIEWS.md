# Reviews

## 2027-01-09, of b9412bf
I called the library from a throwaway program, on the ticket's cases and on:
- 25,000 small tables without decimals, against least squares in exact fractions. Every error agreed.
- 60,000 small tables, most with decimals, asked again with a cap that the answer just fits within.
- 60,000 for `choose_both` or with values from 5e-324 to 1.5e308. There was no panic, no -0 among
  rounded weights, and no met answer with a weight or an error that isn't finite.
- Copies, sums and ties, the gaps that README.md names, and times and memory on up to 525,600 rows.

Below, lists are columns, and the tolerance is 1 unless it's given. A *sensor table* is made as in
test/large.stet: seed 7, 20 signals and noise of 0.01, at the size that's given.

### Bugs, worst first
1. **With decimals, a barred column is a shortfall though an exact copy of it is chosen.**
   - Input: [900, 0], [300, 0] and [300, 0], with column 2 barred and 2 decimals.
   - Right: met with [0, 1], and weights of [0, 1] for an error of 0. A shortfall tells me that the
     allowed columns can't do it, and rule 6 picks the one that helps most, by rounded weights. It is
     met if I also bar column 0, or make both copies [300, 0.001].
   - Got: a shortfall with [0, 1], and weights of [0.33, 0] for an error of 2.12. The list and
     `choose_rows` say the same, and so do 3 decimals on ten times the values.
   - Tall tables meet this easily. I drew 1,000 rows of 5 whole numbers below 1,000, made rows 0 and 1
     equal, and barred row 0. `choose_rows` is met with 5 rows. With 2 decimals it keeps 999, uses 5
     of them for row 0, and reports a shortfall with an error of 3.16.
   - Allowed copies fare no better. [900, 0] and five of [300, 0], with 2 decimals, keeps all six,
     though the first copy rebuilds the other four exactly.
2. **With decimals, a cap of 40 rows takes seven minutes.**
   - Input: `choose_rows` on a sensor table of 525,600 rows by 50, with a tolerance of 0.08,
     2 decimals and a cap of 40. Nothing is barred.
   - Right: seconds. It takes 4.8 s with a cap of 20, and 3.6 s without decimals. README.md gives a
     cap as the remedy for too few decimals, and warns only of barred indexes being slow.
   - Got: capped with 40 rows, after 420 s. On 100,000 rows it took 14 s.
3. **With decimals and no cap, a 40 MB table gets the caller's process killed.**
   - Input: `choose_rows` on a sensor table of 100,000 rows by 50, with a tolerance of 0.08 and
     2 decimals.
   - Right: an answer, or a refusal that can be caught. Without decimals it's met with 20 rows, in
     0.7 s and 170 MB, and the ticket says to choose as today.
   - Got: the process was killed, with 23 GB of memory to hand. On 10,000, 20,000 and 40,000 rows its
     peak was 0.4, 1.5 and 5.7 GB, and the last kept 27,759 rows. Try it at those sizes.
4. **With decimals, a cap that the answer fits within turns it from met to capped.**
   - Input: [2, 3], [-2, 0], [-1, -1] and [2, 1], with column 3 required, a tolerance of 0.1,
     1 decimal and a cap of 2.
   - Right: met with [0, 3], by rule 13, since that's the answer with no cap. There, column 2's weights
     are [-0.2, -0.3] and its error is 0.07.
   - Got: capped with [0, 3], weights of [-0.2, -0.2] and an error of 0.2. The list has cap 2 capped
     with [0, 3], and then cap 3 met with the same two. It happened on 11 of the 60,000 tables, and
     never without decimals.
5. **Of columns that add exactly as much, the lowest isn't always picked.** This does little harm.
   - Input: [4, 3, 3], [6, 3, 7] and their sum [10, 6, 10], with column 0 required and a tolerance
     of 0.1.
   - Right: [0, 1], by the first of the other rules in NOTES.md. Given column 0, the other two add the
     very same thing.
   - Got: [0, 2].

### For the owner to decide
These follow README.md or NOTES.md, but could hurt a user.
- **Too few decimals can cost most of the sensors, and the answer just says `:met`.** This is the
  first open question in NOTES.md. A sensor table of 10,000 by 500, at 0.08 with 2 decimals, keeps 152
  columns and not 20. That's far more than it needs: a cap of 21 leaves only 45 that miss, so 66 would
  do. On 2,000 rows, the list's misses rise from 33 at cap 21 to 73 at cap 42.
- **A weight that's halfway on paper may go toward zero.** [8, 16, 24], [1, 2, 3] and [-5, -10, -15]
  have the ratios of the ticket's case 2. With 2 decimals they give 0.12 and -0.62, and not 0.13 and
  -0.63, since the unrounded weights come out a hair short.
- **Barred rows that rounding puts out of reach are slow.** `choose_rows` on a sensor table of 10,000
  by 500, at 0.03 with 2 decimals and 25 rows barred, took 269 s to report a shortfall.
- **A pair of nanosecond clocks wastes the cap.** With 100 sensors beside them, a cap of 20 kept 2
  columns, with a worst error of 405. Barring one clock kept 20, with 2.2, and no cap was met with 22.
  Nothing in the answer says which column to bar.
- **A faint helper costs many columns.** Beside 100 sensors, a barred one's only helper read 1/10,000
  of it. That kept 89 columns, where requiring the helper kept 21.
- **Capped can mean that no cap would do.** [0], [0], [0] and a barred [5], with a cap of 2, is capped
  with nothing kept. Raising the cap only turns that into a shortfall.
