# Notes

## Open questions about the spec
- **Does an allowed column that misses only by rounding hold up help for a barred one?** We say no.
  Picks go to the barred column as soon as the allowed one that would add the most meets the
  tolerance. Otherwise a pair of microsecond clocks would bring in every sensor that's louder than
  the helper. If the allowed column still misses after that, it's kept too.

## Rules that must always hold
1. The chosen columns are my own columns, none twice, and their readings come back exactly.
2. Every column that I require is chosen, and none that I bar is.
3. An error is a root mean square, for each column by itself. The one that I'm told is what I get by
   rebuilding that column's past readings.
4. I'm told that the tolerance was met only if every omitted column meets it, and of a shortfall
   only if an error is over it and every allowed column is chosen, in `choose_both` too.
5. No column that meets the tolerance is picked, unless a barred one misses it or rule 9 calls for
   it. Only a weight that's over my limit brings one in otherwise.
6. When only barred columns miss, each pick is the allowed column that helps the worst of them most.
7. No weight is over my limit. Those on a required column or for a barred one have no limit.
8. All of that goes for rows that are chosen by themselves too.
9. `choose_both` starts from the columns that I'd get alone, and they're the answer if they meet the
   tolerance with their few rows. Otherwise it picks further columns, and stops as soon as the whole
   table meets it. It takes every allowed row only if further columns don't do.
10. Chosen together, rules 1, 2 and 7 go for both the columns and the rows, and the core is my own
    cells.
11. Every call to choose ends, without a panic.

## Other rules
- Of columns that add or help equally much, the one with the lowest index is picked. Of barred ones
  with equal errors, the lowest is helped. Among helpers and among barred columns, a difference that
  rounding could explain is a tie.
- If a swap pushes an error back over the tolerance, picking resumes.
- If rounding hides the gain from a swap, both columns are kept. The limit on weights outranks the
  rule on stopping.
- Chosen together, rows are picked until no other adds anything to the chosen columns.
- An index may be named twice in `required` or in `barred`.
- A chosen column that only repeats other chosen ones, to within rounding, gets weights of 0. That
  may be a required one, and the ones that it repeats may have been picked later.
- A tolerance that's finer than rounding, such as 0, is met by choosing every column that misses it.
- An error is infinite if rebuilding that column overflows.
- If the few rows of `choose_both` miss the tolerance, it tries again with up to one row for each
  column besides the required rows, chosen as if none were required. If the columns fall short by
  themselves, it keeps just the few.
- A further column is the allowed one with the largest error in the skeleton that was last measured,
  or the best helper of a barred one whose error is the largest of all. Swaps follow, and may take
  out a column that I'd get alone.
- If further columns don't do, and the first ones meet the tolerance with every allowed row, just
  those columns are kept.
