# Notes

## Open questions about the spec
- **What is a column's error?** We take the root mean square of the differences between its past
  readings and their rebuilt values, in the readings' own units. One tolerance applies to each
  omitted column by itself, barred ones included. A single reading can be off by more.
- **Does an allowed column that misses only by rounding hold up help for a barred one?** We say no.
  Picks go to the barred column as soon as the allowed one that would add the most meets the
  tolerance. Otherwise a pair of microsecond clocks would bring in every sensor that's louder than
  the helper. The column that misses is still kept in the end.
- **How small is a small weight?** At most `max_weight`, which the caller may set. No swap moves a
  required column out or a barred one in, so weights on the first and for the second have no limit,
  even if another choice would shrink them. Two required columns that agree to six decimal places
  get weights in the thousands. The alternative is to limit those too, and keep more columns.
- **What if a weight is over the limit, and rounding hides the gain from a swap?** We keep both
  columns, even if the tolerance is already met. It takes a `max_weight` within rounding of 1, nearly
  dependent columns, or a picked one that's some 1e16 times fainter than others. In that last case,
  every column that the others rebuild exactly may be kept, and slowly. The alternative is to let
  such a weight stay over the limit.
- **What if a swap pushes an error back over the tolerance?** Picking resumes.
- **Do the allowed columns "run out" when the rest add nothing?** We take it literally, so a shortfall
  has every allowed column chosen. Each omitted one has a weight on all of those, so a shortfall with 2,000
  of 20,000 rows barred takes 500 MB. The alternative is to stop when the rest add nothing.
- **Are rows and columns picked separately or together?** Either. Together, the columns are chosen
  first, and then rows until no other adds anything to those columns, whatever the error is by then.
  That's usually as many rows as columns. But if the tolerance leaves no room for rounding, as when
  it's the columns' own `worst_error()`, it can be every row.
- **Should barred rows make `choose_both` pick more columns?** We never do, so it can report a
  shortfall that one more column would mend. The rows [1, 3, 3], [2, 2, 2] and [2, 3, 1] do that at a
  tolerance of 0.7, with the last one barred.

## Rules that must always hold
1. The chosen columns are my own columns, none twice, and their readings come back exactly.
2. Every column that I require is chosen, and none that I bar is.
3. The error that I'm told for a column is what I get by rebuilding its past readings.
4. I'm told that the tolerance was met only if every omitted column meets it, and of a shortfall only
   if one doesn't and no allowed column is left.
5. No column that meets the tolerance is picked, unless a barred one misses it. Only a weight that's
   over my limit brings one in otherwise.
6. No weight is over my limit, apart from those on a required column or for a barred one.
7. All of that goes for rows that are chosen by themselves too.
8. Chosen together, the columns are those that I'd get alone, rules 1, 2 and 6 go for the rows, and
   the core is my own cells.
9. Every call to choose ends, without a panic.
10. When only barred columns miss, each pick is the allowed column that helps the worst of them most.

## Other rules
- Of columns that add or help equally much, the one with the lowest index is picked. Of barred ones
  with equal errors, the lowest is helped. Among helpers and among barred columns, a difference that
  rounding could explain is a tie.
- An index may be named twice in `required` or in `barred`.
- A chosen column that only repeats other chosen ones, to within rounding, gets weights of 0. That
  may be a required one, and the ones that it repeats may have been picked later.
- A tolerance that's finer than rounding, such as 0, is met by choosing every column that misses it.
- An error is infinite if rebuilding that column overflows.
- If the columns of `choose_both` meet the tolerance and its few rows don't, it tries again with up
  to one row for each column besides the required rows, chosen as if none were required. Failing
  that, it takes every allowed row. If the columns fall short, it keeps just the few.
