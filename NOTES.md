# Notes

## Open questions about the spec
None.

## Rules that must always hold
These go for rows that are chosen by themselves as they do for columns.

1. The chosen columns are my own, none twice, and their readings come back exactly. Chosen together,
   so are the rows, and the core is my own cells.
2. Every column or row that I require is chosen, and none that I bar is. I never get more than my
   cap, which counts required and further columns.
3. No weight of a column or a row is over my limit, whatever the outcome. Those on a required one or
   for a barred one have no limit.
4. An error is a root mean square, for each column by itself. The one that I'm told is what I get by
   rebuilding that column's past readings with the weights that I'm given, rounded or not.
5. In every call, I'm told that the tolerance was met only if every omitted column meets it.
   Otherwise an error is over it, and it's a shortfall only if every allowed column is chosen, and
   capped only if one is left.
6. No column that meets the tolerance is picked, unless a barred one misses it or rule 8 calls for
   it. Only a weight that's over my limit brings one in otherwise.
7. When only barred columns miss, each pick is the allowed column that helps the worst of them most.
   An allowed column that misses only by rounding doesn't hold up that help.
8. `choose_both` starts from the columns that I'd get alone, and they're the answer if they meet the
   tolerance with their few rows. Otherwise it picks further columns, and stops as soon as the whole
   table meets it. It takes every allowed row only if further columns don't do, and never to make up
   for columns that my cap ruled out.
9. For columns or rows by themselves, a cap that my answer without one fits within changes nothing,
   with decimals too.
10. Each entry of a trade-off list is exactly what I get by asking with that cap. Held-back readings
    play no part in choosing, or in where the list ends.
11. When I ask for decimals, every finite weight is exactly the number that I'd get by writing it
    out with that many decimals and typing it back in.
12. A column or row whose readings equal a chosen one's never misses my tolerance. Where it
    otherwise would, it has a weight of 1 on the lowest such one and 0 on the rest, for an error of
    0. In the whole table of `choose_both`, it misses only if the chosen one does.
13. If further columns are kept for rounding, the answer has at most 100 million weights, or else
    I'm refused for that reason. A list is refused just when one of its entries would be.
14. Every call to choose or to list ends, without a panic.

## Other rules
A column *adds nothing* if the chosen ones rebuild it to within the rounding of floats.

### Picking and swapping
- An index may be named twice in `required` or in `barred`.
- Of columns that add or help equally much, the one with the lowest index is picked. Of barred ones
  with equal errors, the lowest is helped. Among helpers and among barred columns, a difference that
  rounding could explain is a tie. Among allowed columns that add equally much, rounding may break
  it.
- Picks go to a barred column as soon as the allowed one that would add the most meets the
  tolerance. An allowed column that still misses after that is kept too, even if it adds nothing.
  That's how a tolerance that's finer than rounding, such as 0, is met.
- Under the cap, picking resumes if a swap pushes an error back over the tolerance.
- A chosen column that adds nothing to the other chosen ones gets weights of 0. That may be a
  required one, and the ones that it repeats may have been picked later.
- An error is infinite if rebuilding that column overflows.

### Copies
- A reading of -0 equals one of 0.
- A barred column that has allowed copies gets no other helper than the lowest of those, with or
  without decimals. The further columns of `choose_both` go by least squares alone, and may include
  a copy.
- Where several columns that add nothing are kept together, only the lowest of any copies is among
  them, unless a barred column is using up all the allowed ones.

### Rows and columns together
- Rows are picked until no other adds anything to the chosen columns. A row that equals a chosen one
  in those columns is always rebuilt exactly in them.
- If those few rows miss the tolerance, it tries again with up to one row for each column besides
  the required rows, chosen as if none were required. If the columns fall short by themselves, or
  the answer is capped, it keeps just the few, with no row that adds nothing unless it's required.
- A further column is the allowed one with the largest error in the skeleton that was last measured,
  or the best helper of a barred one whose error is the largest of all. Swaps follow, and may take
  out a column that I'd get alone. If one has no room for both its columns, I get the skeleton for a
  cap one lower.
- If further columns don't do, and the first ones meet the tolerance with every allowed row, just
  those columns are kept.
- Where the cap stops the picking, the whole table's errors alone say whether the answer is met or
  capped.
- Any decimals are refused for a reason of their own, even a number outside 0 to 12.

### Decimals
- "Halfway" goes by the weight's exact binary value. 0.125 is halfway at 2 decimals, but the weight
  that prints as 0.15 is just under that, and becomes 0.1 at 1 decimal.
- All the columns that are chosen by unrounded weights are kept, even one that rounded weights
  happen to rebuild exactly. A shortfall or a capped answer gains no others, and is met if its
  rounded weights meet the tolerance.
- Where rounding spoils a met answer, barred columns that miss are helped first, and "helps most"
  goes by rounded weights. Then allowed ones that miss are kept one at a time, in the order of their
  errors after the first rounding. Of errors that are exactly equal, the lowest index goes first. No
  swaps follow.
- Before such a column is helped or kept, it's fitted again on all that are chosen by then, and
  takes those weights, rounded, if they lower its error and keep to the limit. If the cap has no
  room for any further column, I get those new weights only if they make the answer met.
