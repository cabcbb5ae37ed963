# Notes

## Open questions about the spec
None.

## Rules that must always hold
1. The chosen columns are my own columns, none twice, and their readings come back exactly.
2. Every column that I require is chosen, and none that I bar is.
3. An error is a root mean square, for each column by itself. The one that I'm told is what I get by
   rebuilding that column's past readings.
4. I'm told that the tolerance was met only if every omitted column meets it, and of a shortfall
   only if an error is over it and every allowed column is chosen, in `choose_both` too.
5. No column that meets the tolerance is picked, unless a barred one misses it or rule 9 calls for
   it. Only a weight that's over my limit brings one in otherwise.
6. When only barred columns miss, each pick is the allowed column that helps the worst of them most.
   An allowed column that misses only by rounding doesn't hold up that help.
7. No weight is over my limit. Those on a required column or for a barred one have no limit.
8. All of that goes for rows that are chosen by themselves too.
9. `choose_both` starts from the columns that I'd get alone, and they're the answer if they meet the
   tolerance with their few rows. Otherwise it picks further columns, and stops as soon as the whole
   table meets it. It takes every allowed row only if further columns don't do, and never to make
   up for columns that my cap ruled out.
10. Chosen together, rules 1, 2 and 7 go for both the columns and the rows, and the core is my own
    cells.
11. Every call to choose or to list ends, without a panic.
12. I never get more than my cap, which counts required and further columns, and rules 1, 2, 3 and 7
    hold in a capped answer too. I'm told that it's capped only if an error is over my tolerance and
    an allowed column is left.
13. For columns or rows by themselves, a cap that my answer without one fits within changes nothing,
    with decimals too.
14. Each entry of a trade-off list is exactly what I get by asking with that cap. Held-back readings
    play no part in choosing, or in where the list ends.
15. When I ask for decimals, every finite weight is exactly the number that I'd get by writing it out
    with that many decimals and typing it back in. Rebuilding uses those weights, so the errors, the
    outcome and the limit in the rules above go by them too.
16. A request without decimals has nothing rounded, and no column kept for the sake of rounding.
17. A column or row whose readings equal a chosen one's never misses my tolerance. Where it otherwise
    would, it has a weight of 1 on the lowest such one and 0 on the rest, for an error of 0. In the
    whole table of `choose_both`, it misses only if the chosen one does.
18. If further columns are kept for rounding, the answer has at most 100 million weights, or else I'm
    refused for that reason. A list is refused just when one of its entries would be.

## Other rules
- Of columns that add or help equally much, the one with the lowest index is picked. Of barred ones
  with equal errors, the lowest is helped. Among helpers and among barred columns, a difference that
  rounding could explain is a tie. Among allowed columns that add equally much, rounding may break it.
- A barred column that has allowed copies gets no other helper than the lowest of those, with or without
  decimals. The further columns of `choose_both` go by least squares alone, and may include a copy.
- Picks go to a barred column as soon as the allowed one that would add the most meets the tolerance.
  An allowed column that still misses after that is kept too.
- Picking stops at the cap, and swaps follow. Under the cap, picking resumes if a swap pushes an
  error back over the tolerance.
- If rounding hides the gain from a swap, both columns are kept. The limit on weights outranks the
  rule on stopping. If the cap has no room for both, I get the answer for a cap one lower, in
  `choose_both` too.
- Where several columns that add nothing would be kept together, and they don't all fit under the
  cap, none of them is kept. Of copies, only the lowest is among them, unless a barred column is
  using up all the allowed ones.
- Chosen together, rows are picked until no other adds anything to the chosen columns. A capped answer
  keeps no row that adds nothing, unless it's required. A row that equals a chosen one in those columns
  is always rebuilt exactly in them.
- An index may be named twice in `required` or in `barred`.
- A chosen column that only repeats other chosen ones, to within rounding, gets weights of 0. That
  may be a required one, and the ones that it repeats may have been picked later.
- A reading that's far larger than the rest, such as a microsecond clock, doesn't hide what they add,
  down to about its own last bit. README.md gives the limits.
- A tolerance that's finer than rounding, such as 0, is met by choosing the columns that miss it.
- An error is infinite if rebuilding that column overflows.
- If the few rows of `choose_both` miss the tolerance, it tries again with up to one row for each
  column besides the required rows, chosen as if none were required. If the columns fall short by
  themselves, or the answer is capped, it keeps just the few.
- The cap of `choose_both` doesn't count rows. Where it stops the picking, the whole table's errors
  alone say whether the answer is met or capped.
- A further column is the allowed one with the largest error in the skeleton that was last measured,
  or the best helper of a barred one whose error is the largest of all. Swaps follow, and may take
  out a column that I'd get alone.
- If further columns don't do, and the first ones meet the tolerance with every allowed row, just
  those columns are kept.
- If rounding the weights takes an error of a met answer over the tolerance, further columns are kept
  until it's met, a shortfall or capped. With columns [900, 0] and [300, 0], a tolerance of 1 and
  2 decimals, 0.33 misses, and both are kept.
- A weight whose nearest number is over my limit goes toward zero. With a limit of 1.6 and 0 decimals,
  1.5 becomes 1 and not 2.
- With decimals, the columns are first picked and swapped by their unrounded weights, and all of those
  are kept, even one that rounded weights happen to rebuild exactly. A shortfall or a capped answer
  gains no others, and is met if its rounded weights meet the tolerance.
- "Halfway" goes by the weight's exact binary value. 0.125 is halfway at 2 decimals, but the weight
  that prints as 0.15 is just under that, and becomes 0.1 at 1 decimal.
- Where rounding spoils a met answer, barred columns that miss are helped first, and "helps most" goes
  by rounded weights. Then allowed ones that miss are kept one at a time, in the order of their errors
  after the first rounding. Of errors that are exactly equal, the lowest index goes first. No swaps
  follow.
- Before such a column is helped or kept, it's fitted again on all that are chosen by then, and takes
  those weights, rounded, if they lower its error and keep to the limit. A column that meets the
  tolerance keeps the weights that it has, with 0 on those that are kept later. If the cap has no room
  for any further column, I get those new weights only if they make the answer met.
- `choose_both` refuses any decimals for its own reason, even a number outside 0 to 12.
