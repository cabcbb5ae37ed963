# Notes

## Open questions about the spec
- **What is a column's error?** We take the root mean square of the differences between its past
  readings and their rebuilt values, in the readings' own units. One tolerance applies to each
  omitted column by itself, barred ones included. A single reading can be off by more.
- **Which column "adds the most"?** We take the allowed one with the largest part that the chosen
  ones can't rebuild, as pivoted factoring does. That isn't always the one that most helps a barred
  column, and the selection isn't always the smallest that would do.
- **How small is a small weight?** At most `max_weight`, which the caller may set. No swap can move
  a required column out or a barred one in, so weights on the first and for the second have no limit.
- **What if a swap pushes an error back over the tolerance?** Picking resumes.

## Rules that must always hold
1. The chosen columns are my own columns, none twice, and their readings come back exactly.
2. Every column that I require is chosen, and none that I bar is.
3. The error that I'm told for a column is what I get by rebuilding its past readings.
4. I'm told that the tolerance was met only if every omitted column meets it, and of a shortfall only
   if one doesn't and no allowed column is left.
5. No column is picked once the tolerance is met.
6. No weight that a swap could shrink is over the limit.
7. All of that goes for rows too.
