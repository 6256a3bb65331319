# Notes

## Rules that must always hold
1. A pair that I'm recommended, placed as I'm told, meets all three requirements on every board that
   my ranges and its tolerances allow, between the ends as well as at them. Its gain margin is above
   five, its start ratio is above one, and its load is within my allowed deviation from the target.
   That counts stray, shunt and pin capacitance.
2. I'm only offered values and tolerances that my stock lookup reported.
3. I'm told that no pair qualifies only when no stocked one meets all three requirements in either
   placement, and then I get the nearest miss of all stocked pairs in either placement.
4. No better pair is left off my list, whether its values are equal or not, and no two parts are on
   it twice.
5. My present pair counts as the best of all if it's stocked and meets all three requirements,
   placed as I named it. The other pairs then keep their order, and no pair's figures change.
   Otherwise I get just the answer that I'd get without naming one, even if that's a nearest miss.
6. The figures for each corner are right, and the corner and requirement that are named are the ones
   that limit the pair.
7. A nearest miss names every requirement that it fails, and none that it meets. It fails one just
   when that one would keep it from being recommended, so a recommended pair fails none.

## Other rules
- The same value in two tolerances is two parts, and a pair may mix them.
- A part that's reported once can be used for both C1 and C2, since the stock has no quantities.
- A tolerance that's wider than its value, as in 0.2 pF ±0.25 pF, reaches down to zero. Unless its
  pin adds something there, that leaves no gain margin and no start ratio.
- A printed margin or start ratio is rounded down to 0.01. One that's above five or one by less than
  that is printed as `>5.00` or `>1.00`, even if it's refused for passing by too little.
- A row's notes follow one `  <- `, joined by commas. The limit's comes first, and then the other
  failed requirements, in the order gain margin, start ratio, load.
- Pairs and placements that tie are ordered by C1 and then C2. The smaller value comes first, then a
  tolerance in percent before one in pF, then the tighter one.
- Of misses that tie, as all those with no gain margin do, the better pair is the nearest.
