# Notes

## Open questions
None.

## Rules that must always hold
1. A pair that I'm recommended has a gain margin above five wherever its tolerances allow, counting
   stray and shunt capacitance.
2. It has a start ratio above one wherever its tolerances allow.
3. Its load stays within my allowed deviation from the target wherever its tolerances allow.
4. I'm only offered values and tolerances that my stock lookup reported.
5. I'm told that no pair qualifies only when none meets all three requirements, and then I get the
   nearest miss.
6. No better pair is left off my list, whether its values are equal or not.
7. The figures for each corner are right, and the corner and requirement that are named are the ones
   that limit the pair.

## Other rules
- Three pairs are returned unless the caller gives a `count`.
- Each pair is listed once, and C1 is never the larger value.
- The same value in two tolerances is two parts, and a pair may mix them.
- A part that's reported once can be used for both C1 and C2, since the stock has no quantities.
- A tolerance that's wider than its value, as in 0.2 pF ±0.25 pF, reaches down to zero, where there's
  no gain margin and no start ratio.
- The allowed deviation has to be above zero, since a miss is measured as a multiple of it.
- A load is rounded away from the target to 0.001 pF, and a printed margin or start ratio is rounded
  down to 0.01. One that passes by less than that is printed as `>5.00` or `>1.00`.
- Pairs that tie are ordered by C1 and then C2, so the order of the stock never changes the answer.
  The smaller value comes first, then a tolerance in percent before one in pF, then the tighter one.
- Of misses that tie, as all those with no gain margin do, the better pair is the nearest.
