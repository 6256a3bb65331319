# Notes

## Open questions
None.

## Rules that must always hold
1. A pair that I'm recommended, placed as I'm told, has a gain margin above five on every board that
   my ranges and its tolerances allow, between the ends as well as at them. That counts stray, shunt
   and pin capacitance.
2. It has a start ratio above one on every such board.
3. Its load stays within my allowed deviation from the target on every such board.
4. I'm only offered values and tolerances that my stock lookup reported, even in my present pair.
5. I'm told that no pair qualifies only when no stocked one meets all three requirements in either
   placement, and then I get the nearest miss of all stocked pairs in either placement.
6. No better pair is left off my list, whether its values are equal or not, and no two parts are on
   it twice. My present pair is better than every other if it's stocked and meets all three
   requirements, placed as I named it.
7. The figures for each corner are right, and the corner and requirement that are named are the ones
   that limit the pair.
8. Naming a present pair changes no pair's figures, and the other pairs on my list keep their order.
9. Unless my present pair comes first, I get just the answer that I'd get without naming one. It has
   no advantage as a nearest miss.
10. A nearest miss names every requirement that it fails, and none that it meets. It fails one just
    when that one would keep it from being recommended, so a recommended pair fails none.

## Other rules
- Three pairs are returned unless the caller gives a `count`.
- The stray, the transconductance and each pin's capacitance may be a range. One whose ends are
  equal is that one figure, and one whose least exceeds its most is refused, as a negative
  capacitance is.
- A pin has from 0 to 1,000 pF, and zero if it's left out. C1 counts together with the input pin and
  C2 with the output pin, low end with low end and high with high.
- A range of stray or of transconductance doubles the corners, and adds a column to the table.
  They're ordered by C1's end, then C2's, the stray's and the transconductance's, with low before
  high.
- Two parts are listed in the placement that qualifies, or in the better one if both do. When the
  pins are the same, C1 is never the larger value. The exception to both is a present pair that
  comes first, which stays the way round that I named it.
- A present pair that comes first takes one place in my `count`, and has no mark in its table.
- The same value in two tolerances is two parts, and a pair may mix them.
- A part that's reported once can be used for both C1 and C2, since the stock has no quantities.
- A tolerance that's wider than its value, as in 0.2 pF ±0.25 pF, reaches down to zero. Unless its
  pin adds something there, that leaves no gain margin and no start ratio.
- The allowed deviation has to be above zero, since a miss is measured as a multiple of it.
- A load is rounded away from the target to 0.001 pF, and a printed margin or start ratio is rounded
  down to 0.01. One that passes by less than that is printed as `>5.00` or `>1.00`.
- A row's notes follow one `  <- `, joined by commas. The limit's comes first, and then the other
  failed requirements, in the order gain margin, start ratio, load.
- A margin or a start ratio that's refused for passing by too little is failed, though it prints as
  `>5.00` or `>1.00`. The limit goes by the reported figures, so such a miss can be "limited by" a
  requirement that it just meets, such as a load at exactly the allowed deviation. That one isn't
  among its failed requirements.
- Pairs and placements that tie are ordered by C1 and then C2, so the order of the stock never
  changes the answer. The smaller value comes first, then a tolerance in percent before one in pF,
  then the tighter one.
- Of misses that tie, as all those with no gain margin do, the better pair is the nearest.
