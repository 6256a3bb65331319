# Notes

## Open questions
- **Should a pair be refused if the circuit can't oscillate, whatever its margin?** SPEC.md sets only
  a lower limit on the margin, so nothing else is checked, and these are both recommended:
  - 10 pF ±5% twice, for 32.768 kHz, 70 kΩ, 1.3 pF shunt, 2 pF stray and 1 mA/V. The margin is over
    1,100, but the circuit stalls above about 0.13 mA/V.
  - 10 pF ±5% twice, for 48 MHz, 80 Ω, 7 pF shunt, 3 pF stray and 35 mA/V. The margin is 5.17, but
    no transconductance starts that circuit.

  The alternative is a third requirement, that the amplifier's negative resistance is above Rm at
  every corner. It would refuse both, and leave the margins as they are.
- **Which gain margin?** SPEC.md gives no formula. It's taken as the amplifier's transconductance
  over the critical one, `gm_crit = ω² Rm (C1 C2 + C3 (C1 + C2))² / (C1 C2)`, where C3 is the shunt
  plus the stray capacitance. For equal capacitors that's the data sheets' `4 Rm ω² (C0 + CL)²`. For
  unequal ones the data sheets' form overstates the margin, so it isn't used. There are two stricter
  readings, and neither matches a data sheet's figure:
  - The exact critical transconductance, since both forms are first order in Rm. The watch crystal
    above is recommended at 0.00435 mA/V with a margin of 5.01, which would be 4.98.
  - The negative resistance over Rm. README.md's example has a margin of 16.34, which would be 5.6.
- **Where is the stray capacitance, and does it vary?** It's taken as one figure across the crystal,
  so the load is `C1 C2 / (C1 + C2) + stray`. Only the two capacitors have tolerances, which makes
  four corners. The alternative is a figure from each pin to ground, which matters for unequal
  pairs. With 3 pF across the crystal, 18 and 18 pF give a load of 12 pF, and so do 12 and 36 pF.
  With 6 pF on each pin, the first pair still gives 12 pF, but the second gives 12.6 pF.
- **What are "best", "limits" and "nearest"?** SPEC.md doesn't say. README.md gives the choices. The
  load comes first, so lopsided pairs rank high. From E24 ±5% parts, README.md's crystal with a
  target of 12.5 ± 1 pF and 10 mA/V gets 18 and 20 pF (margin 31), and then 10 and 180 pF (margin
  6.2). The alternatives are to rank by `limit.usage`, or to limit the ratio of C2 to C1.

## Rules that must always hold
1. A pair that I'm recommended has a gain margin above five wherever its tolerances allow, counting
   stray and shunt capacitance.
2. Its load stays within my allowed deviation from the target wherever its tolerances allow.
3. I'm only offered values and tolerances that my stock lookup reported.
4. I'm told that no pair qualifies only when none does, and then I get the nearest miss.
5. No better pair is left off my list, whether its values are equal or not.
6. The figures for each corner are right, and the corner that's named is the one that limits the
   pair.

## Other rules
- Three pairs are returned unless the caller gives a `count`.
- Each pair is listed once, and C1 is never the larger value.
- The same value in two tolerances is two parts, and a pair may mix them.
- A part that's reported once can be used for both C1 and C2, since the stock has no quantities.
- A tolerance that's wider than its value, as in 0.2 pF ±0.25 pF, reaches down to zero, where there's
  no gain margin.
- The allowed deviation has to be above zero, since a miss is measured as a multiple of it.
- A load is rounded away from the target to 0.001 pF, and a printed margin is rounded down to
  0.01. One that's above five by less than that is printed as `>5.00`.
- If two corners tie as the limit, the first is named. If the two requirements tie, the gain is.
- Pairs that tie are ordered by C1 and then C2, so the order of the stock never changes the answer.
  The smaller value comes first, then a tolerance in percent before one in pF, then the tighter one.
- Of misses that tie, as all those with no gain margin do, the better pair is the nearest.
