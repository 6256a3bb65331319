# Notes

## Open questions
- **Which gain margin?** SPEC.md gives no formula. It's taken as the amplifier's transconductance
  over the critical one, `gm_crit = ω² Rm (C1 C2 + C3 (C1 + C2))² / (C1 C2)`, where C3 is the shunt
  plus the stray capacitance. For equal capacitors that's the data sheets' `4 Rm ω² (C0 + CL)²`. For
  unequal ones the data sheets' form overstates the margin, so it isn't used. Both forms are
  first order in Rm.
- **Is there such a thing as too much gain?** A very strong amplifier can overdrive a crystal or
  stall the oscillator. SPEC.md sets only a lower limit on the margin, so no upper one is applied.
- **Where is the stray capacitance, and does it vary?** It's taken as one figure across the crystal,
  so the load is `C1 C2 / (C1 + C2) + stray`. Only the two capacitors have tolerances, which makes
  four corners.
- **What are "best", "limits" and "nearest"?** SPEC.md doesn't say. README.md gives the choices.

## Rules that must always hold
1. A pair that I'm recommended has a gain margin above five wherever its tolerances allow, counting
   stray and shunt capacitance.
2. Its load stays within my allowed deviation from the target wherever its tolerances allow.
3. I'm only offered values and tolerances that my stock lookup reported.
4. I'm told that no pair qualifies only when none does, and then I get the nearest miss.
5. No better pair is left off my list, whether its values are equal or not.
6. The figures for each corner are right, and the corner that's named is the one that limits the
   pair.

## Other rules
- Three pairs are returned unless the caller gives a `count`.
- Each pair is listed once, and C1 is never the larger value.
- The same value in two tolerances is two parts, and a pair may mix them.
- A part that's reported once can be used for both C1 and C2, since the stock has no quantities.
- A tolerance that's wider than its value, as in 0.2 pF ±0.25 pF, reaches down to zero, where there's
  no gain margin.
- The allowed deviation has to be above zero, since a miss is measured as a multiple of it.
- A load is rounded away from the target to 0.001 pF, and a printed margin is rounded down to
  0.01. One that's above five by less than that is printed as `>5.00`.
- If two corners tie as the limit, the first is named. If the two requirements tie, the gain is.
- Pairs that tie are ordered by C1 and then C2, so the order of the stock never changes the answer.
  The smaller value comes first, then a tolerance in percent before one in pF, then the tighter one.
- Of misses that tie, as all those with no gain margin do, the better pair is the nearest.
