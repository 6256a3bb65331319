# Reviews

## 2027-01-07, at c71479d (Put my present pair first)
**No bug found.**

### What I tried
All of it went through a separate program that added the package with `stet add`.
- 12,000 generated picks, against a model in exact fractions that I wrote from the documents. They
  had six crystals, ranges, equal and different pins, ties, repeats, empty stocks, parts from 0 pF
  to 0.1 F and counts from 1 to the largest. Most named a present pair, and 1,125 kept it. Every
  pair, order, printed figure and limit agreed.
- 2,400 more, with the present pair one step to either side of a margin of five and of the allowed
  deviation. Those agreed too.
- README.md's three examples, a lookup that reads a file, the same with the file missing, a backward
  range, the largest and smallest numbers that the types allow, and a release of the caller.
- Time. A catalog of 2,800 parts took at most 0.3 s on each of 250 designs. Naming a pair among
  3,000 parts made no noticeable difference. A million entries for 100 parts took 0.04 s, and a list
  of 292,000 pairs took 1.9 s.

### For the owner to decide
The documents name the first three, and each could hurt a user.

1. **A present pair that works is passed over without a word if the lookup doesn't report it.** This
   is NOTES.md's open question. On the ticket's board, name 18 and 18 pF ±2%, which works. With a
   stock of 15 and 22 pF, the first pair is 15 and 22 pF, even if the stock also has 18 pF ±1%. With
   only 22 pF, the answer is a nearest miss. Those are just the answers that a failing present pair
   gets, so she may revise a board that needs no change. The ticket puts a working pair first, but
   SPEC.md allows only stocked parts. Should it come first anyway, or should she be told why it
   didn't?
2. **The data sheets' margin can be above five when the circuit's is below it.** Take 25 MHz, 60 Ω,
   7 pF shunt, a 12 pF target, 3 pF stray, 10.92 mA/V, 0.5 pF allowed and a stock of 18 pF ±2%. The
   pair is recommended with a worst margin of 5.01. But by README.md's start ratio, the least gm
   that starts that corner is 2.270 mA/V, which makes the margin 4.81. That's 4% off, where
   README.md's example is 1% off. Is the data sheets' figure the one that SPEC.md means?
3. **A pair that barely starts is recommended.** README.md's first design at 38 mA/V, with a stock
   of 18 pF ±2%, gets a recommendation with a worst margin of 127 and a worst start ratio of 1.01.
   At 39 mA/V it can't start. The table does name the start ratio as the limit. Should that need
   some room too?
4. **A contrived stock can take longer than README.md's "up to 5 s" for 3,000 parts.** The slowest
   of 1,500 generated designs took about 15 s. One such has 8 MHz, 80 Ω, no shunt, a 12 pF target,
   3 to 5 pF stray, 5 pF on the input pin only, 1.62377 to 7.521254 mA/V, 10 pF allowed and a count
   of 10, with 3,000 values spread evenly from 0.5 to 10 pF, each ±5%. No real stock or allowance
   is like that, so I don't count it as a bug.

## 2027-01-07, at f7b8bca (a second review of the same code)
**No bug found.**

### What I tried
I looked where the review above didn't, again from a separate program that added the package.
- The physics, without README.md's formulas. I modeled the crystal with its motional arm, and tested
  whether the whole circuit's oscillation grows. For 2,500 designs from 32.768 kHz to 48 MHz, all
  4,802 of the top three pairs start, at every corner and at points between. Each of the 695 nearest
  misses starts at every corner just when its worst start ratio is above one.
- The same designs with one thing changed, in 14 ways. A wider range or a worse crystal never added
  a pair, and more stock or a larger allowance never lost one. Swapping the pins kept the parts and
  their worst figures, a smaller count gave the top of the list, and a returned pair that I named as
  the present one came first with the same figures.
- A caller's mistakes. A lookup that edits the design, counts its calls or saves a file doesn't
  compile, and nor does a value with too many places. Twelve bad numbers at run time all panic,
  including edits that turn a built design's range backward. A pick inside a lookup, and 400 picks
  in tasks, gave the usual answers.
- Time, with wrong units, hopeless designs and ties. A catalog of 1,236 parts took at most 0.12 s,
  and 3,000 tolerances of one value at most 0.7 s. 3,000 parts that are each ±100% took up to 11 s,
  which is another case of item 4 above.
- Whole E12 and E24 stocks on nine designs, to see what a designer is really told. That led to the
  three items below.

### For the owner to decide
Each follows README.md's rules, and each could hurt a user. The four above are still open.

5. **A nearest miss that's "limited by load" can also fail the margin, with no mark.** Take 8 MHz,
   80 Ω, 7 pF shunt, an 18 pF target, 4 pF stray, 5 mA/V, 0.25 pF allowed and a stock of 15, 22, 39
   and 220 pF, each ±5%. The miss is 15 and 220 pF, 0.745 pF off, and the only note is "limited by
   load". Its worst margin is 2.23, which is in the table but isn't pointed out. 22 and 39 pF are
   0.769 pF off with a margin of 8.58, and aren't shown. If she decides to live with the load and
   fits the miss, she has under half the margin that she needs. This happened in 24 of 189 misses
   with E12 parts at ±5% and up to 0.5 pF allowed. Should a miss name every requirement that it
   breaks, or should one that only misses the load be nearer?
6. **The best pair may not start once the amplifier's output resistance is counted.** README.md
   names this gap, but not that the placement decides how much it matters. Take 32.768 kHz, 70 kΩ,
   1.3 pF shunt, a 12.5 pF target, 1 pF stray, 4 pF on the input pin, 3 pF on the output pin,
   0.2 mA/V, 1.5 pF allowed and a stock of 10 and 100 pF, each ±5%. She's told C1 = 100 pF and
   C2 = 10 pF, with a margin of 32 and a start ratio of 11.5. With 100 kΩ from the output to ground,
   which is a voltage gain of 20, I work that ratio out as 0.85, so it can't start. The other way
   round qualifies too and keeps 7.7, but isn't listed. Should a design take an output resistance,
   or should a C1 that's far larger than C2 be avoided?
7. **A lopsided pair with almost no margin to spare can beat a balanced one.** Any gain in load
   outranks any margin, so pairs of 5:1 or more are often in the top three of a whole series. Take
   25 MHz, 40 Ω, 1 pF shunt, a 10 pF target, 3 pF stray, 10 mA/V, 1 pF allowed and a stock of 7.5 pF
   ±0.25 pF, 13 pF ±5% and 100 pF ±5%. First comes 7.5 and 100 pF, 0.265 pF off with a margin of
   5.15, and then 13 and 13 pF, 0.825 pF off with 21.6. If the crystal has 42 Ω, only the second
   still qualifies. Is the closest load what SPEC.md means by "best"?
