# Reviews

## 2027-01-07, at c71479d (Put my present pair first)
**No bug found.**

### What I tried
All of it went through a separate program that added the package with `stet add`.
- 12,000 generated picks, against a model in exact fractions that I wrote from the documents. They
  had six crystals, ranges, equal and different pins, ties, repeats, empty stocks, parts from 0 pF
  to 0.1 F and counts from 1 to the largest. Most named a present pair, and 1,125 kept it. Every
  pair, order, printed figure and limit agreed.
- 2,400 more, with the present pair one step to either side of a margin of five and of the allowed
  deviation. Those agreed too.
- README.md's three examples, a lookup that reads a file, the same with the file missing, a backward
  range, the largest and smallest numbers that the types allow, and a release of the caller.
- Time. A catalog of 2,800 parts took at most 0.3 s on each of 250 designs. Naming a pair among
  3,000 parts made no noticeable difference. A million entries for 100 parts took 0.04 s, and a list
  of 292,000 pairs took 1.9 s.

### For the owner to decide
The documents name the first three, and each could hurt a user.

1. **A present pair that works is passed over without a word if the lookup doesn't report it.** This
   is NOTES.md's open question. On the ticket's board, name 18 and 18 pF ±2%, which works. With a
   stock of 15 and 22 pF, the first pair is 15 and 22 pF, even if the stock also has 18 pF ±1%. With
   only 22 pF, the answer is a nearest miss. Those are just the answers that a failing present pair
   gets, so she may revise a board that needs no change. The ticket puts a working pair first, but
   SPEC.md allows only stocked parts. Should it come first anyway, or should she be told why it
   didn't?
2. **The data sheets' margin can be above five when the circuit's is below it.** Take 25 MHz, 60 Ω,
   7 pF shunt, a 12 pF target, 3 pF stray, 10.92 mA/V, 0.5 pF allowed and a stock of 18 pF ±2%. The
   pair is recommended with a worst margin of 5.01. But by README.md's start ratio, the least gm
   that starts that corner is 2.270 mA/V, which makes the margin 4.81. That's 4% off, where
   README.md's example is 1% off. Is the data sheets' figure the one that SPEC.md means?
3. **A pair that barely starts is recommended.** README.md's first design at 38 mA/V, with a stock
   of 18 pF ±2%, gets a recommendation with a worst margin of 127 and a worst start ratio of 1.01.
   At 39 mA/V it can't start. The table does name the start ratio as the limit. Should that need
   some room too?
4. **A contrived stock can take longer than README.md's "up to 5 s" for 3,000 parts.** The slowest
   of 1,500 generated designs took about 15 s. One such has 8 MHz, 80 Ω, no shunt, a 12 pF target,
   3 to 5 pF stray, 5 pF on the input pin only, 1.62377 to 7.521254 mA/V, 10 pF allowed and a count
   of 10, with 3,000 values spread evenly from 0.5 to 10 pF, each ±5%. No real stock or allowance
   is like that, so I don't count it as a bug.
