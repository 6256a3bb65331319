# loadcaps

This package picks the two load capacitors of a Pierce crystal oscillator from the parts that you
stock. C1 goes on the amplifier's input pin, and C2 goes on its output pin. It tries every pair,
equal or not, and returns the best few that *qualify*, which means that they meet three
requirements:
- The **load**, which is the capacitance that the crystal sees, stays within your allowed deviation
  from the crystal's target. It includes your board's *stray* capacitance across the crystal.
- The **gain margin** stays above five. That's the amplifier's transconductance, or *gm*, over the
  least that would keep the crystal oscillating.
- The **start ratio** stays above one. That's the amplifier's negative resistance over the crystal's
  motional resistance, or *Rm*. At one or less, the circuit can't oscillate.

A pair has to meet them at every *corner*, which is one way for each capacitor to be at the low or
the high end of its tolerance. If no pair qualifies, you get the nearest miss.

## Use it
Add it to your project with `stet add DIR parts/loadcaps`, where DIR is this folder. Then give
`pick` your design, and a *lookup*, which is a function that returns your stock.

```stet
import parts/loadcaps { Capacitor, Crystal, Design }

fn drawer() -> List<Capacitor> {
  [
    Capacitor { value_pf: 8.2, tolerance: :pf(0.25) },
    Capacitor { value_pf: 15, tolerance: :percent(2) },
    Capacitor { value_pf: 22, tolerance: :percent(2) },
  ]
}

fn main() {
  design = Design {
    crystal: Crystal {
      frequency_hz: 8_000_000,
      motional_resistance_ohms: 80,
      shunt_pf: 7,
      target_load_pf: 12,
    },
    stray_pf: 3,
    transconductance_ma_per_v: 5,
    allowed_deviation_pf: 0.5,
  }

  match loadcaps.pick(design, drawer, count: 3) {
    :recommended(pairs) => for pair in pairs { Console.print("{pair}") }
    :nearest_miss(pair) => Console.print("Nothing qualifies. The closest is {pair}")
    :empty_stock => Console.print("The drawer is empty.")
  }
}
```
```text
C1 = 15 pF ±2%, C2 = 22 pF ±2%
  C1    C2    load (pF)  gain margin  start ratio
  low   low      11.740        16.97         5.40  <- limited by load
  low   high     11.881        16.59         5.50
  high  low      11.949        16.72         5.52
  high  high     12.098        16.34         5.62
```
Only one pair from this drawer qualifies. Each row is a corner, and the note marks the pair's
*limit*, where it comes closest to breaking a requirement. A `Pair` has the same facts in its fields
`c1`, `c2`, `corners`, `worst_deviation_pf`, `worst_gain_margin`, `worst_start_ratio`, `limit` and
`failures`. `stet run demo/main.stet` runs a longer example.

The `count` is the most pairs that you get, and is three if you leave it out. The lookup is called
once. It may read a file or ask a `readonly` port, but can't change anything, and if it fails, so
does `pick`. Capacitances go in steps of 0.001 pF, from 0 to 0.1 F. A number that's out of range
panics, and so does a `count` or an allowed deviation of zero.

Read "What it doesn't check" and "Output resistance" before you fit a pair.

## What's proved
These hold for any design, `count` and stock. "How it decides" defines the best and the nearest.
- **A recommended pair qualifies,** placed as it's listed, on every board that its tolerances and
  your design allow, between the ends as well as at them. Its reported start ratios are above one
  too, which is checked on every call.
- **Its parts are in your stock,** as are a nearest miss's.
- **You get the best pairs,** from one to `count` of them, best first. Two parts that qualify at
  least one way round are listed once, unless there are `count` better pairs. If both ways qualify,
  you get the better. When both pins have the same capacitance, C1 is never the larger value.
- **The pair that's already on your board comes first,** if you name it, it qualifies the way round
  that you named it, and both of its parts are in your stock. It stays that way round, as the one
  exception to the rule above, and the other pairs keep their order. Otherwise naming it changes
  nothing.
- **You get a nearest miss only when no stocked pair qualifies either way round,** and none is
  nearer. You get `:empty_stock` only when your stock is empty.
- **A pair's figures are right.** It has all of its corners, once each and in order. Each load is
  the exact one, rounded away from the target to 0.001 pF. Each margin and start ratio matches its
  formula to about twelve digits, unless it's under 10⁻¹⁸. The worst figures are the worst of those,
  and the limit is the right one.
- **A nearest miss lists every requirement that it fails, and none that it meets.** It fails at
  least one, and a recommended pair lists none. They're in `failures` once each, in the order gain
  margin, start ratio, load, each with the first corner that has its worst figure.
- **The order of your stock and its repeats don't change the answer.**

### Where the proofs stop
- **The formulas in "How it decides" are taken as given,** and so are the claims of Stet's own
  libraries.
- **The call to your own lookup isn't proved.** It's proved for two stand-ins in proved.stet: one
  returns any list, and the other asks a port that may answer anything or fail. A claim on your own
  function that calls `pick` proves only what it says, and not all the rules above.
- **A pair that only just passes may count as failing.** The decision is made in whole numbers, with
  π rounded up to 3.141592654. So a margin that clears five by less than two billionths may be
  refused, and so may a start ratio that clears one by less than a billionth. A pair whose
  *reported* start ratio is one or less is refused too.
- **"Best", "nearest" and the limit go by the reported figures.** So two deviations that round to
  the same 0.001 pF tie, and a float's rounding can decide between figures that are equal on paper.
  A miss that's refused by a hair can also be limited by a requirement that it just meets, which
  then isn't among its failures.
- **"Between the ends" goes in steps,** of 0.001 pF for the stray, 0.000001 mA/V for gm, and 10⁻⁷ pF
  for a capacitor with its pin.

## What's only tested
- **How gm, Rm and the frequency enter the margin and the start ratio** is compared with worked
  examples and with the circuit's impedances. The claims write those factors and their units just as
  the code does, so the proofs wouldn't catch a mistake that's in both.
- **The reported figures agree with the decision in whole numbers.** So a recommended pair's
  reported margin is above five, and a reported start ratio refuses no pair that clears one by more
  than a billionth. Tests compare them at the weakest and the strongest amplifiers that pass.
- **The printed tables, their notes and `failed_requirements()`** are compared with a pair's fields.
- **The margin's error and the rules for output resistance** are compared with the circuit's
  impedances.
- **The speed** is tested by test/large_stock.stet, which gives three searches of 3,000 parts a
  minute in all. slow/dense_stock.stet, which is built and run by hand, gives a slow stock a minute.
  No test holds the package to the times in "How long it takes".

Whole answers are also compared with a plain model, for crystals from 32.768 kHz to 38.4 MHz and for
generated values of every input.

## A nearest miss
A miss can fail more than the requirement that limits it. Each of the others gets a "fails" note at
its worst corner. Give the first example an 18 pF target, 4 pF of stray, 0.25 pF allowed and a stock
of 15, 22, 39 and 220 pF, each ±5%, and its miss is:
```text
C1 = 15 pF ±5%, C2 = 220 pF ±5%
  C1    C2    load (pF)  gain margin  start ratio
  low   low      17.340         2.49         2.39
  low   high     17.422         2.26         2.19
  high  low      18.647         2.45         2.36
  high  high     18.745         2.23         2.16  <- limited by load, fails gain margin
```
Your program can call `pair.failed_requirements()`, which here is `[:gain_margin, :load]`.

**If you can live with a miss's load, don't just fit it. Ask again with a larger allowance.**
Another pair may be only a little further off, and meet the rest. With 0.8 pF allowed, this stock
gets 22 and 39 pF, with a worst margin of 8.58.

**A low start ratio beside a high margin calls for a weaker amplifier.** The margin only grows with
gm, but the start ratio peaks and then falls. With 10 and 10 pF, a watch crystal on 1 mA/V has a
margin of over 1,100 and a start ratio of 0.11. On 0.02 mA/V its start ratio is 4.82. For a fast,
lossy crystal with a large shunt capacitance, even the peak can be below one, and then no amplifier
starts that pair.

## A real board
The stray, gm and each pin's capacitance may be a range. Give the least in the field itself, and the
most in its `max_` field. A least that exceeds its most panics. Here is a design with all four:

```stet
design = Design {
  crystal: Crystal {
    frequency_hz: 8_000_000,
    motional_resistance_ohms: 80,
    shunt_pf: 7,
    target_load_pf: 12,
  },
  stray_pf: 0.8,
  max_stray_pf: 1.2,
  input_pin_pf: 2.5,
  max_input_pin_pf: 3.5,
  output_pin_pf: 6.5,
  max_output_pin_pf: 7.5,
  transconductance_ma_per_v: 2,
  max_transconductance_ma_per_v: 8,
  allowed_deviation_pf: 1,
}
```
From 15, 18 and 22 pF, each ±2%, that design gets C1 = 15 pF with C2 = 22 pF, and then C1 = 18 pF
with C2 = 15 pF. C1 may be the larger when the pins differ. Fit the parts as they're listed, since
the other way round may fail.

**Pin capacitance isn't stray.** Stray is *across the crystal*, from one of its leads to the other,
so all of it adds to the load. Pin capacitance is *from one pin to ground*, with that pin's track,
so it adds to the capacitor there. With equal capacitors, 4 pF on each pin adds 2 pF to the load,
where 4 pF of stray adds 4. If your stray figure allowed for the pins, take them out of it. A pin
may have 0 to 1,000 pF, and has none if you leave it out.

**A pair has 4, 8 or 16 corners.** A range of stray doubles them and adds a column to the table, and
so does a range of gm. A pin's range adds none, since a pin is at its least where its capacitor is
low, and at its most where that's high. Corners are ordered by their fields `c1`, `c2`, `stray` and
`gm`, with low before high. The last two are none for a single figure or a range with equal ends.

## Keeping your present pair
If your board already has its two capacitors, name them with `present`. Import `PresentPair` as
well, and add this to the first example's `main`:

```stet
present = PresentPair {
  c1: Capacitor { value_pf: 22, tolerance: :percent(2) },
  c2: Capacitor { value_pf: 15, tolerance: :percent(2) },
}

Console.print("{loadcaps.pick(design, drawer, present: present)}")
```
That prints a table for C1 = 22 pF with C2 = 15 pF. A present pair that's kept takes one place in
your `count`. It has no mark, so to tell whether it was kept, compare the first pair's `c1` and `c2`
with yours. **Your lookup has to report both of its parts, in the same tolerances,** or it isn't
kept, however well it works.

## How it decides
In each formula, C1 and C2 include their pins, C3 is the crystal's shunt capacitance plus the stray,
and ω is 2π times the frequency.
- **The load** is `C1 C2 / (C1 + C2) + stray`. Exactly the allowed deviation is still allowed.
- **The gain margin** is gm over `ω² Rm (C1 C2 + C3 (C1 + C2))² / (C1 C2)`. For equal capacitors
  that's the data sheets' `4 Rm ω² (shunt + load)²`, and unequal ones need more.
- **The start ratio** is `gm C1 C2 / (Rm ((gm C3)² + ω² (C1 C2 + C3 (C1 + C2))²))`.
- **The best pair** has the smallest worst deviation, and then the largest worst margin.
- **The limit** is the corner and requirement that use the largest share of an allowance. That
  share, `limit.usage`, is the deviation over the allowed one, five over the margin, or one over the
  start ratio. A tie goes to the margin, then to the start ratio, and then to the first corner.
- **The nearest miss** is the pair whose limit has the smallest share.

## What it doesn't check
- **It doesn't check how well the circuit starts.** A start ratio of 1.01 passes, and leaves nothing
  spare for a gm outside your range. Start-up time and drive level aren't checked, and the start
  ratio is the only upper limit on gain.
- **The crystal's figures aren't ranges,** so give the largest Rm that yours may have.
- **The margin is the data sheets' figure, and for a recommended pair it can be up to 25% too
  high.** That figure is first order in Rm. It's always less than one above the circuit's own
  margin, so a margin above five only promises the circuit one above four. The gap is widest where
  the start ratio is near one. Take the first example at 25 MHz, with 110 Ω, 20.1 mA/V and 18 pF
  ±2%. Its worst margin is 5.03, but that corner needs 4.72 mA/V to start, which makes 4.26.
- **The amplifier is taken to be just a gm and two pins.** Its output resistance isn't counted, and
  nor is a feedback or series resistor.

## Output resistance
**A real amplifier's output resistance can stop a recommended pair, and a small C2 suffers most,**
above all beside a large C1.

Take 32.768 kHz, 70 kΩ, 1.3 pF shunt, a 12.5 pF target, 1 pF stray, 4 pF on the input pin, 3 pF on
the output pin, 0.2 mA/V, 1.5 pF allowed and a stock of 10 and 100 pF, each ±5%. You're told
C1 = 100 pF and C2 = 10 pF, with a start ratio of 11.54. With 100 kΩ of output resistance that falls
to 0.85, so it can't start, where the other way round keeps 7.7.

To tell whether your amplifier is at risk, find its least voltage gain, `gm Ro`, where Ro is the
resistance from its output to ground. Try each corner, starting with C1 high and C2 low.
- **If the gain is `C1 / C2` or less, it can't start,** whatever the table says.
- **If it's at least ten times both `C1 / C2` and `1 + C1 / C3`,** you keep over 74% of the start
  ratio, so one of 1.4 or more still starts. The example's gain is 20, and those are 8.7 and 48.
- **Otherwise work the start ratio out with Ro.** It has to be above one, and is
  `C1 (gm C2 - C1 / Ro) / (Rm ((gm C3 + (C1 + C3) / Ro)² + ω² (C1 C2 + C3 (C1 + C2))²))`.

If it falls short, try a pair with a smaller C1 and a larger C2. To have the same two parts checked
the other way round, name them that way as your present pair.

## How long it takes
The time grows with the square of the number of different parts, so 1,000 take a tenth as long as
3,000, and 10,000 take eleven times as long. These times are for 3,000, with ranges and different
pins, in a program from `stet build`. They were measured on one machine, and yours may take twice as
long. `stet run` doesn't optimize, and takes three or four times as long.

| The stock | Time |
|-|-|
| A catalog that spans the values you need, with up to 2 pF allowed | 0.1 to 1 s |
| Parts of ±100% that give only a nearest miss | 2 to 8 s |
| Most pairs qualify, but even the largest parts leave the load under the target | 13 to 21 s |
| The same, with a `count` of a million | 35 s, and longer for more |

Most pairs are ruled out at a glance, but one that qualifies and beats the best so far needs slow,
exact arithmetic. Parts are tried from the smallest up, so in the third kind of stock that's nearly
every pair. It's the slowest kind that was found for a small `count`, so allow a build a minute.

One such stock has 3,000 values spread evenly from 0.5 to 10 pF, each ±5%, for a 12 pF target with 3
to 5 pF of stray, 5 pF on the input pin, 10 pF allowed and a `count` of 10. Allowing no more than
you need helps: with 3.5 pF, it gets the same ten best pairs in about a second.

## Where things are
loadcaps.stet has `pick` and its types. src/promise.stet states what's proved of an answer, in the
terms of src/rules.stet, src/figures.stet and src/ranking.stet, and src/harms.stet says what a
designer must never be told. Those five files stay apart from the code that they judge. In that
code, src/search.stet tries the pairs, src/evaluation.stet works out their figures by the formulas
of src/circuit.stet, and src/verdict.stet decides which requirements they meet.
