# loadcaps

Picks C1 and C2 for a Pierce oscillator from the capacitors that you stock. It tries every pair,
equal or not, and returns the best few whose load stays near the crystal's target, whose gain margin
stays above five and whose start ratio stays above one, at every corner of their tolerances and of
your board's ranges. If none does, it returns the nearest miss, and names all that it fails.

## Use it
Add it to your project with `stet add DIR parts/loadcaps`, where DIR is this folder.

```stet
import parts/loadcaps { Capacitor, Crystal, Design }

fn drawer() -> List<Capacitor> {
  [
    Capacitor { value_pf: 8.2, tolerance: :pf(0.25) },
    Capacitor { value_pf: 15, tolerance: :percent(2) },
    Capacitor { value_pf: 22, tolerance: :percent(2) },
  ]
}

fn main() {
  design = Design {
    crystal: Crystal {
      frequency_hz: 8_000_000,
      motional_resistance_ohms: 80,
      shunt_pf: 7,
      target_load_pf: 12,
    },
    stray_pf: 3,
    transconductance_ma_per_v: 5,
    allowed_deviation_pf: 0.5,
  }

  match loadcaps.pick(design, drawer, count: 3) {
    :recommended(pairs) => for pair in pairs { Console.print("{pair}") }
    :nearest_miss(pair) => Console.print("Nothing qualifies. The closest is {pair}")
    :empty_stock => Console.print("The drawer is empty.")
  }
}
```
```text
C1 = 15 pF ±2%, C2 = 22 pF ±2%
  C1    C2    load (pF)  gain margin  start ratio
  low   low      11.740        16.97         5.40  <- limited by load
  low   high     11.881        16.59         5.50
  high  low      11.949        16.72         5.52
  high  high     12.098        16.34         5.62
```
A `Pair` has the same facts as fields: `c1`, `c2`, `corners`, `worst_deviation_pf`,
`worst_gain_margin`, `worst_start_ratio`, `limit` and `failures`. `stet run demo/main.stet` runs a
longer example.

The lookup is called once. It may read a file or ask a `readonly` port, but can't change anything,
and if it fails, so does `pick`. It may list parts in any order, and with repeats. Capacitances go
in steps of 0.001 pF, up to 0.1 F.

## A nearest miss
A miss can fail more than the requirement that limits it. Give the first example an 18 pF target,
4 pF of stray, 0.25 pF allowed and a stock of 15, 22, 39 and 220 pF, each ±5%, and its miss is:
```text
C1 = 15 pF ±5%, C2 = 220 pF ±5%
  C1    C2    load (pF)  gain margin  start ratio
  low   low      17.340         2.49         2.39
  low   high     17.422         2.26         2.19
  high  low      18.647         2.45         2.36
  high  high     18.745         2.23         2.16  <- limited by load, fails gain margin
```
A pair fails a requirement just when that one would keep it from being recommended. Each, apart from
the limit's, gets one "fails" note, on the first corner that has the worst figure for it.

Your program can call `pair.failed_requirements()`, which here is `[:gain_margin, :load]`. It lists
all of them, the limit's too, in the order gain margin, start ratio, load, and is empty for a
recommended pair. `pair.failures` has each `requirement` together with its `corner`.

**If you can live with a miss's load, don't just fit it. Ask again with a larger allowance.**
Another pair may be only a little further off, and meet the rest. With 0.8 pF allowed, this stock
gets 22 and 39 pF, with a worst margin of 8.58.

## A real board
The stray, the transconductance and each pin's capacitance may be a range. Give the least in the
field itself, and the most in its `max_` field.

```stet
design = Design {
  crystal: Crystal {
    frequency_hz: 8_000_000,
    motional_resistance_ohms: 80,
    shunt_pf: 7,
    target_load_pf: 12,
  },
  stray_pf: 0.8,
  max_stray_pf: 1.2,
  input_pin_pf: 2.5,
  max_input_pin_pf: 3.5,
  output_pin_pf: 6.5,
  max_output_pin_pf: 7.5,
  transconductance_ma_per_v: 2,
  max_transconductance_ma_per_v: 8,
  allowed_deviation_pf: 1,
}
```
From 15, 18 and 22 pF, each ±2%, that gets two pairs. The second is C1 = 18 pF with C2 = 15 pF, and
this is the first:
```text
C1 = 15 pF ±2%, C2 = 22 pF ±2%
  C1    C2    stray gm    load (pF)  gain margin  start ratio
  low   low   low   low      11.463         6.83         6.00
  low   low   low   high     11.463        27.35         8.52
  low   low   high  low      11.863         6.55         5.71
  low   low   high  high     11.863        26.20         7.85
  low   high  low   low      11.724         6.54         5.82
  low   high  low   high     11.724        26.16         8.78
  low   high  high  low      12.125         6.26         5.54
  low   high  high  high     12.125        25.07         8.10
  high  low   low   low      12.058         6.54         5.83
  high  low   low   high     12.058        26.17         8.92
  high  low   high  low      12.458         6.27         5.56
  high  low   high  high     12.458        25.11         8.23
  high  high  low   low      12.349         6.26         5.65
  high  high  low   high     12.349        25.04         9.16
  high  high  high  low      12.749         6.01         5.39  <- limited by gain margin
  high  high  high  high     12.749        24.04         8.47
```
**Pin capacitance isn't stray.** Stray is *across the crystal*, from one of its leads to the other,
so all of it adds to the load. Pin capacitance is *from one pin to ground*, with that pin's track,
so it adds to the capacitor there, and only reaches the load in series with the other side. With
equal capacitors, 4 pF on each pin adds 2 pF to the load, where 4 pF of stray adds 4. Count each
capacitance once: if your stray figure allowed for the pins, take them out of it. A pin may have 0
to 1,000 pF, and has none if you leave it out.

**C1 goes on the amplifier's input pin, and C2 on its output pin.** When the pins differ, two parts
are tried both ways round, and C1 may be the larger. They're listed once, in the placement that
qualifies, or in the better one if both do, unless they're your present pair. The other way round
may fail. If C1 is much the larger, see "Output resistance" before you fit them.

**A pair has 4, 8 or 16 corners.** A range of stray doubles them, and so does a range of gm. A pin's
range adds none, since a pin is at its least where its capacitor is low, and at its most where
that's high. A `Corner` names its ends in `c1`, `c2`, `stray` and `gm`. The last two are none, and
have no column, for a single figure or a range whose ends are equal.

## Keeping your present pair
If your board already has its two capacitors, name them with `present`. Import `PresentPair` as
well, and in the first example write:

```stet
present = PresentPair {
  c1: Capacitor { value_pf: 22, tolerance: :percent(2) },
  c2: Capacitor { value_pf: 15, tolerance: :percent(2) },
}

Console.print("{loadcaps.pick(design, drawer, present: present)}")
```
```text
C1 = 22 pF ±2%, C2 = 15 pF ±2%
  C1    C2    load (pF)  gain margin  start ratio
  low   low      11.740        16.97         5.40  <- limited by load
  low   high     11.949        16.72         5.52
  high  low      11.881        16.59         5.50
  high  high     12.098        16.34         5.62
```
**If it meets the three requirements as you placed it, it comes first,** and takes one place in your
`count`. It stays that way round, even when the pins are the same, and its two parts aren't listed
again. The other pairs follow in their usual order. If it misses a requirement, you get the answer
that you'd get without naming it. It has no mark, so to tell whether it was kept, compare the first
pair's `c1` and `c2` with yours.

**Your lookup has to report both of its parts,** in the same tolerances, since only stocked parts
are ever recommended. If it doesn't, naming the pair changes nothing, however well the pair works.

## How it decides
In each formula, C1 and C2 include their pins.
- **Load** is `C1 C2 / (C1 + C2) + stray`. Exactly the allowed deviation is still allowed.
- **Gain margin** is gm over `ω² Rm (C1 C2 + C3 (C1 + C2))² / (C1 C2)`, where C3 is shunt plus
  stray. For equal capacitors that's the usual `4 Rm ω² (C0 + CL)²`, and unequal ones need more.
- **Start ratio** is the amplifier's negative resistance over Rm, which is
  `gm C1 C2 / (Rm ((gm C3)² + ω² (C1 C2 + C3 (C1 + C2))²))`. At one or less, the amplifier doesn't
  make up for the crystal's loss, and the circuit can't oscillate.
- **The best pair** is your present one, if it qualifies and is stocked. Among the rest, it has the
  smallest worst-case deviation, and then the largest worst-case margin.
- **The limiting corner** uses the largest share of an allowance, which is its deviation over the
  allowed one, five over its margin, or one over its start ratio. That share is `limit.usage`.
- **The nearest miss** is the pair with the smallest such share.

**A low start ratio beside a high margin calls for a weaker amplifier.** The margin only grows with
gm, but the start ratio peaks and then falls. With 10 and 10 pF, a watch crystal on 1 mA/V has a
margin of over 1,100 and a start ratio of 0.11. On 0.02 mA/V its start ratio is 4.82. For a fast,
lossy crystal with a large shunt capacitance, even the peak can be below one, and then no amplifier
starts that pair.

## How long it takes
The time grows with the square of the number of different parts, so 1,000 take a tenth as long as
3,000, and 10,000 take eleven times as long. These times are for 3,000, with ranges and different
pins, in a program from `stet build`. They were measured on one machine, and yours may take twice as
long. `stet run` doesn't optimize, and takes three or four times as long.

| The stock | Time |
|-|-|
| A catalog that spans the values you need, with up to 2 pF allowed | 0.1 to 1 s |
| Parts of ±100% that give only a nearest miss | 2 to 8 s |
| Most pairs qualify, but even the largest parts leave the load under the target | 13 to 21 s |
| The same, with a `count` of a million | 35 s, and longer for more |

Most pairs are ruled out at a glance, but one that qualifies and beats the best so far needs slow,
exact arithmetic. Parts are tried from the smallest up, so in the third kind of stock that's nearly
every pair. It's the slowest kind that was found for a small `count`, so allow a build a minute.

One such has 3,000 values spread evenly from 0.5 to 10 pF, each ±5%, for a 12 pF target with 3 to
5 pF of stray, 5 pF on the input pin, 10 pF allowed and a `count` of 10. Allowing no more than you
need helps: with 3.5 pF, it gets the same ten best pairs in about a second.

## What it doesn't check
- **How well the circuit starts.** A start ratio of 1.01 passes, and leaves nothing spare for a gm
  outside your range. Start-up time and drive level aren't checked, and the start ratio is the only
  upper limit on gain.
- **A crystal that differs from yours.** Its figures are single, so give the largest Rm that it may
  have.
- **The circuit's own margin,** which is gm over the least gm that starts it. You get the data
  sheets' figure, which is first order in Rm. **For a recommended pair it can be up to 25% too
  high,** and is always less than one too high, so a margin above five only promises the circuit
  one above four. The gap is widest where the start ratio is near one. Take the first example at
  25 MHz, with 110 Ω, 20.1 mA/V and 18 pF ±2%. Its worst margin is 5.03, but that corner needs
  4.72 mA/V to start, which makes 4.26. The limit of five applies to the data sheets' figure alone,
  and not to the start ratio.
- **The rest of the amplifier.** It's taken to be a transconductance with a capacitance on each pin.
  Its output resistance isn't counted, and nor is a feedback or series resistor.

## Output resistance
**A real amplifier's output resistance can stop a recommended pair, and a small C2 suffers most,**
above all beside a large C1. A design doesn't give that resistance, so it has no say in the
placement.

Take 32.768 kHz, 70 kΩ, 1.3 pF shunt, a 12.5 pF target, 1 pF stray, 4 pF on the input pin, 3 pF on
the output pin, 0.2 mA/V, 1.5 pF allowed and a stock of 10 and 100 pF, each ±5%. You're told
C1 = 100 pF and C2 = 10 pF, with a start ratio of 11.54. With 100 kΩ of output resistance that falls
to 0.85, so it can't start, where the other way round keeps 7.7.

To tell whether your amplifier is at risk, find its least voltage gain, `gm Ro`, where Ro is the
resistance from its output to ground. As above, C1 and C2 include their pins, and C3 is shunt plus
stray. Try each corner, starting with C1 high and C2 low.
- **If the gain is `C1 / C2` or less, it can't start,** whatever the table says.
- **If it's at least ten times both `C1 / C2` and `1 + C1 / C3`,** you keep over 74% of the start
  ratio, so one of 1.4 or more still starts. The example's gain is 20, and those are 8.7 and 48.
- **Otherwise work the start ratio out with Ro.** It has to be above one, and is
  `C1 (gm C2 - C1 / Ro) / (Rm ((gm C3 + (C1 + C3) / Ro)² + ω² (C1 C2 + C3 (C1 + C2))²))`.

If it falls short, try a pair with a smaller C1 and a larger C2. To have the same two parts checked
the other way round, name them that way as your present pair.

## What's proved
These hold for any design, any `count`, any stock and any present pair or none. Your stock is the
list that your lookup returns, and a pair *qualifies* if it meets all three requirements.
- **A recommended pair qualifies,** placed as it's listed. Its margin is above five, its start ratio
  is above one, and its load is within the allowed deviation, on every board that your ranges and
  its tolerances allow, between the ends as well as at them. Its reported start ratios are above one
  too, which is checked on every call.
- **Its parts are in your stock,** as are a nearest miss's. When the pins are the same, C1 is never
  the larger value, except in your present pair.
- **Your present pair comes first,** the way round that you named it, whenever it qualifies that way
  round and both of its parts are in your stock. Otherwise you get just the answer that you'd get
  without naming it. Naming it changes the order of no other pairs.
- **You get the best pairs,** from one to `count` of them, best first, and no two parts twice. Two
  parts that qualify at least one way round are left off only when there are `count` better pairs.
  If they qualify both ways round, you get the better way. A present pair that comes first counts as
  the best of all.
- **You get a nearest miss only when no stocked pair qualifies either way round,** and none is
  nearer. You get `:empty_stock` only when your stock is empty.
- **A pair's figures are right.** It has all of its corners, once each, in the order that the tables
  above show. Each load is the exact one, rounded away from the target to 0.001 pF. Each margin and
  start ratio matches its formula to about twelve digits, unless it's next to nothing (under
  10⁻¹⁸). The worst figures are the worst of those.
- **The limit is the right one.** No corner uses more of any allowance than `limit.usage`, and
  the corner and requirement that are named use just that. A tie between requirements goes to the
  gain margin, then to the start ratio, and then to the load. One between corners goes to the first.
- **A nearest miss lists every requirement that it fails, and none that it meets.** It fails at
  least one, and a recommended pair lists none. They're in `failures` once each, in order, with the
  first corner that has the worst figure. Turning them into notes is only tested.
- **The order of your stock and its repeats don't change the answer.**

## Where the proofs stop
- **The formulas in "How it decides" are taken as given,** so the margin is the data sheets' figure,
  which errs high. The claims of Stet's own libraries are taken as given too.
- **How gm, Rm and the frequency enter the margin and the start ratio is only tested,** with their
  units. The claims write those factors just as the code does, so the proofs wouldn't catch a
  mistake that's in both. Tests compare both figures with worked examples and with the circuit's
  impedances.
- **The search is proved for any stock, but the call to your own lookup isn't.** `pick` just calls
  the lookup once, passes on its failure and searches what it returned. That's proved for two
  stand-ins in proved.stet: a lookup that returns any list, and one that asks a port which may
  answer anything or fail. A claim on your own function that calls `pick` proves only what it says,
  and not all the rules above.
- **A pair that only just passes may count as not qualifying.** The decision is made in whole
  numbers, with π rounded up to 3.141592654. So a margin that clears five by less than two
  billionths may be refused, and so may a start ratio that clears one by less than a billionth. A
  pair whose *reported* start ratio is one or less is refused too. A miss lists a requirement that's
  refused in those ways as failed.
- **"Best", "nearest" and the limit go by the reported figures.** So two deviations that round to
  the same 0.001 pF tie, and a float's rounding can decide between margins or usages that are equal
  on paper. A miss that's refused by a hair can also be limited by a requirement that it just meets,
  which then isn't among its failures.
- **"Between the ends" goes in steps,** of 0.001 pF for the stray, 0.000001 mA/V for gm, and 10⁻⁷ pF
  for a capacitor with its pin.

## What's only tested
- That a recommended pair's *reported* margin is above five too. The decision is exact and the
  figure is a float, and tests compare the two at the weakest amplifier that passes.
- That the reported start ratio agrees with the one in whole numbers, and so refuses no pair that
  clears one by more than a billionth. Tests compare the two at the weakest and the strongest
  amplifier that starts.
- The printed tables, which tests read back and compare with the figures and the failures.
- That `failed_requirements()` gives the requirements of `failures`.
- The formula and the rules in "Output resistance", and how far the margin can be above the
  circuit's. Tests compare those with the circuit's impedances.
- The speed. Three searches of 3,000 parts, with every range and different pins, have to take under
  a minute in all. One of them names a present pair. slow/dense_stock.stet, which is built and run
  by hand, gives the slow stock of "How long it takes" a minute. No test holds it to the times in
  that section's table.

Whole answers are also compared with a plain model, for crystals from 32.768 kHz to 38.4 MHz and for
generated values of every input, with and without a present pair.

## What's checked at run time
The numbers that you pass. One that's outside its type's range panics, and so does a `Design` with a
range whose least exceeds its most.
