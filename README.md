# loadcaps

Picks C1 and C2 for a Pierce oscillator from the capacitors that you stock. It tries every pair,
equal or not, and returns the best few whose load stays near the crystal's target and whose gain
margin stays above five at every tolerance corner. If none does, it returns the nearest miss.

## Use it
Add it to your project with `stet add DIR parts/loadcaps`, where DIR is this folder.

```stet
import parts/loadcaps { Capacitor, Crystal, Design }

fn drawer() -> List<Capacitor> {
  [
    Capacitor { value_pf: 8.2, tolerance: :pf(0.25) },
    Capacitor { value_pf: 15, tolerance: :percent(2) },
    Capacitor { value_pf: 22, tolerance: :percent(2) },
  ]
}

fn main() {
  design = Design {
    crystal: Crystal {
      frequency_hz: 8_000_000,
      motional_resistance_ohms: 80,
      shunt_pf: 7,
      target_load_pf: 12,
    },
    stray_pf: 3,
    transconductance_ma_per_v: 5,
    allowed_deviation_pf: 0.5,
  }

  match loadcaps.pick(design, drawer, count: 3) {
    :recommended(pairs) => for pair in pairs { Console.print("{pair}") }
    :nearest_miss(pair) => Console.print("Nothing qualifies. The closest is {pair}")
    :empty_stock => Console.print("The drawer is empty.")
  }
}
```
```text
C1 = 15 pF ±2%, C2 = 22 pF ±2%
  C1    C2    load (pF)  gain margin
  low   low      11.740        16.97  <- limited by load
  low   high     11.881        16.59
  high  low      11.949        16.72
  high  high     12.098        16.34
```
A `Pair` has the same facts as fields: `c1`, `c2`, `corners`, `worst_deviation_pf`,
`worst_gain_margin` and `limit`. `stet run demo/main.stet` runs a longer example.

The lookup is called once. It may read a file or ask a `readonly` port, but can't change anything,
and if it fails, so does `pick`. It may list parts in any order, and with repeats. Capacitances go
in steps of 0.001 pF, up to 0.1 F. The time grows with the square of the number of different parts:
about 0.1 s for 1,000, and 5 to 30 s for 10,000.

## How it decides
- **Load** is `C1 C2 / (C1 + C2) + stray`. Exactly the allowed deviation is still allowed.
- **Gain margin** is gm over `ω² Rm (C1 C2 + C3 (C1 + C2))² / (C1 C2)`, where C3 is shunt plus
  stray. For equal capacitors that's the usual `4 Rm ω² (C0 + CL)²`, and unequal ones need more.
- **The best pair** has the smallest worst-case deviation, and then the largest worst-case margin.
- **The limiting corner** uses the largest share of an allowance, which is either its deviation over
  the allowed one, or five over its margin. That share is `limit.usage`.
- **The nearest miss** is the pair with the smallest such share.

## What's proved
For any design and any stock, by the formulas above:
- A recommended pair's margin is above five, and its load is within the allowed deviation, at all
  four corners and everywhere between them.
- Both parts of a recommended pair or a nearest miss are ones that the lookup returned.
- You get a nearest miss only when no stocked pair qualifies, and `:empty_stock` only when the
  lookup returned nothing. A recommendation has from one to `count` pairs.

These decisions are made in whole numbers, with π rounded up to 3.141592654. So a margin that
clears five by less than two billionths may be refused.

## What's only tested
The order of the pairs and which ones make the list, which miss is nearest, the figures that are
reported for each corner, and the limiting corner are compared with a plain model. The margin's
formula is compared with the data sheets' and with the circuit's impedances. The ranges of the
numbers that you pass are checked at run time, and one that's outside its type's range panics.
