// Whether a pair starts. Worked examples of the start ratio come first. The tests after them judge
// recommendations by the circuit's impedances, and by none of the package's formulas.

import loadcaps { Capacitance, Capacitor, Crystal, Design, Pair, Share, Transconductance, pick }
import math { tau }
import ../src/helpers { nearest_miss, parts_of, place, resistance_seen }
import ../src/samples { fast, mcu, part, watch }

fn watch_at(transconductance_ma_per_v: Transconductance) -> Design {
  Design { ..watch, transconductance_ma_per_v }
}

fn printed_ratios(pair: Pair) -> Text {
  pair.text().lines()[2..].map(row => row.words().get(4) else "").join(" ")
}

test "a pair isn't recommended if the circuit can't start, whatever its margin" {
  (design, margin, ratios, usage) = each(
    (watch_at(1), "1152.52", "0.11 0.13 0.13 0.14", "8.447"),
    (fast, "5.17", "0.30 0.33 0.33 0.36", "3.283"),
  )

  miss = nearest_miss(design, [part(10, 5)])
  expect parts_of(miss) == (part(10, 5), part(10, 5))
  expect miss.worst_gain_margin.to_fixed(2) == margin and printed_ratios(miss) == ratios
  expect place(miss.limit) == (:start_ratio, :low, :low, none, none)
    and miss.limit.usage.to_fixed(3) == usage
}

test "a weaker amplifier starts the watch crystal" {
  expect pick(watch_at(0.02), () => [part(10, 5)]) is :recommended([pair])
    and printed_ratios(pair) == "4.82 5.16 5.16 5.50"
    and place(pair.limit) == (:load, :low, :low, none, none)
    and pair.limit.usage == 0.5
}

test "a pair that can't start is dropped, and the others keep their order" {
  (ten, twelve) = (part(10, 2), part(12, 2))
  design = Design { ..watch_at(0.15), allowed_deviation_pf: 1.5 }
  expect pick(design, () => [ten, twelve]) is :recommended(pairs)
    and pairs.map(parts_of) == [(ten, twelve), (twelve, twelve)]
    and pairs.map(printed_ratios) == [">1.00 1.04 1.04 1.08", "1.19 1.24 1.24 1.29"]
    and pairs.all(pair => pair.text().lines()[2].ends_with("  <- limited by start ratio"))
    and pairs.all(pair => place(pair.limit) == (:start_ratio, :low, :low, none, none))
}

test "the start ratio's share counts in choosing the nearest miss" {
  (ten, twelve) = (part(10, 2), part(12, 2))
  misses = [[ten, twelve][..], [ten], [twelve]].map(stock => nearest_miss(watch_at(0.25), stock))
  expect misses.map(parts_of) == [(ten, twelve), (ten, ten), (twelve, twelve)]
  expect misses.map(miss => miss.limit.usage.to_fixed(3)) == ["1.657", "1.988", "2.240"]
  expect misses.map(miss => place(miss.limit)) == [
    (:start_ratio, :low, :low, none, none),
    (:start_ratio, :low, :low, none, none),
    (:load, :high, :high, none, none),
  ]
}

test "a miss with no margin and no start ratio is limited by its gain margin" {
  design = Design { ..mcu, crystal: Crystal { ..mcu.crystal, target_load_pf: 3 } }
  miss = nearest_miss(design, [Capacitor { value_pf: 0.2, tolerance: :pf(0.25) }])
  expect miss.corners[0].gain_margin == 0.0 and miss.corners[0].start_ratio == 0.0
  expect place(miss.limit) == (:gain_margin, :low, :low, none, none)
}

table Sample | design: Design {
  slow       | watch
  usual      | mcu
  lossy      | fast
}

type Value = Capacitance where 2 <= it <= 100
type Grade = Share where it <= 20
type Doublings = Int where 0 <= it <= 10

// A `position` of -1 is the low end of the tolerance, and 1 is the high end.
fn farads(part: Capacitor, position: F64) -> F64 {
  :percent(share) = part.tolerance else panic("these parts have tolerances in percent")
  F64(part.value_pf) * 1e-12 * (1.0 + position * F64(share) / 100.0)
}

// Says whether the amplifier more than cancels the crystal's loss, at the corners and between them.
fn oscillates(design: Design, c1: Capacitor, c2: Capacitor) -> Bool {
  omega = tau * F64(design.crystal.frequency_hz)
  gm = F64(design.transconductance_ma_per_v) * 1e-3
  c3 = F64(design.crystal.shunt_pf + design.stray_pf) * 1e-12
  loss = F64(design.crystal.motional_resistance_ohms)
  positions = [-1.0, -0.5, 0.0, 0.5, 1.0]
  positions.all(
    a => positions.all(b => resistance_seen(omega, gm, farads(c1, a), farads(c2, b), c3) < -loss)
  )
}

test "every recommended pair oscillates, however strong the amplifier is" (
  sample: Sample,
  doublings: Doublings,
  parts: List<(Value, Grade)>,
) {
  design = Design {
    ..sample.design,
    transconductance_ma_per_v: sample.design.transconductance_ma_per_v * (1 << doublings),
    allowed_deviation_pf: 100,
  }

  stock = parts.map(((value, grade)) => part(value, grade))
  :recommended(pairs) = pick(design, () => stock, count: 10) else return
  for pair in pairs { expect oscillates(design, pair.c1, pair.c2) }
}

type Percentile = Int where 0 <= it <= 100
type Pin = Capacitance where it <= 8

// How far each quantity is from the low end of its range to the high end.
data Build { c1: Percentile, c2: Percentile, stray: Percentile, gm: Percentile }

fn between(least: F64, most: F64, at: Percentile) -> F64 {
  least + (most - least) * F64(at) / 100.0
}

// The pin's range is 1 pF wide.
fn farads_with_pin(part: Capacitor, pin: Pin, at: Percentile) -> F64 {
  between(farads(part, -1.0) + F64(pin) * 1e-12, farads(part, 1.0) + F64(pin + 1) * 1e-12, at)
}

test "a recommended pair oscillates near its target, between the ends of every range" (
  doublings: Doublings,
  pins: (Pin, Pin),
  parts: List<(Value, Grade)>,
  builds: List<Build>,
) {
  base = each(watch, mcu)
  gm = base.transconductance_ma_per_v
  design = Design {
    ..base,
    stray_pf: 0.5,
    max_stray_pf: 1.5,
    input_pin_pf: pins.0,
    max_input_pin_pf: pins.0 + 1,
    output_pin_pf: pins.1,
    max_output_pin_pf: pins.1 + 1,
    max_transconductance_ma_per_v: gm * (1 << doublings),
    allowed_deviation_pf: 4,
  }

  stock = parts.map(((value, grade)) => part(value, grade))
  :recommended(pairs) = pick(design, () => stock, count: 10) else return
  crystal = design.crystal
  for pair in pairs {
    for build in builds {
      c1 = farads_with_pin(pair.c1, pins.0, build.c1)
      c2 = farads_with_pin(pair.c2, pins.1, build.c2)
      stray = between(0.5e-12, 1.5e-12, build.stray)
      seen = resistance_seen(
        tau * F64(crystal.frequency_hz),
        between(F64(gm), F64(gm * (1 << doublings)), build.gm) * 1e-3,
        c1,
        c2,
        F64(crystal.shunt_pf) * 1e-12 + stray,
      )

      expect seen < -F64(crystal.motional_resistance_ohms)

      // Exactly 4 pF is allowed, so this leaves room for a float's rounding.
      load_pf = (c1 * c2 / (c1 + c2) + stray) * 1e12
      expect (load_pf - F64(crystal.target_load_pf)).abs() <= 4.000_000_001
    }
  }
}
