// Judges recommendations by the circuit's impedances, and by none of the package's formulas.

import loadcaps { Capacitance, Capacitor, Design, Share }
import math { tau }
import ../src/helpers { resistance_seen }
import ../src/samples { fast, mcu, part, watch }

table Board | design: Design {
  slow      | watch
  usual     | mcu
  lossy     | fast
}

type Value = Capacitance where 2 <= it <= 100
type Grade = Share where it <= 20
type Doublings = Int where 0 <= it <= 10

// A `position` of -1 is the low end of the tolerance, and 1 is the high end.
fn farads(part: Capacitor, position: F64) -> F64 {
  :percent(share) = part.tolerance else panic("these parts have tolerances in percent")
  F64(part.value_pf) * 1e-12 * (1.0 + position * F64(share) / 100.0)
}

// Says whether the amplifier more than cancels the crystal's loss, at the corners and between them.
fn oscillates(design: Design, c1: Capacitor, c2: Capacitor) -> Bool {
  omega = tau * F64(design.crystal.frequency_hz)
  gm = F64(design.transconductance_ma_per_v) * 1e-3
  c3 = F64(design.crystal.shunt_pf + design.stray_pf) * 1e-12
  loss = F64(design.crystal.motional_resistance_ohms)
  positions = [-1.0, -0.5, 0.0, 0.5, 1.0]
  positions.all(
    a => positions.all(b => resistance_seen(omega, gm, farads(c1, a), farads(c2, b), c3) < -loss)
  )
}

test "every recommended pair oscillates, however strong the amplifier is" (
  board: Board,
  doublings: Doublings,
  parts: List<(Value, Grade)>,
) {
  design = Design {
    ..board.design,
    transconductance_ma_per_v: board.design.transconductance_ma_per_v * (1 << doublings),
    allowed_deviation_pf: 100,
  }

  stock = parts.map(((value, grade)) => part(value, grade))
  :recommended(pairs) = loadcaps.pick(design, () => stock, count: 10) else return
  for pair in pairs { expect oscillates(design, pair.c1, pair.c2) }
}

type Percentile = Int where 0 <= it <= 100
type Pin = Capacitance where it <= 8

// How far each quantity is from the low end of its range to the high end.
data Build { c1: Percentile, c2: Percentile, stray: Percentile, gm: Percentile }

fn between(least: F64, most: F64, at: Percentile) -> F64 {
  least + (most - least) * F64(at) / 100.0
}

// The pin's range is 1 pF wide.
fn farads_with_pin(part: Capacitor, pin: Pin, at: Percentile) -> F64 {
  between(farads(part, -1.0) + F64(pin) * 1e-12, farads(part, 1.0) + F64(pin + 1) * 1e-12, at)
}

test "a recommended pair oscillates near its target, between the ends of every range" (
  doublings: Doublings,
  pins: (Pin, Pin),
  parts: List<(Value, Grade)>,
  builds: List<Build>,
) {
  base = each(watch, mcu)
  gm = base.transconductance_ma_per_v
  design = Design {
    ..base,
    stray_pf: 0.5,
    max_stray_pf: 1.5,
    input_pin_pf: pins.0,
    max_input_pin_pf: pins.0 + 1,
    output_pin_pf: pins.1,
    max_output_pin_pf: pins.1 + 1,
    max_transconductance_ma_per_v: gm * (1 << doublings),
    allowed_deviation_pf: 4,
  }

  stock = parts.map(((value, grade)) => part(value, grade))
  :recommended(pairs) = loadcaps.pick(design, () => stock, count: 10) else return
  crystal = design.crystal
  for pair in pairs {
    for build in builds {
      c1 = farads_with_pin(pair.c1, pins.0, build.c1)
      c2 = farads_with_pin(pair.c2, pins.1, build.c2)
      stray = between(0.5e-12, 1.5e-12, build.stray)
      seen = resistance_seen(
        tau * F64(crystal.frequency_hz),
        between(F64(gm), F64(gm * (1 << doublings)), build.gm) * 1e-3,
        c1,
        c2,
        F64(crystal.shunt_pf) * 1e-12 + stray,
      )

      expect seen < -F64(crystal.motional_resistance_ohms)

      // Exactly 4 pF is allowed, so this leaves room for a float's rounding.
      load_pf = (c1 * c2 / (c1 + c2) + stray) * 1e12
      expect (load_pf - F64(crystal.target_load_pf)).abs() <= 4.000_000_001
    }
  }
}
