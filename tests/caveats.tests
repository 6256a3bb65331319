// Checks what README.md says about the things that a pick doesn't count, by the circuit's
// impedances.

import loadcaps { Capacitance, Crystal, Design, Ohms, Pair, PresentPair, Transconductance, pick }
import math { tau }
import ../src/helpers { is_close }
import ../src/samples { mcu, part, watch }

// One corner of a pair, in SI units. C1 and C2 include their pins.
data Circuit { omega: F64, rm: F64, gm: F64, c1: F64, c2: F64, c3: F64 }

// For a design without ranges, and parts whose tolerances are in percent.
fn circuits(design: Design, pair: Pair) -> List<Circuit> {
  (:percent(share1), :percent(share2)) =
    (pair.c1.tolerance, pair.c2.tolerance) else panic("these parts have tolerances in percent")

  pair.corners.map(corner => {
    scale1 = 1.0 + F64(share1) * if corner.c1 == :low { -0.01 } else { 0.01 }
    scale2 = 1.0 + F64(share2) * if corner.c2 == :low { -0.01 } else { 0.01 }
    Circuit {
      omega: tau * F64(design.crystal.frequency_hz),
      rm: F64(design.crystal.motional_resistance_ohms),
      gm: F64(design.transconductance_ma_per_v) * 1e-3,
      c1: (F64(pair.c1.value_pf) * scale1 + F64(design.input_pin_pf)) * 1e-12,
      c2: (F64(pair.c2.value_pf) * scale2 + F64(design.output_pin_pf)) * 1e-12,
      c3: F64(design.crystal.shunt_pf + design.stray_pf) * 1e-12,
    }
  })
}

// The negative resistance over Rm, with `ro` ohms from the output to ground.
fn Circuit.start_ratio(self, ro: F64) -> F64 {
  // The amplifier's branch has an admittance of Y1 Y2 / (Y1 + Y2 + gm), and C3 is beside it.
  (b1, b2) = (@omega * @c1, @omega * @c2)
  (top_real, top_imaginary) = (-b1 * b2, b1 / ro)
  (bottom_real, bottom_imaginary) = (@gm + 1.0 / ro, b1 + b2)
  size = bottom_real * bottom_real + bottom_imaginary * bottom_imaginary
  conductance = (top_real * bottom_real + top_imaginary * bottom_imaginary) / size
  susceptance = (top_imaginary * bottom_real - top_real * bottom_imaginary) / size + @omega * @c3
  -conductance / (conductance * conductance + susceptance * susceptance) / @rm
}

fn worst_start_ratio(design: Design, pair: Pair, ro: F64) -> F64 {
  circuits(design, pair).map(circuit => circuit.start_ratio(ro)).min() else panic("no corners")
}

test "output resistance can stop the listed placement, where the other one starts" {
  design = Design {
    crystal: Crystal { ..watch.crystal, target_load_pf: 12.5 },
    stray_pf: 1,
    input_pin_pf: 4,
    output_pin_pf: 3,
    transconductance_ma_per_v: 0.2,
    allowed_deviation_pf: 1.5,
  }

  stock = [part(10, 5), part(100, 5)]
  :recommended([listed]) = pick(design, () => stock) else panic("expected one pair")
  expect listed.failed_requirements().is_empty()
  expect listed.text() == """
    C1 = 100 pF ±5%, C2 = 10 pF ±5%
      C1    C2    load (pF)  gain margin  start ratio
      low   low      12.098        37.37        11.54
      low   high     12.880        35.39        11.95
      high  low      12.213        34.06        11.94
      high  high     13.013        32.26        12.29  <- limited by load
    """

  expect worst_start_ratio(design, listed, 100e3).to_fixed(2) == "0.85"

  present = PresentPair { c1: listed.c2, c2: listed.c1 }
  expect pick(design, () => stock, present: present) is :recommended([swapped])
    and worst_start_ratio(design, swapped, 100e3).to_fixed(1) == "7.7"
}

type Value = Capacitance where 2 <= it <= 200
type Doublings = Int where 0 <= it <= 8

test "README.md's formula and its two rules for output resistance hold" (
  values: (Value, Value),
  doublings: Doublings,
) {
  base = each(watch, mcu)
  circuit = Circuit {
    omega: tau * F64(base.crystal.frequency_hz),
    rm: F64(base.crystal.motional_resistance_ohms),
    gm: F64(base.transconductance_ma_per_v * (1 << doublings)) * 1e-3,
    c1: F64(values.0) * 1e-12,
    c2: F64(values.1) * 1e-12,
    c3: F64(base.crystal.shunt_pf + base.stray_pf) * 1e-12,
  }

  Circuit { omega, rm, gm, c1, c2, c3 } = circuit
  fatal = c1 / c2 / gm
  expect circuit.start_ratio(0.999 * fatal) < 0.0

  ro = fatal * each(0.5, 1.1, 3.0, 100.0)
  divisor = (gm * c3 + (c1 + c3) / ro).powi(2) + (omega * (c1 * c2 + c3 * (c1 + c2))).powi(2)
  expect is_close(circuit.start_ratio(ro), c1 * (gm * c2 - c1 / ro) / (rm * divisor))

  safe = 10.0 * max(c1 / c2, 1.0 + c1 / c3) / gm * each(1.0, 4.0)
  expect circuit.start_ratio(safe) > 0.74 * circuit.start_ratio(F64.infinity())
}

fn Circuit.starts_at(self, gm: F64) -> Bool {
  Circuit { ..self, gm }.start_ratio(F64.infinity()) > 1.0
}

fn at_25_mhz(motional_resistance_ohms: Ohms, gm: Transconductance) -> Design {
  Design {
    ..mcu,
    crystal: Crystal { ..mcu.crystal, frequency_hz: 25_000_000, motional_resistance_ohms },
    transconductance_ma_per_v: gm,
  }
}

test "the data sheets' margin is 5.03 where the circuit's is 4.26" {
  design = at_25_mhz(110, 20.1)
  :recommended([pair]) = pick(design, () => [part(18, 2)]) else panic("expected one pair")
  expect pair.failed_requirements().is_empty()
  expect pair.text() == """
    C1 = 18 pF ±2%, C2 = 18 pF ±2%
      C1    C2    load (pF)  gain margin  start ratio
      low   low      11.820         5.22         1.10
      low   high     11.996         5.12         1.13
      high  low      11.996         5.12         1.13
      high  high     12.180         5.03         1.17  <- limited by gain margin
    """

  weakest = circuits(design, pair)[3]
  expect weakest.starts_at(weakest.gm / 4.255) and not weakest.starts_at(weakest.gm / 4.265)
}

test "a recommended pair's margin can be nearly a whole one above the circuit's" {
  design = at_25_mhz(120, 21.4)
  :recommended([pair]) = pick(design, () => [part(18, 0)]) else panic("expected one pair")
  circuit = circuits(design, pair)[0]
  expect not circuit.starts_at(circuit.gm / 4.02)
}

type Loss = Ohms where 1 <= it <= 130
type Gain = Transconductance where 1 <= it <= 40

test "a recommended pair's margin is less than one above the circuit's" (
  loss: Loss,
  gain: Gain,
  values: List<Value>,
) {
  design = Design { ..at_25_mhz(loss, gain), allowed_deviation_pf: 100 }
  stock = values.map(value => part(value, 2)) + [part(18, 2)]
  :recommended(pairs) = pick(design, () => stock, count: 10) else return
  for pair in pairs {
    for i, circuit in circuits(design, pair) {
      margin = pair.corners[i].gain_margin
      expect circuit.starts_at(circuit.gm / (margin - 1.0))
      expect not circuit.starts_at(circuit.gm / margin)
    }
  }
}
