// The three requirements in exact arithmetic, for claims to use. They call none of the code that
// they judge. A capacitance here is a whole number of 1e-19 F, and a `units` of pF is 1e-15 F.

part rules_lemmas

import math { tau }
import ./capacitor { Capacitance, Capacitor, End, Percent, Picofarads, Quanta }
import ./circuit { Circuit, Crystal, MilliampsPerVolt, Ohms, Transconductance }
import ./design { Design, Ends }
import ./placement { Placement }

// The rules count in each type's `units`, as the code does. If a type gained or lost a decimal
// place, the two would still agree, and both be wrong by a factor of ten.
pub proof fn units_are_as_assumed() {
  claim Picofarads(1).units == 1_000
  claim Percent(100).units == 10_000
  claim Ohms(1).units == 1_000
  claim MilliampsPerVolt(1).units == 1_000_000
}

pub spec fn part_at(part: Capacitor, end: End) -> Int {
  value = part.value_pf.units * 10_000
  if end is :low { max(value - spread(part), 0) } else { value + spread(part) }
}

spec fn spread(part: Capacitor) -> Int {
  match part.tolerance {
    :percent(share) => part.value_pf.units * share.units
    :pf(amount) => amount.units * 10_000
  }
}

// target - allowed <= C1 C2 / (C1 + C2) + stray <= target + allowed
pub spec fn load_is_allowed(circuit: Circuit, allowed_pf: Capacitance) -> Bool {
  (c1, c2) = (circuit.c1, circuit.c2)
  ideal = (circuit.crystal.target_load_pf.units - circuit.stray_pf.units) * 10_000
  allowed = allowed_pf.units * 10_000
  if c1 + c2 == 0 { return ideal - allowed <= 0 <= ideal + allowed }
  (ideal - allowed) * (c1 + c2) <= c1 * c2 <= (ideal + allowed) * (c1 + c2)
}

// C1 C2 / (C1 + C2) + stray, in steps of 0.001 pF, rounded away from the target.
pub spec fn load(circuit: Circuit) -> Int {
  opaque

  claim 0 <= result <= 400_000_000_000_000

  (c1, c2, stray) = (circuit.c1, circuit.c2, circuit.stray_pf.units)
  if c1 + c2 == 0 { return stray }

  step = 10_000 * (c1 + c2)
  is_under = c1 * c2 < (circuit.crystal.target_load_pf.units - stray) * step
  stray + if is_under { (c1 * c2).floor_div(step) } else { (c1 * c2).ceil_div(step) }
}

// gm C1 C2 > 5 ω² Rm (C1 C2 + C3 (C1 + C2))²
pub spec fn margin_is_above_five(circuit: Circuit) -> Bool {
  (c1, c2) = (circuit.c1, circuit.c2)
  coupling = c1 * c2 + shunt_and_stray(circuit) * (c1 + c2)
  drive(circuit.transconductance_ma_per_v) * (c1 * c2)
    > 5 * (loss(circuit.crystal) * (coupling * coupling))
}

// gm C1 C2 > Rm ((gm C3)² + ω² (C1 C2 + C3 (C1 + C2))²)
pub spec fn start_ratio_is_above_one(circuit: Circuit) -> Bool {
  (c1, c2) = (circuit.c1, circuit.c2)
  coupling = c1 * c2 + shunt_and_stray(circuit) * (c1 + c2)
  drive(circuit.transconductance_ma_per_v) * (c1 * c2)
    > feedthrough(circuit) + loss(circuit.crystal) * (coupling * coupling)
}

pub spec fn shunt_and_stray(circuit: Circuit) -> Int {
  (circuit.crystal.shunt_pf.units + circuit.stray_pf.units) * 10_000
}

// ω² Rm in units of 1e-21, with π rounded up to 3.141592654.
pub spec fn loss(crystal: Crystal) -> Int {
  opaque
  omega = 2 * 3_141_592_654 * crystal.frequency_hz
  omega * omega * crystal.motional_resistance_ohms.units
}

// gm, scaled to match. Its own unit is 1e-9, and the other side has two more capacitances, so the
// scale is 10^(21 + 38 - 9).
pub spec fn drive(gm: Transconductance) -> Int {
  opaque
  gm.units * 10_000_000_000_000_000_000_000_000 * 10_000_000_000_000_000_000_000_000
}

// Rm (gm C3)², scaled to match. Its own unit is 10^-(3 + 18 + 38), and the other terms' is
// 10^-(21 + 76), so the scale is 10^38.
pub spec fn feedthrough(circuit: Circuit) -> Int {
  opaque
  gm_c3 = circuit.transconductance_ma_per_v.units * shunt_and_stray(circuit)
  circuit.crystal.motional_resistance_ohms.units * (gm_c3 * gm_c3)
    * 100_000_000_000_000_000_000_000_000_000_000_000_000
}

// `margin` is the data sheets' gm / (4 Rm ω² (C0 + CL)²), less what's lost when C1 and C2 differ,
// to twelve digits. The 1e-30 only matters for a margin that's next to nothing.
pub spec fn is_gain_margin(circuit: Circuit, margin: F64) -> Bool {
  opaque
  (c1, c2) = (circuit.c1, circuit.c2)
  if c1 == 0 or c2 == 0 { return margin == 0.0 }

  across = F64(shunt_and_stray(circuit)) * 1e-7
  expected = strength(circuit) / burden(F64(c1) * 1e-7, F64(c2) * 1e-7, across)
  (margin - expected).abs() <= margin * 1e-12 + 1e-30
}

// 4 (C0 + CL)², times a factor that's 1 for equal capacitors. Capacitances here are in pF.
pub spec fn burden(c1: F64, c2: F64, across: F64) -> F64 {
  total = across + c1 * c2 / (c1 + c2)
  imbalance = (c1 + c2) * (c1 + c2) / (4.0 * c1 * c2)
  4.0 * total * total * imbalance
}

// gm / (ω² Rm) in pF², where gm's unit is 1e-9 A/V and Rm's is 1e-3 Ω.
pub spec fn strength(circuit: Circuit) -> F64 {
  omega = tau * F64(circuit.crystal.frequency_hz)
  resistance = F64(circuit.crystal.motional_resistance_ohms.units)
  F64(circuit.transconductance_ma_per_v.units) * 1e18 / (omega * omega * resistance)
}

// `ratio` is the start ratio that goes with a gain margin, to twelve digits. Dividing the one's
// formula by the other's leaves 1 / (1 + x²), where x is gm C3 / (ω (C1 C2 + C3 (C1 + C2))).
pub spec fn is_start_ratio(circuit: Circuit, margin: F64, ratio: F64) -> Bool {
  opaque
  (c1, c2) = (circuit.c1, circuit.c2)
  if c1 == 0 or c2 == 0 { return ratio == 0.0 }

  across = F64(shunt_and_stray(circuit)) * 1e-7
  x = gm_over_omega(circuit) * bypass(F64(c1) * 1e-7, F64(c2) * 1e-7, across)
  (ratio - margin / (1.0 + x * x)).abs() <= ratio * 1e-12 + 1e-30
}

// C3's share of C0 + CL, over C1 + C2. Capacitances here are in pF.
pub spec fn bypass(c1: F64, c2: F64, across: F64) -> F64 {
  across / (across + c1 * c2 / (c1 + c2)) / (c1 + c2)
}

// In pF, where gm's unit is 1e-9 A/V.
pub spec fn gm_over_omega(circuit: Circuit) -> F64 {
  F64(circuit.transconductance_ma_per_v.units) * 1e3 / (tau * F64(circuit.crystal.frequency_hz))
}

pub spec fn works_at(circuit: Circuit, allowed_pf: Capacitance) -> Bool {
  load_is_allowed(circuit, allowed_pf)
    and margin_is_above_five(circuit)
    and start_ratio_is_above_one(circuit)
}

// One end of a range. A single figure has no `most`, and an input that has no end is at its least.
spec fn at_end<T: Exact>(least: T, most: T?, end: End?) -> T {
  if end == :high { most else least } else { least }
}

pub spec fn stray_at(design: Design, end: End?) -> Capacitance {
  at_end(design.stray_pf, design.max_stray_pf, end)
}

pub spec fn gm_at(design: Design, end: End?) -> Transconductance {
  at_end(design.transconductance_ma_per_v, design.max_transconductance_ma_per_v, end)
}

spec fn input_pin_at(design: Design, end: End) -> Capacitance {
  at_end(design.input_pin_pf, design.max_input_pin_pf, end)
}

spec fn output_pin_at(design: Design, end: End) -> Capacitance {
  at_end(design.output_pin_pf, design.max_output_pin_pf, end)
}

// C1 counts together with the input pin, and C2 with the output pin.
pub spec fn circuit_at(design: Design, placed: Placement, ends: Ends) -> Circuit {
  Circuit {
    crystal: design.crystal,
    stray_pf: stray_at(design, ends.stray),
    transconductance_ma_per_v: gm_at(design, ends.gm),
    c1: part_at(placed.c1, ends.c1) + input_pin_at(design, ends.c1).units * 10_000,
    c2: part_at(placed.c2, ends.c2) + output_pin_at(design, ends.c2).units * 10_000,
  }
}

pub spec fn has_same_pins(design: Design) -> Bool {
  input_pin_at(design, :low) == output_pin_at(design, :low)
    and input_pin_at(design, :high) == output_pin_at(design, :high)
}

// The same two parts, the other way round.
pub spec fn swapped(placed: Placement) -> Placement { Placement { c1: placed.c2, c2: placed.c1 } }

pub spec fn works_at_corner(design: Design, placed: Placement, ends: Ends) -> Bool {
  works_at(circuit_at(design, placed, ends), design.allowed_deviation_pf)
}

pub spec fn works_at_every_corner(design: Design, placed: Placement) -> Bool {
  opaque
  every ends: Ends { works_at_corner(design, placed, ends) }
}

// Whatever values the parts, the pins and the board really have, within their tolerances and the
// design's ranges, every requirement is met.
pub spec fn works_across_tolerances(design: Design, placed: Placement) -> Bool {
  opaque
  every circuit: Circuit {
    not allows(design, placed, circuit) or works_at(circuit, design.allowed_deviation_pf)
  }
}

spec fn allows(design: Design, placed: Placement, circuit: Circuit) -> Bool {
  least = circuit_at(design, placed, Ends { c1: :low, c2: :low, stray: :low, gm: :low })
  most = circuit_at(design, placed, Ends { c1: :high, c2: :high, stray: :high, gm: :high })
  gm = circuit.transconductance_ma_per_v
  circuit.crystal == design.crystal
    and least.stray_pf <= circuit.stray_pf <= most.stray_pf
    and least.transconductance_ma_per_v <= gm <= most.transconductance_ma_per_v
    and least.c1 <= circuit.c1 <= most.c1
    and least.c2 <= circuit.c2 <= most.c2
}
