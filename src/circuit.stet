// The load, gain margin and start ratio of a Pierce oscillator whose every value is exact.

import big { Integer }
import math { tau }
import ./capacitor { Capacitance, Picofarads, Quanta, quanta, quanta_per_femtofarad }
import ./rules

pub type Ohms = Decimal(3)
pub type MilliampsPerVolt = Decimal(6)

pub type Frequency = Int where it > 0
pub type Resistance = Ohms where it > 0
pub type Transconductance = MilliampsPerVolt where it > 0

pub type Load = Picofarads where it >= 0

pub data Crystal {
  frequency_hz: Frequency,
  motional_resistance_ohms: Resistance,
  shunt_pf: Capacitance,
  target_load_pf: Capacitance,
}

// One oscillator as it's built.
pub data Circuit {
  crystal: Crystal,
  stray_pf: Capacitance,
  transconductance_ma_per_v: Transconductance,
  c1: Quanta,  // together with the input pin
  c2: Quanta,  // together with the output pin
}

// A gain margin has to be above this.
pub const required_margin = 5

// A start ratio has to be above this.
pub const required_start_ratio = 1

// Rounded up, so that a margin or a start ratio is never taken for more than it is.
const pi_billionths = 3_141_592_654

// Returns C1 and C2 in series, plus the stray capacitance. It's rounded away from the target, so
// it's within an allowed deviation exactly when the unrounded load is.
pub fn Circuit.load(self) -> Load {
  spec off = result.units - @crystal.target_load_pf.units

  claim result.units == rules.load(self)
  claim every allowed: Capacitance {
    (off.abs() <= allowed.units) == rules.load_is_allowed(self, allowed)
  }

  if @c1 + @c2 == 0 { return @stray_pf }

  product = i128(@c1) * @c2
  divisor = i128(@c1 + @c2) * quanta_per_femtofarad
  series = product / divisor
  below = @stray_pf + Picofarads.units(Int(series))
  if series * divisor == product or below < @crystal.target_load_pf { return below }
  below + 0.001
}

// Returns the amplifier's transconductance over the least that would sustain oscillation, which is
// ω² Rm (C1 C2 + C3 (C1 + C2))² / (C1 C2), where C3 is all the capacitance across the crystal.
// The usual 4 Rm ω² (C0 + CL)² is the case of C1 = C2, and would flatter an unequal pair. Both are
// first order in Rm.
pub fn Circuit.gain_margin(self) -> F64 {
  claim rules.is_gain_margin(self, result)
  claim 0.0 <= result < 1e52, not identical(result, -0.0)

  if @c1 == 0 or @c2 == 0 { return 0.0 }

  (a, b, across) = (picofarads(@c1), picofarads(@c2), picofarads(@across_crystal()))
  proof rules.quotients_are_close(@strength(), burden(a, b, across), rules.burden(a, b, across))
  @strength() / burden(a, b, across)
}

// Returns gm / (ω² Rm) in pF². A `units` of gm is 1e-9 A/V, and one of Rm is 1e-3 Ω.
fn Circuit.strength(self) -> F64 {
  claim identical(result, rules.strength(self))
  claim 1e-42 <= result <= 1e36

  omega = tau * F64(@crystal.frequency_hz)
  resistance = F64(@crystal.motional_resistance_ohms.units)
  F64(@transconductance_ma_per_v.units) * 1e18 / (omega * omega * resistance)
}

// Returns (C1 C2 + C3 (C1 + C2))² / (C1 C2) in pF², for capacitances in pF.
fn burden(c1: F64, c2: F64, across: F64) -> F64 {
  proved require 9e-8 <= c1 <= 3e11, 9e-8 <= c2 <= 3e11, 0.0 <= across <= 3e11

  claim (result - rules.burden(c1, c2, across)).abs() <= result * 1e-13
  claim 1e-15 <= result <= 1e42, 1e-16 <= rules.burden(c1, c2, across) <= 1e43

  product = c1 * c2
  coupling = product + across * (c1 + c2)
  coupling * coupling / product
}

// Returns the amplifier's negative resistance over Rm, which is
// gm C1 C2 / (Rm ((gm C3)² + ω² (C1 C2 + C3 (C1 + C2))²)). Without its (gm C3)², that's the gain
// margin. With it, the ratio falls again once the amplifier is strong.
pub fn Circuit.start_ratio(self) -> F64 {
  claim rules.is_start_ratio(self, @gain_margin(), result)
  claim 0.0 <= result < 1e52, not identical(result, -0.0)

  if @c1 == 0 or @c2 == 0 { return 0.0 }

  (a, b, across) = (picofarads(@c1), picofarads(@c2), picofarads(@across_crystal()))
  overdrive = @gm_over_omega() * bypass(a, b, across)
  proof rules.ratios_are_close(
    @gain_margin(),
    @gm_over_omega(),
    bypass(a, b, across),
    rules.bypass(a, b, across),
  )
  @gain_margin() / (1.0 + overdrive * overdrive)
}

// Returns C3 / (C1 C2 + C3 (C1 + C2)) in 1/pF, for capacitances in pF.
fn bypass(c1: F64, c2: F64, across: F64) -> F64 {
  proved require 9e-8 <= c1 <= 3e11, 9e-8 <= c2 <= 3e11, 0.0 <= across <= 3e11

  claim (result - rules.bypass(c1, c2, across)).abs() <= result * 1e-13 + 1e-40
  claim 0.0 <= result <= 6e6, 0.0 <= rules.bypass(c1, c2, across) <= 7e6

  across / (c1 * c2 + across * (c1 + c2))
}

// Returns gm / ω in pF.
fn Circuit.gm_over_omega(self) -> F64 {
  claim identical(result, rules.gm_over_omega(self))
  claim 1e-18 <= result <= 2e21

  F64(@transconductance_ma_per_v.units) * 1e3 / (tau * F64(@crystal.frequency_hz))
}

// Says whether the gain margin is above the required one. This is `gain_margin`'s formula in whole
// numbers, so that a float's rounding never decides what's recommended.
pub fn Circuit.has_enough_gain(self) -> Bool {
  claim result == rules.margin_is_above_five(self)

  (offered, needed) = @offered_and_needed()
  offered.compare(needed.mul_int(required_margin)) > 0
}

// Says whether the start ratio is above one, in whole numbers too.
pub fn Circuit.can_start(self) -> Bool {
  claim result == rules.start_ratio_is_above_one(self)

  (offered, needed) = @offered_and_needed()
  offered.compare(needed.add(@feedthrough())) > 0
}

// Returns gm C1 C2 and ω² Rm (C1 C2 + C3 (C1 + C2))², whose quotient is the gain margin.
fn Circuit.offered_and_needed(self) -> (Integer, Integer) {
  spec exact = @c1 * @c2 + rules.shunt_and_stray(self) * (@c1 + @c2)

  claim result.0.value() == rules.drive(@transconductance_ma_per_v) * (@c1 * @c2)
  claim result.1.value() == rules.loss(@crystal) * (exact * exact)

  product = Integer.from_int(@c1).mul_int(@c2)
  coupling = product.add(Integer.from_int(@across_crystal()).mul_int(@c1 + @c2))
  (@drive().mul(product), @loss().mul(coupling.mul(coupling)))
}

// Returns ω² Rm.
fn Circuit.loss(self) -> Integer {
  claim result.value() == rules.loss(@crystal)

  omega = Integer.from_int(2 * pi_billionths).mul_int(@crystal.frequency_hz)
  omega.mul(omega).mul_int(@crystal.motional_resistance_ohms.units)
}

const drive_scale = Integer.from_int(10).pow(50)

// Returns gm times 10^50, which gives both sides of the comparison the same unit.
fn Circuit.drive(self) -> Integer {
  claim result.value() == rules.drive(@transconductance_ma_per_v)

  drive_scale.mul_int(@transconductance_ma_per_v.units)
}

// Returns Rm (gm C3)² times 10^38, which gives it that unit too.
fn Circuit.feedthrough(self) -> Integer {
  claim result.value() == rules.feedthrough(self)

  gm_c3 = Integer.from_int(@transconductance_ma_per_v.units).mul_int(@across_crystal())
  scale = Integer.from_i128(100_000_000_000_000_000_000_000_000_000_000_000_000)
  gm_c3.mul(gm_c3).mul_int(@crystal.motional_resistance_ohms.units).mul(scale)
}

fn Circuit.across_crystal(self) -> Quanta { quanta(@crystal.shunt_pf) + quanta(@stray_pf) }

fn picofarads(capacitance: Quanta) -> F64 { F64(capacitance) * 1e-7 }

// Swapping C1 and C2 changes none of the figures, even in a float's last bit.
pub proof fn figures_are_symmetric(circuit: Circuit) {
  spec mirrored = rules.mirrored(circuit)

  claim rules.load(circuit) == rules.load(mirrored)
  claim identical(circuit.gain_margin(), mirrored.gain_margin())
  claim identical(circuit.start_ratio(), mirrored.start_ratio())

  // The margin is a strength that ignores both capacitors, over a burden that treats them alike.
  prove identical(circuit.strength(), mirrored.strength())
  (a, b) = (picofarads(circuit.c1), picofarads(circuit.c2))
  across = picofarads(circuit.across_crystal())
  if circuit.c1 > 0 and circuit.c2 > 0 {
    prove identical(burden(a, b, across), burden(b, a, across))
  }
}
