// What the caller says about the oscillator, and the circuits at the ends of its ranges.

import ./capacitor { Capacitance, Capacitor, End, Quanta, quanta, quanta_at }
import ./circuit { Circuit, Crystal, Transconductance }
import ./placement { Placement }
import ./range { Range }
import ./rules

pub type PinCapacitance = Capacitance where it <= 1_000

// A miss is measured as a multiple of this, so it can't be zero.
pub type Deviation = Capacitance where it > 0

// Everything about the oscillator except its two capacitors. A figure is the least of a range if
// its `max_` field is given too.
pub data Design {
  crystal: Crystal,
  stray_pf: Capacitance,  // as the crystal sees it, across its pins
  max_stray_pf: Capacitance? = none,
  input_pin_pf: PinCapacitance = 0,  // to ground, beside C1
  max_input_pin_pf: PinCapacitance? = none,
  output_pin_pf: PinCapacitance = 0,  // to ground, beside C2
  max_output_pin_pf: PinCapacitance? = none,
  transconductance_ma_per_v: Transconductance,
  max_transconductance_ma_per_v: Transconductance? = none,
  allowed_deviation_pf: Deviation,  // of the load from its target, in either direction
}
  where stray_pf <= (max_stray_pf else stray_pf),
    input_pin_pf <= (max_input_pin_pf else input_pin_pf),
    output_pin_pf <= (max_output_pin_pf else output_pin_pf),
    transconductance_ma_per_v <= (max_transconductance_ma_per_v else transconductance_ma_per_v)

// These are read for every corner, so they're inline to keep an unoptimized build fast.
inline fn strays(design: Design) -> Range<Capacitance> {
  Range(design.stray_pf, design.max_stray_pf)
}

inline fn gms(design: Design) -> Range<Transconductance> {
  Range(design.transconductance_ma_per_v, design.max_transconductance_ma_per_v)
}

inline fn input_pin(design: Design) -> Range<PinCapacitance> {
  Range(design.input_pin_pf, design.max_input_pin_pf)
}

inline fn output_pin(design: Design) -> Range<PinCapacitance> {
  Range(design.output_pin_pf, design.max_output_pin_pf)
}

// Where a corner is. A reported corner has no end for an input that's a single figure, but any end
// may be asked for, since both ends of such an input are that figure.
pub data Ends { c1: End, c2: End, stray: End?, gm: End? }

pub inline fn circuit_at(design: Design, placed: Placement, ends: Ends) -> Circuit {
  claim result == rules.circuit_at(design, placed, ends)

  Circuit {
    crystal: design.crystal,
    stray_pf: strays(design).at(ends.stray),
    transconductance_ma_per_v: gms(design).at(ends.gm),
    c1: with_pin(placed.c1, input_pin(design), ends.c1),
    c2: with_pin(placed.c2, output_pin(design), ends.c2),
  }
}

// A part and its pin are at the same end.
inline fn with_pin(part: Capacitor, pin: Range<PinCapacitance>, end: End) -> Quanta {
  quanta_at(part, end) + quanta(pin.at(end))
}

pub fn has_same_pins(design: Design) -> Bool {
  claim result == rules.has_same_pins(design)

  input_pin(design) == output_pin(design)
}

pub fn corner_count(design: Design) -> Int { 4 << (digits(strays(design)) + digits(gms(design))) }

// The corners count up in binary, with a digit each for C1, C2 and the inputs that are ranges.
pub fn ends_at(design: Design, index: Size) -> Ends {
  (stray_digits, gm_digits) = (digits(strays(design)), digits(gms(design)))
  parts = index >> (stray_digits + gm_digits)
  Ends {
    c1: last_digit(parts >> 1),
    c2: last_digit(parts),
    stray: if stray_digits == 1 { last_digit(index >> gm_digits) } else { none },
    gm: if gm_digits == 1 { last_digit(index) } else { none },
  }
}

inline fn digits<T: Plain + Equal>(range: Range<T>) -> Int {
  if range.is_single() { 0 } else { 1 }
}

fn last_digit(number: Int) -> End {
  if number % 2 == 0 { :low } else { :high }
}
