// What the caller says about the oscillator, and the boards at the ends of its ranges.

import ./capacitor { Capacitance, Capacitor, End, Quanta, quanta, quanta_at }
import ./circuit { Board, Crystal, Deviation, Transconductance }
import ./rules

pub type PinCapacitance = Capacitance where it <= 1_000

// Everything about the oscillator except its two capacitors. A figure is the least of a range if
// its `max_` field is given too.
pub data Design {
  crystal: Crystal,
  stray_pf: Capacitance,  // as the crystal sees it, across its pins
  max_stray_pf: Capacitance? = none,
  input_pin_pf: PinCapacitance = 0,  // to ground, beside C1
  max_input_pin_pf: PinCapacitance? = none,
  output_pin_pf: PinCapacitance = 0,  // to ground, beside C2
  max_output_pin_pf: PinCapacitance? = none,
  transconductance_ma_per_v: Transconductance,
  max_transconductance_ma_per_v: Transconductance? = none,
  allowed_deviation_pf: Deviation,  // of the load from its target, in either direction
}
  where stray_pf <= (max_stray_pf else stray_pf),
    input_pin_pf <= (max_input_pin_pf else input_pin_pf),
    output_pin_pf <= (max_output_pin_pf else output_pin_pf),
    transconductance_ma_per_v <= (max_transconductance_ma_per_v else transconductance_ma_per_v)

// Where a corner is. An input that's a single figure has no end.
pub data Ends { c1: End, c2: End, stray: End?, gm: End? }

pub fn board_at(design: Design, stray: End?, gm: End?) -> Board {
  claim result == rules.board_at(design, stray, gm)

  Board {
    crystal: design.crystal,
    stray_pf: if stray == :high { most_stray(design) } else { design.stray_pf },
    transconductance_ma_per_v: if gm == :high {
      most_gm(design)
    } else {
      design.transconductance_ma_per_v
    },
    allowed_deviation_pf: design.allowed_deviation_pf,
  }
}

// Returns C1 together with the input pin, with both at the same end.
pub fn input_at(design: Design, c1: Capacitor, end: End) -> Quanta {
  claim result == rules.input_at(design, c1, end)

  quanta_at(c1, end) + quanta(if end is :low { design.input_pin_pf } else { most_input(design) })
}

// Returns C2 together with the output pin.
pub fn output_at(design: Design, c2: Capacitor, end: End) -> Quanta {
  claim result == rules.output_at(design, c2, end)

  quanta_at(c2, end) + quanta(if end is :low { design.output_pin_pf } else { most_output(design) })
}

pub fn has_same_pins(design: Design) -> Bool {
  claim result == rules.has_same_pins(design)

  design.input_pin_pf == design.output_pin_pf and most_input(design) == most_output(design)
}

pub fn corner_count(design: Design) -> Int { 4 << (stray_digits(design) + gm_digits(design)) }

// The corners count up in binary, with a digit each for C1, C2 and the inputs that are ranges.
pub fn ends_at(design: Design, index: Size) -> Ends {
  parts = index >> (stray_digits(design) + gm_digits(design))
  Ends {
    c1: last_digit(parts >> 1),
    c2: last_digit(parts),
    stray: if stray_digits(design) == 1 { last_digit(index >> gm_digits(design)) } else { none },
    gm: if gm_digits(design) == 1 { last_digit(index) } else { none },
  }
}

fn last_digit(number: Int) -> End {
  if number % 2 == 0 { :low } else { :high }
}

fn stray_digits(design: Design) -> Int {
  if most_stray(design) == design.stray_pf { 0 } else { 1 }
}

fn gm_digits(design: Design) -> Int {
  if most_gm(design) == design.transconductance_ma_per_v { 0 } else { 1 }
}

fn most_stray(design: Design) -> Capacitance { design.max_stray_pf else design.stray_pf }

fn most_input(design: Design) -> PinCapacitance { design.max_input_pin_pf else design.input_pin_pf }

fn most_output(design: Design) -> PinCapacitance {
  design.max_output_pin_pf else design.output_pin_pf
}

fn most_gm(design: Design) -> Transconductance {
  design.max_transconductance_ma_per_v else design.transconductance_ma_per_v
}
