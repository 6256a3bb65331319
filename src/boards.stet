// What the caller says about the oscillator, and the boards at the ends of its ranges.

import ./capacitor { Capacitance, End }
import ./circuit { Board, Crystal, Deviation, Transconductance }
import ./rules

// Everything about the oscillator except its two capacitors. A figure is the least of a range if
// its `max_` field is given too.
pub data Design {
  crystal: Crystal,
  stray_pf: Capacitance,  // as the crystal sees it, across its pins
  max_stray_pf: Capacitance? = none,
  transconductance_ma_per_v: Transconductance,
  max_transconductance_ma_per_v: Transconductance? = none,
  allowed_deviation_pf: Deviation,  // of the load from its target, in either direction
}
  where stray_pf <= (max_stray_pf else stray_pf),
    transconductance_ma_per_v <= (max_transconductance_ma_per_v else transconductance_ma_per_v)

// Where a corner is. An input that's a single figure has no end.
pub data Ends { c1: End, c2: End, stray: End?, gm: End? }

pub fn board_at(design: Design, stray: End?, gm: End?) -> Board {
  claim result == rules.board_at(design, stray, gm)

  Board {
    crystal: design.crystal,
    stray_pf: if stray == :high { most_stray(design) } else { design.stray_pf },
    transconductance_ma_per_v: if gm == :high {
      most_gm(design)
    } else {
      design.transconductance_ma_per_v
    },
    allowed_deviation_pf: design.allowed_deviation_pf,
  }
}

pub fn corner_count(design: Design) -> Int { 4 << (stray_digits(design) + gm_digits(design)) }

// The corners count up in binary, with a digit each for C1, C2 and the inputs that are ranges.
pub fn ends_at(design: Design, index: Size) -> Ends {
  parts = index >> (stray_digits(design) + gm_digits(design))
  Ends {
    c1: last_digit(parts >> 1),
    c2: last_digit(parts),
    stray: if stray_digits(design) == 1 { last_digit(index >> gm_digits(design)) } else { none },
    gm: if gm_digits(design) == 1 { last_digit(index) } else { none },
  }
}

fn last_digit(number: Int) -> End {
  if number % 2 == 0 { :low } else { :high }
}

fn stray_digits(design: Design) -> Int {
  if most_stray(design) == design.stray_pf { 0 } else { 1 }
}

fn gm_digits(design: Design) -> Int {
  if most_gm(design) == design.transconductance_ma_per_v { 0 } else { 1 }
}

fn most_stray(design: Design) -> Capacitance { design.max_stray_pf else design.stray_pf }

fn most_gm(design: Design) -> Transconductance {
  design.max_transconductance_ma_per_v else design.transconductance_ma_per_v
}
