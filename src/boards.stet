// What the caller says about the oscillator, and the board that it describes.

import ./capacitor { Capacitance }
import ./circuit { Board, Crystal, Deviation, Transconductance }
import ./rules

// Everything about the oscillator except its two capacitors.
pub data Design {
  crystal: Crystal,
  stray_pf: Capacitance,  // as the crystal sees it, across its pins
  transconductance_ma_per_v: Transconductance,
  allowed_deviation_pf: Deviation,  // of the load from its target, in either direction
}

pub fn board_of(design: Design) -> Board {
  claim result == rules.board_of(design)

  Board {
    crystal: design.crystal,
    stray_pf: design.stray_pf,
    transconductance_ma_per_v: design.transconductance_ma_per_v,
    allowed_deviation_pf: design.allowed_deviation_pf,
  }
}
