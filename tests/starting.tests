// Judges recommendations by the circuit's impedances, and by none of the package's formulas.

import loadcaps { Capacitance, Capacitor, Design, Share }
import math { tau }
import ../src/samples { fast, mcu, part, resistance_seen, watch }

table Board | design: Design {
  slow      | watch
  usual     | mcu
  lossy     | fast
}

type Value = Capacitance where 2 <= it <= 100
type Grade = Share where it <= 20
type Doublings = Int where 0 <= it <= 10

// A `position` of -1 is the low end of the tolerance, and 1 is the high end.
fn farads(part: Capacitor, position: F64) -> F64 {
  :percent(share) = part.tolerance else panic("these parts have tolerances in percent")
  F64(part.value_pf) * 1e-12 * (1.0 + position * F64(share) / 100.0)
}

// Says whether the amplifier more than cancels the crystal's loss, at the corners and between them.
fn oscillates(design: Design, c1: Capacitor, c2: Capacitor) -> Bool {
  omega = tau * F64(design.crystal.frequency_hz)
  gm = F64(design.transconductance_ma_per_v) * 1e-3
  c3 = F64(design.crystal.shunt_pf + design.stray_pf) * 1e-12
  loss = F64(design.crystal.motional_resistance_ohms)
  positions = [-1.0, -0.5, 0.0, 0.5, 1.0]
  positions.all(
    a => positions.all(b => resistance_seen(omega, gm, farads(c1, a), farads(c2, b), c3) < -loss)
  )
}

test "every recommended pair oscillates, however strong the amplifier is" (
  board: Board,
  doublings: Doublings,
  parts: List<(Value, Grade)>,
) {
  design = Design {
    ..board.design,
    transconductance_ma_per_v: board.design.transconductance_ma_per_v * (1 << doublings),
    allowed_deviation_pf: 100,
  }

  stock = parts.map(((value, grade)) => part(value, grade))
  :recommended(pairs) = loadcaps.pick(design, () => stock, count: 10) else return
  for pair in pairs { expect oscillates(design, pair.c1, pair.c2) }
}
