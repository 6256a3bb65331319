// Helpers that several files of tests use, to get an answer, read it and check it.

import ../loadcaps { Capacitor, Design, End, Limit, Outcome, Pair, Requirement, pick }

pub fn nearest_miss(design: Design, parts: [Capacitor]) -> Pair {
  :nearest_miss(miss) = pick(design, () => parts) else panic("expected a miss")
  miss
}

pub fn recommended(outcome: Outcome) -> List<Pair> {
  :recommended(pairs) = outcome else panic("expected pairs")
  pairs
}

pub fn parts_of(pair: Pair) -> (Capacitor, Capacitor) { (pair.c1, pair.c2) }

// Lists each pair's values in pF, as in "15/22 18/18".
pub fn values(pairs: [Pair]) -> Text {
  pairs.map(pair => "{F64(pair.c1.value_pf)}/{F64(pair.c2.value_pf)}").join(" ")
}

// Returns the requirement, and then the ends of C1, C2, the stray and the transconductance.
pub fn place(limit: Limit) -> (Requirement, End, End, End?, End?) {
  corner = limit.corner
  (limit.requirement, corner.c1, corner.c2, corner.stray, corner.gm)
}

pub fn is_close(a: F64, b: F64, share: F64 = 1e-9) -> Bool { (a - b).abs() <= b.abs() * share }

// The resistance that the crystal's motional arm sees, from the circuit's impedances. It's
// negative when the amplifier feeds the oscillation.
pub fn resistance_seen(omega: F64, gm: F64, c1: F64, c2: F64, c3: F64) -> F64 {
  // The amplifier's branch is Z1 + Z2 + gm Z1 Z2, and C3 is in parallel with it.
  real = -gm / (omega * c1) / (omega * c2)
  imaginary = -1.0 / (omega * c1) - 1.0 / (omega * c2)
  size = real * real + imaginary * imaginary
  conductance = real / size
  susceptance = -imaginary / size + omega * c3
  conductance / (conductance * conductance + susceptance * susceptance)
}
