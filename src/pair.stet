// What the caller is told about a pair of capacitors.

part pair_printing

import ./capacitor { Capacitor, End, Picofarads }
import ./circuit { Load, required_margin, required_start_ratio }

pub data Corner {
  c1: End,
  c2: End,
  stray: End? = none,  // none unless the stray is a range
  gm: End? = none,     // none unless the transconductance is a range
  load_pf: Load,       // rounded away from the target
  gain_margin: F64,
  start_ratio: F64,
}

pub table Requirement | title: Str {
  load                | "load"
  gain_margin         | "gain margin"
  start_ratio         | "start ratio"
}

// The place where a pair comes closest to breaking a requirement, or breaks one by the most.
pub data Limit {
  corner: Corner,
  requirement: Requirement,

  // How much of the requirement's allowance is used, where 1 is all of it. That's the load's
  // deviation over the allowed one, five over the gain margin, or one over the start ratio.
  usage: F64,
}

// A requirement that keeps a pair from being recommended.
pub data Failure {
  requirement: Requirement,
  corner: Corner,  // the first that has the worst figure for it
}

pub data Pair {
  c1: Capacitor,          // the stocked part for the input pin
  c2: Capacitor,          // the stocked part for the output pin
  corners: List<Corner>,  // 4, 8 or 16
  worst_deviation_pf: Picofarads,
  worst_gain_margin: F64,
  worst_start_ratio: F64,
  limit: Limit,

  // Every requirement that's failed, the limit's too, in the order gain margin, start ratio, load.
  failures: List<Failure> = [],
}

pub fn Pair.failed_requirements(self) -> List<Requirement> {
  @failures.map(failure => failure.requirement)
}
