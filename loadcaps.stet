// Picks the two load capacitors of a Pierce oscillator from the caller's stock.

pub module

import ./src/capacitor

pub type Picofarads = capacitor.Picofarads
pub type Capacitance = capacitor.Capacitance
pub type Percent = capacitor.Percent
pub type Tolerance = capacitor.Tolerance
pub type Capacitor = capacitor.Capacitor
pub type End = capacitor.End
