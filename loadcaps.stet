// Picks the two load capacitors of a Pierce oscillator from the caller's stock.

pub module

must only panic explicitly

import ./src/capacitor
import ./src/circuit
import ./src/design
import ./src/harms
import ./src/outcome
import ./src/pair
import ./src/placement
import ./src/promise
import ./src/search

pub type Picofarads = capacitor.Picofarads
pub type Capacitance = capacitor.Capacitance
pub type Percent = capacitor.Percent
pub type Share = capacitor.Share
pub type Tolerance = capacitor.Tolerance
pub type Capacitor = capacitor.Capacitor
pub type End = capacitor.End

pub type Ohms = circuit.Ohms
pub type MilliampsPerVolt = circuit.MilliampsPerVolt
pub type Frequency = circuit.Frequency
pub type Resistance = circuit.Resistance
pub type Transconductance = circuit.Transconductance
pub type Load = circuit.Load
pub type Crystal = circuit.Crystal

pub type PinCapacitance = design.PinCapacitance
pub type Deviation = design.Deviation
pub type Design = design.Design

pub type Corner = pair.Corner
pub type Requirement = pair.Requirement
pub type Limit = pair.Limit
pub type Failure = pair.Failure
pub type Pair = pair.Pair

pub type Count = outcome.Count
pub type Outcome = outcome.Outcome

pub type PresentPair = placement.PresentPair

// Tries every pair of the capacitors that `stock` reports, either way round, and returns the best
// `count` of those that qualify, or else the nearest miss. `stock` is called once, and its failure
// is passed on.
//
// The `present` pair comes first, the way round that it's named, if it qualifies that way round and
// `stock` reports both of its parts. Otherwise naming it changes nothing.
pub fn pick<E>(
  design: Design,
  stock: readonly fn() -> List<Capacitor> fails E,
  count: Count = 3,
  present: PresentPair? = none,
) -> Outcome fails E {
  claim ask.calls.size == 1
  claim fails == (ask failed)

  // `is_sound` is the whole promise about this answer. `is_harmless` follows from it, but is worded
  // from the designer's side, to catch a mistake that the promise shares with the code. Two lemmas
  // beside `search` compare one answer with another.
  claim if succeeds {
    last ask returned stocked
      and promise.is_sound(design, stocked, count, present, result)
      and harms.is_harmless(design, stocked, count, present, result)
  }

  search.search(design, ask(stock), count, present)
}

// A claim can't name the calls of a parameter, so `pick` makes its call through this.
fn ask<E>(stock: readonly fn() -> List<Capacitor> fails E) -> List<Capacitor> fails E { stock() }
