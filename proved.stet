// `pick` is only proved for the lookups that this project gives it. So these give it one that
// returns any list at all, and one that asks a port, which may answer anything or fail.

import ./loadcaps { Capacitor, Count, Design, Outcome, PresentPair, pick }
import ./src/harms
import ./src/promise

pub fn pick_from_list(
  design: Design,
  stocked: List<Capacitor>,
  count: Count,
  present: PresentPair?,
) -> Outcome {
  claim promise.is_sound(design, stocked, count, present, result)
  claim harms.is_harmless(design, stocked, count, present, result)

  pick(design, () => stocked, count, present)
}

pub port Stock {
  capacitors() readonly -> List<Capacitor>?
}

pub data Unavailable {}

pub fn pick_from_port(design: Design, count: Count, present: PresentPair?) -> Outcome
    fails Unavailable {
  claim Stock.capacitors.calls.size == 1
  claim fails == (Stock.capacitors returned none)
  claim if succeeds {
    last Stock.capacitors returned some(stocked)
      and promise.is_sound(design, stocked, count, present, result)
      and harms.is_harmless(design, stocked, count, present, result)
  }

  pick(design, () => Stock.capacitors() else fail Unavailable {}, count, present)
}
