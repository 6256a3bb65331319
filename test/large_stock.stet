// Searches 3,000 parts with every range and different pins, which has to take seconds, not minutes.

import loadcaps { Capacitor, Crystal, Design, Picofarads, PresentPair, Transconductance }

fn design_with(least_gm: Transconductance) -> Design {
  Design {
    crystal: Crystal {
      frequency_hz: 8_000_000,
      motional_resistance_ohms: 80,
      shunt_pf: 7,
      target_load_pf: 12,
    },
    stray_pf: 0.8,
    max_stray_pf: 1.2,
    input_pin_pf: 2.5,
    max_input_pin_pf: 3.5,
    output_pin_pf: 6.5,
    max_output_pin_pf: 7.5,
    transconductance_ma_per_v: least_gm,
    max_transconductance_ma_per_v: 8,
    allowed_deviation_pf: 1,
  }
}

fn stock() -> List<Capacitor> {
  List.filled_by(3_000, i => Capacitor {
    value_pf: Picofarads.units(5_000 + 15 * i),
    tolerance: :percent(2),
  })
}

fn main() -> u8 {
  start = Clock.monotonic()
  strong = loadcaps.pick(design_with(2), stock)
  weak = loadcaps.pick(design_with(1), stock)

  // 19.25 and 15.5 pF work, but are far from the best.
  present = PresentPair { c1: stock()[950], c2: stock()[700] }
  named = loadcaps.pick(design_with(2), stock, present: present)
  took = Clock.monotonic() - start
  Console.print("{strong}\n\n{weak}\n\n{named}\n\nThe three searches took {took}.")

  is_right = strong is :recommended([best, second, _])
    and weak is :nearest_miss(_)
    and named is :recommended(pairs)
    and (pairs[0].c1, pairs[0].c2) == (present.c1, present.c2)
    and pairs[1..] == [best, second]

  if is_right and took < 60s { 0 } else { 1 }
}
