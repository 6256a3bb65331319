// Searches README.md's slow stock, where nearly every pair qualifies and beats those before it. It
// has to take under a minute, and the smaller allowance has to get the same pairs far sooner.
//
// Unoptimized, it takes most of that minute, so run it from `stet build slow/dense_stock.stet`.

import loadcaps { Capacitor, Crystal, Design, Picofarads }

const design = Design {
  crystal: Crystal {
    frequency_hz: 8_000_000,
    motional_resistance_ohms: 80,
    shunt_pf: 0,
    target_load_pf: 12,
  },
  stray_pf: 3,
  max_stray_pf: 5,
  input_pin_pf: 5,
  transconductance_ma_per_v: 1.623_77,
  max_transconductance_ma_per_v: 7.521_254,
  allowed_deviation_pf: 10,
}

fn stock() -> List<Capacitor> {
  List.filled_by(3_000, i => Capacitor {
    value_pf: Picofarads.units(500 + 9_500 * i / 2_999),
    tolerance: :percent(5),
  })
}

fn main() -> u8 {
  start = Clock.monotonic()
  loose = loadcaps.pick(design, stock, count: 10)
  middle = Clock.monotonic()
  tight = loadcaps.pick(Design { ..design, allowed_deviation_pf: 3.5 }, stock, count: 10)
  (loose_took, tight_took) = (middle - start, Clock.monotonic() - middle)
  Console.print("10 pF allowed took {loose_took}, and 3.5 pF took {tight_took}.")

  is_right = loose is :recommended(pairs)
    and pairs.size == 10
    and tight is :recommended(same)
    and same.map(pair => pair.corners) == pairs.map(pair => pair.corners)

  if is_right and loose_took < 60s and tight_took * 4 < loose_took { 0 } else { 1 }
}
