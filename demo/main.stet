// Picks load capacitors for an 8 MHz crystal from a parts drawer, and then shows what a weaker
// amplifier gets.

import loadcaps { Capacitor, Crystal, Design }

fn drawer() -> List<Capacitor> {
  [
    Capacitor { value_pf: 8.2, tolerance: :pf(0.25) },
    Capacitor { value_pf: 15, tolerance: :percent(2) },
    Capacitor { value_pf: 22, tolerance: :percent(2) },
    Capacitor { value_pf: 27, tolerance: :percent(5) },
    Capacitor { value_pf: 100_000, tolerance: :percent(10) },
  ]
}

fn main() {
  design = Design {
    crystal: Crystal {
      frequency_hz: 8_000_000,
      motional_resistance_ohms: 80,
      shunt_pf: 7,
      target_load_pf: 12,
    },
    stray_pf: 3,
    transconductance_ma_per_v: 5,
    allowed_deviation_pf: 1,
  }

  Console.print("With 5 mA/V:\n{loadcaps.pick(design, drawer)}")

  weak = Design { ..design, transconductance_ma_per_v: 1.2 }
  Console.print("\nWith 1.2 mA/V:\n{loadcaps.pick(weak, drawer)}")
}
