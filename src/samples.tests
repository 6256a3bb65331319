// Designs and stocks that several files of tests use.

import ./capacitor { Capacitance, Capacitor, Share }
import ./circuit { Crystal }
import ./design { Design }
import ./placement { Placement }

// README.md's first design, an 8 MHz crystal on a microcontroller's main oscillator.
pub const mcu = Design {
  crystal: Crystal {
    frequency_hz: 8_000_000,
    motional_resistance_ohms: 80,
    shunt_pf: 7,
    target_load_pf: 12,
  },
  stray_pf: 3,
  transconductance_ma_per_v: 5,
  allowed_deviation_pf: 0.5,
}

// The same crystal on an amplifier whose pins differ.
pub const lopsided = Design {
  ..mcu,
  stray_pf: 1,
  input_pin_pf: 3,
  output_pin_pf: 7,
  allowed_deviation_pf: 1,
}

// README.md's real board, which has every range.
pub const real_board = Design {
  crystal: mcu.crystal,
  stray_pf: 0.8,
  max_stray_pf: 1.2,
  input_pin_pf: 2.5,
  max_input_pin_pf: 3.5,
  output_pin_pf: 6.5,
  max_output_pin_pf: 7.5,
  transconductance_ma_per_v: 2,
  max_transconductance_ma_per_v: 8,
  allowed_deviation_pf: 1,
}

// A watch crystal on a low-power amplifier.
pub const watch = Design {
  crystal: Crystal {
    frequency_hz: 32_768,
    motional_resistance_ohms: 70_000,
    shunt_pf: 1.3,
    target_load_pf: 7,
  },
  stray_pf: 2,
  transconductance_ma_per_v: 0.005,
  allowed_deviation_pf: 0.5,
}

// A fast, lossy crystal with a large shunt capacitance, on a strong amplifier.
pub const fast = Design {
  crystal: Crystal {
    frequency_hz: 48_000_000,
    motional_resistance_ohms: 80,
    shunt_pf: 7,
    target_load_pf: 8,
  },
  stray_pf: 3,
  transconductance_ma_per_v: 35,
  allowed_deviation_pf: 0.5,
}

pub fn part(value_pf: Capacitance, percent: Share) -> Capacitor {
  Capacitor { value_pf, tolerance: :percent(percent) }
}

pub fn placing(c1: Capacitor, c2: Capacitor) -> Placement { Placement { c1, c2 } }

// The stock of README.md's first example.
pub fn first_drawer() -> List<Capacitor> {
  [Capacitor { value_pf: 8.2, tolerance: :pf(0.25) }, part(15, 2), part(22, 2)]
}

// The stock of README.md's real board.
pub fn drawer() -> List<Capacitor> { [part(15, 2), part(18, 2), part(22, 2)] }
