// A stocked capacitor, and the range of values that its tolerance allows.

import ./rules

pub type Picofarads = Decimal(3)
pub type Percent = Decimal(2)

// The limit is 0.1 F, so that a product of two capacitances in quanta fits in an i128.
pub type Capacitance = Picofarads where 0 <= it <= 100_000_000_000
pub type Share = Percent where 0 <= it <= 100

// A quantum is 0.01% of 0.001 pF, or 1e-19 F, so both ends of any tolerance are whole numbers. The
// limit is the largest part at the top of the widest tolerance, on the largest pin.
pub type Quanta = Int where 0 <= it <= 2_000_000_010_000_000_000
pub const quanta_per_femtofarad = 10_000

// How far a capacitor may be from its value, in either direction.
pub type Tolerance = percent(Share) | pf(Capacitance)

pub data Capacitor { value_pf: Capacitance, tolerance: Tolerance }

// One end of a capacitor's tolerance, or of a range.
pub type End = low | high

pub fn quanta(capacitance: Capacitance) -> Quanta { capacitance.units * quanta_per_femtofarad }

pub fn quanta_at(part: Capacitor, end: End) -> Quanta {
  claim result == rules.part_at(part, end)

  spread = match part.tolerance {
    :percent(share) => part.value_pf.units * share.units
    :pf(amount) => quanta(amount)
  }

  match end {
    // Catalogs list parts such as 0.2 pF ±0.25 pF, and a capacitance can't be negative.
    :low => max(quanta(part.value_pf) - spread, 0)
    :high => quanta(part.value_pf) + spread
  }
}

pub Capacitor is Shown {
  fn text(self) -> Text {
    tolerance = match @tolerance {
      :percent(share) => "{share.text().without_trailing_zeros()}%"
      :pf(amount) => "{amount.text().without_trailing_zeros()} pF"
    }

    "{@value_pf.text().without_trailing_zeros()} pF ±{tolerance}"
  }
}
