// Rules a pair out by a corner or two, so that the search is spared the rest of them.

import ./capacitor { Picofarads }
import ./circuit { required_margin, required_start_ratio }
import ./design { Design, Ends, circuit_at }
import ./evaluation { corner_at, deviation }
import ./figures
import ./placement { Placement }
import ./rules

// The corners that are most often a pair's worst. They suit a design without ranges too, since a
// single figure is the same at either end, and these ends are never reported.
const heaviest = Ends { c1: :high, c2: :high, stray: :high, gm: :low }
const lightest = Ends { c1: :low, c2: :low, stray: :low, gm: :high }

// The pair's usage is above `usage`, and it either doesn't qualify or has a deviation above
// `cutoff_pf`.
pub spec fn is_beaten(
  design: Design,
  placed: Placement,
  cutoff_pf: Picofarads,
  usage: F64,
) -> Bool {
  figures.worst_usage(design, placed) > usage
    and (figures.worst_deviation(design, placed) > cutoff_pf.units
      or not figures.qualifies(design, placed))
}

// A pair that isn't ruled out here may still be beaten at another corner.
pub inline fn is_ruled_out(
  design: Design,
  placed: Placement,
  cutoff_pf: Picofarads,
  usage: F64,
) -> Bool {
  claim if result { is_beaten(design, placed, cutoff_pf, usage) }

  is_ruled_out_at(design, placed, heaviest, cutoff_pf, usage)
    or is_ruled_out_at(design, placed, lightest, cutoff_pf, usage)
}

inline fn is_ruled_out_at(
  design: Design,
  placed: Placement,
  ends: Ends,
  cutoff_pf: Picofarads,
  usage: F64,
) -> Bool {
  claim if result { is_beaten(design, placed, cutoff_pf, usage) }

  corner = corner_at(design, placed, ends)
  proof figures.corner_is_a_bound(design, placed, corner)
  off = deviation(design, corner)
  uses_more = F64(off.units) / F64(design.allowed_deviation_pf.units) > usage
    or F64(required_margin) / corner.gain_margin > usage
    or F64(required_start_ratio) / corner.start_ratio > usage

  if not uses_more { return false }
  if off > cutoff_pf or corner.start_ratio <= F64(required_start_ratio) { return true }
  prove if figures.qualifies(design, placed) { rules.works_at_corner(design, placed, ends) }
  corner.gain_margin <= F64(required_margin)
    and not circuit_at(design, placed, ends).has_enough_gain()
}
