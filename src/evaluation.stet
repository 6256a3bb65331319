// Works out a pair's figures at the corners of its tolerances and of the design's ranges.

import ./capacitor { Capacitor, Picofarads }
import ./circuit { required_margin, required_start_ratio }
import ./design { Design, Ends, circuit_at, corner_count, ends_at }
import ./figures
import ./pair { Corner, Limit, Pair }
import ./placement { Placement }

// Leaves out the pair's failures, which take slow arithmetic. A miss gets them from `with_failures`
// once it's known to be the nearest.
pub fn evaluate(design: Design, placed: Placement) -> Pair {
  claim figures.placement_of(result) == placed
  claim figures.is_accurate(design, result)

  corners = List.filled_by(corner_count(design), i => corner_at(design, placed, ends_at(design, i)))
  prove figures.has_its_corners(design, placed, corners)
  pair = summarize(design, placed, corners)
  proof figures.summary_is_accurate(design, pair)
  pair
}

// Finds the worst figures of a pair's corners, and its limit.
fn summarize(design: Design, placed: Placement, take corners: List<Corner>) -> Pair {
  proved require corners.size > 0
  proved require every corner in corners { figures.is_in_range(corner) }

  claim figures.placement_of(result) == placed and identical(result.corners, corners)
  claim figures.sums_up_its_corners(design, result)
  claim figures.names_its_limit(design, result), result.failures.is_empty()

  // With unequal values, the weakest corner isn't always the one where both are high.
  farthest = corners.max_by(corner => deviation(design, corner)) else never
  weakest = corners.min_by(corner => corner.gain_margin) else never
  slowest = corners.min_by(corner => corner.start_ratio) else never

  worst_deviation_pf = deviation(design, farthest)
  load_usage = F64(worst_deviation_pf.units) / F64(design.allowed_deviation_pf.units)
  gain_usage = F64(required_margin) / weakest.gain_margin
  start_usage = F64(required_start_ratio) / slowest.start_ratio
  limit = if gain_usage >= start_usage and gain_usage >= load_usage {
    Limit { corner: weakest, requirement: :gain_margin, usage: gain_usage }
  } else if start_usage >= load_usage {
    Limit { corner: slowest, requirement: :start_ratio, usage: start_usage }
  } else {
    Limit { corner: farthest, requirement: :load, usage: load_usage }
  }

  prove every corner in corners { figures.usage(design, corner, :load) <= load_usage } by {
    figures.load_usage_grows(design, deviation(design, corner).units, worst_deviation_pf.units)
  }

  prove every corner in corners { figures.usage(design, corner, :gain_margin) <= gain_usage } by {
    figures.usage_falls(weakest.gain_margin, corner.gain_margin)
  }

  prove every corner in corners { figures.usage(design, corner, :start_ratio) <= start_usage } by {
    figures.usage_falls(slowest.start_ratio, corner.start_ratio)
  }

  prove corners.first_where(corner => corner.gain_margin == weakest.gain_margin) == weakest
  prove corners.first_where(corner => corner.start_ratio == slowest.start_ratio) == slowest
  prove corners.first_where(corner => deviation(design, corner) == worst_deviation_pf) == farthest

  Pair {
    c1: placed.c1,
    c2: placed.c2,
    corners,
    worst_deviation_pf,
    worst_gain_margin: weakest.gain_margin,
    worst_start_ratio: slowest.start_ratio,
    limit,
  }
}

// It's inline so that what depends only on the design isn't worked out again for each corner.
pub inline fn corner_at(design: Design, placed: Placement, ends: Ends) -> Corner {
  circuit = circuit_at(design, placed, ends)
  Corner {
    c1: ends.c1,
    c2: ends.c2,
    stray: ends.stray,
    gm: ends.gm,
    load_pf: circuit.load(),
    gain_margin: circuit.gain_margin(),
    start_ratio: circuit.start_ratio(),
  }
}

pub fn deviation(design: Design, corner: Corner) -> Picofarads {
  (corner.load_pf - design.crystal.target_load_pf).abs()
}
