// Works out a pair's figures at the corners of its tolerances and of the design's ranges.

part evaluation_lemmas

import ./capacitor { Picofarads }
import ./circuit { required_margin, required_start_ratio }
import ./design { Design, Ends, circuit_at, corner_count, ends_at }
import ./figures
import ./pair { Corner, Limit, Requirement }
import ./placement { Placement }

// A pair's figures, without a verdict, since that takes slow arithmetic and most pairs need none.
pub data Evaluation {
  placed: Placement,
  corners: List<Corner>,
  farthest: Corner,  // the first with the worst load
  weakest: Corner,   // the first with the worst gain margin
  slowest: Corner,   // the first with the worst start ratio
  worst_deviation_pf: Picofarads,
  limit: Limit,
}

pub fn Evaluation.worst_corner(self, requirement: Requirement) -> Corner {
  match requirement {
    :load => @farthest
    :gain_margin => @weakest
    :start_ratio => @slowest
  }
}

// Everything that `tried` says about its two parts is true.
pub spec fn is_evaluated(design: Design, tried: Evaluation) -> Bool {
  opaque
  figures.has_its_corners(design, tried.placed, tried.corners)
    and tried.worst_deviation_pf.units == figures.worst_deviation(design, tried.placed)
    and identical(tried.weakest.gain_margin, figures.worst_margin(design, tried.placed))
    and identical(tried.slowest.start_ratio, figures.worst_start_ratio(design, tried.placed))
    and tried.limit.usage == figures.worst_usage(design, tried.placed)
    and names_its_corners(design, tried)
}

spec fn names_its_corners(design: Design, tried: Evaluation) -> Bool {
  figures.is_first_worst(design, tried.corners, :load, tried.farthest)
    and figures.is_first_worst(design, tried.corners, :gain_margin, tried.weakest)
    and figures.is_first_worst(design, tried.corners, :start_ratio, tried.slowest)
    and figures.is_the_limit(design, tried.corners, tried.limit)
}

// It's inline because the search's loop is faster that way.
pub inline fn evaluate(design: Design, placed: Placement) -> Evaluation {
  claim result.placed == placed, is_evaluated(design, result)

  corners = List.filled_by(corner_count(design), i => corner_at(design, placed, ends_at(design, i)))
  prove figures.has_its_corners(design, placed, corners)
  tried = summarize(design, placed, corners)
  proof summary_is_accurate(design, tried)
  tried
}

// Finds a pair's worst corner for each requirement, and its limit.
fn summarize(design: Design, placed: Placement, take corners: List<Corner>) -> Evaluation {
  proved require corners.size > 0
  proved require every corner in corners { is_in_range(corner) }

  claim result.placed == placed and identical(result.corners, corners)
  claim sums_up_its_corners(design, result)

  // With unequal values, the weakest corner isn't always the one where both are high.
  farthest = corners.max_by(corner => deviation(design, corner)) else never
  weakest = corners.min_by(corner => corner.gain_margin) else never
  slowest = corners.min_by(corner => corner.start_ratio) else never

  worst_deviation_pf = deviation(design, farthest)
  load_usage = F64(worst_deviation_pf.units) / F64(design.allowed_deviation_pf.units)
  gain_usage = F64(required_margin) / weakest.gain_margin
  start_usage = F64(required_start_ratio) / slowest.start_ratio
  limit = if gain_usage >= start_usage and gain_usage >= load_usage {
    Limit { corner: weakest, requirement: :gain_margin, usage: gain_usage }
  } else if start_usage >= load_usage {
    Limit { corner: slowest, requirement: :start_ratio, usage: start_usage }
  } else {
    Limit { corner: farthest, requirement: :load, usage: load_usage }
  }

  prove every corner in corners { figures.usage(design, corner, :load) <= load_usage } by {
    figures.load_usage_grows(design, deviation(design, corner).units, worst_deviation_pf.units)
  }

  prove every corner in corners { figures.usage(design, corner, :gain_margin) <= gain_usage } by {
    figures.usage_falls(weakest.gain_margin, corner.gain_margin)
  }

  prove every corner in corners { figures.usage(design, corner, :start_ratio) <= start_usage } by {
    figures.usage_falls(slowest.start_ratio, corner.start_ratio)
  }

  prove figures.is_first_worst(design, corners, :load, farthest)
  prove figures.is_first_worst(design, corners, :gain_margin, weakest)
  prove figures.is_first_worst(design, corners, :start_ratio, slowest)

  Evaluation { placed, corners, farthest, weakest, slowest, worst_deviation_pf, limit }
}

spec fn is_in_range(corner: Corner) -> Bool {
  corner.load_pf <= 400_000_000_000
    and figures.is_figure(corner.gain_margin)
    and figures.is_figure(corner.start_ratio)
}

// The summary agrees with its own corners, whatever they are.
spec fn sums_up_its_corners(design: Design, tried: Evaluation) -> Bool {
  off = figures.deviation(design, tried.farthest.load_pf.units)
  (margin, ratio) = (tried.weakest.gain_margin, tried.slowest.start_ratio)
  names_its_corners(design, tried)
    and tried.worst_deviation_pf.units == off
    and (any corner in tried.corners { figures.deviation(design, corner.load_pf.units) == off })
    and (any corner in tried.corners { identical(corner.gain_margin, margin) })
    and (any corner in tried.corners { identical(corner.start_ratio, ratio) })
    and tried.limit.usage == max(figures.load_usage(design, off), max(5.0 / margin, 1.0 / ratio))
}

// It's inline so that what depends only on the design isn't worked out again for each corner.
pub inline fn corner_at(design: Design, placed: Placement, ends: Ends) -> Corner {
  circuit = circuit_at(design, placed, ends)
  Corner {
    c1: ends.c1,
    c2: ends.c2,
    stray: ends.stray,
    gm: ends.gm,
    load_pf: circuit.load(),
    gain_margin: circuit.gain_margin(),
    start_ratio: circuit.start_ratio(),
  }
}

pub fn deviation(design: Design, corner: Corner) -> Picofarads {
  (corner.load_pf - design.crystal.target_load_pf).abs()
}
