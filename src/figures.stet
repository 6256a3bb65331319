// What a pair has to report, for claims to use. A margin and a start ratio are floats, so their
// exact bits come from `Circuit.gain_margin` and `Circuit.start_ratio`, whose own claims say that
// they're right. No other code is called.

part figures_corner_lemmas, figures_qualifying_lemmas, figures_swap_lemmas

import ./capacitor { End }
import ./circuit
import ./design { Design, Ends }
import ./pair { Corner, Failure, Limit, Pair, Requirement }
import ./placement { Placement }
import ./rules { swapped }

// The parts meet all three requirements exactly, and their reported start ratio shows it too.
pub spec fn qualifies(design: Design, placed: Placement) -> Bool {
  opaque
  rules.works_at_every_corner(design, placed) and worst_start_ratio(design, placed) > 1.0
}

// One requirement's share of `qualifies`.
pub spec fn meets(design: Design, placed: Placement, requirement: Requirement) -> Bool {
  opaque
  (every ends: Ends { meets_at(design, placed, ends, requirement) })
    and (requirement != :start_ratio or worst_start_ratio(design, placed) > 1.0)
}

pub spec fn meets_at(
  design: Design,
  placed: Placement,
  ends: Ends,
  requirement: Requirement,
) -> Bool {
  circuit = rules.circuit_at(design, placed, ends)
  match requirement {
    :load => rules.load_is_allowed(circuit, design.allowed_deviation_pf)
    :gain_margin => rules.margin_is_above_five(circuit)
    :start_ratio => rules.start_ratio_is_above_one(circuit)
  }
}

// Everything that `pair` says about its two parts is true.
pub spec fn is_accurate(design: Design, pair: Pair) -> Bool {
  opaque
  placed = placement_of(pair)
  has_its_corners(design, placed, pair.corners)
    and pair.worst_deviation_pf.units == worst_deviation(design, placed)
    and identical(pair.worst_gain_margin, worst_margin(design, placed))
    and identical(pair.worst_start_ratio, worst_start_ratio(design, placed))
    and pair.limit.usage == worst_usage(design, placed)
    and is_the_limit(design, pair.corners, pair.limit)
    and are_the_failures(design, placed, pair.corners, pair.failures)
}

// Every corner is there once, in order, with the right figures.
pub spec fn has_its_corners(design: Design, placed: Placement, corners: [Corner]) -> Bool {
  corners.size == 4 * stray_ends(design) * gm_ends(design) and every i, corner in corners {
    is_at(design, ends_of(corner), i) and is_corner(design, placed, corner)
  }
}

// The corner has an end for just the inputs that are ranges, and comes at `index` in the order.
pub spec fn is_at(design: Design, ends: Ends, index: Int) -> Bool {
  (ends.stray is none) == (stray_ends(design) == 1)
    and (ends.gm is none) == (gm_ends(design) == 1)
    and position(design, ends) == index
}

// Corners are ordered by C1's end, then C2's, the stray's and the transconductance's.
spec fn position(design: Design, ends: Ends) -> Int {
  parts = 2 * rank(ends.c1) + rank(ends.c2)
  with_stray = if stray_ends(design) == 2 { 2 * parts + rank(ends.stray) } else { parts }
  if gm_ends(design) == 2 { 2 * with_stray + rank(ends.gm) } else { with_stray }
}

spec fn rank(end: End?) -> Int {
  if end == :high { 1 } else { 0 }
}

spec fn stray_ends(design: Design) -> Int {
  if rules.stray_at(design, :low) < rules.stray_at(design, :high) { 2 } else { 1 }
}

spec fn gm_ends(design: Design) -> Int {
  if rules.gm_at(design, :low) < rules.gm_at(design, :high) { 2 } else { 1 }
}

pub spec fn placement_of(pair: Pair) -> Placement { Placement { c1: pair.c1, c2: pair.c2 } }

pub spec fn ends_of(corner: Corner) -> Ends {
  Ends { c1: corner.c1, c2: corner.c2, stray: corner.stray, gm: corner.gm }
}

pub spec fn is_corner(design: Design, placed: Placement, corner: Corner) -> Bool {
  circuit = rules.circuit_at(design, placed, ends_of(corner))
  corner.load_pf.units == rules.load(circuit)
    and rules.is_gain_margin(circuit, corner.gain_margin)
    and identical(corner.gain_margin, circuit.gain_margin())
    and rules.is_start_ratio(circuit, corner.gain_margin, corner.start_ratio)
    and identical(corner.start_ratio, circuit.start_ratio())
}

// No corner uses more of any allowance than the limit does of its own. A tie goes to the gain, and
// then to the start ratio, and the corner is the first that has the requirement's worst figure.
pub spec fn is_the_limit(design: Design, corners: [Corner], limit: Limit) -> Bool {
  opaque
  limit.usage == usage(design, limit.corner, limit.requirement)
    and (every corner in corners {
      usage(design, corner, :load) <= limit.usage
        and usage(design, corner, :gain_margin) <= limit.usage
        and usage(design, corner, :start_ratio) <= limit.usage
        and (limit.requirement == :gain_margin or usage(design, corner, :gain_margin) < limit.usage)
        and (limit.requirement != :load or usage(design, corner, :start_ratio) < limit.usage)
    })
    and is_first_worst(design, corners, limit.requirement, limit.corner)
}

// Just the requirements that aren't met are listed, once each and in order, at their worst corners.
pub spec fn are_the_failures(
  design: Design,
  placed: Placement,
  corners: [Corner],
  failures: [Failure],
) -> Bool {
  opaque
  (every requirement: Requirement {
    is_named(failures, requirement) == not meets(design, placed, requirement)
  })
    and (every i in 1..failures.size {
      turn(failures[i - 1].requirement) < turn(failures[i].requirement)
    })
    and every failure in failures {
      is_first_worst(design, corners, failure.requirement, failure.corner)
    }
}

pub spec fn is_named(failures: [Failure], requirement: Requirement) -> Bool {
  any failure in failures { failure.requirement == requirement }
}

spec fn turn(requirement: Requirement) -> Int {
  match requirement {
    :gain_margin => 1
    :start_ratio => 2
    :load => 3
  }
}

// No corner has a worse figure for the requirement than `worst`, and no earlier one is as bad.
pub spec fn is_first_worst(
  design: Design,
  corners: [Corner],
  requirement: Requirement,
  worst: Corner,
) -> Bool {
  (every corner in corners { not is_worse(design, requirement, corner, worst) })
    and corners.first_where(corner => not is_worse(design, requirement, worst, corner)) == worst
}

pub spec fn is_worse(design: Design, requirement: Requirement, a: Corner, b: Corner) -> Bool {
  match requirement {
    :load => deviation(design, a.load_pf.units) > deviation(design, b.load_pf.units)
    :gain_margin => a.gain_margin < b.gain_margin
    :start_ratio => a.start_ratio < b.start_ratio
  }
}

// A margin or a start ratio. One of -0.0 would have the least usage, and not the most.
pub spec fn is_figure(figure: F64) -> Bool { 0.0 <= figure < 1e52 and not identical(figure, -0.0) }

// In steps of 0.001 pF.
pub spec fn worst_deviation(design: Design, placed: Placement) -> Int {
  opaque

  claim 0 <= result <= 400_000_000_000_000
  claim every ends: Ends { deviation_at(design, placed, ends) <= result }
  claim any ends: Ends { deviation_at(design, placed, ends) == result }

  most(ends => deviation_at(design, placed, ends))
}

pub spec fn worst_margin(design: Design, placed: Placement) -> F64 {
  opaque

  claim is_figure(result)
  claim every ends: Ends { result <= margin_at(design, placed, ends) }
  claim any ends: Ends { identical(margin_at(design, placed, ends), result) }

  least(ends => margin_at(design, placed, ends))
}

pub spec fn worst_start_ratio(design: Design, placed: Placement) -> F64 {
  opaque

  claim is_figure(result)
  claim every ends: Ends { result <= ratio_at(design, placed, ends) }
  claim any ends: Ends { identical(ratio_at(design, placed, ends), result) }

  least(ends => ratio_at(design, placed, ends))
}

// The largest share of an allowance that any corner uses.
pub spec fn worst_usage(design: Design, placed: Placement) -> F64 {
  opaque

  claim result >= 0.0

  max(
    load_usage(design, worst_deviation(design, placed)),
    max(5.0 / worst_margin(design, placed), 1.0 / worst_start_ratio(design, placed)),
  )
}

pub spec fn usage(design: Design, corner: Corner, requirement: Requirement) -> F64 {
  match requirement {
    :load => load_usage(design, deviation(design, corner.load_pf.units))
    :gain_margin => 5.0 / corner.gain_margin
    :start_ratio => 1.0 / corner.start_ratio
  }
}

pub spec fn load_usage(design: Design, off: Int) -> F64 {
  F64(off) / F64(design.allowed_deviation_pf.units)
}

pub spec fn deviation(design: Design, load: Int) -> Int {
  (load - design.crystal.target_load_pf.units).abs()
}

pub spec fn deviation_at(design: Design, placed: Placement, ends: Ends) -> Int {
  opaque

  claim 0 <= result <= 400_000_000_000_000

  deviation(design, rules.load(rules.circuit_at(design, placed, ends)))
}

pub spec fn margin_at(design: Design, placed: Placement, ends: Ends) -> F64 {
  opaque

  claim is_figure(result)

  rules.circuit_at(design, placed, ends).gain_margin()
}

pub spec fn ratio_at(design: Design, placed: Placement, ends: Ends) -> F64 {
  opaque

  claim is_figure(result)

  rules.circuit_at(design, placed, ends).start_ratio()
}

// The largest figure of all sixteen corners. Without a range, some of those are the same circuit.
spec fn most(figure: fn(Ends) -> Int) -> Int {
  over_ends(c1 => over_ends(c2 => over_ends(stray => over_ends(gm => figure(Ends {
    c1,
    c2,
    stray,
    gm,
  })))))
}

spec fn least(figure: fn(Ends) -> F64) -> F64 {
  under_ends(c1 => under_ends(c2 => under_ends(stray => under_ends(gm => figure(Ends {
    c1,
    c2,
    stray,
    gm,
  })))))
}

spec fn over_ends(figure: fn(End) -> Int) -> Int { max(figure(:low), figure(:high)) }
spec fn under_ends(figure: fn(End) -> F64) -> F64 { min(figure(:low), figure(:high)) }
