// What a pair has to report, for claims to use. A margin and a start ratio are floats, so their
// exact bits come from `circuit.gain_margin` and `circuit.start_ratio`, whose own claims say that
// they're right. No other code is called.

part figures_lemmas

import ./boards { Design }
import ./capacitor { Capacitor, End }
import ./circuit
import ./pair { Corner, Pair, Requirement }
import ./rules

// The parts meet all three requirements exactly, and their reported start ratio shows it too.
pub spec fn qualifies(design: Design, c1: Capacitor, c2: Capacitor) -> Bool {
  opaque
  rules.works_at_every_corner(design, c1, c2) and worst_start_ratio(design, c1, c2) > 1.0
}

// Everything that `pair` says about its two parts is true.
pub spec fn is_accurate(design: Design, pair: Pair) -> Bool {
  opaque
  is_corner(design, pair, pair.corners[0], :low, :low)
    and is_corner(design, pair, pair.corners[1], :low, :high)
    and is_corner(design, pair, pair.corners[2], :high, :low)
    and is_corner(design, pair, pair.corners[3], :high, :high)
    and pair.worst_deviation_pf.units == worst_deviation(design, pair.c1, pair.c2)
    and identical(pair.worst_gain_margin, worst_margin(design, pair.c1, pair.c2))
    and identical(pair.worst_start_ratio, worst_start_ratio(design, pair.c1, pair.c2))
    and pair.limit.usage == worst_usage(design, pair.c1, pair.c2)
    and names_its_limit(design, pair)
}

spec fn is_corner(design: Design, pair: Pair, corner: Corner, end1: End, end2: End) -> Bool {
  actual1 = actual(pair.c1, end1)
  actual2 = actual(pair.c2, end2)
  corner.c1 == end1
    and corner.c2 == end2
    and corner.load_pf.units == rules.load(rules.board_of(design), actual1, actual2)
    and rules.is_gain_margin(rules.board_of(design), actual1, actual2, corner.gain_margin)
    and identical(corner.gain_margin, circuit.gain_margin(rules.board_of(design), actual1, actual2))
    and rules.is_start_ratio(
      rules.board_of(design),
      actual1,
      actual2,
      corner.gain_margin,
      corner.start_ratio,
    )
    and identical(corner.start_ratio, circuit.start_ratio(rules.board_of(design), actual1, actual2))
}

// No corner uses more of any allowance than the limit does of its own. A tie goes to the gain, and
// then to the start ratio, and the corner is the first that has the requirement's worst figure.
pub spec fn names_its_limit(design: Design, pair: Pair) -> Bool {
  opaque
  limit = pair.limit
  limit.usage == usage(design, limit.corner, limit.requirement)
    and (every corner in pair.corners {
      usage(design, corner, :load) <= limit.usage
        and usage(design, corner, :gain_margin) <= limit.usage
        and usage(design, corner, :start_ratio) <= limit.usage
        and (limit.requirement == :gain_margin or usage(design, corner, :gain_margin) < limit.usage)
        and (limit.requirement != :load or usage(design, corner, :start_ratio) < limit.usage)
    })
    and pair.corners.first_where(corner => is_worst(design, pair, corner)) == limit.corner
}

spec fn is_worst(design: Design, pair: Pair, corner: Corner) -> Bool {
  match pair.limit.requirement {
    :load => deviation(design, corner.load_pf.units) == pair.worst_deviation_pf.units
    :gain_margin => corner.gain_margin == pair.worst_gain_margin
    :start_ratio => corner.start_ratio == pair.worst_start_ratio
  }
}

// In steps of 0.001 pF.
pub spec fn worst_deviation(design: Design, c1: Capacitor, c2: Capacitor) -> Int {
  opaque

  claim 0 <= result <= 400_000_000_000_000

  max(
    max(deviation_at(design, c1, :low, c2, :low), deviation_at(design, c1, :low, c2, :high)),
    max(deviation_at(design, c1, :high, c2, :low), deviation_at(design, c1, :high, c2, :high)),
  )
}

pub spec fn worst_margin(design: Design, c1: Capacitor, c2: Capacitor) -> F64 {
  opaque

  claim is_figure(result)

  min(
    min(margin_at(design, c1, :low, c2, :low), margin_at(design, c1, :low, c2, :high)),
    min(margin_at(design, c1, :high, c2, :low), margin_at(design, c1, :high, c2, :high)),
  )
}

pub spec fn worst_start_ratio(design: Design, c1: Capacitor, c2: Capacitor) -> F64 {
  opaque

  claim is_figure(result)

  min(
    min(ratio_at(design, c1, :low, c2, :low), ratio_at(design, c1, :low, c2, :high)),
    min(ratio_at(design, c1, :high, c2, :low), ratio_at(design, c1, :high, c2, :high)),
  )
}

// The largest share of an allowance that any corner uses.
pub spec fn worst_usage(design: Design, c1: Capacitor, c2: Capacitor) -> F64 {
  opaque

  claim result >= 0.0

  max(
    load_usage(design, worst_deviation(design, c1, c2)),
    max(5.0 / worst_margin(design, c1, c2), 1.0 / worst_start_ratio(design, c1, c2)),
  )
}

pub spec fn usage(design: Design, corner: Corner, requirement: Requirement) -> F64 {
  match requirement {
    :load => load_usage(design, deviation(design, corner.load_pf.units))
    :gain_margin => 5.0 / corner.gain_margin
    :start_ratio => 1.0 / corner.start_ratio
  }
}

spec fn load_usage(design: Design, off: Int) -> F64 {
  F64(off) / F64(design.allowed_deviation_pf.units)
}

spec fn deviation(design: Design, load: Int) -> Int {
  (load - design.crystal.target_load_pf.units).abs()
}

spec fn deviation_at(design: Design, c1: Capacitor, end1: End, c2: Capacitor, end2: End) -> Int {
  deviation(design, rules.load(rules.board_of(design), actual(c1, end1), actual(c2, end2)))
}

spec fn margin_at(design: Design, c1: Capacitor, end1: End, c2: Capacitor, end2: End) -> F64 {
  circuit.gain_margin(rules.board_of(design), actual(c1, end1), actual(c2, end2))
}

spec fn ratio_at(design: Design, c1: Capacitor, end1: End, c2: Capacitor, end2: End) -> F64 {
  circuit.start_ratio(rules.board_of(design), actual(c1, end1), actual(c2, end2))
}

spec fn actual(part: Capacitor, end: End) -> Int {
  if end is :low { rules.lowest(part) } else { rules.highest(part) }
}
