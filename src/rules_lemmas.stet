// Why the corners are enough, when the order of C1 and C2 doesn't matter, and what rounding keeps.

part of rules

pub proof fn order_is_ignored(design: Design, placed: Placement) {
  require has_same_pins(design)

  claim works_at_every_corner(design, placed) == works_at_every_corner(design, swapped(placed))

  // Each corner of one order is a corner of the other.
  prove every ends: Ends {
    works_at_corner(design, placed, ends)
        == works_at_corner(design, swapped(placed), swapped_ends(ends))
      and works_at_corner(design, swapped(placed), ends)
        == works_at_corner(design, placed, swapped_ends(ends))
  } by {
    can_swap(circuit_at(design, placed, ends), design.allowed_deviation_pf)
  }
}

pub spec fn swapped_ends(ends: Ends) -> Ends { Ends { ..ends, c1: ends.c2, c2: ends.c1 } }

pub proof fn corners_are_enough(design: Design, placed: Placement) {
  require works_at_every_corner(design, placed)

  claim works_across_tolerances(design, placed)

  allowed = design.allowed_deviation_pf
  prove every circuit: Circuit {
    if allows(design, placed, circuit) { works_at(circuit, allowed) }
  } by {
    // The parts and pins may be anywhere, with the stray and gm at any of their ends.
    works_inside(design, placed, circuit, :low, :low)
    works_inside(design, placed, circuit, :low, :high)
    works_inside(design, placed, circuit, :high, :low)
    works_inside(design, placed, circuit, :high, :high)

    // Move the stray with gm at each end, and then gm from one end to the other.
    (least, most) = (stray_at(design, :low), stray_at(design, :high))
    (weakest, strongest) = (gm_at(design, :low), gm_at(design, :high))
    stray_between(with_gm(circuit, weakest), allowed, least, most)
    stray_between(with_gm(circuit, strongest), allowed, least, most)  // and at the other end
    gm_between(circuit, allowed, weakest, strongest)
  }
}

proof fn works_inside(design: Design, placed: Placement, circuit: Circuit, stray: End, gm: End) {
  spec allowed = design.allowed_deviation_pf
  spec moved = with_stray(with_gm(circuit, gm_at(design, gm)), stray_at(design, stray))

  require works_at_every_corner(design, placed), allows(design, placed, circuit)

  claim works_at(moved, allowed)

  // The parts and pins make a box, which works at its four corners.
  prove works_at_corner(design, placed, Ends { c1: :low, c2: :low, stray, gm })
  prove works_at_corner(design, placed, Ends { c1: :low, c2: :high, stray, gm })
  prove works_at_corner(design, placed, Ends { c1: :high, c2: :low, stray, gm })
  prove works_at_corner(design, placed, Ends { c1: :high, c2: :high, stray, gm })

  // Move C1 along two edges of the box, and then C2 from one edge to the other.
  low = circuit_at(design, placed, Ends { c1: :low, c2: :low, stray, gm })
  high = circuit_at(design, placed, Ends { c1: :high, c2: :high, stray, gm })
  c1_between(with_c2(moved, low.c2), allowed, low.c1, high.c1)
  c1_between(with_c2(moved, high.c2), allowed, low.c1, high.c1)
  c2_between(moved, allowed, low.c2, high.c2)
}

spec fn with_c1(circuit: Circuit, c1: Quanta) -> Circuit { Circuit { ..circuit, c1 } }
spec fn with_c2(circuit: Circuit, c2: Quanta) -> Circuit { Circuit { ..circuit, c2 } }

spec fn with_stray(circuit: Circuit, stray_pf: Capacitance) -> Circuit {
  Circuit { ..circuit, stray_pf }
}

spec fn with_gm(circuit: Circuit, gm: Transconductance) -> Circuit {
  Circuit { ..circuit, transconductance_ma_per_v: gm }
}

pub spec fn mirrored(circuit: Circuit) -> Circuit {
  Circuit { ..circuit, c1: circuit.c2, c2: circuit.c1 }
}

// The load grows with the stray, and the other two figures fall.
proof fn stray_between(
  circuit: Circuit,
  allowed: Capacitance,
  low: Capacitance,
  high: Capacitance,
) {
  require low <= circuit.stray_pf <= high
  require works_at(with_stray(circuit, low), allowed), works_at(with_stray(circuit, high), allowed)

  claim works_at(circuit, allowed)

  // Each bound on the load is linear in the stray.
  line_between(circuit.c1 + circuit.c2, low.units, circuit.stray_pf.units, high.units)
  less_stray_is_safe(circuit, high)
}

pub proof fn less_stray_is_safe(circuit: Circuit, stray_pf: Capacitance) {
  spec more = with_stray(circuit, stray_pf)

  require circuit.stray_pf <= stray_pf

  claim if margin_is_above_five(more) { margin_is_above_five(circuit) }
  claim if start_ratio_is_above_one(more) { start_ratio_is_above_one(circuit) }

  (a, b, gm) = (circuit.c1, circuit.c2, circuit.transconductance_ma_per_v.units)
  (across, across_more) = (shunt_and_stray(circuit), shunt_and_stray(more))
  square_grows(loss(circuit.crystal), a * b + across * (a + b), a * b + across_more * (a + b))
  square_grows(circuit.crystal.motional_resistance_ohms.units, gm * across, gm * across_more)
}

// The load doesn't depend on gm, and the margin grows with it. For the start ratio, the gain that's
// needed is convex in gm, and what's offered is linear.
proof fn gm_between(
  circuit: Circuit,
  allowed: Capacitance,
  low: Transconductance,
  high: Transconductance,
) {
  spec gm = circuit.transconductance_ma_per_v

  require low <= gm <= high
  require works_at(with_gm(circuit, low), allowed), works_at(with_gm(circuit, high), allowed)

  claim works_at(circuit, allowed)

  more_gm_keeps_the_margin(circuit, low)
  (square, linear) = gm_terms(circuit)
  is_quadratic_in_gm(with_gm(circuit, low), square, linear)
  is_quadratic_in_gm(circuit, square, linear)
  is_quadratic_in_gm(with_gm(circuit, high), square, linear)
  parabola_between(square, linear, low.units, gm.units, high.units)

  prove start_ratio_is_above_one(circuit)
}

// The factors of gm² and of gm in Rm (gm C3)² - gm C1 C2.
spec fn gm_terms(circuit: Circuit) -> (Int, Int) {
  (product, across) = (circuit.c1 * circuit.c2, shunt_and_stray(circuit))
  (
    circuit.crystal.motional_resistance_ohms.units * (across * across)
      * 100_000_000_000_000_000_000_000_000_000_000_000_000,
    -product * 10_000_000_000_000_000_000_000_000 * 10_000_000_000_000_000_000_000_000,
  )
}

proof fn is_quadratic_in_gm(circuit: Circuit, square: Int, linear: Int) {
  require (square, linear) == gm_terms(circuit)

  spec gm = circuit.transconductance_ma_per_v

  claim feedthrough(circuit) - drive(gm) * (circuit.c1 * circuit.c2)
    == square * gm.units * gm.units + linear * gm.units
}

pub proof fn more_gm_keeps_the_margin(circuit: Circuit, less: Transconductance) {
  require less <= circuit.transconductance_ma_per_v

  claim if margin_is_above_five(with_gm(circuit, less)) { margin_is_above_five(circuit) }

  mul_monotonic(drive(less), drive(circuit.transconductance_ma_per_v), circuit.c1 * circuit.c2)
}

proof fn can_swap(circuit: Circuit, allowed: Capacitance) {
  claim works_at(circuit, allowed) == works_at(mirrored(circuit), allowed)
}

proof fn c1_between(circuit: Circuit, allowed: Capacitance, low: Quanta, high: Quanta) {
  require low <= circuit.c1 <= high
  require works_at(with_c1(circuit, low), allowed), works_at(with_c1(circuit, high), allowed)

  claim works_at(circuit, allowed)

  load_between(circuit, allowed, low, high)
  gain_between(circuit, 5, 0, low, high)                     // the margin
  gain_between(circuit, 1, feedthrough(circuit), low, high)  // the start ratio
}

// C2 is the C1 of the mirrored circuit.
proof fn c2_between(circuit: Circuit, allowed: Capacitance, low: Quanta, high: Quanta) {
  require low <= circuit.c2 <= high
  require works_at(with_c2(circuit, low), allowed), works_at(with_c2(circuit, high), allowed)

  claim works_at(circuit, allowed)

  can_swap(with_c2(circuit, low), allowed)
  can_swap(with_c2(circuit, high), allowed)
  c1_between(mirrored(circuit), allowed, low, high)
  can_swap(circuit, allowed)  // Mirror it back.
}

// With C2 fixed, each bound on the load is linear in C1.
proof fn load_between(circuit: Circuit, allowed: Capacitance, low: Quanta, high: Quanta) {
  require low <= circuit.c1 <= high
  require load_is_allowed(with_c1(circuit, low), allowed)
  require load_is_allowed(with_c1(circuit, high), allowed)

  claim load_is_allowed(circuit, allowed)

  ideal = (circuit.crystal.target_load_pf.units - circuit.stray_pf.units) * 10_000
  room = allowed.units * 10_000
  line_between(circuit.c2 - (ideal - room), low, circuit.c1, high)  // the lower bound
  line_between(circuit.c2 - (ideal + room), low, circuit.c1, high)  // the upper bound
}

// gm C1 C2 > extra + factor ω² Rm (C1 C2 + C3 (C1 + C2))², which is the form of both the margin's
// rule and the start ratio's.
spec fn has_gain_for(circuit: Circuit, factor: Int, extra: Int) -> Bool {
  (c1, c2) = (circuit.c1, circuit.c2)
  coupling = c1 * c2 + shunt_and_stray(circuit) * (c1 + c2)
  drive(circuit.transconductance_ma_per_v) * (c1 * c2)
    > extra + factor * (loss(circuit.crystal) * (coupling * coupling))
}

// With C2 fixed, the gain that's needed is convex in C1, and what's offered is linear.
proof fn gain_between(circuit: Circuit, factor: Int, extra: Int, low: Quanta, high: Quanta) {
  require factor >= 0, low <= circuit.c1 <= high
  require has_gain_for(with_c1(circuit, low), factor, extra)
  require has_gain_for(with_c1(circuit, high), factor, extra)

  claim has_gain_for(circuit, factor, extra)

  across = shunt_and_stray(circuit)
  slope = circuit.c2 + across
  offset = across * circuit.c2
  offered = drive(circuit.transconductance_ma_per_v) * circuit.c2
  k = factor * loss(circuit.crystal)
  prove k >= 0
  parabola_between(k * (slope * slope), 2 * k * slope * offset - offered, low, circuit.c1, high)
}

proof fn line_between(slope: Int, low: Int, x: Int, high: Int) {
  require low <= x <= high

  claim slope * low <= slope * x <= slope * high or slope * high <= slope * x <= slope * low
}

proof fn square_grows(factor: Int, less: Int, more: Int) {
  require 0 <= factor, 0 <= less <= more

  claim factor * (less * less) <= factor * (more * more)
}

proof fn parabola_between(a: Int, b: Int, low: Int, x: Int, high: Int) {
  require a >= 0, low <= x <= high

  claim a * x * x + b * x <= a * low * low + b * low
    or a * x * x + b * x <= a * high * high + b * high

  mul_monotonic(x + low, x + high, a)
  if a * (x + low) + b <= 0 {
    mul_nonnegative(x - low, -(a * (x + low) + b))
  } else {
    mul_nonnegative(high - x, a * (x + high) + b)
  }
}

pub proof fn quotients_are_close(top: F64, bottom: F64, other: F64) {
  require 1e-42 <= top <= 1e36, 1e-15 <= bottom <= 1e42, 1e-16 <= other <= 1e43
  require (bottom - other).abs() <= bottom * 1e-13

  claim (top / bottom - top / other).abs() <= top / bottom * 1e-12 + 1e-30
}

pub proof fn ratios_are_close(margin: F64, scale: F64, share: F64, other: F64) {
  require 0.0 <= margin <= 1e52, 1e-18 <= scale <= 2e21, 0.0 <= share <= 6e6, 0.0 <= other <= 7e6
  require (share - other).abs() <= share * 1e-13 + 1e-40

  spec x = scale * share
  spec y = scale * other
  spec ratio = margin / (1.0 + x * x)

  claim (ratio - margin / (1.0 + y * y)).abs() <= ratio * 1e-12 + 1e-30

  squares_are_close(x, y)
  dividing_keeps_close(margin, 1.0 + x * x, 1.0 + y * y)
}

proof fn squares_are_close(x: F64, y: F64) {
  require 0.0 <= x <= 2e28, 0.0 <= y <= 2e28, (x - y).abs() <= x * 1.1e-13 + 1e-18

  claim ((1.0 + x * x) - (1.0 + y * y)).abs() <= (1.0 + x * x) * 4e-13
}

proof fn dividing_keeps_close(top: F64, bottom: F64, other: F64) {
  require 0.0 <= top <= 1e52, 1.0 <= bottom <= 1e57, 1.0 <= other <= 1e57
  require (bottom - other).abs() <= bottom * 4e-13

  claim (top / bottom - top / other).abs() <= top / bottom * 1e-12 + 1e-30
}

pub proof fn rounding_keeps_a_load_allowed(circuit: Circuit, allowed: Capacitance) {
  spec off = (load(circuit) - circuit.crystal.target_load_pf.units).abs()

  claim (off <= allowed.units) == load_is_allowed(circuit, allowed)
}
