// Why the corners are enough, when the order of C1 and C2 doesn't matter, and what rounding keeps.

part of rules

pub proof fn order_is_ignored(design: Design, c1: Capacitor, c2: Capacitor) {
  require has_same_pins(design)

  claim works_at_every_corner(design, c1, c2) == works_at_every_corner(design, c2, c1)

  // Each corner of one order is a corner of the other.
  prove every ends: Ends {
    works_at_corner(design, c1, c2, ends) == works_at_corner(design, c2, c1, swapped(ends))
      and works_at_corner(design, c2, c1, ends) == works_at_corner(design, c1, c2, swapped(ends))
  } by {
    can_swap(
      board_at(design, ends.stray, ends.gm),
      input_at(design, c1, ends.c1),
      output_at(design, c2, ends.c2),
    )
  }
}

pub spec fn swapped(ends: Ends) -> Ends { Ends { ..ends, c1: ends.c2, c2: ends.c1 } }

pub proof fn corners_are_enough(design: Design, c1: Capacitor, c2: Capacitor) {
  require works_at_every_corner(design, c1, c2)

  claim works_across_tolerances(design, c1, c2)

  prove every board: Board {
    every a in input_at(design, c1, :low)..=input_at(design, c1, :high) {
      every b in output_at(design, c2, :low)..=output_at(design, c2, :high) {
        if allows(design, board) { works_at(board, a, b) }
      }
    }
  } by {
    // The parts and pins may be anywhere on each of the four extreme boards.
    works_inside(design, c1, c2, :low, :low, a, b)
    works_inside(design, c1, c2, :low, :high, a, b)
    works_inside(design, c1, c2, :high, :low, a, b)
    works_inside(design, c1, c2, :high, :high, a, b)

    // Move the stray with gm at each end, and then gm from one end to the other.
    weakest = board_with(design, board.stray_pf, gm_at(design, :low))
    strongest = board_with(design, board.stray_pf, gm_at(design, :high))
    stray_between(board_at(design, :low, :low), weakest, board_at(design, :high, :low), a, b)
    stray_between(board_at(design, :low, :high), strongest, board_at(design, :high, :high), a, b)
    gm_between(weakest, board, strongest, a, b)
  }
}

proof fn works_inside(
  design: Design,
  c1: Capacitor,
  c2: Capacitor,
  stray: End,
  gm: End,
  a: Int,
  b: Int,
) {
  spec board = board_at(design, stray, gm)

  require works_at_every_corner(design, c1, c2)
  require input_at(design, c1, :low) <= a <= input_at(design, c1, :high)
  require output_at(design, c2, :low) <= b <= output_at(design, c2, :high)

  claim works_at(board, a, b)

  prove works_at_corner(design, c1, c2, Ends { c1: :low, c2: :low, stray, gm })
  prove works_at_corner(design, c1, c2, Ends { c1: :low, c2: :high, stray, gm })
  prove works_at_corner(design, c1, c2, Ends { c1: :high, c2: :low, stray, gm })
  prove works_at_corner(design, c1, c2, Ends { c1: :high, c2: :high, stray, gm })

  // Move C1 along two edges of the box, and then C2 from one edge to the other.
  (low1, high1) = (input_at(design, c1, :low), input_at(design, c1, :high))
  (low2, high2) = (output_at(design, c2, :low), output_at(design, c2, :high))
  works_between(board, low1, a, high1, low2)
  works_between(board, low1, a, high1, high2)
  works_between(board, low2, b, high2, a)
}

spec fn has_more_stray(board: Board, more: Board) -> Bool {
  more == Board { ..board, stray_pf: more.stray_pf } and board.stray_pf <= more.stray_pf
}

spec fn has_more_gm(board: Board, more: Board) -> Bool {
  gm = more.transconductance_ma_per_v
  more == Board { ..board, transconductance_ma_per_v: gm } and board.transconductance_ma_per_v <= gm
}

// The load grows with the stray, and the other two figures fall.
proof fn stray_between(low: Board, board: Board, high: Board, a: Int, b: Int) {
  require 0 <= a, 0 <= b, has_more_stray(low, board), has_more_stray(board, high)
  require works_at(low, a, b), works_at(high, a, b)

  claim works_at(board, a, b)

  // Each bound on the load is linear in the stray.
  line_between(a + b, low.stray_pf.units, board.stray_pf.units, high.stray_pf.units)
  less_stray_is_safe(board, high, a, b)
}

pub proof fn less_stray_is_safe(board: Board, more: Board, a: Int, b: Int) {
  require 0 <= a, 0 <= b, has_more_stray(board, more)

  claim if margin_is_above_five(more, a, b) { margin_is_above_five(board, a, b) }
  claim if start_ratio_is_above_one(more, a, b) { start_ratio_is_above_one(board, a, b) }

  (across, across_more) = (shunt_and_stray(board), shunt_and_stray(more))
  gm = board.transconductance_ma_per_v.units
  prove loss(board) == loss(more) and loss(board) >= 0 and drive(board) == drive(more)
  square_grows(loss(board), a * b + across * (a + b), a * b + across_more * (a + b))
  square_grows(board.crystal.motional_resistance_ohms.units, gm * across, gm * across_more)
}

// The load doesn't depend on gm, and the margin grows with it. For the start ratio, the gain that's
// needed is convex in gm, and what's offered is linear.
proof fn gm_between(low: Board, board: Board, high: Board, a: Int, b: Int) {
  require 0 <= a, 0 <= b, has_more_gm(low, board), has_more_gm(board, high)
  require works_at(low, a, b), works_at(high, a, b)

  claim works_at(board, a, b)

  more_gm_keeps_the_margin(low, board, a, b)
  prove loss(low) == loss(board) and loss(high) == loss(board)
  (square, linear) = gm_terms(board, a * b)
  is_quadratic_in_gm(low, a * b, square, linear)
  is_quadratic_in_gm(board, a * b, square, linear)
  is_quadratic_in_gm(high, a * b, square, linear)
  parabola_between(
    square, linear, low.transconductance_ma_per_v.units, board.transconductance_ma_per_v.units,
    high.transconductance_ma_per_v.units,
  )

  prove start_ratio_is_above_one(board, a, b)
}

// The factors of gm² and of gm in Rm (gm C3)² - gm C1 C2.
spec fn gm_terms(board: Board, product: Int) -> (Int, Int) {
  across = shunt_and_stray(board)
  (
    board.crystal.motional_resistance_ohms.units * (across * across)
      * 100_000_000_000_000_000_000_000_000_000_000_000_000,
    -product * 10_000_000_000_000_000_000_000_000 * 10_000_000_000_000_000_000_000_000,
  )
}

proof fn is_quadratic_in_gm(board: Board, product: Int, square: Int, linear: Int) {
  require (square, linear) == gm_terms(board, product)

  spec gm = board.transconductance_ma_per_v.units

  claim feedthrough(board) - drive(board) * product == square * gm * gm + linear * gm
}

pub proof fn more_gm_keeps_the_margin(board: Board, more: Board, a: Int, b: Int) {
  require 0 <= a, 0 <= b, has_more_gm(board, more)

  claim if margin_is_above_five(board, a, b) { margin_is_above_five(more, a, b) }

  prove loss(board) == loss(more)

  mul_monotonic(drive(board), drive(more), a * b)
}

proof fn can_swap(board: Board, a: Int, b: Int) {
  claim works_at(board, a, b) == works_at(board, b, a)
}

proof fn works_between(board: Board, low: Int, x: Int, high: Int, other: Int) {
  require 0 <= low <= x <= high, 0 <= other
  require works_at(board, low, other), works_at(board, high, other)

  claim works_at(board, x, other)

  load_between(board, low, x, high, other)
  margin_between(board, low, x, high, other)
  start_between(board, low, x, high, other)
}

// With the other capacitor fixed, each bound on the load is linear in x.
proof fn load_between(board: Board, low: Int, x: Int, high: Int, other: Int) {
  require 0 <= low <= x <= high, 0 <= other
  require load_is_allowed(board, low, other), load_is_allowed(board, high, other)

  claim load_is_allowed(board, x, other)

  ideal = (board.crystal.target_load_pf.units - board.stray_pf.units) * 10_000
  allowed = board.allowed_deviation_pf.units * 10_000
  line_between(other - (ideal - allowed), low, x, high)  // the lower bound
  line_between(other - (ideal + allowed), low, x, high)  // the upper bound
}

// With the other capacitor fixed, the gain that's needed is convex in x, and what's offered is
// linear.
proof fn margin_between(board: Board, low: Int, x: Int, high: Int, other: Int) {
  require low <= x <= high
  require margin_is_above_five(board, low, other), margin_is_above_five(board, high, other)

  claim margin_is_above_five(board, x, other)

  across = shunt_and_stray(board)
  slope = other + across
  offset = across * other
  k = 5 * loss(board)
  prove k >= 0
  parabola_between(k * (slope * slope), 2 * k * slope * offset - drive(board) * other, low, x, high)
}

// The same goes for the start ratio, since its extra term doesn't depend on x.
proof fn start_between(board: Board, low: Int, x: Int, high: Int, other: Int) {
  require low <= x <= high
  require start_ratio_is_above_one(board, low, other)
  require start_ratio_is_above_one(board, high, other)

  claim start_ratio_is_above_one(board, x, other)

  across = shunt_and_stray(board)
  slope = other + across
  offset = across * other
  k = loss(board)
  prove k >= 0
  parabola_between(k * (slope * slope), 2 * k * slope * offset - drive(board) * other, low, x, high)
}

proof fn line_between(slope: Int, low: Int, x: Int, high: Int) {
  require low <= x <= high

  claim slope * low <= slope * x <= slope * high or slope * high <= slope * x <= slope * low
}

proof fn square_grows(factor: Int, less: Int, more: Int) {
  require 0 <= factor, 0 <= less <= more

  claim factor * (less * less) <= factor * (more * more)
}

proof fn parabola_between(a: Int, b: Int, low: Int, x: Int, high: Int) {
  require a >= 0, low <= x <= high

  claim a * x * x + b * x <= a * low * low + b * low
    or a * x * x + b * x <= a * high * high + b * high

  mul_monotonic(x + low, x + high, a)
  if a * (x + low) + b <= 0 {
    mul_nonnegative(x - low, -(a * (x + low) + b))
  } else {
    mul_nonnegative(high - x, a * (x + high) + b)
  }
}

pub proof fn quotients_are_close(top: F64, bottom: F64, other: F64) {
  require 1e-42 <= top <= 1e36, 1e-15 <= bottom <= 1e42, 1e-16 <= other <= 1e43
  require (bottom - other).abs() <= bottom * 1e-13

  claim (top / bottom - top / other).abs() <= top / bottom * 1e-12 + 1e-30
}

pub proof fn ratios_are_close(margin: F64, scale: F64, share: F64, other: F64) {
  require 0.0 <= margin <= 1e52, 1e-18 <= scale <= 2e21, 0.0 <= share <= 6e6, 0.0 <= other <= 7e6
  require (share - other).abs() <= share * 1e-13 + 1e-40

  spec x = scale * share
  spec y = scale * other
  spec ratio = margin / (1.0 + x * x)

  claim (ratio - margin / (1.0 + y * y)).abs() <= ratio * 1e-12 + 1e-30

  squares_are_close(x, y)
  dividing_keeps_close(margin, 1.0 + x * x, 1.0 + y * y)
}

proof fn squares_are_close(x: F64, y: F64) {
  require 0.0 <= x <= 2e28, 0.0 <= y <= 2e28, (x - y).abs() <= x * 1.1e-13 + 1e-18

  claim ((1.0 + x * x) - (1.0 + y * y)).abs() <= (1.0 + x * x) * 4e-13
}

proof fn dividing_keeps_close(top: F64, bottom: F64, other: F64) {
  require 0.0 <= top <= 1e52, 1.0 <= bottom <= 1e57, 1.0 <= other <= 1e57
  require (bottom - other).abs() <= bottom * 4e-13

  claim (top / bottom - top / other).abs() <= top / bottom * 1e-12 + 1e-30
}

pub proof fn rounding_keeps_a_load_allowed(board: Board, c1: Quanta, c2: Quanta) {
  spec off = (load(board, c1, c2) - board.crystal.target_load_pf.units).abs()

  claim (off <= board.allowed_deviation_pf.units) == load_is_allowed(board, c1, c2)
}
