// Why the corners are enough, when the order of C1 and C2 doesn't matter, and what rounding keeps.

part of rules

pub proof fn order_is_ignored(design: Design, c1: Capacitor, c2: Capacitor) {
  require has_same_pins(design)

  claim works_at_every_corner(design, c1, c2) == works_at_every_corner(design, c2, c1)

  // Each corner of one order is a corner of the other.
  prove every ends: Ends {
    works_at_corner(design, c1, c2, ends) == works_at_corner(design, c2, c1, swapped(ends))
      and works_at_corner(design, c2, c1, ends) == works_at_corner(design, c1, c2, swapped(ends))
  } by {
    can_swap(
      board_at(design, ends.stray, ends.gm),
      input_at(design, c1, ends.c1),
      output_at(design, c2, ends.c2),
    )
    can_swap(
      board_at(design, ends.stray, ends.gm),
      input_at(design, c2, ends.c1),
      output_at(design, c1, ends.c2),
    )
  }
}

pub spec fn swapped(ends: Ends) -> Ends { Ends { ..ends, c1: ends.c2, c2: ends.c1 } }

pub proof fn corners_are_enough(design: Design, c1: Capacitor, c2: Capacitor) {
  require works_at_every_corner(design, c1, c2)

  claim works_across_tolerances(design, c1, c2)
}

// If the four corners of a box of capacitances work, so does all of it.
pub proof fn works_inside(board: Board, low: (Int, Int), a: Int, b: Int, high: (Int, Int)) {
  require 0 <= low.0 <= a <= high.0, 0 <= low.1 <= b <= high.1
  require works_at(board, low.0, low.1), works_at(board, low.0, high.1)
  require works_at(board, high.0, low.1), works_at(board, high.0, high.1)

  claim works_at(board, a, b)

  // Move C1 along two edges of the box, and then C2 from one edge to the other.
  works_between(board, low.0, a, high.0, low.1)
  works_between(board, low.0, a, high.0, high.1)
  works_between(board, low.1, b, high.1, a)
}

proof fn can_swap(board: Board, a: Int, b: Int) {
  claim works_at(board, a, b) == works_at(board, b, a)
}

proof fn works_between(board: Board, low: Int, x: Int, high: Int, other: Int) {
  require 0 <= low <= x <= high, 0 <= other
  require works_at(board, low, other), works_at(board, high, other)

  claim works_at(board, x, other)

  load_between(board, low, x, high, other)
  margin_between(board, low, x, high, other)
  start_between(board, low, x, high, other)
}

// With the other capacitor fixed, each bound on the load is linear in x.
proof fn load_between(board: Board, low: Int, x: Int, high: Int, other: Int) {
  require 0 <= low <= x <= high, 0 <= other
  require load_is_allowed(board, low, other), load_is_allowed(board, high, other)

  claim load_is_allowed(board, x, other)

  ideal = (board.crystal.target_load_pf.units - board.stray_pf.units) * 10_000
  allowed = board.allowed_deviation_pf.units * 10_000
  line_between(other - (ideal - allowed), low, x, high)  // the lower bound
  line_between(other - (ideal + allowed), low, x, high)  // the upper bound
}

// With the other capacitor fixed, the gain that's needed is convex in x, and what's offered is
// linear.
proof fn margin_between(board: Board, low: Int, x: Int, high: Int, other: Int) {
  require low <= x <= high
  require margin_is_above_five(board, low, other), margin_is_above_five(board, high, other)

  claim margin_is_above_five(board, x, other)

  across = shunt_and_stray(board)
  slope = other + across
  offset = across * other
  k = 5 * loss(board)
  prove k >= 0
  parabola_between(k * (slope * slope), 2 * k * slope * offset - drive(board) * other, low, x, high)
}

// The same goes for the start ratio, since its extra term doesn't depend on x.
proof fn start_between(board: Board, low: Int, x: Int, high: Int, other: Int) {
  require low <= x <= high
  require start_ratio_is_above_one(board, low, other)
  require start_ratio_is_above_one(board, high, other)

  claim start_ratio_is_above_one(board, x, other)

  across = shunt_and_stray(board)
  slope = other + across
  offset = across * other
  k = loss(board)
  prove k >= 0
  parabola_between(k * (slope * slope), 2 * k * slope * offset - drive(board) * other, low, x, high)
}

proof fn line_between(slope: Int, low: Int, x: Int, high: Int) {
  require low <= x <= high

  claim slope * low <= slope * x <= slope * high or slope * high <= slope * x <= slope * low
}

proof fn parabola_between(a: Int, b: Int, low: Int, x: Int, high: Int) {
  require a >= 0, low <= x <= high

  claim a * x * x + b * x <= a * low * low + b * low
    or a * x * x + b * x <= a * high * high + b * high

  mul_monotonic(x + low, x + high, a)
  if a * (x + low) + b <= 0 {
    mul_nonnegative(x - low, -(a * (x + low) + b))
  } else {
    mul_nonnegative(high - x, a * (x + high) + b)
  }
}

pub proof fn quotients_are_close(top: F64, bottom: F64, other: F64) {
  require 1e-42 <= top <= 1e36, 1e-15 <= bottom <= 1e42, 1e-16 <= other <= 1e43
  require (bottom - other).abs() <= bottom * 1e-13

  claim (top / bottom - top / other).abs() <= top / bottom * 1e-12 + 1e-30
}

pub proof fn ratios_are_close(margin: F64, scale: F64, share: F64, other: F64) {
  require 0.0 <= margin <= 1e52, 1e-18 <= scale <= 2e21, 0.0 <= share <= 6e6, 0.0 <= other <= 7e6
  require (share - other).abs() <= share * 1e-13 + 1e-40

  spec x = scale * share
  spec y = scale * other
  spec ratio = margin / (1.0 + x * x)

  claim (ratio - margin / (1.0 + y * y)).abs() <= ratio * 1e-12 + 1e-30

  squares_are_close(x, y)
  dividing_keeps_close(margin, 1.0 + x * x, 1.0 + y * y)
}

proof fn squares_are_close(x: F64, y: F64) {
  require 0.0 <= x <= 2e28, 0.0 <= y <= 2e28, (x - y).abs() <= x * 1.1e-13 + 1e-18

  claim ((1.0 + x * x) - (1.0 + y * y)).abs() <= (1.0 + x * x) * 4e-13
}

proof fn dividing_keeps_close(top: F64, bottom: F64, other: F64) {
  require 0.0 <= top <= 1e52, 1.0 <= bottom <= 1e57, 1.0 <= other <= 1e57
  require (bottom - other).abs() <= bottom * 4e-13

  claim (top / bottom - top / other).abs() <= top / bottom * 1e-12 + 1e-30
}

pub proof fn rounding_keeps_a_load_allowed(board: Board, c1: Quanta, c2: Quanta) {
  spec off = (load(board, c1, c2) - board.crystal.target_load_pf.units).abs()

  claim (off <= board.allowed_deviation_pf.units) == load_is_allowed(board, c1, c2)
}
