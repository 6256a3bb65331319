// Why the worst figure has the largest usage, even in floats, and why C1 and C2 can be swapped.

part of figures

// The pair's summary agrees with its own corners, whatever they are.
pub spec fn sums_up_its_corners(design: Design, pair: Pair) -> Bool {
  [a, b, c, d] = pair.corners
  off = max(
    max(deviation(design, a.load_pf.units), deviation(design, b.load_pf.units)),
    max(deviation(design, c.load_pf.units), deviation(design, d.load_pf.units)),
  )

  margin = min(min(a.gain_margin, b.gain_margin), min(c.gain_margin, d.gain_margin))
  ratio = min(min(a.start_ratio, b.start_ratio), min(c.start_ratio, d.start_ratio))
  pair.worst_deviation_pf.units == off
    and identical(pair.worst_gain_margin, margin)
    and identical(pair.worst_start_ratio, ratio)
    and pair.limit.usage == max(load_usage(design, off), max(5.0 / margin, 1.0 / ratio))
}

pub spec fn is_in_range(corner: Corner) -> Bool {
  corner.load_pf <= 400_000_000_000
    and is_figure(corner.gain_margin)
    and is_figure(corner.start_ratio)
}

// A margin or a start ratio. One of -0.0 would have the least usage, and not the most.
pub spec fn is_figure(figure: F64) -> Bool { 0.0 <= figure < 1e52 and not identical(figure, -0.0) }

pub proof fn load_usage_grows(design: Design, less: Int, more: Int) {
  require 0 <= less <= more <= 400_000_000_000_000

  claim load_usage(design, less) <= load_usage(design, more)
}

pub proof fn usage_falls(less: F64, more: F64) {
  require is_figure(less), is_figure(more), less <= more

  claim 5.0 / more <= 5.0 / less
  claim 1.0 / more <= 1.0 / less
}

pub proof fn worst_deviation_decides(design: Design, c1: Capacitor, c2: Capacitor) {
  claim (worst_deviation(design, c1, c2) <= design.allowed_deviation_pf.units)
    == (rules.load_is_allowed(rules.board_of(design), rules.lowest(c1), rules.lowest(c2))
      and rules.load_is_allowed(rules.board_of(design), rules.lowest(c1), rules.highest(c2))
      and rules.load_is_allowed(rules.board_of(design), rules.highest(c1), rules.lowest(c2))
      and rules.load_is_allowed(rules.board_of(design), rules.highest(c1), rules.highest(c2)))

  // The worst load is allowed just when all four are, and rounding changes that for none of them.
  rules.rounding_keeps_a_load_allowed(rules.board_of(design), rules.lowest(c1), rules.lowest(c2))
  rules.rounding_keeps_a_load_allowed(rules.board_of(design), rules.lowest(c1), rules.highest(c2))
  rules.rounding_keeps_a_load_allowed(rules.board_of(design), rules.highest(c1), rules.lowest(c2))
  rules.rounding_keeps_a_load_allowed(rules.board_of(design), rules.highest(c1), rules.highest(c2))
}

// The search only tries each pair one way round, and this is why that loses nothing.
pub proof fn order_is_ignored(design: Design, c1: Capacitor, c2: Capacitor) {
  claim worst_deviation(design, c1, c2) == worst_deviation(design, c2, c1)
  claim identical(worst_margin(design, c1, c2), worst_margin(design, c2, c1))
  claim identical(worst_start_ratio(design, c1, c2), worst_start_ratio(design, c2, c1))
  claim worst_usage(design, c1, c2) == worst_usage(design, c2, c1)
  claim qualifies(design, c1, c2) == qualifies(design, c2, c1)

  rules.order_is_ignored(design, c1, c2)

  // Each corner of one order is a corner of the other.
  can_swap(design, c1, :low, c2, :low)
  can_swap(design, c1, :low, c2, :high)
  can_swap(design, c1, :high, c2, :low)
  can_swap(design, c1, :high, c2, :high)
}

proof fn can_swap(design: Design, c1: Capacitor, end1: End, c2: Capacitor, end2: End) {
  claim deviation_at(design, c1, end1, c2, end2) == deviation_at(design, c2, end2, c1, end1)
  claim identical(margin_at(design, c1, end1, c2, end2), margin_at(design, c2, end2, c1, end1))
  claim identical(ratio_at(design, c1, end1, c2, end2), ratio_at(design, c2, end2, c1, end1))
}
