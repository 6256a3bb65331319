// Why the worst figure has the largest usage, even in floats, and when C1 and C2 can be swapped.

part of figures

// The pair's summary agrees with its own corners, whatever they are.
pub spec fn sums_up_its_corners(design: Design, pair: Pair) -> Bool {
  off = pair.worst_deviation_pf.units
  (margin, ratio) = (pair.worst_gain_margin, pair.worst_start_ratio)
  (every corner in pair.corners {
    deviation(design, corner.load_pf.units) <= off
      and margin <= corner.gain_margin
      and ratio <= corner.start_ratio
  })
    and (any corner in pair.corners { deviation(design, corner.load_pf.units) == off })
    and (any corner in pair.corners { identical(corner.gain_margin, margin) })
    and (any corner in pair.corners { identical(corner.start_ratio, ratio) })
    and pair.limit.usage == max(load_usage(design, off), max(5.0 / margin, 1.0 / ratio))
}

pub spec fn is_in_range(corner: Corner) -> Bool {
  corner.load_pf <= 400_000_000_000
    and is_figure(corner.gain_margin)
    and is_figure(corner.start_ratio)
}

// A margin or a start ratio. One of -0.0 would have the least usage, and not the most.
pub spec fn is_figure(figure: F64) -> Bool { 0.0 <= figure < 1e52 and not identical(figure, -0.0) }

pub proof fn load_usage_grows(design: Design, less: Int, more: Int) {
  require 0 <= less <= more <= 400_000_000_000_000

  claim load_usage(design, less) <= load_usage(design, more)
}

pub proof fn usage_falls(less: F64, more: F64) {
  require is_figure(less), is_figure(more), less <= more

  claim 5.0 / more <= 5.0 / less
  claim 1.0 / more <= 1.0 / less
}

pub proof fn worst_deviation_decides(design: Design, c1: Capacitor, c2: Capacitor) {
  claim (worst_deviation(design, c1, c2) <= design.allowed_deviation_pf.units)
    == every ends: Ends { load_is_allowed_at(design, c1, c2, ends) }
}

spec fn load_is_allowed_at(design: Design, c1: Capacitor, c2: Capacitor, ends: Ends) -> Bool {
  board = rules.board_at(design, ends.stray, ends.gm)
  rules.load_is_allowed(
    board,
    rules.input_at(design, c1, ends.c1),
    rules.output_at(design, c2, ends.c2),
  )
}

// With the same pins, the search only tries each pair one way round, and this is why that loses
// nothing.
pub proof fn order_is_ignored(design: Design, c1: Capacitor, c2: Capacitor) {
  require rules.has_same_pins(design)

  claim worst_deviation(design, c1, c2) == worst_deviation(design, c2, c1)
  claim identical(worst_margin(design, c1, c2), worst_margin(design, c2, c1))
  claim identical(worst_start_ratio(design, c1, c2), worst_start_ratio(design, c2, c1))
  claim worst_usage(design, c1, c2) == worst_usage(design, c2, c1)
  claim qualifies(design, c1, c2) == qualifies(design, c2, c1)

  rules.order_is_ignored(design, c1, c2)

  // Each corner of one order is a corner of the other.
  prove every ends: Ends { is_mirrored(design, c1, c2, ends) } by { can_swap(design, c1, c2, ends) }
}

spec fn is_mirrored(design: Design, c1: Capacitor, c2: Capacitor, ends: Ends) -> Bool {
  swapped = rules.swapped(ends)
  deviation_at(design, c1, c2, ends) == deviation_at(design, c2, c1, swapped)
    and identical(margin_at(design, c1, c2, ends), margin_at(design, c2, c1, swapped))
    and identical(ratio_at(design, c1, c2, ends), ratio_at(design, c2, c1, swapped))
}

proof fn can_swap(design: Design, c1: Capacitor, c2: Capacitor, ends: Ends) {
  require rules.has_same_pins(design)

  claim is_mirrored(design, c1, c2, ends)
}
