// Why C1 and C2 can be swapped when the pins are the same.

part of figures

// With the same pins, the search only tries each pair one way round, and this is why that loses
// nothing.
pub proof fn order_is_ignored(design: Design, placed: Placement) {
  require rules.has_same_pins(design)

  claim worst_deviation(design, placed) == worst_deviation(design, swapped(placed))
  claim identical(worst_margin(design, placed), worst_margin(design, swapped(placed)))
  claim identical(worst_start_ratio(design, placed), worst_start_ratio(design, swapped(placed)))
  claim worst_usage(design, placed) == worst_usage(design, swapped(placed))
  claim qualifies(design, placed) == qualifies(design, swapped(placed))

  rules.order_is_ignored(design, placed)

  // Neither order's worst figures are worse than the other's.
  is_no_worse_swapped(design, placed)
  is_no_worse_swapped(design, swapped(placed))
}

proof fn is_no_worse_swapped(design: Design, placed: Placement) {
  require rules.has_same_pins(design)

  claim worst_deviation(design, placed) <= worst_deviation(design, swapped(placed))
  claim worst_margin(design, swapped(placed)) <= worst_margin(design, placed)
  claim worst_start_ratio(design, swapped(placed)) <= worst_start_ratio(design, placed)

  // Each corner of one order is a corner of the other.
  prove every ends: Ends {
    deviation_at(design, placed, ends) <= worst_deviation(design, swapped(placed))
      and worst_margin(design, swapped(placed)) <= margin_at(design, placed, ends)
      and worst_start_ratio(design, swapped(placed)) <= ratio_at(design, placed, ends)
  } by {
    can_swap(design, placed, ends)
  }
}

proof fn can_swap(design: Design, placed: Placement, ends: Ends) {
  require rules.has_same_pins(design)

  spec other = rules.swapped_ends(ends)

  claim deviation_at(design, placed, ends) == deviation_at(design, swapped(placed), other)
  claim identical(margin_at(design, placed, ends), margin_at(design, swapped(placed), other))
  claim identical(ratio_at(design, placed, ends), ratio_at(design, swapped(placed), other))

  circuit.figures_are_symmetric(rules.circuit_at(design, placed, ends))
}
