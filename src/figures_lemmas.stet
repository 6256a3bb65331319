// Why the worst figure has the largest usage, even in floats, and when C1 and C2 can be swapped.

part of figures

// Returns the listed corner that's the same circuit as `ends`. An input that's a single figure is
// the same at either end.
pub spec fn listed_at(design: Design, corners: [Corner], ends: Ends) -> Corner {
  require corners.size == 4 * stray_ends(design) * gm_ends(design)

  corners[position(design, ends)]
}

pub proof fn every_corner_is_listed(
  design: Design,
  placed: Placement,
  corners: [Corner],
  ends: Ends,
) {
  require has_its_corners(design, placed, corners)

  spec corner = listed_at(design, corners, ends)

  claim rules.circuit_at(design, placed, ends_of(corner)) == rules.circuit_at(design, placed, ends)
  claim shows_figures_at(design, placed, corner, ends)
}

pub spec fn shows_figures_at(
  design: Design,
  placed: Placement,
  corner: Corner,
  ends: Ends,
) -> Bool {
  deviation(design, corner.load_pf.units) == deviation_at(design, placed, ends)
    and identical(corner.gain_margin, margin_at(design, placed, ends))
    and identical(corner.start_ratio, ratio_at(design, placed, ends))
}

// No corner is worse than the worst figures, or uses more than the worst usage.
pub proof fn corner_is_a_bound(design: Design, placed: Placement, corner: Corner) {
  require is_corner(design, placed, corner)

  claim deviation(design, corner.load_pf.units) <= worst_deviation(design, placed)
  claim worst_start_ratio(design, placed) <= corner.start_ratio
  claim usage(design, corner, :load) <= worst_usage(design, placed)
  claim usage(design, corner, :gain_margin) <= worst_usage(design, placed)
  claim usage(design, corner, :start_ratio) <= worst_usage(design, placed)

  prove shows_figures_at(design, placed, corner, ends_of(corner))

  load_usage_grows(design, deviation(design, corner.load_pf.units), worst_deviation(design, placed))
  usage_falls(worst_margin(design, placed), corner.gain_margin)
  usage_falls(worst_start_ratio(design, placed), corner.start_ratio)
}

pub proof fn qualifying_is_meeting_all(design: Design, placed: Placement) {
  claim qualifies(design, placed)
    == (meets(design, placed, :load)
      and meets(design, placed, :gain_margin)
      and meets(design, placed, :start_ratio))

  prove every ends: Ends {
    rules.works_at_corner(design, placed, ends)
      == (meets_at(design, placed, ends, :load)
        and meets_at(design, placed, ends, :gain_margin)
        and meets_at(design, placed, ends, :start_ratio))
  }
}

pub proof fn qualifying_fails_nothing(design: Design, pair: Pair) {
  require is_accurate(design, pair), qualifies(design, placement_of(pair))

  claim pair.failures.is_empty()

  qualifying_is_meeting_all(design, placement_of(pair))
  if not pair.failures.is_empty() { prove is_named(pair.failures, pair.failures[0].requirement) }
}

// The corners that `verdict.meets` doesn't skip, for a margin or a start ratio.
spec fn is_checked(corner: Corner, requirement: Requirement) -> Bool {
  corner.stray != :low and (corner.gm != :high or requirement == :start_ratio)
}

pub spec fn passes_its_checks(
  design: Design,
  placed: Placement,
  corners: [Corner],
  requirement: Requirement,
) -> Bool {
  every corner in corners {
    not is_checked(corner, requirement) or meets_at(design, placed, ends_of(corner), requirement)
  }
}

// Checking only those corners gives the same verdict as checking everything.
pub proof fn exact_checks_decide(
  design: Design,
  placed: Placement,
  corners: [Corner],
  requirement: Requirement,
) {
  require has_its_corners(design, placed, corners), requirement != :load

  claim passes_its_checks(design, placed, corners, requirement)
    == every ends: Ends { meets_at(design, placed, ends, requirement) }

  if passes_its_checks(design, placed, corners, requirement) {
    prove every ends: Ends { meets_at(design, placed, ends, requirement) } by {
      passing_is_enough(design, placed, corners, ends, requirement)
    }
  }
}

proof fn passing_is_enough(
  design: Design,
  placed: Placement,
  corners: [Corner],
  ends: Ends,
  requirement: Requirement,
) {
  require has_its_corners(design, placed, corners)
  require passes_its_checks(design, placed, corners, requirement), requirement != :load

  claim meets_at(design, placed, ends, requirement)

  // The most stray settles the start ratio, and with the least gm it settles the margin.
  hardest = Ends {
    ..ends,
    stray: :high,
    gm: if requirement == :start_ratio { ends.gm } else { :low },
  }

  prove meets_at(design, placed, hardest, requirement) by {
    every_corner_is_listed(design, placed, corners, hardest)
  }

  heaviest = rules.circuit_at(design, placed, Ends { ..ends, stray: :high })
  rules.more_gm_keeps_the_margin(heaviest, rules.gm_at(design, :low))
  rules.less_stray_is_safe(rules.circuit_at(design, placed, ends), heaviest.stray_pf)
}

pub spec fn is_in_range(corner: Corner) -> Bool {
  corner.load_pf <= 400_000_000_000
    and is_figure(corner.gain_margin)
    and is_figure(corner.start_ratio)
}

// A margin or a start ratio. One of -0.0 would have the least usage, and not the most.
pub spec fn is_figure(figure: F64) -> Bool { 0.0 <= figure < 1e52 and not identical(figure, -0.0) }

pub proof fn load_usage_grows(design: Design, less: Int, more: Int) {
  require 0 <= less <= more <= 400_000_000_000_000

  claim load_usage(design, less) <= load_usage(design, more)
}

pub proof fn usage_falls(less: F64, more: F64) {
  require is_figure(less), is_figure(more), less <= more

  claim 5.0 / more <= 5.0 / less
  claim 1.0 / more <= 1.0 / less
}

pub proof fn worst_deviation_decides(design: Design, placed: Placement) {
  claim (worst_deviation(design, placed) <= design.allowed_deviation_pf.units)
    == meets(design, placed, :load)

  // The worst load is allowed just when all of them are, and rounding changes that for none.
  prove every ends: Ends {
    (deviation_at(design, placed, ends) <= design.allowed_deviation_pf.units)
      == meets_at(design, placed, ends, :load)
  } by {
    rules.rounding_keeps_a_load_allowed(
      rules.circuit_at(design, placed, ends),
      design.allowed_deviation_pf,
    )
  }
}

pub proof fn qualifying_allows_the_load(design: Design, placed: Placement) {
  claim if rules.works_at_every_corner(design, placed) {
    worst_deviation(design, placed) <= design.allowed_deviation_pf.units
  }

  worst_deviation_decides(design, placed)
}

// With the same pins, the search only tries each pair one way round, and this is why that loses
// nothing.
pub proof fn order_is_ignored(design: Design, placed: Placement) {
  require rules.has_same_pins(design)

  claim worst_deviation(design, placed) == worst_deviation(design, swapped(placed))
  claim identical(worst_margin(design, placed), worst_margin(design, swapped(placed)))
  claim identical(worst_start_ratio(design, placed), worst_start_ratio(design, swapped(placed)))
  claim worst_usage(design, placed) == worst_usage(design, swapped(placed))
  claim qualifies(design, placed) == qualifies(design, swapped(placed))

  rules.order_is_ignored(design, placed)

  // Neither order's worst figures are worse than the other's.
  is_no_worse_swapped(design, placed)
  is_no_worse_swapped(design, swapped(placed))
}

proof fn is_no_worse_swapped(design: Design, placed: Placement) {
  require rules.has_same_pins(design)

  claim worst_deviation(design, placed) <= worst_deviation(design, swapped(placed))
  claim worst_margin(design, swapped(placed)) <= worst_margin(design, placed)
  claim worst_start_ratio(design, swapped(placed)) <= worst_start_ratio(design, placed)

  // Each corner of one order is a corner of the other.
  prove every ends: Ends {
    deviation_at(design, placed, ends) <= worst_deviation(design, swapped(placed))
      and worst_margin(design, swapped(placed)) <= margin_at(design, placed, ends)
      and worst_start_ratio(design, swapped(placed)) <= ratio_at(design, placed, ends)
  } by {
    can_swap(design, placed, ends)
  }
}

proof fn can_swap(design: Design, placed: Placement, ends: Ends) {
  require rules.has_same_pins(design)

  spec other = rules.swapped_ends(ends)

  claim deviation_at(design, placed, ends) == deviation_at(design, swapped(placed), other)
  claim identical(margin_at(design, placed, ends), margin_at(design, swapped(placed), other))
  claim identical(ratio_at(design, placed, ends), ratio_at(design, swapped(placed), other))

  figures_are_symmetric(rules.circuit_at(design, placed, ends))
}

proof fn figures_are_symmetric(circuit: Circuit) {
  spec mirrored = rules.mirrored(circuit)

  claim rules.load(circuit) == rules.load(mirrored)
  claim identical(circuit.gain_margin(), mirrored.gain_margin())
  claim identical(circuit.start_ratio(), mirrored.start_ratio())
}
