// Why the listed corners stand for all sixteen, and why none is worse than the worst figures, even
// in floats.

part of figures

// Returns the listed corner that's the same circuit as `ends`. An input that's a single figure is
// the same at either end.
pub spec fn listed_at(design: Design, corners: [Corner], ends: Ends) -> Corner {
  require corners.size == 4 * stray_ends(design) * gm_ends(design)

  corners[position(design, ends)]
}

pub proof fn every_corner_is_listed(
  design: Design,
  placed: Placement,
  corners: [Corner],
  ends: Ends,
) {
  require has_its_corners(design, placed, corners)

  spec corner = listed_at(design, corners, ends)

  claim corner.c1 == ends.c1 and corner.c2 == ends.c2
  claim rules.circuit_at(design, placed, ends_of(corner)) == rules.circuit_at(design, placed, ends)
  claim shows_figures_at(design, placed, corner, ends)
}

pub spec fn shows_figures_at(
  design: Design,
  placed: Placement,
  corner: Corner,
  ends: Ends,
) -> Bool {
  deviation(design, corner.load_pf.units) == deviation_at(design, placed, ends)
    and identical(corner.gain_margin, margin_at(design, placed, ends))
    and identical(corner.start_ratio, ratio_at(design, placed, ends))
}

// No corner is worse than the worst figures, or uses more than the worst usage.
pub proof fn corner_is_a_bound(design: Design, placed: Placement, corner: Corner) {
  require is_corner(design, placed, corner)

  claim deviation(design, corner.load_pf.units) <= worst_deviation(design, placed)
  claim worst_start_ratio(design, placed) <= corner.start_ratio
  claim usage(design, corner, :load) <= worst_usage(design, placed)
  claim usage(design, corner, :gain_margin) <= worst_usage(design, placed)
  claim usage(design, corner, :start_ratio) <= worst_usage(design, placed)

  prove shows_figures_at(design, placed, corner, ends_of(corner))

  load_usage_grows(design, deviation(design, corner.load_pf.units), worst_deviation(design, placed))
  usage_falls(worst_margin(design, placed), corner.gain_margin)
  usage_falls(worst_start_ratio(design, placed), corner.start_ratio)
}

pub proof fn load_usage_grows(design: Design, less: Int, more: Int) {
  require 0 <= less <= more <= 400_000_000_000_000

  claim load_usage(design, less) <= load_usage(design, more)
}

pub proof fn usage_falls(less: F64, more: F64) {
  require is_figure(less), is_figure(more), less <= more

  claim 5.0 / more <= 5.0 / less
  claim 1.0 / more <= 1.0 / less
}
