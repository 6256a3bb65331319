// Why the worst of a pair's listed corners are its worst figures.

part of evaluation

// The worst of the listed corners is the worst of all sixteen.
proof fn summary_is_accurate(design: Design, tried: Evaluation) {
  require figures.has_its_corners(design, tried.placed, tried.corners)
  require sums_up_its_corners(design, tried)

  claim is_evaluated(design, tried)

  placed = tried.placed
  prove every corner in tried.corners {
    figures.shows_figures_at(design, placed, corner, figures.ends_of(corner))
  }

  prove every ends: Ends {
    figures.deviation_at(design, placed, ends) <= tried.worst_deviation_pf.units
      and tried.weakest.gain_margin <= figures.margin_at(design, placed, ends)
      and tried.slowest.start_ratio <= figures.ratio_at(design, placed, ends)
  } by {
    figures.every_corner_is_listed(design, placed, tried.corners, ends)
  }

  prove identical(tried.weakest.gain_margin, figures.worst_margin(design, placed))
  prove identical(tried.slowest.start_ratio, figures.worst_start_ratio(design, placed))
}
