// Why the exact checks can skip some corners.

part of verdict

// The corners that `meets` doesn't skip, for a margin or a start ratio.
spec fn is_checked(corner: Corner, requirement: Requirement) -> Bool {
  corner.stray != :low and (corner.gm != :high or requirement == :start_ratio)
}

spec fn passes_its_checks(
  design: Design,
  placed: Placement,
  corners: [Corner],
  requirement: Requirement,
) -> Bool {
  every corner in corners {
    not is_checked(corner, requirement)
      or meets_at(design, placed, figures.ends_of(corner), requirement)
  }
}

// Checking only those corners gives the same verdict as checking everything.
proof fn exact_checks_decide(
  design: Design,
  placed: Placement,
  corners: [Corner],
  requirement: Requirement,
) {
  require figures.has_its_corners(design, placed, corners), requirement != :load

  claim passes_its_checks(design, placed, corners, requirement)
    == every ends: Ends { meets_at(design, placed, ends, requirement) }

  if passes_its_checks(design, placed, corners, requirement) {
    prove every ends: Ends { meets_at(design, placed, ends, requirement) } by {
      passing_is_enough(design, placed, corners, ends, requirement)
    }
  }
}

proof fn passing_is_enough(
  design: Design,
  placed: Placement,
  corners: [Corner],
  ends: Ends,
  requirement: Requirement,
) {
  require figures.has_its_corners(design, placed, corners)
  require passes_its_checks(design, placed, corners, requirement), requirement != :load

  claim meets_at(design, placed, ends, requirement)

  // The most stray settles the start ratio, and with the least gm it settles the margin.
  hardest = Ends {
    ..ends,
    stray: :high,
    gm: if requirement == :start_ratio { ends.gm } else { :low },
  }

  prove meets_at(design, placed, hardest, requirement) by {
    figures.every_corner_is_listed(design, placed, corners, hardest)
  }

  heaviest = rules.circuit_at(design, placed, Ends { ..ends, stray: :high })
  rules.more_gm_keeps_the_margin(heaviest, rules.gm_at(design, :low))
  rules.less_stray_is_safe(rules.circuit_at(design, placed, ends), heaviest.stray_pf)
}
