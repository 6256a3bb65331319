// How qualifying comes down to the three requirements, one at a time.

part of figures

pub proof fn qualifying_is_meeting_all(design: Design, placed: Placement) {
  claim qualifies(design, placed)
    == (meets(design, placed, :load)
      and meets(design, placed, :gain_margin)
      and meets(design, placed, :start_ratio))

  prove every ends: Ends {
    rules.works_at_corner(design, placed, ends)
      == (meets_at(design, placed, ends, :load)
        and meets_at(design, placed, ends, :gain_margin)
        and meets_at(design, placed, ends, :start_ratio))
  }
}

pub proof fn qualifying_fails_nothing(design: Design, pair: Pair) {
  require is_accurate(design, pair), qualifies(design, placement_of(pair))

  claim pair.failures.is_empty()

  qualifying_is_meeting_all(design, placement_of(pair))
}

pub proof fn worst_deviation_decides(design: Design, placed: Placement) {
  claim (worst_deviation(design, placed) <= design.allowed_deviation_pf.units)
    == meets(design, placed, :load)

  // The worst load is allowed just when all of them are, and rounding changes that for none.
  prove every ends: Ends {
    (deviation_at(design, placed, ends) <= design.allowed_deviation_pf.units)
      == meets_at(design, placed, ends, :load)
  } by {
    rules.rounding_keeps_a_load_allowed(
      rules.circuit_at(design, placed, ends),
      design.allowed_deviation_pf,
    )
  }
}
