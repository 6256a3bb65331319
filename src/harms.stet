// What a designer must never be told, in her own terms. None of it depends on how ties are broken.
//
// The promise restates the search's rules, so it would share a mistake in them. This is a second
// opinion on it, and so repeats some of its terms on purpose.

import ./capacitor { Capacitor }
import ./design { Design, Ends }
import ./figures { placement_of, worst_deviation, worst_margin, worst_usage }
import ./outcome { Outcome }
import ./pair { Pair }
import ./placement { Placement }
import ./promise
import ./ranking { is_accounted_for }
import ./rules { swapped }

pub spec fn is_harmless(
  design: Design,
  stocked: [Capacitor],
  count: Int,
  present: Placement?,
  outcome: Outcome,
) -> Bool {
  not costs_a_needless_revision(design, stocked, present, outcome) and match outcome {
    :recommended(pairs) => has_no_repeats(pairs)
      and (every pair in pairs { stocked.has(pair.c1) and stocked.has(pair.c2) })
      and (every pair in pairs { shows_allowed_loads(design, pair) })
      and every c1 in stocked {
        every c2 in stocked {
          not is_passed_over(design, pairs, count, present, Placement { c1, c2 })
        }
      }
    :nearest_miss(pair) => not misleads(design, pair) and every c1 in stocked {
      every c2 in stocked {
        pair.limit.usage <= worst_usage(design, Placement { c1, c2 })
      }
    }
    :empty_stock => stocked.size == 0
  }
}

// Her present pair works and is in stock, but the top of the answer isn't that pair as she fits it.
spec fn costs_a_needless_revision(
  design: Design,
  stocked: [Capacitor],
  present: Placement?,
  outcome: Outcome,
) -> Bool {
  named = present else return false
  stocked.has(named.c1)
    and stocked.has(named.c2)
    and figures.qualifies(design, named)
    and not (outcome is :recommended([first, ..]) and is_present(first, present))
}

// A miss gives her no reason, is wrong about whether its own loads are allowed, or keeps quiet
// about a corner that can't start.
spec fn misleads(design: Design, miss: Pair) -> Bool {
  miss.failures.is_empty()
    or figures.is_named(miss.failures, :load) == shows_allowed_loads(design, miss)
    or (not figures.is_named(miss.failures, :start_ratio)
      and any corner in miss.corners { corner.start_ratio <= 1.0 })
}

spec fn is_present(pair: Pair, present: Placement?) -> Bool { present == placement_of(pair) }

spec fn has_no_repeats(pairs: [Pair]) -> Bool {
  every j in 0..pairs.size {
    every i in 0..j { not is_made_of(pairs[i], placement_of(pairs[j])) }
  }
}

spec fn shows_allowed_loads(design: Design, pair: Pair) -> Bool {
  every corner in pair.corners {
    (corner.load_pf.units - design.crystal.target_load_pf.units).abs()
      <= design.allowed_deviation_pf.units
  }
}

// Two parts work this way round, but they're left off a list that has room, or they'd do better
// than the place that they have on it, or than a pair that kept them off it. Only the
// present pair may do worse than they would.
spec fn is_passed_over(
  design: Design,
  pairs: [Pair],
  count: Int,
  present: Placement?,
  placed: Placement,
) -> Bool {
  figures.qualifies(design, placed)
    and if any pair in pairs { is_made_of(pair, placed) } {
      any pair in pairs {
        is_made_of(pair, placed)
          and not is_present(pair, present)
          and does_worse(design, pair, placed)
      }
    } else {
      pairs.size < count or any pair in pairs {
        not is_present(pair, present) and does_worse(design, pair, placed)
      }
    }
}

spec fn does_worse(design: Design, pair: Pair, placed: Placement) -> Bool {
  off = worst_deviation(design, placed)
  pair.worst_deviation_pf.units > off
    or (pair.worst_deviation_pf.units == off
      and pair.worst_gain_margin < worst_margin(design, placed))
}

spec fn is_made_of(pair: Pair, placed: Placement) -> Bool {
  (pair.c1 == placed.c1 and pair.c2 == placed.c2) or (pair.c1 == placed.c2 and pair.c2 == placed.c1)
}

pub proof fn sound_is_harmless(
  design: Design,
  stocked: [Capacitor],
  count: Int,
  present: Placement?,
  outcome: Outcome,
) {
  require promise.is_sound(design, stocked, count, present, outcome)

  claim is_harmless(design, stocked, count, present, outcome)

  if outcome is :recommended(pairs) {
    prove every pair in pairs { shows_allowed_loads(design, pair) } by {
      loads_are_allowed(design, pair)
    }

    prove every c1 in stocked {
      every c2 in stocked {
        not is_passed_over(design, pairs, count, present, Placement { c1, c2 })
      }
    } by {
      none_is_passed_over(design, stocked, count, present, pairs, Placement { c1, c2 })
    }
  }

  if outcome is :nearest_miss(pair) { miss_does_not_mislead(design, pair) }
}

proof fn none_is_passed_over(
  design: Design,
  stocked: [Capacitor],
  count: Int,
  present: Placement?,
  pairs: [Pair],
  placed: Placement,
) {
  require promise.is_sound(design, stocked, count, present, :recommended(pairs))
  require promise.is_stocked(stocked, placed)

  claim not is_passed_over(design, pairs, count, present, placed)

  // Both placements are accounted for by the pairs that were ranked.
  if promise.is_keepable(design, stocked, present) {
    rest = pairs[1..]
    prove every i in 1..pairs.size { identical(pairs[i], rest[i - 1]) }
    prove is_made_of(pairs[0], placed)
      or (is_accounted_for(design, rest, count - 1, placed)
        and is_accounted_for(design, rest, count - 1, swapped(placed)))
    prove not is_passed_over(design, pairs, count, present, placed)
  } else {
    prove is_accounted_for(design, pairs, count, placed)
      and is_accounted_for(design, pairs, count, swapped(placed))
    prove not is_passed_over(design, pairs, count, present, placed)
  }
}

proof fn miss_does_not_mislead(design: Design, miss: Pair) {
  require figures.is_accurate(design, miss)
  require not figures.qualifies(design, placement_of(miss))

  claim not misleads(design, miss)

  figures.qualifying_is_meeting_all(design, placement_of(miss))
  figures.worst_deviation_decides(design, placement_of(miss))
  prove figures.are_the_failures(design, placement_of(miss), miss.corners, miss.failures)
  prove every corner in miss.corners {
    miss.worst_start_ratio <= corner.start_ratio
      and (corner.load_pf.units - design.crystal.target_load_pf.units).abs()
        <= miss.worst_deviation_pf.units
  } by {
    figures.corner_is_a_bound(design, placement_of(miss), corner)
  }

  // The worst load is one that's shown.
  prove every ends: Ends {
    any corner in miss.corners {
      figures.shows_figures_at(design, placement_of(miss), corner, ends)
    }
  } by {
    figures.every_corner_is_listed(design, placement_of(miss), miss.corners, ends)
  }
}

proof fn loads_are_allowed(design: Design, pair: Pair) {
  require figures.is_accurate(design, pair), figures.qualifies(design, placement_of(pair))

  claim shows_allowed_loads(design, pair)

  figures.qualifying_is_meeting_all(design, placement_of(pair))
  figures.worst_deviation_decides(design, placement_of(pair))
}
