// What a designer must never be told, in her own terms. None of it depends on how ties are broken.

import ./capacitor { Capacitor }
import ./design { Design }
import ./figures { worst_deviation, worst_margin, worst_usage }
import ./pair { Pair }
import ./present_pair { PresentPair }
import ./ranking
import ./search { Outcome }

pub spec fn is_harmless(
  design: Design,
  stocked: [Capacitor],
  count: Int,
  present: PresentPair?,
  outcome: Outcome,
) -> Bool {
  not costs_a_needless_revision(design, stocked, present, outcome) and match outcome {
    :recommended(pairs) => has_no_repeats(pairs)
      and (every pair in pairs { stocked.has(pair.c1) and stocked.has(pair.c2) })
      and (every pair in pairs { shows_allowed_loads(design, pair) })
      and every c1 in stocked {
        every c2 in stocked { not is_passed_over(design, pairs, count, present, c1, c2) }
      }
    :nearest_miss(pair) => not misleads(design, pair) and every c1 in stocked {
      every c2 in stocked { pair.limit.usage <= worst_usage(design, c1, c2) }
    }
    :empty_stock => stocked.size == 0
  }
}

// Her present pair works and is in stock, but the top of the answer isn't that pair as she fits it.
spec fn costs_a_needless_revision(
  design: Design,
  stocked: [Capacitor],
  present: PresentPair?,
  outcome: Outcome,
) -> Bool {
  named = present else return false
  stocked.has(named.c1)
    and stocked.has(named.c2)
    and figures.qualifies(design, named.c1, named.c2)
    and not (outcome is :recommended([first, ..]) and is_present(first, present))
}

// A miss gives her no reason, is wrong about whether its own loads are allowed, or keeps quiet
// about a corner that can't start.
spec fn misleads(design: Design, miss: Pair) -> Bool {
  miss.failures.is_empty()
    or figures.is_named(miss, :load) == shows_allowed_loads(design, miss)
    or (not figures.is_named(miss, :start_ratio)
      and any corner in miss.corners { corner.start_ratio <= 1.0 })
}

spec fn is_present(pair: Pair, present: PresentPair?) -> Bool {
  present is some(named) and pair.c1 == named.c1 and pair.c2 == named.c2
}

spec fn has_no_repeats(pairs: [Pair]) -> Bool {
  every j in 0..pairs.size {
    every i in 0..j { not is_made_of(pairs[i], pairs[j].c1, pairs[j].c2) }
  }
}

spec fn shows_allowed_loads(design: Design, pair: Pair) -> Bool {
  every corner in pair.corners {
    (corner.load_pf.units - design.crystal.target_load_pf.units).abs()
      <= design.allowed_deviation_pf.units
  }
}

// Two parts work this way round, but they're left off a list that has room, or they'd do better
// than the place that they have on it, or than a pair that kept them off it. Only the
// present pair may do worse than they would.
spec fn is_passed_over(
  design: Design,
  pairs: [Pair],
  count: Int,
  present: PresentPair?,
  c1: Capacitor,
  c2: Capacitor,
) -> Bool {
  figures.qualifies(design, c1, c2)
    and if any pair in pairs { is_made_of(pair, c1, c2) } {
      any pair in pairs {
        is_made_of(pair, c1, c2)
          and not is_present(pair, present)
          and does_worse(design, pair, c1, c2)
      }
    } else {
      pairs.size < count or any pair in pairs {
        not is_present(pair, present) and does_worse(design, pair, c1, c2)
      }
    }
}

spec fn does_worse(design: Design, pair: Pair, c1: Capacitor, c2: Capacitor) -> Bool {
  off = worst_deviation(design, c1, c2)
  pair.worst_deviation_pf.units > off
    or (pair.worst_deviation_pf.units == off
      and pair.worst_gain_margin < worst_margin(design, c1, c2))
}

spec fn is_made_of(pair: Pair, a: Capacitor, b: Capacitor) -> Bool {
  (pair.c1 == a and pair.c2 == b) or (pair.c1 == b and pair.c2 == a)
}

pub proof fn sound_is_harmless(
  design: Design,
  stocked: [Capacitor],
  count: Int,
  present: PresentPair?,
  outcome: Outcome,
) {
  require present_pair.is_sound(design, stocked, count, present, outcome)

  claim is_harmless(design, stocked, count, present, outcome)

  if outcome is :recommended(pairs) {
    prove every pair in pairs { shows_allowed_loads(design, pair) } by {
      loads_are_allowed(design, pair)
    }

    prove every c1 in stocked {
      every c2 in stocked { not is_passed_over(design, pairs, count, present, c1, c2) }
    } by {
      if present is some(named) and present_pair.is_keepable(design, stocked, named) {
        prove is_made_of(pairs[0], c1, c2)
          or (ranking.is_accounted_for(design, pairs[1..], count - 1, (c1, c2))
            and ranking.is_accounted_for(design, pairs[1..], count - 1, (c2, c1)))
      } else {
        prove ranking.is_accounted_for(design, pairs, count, (c1, c2))
          or ranking.is_accounted_for(design, pairs, count, (c2, c1))
      }
    }
  }

  if outcome is :nearest_miss(pair) {
    miss_does_not_mislead(design, pair)
    prove every c1 in stocked {
      every c2 in stocked { pair.limit.usage <= worst_usage(design, c1, c2) }
    }
  }
}

proof fn miss_does_not_mislead(design: Design, miss: Pair) {
  require figures.is_accurate(design, miss), figures.names_its_failures(design, miss)
  require not figures.qualifies(design, miss.c1, miss.c2)

  claim not misleads(design, miss)

  figures.qualifying_is_meeting_all(design, miss.c1, miss.c2)
  figures.worst_deviation_decides(design, miss.c1, miss.c2)
  prove every corner in miss.corners {
    miss.worst_start_ratio <= corner.start_ratio
      and (corner.load_pf.units - design.crystal.target_load_pf.units).abs()
        <= miss.worst_deviation_pf.units
  } by {
    figures.corner_is_a_bound(design, miss.c1, miss.c2, corner)
  }
}

proof fn loads_are_allowed(design: Design, pair: Pair) {
  require figures.is_accurate(design, pair), figures.qualifies(design, pair.c1, pair.c2)

  claim shows_allowed_loads(design, pair)

  figures.qualifying_allows_the_load(design, pair.c1, pair.c2)
}
