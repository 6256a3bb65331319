// What a designer must never be told, in her own terms. None of it depends on how ties are broken.

import ./boards { Design }
import ./capacitor { Capacitor }
import ./figures { worst_deviation, worst_margin, worst_usage }
import ./pair { Pair }
import ./ranking
import ./search { Outcome }

pub spec fn is_harmless(
  design: Design,
  stocked: [Capacitor],
  count: Int,
  outcome: Outcome,
) -> Bool {
  match outcome {
    :recommended(pairs) => has_no_repeats(pairs)
      and (every pair in pairs { shows_allowed_loads(design, pair) })
      and every c1 in stocked {
        every c2 in stocked { not is_passed_over(design, pairs, count, c1, c2) }
      }
    :nearest_miss(pair) => every c1 in stocked {
      every c2 in stocked { pair.limit.usage <= worst_usage(design, c1, c2) }
    }
    :empty_stock => stocked.size == 0
  }
}

spec fn has_no_repeats(pairs: [Pair]) -> Bool {
  every j in 0..pairs.size {
    every i in 0..j { not is_made_of(pairs[i], pairs[j].c1, pairs[j].c2) }
  }
}

spec fn shows_allowed_loads(design: Design, pair: Pair) -> Bool {
  every corner in pair.corners {
    (corner.load_pf.units - design.crystal.target_load_pf.units).abs()
      <= design.allowed_deviation_pf.units
  }
}

// Two parts work this way round, but they're left off a list that has room, or they'd do better
// than the place that they have on it, or than a pair that kept them off it.
spec fn is_passed_over(
  design: Design,
  pairs: [Pair],
  count: Int,
  c1: Capacitor,
  c2: Capacitor,
) -> Bool {
  figures.qualifies(design, c1, c2)
    and if any pair in pairs { is_made_of(pair, c1, c2) } {
      any pair in pairs {
        is_made_of(pair, c1, c2) and does_worse(design, pair, c1, c2)
      }
    } else {
      pairs.size < count or any pair in pairs { does_worse(design, pair, c1, c2) }
    }
}

spec fn does_worse(design: Design, pair: Pair, c1: Capacitor, c2: Capacitor) -> Bool {
  off = worst_deviation(design, c1, c2)
  pair.worst_deviation_pf.units > off
    or (pair.worst_deviation_pf.units == off
      and pair.worst_gain_margin < worst_margin(design, c1, c2))
}

spec fn is_made_of(pair: Pair, a: Capacitor, b: Capacitor) -> Bool {
  (pair.c1 == a and pair.c2 == b) or (pair.c1 == b and pair.c2 == a)
}

pub proof fn sound_is_harmless(design: Design, stocked: [Capacitor], count: Int, outcome: Outcome) {
  require search.is_sound(design, stocked, count, outcome)

  claim is_harmless(design, stocked, count, outcome)

  if outcome is :recommended(pairs) {
    prove every pair in pairs { shows_allowed_loads(design, pair) } by {
      loads_are_allowed(design, pair)
    }

    prove every c1 in stocked {
      every c2 in stocked { not is_passed_over(design, pairs, count, c1, c2) }
    } by {
      prove ranking.is_accounted_for(design, pairs, count, (c1, c2))
        or ranking.is_accounted_for(design, pairs, count, (c2, c1))
    }
  }

  if outcome is :nearest_miss(pair) {
    prove every c1 in stocked {
      every c2 in stocked { pair.limit.usage <= worst_usage(design, c1, c2) }
    }
  }
}

proof fn loads_are_allowed(design: Design, pair: Pair) {
  require figures.is_accurate(design, pair), figures.qualifies(design, pair.c1, pair.c2)

  claim shows_allowed_loads(design, pair)

  figures.qualifying_allows_the_load(design, pair.c1, pair.c2)
}
