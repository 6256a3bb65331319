// What `pick` promises about one answer, for claims to use. `stocked` is what the lookup returned.
//
// It's written in the terms of rules.stet (the three requirements), figures.stet (what a pair
// reports) and ranking.stet (which of two pairs is better).

import ./capacitor { Capacitor }
import ./design { Design }
import ./figures { placement_of }
import ./outcome { Outcome }
import ./pair { Pair }
import ./placement { Placement }
import ./ranking { has_same_parts, is_accounted_for, is_as_near, is_candidate, is_in_order }
import ./rules

pub spec fn is_sound(
  design: Design,
  stocked: [Capacitor],
  count: Int,
  present: Placement?,
  outcome: Outcome,
) -> Bool {
  match outcome {
    :recommended(pairs) => 1 <= pairs.size <= count
      and (every pair in pairs { is_recommendable(design, stocked, pair) })
      and if is_keepable(design, stocked, present) {
        present == placement_of(pairs[0])
          and are_the_best(design, stocked, count - 1, present, pairs[1..])
      } else {
        are_the_best(design, stocked, count, none, pairs)
      }
    :nearest_miss(pair) => is_the_nearest_miss(design, stocked, pair)
    :empty_stock => stocked.size == 0
  }
}

// The pair is a true report on two stocked parts that work as they're placed.
pub spec fn is_recommendable(design: Design, stocked: [Capacitor], pair: Pair) -> Bool {
  is_stocked(stocked, placement_of(pair))
    and figures.is_accurate(design, pair)
    and figures.qualifies(design, placement_of(pair))
    and rules.works_across_tolerances(design, placement_of(pair))
    and pair.worst_start_ratio > 1.0
    and pair.failures.is_empty()
}

// There's a present pair, which is stocked and qualifies as it's placed.
pub spec fn is_keepable(design: Design, stocked: [Capacitor], present: Placement?) -> Bool {
  present is some(placed) and is_stocked(stocked, placed) and figures.qualifies(design, placed)
}

// `pairs` are the best `room` pairs, in order and each the right way round. The two parts that were
// `kept` at the top of the list are left out.
pub spec fn are_the_best(
  design: Design,
  stocked: [Capacitor],
  room: Int,
  kept: Placement?,
  pairs: [Pair],
) -> Bool {
  (every pair in pairs {
    is_in_order(design, placement_of(pair))
      and is_candidate(design, placement_of(pair))
      and not is_taken(kept, placement_of(pair))
  })
    and ranking.is_ranked(design, pairs)
    and every c1 in stocked {
      every c2 in stocked {
        is_taken(kept, Placement { c1, c2 })
          or is_accounted_for(design, pairs, room, Placement { c1, c2 })
      }
    }
}

spec fn is_taken(kept: Placement?, other: Placement) -> Bool {
  kept is some(placed) and has_same_parts(other, placed)
}

// No stocked pair qualifies, and this is a true report on the nearest of them.
pub spec fn is_the_nearest_miss(design: Design, stocked: [Capacitor], miss: Pair) -> Bool {
  is_stocked(stocked, placement_of(miss))
    and is_in_order(design, placement_of(miss))
    and figures.is_accurate(design, miss)
    and every c1 in stocked {
      every c2 in stocked {
        not figures.qualifies(design, Placement { c1, c2 })
          and is_as_near(design, placement_of(miss), Placement { c1, c2 })
      }
    }
}

pub spec fn is_stocked(stocked: [Capacitor], placed: Placement) -> Bool {
  stocked.has(placed.c1) and stocked.has(placed.c2)
}

pub proof fn qualifying_is_enough(design: Design, stocked: [Capacitor], pair: Pair) {
  require is_stocked(stocked, placement_of(pair)), figures.is_accurate(design, pair)
  require figures.qualifies(design, placement_of(pair))

  claim is_recommendable(design, stocked, pair)

  rules.corners_are_enough(design, placement_of(pair))
  figures.qualifying_fails_nothing(design, pair)
}
