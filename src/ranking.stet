// The order of parts, of pairs and of misses, for claims to use. It calls none of the search's
// code.

import ./capacitor { Capacitor }
import ./design { Design }
import ./figures { placement_of, worst_deviation, worst_margin, worst_usage }
import ./pair { Pair }
import ./placement { Placement }
import ./rules { swapped }

// The smaller value, then a tolerance in percent before one in pF, and then the tighter one.
pub spec fn is_earlier(a: Capacitor, b: Capacitor) -> Bool {
  if a.value_pf != b.value_pf { return a.value_pf < b.value_pf }
  match (a.tolerance, b.tolerance) {
    (:percent(x), :percent(y)) => x < y
    (:pf(x), :pf(y)) => x < y
    (:percent(_), :pf(_)) => true
    (:pf(_), :percent(_)) => false
  }
}

// When the pins are the same, C1 is never the later part.
pub spec fn is_in_order(design: Design, placed: Placement) -> Bool {
  not rules.has_same_pins(design) or placed.c1 == placed.c2 or is_earlier(placed.c1, placed.c2)
}

// The smaller worst deviation, then the larger worst margin, and then the earlier parts.
pub spec fn is_better(design: Design, a: Placement, b: Placement) -> Bool {
  opaque
  (off_a, off_b) = (worst_deviation(design, a), worst_deviation(design, b))
  (margin_a, margin_b) = (worst_margin(design, a), worst_margin(design, b))
  if off_a != off_b { return off_a < off_b }
  if margin_a != margin_b { return margin_a > margin_b }
  if a.c1 != b.c1 { is_earlier(a.c1, b.c1) } else { is_earlier(a.c2, b.c2) }
}

// The smaller usage, and then the better pair.
pub spec fn is_nearer(design: Design, a: Placement, b: Placement) -> Bool {
  opaque
  (usage_a, usage_b) = (worst_usage(design, a), worst_usage(design, b))
  if usage_a != usage_b { usage_a < usage_b } else { is_better(design, a, b) }
}

// Each pair is strictly better than those after it, so none is there twice.
pub spec fn is_ranked(design: Design, pairs: [Pair]) -> Bool {
  every j in 0..pairs.size {
    every i in 0..j {
      is_better(design, placement_of(pairs[i]), placement_of(pairs[j]))
    }
  }
}

// Two parts are listed in the placement that qualifies, or in the better one if both do.
pub spec fn is_candidate(design: Design, a: Placement) -> Bool {
  opaque
  figures.qualifies(design, a)
    and not (figures.qualifies(design, swapped(a)) and is_better(design, swapped(a), a))
}

// A candidate is on the list, unless the list is full of better ones.
pub spec fn is_accounted_for(design: Design, pairs: [Pair], count: Int, other: Placement) -> Bool {
  opaque
  not is_candidate(design, other)
    or is_listed(pairs, other)
    or (pairs.size == count
      and every pair in pairs { is_better(design, placement_of(pair), other) })
}

pub spec fn is_listed(pairs: [Pair], other: Placement) -> Bool {
  any pair in pairs { placement_of(pair) == other }
}

pub spec fn is_as_near(design: Design, a: Placement, b: Placement) -> Bool {
  a == b or is_nearer(design, a, b)
}

// The same two parts, either way round.
pub spec fn has_same_parts(a: Placement, b: Placement) -> Bool { a == b or a == swapped(b) }

pub proof fn better_is_total(design: Design, a: Placement, b: Placement) {
  about is_better(design, a, b)
  claim if a == b {
    not is_better(design, a, b)
  } else {
    is_better(design, a, b) != is_better(design, b, a)
  }
}

pub proof fn better_is_transitive(design: Design, a: Placement, b: Placement, c: Placement) {
  about is_better(design, a, b), is_better(design, b, c)
  claim if is_better(design, a, b) and is_better(design, b, c) { is_better(design, a, c) }
}

pub proof fn nearer_is_total(design: Design, a: Placement, b: Placement) {
  about is_nearer(design, a, b)
  claim a == b or is_nearer(design, a, b) or is_nearer(design, b, a)
}

pub proof fn nearer_is_transitive(design: Design, a: Placement, b: Placement, c: Placement) {
  about is_nearer(design, a, b), is_nearer(design, b, c)
  claim if is_nearer(design, a, b) and is_nearer(design, b, c) { is_nearer(design, a, c) }
}

// The same two parts are better and nearer the other way round.
pub spec fn is_outdone(design: Design, a: Placement) -> Bool {
  not is_candidate(design, a) and is_nearer(design, swapped(a), a)
}

pub proof fn untried_is_outdone(design: Design, placed: Placement) {
  claim is_in_order(design, placed) or is_outdone(design, placed)

  if rules.has_same_pins(design) { figures.order_is_ignored(design, placed) }
}
