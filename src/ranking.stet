// The order of parts, of pairs and of misses, for claims to use. It calls none of the search's
// code.

import ./capacitor { Capacitor }
import ./design { Design }
import ./figures { worst_deviation, worst_margin, worst_usage }
import ./pair { Pair }
import ./rules

// C1 and C2.
pub type Choice = (Capacitor, Capacitor)

// The smaller value, then a tolerance in percent before one in pF, and then the tighter one.
pub spec fn is_earlier(a: Capacitor, b: Capacitor) -> Bool {
  if a.value_pf != b.value_pf { return a.value_pf < b.value_pf }
  match (a.tolerance, b.tolerance) {
    (:percent(x), :percent(y)) => x < y
    (:pf(x), :pf(y)) => x < y
    (:percent(_), :pf(_)) => true
    (:pf(_), :percent(_)) => false
  }
}

// When the pins are the same, C1 is never the later part.
pub spec fn is_in_order(design: Design, c1: Capacitor, c2: Capacitor) -> Bool {
  not rules.has_same_pins(design) or c1 == c2 or is_earlier(c1, c2)
}

// The smaller worst deviation, then the larger worst margin, and then the earlier parts.
pub spec fn is_better(design: Design, a: Choice, b: Choice) -> Bool {
  opaque
  (off_a, off_b) = (worst_deviation(design, a.0, a.1), worst_deviation(design, b.0, b.1))
  (margin_a, margin_b) = (worst_margin(design, a.0, a.1), worst_margin(design, b.0, b.1))
  if off_a != off_b { return off_a < off_b }
  if margin_a != margin_b { return margin_a > margin_b }
  if a.0 != b.0 { is_earlier(a.0, b.0) } else { is_earlier(a.1, b.1) }
}

// The smaller usage, and then the better pair.
pub spec fn is_nearer(design: Design, a: Choice, b: Choice) -> Bool {
  opaque
  (usage_a, usage_b) = (worst_usage(design, a.0, a.1), worst_usage(design, b.0, b.1))
  if usage_a != usage_b { usage_a < usage_b } else { is_better(design, a, b) }
}

// Each pair is strictly better than those after it, so none is there twice.
pub spec fn is_ranked(design: Design, pairs: [Pair]) -> Bool {
  every j in 0..pairs.size {
    every i in 0..j { is_better(design, choice(pairs[i]), choice(pairs[j])) }
  }
}

// Two parts are listed in the placement that qualifies, or in the better one if both do.
pub spec fn is_candidate(design: Design, a: Choice) -> Bool {
  opaque
  figures.qualifies(design, a.0, a.1)
    and not (figures.qualifies(design, a.1, a.0) and is_better(design, (a.1, a.0), a))
}

// A candidate is on the list, unless the list is full of better ones.
pub spec fn is_accounted_for(design: Design, pairs: [Pair], count: Int, other: Choice) -> Bool {
  opaque
  not is_candidate(design, other)
    or is_listed(pairs, other)
    or (pairs.size == count and every pair in pairs { is_better(design, choice(pair), other) })
}

pub spec fn is_listed(pairs: [Pair], other: Choice) -> Bool {
  any pair in pairs { choice(pair) == other }
}

pub spec fn is_as_near(design: Design, pair: Pair, other: Choice) -> Bool {
  choice(pair) == other or is_nearer(design, choice(pair), other)
}

pub spec fn choice(pair: Pair) -> Choice { (pair.c1, pair.c2) }

// The same two parts, either way round.
pub spec fn has_same_parts(a: Choice, b: Choice) -> Bool { a == b or a == (b.1, b.0) }

pub proof fn better_is_total(design: Design, a: Choice, b: Choice) {
  about is_better(design, a, b)
  claim if a == b {
    not is_better(design, a, b)
  } else {
    is_better(design, a, b) != is_better(design, b, a)
  }
}

pub proof fn better_is_transitive(design: Design, a: Choice, b: Choice, c: Choice) {
  about is_better(design, a, b), is_better(design, b, c)
  claim if is_better(design, a, b) and is_better(design, b, c) { is_better(design, a, c) }
}

pub proof fn nearer_is_total(design: Design, a: Choice, b: Choice) {
  about is_nearer(design, a, b)
  claim a == b or is_nearer(design, a, b) or is_nearer(design, b, a)
}

pub proof fn nearer_is_transitive(design: Design, a: Choice, b: Choice, c: Choice) {
  about is_nearer(design, a, b), is_nearer(design, b, c)
  claim if is_nearer(design, a, b) and is_nearer(design, b, c) { is_nearer(design, a, c) }
}

// The same two parts are better and nearer the other way round.
pub spec fn is_outdone(design: Design, a: Choice) -> Bool {
  not is_candidate(design, a) and is_nearer(design, (a.1, a.0), a)
}

pub proof fn untried_is_outdone(design: Design, c1: Capacitor, c2: Capacitor) {
  claim is_in_order(design, c1, c2) or is_outdone(design, (c1, c2))

  if rules.has_same_pins(design) { figures.order_is_ignored(design, c1, c2) }
}
