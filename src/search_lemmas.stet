// What the search's loops keep true, and why that keeps the promise.

part of search

spec fn is_catalog(parts: [Capacitor]) -> Bool {
  every j in 0..parts.size {
    every i in 0..j { is_earlier(parts[i], parts[j]) }
  }
}

// Both are among the parts, in a placement that's tried.
spec fn is_from(design: Design, parts: [Capacitor], placed: Placement) -> Bool {
  is_stocked(parts, placed) and is_in_order(design, placed)
}

spec fn is_eligible(design: Design, parts: [Capacitor], pair: Pair) -> Bool {
  figures.is_accurate(design, pair)
    and is_from(design, parts, placement_of(pair))
    and is_candidate(design, placement_of(pair))
}

// `pairs` is a heap of up to `count` different pairs, with the worst on top.
spec fn is_shortlist(design: Design, pairs: [Pair], count: Int) -> Bool {
  pairs.size <= count
    and is_heap(pairs, is_worse)
    and pairs.all_distinct(placement_of)
    and every pair in pairs { figures.is_accurate(design, pair) }
}

// `pairs` accounts for every pair that's tried before `parts[i]` and `parts[j]`.
spec fn covers(
  design: Design,
  parts: [Capacitor],
  j: Int,
  i: Int,
  pairs: [Pair],
  count: Int,
) -> Bool {
  every b in 0..parts.size {
    every a in 0..if rules.has_same_pins(design) { b + 1 } else { parts.size } {
      (b, a) >= (j, i)
        or is_accounted_for(design, pairs, count, Placement { c1: parts[a], c2: parts[b] })
    }
  }
}

// No pair that's tried before `parts[i]` and `parts[j]` is nearer. It's none only if none is tried.
spec fn is_nearest(
  design: Design,
  parts: [Capacitor],
  j: Int,
  i: Int,
  nearest: Evaluation?,
) -> Bool {
  tried = nearest else return j == 0 and i == 0
  is_evaluated(design, tried)
    and is_from(design, parts, tried.placed)
    and every b in 0..parts.size {
      every a in 0..if rules.has_same_pins(design) { b + 1 } else { parts.size } {
        (b, a) >= (j, i)
          or is_as_near(design, tried.placed, Placement { c1: parts[a], c2: parts[b] })
      }
    }
}

// The heap and the sort only keep their order if the comparison is a valid one.
proof fn orders_are_valid(design: Design, pairs: [Pair]) {
  require every pair in pairs { figures.is_accurate(design, pair) }

  claim is_strict_weak_order(pairs, is_better)
  claim is_strict_weak_order(pairs, is_worse)
}

proof fn reordering_loses_nothing(design: Design, pairs: [Pair], reordered: [Pair], count: Int) {
  require is_permutation(reordered, pairs)

  claim every other: Placement { is_listed(pairs, other) == is_listed(reordered, other) }
  claim every other: Placement {
    not is_accounted_for(design, pairs, count, other)
      or is_accounted_for(design, reordered, count, other)
  }
}

// Says why it's safe to add `added` to a full list, and then drop the worst of them all.
proof fn dropping_the_worst_loses_nothing(
  design: Design,
  was: [Pair],
  added: Pair,
  now: [Pair],
  worst: Pair,
) {
  require is_permutation(now + [worst], was + [added])
  require every pair in now {
    ranking.is_better(design, placement_of(pair), placement_of(worst))
  }

  require any pair in was {
    ranking.is_better(design, placement_of(added), placement_of(pair))
  }

  claim is_accounted_for(design, now, was.size, placement_of(added))
  claim every other: Placement {
    not is_accounted_for(design, was, was.size, other)
      or is_accounted_for(design, now, was.size, other)
  }

  // Whatever was listed is now either still listed, or is the worst.
  reordering_loses_nothing(design, was + [added], now + [worst], 0)

  // So each pair that's kept was listed before, or is the added one.
  prove every pair in now { is_listed(now + [worst], placement_of(pair)) }
}

proof fn the_best_were_found(
  design: Design,
  stocked: [Capacitor],
  parts: [Capacitor],
  count: Int,
  best: [Pair],
) {
  require every item in parts { stocked.has(item) }, every item in stocked { parts.has(item) }
  require is_catalog(parts), covers(design, parts, parts.size, 0, best, count)
  require every pair in best { is_eligible(design, parts, pair) }
  require ranking.is_ranked(design, best)

  claim every pair in best { promise.is_recommendable(design, stocked, pair) }
  claim promise.are_the_best(design, stocked, count, none, best)

  prove every pair in best { promise.is_recommendable(design, stocked, pair) } by {
    promise.qualifying_is_enough(design, stocked, pair)
  }

  // With the same pins, a placement that wasn't tried ties with one that was, and comes after it.
  prove every c1 in parts {
    every c2 in parts { is_accounted_for(design, best, count, Placement { c1, c2 }) }
  } by {
    ranking.untried_is_outdone(design, Placement { c1, c2 })
  }
}

proof fn the_nearest_was_found(design: Design, parts: [Capacitor], nearest: Evaluation) {
  require is_catalog(parts), is_nearest(design, parts, parts.size, 0, nearest)

  claim every c1 in parts {
    every c2 in parts { is_as_near(design, nearest.placed, Placement { c1, c2 }) }
  } by {
    ranking.untried_is_outdone(design, Placement { c1, c2 })
  }
}

// If two parts qualified, one of their placements would be on the list.
proof fn none_qualifies(design: Design, stocked: [Capacitor], count: Count, best: [Pair]) {
  require best.is_empty(), promise.are_the_best(design, stocked, count, none, best)

  claim every c1 in stocked {
    every c2 in stocked { not figures.qualifies(design, Placement { c1, c2 }) }
  }
}
