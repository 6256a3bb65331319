// Why a search for `count` pairs finds all that belong behind the present one.

part of present_pair

pub proof fn the_rest_fill_the_list(
  design: Design,
  stocked: [Capacitor],
  count: Count,
  kept: Placement,
  best: [Pair],
  others: [Pair],
) {
  require best.size <= count, are_the_best(design, stocked, count, none, best)
  require every pair in best { is_recommendable(design, stocked, pair) }
  require is_the_rest(best, kept, count - 1, others)

  claim every pair in others { is_recommendable(design, stocked, pair) }
  claim are_the_best(design, stocked, count - 1, kept, others)

  prove every c1 in stocked {
    every c2 in stocked {
      ranking.has_same_parts(Placement { c1, c2 }, kept)
        or is_accounted_for(design, others, count - 1, Placement { c1, c2 })
    }
  } by {
    the_rest_lose_nothing(design, count, kept, best, others, Placement { c1, c2 })
  }
}

proof fn the_rest_lose_nothing(
  design: Design,
  count: Count,
  kept: Placement,
  best: [Pair],
  others: [Pair],
  other: Placement,
) {
  require best.size <= count, is_ranked(design, best), is_accounted_for(design, best, count, other)
  require is_the_rest(best, kept, count - 1, others)

  claim ranking.has_same_parts(other, kept) or is_accounted_for(design, others, count - 1, other)

  // A pair that was listed has either moved up, or was cut off a list that's full of better ones.
  at = best.find_where(pair => ranking.has_same_parts(placement_of(pair), kept)) else best.size
  if best.find_where(pair => placement_of(pair) == other) is some(was) and was != at {
    now = if was < at { was } else { was - 1 }
    if now < others.size { prove placement_of(others[now]) == other }
  }
}
