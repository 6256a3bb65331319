// Puts the pair that's already on the board ahead of the others, if it still works.

part present_pair_lemmas

import ./capacitor { Capacitor }
import ./design { Design }
import ./evaluation { evaluate }
import ./figures { placement_of }
import ./outcome { Count }
import ./pair { Pair }
import ./placement { Placement }
import ./promise { are_the_best, is_keepable, is_recommendable }
import ./ranking { is_accounted_for, is_ranked }
import ./verdict { qualifies, report_qualified }

// Returns the report on the present pair if it qualifies as it's placed. Its parts have to be in
// stock too, since nothing else is ever recommended.
pub fn keepable(design: Design, stocked: [Capacitor], present: Placement?) -> Pair? {
  claim (result is not none) == is_keepable(design, stocked, present)
  claim if result is some(pair) {
    present == placement_of(pair) and is_recommendable(design, stocked, pair)
  }

  placed = try present
  if not stocked.has(placed.c1) or not stocked.has(placed.c2) { return none }

  tried = evaluate(design, placed)
  if not qualifies(design, tried) { return none }

  pair = report_qualified(design, tried)
  proof promise.qualifying_is_enough(design, stocked, pair)
  pair
}

// At most one of `best` has the same parts as `first`, so the rest are enough to fill the list.
pub fn put_first(take first: Pair, take best: List<Pair>, count: Count) -> List<Pair> {
  claim 1 <= result.size <= count and identical(result[0], first)
  claim is_the_rest(best, placement_of(first), count - 1, result[1..])

  var pairs = best
  if pairs.find_where(pair => has_same_parts(pair, first)) is some(at) { pairs.remove(at) }
  pairs.truncate(count - 1)
  pairs.insert(0, first)
  pairs
}

// `others` is `best` without the first pair that has the parts of `kept`, and cut to `room`.
pub spec fn is_the_rest(best: [Pair], kept: Placement, room: Int, others: [Pair]) -> Bool {
  at = best.find_where(pair => ranking.has_same_parts(placement_of(pair), kept)) else best.size
  others.size == min(room, if at < best.size { best.size - 1 } else { best.size })
    and every i in 0..others.size {
      identical(others[i], best[if i < at { i } else { i + 1 }])
    }
}

fn has_same_parts(a: Pair, b: Pair) -> Bool {
  (a.c1, a.c2) == (b.c1, b.c2) or (a.c1, a.c2) == (b.c2, b.c1)
}
