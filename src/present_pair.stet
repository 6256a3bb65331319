// Puts the pair that's already on the board ahead of the others, if it still works.

part present_pair_lemmas

import ./capacitor { Capacitor }
import ./design { Design }
import ./evaluation { evaluate }
import ./figures { placement_of }
import ./harms
import ./pair { Pair }
import ./placement { Placement }
import ./ranking { is_accounted_for, is_ranked }
import ./rules
import ./search { Count, Outcome, is_recommendable }
import ./verdict { qualifies, report_qualified }

// What an outcome promises about the stock that was searched, and about the present pair.
pub spec fn is_sound(
  design: Design,
  stocked: [Capacitor],
  count: Int,
  present: Placement?,
  outcome: Outcome,
) -> Bool {
  if present is some(named) and is_keepable(design, stocked, named) {
    outcome is :recommended(pairs)
      and 1 <= pairs.size <= count
      and reports_on(design, named, pairs[0])
      and are_the_best_others(design, stocked, count - 1, named, pairs[1..])
  } else {
    search.is_sound(design, stocked, count, outcome)
  }
}

pub spec fn is_keepable(design: Design, stocked: [Capacitor], present: Placement) -> Bool {
  stocked.has(present.c1) and stocked.has(present.c2) and figures.qualifies(design, present)
}

// The pair is a true report on the present one, as it's placed, and it works.
spec fn reports_on(design: Design, present: Placement, pair: Pair) -> Bool {
  placement_of(pair) == present
    and figures.is_accurate(design, pair)
    and pair.worst_start_ratio > 1.0
    and pair.failures.is_empty()
    and rules.works_across_tolerances(design, placement_of(pair))
}

// `others` are the best `room` pairs, in order, apart from the two parts of `kept`.
spec fn are_the_best_others(
  design: Design,
  stocked: [Capacitor],
  room: Int,
  kept: Placement,
  others: [Pair],
) -> Bool {
  (every pair in others {
    is_recommendable(design, stocked, pair) and not ranking.has_same_parts(placement_of(pair), kept)
  })
    and is_ranked(design, others)
    and every c1 in stocked {
      every c2 in stocked {
        ranking.has_same_parts(Placement { c1, c2 }, kept)
          or is_accounted_for(design, others, room, Placement { c1, c2 })
      }
    }
}

// Searches the stock, and puts the present pair first if it can be kept.
pub fn search_keeping(
  design: Design,
  stocked: [Capacitor],
  count: Count,
  present: Placement?,
) -> Outcome {
  claim is_sound(design, stocked, count, present, result)
  claim harms.is_harmless(design, stocked, count, present, result) by {
    harms.sound_is_harmless(design, stocked, count, present, result)
  }

  // Unless a present pair is kept, the answer is just the search's.
  claim (present is some(named) and is_keepable(design, stocked, named))
    or identical(result, search.search(design, stocked, count))

  outcome = search.search(design, stocked, count)
  named = present else return outcome
  kept = keepable(design, stocked, named) else return outcome

  // The search tried these parts too, so it found at least one pair.
  :recommended(best) = take outcome else never
  spec found = best
  spec first = placement_of(kept)
  pairs = put_first(kept, best, count)
  proof the_rest_fill_the_list(design, stocked, count, first, found, pairs[1..])
  :recommended(pairs)
}

// Neither the order of the stock nor its repeats change the answer.
pub proof fn stock_order_is_ignored(
  design: Design,
  a: [Capacitor],
  b: [Capacitor],
  count: Count,
  present: Placement?,
) {
  require every item in a { b.has(item) }, every item in b { a.has(item) }

  claim identical(
    search_keeping(design, a, count, present),
    search_keeping(design, b, count, present),
  )

  search.stock_order_is_ignored(design, a, b, count)
}

// Returns the present pair's figures if it qualifies as it's placed. Its parts have to be in stock
// too, since nothing else is ever recommended.
fn keepable(design: Design, stocked: [Capacitor], present: Placement) -> Pair? {
  claim (result is not none) == is_keepable(design, stocked, present)
  claim if result is some(pair) { reports_on(design, present, pair) }

  if not stocked.has(present.c1) or not stocked.has(present.c2) { return none }

  tried = evaluate(design, present)
  if not qualifies(design, tried) { return none }

  proof rules.corners_are_enough(design, present)
  report_qualified(design, tried)
}

// At most one of `best` has the same parts as `first`, so the rest are enough to fill the list.
fn put_first(take first: Pair, take best: List<Pair>, count: Count) -> List<Pair> {
  claim 1 <= result.size <= count and identical(result[0], first)
  claim is_the_rest(best, placement_of(first), count - 1, result[1..])

  var pairs = best
  if pairs.find_where(pair => has_same_parts(pair, first)) is some(at) { pairs.remove(at) }
  pairs.truncate(count - 1)
  pairs.insert(0, first)
  pairs
}

fn has_same_parts(a: Pair, b: Pair) -> Bool {
  (a.c1, a.c2) == (b.c1, b.c2) or (a.c1, a.c2) == (b.c2, b.c1)
}
