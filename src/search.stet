// Tries every pair of a list of capacitors, and keeps the promise of promise.stet.

part search_lemmas

import ./capacitor { Capacitor, Picofarads }
import ./design { Design, has_same_pins }
import ./evaluation { Evaluation, evaluate, is_evaluated }
import ./figures { placement_of }
import ./harms
import ./outcome { Count, Outcome }
import ./pair { Pair }
import ./placement { Placement }
import ./present_pair { keepable, put_first }
import ./promise { is_stocked }
import ./ranking { is_accounted_for, is_as_near, is_candidate, is_earlier, is_in_order, is_listed }
import ./rules
import ./shortcut { is_ruled_out }
import ./verdict { qualifies, report, report_qualified }

// Returns the best pairs, behind the present one if it can be kept, or else the nearest miss.
pub fn search(design: Design, stocked: [Capacitor], count: Count, present: Placement?) -> Outcome {
  claim promise.is_sound(design, stocked, count, present, result)
  claim harms.is_harmless(design, stocked, count, present, result) by {
    harms.sound_is_harmless(design, stocked, count, present, result)
  }

  parts = catalog(stocked)
  (best, nearest) = try_pairs(design, parts, count)
  proof the_best_were_found(design, stocked, parts, count, best)
  if take keepable(design, parts, present) is some(first) {
    spec found = best
    spec kept = placement_of(first)
    pairs = put_first(first, best, count)
    proof present_pair.the_rest_fill_the_list(design, stocked, count, kept, found, pairs[1..])
    return :recommended(pairs)
  }

  if not best.is_empty() { return :recommended(best) }

  tried = take nearest else return :empty_stock
  proof the_nearest_was_found(design, parts, tried)
  proof none_qualifies(design, stocked, count, best)
  :nearest_miss(report(design, tried))
}

// Neither the order of the stock nor its repeats change the answer.
pub proof fn stock_order_is_ignored(
  design: Design,
  a: [Capacitor],
  b: [Capacitor],
  count: Count,
  present: Placement?,
) {
  require every item in a { b.has(item) }, every item in b { a.has(item) }

  claim identical(search(design, a, count, present), search(design, b, count, present))

  same_members_sorted(catalog(a), catalog(b), is_earlier)
}

// Naming a present pair that can't be kept doesn't change it either.
pub proof fn unkept_pair_is_ignored(
  design: Design,
  stocked: [Capacitor],
  count: Count,
  present: Placement?,
) {
  require not promise.is_keepable(design, stocked, present)

  claim identical(search(design, stocked, count, present), search(design, stocked, count, none))
}

// Returns the parts from the smallest to the largest, without repeats.
fn catalog(parts: [Capacitor]) -> List<Capacitor> {
  claim every item in result { parts.has(item) }
  claim every item in parts { result.has(item) }
  claim is_catalog(result)

  var sorted = parts.sorted_by(catalog_key)
  sorted.dedup()
  sorted
}

// Returns up to `count` pairs that qualify, with the best first, and the pair that uses the least
// of the allowance that limits it. With the same pins, swapping C1 and C2 changes none of the
// figures, so each pair is only tried with the earlier part as C1.
fn try_pairs(design: Design, parts: [Capacitor], count: Count) -> (List<Pair>, Evaluation?) {
  proved require is_catalog(parts)

  claim result.0.size <= count
  claim every pair in result.0 { is_eligible(design, parts, pair) }
  claim ranking.is_ranked(design, result.0)
  claim covers(design, parts, parts.size, 0, result.0, count)
  claim is_nearest(design, parts, parts.size, 0, result.1)

  var kept = Heap<Pair>()  // with the worst on top
  var nearest: Evaluation? = none
  for j, c2 in parts {
    // `is_hopeless` and `offer` rely on this.
    invariant is_shortlist(design, kept.items(), count)

    for i, c1 in parts[..tried_with(design, parts, j)] {
      invariant every held in kept.items() { is_eligible(design, parts, held) }

      // Each held pair was tried earlier, so this one is new.
      invariant every held in kept.items() {
        is_earlier(held.c2, c2) or (held.c2 == c2 and any a in 0..i { held.c1 == parts[a] })
      }

      invariant covers(design, parts, j, i, kept.items(), count)
      invariant is_nearest(design, parts, j, i, nearest)

      placed = Placement { c1, c2 }
      if nearest is some(rival) and is_hopeless(design, kept, count, rival, placed) { continue }

      tried = evaluate(design, placed)
      offer(design, edit kept, count, tried)
      if nearest is some(rival) and not is_nearer(tried, rival) { continue }
      nearest = tried
    }
  }

  var best = kept.into_list()
  spec unsorted = best
  proof orders_are_valid(design, best)  // The sort relies on this.
  best.sort_with(is_better)
  proof reordering_loses_nothing(design, unsorted, best, count)
  (best, nearest)
}

// Returns how many parts, from the first, are tried as C1 when C2 is `parts[j]`.
fn tried_with(design: Design, parts: [Capacitor], j: Size) -> Int {
  if has_same_pins(design) { j + 1 } else { parts.size }
}

// Says whether a corner or two show that a pair can be neither kept nor the nearest. Most pairs end
// here, and are spared the rest of their corners.
fn is_hopeless(
  design: Design,
  kept: Heap<Pair>,
  count: Count,
  nearest: Evaluation,
  placed: Placement,
) -> Bool {
  proved require is_shortlist(design, kept.items(), count), is_evaluated(design, nearest)

  claim if result {
    is_accounted_for(design, kept.items(), count, placed)
      and ranking.is_nearer(design, nearest.placed, placed)
  }

  proof figures.qualifying_is_meeting_all(design, placed)
  proof figures.worst_deviation_decides(design, placed)
  proof orders_are_valid(design, kept.items())
  proof heap_root_is_minimum(kept.items(), is_worse)
  cutoff_pf = if kept.size == count and kept.peek() is some(worst) {
    worst.worst_deviation_pf
  } else {
    design.allowed_deviation_pf
  }

  is_ruled_out(design, placed, cutoff_pf, nearest.limit.usage)
}

// Keeps the pair if it qualifies, is the right way round, and is among the best `count` so far.
fn offer(design: Design, edit kept: Heap<Pair>, count: Count, tried: Evaluation) {
  proved require is_shortlist(design, kept.items(), count)
    and not is_listed(kept.items(), tried.placed)
  proved require is_evaluated(design, tried), is_in_order(design, tried.placed)

  spec was = (old kept).items()

  claim is_shortlist(design, kept.items(), count)
  claim every held in kept.items() {
    is_listed(was, placement_of(held))
      or (placement_of(held) == tried.placed and is_candidate(design, tried.placed))
  }

  claim is_accounted_for(design, kept.items(), count, tried.placed)
  claim every other: Placement {
    not is_accounted_for(design, was, count, other)
      or is_accounted_for(design, kept.items(), count, other)
  }

  proof orders_are_valid(design, was)
  proof heap_root_is_minimum(was, is_worse)
  if kept.size == count
      and kept.peek() is some(worst)
      and not is_ahead(standing(tried), listed_standing(worst)) {
    return
  }

  if is_better_swapped(design, tried) or not qualifies(design, tried) { return }

  pair = report_qualified(design, tried)
  spec added = pair
  proof orders_are_valid(design, was + [pair])
  kept.push(pair, is_worse)
  proof orders_are_valid(design, kept.items())
  prove kept.items().all_distinct(placement_of)
  if kept.size > count {
    spec worst = kept.items()[0]
    _ = kept.pop(is_worse)
    prove (kept.items() + [worst]).all_distinct(placement_of)
    proof dropping_the_worst_loses_nothing(design, was, added, kept.items(), worst)
  }
}

// Says whether the two parts qualify the other way round, and do better there.
fn is_better_swapped(design: Design, tried: Evaluation) -> Bool {
  proved require is_evaluated(design, tried), is_in_order(design, tried.placed)

  claim result
    == (figures.qualifies(design, rules.swapped(tried.placed))
      and ranking.is_better(design, rules.swapped(tried.placed), tried.placed))

  if has_same_pins(design) {
    proof figures.order_is_ignored(design, tried.placed)
    return false
  }

  swapped = evaluate(design, Placement { c1: tried.placed.c2, c2: tried.placed.c1 })
  is_ahead(standing(swapped), standing(tried)) and qualifies(design, swapped)
}

fn is_nearer(a: Evaluation, b: Evaluation) -> Bool {
  claim every design: Design {
    if is_evaluated(design, a) and is_evaluated(design, b) {
      result == ranking.is_nearer(design, a.placed, b.placed)
    }
  }

  if a.limit.usage != b.limit.usage { return a.limit.usage < b.limit.usage }
  is_ahead(standing(a), standing(b))
}

fn is_better(a: Pair, b: Pair) -> Bool {
  claim every design: Design {
    if figures.is_accurate(design, a) and figures.is_accurate(design, b) {
      result == ranking.is_better(design, placement_of(a), placement_of(b))
    }
  }

  is_ahead(listed_standing(a), listed_standing(b))
}

fn is_worse(a: Pair, b: Pair) -> Bool { is_better(b, a) }

// What a pair is ranked by, whether it's only been tried or is on the list.
data Standing { deviation_pf: Picofarads, gain_margin: F64, c1: Capacitor, c2: Capacitor }

fn standing(tried: Evaluation) -> Standing {
  Standing {
    deviation_pf: tried.worst_deviation_pf,
    gain_margin: tried.weakest.gain_margin,
    c1: tried.placed.c1,
    c2: tried.placed.c2,
  }
}

fn listed_standing(pair: Pair) -> Standing {
  Standing {
    deviation_pf: pair.worst_deviation_pf,
    gain_margin: pair.worst_gain_margin,
    c1: pair.c1,
    c2: pair.c2,
  }
}

// The load decides, since it sets the frequency, and then the margin. The parts break any tie, so
// that the order of the stock never matters.
fn is_ahead(a: Standing, b: Standing) -> Bool {
  if a.deviation_pf != b.deviation_pf { return a.deviation_pf < b.deviation_pf }
  if a.gain_margin != b.gain_margin { return a.gain_margin > b.gain_margin }
  (catalog_key(a.c1), catalog_key(a.c2)) < (catalog_key(b.c1), catalog_key(b.c2))
}

// Different parts have different keys, even 10 pF ±1% and 10 pF ±0.1 pF.
fn catalog_key(part: Capacitor) -> (Int, Int, Int) {
  match part.tolerance {
    :percent(share) => (part.value_pf.units, 0, share.units)
    :pf(amount) => (part.value_pf.units, 1, amount.units)
  }
}
