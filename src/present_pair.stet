// Puts the pair that's already on the board ahead of the others, if it still works.

import ./boards { Design }
import ./capacitor { Capacitor }
import ./pair { Pair, evaluate, qualifies }
import ./search { Count, Outcome, search }

// The two capacitors on a board's parts list, the way round that they're fitted.
pub data PresentPair {
  c1: Capacitor,  // on the input pin
  c2: Capacitor,  // on the output pin
}

// Searches the stock, and puts the present pair first if it can be kept.
pub fn search_keeping(
  design: Design,
  stocked: [Capacitor],
  count: Count,
  present: PresentPair?,
) -> Outcome {
  outcome = search(design, stocked, count)
  named = present else return outcome
  kept = keepable(design, stocked, named) else return outcome

  // The search tried these parts too, so it found at least one pair.
  :recommended(best) = take outcome else never
  :recommended(put_first(kept, best, count))
}

// Returns the present pair's figures if it qualifies as it's placed. Its parts have to be in stock
// too, since nothing else is ever recommended.
fn keepable(design: Design, stocked: [Capacitor], present: PresentPair) -> Pair? {
  if not stocked.has(present.c1) or not stocked.has(present.c2) { return none }

  pair = evaluate(design, present.c1, present.c2)
  if qualifies(design, pair) { pair } else { none }
}

// At most one of `best` has the same parts as `first`, so the rest are enough to fill the list.
fn put_first(take first: Pair, take best: List<Pair>, count: Count) -> List<Pair> {
  var pairs = best
  if pairs.find_where(pair => has_same_parts(pair, first)) is some(at) { pairs.remove(at) }
  pairs.truncate(count - 1)
  pairs.insert(0, first)
  pairs
}

fn has_same_parts(a: Pair, b: Pair) -> Bool {
  (a.c1, a.c2) == (b.c1, b.c2) or (a.c1, a.c2) == (b.c2, b.c1)
}
