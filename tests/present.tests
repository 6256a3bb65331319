// Worked examples of picks that name a present pair.

import loadcaps { Capacitance, Capacitor, Design, PresentPair, pick }
import ../src/helpers { parts_of, place, recommended, values }
import ../src/samples { drawer, first_drawer, lopsided, mcu, part, real_board, watch }

fn fitted(c1: Capacitance, c2: Capacitance) -> PresentPair {
  PresentPair { c1: part(c1, 2), c2: part(c2, 2) }
}

test "a present pair that works comes first, and takes one place in the count" {
  present = fitted(18, 18)
  pairs = recommended(pick(lopsided, drawer, count: 3, present: present))
  expect values(pairs) == "18/18 15/22 18/15"
  expect pairs.map(pair => pair.worst_deviation_pf) == [0.595, 0.286, 0.422]

  expect pick(lopsided, drawer, count: 2, present: present) == :recommended(pairs[..2])
  expect pick(lopsided, drawer, count: 1, present: present) == :recommended(pairs[..1])
  expect pick(lopsided, drawer, present: present) == :recommended(pairs)
  expect pick(lopsided, drawer, count: Int.max_value(), present: present) == :recommended(pairs)
}

test "a present pair that's already the best changes nothing" {
  outcome = pick(lopsided, drawer, count: 10, present: fitted(15, 22))
  expect outcome == pick(lopsided, drawer, count: 10)
  expect values(recommended(outcome)) == "15/22 18/15 18/18"
}

test "a present pair stays the way round that it's named, and its parts aren't listed again" {
  pairs = recommended(pick(lopsided, drawer, count: each(3, 10), present: fitted(22, 15)))
  expect values(pairs) == "22/15 18/15 18/18"
  expect pairs[0].corners.map(corner => corner.load_pf) == [12.521, 12.688, 12.711, 12.884]
  expect place(pairs[0].limit) == (:load, :high, :high, none, none)
}

test "a present pair whose load is too far off changes nothing" {
  outcome = pick(lopsided, drawer, present: fitted(22, 22))
  expect outcome == pick(lopsided, drawer)
  expect values(recommended(outcome)) == "15/22 18/15 18/18"
}

test "a present pair that only works the other way round changes nothing" {
  design = Design { ..lopsided, transconductance_ma_per_v: 1.443 }
  outcome = pick(design, drawer, present: fitted(18, 15))
  expect outcome == pick(design, drawer)
  expect values(recommended(outcome)) == "15/18"
}

test "a present pair that can't start changes nothing" {
  design = Design { ..watch, transconductance_ma_per_v: 0.15, allowed_deviation_pf: 1.5 }
  stock = [part(10, 2), part(12, 2)]
  outcome = pick(design, () => stock, present: fitted(10, 10))
  expect outcome == pick(design, () => stock)
  expect values(recommended(outcome)) == "10/12 12/12"
}

test "the same value in another tolerance isn't part of the present pair" {
  (tight, loose) = (part(18, 2), part(18, 5))
  present = PresentPair { c1: loose, c2: loose }
  pairs = recommended(pick(lopsided, () => [tight, loose], present: present))
  expect pairs.map(parts_of) == [(loose, loose), (tight, tight), (tight, loose)]
  expect pairs.map(pair => pair.worst_deviation_pf) == [0.867, 0.595, 0.706]
}

test "a present pair on the real board comes first, with its sixteen corners" {
  pairs = recommended(pick(real_board, drawer, count: 2, present: fitted(18, 15)))
  expect values(pairs) == "18/15 15/22" and pairs[0].corners.size == 16
  expect pairs.map(pair => pair.worst_deviation_pf) == [0.872, 0.749]
  expect pairs.all(pair => pair.failures.is_empty())
}

test "a present pair of one value in two tolerances stays the way round that it's named" {
  (share, fixed) = (part(18, 1), Capacitor { value_pf: 18, tolerance: :pf(0.1) })
  present = PresentPair { c1: fixed, c2: share }
  pairs = recommended(pick(mcu, () => [share, fixed], count: 2, present: present))
  expect pairs.map(parts_of) == [(fixed, share), (fixed, fixed)]
  expect pairs.map(pair => pair.worst_deviation_pf) == [0.071, 0.05]
}

test "a present pair has no advantage as a nearest miss" {
  design = Design { ..real_board, transconductance_ma_per_v: 1.4 }
  outcome = pick(design, drawer, present: fitted(15, 22))
  expect outcome == pick(design, drawer)
  expect outcome is :nearest_miss(miss) and values([miss]) == "18/15"
}

test "a present pair's C1 may be the larger with the same pins, and its table has no mark" {
  expect pick(mcu, first_drawer, present: fitted(22, 15)).text() == """
    C1 = 22 pF ±2%, C2 = 15 pF ±2%
      C1    C2    load (pF)  gain margin  start ratio
      low   low      11.740        16.97         5.40  <- limited by load
      low   high     11.949        16.72         5.52
      high  low      11.881        16.59         5.50
      high  high     12.098        16.34         5.62
    """
}

test "a present pair that works changes nothing unless both of its parts are in stock" {
  present = fitted(22, 15)
  stock: List<Capacitor> = each(
    [part(15, 2), part(18, 2)],
    [part(18, 2), part(22, 2)],
    [part(15, 2), part(22, 1)],  // The value is there, in another tolerance.
    [part(100, 2)],              // a nearest miss
    [],
  )

  expect pick(lopsided, () => stock, present: present) == pick(lopsided, () => stock)

  restocked = stock + [present.c1, present.c2]
  expect values(recommended(pick(lopsided, () => restocked, count: 1, present: present))) == "22/15"
}
