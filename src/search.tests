import ./helpers { parts_of, values }
import ./samples { mcu, part }

fn best_pairs(design: Design, parts: [Capacitor], count: Count) -> List<Pair> {
  try_pairs(design, parts, count).0
}

test "a catalog is in order, and has each part once" {
  fixed = Capacitor { value_pf: 10, tolerance: :pf(0.1) }
  expect catalog([part(22, 5), part(10, 1), fixed, part(10, 1), part(22, 1)])
    == [part(10, 1), fixed, part(22, 1), part(22, 5)]
}

test "the pairs that stay closest to the target come first" {
  parts = [part(12, 1), part(15, 1), part(18, 1), part(22, 1), part(33, 1)]
  expect values(best_pairs(mcu, parts, 9)) == "18/18 15/22 12/33"
  expect values(best_pairs(mcu, parts, 2)) == "18/18 15/22"
}

test "an unequal pair is found when no equal one will do" {
  expect values(best_pairs(mcu, [part(15, 2), part(22, 2)], 9)) == "15/22"
}

test "of two pairs with the same load, the one with more margin comes first" {
  parts = [part(12, 1), part(18, 1), part(36, 1)]
  expect values(best_pairs(mcu, parts, 9)) == "18/18 12/36"
}

test "a pair that's on target is dropped if its margin is too small" {
  weak = Design { ..mcu, transconductance_ma_per_v: 1.6 }
  expect values(best_pairs(weak, [part(12, 1), part(19, 0), part(36, 1)], 9)) == "19/19"
}

test "pairs that tie are in the order of their parts" {
  // The two parts have the same range, so all three pairs have the same figures.
  share = part(18, 1)
  fixed = Capacitor { value_pf: 18, tolerance: :pf(0.18) }
  stock = if each(true, false) { [share, fixed] } else { [fixed, share] }
  count = each(1..=3)
  expect search(mcu, stock, count, none) is :recommended(pairs)
    and pairs.map(parts_of) == [(share, share), (share, fixed), (fixed, fixed)][..count]

  weak = Design { ..mcu, transconductance_ma_per_v: 1 }
  expect search(weak, stock, count, none) is :nearest_miss(miss)
    and parts_of(miss) == (share, share)
}

test "of misses that have no margin at all, the one with the closest load is nearest" {
  stock = [Capacitor { value_pf: 1, tolerance: :pf(50) }, part(2, 100)]
  expect search(Design { ..mcu, stray_pf: 12 }, stock, 3, none) is :nearest_miss(miss)
    and miss.worst_gain_margin == 0.0
    and values([miss]) == "2/2"
}
