fn ends(value_pf: Capacitance, tolerance: Tolerance) -> (Int, Int) {
  part = Capacitor { value_pf, tolerance }
  (quanta_at(part, :low), quanta_at(part, :high))
}

test "a tolerance is a share of the value, or a fixed amount" {
  expect ends(22, :percent(5)) == (quanta(20.9), quanta(23.1))
  expect ends(4.7, :pf(0.25)) == (quanta(4.45), quanta(4.95))
  expect ends(10, :percent(0)) == (quanta(10), quanta(10))
}

test "the finest tolerance isn't rounded away" {
  expect ends(0.001, :percent(0.01)) == (9_999, 10_001)
}

test "a tolerance that's wider than the value reaches down to zero" {
  expect ends(0.2, :pf(0.25)) == (0, quanta(0.45))
}

test "the value lies between the two ends" (part: Capacitor) {
  expect quanta_at(part, :low) <= quanta(part.value_pf) <= quanta_at(part, :high)
}

test "a capacitor is shown as a catalog would show it" {
  expect Capacitor { value_pf: 100, tolerance: :percent(10) }.text() == "100 pF ±10%"
  expect Capacitor { value_pf: 4.7, tolerance: :pf(0.25) }.text() == "4.7 pF ±0.25 pF"
}
