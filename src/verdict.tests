import ./capacitor { Picofarads }
import ./circuit { Crystal }
import ./evaluation { evaluate }
import ./helpers { is_close, place }
import ./samples { lopsided, mcu, part, placing }

test "a start ratio that falls short of one by less than a float can show doesn't qualify" {
  // Rm gm C3² is exactly C1 C2, and at 1 Hz the rest of the divisor is under 1e-16 of that.
  c3 = Picofarads(each(1..=40))
  design = Design {
    crystal: Crystal {
      frequency_hz: 1,
      motional_resistance_ohms: 1,
      shunt_pf: c3,
      target_load_pf: 0,
    },
    stray_pf: 0,
    transconductance_ma_per_v: 1_000,
    allowed_deviation_pf: 100,
  }

  pair = evaluate(design, placing(part(c3, 0), part(c3, 0)))
  expect is_close(pair.slowest.start_ratio, 1.0, 1e-14) and not qualifies(design, pair)
  expect report(design, pair).failed_requirements() == [:start_ratio]

  weaker = Design { ..design, transconductance_ma_per_v: 999.999_999 }
  expect qualifies(weaker, evaluate(weaker, placing(part(c3, 0), part(c3, 0))))
}

test "a lopsided pair is weakest when its small capacitor is low" {
  design = Design {
    ..mcu,
    crystal: Crystal { ..mcu.crystal, target_load_pf: 7.5 },
    transconductance_ma_per_v: 2.7,
    allowed_deviation_pf: 1,
  }

  pair = evaluate(design, placing(part(5, 10), part(47, 10)))
  expect place(pair.limit) == (:gain_margin, :low, :high, none, none)
  expect pair.corners.map(corner => corner.gain_margin > 5.0) == [true, false, true, true]
  expect not qualifies(design, pair)
}

test "a load that's exactly at the allowed deviation qualifies" {
  pair = evaluate(mcu, placing(part(18, 5), part(18, 5)))
  expect qualifies(Design { ..mcu, allowed_deviation_pf: 0.45 }, pair)
  expect not qualifies(Design { ..mcu, allowed_deviation_pf: 0.449 }, pair)
}

test "the limit says whether a pair qualifies" (design: Design, placed: Placement) {
  pair = evaluate(design, placed)
  expect pair.corners.has(pair.limit.corner)

  // The decision rounds π up, so it refuses a figure within a billionth of the required one.
  expect if qualifies(design, pair) {
    pair.limit.usage <= 1.0
  } else {
    pair.limit.usage > 0.999999999
  }
}

test "a pair has a failure just when it doesn't qualify" (design: Design, placed: Placement) {
  pair = evaluate(design, placed)
  expect report(design, pair).failures.is_empty() == qualifies(design, pair)
}

test "each placement of two parts has its own figures" {
  placed = [(22, 15), (15, 18)].map(
    ((c1, c2)) => evaluate(lopsided, placing(part(Picofarads(c1), 2), part(Picofarads(c2), 2)))
  )
  expect placed.map(pair => pair.worst_deviation_pf) == [0.884, 0.7]
  expect placed.all(pair => qualifies(lopsided, pair))

  weak = Design { ..lopsided, transconductance_ma_per_v: 1.443 }
  pair = evaluate(weak, placing(part(18, 2), part(15, 2)))
  expect 4.98 <= pair.weakest.gain_margin < 4.99 and not qualifies(weak, pair)
}
