import ./circuit { Crystal }
import ./samples { is_close, mcu, part }

fn place(limit: Limit) -> (End, End, Requirement) {
  (limit.corner.c1, limit.corner.c2, limit.requirement)
}

test "each corner has its own load and margin" {
  pair = evaluate(mcu, part(15, 5), part(22, 10))
  expect pair.corners.map(corner => "{corner.c1}/{corner.c2} {corner.load_pf}")
    == ["low/low 11.286", "low/high 11.968", "high/low 11.772", "high/high 12.541"]

  expect pair.corners.map(corner => corner.gain_margin.to_fixed(4))
    == ["18.0025", "16.0361", "17.3212", "15.4712"]

  expect pair.worst_deviation_pf == 0.714
  expect is_close(pair.worst_gain_margin, 15.471182268801)
}

test "the load limits a pair that has gain to spare" {
  under = evaluate(mcu, part(15, 5), part(22, 10))
  expect place(under.limit) == (:low, :low, :load) and is_close(under.limit.usage, 1.428)

  over = evaluate(mcu, part(18, 1), part(19, 1))
  expect place(over.limit) == (:high, :high, :load)
}

test "the gain limits a pair whose load has room to spare" {
  pair = evaluate(Design { ..mcu, transconductance_ma_per_v: 1.6 }, part(18, 1), part(18, 1))
  expect place(pair.limit) == (:high, :high, :gain_margin)
}

// Returns a design in which a pair uses exactly the same share of both allowances. The target
// doesn't affect the margin, so it's moved until the two shares are the same float.
fn tied_design(c1: Capacitor, c2: Capacitor) -> Design {
  pair = evaluate(mcu, c1, c2)
  usage = 5.0 / pair.worst_gain_margin
  for allowed in reverse 1..100_000_000_000_000 {
    off = (usage * F64(allowed)).round().to_int() else panic("the margin is too small")
    if F64(off) / F64(allowed) != usage { continue }
    target_load_pf = pair.corners[0].load_pf + Picofarads.units(off)
    return Design {
      ..mcu,
      crystal: Crystal { ..mcu.crystal, target_load_pf },
      allowed_deviation_pf: Picofarads.units(allowed),
    }
  }

  panic("no tie was found")
}

test "the gain is named when the two requirements tie" {
  c = part(18, 5)
  tied = tied_design(c, c)
  pair = evaluate(tied, c, c)
  expect pair.limit.usage
    == F64(pair.worst_deviation_pf.units) / F64(tied.allowed_deviation_pf.units)
  expect place(pair.limit) == (:high, :high, :gain_margin)

  tighter = Design { ..tied, allowed_deviation_pf: tied.allowed_deviation_pf - 0.001 }
  expect place(evaluate(tighter, c, c).limit) == (:low, :low, :load)
}

test "the first corner is named when two corners tie" {
  // The load is 0.45 pF under the target at low/low, and 0.45 pF over it at high/high.
  expect place(evaluate(mcu, part(18, 5), part(18, 5)).limit) == (:low, :low, :load)

  // C1 is exact, so low/high and high/high are the same circuit.
  weak = Design { ..mcu, transconductance_ma_per_v: 1 }
  expect place(evaluate(weak, part(18, 0), part(18, 5)).limit) == (:low, :high, :gain_margin)
}

test "a lopsided pair is weakest when its small capacitor is low" {
  design = Design {
    ..mcu,
    crystal: Crystal { ..mcu.crystal, target_load_pf: 7.5 },
    transconductance_ma_per_v: 2.7,
    allowed_deviation_pf: 1,
  }

  pair = evaluate(design, part(5, 10), part(47, 10))
  expect place(pair.limit) == (:low, :high, :gain_margin)
  expect pair.corners.map(corner => corner.gain_margin > 5.0) == [true, false, true, true]
  expect not qualifies(design, pair)
}

test "a load that's exactly at the allowed deviation qualifies" {
  pair = evaluate(mcu, part(18, 5), part(18, 5))
  expect qualifies(Design { ..mcu, allowed_deviation_pf: 0.45 }, pair)
  expect not qualifies(Design { ..mcu, allowed_deviation_pf: 0.449 }, pair)
}

test "a capacitor that may be zero leaves no margin" {
  pair = evaluate(mcu, Capacitor { value_pf: 0.2, tolerance: :pf(0.25) }, part(18, 5))
  expect pair.worst_gain_margin == 0.0 and place(pair.limit) == (:low, :low, :gain_margin)
}

test "the limit says whether a pair qualifies" (design: Design, c1: Capacitor, c2: Capacitor) {
  pair = evaluate(design, c1, c2)
  expect pair.corners.has(pair.limit.corner)

  // The decision rounds π up, so it refuses a margin within a billionth of the required one.
  expect if qualifies(design, pair) {
    pair.limit.usage <= 1.0
  } else {
    pair.limit.usage > 0.999999999
  }
}

test "a margin that falls just short isn't shown as five" {
  expect corner_row(Corner {
    c1: :low,
    c2: :high,
    load_pf: 12,
    gain_margin: 4.999,
    start_ratio: 0.999,
  }) == "low   high     12.000         4.99"
}

test "a margin is only marked as above five where its digits don't show that" {
  margins = [4.999_999_999_999_999, 5.0, 5.000_000_000_000_001, 5.009_999, 5.01, 6.001]
  expect margins.map(margin_text) == ["4.99", "5.00", ">5.00", ">5.00", "5.01", "6.00"]
}
