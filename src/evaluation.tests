import ./capacitor { Capacitor, End }
import ./circuit { Crystal }
import ./helpers { is_close, place }
import ./samples { mcu, part, placing, watch }

test "each corner has its own load and margin" {
  pair = evaluate(mcu, placing(part(15, 5), part(22, 10)))
  expect pair.corners.map(corner => "{corner.c1}/{corner.c2} {corner.load_pf}")
    == ["low/low 11.286", "low/high 11.968", "high/low 11.772", "high/high 12.541"]

  expect pair.corners.map(corner => corner.gain_margin.to_fixed(4))
    == ["18.0025", "16.0361", "17.3212", "15.4712"]

  expect pair.worst_deviation_pf == 0.714
  expect is_close(pair.weakest.gain_margin, 15.471182268801)
}

test "the load limits a pair that has gain to spare" {
  under = evaluate(mcu, placing(part(15, 5), part(22, 10)))
  expect place(under.limit) == (:load, :low, :low, none, none)
    and is_close(under.limit.usage, 1.428)

  over = evaluate(mcu, placing(part(18, 1), part(19, 1)))
  expect place(over.limit) == (:load, :high, :high, none, none)
}

test "the gain limits a pair whose load has room to spare" {
  pair =
    evaluate(Design { ..mcu, transconductance_ma_per_v: 1.6 }, placing(part(18, 1), part(18, 1)))
  expect place(pair.limit) == (:gain_margin, :high, :high, none, none)
}

// Returns a design in which a pair's load has exactly the given usage. The target doesn't affect
// the other two shares, so it's moved until the load's is the same float.
fn tied_design(base: Design, pair: Evaluation, usage: F64) -> Design {
  for allowed in reverse 1..100_000_000_000_000 {
    off = (usage * F64(allowed)).round().to_int() else panic("the usage is too large")
    if F64(off) / F64(allowed) != usage { continue }
    target_load_pf = pair.corners[0].load_pf + Picofarads.units(off)
    return Design {
      ..base,
      crystal: Crystal { ..base.crystal, target_load_pf },
      allowed_deviation_pf: Picofarads.units(allowed),
    }
  }

  panic("no tie was found")
}

test "the gain is named when it ties with the load" {
  c = part(18, 5)
  untied = evaluate(mcu, placing(c, c))
  tied = tied_design(mcu, untied, 5.0 / untied.weakest.gain_margin)
  pair = evaluate(tied, placing(c, c))
  expect pair.limit.usage
    == F64(pair.worst_deviation_pf.units) / F64(tied.allowed_deviation_pf.units)
  expect place(pair.limit) == (:gain_margin, :high, :high, none, none)

  tighter = Design { ..tied, allowed_deviation_pf: tied.allowed_deviation_pf - 0.001 }
  expect place(evaluate(tighter, placing(c, c)).limit) == (:load, :low, :low, none, none)
}

test "the start ratio is named when it ties with the load" {
  c = part(10, 5)
  strong = Design { ..watch, transconductance_ma_per_v: 0.05 }
  untied = evaluate(strong, placing(c, c))
  tied = tied_design(strong, untied, 1.0 / untied.slowest.start_ratio)
  pair = evaluate(tied, placing(c, c))
  expect pair.limit.usage
    == F64(pair.worst_deviation_pf.units) / F64(tied.allowed_deviation_pf.units)
  expect place(pair.limit) == (:start_ratio, :low, :low, none, none)

  tighter = Design { ..tied, allowed_deviation_pf: tied.allowed_deviation_pf - 0.001 }
  expect place(evaluate(tighter, placing(c, c)).limit) == (:load, :low, :low, none, none)
}

test "the gain is named when it ties with the start ratio, even at a later corner" {
  (start_ratio, requirement, end) =
    each((2.0, Requirement.gain_margin, End.high), (1.999, Requirement.start_ratio, End.low))

  easy = Corner { c1: :low, c2: :low, load_pf: 12, gain_margin: 20.0, start_ratio: 4.0 }
  corners: List<Corner> = [
    Corner { ..easy, start_ratio },
    Corner { ..easy, c2: :high },
    Corner { ..easy, c1: :high },
    Corner { ..easy, c1: :high, c2: :high, gain_margin: 10.0 },
  ]

  expect place(summarize(mcu, placing(part(18, 5), part(18, 5)), corners).limit)
    == (requirement, end, end, none, none)
}

test "the first corner is named when two corners tie" {
  // The load is 0.45 pF under the target at low/low, and 0.45 pF over it at high/high.
  expect place(evaluate(mcu, placing(part(18, 5), part(18, 5))).limit)
    == (:load, :low, :low, none, none)

  // C1 is exact, so low/high and high/high are the same circuit.
  weak = Design { ..mcu, transconductance_ma_per_v: 1 }
  expect place(evaluate(weak, placing(part(18, 0), part(18, 5))).limit)
    == (:gain_margin, :low, :high, none, none)

  strong = Design { ..mcu, transconductance_ma_per_v: 100 }
  expect place(evaluate(strong, placing(part(18, 0), part(18, 5))).limit)
    == (:start_ratio, :low, :low, none, none)
}

test "a capacitor that may be zero leaves no margin" {
  pair = evaluate(mcu, placing(Capacitor { value_pf: 0.2, tolerance: :pf(0.25) }, part(18, 5)))
  expect pair.weakest.gain_margin == 0.0
    and place(pair.limit) == (:gain_margin, :low, :low, none, none)
}
