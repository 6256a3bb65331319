import ./design { Design }
import ./helpers { is_close, resistance_seen }
import ./samples { fast, mcu, watch }

// For a design without ranges or pins.
fn built(design: Design, c1: Quanta, c2: Quanta) -> Circuit {
  Design { crystal, stray_pf, transconductance_ma_per_v, .. } = design
  Circuit { crystal, stray_pf, transconductance_ma_per_v, c1, c2 }
}

test "the load is the series capacitance plus the stray" {
  expect built(mcu, quanta(18), quanta(18)).load() == 12
  expect built(mcu, quanta(12), quanta(36)).load() == 12
  expect built(mcu, 0, quanta(18)).load() == 3
  expect built(mcu, 0, 0).load() == 3
}

test "the load is rounded away from the target" {
  expect built(mcu, quanta(15), quanta(22)).load() == 11.918  // 11.9189…
  expect built(mcu, quanta(18), quanta(20)).load() == 12.474  // 12.4736…
  expect built(mcu, quanta(18), quanta(18) + 1).load() == 12.001
  expect built(mcu, quanta(18), quanta(18) - 1).load() == 11.999
}

test "an equal pair has the data sheets' margin, 4 Rm ω² (C0 + CL)²" {
  expect is_close(built(mcu, quanta(18), quanta(18)).gain_margin(), 5.0 / 0.291874995306)
  expect is_close(built(watch, quanta(10), quanta(10)).gain_margin(), 5.0 / 0.817662014870)
}

test "an unequal pair has less margin than an equal one with the same load" {
  equal = built(mcu, quanta(18), quanta(18)).gain_margin()
  expect is_close(built(mcu, quanta(12), quanta(36)).gain_margin(), equal * 0.75)
}

// The critical transconductance is defined to first order in the crystal's loss. The next term is
// 1.2% at 70 kΩ and 5 pF, so a low resistance lets the comparison be tight.
test "at a margin of one, the amplifier just cancels the crystal's loss" {
  c1 = each(5, 10, 22)
  c2 = each(5, 15, 100)
  design = Design { ..watch, crystal: Crystal { ..watch.crystal, motional_resistance_ohms: 7 } }
  margin = built(design, quanta(Picofarads(c1)), quanta(Picofarads(c2))).gain_margin()
  seen = resistance_seen(tau * 32_768.0, 5e-6 / margin, F64(c1) * 1e-12, F64(c2) * 1e-12, 3.3e-12)
  expect is_close(seen, -7.0)
}

test "a margin has to be above five" {
  // Five times the critical transconductance is 1.45937498 mA/V.
  c = quanta(18)
  expect not built(Design { ..mcu, transconductance_ma_per_v: 1.459374 }, c, c).has_enough_gain()
  expect built(Design { ..mcu, transconductance_ma_per_v: 1.459375 }, c, c).has_enough_gain()
}

test "there's no gain without both capacitors" {
  c2 = each(0, quanta(18))
  expect built(mcu, 0, c2).gain_margin() == 0.0 and not built(mcu, 0, c2).has_enough_gain()
}

test "the exact decision agrees with the reported margin" (circuit: Circuit) {
  margin = circuit.gain_margin()
  expect margin.is_finite()
  expect if circuit.has_enough_gain() { margin > 5.0 } else { margin < 5.00000001 }
}

test "the start ratio is the negative resistance over Rm, by the circuit's impedances" {
  base = each(mcu, watch, fast)
  design = with_gm(base, base.transconductance_ma_per_v.units * each(1, 30, 1_000))
  c1 = each(5, 10, 22)
  c2 = each(5, 15, 100)
  seen = resistance_seen(
    tau * F64(design.crystal.frequency_hz),
    F64(design.transconductance_ma_per_v) * 1e-3,
    F64(c1) * 1e-12,
    F64(c2) * 1e-12,
    F64(design.crystal.shunt_pf + design.stray_pf) * 1e-12,
  )

  ratio = built(design, quanta(Picofarads(c1)), quanta(Picofarads(c2))).start_ratio()
  expect is_close(ratio, -seen / F64(design.crystal.motional_resistance_ohms))
}

test "nothing starts without both capacitors, even with nothing across the crystal" {
  bare = Design { ..mcu, crystal: Crystal { ..mcu.crystal, shunt_pf: 0 }, stray_pf: 0 }
  (design, c2) = (each(mcu, bare), each(0, quanta(18)))
  expect built(design, 0, c2).start_ratio() == 0.0 and not built(design, 0, c2).can_start()
}

test "the exact decision agrees with the reported start ratio" (circuit: Circuit) {
  ratio = circuit.start_ratio()
  expect if circuit.can_start() { ratio > 1.0 - 1e-14 } else { ratio < 1.000000001 }
}

fn with_gm(design: Design, units: Int) -> Design {
  Design { ..design, transconductance_ma_per_v: MilliampsPerVolt.units(units) }
}

// Narrows a failing number and a passing one, in either order, until they're neighbors.
fn edge(first_failing: Int, first_passing: Int, passes: fn(Int) -> Bool) -> (Int, Int) {
  var failing = first_failing, passing = first_passing
  while (passing - failing).abs() > 1 {
    middle = failing + (passing - failing) / 2
    if passes(middle) { passing = middle } else { failing = middle }
  }

  (failing, passing)
}

// Generated circuits are rarely near a margin of five, so this one looks for the edge. A resistance
// that's far too high needs so much gm that one step of it is finer than the rounding of π.
test "the exact decision agrees with the reported margin, at the weakest amplifier that passes" {
  base = each(mcu, watch)
  ohms = base.crystal.motional_resistance_ohms * each(1, 1_000_000_000)
  design = Design { ..base, crystal: Crystal { ..base.crystal, motional_resistance_ohms: ohms } }
  c1 = each(quanta(0.2), quanta(8.2) + 1, quanta(18))
  c2 = each(quanta(4.7), quanta(18), quanta(470))

  (failing, passing) =
    edge(1, Int.max_value(), gm => built(with_gm(design, gm), c1, c2).has_enough_gain())
  expect built(with_gm(design, passing), c1, c2).gain_margin() > 5.0
  expect built(with_gm(design, failing), c1, c2).gain_margin() < 5.000000002
}

test "the exact decision agrees with the reported start ratio, at both ends of the gm that starts" {
  // Both of these amplifiers start all of these pairs.
  design = each(mcu, Design { ..watch, transconductance_ma_per_v: 0.05 })
  c1 = each(quanta(8.2) + 1, quanta(18))
  c2 = each(quanta(10), quanta(18), quanta(470))
  (failing, passing) = edge(
    each(1, Int.max_value()),
    design.transconductance_ma_per_v.units,
    gm => built(with_gm(design, gm), c1, c2).can_start(),
  )

  expect built(with_gm(design, passing), c1, c2).start_ratio() > 1.0
  expect built(with_gm(design, failing), c1, c2).start_ratio() < 1.000000001
}
