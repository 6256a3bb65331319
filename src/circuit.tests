import ./design { board_at }
import ./helpers { is_close, resistance_seen }
import ./samples

const mcu = board_at(samples.mcu, none, none)
const watch = board_at(samples.watch, none, none)
const fast = board_at(samples.fast, none, none)

test "the load is the series capacitance plus the stray" {
  expect load(mcu, quanta(18), quanta(18)) == 12
  expect load(mcu, quanta(12), quanta(36)) == 12
  expect load(mcu, 0, quanta(18)) == 3
  expect load(mcu, 0, 0) == 3
}

test "the load is rounded away from the target" {
  expect load(mcu, quanta(15), quanta(22)) == 11.918  // 11.9189…
  expect load(mcu, quanta(18), quanta(20)) == 12.474  // 12.4736…
  expect load(mcu, quanta(18), quanta(18) + 1) == 12.001
  expect load(mcu, quanta(18), quanta(18) - 1) == 11.999
}

test "an equal pair has the data sheets' margin, 4 Rm ω² (C0 + CL)²" {
  expect is_close(gain_margin(mcu, quanta(18), quanta(18)), 5.0 / 0.291874995306)
  expect is_close(gain_margin(watch, quanta(10), quanta(10)), 5.0 / 0.817662014870)
}

test "an unequal pair has less margin than an equal one with the same load" {
  equal = gain_margin(mcu, quanta(18), quanta(18))
  expect is_close(gain_margin(mcu, quanta(12), quanta(36)), equal * 0.75)
}

// The critical transconductance is defined to first order in the crystal's loss. The next term is
// 1.2% at 70 kΩ and 5 pF, so a low resistance lets the comparison be tight.
test "at a margin of one, the amplifier just cancels the crystal's loss" {
  c1 = each(5, 10, 22)
  c2 = each(5, 15, 100)
  board = Board { ..watch, crystal: Crystal { ..watch.crystal, motional_resistance_ohms: 7 } }
  margin = gain_margin(board, quanta(Picofarads(c1)), quanta(Picofarads(c2)))
  seen = resistance_seen(tau * 32_768.0, 5e-6 / margin, F64(c1) * 1e-12, F64(c2) * 1e-12, 3.3e-12)
  expect is_close(seen, -7.0)
}

test "a margin has to be above five" {
  // Five times the critical transconductance is 1.45937498 mA/V.
  c = quanta(18)
  expect not has_enough_gain(Board { ..mcu, transconductance_ma_per_v: 1.459374 }, c, c)
  expect has_enough_gain(Board { ..mcu, transconductance_ma_per_v: 1.459375 }, c, c)
}

test "there's no gain without both capacitors" {
  c2 = each(0, quanta(18))
  expect gain_margin(mcu, 0, c2) == 0.0 and not has_enough_gain(mcu, 0, c2)
}

test "the exact decision agrees with the reported margin" (board: Board, c1: Quanta, c2: Quanta) {
  margin = gain_margin(board, c1, c2)
  expect margin.is_finite()
  expect if has_enough_gain(board, c1, c2) { margin > 5.0 } else { margin < 5.00000001 }
}

test "the start ratio is the negative resistance over Rm, by the circuit's impedances" {
  base = each(mcu, watch, fast)
  board = with_gm(base, base.transconductance_ma_per_v.units * each(1, 30, 1_000))
  c1 = each(5, 10, 22)
  c2 = each(5, 15, 100)
  seen = resistance_seen(
    tau * F64(board.crystal.frequency_hz),
    F64(board.transconductance_ma_per_v) * 1e-3,
    F64(c1) * 1e-12,
    F64(c2) * 1e-12,
    F64(board.crystal.shunt_pf + board.stray_pf) * 1e-12,
  )

  ratio = start_ratio(board, quanta(Picofarads(c1)), quanta(Picofarads(c2)))
  expect is_close(ratio, -seen / F64(board.crystal.motional_resistance_ohms))
}

test "nothing starts without both capacitors, even with nothing across the crystal" {
  bare = Board { ..mcu, crystal: Crystal { ..mcu.crystal, shunt_pf: 0 }, stray_pf: 0 }
  (board, c2) = (each(mcu, bare), each(0, quanta(18)))
  expect start_ratio(board, 0, c2) == 0.0 and not can_start(board, 0, c2)
}

test "the exact decision agrees with the reported start ratio" (
  board: Board,
  c1: Quanta,
  c2: Quanta,
) {
  ratio = start_ratio(board, c1, c2)
  expect if can_start(board, c1, c2) { ratio > 1.0 - 1e-14 } else { ratio < 1.000000001 }
}

fn with_gm(board: Board, units: Int) -> Board {
  Board { ..board, transconductance_ma_per_v: MilliampsPerVolt.units(units) }
}

// Narrows a failing number and a passing one, in either order, until they're neighbors.
fn edge(first_failing: Int, first_passing: Int, passes: fn(Int) -> Bool) -> (Int, Int) {
  var failing = first_failing, passing = first_passing
  while (passing - failing).abs() > 1 {
    middle = failing + (passing - failing) / 2
    if passes(middle) { passing = middle } else { failing = middle }
  }

  (failing, passing)
}

// Generated boards are rarely near a margin of five, so this one looks for the edge. A resistance
// that's far too high needs so much gm that one step of it is finer than the rounding of π.
test "the exact decision agrees with the reported margin, at the weakest amplifier that passes" {
  base = each(mcu, watch)
  ohms = base.crystal.motional_resistance_ohms * each(1, 1_000_000_000)
  board = Board { ..base, crystal: Crystal { ..base.crystal, motional_resistance_ohms: ohms } }
  c1 = each(quanta(0.2), quanta(8.2) + 1, quanta(18))
  c2 = each(quanta(4.7), quanta(18), quanta(470))

  (failing, passing) = edge(1, Int.max_value(), gm => has_enough_gain(with_gm(board, gm), c1, c2))
  expect gain_margin(with_gm(board, passing), c1, c2) > 5.0
  expect gain_margin(with_gm(board, failing), c1, c2) < 5.000000002
}

test "the exact decision agrees with the reported start ratio, at both ends of the gm that starts" {
  // Both of these amplifiers start all of these pairs.
  board = each(mcu, Board { ..watch, transconductance_ma_per_v: 0.05 })
  c1 = each(quanta(8.2) + 1, quanta(18))
  c2 = each(quanta(10), quanta(18), quanta(470))
  (failing, passing) = edge(
    each(1, Int.max_value()),
    board.transconductance_ma_per_v.units,
    gm => can_start(with_gm(board, gm), c1, c2),
  )

  expect start_ratio(with_gm(board, passing), c1, c2) > 1.0
  expect start_ratio(with_gm(board, failing), c1, c2) < 1.000000001
}
