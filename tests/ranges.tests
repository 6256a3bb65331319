// Worked examples of designs with ranges and pins.

import loadcaps { Capacitance, Capacitor, Design, Pair, PinCapacitance, Transconductance, pick }
import sim
import tasks
import ../src/helpers { parts_of, place, recommended, values }
import ../src/samples { drawer, first_drawer, lopsided, mcu, part, real_board, watch }

fn loads(pair: Pair) -> Text { pair.corners.map(corner => corner.load_pf.text()).join(" ") }

fn heading(pair: Pair) -> Text { pair.text().lines()[1] }

// Rounds down, as the tables do.
fn printed(figure: F64) -> Text { ((figure * 100.0).floor() / 100.0).to_fixed(2) }

fn with_strays(least: Capacitance, most: Capacitance) -> Design {
  Design { ..mcu, stray_pf: least, max_stray_pf: most }
}

fn watch_with_gms(least: Transconductance, most: Transconductance) -> Design {
  Design { ..watch, transconductance_ma_per_v: least, max_transconductance_ma_per_v: most }
}

test "a range of stray doubles the corners, and can turn a recommendation into a miss" {
  design = with_strays(2.5, 3.5)
  :nearest_miss(miss) = pick(design, first_drawer) else panic("expected a miss")
  expect parts_of(miss) == (part(15, 2), part(22, 2))
  expect loads(miss) == "11.240 12.241 11.381 12.382 11.449 12.450 11.597 12.598"
  expect heading(miss) == "  C1    C2    stray load (pF)  gain margin  start ratio"
  expect place(miss.limit) == (:load, :low, :low, :low, none) and miss.limit.usage == 1.52

  expect pick(Design { ..design, allowed_deviation_pf: 1 }, first_drawer) is :recommended([pair])
    and parts_of(pair) == parts_of(miss)
}

test "a range whose ends are equal is that one figure" {
  design = each(with_strays(3, 3), Design { ..mcu, max_transconductance_ma_per_v: 5 })
  expect pick(design, first_drawer) == pick(mcu, first_drawer)
  expect pick(design, first_drawer).text() == pick(mcu, first_drawer).text()
}

test "a range whose least exceeds its most is refused" {
  sim.allow_panics(2)
  expect tasks.isolated(() => with_strays(3.5, 2.5)) fails _
  expect tasks.isolated(() => watch_with_gms(0.1, 0.099_999)) fails _
}

test "a pair is recommended if it works with the weakest and the strongest amplifier" {
  :recommended([pair]) =
    pick(watch_with_gms(0.005, 0.1), () => [part(10, 5)]) else panic("expected one pair")

  expect parts_of(pair) == (part(10, 5), part(10, 5)) and pair.corners.size == 8
  expect heading(pair) == "  C1    C2    gm    load (pF)  gain margin  start ratio"
  expect printed(pair.worst_gain_margin) == "5.76" and printed(pair.worst_start_ratio) == "1.17"
}

test "a pair is a miss if the strongest amplifier can't start it" {
  expect pick(watch_with_gms(0.005, 0.15), () => [part(10, 5)]) is :nearest_miss(miss)
    and miss.corners.size == 8
    and place(miss.limit) == (:start_ratio, :low, :low, none, :high)
    and printed(miss.limit.corner.start_ratio) == "0.78"
}

test "a pair is a miss if the weakest amplifier leaves too little margin" {
  expect pick(watch_with_gms(0.004, 0.1), () => [part(10, 5)]) is :nearest_miss(miss)
    and miss.corners.size == 8
    and place(miss.limit) == (:gain_margin, :high, :high, none, :low)
    and printed(miss.limit.corner.gain_margin) == "4.61"
}

fn with_pins(input: (Capacitance, Capacitance), output: (Capacitance, Capacitance)) -> Design {
  Design {
    ..mcu,
    stray_pf: 1,
    input_pin_pf: input.0,
    max_input_pin_pf: input.1,
    output_pin_pf: output.0,
    max_output_pin_pf: output.1,
  }
}

test "each capacitor counts together with its pin, which adds no corners" {
  pairs = recommended(pick(with_pins((3.5, 4.5), (3.5, 4.5)), drawer))
  expect values(pairs) == "18/18 15/22"
  expect pairs.map(loads) == ["11.570 11.983 11.983 12.430", "11.543 11.861 12.061 12.413"]
  expect pairs.all(pair => place(pair.limit) == (:load, :low, :low, none, none))
}

test "a pin that's only given its most has zero as its least" {
  design = Design { ..mcu, max_input_pin_pf: 2, allowed_deviation_pf: 1 }
  expect pick(design, () => [part(15, 2), part(22, 2)]) is :recommended([pair])
    and parts_of(pair) == (part(22, 2), part(15, 2))
    and loads(pair) == "11.740 11.949 12.180 12.410"
    and place(pair.limit) == (:load, :high, :high, none, none)
}

test "a pin can be all the capacitance on its side" {
  design = Design { ..mcu, stray_pf: 1, input_pin_pf: 22 }
  expect pick(design, () => [part(0, 0), part(22, 2)]) is :recommended([pair])
    and parts_of(pair) == (part(0, 0), part(22, 2))
    and loads(pair) == "11.888 12.109 11.888 12.109"
    and place(pair.limit) == (:gain_margin, :low, :high, none, none)
    and pair.text().lines()[3].words().get(3) == "16.93"
}

test "a part's low end stops at zero before its pin is added" {
  tiny = Capacitor { value_pf: 0.2, tolerance: :pf(0.25) }
  design = Design {
    ..with_pins((11, 12), (11, 12)),
    crystal: watch.crystal,
    transconductance_ma_per_v: 0.02,
  }

  expect pick(design, () => [tiny]) is :recommended([pair])
    and parts_of(pair) == (tiny, tiny)
    and loads(pair) == "6.500 6.840 6.840 7.225"
    and place(pair.limit) == (:load, :low, :low, none, none)
    and pair.limit.usage == 1.0
}

test "a pin's range is refused if it's backward, or goes outside 0 to 1,000 pF" {
  sim.allow_panics(2)
  bad: (Capacitance, Capacitance) = each((4, 3.999), (0, 1_000.001), (1_000.001, 1_000.001))
  expect tasks.isolated(() => with_pins(bad, (0, 1_000))) fails _
  expect tasks.isolated(() => with_pins((0, 1_000), bad)) fails _
  expect PinCapacitance.of(-0.001) is none
}

test "two parts that qualify both ways round are listed once, in the better placement" {
  pairs = recommended(pick(lopsided, drawer, count: 10))
  expect values(pairs) == "15/22 18/15 18/18"
  expect pairs.map(pair => pair.worst_deviation_pf) == [0.286, 0.422, 0.595]

  // They take one place in the count, too.
  expect pick(lopsided, drawer, count: 3) == :recommended(pairs)
  expect pick(lopsided, drawer, count: 2) == :recommended(pairs[..2])
}

test "two parts are listed in the placement that qualifies, even if the other's load is closer" {
  design = Design { ..lopsided, transconductance_ma_per_v: 1.443 }
  expect pick(design, drawer, count: each(1, 10)) is :recommended([pair])
    and values([pair]) == "15/18"
    and pair.worst_deviation_pf == 0.7
    and pair.text().lines()[5].contains(" >5.00 ")
}

test "placements that tie are ordered by C1 and then C2" {
  // The two parts have the same range, so they have the same figures either way round.
  (share, fixed) = (part(18, 1), Capacitor { value_pf: 18, tolerance: :pf(0.18) })
  expect pick(lopsided, () => [fixed, share], count: 10) is :recommended(pairs)
    and pairs.map(parts_of) == [(share, share), (share, fixed), (fixed, fixed)]
}

test "pins that differ at only one end are tried both ways round" {
  (input, output): ((Capacitance, Capacitance), (Capacitance, Capacitance)) =
    each(((3, 3), (3, 4)), ((3, 4), (4, 4)))

  stock = [part(15, 2), part(22, 2)]
  design = Design { ..with_pins(input, output), allowed_deviation_pf: 1 }
  mirrored = Design { ..with_pins(output, input), allowed_deviation_pf: 1 }
  expect pick(design, () => stock) is :recommended([one])
    and pick(mirrored, () => stock) is :recommended([mirror])
    and one.c1 != one.c2
    and parts_of(one) == (mirror.c2, mirror.c1)
}

test "README.md's real board prints its sixteen corners" {
  :recommended([first, second]) = pick(real_board, drawer) else panic("expected two pairs")
  expect first.text() == """
    C1 = 15 pF ±2%, C2 = 22 pF ±2%
      C1    C2    stray gm    load (pF)  gain margin  start ratio
      low   low   low   low      11.463         6.83         6.00
      low   low   low   high     11.463        27.35         8.52
      low   low   high  low      11.863         6.55         5.71
      low   low   high  high     11.863        26.20         7.85
      low   high  low   low      11.724         6.54         5.82
      low   high  low   high     11.724        26.16         8.78
      low   high  high  low      12.125         6.26         5.54
      low   high  high  high     12.125        25.07         8.10
      high  low   low   low      12.058         6.54         5.83
      high  low   low   high     12.058        26.17         8.92
      high  low   high  low      12.458         6.27         5.56
      high  low   high  high     12.458        25.11         8.23
      high  high  low   low      12.349         6.26         5.65
      high  high  low   high     12.349        25.04         9.16
      high  high  high  low      12.749         6.01         5.39  <- limited by gain margin
      high  high  high  high     12.749        24.04         8.47
    """

  // The load doesn't depend on gm, so the first two corners tie.
  expect values([second]) == "18/15" and place(second.limit) == (:load, :low, :low, :low, :low)
  expect second.corners[0].load_pf == 11.128 and second.corners[1].load_pf == 11.128
}

test "the nearest miss may have the larger value as C1" {
  design = Design { ..real_board, transconductance_ma_per_v: 1.4 }
  expect pick(design, drawer) is :nearest_miss(miss)
    and values([miss]) == "18/15"
    and place(miss.limit) == (:gain_margin, :high, :high, :high, :low)
    and printed(miss.limit.corner.gain_margin) == "4.61"
    and miss.limit.usage.to_fixed(3) == "1.083"
}
