// Worked examples of designs with ranges.

import loadcaps { Capacitance, Capacitor, Design, End, Pair, Requirement, Transconductance, pick }
import sim
import tasks
import ../src/samples { mcu, part, watch }

fn parts_of(pair: Pair) -> (Capacitor, Capacitor) { (pair.c1, pair.c2) }

fn loads(pair: Pair) -> Text { pair.corners.map(corner => corner.load_pf.text()).join(" ") }

fn heading(pair: Pair) -> Text { pair.text().lines()[1] }

fn limit_of(pair: Pair) -> (Requirement, End, End, End?, End?) {
  corner = pair.limit.corner
  (pair.limit.requirement, corner.c1, corner.c2, corner.stray, corner.gm)
}

// Rounds down, as the tables do.
fn printed(figure: F64) -> Text { ((figure * 100.0).floor() / 100.0).to_fixed(2) }

fn readme_drawer() -> List<Capacitor> {
  [Capacitor { value_pf: 8.2, tolerance: :pf(0.25) }, part(15, 2), part(22, 2)]
}

fn with_strays(least: Capacitance, most: Capacitance) -> Design {
  Design { ..mcu, stray_pf: least, max_stray_pf: most }
}

fn watch_with_gms(least: Transconductance, most: Transconductance) -> Design {
  Design { ..watch, transconductance_ma_per_v: least, max_transconductance_ma_per_v: most }
}

test "a range of stray doubles the corners, and can turn a recommendation into a miss" {
  design = with_strays(2.5, 3.5)
  :nearest_miss(miss) = pick(design, readme_drawer) else panic("expected a miss")
  expect parts_of(miss) == (part(15, 2), part(22, 2))
  expect loads(miss) == "11.240 12.241 11.381 12.382 11.449 12.450 11.597 12.598"
  expect heading(miss) == "  C1    C2    stray load (pF)  gain margin  start ratio"
  expect limit_of(miss) == (:load, :low, :low, :low, none) and miss.limit.usage == 1.52

  expect pick(Design { ..design, allowed_deviation_pf: 1 }, readme_drawer) is :recommended([pair])
    and parts_of(pair) == parts_of(miss)
}

test "a range whose ends are equal is that one figure" {
  design = each(with_strays(3, 3), Design { ..mcu, max_transconductance_ma_per_v: 5 })
  expect pick(design, readme_drawer) == pick(mcu, readme_drawer)
  expect pick(design, readme_drawer).text() == pick(mcu, readme_drawer).text()
}

test "a range whose least exceeds its most is refused" {
  sim.allow_panics(2)
  expect tasks.isolated(() => with_strays(3.5, 2.5)) fails _
  expect tasks.isolated(() => watch_with_gms(0.1, 0.099_999)) fails _
}

test "a pair is recommended if it works with the weakest and the strongest amplifier" {
  :recommended([pair]) =
    pick(watch_with_gms(0.005, 0.1), () => [part(10, 5)]) else panic("expected one pair")

  expect parts_of(pair) == (part(10, 5), part(10, 5)) and pair.corners.size == 8
  expect heading(pair) == "  C1    C2    gm    load (pF)  gain margin  start ratio"
  expect printed(pair.worst_gain_margin) == "5.76" and printed(pair.worst_start_ratio) == "1.17"
}

test "a pair is a miss if the strongest amplifier can't start it" {
  expect pick(watch_with_gms(0.005, 0.15), () => [part(10, 5)]) is :nearest_miss(miss)
    and miss.corners.size == 8
    and limit_of(miss) == (:start_ratio, :low, :low, none, :high)
    and printed(miss.limit.corner.start_ratio) == "0.78"
}

test "a pair is a miss if the weakest amplifier leaves too little margin" {
  expect pick(watch_with_gms(0.004, 0.1), () => [part(10, 5)]) is :nearest_miss(miss)
    and miss.corners.size == 8
    and limit_of(miss) == (:gain_margin, :high, :high, none, :low)
    and printed(miss.limit.corner.gain_margin) == "4.61"
}
