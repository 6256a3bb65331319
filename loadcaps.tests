import ./src/helpers { nearest_miss, parts_of, place }
import ./src/samples { fast, first_drawer, mcu, part, watch }

test "README.md's example prints its table" {
  expect pick(mcu, first_drawer).text() == """
    C1 = 15 pF ±2%, C2 = 22 pF ±2%
      C1    C2    load (pF)  gain margin  start ratio
      low   low      11.740        16.97         5.40  <- limited by load
      low   high     11.881        16.59         5.50
      high  low      11.949        16.72         5.52
      high  high     12.098        16.34         5.62
    """
}

test "the best three pairs are recommended, unless the caller asks for another number" {
  parts = [part(36, 1), part(33, 1), part(22, 1), part(18, 1), part(15, 1), part(12, 1)]
  expect pick(mcu, () => parts) is :recommended(three)
    and three.map(parts_of)
      == [(part(18, 1), part(18, 1)), (part(12, 1), part(36, 1)), (part(15, 1), part(22, 1))]

  expect pick(mcu, () => parts, count: 1) is :recommended(one) and one.size == 1
  expect pick(mcu, () => parts, count: Int.max_value()) is :recommended(all) and all.size == 4
}

test "a recommended pair isn't printed with a margin of just five" {
  // The margin at high/high is 5.0022.
  barely = Design { ..mcu, transconductance_ma_per_v: 1.53 }
  outcome = pick(barely, () => [part(18, 5)])
  expect outcome is :recommended(_)
  expect outcome.text().lines()[5]
    == "  high  high     12.450        >5.00         4.27  <- limited by gain margin"
}

fn watch_at(transconductance_ma_per_v: Transconductance) -> Design {
  Design { ..watch, transconductance_ma_per_v }
}

fn printed_ratios(pair: Pair) -> Text {
  pair.text().lines()[2..].map(row => row.words().get(4) else "").join(" ")
}

test "a pair isn't recommended if the circuit can't start, whatever its margin" {
  (design, margin, ratios, usage) = each(
    (watch_at(1), "1152.52", "0.11 0.13 0.13 0.14", "8.447"),
    (fast, "5.17", "0.30 0.33 0.33 0.36", "3.283"),
  )

  miss = nearest_miss(design, [part(10, 5)])
  expect parts_of(miss) == (part(10, 5), part(10, 5))
  expect miss.worst_gain_margin.to_fixed(2) == margin and printed_ratios(miss) == ratios
  expect place(miss.limit) == (:start_ratio, :low, :low, none, none)
    and miss.limit.usage.to_fixed(3) == usage
}

test "a weaker amplifier starts the watch crystal" {
  expect pick(watch_at(0.02), () => [part(10, 5)]) is :recommended([pair])
    and printed_ratios(pair) == "4.82 5.16 5.16 5.50"
    and place(pair.limit) == (:load, :low, :low, none, none)
    and pair.limit.usage == 0.5
}

test "a pair that can't start is dropped, and the others keep their order" {
  (ten, twelve) = (part(10, 2), part(12, 2))
  design = Design { ..watch_at(0.15), allowed_deviation_pf: 1.5 }
  expect pick(design, () => [ten, twelve]) is :recommended(pairs)
    and pairs.map(parts_of) == [(ten, twelve), (twelve, twelve)]
    and pairs.map(printed_ratios) == [">1.00 1.04 1.04 1.08", "1.19 1.24 1.24 1.29"]
    and pairs.all(pair => pair.text().lines()[2].ends_with("  <- limited by start ratio"))
    and pairs.all(pair => place(pair.limit) == (:start_ratio, :low, :low, none, none))
}

test "the start ratio's share counts in choosing the nearest miss" {
  (ten, twelve) = (part(10, 2), part(12, 2))
  misses = [[ten, twelve][..], [ten], [twelve]].map(stock => nearest_miss(watch_at(0.25), stock))
  expect misses.map(parts_of) == [(ten, twelve), (ten, ten), (twelve, twelve)]
  expect misses.map(miss => miss.limit.usage.to_fixed(3)) == ["1.657", "1.988", "2.240"]
  expect misses.map(miss => place(miss.limit)) == [
    (:start_ratio, :low, :low, none, none),
    (:start_ratio, :low, :low, none, none),
    (:load, :high, :high, none, none),
  ]
}

test "a miss with no margin and no start ratio is limited by its gain margin" {
  design = Design { ..mcu, crystal: Crystal { ..mcu.crystal, target_load_pf: 3 } }
  miss = nearest_miss(design, [Capacitor { value_pf: 0.2, tolerance: :pf(0.25) }])
  expect miss.corners[0].gain_margin == 0.0 and miss.corners[0].start_ratio == 0.0
  expect place(miss.limit) == (:gain_margin, :low, :low, none, none)
}

test "when no load is close enough, the nearest miss is reported" {
  miss = nearest_miss(mcu, [part(10, 5), part(22, 5), part(47, 5), part(100_000, 10)])
  expect parts_of(miss) == (part(10, 5), part(47, 5))
  expect miss.limit.requirement == :load and miss.limit.corner.load_pf == 10.833
}

test "when the amplifier is too weak, the nearest miss is limited by its gain" {
  weak = Design { ..mcu, transconductance_ma_per_v: 1 }
  miss = nearest_miss(weak, [part(10, 1), part(18, 1), part(22, 1)])
  expect parts_of(miss) == (part(18, 1), part(18, 1))
  expect miss.limit.requirement == :gain_margin and miss.worst_gain_margin < 5.0
}

test "a stock of one useless part still gives a miss" {
  only = each(part(0, 0), part(10, 100), part(100_000_000_000, 100))
  expect parts_of(nearest_miss(mcu, [only])) == (only, only)
}

test "the ends of every range give an answer" {
  most: Capacitance = 100_000_000_000
  design = Design {
    crystal: Crystal {
      frequency_hz: each(1, Int.max_value()),
      motional_resistance_ohms: Ohms.units(each(1, Int.max_value())),
      shunt_pf: each(0, most),
      target_load_pf: each(0, most),
    },
    stray_pf: each(0, most),
    transconductance_ma_per_v: MilliampsPerVolt.units(each(1, Int.max_value())),
    allowed_deviation_pf: each(0.001, most),
  }

  ranged = Design {
    ..design,
    max_stray_pf: most,
    input_pin_pf: 1_000,
    max_output_pin_pf: 1_000,
    max_transconductance_ma_per_v: MilliampsPerVolt.units(Int.max_value()),
  }

  parts = [part(0.001, 99.99), part(most, 0), Capacitor { value_pf: most, tolerance: :pf(most) }]
  expect pick(design, () => parts).text().contains("<- limited by")
  expect pick(ranged, () => parts).text().contains("<- limited by")
}

test "an empty stock is reported as that" { expect pick(mcu, () => []) == :empty_stock }

port Warehouse {
  capacitors() readonly -> List<Capacitor>?
}

data Offline {}

fn look_up() -> List<Capacitor> { Warehouse.capacitors() else fail Offline {} }

type FakeWarehouse { parts: List<Capacitor>? }

FakeWarehouse is Warehouse {
  fn capacitors(self) -> List<Capacitor>? { @parts }
}

test "a lookup can ask a port, and is called once"
    with Warehouse = FakeWarehouse { parts: [part(18, 1)] } {
  expect pick(mcu, look_up) is :recommended(_)
  expect Warehouse.capacitors.calls.size == 1
}

test "a lookup's failure reaches the caller" with Warehouse = FakeWarehouse { parts: none } {
  expect pick(mcu, look_up) fails Offline {}
}
