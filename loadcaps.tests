import sim
import tasks
import ./src/helpers { nearest_miss, parts_of }
import ./src/samples { first_drawer, mcu, part }

test "README.md's example prints its table" {
  expect pick(mcu, first_drawer).text() == """
    C1 = 15 pF ±2%, C2 = 22 pF ±2%
      C1    C2    load (pF)  gain margin  start ratio
      low   low      11.740        16.97         5.40  <- limited by load
      low   high     11.881        16.59         5.50
      high  low      11.949        16.72         5.52
      high  high     12.098        16.34         5.62
    """
}

test "the best three pairs are recommended, unless the caller asks for another number" {
  parts = [part(36, 1), part(33, 1), part(22, 1), part(18, 1), part(15, 1), part(12, 1)]
  expect pick(mcu, () => parts) is :recommended(three)
    and three.map(parts_of)
      == [(part(18, 1), part(18, 1)), (part(12, 1), part(36, 1)), (part(15, 1), part(22, 1))]

  expect pick(mcu, () => parts, count: 1) is :recommended(one) and one.size == 1
  expect pick(mcu, () => parts, count: Int.max_value()) is :recommended(all) and all.size == 4
}

test "a recommended pair isn't printed with a margin of just five" {
  // The margin at high/high is 5.0022.
  barely = Design { ..mcu, transconductance_ma_per_v: 1.53 }
  outcome = pick(barely, () => [part(18, 5)])
  expect outcome is :recommended(_)
  expect outcome.text().lines()[5]
    == "  high  high     12.450        >5.00         4.27  <- limited by gain margin"
}

test "when no load is close enough, the nearest miss is reported" {
  miss = nearest_miss(mcu, [part(10, 5), part(22, 5), part(47, 5), part(100_000, 10)])
  expect parts_of(miss) == (part(10, 5), part(47, 5))
  expect miss.limit.requirement == :load and miss.limit.corner.load_pf == 10.833
}

test "when the amplifier is too weak, the nearest miss is limited by its gain" {
  weak = Design { ..mcu, transconductance_ma_per_v: 1 }
  miss = nearest_miss(weak, [part(10, 1), part(18, 1), part(22, 1)])
  expect parts_of(miss) == (part(18, 1), part(18, 1))
  expect miss.limit.requirement == :gain_margin and miss.worst_gain_margin < 5.0
}

test "a stock of one useless part still gives a miss" {
  only = each(part(0, 0), part(10, 100), part(100_000_000_000, 100))
  expect parts_of(nearest_miss(mcu, [only])) == (only, only)
}

test "the ends of every range give an answer" {
  most: Capacitance = 100_000_000_000
  design = Design {
    crystal: Crystal {
      frequency_hz: each(1, Int.max_value()),
      motional_resistance_ohms: Ohms.units(each(1, Int.max_value())),
      shunt_pf: each(0, most),
      target_load_pf: each(0, most),
    },
    stray_pf: each(0, most),
    transconductance_ma_per_v: MilliampsPerVolt.units(each(1, Int.max_value())),
    allowed_deviation_pf: each(0.001, most),
  }

  ranged = Design {
    ..design,
    max_stray_pf: most,
    input_pin_pf: 1_000,
    max_output_pin_pf: 1_000,
    max_transconductance_ma_per_v: MilliampsPerVolt.units(Int.max_value()),
  }

  parts = [part(0.001, 99.99), part(most, 0), Capacitor { value_pf: most, tolerance: :pf(most) }]
  expect pick(design, () => parts).text().contains("<- limited by")
  expect pick(ranged, () => parts).text().contains("<- limited by")
}

test "an empty stock is reported as that, with or without a present pair" {
  present: PresentPair? = each(none, PresentPair { c1: part(18, 2), c2: part(18, 2) })
  outcome = pick(mcu, () => [], present: present)
  expect outcome == :empty_stock
  expect outcome.text() == "No pair qualifies, because the stock has no capacitors."
}

// A literal zero wouldn't compile, so these two pass their numbers on as the program runs.
fn pick_up_to(count: Int) -> Outcome { pick(mcu, first_drawer, count) }

fn allowing(allowed_deviation_pf: Picofarads) -> Design { Design { ..mcu, allowed_deviation_pf } }

test "a count of zero is refused, and so is an allowed deviation of zero" {
  sim.allow_panics(2)
  expect tasks.isolated(() => pick_up_to(0)) fails _
  expect tasks.isolated(() => allowing(0)) fails _
  expect pick_up_to(1) is :recommended([_]) and allowing(0.001).allowed_deviation_pf == 0.001
}

port Warehouse {
  capacitors() readonly -> List<Capacitor>?
}

data Offline {}

fn look_up() -> List<Capacitor> { Warehouse.capacitors() else fail Offline {} }

type FakeWarehouse { parts: List<Capacitor>? }

FakeWarehouse is Warehouse {
  fn capacitors(self) -> List<Capacitor>? { @parts }
}

test "a lookup can ask a port, and is called once"
    with Warehouse = FakeWarehouse { parts: [part(18, 1)] } {
  expect pick(mcu, look_up) is :recommended(_)
  expect Warehouse.capacitors.calls.size == 1
}

test "a lookup's failure reaches the caller" with Warehouse = FakeWarehouse { parts: none } {
  expect pick(mcu, look_up) fails Offline {}
}
