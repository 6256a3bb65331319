// Runs the model of model.tests on realistic designs, on odd ones, and on any values at all.

import loadcaps { Capacitance, Capacitor, Count, Crystal, Design, MilliampsPerVolt, Picofarads }
import loadcaps { Frequency, Ohms, PresentPair, Tolerance }
import ./model { compare, compare_naming }

// Few choices, so that pairs often qualify, tie or repeat.
table Value | pf: Capacitance {
  p0_2      | 0.2
  p4_7      | 4.7
  p5        | 5
  p8_2      | 8.2
  p10       | 10
  p12       | 12
  p15       | 15
  p18       | 18
  p22       | 22
  p36       | 36
  p100      | 100
}

// Both 0.25 pF and 0.5 pF are wider than the smallest value.
table Grade | tolerance: Tolerance {
  exact     | :percent(0)
  b         | :pf(0.1)
  c         | :pf(0.25)
  d         | :pf(0.5)
  half      | :percent(0.5)
  f         | :percent(1)
  j         | :percent(5)
  m         | :percent(20)
}

data Part { value: Value, grade: Grade }

fn capacitor_of(part: Part) -> Capacitor {
  Capacitor { value_pf: part.value.pf, tolerance: part.grade.tolerance }
}

fn full_stock() -> List<Capacitor> {
  Value.all.flat_map(value => Grade.all.map(grade => capacitor_of(Part { value, grade })))
}

// An amplifier of `weak_gm` is too weak for the crystal at 8 pF, and 20 times that is strong enough
// at 12.5 pF.
table Quartz | hz: Frequency | ohms: Ohms | shunt_pf: Capacitance | weak_gm: MilliampsPerVolt {
  watch      | 32_768        | 70_000     | 1.35                  | 0.002
  uart       | 1_843_200     | 650        | 7                     | 0.2
  mcu        | 16_000_000    | 60         | 5                     | 1
  radio      | 38_400_000    | 37.5       | 0.85                  | 1.5
}

// A design without ranges or pins, in the few figures that these tests vary.
data Sketch {
  quartz: Quartz,
  target_pf: Capacitance,
  stray_pf: Capacitance,
  strength: Int,  // as a multiple of `weak_gm`
  allowed_pf: Capacitance,
}

fn design_of(sketch: Sketch) -> Design {
  Design {
    crystal: Crystal {
      frequency_hz: sketch.quartz.hz,
      motional_resistance_ohms: sketch.quartz.ohms,
      shunt_pf: sketch.quartz.shunt_pf,
      target_load_pf: sketch.target_pf,
    },
    stray_pf: sketch.stray_pf,
    transconductance_ma_per_v: sketch.quartz.weak_gm * sketch.strength,
    allowed_deviation_pf: sketch.allowed_pf,
  }
}

// The same design with a crystal that has next to no loss, which even tiny capacitors can start.
fn low_loss_design_of(sketch: Sketch) -> Design {
  design = design_of(sketch)
  Design { ..design, crystal: Crystal { ..design.crystal, motional_resistance_ohms: 0.001 } }
}

type Small = Int where 1 <= it <= 12
type Fraction = Picofarads where 0 <= it < 1

// What's generated for a realistic design. Its strength and its allowance are numbers of steps.
data Draw { quartz: Quartz, target: Small, strength: Small, allowed: Small }

fn sketch_of(draw: Draw, allowed_step_pf: Capacitance, strength_step: Int = 1) -> Sketch {
  Sketch {
    quartz: draw.quartz,
    target_pf: Picofarads(6 + draw.target),
    stray_pf: 1,
    strength: strength_step * draw.strength,
    allowed_pf: allowed_step_pf * draw.allowed,
  }
}

test "pick agrees with the model, whatever order the stock is in" (
  parts: List<Part>,
  draw: Draw,
  target_fraction: Fraction,
  stray: (Small, Fraction),
  count: Small,
) {
  whole = sketch_of(draw, allowed_step_pf: 0.15)
  design = design_of(Sketch {
    ..whole,
    target_pf: whole.target_pf + target_fraction,
    stray_pf: Picofarads(stray.0 / 2) + stray.1,
  })

  stock = parts.map(capacitor_of)
  expect compare(design, stock, count) == compare(design, stock.reversed(), count)
}

type Spread = Int where 0 <= it <= 3

// A spread of zero is a range whose ends are equal.
data Spreads { stray: Spread?, gm: Spread?, input: (Spread, Spread?), output: (Spread, Spread?) }

fn with_ranges(design: Design, spreads: Spreads) -> Design {
  gm = design.transconductance_ma_per_v
  (input, output) = (2 * spreads.input.0, 2 * spreads.output.0)
  Design {
    ..design,
    input_pin_pf: Picofarads(input),
    max_input_pin_pf: spreads.input.1.map(spread => Picofarads(input + spread)),
    output_pin_pf: Picofarads(output),
    max_output_pin_pf: spreads.output.1.map(spread => Picofarads(output + spread)),
    max_stray_pf: spreads.stray.map(spread => design.stray_pf + Picofarads.units(250 * spread)),
    max_transconductance_ma_per_v: spreads.gm.map(spread => gm * (1 + spread * spread)),
  }
}

test "pick agrees with the model on boards with ranges and pins" (
  parts: List<Part>,
  draw: Draw,
  spreads: Spreads,
  count: Small,
) {
  design = with_ranges(design_of(sketch_of(draw, allowed_step_pf: 0.3)), spreads)
  stock = parts.map(capacitor_of)
  expect compare(design, stock, count) == compare(design, stock.reversed(), count)
}

test "pick agrees with the model on any values that its types allow" (
  design: Design,
  stock: List<Capacitor>,
  count: Count,
) {
  expect compare(design, stock, count) == compare(design, stock.reversed(), count)
}

test "a full stock agrees with the model, for amplifiers that are too weak and strong enough" {
  sketch = Sketch {
    quartz: :mcu,
    target_pf: each(8, 12),
    stray_pf: 3,
    strength: each(1, 4, 20),
    allowed_pf: 0.5,
  }

  outcome = compare(design_of(sketch), full_stock(), each(1, 7, 1000))
  expect (outcome is :recommended(_)) == (sketch.strength > 1)
}

test "a full stock agrees with the model for each crystal, at fractions of a picofarad" {
  sketch = Sketch {
    quartz: each(Quartz.all),
    target_pf: each(8.2, 12.5),
    stray_pf: 2.35,
    strength: each(1, 10, 20),
    allowed_pf: 0.325,
  }

  is_too_strong = sketch.quartz == :uart and sketch.target_pf == 8.2 and sketch.strength == 20
  expect (compare(design_of(sketch), full_stock(), 7) is :recommended(_))
    == (sketch.strength > 1 and not is_too_strong)
}

test "a full stock agrees with the model, with every range and different pins" {
  sketch = Sketch {
    quartz: :mcu,
    target_pf: 12,
    stray_pf: 1,
    strength: each(1, 4, 10),
    allowed_pf: 1.5,
  }

  spreads = Spreads { stray: 1, gm: 1, input: (1, 1), output: each((1, 2), (3, 1)) }
  outcome = compare(with_ranges(design_of(sketch), spreads), full_stock(), each(7, 1000))
  expect (outcome is :recommended(_)) == (sketch.strength > 1)
}

test "a stray that's above the target agrees with the model" {
  // Even the smallest pair adds 0.1 pF, so only the lower stray leaves room for any.
  sketch = Sketch {
    quartz: each(Quartz.watch, :mcu),
    target_pf: 6,
    stray_pf: each(6.2, 9),
    strength: 2000,
    allowed_pf: 0.5,
  }

  // The pairs that fit are too small to start a real crystal.
  expect compare(design_of(sketch), full_stock(), 7) is :nearest_miss(_)

  low_loss = low_loss_design_of(Sketch { ..sketch, strength: 1 })
  expect (compare(low_loss, full_stock(), 7) is :recommended(_)) == (sketch.stray_pf < 6.5)
}

test "a part whose tolerance is wider than its value agrees with the model, and never qualifies" {
  wide = [Part { value: :p0_2, grade: :c }, Part { value: :p0_2, grade: :d }].map(capacitor_of)
  sketch = Sketch {
    quartz: each(Quartz.all),
    target_pf: 6,
    stray_pf: each(0, 5.9, 6.1),
    strength: 2000,
    allowed_pf: 10,
  }

  expect compare(design_of(sketch), wide, 3) is :nearest_miss(miss)
    and miss.worst_gain_margin == 0.0

  good = capacitor_of(Part { value: :p8_2, grade: :c })
  expect compare(design_of(sketch), wide + [good], 3) is :nearest_miss(too_strong)
    and (too_strong.c1, too_strong.c2, too_strong.limit.requirement) == (good, good, :start_ratio)

  expect compare(low_loss_design_of(sketch), wide + [good], 3) is :recommended([only])
    and (only.c1, only.c2) == (good, good)
}

// Every way to name two of the parts.
fn placements(parts: [Capacitor]) -> List<PresentPair> {
  parts.flat_map(c1 => parts.map(c2 => PresentPair { c1, c2 }))
}

test "naming a pair agrees with the model, whether or not its parts are in stock" (
  parts: List<Part>,
  other: Part,
  draw: Draw,
  spreads: Spreads,
  count: Small,
) {
  sketch = sketch_of(draw, allowed_step_pf: 0.5, strength_step: 2)
  stock = parts.map(capacitor_of)
  named = placements([capacitor_of(other)] + stock.first_items(3))
  _ = compare_naming(with_ranges(design_of(sketch), spreads), stock, count, named)
}

test "naming a pair agrees with the model on any values that the types allow" (
  design: Design,
  stock: List<Capacitor>,
  count: Count,
  present: PresentPair,
) {
  // A long stock has many pairs, and each one's table is read back.
  set_time_limit(120s)

  _ = compare_naming(design, stock, count, [present])
  _ = compare_naming(design, stock + [present.c1, present.c2], count, [present])
}

test "naming each pair of a stock with ties and repeats agrees with the model" {
  // 10 pF ±1% and 10 pF ±0.1 pF have the same range, so their pairs tie.
  parts = [Value.p10, :p12, :p15, :p22].flat_map(
    value => [Grade.b, :f].map(grade => capacitor_of(Part { value, grade }))
  )

  sketch = Sketch { quartz: :mcu, target_pf: 9, stray_pf: 1, strength: 10, allowed_pf: 1.5 }
  spreads = Spreads { stray: 1, gm: 1, input: (1, 1), output: each((1, 1), (3, 1)) }
  design = with_ranges(design_of(sketch), spreads)
  named = placements(parts)
  kept = compare_naming(design, parts.reversed() + parts, each(1, 2, 7, 1000), named)
  expect 7 < kept < named.size
}
