// Compares the package, as a user sees it, with a plain model that shares none of its code.

import loadcaps { Capacitor, Capacitance, Corner, Crystal, Design, End, Outcome, Pair, Requirement }
import loadcaps { PresentPair, Transconductance }
import math { pi }

// The model counts capacitance in 1e-19 F, so that the ends of every tolerance are exact.
const per_femtofarad = 10_000

fn value_at(part: Capacitor, end: End) -> i128 {
  value = i128(part.value_pf.units) * per_femtofarad
  spread = match part.tolerance {
    :percent(share) => value * share.units / (100 * 100)
    :pf(amount) => i128(amount.units) * per_femtofarad
  }

  if end is :high { value + spread } else if spread > value { 0 } else { value - spread }
}

fn with_pin(part: Capacitor, least: Capacitance, most: Capacitance?, end: End) -> i128 {
  pin = if end is :high { most else least } else { least }
  value_at(part, end) + i128(pin.units) * per_femtofarad
}

// Returns what's on the input pin and on the output pin, all told.
fn actual(design: Design, c1: Capacitor, c2: Capacitor, place: Place) -> (i128, i128) {
  (
    with_pin(c1, design.input_pin_pf, design.max_input_pin_pf, place.0),
    with_pin(c2, design.output_pin_pf, design.max_output_pin_pf, place.1),
  )
}

// What a corner sets, apart from the two capacitors.
data Conditions { crystal: Crystal, stray_pf: Capacitance, gm: Transconductance }

// The ends of C1, C2, the stray and the transconductance.
type Place = (End, End, End?, End?)

fn ends_of(is_range: Bool) -> List<End?> {
  if is_range { [:low, :high] } else { [none] }
}

// Lists a pair's corners in the order that they have to be reported in.
fn places(design: Design) -> List<Place> {
  has_strays = design.max_stray_pf is some(most) and most > design.stray_pf
  has_gms =
    design.max_transconductance_ma_per_v is some(most) and most > design.transconductance_ma_per_v

  var all = List<Place>()
  for end1 in End.all {
    for end2 in End.all {
      for stray in ends_of(has_strays) {
        for gm in ends_of(has_gms) { all.push((end1, end2, stray, gm)) }
      }
    }
  }

  all
}

fn place_of(corner: Corner) -> Place { (corner.c1, corner.c2, corner.stray, corner.gm) }

fn conditions_at(design: Design, place: Place) -> Conditions {
  var conditions = Conditions {
    crystal: design.crystal,
    stray_pf: design.stray_pf,
    gm: design.transconductance_ma_per_v,
  }

  if place.2 == :high and design.max_stray_pf is some(most) { conditions.stray_pf = most }
  if place.3 == :high and design.max_transconductance_ma_per_v is some(most) {
    conditions.gm = most
  }

  conditions
}

// Returns how far the load is above the target in femtofarads, rounded away from zero.
fn load_error(conditions: Conditions, a: i128, b: i128) -> Int {
  bare = conditions.stray_pf.units - conditions.crystal.target_load_pf.units
  if a + b == 0 { return bare }

  divisor = (a + b) * per_femtofarad
  error = a * b + divisor * bare
  Int(if error < 0 { (error - divisor + 1) / divisor } else { (error + divisor - 1) / divisor })
}

// The data sheets' margin, less what's lost when the capacitors differ.
fn margin(conditions: Conditions, a: i128, b: i128) -> F64 {
  if a == 0 or b == 0 { return 0.0 }

  crystal = conditions.crystal
  load = F64(a * b) / F64(a + b) * 1e-19 + F64(conditions.stray_pf) * 1e-12
  balanced = 4.0 * F64(crystal.motional_resistance_ohms)
    * (2.0 * pi * F64(crystal.frequency_hz)).powi(2)
    * (F64(crystal.shunt_pf) * 1e-12 + load).powi(2)

  imbalance = F64((a + b) * (a + b)) / F64(4 * a * b)
  F64(conditions.gm) * 1e-3 / (balanced * imbalance)
}

// The amplifier's negative resistance over Rm.
fn start_ratio(conditions: Conditions, a: i128, b: i128) -> F64 {
  if a == 0 or b == 0 { return 0.0 }

  crystal = conditions.crystal
  (c1, c2) = (F64(a) * 1e-19, F64(b) * 1e-19)
  c3 = F64(crystal.shunt_pf + conditions.stray_pf) * 1e-12
  gm = F64(conditions.gm) * 1e-3
  omega = 2.0 * pi * F64(crystal.frequency_hz)
  divisor = (gm * c3).powi(2) + omega.powi(2) * (c1 * c2 + c3 * (c1 + c2)).powi(2)
  gm * c1 * c2 / (F64(crystal.motional_resistance_ohms) * divisor)
}

// The deviation is in femtofarads, rounded up.
data Figures { deviation: Int, margin: F64, start_ratio: F64 }

fn worst_figures(design: Design, c1: Capacitor, c2: Capacitor) -> Figures {
  var worst = Figures { deviation: 0, margin: F64.infinity(), start_ratio: F64.infinity() }
  for place in places(design) {
    conditions = conditions_at(design, place)
    (a, b) = actual(design, c1, c2, place)
    worst.deviation = max(worst.deviation, load_error(conditions, a, b).abs())
    worst.margin = min(worst.margin, margin(conditions, a, b))
    worst.start_ratio = min(worst.start_ratio, start_ratio(conditions, a, b))
  }

  worst
}

fn usage(design: Design, figures: Figures, requirement: Requirement) -> F64 {
  match requirement {
    :load => F64(figures.deviation) / F64(design.allowed_deviation_pf.units)
    :gain_margin => 5.0 / figures.margin
    :start_ratio => 1.0 / figures.start_ratio
  }
}

fn worst_usage(design: Design, figures: Figures) -> F64 {
  Requirement.all.map(requirement => usage(design, figures, requirement)).max() else never
}

// A pair that has no margin has an infinite usage.
fn is_close(a: F64, b: F64) -> Bool {
  if b.is_finite() { (a - b).abs() <= b.abs() * 1e-12 } else { a == b }
}

// Checks what a corner reports, and returns the model's figures for it.
fn checked_corner(design: Design, pair: Pair, corner: Corner) -> Figures {
  conditions = conditions_at(design, place_of(corner))
  (a, b) = actual(design, pair.c1, pair.c2, place_of(corner))
  error = load_error(conditions, a, b)
  expect corner.load_pf.units == design.crystal.target_load_pf.units + error
  expect is_close(corner.gain_margin, margin(conditions, a, b))
  expect is_close(corner.start_ratio, start_ratio(conditions, a, b))
  Figures {
    deviation: error.abs(),
    margin: margin(conditions, a, b),
    start_ratio: start_ratio(conditions, a, b),
  }
}

// Lists the requirements that the figures don't meet, in the order that they have to be named in.
fn failed(design: Design, worst: Figures) -> List<Requirement> {
  var all = List<Requirement>()
  if worst.margin <= 5.0 { all.push(:gain_margin) }
  if worst.start_ratio <= 1.0 { all.push(:start_ratio) }
  if worst.deviation > design.allowed_deviation_pf.units { all.push(:load) }
  all
}

// This goes by the reported figures, since the model's floats could break a tie another way.
fn first_worst(design: Design, pair: Pair, requirement: Requirement) -> Corner {
  pair.corners.min_by(corner => match requirement {
    :load => -F64((corner.load_pf - design.crystal.target_load_pf).abs().units)
    :gain_margin => corner.gain_margin
    :start_ratio => corner.start_ratio
  }) else panic("a pair has corners")
}

// The table names each requirement that's failed, once, and no other but the limit's.
fn check_notes(design: Design, pair: Pair, worst: Figures) {
  others = failed(design, worst).filter(requirement => requirement != pair.limit.requirement)
  rows = pair.text().lines()[2..]
  for i, corner in pair.corners {
    var notes = List<Text>()
    if corner == pair.limit.corner { notes.push("limited by {pair.limit.requirement.title}") }
    for other in others {
      if corner == first_worst(design, pair, other) { notes.push("fails {other.title}") }
    }

    (_, printed) = rows[i].cut_text("  <- ")
    expect (printed else "") == notes.join(", ")
  }
}

// Checks all that a pair reports, and returns the model's figures for it.
fn checked(design: Design, stock: [Capacitor], pair: Pair) -> Figures {
  expect stock.has(pair.c1) and stock.has(pair.c2)
  expect pair.corners.map(place_of) == places(design)
  for corner in pair.corners { _ = checked_corner(design, pair, corner) }

  worst = worst_figures(design, pair.c1, pair.c2)
  expect pair.worst_deviation_pf.units == worst.deviation
  expect is_close(pair.worst_gain_margin, worst.margin)
  expect is_close(pair.worst_start_ratio, worst.start_ratio)

  limit = pair.limit
  expect pair.corners.has(limit.corner)
  expect is_close(limit.usage, worst_usage(design, worst))
  at_limit = checked_corner(design, pair, limit.corner)
  expect is_close(limit.usage, usage(design, at_limit, limit.requirement))
  expect pair.failed_requirements() == failed(design, worst)
  check_notes(design, pair, worst)

  worst
}

// With the same pins, C1 is never the larger value.
fn is_in_order(design: Design, pair: Pair) -> Bool {
  input = (design.input_pin_pf, design.max_input_pin_pf else design.input_pin_pf)
  output = (design.output_pin_pf, design.max_output_pin_pf else design.output_pin_pf)
  input != output or pair.c1.value_pf <= pair.c2.value_pf
}

fn qualifies(design: Design, worst: Figures) -> Bool {
  worst.deviation <= design.allowed_deviation_pf.units
    and worst.margin > 5.0
    and worst.start_ratio > 1.0
}

fn ranking(worst: Figures) -> (Int, F64) { (worst.deviation, -worst.margin) }

// Checks `pick`'s whole answer against the model, and returns it.
pub fn compare(design: Design, stock: [Capacitor], count: Int) -> Outcome {
  parts = Set.of(stock).keys()
  var all = List<Figures>(), good = List<Figures>()
  for i, a in parts {
    for b in parts[i..] {
      placements = [worst_figures(design, a, b), worst_figures(design, b, a)]
      all.extend(placements)
      if placements.filter(each => qualifies(design, each)).min_by(ranking) is some(best) {
        good.push(best)
      }
    }
  }

  good.sort_by(ranking)

  outcome = loadcaps.pick(design, () => stock, count)
  match outcome {
    :recommended(pairs) => {
      expect pairs.size > 0 and pairs.size == min(count, good.size)
      for rank, pair in pairs {
        found = checked(design, stock, pair)
        expect qualifies(design, found) and is_in_order(design, pair)
        expect found.deviation == good[rank].deviation and is_close(found.margin, good[rank].margin)
        expect not pairs[..rank].any(
          other => (other.c1, other.c2) == (pair.c1, pair.c2)
            or (other.c2, other.c1) == (pair.c1, pair.c2)
        )
      }
    }
    :nearest_miss(pair) => {
      expect good.is_empty() and is_in_order(design, pair)
      least = worst_usage(design, checked(design, stock, pair))
      expect all.all(each => worst_usage(design, each) >= least * (1.0 - 1e-12))
    }
    :empty_stock => expect stock.is_empty()
  }

  outcome
}

// Checks the whole answer with each of `presents` named, and returns how many of them came first.
pub fn compare_naming(
  design: Design,
  stock: [Capacitor],
  count: Int,
  presents: [PresentPair],
) -> Int {
  unnamed = compare(design, stock, count)
  uncut = compare(design, stock, Int.max_value())
  var kept = 0
  for present in presents {
    (c1, c2) = (present.c1, present.c2)
    outcome = loadcaps.pick(design, () => stock, count, present)
    if not (stock.has(c1) and stock.has(c2) and qualifies(design, worst_figures(design, c1, c2))) {
      expect outcome == unnamed
      continue
    }

    :recommended(pairs) = outcome else panic("the present pair qualifies")
    expect (pairs[0].c1, pairs[0].c2) == (c1, c2)
    _ = checked(design, stock, pairs[0])

    :recommended(all) = uncut else panic("the present pair qualifies")
    others = all.filter(pair => Set.of([pair.c1, pair.c2]) != Set.of([c1, c2]))
    expect pairs[1..] == others.first_items(count - 1)
    kept += 1
  }

  kept
}
