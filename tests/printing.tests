// Reads the printed tables back, and checks that they tell a designer what the figures do.

import loadcaps { Capacitance, Capacitor, Corner, Design, MilliampsPerVolt, Outcome, Pair }
import loadcaps { Crystal, Ohms, Share }
import ../src/samples { mcu, part, watch }

fn pairs_of(outcome: Outcome) -> List<Pair> {
  match outcome {
    :recommended(pairs) => pairs
    :nearest_miss(pair) => [pair]
    :empty_stock => []
  }
}

fn check_figure(printed: Str, actual: F64, required: F64) {
  figure = printed.trim_prefix(">").to_float() else panic("a figure is a number")
  reads_above = if printed.starts_with(">") { figure >= required } else { figure > required }
  expect reads_above == (actual > required)

  // It's rounded down to a hundredth, give or take a float's last digits.
  slack = actual * 1e-15
  expect -slack <= actual - figure <= 0.01 + slack
}

fn check_row(row: Str, corner: Corner, pair: Pair) {
  (cells, notes) = row.cut_text("  <- ")
  words = cells.words().list()
  ends = [corner.c1, corner.c2, corner.stray, corner.gm].filter_map(end => end?.name)
  expect words[..ends.size] == ends
  [load, margin, ratio] = words[ends.size..] else panic("a row has three figures")
  expect load == corner.load_pf.text()
  check_figure(margin, corner.gain_margin, 5.0)
  check_figure(ratio, corner.start_ratio, 1.0)

  limit = pair.limit
  var expected = pair.failures
    .filter(failure => failure.corner == corner and failure.requirement != limit.requirement)
    .map(failure => "fails {failure.requirement.title}")

  if corner == limit.corner { expected.insert(0, "limited by {limit.requirement.title}") }
  expect (notes else "") == expected.join(", ") and notes != ""
}

fn check_tables(outcome: Outcome) {
  text = outcome.text()
  rows = text.lines().filter(line => line.starts_with("  low") or line.starts_with("  high"))
  pairs = pairs_of(outcome)
  expect rows.size == pairs.sum(pair => pair.corners.size)
  var at = 0
  for pair in pairs {
    for corner in pair.corners {
      check_row(rows[at], corner, pair)
      at += 1
    }
  }
}

test "the tables agree with the figures, for any values that the types allow" (
  design: Design,
  stock: List<Capacitor>,
) {
  outcome = loadcaps.pick(design, () => stock)
  check_tables(outcome)

  has_strays = (design.max_stray_pf else design.stray_pf) != design.stray_pf
  gm = design.transconductance_ma_per_v
  has_gms = (design.max_transconductance_ma_per_v else gm) != gm
  for pair in pairs_of(outcome) {
    expect pair.text().lines()[1].words().list().join(" ")
      == "C1 C2 {if has_strays { "stray " } else { "" }}{if has_gms { "gm " } else { "" }}"
        + "load (pF) gain margin start ratio"
  }
}

type Value = Capacitance where 5 <= it <= 47
type Grade = Share where it <= 20
type Thousandths = Int where -30 <= it <= 30

// Generated designs are rarely near a margin of five, so this one sets the amplifier to get there.
test "the tables agree with the figures, on both sides of a margin of five" (
  parts: [(Value, Grade); 2],
  is_watch: Bool,
  past_five: Thousandths,
) {
  stock = parts.map(((value, grade)) => part(value, grade))
  base = Design { ..if is_watch { watch } else { mcu }, allowed_deviation_pf: 100 }
  margin = pairs_of(loadcaps.pick(base, () => stock))[0].worst_gain_margin
  scale = (5.0 + F64(past_five) / 1000.0) / margin
  gm = MilliampsPerVolt.from_float(F64(base.transconductance_ma_per_v) * scale, :half_even)
    else panic("the amplifier is in range")

  check_tables(loadcaps.pick(Design { ..base, transconductance_ma_per_v: gm }, () => stock))
}

// The start ratio is inversely proportional to Rm, so this one sets that.
test "the tables agree with the figures, on both sides of a start ratio of one" (
  parts: [(Value, Grade); 2],
  past_one: Thousandths,
) {
  stock = parts.map(((value, grade)) => part(value, grade))
  base = Design { ..watch, transconductance_ma_per_v: 0.15, allowed_deviation_pf: 100 }
  ratio = pairs_of(loadcaps.pick(base, () => stock))[0].worst_start_ratio
  scale = ratio / (1.0 + F64(past_one) / 1000.0)
  ohms = Ohms.from_float(F64(base.crystal.motional_resistance_ohms) * scale, :half_even)
    else panic("the resistance is in range")

  design = Design { ..base, crystal: Crystal { ..base.crystal, motional_resistance_ohms: ohms } }
  check_tables(loadcaps.pick(design, () => stock))
}
