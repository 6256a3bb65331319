// Reads the printed tables back, and checks that they tell a designer what the figures do.

import loadcaps { Capacitance, Capacitor, Corner, Design, Limit, MilliampsPerVolt, Outcome, Pair }
import loadcaps { Share }
import ../src/samples { mcu, part, watch }

fn pairs_of(outcome: Outcome) -> List<Pair> {
  match outcome {
    :recommended(pairs) => pairs
    :nearest_miss(pair) => [pair]
    :empty_stock => []
  }
}

fn check_margin(printed: Str, margin: F64) {
  figure = printed.trim_prefix(">").to_float() else panic("a margin is a number")
  reads_above_five = if printed.starts_with(">") { figure >= 5.0 } else { figure > 5.0 }
  expect reads_above_five == (margin > 5.0)

  // It's rounded down to a hundredth, give or take a float's last digits.
  slack = margin * 1e-15
  expect -slack <= margin - figure <= 0.01 + slack
}

fn check_row(row: Str, corner: Corner, limit: Limit) {
  (cells, note) = row.cut_text("<- limited by ")
  [end1, end2, load, margin] = cells.words().list() else panic("a row has four cells")
  expect end1 == corner.c1.name and end2 == corner.c2.name
  expect load == corner.load_pf.text()
  check_margin(margin, corner.gain_margin)
  expect (note else "") == if corner == limit.corner { limit.requirement.title } else { "" }
}

fn check_tables(outcome: Outcome) {
  text = outcome.text()
  rows = text.lines().filter(line => line.starts_with("  low") or line.starts_with("  high"))
  pairs = pairs_of(outcome)
  expect rows.size == 4 * pairs.size
  for i, pair in pairs {
    for j, corner in pair.corners { check_row(rows[4 * i + j], corner, pair.limit) }
  }
}

test "the tables agree with the figures, for any values that the types allow" (
  design: Design,
  stock: List<Capacitor>,
) {
  check_tables(loadcaps.pick(design, () => stock))
}

type Value = Capacitance where 5 <= it <= 47
type Grade = Share where it <= 20
type Thousandths = Int where -30 <= it <= 30

// Generated designs are rarely near a margin of five, so this one sets the amplifier to get there.
test "the tables agree with the figures, on both sides of a margin of five" (
  parts: [(Value, Grade); 2],
  is_watch: Bool,
  past_five: Thousandths,
) {
  stock = parts.map(((value, grade)) => part(value, grade))
  base = Design { ..if is_watch { watch } else { mcu }, allowed_deviation_pf: 100 }
  margin = pairs_of(loadcaps.pick(base, () => stock))[0].worst_gain_margin
  scale = (5.0 + F64(past_five) / 1000.0) / margin
  gm = MilliampsPerVolt.from_float(F64(base.transconductance_ma_per_v) * scale, :half_even)
    else panic("the amplifier is in range")

  check_tables(loadcaps.pick(Design { ..base, transconductance_ma_per_v: gm }, () => stock))
}
