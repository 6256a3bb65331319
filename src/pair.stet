// How a pair of capacitors does at the corners of its tolerances and of the design's ranges.

import ./capacitor { Capacitor, End, Picofarads }
import ./circuit { Circuit, Load, required_margin, required_start_ratio }
import ./design { Design, Ends, circuit_at, corner_count, ends_at }
import ./figures
import ./rules

pub data Corner {
  c1: End,
  c2: End,
  stray: End? = none,  // none unless the stray is a range
  gm: End? = none,     // none unless the transconductance is a range
  load_pf: Load,       // rounded away from the target
  gain_margin: F64,
  start_ratio: F64,
}

pub table Requirement | title: Str {
  load                | "load"
  gain_margin         | "gain margin"
  start_ratio         | "start ratio"
}

// The place where a pair comes closest to breaking a requirement, or breaks one by the most.
pub data Limit {
  corner: Corner,
  requirement: Requirement,

  // How much of the requirement's allowance is used, where 1 is all of it. That's the load's
  // deviation over the allowed one, five over the gain margin, or one over the start ratio.
  usage: F64,
}

// A requirement that keeps a pair from being recommended.
pub data Failure {
  requirement: Requirement,
  corner: Corner,  // the first that has the worst figure for it
}

pub data Pair {
  c1: Capacitor,          // the stocked part for the input pin
  c2: Capacitor,          // the stocked part for the output pin
  corners: List<Corner>,  // 4, 8 or 16
  worst_deviation_pf: Picofarads,
  worst_gain_margin: F64,
  worst_start_ratio: F64,
  limit: Limit,

  // Every requirement that's failed, the limit's too, in the order gain margin, start ratio, load.
  failures: List<Failure> = [],
}

pub fn Pair.failed_requirements(self) -> List<Requirement> {
  @failures.map(failure => failure.requirement)
}

// Leaves out the pair's failures, which take slow arithmetic. A miss gets them from `with_failures`
// once it's known to be the nearest.
pub fn evaluate(design: Design, c1: Capacitor, c2: Capacitor) -> Pair {
  claim result.c1 == c1 and result.c2 == c2
  claim figures.is_accurate(design, result)

  corners = List.filled_by(corner_count(design), i => corner_at(design, c1, c2, ends_at(design, i)))
  prove figures.has_its_corners(design, c1, c2, corners)
  pair = summarize(design, c1, c2, corners)
  proof figures.summary_is_accurate(design, pair)
  pair
}

// Finds the worst figures of a pair's corners, and its limit.
fn summarize(design: Design, c1: Capacitor, c2: Capacitor, take corners: List<Corner>) -> Pair {
  proved require corners.size > 0
  proved require every corner in corners { figures.is_in_range(corner) }

  claim result.c1 == c1 and result.c2 == c2 and identical(result.corners, corners)
  claim figures.sums_up_its_corners(design, result)
  claim figures.names_its_limit(design, result), result.failures.is_empty()

  // With unequal values, the weakest corner isn't always the one where both are high.
  farthest = corners.max_by(corner => deviation(design, corner)) else never
  weakest = corners.min_by(corner => corner.gain_margin) else never
  slowest = corners.min_by(corner => corner.start_ratio) else never

  worst_deviation_pf = deviation(design, farthest)
  load_usage = F64(worst_deviation_pf.units) / F64(design.allowed_deviation_pf.units)
  gain_usage = F64(required_margin) / weakest.gain_margin
  start_usage = F64(required_start_ratio) / slowest.start_ratio
  limit = if gain_usage >= start_usage and gain_usage >= load_usage {
    Limit { corner: weakest, requirement: :gain_margin, usage: gain_usage }
  } else if start_usage >= load_usage {
    Limit { corner: slowest, requirement: :start_ratio, usage: start_usage }
  } else {
    Limit { corner: farthest, requirement: :load, usage: load_usage }
  }

  prove every corner in corners { figures.usage(design, corner, :load) <= load_usage } by {
    figures.load_usage_grows(design, deviation(design, corner).units, worst_deviation_pf.units)
  }

  prove every corner in corners { figures.usage(design, corner, :gain_margin) <= gain_usage } by {
    figures.usage_falls(weakest.gain_margin, corner.gain_margin)
  }

  prove every corner in corners { figures.usage(design, corner, :start_ratio) <= start_usage } by {
    figures.usage_falls(slowest.start_ratio, corner.start_ratio)
  }

  prove corners.first_where(corner => corner.gain_margin == weakest.gain_margin) == weakest
  prove corners.first_where(corner => corner.start_ratio == slowest.start_ratio) == slowest
  prove corners.first_where(corner => deviation(design, corner) == worst_deviation_pf) == farthest

  Pair {
    c1,
    c2,
    corners,
    worst_deviation_pf,
    worst_gain_margin: weakest.gain_margin,
    worst_start_ratio: slowest.start_ratio,
    limit,
  }
}

pub fn with_failures(design: Design, take pair: Pair) -> Pair {
  proved require figures.is_accurate(design, pair)

  claim identical(result, Pair { ..pair, failures: result.failures })
  claim figures.is_accurate(design, result), figures.names_its_failures(design, result)

  failures = [Requirement.gain_margin, :start_ratio, :load]
    .filter(requirement => not meets(design, pair, requirement))
    .map(requirement => Failure { requirement, corner: worst_corner(design, pair, requirement) })

  Pair { ..pair, failures }
}

fn worst_corner(design: Design, pair: Pair, requirement: Requirement) -> Corner {
  proved require figures.is_accurate(design, pair)

  claim figures.first_worst(design, pair, requirement) == result

  proof figures.worst_is_listed(design, pair, requirement)
  pair.corners.first_where(corner => match requirement {
    :load => deviation(design, corner) == pair.worst_deviation_pf
    :gain_margin => corner.gain_margin == pair.worst_gain_margin
    :start_ratio => corner.start_ratio == pair.worst_start_ratio
  }) else never
}

// Says whether all three requirements are met. The reported start ratio is looked at early, so that
// a stock that can't start is refused without the slow exact arithmetic.
pub fn qualifies(design: Design, pair: Pair) -> Bool {
  claim if figures.is_accurate(design, pair) {
    result == figures.qualifies(design, pair.c1, pair.c2)
  }

  proof figures.qualifying_is_meeting_all(design, pair.c1, pair.c2)
  meets(design, pair, :load)
    and pair.worst_start_ratio > F64(required_start_ratio)
    and meets(design, pair, :gain_margin)
    and meets(design, pair, :start_ratio)
}

// Says whether a requirement is met at every corner. The margin and the start ratio are checked in
// whole numbers. That's slow, so it leaves out what another corner settles: more stray only lowers
// both, and less gm only lowers the margin. The reported start ratio has to pass as well as the
// exact one, so that it never contradicts a recommendation.
fn meets(design: Design, pair: Pair, requirement: Requirement) -> Bool {
  claim if figures.is_accurate(design, pair) {
    result == figures.meets(design, pair.c1, pair.c2, requirement)
  }

  proof figures.worst_deviation_decides(design, pair.c1, pair.c2)
  proof if figures.is_accurate(design, pair) and requirement != :load {
    figures.exact_checks_decide(design, pair, requirement)
  }

  match requirement {
    :load => pair.worst_deviation_pf <= design.allowed_deviation_pf
    :gain_margin => pair.corners.all(
      corner => corner.stray == :low
        or corner.gm == :high
        or circuit_of(design, pair, corner).has_enough_gain()
    )
    :start_ratio => pair.worst_start_ratio > F64(required_start_ratio)
      and pair.corners.all(
        corner => corner.stray == :low or circuit_of(design, pair, corner).can_start()
      )
  }
}

fn circuit_of(design: Design, pair: Pair, corner: Corner) -> Circuit {
  ends = Ends { c1: corner.c1, c2: corner.c2, stray: corner.stray, gm: corner.gm }
  circuit_at(design, pair.c1, pair.c2, ends)
}

// Says whether one corner is enough to show that a pair's usage is above `usage`, and that the pair
// either doesn't qualify or has a deviation above `cutoff_pf`.
pub inline fn is_ruled_out_at(
  design: Design,
  c1: Capacitor,
  c2: Capacitor,
  ends: Ends,
  cutoff_pf: Picofarads,
  usage: F64,
) -> Bool {
  claim if result {
    figures.worst_usage(design, c1, c2) > usage
      and (figures.worst_deviation(design, c1, c2) > cutoff_pf.units
        or not figures.qualifies(design, c1, c2))
  }

  corner = corner_at(design, c1, c2, ends)
  proof figures.corner_is_a_bound(design, c1, c2, corner)
  off = deviation(design, corner)
  uses_more = F64(off.units) / F64(design.allowed_deviation_pf.units) > usage
    or F64(required_margin) / corner.gain_margin > usage
    or F64(required_start_ratio) / corner.start_ratio > usage

  if not uses_more { return false }
  if off > cutoff_pf or corner.start_ratio <= F64(required_start_ratio) { return true }
  prove if figures.qualifies(design, c1, c2) { rules.works_at_corner(design, c1, c2, ends) }
  corner.gain_margin <= F64(required_margin)
    and not circuit_at(design, c1, c2, ends).has_enough_gain()
}

// It's inline so that what depends only on the design isn't worked out again for each corner.
inline fn corner_at(design: Design, c1: Capacitor, c2: Capacitor, ends: Ends) -> Corner {
  circuit = circuit_at(design, c1, c2, ends)
  Corner {
    c1: ends.c1,
    c2: ends.c2,
    stray: ends.stray,
    gm: ends.gm,
    load_pf: circuit.load(),
    gain_margin: circuit.gain_margin(),
    start_ratio: circuit.start_ratio(),
  }
}

fn deviation(design: Design, corner: Corner) -> Picofarads {
  (corner.load_pf - design.crystal.target_load_pf).abs()
}

// A heading, and then a line for each corner.
pub Pair is Shown {
  fn text(self) -> Text {
    stray = if @limit.corner.stray is none { "" } else { "stray " }
    gm = if @limit.corner.gm is none { "" } else { "gm    " }
    var lines: List<Text> = [
      "C1 = {@c1}, C2 = {@c2}",
      "  C1    C2    {stray}{gm}load (pF)  gain margin  start ratio",
    ]
    for corner in @corners { lines.push("  {corner_row(corner)}{notes_at(self, corner)}") }

    lines.join("\n")
  }
}

// The limit's note comes first, and its requirement isn't named again.
fn notes_at(pair: Pair, corner: Corner) -> Text {
  var notes = List<Text>()
  if corner == pair.limit.corner { notes.push("limited by {pair.limit.requirement.title}") }
  for failure in pair.failures {
    if failure.corner == corner and failure.requirement != pair.limit.requirement {
      notes.push("fails {failure.requirement.title}")
    }
  }

  if notes.is_empty() { "" } else { "  <- {notes.join(", ")}" }
}

fn corner_row(corner: Corner) -> Text {
  margin = figure_text(corner.gain_margin, required_margin)
  ratio = figure_text(corner.start_ratio, required_start_ratio)
  ends = [corner.c1, corner.c2, corner.stray, corner.gm].filter_map(end => end?.name.pad_end(5))
  "{ends.join(" ")} {corner.load_pf.text().pad_start(9)}  {margin.pad_start(11)}  {ratio.pad_start(11)}"
}

// Rounds down, so that a figure is never overstated. One that only just passes would then look like
// a failing 5.00 or 1.00, so it's shown as >5.00 or >1.00.
fn figure_text(figure: F64, required: Int) -> Text {
  rounded = (figure * 100.0).floor() / 100.0
  sign = if rounded <= F64(required) < figure { ">" } else { "" }
  "{sign}{rounded.to_fixed(2)}"
}
