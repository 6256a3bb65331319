// The table that a pair prints as.

part of pair

// A heading, and then a line for each corner.
pub Pair is Shown {
  fn text(self) -> Text {
    stray = if @limit.corner.stray is none { "" } else { "stray " }
    gm = if @limit.corner.gm is none { "" } else { "gm    " }
    var lines: List<Text> = [
      "C1 = {@c1}, C2 = {@c2}",
      "  C1    C2    {stray}{gm}load (pF)  gain margin  start ratio",
    ]
    for corner in @corners { lines.push("  {corner_row(corner)}{notes_at(self, corner)}") }

    lines.join("\n")
  }
}

// The limit's note comes first, and its requirement isn't named again.
fn notes_at(pair: Pair, corner: Corner) -> Text {
  var notes = List<Text>()
  if corner == pair.limit.corner { notes.push("limited by {pair.limit.requirement.title}") }
  for failure in pair.failures {
    if failure.corner == corner and failure.requirement != pair.limit.requirement {
      notes.push("fails {failure.requirement.title}")
    }
  }

  if notes.is_empty() { "" } else { "  <- {notes.join(", ")}" }
}

fn corner_row(corner: Corner) -> Text {
  margin = figure_text(corner.gain_margin, required_margin)
  ratio = figure_text(corner.start_ratio, required_start_ratio)
  ends = [corner.c1, corner.c2, corner.stray, corner.gm].filter_map(end => end?.name.pad_end(5))
  "{ends.join(" ")} {corner.load_pf.text().pad_start(9)}  {margin.pad_start(11)}  {ratio.pad_start(11)}"
}

// Rounds down, so that a figure is never overstated. One that only just passes would then look like
// a failing 5.00 or 1.00, so it's shown as >5.00 or >1.00.
fn figure_text(figure: F64, required: Int) -> Text {
  rounded = (figure * 100.0).floor() / 100.0
  sign = if rounded <= F64(required) < figure { ">" } else { "" }
  "{sign}{rounded.to_fixed(2)}"
}
