// Compares the package, as a user sees it, with a plain model that shares none of its code.

import loadcaps { Capacitor, Crystal, Design, End, Outcome, Pair, Percent, Picofarads, Requirement }
import math { pi }

// Few choices, so that pairs often qualify, tie or repeat.
table Value | pf: Int {
  p5        | 5
  p10       | 10
  p12       | 12
  p15       | 15
  p18       | 18
  p22       | 22
  p36       | 36
  p100      | 100
}

// A part may be off by its percentage plus its femtofarads, one of which is zero.
table Grade | percent: Int | femtofarads: Int {
  b         | 0            | 100
  d         | 0            | 500
  f         | 1            | 0
  j         | 5            | 0
  m         | 20           | 0
}

data Part { value: Value, grade: Grade }

data Board { target_pf: Int, stray_pf: Int, gm_ma_per_v: Int, allowed_femtofarads: Int }

fn design_of(board: Board) -> Design {
  Design {
    crystal: Crystal {
      frequency_hz: 16_000_000,
      motional_resistance_ohms: 60,
      shunt_pf: 5,
      target_load_pf: Picofarads(board.target_pf),
    },
    stray_pf: Picofarads(board.stray_pf),
    transconductance_ma_per_v: loadcaps.MilliampsPerVolt(board.gm_ma_per_v),
    allowed_deviation_pf: Picofarads.units(board.allowed_femtofarads),
  }
}

fn capacitor_of(part: Part) -> Capacitor {
  Capacitor {
    value_pf: Picofarads(part.value.pf),
    tolerance: if part.grade.percent > 0 {
      :percent(Percent(part.grade.percent))
    } else {
      :pf(Picofarads.units(part.grade.femtofarads))
    },
  }
}

fn femtofarads(part: Part, end: End) -> Int {
  spread = part.value.pf * 10 * part.grade.percent + part.grade.femtofarads
  part.value.pf * 1000 + if end is :high { spread } else { -spread }
}

// The deviation is in femtofarads, rounded up.
data Figures { deviation: Int, margin: F64 }

fn figures_at(board: Board, a: Int, b: Int) -> Figures {
  wanted = (board.target_pf - board.stray_pf) * 1000
  load = F64(a * b) / F64(a + b) * 1e-15 + F64(board.stray_pf) * 1e-12
  balanced = 4.0 * 60.0 * (2.0 * pi * 16e6).powi(2) * (5e-12 + load).powi(2)
  imbalance = F64((a + b) * (a + b)) / F64(4 * a * b)
  Figures {
    deviation: (a * b - wanted * (a + b)).abs().ceil_div(a + b),
    margin: F64(board.gm_ma_per_v) * 1e-3 / (balanced * imbalance),
  }
}

fn worst_figures(board: Board, a: Part, b: Part) -> Figures {
  var worst = Figures { deviation: 0, margin: F64.infinity() }
  for end1 in End.all {
    for end2 in End.all {
      here = figures_at(board, femtofarads(a, end1), femtofarads(b, end2))
      worst.deviation = max(worst.deviation, here.deviation)
      worst.margin = min(worst.margin, here.margin)
    }
  }

  worst
}

fn usage(board: Board, figures: Figures, requirement: Requirement) -> F64 {
  match requirement {
    :load => F64(figures.deviation) / F64(board.allowed_femtofarads)
    :gain_margin => 5.0 / figures.margin
  }
}

fn worst_usage(board: Board, figures: Figures) -> F64 {
  max(usage(board, figures, :load), usage(board, figures, :gain_margin))
}

fn is_close(a: F64, b: F64) -> Bool { (a - b).abs() <= b.abs() * 1e-12 }

// Checks all that a pair reports, and returns the model's figures for it.
fn checked(board: Board, stock: [Part], pair: Pair) -> Figures {
  a = stock.first_where(part => capacitor_of(part) == pair.c1) else panic("C1 isn't stocked")
  b = stock.first_where(part => capacitor_of(part) == pair.c2) else panic("C2 isn't stocked")
  expect a.value.pf <= b.value.pf
  expect Set.of(pair.corners.map(corner => (corner.c1, corner.c2))).size == 4

  worst = worst_figures(board, a, b)
  expect pair.worst_deviation_pf.units == worst.deviation
  expect is_close(pair.worst_gain_margin, worst.margin)
  expect is_close(pair.limit.usage, worst_usage(board, worst))
  expect pair.corners.has(pair.limit.corner)

  for corner in pair.corners {
    here = figures_at(board, femtofarads(a, corner.c1), femtofarads(b, corner.c2))
    expect (corner.load_pf.units - board.target_pf * 1000).abs() == here.deviation
    expect is_close(corner.gain_margin, here.margin)
    if corner == pair.limit.corner {
      expect is_close(usage(board, here, pair.limit.requirement), pair.limit.usage)
    }
  }

  worst
}

fn compare(board: Board, stock: [Part], count: Int) -> Outcome {
  parts = Set.of(stock).keys()
  var all = List<Figures>()
  for i, a in parts {
    for b in parts[i..] { all.push(worst_figures(board, a, b)) }
  }

  good = all
    .filter(each => each.deviation <= board.allowed_femtofarads and each.margin > 5.0)
    .sorted_by(each => (each.deviation, -each.margin))

  outcome = loadcaps.pick(design_of(board), () => stock.map(capacitor_of), count)
  match outcome {
    :recommended(pairs) => {
      expect pairs.size > 0 and pairs.size == min(count, good.size)
      for rank, pair in pairs {
        found = checked(board, stock, pair)
        expect found.deviation == good[rank].deviation and is_close(found.margin, good[rank].margin)
        expect not pairs[..rank].any(
          other => (other.c1, other.c2) == (pair.c1, pair.c2)
            or (other.c2, other.c1) == (pair.c1, pair.c2)
        )
      }
    }
    :nearest_miss(pair) => {
      expect good.is_empty()
      least = worst_usage(board, checked(board, stock, pair))
      expect all.all(each => worst_usage(board, each) >= least * (1.0 - 1e-12))
    }
    :empty_stock => expect stock.is_empty()
  }

  outcome
}

type Small = Int where 1 <= it <= 12

test "pick agrees with the model, whatever order the stock is in" (
  stock: List<Part>,
  target: Small,
  stray: Small,
  gm: Small,
  allowed: Small,
  count: Small,
) {
  board = Board {
    target_pf: 6 + target,
    stray_pf: stray / 2,
    gm_ma_per_v: gm,
    allowed_femtofarads: 150 * allowed,
  }

  expect compare(board, stock, count) == compare(board, stock.reversed(), count)
}

test "a full stock agrees with the model, for amplifiers that are too weak and strong enough" {
  board = Board {
    target_pf: each(8, 12),
    stray_pf: 3,
    gm_ma_per_v: each(1, 4, 20),
    allowed_femtofarads: 500,
  }

  stock = Value.all.flat_map(value => Grade.all.map(grade => Part { value, grade }))
  expect (compare(board, stock, each(1, 7, 1000)) is :recommended(_)) == (board.gm_ma_per_v > 1)
}
