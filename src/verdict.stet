// Decides exactly which requirements a pair meets.

import ./circuit { Circuit, required_start_ratio }
import ./design { Design, Ends, circuit_at }
import ./evaluation { deviation }
import ./figures { placement_of }
import ./pair { Corner, Failure, Pair, Requirement }
import ./placement { Placement }

// Says whether all three requirements are met. The reported start ratio is looked at early, so that
// a stock that can't start is refused without the slow exact arithmetic.
pub fn qualifies(design: Design, pair: Pair) -> Bool {
  claim if figures.is_accurate(design, pair) {
    result == figures.qualifies(design, placement_of(pair))
  }

  proof figures.qualifying_is_meeting_all(design, placement_of(pair))
  meets(design, pair, :load)
    and pair.worst_start_ratio > F64(required_start_ratio)
    and meets(design, pair, :gain_margin)
    and meets(design, pair, :start_ratio)
}

pub fn with_failures(design: Design, take pair: Pair) -> Pair {
  proved require figures.is_accurate(design, pair)

  claim identical(result, Pair { ..pair, failures: result.failures })
  claim figures.is_accurate(design, result), figures.names_its_failures(design, result)

  failures = [Requirement.gain_margin, :start_ratio, :load]
    .filter(requirement => not meets(design, pair, requirement))
    .map(requirement => Failure { requirement, corner: worst_corner(design, pair, requirement) })

  Pair { ..pair, failures }
}

fn worst_corner(design: Design, pair: Pair, requirement: Requirement) -> Corner {
  proved require figures.is_accurate(design, pair)

  claim figures.first_worst(design, pair, requirement) == result

  proof figures.worst_is_listed(design, pair, requirement)
  pair.corners.first_where(corner => match requirement {
    :load => deviation(design, corner) == pair.worst_deviation_pf
    :gain_margin => corner.gain_margin == pair.worst_gain_margin
    :start_ratio => corner.start_ratio == pair.worst_start_ratio
  }) else never
}

// Says whether a requirement is met at every corner. The margin and the start ratio are checked in
// whole numbers. That's slow, so it leaves out what another corner settles: more stray only lowers
// both, and less gm only lowers the margin. The reported start ratio has to pass as well as the
// exact one, so that it never contradicts a recommendation.
fn meets(design: Design, pair: Pair, requirement: Requirement) -> Bool {
  claim if figures.is_accurate(design, pair) {
    result == figures.meets(design, placement_of(pair), requirement)
  }

  proof figures.worst_deviation_decides(design, placement_of(pair))
  proof if figures.is_accurate(design, pair) and requirement != :load {
    figures.exact_checks_decide(design, pair, requirement)
  }

  match requirement {
    :load => pair.worst_deviation_pf <= design.allowed_deviation_pf
    :gain_margin => pair.corners.all(
      corner => corner.stray == :low
        or corner.gm == :high
        or circuit_of(design, pair, corner).has_enough_gain()
    )
    :start_ratio => pair.worst_start_ratio > F64(required_start_ratio)
      and pair.corners.all(
        corner => corner.stray == :low or circuit_of(design, pair, corner).can_start()
      )
  }
}

fn circuit_of(design: Design, pair: Pair, corner: Corner) -> Circuit {
  ends = Ends { c1: corner.c1, c2: corner.c2, stray: corner.stray, gm: corner.gm }
  circuit_at(design, Placement { c1: pair.c1, c2: pair.c2 }, ends)
}
