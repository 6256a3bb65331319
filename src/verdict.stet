// Decides exactly which requirements a pair meets, and reports it as a Pair.

part verdict_lemmas

import ./circuit { Circuit, required_start_ratio }
import ./design { Design, Ends, circuit_at }
import ./evaluation { Evaluation, is_evaluated }
import ./figures { meets_at, placement_of }
import ./pair { Corner, Failure, Pair, Requirement }
import ./placement { Placement }
import ./rules

// Says whether all three requirements are met. The reported start ratio is looked at early, so that
// a stock that can't start is refused without the slow exact arithmetic.
pub fn qualifies(design: Design, tried: Evaluation) -> Bool {
  claim if is_evaluated(design, tried) { result == figures.qualifies(design, tried.placed) }

  proof figures.qualifying_is_meeting_all(design, tried.placed)
  meets(design, tried, :load)
    and tried.slowest.start_ratio > F64(required_start_ratio)
    and meets(design, tried, :gain_margin)
    and meets(design, tried, :start_ratio)
}

// Reports on any pair, with the requirements that it fails.
pub fn report(design: Design, take tried: Evaluation) -> Pair {
  proved require is_evaluated(design, tried)

  claim placement_of(result) == tried.placed, figures.is_accurate(design, result)

  failures = [Requirement.gain_margin, :start_ratio, :load]
    .filter(requirement => not meets(design, tried, requirement))
    .map(requirement => Failure { requirement, corner: tried.worst_corner(requirement) })

  pair_of(tried, failures)
}

// Reports on a pair that's known to qualify, without deciding that again.
pub fn report_qualified(design: Design, take tried: Evaluation) -> Pair {
  proved require is_evaluated(design, tried), figures.qualifies(design, tried.placed)

  claim placement_of(result) == tried.placed, figures.is_accurate(design, result)

  proof figures.qualifying_is_meeting_all(design, tried.placed)
  pair_of(tried, [])
}

fn pair_of(take tried: Evaluation, take failures: List<Failure>) -> Pair {
  Pair {
    c1: tried.placed.c1,
    c2: tried.placed.c2,
    corners: take tried.corners,
    worst_deviation_pf: tried.worst_deviation_pf,
    worst_gain_margin: tried.weakest.gain_margin,
    worst_start_ratio: tried.slowest.start_ratio,
    limit: tried.limit,
    failures,
  }
}

// Says whether a requirement is met at every corner. The margin and the start ratio are checked in
// whole numbers. That's slow, so it leaves out what another corner settles: more stray only lowers
// both, and less gm only lowers the margin. The reported start ratio has to pass as well as the
// exact one, so that it never contradicts a recommendation.
fn meets(design: Design, tried: Evaluation, requirement: Requirement) -> Bool {
  claim if is_evaluated(design, tried) {
    result == figures.meets(design, tried.placed, requirement)
  }

  proof figures.worst_deviation_decides(design, tried.placed)
  proof if is_evaluated(design, tried) and requirement != :load {
    exact_checks_decide(design, tried.placed, tried.corners, requirement)
  }

  match requirement {
    :load => tried.worst_deviation_pf <= design.allowed_deviation_pf
    :gain_margin => tried.corners.all(
      corner => corner.stray == :low
        or corner.gm == :high
        or circuit_of(design, tried.placed, corner).has_enough_gain()
    )
    :start_ratio => tried.slowest.start_ratio > F64(required_start_ratio)
      and tried.corners.all(
        corner => corner.stray == :low or circuit_of(design, tried.placed, corner).can_start()
      )
  }
}

fn circuit_of(design: Design, placed: Placement, corner: Corner) -> Circuit {
  ends = Ends { c1: corner.c1, c2: corner.c2, stray: corner.stray, gm: corner.gm }
  circuit_at(design, placed, ends)
}
