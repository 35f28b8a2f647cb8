// All that the proofs take on trust: that each bound which a run used agrees with the solver.
//
// Why the bounds hold is numerical analysis, which is argued in their modules' comments and only
// tested. Other modules get them from here, where a `Trust` notes whether each one was right.
import ./rough { Estimate }
import ./screen { Range }
import ./search { with_added }
import ./study { Study }
import ./year { HourId }

// `holds` is true if every bound that was noted here was right. Only proofs can read it.
pub type Trust { pub readonly holds: ProofOnly<Bool> }

pub fn Trust.new() -> Trust {
  claim result.holds

  Trust { holds: proof_only(true) }
}

pub inline fn Trust.add(edit self, other: Trust) {
  claim @holds == (old @holds and other.holds)

  @holds = proof_only(@holds and other.holds)
}

// An hour that has bounds converges, to values within them.
pub spec fn are_estimates(study: Study, estimated: [Estimate], solar: [Int]) -> Bool {
  every estimate in estimated { estimate.allows(study.outcome(estimate.hour, solar)) }
}

pub fn estimates(
  study: Study,
  hours: [HourId],
  solar: [Int],
  tolerance: F32,
  edit trust: Trust,
) -> List<Estimate> {
  claim result.size == hours.size and every i, estimate in result { estimate.hour == hours[i] }
  claim trust.holds == (old trust.holds and are_estimates(study, result, solar))
  tested claim every some_hours in result.chunks(year.lanes) {
    outcomes = study.solve(year.group(some_hours.map(estimate => estimate.hour)), solar)
    every lane, estimate in some_hours { estimate.allows(outcomes[lane]) }
  }

  found = rough.estimates(study.circuit, study.walk, study.year, hours, solar, tolerance)
  trust.holds = proof_only(trust.holds and are_estimates(study, found, solar))
  found
}

spec data AnySolar { kw: [Int] }

// The hours that aren't suspected pass with any solar in the range.
pub spec fn are_suspects(study: Study, hours: [HourId], range: Range, suspected: [HourId]) -> Bool {
  opaque

  every solar: AnySolar {
    if range.covers(solar.kw) {
      every hour in hours { suspected.has(hour) or not study.fails_in(hour, solar.kw) }
    }
  }
}

pub proof fn others_pass(
  study: Study,
  hours: [HourId],
  range: Range,
  suspected: [HourId],
  solar: [Int],
) {
  claim if are_suspects(study, hours, range, suspected) and range.covers(solar) {
    every hour in hours { suspected.has(hour) or not study.fails_in(hour, solar) }
  }

  spec chosen = AnySolar { kw: solar }
  prove range.covers(chosen.kw) == range.covers(solar)
  unfold are_suspects(study, hours, range, suspected)
}

// Returns those of `hours` that may fail with some solar in the range, with the likeliest first.
pub fn suspects(study: Study, hours: [HourId], range: Range, edit trust: Trust) -> List<HourId> {
  claim trust.holds == (old trust.holds and are_suspects(study, hours, range, result))
  tested claim passes_at_corners(study, hours.filter(hour => not result.has(hour)), range)

  found = screen.suspects(study.circuit, study.walk, study.year, hours, range)
  trust.holds = proof_only(trust.holds and are_suspects(study, hours, range, found))
  found
}

// This is only for the tested claim.
fn passes_at_corners(study: Study, hours: [HourId], range: Range) -> Bool {
  var corners: List<List<Int>> = [range.least, range.most]
  if range.extra.find_last_where(kw => kw > 0) is some(node) {
    corners.push(with_added(range.most, node, range.extra[node]))
  }

  year.groups(hours).all(group => corners.all(solar => study.passes(group, solar)))
}
