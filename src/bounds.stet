// All that the proofs take on trust: that each bound which a run used agrees with the solver.
//
// Why the bounds hold is numerical analysis, which is argued in their modules' comments and only
// tested. Other modules get them from here, where a `Trust` notes whether each one was right.
import ./rough { Estimate }
import ./study { Study }
import ./year { HourId }

// `holds` is true if every bound that was noted here was right. Only proofs can read it.
pub type Trust { pub readonly holds: ProofOnly<Bool> }

pub fn Trust.new() -> Trust {
  claim result.holds

  Trust { holds: proof_only(true) }
}

pub inline fn Trust.add(edit self, other: Trust) {
  claim @holds == (old @holds and other.holds)

  @holds = proof_only(@holds and other.holds)
}

// An hour that has bounds converges, to values within them.
pub spec fn are_estimates(study: Study, estimated: [Estimate], solar: [Int]) -> Bool {
  every estimate in estimated { estimate.allows(study.outcome(estimate.hour, solar)) }
}

pub fn estimates(
  study: Study,
  hours: [HourId],
  solar: [Int],
  tolerance: F32,
  edit trust: Trust,
) -> List<Estimate> {
  claim result.size == hours.size and every i, estimate in result { estimate.hour == hours[i] }
  claim trust.holds == (old trust.holds and are_estimates(study, result, solar))
  tested claim every some_hours in result.chunks(year.lanes) {
    outcomes = study.solve(year.group(some_hours.map(estimate => estimate.hour)), solar)
    every lane, estimate in some_hours { estimate.allows(outcomes[lane]) }
  }

  found = rough.estimates(study.circuit, study.walk, study.year, hours, solar, tolerance)
  trust.holds = proof_only(trust.holds and are_estimates(study, found, solar))
  found
}
