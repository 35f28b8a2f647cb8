// All that the proofs take on trust: that each bound which a run used agrees with the solver.
//
// Why the bounds hold is numerical analysis, which is argued in their modules' comments and only
// tested. Other modules get them from here, where a `Trust` notes whether each one was right.
import ./glimpse { Failure, Glimpse }
import ./grid { NodeId }
import ./probe { Lanes, Probe, Verdict }
import ./rough { Estimate }
import ./screen { Range }
import ./search { plus, with_added }
import ./sketch { Sketch }
import ./study { Study }
import ./year { HourId, lanes }

// `holds` is true if every bound that was noted here was right. Only proofs can read it.
pub type Trust { pub readonly holds: ProofOnly<Bool> }

pub fn Trust.new() -> Trust {
  claim result.holds

  Trust { holds: proof_only(true) }
}

pub inline fn Trust.add(edit self, other: Trust) {
  claim @holds == (old @holds and other.holds)

  @holds = proof_only(@holds and other.holds)
}

// An hour that has bounds converges, to values within them.
pub spec fn are_estimates(study: Study, estimated: [Estimate], solar: [Int]) -> Bool {
  every estimate in estimated { estimate.allows(study.outcome(estimate.hour, solar)) }
}

pub fn estimates(
  study: Study,
  hours: [HourId],
  solar: [Int],
  tolerance: F32,
  edit trust: Trust,
) -> List<Estimate> {
  claim result.size == hours.size and every i, estimate in result { estimate.hour == hours[i] }
  claim trust.holds == (old trust.holds and are_estimates(study, result, solar))
  tested claim every some_hours in result.chunks(year.lanes) {
    outcomes = study.solve(year.group(some_hours.map(estimate => estimate.hour)), solar)
    every lane, estimate in some_hours { estimate.allows(outcomes[lane]) }
  }

  found = rough.estimates(study.circuit, study.walk, study.year, hours, solar, tolerance)
  trust.holds = proof_only(trust.holds and are_estimates(study, found, solar))
  found
}

spec data AnySolar { kw: [Int] }

// The hours that aren't suspected pass with any solar in the range.
pub spec fn are_suspects(study: Study, hours: [HourId], range: Range, suspected: [HourId]) -> Bool {
  opaque

  every solar: AnySolar {
    if range.covers(solar.kw) {
      every hour in hours { suspected.has(hour) or not study.fails_in(hour, solar.kw) }
    }
  }
}

pub proof fn others_pass(
  study: Study,
  hours: [HourId],
  range: Range,
  suspected: [HourId],
  solar: [Int],
) {
  claim if are_suspects(study, hours, range, suspected) and range.covers(solar) {
    every hour in hours { suspected.has(hour) or not study.fails_in(hour, solar) }
  }
}

// Returns those of `hours` that may fail with some solar in the range, with the likeliest first.
pub fn suspects(study: Study, hours: [HourId], range: Range, edit trust: Trust) -> List<HourId> {
  claim every hour in result { hours.has(hour) }
  claim trust.holds == (old trust.holds and are_suspects(study, hours, range, result))
  tested claim passes_at_corners(study, hours.filter(hour => not result.has(hour)), range)

  found = screen.suspects(study.circuit, study.walk, study.year, hours, range)
  trust.holds = proof_only(trust.holds and are_suspects(study, hours, range, found))
  found
}

// Returns those of `hours` that may fail with `solar`, and up to its `extra` at any one node.
pub fn suspects_with_extra(
  study: Study,
  hours: [HourId],
  solar: [Int],
  take extra: List<Int>,
  edit trust: Trust,
) -> List<HourId> {
  proved require solar.size == extra.size and every kw in extra { kw >= 0 }
  claim if trust.holds {
    old trust.holds and every node, top in old extra {
      every kw in 1..top + 1 {
        every hour in hours {
          result.has(hour) or not study.fails_in(hour, plus(solar, node, kw))
        }
      }
    }
  }

  range = Range { least: solar, most: solar, extra }
  left = suspects(study, hours, range, edit trust)
  prove every node, top in range.extra {
    every kw in 1..top + 1 {
      not trust.holds or every hour in hours {
        left.has(hour) or not study.fails_in(hour, plus(solar, node, kw))
      }
    }
  } by {
    // The range covers each size up to the top, at any one node.
    others_pass(study, hours, range, left, plus(solar, node, kw))
  }

  left
}

// This is only for the tested claim.
fn passes_at_corners(study: Study, hours: [HourId], range: Range) -> Bool {
  var corners: List<List<Int>> = [range.least, range.most]
  if range.extra.find_last_where(kw => kw > 0) is some(node) {
    corners.push(with_added(range.most, node, range.extra[node]))
  }

  year.groups(hours).all(group => corners.all(solar => study.passes(group, solar)))
}

// The solver agrees with a verdict, in each hour that it decides.
pub spec fn agrees(study: Study, drawn: Sketch, judged: Verdict, node: NodeId, kw: Int) -> Bool {
  every lane in 0..lanes {
    is_failing = study.fails_in(drawn.hours[lane], plus(drawn.solar, node, kw))
    not probe.has(if is_failing { judged.passing } else { judged.failing }, lane)
  }
}

pub spec fn is_verdict(
  study: Study,
  drawn: Sketch,
  judged: Verdict,
  nodes: [NodeId],
  least: Int,
  most: Int,
) -> Bool {
  every node in nodes {
    every kw in least..most + 1 { agrees(study, drawn, judged, node, kw) }
  }
}

// Tries every size from `least` to `most` kilowatts, at any one of the probe's targets.
pub fn verdict(
  study: Study,
  drawn: Sketch,
  least: Int,
  most: Int,
  sweeps: Int,
  edit tool: Probe,
  edit trust: Trust,
) -> Verdict {
  claim tool.targets == old tool.targets
  claim trust.holds
    == (old trust.holds and is_verdict(study, drawn, result, tool.targets, least, most))
  tested claim every node in tool.targets {
    solver_agrees(study, drawn, result, node, least)
      and solver_agrees(study, drawn, result, node, most)
  }

  found = tool.judge(study.circuit, drawn, least, most, sweeps)
  trust.holds =
    proof_only(trust.holds and is_verdict(study, drawn, found, tool.targets, least, most))
  found
}

// This is only for the tested claim.
fn solver_agrees(study: Study, drawn: Sketch, judged: Verdict, node: NodeId, kw: Int) -> Bool {
  claim result == agrees(study, drawn, judged, node, kw)

  outcomes = study.solve(drawn.hours, with_added(drawn.solar, node, kw))
  every lane in 0..lanes {
    not probe.has(
      if study.limits.allow(outcomes[lane]) { judged.failing } else { judged.passing },
      lane,
    )
  }
}

pub spec fn are_glimpses(study: Study, drawn: Sketch, seen: [Glimpse?], solar: [Int]) -> Bool {
  seen.size == lanes and every lane, hour in drawn.hours {
    glimpse.is_true(study, Failure { hour, glimpse: seen[lane] }, solar)
  }
}

// Looks at what `kw` breaks at the probe's one target, in each of the lanes that fail with it. An
// hour that's in several lanes is looked at in the first.
pub fn glimpses(
  study: Study,
  drawn: Sketch,
  kw: Int,
  failing: Lanes,
  tool: Probe,
  edit trust: Trust,
) -> List<Glimpse?> {
  require tool.targets.size == 1
  claim result.size == lanes
  claim trust.holds
    == (old trust.holds
      and are_glimpses(study, drawn, result, plus(drawn.solar, tool.targets[0], kw)))
  tested claim every lane, outcome in study.solve(
    drawn.hours,
    with_added(drawn.solar, tool.targets[0], kw),
  ) {
    if result[lane]?.cause is some(cause) {
      identical(study.limits.cause(outcome)?.rounded(), some(cause))
    }
  }

  traced = tool.trace(study.circuit, drawn, kw)
  seen = List.filled_by(lanes, lane => {
    is_wanted = probe.has(failing, lane) and drawn.hours.find(drawn.hours[lane]) == lane
    if is_wanted { glimpse.of(study, drawn, traced, lane) } else { none }
  })

  trust.holds = proof_only(
    trust.holds and are_glimpses(study, drawn, seen, plus(drawn.solar, tool.targets[0], kw))
  )
  seen
}
