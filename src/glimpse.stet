// Reads what a trial breaks off the bounds, where they're so tight that flow.stet could only give
// the same limit, node and printed figure. That saves solving the whole network for each refusal.
import ./beyond { Blurred }
import ./circuit { Circuit }
import ./flow { Extreme }
import ./grid { NodeId, substation }
import ./limits { Cause, Limits }
import ./probe { Trace }
import ./sketch { Entry, Sketch }
import ./study { Breach, Study }
import ./year { HourId }

// Something is from `least` to `most` beyond its limit, as `Limits.excess` measures it. `cause` is
// none if it isn't clear what, or how the report would show it.
pub data Glimpse { least: F64, most: F64, cause: Cause? }

// An hour that may fail, and how, if that's known.
pub data Failure { hour: HourId, glimpse: Glimpse? }

// Any cause that's given is what the solver finds in that hour.
pub spec fn is_true(study: Study, failure: Failure, solar: [Int]) -> Bool {
  cause = failure.glimpse?.cause else return true
  study.has_rounded_breach(Breach { hour: failure.hour, cause }, solar)
}

pub spec fn are_true(study: Study, failures: [Failure], solar: [Int]) -> Bool {
  every failure in failures { is_true(study, failure, solar) }
}

// Returns what `Study.worst_breach` would, with its cause rounded, if that's clear.
// One of the hours has to fail.
pub fn worst_breach(failures: [Failure]) -> Breach? {
  claim if result is some(worst) {
    any failure in failures {
      failure.hour == worst.hour and identical(failure.glimpse?.cause, some(worst.cause))
    }
  }

  var glimpses = List<Glimpse>()
  for failure in failures { glimpses.push(try failure.glimpse) }

  position = try furthest(glimpses)
  Breach { hour: failures[position].hour, cause: try glimpses[position].cause }
}

// Returns the one that's sure to be further beyond its limit than all the others.
fn furthest(glimpses: [Glimpse]) -> Size? {
  best = try glimpses.find_max_by(glimpse => glimpse.least)
  if glimpses.count(glimpse => glimpse.most >= glimpses[best].least) == 1 { best } else { none }
}

// A node's squared voltage in one lane.
data Level { value: F64, error: F64 }

// A limit that may be broken, with the least and the most that its value may be.
data Candidate { least: Cause, most: Cause }

// With more limits than this in doubt, solving is quicker.
const most_candidates = 64

// Looks at a lane that fails with the traced trial. It goes only into limbs that may break a limit.
pub fn of(study: Study, drawn: Sketch, traced: Trace, lane: Size) -> Glimpse? {
  network = study.circuit
  source = drawn.entries[substation].voltage[lane]
  stress_limit = circuit.max_stress * min(network.lowest_floor, source)
  var candidates = List<Candidate>()
  var waiting: List<(NodeId, Level)> = [(substation, Level { value: source, error: network.slack })]
  while waiting.pop() is some((parent, above)) {
    (first, end) = network.children(parent)
    for node in first..end {
      depth = network.links[node].depth
      is_traced = traced.nodes.get(depth) == node
      entry = if is_traced { traced.entries[depth] } else { drawn.entries[node] }
      bounds = entry.limb.beyond
      if not bounds.stress[lane] < stress_limit { return none }

      offset = above.value - entry.limb.above.value[lane]
      unknown = above.error + entry.limb.above.error[lane]
      distance = offset.abs() + unknown
      blur = bounds.voltage_slope[lane] * distance
      excess = max(above.value + bounds.top.most[lane], bounds.bottom.most[lane] - above.value)
      if excess + above.error + blur < 0.0 { continue }

      level = Level { value: entry.voltage[lane] + offset, error: unknown + blur }
      if not add_voltage(network, node, level, edit candidates) { return none }
      trial = if is_traced { traced.trial } else { beyond.exactly_zero }
      add_loading(
        network,
        node,
        power(network, entry, trial, lane, distance),
        above,
        edit candidates,
      )
      if candidates.size > most_candidates { return none }
      waiting.push((node, level))
    }
  }

  summed_up(study.limits, candidates)
}

// Returns false if the voltage may be so far out that the bounds don't hold for it.
fn add_voltage(
  network: Circuit,
  node: NodeId,
  level: Level,
  edit candidates: List<Candidate>,
) -> Bool {
  link = network.links[node]
  (low, high) = (level.value - level.error, level.value + level.error)
  if not (low > link.floor * circuit.under and high < link.ceiling * circuit.over) { return false }

  lowest = Extreme { value: low.sqrt() * link.scale, node }
  highest = Extreme { value: high.sqrt() * link.scale, node }
  if high >= link.ceiling {
    candidates.push(Candidate { least: :high_voltage(lowest), most: :high_voltage(highest) })
  }

  if low <= link.floor {
    candidates.push(Candidate { least: :low_voltage(highest), most: :low_voltage(lowest) })
  }

  true
}

// The least and the most that the square of the power into a limb may be.
fn power(network: Circuit, entry: Entry, trial: Blurred, lane: Size, distance: F64) -> (F64, F64) {
  bounds = entry.limb.beyond
  gross = bounds.gross[lane] + trial.value[lane] + trial.error[lane]
  shared = bounds.power_slope[lane] * distance + gross * (network.stray + network.current_stray)
  (kw, kvar) = ((bounds.kw.value[lane] - trial.value[lane]).abs(), bounds.kvar.value[lane].abs())
  (kw_error, kvar_error) =
    (bounds.kw.error[lane] + trial.error[lane] + shared, bounds.kvar.error[lane] + shared)
  (
    max(kw - kw_error, 0.0).powi(2) + max(kvar - kvar_error, 0.0).powi(2),
    (kw + kw_error).powi(2) + (kvar + kvar_error).powi(2),
  )
}

fn add_loading(
  network: Circuit,
  node: NodeId,
  squares: (F64, F64),
  above: Level,
  edit candidates: List<Candidate>,
) {
  link = network.links[node]
  (least, most) = (squares.0 / (above.value + above.error), squares.1 / (above.value - above.error))
  if most * link.per_capacity < 1.0 { return }
  candidates.push(Candidate {
    least: :overload(Extreme { value: least.sqrt() / link.rating, node }),
    most: :overload(Extreme { value: most.sqrt() / link.rating, node }),
  })
}

fn summed_up(allowed: Limits, candidates: [Candidate]) -> Glimpse? {
  all = candidates.map(candidate => Glimpse {
    least: allowed.excess(candidate.least),
    most: allowed.excess(candidate.most),
    cause: candidate.least.rounded(),
  })

  is_clear = furthest(all) is some(best) and all[best].cause == candidates[best].most.rounded()
  greatest = try all.max_by(glimpse => glimpse.least)
  most = try all.map(glimpse => glimpse.most).max()
  Glimpse { least: greatest.least, most, cause: if is_clear { greatest.cause } else { none } }
}
