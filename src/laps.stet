// Takes the route of search.stet for many streets at once, as retrace.stet does for one.
//
// They go around the sunny groups together, so that one sketch of a group serves them all. A probe
// then decides most of the sizes that the search tries, and only the close calls are solved.
import parallel
import ./bounds { Trust }
import ./finding { Sizing }
import ./glimpse { Failure }
import ./grid { NodeId }
import ./probe { Probe, all_lanes }
import ./roofs { Roof }
import ./screen { Range }
import ./search { Fit, Kilowatts, max_kilowatts, with_added }
import ./sketch { Sketch }
import ./study { Study }
import ./year { HourId, group, lanes }

// How many groups are sketched at once, and how many jobs the streets are shared among.
const wave_groups = 4
const jobs = 32

// A probe of a whole street is only a shortcut, so it gets fewer sweeps than one of a node.
const sweeps_for_street = 2
const sweeps_for_node = 4

// If the bounds clear nothing, listing every hour for every street would take too much memory.
const most_listed = 256

// How far one street has got. `passed` has the positions in `Study.sunny` of the groups that have
// passed at its size. `doubtful` has their hours that may fail with one more kilowatt at the
// weakest.
data Runner {
  nodes: List<NodeId>,
  fit: Fit = Fit { kw: max_kilowatts, weakest: none },
  passed: Set<Size> = Set(),
  doubtful: List<HourId> = [],
  trust: Trust,
}

// Each fit is what `search.largest_fit` would return for a street's room.
pub fn sizings(
  study: Study,
  solar: [Int],
  streets: [List<NodeId>],
  edit trust: Trust,
) -> List<Sizing> {
  var runners = streets.map(nodes => Runner { nodes, trust: Trust() })

  // The screen would clear little at the ceiling, and the brightest group gets near the answers.
  run_wave(study, solar, [0], edit runners)
  doubtful = doubtful_groups(study, solar, runners, edit trust)
  while not have_passed(runners, doubtful) {
    for wave in doubtful.chunks(wave_groups) {
      if not have_passed(runners, wave) { run_wave(study, solar, wave, edit runners) }
    }
  }

  for runner in runners { trust.add(runner.trust) }
  runners.map(runner => runner.sizing(study))
}

fn Runner.sizing(self, study: Study) -> Sizing {
  hours = @doubtful.filter(hour => study.distinct_hours.has(hour))
  if hours.size > most_listed { return Sizing { fit: @fit, failures: none } }
  Sizing { fit: @fit, failures: hours.map(hour => Failure { hour, glimpse: none }) }
}

fn have_passed(runners: [Runner], positions: [Size]) -> Bool {
  runners.all(runner => positions.all(position => runner.passed.has(position)))
}

// Returns the groups that may fail with up to one more kilowatt than a street has now.
fn doubtful_groups(study: Study, solar: [Int], runners: [Runner], edit trust: Trust) -> List<Size> {
  var extra = study.no_solar()
  for runner in runners {
    for node in runner.nodes { extra[node] = max(extra[node], runner.fit.kw + 1) }
  }

  range = Range { least: solar, most: solar, extra }
  suspected = Set.of(bounds.suspects(study, study.sunny_hours, range, edit trust))
  List<Size>
    .filled_by(study.sunny.size, i => i)
    .filter(i => study.sunny[i].any(hour => suspected.has(hour)))
}

fn run_wave(study: Study, solar: [Int], wave: [Size], edit runners: [Runner]) {
  sketches = parallel.map(wave, position => Sketch(study, study.sunny[position], solar))
  runners.parallel_chunks(runners.size.ceil_div(jobs), (_, edit part) => {
    var tool = Probe(study.circuit)
    for edit runner in part {
      for i, position in wave {
        if not runner.passed.has(position) { runner.pass(study, sketches[i], position, edit tool) }
      }
    }
  })
}

// Shrinks the size until the sketch's group passes with it.
fn Runner.pass(edit self, study: Study, drawn: Sketch, position: Size, edit tool: Probe) {
  while @shrink(study, drawn, edit tool) {
    @passed.clear()
    @doubtful.clear()
  }

  @passed.add(position)
  weakest = @fit.weakest else return
  tool.aim(study.circuit, drawn, [weakest])
  kw = @fit.kw + 1
  verdict = bounds.verdict(study, drawn, kw, kw, sweeps_for_node, edit tool, edit @trust)
  for lane, hour in drawn.hours {
    if not probe.has(verdict.passing, lane) { _ = @doubtful.push_unique(hour) }
  }
}

// Gives each node its turn, as `search.after_turn` does. Returns whether the size changed.
fn Runner.shrink(edit self, study: Study, drawn: Sketch, edit tool: Probe) -> Bool {
  before = @fit.kw
  if before == 0 { return false }
  tool.aim(study.circuit, drawn, @nodes)
  whole = bounds.verdict(study, drawn, before, before, sweeps_for_street, edit tool, edit @trust)
  if whole.passing == all_lanes { return false }

  var next: Size = 0
  while @fit.kw > 0 {
    trials = @nodes[next..].map(node => Roof { node, kw: @fit.kw })
    at = first_failure(study, drawn, trials, edit tool, edit @trust) else break
    @fit = Fit {
      kw: largest_below(study, drawn, trials[at], edit tool, edit @trust),
      weakest: trials[at].node,
    }

    next += at + 1
  }

  @fit.kw < before
}

// Returns what `search.largest_below` would.
fn largest_below(
  study: Study,
  drawn: Sketch,
  too_large: Roof,
  edit tool: Probe,
  edit trust: Trust,
) -> Kilowatts {
  var low: Kilowatts = 0, high = too_large.kw
  while high - low > 1 {
    // These are the sizes that it goes on to try, for as long as they pass.
    var trials = List<Roof>(), kw = low
    while high - kw > 1 {
      kw = search.next_size(kw, high)
      trials.push(Roof { ..too_large, kw })
    }

    at = first_failure(study, drawn, trials, edit tool, edit trust) else return kw
    if at > 0 { low = trials[at - 1].kw }
    high = trials[at].kw
  }

  low
}

// An hour that's too close to call, with the trial at a position.
data CloseCall { position: Size, hour: HourId }

// Returns the first of some trials that fails in the sketch's hours. A trial seldom has more than
// one close call, so those of several are solved side by side.
fn first_failure(
  study: Study,
  drawn: Sketch,
  trials: [Roof],
  edit tool: Probe,
  edit trust: Trust,
) -> Size? {
  var calls = List<CloseCall>()
  for position, trial in trials {
    if position == 0 or trial.node != trials[position - 1].node {
      tool.aim(study.circuit, drawn, [trial.node])
    }

    verdict =
      bounds.verdict(study, drawn, trial.kw, trial.kw, sweeps_for_node, edit tool, edit trust)
    if verdict.failing != 0 {
      return first_solved_failure(study, drawn.solar, trials, calls) else position
    }

    if calls.size + (~verdict.passing).count_ones() > lanes {
      if first_solved_failure(study, drawn.solar, trials, calls) is some(at) { return at }
      calls.clear()
    }

    for lane, hour in drawn.hours {
      if not probe.has(verdict.passing, lane) { calls.push(CloseCall { position, hour }) }
    }
  }

  first_solved_failure(study, drawn.solar, trials, calls)
}

fn first_solved_failure(study: Study, solar: [Int], trials: [Roof], calls: [CloseCall]) -> Size? {
  if calls.is_empty() { return none }
  in_lanes = List.filled_by(lanes, lane => calls[min(lane, calls.size - 1)])
  outcomes = study.solve_each(
    group(in_lanes.map(call => call.hour)),
    in_lanes.map(call => with_added(solar, trials[call.position].node, trials[call.position].kw)),
  )

  in_lanes[try outcomes.find_where(outcome => not study.limits.allow(outcome))].position
}
