// Takes the route of search.stet for the streets that finding.stet can't settle.
//
// They go around the sunny groups together, so that one sketch of a group serves them all. A probe
// then decides most of the sizes that the search tries, and only the close calls are solved.
part proofs/laps

import parallel
import ./bounds { Trust }
import ./finding { Sizing }
import ./glimpse { Failure }
import ./grid { NodeId }
import ./probe { Probe, all_lanes }
import ./roofs { Roof }
import ./search { Fit, Kilowatts, max_kilowatts, plus, with_added }
import ./sketch { Sketch }
import ./streets { advance, sizes_by_node }
import ./study { Study }
import ./year { Group, HourId, Lane, lanes }

// How many groups are sketched at once.
const wave_groups = 4

// A probe of a whole street is only a shortcut, so it gets fewer sweeps than one of a node.
const sweeps_for_street = 2
const sweeps_for_node = 4

// If the bounds clear nothing, listing every hour for every street would take too much memory.
const most_listed = 256

// How far one street has got. `passed` has the positions in `Study.sunny` of the groups that have
// passed at its size. `doubtful` has their hours that may fail with one more kilowatt at the
// weakest.
data Runner {
  nodes: List<NodeId>,
  fit: Fit = Fit { kw: max_kilowatts, weakest: none },
  passed: Set<Size> = Set(),
  doubtful: List<HourId> = [],
  trust: Trust,
}

// Each fit is what `search.largest_fit` would return for a street's room.
pub fn sizings(
  study: Study,
  solar: [Int],
  streets: [List<NodeId>],
  edit trust: Trust,
) -> List<Sizing> {
  proved require solar.size == study.network.nodes.size
  claim result.size == streets.size
  claim if trust.holds {
    old trust.holds and every i, sized in result { sized.is_room(study, solar, streets[i]) }
  }

  if streets.is_empty() { return [] }

  var runners = streets.map(nodes => Runner { nodes, trust: Trust() })

  // The screen would clear little at the ceiling, and the brightest group gets near the answers.
  run_wave(study, solar, [0], edit runners)
  doubtful = doubtful_groups(study, solar, runners, edit trust)
  spec screened = runners
  while not have_passed(runners, doubtful) {
    invariant all_follow(study, solar, runners, screened)

    for wave in doubtful.chunks(wave_groups) {
      if not have_passed(runners, wave) { run_wave(study, solar, wave, edit runners) }
    }
  }

  spec before = trust
  for done, runner in runners {
    invariant if trust.holds {
      before.holds and every earlier in runners[..done] { earlier.trust.holds }
    }

    trust.add(runner.trust)
  }

  prove every runner in runners {
    not trust.holds or every hours in study.sunny { runner.passes(study, solar, hours) }
  }

  runners.map(runner => runner.sizing(study))
}

fn Runner.sizing(self, study: Study) -> Sizing {
  claim result.fit == @fit and every failure in result.failures else [] { failure.glimpse is none }

  hours = @doubtful.filter(hour => study.distinct_hours.has(hour))
  if hours.size > most_listed { return Sizing { fit: @fit, failures: none } }
  Sizing { fit: @fit, failures: hours.map(hour => Failure { hour, glimpse: none }) }
}

fn have_passed(runners: [Runner], positions: [Size]) -> Bool {
  runners.all(runner => positions.all(position => runner.passed.has(position)))
}

// Returns the groups that may fail with up to one more kilowatt than a street has now.
fn doubtful_groups(study: Study, solar: [Int], runners: [Runner], edit trust: Trust) -> List<Size> {
  proved require solar.size == study.network.nodes.size
  claim if trust.holds {
    old trust.holds and every runner in runners { runner.is_screened(study, solar, result) }
  }

  next_sizes = runners.map(runner => runner.fit.kw + 1)
  extra = sizes_by_node(study, runners.map(runner => runner.nodes), next_sizes)
  suspected = bounds.suspects_with_extra(study, study.sunny_hours, solar, extra, edit trust)
  groups_with(study, Set.of(suspected))
}

// Returns the positions of the sunny groups that have any of these hours.
fn groups_with(study: Study, hours: Set<HourId>) -> List<Size> {
  claim every position, members in study.sunny {
    result.has(position) or every hour in members { not hours.has(hour) }
  }

  all = List<Size>.filled_by(study.sunny.size, position => position)
  all.filter(position => study.sunny[position].any(hour => hours.has(hour)))
}

fn run_wave(study: Study, solar: [Int], wave: [Size], edit runners: [Runner]) {
  proved require every runner in runners { runner.is_sound(study, solar) }
  claim all_follow(study, solar, runners, old runners)

  sketches = parallel.map(wave, position => Sketch(study, study.sunny[position], solar))
  earlier = copy runners
  advance(study, edit runners, (at, edit tool) => {
    earlier[at].after_wave(study, solar, wave, sketches, edit tool)
  })
}

// There's a sketch of each group in the wave. `_solar` is only for the claims.
fn Runner.after_wave(
  self,
  study: Study,
  _solar: [Int],
  wave: [Size],
  sketches: [Sketch],
  edit tool: Probe,
) -> Runner {
  proved require @is_sound(study, _solar) and are_drawn(study, _solar, wave, sketches)
  claim result.follows(self) and result.is_sound(study, _solar)

  var runner = copy self
  for i, position in wave {
    if not runner.passed.has(position) { runner.pass(study, sketches[i], position, edit tool) }
  }

  runner
}

// Shrinks the size until the sketch's group passes with it.
fn Runner.pass(edit self, study: Study, drawn: Sketch, position: Size, edit tool: Probe) {
  proved require @is_sound(study, drawn.solar)
  proved require position < study.sunny.size and drawn.hours == study.sunny[position]
  claim @follows(old self) and @is_sound(study, drawn.solar)

  while @shrink(study, drawn, edit tool) {
    @passed.clear()
    @doubtful.clear()
  }

  @passed.add(position)
  weakest = @fit.weakest else return
  tool.aim(study.circuit, drawn, [weakest])
  kw = @fit.kw + 1
  verdict = bounds.verdict(study, drawn, kw, kw, sweeps_for_node, edit tool, edit @trust)
  for lane, hour in drawn.hours {
    if not probe.has(verdict.passing, lane) { _ = @doubtful.push_unique(hour) }
  }
}

// Tries the group at each node, as `search.after_group` does. Returns whether the size changed.
fn Runner.shrink(edit self, study: Study, drawn: Sketch, edit tool: Probe) -> Bool {
  claim @follows(old self) and identical(@passed, old @passed)
  claim if @trust.holds and (old self).is_explained(study, drawn.solar) {
    @is_explained(study, drawn.solar)
  }

  claim result
    or (@fit.kw == old @fit.kw and (not @trust.holds or @passes(study, drawn.solar, drawn.hours)))

  before = @fit.kw
  if before == 0 { return false }
  tool.aim(study.circuit, drawn, @nodes)
  whole = bounds.verdict(study, drawn, before, before, sweeps_for_street, edit tool, edit @trust)
  if whole.passing == all_lanes { return false }

  var next: Size = 0
  while @fit.kw > 0 {
    invariant @follows(old self) and (next == 0 or @fit.kw < before)
    invariant if @trust.holds and (old self).is_explained(study, drawn.solar) {
      @is_explained(study, drawn.solar)
    }

    trials = @nodes[next..].map(node => Roof { node, kw: @fit.kw })
    at = first_failure(study, drawn, trials, edit tool, edit @trust) else break
    @fit = Fit {
      kw: largest_below(study, drawn, trials[at], edit tool, edit @trust),
      weakest: trials[at].node,
    }

    next += at + 1
  }

  @fit.kw < before
}

// Returns what `search.largest_below` would.
fn largest_below(
  study: Study,
  drawn: Sketch,
  too_large: Roof,
  edit tool: Probe,
  edit trust: Trust,
) -> Kilowatts {
  proved require too_large.kw > 0
  claim result < too_large.kw
  claim if trust.holds { old trust.holds }
  claim if trust.holds and not passes_trial(study, drawn, too_large) {
    not search.can_fit(study, drawn.hours, drawn.solar, too_large.node, result + 1)
  }

  var low: Kilowatts = 0, high = too_large.kw
  while high - low > 1 {
    invariant low < high <= too_large.kw and (old trust.holds or not trust.holds)
    invariant if trust.holds and not passes_trial(study, drawn, too_large) {
      not search.can_fit(study, drawn.hours, drawn.solar, too_large.node, high)
    }

    // These are the sizes that it goes on to try, for as long as they pass.
    var trials = List<Roof>(), kw = low
    while high - kw > 1 {
      invariant low <= kw < high and every i, trial in trials {
        trial.node == too_large.node
          and low < trial.kw <= kw
          and (i == 0 or trials[i - 1].kw < trial.kw)
      }

      kw = search.next_size(kw, high)
      trials.push(Roof { ..too_large, kw })
    }

    at = first_failure(study, drawn, trials, edit tool, edit trust) else return kw
    if at > 0 { low = trials[at - 1].kw }
    high = trials[at].kw
  }

  low
}

// An hour that's too close to call, with the trial at a position.
data CloseCall { position: Size, hour: HourId }

// Returns the first of some trials that fails in the sketch's hours. A trial seldom has more than
// one close call, so those of several are solved side by side.
fn first_failure(
  study: Study,
  drawn: Sketch,
  trials: [Roof],
  edit tool: Probe,
  edit trust: Trust,
) -> Size? {
  claim if result is some(at) { at < trials.size }
  claim if trust.holds {
    old trust.holds
      and if result is some(at) {
        not passes_trial(study, drawn, trials[at])
      } else {
        every trial in trials { passes_trial(study, drawn, trial) }
      }
  }

  var calls = List<CloseCall>()
  for position, trial in trials {
    invariant position == 0 or tool.targets == [trials[position - 1].node]
    invariant every call in calls { call.position < position and drawn.hours.has(call.hour) }
    invariant if trust.holds {
      old trust.holds and every at in 0..position {
        every hour in drawn.hours {
          call = CloseCall { position: at, hour }
          calls.has(call) or not call.is_failing(study, drawn.solar, trials)
        }
      }
    }

    if position == 0 or trial.node != trials[position - 1].node {
      tool.aim(study.circuit, drawn, [trial.node])
    }

    verdict =
      bounds.verdict(study, drawn, trial.kw, trial.kw, sweeps_for_node, edit tool, edit trust)
    if verdict.failing != 0 {
      return first_solved_failure(study, drawn.solar, trials, calls) else position
    }

    close = List<Lane>
      .filled_by(lanes, lane => lane)
      .filter(lane => not probe.has(verdict.passing, lane))
      .map(lane => CloseCall { position, hour: drawn.hours[lane] })
    if calls.size + close.size > lanes {
      if first_solved_failure(study, drawn.solar, trials, calls) is some(at) { return at }
      calls.clear()
    }

    calls.append(close)
  }

  first_solved_failure(study, drawn.solar, trials, calls)
}

fn first_solved_failure(study: Study, solar: [Int], trials: [Roof], calls: [CloseCall]) -> Size? {
  claim if result is some(at) {
    any call in calls {
      call.position == at and call.is_failing(study, solar, trials)
    }
  } else {
    every call in calls { not call.is_failing(study, solar, trials) }
  }

  if calls.is_empty() { return none }
  hours = study.solve_trials(calls.map(call => call.hour), i => {
    trial = trials[calls[i].position]
    with_added(solar, trial.node, trial.kw)
  })

  prove every i, call in calls {
    call.is_failing(study, solar, trials) == not study.limits.allow(hours[i].outcome)
  }

  calls[try hours.find_where(solved => not study.limits.allow(solved.outcome))].position
}
