// Takes the route of search.stet for many streets at once, as retrace.stet does for one.
//
// They go around the sunny groups together, so that one sketch of a group serves them all. A probe
// then decides most of the sizes that the search tries, and only the close calls are solved.
import parallel
import ./bounds { Trust }
import ./finding { Sizing }
import ./glimpse { Failure }
import ./grid { NodeId }
import ./probe { Lanes, Probe, Verdict, all_lanes }
import ./screen { Range }
import ./search { Fit, Kilowatts, max_kilowatts, with_added }
import ./sketch { Sketch }
import ./study { Study }
import ./year { HourId }

// How many groups are sketched at once, and how many jobs the streets are shared among.
const wave_groups = 4
const jobs = 32

const sweeps = 4

// How far one street has got. `passed` has the positions in `Study.sunny` of the groups that have
// passed at its size, and `failing` has their hours that fail with one more kilowatt at the
// weakest.
data Runner {
  nodes: List<NodeId>,
  fit: Fit = Fit { kw: max_kilowatts, weakest: none },
  passed: Set<Size> = Set(),
  failing: List<HourId> = [],
  trust: Trust,
}

// Each fit is what `search.largest_fit` would return for a street's room.
pub fn sizings(
  study: Study,
  solar: [Int],
  streets: [List<NodeId>],
  edit trust: Trust,
) -> List<Sizing> {
  var runners = streets.map(nodes => Runner { nodes, trust: Trust() })

  // The screen would clear little at the ceiling, and the brightest group gets near the answers.
  run_wave(study, solar, [0], edit runners)
  doubtful = doubtful_groups(study, solar, runners, edit trust)
  while not have_passed(runners, doubtful) {
    for wave in doubtful.chunks(wave_groups) {
      if not have_passed(runners, wave) { run_wave(study, solar, wave, edit runners) }
    }
  }

  for runner in runners { trust.add(runner.trust) }
  runners.map(runner => Sizing {
    fit: runner.fit,
    failures: runner.failing
      .filter(hour => study.distinct_hours.has(hour))
      .map(hour => Failure { hour, glimpse: none }),
  })
}

fn have_passed(runners: [Runner], positions: [Size]) -> Bool {
  runners.all(runner => positions.all(position => runner.passed.has(position)))
}

// Returns the groups that may fail with up to one more kilowatt than a street has now.
fn doubtful_groups(study: Study, solar: [Int], runners: [Runner], edit trust: Trust) -> List<Size> {
  var extra = study.no_solar()
  for runner in runners {
    for node in runner.nodes { extra[node] = max(extra[node], runner.fit.kw + 1) }
  }

  range = Range { least: solar, most: solar, extra }
  suspected = Set.of(bounds.suspects(study, study.sunny_hours, range, edit trust))
  List<Size>
    .filled_by(study.sunny.size, i => i)
    .filter(i => study.sunny[i].any(hour => suspected.has(hour)))
}

fn run_wave(study: Study, solar: [Int], wave: [Size], edit runners: [Runner]) {
  sketches = parallel.map(wave, position => Sketch(study, study.sunny[position], solar))
  runners.parallel_chunks(runners.size.ceil_div(jobs), (_, edit part) => {
    var tool = Probe(study.circuit)
    for edit runner in part {
      for i, position in wave {
        if not runner.passed.has(position) { runner.pass(study, sketches[i], position, edit tool) }
      }
    }
  })
}

// Shrinks the size until the sketch's group passes with it.
fn Runner.pass(edit self, study: Study, drawn: Sketch, position: Size, edit tool: Probe) {
  while @shrink(study, drawn, edit tool) {
    @passed.clear()
    @failing.clear()
  }

  @passed.add(position)
  weakest = @fit.weakest else return
  tool.aim(study.circuit, drawn, [weakest])
  kw = @fit.kw + 1
  verdict = bounds.verdict(study, drawn, kw, kw, sweeps, edit tool, edit @trust)
  if (verdict.passing | verdict.failing) == all_lanes {
    for lane, hour in drawn.hours {
      if probe.has(verdict.failing, lane) { _ = @failing.push_unique(hour) }
    }
  } else {
    for lane, outcome in study.solve(drawn.hours, with_added(drawn.solar, weakest, kw)) {
      if not study.limits.allow(outcome) { _ = @failing.push_unique(drawn.hours[lane]) }
    }
  }
}

// Gives each node its turn, as `search.after_turn` does. Returns whether the size changed.
fn Runner.shrink(edit self, study: Study, drawn: Sketch, edit tool: Probe) -> Bool {
  before = @fit.kw
  if before == 0 { return false }
  tool.aim(study.circuit, drawn, @nodes)
  if bounds.verdict(study, drawn, before, before, 2, edit tool, edit @trust).passing == all_lanes {
    return false
  }

  for i in 0..@nodes.size {
    node = @nodes[i]
    tool.aim(study.circuit, drawn, [node])
    if @fit.kw == 0 or fits(study, drawn, @fit.kw, edit tool, edit @trust) { continue }
    var low: Kilowatts = 0, high = @fit.kw
    while high - low > 1 {
      kw = min(2 * low + 1, (low + high) / 2)
      if fits(study, drawn, kw, edit tool, edit @trust) { low = kw } else { high = kw }
    }

    @fit = Fit { kw: low, weakest: node }
  }

  @fit.kw < before
}

// Whether the sketch's group passes with `kw` at the probe's one target.
fn fits(study: Study, drawn: Sketch, kw: Int, edit tool: Probe, edit trust: Trust) -> Bool {
  verdict = bounds.verdict(study, drawn, kw, kw, sweeps, edit tool, edit trust)
  if verdict.failing != 0 { return false }
  verdict.passing == all_lanes
    or study.passes(drawn.hours, with_added(drawn.solar, tool.targets[0], kw))
}
