// Finds what search.stet would, from sketches of the few hours that matter.
//
// That search ends at a size that passes while the next one fails. On a very reactive line there
// can be several such sizes, and which it finds depends on its route. So this shows more: that
// every smaller size passes, and that the first group and node to fail go on failing at every
// larger size that it could try there. Then any route ends at the same place. Where it can't show
// that, the caller takes the search's own route, with retrace.stet or laps.stet.
part proofs/finding

import ./bounds { Trust }
import ./glimpse { Failure }
import ./grid { NodeId }
import ./probe { Lanes, Probe, all_lanes }
import ./search { Fit, Kilowatts, plus }
import ./sketch { Sketch }
import ./study { Study, repeats_pass, sun_decides }
import ./year { HourId, Lane, lanes }

// Why a sketch gave no answer. One that's worn may give one once it's refreshed.
pub type Doubt = worn | hopeless

// A stop on the search's route is a position in `Study.sunny`, and one in the list of nodes. The
// search comes to them in this order.
type Stop = (Size, Size)

// `size` is the least that has been found to fail, or the ceiling + 1. `failures` has every hour so
// far that fails at that size, and `stop` is the first to fail with it. Any glimpse is of the trial
// at that stop's node.
pub type Finding {
  pub readonly ceiling: Kilowatts,
  pub readonly size: Int,
  pub readonly failures: List<Failure> = [],
  pub readonly trust: Trust,
  stop: Stop = (0, 0),
  pub readonly lasts_to: Int,  // That stop also fails at every larger size up to this.
}

pub fn Finding.new(ceiling: Kilowatts) -> Finding {
  claim result.ceiling == ceiling and result.is_blank()

  Finding { ceiling, size: ceiling + 1, trust: Trust(), lasts_to: ceiling }
}

pub spec fn Finding.is_blank(self) -> Bool { @size == @ceiling + 1 and @failures.is_empty() }

// The size really fails, and so does each up to `lasts_to`. Any glimpse is true.
pub spec fn Finding.is_sound(self, study: Study, solar: [Int], nodes: [NodeId]) -> Bool {
  if not @is_formed(nodes) { return false }
  if @is_blank() or not @trust.holds { return true }
  node = nodes[@stop.1]
  all_fail(study, solar, node, @size, max(@size, @lasts_to) + 1)
    and glimpse.are_true(study, @failures, plus(solar, node, @size))
}

// These hours pass at each of the nodes, with every size from `from` up to but not including `end`.
pub spec fn all_pass(
  study: Study,
  hours: [HourId],
  solar: [Int],
  nodes: [NodeId],
  from: Int,
  end: Int,
) -> Bool {
  every node in nodes {
    every kw in from..end { study.passes_in(hours, plus(solar, node, kw)) }
  }
}

// It has only been narrowed since it was `earlier`.
pub spec fn Finding.follows(self, earlier: Finding) -> Bool {
  @ceiling == earlier.ceiling
    and @size <= earlier.size
    and (earlier.trust.holds or not @trust.holds)
}

// Returns none if the search might end somewhere else. It's only right once every distinct hour has
// been either narrowed on or cleared.
fn Finding.fit(self, study: Study, solar: [Int], nodes: [NodeId]) -> Fit? {
  proved require @is_sound(study, solar, nodes)
  claim if result is some(fit) {
    fit.kw == @size - 1
      and fit.weakest == (if @is_blank() { none } else { some(nodes[@stop.1]) })
      and (not @trust.holds or is_right_if_cleared(study, solar, nodes, @ceiling, fit))
  }

  // The bounds are lost at very large sizes, unless a rating rules those out.
  if @lasts_to < @ceiling
      and search.after_brightest_group(study, solar, nodes, @ceiling).kw > @lasts_to {
    return none
  }

  proof repeats_pass_throughout(study, solar, nodes, @size)
  proof any_route_ends_here(self, study, solar, nodes)
  Fit { kw: @size - 1, weakest: if @size <= @ceiling { nodes[@stop.1] } else { none } }
}

// A size, and the hours that may fail with one more kilowatt at its weakest node. `failures` is
// none if they aren't listed, so that any sunny hour may. retrace.stet never lists them, and
// laps.stet doesn't if there are too many.
pub data Sizing { fit: Fit, failures: List<Failure>? }

pub spec fn Sizing.has_true_glimpses(self, study: Study, solar: [Int]) -> Bool {
  (some(node), some(failures)) = (@fit.weakest, @failures) else return true
  glimpse.are_true(study, failures, plus(solar, node, @fit.kw + 1))
}

// It can be had at each of the nodes, and one more kilowatt fails at the weakest, as any glimpse
// says.
pub spec fn Sizing.is_room(self, study: Study, solar: [Int], nodes: [NodeId]) -> Bool {
  (@fit.kw == 0 or every node in nodes { search.passes_in_sun(study, plus(solar, node, @fit.kw)) })
    and @has_true_glimpses(study, solar)
    and if @fit.weakest is some(node) {
      nodes.has(node) and not study.passes_all_year(plus(solar, node, @fit.kw + 1))
    } else {
      @fit.kw == search.max_kilowatts
    }
}

// The fit is right, provided that no sunny hour fails on the way up to it.
pub spec fn is_right_if_cleared(
  study: Study,
  solar: [Int],
  nodes: [NodeId],
  ceiling: Kilowatts,
  fit: Fit,
) -> Bool {
  not all_pass(study, study.distinct_hours, solar, nodes, 1, fit.kw + 1)
    or fit.is_right(study, solar, nodes, ceiling)
}

// Returns none if the search might end somewhere else.
pub fn Finding.sizing(self, study: Study, solar: [Int], nodes: [NodeId]) -> Sizing? {
  proved require @is_sound(study, solar, nodes)
  claim if result is some(sized) {
    sized.fit.is_bounded(nodes, @ceiling)
      and @size == sized.fit.kw + 1
      and (not @trust.holds
        or (sized.has_true_glimpses(study, solar)
          and is_right_if_cleared(study, solar, nodes, @ceiling, sized.fit)))
  }

  Sizing { fit: try @fit(study, solar, nodes), failures: @failures }
}

fn Finding.has(self, hour: HourId) -> Bool { @failures.any(failure => failure.hour == hour) }

// The largest size that still has to be tried.
pub fn Finding.top(self) -> Int { min(@size, @ceiling) }

// Takes a sketch's hours into account. It's left as it was if this fails.
pub fn Finding.narrow(edit self, study: Study, drawn: Sketch, nodes: [NodeId], edit tool: Probe) {
  require nodes.size > 0
  proved require @is_sound(study, drawn.solar, nodes)
  claim if fails { identical(self, old self) }
  claim @follows(old self) and @is_sound(study, drawn.solar, nodes)
  claim if succeeds and @trust.holds { all_pass(study, drawn.hours, drawn.solar, nodes, 1, @size) }

  var job = Job { study, drawn, nodes, found: self }

  // With nothing known, the range is too wide to clear several nodes at once.
  rest = if @size > @ceiling { 1 } else { 0 }
  job.visit(0, rest, 1, edit tool)
  job.visit(rest, nodes.size, 1, edit tool)
  if job.lane is some(lane) {
    lasts_to = job.lasts_to(lane, edit tool)
    job.found.lasts_to = lasts_to
  }

  self = take job.found
}

// `lane` is the one that has the finding's stop, if this sketch has changed that.
type Job {
  study: read Study,
  drawn: read Sketch,
  nodes: [NodeId],
  found: Finding,
  lane: Lane? = none,
}

// A good guess at the voltages matters only for a close call, which a range seldom is.
const sweeps_for_range = 2
const sweeps_for_size = 4

// Past these, the search's own route is likely to be quicker.
const most_tries_below = 200
const most_tries_above = 40
const most_solves = 3

fn Job.judge(edit self, least: Int, most: Int, edit tool: Probe) -> probe.Verdict {
  claim @has_only_judged(old self) and tool.targets == old tool.targets
  claim if @found.trust.holds {
    bounds.is_verdict(@study, @drawn, result, tool.targets, least, most)
  }

  claim if @found.trust.holds and result.passing == all_lanes {
    @clears(tool.targets, least, most + 1)
  }

  sweeps = if least == most { sweeps_for_size } else { sweeps_for_range }
  bounds.verdict(@study, @drawn, least, most, sweeps, edit tool, edit @found.trust)
}

fn Job.passes(edit self, least: Int, most: Int, edit tool: Probe) -> Bool {
  claim @has_only_judged(old self) and tool.targets == old tool.targets
  claim if @found.trust.holds and result { @clears(tool.targets, least, most + 1) }

  least > most or @judge(least, most, edit tool).passing == all_lanes
}

fn Job.stop_at(self, lane: Size, position: Size) -> Stop {
  (@study.group_of[@drawn.hours[lane]], position)
}

// Narrows on `nodes[first..end]`, at which every size below `from` is known to pass.
fn Job.visit(edit self, first: Size, end: Size, from: Int, edit tool: Probe) fails Doubt {
  proved require first <= end <= @nodes.size and from >= 1 and @is_sound()
  claim @follows(old self) and @is_sound()
  claim if succeeds and @found.trust.holds { @clears(@nodes[first..end], from, @found.size) }

  top = @found.top()
  if first == end or from > top { return }
  tool.aim(@study.circuit, @drawn, @nodes[first..end])
  whole = @judge(from, top, edit tool)
  if whole.passing == all_lanes { return }
  if end - first == 1 {
    return @pin(first, from, if whole.failing == 0 { top } else { from }, edit tool)
  }

  var untried = from
  if @passes(from, top - 1, edit tool) {
    untried = top
    at_top = @judge(top, top, edit tool)
    if @adds_nothing(first, ~at_top.passing) { return }
  } else if top - top / 8 < top - 1 and @passes(from, top - top / 8, edit tool) {
    untried = max(from, top - top / 8 + 1)
  }

  middle = (first + end) / 2
  @visit(first, middle, untried, edit tool)
  @visit(middle, end, untried, edit tool)
}

// Whether it would change nothing if these lanes failed at the finding's size, from `position` on.
fn Job.adds_nothing(self, position: Size, doubtful: Lanes) -> Bool {
  claim if result and @found.failures.is_empty() { doubtful == 0 }

  every lane in 0..lanes {
    not probe.has(doubtful, lane)
      or (@found.has(@drawn.hours[lane]) and @stop_at(lane, position) >= @found.stop)
  }
}

// Looks for the least size that fails at one node. It's likely to be from `from` to `likely`.
fn Job.pin(edit self, position: Size, from: Int, likely: Int, edit tool: Probe) {
  proved require position < @nodes.size
    and tool.targets == [@nodes[position]]
    and from >= 1
    and @is_sound()
  claim @follows(old self) and @is_sound()
  claim if succeeds and @found.trust.holds { @clears(tool.targets, from, @found.size) }
  claim tool.targets == old tool.targets

  var at = from, doubted = likely, reach = 1, solves = 0
  for _ in 0..most_tries_below {
    invariant @has_only_judged(old self)
      and tool.targets == old tool.targets
      and at >= 1
      and reach >= 0
    invariant if @found.trust.holds { @clears(tool.targets, from, at) }

    if at > @found.top() { return }
    if at > doubted {
      (doubted, reach) = (min(at + reach, @found.top()), min(4 * reach, @found.top()))
    }

    end = min((at + doubted) / 2, 4 * at + 28)
    verdict = @judge(at, end, edit tool)
    if verdict.passing == all_lanes {
      at = end + 1
    } else if end > at {
      doubted = if verdict.failing == 0 { end } else { at }
    } else {
      failing = if (verdict.passing | verdict.failing) == all_lanes {
        verdict.failing
      } else {
        @solved(position, at, verdict, edit solves)
      }

      prove if @found.trust.holds { @are_failing(position, at, failing) }
      if failing != 0 { return @record(position, at, failing, tool) }
      at += 1
    }
  }

  fail Doubt.hopeless
}

// Returns the lanes that fail at a size that's too close for the bounds to call.
fn Job.solved(self, position: Size, kw: Int, verdict: probe.Verdict, edit solves: Int) -> Lanes {
  claim if succeeds {
    position < @nodes.size and @are_failing(position, kw, result)
  }

  if (verdict.strained & ~verdict.failing) != 0 or solves == most_solves { fail Doubt.hopeless }
  if @drawn.is_worn { fail Doubt.worn }
  solves += 1

  var failing: Lanes = 0
  solar = search.with_added(@drawn.solar, @nodes[position], kw)
  for lane, outcome in @study.solve(@drawn.hours, solar) {
    invariant every k in 0..lanes {
      probe.has(failing, k) == (k < lane and @study.fails_in(@drawn.hours[k], solar))
    }

    if not @study.limits.allow(outcome) { failing |= u8(1) << lane }
  }

  failing
}

// The probe has to be aimed at that node.
fn Job.record(edit self, position: Size, size: Int, failing: Lanes, tool: Probe) {
  proved require position < @nodes.size and tool.targets == [@nodes[position]]
  proved require 1 <= size <= @found.top() and failing != 0 and @is_sound()
  proved require if @found.trust.holds { @are_failing(position, size, failing) }
  claim @follows(old self) and @is_sound() and @found.size == size

  if size < @found.size {
    @found.size = size
    @found.failures.clear()
  }

  earlier = @found.stop.1
  for lane, hour in @drawn.hours {
    invariant if @found.failures.is_empty() {
      every k in 0..lane { not probe.has(failing, k) }
    } else {
      @has_true_size() and (@found.stop.1 == position or @found.stop.1 == earlier)
    }

    invariant every failure in @found.failures {
      failure.glimpse is none or @is_glimpsed_at(earlier, failure)
    }

    if not probe.has(failing, lane) { continue }
    if @found.failures.is_empty() or @stop_at(lane, position) < @found.stop {
      (@found.stop, @lane) = (@stop_at(lane, position), lane)
    }

    if not @found.has(hour) { @found.failures.push(Failure { hour, glimpse: none }) }
  }

  if @found.stop.1 != position { return }
  seen = bounds.glimpses(@study, @drawn, size, failing, tool, edit @found.trust)
  @found.failures = @found.failures.map(failure => {
    if @drawn.hours.find(failure.hour) is some(lane) and probe.has(failing, lane) {
      Failure { ..failure, glimpse: seen[lane] }
    } else if earlier != position {
      Failure { ..failure, glimpse: none }
    } else {
      failure
    }
  })
}

// Returns how far a lane that fails at the finding's size can be shown to go on failing.
fn Job.lasts_to(edit self, lane: Lane, edit tool: Probe) -> Int {
  proved require @found.stop.1 < @nodes.size and @found.size >= 1
  claim @has_only_judged(old self)
  claim if succeeds and @found.trust.holds {
    all_fail(@study, @drawn.solar, @nodes[@found.stop.1], @found.size + 1, result + 1)
  }

  position = @found.stop.1
  var at = @found.size + 1, stride = 4, solves = 0
  if at <= @found.ceiling { tool.aim(@study.circuit, @drawn, [@nodes[position]]) }
  for _ in 0..most_tries_above {
    invariant @has_only_judged(old self) and stride >= 1 and at >= 1
    invariant if @found.trust.holds {
      all_fail(@study, @drawn.solar, @nodes[position], @found.size + 1, at)
    }

    if at > @found.ceiling { break }
    end = min(at + stride - 1, @found.ceiling)
    verdict = @judge(at, end, edit tool)
    if probe.has(verdict.failing, lane) {
      (at, stride) = (end + 1, min(stride * max(4, stride / 16), @found.ceiling))
    } else if end > at {
      stride = max((end - at + 1) / 4, 1)
    } else {
      failing = @solved(position, at, verdict, edit solves) catch :hopeless { 0 }
      if not probe.has(failing, lane) { break }
      at += 1
    }
  }

  at - 1
}
